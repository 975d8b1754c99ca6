// The commands on transactions and kept calculations. Each returns what it has to print.
import error
import io
import scan
import ./blame { Refusal }
import ./engine { Steps, Stopped }
import ./fresh
import ./judging { Repair }
import ./ownership { Standing }
import ./parser
import ./report
import ./schedule
import ./script { Script, evaluate }
import ./store { Catalog, Folder, KeptFiles, Transaction }
import ./turns { Calculation }

// The script runs on a snapshot and holds no lock, so a long one keeps no tester waiting.
pub fn begin(folder: Folder, name: Str, source: Str) -> Text {
  // It saves the script's text, with every step of a run of it on the store's records.
  claim before store.save_transaction(_, _, saved) {
    saved.source == source
      and parser.parse(source) returns script
      and engine.are_sound(script, saved.steps)
      and any store.load(_) returned catalog {
        engine.is_run_of(script, catalog.records, saved.steps)
      }
  }

  // It doesn't put its snapshot back over a correction that was made while it ran.
  claim before store.save_catalog(_, now) {
    last store.load returned was and identical(now.records, was.records)
  }

  // The transaction is opened under its name, once its file is saved, and no other is disturbed.
  claim if succeeds { store.save_catalog returned _ }
  claim before store.save_catalog(_, now) {
    last store.save_transaction(_, number, _) returned _
      and now.open.get(name) == number
      and last store.load returned was
      and not was.open.has(name)
      and keeps_others_open(was, now, name)
  }

  script = parse(source)
  snapshot = store.load(folder).records
  outcome = engine.run(script, snapshot) catch stop {
    fail report.as_error(report.stopped(script, stop))
  }

  count = outcome.steps.size
  store.open_transaction(folder, name, Transaction { source, steps: outcome.steps })
  "began {name}: {count.with_noun("step", "steps")}\n"
}

// The repair holds the store's lock, so the records can't go stale again before it's saved.
pub fn commit(folder: Folder, name: Str) -> Text {
  // One save stores a fresh run's writes and ends the transaction.
  claim store.save_catalog.calls.size <= 1
  claim if succeeds { store.save_catalog returned _ }
  claim before store.save_catalog(_, now) {
    not now.open.has(name)
      and last store.load returned was
      and keeps_others_open(was, now, name)
      and last store.load_transaction(_, number) returned saved
      and was.open.get(name) == number
      and parser.parse(saved.source) returns script
      and if engine.are_sound(script, saved.steps) {
        engine.has_fresh_writes(script, was.records, now.records)
      }
  }

  // It saves nothing if it would write an owned record.
  claim before store.save_catalog(_, now) {
    repair_transaction returned _ and last store.load returned was and spares_calculations(was, now)
  }

  // Nothing is calculated but the repair of the transaction as it was loaded.
  claim never uses evaluate except [repair_transaction]
  claim before repair_transaction(_, repaired, _) {
    last store.load_transaction returned saved and identical(repaired, saved)
  }

  store.commit_transaction(folder, name, (transaction, edit catalog) => {
    repair_transaction(edit catalog, transaction, "committed {name}")
  })
}

// Every transaction but this one is open just if it was, and has the same file.
spec fn keeps_others_open(was: Catalog, now: Catalog, name: Str) -> Bool {
  every other: Text { other == name or now.open.get(other) == was.open.get(other) }
}

// The same calculations are kept and own the same records, and none of those has changed.
spec fn spares_calculations(was: Catalog, now: Catalog) -> Bool {
  identical(now.kept, was.kept)
    and identical(now.owners, was.owners)
    and every key, _ in was.owners { now.records.get(key) == was.records.get(key) }
}

pub fn keep(folder: Folder, name: Str) -> Text {
  // One save ends the transaction, and keeps it with a fresh run's writes, removals and steps.
  claim store.save_catalog.calls.size <= 1
  claim if succeeds { store.save_catalog returned _ }
  claim before store.save_catalog(_, now) {
    not now.open.has(name)
      and last store.load returned was
      and keeps_others_open(was, now, name)
      and last store.load_transaction(_, number) returned earlier
      and was.open.get(name) == number
      and last store.save_transaction(_, new_number, saved) returned _
      and names_new_file(was, now, name, new_number)
      and saved.source == earlier.source
      and parser.parse(earlier.source) returns script
      and is_kept_afresh(script, was, now, name, earlier.steps, saved.steps)
  }

  claim never uses evaluate except [repair_calculation]
  claim before repair_calculation(_, _, repaired, _) {
    last store.load_transaction returned saved and identical(repaired, saved)
  }

  store.keep_transaction(folder, name, (transaction, edit catalog) => {
    repair_calculation(edit catalog, name, transaction, "kept")
  })
}

pub fn refresh(folder: Folder, name: Str) -> Text {
  // One save stores a fresh run's writes, removals and steps, and leaves the transactions alone.
  claim store.save_catalog.calls.size <= 1
  claim if succeeds { store.save_catalog returned _ }
  claim before store.save_catalog(_, now) {
    last store.load returned was
      and identical(now.open, was.open)
      and last store.load_transaction(_, number) returned earlier
      and was.kept.get(name) == number
      and last store.save_transaction(_, new_number, saved) returned _
      and names_new_file(was, now, name, new_number)
      and saved.source == earlier.source
      and parser.parse(earlier.source) returns script
      and is_kept_afresh(script, was, now, name, earlier.steps, saved.steps)
  }

  // Nothing is calculated but the repair of the calculation as it was loaded.
  claim never uses evaluate except [repair_calculation]
  claim before repair_calculation(_, _, repaired, _) {
    last store.load_transaction returned saved and identical(repaired, saved)
  }

  store.refresh_calculation(folder, name, (calculation, edit catalog) => {
    repair_calculation(edit catalog, name, calculation, "refreshed")
  })
}

// Nothing is saved until every calculation has been repaired.
pub fn refresh_all(folder: Folder) -> Text {
  // One save stores them all, and leaves the transactions and the tester's other records alone.
  claim store.save_catalog.calls.size <= 1
  claim if succeeds { store.save_catalog returned _ }
  claim before store.save_catalog(_, now) {
    last store.load returned was
      and identical(now.open, was.open)
      and ownership.only_changes_theirs(was, now, was.kept)
      and every name: Text { now.kept.has(name) == was.kept.has(name) }
  }

  claim before store.save_catalog(_, now) {
    last store.load returned was and were_all_saved(was, now)
  }

  // Each of those repairs is a fresh run on the saved records, and leaves its calculation current.
  claim before store.save_catalog(_, now) {
    last store.load returned was
      and last load_all returned loaded
      and last schedule.refresh returned done
      and every name, calculation in loaded {
        done.get(name) is some(repair)
          and ownership.is_refreshed(
            calculation.script,
            calculation.earlier,
            with_records_of(was, now),
            name,
            repair.outcome.steps,
          )
      }
  }

  // If the repairs are refused, no file is saved.
  claim before store.save_transaction(_, _, _) { schedule.refresh returned _ }

  // Nothing is calculated but the repairs of the calculations as they were loaded.
  claim never uses evaluate except [schedule.refresh]
  claim before schedule.refresh(_, repaired) {
    last load_all returned loaded and identical(repaired, loaded)
  }

  store.change(folder, (edit catalog) => repair_and_save_all(folder, edit catalog))
}

// Each kept calculation was read from its file, and its new file has its script and its repair.
spec fn were_all_saved(was: Catalog, now: Catalog) -> Bool {
  last load_all returned calculations
    and last schedule.refresh returned repairs
    and every name: Text { calculations.has(name) == was.kept.has(name) }
    and every _, calculation in calculations { is_parsed(calculation) }
    and every name, calculation in calculations { was_loaded(was, name, calculation) }
    and every name, calculation in calculations {
      repairs.get(name) is some(repair) and was_saved(now, name, calculation, repair)
    }
}

// The catalog as it was, but for the records and their owners.
spec fn with_records_of(was: Catalog, now: Catalog) -> Catalog {
  Catalog { ..was, records: now.records, owners: now.owners }
}

// Repairs all the calculations, saves their new steps, and returns what to print.
fn repair_and_save_all(folder: Folder, edit catalog: Catalog) -> Text {
  claim if succeeds { were_all_saved(old catalog, catalog) }
  claim if succeeds {
    last load_all returned loaded
      and last schedule.refresh returned done
      and every name, calculation in loaded {
        done.get(name) is some(repair)
          and ownership.is_refreshed(
            calculation.script,
            calculation.earlier,
            with_records_of(old catalog, catalog),
            name,
            repair.outcome.steps,
          )
      }
  }

  claim if succeeds {
    identical(catalog.open, (old catalog).open)
      and ownership.only_changes_theirs(old catalog, catalog, (old catalog).kept)
      and every name: Text { catalog.kept.has(name) == (old catalog).kept.has(name) }
  }

  calculations = load_all(folder, catalog)
  owned = ownership.keys_by_owner(catalog)
  repairs = schedule.refresh(edit catalog, calculations) catch reason {
    fail error_naming_culprits(calculations, reason)
  }

  text = endings(calculations, repairs, owned)
  spec repaired = catalog
  save_all(folder, edit catalog, calculations, repairs)
  prove identical(repaired, with_records_of(old catalog, catalog))
  text
}

// Returns the kept calculations in the order of `check`.
fn load_all(folder: Folder, catalog: Catalog) -> Map<Text, Calculation> {
  claim if succeeds {
    every name: Text { result.has(name) == catalog.kept.has(name) }
      and every _, calculation in result { is_parsed(calculation) }
  }

  claim if succeeds {
    every name, calculation in result { was_loaded(catalog, name, calculation) }
  }

  var calculations = Map<Text, Calculation>()
  names = catalog.kept.keys().sorted()
  for at, name in names {
    invariant every other: Text { calculations.has(other) == names[..at].has(other) }
    invariant every _, calculation in calculations { is_parsed(calculation) }
    invariant every other, calculation in calculations { was_loaded(catalog, other, calculation) }

    calculations[name] = load_calculation(folder, catalog, name) catch e {
      fail cannot_refresh(name, "{e}")
    }
  }

  calculations
}

spec fn is_parsed(calculation: Calculation) -> Bool {
  calculation.script.is_numbered()
    and parser.parse(calculation.source) returns script
    and identical(script, calculation.script)
}

spec fn was_loaded(catalog: Catalog, name: Str, calculation: Calculation) -> Bool {
  any store.load_transaction(_, number) returned saved {
    catalog.kept.get(name) == number
      and saved.source == calculation.source
      and identical(saved.steps, calculation.earlier)
  }
}

fn load_calculation(folder: Folder, catalog: Catalog, name: Str) -> Calculation {
  Transaction { source, steps } = store.load_calculation(folder, catalog, name)
  Calculation { script: parse(source), source, earlier: steps }
}

// `owned` is from before the repairs.
fn endings(
  calculations: Map<Text, Calculation>,
  repairs: Map<Text, Repair>,
  take owned: Map<Text, List<Text>>,
) -> Text {
  var text = ""
  for name, calculation in calculations {
    outcome = repairs[name].outcome
    removed = ownership.removed_keys(owned.swap_remove(name) else [], outcome)
    text.add(report.ending("refreshed {name}", calculation.earlier, outcome, removed.size))
  }

  text
}

fn save_all(
  folder: Folder,
  edit catalog: Catalog,
  calculations: Map<Text, Calculation>,
  take repairs: Map<Text, Repair>,
) {
  claim if succeeds {
    every name, calculation in calculations {
      (old repairs).get(name) is some(repair) and was_saved(catalog, name, calculation, repair)
    }
  }

  claim every name: Text {
    calculations.has(name) or catalog.kept.get(name) == (old catalog).kept.get(name)
  }

  claim identical(catalog, Catalog {
    ..old catalog,
    kept: catalog.kept,
    last_number: catalog.last_number,
  })

  for name, calculation in calculations {
    invariant every other, done in calculations {
      if _rest.has(other) {
        identical(repairs.get(other), (old repairs).get(other))
      } else {
        (old repairs).get(other) is some(repair) and was_saved(catalog, other, done, repair)
      }
    }

    repair = repairs.swap_remove(name) else panic("each one was repaired")
    saved = Transaction { source: calculation.source, steps: repair.outcome.steps }
    store.save_calculation(folder, edit catalog, name, saved)
  }
}

spec fn was_saved(catalog: Catalog, name: Str, calculation: Calculation, repair: Repair) -> Bool {
  any store.save_transaction(_, number, saved) returned _ {
    catalog.kept.get(name) == number
      and saved.source == calculation.source
      and identical(saved.steps, repair.outcome.steps)
  }
}

fn error_naming_culprits(calculations: Map<Text, Calculation>, reason: Refusal) -> error.Error {
  match reason {
    :refused(name, problem) =>
      cannot_refresh(name, report.refusal(calculations[name].script, problem))
    :unsettled(names) => cannot_refresh(
      names.join(", "),
      "kept calculations feed each other, and their records don't settle",
    )
  }
}

fn cannot_refresh(names: Str, reason: Str) -> error.Error {
  report.as_error("can't refresh {names}: {reason}")
}

// The calculation is kept in the next file, and every other is kept just as it was.
spec fn names_new_file(was: Catalog, now: Catalog, name: Str, number: Int) -> Bool {
  number == was.last_number + 1
    and now.last_number == number
    and now.kept.get(name) == number
    and every other: Text { other == name or now.kept.get(other) == was.kept.get(other) }
}

// The calculation got the writes and the steps of a fresh run without its records, and is current.
spec fn is_kept_afresh(
  script: Script,
  was: Catalog,
  now: Catalog,
  name: Str,
  earlier: Steps,
  steps: Steps,
) -> Bool {
  if engine.are_sound(script, earlier) {
    ownership.allowed_run(script, was, name) is some(end)
      and ownership.has_replaced(was, now, name, end.writes)
      and ownership.is_current(script, now, name)
      and engine.are_recorded(script, end.steps, steps)
      and engine.are_sound(script, steps)
      and engine.have_true_verdicts(earlier, steps)
  }
}

// Does what a commit would, to a copy of the catalog that's never saved. If the name is kept too,
// it does what a keep would.
pub fn preview(folder: Folder, name: Str) -> Text {
  claim io.Folder.save never called
  claim never uses files except [files.read, io.Folder.lock]

  (transaction, snapshot) = store.inspect_transaction(folder, name)
  var scratch = copy snapshot
  if scratch.kept.has(name) {
    repair_calculation(edit scratch, name, transaction, "would keep").1
  } else {
    repair_transaction(edit scratch, transaction, "would commit {name}")
  }
}

// Does what a refresh would, to a copy of the catalog that's never saved.
pub fn check(folder: Folder, name: Str) -> Text {
  claim io.Folder.save never called
  claim never uses files except [files.read, io.Folder.lock]

  (calculation, snapshot) = store.inspect_calculation(folder, name)
  var scratch = copy snapshot
  repair_calculation(edit scratch, name, calculation, "would refresh").1
}

pub fn check_all(folder: Folder) -> Text {
  claim io.Folder.save never called
  claim never uses files except [files.read, io.Folder.lock]

  (files, snapshot) = store.inspect_calculations(folder)
  var scratch = copy snapshot, text = ""
  for name in snapshot.kept.keys().sorted() {
    text.add("{name} {standing(files, edit scratch, name).word}\n")
  }

  text
}

fn standing(files: KeptFiles, edit catalog: Catalog, name: Str) -> Standing {
  calculation = files.calculation(name) else return :failing
  script = parse(calculation.source) catch _ { return :failing }
  ownership.standing(script, edit catalog, name, calculation.steps)
}

pub fn steps(folder: Folder, name: Str) -> Text {
  (transaction, _) = store.inspect_transaction(folder, name)
  report.feeds(parse(transaction.source), transaction.steps)
}

// Repairs a transaction on all the records, and adds its writes as ordinary ones. Returns what to
// print.
fn repair_transaction(edit catalog: Catalog, transaction: Transaction, heading: Str) -> Text {
  // It only fails if a fresh run would, or would write an owned record.
  claim if parser.parse(transaction.source) returns script
      and engine.are_sound(script, transaction.steps)
      and fresh.run(script, (old catalog).records) is some(end) {
    fails == any key, _ in (old catalog).owners { end.writes.has(key) }
  }

  // Only the repair calculates, and it's given all of the saved steps to reuse.
  claim never uses evaluate except [engine.commit]
  claim before engine.commit(_, _, earlier) { identical(earlier, transaction.steps) }

  script = parse(transaction.source)
  outcome = engine.commit(script, edit catalog.records, transaction.steps) catch stop {
    fail report.as_error(report.stopped(script, stop))
  }

  ownership.refuse_if_any_owned(catalog, outcome.writes)

  report.repair(script, transaction.steps, outcome)
    + "{heading}: {report.totals(transaction.steps, outcome)}\n"
}

// Repairs a calculation without the records that it owned, and gives it its writes in their place.
// Returns its new steps, and what to print.
fn repair_calculation(
  edit catalog: Catalog,
  name: Str,
  earlier: Transaction,
  verb: Str,
) -> (Steps, Text) {
  claim if parser.parse(earlier.source) returns script {
    if succeeds {
      is_kept_afresh(script, old catalog, catalog, name, earlier.steps, result.0)
    } else if engine.are_sound(script, earlier.steps) {
      ownership.allowed_run(script, old catalog, name) is none
    }
  }

  claim if succeeds { ownership.only_changes_own(old catalog, catalog, name) }
  claim ownership.differs_only_in_records(old catalog, catalog)

  // Only `Run.step` calculates, and it's always shown all of the saved steps.
  claim never uses evaluate except [engine.repair]
  claim before engine.repair(_, _, steps) { identical(steps, earlier.steps) }

  script = parse(earlier.source)
  owned = ownership.withdraw(edit catalog, name)
  proof ownership.after_withdrawal(script, old catalog, catalog, name)
  outcome = ownership.repair(script, catalog, earlier.steps) catch problem {
    fail report.as_error(report.refusal(script, problem))
  }

  ownership.deposit(edit catalog, name, outcome.writes)
  proof ownership.a_replacement_is_current(script, old catalog, catalog, name)

  removed = ownership.removed_keys(owned.keys(), outcome)
  text = report.repair(script, earlier.steps, outcome)
    + report.removals(removed, owned)
    + report.ending("{verb} {name}", earlier.steps, outcome, removed.size)
  (outcome.steps, text)
}

fn parse(source: Str) -> Script {
  parser.parse(source) catch e {
    fail report.as_error(match e {
      scan.ParseError(at) => "line {at.line}, column {at.column}: {at.message}"
      TooDeep(_) => "the script is nested too deeply"
    })
  }
}
