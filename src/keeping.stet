// The commands that keep, refresh or check one calculation at a time. Each returns what it has to
// print.
import io
import ./engine { Steps }
import ./ownership { Standing }
import ./parser
import ./report
import ./script { Script, evaluate }
import ./store { Catalog, Folder, KeptFiles, Transaction }
import ./transactions { keeps_others_open, parse }

pub fn keep(folder: Folder, name: Str) -> Text {
  // One save ends the transaction, and keeps it with a fresh run's writes, removals and steps.
  claim store.save_catalog.calls.size <= 1
  claim if succeeds { store.save_catalog returned _ }
  claim before store.save_catalog(_, now) {
    not now.open.has(name)
      and last store.load returned was
      and keeps_others_open(was, now, name)
      and last store.load_transaction(_, number) returned earlier
      and was.open.get(name) == number
      and last store.save_transaction(_, new_number, saved) returned _
      and names_new_file(was, now, name, new_number)
      and saved.source == earlier.source
      and parser.parse(earlier.source) returns script
      and is_kept_afresh(script, was, now, name, earlier.steps, saved.steps)
  }

  claim never uses evaluate except [repair_calculation]
  claim before repair_calculation(_, _, repaired, _) {
    last store.load_transaction returned saved and identical(repaired, saved)
  }

  store.keep_transaction(folder, name, (transaction, edit catalog) => {
    repair_calculation(edit catalog, name, transaction, "kept")
  })
}

pub fn refresh(folder: Folder, name: Str) -> Text {
  // One save stores a fresh run's writes, removals and steps, and leaves the transactions alone.
  claim store.save_catalog.calls.size <= 1
  claim if succeeds { store.save_catalog returned _ }
  claim before store.save_catalog(_, now) {
    last store.load returned was
      and identical(now.open, was.open)
      and last store.load_transaction(_, number) returned earlier
      and was.kept.get(name) == number
      and last store.save_transaction(_, new_number, saved) returned _
      and names_new_file(was, now, name, new_number)
      and saved.source == earlier.source
      and parser.parse(earlier.source) returns script
      and is_kept_afresh(script, was, now, name, earlier.steps, saved.steps)
  }

  // Nothing is calculated but the repair of the calculation as it was loaded.
  claim never uses evaluate except [repair_calculation]
  claim before repair_calculation(_, _, repaired, _) {
    last store.load_transaction returned saved and identical(repaired, saved)
  }

  store.refresh_calculation(folder, name, (calculation, edit catalog) => {
    repair_calculation(edit catalog, name, calculation, "refreshed")
  })
}

// Repairs a calculation without the records that it owned, and gives it its writes in their place.
// Returns its new steps, and what to print.
pub fn repair_calculation(
  edit catalog: Catalog,
  name: Str,
  earlier: Transaction,
  verb: Str,
) -> (Steps, Text) {
  claim if parser.parse(earlier.source) returns script {
    if succeeds {
      is_kept_afresh(script, old catalog, catalog, name, earlier.steps, result.0)
    } else if engine.are_sound(script, earlier.steps) {
      ownership.allowed_run(script, old catalog, name) is none
    }
  }

  claim if succeeds { ownership.only_changes_own(old catalog, catalog, name) }
  claim ownership.differs_only_in_records(old catalog, catalog)

  // Only `Run.step` calculates, and it's always shown all of the saved steps.
  claim never uses evaluate except [engine.repair]
  claim before engine.repair(_, _, steps) { identical(steps, earlier.steps) }

  script = parse(earlier.source)
  owned = ownership.withdraw(edit catalog, name)
  proof ownership.after_withdrawal(script, old catalog, catalog, name)
  outcome = ownership.repair(script, catalog, earlier.steps) catch problem {
    fail report.as_error(report.refusal(script, problem))
  }

  ownership.deposit(edit catalog, name, outcome.writes)
  proof ownership.a_replacement_is_current(script, old catalog, catalog, name)

  removed = ownership.removed_keys(owned.map((key, _) => key[..]), outcome)
  text = report.repair(script, earlier.steps, outcome)
    + report.removals(removed, owned)
    + report.ending("{verb} {name}", earlier.steps, outcome, removed.size)
  (outcome.steps, text)
}

// Does what a refresh would, to a copy of the catalog that's never saved.
pub fn check(folder: Folder, name: Str) -> Text {
  claim io.Folder.save never called
  claim never uses files except [files.read, io.Folder.lock]

  (calculation, snapshot) = store.inspect_calculation(folder, name)
  var scratch = copy snapshot
  repair_calculation(edit scratch, name, calculation, "would refresh").1
}

pub fn check_all(folder: Folder) -> Text {
  claim io.Folder.save never called
  claim never uses files except [files.read, io.Folder.lock]

  (files, snapshot) = store.inspect_calculations(folder)
  var scratch = copy snapshot, text = ""
  for name in snapshot.kept.keys().sorted() {
    text.add("{name} {standing(files, edit scratch, name).word}\n")
  }

  text
}

fn standing(files: KeptFiles, edit catalog: Catalog, name: Str) -> Standing {
  calculation = files.calculation(name) else return :failing
  script = parse(calculation.source) catch _ { return :failing }
  ownership.standing(script, edit catalog, name, calculation.steps)
}

// The rest is only for the proofs.

// The calculation is kept in the next file, and every other is kept just as it was.
spec fn names_new_file(was: Catalog, now: Catalog, name: Str, number: Int) -> Bool {
  number == was.last_number + 1
    and now.last_number == number
    and now.kept.get(name) == number
    and every other: Text { other == name or now.kept.get(other) == was.kept.get(other) }
}

// The calculation got the writes and the steps of a fresh run without its records, and is current.
spec fn is_kept_afresh(
  script: Script,
  was: Catalog,
  now: Catalog,
  name: Str,
  earlier: Steps,
  steps: Steps,
) -> Bool {
  if engine.are_sound(script, earlier) {
    ownership.allowed_run(script, was, name) is some(end)
      and ownership.has_replaced(was, now, name, end.writes)
      and ownership.is_current(script, now, name)
      and engine.are_recorded(script, end.steps, steps)
      and engine.are_sound(script, steps)
      and engine.have_true_verdicts(earlier, steps)
  }
}
