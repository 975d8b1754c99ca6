// The command `refresh` with no name. It loads every kept calculation, has the schedule repair them
// in memory, and saves them together.
import error
import ./blame { Refusal }
import ./judging { Repair }
import ./ownership
import ./parser
import ./report
import ./schedule
import ./script { evaluate }
import ./store { Catalog, Folder, Transaction }
import ./transactions
import ./turns { Calculation }

// Nothing is saved until every calculation has been repaired. Returns what to print.
pub fn run(folder: Folder) -> Text {
  // One save stores them all, and leaves the transactions and the tester's other records alone.
  claim store.save_catalog.calls.size <= 1
  claim if succeeds { store.save_catalog returned _ }
  claim before store.save_catalog(_, now) {
    last store.load returned was
      and identical(now.open, was.open)
      and ownership.only_changes_theirs(was, now, was.kept)
      and every name: Text { now.kept.has(name) == was.kept.has(name) }
  }

  claim before store.save_catalog(_, now) {
    last store.load returned was and were_all_saved(was, now)
  }

  // Each of those repairs is a fresh run on the saved records, and leaves its calculation current.
  claim before store.save_catalog(_, now) {
    last store.load returned was
      and last load_all returned loaded
      and last schedule.refresh returned done
      and every name, calculation in loaded {
        done.get(name) is some(repair)
          and ownership.is_refreshed(
            calculation.script,
            calculation.earlier,
            with_records_of(was, now),
            name,
            repair.outcome.steps,
          )
      }
  }

  // If the repairs are refused, no file is saved.
  claim before store.save_transaction(_, _, _) { schedule.refresh returned _ }

  // Nothing is calculated but the repairs of the calculations as they were loaded.
  claim never uses evaluate except [schedule.refresh]
  claim before schedule.refresh(_, repaired) {
    last load_all returned loaded and identical(repaired, loaded)
  }

  store.change(folder, (edit catalog) => repair_and_save_all(folder, edit catalog))
}

// Repairs all the calculations, saves their new steps, and returns what to print.
fn repair_and_save_all(folder: Folder, edit catalog: Catalog) -> Text {
  claim if succeeds { were_all_saved(old catalog, catalog) }
  claim if succeeds {
    last load_all returned loaded
      and last schedule.refresh returned done
      and every name, calculation in loaded {
        done.get(name) is some(repair)
          and ownership.is_refreshed(
            calculation.script,
            calculation.earlier,
            with_records_of(old catalog, catalog),
            name,
            repair.outcome.steps,
          )
      }
  }

  claim if succeeds {
    identical(catalog.open, (old catalog).open)
      and ownership.only_changes_theirs(old catalog, catalog, (old catalog).kept)
      and every name: Text { catalog.kept.has(name) == (old catalog).kept.has(name) }
  }

  calculations = load_all(folder, catalog)
  owned = ownership.keys_by_owner(catalog)
  repairs = schedule.refresh(edit catalog, calculations) catch reason {
    fail error_naming_culprits(calculations, reason)
  }

  text = endings(calculations, repairs, owned)
  spec repaired = catalog
  save_all(folder, edit catalog, calculations, repairs)
  prove identical(repaired, with_records_of(old catalog, catalog))
  text
}

// Returns the kept calculations in the order of `check`.
fn load_all(folder: Folder, catalog: Catalog) -> Map<Text, Calculation> {
  claim if succeeds {
    every name: Text { result.has(name) == catalog.kept.has(name) }
      and every _, calculation in result { is_parsed(calculation) }
  }

  claim if succeeds {
    every name, calculation in result { was_loaded(catalog, name, calculation) }
  }

  var calculations = Map<Text, Calculation>()
  names = catalog.kept.keys().sorted()
  for at, name in names {
    invariant every other: Text { calculations.has(other) == names[..at].has(other) }
    invariant every _, calculation in calculations { is_parsed(calculation) }
    invariant every other, calculation in calculations { was_loaded(catalog, other, calculation) }

    calculations[name] = load_calculation(folder, catalog, name) catch e {
      fail cannot_refresh(name, "{e}")
    }
  }

  calculations
}

fn load_calculation(folder: Folder, catalog: Catalog, name: Str) -> Calculation {
  Transaction { source, steps } = store.load_calculation(folder, catalog, name)
  Calculation { script: transactions.parse(source), source, earlier: steps }
}

// `owned` is from before the repairs.
fn endings(
  calculations: Map<Text, Calculation>,
  repairs: Map<Text, Repair>,
  take owned: Map<Text, List<Text>>,
) -> Text {
  var text = ""
  for name, calculation in calculations {
    outcome = repairs[name].outcome
    keys = owned.swap_remove(name) else []
    removed = ownership.removed_keys(keys.map(key => key[..]), outcome)
    text.add(report.ending("refreshed {name}", calculation.earlier, outcome, removed.size))
  }

  text
}

fn save_all(
  folder: Folder,
  edit catalog: Catalog,
  calculations: Map<Text, Calculation>,
  take repairs: Map<Text, Repair>,
) {
  claim if succeeds {
    every name, calculation in calculations {
      (old repairs).get(name) is some(repair) and was_saved(catalog, name, calculation, repair)
    }
  }

  claim every name: Text {
    calculations.has(name) or catalog.kept.get(name) == (old catalog).kept.get(name)
  }

  claim identical(catalog, Catalog {
    ..old catalog,
    kept: catalog.kept,
    last_number: catalog.last_number,
  })

  for name, calculation in calculations {
    invariant every other, done in calculations {
      if _rest.has(other) {
        identical(repairs.get(other), (old repairs).get(other))
      } else {
        (old repairs).get(other) is some(repair) and was_saved(catalog, other, done, repair)
      }
    }

    repair = repairs.swap_remove(name) else panic("each one was repaired")
    saved = Transaction { source: calculation.source, steps: repair.outcome.steps }
    store.save_calculation(folder, edit catalog, name, saved)
  }
}

fn error_naming_culprits(calculations: Map<Text, Calculation>, reason: Refusal) -> error.Error {
  match reason {
    :refused(name, problem) =>
      cannot_refresh(name, report.refusal(calculations[name].script, problem))
    :unsettled(names) => cannot_refresh(
      names.join(", "),
      "kept calculations feed each other, and their records don't settle",
    )
  }
}

fn cannot_refresh(names: Str, reason: Str) -> error.Error {
  report.as_error("can't refresh {names}: {reason}")
}

// The rest is only for the proofs.

// Each kept calculation was read from its file, and its new file has its script and its repair.
spec fn were_all_saved(was: Catalog, now: Catalog) -> Bool {
  last load_all returned calculations
    and last schedule.refresh returned repairs
    and every name: Text { calculations.has(name) == was.kept.has(name) }
    and every _, calculation in calculations { is_parsed(calculation) }
    and every name, calculation in calculations { was_loaded(was, name, calculation) }
    and every name, calculation in calculations {
      repairs.get(name) is some(repair) and was_saved(now, name, calculation, repair)
    }
}

// The catalog as it was, but for the records and their owners.
spec fn with_records_of(was: Catalog, now: Catalog) -> Catalog {
  Catalog { ..was, records: now.records, owners: now.owners }
}

spec fn is_parsed(calculation: Calculation) -> Bool {
  calculation.script.is_numbered()
    and parser.parse(calculation.source) returns script
    and identical(script, calculation.script)
}

spec fn was_loaded(catalog: Catalog, name: Str, calculation: Calculation) -> Bool {
  any store.load_transaction(_, number) returned saved {
    catalog.kept.get(name) == number
      and saved.source == calculation.source
      and identical(saved.steps, calculation.earlier)
  }
}

spec fn was_saved(catalog: Catalog, name: Str, calculation: Calculation, repair: Repair) -> Bool {
  any store.save_transaction(_, number, saved) returned _ {
    catalog.kept.get(name) == number
      and saved.source == calculation.source
      and identical(saved.steps, repair.outcome.steps)
  }
}
