// Which records a kept calculation owns, and what it may write.
import ./engine { Outcome, StepId, Steps }
import ./records { Records }
import ./script { Script }
import ./store { Catalog }

pub data AlreadyOwned { key: Text, owner: Text }

pub AlreadyOwned is Shown {
  fn text(self) -> LogLine {
    "the record {@key} is owned by the kept calculation {@owner}"
  }
}

pub fn refuse_if_owned(catalog: Catalog, key: Str) {
  if catalog.owners.get(key) is some(owner) { fail AlreadyOwned { key, owner } }
}

pub fn refuse_if_any_owned(catalog: Catalog, writes: Records) {
  for key, _ in writes { refuse_if_owned(catalog, key) }
}

// A step had this record as an input, and the run only wrote it in that step or later.
pub data Feedback { id: StepId, key: Text }

// Repairs a calculation whose own records have been withdrawn, and fails if it can't be kept.
pub fn repair(script: Script, others: Catalog, earlier: Steps) -> Outcome {
  proved require script.is_numbered()

  outcome = engine.repair(script, others.records, earlier)
  refuse_if_any_owned(others, outcome.writes)
  refuse_feedback(script, outcome)
  outcome
}

// An input with no feeder came from the store, so the run hadn't written it yet.
fn refuse_feedback(script: Script, outcome: Outcome) {
  for id, step in outcome.steps {
    for position, input in script.formulas[id.formula].inputs {
      if input is :record(pattern) and step.feeders[position] is none {
        key = engine.filled_key(pattern, step.inputs[..position])
        if outcome.writes.has(key) { fail Feedback { id, key } }
      }
    }
  }
}

pub table Standing | word: Str {
  current          | "current"
  stale            | "stale"
  failing          | "fails"
}

// Says what a refresh would do to the records. It puts back what it withdraws, so that checking
// many calculations doesn't take a copy of the whole catalog for each.
pub fn standing(script: Script, edit catalog: Catalog, name: Str, earlier: Steps) -> Standing {
  proved require script.is_numbered()

  owned = withdraw(edit catalog, name)
  answer = standing_without(script, catalog, owned, earlier)
  deposit(edit catalog, name, owned)
  answer
}

fn standing_without(script: Script, others: Catalog, owned: Records, earlier: Steps) -> Standing {
  proved require script.is_numbered()

  writes = (repair(script, others, earlier) catch _ { return :failing }).writes
  removes = owned.any((key, _) => not writes.has(key))
  changes = writes.any((key, value) => (owned.get(key) else others.records.get(key)) != value)
  if removes or changes { :stale } else { :current }
}

// Takes a calculation's records out of the catalog, and returns them.
pub fn withdraw(edit catalog: Catalog, name: Str) -> Records {
  var owned = Records()
  for key, owner in catalog.owners {
    if owner == name {
      owned[key] = catalog.records.swap_remove(key) else panic("an owned record exists")
    }
  }

  for key, _ in owned { catalog.owners.swap_remove(key) }
  owned
}

// Puts records in the catalog, as a calculation's own.
pub fn deposit(edit catalog: Catalog, name: Str, owned: Records) {
  for key, value in owned {
    catalog.records[key] = value
    catalog.owners[key] = name
  }
}
