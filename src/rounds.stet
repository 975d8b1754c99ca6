// Refreshes several kept calculations together, in memory.
//
// One may read what another writes, and that only shows as they run. So this goes round them, and
// repairs one again whenever a record that it looked up has changed. Each repair is compared with
// the saved steps, and takes the place of the one before it.
import ./engine { Outcome, Steps, Stopped }
import ./ownership { AlreadyOwned, Feedback }
import ./records { Records }
import ./script { Script }
import ./store { Catalog }

pub data Calculation { source: Text, script: Script, earlier: Steps }

pub type Problem = stopped(Stopped) | feedback(Feedback) | owned(AlreadyOwned)

pub type Refusal =
  | refused(name: Text, Problem)
  | unsettled(names: List<Text>)  // These still changed records in the last round.

// A repair that may be stored, with what it found under each key that it looked up.
pub data Repair { outcome: Outcome, found: Map<Text, Int?> }

type Attempt = repaired(Repair) | refused(Problem)

// Calculations that feed one way need at most a round each. Those that feed each other might go on
// for ever, and the tester is waiting for the lock.
const spare_rounds = 1000

// Leaves every calculation current, and returns the last repair of each. If it fails, the catalog
// mustn't be saved.
pub fn refresh(edit catalog: Catalog, calculations: Map<Text, Calculation>) -> Map<Text, Repair> {
  was = copy catalog
  var repairs = Map<Text, Repair>(), rounds = 0
  while not calculations.all((name, _) => is_settled(repairs, catalog, name)) {
    var changing = List<Text>(), refusal: Refusal? = none
    for name, calculation in calculations {
      if is_settled(repairs, catalog, name) { continue }
      repairs.swap_remove(name)
      (attempt, has_changed) = take_turn(edit catalog, was, name, calculation)
      if has_changed { changing.push(name) }
      match take attempt {
        :repaired(repair) => repairs[name] = repair
        :refused(problem) => if refusal is none { refusal = :refused(name, problem) }
      }
    }

    // A problem only counts once the records have stopped changing, since that may mend it.
    rounds += 1
    if changing.is_empty() {
      if refusal is some(reason) { fail reason }
    } else if rounds >= calculations.size + spare_rounds {
      fail Refusal.unsettled(changing)
    }
  }

  repairs
}

fn is_settled(repairs: Map<Text, Repair>, catalog: Catalog, name: Str) -> Bool {
  repair = repairs.get(name) else return false
  repair.found.all((key, value) => catalog.records.get(key) == value)
}

// Repairs one calculation on the records as they are so far. Also says whether that changed its
// own.
fn take_turn(
  edit catalog: Catalog,
  was: Catalog,
  name: Str,
  calculation: Calculation,
) -> (Attempt, Bool) {
  held = release(edit catalog, was, name)
  outcome = engine.repair(calculation.script, catalog.records, calculation.earlier) catch stop {
    // Its rows stay for those that read them, but it stands in nobody's way with any new ones.
    rows = held.filter((key, _) => was.owners.get(key) == name)
    ownership.deposit(edit catalog, name, rows)
    return (:refused(:stopped(stop)), rows != held)
  }

  // Even if one of its records is taken, the owner sees the rest, and may let go because of them.
  free = outcome.writes.filter((key, _) => not catalog.owners.has(key))
  attempt = judge(calculation.script, catalog, outcome)
  ownership.deposit(edit catalog, name, free)
  (attempt, free != held)
}

// Withdraws a calculation's records, and returns them. An ordinary record that it took over in an
// earlier round gets its number back, since the next repair may not write it.
fn release(edit catalog: Catalog, was: Catalog, name: Str) -> Records {
  held = ownership.withdraw(edit catalog, name)
  for key, _ in held {
    if not was.owners.has(key) and was.records.get(key) is some(value) {
      catalog.records[key] = value
    }
  }

  held
}

fn judge(script: Script, others: Catalog, take outcome: Outcome) -> Attempt {
  ownership.refuse_if_any_owned(others, outcome.writes) catch conflict {
    return :refused(:owned(conflict))
  }

  ownership.refuse_feedback(script, outcome) catch early { return :refused(:feedback(early)) }
  found = lookups(script, others.records, outcome.steps)
  :repaired(Repair { outcome, found })
}

// An input with no feeder came from the store.
fn lookups(script: Script, stored: Records, steps: Steps) -> Map<Text, Int?> {
  var found = Map<Text, Int?>()
  for id, step in steps {
    for position, input in script.formulas[id.formula].inputs {
      if input is :record(pattern) and step.feeders[position] is none {
        key = engine.filled_key(pattern, step.inputs[..position])
        found[key] = stored.get(key)
      }
    }
  }

  found
}
