// Judges one run of a calculation while others are being refreshed too. They may yet change what it
// read, so the answer comes with the records that it depends on.
import ./engine { Outcome, Steps }
import ./fresh
import ./ownership { Problem }
import ./records { Records }
import ./script { Script }
import ./store { Catalog }

// What a run got from the store.
pub data Lookups { found: Records, missing: Set<Text> }

// A repair that may be stored, for as long as the records agree with its lookups.
pub data Repair { outcome: Outcome, lookups: Lookups }

// A run that can't be stored.
pub data Setback {
  problem: Problem,
  keys: List<Text>,  // The records that brought it to that.
  can_run: Bool,     // It neither stopped nor fed on itself, so its writes are known.

  // Another calculation took one of its records before it ran, and the problem is that one's.
  intruder: Text? = none,
}

pub fn Setback.of(take problem: Problem, lookups: Lookups, can_run: Bool) -> Setback {
  var keys = lookups.keys()

  // It depends on that record's holder too, which might let go if it were out of trouble.
  if problem is :owned(conflict) { keys.push(conflict.key) }
  Setback { problem, keys, can_run }
}

// Fails with a Setback if the run can't be stored. `free` has those of its writes that it may make.
pub fn judge(script: Script, others: Catalog, free: Records, take outcome: Outcome) -> Repair {
  claim if succeeds {
    identical(result.outcome, outcome)
      and every key, _ in outcome.writes { free.has(key) }
      and if is_outcome_of(script, others.records, outcome) { is_self_contained(script, result) }
  }

  lookups = Lookups.of(script, others.records, outcome.steps)
  ownership.refuse_unless_keepable(script, others, outcome, key => free.has(key)) catch problem {
    // A record that's owned is reported first, so the run may have fed on itself as well.
    can_run = problem is :owned(_) and ownership.feedback_in(script, outcome) is none
    fail Setback.of(problem, lookups, can_run)
  }

  proof lookups_are_enough(script, others.records, outcome, lookups)
  Repair { outcome, lookups }
}

fn Lookups.of(script: Script, stored: Records, steps: Steps) -> Lookups {
  claim result.cover(script, steps) and result.agree_with(stored)

  var found = Records(), missing = Set<Text>()
  for id, step in steps {
    engine.each_lookup(script, id, step.inputs, step.feeders, key => {
      if stored.get(key) is some(value) { found[key] = value } else { missing.add(key) }
    })
  }

  Lookups { found, missing }
}

pub fn Lookups.keys(self) -> List<Text> { @found.keys() + @missing.keys() }

pub fn Lookups.agree_with(self, stored: Records) -> Bool {
  @found.all((key, value) => stored.get(key) == value) and @missing.all(key => not stored.has(key))
}

// The rest is only for the proofs.

spec fn is_outcome_of(script: Script, stored: Records, outcome: Outcome) -> Bool {
  fresh.run(script, stored) is some(end)
    and identical(SpecMap.of(outcome.writes), end.writes)
    and engine.are_recorded(script, end.steps, outcome.steps)
}

// It's a fresh run on just the records that it found, and it has noted all that run's lookups.
pub spec fn is_self_contained(script: Script, repair: Repair) -> Bool {
  is_outcome_of(script, repair.lookups.found, repair.outcome)
    and fresh.run(script, repair.lookups.found) is some(end)
    and not end.feeds_on_itself()
    and every key: Text {
      if end.has_looked_up(key) { repair.lookups.has(key) }
    }
}

spec fn Lookups.has(self, key: Text) -> Bool { @found.has(key) or @missing.has(key) }

spec fn Lookups.cover(self, script: Script, steps: Steps) -> Bool {
  every id, step in steps {
    script.formulas.get(id.formula) is some(formula) and every at, input in formula.inputs {
      if engine.unfed_key(input, step, at) is some(key) { @has(key) }
    }
  }
}

proof fn lookups_are_enough(script: Script, stored: Records, outcome: Outcome, lookups: Lookups) {
  require lookups.cover(script, outcome.steps), lookups.agree_with(stored)
  claim if is_outcome_of(script, stored, outcome) and not outcome.shows_feedback(script) {
    is_self_contained(script, Repair { outcome, lookups })
  }

  if not is_outcome_of(script, stored, outcome) { return }
  end = fresh.run(script, stored) else return
  prove every key: Text {
    if end.has_looked_up(key) { lookups.has(key) }
  }

  prove fresh.agree(end.steps, stored, lookups.found)
  fresh.depends_only_on_lookups(script, stored, lookups.found)
}
