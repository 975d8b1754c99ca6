// What the proofs know between turns. It holds in whatever order the turns are taken.
part of turns

// Only the calculations' records have changed, and each one that's repaired owns just its writes.
pub spec fn Progress.is_sound(
  self,
  was: Catalog,
  now: Catalog,
  calculations: Map<Text, Calculation>,
) -> Bool {
  ownership.only_changes_theirs(was, now, calculations) and every name, state in @states {
    calculations.get(name) is some(calculation)
      and if state.turn is :repaired(repair) {
        is_true_repair(calculation, repair)
          and ownership.owns_just(now, name, SpecMap.of(repair.outcome.writes))
      }
  }
}

// If the calculation had this record, it's back as the tester left it, or gone if it wasn't hers.
spec fn is_released(was: Catalog, had: Catalog, now: Catalog, name: Str, key: Text) -> Bool {
  if had.owners.get(key) == name {
    not now.owners.has(key)
      and now.records.get(key) == if was.owners.has(key) { none } else { was.records.get(key) }
  } else {
    now.records.get(key) == had.records.get(key) and now.owners.get(key) == had.owners.get(key)
  }
}

spec fn is_true_repair(calculation: Calculation, repair: Repair) -> Bool {
  opaque

  if engine.are_sound(calculation.script, calculation.earlier) {
    judging.is_self_contained(calculation.script, repair)
      and engine.are_sound(calculation.script, repair.outcome.steps)
      and engine.have_true_verdicts(calculation.earlier, repair.outcome.steps)
  }
}

pub proof fn a_settled_repair_is_fresh(
  calculation: Calculation,
  repair: Repair,
  now: Catalog,
  name: Str,
) {
  claim if is_true_repair(calculation, repair)
      and ownership.owns_just(now, name, SpecMap.of(repair.outcome.writes))
      and repair.lookups.agree_with(now.records) {
    ownership.is_refreshed(calculation.script, calculation.earlier, now, name, repair.outcome.steps)
  }

  fresh.depends_only_on_lookups(
    calculation.script,
    repair.lookups.found,
    ownership.others_of(now, name),
  )
}
