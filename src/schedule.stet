// Refreshes several kept calculations together, in memory, by deciding when each takes a turn.
//
// A group is the calculations that could feed each other, and most are alone in theirs. Each group
// comes after all that could feed it, so one that's alone needs just one turn. A larger group goes
// round, and a member takes another turn whenever a record that it looked up has changed.
import ./blame
import ./engine
import ./feeding { Writers }
import ./judging { Repair }
import ./ownership { differs_only_in_records, is_refreshed, only_changes_theirs }
import ./script { evaluate }
import ./store { Catalog }
import ./turns { Calculation, Progress }

// Calculations that feed each other might go on for ever, and the tester is waiting for the lock.
// They get a round for each kept calculation, and this many more.
const spare_rounds = 1000

// Leaves every calculation current, and returns the last repair of each. If it fails, the catalog
// mustn't be saved.
pub fn refresh(edit catalog: Catalog, calculations: Map<Text, Calculation>) -> Map<Text, Repair> {
  proved require every _, calculation in calculations { calculation.script.is_numbered() }

  claim if succeeds {
    every name, calculation in calculations {
      result.get(name) is some(repair)
        and is_refreshed(
          calculation.script, calculation.earlier, catalog, name, repair.outcome.steps,
        )
    }
  }

  claim if succeeds { only_changes_theirs(old catalog, catalog, calculations) }
  claim differs_only_in_records(old catalog, catalog)

  // Only the repair calculates, and in every round it's shown all of a calculation's saved steps.
  claim never uses evaluate except [engine.repair]
  claim before engine.repair(script, _, steps) {
    any _, calculation in calculations {
      identical(script, calculation.script) and identical(steps, calculation.earlier)
    }
  }

  was = copy catalog
  names = calculations.keys()
  var writers = Writers(), progress = Progress(names)
  for at, name in names { writers.add(at, calculations[name].script) }
  suppliers = calculations.map((_, calculation) => writers.suppliers_of(calculation.script))

  // One pass is enough, unless someone has copied one calculation's file over another's. That one
  // then owns records which its script can't write. The groups go by the scripts, so a reader of
  // those records may have its turn before they're removed, and need another.
  while not calculations.all((name, _) => progress.states[name].is_settled(catalog.records)) {
    invariant progress.is_sound(was, catalog, calculations)

    for group in feeding.groups(suppliers) {
      invariant progress.is_sound(was, catalog, calculations)

      // If one that could feed them has failed, they would only be worked out on its old numbers.
      upstream = Set.of(group.flat_map(at => copy suppliers[at])).difference(Set.of(group))
      if upstream.all(at => progress.states[names[at]].has_succeeded()) {
        settle_group(
          edit progress,
          edit catalog,
          was,
          calculations,
          group.map(at => copy names[at]),
        )
      }
    }

    if progress.states.any((_, state) => state.is_in_trouble()) {
      fail blame.Failure { calculations, writers, progress, catalog }.refusal()
    }
  }

  repairs = progress.into_repairs()
  prove every name, calculation in calculations {
    repairs.get(name) is some(repair)
      and is_refreshed(calculation.script, calculation.earlier, catalog, name, repair.outcome.steps)
  } by {
    turns.a_settled_repair_is_fresh(calculation, repairs[name], catalog, name)
  }

  repairs
}

// Gives the calculations of one group all their turns.
fn settle_group(
  edit progress: Progress,
  edit catalog: Catalog,
  was: Catalog,
  calculations: Map<Text, Calculation>,
  names: [Text],
) {
  proved require every _, calculation in calculations { calculation.script.is_numbered() }
  proved require progress.is_sound(was, catalog, calculations)
  claim progress.is_sound(was, catalog, calculations)
  claim differs_only_in_records(old catalog, catalog)

  // One that feeds one way is repaired just once, even if it's refused.
  claim if names.size == 1 { engine.repair.calls.size <= 1 }

  for name in names {
    if progress.states[name].turn is :waiting { progress.states[name].turn = :due }
  }

  if names is [only] {
    _ = progress.take_turn(edit catalog, was, calculations, only)
  } else {
    go_round(edit progress, edit catalog, was, calculations, names)
  }

  for name in names { progress.states[name].is_finished = true }
}

// Goes round these calculations until their records stop changing, or the rounds run out. A problem
// only counts after that, since a change may mend it.
fn go_round(
  edit progress: Progress,
  edit catalog: Catalog,
  was: Catalog,
  calculations: Map<Text, Calculation>,
  names: [Text],
) {
  proved require every _, calculation in calculations { calculation.script.is_numbered() }
  proved require progress.is_sound(was, catalog, calculations)
  claim progress.is_sound(was, catalog, calculations)
  claim differs_only_in_records(old catalog, catalog)

  // A change can take a round for each of them to go all the way around.
  last_rounds = min(names.size, spare_rounds)
  var restless = Map<Text, Set<Text>>()
  for rounds_left in reverse 0..calculations.size + spare_rounds {
    var has_changed = false
    for name in names {
      if progress.states[name].is_settled(catalog.records) { continue }
      gave_way = progress.states[name].gives_way()
      keys = progress.take_turn(edit catalog, was, calculations, name)

      // Beginning to give way is a change too, since it may let another writer in.
      if keys.is_empty() and (gave_way or not progress.states[name].gives_way()) { continue }
      has_changed = true
      if rounds_left < last_rounds { restless.get_or_insert(name, Set()).extend(keys) }
    }

    if not has_changed { return }
  }

  for name, keys in take restless { progress.states[name].restless_keys = keys }
}
