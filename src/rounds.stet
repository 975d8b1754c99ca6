// Refreshes several kept calculations together, in memory.
//
// Each is repaired once, after all that could feed it. Only those that could feed each other need
// more: this goes round them, and repairs one again whenever a record that it looked up has
// changed. Each repair is compared with the saved steps, and takes the place of the one before it.
import ./blame
import ./engine { Outcome, Steps }
import ./feeding { Writers }
import ./fresh
import ./judging { Repair, Setback }
import ./ownership {
  AlreadyOwned, Problem, differs_only_in_records, is_refreshed, only_changes_theirs, owns_just,
}
import ./records { Records }
import ./script { Script, evaluate }
import ./store { Catalog }

pub data Calculation { source: Text, script: Script, earlier: Steps }

pub type Refusal =
  | refused(name: Text, Problem)
  | unsettled(names: List<Text>)  // These kept changing each other's records.

// What has come of a calculation's latest turn.
pub type Turn =
  | waiting  // Its group hasn't begun.
  | due      // Its group has, and it's about to run.
  | repaired(Repair)
  | refused(Setback)

// All that the refresh has found out about one calculation.
pub data State {
  turn: Turn = :waiting,

  // Its group has ended, so it can't make up for a record that's taken from it.
  is_finished: Bool = false,

  // If it was still changing as the rounds ran out, these are the records that it changed.
  restless_keys: Set<Text>? = none,
}

// Nobody knows yet what it will write. Its rows are there to be read, but keep no other writer out.
fn State.gives_way(self) -> Bool {
  match @turn {
    :waiting => true
    :due | :repaired(_) => false
    :refused(setback) => not setback.can_run
  }
}

pub fn State.is_restless(self) -> Bool { @restless_keys is not none }

pub fn State.is_in_trouble(self) -> Bool { @turn is :refused(_) or @is_restless() }

fn State.has_succeeded(self) -> Bool { @turn is :repaired(_) and not @is_restless() }

fn State.is_settled(self, stored: Records) -> Bool {
  @turn is :repaired(repair) and repair.lookups.agree_with(stored)
}

pub fn State.keys_needed(self) -> List<Text> {
  match @turn {
    :waiting | :due => []
    :repaired(repair) => repair.lookups.keys()
    :refused(setback) => setback.keys
  }
}

// Each calculation's state, by its name and in their order.
pub data Progress { states: Map<Text, State> }

fn Progress.into_repairs(take self) -> Map<Text, Repair> {
  claim every name, state in old @states {
    if state.turn is :repaired(repair) { identical(result.get(name), some(repair)) }
  }

  var repairs = Map<Text, Repair>()
  for name, state in take @states {
    :repaired(repair) = take state.turn else panic("each one was repaired")
    repairs[name] = repair
  }

  repairs
}

// Calculations that feed each other might go on for ever, and the tester is waiting for the lock.
// They get a round for each kept calculation, and this many more.
const spare_rounds = 1000

// Leaves every calculation current, and returns the last repair of each. If it fails, the catalog
// mustn't be saved.
pub fn refresh(edit catalog: Catalog, calculations: Map<Text, Calculation>) -> Map<Text, Repair> {
  proved require every _, calculation in calculations { calculation.script.is_numbered() }

  claim if succeeds {
    every name, calculation in calculations {
      result.get(name) is some(repair)
        and is_refreshed(
          calculation.script, calculation.earlier, catalog, name, repair.outcome.steps,
        )
    }
  }

  claim if succeeds { only_changes_theirs(old catalog, catalog, calculations) }
  claim differs_only_in_records(old catalog, catalog)

  // Only the repair calculates, and in every round it's shown all of a calculation's saved steps.
  claim never uses evaluate except [engine.repair]
  claim before engine.repair(script, _, steps) {
    any _, calculation in calculations {
      identical(script, calculation.script) and identical(steps, calculation.earlier)
    }
  }

  was = copy catalog
  names = calculations.keys()
  var writers = Writers(), progress = Progress { states: Map.of(names, name => (name, State {})) }
  for at, name in names { writers.add(at, calculations[name].script) }
  sources = calculations.map((_, calculation) => writers.sources_of(calculation.script))

  // One pass is enough, unless someone has copied one calculation's file over another's. That one
  // then owns records which its script can't write. The groups go by the scripts, so a reader of
  // those records may have its turn before they're removed, and need another.
  while not calculations.all((name, _) => progress.states[name].is_settled(catalog.records)) {
    invariant progress.is_sound(was, catalog, calculations)

    for group in feeding.groups(sources) {
      invariant progress.is_sound(was, catalog, calculations)

      // If one that could feed them has failed, they would only be worked out on its old numbers.
      feeders = Set.of(group.flat_map(at => copy sources[at])).difference(Set.of(group))
      if feeders.all(at => progress.states[names[at]].has_succeeded()) {
        progress.settle(edit catalog, was, calculations, group.map(at => copy names[at]))
      }
    }

    if progress.states.any((_, state) => state.is_in_trouble()) {
      fail blame.Failure { calculations, writers, progress, was, catalog }.refusal()
    }
  }

  repairs = progress.into_repairs()
  prove every name, calculation in calculations {
    repairs.get(name) is some(repair)
      and is_refreshed(calculation.script, calculation.earlier, catalog, name, repair.outcome.steps)
  } by {
    a_settled_repair_is_fresh(calculation, repairs[name], catalog, name)
  }

  repairs
}

// Gives the calculations of one group all their turns.
fn Progress.settle(
  edit self,
  edit catalog: Catalog,
  was: Catalog,
  calculations: Map<Text, Calculation>,
  names: [Text],
) {
  proved require every _, calculation in calculations { calculation.script.is_numbered() }
  proved require @is_sound(was, catalog, calculations)
  claim @is_sound(was, catalog, calculations)
  claim differs_only_in_records(old catalog, catalog)

  // One that feeds one way is repaired just once, even if it's refused.
  claim if names.size == 1 { engine.repair.calls.size <= 1 }

  for name in names {
    if @states[name].turn is :waiting { @states[name].turn = :due }
  }

  if names is [only] {
    _ = @take_turn(edit catalog, was, calculations, only)
  } else {
    @go_round(edit catalog, was, calculations, names)
  }

  for name in names { @states[name].is_finished = true }
}

// Goes round these calculations until their records stop changing, or the rounds run out. A problem
// only counts after that, since a change may mend it.
fn Progress.go_round(
  edit self,
  edit catalog: Catalog,
  was: Catalog,
  calculations: Map<Text, Calculation>,
  names: [Text],
) {
  proved require every _, calculation in calculations { calculation.script.is_numbered() }
  proved require @is_sound(was, catalog, calculations)
  claim @is_sound(was, catalog, calculations)
  claim differs_only_in_records(old catalog, catalog)

  // A change can take a round for each of them to go all the way around.
  last_rounds = min(names.size, spare_rounds)
  var restless = Map<Text, Set<Text>>()
  for rounds_left in reverse 0..calculations.size + spare_rounds {
    var has_changed = false
    for name in names {
      if @states[name].is_settled(catalog.records) { continue }
      gave_way = @states[name].gives_way()
      keys = @take_turn(edit catalog, was, calculations, name)

      // Beginning to give way is a change too, since it may let another writer in.
      if keys.is_empty() and (gave_way or not @states[name].gives_way()) { continue }
      has_changed = true
      if rounds_left < last_rounds { restless.get_or_insert(name, Set()).extend(keys) }
    }

    if not has_changed { return }
  }

  for name, keys in take restless { @states[name].restless_keys = keys }
}

// A record's old owner can take it back from another of its group, if it turns out to write it
// after all.
fn Progress.may_write(self, catalog: Catalog, was: Catalog, name: Str, key: Str) -> Bool {
  holder = catalog.owners.get(key) else return true
  state = @states.get(holder) else return false
  state.gives_way() or (was.owners.get(key) == name and not state.is_finished)
}

// Repairs one calculation on the records as they are so far. Returns the keys of those of its own
// that this has added, changed or removed.
fn Progress.take_turn(
  edit self,
  edit catalog: Catalog,
  was: Catalog,
  calculations: Map<Text, Calculation>,
  name: Str,
) -> List<Text> {
  proved require every _, calculation in calculations { calculation.script.is_numbered() }
  proved require @is_sound(was, catalog, calculations)
  claim @is_sound(was, catalog, calculations)
  claim differs_only_in_records(old catalog, catalog)

  @states[name].turn = :due
  held = release(edit catalog, was, name)
  (turn, rows) = @attempt(catalog, was, name, calculations[name], held)
  @displace_holders(catalog, name, rows)
  ownership.deposit(edit catalog, name, rows)
  @states[name].turn = turn
  differing_keys(held, rows)
}

// Also returns the rows that the calculation is to have, in place of those that it held.
fn Progress.attempt(
  self,
  others: Catalog,
  was: Catalog,
  name: Str,
  calculation: Calculation,
  held: Records,
) -> (Turn, Records) {
  proved require calculation.script.is_numbered()

  claim if result.0 is :repaired(repair) {
    is_true_repair(calculation, repair)
      and every key: Text { result.1.get(key) == repair.outcome.writes.get(key) }
  }

  claim every key, _ in result.1 { held.has(key) or @may_write(others, was, name, key) }

  script = calculation.script
  outcome = engine.repair(script, others.records, calculation.earlier) catch stop {
    // Its rows stay for those that read them, but it stands in nobody's way with any new ones.
    rows = held.filter((key, _) => was.owners.get(key) == name)
    return (
      :refused(Setback { keys: stop.lookups(script), problem: :stopped(stop), can_run: false }),
      rows,
    )
  }

  // Even if one of its records is taken, the owner sees the rest, and may let go because of them.
  var rows = outcome.writes.filter((key, _) => @may_write(others, was, name, key))
  repair = judging.judge(script, others, rows, outcome) catch setback {
    // One that can't run takes nothing, or two could take a record from each other for ever.
    if not setback.can_run { rows.retain((key, _) => not others.owners.has(key)) }
    return (:refused(setback), rows)
  }

  (:repaired(repair), rows)
}

// A repair that has lost one of its records to this calculation can't be stored.
fn Progress.displace_holders(edit self, catalog: Catalog, name: Str, rows: Records) {
  claim every other, state in @states {
    (old @states).get(other) is some(before)
      and if state.turn is :repaired(_) {
        identical(state.turn, before.turn)
          and every key, _ in rows { catalog.owners.get(key) != other }
      }
  }

  for key, _ in rows {
    holder = catalog.owners.get(key) else continue
    :repaired(repair) = @states[holder].turn else continue
    setback = Setback.of(:owned(AlreadyOwned { key, owner: name }), repair.lookups, can_run: true)
    @states[holder].turn = :refused(setback)
  }
}

fn differing_keys(before: Records, after: Records) -> List<Text> {
  var keys = List<Text>()
  for key, value in after {
    if before.get(key) != value { keys.push(key) }
  }

  for key, _ in before {
    if not after.has(key) { keys.push(key) }
  }

  keys
}

// Withdraws a calculation's records, and returns them. An ordinary record that it took over in an
// earlier round gets its number back, since the next repair may not write it.
fn release(edit catalog: Catalog, was: Catalog, name: Str) -> Records {
  claim every key: Text {
    is_released(was, old catalog, catalog, name, key)
      and result.has(key) == ((old catalog).owners.get(key) == name)
  }

  claim differs_only_in_records(old catalog, catalog)

  held = ownership.withdraw(edit catalog, name)
  for key, _ in held {
    if not was.owners.has(key) and was.records.get(key) is some(value) {
      catalog.records[key] = value
    }
  }

  held
}

// The rest is only for the proofs.

spec fn Progress.is_sound(
  self,
  was: Catalog,
  now: Catalog,
  calculations: Map<Text, Calculation>,
) -> Bool {
  only_changes_theirs(was, now, calculations) and every name, state in @states {
    calculations.get(name) is some(calculation)
      and if state.turn is :repaired(repair) {
        is_true_repair(calculation, repair)
          and owns_just(now, name, SpecMap.of(repair.outcome.writes))
      }
  }
}

// If the calculation had this record, it's back as the tester left it, or gone if it wasn't hers.
spec fn is_released(was: Catalog, had: Catalog, now: Catalog, name: Str, key: Text) -> Bool {
  if had.owners.get(key) == name {
    not now.owners.has(key)
      and now.records.get(key) == if was.owners.has(key) { none } else { was.records.get(key) }
  } else {
    now.records.get(key) == had.records.get(key) and now.owners.get(key) == had.owners.get(key)
  }
}

spec fn is_true_repair(calculation: Calculation, repair: Repair) -> Bool {
  opaque

  if engine.are_sound(calculation.script, calculation.earlier) {
    judging.is_self_contained(calculation.script, repair)
      and engine.are_sound(calculation.script, repair.outcome.steps)
      and engine.have_true_verdicts(calculation.earlier, repair.outcome.steps)
  }
}

proof fn a_settled_repair_is_fresh(
  calculation: Calculation,
  repair: Repair,
  now: Catalog,
  name: Str,
) {
  claim if is_true_repair(calculation, repair)
      and owns_just(now, name, SpecMap.of(repair.outcome.writes))
      and repair.lookups.agree_with(now.records) {
    is_refreshed(calculation.script, calculation.earlier, now, name, repair.outcome.steps)
  }

  fresh.depends_only_on_lookups(
    calculation.script,
    repair.lookups.found,
    ownership.others_of(now, name),
  )
}
