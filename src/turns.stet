// One calculation's turn in a refresh of them all, and how records change hands in it. Each turn is
// a repair of the saved steps, and takes the place of the turn before it.
import ./engine { Steps }
import ./fresh
import ./judging { Repair, Setback }
import ./ownership { AlreadyOwned, differs_only_in_records }
import ./records { Records }
import ./script { Script }
import ./store { Catalog }

part sound_turns

pub data Calculation { source: Text, script: Script, earlier: Steps }

// What has come of a calculation's latest turn.
pub type Turn =
  | waiting  // Its group hasn't begun.
  | due      // Its group has, and it's about to run.
  | repaired(Repair)
  | refused(Setback)

// All that the refresh has found out about one calculation.
pub data State {
  turn: Turn = :waiting,

  // Its group has ended, so it can't make up for a record that's taken from it.
  is_finished: Bool = false,

  // If it was still changing as the rounds ran out, these are the records that it changed.
  restless_keys: Set<Text>? = none,
}

// Nobody knows yet what it will write. Its rows are there to be read, but keep no other writer out.
pub fn State.gives_way(self) -> Bool {
  match @turn {
    :waiting => true
    :due | :repaired(_) => false
    :refused(setback) => not setback.can_run
  }
}

pub fn State.is_restless(self) -> Bool { @restless_keys is not none }

pub fn State.is_in_trouble(self) -> Bool { @turn is :refused(_) or @is_restless() }

pub fn State.has_succeeded(self) -> Bool { @turn is :repaired(_) and not @is_restless() }

pub fn State.is_settled(self, stored: Records) -> Bool {
  @turn is :repaired(repair) and repair.lookups.agree_with(stored)
}

pub fn State.keys_needed(self) -> List<Text> {
  match @turn {
    :waiting | :due => []
    :repaired(repair) => repair.lookups.keys()
    :refused(setback) => setback.keys
  }
}

// Each calculation's state, by its name and in their order.
pub data Progress { states: Map<Text, State> }

pub fn Progress.new(names: [Text]) -> Progress {
  Progress { states: Map.of(names, name => (name, State {})) }
}

pub fn Progress.into_repairs(take self) -> Map<Text, Repair> {
  claim every name, state in old @states {
    if state.turn is :repaired(repair) { identical(result.get(name), some(repair)) }
  }

  var repairs = Map<Text, Repair>()
  for name, state in take @states {
    :repaired(repair) = take state.turn else panic("each one was repaired")
    repairs[name] = repair
  }

  repairs
}

// Repairs one calculation on the records as they are so far. Returns the keys of those of its own
// that this has added, changed or removed.
pub fn Progress.take_turn(
  edit self,
  edit catalog: Catalog,
  was: Catalog,
  calculations: Map<Text, Calculation>,
  name: Str,
) -> List<Text> {
  proved require every _, calculation in calculations { calculation.script.is_numbered() }
  proved require @is_sound(was, catalog, calculations)
  claim @is_sound(was, catalog, calculations)
  claim differs_only_in_records(old catalog, catalog)

  @states[name].turn = :due
  held = release(edit catalog, was, name)
  (turn, rows) = @attempt(catalog, was, name, calculations[name], held)
  @displace_holders(catalog, name, rows)
  ownership.deposit(edit catalog, name, rows)
  @states[name].turn = turn
  differing_keys(held, rows)
}

// Withdraws a calculation's records, and returns them. An ordinary record that it took over in an
// earlier round gets its number back, since the next repair may not write it.
fn release(edit catalog: Catalog, was: Catalog, name: Str) -> Records {
  claim every key: Text {
    is_released(was, old catalog, catalog, name, key)
      and result.has(key) == ((old catalog).owners.get(key) == name)
  }

  claim differs_only_in_records(old catalog, catalog)

  held = ownership.withdraw(edit catalog, name)
  for key, _ in held {
    if not was.owners.has(key) and was.records.get(key) is some(value) {
      catalog.records[key] = value
    }
  }

  held
}

// Also returns the rows that the calculation is to have, in place of those that it held.
fn Progress.attempt(
  self,
  others: Catalog,
  was: Catalog,
  name: Str,
  calculation: Calculation,
  held: Records,
) -> (Turn, Records) {
  proved require calculation.script.is_numbered()

  claim if result.0 is :repaired(repair) {
    is_true_repair(calculation, repair)
      and every key: Text { result.1.get(key) == repair.outcome.writes.get(key) }
  }

  claim every key, _ in result.1 { held.has(key) or @may_write(others, was, name, key) }

  script = calculation.script
  outcome = engine.repair(script, others.records, calculation.earlier) catch stop {
    // Its rows stay for those that read them, but it stands in nobody's way with any new ones.
    rows = held.filter((key, _) => was.owners.get(key) == name)
    return (
      :refused(Setback { keys: stop.lookups(script), problem: :stopped(stop), can_run: false }),
      rows,
    )
  }

  // Even if one of its records is taken, the owner sees the rest, and may let go because of them.
  var rows = outcome.writes.filter((key, _) => @may_write(others, was, name, key))
  repair = judging.judge(script, others, rows, outcome) catch setback {
    // One that can't run takes nothing, or two could take a record from each other for ever.
    if not setback.can_run { rows.retain((key, _) => not others.owners.has(key)) }
    return (:refused(with_intruder(setback, was, name)), rows)
  }

  (:repaired(repair), rows)
}

// A record's old owner can take it back from another of its group, if it turns out to write it
// after all.
fn Progress.may_write(self, catalog: Catalog, was: Catalog, name: Str, key: Str) -> Bool {
  holder = catalog.owners.get(key) else return true
  state = @states.get(holder) else return false
  state.gives_way() or (was.owners.get(key) == name and not state.is_finished)
}

// If it was refused a record of its own, the fault lies with the one that got there first.
fn with_intruder(take setback: Setback, was: Catalog, name: Str) -> Setback {
  if setback.problem is :owned(lost) and was.owners.get(lost.key) == name {
    intrusion = AlreadyOwned { key: lost.key, owner: name }
    Setback { ..setback, problem: :owned(intrusion), intruder: lost.owner }
  } else {
    setback
  }
}

// A repair that has lost one of its records to this calculation can't be stored.
fn Progress.displace_holders(edit self, catalog: Catalog, name: Str, rows: Records) {
  claim every other, before in old @states {
    @states.get(other) is some(state) and state.gives_way() == before.gives_way()
  }

  claim every other, state in @states {
    (old @states).get(other) is some(before)
      and if state.turn is :repaired(_) {
        identical(state.turn, before.turn)
          and every key, _ in rows { catalog.owners.get(key) != other }
      }
  }

  for key, _ in rows {
    // Without this, the proof needs a long search.
    invariant every taken, _ in rows {
      if not _rest.has(taken) and catalog.owners.get(taken) is some(loser) {
        @states.get(loser) is some(state) and state.turn is not :repaired(_)
      }
    }

    holder = catalog.owners.get(key) else continue
    :repaired(repair) = @states[holder].turn else continue
    setback = Setback.of(:owned(AlreadyOwned { key, owner: name }), repair.lookups, can_run: true)
    @states[holder].turn = :refused(setback)
  }
}

fn differing_keys(before: Records, after: Records) -> List<Text> {
  var keys = List<Text>()
  for key, value in after {
    if before.get(key) != value { keys.push(key) }
  }

  for key, _ in before {
    if not after.has(key) { keys.push(key) }
  }

  keys
}
