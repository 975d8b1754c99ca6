// Which records a kept calculation owns, and what it may write.
import ./engine { Outcome, StepId, Steps, Stopped }
import ./fresh
import ./records { Records }
import ./script { Script }
import ./store { Catalog }

// The records that a calculation doesn't own.
pub spec fn others_of(catalog: Catalog, name: Str) -> Records {
  claim every key: Text {
    result.get(key) == if catalog.owners.get(key) == name { none } else { catalog.records.get(key) }
  }

  catalog.records.filter((key, _) => catalog.owners.get(key) != name)
}

// A fresh run without the calculation's own records, or none if a keep or a refresh has to fail.
pub spec fn allowed_run(script: Script, catalog: Catalog, name: Str) -> fresh.State? {
  end = try fresh.run(script, others_of(catalog, name))
  trespasses = any key, owner in catalog.owners { owner != name and end.writes.has(key) }
  if trespasses or end.feeds_on_itself() { none } else { end }
}

// Whether a refresh would succeed, and add, change and remove no record.
pub spec fn is_current(script: Script, catalog: Catalog, name: Str) -> Bool {
  allowed_run(script, catalog, name) is some(end) and every key: Text {
    catalog.records.get(key) == (end.writes.get(key) else others_of(catalog, name).get(key))
  }
}

// Whether the calculation now owns just these records, in place of those that it had. Any other
// record is as it was, and has the owner that it had.
pub spec fn has_replaced(was: Catalog, now: Catalog, name: Str, owned: SpecMap<Text, Int>) -> Bool {
  every key: Text {
    if owned.has(key) {
      now.records.get(key) == owned.get(key) and now.owners.get(key) == name
    } else if was.owners.get(key) == name {
      not now.records.has(key) and not now.owners.has(key)
    } else {
      now.records.get(key) == was.records.get(key) and now.owners.get(key) == was.owners.get(key)
    }
  }
}

// Every record that another calculation owned has the number and the owner that it had.
pub spec fn only_changes_own(was: Catalog, now: Catalog, name: Str) -> Bool {
  every key, owner in was.owners {
    owner == name or (now.records.get(key) == was.records.get(key) and now.owners.get(key) == owner)
  }
}

// The calculation is current, and has the writes and the steps of a fresh run without its records.
pub spec fn is_refreshed(
  script: Script,
  earlier: Steps,
  now: Catalog,
  name: Str,
  steps: Steps,
) -> Bool {
  if engine.are_sound(script, earlier) {
    allowed_run(script, now, name) is some(end)
      and owns_just(now, name, end.writes)
      and is_current(script, now, name)
      and engine.are_recorded(script, end.steps, steps)
      and engine.are_sound(script, steps)
      and engine.have_true_verdicts(earlier, steps)
  }
}

pub spec fn owns_just(catalog: Catalog, name: Str, owned: SpecMap<Text, Int>) -> Bool {
  every key: Text {
    (catalog.owners.get(key) == name) == owned.has(key)
      and if owned.has(key) { catalog.records.get(key) == owned.get(key) }
  }
}

// A record that these calculations have stopped owning is removed. One that they own neither before
// nor after is as it was, and they take none from anyone else.
pub spec fn only_changes_theirs<V: Any>(was: Catalog, now: Catalog, names: Map<Text, V>) -> Bool {
  every key: Text {
    was_theirs = was.owners.get(key) is some(owner) and names.has(owner)
    if now.owners.get(key) is some(owner) and names.has(owner) {
      was_theirs or not was.owners.has(key)
    } else if was_theirs {
      not now.records.has(key) and not now.owners.has(key)
    } else {
      now.records.get(key) == was.records.get(key) and now.owners.get(key) == was.owners.get(key)
    }
  }
}

// Nothing has changed but the records and their owners.
pub spec fn differs_only_in_records(was: Catalog, now: Catalog) -> Bool {
  identical(now, Catalog { ..was, records: now.records, owners: now.owners })
}

pub data AlreadyOwned { key: Text, owner: Text }

pub AlreadyOwned is Shown {
  fn text(self) -> LogLine {
    "the record {@key} is owned by the kept calculation {@owner}"
  }
}

pub fn refuse_if_owned(catalog: Catalog, key: Str) {
  claim fails == catalog.owners.has(key)

  if catalog.owners.get(key) is some(owner) { fail AlreadyOwned { key, owner } }
}

pub fn refuse_if_any_owned(catalog: Catalog, writes: Records) {
  claim fails == any key, _ in writes { catalog.owners.has(key) }

  for key, _ in writes { refuse_if_owned(catalog, key) }
}

// A step had this record as an input, and the run only wrote it in that step or later.
pub data Feedback { id: StepId, key: Text }

// Why a run can't be kept.
pub type Problem = stopped(Stopped) | owned(AlreadyOwned) | feedback(Feedback)

// Repairs a calculation whose own records have been withdrawn, and fails if it can't be kept.
pub fn repair(script: Script, others: Catalog, earlier: Steps) -> Outcome {
  proved require script.is_numbered()

  claim if engine.are_sound(script, earlier) {
    match fresh.run(script, others.records) {
      some(end) => {
        succeeds == is_allowed(end, others)
          and if succeeds { identical(SpecMap.of(result.writes), end.writes) }
      }
      none => fails
    }
  }

  claim if engine.are_sound(script, earlier) and succeeds {
    engine.is_run_of(script, others.records, result.steps)
      and engine.are_sound(script, result.steps)
      and engine.have_true_verdicts(earlier, result.steps)
  }

  claim if succeeds {
    every key, _ in result.writes { not others.owners.has(key) }
  }

  outcome = engine.repair(script, others.records, earlier) catch stop { fail Problem.stopped(stop) }
  proof engine.steps_show_feedback(script, others.records, outcome)
  refuse_unless_keepable(script, others, outcome, key => not others.owners.has(key))
  outcome
}

// Every keep and refresh decides here whether a finished run may be kept. `may_write` has to accept
// each record that nobody owns.
pub fn refuse_unless_keepable(
  script: Script,
  others: Catalog,
  outcome: Outcome,
  may_write: fn(Str) -> Bool,
) {
  for key, _ in outcome.writes {
    if not may_write(key) {
      fail Problem.owned(AlreadyOwned { key, owner: others.owners[key] })
    }
  }

  if feedback_in(script, outcome) is some(early) { fail Problem.feedback(early) }
}

pub fn feedback_in(script: Script, outcome: Outcome) -> Feedback? {
  claim (result is not none) == outcome.shows_feedback(script)

  for id, step in outcome.steps {
    engine.each_lookup(script, id, step.inputs, step.feeders, key => {
      if outcome.writes.has(key) { fail Feedback { id, key } }
    }) catch early {
      return early
    }
  }

  none
}

pub table Standing | word: Str {
  current          | "current"
  stale            | "stale"
  failing          | "fails"
}

// Says what a refresh would do to the records. It puts back what it withdraws, so that checking
// many calculations doesn't take a copy of the whole catalog for each.
pub fn standing(script: Script, edit catalog: Catalog, name: Str, earlier: Steps) -> Standing {
  proved require script.is_numbered()

  claim if engine.are_sound(script, earlier) {
    (result is :failing) == (allowed_run(script, old catalog, name) is none)
      and (result is :current) == is_current(script, old catalog, name)
  }

  claim catalog == old catalog

  owned = withdraw(edit catalog, name)
  proof after_withdrawal(script, old catalog, catalog, name)
  answer = standing_without(script, catalog, owned, earlier)
  deposit(edit catalog, name, owned)
  answer
}

fn standing_without(script: Script, others: Catalog, owned: Records, earlier: Steps) -> Standing {
  proved require script.is_numbered()
  proved require every key, _ in owned { not others.records.has(key) }

  claim if engine.are_sound(script, earlier) {
    if fresh.run(script, others.records) is some(end) and is_allowed(end, others) {
      result is not :failing
        and (result is :current) == every key: Text {
          (owned.get(key) else others.records.get(key))
            == (end.writes.get(key) else others.records.get(key))
        }
    } else {
      result is :failing
    }
  }

  writes = (repair(script, others, earlier) catch _ { return :failing }).writes
  removes = owned.any((key, _) => not writes.has(key))
  changes = writes.any((key, value) => (owned.get(key) else others.records.get(key)) != value)
  if removes or changes { :stale } else { :current }
}

// Takes a calculation's records out of the catalog, and returns them.
pub fn withdraw(edit catalog: Catalog, name: Str) -> Records {
  claim has_replaced(old catalog, catalog, name, SpecMap())
  claim every key: Text {
    result.has(key) == ((old catalog).owners.get(key) == name)
      and if result.has(key) { result.get(key) == (old catalog).records.get(key) }
  }

  claim differs_only_in_records(old catalog, catalog)

  var owned = Records()
  for key, owner in catalog.owners {
    invariant every other: Text {
      if (old catalog).owners.get(other) == name and not _rest.has(other) {
        owned.has(other)
          and owned.get(other) == (old catalog).records.get(other)
          and not catalog.records.has(other)
      } else {
        not owned.has(other) and catalog.records.get(other) == (old catalog).records.get(other)
      }
    }

    if owner == name {
      owned[key] = catalog.records.swap_remove(key) else panic("an owned record exists")
    }
  }

  for key, _ in owned {
    invariant every other: Text {
      catalog.owners.get(other)
        == if owned.has(other) and not _rest.has(other) {
          none
        } else {
          (old catalog).owners.get(other)
        }
    }

    catalog.owners.swap_remove(key)
  }

  owned
}

// Puts records in the catalog, as a calculation's own.
pub fn deposit(edit catalog: Catalog, name: Str, owned: Records) {
  claim every key: Text {
    catalog.records.get(key) == (owned.get(key) else (old catalog).records.get(key))
      and if owned.has(key) {
        catalog.owners.get(key) == name
      } else {
        catalog.owners.get(key) == (old catalog).owners.get(key)
      }
  }

  claim differs_only_in_records(old catalog, catalog)

  for key, value in owned {
    catalog.records[key] = value
    catalog.owners[key] = name
  }
}

// Returns the keys of each calculation's records. One that owns none is left out.
pub fn keys_by_owner(catalog: Catalog) -> Map<Text, List<Text>> {
  var keys = Map<Text, List<Text>>()
  for key, owner in catalog.owners { keys.get_or_insert(owner, []).push(key) }
  keys
}

// Returns the keys that a calculation owned and no longer writes. They count as removed even if
// another calculation has taken them.
pub fn removed_keys(owned: [Str], outcome: Outcome) -> List<Text> {
  owned.filter_map(key => if outcome.writes.has(key) { none } else { "{key}" })
}

// The rest is only for the proofs.

// Whoever replaces a calculation's records with those of its allowed run leaves it current.
pub proof fn a_replacement_is_current(script: Script, was: Catalog, now: Catalog, name: Str) {
  claim if allowed_run(script, was, name) is some(end)
      and has_replaced(was, now, name, end.writes) {
    is_current(script, now, name) and identical(allowed_run(script, now, name), some(end))
  }

  fresh.depends_only_on_lookups(script, others_of(was, name), others_of(now, name))
}

// Whether a run may be kept, once the calculation's own records have been withdrawn.
pub spec fn is_allowed(end: fresh.State, others: Catalog) -> Bool {
  not end.feeds_on_itself() and every key, _ in others.owners { not end.writes.has(key) }
}

// Once a calculation's records have been withdrawn, a run on the rest is the one that counts.
pub proof fn after_withdrawal(script: Script, was: Catalog, others: Catalog, name: Str) {
  require has_replaced(was, others, name, SpecMap())
  claim if fresh.run(script, others.records) is some(end) and is_allowed(end, others) {
    identical(allowed_run(script, was, name), some(end))
  } else {
    allowed_run(script, was, name) is none
  }

  runs_alike(script, others.records, others_of(was, name))
}

// The order of the records doesn't matter.
proof fn runs_alike(script: Script, one: Records, other: Records) {
  claim if every key: Text { one.get(key) == other.get(key) } {
    identical(fresh.run(script, one), fresh.run(script, other))
  }

  fresh.depends_only_on_lookups(script, one, other)
  fresh.depends_only_on_lookups(script, other, one)
}
