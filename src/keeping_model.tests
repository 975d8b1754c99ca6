// What a store with kept calculations should do, from the words of their rules. It runs each script
// afresh in the plain interpreter.
import ./model { Interpreter, Line }

// A script, and the run that its next one is compared with.
data Saved { lines: List<Line>, run: Interpreter }

// A kept calculation owns just what its saved run wrote.
pub data Store {
  stored: Map<Text, Int> = Map(),
  open: Map<Text, Saved> = Map(),
  kept: Map<Text, Saved> = Map(),
}

pub type Refusal = unknown | stuck | owned | feeds_on_itself

fn Store.refuse_if_owned(self, key: Str, by_other_than: Str = "") {
  if @kept.any((name, saved) => name != by_other_than and saved.run.written.has(key)) {
    fail Refusal.owned
  }
}

pub fn Store.set(edit self, key: Str, value: Int) {
  @refuse_if_owned(key)
  @stored[key] = value
}

pub fn Store.remove(edit self, key: Str) {
  @refuse_if_owned(key)
  _ = @stored.swap_remove(key) else fail Refusal.unknown
}

pub fn Store.begin(edit self, name: Str, lines: [Line]) {
  @open[name] = Saved { lines, run: interpret(lines, @stored) }
}

pub fn Store.abort(edit self, name: Str) { _ = @open.swap_remove(name) else fail Refusal.unknown }

pub fn Store.forget(edit self, name: Str) { _ = @kept.swap_remove(name) else fail Refusal.unknown }

// This, `keep` and `refresh` return the totals that end their lists.
pub fn Store.commit(edit self, name: Str) -> Text {
  saved = copy @open.get(name) else fail Refusal.unknown
  run = interpret(saved.lines, @stored)
  for key in run.written { @refuse_if_owned(key) }
  @stored = run.stored
  @abort(name)
  totals(saved.run, run)
}

pub fn Store.keep(edit self, name: Str) -> Text {
  ending = @calculate(name, copy @open.get(name) else fail Refusal.unknown)
  @abort(name)
  ending
}

pub fn Store.refresh(edit self, name: Str) -> Text {
  @calculate(name, copy @kept.get(name) else fail Refusal.unknown)
}

// Refreshes all or none. `order` has to name each calculation after those that it reads. Returns
// the lines, or fails with the first calculation that can't be refreshed.
pub fn Store.refresh_all(edit self, order: [Text]) -> Text fails Unrefreshed {
  var after = copy self, lines = Map<Text, Text>()
  for name in order {
    lines[name] = after.refresh(name) catch _ { fail Unrefreshed { name } }
  }

  self = after
  @kept.keys().sorted().map(name => "refreshed {name}: {lines[name]}\n").join("")
}

// Those that can't be refreshed, leaving out any whose script names the table of one that wasn't.
pub fn Store.unrefreshable(self, order: [Text]) -> List<Text> {
  var after = copy self, failed = List<Text>(), left = List<Text>()
  for name in order {
    source = model.source(@kept[name].lines)
    if not left.any(table => source.contains("[{table}/")) {
      _ = after.refresh(name) catch _ { failed.push(name) }
      if not failed.has(name) { continue }
    }

    left.push(name)
  }

  failed
}

pub data Unrefreshed { name: Text }

fn Store.calculate(edit self, name: Str, saved: Saved) -> Text {
  owned = @kept.get(name).map(earlier => copy earlier.run.written) else []
  run = interpret(saved.lines, @stored.filter((key, _) => not owned.has(key)))
  for key in run.written { @refuse_if_owned(key, by_other_than: name) }
  for position, step in run.seen.values() {
    for _, input in step.inputs {
      if run.first_writes.get(input.name) is some(first) and first >= position {
        fail Refusal.feeds_on_itself
      }
    }
  }

  @stored = run.stored
  @kept[name] = Saved { lines: saved.lines, run }
  "{totals(saved.run, run)}, {owned.count(key => not run.written.has(key))} removed"
}

pub fn Store.standing(self, name: Str) -> Text {
  var refreshed = copy self
  _ = refreshed.refresh(name) catch _ { return "fails" }
  if refreshed.stored == @stored { "current" } else { "stale" }
}

fn interpret(lines: [Line], stored: Map<Text, Int>) -> Interpreter {
  model.interpret(lines, stored) catch _ { fail Refusal.stuck }
}

fn totals(before: Interpreter, after: Interpreter) -> Text {
  reused = after.seen.count((id, step) => {
    before.seen.get(id) is some(was) and was.numbers_seen() == step.numbers_seen()
  })

  new = after.seen.count((id, _) => not before.seen.has(id))
  dropped = before.seen.count((id, _) => not after.seen.has(id))
  writes = after.written.size.with_noun("write", "writes")
  "{reused} reused, {after.seen.size - reused - new} rerun, {new} new, {dropped} dropped, {writes}"
}
