import ./model
import ./parser
import ./records

const source = `
  for size in 1 to 1 {
    count = round_up([bust/{size}], 8)
    if exists [dart] { [back] = count + [dart] } else { [back] = count }
  }
  `

test "a repair lists every step, and why each was rerun" {
  script = parser.parse(source)
  earlier = engine.run(script, records.parse("bust/1 = 97\ndart = 6")).steps
  outcome = engine.repair(script, records.parse("bust/1 = 99"), earlier)
  expect totals(earlier, outcome) == "2 reused, 2 rerun, 1 new, 1 dropped, 1 write"
  expect repair(script, earlier, outcome).lines() == [
    "reused  line 1: for size in 1 => 1",
    "reused  line 1: for size to 1 => 1",
    `rerun   line 2, size 1: count = round_up([bust/{size}], 8) => 104 (same); [bust/1] is 99 (was 97)`,
    "rerun   line 3, size 1: if exists [dart] => 0 (was 1); [dart] is missing (was 6)",
    "new     line 3, size 1: [back] = count => 104",
    "dropped line 3, size 1: [back] = count + [dart] (was 110)",
    "write   back = 104",
  ]
}

test "a lookup that goes elsewhere names the record that it read before" {
  script = parser.parse(`yarn = [yarn]  gauge = [gauge/{yarn}]`)
  gauges = "gauge/1 = 22\ngauge/2 = 20"
  earlier = engine.run(script, records.parse("yarn = 1\n{gauges}")).steps
  outcome = engine.repair(script, records.parse("yarn = 2\n{gauges}"), earlier)
  expect repair(script, earlier, outcome).lines()[1]
    == `rerun   line 1: gauge = [gauge/{yarn}] => 20 (was 22); yarn is 2 (was 1); [gauge/2] is 20 ([gauge/1] was 22)`
}

test "a run lists what fed each step" {
  script = parser.parse("a = [x]\nif a \{ [y] = a }\nb = [y]")
  expect feeds(script, engine.run(script, records.parse("x = 5")).steps).lines() == [
    "#1 line 1: a = [x] => 5; [x] is 5 from the store",
    "#2 line 2: if a => 5; a is 5 from #1",
    "#3 line 2: [y] = a => 5; a is 5 from #1; under #2",
    "#4 line 3: b = [y] => 5; [y] is 5 from #3",
  ]
}

fn why_it_stops(text: Str) -> Text {
  script = parser.parse(text)
  _ = engine.run(script, Map()) catch stop { return stopped(script, stop) }
  "it doesn't"
}

test "a run that stops says where and why" {
  expect why_it_stops(source)
    == `line 2, size 1: count = round_up([bust/{size}], 8): [bust/1] is missing`
  expect why_it_stops("a = 1 / 0") == "line 1: a = 1 / 0: it divides by zero"
}

fn shown(value: Int?) -> Text { value.map(number => "{number}") else "missing" }

fn expected_feeds(run: model.Interpreter) -> List<Text> {
  var lines = List<Text>()
  for _, step in run.seen {
    var parts: List<Text> = ["#{lines.size + 1} {step.label} => {step.value}"]
    for _, seen in step.inputs {
      origin = seen.feeder.map(position => "#{position + 1}") else "the store"
      parts.push("{seen.name} is {shown(seen.value)} from {origin}")
    }

    if step.under is some(position) { parts.push("under #{position + 1}") }
    lines.push(parts.join("; "))
  }

  lines
}

fn expected_line(earlier: read model.Step?, step: model.Step) -> Text {
  line = "{step.label} => {step.value}"
  was = earlier else return "new     {line}"
  if was.numbers_seen() == step.numbers_seen() { return "reused  {line}" }
  var reasons = if was.value == step.value { "(same)" } else { "(was {was.value})" }
  for spelling, seen in step.inputs {
    before = was.inputs[spelling]
    if before.name != seen.name {
      reasons.add("; {seen.name} is {shown(seen.value)} ({before.name} was {shown(before.value)})")
    } else if before.value != seen.value {
      reasons.add("; {seen.name} is {shown(seen.value)} (was {shown(before.value)})")
    }
  }

  "rerun   {line} {reasons}"
}

fn expected_repair(before: model.Interpreter, after: model.Interpreter) -> List<Text> {
  var lines = after.seen.map((id, step) => expected_line(before.seen.get(id), step))
  for id, step in before.seen {
    if not after.seen.has(id) { lines.push("dropped {step.label} (was {step.value})") }
  }

  lines + after.written.map(key => "write   {key} = {after.stored[key]}")
}

test "the lists of a random script say what the model saw" (seed: u64) {
  var generator = model.Generator(seed), stored = records.Records()
  lines = generator.script()
  script = parser.parse(model.source(lines))

  // The engine's tests compare the runs that stop.
  generator.correct(edit stored)
  before = model.interpret(lines, stored) catch _ { return }
  earlier = engine.run(script, stored).steps
  expect feeds(script, earlier).lines().map(line => copy line) == expected_feeds(before)

  generator.correct(edit stored)
  after = model.interpret(lines, stored) catch _ { return }
  outcome = engine.repair(script, stored, earlier)
  expected = expected_repair(before, after)
  expect repair(script, earlier, outcome).lines().map(line => copy line) == expected

  counts = ["reused", "rerun", "new", "dropped", "write"].map(kind => {
    "{expected.count(line => line.starts_with(kind))} {kind}"
  })

  expect totals(earlier, outcome).trim_suffix("s") == counts.join(", ")
}

// This doesn't share the wording of `expected_line`, which could be as wrong as the list.
fn expect_no_false_change(seed: u64) {
  var generator = model.Generator(seed), stored = records.Records()
  script = parser.parse(model.source(generator.script()))
  generator.correct(edit stored)
  was = copy stored
  first = engine.run(script, was) catch _ { return }
  generator.correct(edit stored)
  outcome = engine.repair(script, stored, first.steps) catch _ { return }
  list = repair(script, first.steps, outcome)
  for key in was.keys() + stored.keys() {
    if was.get(key) != stored.get(key) or first.writes.has(key) or outcome.writes.has(key) {
      continue
    }

    expect not list.contains("[{key}] is {shown(stored.get(key))} (was ")
  }
}

// Only a few scripts have a lookup that moves to a record which stayed as it was, so this tries
// many.
test "the list never says that a record has changed if it hasn't" {
  for seed in 0..2000 { expect_no_false_change(u64(seed)) }
}
