import ./model
import ./parser

fn fresh(source: Str, stored: Str = "") -> Outcome {
  run(parser.parse(source), records.parse(stored))
}

test "a script looks up records, branches and loops" {
  source = `
    yarn = [yarn]
    gauge = [gauge/{yarn}]
    for size in 1 to [sizes] {
      stitches = round_up([bust/{size}] * gauge / 10, 8)
      if stitches > 200 { [wide/{size}] = stitches } else { [narrow/{size}] = stitches }
    }
    `
  stored = "yarn = 2\ngauge/1 = 30\ngauge/2 = 22\nsizes = 2\nbust/1 = 81\nbust/2 = 100"
  expect fresh(source, stored).writes == records.parse("narrow/1 = 184\nwide/2 = 224")
}

test "a run sees its own writes, and its last write to a key wins" {
  expect fresh("[a] = [a] + 1  [a] = [a] * 10", "a = 1").writes == records.parse("a = 20")
}

test "a loop may be empty, or end at the largest number" {
  expect fresh(`for i in 1 to 0 { [a] = i }`).writes.is_empty()
  expect fresh(`top = 9223372036854775807  for i in top - 1 to top { [a/{i}] = 1 }`).writes.size
    == 2
}

test "each step records the steps that fed it, and the one that let it run" {
  steps = fresh(
    `a = [x]  [y] = a  if a > 0 { for i in 1 to 1 { b = [y] + [x] + i } }`,
    "x = 5",
  ).steps.values()
  expect steps.map(step => step.feeders) == [[none], [0], [0], [], [], [1, none, 3]]
  expect steps.map(step => step.under) == [none, none, none, 2, 2, 4]
  expect steps[5].inputs == [5, 5, 1] and steps[5].value == 11
}

test "a run stops at the step that can't be worked out" {
  expect fresh(`for i in 1 to 2 { a = [x/{i}] }`, "x/1 = 1") fails Stopped {
    id: StepId { formula: 2, counters: [2] },
    fault: :missing(1),
    ..,
  }
}

test "a run that stops says what it looked up, and which of those led to the stop" {
  script = parser.parse(`a = [x]  b = [y]  [own] = 1  if [z] { c = a + [own] + [gone] }`)
  stored = records.parse("x = 1\ny = 2\nz = 3")
  _ = run(script, stored) catch stop {
    expect stop.missing_key(script) == "gone"
    expect stop.lookups(script).sorted() == ["gone", "x", "y", "z"]
    expect stop.causes(script).sorted() == ["gone", "x", "z"]
    return
  }

  panic("the run should have stopped")
}

// Runs a script on the records `before`, and repairs it for `after`.
fn repaired(source: Str, before: Str, after: Str) -> Outcome {
  repair(parser.parse(source), records.parse(after), fresh(source, before).steps)
}

fn Outcome.verdicts(self) -> Text { @steps.values().map(step => step.verdict.name).join(" ") }

test "a change stops at the step that rounds it away" {
  source = "count = round_up([bust], 8)  [half] = count / 2"
  expect repaired(source, "bust = 97", "bust = 97\nother = 1").verdicts() == "reused reused"
  expect repaired(source, "bust = 97", "bust = 104").verdicts() == "rerun reused"
  expect repaired(source, "bust = 97", "bust = 105").verdicts() == "rerun rerun"
}

test "a reused step is taken from the earlier run, and isn't worked out again" {
  source = "count = [bust] * 2  [half] = count / 2"
  var earlier = fresh(source, "bust = 10").steps
  earlier[StepId { formula: 0, counters: [] }].value = 500  // No calculation would give this.
  expect repair(parser.parse(source), records.parse("bust = 10"), earlier).writes["half"] == 250
}

test "a branch that's no longer taken leaves no write, and the store shows through again" {
  source = `if [wide] { [dart] = 6 } else { [plain] = 1 }  [total] = [dart] + 1`
  outcome = repaired(source, "wide = 1\ndart = 0", "wide = 0\ndart = 0")
  expect outcome.writes == records.parse("plain = 1\ntotal = 1")
  expect outcome.verdicts() == "rerun new rerun"
  expect outcome.has_dropped(StepId { formula: 1, counters: [] })
}

test "a step is reused if another branch now feeds it the same number" {
  source = `if [wide] { ease = 4 } else { ease = 2 + 2 }  [total] = ease`
  outcome = repaired(source, "wide = 1", "wide = 0")
  expect outcome.verdicts() == "rerun new reused"
}

test "a lookup and a write follow their keys elsewhere" {
  source = `yarn = [yarn]  gauge = [gauge/{yarn}]  [twice] = gauge * 2  [used/{yarn}] = 1`
  outcome = repaired(source, "yarn = 1\ngauge/1 = 22", "yarn = 2\ngauge/2 = 22")
  expect outcome.writes == records.parse("twice = 44\nused/2 = 1")
  expect outcome.verdicts() == "rerun rerun reused rerun"
}

test "a record that appears or goes away is a change" {
  source = `if exists [override] { [count] = [override] } else { [count] = 8 }`
  expect repaired(source, "", "override = 0").writes["count"] == 0
  expect repaired(source, "override = 0", "").writes["count"] == 8
}

test "a size keeps its steps when the loop starts elsewhere" {
  source = `for size in [first] to [last] { [table/{size}] = size * 2 }`
  outcome = repaired(source, "first = 1\nlast = 3", "first = 2\nlast = 4")
  expect outcome.verdicts() == "rerun rerun reused reused new"
  expect outcome.writes == records.parse("table/2 = 4\ntable/3 = 6\ntable/4 = 8")
}

test "a step that would now fail doesn't matter once its branch is dropped" {
  source = `if [repeat] > 0 { [repeats] = 96 / [repeat] }`
  expect repaired(source, "repeat = 8", "repeat = 0").writes.is_empty()
}

fn StepId.as_in_model(self) -> (Int, List<Int>) { (Int(@formula), @counters) }

fn expect_same_steps(steps: Steps, expected: model.Interpreter) {
  expect steps.keys().map(id => id.as_in_model()) == expected.seen.keys()
  for id, step in steps {
    same = expected.seen[id.as_in_model()]
    expect step.value == same.value and step.under == same.under
    expect step.inputs == same.inputs.map((_, input) => input.value)
    expect step.feeders == same.inputs.map((_, input) => input.feeder)
  }
}

// Where a run stops and why, or none if it doesn't.
fn stuck_at(script: Script, stored: Records, earlier: Steps) -> model.Stuck? {
  _ = repair(script, stored, earlier) catch stop {
    problem: model.Problem = match stop.fault {
      :missing(_) => :missing
      :math(error) => try model.Problem.from_name(error.name)
    }

    return model.Stuck { id: stop.id.as_in_model(), problem }
  }

  none
}

// Repairs a random script after random corrections, and checks the writes and all that's recorded
// of every step against two runs of the model. Returns the kinds of things that it met.
fn compare_with_model(seed: u64) -> List<Text> {
  var generator = model.Generator(seed), stored = Records()
  lines = generator.script()
  script = parser.parse(model.source(lines))
  generator.correct(edit stored)
  before = model.interpret(lines, stored) catch stuck {
    expect stuck_at(script, stored, Steps()) == stuck
    return []
  }

  earlier = run(script, stored).steps
  expect_same_steps(earlier, before)
  generator.correct(edit stored)
  after = model.interpret(lines, stored) catch stuck {
    expect stuck_at(script, stored, earlier) == stuck
    return ["stopped", stuck.problem.name]
  }

  outcome = commit(script, edit stored, earlier)
  expect stored == after.stored
  expect_same_steps(outcome.steps, after)

  expect outcome.steps.map((_, step) => step.verdict)
    == after.seen.map((id, step) => match before.seen.get(id) {
      some(was) => if was.numbers_seen() == step.numbers_seen() { Verdict.reused } else { :rerun }
      none => :new
    })

  dropped = earlier.keys().filter(id => outcome.has_dropped(id))
  expect dropped.map(id => id.as_in_model())
    == before.seen.keys().filter(id => not after.seen.has(id))

  outcome.steps.map((_, step) => "{step.verdict}") + dropped.map(_ => "dropped")
}

test "a repair agrees with the model" (seed: u64) { _ = compare_with_model(seed) }

test "the random scripts often reach every kind of result" {
  met = List.filled_by(1000, seed => compare_with_model(u64(seed)))
  for kind in ["reused", "rerun", "new", "dropped", "stopped"] {
    expect met.count(kinds => kinds.has(kind)) >= 30
  }

  for problem in model.Problem.all { expect met.any(kinds => kinds.has(problem.name)) }
}

test "the random scripts often have every part of the language" {
  sources = List.filled_by(200, seed => {
    var generator = model.Generator(u64(seed))
    model.source(generator.script())
  })

  parts =
    "exists, and , or ,not ,else if,else \{,for ,round_down,round_up,round_nearest,min,max,-9,-["
  for part in "{parts}, + , * , / -, % -, == , != , < , <= , > , >= ".split(',') {
    expect sources.count(source => source.contains(part)) >= 20
  }
}
