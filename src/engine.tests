import ./parser

fn fresh(source: Str, stored: Str = "") -> Outcome {
  run(parser.parse(source), records.parse(stored))
}

test "a script looks up records, branches and loops" {
  source = `
    yarn = [yarn]
    gauge = [gauge/{yarn}]
    for size in 1 to [sizes] {
      stitches = round_up([bust/{size}] * gauge / 10, 8)
      if stitches > 200 { [wide/{size}] = stitches } else { [narrow/{size}] = stitches }
    }
    `
  stored = "yarn = 2\ngauge/1 = 30\ngauge/2 = 22\nsizes = 2\nbust/1 = 81\nbust/2 = 100"
  expect fresh(source, stored).writes == records.parse("narrow/1 = 184\nwide/2 = 224")
}

test "a run sees its own writes, and its last write to a key wins" {
  expect fresh("[a] = [a] + 1  [a] = [a] * 10", "a = 1").writes == records.parse("a = 20")
}

test "a loop may be empty, or end at the largest number" {
  expect fresh(`for i in 1 to 0 { [a] = i }`).writes.is_empty()
  expect fresh(`top = 9223372036854775807  for i in top - 1 to top { [a/{i}] = 1 }`).writes.size
    == 2
}

test "each step records the steps that fed it, and the one that let it run" {
  steps = fresh(
    `a = [x]  [y] = a  if a > 0 { for i in 1 to 1 { b = [y] + [x] + i } }`,
    "x = 5",
  ).steps.values()
  expect steps.map(step => step.feeders) == [[none], [0], [0], [], [], [1, none, 3]]
  expect steps.map(step => step.under) == [none, none, none, 2, 2, 4]
  expect steps[5].inputs == [5, 5, 1] and steps[5].value == 11
}

test "a run stops at the step that can't be worked out" {
  expect fresh(`for i in 1 to 2 { a = [x/{i}] }`, "x/1 = 1") fails Stopped {
    id: StepId { formula: 2, counters: [2] },
    fault: :missing(1),
    ..,
  }
}
