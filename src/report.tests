import ./parser
import ./records

const source = `
  for size in 1 to 1 {
    count = round_up([bust/{size}], 8)
    if exists [dart] { [back] = count + [dart] } else { [back] = count }
  }
  `

test "a repair lists every step, and why each was rerun" {
  script = parser.parse(source)
  earlier = engine.run(script, records.parse("bust/1 = 97\ndart = 6")).steps
  outcome = engine.repair(script, records.parse("bust/1 = 99"), earlier)
  expect totals(earlier, outcome) == "2 reused, 2 rerun, 1 new, 1 dropped, 1 write"
  expect repair(script, earlier, outcome).lines() == [
    "reused  line 1: for size in 1 => 1",
    "reused  line 1: for size to 1 => 1",
    `rerun   line 2, size 1: count = round_up([bust/{size}], 8) => 104 (same); [bust/1] is 99 (was 97)`,
    "rerun   line 3, size 1: if exists [dart] => 0 (was 1); [dart] is missing (was 6)",
    "new     line 3, size 1: [back] = count => 104",
    "dropped line 3, size 1: [back] = count + [dart] (was 110)",
    "write   back = 104",
  ]
}

test "a run lists what fed each step" {
  script = parser.parse("a = [x]\nif a \{ [y] = a }\nb = [y]")
  expect feeds(script, engine.run(script, records.parse("x = 5")).steps).lines() == [
    "#1 line 1: a = [x] => 5; [x] is 5 from the store",
    "#2 line 2: if a => 5; a is 5 from #1",
    "#3 line 2: [y] = a => 5; a is 5 from #1; under #2",
    "#4 line 3: b = [y] => 5; [y] is 5 from #3",
  ]
}

fn why_it_stops(text: Str) -> Text {
  script = parser.parse(text)
  _ = engine.run(script, Map()) catch stop { return stopped(script, stop) }
  "it doesn't"
}

test "a run that stops says where and why" {
  expect why_it_stops(source)
    == `line 2, size 1: count = round_up([bust/{size}], 8): [bust/1] is missing`
  expect why_it_stops("a = 1 / 0") == "line 1: a = 1 / 0: it divides by zero"
}
