import ./blame { Refusal }
import ./engine { Steps }
import ./ownership { AlreadyOwned, Feedback }
import ./parser
import ./plans { Plan }
import ./records { Records }
import ./script { Expr }

// This names an input that no formula has, so a step panics if it's worked out and not reused.
const trap: Expr = :input(999)

// Its saved steps are those of a run on `kept_on`. Without that, it has none.
fn calculation_of(source: Str, kept_on: Records? = none) -> Calculation {
  script = parser.parse(source)
  earlier = if kept_on is some(stored) { engine.run(script, stored).steps } else { Steps() }
  Calculation { source, script, earlier }
}

// Refreshes calculations that have no saved steps, in the order given, and lists the records.
// `owners` has pairs of a key and its owner.
fn refreshed(stored: Str, owners: [(Text, Text)], sources: [(Text, Text)]) -> Text {
  var catalog = Catalog { records: records.parse(stored), owners: Map.of_pairs(copy owners) }
  calculations = Map.of(sources, ((name, source)) => (name, calculation_of(source)))
  repairs = refresh(edit catalog, calculations)
  var written = Map<Text, Text>()
  for name, repair in repairs {
    for key, _ in repair.outcome.writes { written[key] = name }
  }

  expect catalog.owners == written
  records.listing(catalog.records).lines().join(", ")
}

// The same, in each order that three calculations or fewer can have.
fn in_any_order(stored: Str, owners: [(Text, Text)], sources: [(Text, Text)]) -> Text {
  first = each(0..sources.size)
  turned = sources[first..] + sources[..first]
  refreshed(stored, owners, if each(false, true) { turned.reversed() } else { turned })
}

test "each sees the new records of those that it reads" {
  expect in_any_order(
    "m = 5\na = 3\nb = 2\nc = 1",
    [("a", "A"), ("b", "B"), ("c", "C")],
    [("A", "[a] = [b] + 1"), ("B", "[b] = [c] + 1"), ("C", "[c] = [m]")],
  ) == "a = 7, b = 6, c = 5, m = 5"
}

test "each sees which records the others have added and removed" {
  expect in_any_order(
    "gone = 1",
    [("gone", "B")],
    [("A", "[a] = exists [added] * 10 + exists [gone]"), ("B", "[added] = 1")],
  ) == "a = 10, added = 1"
}

test "a failure that another's new records mend is no failure" {
  expect in_any_order(
    "b = 0",
    [("b", "B")],
    [("A", "[a] = {each("8 / [b]", "[added]")}"), ("B", "[b] = 2  [added] = 4")],
  ) == "a = 4, added = 4, b = 2"
}

test "a failure that another's new records cause is one" {
  expect in_any_order(
    "b = 2",
    [("b", "B")],
    [("A", "[a] = 8 / [b]"), ("B", "[b] = 0")],
  ) fails Refusal.refused("A", :stopped(_))
}

test "a record that's only written on another's old records is left as the tester set it" {
  expect in_any_order(
    "b = 0\ndart = 7",
    [("b", "B")],
    [
      ("A", `if [b] == 0 { [dart] = 1  [plain] = 1 }`),
      ("B", "[b] = 1"),
      ("C", "[c] = [dart] + exists [plain]"),
    ],
  ) == "b = 1, c = 7, dart = 7"
}

test "a record that one stops writing can go to another" {
  expect in_any_order(
    "x = 1\ny = 2",
    [("x", "A"), ("y", "B")],
    [("A", "[y] = 3"), ("B", "[x] = 4")],
  ) == "x = 4, y = 3"
}

test "a record that's only written on old records never keeps its real writer out" {
  expect in_any_order("", [], [("A", `if not exists [b] { [x] = 1 }`), ("B", "[b] = 1  [x] = 2")])
    == "b = 1, x = 2"
}

test "nor does it if its first writer goes on to need it" {
  expect in_any_order(
    "c = 0",
    [("c", "C")],
    [("A", `if [c] { [a] = [x] } else { [x] = 1 }`), ("B", "[x] = 2"), ("C", "[c] = 1")],
  ) == "a = 2, c = 1, x = 2"
}

test "a record can go to one that reads it too, from one that can't run without it" {
  yoke = each(
    `if [top_down] { [chest] = 208  [neck] = [chest] / 2 }`,
    `if [top_down] { [chest] = 208 }  [neck] = [chest] / 2`,
  )
  expect in_any_order(
    "chest = 200\ntop_down = 1",
    [("chest", "body")],
    [("body", `if [top_down] { [hem] = [chest] + 8 } else { [chest] = 200 }`), ("yoke", yoke)],
  ) == "chest = 208, hem = 216, neck = 104, top_down = 1"
}

test "a record that its owner still writes is refused to another" {
  expect in_any_order(
    "x = 1",
    [("x", "B")],
    [("A", "[x] = 1"), ("B", "[x] = 1")],
  ) fails Refusal.refused("A", :owned(AlreadyOwned { key: "x", owner: "B" }))
}

test "an owner that fails at first gets its record back once it can run" {
  // Until B has `x` again, C's record tells A to go on writing it.
  expect in_any_order(
    "c = 0\nx = 0",
    [("c", "C"), ("x", "B")],
    [("A", `[a] = 5  if [c] == 0 { [x] = 0 }`), ("B", "[x] = [a]"), ("C", "[c] = [x]")],
  ) == "a = 5, c = 5, x = 5"
}

test "two that both end up writing a record are refused, even if its owner failed at first" {
  expect in_any_order(
    "x = 1",
    [("x", "B")],
    [("A", "[a] = 5  [x] = 2"), ("B", "[x] = [a]")],
  ) fails Refusal.refused("A", :owned(AlreadyOwned { key: "x", owner: "B" }))
}

test "two that feed on one record don't take it from each other for ever" {
  expect in_any_order(
    "",
    [],
    [("A", "[x] = exists [x] + 1"), ("B", "[x] = exists [x] + 3")],
  ) fails Refusal.refused(_, :feedback(_))
}

test "one that feeds on itself is refused, even if it would change no number" {
  expect in_any_order("x = 1", [], [("A", "[x] = [x]"), ("B", "[b] = 1")]) fails Refusal.refused(
    "A",
    :feedback(Feedback { key: "x", .. }),
  )
}

test "two that feed each other are repaired until they settle" {
  expect in_any_order(
    "a = 0\nb = 0",
    [("a", "A"), ("b", "B")],
    [("A", "[a] = min([b] + 1, 900)"), ("B", "[b] = [a]")],
  ) == "a = 900, b = 900"
}

test "two that feed each other get a round for each kept calculation, and 1,000 more" {
  (bystanders, highest) = each((0, 1002), (3, 1005))
  owners: List<(Text, Text)> = [("a", "A"), ("b", "B")]
  var sources: List<(Text, Text)> = [("A", "[a] = min([b] + 1, [top])"), ("B", "[b] = [a]")]
  for at in 0..bystanders { sources.push(("C{at}", "")) }

  // Each round adds 1, and it takes one more to see that they've settled.
  expect refreshed("a = 1\nb = 1\ntop = {highest}", owners, sources)
    == "a = {highest}, b = {highest}, top = {highest}"
  expect refreshed("a = 1\nb = 1\ntop = {highest + 1}", owners, sources) fails Refusal.unsettled([
    "A", "B",
  ])
}

test "two that never settle are refused" {
  expect refreshed(
    "a = 0\nb = 0",
    [("a", "A"), ("b", "B")],
    [("A", "[a] = {each("[b] + 1", "not [b]")}"), ("B", "[b] = [a]"), ("C", "[c] = 1")],
  ) fails Refusal.unsettled(["A", "B"])
}

test "a failure between two that feed each other is reported as that failure" {
  expect in_any_order(
    "a = 3\nb = 3",
    [("a", "A"), ("b", "B")],
    [("A", "[a] = [b] - 1  share = 6 / [b]"), ("B", "[b] = [a]")],
  ) fails Refusal.refused("A", :stopped(_))
}

test "of two that read each other, the blame goes to one that isn't waiting for the other" {
  (sweater_step, balls_step) = each(
    ("[table] = [bust]", "x = [table]"),
    ("[table] = [bust]", "x = 8 / [old]"),
    ("[table] = [bust] + x", "x = [table]"),
    ("[table] = 1 / 0", "x = [table]"),
    ("[table] = 1 / 0", "x = [old]  x = 8 / x"),
  )
  expect in_any_order(
    "balls = 1\nold = 0",
    [("balls", "balls"), ("old", "sweater")],
    [("balls", "{balls_step}  [balls] = 1"), ("sweater", "x = [balls]  [old] = 1  {sweater_step}")],
  ) fails Refusal.refused("sweater", :stopped(_))
}

test "one isn't blamed for wanting a record that's only held because another is broken" {
  expect in_any_order(
    "c = 0\nx = 1",
    [("c", "C"), ("x", "B")],
    [("A", "[x] = 2"), ("B", `if not [c] { [x] = 1 }`), ("C", "[c] = [m]")],
  ) fails Refusal.refused("C", :stopped(_))
}

test "one that takes a record that its owner still writes is blamed, and not its reader" {
  expect in_any_order(
    "x = 1\ny = 1",
    [("x", "owner"), ("y", "taker")],
    [("owner", "[x] = 1"), ("reader", "[r] = 1 / [y]"), ("taker", "[x] = 2  [y] = 0")],
  ) fails Refusal.refused("taker", :owned(AlreadyOwned { key: "x", owner: "owner" }))
}

test "an old owner in a group may write a record on old numbers, and its taker still gets it" {
  expect in_any_order(
    "b = 0\nc = 0\nx = 1",
    [("b", "B"), ("c", "C"), ("x", "B")],
    [("A", "[x] = 2"), ("B", `[b] = 1  if not [c] { [x] = 1 }`), ("C", "[c] = [b]")],
  ) == "b = 1, c = 1, x = 2"
}

test "a reader of one that fails isn't worked out on that one's old numbers" {
  before = records.parse("length = 600\nrows = 180")
  var chart = calculation_of("[chart] = [rows] + exists [wide]", kept_on: before)
  chart.script.formulas[0].expr = trap
  var catalog = Catalog {
    records: records.parse("rows = 180\nwide = 1"),
    owners: Map.of_pairs([("rows", "rows")]),
  }

  calculations: Map<Text, Calculation> =
    Map.of_pairs([("chart", chart), ("rows", calculation_of("[rows] = [length]", kept_on: before))])
  expect refresh(edit catalog, calculations) fails Refusal.refused("rows", :stopped(_))
}

test "of several with faults of their own, the first is named" {
  expect refreshed(
    "",
    [],
    [("A", "[a] = [c]"), ("B", "[b] = 1 / 0"), ("C", "[c] = [m]")],
  ) fails Refusal.refused("B", :stopped(_))
}

test "one that takes a later one's record is ranked in that owner's place" {
  expect refreshed(
    "x = 1",
    [("x", "c")],
    [("a", "[x] = 2"), ("b", "[b] = 1 / 0"), ("c", "[x] = 1")],
  ) fails Refusal.refused("b", :stopped(_))
}

test "the limit on rounds is no limit on the length of a chain" {
  last = spare_rounds + 10
  chain = List.filled_by(last, at => ("{at}", "[n/{at}] = [n/{at + 1}] + 1"))
  expect refreshed("n/{last} = 0", [], chain).starts_with("n/0 = {last}, ")
}

test "a row isn't worked out if its input is the same once the others are refreshed" {
  before = records.parse("bust = 960\nwidth = 1010")
  var chart = calculation_of(
    `ease = [width] - [bust] for r in 1 to 1000 { [chart/{r}] = ease }`,
    kept_on: before,
  )
  for edit formula in chart.script.formulas[1..] { formula.expr = trap }

  var catalog = Catalog { records: before, owners: Map.of_pairs([("width", "width")]) }
  catalog.records["bust"] = 1000
  _ = refresh(edit catalog, Map.of_pairs([
    ("chart", chart),
    ("width", calculation_of("[width] = [bust] + 50", kept_on: before)),
  ]))

  expect catalog.records["width"] == 1050 and catalog.records["chart/1000"] == 50
}

// They're in the order of their names, as in a store.
fn calculations_of(plan: Plan) -> Map<Text, Calculation> {
  Map.of(plan.calculations.sorted_by(planned => planned.name[..]), planned => {
    (planned.name, calculation_of(planned.source()))
  })
}

fn records_after(plan: Plan, calculations: Map<Text, Calculation>) -> Records {
  var catalog = Catalog { records: plan.stored, owners: plan.owners }
  _ = refresh(edit catalog, calculations)
  catalog.records
}

test "if no record depends on itself, they get their answer, whoever owned what" {
  plan = Plan(u64(each(0..2000)))
  expect records_after(plan, calculations_of(plan)) == plan.expected
}

test "in a group of one, no step is worked out if its inputs end up unchanged" {
  plan = Plan(u64(each(0..2000)))
  var calculations = calculations_of(plan)
  for name in calculations.keys() {
    if plan.shares_a_group(name) { continue }

    // Its saved steps fit the planned records, so only a run on any others would spring a trap.
    var trapped = calculation_of(calculations[name].source, kept_on: plan.expected)
    for edit formula in trapped.script.formulas { formula.expr = trap }
    calculations[name] = trapped
  }

  expect records_after(plan, calculations) == plan.expected
}

test "if one is broken, it gets the blame, whatever that does to its readers" {
  seed = u64(each(0..2000))
  var plan = Plan(seed)
  broken = plan.break_one(seed + 2000)
  calculations = calculations_of(plan)
  _ = records_after(plan, calculations) catch reason {
    expect reason is :refused(name, :stopped(_)) and name == broken
    return
  }

  panic("the refresh should have failed")
}

test "if a circle never settles, all of it gets the blame, and none of its readers" {
  seed = u64(each(0..500))
  var plan = Plan(seed)
  circle = plan.add_restless_circle(seed + 2000)
  calculations = calculations_of(plan)
  _ = records_after(plan, calculations) catch reason {
    expect reason == :unsettled(circle)
    return
  }

  panic("the refresh should have failed")
}
