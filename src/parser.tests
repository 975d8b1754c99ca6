// Parses a formula in which only `size` has a value.
fn formula(source: Str) -> Formula {
  var parser = Parser.new(source)
  parser.assigned.add("size")
  position = parser.formula(0)
  parser.scanner.expect_end()
  parser.formulas[position]
}

type WrongInputCount {}

// Like the engine, it only works a formula out with one value for each of its inputs.
fn value(source: Str, inputs: [Int?] = []) -> Int {
  parsed = formula(source)
  if inputs.size != parsed.inputs.size { fail WrongInputCount {} }
  script.evaluate(parsed.expr, inputs)
}

fn formula_error(source: Str) -> Text {
  _ = formula(source) catch scan.ParseError(e) { return "{e.column}: {e.message}" }
  "accepted"
}

test "operators have the usual precedence, and group from the left" {
  expect value("2 + 3 * 4") == 14 and value("(2 + 3) * 4") == 20
  expect value("10 - 3 - 2") == 5 and value("100 / 7 / 2") == 7 and value("-7 % 4") == 1
  expect value("1 or 0 and 0") == 1 and value("not 1 == 2") == 1 and value("5 and 7") == 1
  expect value("round_up(97 - 2, 4) + 2") == 98 and value("round_down(99, 4)") == 96
  expect value("round_nearest(98, 4)") == 100 and value("min(3, max(1, 2))") == 2
}

test "each comparison is the one that its sign says" {
  for (sign, answers) in [
    ("==", "010"),
    ("!=", "101"),
    ("<", "100"),
    ("<=", "110"),
    (">", "001"),
    (">=", "011"),
  ] {
    expect [1, 2, 3].map(left => "{value("{left} {sign} 2")}").join("") == answers
  }
}

test "a formula lists each of its inputs once, including the variables in its keys" {
  expect formula(`[body/{size}] + [ease] * size + [ease]`).inputs
    == [:variable("size"), :record([:fixed("body"), :hole(0)]), :record([:fixed("ease")])]
}

test "a missing record only matters if its number is needed" {
  expect value("exists [a] and [a] > 3", [none]) == 0
  expect value("exists [a] and [a] > 3", [4]) == 1
  expect value("not exists [a] or [a] > 3", [none]) == 1
  expect value("[a] + [b]", [1, none]) fails :missing(1)
}

test "a mistake in a formula is reported where it is" {
  expect formula_error("1 + bust") == "5: bust may have no value here"
  expect formula_error(`[a/{bust}]`) == "4: bust may have no value here"
  expect formula_error("1 + 2.5") == "5: expected a whole number that fits in 64 bits"
  expect formula_error("9223372036854775808") == "1: expected a whole number that fits in 64 bits"
  expect formula_error("1 < size < 3") == "11: join comparisons with `and`"
  expect formula_error("round(1, 2)") == "1: round isn't a function"
  expect formula_error("1 +") == "4: expected a number, a name or a [key]"
  expect formula_error("[a/03]") == `4: expected a word, a {name} or a number with no leading zeros`
  expect formula(each("(", "-", "not ").repeat(2000)) fails TooDeep {}
}

fn depth(expr: Expr) -> Int {
  :chain(first, links) = expr else return 0
  var deepest = depth(first)
  for link in links {
    match link {
      :apply(_, right) | :and_also(right) | :or_else(right) => deepest = max(deepest, depth(right))
    }
  }

  1 + deepest
}

table Joint | sign: Str {
  either    | "or"
  both      | "and"
  plus      | "+"
  minus     | "-"
  times     | "*"
  over      | "/"
  remainder | "%"
}

// Working a formula out takes stack for each level, and the parser only limits nesting.
test "a formula that doesn't nest has a level for each precedence at most" (joints: List<Joint>) {
  expect depth(formula("1{joints.map(joint => " {joint.sign} 1").join("")}").expr) <= 4
}

const sample = `
  total = 0  # for all sizes
  for size in 1 to [sizes] {
    if size == 1 { ease = 2 } else if size < 4 { ease = 4 } else { ease = 6 }
    [table/{size}] = total +  # carried over
      ease
  }
  `

test "each formula is labeled with its line, its loops and its text" {
  expect parse(sample).formulas.map(found => "{found.line} {found.loops.size} {found.text}") == [
    "1 0 total = 0",
    "2 0 for size in 1",
    "2 0 for size to [sizes]",
    "3 1 if size == 1",
    "3 1 ease = 2",
    "3 1 if size < 4",
    "3 1 ease = 4",
    "3 1 ease = 6",
    `4 1 [table/{size}] = total + ease`,
  ]
}

test "the variables in a written key are inputs of the write" {
  expect parse(`a = 1 [b/{a}] = 5`).formulas[1].inputs == [:variable("a")]
}

fn script_error(source: Str) -> Text {
  _ = parse(source) catch scan.ParseError(e) { return e.message }
  "accepted"
}

test "a variable can only be used where every path has given it a value" {
  for source in [
    `x = x + 1`,
    `if 1 { x = 1 } y = x`,
    `if 1 { x = 1 } else { y = x }`,
    `if 1 {} else { x = 1 } y = x`,
    `for i in 1 to 2 { x = 1 } y = x`,
    `for x in 1 to 2 {} y = x`,
    `for x in 1 to x {}`,
  ] {
    expect script_error(source) == "x may have no value here"
  }
}

test "a mistake in a statement is reported" {
  expect script_error(`for i in 1 to 2 { i = 3 }`) == "i is a loop's counter"
  expect script_error(`i = 1 for i in 1 to 2 {}`) == "i is already in use"
  expect script_error(`for i in 1 2 {}`) == "expected `to`"
  expect script_error(`if 1 { x = 1`) == "expected a closing brace"
  expect script_error(`else { x = 1 }`) == "expected a statement"
  expect script_error("\u{feff}# nothing") == "accepted"
}

test "a damaged script is parsed or refused, and never panics" (position: u16, new_byte: Ascii?) {
  at = Int(position) % sample.size
  rest = if new_byte is some(byte) { "{Char(byte)}{sample[at + 1..]}" } else { "" }
  _ = script_error("{sample[..at]}{rest}")
}
