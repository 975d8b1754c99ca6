// Parses a formula in which only `size` has a value.
fn formula(source: Str) -> Formula {
  var parser = Parser.new(source)
  parser.assigned.add("size")
  parsed = parser.formula()
  parser.scanner.expect_end()
  parsed
}

fn value(source: Str, inputs: [Int?] = []) -> Int { script.evaluate(formula(source).expr, inputs) }

fn formula_error(source: Str) -> Text {
  _ = formula(source) catch scan.ParseError(e) { return "{e.column}: {e.message}" }
  "accepted"
}

test "operators have the usual precedence, and group from the left" {
  expect value("2 + 3 * 4") == 14 and value("(2 + 3) * 4") == 20
  expect value("10 - 3 - 2") == 5 and value("100 / 7 / 2") == 7 and value("-7 % 4") == 1
  expect value("1 or 0 and 0") == 1 and value("not 1 == 2") == 1 and value("5 and 7") == 1
  expect value("round_up(97 - 2, 4) + 2") == 98 and value("round_down(99, 4)") == 96
  expect value("round_nearest(98, 4)") == 100 and value("min(3, max(1, 2))") == 2
}

test "each comparison is the one that its sign says" {
  for (sign, answers) in [
    ("==", "010"),
    ("!=", "101"),
    ("<", "100"),
    ("<=", "110"),
    (">", "001"),
    (">=", "011"),
  ] {
    expect [1, 2, 3].map(left => "{value("{left} {sign} 2")}").join("") == answers
  }
}

test "a formula lists each of its inputs once, including the variables in its keys" {
  expect formula(`[body/{size}] + [ease] * size + [ease]`).inputs
    == [:variable("size"), :record([:fixed("body"), :hole("size")]), :record([:fixed("ease")])]
}

test "a missing record only matters if its number is needed" {
  expect value("exists [a] and [a] > 3", [none]) == 0
  expect value("exists [a] and [a] > 3", [4]) == 1
  expect value("not exists [a] or [a] > 3", [none]) == 1
  expect value("[a] + [b]", [1, none]) fails :missing(1)
}

test "a mistake in a formula is reported where it is" {
  expect formula_error("1 + bust") == "5: bust may have no value here"
  expect formula_error(`[a/{bust}]`) == "4: bust may have no value here"
  expect formula_error("1 + 2.5") == "5: expected a whole number that fits in 64 bits"
  expect formula_error("9223372036854775808") == "1: expected a whole number that fits in 64 bits"
  expect formula_error("1 < size < 3") == "11: join comparisons with `and`"
  expect formula_error("round(1, 2)") == "1: round isn't a function"
  expect formula_error("1 +") == "4: expected a number, a name or a [key]"
  expect formula_error("[a/03]") == `4: expected a word, a {name} or a number with no leading zeros`
  expect formula(each("(", "-", "not ").repeat(2000)) fails TooDeep {}
}
