// Reads a script's text. README.md describes the language.
import scan
import ./arithmetic { Operator }
import ./records
import ./script {
  Expr, Formula, Input, KeyPart, KeyPattern, Link, Script, Statement, are_numbered, formula_count,
}

const name_bytes = ascii_set_where(c => c is 'a'..='z' | 'A'..='Z' | '0'..='9' | '_')
const keywords: List<Text> = ["and", "or", "not", "exists", "if", "else", "for", "in", "to"]

table Function  | operator: Operator {
  min           | :min
  max           | :max
  round_down    | :round_down
  round_up      | :round_up
  round_nearest | :round_nearest
}

// A sign comes before any shorter one that it starts with.
const comparisons: List<(Text, Operator)> = [
  ("==", :equal),
  ("!=", :unequal),
  ("<=", :at_most),
  (">=", :at_least),
  ("<", :less),
  (">", :greater),
]

const sums: List<(Text, Operator)> = [("+", :add), ("-", :subtract)]
const products: List<(Text, Operator)> = [("*", :multiply), ("/", :divide), ("%", :remainder)]

type Parser {
  scanner: scan.Scanner,
  lines: scan.LineIndex,
  formulas: List<Formula> = [],
  loops: List<Text> = [],
  assigned: Set<Text> = Set(),  // The variables that have a value here, whichever way it's reached.
  inputs: Set<Input> = Set(),   // What the formula that's being read has used so far.
}

pub fn parse(source: Str) -> Script {
  // Saved steps find their formulas by position, so every build has to number them this way.
  claim if succeeds { result.is_numbered() }

  var parser = Parser.new(source.trim_prefix("\u{feff}")), body = List<Statement>()
  while parser.scanner.skip_to_token() is not none { body.push(parser.statement()) }
  Script { formulas: parser.formulas, body }
}

fn Parser.new(source: Str) -> Parser {
  Parser {
    scanner: scan.new(source, scan.Comments { line: "#" }),
    lines: scan.LineIndex.new(source),
  }
}

fn Parser.statement(edit self) -> Statement {
  max_depth 1000
  claim if succeeds { @has_numbered(result, old @formulas.size) }

  start = @token_start()
  if @eat_keyword("if") { return @branch(start) }
  if @eat_keyword("for") { return @repeat(start) }
  if @scanner.peek_byte() == '[' {
    key = @key()
    @scanner.expect_token("=")
    return :write(key, @formula(start))
  }

  variable = @name("a statement")
  if @loops.has(variable) {
    fail @scanner.error_at(start, "{variable} is a loop's counter")
  }

  @scanner.expect_token("=")
  formula = @formula(start)
  @assigned.add(variable)
  :assign(variable, formula)
}

fn Parser.block(edit self) -> List<Statement> {
  claim if succeeds { @has_numbered_all(result, old @formulas.size) }

  @scanner.expect_token(`{`)
  var body = List<Statement>()
  while not @scanner.eat_token("}") {
    if @scanner.is_at_end() { fail @scanner.error("expected a closing brace") }
    body.push(@statement())
  }

  body
}

// A variable has a value after an `if` only if both ways give it one. Otherwise one size could
// pick up what the size before it left behind.
fn Parser.branch(edit self, start: Size) -> Statement {
  claim if succeeds { @has_numbered(result, old @formulas.size) }

  condition = @formula(start)
  count_before = @assigned.size
  chosen = @block()
  new_if_chosen = @forget_assigned_after(count_before)
  otherwise = @else_block()
  new_otherwise = @forget_assigned_after(count_before)
  @assigned.add_all(new_if_chosen.intersection(new_otherwise))
  :branch(condition, chosen, otherwise)
}

fn Parser.else_block(edit self) -> List<Statement> {
  claim if succeeds { @has_numbered_all(result, old @formulas.size) }

  if not @eat_keyword("else") { return [] }
  var ahead = copy @scanner
  if ahead.eat_keyword("if", name_bytes) { [@statement()] } else { @block() }
}

fn Parser.repeat(edit self, start: Size) -> Statement {
  claim if succeeds { @has_numbered(result, old @formulas.size) }

  counter = @name("a name")
  if @assigned.has(counter) { fail @scanner.error_at(start, "{counter} is already in use") }
  @expect_keyword("in")
  first = @formula(start)
  last_start = @token_start()
  @expect_keyword("to")
  last = @formula(last_start)
  @formulas[last].text = "for {counter} {@formulas[last].text}"

  count_before = @assigned.size
  @assigned.add(counter)
  @loops.push(counter)
  body = @block()
  _ = @loops.pop()
  _ = @forget_assigned_after(count_before)  // The body may not run at all.
  :repeat(counter, first, last, body)
}

// Keeps the first `count` variables, in their order, and returns the rest.
fn Parser.forget_assigned_after(edit self, count: Size) -> Set<Text> {
  var forgotten = Set<Text>()
  while @assigned.size > count {
    name = copy @assigned.key_at(@assigned.size - 1)
    @assigned.swap_remove(name)
    forgotten.put(name)
  }

  forgotten
}

// Reads an expression, which ends a formula that began at `start`, and returns its position.
fn Parser.formula(edit self, start: Size) -> Size {
  claim if succeeds {
    result == old @formulas.size and @formulas.size == result + 1
  }

  expr = @disjunction()
  text = on_one_line(@scanner.text_since(start))
  inputs = replace(edit @inputs, Set()).into_list()
  @formulas.push(Formula { line: @lines.line_at(start), text, loops: @loops, inputs, expr })
  @formulas.size - 1
}

fn on_one_line(code: Str) -> Text {
  code.lines().map(line => line.cut('#').0).join(" ").words().list().join(" ")
}

fn Parser.disjunction(edit self) -> Expr {
  max_depth 1000

  first = @conjunction()
  var links = List<Link>()
  while @eat_keyword("or") { links.push(:or_else(@conjunction())) }
  chain(first, links)
}

fn Parser.conjunction(edit self) -> Expr {
  first = @negation()
  var links = List<Link>()
  while @eat_keyword("and") { links.push(:and_also(@negation())) }
  chain(first, links)
}

fn chain(take first: Expr, take links: List<Link>) -> Expr {
  if links.is_empty() { first } else { :chain(first, links) }
}

fn binary(operator: Operator, take left: Expr, take right: Expr) -> Expr {
  :chain(left, [:apply(operator, right)])
}

fn Parser.negation(edit self) -> Expr {
  max_depth 1000

  if @eat_keyword("not") { binary(:equal, @negation(), :number(0)) } else { @comparison() }
}

fn Parser.comparison(edit self) -> Expr {
  left = @sum()
  operator = @eat_operator(comparisons) else return left
  right = @sum()
  if @eat_operator(comparisons) is not none { fail @scanner.error("join comparisons with `and`") }
  binary(operator, left, right)
}

fn Parser.sum(edit self) -> Expr {
  first = @product()
  var links = List<Link>()
  while @eat_operator(sums) is some(operator) { links.push(:apply(operator, @product())) }
  chain(first, links)
}

fn Parser.product(edit self) -> Expr {
  first = @operand()
  var links = List<Link>()
  while @eat_operator(products) is some(operator) { links.push(:apply(operator, @operand())) }
  chain(first, links)
}

fn Parser.operand(edit self) -> Expr {
  max_depth 1000

  if @scanner.eat_token("-") { return binary(:subtract, :number(0), @operand()) }
  if @eat_keyword("exists") { return :exists(@add_input(:record(@key()))) }
  match @scanner.skip_to_token() {
    some('0'..='9') => @number()
    some('[') => :input(@add_input(:record(@key())))
    some('(') => {
      @scanner.expect_token("(")
      inner = @disjunction()
      @scanner.expect_token(")")
      inner
    }
    else => @call_or_variable()
  }
}

fn Parser.number(edit self) -> Expr {
  start = @scanner.offset()
  digits = @scanner.eat_word(name_bytes)
  if digits.to_int() is some(number) and @scanner.peek_byte() != '.' { return :number(number) }
  fail @scanner.error_at(start, "expected a whole number that fits in 64 bits")
}

fn Parser.call_or_variable(edit self) -> Expr {
  start = @scanner.offset()
  name = @name("a number, a name or a [key]")
  if not @scanner.eat_token("(") { return :input(@add_variable(name, start)) }

  function = Function.from_name(name) else fail @scanner.error_at(start, "{name} isn't a function")
  first = @disjunction()
  @scanner.expect_token(",")
  second = @disjunction()
  @scanner.expect_token(")")
  binary(function.operator, first, second)
}

fn Parser.key(edit self) -> KeyPattern {
  @scanner.expect_token("[")
  var pattern: KeyPattern = [@key_part()]
  while @scanner.eat("/") { pattern.push(@key_part()) }
  @scanner.expect_token("]")
  pattern
}

fn Parser.key_part(edit self) -> KeyPart {
  start = @scanner.offset()
  if @scanner.eat(`{`) {
    position = @add_variable(@name("a name"), start)
    @scanner.expect_token("}")
    return :hole(position)
  }

  part = @scanner.eat_while(records.part_bytes)
  if records.is_key_part(part) { return :fixed(part) }
  fail @scanner.error_at(start, `expected a word, a {name} or a number with no leading zeros`)
}

fn Parser.name(edit self, expected: Str) -> Text {
  start = @token_start()
  name: Text = @scanner.eat_word(name_bytes)
  if name.is_empty() or name[0].is_digit() or keywords.has(name) {
    fail @scanner.error_at(start, "expected {expected}")
  }

  name
}

fn Parser.add_variable(edit self, name: Str, start: Size) -> Size {
  if not @assigned.has(name) {
    fail @scanner.error_at(start, "{name} may have no value here")
  }

  @add_input(:variable(name))
}

// Returns the input's position. One that's used twice is only read once.
fn Parser.add_input(edit self, take input: Input) -> Size {
  if @inputs.position(input) is some(position) { return position }
  @inputs.put(input)
  @inputs.size - 1
}

fn Parser.token_start(edit self) -> Size {
  _ = @scanner.skip_to_token()
  @scanner.offset()
}

fn Parser.expect_keyword(edit self, keyword: Str) {
  if not @eat_keyword(keyword) { fail @scanner.error("expected `{keyword}`") }
}

fn Parser.eat_keyword(edit self, keyword: Str) -> Bool { @scanner.eat_keyword(keyword, name_bytes) }

fn Parser.eat_operator(edit self, operators: [(Text, Operator)]) -> Operator? {
  for (sign, operator) in operators {
    if @scanner.eat_token(sign) { return operator }
  }

  none
}

// The rest is only for the proofs.

// Whether the statement names just the formulas that were read from `from` on, in order.
spec fn Parser.has_numbered(self, statement: Statement, from: Int) -> Bool {
  statement.is_numbered(from) and @formulas.size == from + statement.formula_count()
}

spec fn Parser.has_numbered_all(self, body: [Statement], from: Int) -> Bool {
  are_numbered(body, from) and @formulas.size == from + formula_count(body)
}
