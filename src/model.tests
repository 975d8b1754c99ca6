// Random scripts, and a plain interpreter for them that shares no code with the parser or the
// engine. Variables and records stay between -1 and 2, so that lookups, writes and corrections
// often meet.
import random

type Term =
  | literal(Int)
  | variable(Text)
  | lookup(table: Text, variable: Text)
  | exists(table: Text, variable: Text)
  | negative(Term)
  | opposite(Term)
  | infix(Term, sign: Text, Term)
  | call(function: Text, Term, Term)

// `number` is its position among the script's formulas.
data Calculation { number: Int, term: Term }

pub type Line =
  | set(Text, Calculation)
  | write(table: Text, variable: Text, Calculation)
  | when(Calculation, List<Line>, List<Line>)
  | count(Text, Calculation, Calculation, List<Line>)

const tables: List<Text> = ["t", "u"]
const variables: List<Text> = ["a", "b", "c"]
const comparisons: List<Text> = ["==", "!=", "<", "<=", ">", ">="]
const roundings: List<Text> = ["round_down", "round_up", "round_nearest"]

pub type Generator {
  rng: random.Rng,
  formulas: Int = 0,
  pub tables_read: List<Text> = tables,
  pub tables_written: List<Text> = tables,
  pub tables_tested: List<Text> = tables + ["rare"],  // These are for `exists`.
}

pub fn Generator.new(seed: u64) -> Generator { Generator { rng: random.new(seed) } }

pub fn Generator.script(edit self) -> List<Line> {
  @formulas = 0
  var lines = List<Line>()
  for name in variables { lines.push(:set(name, @small_calculation([]))) }
  lines + @block(variables, 3)
}

fn Generator.block(edit self, names: [Text], depth: Int) -> List<Line> {
  var lines = List<Line>()
  for _ in 0..1 + @rng.below(depth + 2) {
    lines.push(match @rng.below(if depth > 0 { 6 } else { 4 }) {
      0 | 1 => :set(@pick(variables), @small_calculation(names))
      2 | 3 => :write(@pick(@tables_written), @pick(names), @small_calculation(names))
      4 => @branch(names, depth)
      else => {
        counter = "i{depth}"
        (first, last) = (@small_calculation(names), @small_calculation(names))
        :count(counter, first, last, @block(names + [counter], depth - 1))
      }
    })
  }

  lines
}

fn Generator.branch(edit self, names: [Text], depth: Int) -> Line {
  test = @numbered(@term(names, 3))
  yes = @block(names, depth - 1)
  match @rng.below(4) {
    0 => :when(test, yes, [])
    1 => :when(test, yes, [@branch(names, depth)])
    else => :when(test, yes, @block(names, depth - 1))
  }
}

fn Generator.small_calculation(edit self, names: [Text]) -> Calculation {
  @numbered(:infix(:infix(@term(names, 2), "%", :literal(4)), "-", :literal(1)))
}

fn Generator.numbered(edit self, take term: Term) -> Calculation {
  @formulas += 1
  Calculation { number: @formulas - 1, term }
}

fn Generator.term(edit self, names: [Text], depth: Int) -> Term {
  if depth == 0 or @rng.below(4) == 0 { return @leaf(names) }
  (left, right) = (@term(names, depth - 1), @term(names, depth - 1))

  // Most divisors and repeats are safe, or few scripts would reach their end.
  divisor: Term = if @rng.below(12) == 0 { right } else { :literal(1 + @rng.below(5)) }
  match @rng.below(12) {
    0 => :negative(left)
    1 => :opposite(left)
    2 | 3 => :infix(left, @pick(["and", "or"]), right)
    4 => :infix(left, @pick(comparisons), right)
    5 => :infix(
      left,
      @pick(["/", "%"]),
      if @rng.below(3) == 0 { :negative(divisor) } else { divisor },
    )
    6 => :call(@pick(roundings), left, divisor)
    7 => :call(@pick(["min", "max"]), left, right)
    else => :infix(left, @pick(["+", "-", "*"]), right)
  }
}

fn Generator.leaf(edit self, names: [Text]) -> Term {
  match if names.is_empty() { 0 } else { @rng.below(10) } {
    0 | 1 => :literal(@rng.below(19) - 9)
    2..=4 => :variable(@pick(names))
    5 => :exists(@pick(@tables_tested), @pick(names))
    else => :lookup(@pick(@tables_read), @pick(names))
  }
}

pub fn Generator.below(edit self, limit: Int) -> Int { @rng.below(limit) }

pub fn Generator.pick(edit self, words: [Text]) -> Text { words[@rng.below(words.size)] }

// Sets some records at random, and now and then removes one. Half of the rare ones are missing.
pub fn Generator.correct(edit self, edit stored: Map<Text, Int>) {
  for table in tables + ["rare"] {
    for index in -1..=2 {
      key = "{table}/{index}"
      if not stored.has(key) or @rng.below(4) == 0 { stored[key] = @rng.below(4) - 1 }
      if @rng.below(if table == "rare" { 2 } else { 50 }) == 0 { _ = stored.swap_remove(key) }
    }
  }
}

// Each calculation gets a line of its own.
pub fn source(lines: [Line]) -> Text {
  lines
    .map(line => match line {
      :set(_, _) | :write(_, _, _) => line.heading()
      :when(_, yes, no) => "{line.heading()} {braced(yes)}{else_source(no)}"
      :count(_, _, last, body) => "{line.heading()}\nto {last.term.source()} {braced(body)}"
    })
    .join("\n")
}

fn Line.heading(self) -> Text {
  match self {
    :set(name, value) => "{name} = {value.term.source()}"
    :write(table, name, value) => "[{table}/\{{name}}] = {value.term.source()}"
    :when(test, _, _) => "if {test.term.source()}"
    :count(name, first, _, _) => "for {name} in {first.term.source()}"
  }
}

fn braced(lines: [Line]) -> Text { "\{\n{source(lines)} }" }

fn else_source(lines: [Line]) -> Text {
  match lines {
    [] => ""
    [:when(_, _, _)] => "\nelse {source(lines)}"
    else => " else {braced(lines)}"
  }
}

// It only has the parentheses that it needs, so the parser has to get each precedence right.
fn Term.source(self, least_precedence: Int = 0) -> Text {
  precedence = @precedence()
  text: Text = match self {
    :literal(number) => "{number}"
    :variable(name) => name
    :lookup(table, name) => "[{table}/\{{name}}]"
    :exists(table, name) => "exists [{table}/\{{name}}]"
    :negative(term) => "-{term.source(precedence)}"
    :opposite(term) => "not {term.source(precedence)}"
    :infix(left, sign, right) => {
      on_left = if comparisons.has(sign) { precedence + 1 } else { precedence }
      "{left.source(on_left)} {sign} {right.source(precedence + 1)}"
    }
    :call(function, first, second) => "{function}({first.source()}, {second.source()})"
  }

  if precedence < least_precedence { "({text})" } else { text }
}

fn Term.precedence(self) -> Int {
  match self {
    :infix(_, "or", _) => 1
    :infix(_, "and", _) => 2
    :opposite(_) => 3
    :infix(_, sign, _) if comparisons.has(sign) => 4
    :infix(_, "+" | "-", _) => 5
    :infix(_, _, _) => 6
    else => 7
  }
}

pub type Problem = missing | division_by_zero | bad_repeat
pub data Stuck { id: (Int, List<Int>), problem: Problem }

// A variable or a record as a step saw it, and the position of the step that gave it.
pub data Input { name: Text, value: Int?, feeder: Size? }

// `inputs` has each one under its spelling in the script.
pub data Step { label: Text, inputs: Map<Text, Input>, under: Size?, value: Int }

pub fn Step.numbers_seen(self) -> List<(Text, Int?)> {
  @inputs.map((_, input) => (input.name, input.value))
}

// It writes straight into its copy of the store, and notes what each step saw.
pub data Interpreter {
  stored: Map<Text, Int>,
  written: List<Text> = [],
  first_writes: Map<Text, Size> = Map(),  // The step that first wrote each record, as in [t/1].
  values: Map<Text, Int> = Map(),
  feeders: Map<Text, Size> = Map(),
  counters: List<Text> = [],
  seen: Map<(Int, List<Int>), Step> = Map(),
}

pub fn interpret(lines: [Line], stored: Map<Text, Int>) -> Interpreter {
  var interpreter = Interpreter { stored }
  interpreter.block(lines, none)
  interpreter
}

fn Interpreter.block(edit self, lines: [Line], under: Size?) {
  for line in lines {
    position = @seen.size
    match line {
      :set(name, value) => {
        @values[name] = @step(line.heading(), value, under)
        @feeders[name] = position
      }
      :write(table, name, value) => {
        key = @key(table, name)
        @stored[key] = @step(line.heading(), value, under, in_key: [:variable(name)])
        @feeders["[{key}]"] = position
        @written.push_unique(key)
        _ = @first_writes.get_or_insert("[{key}]", position)
      }
      :when(test, yes, no) => {
        @block(if @step(line.heading(), test, under) != 0 { yes } else { no }, position)
      }
      :count(name, first, last, body) => {
        low = @step(line.heading(), first, under)
        high = @step("for {name} to {last.term.source()}", last, under)
        @counters.push(name)
        for number in low..=high {
          @values[name] = number
          @feeders[name] = position
          @block(body, position + 1)
        }

        _ = @counters.pop()
      }
    }
  }
}

fn Interpreter.step(
  edit self,
  text: Str,
  calculation: Calculation,
  under: Size?,
  in_key: [Term] = [],
) -> Int {
  id = (calculation.number, @counters.map(name => @values[name]))
  value = @value(calculation.term) catch problem { fail Stuck { id, problem } }
  inputs = Map.of(in_key + calculation.term.inputs(), term => (term.source(), @input(term)))
  passes = @counters.map(name => ", {name} {@values[name]}").join("")
  @seen[id] = Step { label: "line {calculation.number + 1}{passes}: {text}", inputs, under, value }
  value
}

// The variables and records that it names, whether or not it comes to need them.
fn Term.inputs(self) -> List<Term> {
  match self {
    :literal(_) => []
    :variable(_) => [self]
    :lookup(table, name) | :exists(table, name) => [:variable(name), :lookup(table, name)]
    :negative(term) | :opposite(term) => term.inputs()
    :infix(left, _, right) | :call(_, left, right) => left.inputs() + right.inputs()
  }
}

fn Interpreter.input(self, term: Term) -> Input {
  (name, value) = match term {
    :lookup(table, index) => ("[{@key(table, index)}]", @stored.get(@key(table, index)))
    else => (term.source(), @values.get(term.source()))
  }

  Input { name, value, feeder: @feeders.get(name) }
}

fn Interpreter.key(self, table: Str, name: Str) -> Text { "{table}/{@values[name]}" }

fn Interpreter.value(self, term: Term) -> Int fails Problem {
  match term {
    :literal(number) => number
    :variable(name) => @values[name]
    :lookup(table, name) => @stored.get(@key(table, name)) else fail Problem.missing
    :exists(table, name) => Int(@stored.has(@key(table, name)))
    :negative(inner) => -@value(inner)
    :opposite(inner) => Int(@value(inner) == 0)
    :infix(left, "and", right) => Int(@value(left) != 0 and @value(right) != 0)
    :infix(left, "or", right) => Int(@value(left) != 0 or @value(right) != 0)
    :infix(left, name, right) | :call(name, left, right) =>
      calculate(name, @value(left), @value(right))
  }
}

fn calculate(name: Str, a: Int, b: Int) -> Int fails Problem {
  if roundings.has(name) and b < 1 { fail Problem.bad_repeat }
  match name {
    "+" => a + b
    "-" => a - b
    "*" => a * b
    "/" => quotient(a, b)
    "%" => a - quotient(a, b) * b
    "min" => min(a, b)
    "max" => max(a, b)
    "round_down" => quotient(a, b) * b
    "round_up" => -quotient(-a, b) * b
    "round_nearest" => quotient(2 * a + b, 2 * b) * b
    "==" => Int(a == b)
    "!=" => Int(a != b)
    "<" => Int(a < b)
    "<=" => Int(a <= b)
    ">" => Int(a > b)
    ">=" => Int(a >= b)
    else => panic("the generator has no other operator")
  }
}

fn quotient(a: Int, b: Int) -> Int {
  if b == 0 { fail Problem.division_by_zero }
  (F64(a) / F64(b)).floor().to_int() else panic("the numbers are small")
}
