// Random scripts, and a plain interpreter for them that shares no code with the parser or the
// engine. Its numbers stay below 4, so that lookups, writes and corrections often meet.
import random

type Term = literal(Int) | variable(Text) | lookup(table: Text, variable: Text)

// `number` is its position among the script's formulas.
data Calculation { number: Int, left: Term, sign: Text, right: Term }

pub type Line =
  | set(Text, Calculation)
  | write(table: Text, variable: Text, Calculation)
  | when(Calculation, List<Line>, List<Line>)
  | count(Text, Calculation, Calculation, List<Line>)

const tables: List<Text> = ["t", "u"]
const variables: List<Text> = ["a", "b", "c"]
const signs: List<Text> = ["+", "*", "<"]

pub type Generator { rng: random.Rng, formulas: Int = 0 }

pub fn Generator.new(seed: u64) -> Generator { Generator { rng: random.new(seed) } }

pub fn Generator.script(edit self) -> List<Line> {
  var lines = List<Line>()
  for name in variables { lines.push(:set(name, @calculation([]))) }
  lines + @block(variables, 3)
}

fn Generator.block(edit self, names: [Text], depth: Int) -> List<Line> {
  var lines = List<Line>()
  for _ in 0..1 + @rng.below(depth + 2) {
    lines.push(match @rng.below(if depth > 0 { 6 } else { 4 }) {
      0 | 1 => :set(@pick(variables), @calculation(names))
      2 | 3 => :write(@pick(tables), @pick(names), @calculation(names))
      4 => :when(@calculation(names), @block(names, depth - 1), @block(names, depth - 1))
      else => {
        counter = "i{depth}"
        (first, last) = (@calculation(names), @calculation(names))
        :count(counter, first, last, @block(names + [counter], depth - 1))
      }
    })
  }

  lines
}

fn Generator.calculation(edit self, names: [Text]) -> Calculation {
  @formulas += 1
  Calculation { number: @formulas - 1, left: @term(names), sign: @pick(signs), right: @term(names) }
}

fn Generator.term(edit self, names: [Text]) -> Term {
  match if names.is_empty() { 0 } else { @rng.below(5) } {
    0 => :literal(@rng.below(4))
    1 | 2 => :variable(@pick(names))
    else => :lookup(@pick(tables), @pick(names))
  }
}

fn Generator.pick(edit self, words: [Text]) -> Text { words[@rng.below(words.size)] }

// Sets some records at random, and now and then removes one.
pub fn Generator.correct(edit self, edit stored: Map<Text, Int>) {
  for table in tables {
    for index in 0..4 {
      key = "{table}/{index}"
      if not stored.has(key) or @rng.below(4) == 0 { stored[key] = @rng.below(4) }
      if @rng.below(50) == 0 { _ = stored.swap_remove(key) }
    }
  }
}

pub fn source(lines: [Line]) -> Text {
  lines
    .map(line => match line {
      :set(name, value) => "{name} = {value.source()}"
      :write(table, name, value) => "[{table}/\{{name}}] = {value.source()}"
      :when(test, yes, no) => "if {test.source()} \{\n{source(yes)}\n} else \{\n{source(no)}\n}"
      :count(name, first, last, body) => {
        "for {name} in {first.source()} to {last.source()} \{\n{source(body)}\n}"
      }
    })
    .join("\n")
}

fn Calculation.source(self) -> Text { "({@left.source()} {@sign} {@right.source()}) % 4" }

fn Term.source(self) -> Text {
  match self {
    :literal(number) => "{number}"
    :variable(name) => name
    :lookup(table, name) => "[{table}/\{{name}}]"
  }
}

pub data MissingRecord {}

// It writes straight into its copy of the store, and notes what each step saw.
pub data Interpreter {
  stored: Map<Text, Int>,
  values: Map<Text, Int> = Map(),
  counters: List<Int> = [],
  seen: Map<(Int, List<Int>), Map<Text, Int>> = Map(),
}

pub fn interpret(lines: [Line], stored: Map<Text, Int>) -> Interpreter {
  var interpreter = Interpreter { stored }
  interpreter.block(lines)
  interpreter
}

fn Interpreter.block(edit self, lines: [Line]) {
  for line in lines {
    match line {
      :set(name, value) => @values[name] = @calculate(value)
      :write(table, name, value) => {
        key = "{table}/{@read(value, :variable(name))}"
        @stored[key] = @calculate(value)
      }
      :when(test, yes, no) => if @calculate(test) != 0 { @block(yes) } else { @block(no) }
      :count(name, first, last, body) => for number in @calculate(first)..=@calculate(last) {
        @values[name] = number
        @counters.push(number)
        @block(body)
        _ = @counters.pop()
      }
    }
  }
}

fn Interpreter.calculate(edit self, step: Calculation) -> Int {
  (left, right) = (@read(step, step.left), @read(step, step.right))
  match step.sign {
    "+" => (left + right) % 4
    "*" => (left * right) % 4
    else => Int(left < right)
  }
}

fn Interpreter.read(edit self, step: Calculation, term: Term) -> Int {
  (what, number): (Text, Int) = match term {
    :literal(literal) => ("literal", literal)
    :variable(name) => (name, @values[name])
    :lookup(table, name) => {
      key = "{table}/{@read(step, :variable(name))}"
      (key, @stored.get(key) else fail MissingRecord {})
    }
  }

  @seen.get_or_insert((step.number, @counters), Map()).put(what, number)
  number
}
