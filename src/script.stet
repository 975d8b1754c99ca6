// A parsed script. Each of its steps works out one formula.
import ./arithmetic { MathError, Operator }
import ./fresh

// A key such as body/{size}/bust, in which a hole stands for an earlier input's number.
pub type KeyPattern = List<KeyPart>
pub type KeyPart = fixed(Text) | hole(position: Size)

pub fn key_of(pattern: [KeyPart], values: [Int?]) -> Text? {
  // The fresh run spells its keys here too, so a slip wouldn't show in the engine's claims.
  claim (result is none) == pattern.any(part => spelling(part, values) is none)
  claim if result is some(key) { key.bytes == joined(pattern, values) }

  var key = ""
  for index, part in pattern {
    if index > 0 { key.push('/') }
    match part {
      :fixed(text) => key.add(text)
      :hole(position) => key.add_int(try (try values.get(position)))
    }
  }

  key
}

spec fn spelling(part: KeyPart, values: [Int?]) -> [u8]? {
  match part {
    :fixed(text) => text.bytes
    :hole(position) => signed_decimal(try (try values.get(position)))
  }
}

spec fn joined(pattern: [KeyPart], values: [Int?]) -> [u8] {
  pattern.map(part => spelling(part, values) else []).join("/")
}

// Something that a formula reads. The variables in a key's holes are inputs too, so a lookup that
// goes elsewhere always has a changed input.
pub type Input = variable(name: Text) | record(KeyPattern)

// An expression can only read its formula's inputs, by position. So a step can't depend on anything
// that the engine hasn't recorded.
pub type Expr =
  | number(Int)
  | input(position: Size)
  | exists(position: Size)
  | chain(first: Expr, links: List<Link>)

// What comes next in a row such as `a + b - c`, which is worked out from the left. The row is kept
// as a list, so that a long one takes no more stack than a short one.
pub type Link = apply(Operator, Expr) | and_also(Expr) | or_else(Expr)

pub data Formula {
  line: Int,
  text: Text,           // What the list of steps calls it.
  loops: List<Text>,    // The counters of the loops around it, outermost first.
  inputs: List<Input>,  // In the order of the text, which saved steps rely on.
  expr: Expr,
}

// A statement names its formulas by their positions in the script.
pub type Statement =
  | assign(variable: Text, formula: Size)
  | write(KeyPattern, formula: Size)
  | branch(condition: Size, chosen: List<Statement>, otherwise: List<Statement>)
  | repeat(counter: Text, first: Size, last: Size, body: List<Statement>)

// The formulas are in the order of the text. Saved steps rely on that to find theirs again.
pub data Script { formulas: List<Formula>, body: List<Statement> }

// Whether the statements name each formula once, in the order of the text.
pub spec fn Script.is_numbered(self) -> Bool {
  are_numbered(@body, 0) and formula_count(@body) == @formulas.size
}

pub spec fn are_numbered(body: [Statement], from: Int) -> Bool {
  every at in 0..body.size { body[at].is_numbered(from + formula_count(body[..at])) }
}

pub spec fn Statement.is_numbered(self, from: Int) -> Bool {
  match self {
    :assign(_, formula) | :write(_, formula) => formula == from
    :branch(condition, chosen, otherwise) => {
      condition == from
        and are_numbered(chosen, from + 1)
        and are_numbered(otherwise, from + 1 + formula_count(chosen))
    }
    :repeat(_, first, last, body) => {
      first == from and last == from + 1 and are_numbered(body, from + 2)
    }
  }
}

pub spec fn formula_count(body: [Statement]) -> Int {
  claim result >= 0

  body.sum(statement => statement.formula_count())
}

pub spec fn Statement.formula_count(self) -> Int {
  claim result > 0

  match self {
    :assign(_, _) | :write(_, _) => 1
    :branch(_, chosen, otherwise) => 1 + formula_count(chosen) + formula_count(otherwise)
    :repeat(_, _, _, body) => 2 + formula_count(body)
  }
}

pub type Fault = math(MathError) | missing(position: Size)

// `values` has a number for each input, or none for a record that doesn't exist.
pub fn evaluate(expr: Expr, values: [Int?]) -> Int fails Fault {
  claim if succeeds {
    fresh.value_of(expr, values) == result
  } else {
    fresh.value_of(expr, values) is none
  }

  match expr {
    :number(number) => number
    :input(position) => values[position] else fail Fault.missing(position)
    :exists(position) => Int(values[position] is not none)
    :chain(first, links) => {
      var so_far = evaluate(first, values)
      for at, link in links {
        invariant fresh.after_links(so_far, links, at, values) == fresh.value_of(expr, values)

        so_far = follow(so_far, link, values)
      }

      so_far
    }
  }
}

fn follow(left: Int, link: Link, values: [Int?]) -> Int fails Fault {
  claim if succeeds {
    fresh.after_link(left, link, values) == result
  } else {
    fresh.after_link(left, link, values) is none
  }

  match link {
    :apply(operator, right) => {
      number = evaluate(right, values)
      arithmetic.apply(operator, left, number) catch e { fail Fault.math(e) }
    }
    :and_also(right) => Int(left != 0 and evaluate(right, values) != 0)
    :or_else(right) => Int(left != 0 or evaluate(right, values) != 0)
  }
}
