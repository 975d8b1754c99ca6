// A parsed script. Each of its steps works out one formula.
import ./arithmetic { MathError, Operator }

// A key such as body/{size}/bust, in which a hole stands for a variable's number.
pub type KeyPattern = List<KeyPart>
pub type KeyPart = fixed(Text) | hole(variable: Text)

// Something that a formula reads. The variables in a key's holes are inputs too, so a lookup that
// goes elsewhere always has a changed input.
pub type Input = variable(name: Text) | record(KeyPattern)

// An expression can only read its formula's inputs, by position. So a step can't depend on anything
// that the engine hasn't recorded.
pub type Expr =
  | number(Int)
  | input(position: Size)
  | exists(position: Size)
  | binary(Operator, left: Expr, right: Expr)
  | choose(condition: Expr, chosen: Expr, otherwise: Expr)

pub data Formula { inputs: List<Input>, expr: Expr }

pub type Fault = math(MathError) | missing(position: Size)

// `values` has a number for each input, or none for a record that doesn't exist.
pub fn evaluate(expr: Expr, values: [Int?]) -> Int fails Fault {
  match expr {
    :number(number) => number
    :input(position) => values[position] else fail Fault.missing(position)
    :exists(position) => Int(values[position] is not none)
    :binary(operator, left, right) => {
      (a, b) = (evaluate(left, values), evaluate(right, values))
      arithmetic.apply(operator, a, b) catch e { fail Fault.math(e) }
    }
    :choose(condition, chosen, otherwise) => {
      if evaluate(condition, values) != 0 {
        evaluate(chosen, values)
      } else {
        evaluate(otherwise, values)
      }
    }
  }
}
