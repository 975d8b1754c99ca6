// What a fresh run of a script writes. This is the definition that the engine is proved against, so
// it knows nothing of steps or of reuse, and is never built. A result is none if the run fails.
import ./arithmetic
import ./records { Records }
import ./script { Expr, Input, Script, Statement, key_of }

pub spec data State { variables: SpecMap<Text, Int>, writes: SpecMap<Text, Int> }

pub spec fn run(script: Script, stored: Records) -> State? {
  after_block(script, stored, script.body, 0, State { variables: SpecMap(), writes: SpecMap() })
}

// Runs the statements from `at` on.
pub spec fn after_block(
  script: Script,
  stored: Records,
  body: [Statement],
  at: Int,
  state: State,
) -> State? {
  if not 0 <= at < body.size { return state }
  after_block(script, stored, body, at + 1, try after_statement(script, stored, body[at], state))
}

pub spec fn after_statement(
  script: Script,
  stored: Records,
  statement: Statement,
  state: State,
) -> State? {
  match statement {
    :assign(variable, formula) => {
      value = try result_of(script, stored, formula, state)
      State { ..state, variables: state.variables.with_entry(variable, value) }
    }
    :write(pattern, formula) => {
      value = try result_of(script, stored, formula, state)
      key = try key_of(pattern, values_of(script.formulas[formula].inputs, stored, state))
      State { ..state, writes: state.writes.with_entry(key, value) }
    }
    :branch(condition, chosen, otherwise) => {
      if (try result_of(script, stored, condition, state)) != 0 {
        after_block(script, stored, chosen, 0, state)
      } else {
        after_block(script, stored, otherwise, 0, state)
      }
    }
    :repeat(counter, first, last, body) => {
      low = try result_of(script, stored, first, state)
      high = try result_of(script, stored, last, state)
      after_loop(script, stored, counter, body, low, high, state)
    }
  }
}

pub spec fn after_loop(
  script: Script,
  stored: Records,
  counter: Text,
  body: [Statement],
  low: Int,
  high: Int,
  state: State,
) -> State? {
  require fits(high), low >= Int.min_value()

  if low > high { return state }
  counted = State { ..state, variables: state.variables.with_entry(counter, low) }
  after_loop(
    script,
    stored,
    counter,
    body,
    low + 1,
    high,
    try after_block(script, stored, body, 0, counted),
  )
}

pub spec fn result_of(script: Script, stored: Records, position: Int, state: State) -> Int? {
  claim fits(result)

  formula = try script.formulas.get(position)
  value_of(formula.expr, values_of(formula.inputs, stored, state))
}

pub spec fn values_of(inputs: [Input], stored: Records, state: State) -> [Int?] {
  require inputs.size <= Size.max_items()
  claim result.size == inputs.size and all_fit(result)

  input = inputs.last() else return []
  before = values_of(inputs[..inputs.size - 1], stored, state)
  value: Int? = match input {
    :variable(name) => state.variables.get(name)
    :record(pattern) => if key_of(pattern, before) is some(key) {
      state.writes.get(key) else stored.get(key)
    } else {
      none
    }
  }

  before + [value]
}

pub spec fn value_of(expr: Expr, values: [Int?]) -> Int? {
  require all_fit(values)
  claim fits(result)

  match expr {
    :number(number) => number
    :input(position) => try values.get(position)
    :exists(position) => if (try values.get(position)) is none { 0 } else { 1 }
    :binary(operator, left, right) => {
      arithmetic.apply(operator, try value_of(left, values), try value_of(right, values)) catch _ {
        return none
      }
    }
    :choose(condition, chosen, otherwise) => {
      if (try value_of(condition, values)) != 0 {
        value_of(chosen, values)
      } else {
        value_of(otherwise, values)
      }
    }
  }
}

// A proof's numbers have no limit, but a script's have 64 bits.
pub spec fn fits(value: Int?) -> Bool {
  if value is some(number) { Int.min_value() <= number <= Int.max_value() } else { true }
}

pub spec fn all_fit(values: [Int?]) -> Bool {
  every value in values { fits(value) }
}
