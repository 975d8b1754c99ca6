// What a fresh run of a script writes, and the steps that it takes. This is the definition that the
// engine is proved against, so it knows nothing of reuse, and is never built. A result is none if
// the run fails.
import ./arithmetic
import ./records { Records }
import ./script { Expr, Input, Link, Script, Statement, are_numbered, formula_count, key_of }

part distinct_steps, same_lookups

// One formula, worked out for one value of each loop's counter.
pub spec data Step {
  formula: Int,
  counters: List<Int>,
  inputs: List<Int?>,
  lookups: List<Text?>,  // The key of each input that's a record which the run hadn't yet written.
  value: Int,
}

pub spec data State { variables: SpecMap<Text, Int>, writes: SpecMap<Text, Int>, steps: List<Step> }

pub spec fn State.with_step(self, step: Step) -> State { State { ..self, steps: @steps + [step] } }

pub spec fn run(script: Script, stored: Records) -> State? {
  start = State { variables: SpecMap(), writes: SpecMap(), steps: [] }
  after_block(script, stored, [], script.body, 0, start)
}

// Runs the statements from `at` on.
pub spec fn after_block(
  script: Script,
  stored: Records,
  counters: [Int],
  body: [Statement],
  at: Int,
  state: State,
) -> State? {
  if not 0 <= at < body.size { return state }
  next = try after_statement(script, stored, counters, body[at], state)
  after_block(script, stored, counters, body, at + 1, next)
}

pub spec fn after_statement(
  script: Script,
  stored: Records,
  counters: [Int],
  statement: Statement,
  state: State,
) -> State? {
  match statement {
    :assign(variable, formula) => {
      step = try step_of(script, stored, counters, formula, state)
      State { ..state.with_step(step), variables: state.variables.with_entry(variable, step.value) }
    }
    :write(pattern, formula) => {
      step = try step_of(script, stored, counters, formula, state)
      key = try key_of(pattern, step.inputs)
      State { ..state.with_step(step), writes: state.writes.with_entry(key, step.value) }
    }
    :branch(condition, chosen, otherwise) => {
      step = try step_of(script, stored, counters, condition, state)
      if step.value != 0 {
        after_block(script, stored, counters, chosen, 0, state.with_step(step))
      } else {
        after_block(script, stored, counters, otherwise, 0, state.with_step(step))
      }
    }
    :repeat(counter, first, last, body) => {
      low = try step_of(script, stored, counters, first, state)
      high = try step_of(script, stored, counters, last, state.with_step(low))
      ready = state.with_step(low).with_step(high)
      after_loop(script, stored, counters, counter, body, low.value, high.value, ready)
    }
  }
}

pub spec fn after_loop(
  script: Script,
  stored: Records,
  counters: [Int],
  counter: Text,
  body: [Statement],
  low: Int,
  high: Int,
  state: State,
) -> State? {
  require fits(high), low >= Int.min_value()

  if low > high { return state }
  counted = State { ..state, variables: state.variables.with_entry(counter, low) }
  next = try after_block(script, stored, counters + [low], body, 0, counted)
  after_loop(script, stored, counters, counter, body, low + 1, high, next)
}

pub spec fn step_of(
  script: Script,
  stored: Records,
  counters: [Int],
  position: Int,
  state: State,
) -> Step? {
  claim if result is some(step) {
    fits(step.value) and all_fit(step.inputs) and step.inputs.size <= Size.max_items()
  }

  formula = try script.formulas.get(position)
  inputs = values_of(formula.inputs, stored, state)
  lookups = lookups_of(formula.inputs, inputs, state)
  Step { formula: position, counters, inputs, lookups, value: try value_of(formula.expr, inputs) }
}

pub spec fn lookups_of(inputs: [Input], values: [Int?], state: State) -> [Text?] {
  require inputs.size == values.size <= Size.max_items(), all_fit(values)
  claim result.size == inputs.size
  claim every at in 0..inputs.size { result[at] == lookup_of(inputs[at], values[..at], state) }

  range_list(0, inputs.size).map(at => lookup_of(inputs[at], values[..at], state))
}

pub spec fn lookup_of(input: Input, before: [Int?], state: State) -> Text? {
  require before.size <= Size.max_items(), all_fit(before)

  :record(pattern) = input else return none
  key = try key_of(pattern, before)
  if state.writes.has(key) { none } else { key }
}

// Whether some step has this record as an input, and the run hadn't written it before that step.
pub spec fn State.has_looked_up(self, key: Text) -> Bool {
  any step in @steps { step.lookups.has(key) }
}

// Whether a step has as an input a record that the run first writes in that step or later.
pub spec fn State.feeds_on_itself(self) -> Bool {
  any key: Text { @has_looked_up(key) and @writes.has(key) }
}

pub spec fn values_of(inputs: [Input], stored: Records, state: State) -> [Int?] {
  require inputs.size <= Size.max_items()
  claim result.size == inputs.size and all_fit(result)

  input = inputs.last() else return []
  before = values_of(inputs[..inputs.size - 1], stored, state)
  value: Int? = match input {
    :variable(name) => state.variables.get(name)
    :record(pattern) => if key_of(pattern, before) is some(key) {
      state.writes.get(key) else stored.get(key)
    } else {
      none
    }
  }

  before + [value]
}

pub spec fn value_of(expr: Expr, values: [Int?]) -> Int? {
  require all_fit(values)
  claim fits(result)

  match expr {
    :number(number) => number
    :input(position) => try values.get(position)
    :exists(position) => if (try values.get(position)) is none { 0 } else { 1 }
    :chain(first, links) => after_links(try value_of(first, values), links, 0, values)
  }
}

// Follows the links from `at` on.
pub spec fn after_links(left: Int, links: [Link], at: Int, values: [Int?]) -> Int? {
  require fits(left), all_fit(values)
  claim fits(result)

  if not 0 <= at < links.size { return left }
  after_links(try after_link(left, links[at], values), links, at + 1, values)
}

pub spec fn after_link(left: Int, link: Link, values: [Int?]) -> Int? {
  require fits(left), all_fit(values)
  claim fits(result)

  match link {
    :apply(operator, right) => {
      arithmetic.apply(operator, left, try value_of(right, values)) catch _ { return none }
    }
    :and_also(_) if left == 0 => 0
    :or_else(_) if left != 0 => 1
    :and_also(right) | :or_else(right) => if (try value_of(right, values)) == 0 { 0 } else { 1 }
  }
}

// Whether each step has a formula and counters of its own.
pub spec fn are_distinct(steps: [Step]) -> Bool {
  every later in 0..steps.size {
    every at in 0..later {
      steps[at].formula != steps[later].formula or steps[at].counters != steps[later].counters
    }
  }
}

// A proof's numbers have no limit, but a script's have 64 bits.
pub spec fn fits(value: Int?) -> Bool {
  if value is some(number) { Int.min_value() <= number <= Int.max_value() } else { true }
}

pub spec fn all_fit(values: [Int?]) -> Bool {
  every value in values { fits(value) }
}
