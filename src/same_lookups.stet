// Proves that a run only depends on the records that it looks up. So a calculation that doesn't
// feed on itself runs the same whatever its own records hold.
part of fresh

pub proof fn depends_only_on_lookups(script: Script, stored: Records, other: Records) {
  claim if run(script, stored) is some(end) and agree(end.steps, stored, other) {
    identical(run(script, other), some(end))
  }

  start = State { variables: SpecMap(), writes: SpecMap(), steps: [] }
  block_is_same(script, stored, other, [], script.body, 0, start)
}

// Whether each record that these steps looked up is the same in both.
pub spec fn agree(steps: [Step], stored: Records, other: Records) -> Bool {
  every step in steps { agree_on(step.lookups, stored, other) }
}

pub spec fn agree_on(lookups: [Text?], stored: Records, other: Records) -> Bool {
  every lookup in lookups {
    if lookup is some(key) { stored.get(key) == other.get(key) }
  }
}

proof fn block_is_same(
  script: Script,
  stored: Records,
  other: Records,
  counters: [Int],
  body: [Statement],
  at: Int,
  state: State,
) {
  claim if after_block(script, stored, counters, body, at, state) is some(end) {
    is_same_if_agreed(
      state,
      end,
      stored,
      other,
      after_block(script, other, counters, body, at, state),
    )
  }

  if not 0 <= at < body.size { return }
  next = after_statement(script, stored, counters, body[at], state) else return
  statement_is_same(script, stored, other, counters, body[at], state)
  block_is_same(script, stored, other, counters, body, at + 1, next)
}

// Whether `end` only adds steps, and the run on the other records ends there too if they agree.
spec fn is_same_if_agreed(
  start: State,
  end: State,
  stored: Records,
  other: Records,
  other_end: State?,
) -> Bool {
  start.steps.is_prefix_of(end.steps)
    and if agree(end.steps, stored, other) { identical(other_end, some(end)) }
}

proof fn statement_is_same(
  script: Script,
  stored: Records,
  other: Records,
  counters: [Int],
  statement: Statement,
  state: State,
) {
  claim if after_statement(script, stored, counters, statement, state) is some(end) {
    is_same_if_agreed(
      state,
      end,
      stored,
      other,
      after_statement(script, other, counters, statement, state),
    )
  }

  match statement {
    :assign(_, formula) | :write(_, formula) =>
      step_is_same(script, stored, other, counters, formula, state)
    :branch(condition, chosen, otherwise) => {
      step = step_of(script, stored, counters, condition, state) else return
      step_is_same(script, stored, other, counters, condition, state)
      if step.value != 0 {
        block_is_same(script, stored, other, counters, chosen, 0, state.with_step(step))
      } else {
        block_is_same(script, stored, other, counters, otherwise, 0, state.with_step(step))
      }
    }
    :repeat(counter, first, last, body) => {
      low = step_of(script, stored, counters, first, state) else return
      high = step_of(script, stored, counters, last, state.with_step(low)) else return
      step_is_same(script, stored, other, counters, first, state)
      step_is_same(script, stored, other, counters, last, state.with_step(low))
      ready = state.with_step(low).with_step(high)
      loop_is_same(script, stored, other, counters, counter, body, low.value, high.value, ready)
    }
  }
}

proof fn loop_is_same(
  script: Script,
  stored: Records,
  other: Records,
  counters: [Int],
  counter: Text,
  body: [Statement],
  low: Int,
  high: Int,
  state: State,
) {
  require fits(high), low >= Int.min_value()
  claim if after_loop(script, stored, counters, counter, body, low, high, state) is some(end) {
    is_same_if_agreed(
      state,
      end,
      stored,
      other,
      after_loop(script, other, counters, counter, body, low, high, state),
    )
  }

  if low > high { return }
  counted = State { ..state, variables: state.variables.with_entry(counter, low) }
  next = after_block(script, stored, counters + [low], body, 0, counted) else return
  block_is_same(script, stored, other, counters + [low], body, 0, counted)
  loop_is_same(script, stored, other, counters, counter, body, low + 1, high, next)
}

proof fn step_is_same(
  script: Script,
  stored: Records,
  other: Records,
  counters: [Int],
  position: Int,
  state: State,
) {
  claim if step_of(script, stored, counters, position, state) is some(step)
      and agree_on(step.lookups, stored, other) {
    identical(step_of(script, other, counters, position, state), some(step))
  }

  formula = script.formulas.get(position) else return
  values_are_same(formula.inputs, stored, other, state)
}

proof fn values_are_same(inputs: [Input], stored: Records, other: Records, state: State) {
  require inputs.size <= Size.max_items()
  claim if agree_on(lookups_of(inputs, values_of(inputs, stored, state), state), stored, other) {
    values_of(inputs, other, state) == values_of(inputs, stored, state)
  }

  if inputs.size > 0 {
    values_are_same(inputs[..inputs.size - 1], stored, other, state)
  }
}
