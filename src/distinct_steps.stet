// Proves that a run never takes two steps with the same formula and counters, so that recording one
// can't overwrite another. Two statements have different formulas, and two passes of a loop have
// different counters.
part of fresh

pub proof fn takes_each_step_once(script: Script, stored: Records) {
  claim if script.is_numbered() and run(script, stored) is some(end) { are_distinct(end.steps) }

  start = State { variables: SpecMap(), writes: SpecMap(), steps: [] }
  if script.is_numbered() {
    block_is_distinct(script, stored, [], script.body, 0, start, 0)
  }
}

// Whether `end` only adds distinct steps, of formulas in `from..until`, inside these loops' passes.
spec fn adds_distinct(start: [Step], end: [Step], counters: [Int], from: Int, until: Int) -> Bool {
  start.is_prefix_of(end) and every later in start.size..end.size {
    from <= end[later].formula < until
      and counters.is_prefix_of(end[later].counters)
      and every at in start.size..later {
        end[at].formula != end[later].formula or end[at].counters != end[later].counters
      }
  }
}

proof fn block_is_distinct(
  script: Script,
  stored: Records,
  counters: [Int],
  body: [Statement],
  at: Int,
  state: State,
  from: Int,
) {
  require are_numbered(body, from), 0 <= at <= body.size
  claim if after_block(script, stored, counters, body, at, state) is some(end) {
    adds_distinct(
      state.steps,
      end.steps,
      counters,
      from + formula_count(body[..at]),
      from + formula_count(body),
    )
  }

  if at < body.size and after_statement(script, stored, counters, body[at], state) is some(next) {
    statement_is_distinct(
      script,
      stored,
      counters,
      body[at],
      state,
      from + formula_count(body[..at]),
    )
    block_is_distinct(script, stored, counters, body, at + 1, next, from)
  }
}

proof fn statement_is_distinct(
  script: Script,
  stored: Records,
  counters: [Int],
  statement: Statement,
  state: State,
  from: Int,
) {
  require statement.is_numbered(from)
  claim if after_statement(script, stored, counters, statement, state) is some(end) {
    adds_distinct(state.steps, end.steps, counters, from, from + statement.formula_count())
  }

  step = step_of(script, stored, counters, from, state) else return
  next = state.with_step(step)
  match statement {
    :assign(_, _) | :write(_, _) => {}
    :branch(_, chosen, otherwise) => if step.value != 0 {
      block_is_distinct(script, stored, counters, chosen, 0, next, from + 1)
    } else {
      block_is_distinct(
        script,
        stored,
        counters,
        otherwise,
        0,
        next,
        from + 1 + formula_count(chosen),
      )
    }
    :repeat(counter, _, last, body) => {
      high = step_of(script, stored, counters, last, next) else return
      ready = next.with_step(high)
      loop_is_distinct(
        script,
        stored,
        counters,
        counter,
        body,
        step.value,
        high.value,
        ready,
        from + 2,
      )
    }
  }
}

proof fn loop_is_distinct(
  script: Script,
  stored: Records,
  counters: [Int],
  counter: Text,
  body: [Statement],
  low: Int,
  high: Int,
  state: State,
  from: Int,
) {
  require are_numbered(body, from), fits(high), low >= Int.min_value()
  claim if after_loop(script, stored, counters, counter, body, low, high, state) is some(end) {
    adds_distinct(state.steps, end.steps, counters, from, from + formula_count(body))
      and every at in state.steps.size..end.steps.size {
        end.steps[at].counters.get(counters.size) is some(number) and number >= low
      }
  }

  if low > high { return }
  counted = State { ..state, variables: state.variables.with_entry(counter, low) }
  next = after_block(script, stored, counters + [low], body, 0, counted) else return
  block_is_distinct(script, stored, counters + [low], body, 0, counted, from)
  loop_is_distinct(script, stored, counters, counter, body, low + 1, high, next, from)
}
