// Runs a script, and records each step with its inputs and the steps that fed it.
//
// A repair follows the script as a fresh run would, but takes a step's number from the earlier run
// whenever its inputs are the same. Inputs are compared by value, so a change stops spreading at a
// step that rounds it away. Nothing else is carried over, and least of all the earlier writes.
import graph
import ./fresh
import ./records { Records }
import ./script { Expr, Fault, Input, KeyPattern, Script, Statement, evaluate, key_of }

// A step is known by its formula and the counters of its loops, and not by when it ran. So it's
// still the same step after a branch above it has changed, or its loop starts at another size.
pub data StepId { formula: Size, counters: List<Int> }

pub type Verdict = reused | rerun | new

// A step refers to others by their positions in the run.
pub data Step {
  inputs: List<Int?>,
  feeders: List<Size?>,  // The step that gave each input, or none if it came from the store.
  under: Size?,          // The `if` or `for` that let this step run.
  value: Int,
  verdict: Verdict,
}

// These are in the order that they ran.
pub type Steps = Map<StepId, Step>

// Each step has the number that its formula gives for its recorded inputs, however stale those are.
pub spec fn are_sound(script: Script, steps: Steps) -> Bool {
  every id, step in steps { is_sound(script, id.formula, step) }
}

spec fn is_sound(script: Script, position: Int, step: Step) -> Bool {
  script.formulas.get(position) is some(formula)
    and fresh.value_of(formula.expr, step.inputs) == step.value
}

// The records got a fresh run's writes, and no other record was added, changed or removed.
pub spec fn has_fresh_writes(script: Script, was: Records, now: Records) -> Bool {
  fresh.run(script, was) is some(end)
    and every key: Text { now.get(key) == (end.writes.get(key) else was.get(key)) }
}

// Whether these are the steps that a fresh run takes on these records.
pub spec fn is_run_of(script: Script, stored: Records, steps: Steps) -> Bool {
  fresh.run(script, stored) is some(end) and are_recorded(script, end.steps, steps)
}

// Whether `steps` has just the steps that were taken, in order, with their inputs and numbers.
pub spec fn are_recorded(script: Script, taken: [fresh.Step], steps: Steps) -> Bool {
  entries = steps.entry_list()
  entries.size == taken.size and every at in 0..taken.size {
    is_id_of(entries[at].key, taken[at])
      and entries[at].value.inputs == taken[at].inputs
      and entries[at].value.value == taken[at].value
      and shows_lookups(script, entries[at].value, taken[at])
  }
}

// Whether the records that have no feeder are just those that the step looked up in the store.
spec fn shows_lookups(script: Script, step: Step, taken: fresh.Step) -> Bool {
  script.formulas.get(taken.formula) is some(formula)
    and formula.inputs.size == step.inputs.size == step.feeders.size == taken.lookups.size
    and every at, input in formula.inputs { taken.lookups[at] == unfed_key(input, step, at) }
}

pub spec fn unfed_key(input: Input, step: Step, at: Int) -> Text? {
  if input is :record(pattern)
      and 0 <= at <= step.inputs.size
      and at < step.feeders.size
      and step.feeders[at] is none {
    key_of(pattern, step.inputs[..at])
  } else {
    none
  }
}

spec fn is_id_of(id: StepId, step: fresh.Step) -> Bool {
  id.formula == step.formula and id.counters == step.counters
}

// Whether the earlier run has this step, with these very inputs.
spec fn is_unchanged(earlier: Steps, id: StepId, inputs: [Int?]) -> Bool {
  earlier.get(id) is some(step) and step.inputs == inputs
}

pub spec fn have_true_verdicts(earlier: Steps, steps: Steps) -> Bool {
  every id, step in steps {
    (step.verdict is :reused) == is_unchanged(earlier, id, step.inputs)
      and (step.verdict is :new) == (not earlier.has(id))
  }
}

pub data Outcome { steps: Steps, writes: Records }

// Whether a step of the earlier run has no place in this one.
pub fn Outcome.has_dropped(self, id: StepId) -> Bool { not @steps.has(id) }

// The step that a run couldn't get past, and those that it had taken.
pub data Stopped {
  id: StepId,
  inputs: List<Int?>,
  feeders: List<Size?>,
  under: Size?,
  fault: Fault,
  taken: Steps = Map(),
}

// Returns the key of the record that it lacked, if that's why it stopped.
pub fn Stopped.missing_key(self, script: Script) -> Text? {
  :missing(position) = @fault else return none
  :record(pattern) = script.formulas[@id.formula].inputs[position] else return none
  filled_key(pattern, @inputs)
}

// Returns the keys that the run looked up in the store.
pub fn Stopped.lookups(self, script: Script) -> List<Text> {
  @lookups_at(script, List.filled_by(@taken.size, position => position))
}

// Returns just those that fed the step, or an `if` or a `for` that led to it.
pub fn Stopped.causes(self, script: Script) -> List<Text> {
  positions = graph.reachable(predecessors(@feeders, @under), position => {
    step = @taken.value_at(position)
    predecessors(step.feeders, step.under)
  })

  @lookups_at(script, positions.keys())
}

fn predecessors(feeders: [Size?], under: Size?) -> List<Int> {
  (feeders + [under]).filter_map(position => position)
}

// The step that it stopped at always counts.
fn Stopped.lookups_at(self, script: Script, positions: [Int]) -> List<Text> {
  var keys = Set<Text>()
  each_lookup(script, @id, @inputs, @feeders, key => _ = keys.add(key))
  for position in positions {
    id = @taken.key_at(position)
    step = @taken.value_at(position)
    each_lookup(script, id, step.inputs, step.feeders, key => _ = keys.add(key))
  }

  keys.into_list()
}

// Visits each key that a step looked up in the store. Those are its records that have no feeder,
// since the run hadn't written them yet. It's inline so that its callers' proofs can follow it.
pub inline fn each_lookup<E>(
  script: Script,
  id: StepId,
  values: [Int?],
  feeders: [Size?],
  visit: fn(take Text) fails E,
) {
  for at, input in script.formulas[id.formula].inputs {
    if input is :record(pattern) and feeders[at] is none {
      visit(filled_key(pattern, values[..at]))
    }
  }
}

// What a run only reads.
data Given { script: read Script, stored: read Records, earlier: read Steps }

// Where a statement is being run.
data Place { counters: List<Int> = [], under: Size? = none }

// What a run has done so far.
type Run {
  variables: Map<Text, Int> = Map(),
  writes: Records = Map(),
  steps: Steps = Map(),
  setters: Map<Text, Size> = Map(),  // The step that last set each variable.
  writers: Map<Text, Size> = Map(),  // The step that last wrote each key.
  taken: ProofOnly<List<fresh.Step>> = proof_only([]),
}

pub fn run(script: Script, stored: Records) -> Outcome {
  proved require script.is_numbered()
  claim if succeeds {
    is_run_of(script, stored, result.steps) and are_sound(script, result.steps)
  } else {
    fresh.run(script, stored) is none
  }

  repair(script, stored, Steps())
}

// `earlier` has the steps of a run of the same script, on any records.
pub fn repair(script: Script, stored: Records, earlier: Steps) -> Outcome {
  proved require script.is_numbered()

  // It writes what a fresh run would, and only stops if a fresh run would.
  claim if are_sound(script, earlier) {
    match fresh.run(script, stored) {
      some(end) => succeeds and identical(SpecMap.of(result.writes), end.writes)
      none => fails
    }
  }

  claim if are_sound(script, earlier) and succeeds {
    is_run_of(script, stored, result.steps)
      and are_sound(script, result.steps)
      and have_true_verdicts(earlier, result.steps)
  }

  // Only `Run.step` calculates, and it claims never to do so for unchanged inputs.
  claim never uses evaluate except [Run.step]
  claim before Run.step(_, given, _, _) { identical(given.earlier, earlier) }

  proof fresh.takes_each_step_once(script, stored)
  var state = Run {}
  state.block(Given { script, stored, earlier }, Place {}, script.body) catch stop {
    fail Stopped { ..stop, taken: state.steps }
  }

  Outcome { steps: state.steps, writes: state.writes }
}

// Repairs the earlier run, and applies its writes.
pub fn commit(script: Script, edit stored: Records, earlier: Steps) -> Outcome {
  proved require script.is_numbered()

  claim if are_sound(script, earlier) {
    if succeeds {
      has_fresh_writes(script, old stored, stored)
        and fresh.run(script, old stored) is some(end)
        and identical(SpecMap.of(result.writes), end.writes)
    } else {
      fresh.run(script, old stored) is none
    }
  }

  claim if fails { identical(stored, old stored) }

  // Even with steps that aren't sound, it changes no record but those that it lists.
  claim if succeeds {
    every key: Text {
      result.writes.has(key) or stored.get(key) == (old stored).get(key)
    }
  }

  // It lists the steps of a fresh run, each under what really happened to it.
  claim if are_sound(script, earlier) and succeeds {
    is_run_of(script, old stored, result.steps) and have_true_verdicts(earlier, result.steps)
  }

  // Every calculation goes through `Run.step`, which is always shown the whole earlier run.
  claim never uses evaluate except [Run.step]
  claim before Run.step(_, given, _, _) { identical(given.earlier, earlier) }

  outcome = repair(script, stored, earlier)
  for key, value in outcome.writes { stored[key] = value }
  outcome
}

fn Run.block(edit self, given: Given, place: Place, body: [Statement]) {
  spec end = fresh.after_block(given.script, given.stored, place.counters, body, 0, old @state())
  claim if old @is_sound(given) {
    if succeeds { @is_at(given, end) } else { end is none }
  }

  claim before Run.step(_, passed, _, _) { identical(passed.earlier, given.earlier) }

  for at, statement in body {
    invariant if old @is_sound(given) {
      @is_sound(given)
        and identical(
          fresh.after_block(given.script, given.stored, place.counters, body, at, @state()),
          end,
        )
    }

    @statement(given, place, statement)
  }
}

fn Run.statement(edit self, given: Given, place: Place, statement: Statement) {
  spec end =
    fresh.after_statement(given.script, given.stored, place.counters, statement, old @state())
  claim if old @is_sound(given) {
    if succeeds { @is_at(given, end) } else { end is none }
  }

  claim before Run.step(_, passed, _, _) { identical(passed.earlier, given.earlier) }

  position = @steps.size
  match statement {
    :assign(variable, formula) => {
      @variables[variable] = @step(given, place, formula).value
      @setters[variable] = position
    }
    :write(pattern, formula) => {
      step = @step(given, place, formula)
      key = filled_key(pattern, step.inputs)
      @writes[key] = step.value
      @writers[key] = position
    }
    :branch(condition, chosen, otherwise) => {
      inside = Place { ..place, under: position }
      if @step(given, place, condition).value != 0 {
        @block(given, inside, chosen)
      } else {
        @block(given, inside, otherwise)
      }
    }
    :repeat(counter, first, last, body) => {
      low = @step(given, place, first).value
      high = @step(given, place, last).value
      @setters[counter] = position
      @repeat(given, Place { ..place, under: position + 1 }, counter, body, low, high)
    }
  }
}

fn Run.repeat(
  edit self,
  given: Given,
  place: Place,
  counter: Text,
  body: [Statement],
  low: Int,
  high: Int,
) {
  spec end = fresh.after_loop(
    given.script,
    given.stored,
    place.counters,
    counter,
    body,
    low,
    high,
    old @state(),
  )
  claim if old @is_sound(given) {
    if succeeds { @is_at(given, end) } else { end is none }
  }

  claim before Run.step(_, passed, _, _) { identical(passed.earlier, given.earlier) }

  if low > high { return }
  var inside = Place { ..place, counters: place.counters + [low] }, number = low
  loop {
    invariant number <= high
    invariant inside.counters.size == place.counters.size + 1
      and place.counters.is_prefix_of(inside.counters)
    invariant if old @is_sound(given) {
      @is_sound(given)
        and identical(
          fresh.after_loop(
            given.script,
            given.stored,
            place.counters,
            counter,
            body,
            number,
            high,
            @state(),
          ),
          end,
        )
    }

    inside.counters[place.counters.size] = number
    prove inside.counters == place.counters + [number]
    spec before = @state()
    @variables[counter] = number
    prove identical(@state(), fresh.State {
      ..before,
      variables: before.variables.with_entry(counter, number),
    })

    prove if fresh.after_block(given.script, given.stored, inside.counters, body, 0, @state())
        is none {
      fresh.after_loop(
        given.script, given.stored, place.counters, counter, body, number, high, before,
      ) is none
    }

    @block(given, inside, body)
    if number == high { return }
    number += 1
  }
}

fn Run.step(edit self, given: Given, place: Place, formula: Size) -> Step {
  // A step whose inputs are unchanged is never recalculated.
  claim before evaluate(_, values) {
    not is_unchanged(given.earlier, StepId { formula, counters: place.counters }, values)
  }

  spec if_fresh = fresh.step_of(given.script, given.stored, place.counters, formula, old @state())
  claim if old @is_sound(given) {
    match if_fresh {
      some(same) => succeeds
        and result.inputs == same.inputs
        and result.value == same.value
        and @is_at(given, (old @state()).with_step(same))
      none => fails
    }
  }

  id = StepId { formula, counters: place.counters }
  (inputs, feeders, lookups) = @gather(given.stored, given.script.formulas[formula].inputs)
  expr = given.script.formulas[formula].expr
  (value, verdict) = reuse_or_evaluate(given.earlier.get(id), expr, inputs) catch fault {
    fail Stopped { id, inputs, feeders, under: place.under, fault }
  }

  @taken =
    proof_only(@taken + [fresh.Step { formula, counters: place.counters, inputs, lookups, value }])
  step = Step { inputs, feeders, under: place.under, value, verdict }
  @steps[id] = step
  step
}

fn reuse_or_evaluate(earlier: read Step?, expr: Expr, inputs: [Int?]) -> (Int, Verdict) {
  match earlier {
    some(step) if step.inputs == inputs => (step.value, :reused)
    some(_) => (evaluate(expr, inputs), :rerun)
    none => (evaluate(expr, inputs), :new)
  }
}

// Finds each input's number, and the step that gave it. A run sees its own writes.
fn Run.gather(
  self,
  stored: Records,
  inputs: [Input],
) -> (List<Int?>, List<Size?>, ProofOnly<List<Text?>>) {
  claim result.0 == fresh.values_of(inputs, stored, @state())
  claim @are_feeders(inputs, result.0, result.1)
  claim result.2 == fresh.lookups_of(inputs, result.0, @state())

  var values = List<Int?>(), feeders = List<Size?>()
  spec var lookups: List<Text?> = []
  for at, input in inputs {
    // Each list is right for the inputs so far.
    invariant values == fresh.values_of(inputs[..at], stored, @state())
    invariant @are_feeders(inputs[..at], values, feeders)
    invariant lookups == fresh.lookups_of(inputs[..at], values, @state())

    match input {
      :variable(name) => {
        values.push(@variables.get(name))
        feeders.push(@setters.get(name))
        spec lookups += [none]
      }
      :record(pattern) => {
        key = filled_key(pattern, values)
        values.push(@writes.get(key) else stored.get(key))
        feeders.push(@writers.get(key))
        spec lookups += [if @writes.has(key) { none } else { some(key) }]
      }
    }
  }

  (values, feeders, proof_only(lookups))
}

pub fn filled_key(pattern: KeyPattern, values: [Int?]) -> Text {
  key_of(pattern, values) else panic("the parser only accepts variables that have a value")
}

// The rest is only for the proofs.

// The claims above ask the recorded steps what a run did. This shows that their answers are true of
// the run itself, so no step is recalculated, or called new or dropped, for want of a record.
pub proof fn no_step_is_forgotten(
  script: Script,
  stored: Records,
  outcome: Outcome,
  id: StepId,
  inputs: List<Int?>,
) {
  require is_run_of(script, stored, outcome.steps)
  claim if fresh.run(script, stored) is some(end) {
    is_unchanged(outcome.steps, id, inputs)
      == any step in end.steps { is_id_of(id, step) and step.inputs == inputs }
  }

  claim if fresh.run(script, stored) is some(end) {
    outcome.steps.has(id) == any step in end.steps { is_id_of(id, step) }
  }

  claim outcome.has_dropped(id) == (not outcome.steps.has(id))
}

// Whether an input that has no feeder is among the writes.
pub spec fn Outcome.shows_feedback(self, script: Script) -> Bool {
  any id, step in @steps {
    script.formulas.get(id.formula) is some(formula) and any at, input in formula.inputs {
      unfed_key(input, step, at) is some(key) and @writes.has(key)
    }
  }
}

pub proof fn steps_show_feedback(script: Script, stored: Records, outcome: Outcome) {
  claim if is_run_of(script, stored, outcome.steps)
      and fresh.run(script, stored) is some(end)
      and identical(SpecMap.of(outcome.writes), end.writes) {
    outcome.shows_feedback(script) == end.feeds_on_itself()
  }
}

spec fn Run.state(self) -> fresh.State {
  fresh.State { variables: SpecMap.of(@variables), writes: SpecMap.of(@writes), steps: @taken }
}

// Whether each record among the inputs is fed by the step that last wrote it, if there's one.
spec fn Run.are_feeders(self, inputs: [Input], values: List<Int?>, feeders: List<Size?>) -> Bool {
  inputs.size == values.size == feeders.size and every at, input in inputs {
    if input is :record(pattern) {
      key_of(pattern, values[..at]) is some(key) and feeders[at] == @writers.get(key)
    }
  }
}

spec fn Run.is_sound(self, given: Given) -> Bool {
  are_sound(given.script, given.earlier)
    and are_sound(given.script, @steps)
    and have_true_verdicts(given.earlier, @steps)
    and if fresh.are_distinct(@taken) { are_recorded(given.script, @taken, @steps) }
    and every key: Text { @writers.has(key) == @writes.has(key) }
}

spec fn Run.is_at(self, given: Given, end: fresh.State?) -> Bool {
  @is_sound(given) and identical(end, some(@state()))
}
