// Runs a script, and records each step with its inputs and the steps that fed it.
//
// A repair follows the script as a fresh run would, but takes a step's number from the earlier run
// whenever its inputs are the same. Inputs are compared by value, so a change stops spreading at a
// step that rounds it away. Nothing else is carried over, and least of all the earlier writes.
import ./records { Records }
import ./script { Expr, Fault, Input, KeyPattern, Script, Statement, evaluate, key_of }

// A step is known by its formula and the counters of its loops, and not by when it ran. So it's
// still the same step after a branch above it has changed, or its loop starts at another size.
pub data StepId { formula: Size, counters: List<Int> }

pub type Verdict = reused | rerun | new

// A step refers to others by their positions in the run.
pub data Step {
  inputs: List<Int?>,
  feeders: List<Size?>,  // The step that gave each input, or none if it came from the store.
  under: Size?,          // The `if` or `for` that let this step run.
  value: Int,
  verdict: Verdict,
}

// These are in the order that they ran.
pub type Steps = Map<StepId, Step>

pub data Outcome { steps: Steps, writes: Records }

// Whether a step of the earlier run has no place in this one.
pub fn Outcome.has_dropped(self, id: StepId) -> Bool { not @steps.has(id) }

// The step that a run couldn't get past.
pub data Stopped { id: StepId, inputs: List<Int?>, fault: Fault }

// What a run only reads.
data Given { script: read Script, stored: read Records, earlier: read Steps }

// Where a statement is being run.
data Place { counters: List<Int> = [], under: Size? = none }

// What a run has done so far.
type Run {
  variables: Map<Text, Int> = Map(),
  writes: Records = Map(),
  steps: Steps = Map(),
  setters: Map<Text, Size> = Map(),  // The step that last set each variable.
  writers: Map<Text, Size> = Map(),  // The step that last wrote each key.
}

pub fn run(script: Script, stored: Records) -> Outcome { repair(script, stored, Steps()) }

// `earlier` has the steps of a run of the same script, on any records.
pub fn repair(script: Script, stored: Records, earlier: Steps) -> Outcome {
  var state = Run {}
  state.block(Given { script, stored, earlier }, Place {}, script.body)
  Outcome { steps: state.steps, writes: state.writes }
}

// Repairs the earlier run, and applies its writes. If it stops, the records are left alone.
pub fn commit(script: Script, edit stored: Records, earlier: Steps) -> Outcome {
  outcome = repair(script, stored, earlier)
  for key, value in outcome.writes { stored[key] = value }
  outcome
}

fn Run.block(edit self, given: Given, place: Place, body: [Statement]) {
  for statement in body { @statement(given, place, statement) }
}

fn Run.statement(edit self, given: Given, place: Place, statement: Statement) {
  position = @steps.size
  match statement {
    :assign(variable, formula) => {
      @variables[variable] = @step(given, place, formula).value
      @setters[variable] = position
    }
    :write(pattern, formula) => {
      step = @step(given, place, formula)
      key = filled_key(pattern, step.inputs)
      @writes[key] = step.value
      @writers[key] = position
    }
    :branch(condition, chosen, otherwise) => {
      inside = Place { ..place, under: position }
      if @step(given, place, condition).value != 0 {
        @block(given, inside, chosen)
      } else {
        @block(given, inside, otherwise)
      }
    }
    :repeat(counter, first, last, body) => {
      low = @step(given, place, first).value
      high = @step(given, place, last).value
      @setters[counter] = position
      var inside = Place { counters: place.counters + [low], under: position + 1 }
      for number in low..=high {
        inside.counters[place.counters.size] = number
        @variables[counter] = number
        @block(given, inside, body)
      }
    }
  }
}

fn Run.step(edit self, given: Given, place: Place, formula: Size) -> Step {
  id = StepId { formula, counters: place.counters }
  (inputs, feeders) = @gather(given.stored, given.script.formulas[formula].inputs)
  expr = given.script.formulas[formula].expr
  (value, verdict) = reuse_or_evaluate(given.earlier.get(id), expr, inputs) catch fault {
    fail Stopped { id, inputs, fault }
  }

  step = Step { inputs, feeders, under: place.under, value, verdict }
  @steps[id] = step
  step
}

fn reuse_or_evaluate(earlier: read Step?, expr: Expr, inputs: [Int?]) -> (Int, Verdict) {
  match earlier {
    some(step) if step.inputs == inputs => (step.value, :reused)
    some(_) => (evaluate(expr, inputs), :rerun)
    none => (evaluate(expr, inputs), :new)
  }
}

// Finds each input's number, and the step that gave it. A run sees its own writes.
fn Run.gather(self, stored: Records, inputs: [Input]) -> (List<Int?>, List<Size?>) {
  var values = List<Int?>(), feeders = List<Size?>()
  for input in inputs {
    match input {
      :variable(name) => {
        values.push(@variables.get(name))
        feeders.push(@setters.get(name))
      }
      :record(pattern) => {
        key = filled_key(pattern, values)
        values.push(@writes.get(key) else stored.get(key))
        feeders.push(@writers.get(key))
      }
    }
  }

  (values, feeders)
}

pub fn filled_key(pattern: KeyPattern, values: [Int?]) -> Text {
  key_of(pattern, values) else panic("the parser only accepts variables that have a value")
}
