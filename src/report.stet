// Describes runs and repairs to the designer, with a line for each step.
import error
import system
import ./engine { Outcome, Step, StepId, Steps, Stopped, Verdict }
import ./ownership { Problem }
import ./records { Records }
import ./script { Formula, Script }

// Lists the steps in the order that they ran, then those that were dropped, then the writes.
pub fn repair(script: Script, earlier: Steps, outcome: Outcome) -> Text {
  var text = ""
  for id, step in outcome.steps {
    text.add("{step.verdict.name.pad_end(7)} {label(script, id)} => {step.value}")
    if step.verdict is :rerun {
      text.add(changes(script.formulas[id.formula], earlier[id], step))
    }

    text.push('\n')
  }

  for id, step in earlier {
    if outcome.has_dropped(id) { text.add("dropped {label(script, id)} (was {step.value})\n") }
  }

  for key, value in outcome.writes { text.add("write   {key} = {value}\n") }
  text
}

pub fn removals(removed: [Text], owned: Records) -> Text {
  records.in_order(removed).map(key => "remove  {key} (was {owned[key]})\n").join("")
}

pub fn totals(earlier: Steps, outcome: Outcome) -> Text {
  counts = Verdict.all.map(verdict => {
    "{outcome.steps.count((_, step) => step.verdict == verdict)} {verdict.name}"
  })

  dropped = earlier.count((id, _) => outcome.has_dropped(id))
  "{counts.join(", ")}, {dropped} dropped, {outcome.writes.size.with_noun("write", "writes")}"
}

// The last line of a keep or a refresh.
pub fn ending(heading: Str, earlier: Steps, outcome: Outcome, removed: Int) -> Text {
  "{heading}: {totals(earlier, outcome)}, {removed} removed\n"
}

// Lists the steps with what fed each one. They're numbered from 1.
pub fn feeds(script: Script, steps: Steps) -> Text {
  var text = "", number = 0
  for id, step in steps {
    number += 1
    text.add("#{number} {label(script, id)} => {step.value}")
    for position, feeder in step.feeders {
      source = if feeder is some(other) { "#{other + 1}" } else { "the store" }
      text.add("; {input(script.formulas[id.formula], step.inputs, position)} from {source}")
    }

    if step.under is some(other) { text.add("; under #{other + 1}") }
    text.push('\n')
  }

  text
}

pub fn stopped(script: Script, stop: Stopped) -> Text {
  reason: Text = match stop.fault {
    :math(problem) => problem.message
    :missing(position) => input(script.formulas[stop.id.formula], stop.inputs, position)
  }

  "{label(script, stop.id)}: {reason}"
}

// Says why a calculation can't be kept or refreshed.
pub fn refusal(script: Script, problem: Problem) -> Text {
  match problem {
    :stopped(stop) => stopped(script, stop)
    :owned(conflict) => "{conflict}"
    :feedback(early) =>
      "{label(script, early.id)}: a kept calculation can't read [{early.key}] before it writes it"
  }
}

// Returns a failure that prints just this message, with no quotes around it.
pub fn as_error(message: Str) -> error.Error { error.other(system.unquoted_line(message)) }

fn label(script: Script, id: StepId) -> Text {
  formula = script.formulas[id.formula]
  var place = "line {formula.line}"
  for depth, counter in formula.loops { place.add(", {counter} {id.counters[depth]}") }
  "{place}: {formula.text}"
}

// Says what a step gave before, and why it was rerun.
fn changes(formula: Formula, was: Step, now: Step) -> Text {
  var text = if was.value == now.value { " (same)" } else { " (was {was.value})" }
  for position, value in was.inputs {
    earlier_name = input_name(formula, was.inputs, position)
    has_moved = earlier_name != input_name(formula, now.inputs, position)
    if not has_moved and value == now.inputs[position] { continue }

    // A lookup that now goes elsewhere had its earlier number from another record.
    lead: Text = if has_moved { "{earlier_name} was" } else { "was" }
    text.add("; {input(formula, now.inputs, position)} ({lead} {number_or_missing(value)})")
  }

  text
}

fn input(formula: Formula, values: [Int?], position: Size) -> Text {
  "{input_name(formula, values, position)} is {number_or_missing(values[position])}"
}

fn input_name(formula: Formula, values: [Int?], position: Size) -> Text {
  match formula.inputs[position] {
    :variable(variable) => variable
    :record(pattern) => "[{engine.filled_key(pattern, values)}]"
  }
}

fn number_or_missing(value: Int?) -> Text {
  if value is some(number) { "{number}" } else { "missing" }
}
