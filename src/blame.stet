// Decides which calculation a failed refresh names. One that's in trouble can bring down all that
// read it, so the blame goes to one that doesn't read another in trouble.
//
// A circle is the calculations whose last runs did depend on each other, and it may have just one
// member. The schedule's groups only go by what their scripts could do.
import graph
import ./feeding { Writers }
import ./judging { Setback }
import ./ownership { Problem }
import ./store { Catalog }
import ./turns { Calculation, Progress, State }

pub type Refusal =
  | refused(name: Text, Problem)
  | unsettled(names: List<Text>)  // These kept changing each other's records.

// The refresh as it stood when it gave up. A calculation is known by its position.
pub data Failure {
  calculations: read Map<Text, Calculation>,
  writers: read Writers,
  progress: read Progress,
  catalog: read Catalog,
}

pub fn Failure.refusal(self) -> Refusal {
  suspects = origins(@dependencies(), at => @state(at).is_in_trouble())
  restless = Set.of(suspects.join([])).filter(at => @state(at).is_restless())
  if restless.is_empty() { @blame_one(suspects) } else { @blame_unsettled(restless) }
}

// Takes the surest suspect of each circle, and then the first of those.
fn Failure.blame_one(self, suspects: [List<Int>]) -> Refusal {
  surest = suspects.filter_map(circle => copy circle.min_by(at => (Int(@evidence(at)), at)))
  first = surest.min() else panic("a refresh only fails if one is in trouble")
  setback = @setback(first)
  :refused(setback.intruder else @name(first), setback.problem)
}

// Leaves out those that only keep changing because they read the others.
fn Failure.blame_unsettled(self, restless: Set<Int>) -> Refusal {
  unsettled = origins(@changing_dependencies(), at => restless.has(at)).join([])
  :unsettled(unsettled.sorted().map(at => @name(at)))
}

// Finds the circles that have trouble, and depend on no other that has, even indirectly. Returns
// the members of each that are in trouble.
fn origins(dependencies: [List<Int>], is_in_trouble: fn(Int) -> Bool) -> List<List<Int>> {
  var found = List<List<Int>>(), affected = Set<Int>()

  // Each circle comes after those that it depends on.
  for circle in graph.Graph.of_lists(dependencies).strongly_connected_components().to_lists() {
    if circle.any(at => dependencies[at].any(other => affected.has(other))) {
      affected.extend(circle)
    } else if circle.any(at => is_in_trouble(at)) {
      affected.extend(circle)
      found.push(circle.filter(at => is_in_trouble(at)))
    }
  }

  found
}

// Returns, for each calculation, those whose trouble could be the cause of its own.
fn Failure.dependencies(self) -> List<List<Int>> {
  var dependencies = List.filled_by(@calculations.size, at => @needed_by(at))
  for at in 0..@calculations.size {
    // An intruder shares the trouble of the owner whose record it took.
    if @state(at).turn is :refused(setback) and setback.intruder is some(name) {
      intruder = @calculations.position(name) else panic("only a calculation takes a record")
      dependencies[intruder].push(at)
    }
  }

  dependencies
}

// Returns those that its last run depended on. Unless a record belongs to a repair that can be
// stored, it may be waiting for any that could write it.
fn Failure.needed_by(self, at: Int) -> List<Int> {
  var holders = Set<Int>(), undecided = List<Text>()
  for key in @state(at).keys_needed() {
    if @catalog.owners.get(key) is some(holder) and @calculations.position(holder) is some(other) {
      holders.add(other)
      if @state(other).turn is :repaired(_) { continue }
    }

    undecided.push(key)
  }

  holders.union(@writers.of_keys(undecided)).keys()
}

// Returns, for each calculation, those that keep changing a record that it reads.
fn Failure.changing_dependencies(self) -> List<List<Int>> {
  var changers = Map<Text, List<Int>>()
  for at in 0..@calculations.size {
    for key in @state(at).restless_keys else continue { changers.get_or_insert(key, []).push(at) }
  }

  @progress.states.map((_, state) => {
    state.keys_needed().flat_map(key => copy changers.get(key) else [])
  })
}

// What shows that a problem is a calculation's own, and not the doing of another in its circle. The
// strongest comes first.
type Evidence =
  | independent  // Its failing step owes nothing to a record that another could write.
  | unsupplied   // Whatever led it there, it lacks a record that no other could write.
  | inconclusive

fn Failure.evidence(self, at: Int) -> Evidence {
  :stopped(stop) = @setback(at).problem else return :inconclusive
  script = @calculations.value_at(at).script
  if not @could_another_write(at, stop.causes(script)) {
    :independent
  } else if stop.missing_key(script) is some(key) and not @could_another_write(at, [key]) {
    :unsupplied
  } else {
    :inconclusive
  }
}

fn Failure.could_another_write(self, at: Int, keys: [Text]) -> Bool {
  @writers.of_keys(keys).any(writer => writer != at)
}

fn Failure.name(self, at: Int) -> Text { @calculations.key_at(at) }

fn Failure.state(self, at: Int) -> read State { @progress.states.value_at(at) }

fn Failure.setback(self, at: Int) -> read Setback {
  :refused(setback) = @state(at).turn else panic("a suspect that isn't restless was refused")
  setback
}
