// Decides which calculation a failed refresh names. One that's in trouble can bring down all that
// read it, so the blame goes to one that doesn't read another in trouble.
import graph
import ./feeding { Writers }
import ./judging { Setback }
import ./ownership { AlreadyOwned, Problem }
import ./store { Catalog }
import ./turns { Calculation, Progress, State }

pub type Refusal =
  | refused(name: Text, Problem)
  | unsettled(names: List<Text>)  // These kept changing each other's records.

// The refresh as it stood when it gave up. A calculation is known by its position.
pub data Failure {
  calculations: read Map<Text, Calculation>,
  writers: read Writers,
  progress: read Progress,
  was: read Catalog,
  catalog: read Catalog,
}

pub fn Failure.refusal(self) -> Refusal {
  var sources = List.filled_by(@calculations.size, at => @sources(at))
  for at, name in @calculations.keys() {
    // One that took a record from an owner that still writes it shares that owner's trouble.
    lost = @lost_record(name) else continue
    if @calculations.position(lost.owner) is some(taker) { sources[taker].push(at) }
  }

  circles = origins(sources, at => @state(at).is_in_trouble())
  restless = Set.of(circles.join([])).filter(at => @state(at).is_restless())
  if not restless.is_empty() {
    unsettled = origins(@sources_of_change(), at => restless.has(at)).join([])
    return :unsettled(unsettled.sorted().map(at => @name(at)))
  }

  likeliest = circles.filter_map(circle => copy circle.min_by(at => (@doubt(at), at)))
  first = likeliest.min() else panic("a refresh only fails if one is in trouble")
  name = @name(first)
  lost = @lost_record(name) else return :refused(name, @setback(first).problem)
  :refused(lost.owner, :owned(AlreadyOwned { key: lost.key, owner: name }))
}

// Returns the conflict, if it was refused a record of its own because another got there first.
fn Failure.lost_record(self, name: Str) -> AlreadyOwned? {
  :refused(setback) = @progress.states[name].turn else return none
  :owned(conflict) = setback.problem else return none
  if @was.owners.get(conflict.key) == name { conflict } else { none }
}

// Returns those in trouble that read no others in trouble, even indirectly, apart from any that
// read them in turn. Each list has the members of one such circle.
fn origins(sources: [List<Int>], is_in_trouble: fn(Int) -> Bool) -> List<List<Int>> {
  var circles = List<List<Int>>(), affected = Set<Int>()
  for circle in graph.Graph.of_lists(sources).strongly_connected_components().to_lists() {
    troubled = circle.filter(at => is_in_trouble(at))
    reads_trouble = circle.any(at => sources[at].any(source => affected.has(source)))
    if reads_trouble or not troubled.is_empty() { affected.extend(circle) }
    if not reads_trouble { circles.push(troubled) }
  }

  circles
}

// Returns those that its last run depended on. Unless a record belongs to a repair that can be
// stored, it may be waiting for any that could write it.
fn Failure.sources(self, at: Int) -> List<Int> {
  var holders = Set<Int>(), undecided = List<Text>()
  for key in @state(at).keys_needed() {
    if @catalog.owners.get(key) is some(holder) and @calculations.position(holder) is some(other) {
      holders.add(other)
      if @state(other).turn is :repaired(_) { continue }
    }

    undecided.push(key)
  }

  holders.union(@writers.of_keys(undecided)).keys()
}

// Returns, for each calculation, those that keep changing a record that it reads.
fn Failure.sources_of_change(self) -> List<List<Int>> {
  var changers = Map<Text, List<Int>>()
  for at in 0..@calculations.size {
    for key in @state(at).restless_keys else continue { changers.get_or_insert(key, []).push(at) }
  }

  @progress.states.map((_, state) => {
    state.keys_needed().flat_map(key => copy changers.get(key) else [])
  })
}

// How likely it is that a problem is the doing of another in the same circle.
fn Failure.doubt(self, at: Int) -> Int {
  :stopped(stop) = @setback(at).problem else return 2
  script = @calculations.value_at(at).script
  if not @could_another_write(at, stop.causes(script)) { return 0 }

  // Whatever led it there, nobody but the designer can supply this record.
  if stop.missing_key(script) is some(key) and not @could_another_write(at, [key]) { 1 } else { 2 }
}

fn Failure.could_another_write(self, at: Int, keys: [Text]) -> Bool {
  @writers.of_keys(keys).any(writer => writer != at)
}

fn Failure.name(self, at: Int) -> Text { @calculations.key_at(at) }

fn Failure.state(self, at: Int) -> read State { @progress.states.value_at(at) }

fn Failure.setback(self, at: Int) -> read Setback {
  :refused(setback) = @state(at).turn else panic("one that's in trouble but settled was refused")
  setback
}
