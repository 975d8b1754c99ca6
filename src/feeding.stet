// Which calculations could feed which, going by their scripts alone. Each is known by its position.
import graph
import ./script { Formula, KeyPart, Script, Statement }

// A part of a key, as far as a script shows it.
type Part = word(Text) | number(Int) | any_number

fn part_of(text: Str) -> Part {
  if text.to_int() is some(number) { :number(number) } else { :word(text) }
}

fn parts_of(pattern: [KeyPart]) -> List<Part> {
  pattern.map(part => if part is :fixed(text) { part_of(text) } else { :any_number })
}

// The keys that each script could write. They're kept as a tree of their parts, since comparing
// every read with every write would take too long in a long script.
pub type Writers { nodes: List<Node> }

data Node { children: Map<Part, Size> = Map(), writers: Set<Int> = Set() }

const root = 0

pub fn Writers.new() -> Writers { Writers { nodes: [Node {}] } }

pub fn Writers.add(edit self, writer: Int, script: Script) { @add_block(writer, script.body) }

fn Writers.add_block(edit self, writer: Int, body: [Statement]) {
  for statement in body {
    match statement {
      :assign(_, _) => {}
      :write(pattern, _) => @add_key(writer, parts_of(pattern))
      :branch(_, chosen, otherwise) => {
        @add_block(writer, chosen)
        @add_block(writer, otherwise)
      }
      :repeat(_, _, _, inside) => @add_block(writer, inside)
    }
  }
}

fn Writers.add_key(edit self, writer: Int, key: [Part]) {
  var node = root
  for part in key {
    unused = @nodes.size
    node = @nodes[node].children.get_or_insert(part, unused)
    if node == unused { @nodes.push(Node {}) }
  }

  @nodes[node].writers.add(writer)
}

// Returns those that could write any of these keys.
pub fn Writers.of_keys(self, keys: [Text]) -> Set<Int> {
  @matching(keys.map(key => key.split('/').map(text => part_of(text))))
}

// A script's suppliers are those that could write a record that it could read.
pub fn Writers.suppliers_of(self, script: Script) -> List<Int> {
  var reads = Reads { script }
  _ = reads.add_block(script.body)
  @matching(reads.keys.into_list()).keys().sorted()
}

fn Writers.matching(self, keys: [List<Part>]) -> Set<Int> {
  var ends = Set<Size>(), writers = Set<Int>()
  for key in keys {
    var reached: List<Size> = [root]
    for part in key {
      reached = reached.flat_map(node => @nodes[node].children_for(part))
    }

    ends.extend(reached)
  }

  for node in ends { writers.add_all(@nodes[node].writers) }
  writers
}

fn Node.children_for(self, part: Part) -> List<Size> {
  match part {
    :word(_) => [part].filter_map(same => @children.get(same))
    :number(_) => [part, :any_number].filter_map(same => @children.get(same))
    :any_number =>
      @children.filter_map((other, child) => if other is :word(_) { none } else { child })
  }
}

// The keys that a script could look up in the store. That leaves out one that it's sure to have
// written by then, since it gets its own number back.
data Reads {
  script: read Script,
  keys: Set<List<Part>> = Set(),
  written: Set<Text> = Set(),  // Every way to this statement writes these, as they're spelled.
}

// Returns the keys that the block is sure to write, and leaves `written` as it was.
fn Reads.add_block(edit self, body: [Statement]) -> Set<Text> {
  var added = Set<Text>()
  for statement in body {
    for key in @add_statement(statement) {
      if @written.add(key) { added.add(key) }
    }
  }

  for key in added { @written.swap_remove(key) }
  added
}

// Returns the keys that the statement is sure to write.
fn Reads.add_statement(edit self, statement: Statement) -> Set<Text> {
  match statement {
    :assign(_, formula) => @add_formula(formula)
    :write(pattern, formula) => {
      @add_formula(formula)
      if spelling(@script.formulas[formula], pattern) is some(key) { return Set.of([key]) }
    }
    :branch(condition, chosen, otherwise) => {
      @add_formula(condition)
      return @add_block(chosen).intersection(@add_block(otherwise))
    }
    :repeat(_, first, last, inside) => {
      @add_formula(first)
      @add_formula(last)
      _ = @add_block(inside)  // It may not run at all.
    }
  }

  Set()
}

fn Reads.add_formula(edit self, position: Size) {
  formula = @script.formulas[position]
  for input in formula.inputs {
    :record(pattern) = input else continue
    if spelling(formula, pattern) is some(key) and @written.has(key) { continue }
    @keys.add(parts_of(pattern))
  }
}

// Returns none if a variable in braces isn't a loop's counter, since it could change between a
// write and a read.
fn spelling(formula: Formula, pattern: [KeyPart]) -> Text? {
  var key = ""
  for part in pattern {
    match part {
      :fixed(text) => key.add("/{text}")
      :hole(position) => {
        :variable(name) = formula.inputs[position] else panic("braces hold a variable")
        if not formula.loops.has(name) { return none }
        key.add("/\{{name}}")
      }
    }
  }

  key
}

// Puts those that could feed each other in one group, and each group after its members' suppliers.
// A calculation that only feeds one way has a group to itself.
pub fn groups(suppliers: [List<Int>]) -> List<List<Int>> {
  graph.Graph.of_lists(suppliers)
    .strongly_connected_components()
    .to_lists()
    .map(group => group.sorted())
}
