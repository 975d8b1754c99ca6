// Which calculations could feed which, going by their scripts alone. Each is known by its position.
import ./script { KeyPart, Script, Statement }

// A part of a key, as far as a script shows it.
type Part = word(Text) | number(Int) | any_number

fn part_of(text: Str) -> Part {
  if text.to_int() is some(number) { :number(number) } else { :word(text) }
}

fn parts_of(pattern: [KeyPart]) -> List<Part> {
  pattern.map(part => if part is :fixed(text) { part_of(text) } else { :any_number })
}

// The keys that each script could write. They're kept as a tree of their parts, since comparing
// every read with every write would take too long in a long script.
pub type Writers { nodes: List<Node> }

data Node { children: Map<Part, Size> = Map(), writers: Set<Int> = Set() }

const root = 0

pub fn Writers.new() -> Writers { Writers { nodes: [Node {}] } }

pub fn Writers.add(edit self, writer: Int, script: Script) { @add_block(writer, script.body) }

fn Writers.add_block(edit self, writer: Int, body: [Statement]) {
  for statement in body {
    match statement {
      :assign(_, _) => {}
      :write(pattern, _) => @add_key(writer, parts_of(pattern))
      :branch(_, chosen, otherwise) => {
        @add_block(writer, chosen)
        @add_block(writer, otherwise)
      }
      :repeat(_, _, _, inside) => @add_block(writer, inside)
    }
  }
}

fn Writers.add_key(edit self, writer: Int, key: [Part]) {
  var node = root
  for part in key {
    unused = @nodes.size
    node = @nodes[node].children.get_or_insert(part, unused)
    if node == unused { @nodes.push(Node {}) }
  }

  @nodes[node].writers.add(writer)
}

// Returns those that could write any of these keys.
pub fn Writers.of_keys(self, keys: [Text]) -> Set<Int> {
  @matching(keys.map(key => key.split('/').map(text => part_of(text))))
}

fn Writers.matching(self, keys: [List<Part>]) -> Set<Int> {
  var ends = Set<Size>(), writers = Set<Int>()
  for key in keys {
    var reached: List<Size> = [root]
    for part in key {
      reached = reached.flat_map(node => @nodes[node].children_for(part))
    }

    ends.extend(reached)
  }

  for node in ends { writers.add_all(@nodes[node].writers) }
  writers
}

fn Node.children_for(self, part: Part) -> List<Size> {
  match part {
    :word(_) => [part].filter_map(same => @children.get(same))
    :number(_) => [part, :any_number].filter_map(same => @children.get(same))
    :any_number =>
      @children.filter_map((other, child) => if other is :word(_) { none } else { child })
  }
}
