// Random calculations that are made from the records that they should end up with, so the answer is
// known without running them. Each record comes from the measurement or from an earlier record.
// Who owned it before, and what the branches that are no longer taken would do, is left to chance.
import random
import ./records { Records }

pub data Planned {
  name: Text,
  lines: List<Text> = [],
  former_lines: List<Text> = [],  // These are in the branch that it no longer takes.
}

pub fn Planned.source(self) -> Text {
  "if [now] \{ {@lines.join("  ")} } else \{ {@former_lines.join("  ")} }"
}

pub data Plan {
  calculations: List<Planned>,  // Each one comes after those whose records it now reads.
  stored: Records,
  owners: Map<Text, Text>,
  expected: Records,
}

pub fn Plan.new(seed: u64) -> Plan {
  var rng = random.new(seed), names: List<Text> = ["A", "B", "C", "D", "E"]
  rng.shuffle(edit names)
  measurements = records.parse("now = 1\nm/1 = 5")
  var plan = Plan {
    calculations: names[..2 + rng.below(4)].map(name => Planned { name }),
    stored: measurements,
    owners: Map(),
    expected: measurements,
  }

  var tables: List<Text> = ["m"]
  for writer in 0..plan.calculations.size {
    for _ in 0..1 + rng.below(2) {
      table = "t{tables.size}"
      value = plan.add_read(edit rng, writer, tables[rng.below(tables.size)]) + rng.below(3)
      if rng.below(4) == 0 {
        // An old number makes it write a record that comes later.
        later = "t{tables.size + 1 + rng.below(3)}/1"
        plan.calculations[writer].lines.push("if x \{ [{later}] = 0 }")
      }

      plan.add_write(edit rng, writer, "{table}/1", value)
      tables.push(table)
    }
  }

  for edit planned in plan.calculations {
    if rng.below(4) == 0 {
      planned.former_lines.push("x = [{tables[rng.below(tables.size)]}/1]")
    }
  }

  plan
}

// Reads the table's one row, and returns the number that it should get. `x` is how far off it was.
fn Plan.add_read(edit self, edit rng: random.Rng, reader: Int, table: Str) -> Int {
  key = "{table}/1"
  value = @expected[key]
  @calculations[reader].lines.push(match rng.below(6) {
    0 => "x = 0  for i in 1 to 1 \{ x = [{table}/\{i}] }"
    1 => "x = [{key}]  x = x / (x == {value})"                  // An old number makes this fail.
    2 => "if not exists [{key}] \{ [{key}] = 0 }  x = [{key}]"  // And a missing one, this.
    else => "x = [{key}]"
  })

  @calculations[reader].lines.push("x = x - {value}")
  value
}

// The record starts out missing, or as the tester's, its writer's or any calculation's.
fn Plan.add_write(edit self, edit rng: random.Rng, writer: Int, key: Str, value: Int) {
  @calculations[writer].lines.push("[{key}] = x + {value}")
  @expected[key] = value

  start = rng.below(5)
  if start > 0 { @stored[key] = value + rng.below(3) }
  if start > 1 {
    edit owner = @calculations[if start == 2 { writer } else { rng.below(@calculations.size) }]
    owner.former_lines.push("[{key}] = {@stored[key]}")
    @owners[key] = owner.name
  }
}

// Gives one calculation a step that can't be worked out, and returns its name.
pub fn Plan.break_one(edit self, seed: u64) -> Text {
  var rng = random.new(seed)
  edit broken = @calculations[rng.below(@calculations.size)]
  step = if rng.below(2) == 0 { "y = [m/2]" } else { "y = 1 / 0" }
  broken.lines.insert(rng.below(broken.lines.size + 1), step)
  broken.name
}

// Adds a circle of calculations that never settle, and returns their names in order. Some of the
// others come to read it, and it has branches that would read them.
pub fn Plan.add_restless_circle(edit self, seed: u64) -> List<Text> {
  var rng = random.new(seed), circle: List<Text> = ["AA", "BB", "CC", "DD"]
  rng.shuffle(edit circle)
  circle.truncate(2 + rng.below(3))
  for edit reader in @calculations {
    key = "{reader.name}/1"
    member = circle[rng.below(circle.size)]
    match rng.below(4) {
      0 => reader.lines.push("[{key}] = [{member}]")
      1 => reader.lines.push("[{key}] = 1 / ([{member}] < 0)")
      2 => reader.lines.push("[{key}] = [{member}]  if 0 \{ [spare] = 1 }")
      else => {}
    }
  }

  for at, name in circle {
    @stored[name] = 0
    @owners[name] = name
    next = circle[(at + 1) % circle.size]
    @calculations.push(Planned {
      name,
      lines: ["[{name}] = [{next}] + exists [spare] + {Int(at == 0)}"],
      former_lines: ["x = [{@calculations[rng.below(@calculations.size)].name}/1]"],
    })
  }

  circle.sorted()
}

// Whether a chain of others leads back to this one, going by the keys that their scripts name.
pub fn Plan.shares_a_group(self, name: Str) -> Bool {
  var fed = Set<Text>()
  for _ in 0..@calculations.size {
    for writer in @calculations {
      if writer.name != name and not fed.has(writer.name) { continue }
      for reader in @calculations {
        if reader.name != writer.name and @could_feed(writer, reader) { fed.add(reader.name) }
      }
    }
  }

  fed.has(name)
}

fn Plan.could_feed(self, writer: Planned, reader: Planned) -> Bool {
  @expected.any((key, _) => {
    writer.source().contains("[{key}] =") and reader.source().contains("x = [{key.cut('/').0}/")
  })
}
