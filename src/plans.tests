// Random calculations that are made from the records that they should end up with, so the answer is
// known without running them. Each record comes from the measurement or from an earlier record.
// Who owned it before, and what the branches that are no longer taken would do, is left to chance.
import random
import ./records { Records }

pub data Planned {
  name: Text,
  lines: List<Text> = [],
  former_lines: List<Text> = [],  // These are in the branch that it no longer takes.
}

pub fn Planned.source(self) -> Text {
  "if [now] \{ {@lines.join("  ")} } else \{ {@former_lines.join("  ")} }"
}

pub data Plan {
  calculations: List<Planned>,  // Each one comes after those whose records it now reads.
  stored: Records,
  owners: Map<Text, Text>,
  expected: Records,
}

pub fn Plan.new(seed: u64) -> Plan {
  var rng = random.new(seed), names: List<Text> = ["A", "B", "C", "D", "E"]
  rng.shuffle(edit names)
  measurements = records.parse("now = 1\nm/1 = 5")
  var plan = Plan {
    calculations: names[..2 + rng.below(4)].map(name => Planned { name }),
    stored: measurements,
    owners: Map(),
    expected: measurements,
  }

  var tables: List<Text> = ["m"]
  for writer in 0..plan.calculations.size {
    for _ in 0..1 + rng.below(2) {
      table = "t{tables.size}"
      value = plan.add_read(edit rng, writer, tables[rng.below(tables.size)]) + rng.below(3)
      plan.add_write(edit rng, writer, "{table}/1", value)
      tables.push(table)
    }
  }

  for edit planned in plan.calculations {
    if rng.below(4) == 0 {
      planned.former_lines.push("x = [{tables[rng.below(tables.size)]}/1]")
    }
  }

  plan
}

// Reads the table's one row into `x`, and returns the number that it should get.
fn Plan.add_read(edit self, edit rng: random.Rng, reader: Int, table: Str) -> Int {
  key = "{table}/1"
  value = @expected[key]
  @calculations[reader].lines.push(match rng.below(6) {
    0 => "x = 0  for i in 1 to 1 \{ x = [{table}/\{i}] }"
    1 => "x = [{key}]  x = x / (x == {value})"                  // An old number makes this fail.
    2 => "if not exists [{key}] \{ [{key}] = 0 }  x = [{key}]"  // And a missing one, this.
    else => "x = [{key}]"
  })

  @calculations[reader].lines.push("x = x - {value}")
  value
}

// The record starts out missing, or as the tester's, its writer's or any calculation's.
fn Plan.add_write(edit self, edit rng: random.Rng, writer: Int, key: Str, value: Int) {
  @calculations[writer].lines.push("[{key}] = x + {value}")
  @expected[key] = value

  start = rng.below(5)
  if start > 0 { @stored[key] = value + rng.below(3) }
  if start > 1 {
    edit owner = @calculations[if start == 2 { writer } else { rng.below(@calculations.size) }]
    owner.former_lines.push("[{key}] = {@stored[key]}")
    @owners[key] = owner.name
  }
}
