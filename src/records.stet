// Records, which are whole numbers under keys such as body/3/bust, and how people write them.

pub type Records = Map<Text, Int>

pub const part_bytes = ascii_set_where(c => c is 'a'..='z' | 'A'..='Z' | '0'..='9' | '_' | '-')

// A number has only one spelling in a key. Otherwise a correction to body/03/bust would be stored,
// and a script that reads size 3 would never see it.
pub fn is_key_part(part: Str) -> Bool {
  if part.is_empty() or part.skip(0, part_bytes) < part.size { return false }
  number = part.to_int() else return true
  "{number}" == part
}

pub fn is_key(text: Str) -> Bool { text.split('/').all(part => is_key_part(part)) }

pub data BadLine { line: Int }

pub BadLine is Shown {
  fn text(self) -> LogLine {
    "line {@line}: expected KEY = NUMBER, as in body/3/bust = 960"
  }
}

// Reads lines of `KEY = NUMBER`. If a key is given twice, the later line wins.
pub fn parse(text: Str) -> Records {
  var records = Records()
  for index, line in text.trim_prefix("\u{feff}").lines() {
    (entry, _comment) = line.cut('#')
    if entry.is_blank() { continue }
    (key, value) = parse_entry(entry) else fail BadLine { line: index + 1 }
    records[key] = value
  }

  records
}

fn parse_entry(entry: Str) -> (Str, Int)? {
  (key, value) = entry.cut('=')
  if not is_key(key.trim()) { return none }
  (key.trim(), try (try value).trim().to_int())
}

// Lists the records at or below a key, in the form that `parse` reads, with size 2 before size 10.
pub fn listing(records: Records, below: Str? = none) -> Text {
  var keys = records.keys()
  if below is some(top) { keys.retain(key => key == top or key.starts_with("{top}/")) }
  in_order(keys).map(key => "{key} = {records[key]}\n").join("")
}

pub fn in_order(take keys: List<Text>) -> List<Text> {
  keys.sort_by(key => sort_order(key))
  keys
}

// Numbers come first, by their values, and then words.
fn sort_order(key: Str) -> List<(Bool, Int, Text)> {
  key.split('/').map(part => match part.to_int() {
    some(number) => (false, number, "")
    none => (true, 0, "{part}")
  })
}
