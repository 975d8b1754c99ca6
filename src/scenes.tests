// What the tests of whole commands share: ways to run them, and stores to start from. Each store is
// the folder `db` on a simulated machine.
import server/scenarios { CommandResult, run_command }
import ./main { with_empty_disk }

// Runs a command on the store `db`, which has to succeed, and returns what it printed.
pub fn output(command: Str) -> Text {
  outcome = run_command("db {command}")
  expect outcome == CommandResult { stdout: outcome.stdout }
  outcome.stdout
}

pub fn refusal(message: Str) -> CommandResult {
  CommandResult { exit_code: 1, stderr: "restitch: {message}\n" }
}

pub fn owned(key: Str, owner: Str) -> CommandResult {
  refusal("the record {key} is owned by the kept calculation {owner}")
}

pub fn begin_script(name: Str, source: Str) {
  scenarios.write_file("script", source)
  _ = output("begin {name} script")
}

// Returns what the keep printed.
pub fn keep_script(name: Str, source: Str) -> Text {
  begin_script(name, source)
  output("keep {name}")
}

// Returns every file of `db`, by its path inside that folder.
pub fn store_files() -> Map<Text, List<u8>> {
  var files = Map<Text, List<u8>>()
  for path, contents in scenarios.main_host().edit_disk(disk => copy disk.files) {
    if path.strip_prefix("db/") is some(inside) { files[inside] = contents }
  }

  expect files.has("catalog")
  files
}

// Flips a bit of the file, or cuts it short.
pub fn damage(path: Str, position: Int, bit: u8?) {
  var contents = scenarios.read_file_bytes(path) else panic("the file was saved")
  at = position % contents.size
  if bit is some(n) { contents[at] ^= u8(1) << (n % 8) } else { contents.truncate(at) }
  scenarios.write_file(path, contents)
}

pub fn with_empty_store(scene: fn()) {
  with_empty_disk(() => {
    expect output("init") == ""
    scene()
  })
}

pub const sweater = `
  count = round_up([bust], [repeat])
  [table/count] = count
  if count > 110 { [table/darts] = 2 } else { [table/plain] = 1 }
  `

pub fn with_store(scene: fn()) {
  with_empty_store(() => {
    scenarios.write_file("measurements", "bust = 100\nrepeat = 8\n")
    scenarios.write_file("corrections", "bust = 120\nrepeat = 6\n")
    scenarios.write_file("sweater", sweater)
    scenarios.write_file("tally", "[bust] = [bust] + 1")
    expect output("load measurements") == ""
    scene()
  })
}

pub fn with_open_sweater(scene: fn()) {
  with_store(() => {
    expect output("begin sweater sweater") == "began sweater: 4 steps\n"
    scene()
  })
}

pub const vest = `
  for size in 1 to 2 {
    if not exists [skip/{size}] {
      [table/{size}/cast_on] = round_nearest(170 + size * 20, 8)
    }
  }
  [table/rows] = exists [table/1/cast_on] + exists [table/2/cast_on]
  `

pub const vest_table = "table/1/cast_on = 192\ntable/2/cast_on = 208\ntable/rows = 2\n"

// The calculation's file is transactions/2.
pub fn with_kept_vest(scene: fn()) {
  with_store(() => {
    _ = keep_script("vest", vest)
    scene()
  })
}

// The vest is kept and stale, and another script for it is open, in transactions/3.
pub fn with_stale_vest(scene: fn()) {
  with_kept_vest(() => {
    begin_script("vest", "[table/rows] = 0  [table/plain] = [bust]")
    expect output("set skip/2 1") == ""
    scene()
  })
}

const body = `
  for size in 1 to 2 {
    if not exists [skip/{size}] {
      [body/{size}/cast_on] = 160 + size * 16
    }
  }
  `

// Both are stale. The cuff's file is transactions/2, and the body's is transactions/4.
pub fn with_body_and_cuff(scene: fn()) {
  with_store(() => {
    _ = keep_script("cuff", "[cuff/cast_on] = 40 + 8 * exists [loose]")
    _ = keep_script("body", body)
    scenarios.write_file("corrections", "skip/2 = 1\nloose = 1\n")
    expect output("load corrections") == ""
    scene()
  })
}

// The band reads the cuff, so it has to be repaired after it.
pub fn with_three_stale(scene: fn()) {
  with_body_and_cuff(() => {
    _ = keep_script("band", "[band] = [cuff/cast_on] + [bust]")
    scene()
  })
}

// These commands print a store's state, for the checks on crashes and on races to compare.
pub const whole_state: List<Text> = ["db list", "db status"]

// The last of these shows the kept script and steps, and what it owns.
pub const kept_state: List<Text> = whole_state + ["db check", "db check vest"]

pub const three_state: List<Text> =
  whole_state + ["db check band", "db check body", "db check cuff"]
