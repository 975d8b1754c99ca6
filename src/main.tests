// These tests run the real main on a simulated machine.
import server/scenarios { CommandResult, check_all_or_nothing, check_concurrent, run_command }

// Runs a command on the store `db`, which has to succeed, and returns what it printed.
fn output(command: Str) -> Text {
  outcome = run_command("db {command}")
  expect outcome == CommandResult { stdout: outcome.stdout }
  outcome.stdout
}

fn refusal(message: Str) -> CommandResult {
  CommandResult { exit_code: 1, stderr: "restitch: {message}\n" }
}

fn with_store(scene: fn()) {
  scenarios.run(main, autostart: false, () => {
    scenarios.write_file("measurements", "bust = 100\nrepeat = 8\n")
    scenarios.write_file("corrections", "bust = 120\nrepeat = 6\n")
    expect output("init") == ""
    expect output("load measurements") == ""
    scene()
  })
}

test "records are set, read and removed" with scenarios {
  with_store(() => {
    expect output("set ease/2 -5") == ""
    expect output("get ease/2") == "-5\n"
    expect output("remove repeat") == ""
    expect output("list") == "bust = 100\nease/2 = -5\n"
    expect output("list ease") == "ease/2 = -5\n"
    expect run_command("db get repeat") == refusal("there's no record repeat")
    expect run_command("db remove repeat") == refusal("there's no record repeat")
    expect run_command("db set ease/02 1").exit_code == 2
    expect run_command("db set ease/2 1.5").exit_code == 2
  })
}

test "a file with a bad line stores nothing" with scenarios {
  with_store(() => {
    scenarios.write_file("bad", "bust = 1\nrepeat 2\n")
    expect run_command("db load bad")
      == refusal("line 2: expected KEY = NUMBER, as in body/3/bust = 960")
    expect output("get bust") == "100\n"
  })
}

test "only init makes a store, and never over other files" with scenarios {
  with_store(() => {
    expect run_command("typo {each("list", "set a 1")}")
      == refusal("that folder isn't a store, so check its name or make one with init")
    expect run_command("db init") == refusal("a new store needs an empty folder")
    expect output("get bust") == "100\n"
  })
}

// Flips a bit of the file, or cuts it short.
fn damage(path: Str, position: Int, bit: u8?) {
  var contents = scenarios.read_file_bytes(path) else panic("the file was saved")
  at = position % contents.size
  if bit is some(n) { contents[at] ^= u8(1) << (n % 8) } else { contents.truncate(at) }
  scenarios.write_file(path, contents)
}

test "a damaged catalog is never read or replaced" (position: u16, bit: u8?) with scenarios {
  with_store(() => {
    damage("db/catalog", position, bit)
    for command in ["set a 1", "list"] {
      expect run_command("db {command}")
        == refusal("the store's file catalog is damaged, or was written by a later version")
    }
  })
}

table Concurrent | arguments: Str {
  set            | "db set bust 110"
  load           | "db load corrections"
  remove         | "db remove repeat"
  list           | "db list"
}

test "two commands at once act as if one ran after the other" with scenarios {
  (first, second) = (each(Concurrent.all), each(Concurrent.all))
  with_store(() => check_concurrent(first.arguments, second.arguments, reads: ["db list"]))
}

test "whatever fails, a file of corrections is stored whole or not at all" with scenarios {
  with_store(() => check_all_or_nothing("db load corrections", reads: ["db list"]))
}
