// These tests run the real main on a simulated machine. They cover `init`, the commands on records,
// and how a person's files are read.
import server/scenarios { CommandResult, run_command }
import ./scenes { damage, output, refusal, with_store }

// Only this file can name `main`, so every other test of whole commands starts here too.
pub fn with_empty_disk(scene: fn()) { scenarios.run(main, autostart: false, scene) }

test "records are set, read and removed" with scenarios {
  with_store(() => {
    expect output("set ease/2 -5") == ""
    expect output("get ease/2") == "-5\n"
    expect output("remove repeat") == ""
    expect output("list") == "bust = 100\nease/2 = -5\n"
    expect output("list ease") == "ease/2 = -5\n"
    expect run_command("db get repeat") == refusal("there's no record repeat")
    expect run_command("db remove repeat") == refusal("there's no record repeat")
    expect run_command("db set ease/02 1").exit_code == 2
    expect run_command("db set ease/2 1.5").exit_code == 2
  })
}

test "a file with a bad line stores nothing" with scenarios {
  with_store(() => {
    scenarios.write_file("bad", "bust = 1\nrepeat 2\n")
    expect run_command("db load bad")
      == refusal("line 2: expected KEY = NUMBER, as in body/3/bust = 960")
    expect output("get bust") == "100\n"
  })
}

test "a comment ends at a carriage return, so the corrections after it are stored" with scenarios {
  with_store(() => {
    scenarios.write_file("mac", "bust = 110  # measured again\rrepeat = 4\r")
    expect output("load mac") == ""
    expect output("list") == "bust = 110\nrepeat = 4\n"
  })
}

test "only init makes a store, and never over other files" with scenarios {
  with_store(() => {
    expect run_command("typo {each("list", "set a 1")}")
      == refusal("that folder isn't a store, so check its name or make one with init")
    expect run_command("db init") == refusal("a new store needs an empty folder")
    expect output("get bust") == "100\n"
  })
}

test "a store's path may end in a slash or a dot" with scenarios {
  path = each("db/", "db/.")
  with_store(() => {
    expect run_command("{path} set bust 1") == CommandResult {} and output("get bust") == "1\n"
  })
}

test "a damaged catalog is never read or replaced" (position: u16, bit: u8?) with scenarios {
  with_store(() => {
    damage("db/catalog", position, bit)
    for command in ["set a 1", "list"] {
      expect run_command("db {command}")
        == refusal("the store's file catalog is damaged, or was written by a later version")
    }
  })
}

const line_breaks: List<Text> = [
  "\n",
  "\r\n",
  "\r",
  "\u{b}",
  "\u{c}",
  "\u{85}",
  "\u{2028}",
  "\u{2029}",
]

test "records and scripts mean the same, whichever of Unicode's breaks end their lines"
    with scenarios {
  (first, second) = (each(line_breaks), each(line_breaks))
  with_store(() => {
    scenarios.write_file("sizes", "# sizes{first}a = 1{second}b = 2  # again{first}c = 3")
    scenarios.write_file("script", "# sums{first}[d] = [a] + [b]  # both{second}[e] = [c]{first}")
    expect output("load sizes") == ""
    expect output("begin sums script") == "began sums: 2 steps\n"
    expect output("commit sums").lines() == [
      "reused  line 2: [d] = [a] + [b] => 3",
      "reused  line 3: [e] = [c] => 3",
      "write   d = 3",
      "write   e = 3",
      "committed sums: 2 reused, 0 rerun, 0 new, 0 dropped, 2 writes",
    ]
  })
}
