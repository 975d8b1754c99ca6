// These tests run the real main on a simulated machine.
import server/scenarios { CommandResult, run_command }
import ./scenes {
  begin_script, damage, keep_script, output, owned, refusal, store_files, sweater, vest, vest_table,
  with_body_and_cuff, with_empty_store, with_kept_vest, with_open_sweater, with_store,
}

// Only this file can name `main`, so every other test of whole commands starts here too.
pub fn with_empty_disk(scene: fn()) { scenarios.run(main, autostart: false, scene) }

test "records are set, read and removed" with scenarios {
  with_store(() => {
    expect output("set ease/2 -5") == ""
    expect output("get ease/2") == "-5\n"
    expect output("remove repeat") == ""
    expect output("list") == "bust = 100\nease/2 = -5\n"
    expect output("list ease") == "ease/2 = -5\n"
    expect run_command("db get repeat") == refusal("there's no record repeat")
    expect run_command("db remove repeat") == refusal("there's no record repeat")
    expect run_command("db set ease/02 1").exit_code == 2
    expect run_command("db set ease/2 1.5").exit_code == 2
  })
}

test "a file with a bad line stores nothing" with scenarios {
  with_store(() => {
    scenarios.write_file("bad", "bust = 1\nrepeat 2\n")
    expect run_command("db load bad")
      == refusal("line 2: expected KEY = NUMBER, as in body/3/bust = 960")
    expect output("get bust") == "100\n"
  })
}

test "a comment ends at a carriage return, so the corrections after it are stored" with scenarios {
  with_store(() => {
    scenarios.write_file("mac", "bust = 110  # measured again\rrepeat = 4\r")
    expect output("load mac") == ""
    expect output("list") == "bust = 110\nrepeat = 4\n"
  })
}

test "only init makes a store, and never over other files" with scenarios {
  with_store(() => {
    expect run_command("typo {each("list", "set a 1")}")
      == refusal("that folder isn't a store, so check its name or make one with init")
    expect run_command("db init") == refusal("a new store needs an empty folder")
    expect output("get bust") == "100\n"
  })
}

test "a store's path may end in a slash or a dot" with scenarios {
  path = each("db/", "db/.")
  with_store(() => {
    expect run_command("{path} set bust 1") == CommandResult {} and output("get bust") == "1\n"
  })
}

test "a damaged catalog is never read or replaced" (position: u16, bit: u8?) with scenarios {
  with_store(() => {
    damage("db/catalog", position, bit)
    for command in ["set a 1", "list"] {
      expect run_command("db {command}")
        == refusal("the store's file catalog is damaged, or was written by a later version")
    }
  })
}

test "a commit repairs the table for a correction that came after it began" with scenarios {
  with_open_sweater(() => {
    expect output("list table") == "" and output("status") == "sweater\n"
    expect output("set bust 115") == ""
    expect output("commit sweater").lines() == [
      "rerun   line 1: count = round_up([bust], [repeat]) => 120 (was 104); [bust] is 115 (was 100)",
      "rerun   line 2: [table/count] = count => 120 (was 104); count is 120 (was 104)",
      "rerun   line 3: if count > 110 => 1 (was 0); count is 120 (was 104)",
      "new     line 3: [table/darts] = 2 => 2",
      "dropped line 3: [table/plain] = 1 (was 1)",
      "write   table/count = 120",
      "write   table/darts = 2",
      "committed sweater: 0 reused, 3 rerun, 1 new, 1 dropped, 2 writes",
    ]
    expect output("list table") == "table/count = 120\ntable/darts = 2\n"
    expect output("status") == "" and scenarios.read_file_bytes("db/transactions/1") is none
    expect run_command("db commit sweater") == refusal("no transaction called sweater is open")
  })
}

const line_breaks: List<Text> = [
  "\n",
  "\r\n",
  "\r",
  "\u{b}",
  "\u{c}",
  "\u{85}",
  "\u{2028}",
  "\u{2029}",
]

test "records and scripts mean the same, whichever of Unicode's breaks end their lines"
    with scenarios {
  (first, second) = (each(line_breaks), each(line_breaks))
  with_store(() => {
    scenarios.write_file("sizes", "# sizes{first}a = 1{second}b = 2  # again{first}c = 3")
    scenarios.write_file("script", "# sums{first}[d] = [a] + [b]  # both{second}[e] = [c]{first}")
    expect output("load sizes") == ""
    expect output("begin sums script") == "began sums: 2 steps\n"
    expect output("commit sums").lines() == [
      "reused  line 2: [d] = [a] + [b] => 3",
      "reused  line 3: [e] = [c] => 3",
      "write   d = 3",
      "write   e = 3",
      "committed sums: 2 reused, 0 rerun, 0 new, 0 dropped, 2 writes",
    ]
  })
}

test "a preview lists what the commit will, and changes nothing" with scenarios {
  with_open_sweater(() => {
    _ = output("load corrections")
    previewed = output("preview sweater")
    expect output("list table") == ""
    expect previewed.replace("would commit", "committed") == output("commit sweater")
    expect run_command("db preview sweater") == refusal("no transaction called sweater is open")
  })
}

test "steps shows the run as it was when the transaction began" with scenarios {
  with_open_sweater(() => {
    _ = output("load corrections")
    expect output("steps sweater").lines().last() == "#4 line 3: [table/plain] = 1 => 1; under #3"
  })
}

const hat = `
  yarn = [yarn]
  stitches = round_up([gauge/{yarn}] * 5, 8)
  if stitches > 104 {
    [hat/dart] = 4
  } else {
    [hat/plain] = stitches
  }
  [hat/rows] = 30
  `

test "a change of yarn moves a lookup and a branch in the commit, but not in steps" with scenarios {
  with_empty_store(() => {
    scenarios.write_file("hat.script", hat)
    scenarios.write_file("yarns.txt", "yarn = 1\ngauge/1 = 22\ngauge/2 = 20\n")
    expect output("load yarns.txt") == ""
    expect output("begin hat hat.script") == "began hat: 5 steps\n"
    expect output("set yarn 2") == ""
    expect output("steps hat").lines() == [
      "#1 line 1: yarn = [yarn] => 1; [yarn] is 1 from the store",
      `#2 line 2: stitches = round_up([gauge/{yarn}] * 5, 8) => 112; yarn is 1 from #1; [gauge/1] is 22 from the store`,
      "#3 line 3: if stitches > 104 => 1; stitches is 112 from #2",
      "#4 line 4: [hat/dart] = 4 => 4; under #3",
      "#5 line 8: [hat/rows] = 30 => 30",
    ]
    expect output("commit hat").lines() == [
      "rerun   line 1: yarn = [yarn] => 2 (was 1); [yarn] is 2 (was 1)",
      `rerun   line 2: stitches = round_up([gauge/{yarn}] * 5, 8) => 104 (was 112); yarn is 2 (was 1); [gauge/2] is 20 ([gauge/1] was 22)`,
      "rerun   line 3: if stitches > 104 => 0 (was 1); stitches is 104 (was 112)",
      "new     line 6: [hat/plain] = stitches => 104",
      "reused  line 8: [hat/rows] = 30 => 30",
      "dropped line 4: [hat/dart] = 4 (was 4)",
      "write   hat/plain = 104",
      "write   hat/rows = 30",
      "committed hat: 1 reused, 3 rerun, 1 new, 1 dropped, 2 writes",
    ]
    expect run_command("db commit hat") == refusal("no transaction called hat is open")
    expect output("list hat") == "hat/plain = 104\nhat/rows = 30\n"
  })
}

test "a record that's changed and changed back reruns nothing" with scenarios {
  with_open_sweater(() => {
    expect output("load corrections") == "" and output("load measurements") == ""
    scenarios.write_file("sweater", "a later edit of the script doesn't matter either")
    expect output("commit sweater").ends_with(": 4 reused, 0 rerun, 0 new, 0 dropped, 2 writes\n")
  })
}

test "a commit that can't be worked out stores nothing, and can be tried again" with scenarios {
  with_open_sweater(() => {
    expect output("set repeat 0") == ""
    expect run_command("db commit sweater") == refusal(
      "line 1: count = round_up([bust], [repeat]): a pattern repeat has to be at least 1"
    )
    expect output("list table") == "" and output("set repeat 4") == ""
    _ = output("commit sweater")
    expect output("get table/count") == "100\n"
  })
}

test "a transaction that's aborted, or can't begin, leaves nothing" with scenarios {
  with_open_sweater(() => {
    expect run_command("db begin sweater tally")
      == refusal("a transaction called sweater is already open")
    expect output("abort sweater") == "" and output("remove bust") == ""
    expect run_command("db abort sweater") == refusal("no transaction called sweater is open")
    expect run_command("db begin a tally")
      == refusal("line 1: [bust] = [bust] + 1: [bust] is missing")
    scenarios.write_file("typo", "count = bust")
    expect run_command("db begin a typo")
      == refusal("line 1, column 9: bust may have no value here")
    expect output("status") == "" and output("list") == "repeat = 8\n"
  })
}

test "a script that's nested too deeply is refused" with scenarios {
  with_store(() => {
    scenarios.write_file("deep", each(`if 1 {`, `if 1 {} else `).repeat(1001))
    expect run_command("db begin a deep") == refusal("the script is nested too deeply")
  })
}

test "a damaged transaction can only be aborted" (position: u16, bit: u8?) with scenarios {
  with_open_sweater(() => {
    damage("db/transactions/1", position, bit)
    expect run_command("db commit sweater")
      == refusal("the store's file transactions/1 is damaged, or was written by a later version")
    expect output("abort sweater") == "" and output("list table") == ""
  })
}

test "a keep stores and ends a transaction as a commit does" with scenarios {
  with_store(() => {
    scenarios.write_file("vest", vest)
    expect output("begin vest vest") == "began vest: 7 steps\n"
    expect output("keep vest").lines() == [
      "reused  line 1: for size in 1 => 1",
      "reused  line 1: for size to 2 => 2",
      `reused  line 2, size 1: if not exists [skip/{size}] => 1`,
      `reused  line 3, size 1: [table/{size}/cast_on] = round_nearest(170 + size * 20, 8) => 192`,
      `reused  line 2, size 2: if not exists [skip/{size}] => 1`,
      `reused  line 3, size 2: [table/{size}/cast_on] = round_nearest(170 + size * 20, 8) => 208`,
      "reused  line 6: [table/rows] = exists [table/1/cast_on] + exists [table/2/cast_on] => 2",
      "write   table/1/cast_on = 192",
      "write   table/2/cast_on = 208",
      "write   table/rows = 2",
      "kept vest: 7 reused, 0 rerun, 0 new, 0 dropped, 3 writes, 0 removed",
    ]
    expect output("list table") == vest_table and output("status") == ""
    for command in ["keep", "commit", "preview", "steps", "abort"] {
      expect run_command("db {command} vest") == refusal("no transaction called vest is open")
    }
  })
}

test "a keep that replaces neither reads the old rows nor leaves them" with scenarios {
  with_store(() => {
    _ = keep_script("rows", "[row/top] = 1  [row/10] = 2  [row/2] = 3  [row/1] = 4")
    expect output("set row/3 5") == ""
    expect keep_script("rows", "[row/1] = exists [row/2] + [row/3]").lines() == [
      "rerun   line 1: [row/1] = exists [row/2] + [row/3] => 5 (was 6); [row/2] is missing (was 3)",
      "write   row/1 = 5",
      "remove  row/2 (was 3)",
      "remove  row/10 (was 2)",
      "remove  row/top (was 1)",
      "kept rows: 0 reused, 1 rerun, 0 new, 0 dropped, 1 write, 3 removed",
    ]
    expect output("list row") == "row/1 = 5\nrow/3 = 5\n"
  })
}

test "a keep that fails leaves the transaction open, and the calculation as it was" with scenarios {
  with_kept_vest(() => {
    begin_script("vest", "[old] = [table/rows]")
    expect run_command("db keep vest")
      == refusal("line 1: [old] = [table/rows]: [table/rows] is missing")
    expect output("status") == "vest\n" and output("list table") == vest_table
    expect output("abort vest") == ""
    expect keep_script("vest", "").ends_with(" 0 writes, 3 removed\n")
  })
}

test "nothing else writes or removes an owned record, even with the same number" with scenarios {
  with_kept_vest(() => {
    before = output("list")
    scenarios.write_file("rows", "bust = 1\ntable/rows = 2")
    begin_script("hat", "[bust] = 1  [table/rows] = 2")
    begin_script("vest", "[table/rows] = 2")
    for command in [
      "set table/rows 2", "load rows", "remove table/rows", "commit hat", "preview hat", "keep hat",
      "commit vest",
    ] {
      expect run_command("db {command}") == owned("table/rows", "vest")
    }

    expect output("list") == before and output("status") == "hat\nvest\n"
  })
}

test "anyone may read an owned record, and a keep takes over one that nobody owns" with scenarios {
  with_kept_vest(() => {
    expect output("get table/rows") == "2\n"
    _ = keep_script("hat", "[bust] = [table/rows] * 10")
    expect output("get bust") == "20\n" and run_command("db set bust 1") == owned("bust", "hat")

    // A plain commit under a kept name sees its records, and leaves it kept.
    begin_script("vest", "[total] = [table/rows] + [bust]")
    expect output("commit vest").contains("write   total = 22")
    expect run_command("db remove table/rows") == owned("table/rows", "vest")
    expect output("set total 0") == ""
  })
}

test "a preview shows a keep just if the name is kept" with scenarios {
  with_kept_vest(() => {
    begin_script("hat", "[count] = [table/rows]")
    expect output("preview hat")
      .ends_with("would commit hat: 1 reused, 0 rerun, 0 new, 0 dropped, 1 write\n")
    begin_script("vest", "[table/rows] = exists [table/1/cast_on]")
    previewed = output("preview vest")
    expect previewed.ends_with(
      "would keep vest: 0 reused, 1 rerun, 0 new, 0 dropped, 1 write, 2 removed\n"
    )
    expect output("list table") == vest_table
    expect previewed.replace("would keep", "kept") == output("keep vest")
    expect output("set table/1/cast_on 1") == ""
  })
}

test "forgetting leaves ordinary records, and any transaction or other calculation" with scenarios {
  is_damaged = each(false, true)
  with_kept_vest(() => {
    _ = keep_script("hat", "[hat] = 1")
    begin_script("vest", "")
    if is_damaged { damage("db/transactions/2", 20, 0) }
    expect output("forget vest") == "" and output("list table") == vest_table
    expect output("set table/rows 5") == "" and output("status") == "vest\n"
    expect run_command("db set hat 2") == owned("hat", "hat")
    expect scenarios.read_file_bytes("db/transactions/2") is none
    expect run_command("db forget vest") == refusal("no calculation called vest is kept")
  })
}

fn feeds_on_itself(step: Str, key: Str) -> CommandResult {
  refusal("{step}: a kept calculation can't read [{key}] before it writes it")
}

test "a calculation that feeds on itself can be committed, but not kept" with scenarios {
  (source, step, key) = each(
    ("[bust] = [bust] + 1", "line 1: [bust] = [bust] + 1", "bust"),
    ("was = [bust]  [bust] = was", "line 1: was = [bust]", "bust"),
    ("if not exists [a] \{ [a] = 1 }", "line 1: if not exists [a]", "a"),
    ("unused = 0 and [a]  [a] = 1", "line 1: unused = 0 and [a]", "a"),
    (
      `for i in 1 to 2 { next = i + 1  [a/{i}] = exists [a/{next}] }`,
      `line 1, i 1: [a/{i}] = exists [a/{next}]`,
      "a/2",
    ),
  )
  with_store(() => {
    begin_script("tally", source)
    expect run_command("db keep tally") == feeds_on_itself(step, key)
    expect output("list") == "bust = 100\nrepeat = 8\n"
    expect output("commit tally").contains("write   {key} = ")
  })
}

test "a calculation may read what it has written, or what it never writes" with scenarios {
  with_store(() => {
    _ = keep_script("sums", `[a] = 1  [a] = [a] + 1  if [bust] < 0 { [bust] = 0 }`)
    expect output("list") == "a = 2\nbust = 100\nrepeat = 8\n"
    begin_script("sums", "[a] = exists [a]")
    expect run_command("db {each("preview", "keep")} sums")
      == feeds_on_itself("line 1: [a] = exists [a]", "a")
  })
}

test "a refresh follows a correction, and removes the rows of a size that's gone" with scenarios {
  with_kept_vest(() => {
    expect output("set skip/2 1") == "" and output("check") == "vest stale\n"
    expect output("refresh vest").lines() == [
      "reused  line 1: for size in 1 => 1",
      "reused  line 1: for size to 2 => 2",
      `reused  line 2, size 1: if not exists [skip/{size}] => 1`,
      `reused  line 3, size 1: [table/{size}/cast_on] = round_nearest(170 + size * 20, 8) => 192`,
      `rerun   line 2, size 2: if not exists [skip/{size}] => 0 (was 1); [skip/2] is 1 (was missing)`,
      "rerun   line 6: [table/rows] = exists [table/1/cast_on] + exists [table/2/cast_on] => 1 (was 2); [table/2/cast_on] is missing (was 208)",
      `dropped line 3, size 2: [table/{size}/cast_on] = round_nearest(170 + size * 20, 8) (was 208)`,
      "write   table/1/cast_on = 192",
      "write   table/rows = 1",
      "remove  table/2/cast_on (was 208)",
      "refreshed vest: 4 reused, 2 rerun, 0 new, 1 dropped, 2 writes, 1 removed",
    ]
    expect run_command("db set table/1/cast_on 200") == owned("table/1/cast_on", "vest")
    expect output("list table") == "table/1/cast_on = 192\ntable/rows = 1\n"
    expect output("refresh vest")
      .ends_with(": 6 reused, 0 rerun, 0 new, 0 dropped, 2 writes, 0 removed\n")
  })
}

test "a refresh that fails changes nothing, so the next is compared with the keep" with scenarios {
  with_store(() => {
    _ = keep_script("sweater", sweater)
    _ = keep_script("hat", "[table/darts] = 0")
    before = output("list table")
    expect output("set bust 120") == ""
    expect run_command("db refresh sweater") == owned("table/darts", "hat")
    expect output("remove bust") == ""
    expect run_command("db refresh sweater")
      == refusal("line 1: count = round_up([bust], [repeat]): [bust] is missing")
    expect output("list table") == before and output("set bust 100") == ""
    expect output("refresh sweater")
      .ends_with(": 4 reused, 0 rerun, 0 new, 0 dropped, 2 writes, 0 removed\n")
  })
}

test "a refresh fails once a correction makes the calculation feed on itself" with scenarios {
  with_store(() => {
    _ = keep_script("cap", `if [bust] > 110 { [bust] = 110 }`)
    expect output("set bust 120") == ""
    expect run_command("db refresh cap") == feeds_on_itself("line 1: if [bust] > 110", "bust")
  })
}

test "a refresh runs the kept script, and not a transaction of the same name" with scenarios {
  with_kept_vest(() => {
    begin_script("vest", "[table/rows] = 0")
    _ = output("refresh vest")
    expect output("list table") == vest_table and output("status") == "vest\n"
    _ = output("keep vest")
    _ = output("refresh vest")
    expect output("list table") == "table/rows = 0\n"
    begin_script("hat", "")
    expect run_command("db refresh hat") == refusal("no calculation called hat is kept")
  })
}

test "check says how each calculation stands, in the order of status" with scenarios {
  with_store(() => {
    expect output("check") == ""
    _ = keep_script("9", "[count] = round_up([bust], [repeat])")
    _ = keep_script("Z", `if [bust] < 110 { [plain] = 1 }`)
    _ = keep_script("10", "[half] = [count] / 2")
    for (correction, report) in [
      ("bust 101", "10 current\n9 current\nZ current\n"),  // This is rounded away.
      ("bust 120", "10 current\n9 stale\nZ stale\n"),
      ("repeat 0", "10 current\n9 fails\nZ stale\n"),
      ("repeat 8", "10 current\n9 stale\nZ stale\n"),
    ] {
      expect output("set {correction}") == "" and output("check") == report
    }

    _ = output("refresh 9")
    expect output("check") == "10 stale\n9 current\nZ stale\n"
  })
}

test "a refresh that would only take a record over leaves a calculation current" with scenarios {
  with_store(() => {
    _ = keep_script("darts", `if [bust] > 110 { [darts] = 2 }`)
    expect output("set bust 120") == "" and output("check") == "darts stale\n"
    expect output("set darts 2") == "" and output("check") == "darts current\n"
    _ = keep_script("hat", "[darts] = 2")
    expect output("check") == "darts fails\nhat current\n"
  })
}

test "checking one calculation lists what its refresh will, and stores nothing" with scenarios {
  with_kept_vest(() => {
    expect output("set skip/2 1") == ""
    checked = output("check vest")
    expect checked.lines().last()
      == "would refresh vest: 4 reused, 2 rerun, 0 new, 1 dropped, 2 writes, 1 removed"
    expect output("list table") == vest_table
    expect checked.replace("would refresh", "refreshed") == output("refresh vest")
    expect run_command("db check hat") == refusal("no calculation called hat is kept")
  })
}

test "a damaged calculation fails, and still owns its records until it's replaced" (
  position: u16,
  bit: u8?,
) with scenarios {
  with_kept_vest(() => {
    _ = keep_script("wrap", "[wrap] = [table/rows]")
    damage("db/transactions/2", position, bit)
    expect output("check") == "vest fails\nwrap current\n"
    for command in ["check", "refresh"] {
      expect run_command("db {command} vest")
        == refusal("the store's file transactions/2 is damaged, or was written by a later version")
    }

    expect run_command("db set table/rows 2") == owned("table/rows", "vest")
    expect keep_script("vest", "[table/rows] = 2").ends_with(" 1 write, 2 removed\n")
    expect output("check") == "vest current\nwrap current\n"
  })
}

test "a calculation whose file is gone fails, and the tester never needs it" with scenarios {
  with_kept_vest(() => {
    scenarios.main_host().edit_disk(disk => _ = disk.files.swap_remove("db/transactions/2"))
    expect output("check") == "vest fails\n" and run_command("db refresh vest").exit_code == 1
    expect output("set bust 1") == "" and output("get table/rows") == "2\n"
    expect output("forget vest") == "" and output("check") == ""
  })
}

test "a refresh with no name refreshes them all, and counts as the last of each" with scenarios {
  with_body_and_cuff(() => {
    expect output("refresh").lines() == [
      "refreshed body: 4 reused, 1 rerun, 0 new, 1 dropped, 1 write, 1 removed",
      "refreshed cuff: 0 reused, 1 rerun, 0 new, 0 dropped, 1 write, 0 removed",
    ]
    expect output("list")
      == "body/1/cast_on = 176\nbust = 100\ncuff/cast_on = 48\nloose = 1\nrepeat = 8\nskip/2 = 1\n"
    expect output("refresh").lines() == [
      "refreshed body: 5 reused, 0 rerun, 0 new, 0 dropped, 1 write, 0 removed",
      "refreshed cuff: 1 reused, 0 rerun, 0 new, 0 dropped, 1 write, 0 removed",
    ]
    expect run_command("db set cuff/cast_on 1") == owned("cuff/cast_on", "cuff")
    expect output("set body/2/cast_on 1") == ""
  })
}

test "refreshing them all leaves transactions alone, and prints nothing if none is kept"
    with scenarios {
  with_open_sweater(() => {
    expect output("refresh") == ""
    _ = keep_script("vest", vest)
    begin_script("vest", "[table/rows] = 0")
    expect output("refresh")
      == "refreshed vest: 7 reused, 0 rerun, 0 new, 0 dropped, 3 writes, 0 removed\n"
    expect output("list table") == vest_table and output("status") == "sweater\nvest\n"
    expect output("steps vest") == "#1 line 1: [table/rows] = 0 => 0\n"
  })
}

test "one that reads a later one is current too, and its line is against its last refresh"
    with scenarios {
  with_store(() => {
    _ = keep_script("9", "[count] = [bust] * 2")
    _ = keep_script("10", "[half] = [count] / 2  [edge] = [repeat]  [one] = 1")
    expect output("load corrections") == ""
    expect output("refresh").lines() == [
      "refreshed 10: 1 reused, 2 rerun, 0 new, 0 dropped, 3 writes, 0 removed",
      "refreshed 9: 0 reused, 1 rerun, 0 new, 0 dropped, 1 write, 0 removed",
    ]
    expect output("check") == "10 current\n9 current\n" and output("get half") == "120\n"
  })
}

test "a record that changes hands is removed by one and written by the other" with scenarios {
  with_store(() => {
    _ = keep_script("a", `if [bust] > 110 { [dart] = 2 }`)
    _ = keep_script("b", `if [bust] <= 110 { [dart] = 1 }`)
    expect output("set bust 120") == "" and output("check") == "a fails\nb stale\n"
    expect output("refresh").lines() == [
      "refreshed a: 0 reused, 1 rerun, 1 new, 0 dropped, 1 write, 0 removed",
      "refreshed b: 0 reused, 1 rerun, 0 new, 1 dropped, 0 writes, 1 removed",
    ]
    expect output("get dart") == "2\n" and run_command("db remove dart") == owned("dart", "a")
  })
}

const hemmed_body = `
  if exists [top_down] {
    [hem] = [chest] + 8
  } else {
    [chest] = 200
  }
  `

test "a calculation can hand a record over, and then read it" with scenarios {
  (body_name, yoke_name) = each(("body", "yoke"), ("yoke", "body"))
  with_empty_store(() => {
    _ = keep_script(body_name, hemmed_body)
    _ = keep_script(yoke_name, `if exists [top_down] { [chest] = 208 }`)
    expect output("set top_down 1") == ""
    expect output("refresh")
      == [
        "refreshed {body_name}: 0 reused, 1 rerun, 1 new, 1 dropped, 1 write, 1 removed\n",
        "refreshed {yoke_name}: 0 reused, 1 rerun, 1 new, 0 dropped, 1 write, 0 removed\n",
      ].sorted().join("")
    expect output("list") == "chest = 208\nhem = 216\ntop_down = 1\n"
    expect run_command("db set chest 1") == owned("chest", yoke_name)
  })
}

fn expect_none_refreshed(message: Str) {
  before = store_files()
  expect run_command("db refresh") == refusal("can't refresh {message}")
  expect store_files() == before
}

test "if one can't be refreshed, the error names it and no file changes" with scenarios {
  (source, reason) = each(
    ("[hem] = [bust]", "line 1: [hem] = [bust]: [bust] is missing"),
    (
      `if not exists [bust] { [cuff/cast_on] = 1 }`,
      "the record cuff/cast_on is owned by the kept calculation cuff",
    ),
    (
      `if not exists [bust] { [bust] = 1 }`,
      "line 1: if not exists [bust]: a kept calculation can't read [bust] before it writes it",
    ),
  )
  name = each("apron", "hem")
  with_body_and_cuff(() => {
    _ = keep_script(name, source)
    expect output("remove bust") == ""
    expect_none_refreshed("{name}: {reason}")
  })
}

test "if one is damaged or its file is gone, none is refreshed" (position: u16, bit: u8?)
    with scenarios {
  with_body_and_cuff(() => {
    damage("db/transactions/2", position, bit)
    expect_none_refreshed(
      "cuff: the store's file transactions/2 is damaged, or was written by a later version"
    )
    scenarios.main_host().edit_disk(disk => _ = disk.files.swap_remove("db/transactions/2"))
    expect_none_refreshed(`cuff: "db/transactions/2": no such file or folder`)
  })
}

test "a reader is current even if a copied file makes a later calculation drop its record"
    with scenarios {
  with_store(() => {
    _ = keep_script("yoke", "[neck] = 1")
    _ = keep_script("collar", "[collar] = exists [neck]")
    _ = keep_script("empty", "")
    empty = scenarios.read_file_bytes("db/transactions/6") else panic("it's kept")
    scenarios.write_file("db/transactions/2", empty)
    _ = output("refresh")
    expect output("list") == "bust = 100\ncollar = 0\nrepeat = 8\n"
  })
}

test "two that feed each other for ever can only be refreshed by name" with scenarios {
  with_body_and_cuff(() => {
    _ = keep_script("front", "[repeat] = [bust] + 1")
    _ = keep_script("back", "[bust] = [repeat] + 1")
    expect_none_refreshed(
      "back, front: kept calculations feed each other, and their records don't settle"
    )
    _ = output("refresh front")
    expect output("check") == "back stale\nbody stale\ncuff stale\nfront current\n"
  })
}

test "a typo that's already corrected doesn't make a reader run away" with scenarios {
  rows = each("rows", "arm")
  with_store(() => {
    expect output("set length 600") == ""
    _ = keep_script(rows, "[rows] = [length] * 3 / 10")
    _ = keep_script("chart", `for r in 1 to [rows] { [chart/{r}] = r % 4 }`)
    for command in ["set length 600620640", "refresh {rows}", "set length 600"] {
      _ = output(command)
    }

    expect output("refresh")
      .contains("refreshed chart: 182 reused, 0 rerun, 0 new, 0 dropped, 180 writes, 0 removed")
    expect output("list chart").lines().size == 180
  })
}

const demo_sweater: [u8] = embed "../demo/sweater.script"
const demo_measurements: [u8] = embed "../demo/measurements.txt"

test "the error names the measurement that's missing, and not a reader of the table"
    with scenarios {
  with_store(() => {
    scenarios.write_file("sweater", demo_sweater)
    scenarios.write_file("measurements", demo_measurements)
    for command in ["load measurements", "begin sweater sweater", "keep sweater"] {
      _ = output(command)
    }

    _ = keep_script("balls", `for s in 1 to [sizes] { [balls/{s}] = [table/{s}/cast_on] / 20 }`)
    expect output("set sizes 4") == ""
    expect_none_refreshed(
      `sweater: line 6, size 4: width = [body/{size}/bust] + [ease]: [body/4/bust] is missing`
    )
  })
}

test "the error leaves out one that only reads two that never settle" with scenarios {
  with_store(() => {
    expect output("set b 1") == ""
    _ = keep_script("a", "[a] = [b] + 1")
    _ = keep_script("b", "[b] = [a]")
    _ = keep_script("c", "[c] = [a]")
    expect_none_refreshed("a, b: kept calculations feed each other, and their records don't settle")
  })
}
