import server/scenarios { run_command }
import ./scenes { damage, output, refusal, with_empty_store, with_open_sweater, with_store }

test "a commit repairs the table for a correction that came after it began" with scenarios {
  with_open_sweater(() => {
    expect output("list table") == "" and output("status") == "sweater\n"
    expect output("set bust 115") == ""
    expect output("commit sweater").lines() == [
      "rerun   line 1: count = round_up([bust], [repeat]) => 120 (was 104); [bust] is 115 (was 100)",
      "rerun   line 2: [table/count] = count => 120 (was 104); count is 120 (was 104)",
      "rerun   line 3: if count > 110 => 1 (was 0); count is 120 (was 104)",
      "new     line 3: [table/darts] = 2 => 2",
      "dropped line 3: [table/plain] = 1 (was 1)",
      "write   table/count = 120",
      "write   table/darts = 2",
      "committed sweater: 0 reused, 3 rerun, 1 new, 1 dropped, 2 writes",
    ]
    expect output("list table") == "table/count = 120\ntable/darts = 2\n"
    expect output("status") == "" and scenarios.read_file_bytes("db/transactions/1") is none
    expect run_command("db commit sweater") == refusal("no transaction called sweater is open")
  })
}

test "a preview lists what the commit will, and changes nothing" with scenarios {
  with_open_sweater(() => {
    _ = output("load corrections")
    previewed = output("preview sweater")
    expect output("list table") == ""
    expect previewed.replace("would commit", "committed") == output("commit sweater")
    expect run_command("db preview sweater") == refusal("no transaction called sweater is open")
  })
}

test "steps shows the run as it was when the transaction began" with scenarios {
  with_open_sweater(() => {
    _ = output("load corrections")
    expect output("steps sweater").lines().last() == "#4 line 3: [table/plain] = 1 => 1; under #3"
  })
}

const hat = `
  yarn = [yarn]
  stitches = round_up([gauge/{yarn}] * 5, 8)
  if stitches > 104 {
    [hat/dart] = 4
  } else {
    [hat/plain] = stitches
  }
  [hat/rows] = 30
  `

test "a change of yarn moves a lookup and a branch in the commit, but not in steps" with scenarios {
  with_empty_store(() => {
    scenarios.write_file("hat.script", hat)
    scenarios.write_file("yarns.txt", "yarn = 1\ngauge/1 = 22\ngauge/2 = 20\n")
    expect output("load yarns.txt") == ""
    expect output("begin hat hat.script") == "began hat: 5 steps\n"
    expect output("set yarn 2") == ""
    expect output("steps hat").lines() == [
      "#1 line 1: yarn = [yarn] => 1; [yarn] is 1 from the store",
      `#2 line 2: stitches = round_up([gauge/{yarn}] * 5, 8) => 112; yarn is 1 from #1; [gauge/1] is 22 from the store`,
      "#3 line 3: if stitches > 104 => 1; stitches is 112 from #2",
      "#4 line 4: [hat/dart] = 4 => 4; under #3",
      "#5 line 8: [hat/rows] = 30 => 30",
    ]
    expect output("commit hat").lines() == [
      "rerun   line 1: yarn = [yarn] => 2 (was 1); [yarn] is 2 (was 1)",
      `rerun   line 2: stitches = round_up([gauge/{yarn}] * 5, 8) => 104 (was 112); yarn is 2 (was 1); [gauge/2] is 20 ([gauge/1] was 22)`,
      "rerun   line 3: if stitches > 104 => 0 (was 1); stitches is 104 (was 112)",
      "new     line 6: [hat/plain] = stitches => 104",
      "reused  line 8: [hat/rows] = 30 => 30",
      "dropped line 4: [hat/dart] = 4 (was 4)",
      "write   hat/plain = 104",
      "write   hat/rows = 30",
      "committed hat: 1 reused, 3 rerun, 1 new, 1 dropped, 2 writes",
    ]
    expect run_command("db commit hat") == refusal("no transaction called hat is open")
    expect output("list hat") == "hat/plain = 104\nhat/rows = 30\n"
  })
}

test "a record that's changed and changed back reruns nothing" with scenarios {
  with_open_sweater(() => {
    expect output("load corrections") == "" and output("load measurements") == ""
    scenarios.write_file("sweater", "a later edit of the script doesn't matter either")
    expect output("commit sweater").ends_with(": 4 reused, 0 rerun, 0 new, 0 dropped, 2 writes\n")
  })
}

test "a commit that can't be worked out stores nothing, and can be tried again" with scenarios {
  with_open_sweater(() => {
    expect output("set repeat 0") == ""
    expect run_command("db commit sweater") == refusal(
      "line 1: count = round_up([bust], [repeat]): a pattern repeat has to be at least 1"
    )
    expect output("list table") == "" and output("set repeat 4") == ""
    _ = output("commit sweater")
    expect output("get table/count") == "100\n"
  })
}

test "a transaction that's aborted, or can't begin, leaves nothing" with scenarios {
  with_open_sweater(() => {
    expect run_command("db begin sweater tally")
      == refusal("a transaction called sweater is already open")
    expect output("abort sweater") == "" and output("remove bust") == ""
    expect run_command("db abort sweater") == refusal("no transaction called sweater is open")
    expect run_command("db begin a tally")
      == refusal("line 1: [bust] = [bust] + 1: [bust] is missing")
    scenarios.write_file("typo", "count = bust")
    expect run_command("db begin a typo")
      == refusal("line 1, column 9: bust may have no value here")
    expect output("status") == "" and output("list") == "repeat = 8\n"
  })
}

test "a script that's nested too deeply is refused" with scenarios {
  with_store(() => {
    scenarios.write_file("deep", each(`if 1 {`, `if 1 {} else `).repeat(1001))
    expect run_command("db begin a deep") == refusal("the script is nested too deeply")
  })
}

test "a damaged transaction can only be aborted" (position: u16, bit: u8?) with scenarios {
  with_open_sweater(() => {
    damage("db/transactions/1", position, bit)
    expect run_command("db commit sweater")
      == refusal("the store's file transactions/1 is damaged, or was written by a later version")
    expect output("abort sweater") == "" and output("list table") == ""
  })
}
