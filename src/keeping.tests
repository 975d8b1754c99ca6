import server/scenarios { CommandResult, run_command }
import ./scenes {
  begin_script, damage, keep_script, output, owned, refusal, sweater, vest, vest_table,
  with_kept_vest, with_store,
}

test "a keep stores and ends a transaction as a commit does" with scenarios {
  with_store(() => {
    scenarios.write_file("vest", vest)
    expect output("begin vest vest") == "began vest: 7 steps\n"
    expect output("keep vest").lines() == [
      "reused  line 1: for size in 1 => 1",
      "reused  line 1: for size to 2 => 2",
      `reused  line 2, size 1: if not exists [skip/{size}] => 1`,
      `reused  line 3, size 1: [table/{size}/cast_on] = round_nearest(170 + size * 20, 8) => 192`,
      `reused  line 2, size 2: if not exists [skip/{size}] => 1`,
      `reused  line 3, size 2: [table/{size}/cast_on] = round_nearest(170 + size * 20, 8) => 208`,
      "reused  line 6: [table/rows] = exists [table/1/cast_on] + exists [table/2/cast_on] => 2",
      "write   table/1/cast_on = 192",
      "write   table/2/cast_on = 208",
      "write   table/rows = 2",
      "kept vest: 7 reused, 0 rerun, 0 new, 0 dropped, 3 writes, 0 removed",
    ]
    expect output("list table") == vest_table and output("status") == ""
    for command in ["keep", "commit", "preview", "steps", "abort"] {
      expect run_command("db {command} vest") == refusal("no transaction called vest is open")
    }
  })
}

test "a keep that replaces neither reads the old rows nor leaves them" with scenarios {
  with_store(() => {
    _ = keep_script("rows", "[row/top] = 1  [row/10] = 2  [row/2] = 3  [row/1] = 4")
    expect output("set row/3 5") == ""
    expect keep_script("rows", "[row/1] = exists [row/2] + [row/3]").lines() == [
      "rerun   line 1: [row/1] = exists [row/2] + [row/3] => 5 (was 6); [row/2] is missing (was 3)",
      "write   row/1 = 5",
      "remove  row/2 (was 3)",
      "remove  row/10 (was 2)",
      "remove  row/top (was 1)",
      "kept rows: 0 reused, 1 rerun, 0 new, 0 dropped, 1 write, 3 removed",
    ]
    expect output("list row") == "row/1 = 5\nrow/3 = 5\n"
  })
}

test "a keep that fails leaves the transaction open, and the calculation as it was" with scenarios {
  with_kept_vest(() => {
    begin_script("vest", "[old] = [table/rows]")
    expect run_command("db keep vest")
      == refusal("line 1: [old] = [table/rows]: [table/rows] is missing")
    expect output("status") == "vest\n" and output("list table") == vest_table
    expect output("abort vest") == ""
    expect keep_script("vest", "").ends_with(" 0 writes, 3 removed\n")
  })
}

test "nothing else writes or removes an owned record, even with the same number" with scenarios {
  with_kept_vest(() => {
    before = output("list")
    scenarios.write_file("rows", "bust = 1\ntable/rows = 2")
    begin_script("hat", "[bust] = 1  [table/rows] = 2")
    begin_script("vest", "[table/rows] = 2")
    for command in [
      "set table/rows 2", "load rows", "remove table/rows", "commit hat", "preview hat", "keep hat",
      "commit vest",
    ] {
      expect run_command("db {command}") == owned("table/rows", "vest")
    }

    expect output("list") == before and output("status") == "hat\nvest\n"
  })
}

test "anyone may read an owned record, and a keep takes over one that nobody owns" with scenarios {
  with_kept_vest(() => {
    expect output("get table/rows") == "2\n"
    _ = keep_script("hat", "[bust] = [table/rows] * 10")
    expect output("get bust") == "20\n" and run_command("db set bust 1") == owned("bust", "hat")

    // A plain commit under a kept name sees its records, and leaves it kept.
    begin_script("vest", "[total] = [table/rows] + [bust]")
    expect output("commit vest").contains("write   total = 22")
    expect run_command("db remove table/rows") == owned("table/rows", "vest")
    expect output("set total 0") == ""
  })
}

test "a preview shows a keep just if the name is kept" with scenarios {
  with_kept_vest(() => {
    begin_script("hat", "[count] = [table/rows]")
    expect output("preview hat")
      .ends_with("would commit hat: 1 reused, 0 rerun, 0 new, 0 dropped, 1 write\n")
    begin_script("vest", "[table/rows] = exists [table/1/cast_on]")
    previewed = output("preview vest")
    expect previewed.ends_with(
      "would keep vest: 0 reused, 1 rerun, 0 new, 0 dropped, 1 write, 2 removed\n"
    )
    expect output("list table") == vest_table
    expect previewed.replace("would keep", "kept") == output("keep vest")
    expect output("set table/1/cast_on 1") == ""
  })
}

test "forgetting leaves ordinary records, and any transaction or other calculation" with scenarios {
  is_damaged = each(false, true)
  with_kept_vest(() => {
    _ = keep_script("hat", "[hat] = 1")
    begin_script("vest", "")
    if is_damaged { damage("db/transactions/2", 20, 0) }
    expect output("forget vest") == "" and output("list table") == vest_table
    expect output("set table/rows 5") == "" and output("status") == "vest\n"
    expect run_command("db set hat 2") == owned("hat", "hat")
    expect scenarios.read_file_bytes("db/transactions/2") is none
    expect run_command("db forget vest") == refusal("no calculation called vest is kept")
  })
}

fn feeds_on_itself(step: Str, key: Str) -> CommandResult {
  refusal("{step}: a kept calculation can't read [{key}] before it writes it")
}

test "a calculation that feeds on itself can be committed, but not kept" with scenarios {
  (source, step, key) = each(
    ("[bust] = [bust] + 1", "line 1: [bust] = [bust] + 1", "bust"),
    ("was = [bust]  [bust] = was", "line 1: was = [bust]", "bust"),
    ("if not exists [a] \{ [a] = 1 }", "line 1: if not exists [a]", "a"),
    ("unused = 0 and [a]  [a] = 1", "line 1: unused = 0 and [a]", "a"),
    (
      `for i in 1 to 2 { next = i + 1  [a/{i}] = exists [a/{next}] }`,
      `line 1, i 1: [a/{i}] = exists [a/{next}]`,
      "a/2",
    ),
  )
  with_store(() => {
    begin_script("tally", source)
    expect run_command("db keep tally") == feeds_on_itself(step, key)
    expect output("list") == "bust = 100\nrepeat = 8\n"
    expect output("commit tally").contains("write   {key} = ")
  })
}

test "a calculation may read what it has written, or what it never writes" with scenarios {
  with_store(() => {
    _ = keep_script("sums", `[a] = 1  [a] = [a] + 1  if [bust] < 0 { [bust] = 0 }`)
    expect output("list") == "a = 2\nbust = 100\nrepeat = 8\n"
    begin_script("sums", "[a] = exists [a]")
    expect run_command("db {each("preview", "keep")} sums")
      == feeds_on_itself("line 1: [a] = exists [a]", "a")
  })
}

test "a refresh follows a correction, and removes the rows of a size that's gone" with scenarios {
  with_kept_vest(() => {
    expect output("set skip/2 1") == "" and output("check") == "vest stale\n"
    expect output("refresh vest").lines() == [
      "reused  line 1: for size in 1 => 1",
      "reused  line 1: for size to 2 => 2",
      `reused  line 2, size 1: if not exists [skip/{size}] => 1`,
      `reused  line 3, size 1: [table/{size}/cast_on] = round_nearest(170 + size * 20, 8) => 192`,
      `rerun   line 2, size 2: if not exists [skip/{size}] => 0 (was 1); [skip/2] is 1 (was missing)`,
      "rerun   line 6: [table/rows] = exists [table/1/cast_on] + exists [table/2/cast_on] => 1 (was 2); [table/2/cast_on] is missing (was 208)",
      `dropped line 3, size 2: [table/{size}/cast_on] = round_nearest(170 + size * 20, 8) (was 208)`,
      "write   table/1/cast_on = 192",
      "write   table/rows = 1",
      "remove  table/2/cast_on (was 208)",
      "refreshed vest: 4 reused, 2 rerun, 0 new, 1 dropped, 2 writes, 1 removed",
    ]
    expect run_command("db set table/1/cast_on 200") == owned("table/1/cast_on", "vest")
    expect output("list table") == "table/1/cast_on = 192\ntable/rows = 1\n"
    expect output("refresh vest")
      .ends_with(": 6 reused, 0 rerun, 0 new, 0 dropped, 2 writes, 0 removed\n")
  })
}

test "a refresh that fails changes nothing, so the next is compared with the keep" with scenarios {
  with_store(() => {
    _ = keep_script("sweater", sweater)
    _ = keep_script("hat", "[table/darts] = 0")
    before = output("list table")
    expect output("set bust 120") == ""
    expect run_command("db refresh sweater") == owned("table/darts", "hat")
    expect output("remove bust") == ""
    expect run_command("db refresh sweater")
      == refusal("line 1: count = round_up([bust], [repeat]): [bust] is missing")
    expect output("list table") == before and output("set bust 100") == ""
    expect output("refresh sweater")
      .ends_with(": 4 reused, 0 rerun, 0 new, 0 dropped, 2 writes, 0 removed\n")
  })
}

test "a refresh fails once a correction makes the calculation feed on itself" with scenarios {
  with_store(() => {
    _ = keep_script("cap", `if [bust] > 110 { [bust] = 110 }`)
    expect output("set bust 120") == ""
    expect run_command("db refresh cap") == feeds_on_itself("line 1: if [bust] > 110", "bust")
  })
}

test "a refresh runs the kept script, and not a transaction of the same name" with scenarios {
  with_kept_vest(() => {
    begin_script("vest", "[table/rows] = 0")
    _ = output("refresh vest")
    expect output("list table") == vest_table and output("status") == "vest\n"
    _ = output("keep vest")
    _ = output("refresh vest")
    expect output("list table") == "table/rows = 0\n"
    begin_script("hat", "")
    expect run_command("db refresh hat") == refusal("no calculation called hat is kept")
  })
}

test "check says how each calculation stands, in the order of status" with scenarios {
  with_store(() => {
    expect output("check") == ""
    _ = keep_script("9", "[count] = round_up([bust], [repeat])")
    _ = keep_script("Z", `if [bust] < 110 { [plain] = 1 }`)
    _ = keep_script("10", "[half] = [count] / 2")
    for (correction, report) in [
      ("bust 101", "10 current\n9 current\nZ current\n"),  // This is rounded away.
      ("bust 120", "10 current\n9 stale\nZ stale\n"),
      ("repeat 0", "10 current\n9 fails\nZ stale\n"),
      ("repeat 8", "10 current\n9 stale\nZ stale\n"),
    ] {
      expect output("set {correction}") == "" and output("check") == report
    }

    _ = output("refresh 9")
    expect output("check") == "10 stale\n9 current\nZ stale\n"
  })
}

test "a refresh that would only take a record over leaves a calculation current" with scenarios {
  with_store(() => {
    _ = keep_script("darts", `if [bust] > 110 { [darts] = 2 }`)
    expect output("set bust 120") == "" and output("check") == "darts stale\n"
    expect output("set darts 2") == "" and output("check") == "darts current\n"
    _ = keep_script("hat", "[darts] = 2")
    expect output("check") == "darts fails\nhat current\n"
  })
}

test "checking one calculation lists what its refresh will, and stores nothing" with scenarios {
  with_kept_vest(() => {
    expect output("set skip/2 1") == ""
    checked = output("check vest")
    expect checked.lines().last()
      == "would refresh vest: 4 reused, 2 rerun, 0 new, 1 dropped, 2 writes, 1 removed"
    expect output("list table") == vest_table
    expect checked.replace("would refresh", "refreshed") == output("refresh vest")
    expect run_command("db check hat") == refusal("no calculation called hat is kept")
  })
}

test "a damaged calculation fails, and still owns its records until it's replaced" (
  position: u16,
  bit: u8?,
) with scenarios {
  with_kept_vest(() => {
    _ = keep_script("wrap", "[wrap] = [table/rows]")
    damage("db/transactions/2", position, bit)
    expect output("check") == "vest fails\nwrap current\n"
    for command in ["check", "refresh"] {
      expect run_command("db {command} vest")
        == refusal("the store's file transactions/2 is damaged, or was written by a later version")
    }

    expect run_command("db set table/rows 2") == owned("table/rows", "vest")
    expect keep_script("vest", "[table/rows] = 2").ends_with(" 1 write, 2 removed\n")
    expect output("check") == "vest current\nwrap current\n"
  })
}

test "a calculation whose file is gone fails, and the tester never needs it" with scenarios {
  with_kept_vest(() => {
    scenarios.main_host().edit_disk(disk => _ = disk.files.swap_remove("db/transactions/2"))
    expect output("check") == "vest fails\n" and run_command("db refresh vest").exit_code == 1
    expect output("set bust 1") == "" and output("get table/rows") == "2\n"
    expect output("forget vest") == "" and output("check") == ""
  })
}
