import server/scenarios { run_command }
import ./scenes {
  begin_script, damage, keep_script, output, owned, refusal, store_files, vest, vest_table,
  with_body_and_cuff, with_empty_store, with_open_sweater, with_store,
}

test "a refresh with no name refreshes them all, and counts as the last of each" with scenarios {
  with_body_and_cuff(() => {
    expect output("refresh").lines() == [
      "refreshed body: 4 reused, 1 rerun, 0 new, 1 dropped, 1 write, 1 removed",
      "refreshed cuff: 0 reused, 1 rerun, 0 new, 0 dropped, 1 write, 0 removed",
    ]
    expect output("list")
      == "body/1/cast_on = 176\nbust = 100\ncuff/cast_on = 48\nloose = 1\nrepeat = 8\nskip/2 = 1\n"
    expect output("refresh").lines() == [
      "refreshed body: 5 reused, 0 rerun, 0 new, 0 dropped, 1 write, 0 removed",
      "refreshed cuff: 1 reused, 0 rerun, 0 new, 0 dropped, 1 write, 0 removed",
    ]
    expect run_command("db set cuff/cast_on 1") == owned("cuff/cast_on", "cuff")
    expect output("set body/2/cast_on 1") == ""
  })
}

test "refreshing them all leaves transactions alone, and prints nothing if none is kept"
    with scenarios {
  with_open_sweater(() => {
    expect output("refresh") == ""
    _ = keep_script("vest", vest)
    begin_script("vest", "[table/rows] = 0")
    expect output("refresh")
      == "refreshed vest: 7 reused, 0 rerun, 0 new, 0 dropped, 3 writes, 0 removed\n"
    expect output("list table") == vest_table and output("status") == "sweater\nvest\n"
    expect output("steps vest") == "#1 line 1: [table/rows] = 0 => 0\n"
  })
}

test "one that reads a later one is current too, and its line is against its last refresh"
    with scenarios {
  with_store(() => {
    _ = keep_script("9", "[count] = [bust] * 2")
    _ = keep_script("10", "[half] = [count] / 2  [edge] = [repeat]  [one] = 1")
    expect output("load corrections") == ""
    expect output("refresh").lines() == [
      "refreshed 10: 1 reused, 2 rerun, 0 new, 0 dropped, 3 writes, 0 removed",
      "refreshed 9: 0 reused, 1 rerun, 0 new, 0 dropped, 1 write, 0 removed",
    ]
    expect output("check") == "10 current\n9 current\n" and output("get half") == "120\n"
  })
}

test "a record that changes hands is removed by one and written by the other" with scenarios {
  with_store(() => {
    _ = keep_script("a", `if [bust] > 110 { [dart] = 2 }`)
    _ = keep_script("b", `if [bust] <= 110 { [dart] = 1 }`)
    expect output("set bust 120") == "" and output("check") == "a fails\nb stale\n"
    expect output("refresh").lines() == [
      "refreshed a: 0 reused, 1 rerun, 1 new, 0 dropped, 1 write, 0 removed",
      "refreshed b: 0 reused, 1 rerun, 0 new, 1 dropped, 0 writes, 1 removed",
    ]
    expect output("get dart") == "2\n" and run_command("db remove dart") == owned("dart", "a")
  })
}

const hemmed_body = `
  if exists [top_down] {
    [hem] = [chest] + 8
  } else {
    [chest] = 200
  }
  `

test "a calculation can hand a record over, and then read it" with scenarios {
  (body_name, yoke_name) = each(("body", "yoke"), ("yoke", "body"))
  with_empty_store(() => {
    _ = keep_script(body_name, hemmed_body)
    _ = keep_script(yoke_name, `if exists [top_down] { [chest] = 208 }`)
    expect output("set top_down 1") == ""
    expect output("refresh")
      == [
        "refreshed {body_name}: 0 reused, 1 rerun, 1 new, 1 dropped, 1 write, 1 removed\n",
        "refreshed {yoke_name}: 0 reused, 1 rerun, 1 new, 0 dropped, 1 write, 0 removed\n",
      ].sorted().join("")
    expect output("list") == "chest = 208\nhem = 216\ntop_down = 1\n"
    expect run_command("db set chest 1") == owned("chest", yoke_name)
  })
}

fn expect_none_refreshed(message: Str) {
  before = store_files()
  expect run_command("db refresh") == refusal("can't refresh {message}")
  expect store_files() == before
}

test "if one can't be refreshed, the error names it and no file changes" with scenarios {
  (source, reason) = each(
    ("[hem] = [bust]", "line 1: [hem] = [bust]: [bust] is missing"),
    (
      `if not exists [bust] { [cuff/cast_on] = 1 }`,
      "the record cuff/cast_on is owned by the kept calculation cuff",
    ),
    (
      `if not exists [bust] { [bust] = 1 }`,
      "line 1: if not exists [bust]: a kept calculation can't read [bust] before it writes it",
    ),
  )
  name = each("apron", "hem")
  with_body_and_cuff(() => {
    _ = keep_script(name, source)
    expect output("remove bust") == ""
    expect_none_refreshed("{name}: {reason}")
  })
}

test "if one is damaged or its file is gone, none is refreshed" (position: u16, bit: u8?)
    with scenarios {
  with_body_and_cuff(() => {
    damage("db/transactions/2", position, bit)
    expect_none_refreshed(
      "cuff: the store's file transactions/2 is damaged, or was written by a later version"
    )
    scenarios.main_host().edit_disk(disk => _ = disk.files.swap_remove("db/transactions/2"))
    expect_none_refreshed(`cuff: "db/transactions/2": no such file or folder`)
  })
}

test "a reader is current even if a copied file makes a later calculation drop its record"
    with scenarios {
  with_store(() => {
    _ = keep_script("yoke", "[neck] = 1")
    _ = keep_script("collar", "[collar] = exists [neck]")
    _ = keep_script("empty", "")
    empty = scenarios.read_file_bytes("db/transactions/6") else panic("it's kept")
    scenarios.write_file("db/transactions/2", empty)
    _ = output("refresh")
    expect output("list") == "bust = 100\ncollar = 0\nrepeat = 8\n"
  })
}

test "two that feed each other for ever can only be refreshed by name" with scenarios {
  with_body_and_cuff(() => {
    _ = keep_script("front", "[repeat] = [bust] + 1")
    _ = keep_script("back", "[bust] = [repeat] + 1")
    expect_none_refreshed(
      "back, front: kept calculations feed each other, and their records don't settle"
    )
    _ = output("refresh front")
    expect output("check") == "back stale\nbody stale\ncuff stale\nfront current\n"
  })
}

test "a typo that's already corrected doesn't make a reader run away" with scenarios {
  rows = each("rows", "arm")
  with_store(() => {
    expect output("set length 600") == ""
    _ = keep_script(rows, "[rows] = [length] * 3 / 10")
    _ = keep_script("chart", `for r in 1 to [rows] { [chart/{r}] = r % 4 }`)
    for command in ["set length 600620640", "refresh {rows}", "set length 600"] {
      _ = output(command)
    }

    expect output("refresh")
      .contains("refreshed chart: 182 reused, 0 rerun, 0 new, 0 dropped, 180 writes, 0 removed")
    expect output("list chart").lines().size == 180
  })
}

const demo_sweater: [u8] = embed "../demo/sweater.script"
const demo_measurements: [u8] = embed "../demo/measurements.txt"

test "the error names the measurement that's missing, and not a reader of the table"
    with scenarios {
  with_store(() => {
    scenarios.write_file("sweater", demo_sweater)
    scenarios.write_file("measurements", demo_measurements)
    for command in ["load measurements", "begin sweater sweater", "keep sweater"] {
      _ = output(command)
    }

    _ = keep_script("balls", `for s in 1 to [sizes] { [balls/{s}] = [table/{s}/cast_on] / 20 }`)
    expect output("set sizes 4") == ""
    expect_none_refreshed(
      `sweater: line 6, size 4: width = [body/{size}/bust] + [ease]: [body/4/bust] is missing`
    )
  })
}

test "the error leaves out one that only reads two that never settle" with scenarios {
  with_store(() => {
    expect output("set b 1") == ""
    _ = keep_script("a", "[a] = [b] + 1")
    _ = keep_script("b", "[b] = [a]")
    _ = keep_script("c", "[c] = [a]")
    expect_none_refreshed("a, b: kept calculations feed each other, and their records don't settle")
  })
}
