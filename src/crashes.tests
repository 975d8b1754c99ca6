// A command may be killed, lose power or meet a disk error at any of its file operations.
import server/scenarios { check_all_or_nothing, run_command }
import ./main { with_empty_disk }
import ./scenes {
  kept_state, output, refusal, store_files, three_state, whole_state, with_open_sweater,
  with_stale_vest, with_store, with_three_stale,
}

test "whatever fails, init can be run again" with scenarios {
  with_empty_disk(() => check_all_or_nothing("db init", reads: whole_state))
}

test "whatever fails, a file of corrections is stored whole or not at all" with scenarios {
  with_store(() => check_all_or_nothing("db load corrections", reads: whole_state))
}

test "whatever fails, a set, a removal or an abort that was acknowledged lasts" with scenarios {
  command = each("db set bust 110", "db remove repeat", "db abort sweater")
  with_open_sweater(() => {
    check_all_or_nothing(command, reads: whole_state + ["db steps sweater"], ignored_files: [
      "db/transactions/1",
    ])
  })
}

test "whatever fails, a transaction begins whole or not at all" with scenarios {
  with_store(() => {
    check_all_or_nothing("db begin sweater sweater", reads: whole_state + ["db steps sweater"])
  })
}

test "whatever fails, a commit is stored whole and once, or not at all" with scenarios {
  (name, file) = each(("sweater", "db/transactions/1"), ("tally", "db/transactions/2"))
  with_open_sweater(() => {
    _ = output("begin tally tally")
    expect output("load corrections") == ""

    // A fault may leave the ended transaction's file. The next test shows that it does no harm.
    check_all_or_nothing("db commit {name}", reads: whole_state, ignored_files: [file])
  })
}

test "an ended transaction's file is never used, and the next change removes it" with scenarios {
  with_open_sweater(() => {
    left_over = scenarios.read_file_bytes("db/transactions/1") else panic("it's open")
    _ = output("commit sweater")
    scenarios.write_file("db/transactions/1", left_over)
    expect run_command("db commit sweater") == refusal("no transaction called sweater is open")
    _ = output("begin sweater tally")
    expect scenarios.read_file_bytes("db/transactions/1") is none
    expect output("commit sweater").contains("write   bust = 101")
  })
}

// A fault may leave the old numbered files. A refresh saves each kept calculation under the next
// number, and does so again if it's run a second time. Returns the paths of all of those.
fn numbered_files() -> List<Text> {
  numbers = store_files().filter_map((path, _) => path.strip_prefix("transactions/")?.to_int())
  highest = numbers.max() else panic("a calculation is kept")
  kept = output("check").lines().size
  List.filled_by(highest + 2 * kept, at => "db/transactions/{at + 1}")
}

test "whatever fails, writes, removals and steps are kept together or not at all" with scenarios {
  command = each("db keep vest", "db refresh vest", "db forget vest")
  with_stale_vest(() => {
    check_all_or_nothing(command, reads: kept_state, ignored_files: numbered_files())
  })
}

test "whatever fails, all the calculations are refreshed or none is" with scenarios {
  set_time_limit(120s)
  with_three_stale(() => {
    check_all_or_nothing("db refresh", reads: three_state, ignored_files: numbered_files())
  })
}
