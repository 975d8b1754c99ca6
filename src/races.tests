// Two commands may run on one store at the same time.
import server/scenarios { check_concurrent }
import ./scenes {
  begin_script, kept_state, output, three_state, whole_state, with_open_sweater, with_stale_vest,
  with_three_stale,
}

table Concurrent | arguments: Str {
  set            | "db set bust 110"
  load           | "db load corrections"
  remove         | "db remove repeat"
  list           | "db list"
  begin          | "db begin other sweater"
  commit         | "db commit sweater"
  commit_tally   | "db commit tally"
  abort          | "db abort sweater"
}

test "two commands at once act as if one ran after the other" with scenarios {
  (first, second) = (each(Concurrent.all), each(Concurrent.all))
  with_open_sweater(() => {
    _ = output("begin tally tally")
    check_concurrent(first.arguments, second.arguments, reads: whole_state)
  })
}

test "a preview beside a change sees the store before it or after it" with scenarios {
  change = each("db load corrections", "db commit sweater", "db abort sweater")
  with_open_sweater(() => check_concurrent("db preview sweater", change, reads: whole_state))
}

test "a calculation is kept, refreshed or checked as if nothing ran at the same time"
    with scenarios {
  first = each("db keep vest", "db refresh vest", "db check", "db check vest", "db preview vest")
  second = each("db remove skip/2", "db set table/plain 1", "db refresh vest", "db forget vest")
  with_stale_vest(() => check_concurrent(first, second, reads: kept_state))
}

test "a change beside a keep never gets at a record that the keep has taken" with scenarios {
  change = each("db set table/plain 1", "db commit hat", "db keep hat")
  with_stale_vest(() => {
    begin_script("hat", "[table/plain] = 1")
    check_concurrent(change, "db keep vest", reads: kept_state)
  })
}

test "a command beside a refresh of them all comes wholly before it or after it" with scenarios {
  other = each("db set bust 1", "db remove skip/2", "db refresh", "db forget cuff", "db check")
  (first, second) = each(("db refresh", other), (other, "db refresh"))
  with_three_stale(() => check_concurrent(first, second, reads: three_state))
}
