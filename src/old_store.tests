// A store that an earlier build wrote has to mean the same to this one.
import server/scenarios
import ./main { with_empty_disk }
import ./scenes { output }

// The build of commit f463aab wrote these two files, with a transaction open on this script. Never
// make them again: if a test below fails, a designer's open transactions would be misread too.
const old_catalog: [u8] = embed "old_store/catalog"
const old_transaction: [u8] = embed "old_store/transaction"
const old_script: [u8] = embed "old_store/sweater.script"

fn with_old_store(scene: fn()) {
  with_empty_disk(() => {
    scenarios.write_file("db/catalog", old_catalog)
    scenarios.write_file("db/transactions/2", old_transaction)
    scene()
  })
}

test "an earlier build's steps have the formulas, inputs and numbers of this one's" with scenarios {
  with_old_store(() => {
    scenarios.write_file("script", old_script)
    expect output("begin again script") == "began again: 44 steps\n"
    expect output("steps sweater").lines() == output("steps again").lines()
  })
}

test "a transaction that an earlier build began is repaired, and committed or kept" with scenarios {
  (command, verb, ending) = each(("commit", "committed", ""), ("keep", "kept", ", 0 removed"))
  with_old_store(() => {
    // Front and back trade numbers, which would look like no change if their inputs traded places.
    scenarios.write_file("corrections", "front = 580\nback = 610\nyarn = 2\nbust/3 = 1100")
    expect output("load corrections") == ""
    expect output("{command} sweater").lines().last()
      == "{verb} sweater: 30 reused, 13 rerun, 0 new, 1 dropped, 15 writes{ending}"
    expect output("list table").lines() == [
      "table/1/cast_on = 184",
      "table/1/edge/-1 = 0",
      "table/1/edge/0 = 1",
      "table/2/cast_on = 208",
      "table/2/edge/-1 = 2",
      "table/2/edge/0 = 3",
      "table/3/cast_on = 240",
      "table/3/edge/-1 = 5",
      "table/3/edge/0 = 6",
      "table/4/cast_on = 280",
      "table/4/dart = 14",
      "table/4/edge/-1 = 2",
      "table/4/edge/0 = 3",
      "table/drop = 54",
      "table/ease = 11096",
    ]
  })
}
