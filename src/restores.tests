// A backup may be put in the store's place while a command is running.
import io
import sim
import server/scenarios { CommandResult, run_command }
import ./scenes {
  begin_script, keep_script, output, store_files, with_empty_store, with_stale_vest, with_store,
}

fn rename_folder(from: Path, to: Path) {
  scenarios.main_host().run_function(() => io.rename(from, to))
}

// Copies the files of `db` to a new store.
fn copy_store(to: Str) {
  for path, contents in store_files() { scenarios.write_file("{to}/{path}", contents) }
}

// More than any command makes.
const file_operations = 150

// Before one of the command's file operations, `db` is renamed to `old` and `backup` to `db`, and
// the tester sets `fix`. Returns none if the command has ended by then.
fn run_during_restore(command: Str, operation: Int) -> CommandResult? {
  (outcome, restore) = sim.pause_at_file_operation(
    operation,
    1m,
    () => run_command("db {command}"),
    _ => {
      rename_folder("db", "old")
      rename_folder("backup", "db")
      expect output("set fix 5") == ""
    },
  )

  if operation == file_operations { expect restore is none }
  if restore is none { none } else { outcome }
}

test "a backup that's restored during a refresh keeps its records and a correction" with scenarios {
  (command, operation) = (each("refresh", "refresh big"), each(1..=file_operations))
  with_empty_store(() => {
    expect output("set m 1") == "" and output("set extra 7") == ""
    copy_store("backup")
    expect output("remove extra") == ""
    _ = keep_script("big", `for i in 1 to 15 { x = [m] + i } [a] = [m]`)
    _ = run_during_restore(command, operation) else return
    expect output("list") == "extra = 7\nfix = 5\nm = 1\n"
  })
}

test "a correction that's waiting when a backup is restored isn't acknowledged" with scenarios {
  with_store(() => {
    copy_store("backup")
    waiting = scenarios.main_host().run_function(() => {
      _lock = io.lock("db/")
      started = scenarios.start_command("db set bust 1")
      scenarios.wait(1s)
      io.rename("db", "old")
      io.rename("backup", "db")
      started
    })

    expect waiting.wait_for_exit(10s) == 1
    expect waiting.stderr()
      == "restitch: the store's folder was moved or replaced meanwhile, so nothing was stored\n"
    expect output("get bust") == "100\n" and run_command("old get bust").stdout == "100\n"
  })
}

// Shows a store's records, transactions and calculations, and the steps in its files.
fn state_of(folder: Str) -> List<CommandResult> {
  ["list", "status", "check", "check vest", "steps vest", "steps hat"].map(command => {
    run_command("{folder} {command}")
  })
}

// Runs a command on a copy of `db`. Returns its result, and the copy's state before and after.
fn rehearse(
  folder: Str,
  command: Str,
) -> (CommandResult, List<CommandResult>, List<CommandResult>) {
  copy_store(folder)
  before = state_of(folder)
  outcome = run_command("{folder} {command}")
  (outcome, before, state_of(folder))
}

test "whenever the store is replaced, a command works on just one of the two, or fails"
    with scenarios {
  set_time_limit(120s)
  command = each(
    "set bust 1",
    "load corrections",
    "remove repeat",
    "begin hat sweater",
    "commit vest",
    "abort vest",
    "keep vest",
    "refresh vest",
    "refresh",
    "forget vest",
    "list",
    "steps vest",
    "preview vest",
    "check vest",
    "check",
  )
  operation = each(1..=file_operations)
  with_stale_vest(() => {
    copy_store("backup")
    expect output("set fix 5") == ""
    (on_backup, backup_before, backup_after) = rehearse("backup-copy", command)

    // The store moves on, so its numbered files and its records differ from the backup's.
    expect output("remove fix") == "" and output("set bust 120") == ""
    _ = output("keep vest")
    begin_script("vest", "[table/rows] = [bust]")
    (on_old, old_before, old_after) = rehearse("old-copy", command)

    outcome = run_during_restore(command, operation) else return
    seen = (outcome, state_of("old"), state_of("db"))
    expect seen == (on_old, old_after, backup_before)
      or seen == (on_backup, old_before, backup_after)
      or (outcome.exit_code == 1 and seen == (outcome, old_before, backup_before))
  })
}
