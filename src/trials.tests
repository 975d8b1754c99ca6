// Gives random commands and scripts to the program, and compares what it does with plain models.
import server/scenarios { CommandResult, run_command }
import ./keeping_model
import ./model
import ./records
import ./scenes { output, with_empty_store }

// What the store should hold. It runs each script afresh at its commit.
type PlainStore {
  generator: model.Generator,
  stored: Map<Text, Int> = Map(),
  open: Map<Text, List<model.Line>> = Map(),
}

fn PlainStore.correct(edit self) {
  was = copy @stored
  @generator.correct(edit @stored)
  for key, _ in was {
    if not @stored.has(key) { expect output("remove {key}") == "" }
  }

  for key, value in @stored {
    if was.get(key) != value { expect output("set {key} {value}") == "" }
  }
}

// Runs a command that should fail just if a fresh run does, and returns that run's records.
fn PlainStore.attempt(self, command: Str, lines: [model.Line]) -> Map<Text, Int>? {
  exit_code = run_command("db {command}").exit_code
  fresh = model.interpret(lines, @stored) catch _ {
    expect exit_code == 1
    return none
  }

  expect exit_code == 0
  fresh.stored
}

fn PlainStore.begin_or_commit(edit self, name: Str) {
  if @open.has(name) {
    _ = @attempt("preview {name}", @open[name])
    @stored = @attempt("commit {name}", @open[name]) else return
    _ = @open.swap_remove(name)
  } else {
    lines = @generator.script()
    scenarios.write_file("script", model.source(lines))
    if @attempt("begin {name} script", lines) is not none { @open[name] = lines }
  }
}

test "overlapping transactions store what fresh runs at their commits would" (seed: u64)
    with scenarios {
  with_empty_store(() => {
    var plain = PlainStore { generator: model.Generator(seed) }
    plain.correct()
    for _ in 0..16 {
      name = plain.generator.pick(["hat", "sock", "vest"])
      match plain.generator.pick(["correct", "abort", "go on", "go on", "go on", "go on"]) {
        "correct" => plain.correct()
        "abort" => {
          was_open = plain.open.swap_remove(name) is not none
          expect run_command("db abort {name}").exit_code == if was_open { 0 } else { 1 }
        }
        else => plain.begin_or_commit(name)
      }

      expect records.parse(output("list")) == plain.stored
      expect output("status").lines().join(" ") == plain.open.keys().sorted().join(" ")
    }
  })
}

// Gives random commands to both the program and the model of keeping, and notes what it meets.
type Trial {
  generator: model.Generator,
  plain: keeping_model.Store = keeping_model.Store {},
  met: List<Text> = [],
}

// The command has to fail just if the model does, and otherwise end its output as the model says.
fn Trial.compare(
  edit self,
  command: Str,
  preview: Str?,
  act: fn(edit keeping_model.Store) -> Text fails keeping_model.Refusal,
) {
  previewed = preview.map(arguments => run_command("db {arguments}"))
  outcome = run_command("db {command}")
  if previewed is some(shown) {
    expect shown.exit_code == outcome.exit_code and shown.stderr == outcome.stderr
    expect shown.stdout.cut_last(':').1 == outcome.stdout.cut_last(':').1
  }

  ending = act(edit @plain) catch reason {
    expect outcome.exit_code == 1 and outcome.stdout == ""
    expect outcome.stderr.contains("is owned by") == (reason is :owned)
    expect outcome.stderr.contains("before it writes it") == (reason is :feeds_on_itself)
    @met.push("{command.cut(' ').0} {reason}")
    return
  }

  expect outcome.exit_code == 0 and outcome.stdout.trim_end().ends_with(ending)
  if outcome.stdout.contains("remove  ") { @met.push("{command.cut(' ').0} removes") }
}

fn Trial.compare_change(
  edit self,
  command: Str,
  act: fn(edit keeping_model.Store) fails keeping_model.Refusal,
) {
  @compare(command, none, (edit plain) => {
    act(edit plain)
    ""
  })
}

// The script uses the tables that the generator was last given.
fn Trial.begin_random_script(edit self, name: Text) {
  lines = @generator.script()
  scenarios.write_file("script", model.source(lines))
  @compare_change("begin {name} script", (edit plain) => plain.begin(name, lines))
}

// A script never writes the measurements, or nearly all would feed on themselves.
fn Trial.begin(edit self, name: Text) {
  @generator.tables_written = [name, "both"]
  @generator.tables_tested = ["rare", "hat", "vest", "both"]
  @begin_random_script(name)
}

fn Trial.end(edit self, name: Text) {
  command = @generator.pick(["keep", "keep", "keep", "commit"])
  is_previewed = @plain.kept.has(name) == (command == "keep")
  preview: Text? = if is_previewed { "preview {name}" } else { none }
  @compare("{command} {name}", preview, (edit plain) => {
    if command == "keep" { plain.keep(name) } else { plain.commit(name) }
  })

  if @plain.open.has(name) {
    @compare_change("abort {name}", (edit plain) => plain.abort(name))
  }
}

// Loads new measurements, and then tries to change a row of a table or a measurement.
fn Trial.correct(edit self, name: Text) {
  var corrected = Map<Text, Int>()
  @generator.correct(edit corrected)
  scenarios.write_file("corrections", records.listing(corrected))
  expect output("load corrections") == ""
  for key, value in corrected { @plain.set(key, value) }

  key = "{@generator.pick([name, name, "t"])}/{@generator.pick(["-1", "0", "1"])}"
  match @generator.pick(["set", "remove"]) {
    "set" => @compare_change("set {key} 1", (edit plain) => plain.set(key, 1))
    else => @compare_change("remove {key}", (edit plain) => plain.remove(key))
  }
}

fn Trial.step(edit self) {
  name = @generator.pick(["hat", "vest"])
  match @generator.below(20) {
    0 => @compare_change("forget {name}", (edit plain) => plain.forget(name))
    1..=5 => @correct(name)
    6..=11 => @compare("refresh {name}", "check {name}", (edit plain) => plain.refresh(name))
    else => if @plain.open.has(name) { @end(name) } else { @begin(name) }
  }

  expect records.parse(output("list")) == @plain.stored
  expect output("status").lines().join(" ") == @plain.open.keys().sorted().join(" ")
  standings = @plain.kept.keys().sorted().map(kept => "{kept} {@plain.standing(kept)}")
  expect output("check").lines().join(", ") == standings.join(", ")
  @met.extend(standings)
}

// Returns the kinds of things that it met.
fn compare_with_keeping_model(seed: u64, steps: Int) -> List<Text> {
  var trial = Trial { generator: model.Generator(seed) }
  trial.correct("hat")
  for _ in 0..steps { trial.step() }

  // These two may feed each other, so the model has no order for them. But none may be left stale.
  before = output("list")
  if run_command("db refresh").exit_code == 0 {
    expect output("check").lines().all(line => line.ends_with(" current"))
  } else {
    expect output("list") == before
  }

  trial.met
}

test "kept calculations do what their model does" (seed: u64) with scenarios {
  with_empty_store(() => _ = compare_with_keeping_model(seed, 30))
}

test "a long run beside the model meets every refusal, removal and standing" with scenarios {
  set_time_limit(120s)
  with_empty_store(() => {
    met = compare_with_keeping_model(1, 2000)
    refusals = "set owned,remove owned,commit owned,keep owned,refresh owned,refresh stuck"
    feeding = "keep feeds_on_itself,refresh feeds_on_itself"
    others = "keep removes,refresh removes,hat current,hat stale,hat fails"
    for kind in "{refusals},{feeding},{others}".split(',') { expect met.has(kind) }
  })
}

// Keeps a random script that writes the table of its name. It reads the measurements, and the
// tables of the calculations before it.
fn Trial.keep_after(edit self, earlier: [Text], name: Text) {
  @generator.tables_read = earlier + ["t"]
  @generator.tables_tested = earlier + ["rare"]
  @generator.tables_written = [name]
  while not @plain.kept.has(name) {
    @fill_in(earlier + ["t", name])
    @begin_random_script(name)
    if @plain.open.has(name) {
      @compare("keep {name}", none, (edit plain) => plain.keep(name))
    }
  }
}

// Sets every row of these tables that nobody owns, so that there's something to take over.
fn Trial.fill_in(edit self, tables: [Text]) {
  var rows = Map<Text, Int>()
  for table in tables {
    for index in -1..=2 {
      (key, value) = ("{table}/{index}", @generator.below(4) - 1)
      @plain.set(key, value) catch _ { continue }
      rows[key] = value
    }
  }

  scenarios.write_file("corrections", records.listing(rows))
  expect output("load corrections") == ""
}

// Returns the kinds of things that it met.
fn compare_refreshing_all(seed: u64, batches: Int) -> List<Text> {
  var trial = Trial { generator: model.Generator(seed) }, order = List<Text>()
  while order.size < 3 {
    order.push_unique(trial.generator.pick(["body", "cuff", "hem"]))
  }

  for at, name in order { trial.keep_after(order[..at], name) }
  for _ in 0..batches {
    trial.fill_in(order + ["t"])
    outcome = run_command("db refresh")
    expected = trial.plain.refresh_all(order) catch first {
      // A later one may fail too, for a reason of its own.
      expect outcome.exit_code == 1 and outcome.stdout == ""
      suspects = trial.plain.unrefreshable(order)
      expect suspects.first() == first.name
      expect suspects.any(name => outcome.stderr.starts_with("restitch: can't refresh {name}: "))
      expect records.parse(output("list")) == trial.plain.stored
      trial.met.push("refusal")
      continue
    }

    expect outcome == CommandResult { stdout: expected }
    expect records.parse(output("list")) == trial.plain.stored
    expect output("check") == "body current\ncuff current\nhem current\n"
    trial.met.push(if order.is_sorted() { "in order" } else { "out of order" })
  }

  trial.met
}

test "refreshing them all is refreshing each after those that it reads" (seed: u64) with scenarios {
  with_empty_store(() => _ = compare_refreshing_all(seed, 6))
}

test "those trials meet refusals, and names that aren't in the order of reading" with scenarios {
  var met = List<Text>()
  for seed in 0..10 {
    with_empty_store(() => met.append(compare_refreshing_all(u64(seed), 6)))
  }

  expect met.has("refusal") and met.count(kind => kind == "out of order") >= 10
}
