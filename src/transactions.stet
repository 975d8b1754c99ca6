// The commands on transactions. Each returns what it has to print.
import error
import scan
import system
import ./engine { Stopped }
import ./parser
import ./records { Records }
import ./report
import ./script { Script }
import ./store { Transaction }

// The script runs on a snapshot and holds no lock, so a long one keeps no tester waiting.
pub fn begin(folder: Path, name: Str, source: Str) -> Text {
  script = parse(source)
  snapshot = store.load(folder).records
  outcome = engine.run(script, snapshot) catch stop { fail explain(script, stop) }
  count = outcome.steps.size
  store.open_transaction(folder, name, Transaction { source, steps: outcome.steps })
  "began {name}: {count.with_noun("step", "steps")}\n"
}

// The repair holds the store's lock, so the records can't go stale again before it's saved.
pub fn commit(folder: Path, name: Str) -> Text {
  store.commit_transaction(folder, name, (transaction, edit stored) => {
    repair_into(edit stored, transaction, "committed {name}")
  })
}

// Does what a commit would, to a copy of the records that's never saved.
pub fn preview(folder: Path, name: Str) -> Text {
  (transaction, snapshot) = store.inspect_transaction(folder, name)
  var scratch = copy snapshot
  repair_into(edit scratch, transaction, "would commit {name}")
}

pub fn steps(folder: Path, name: Str) -> Text {
  (transaction, _) = store.inspect_transaction(folder, name)
  report.feeds(parse(transaction.source), transaction.steps)
}

fn repair_into(edit stored: Records, transaction: Transaction, heading: Str) -> Text {
  script = parse(transaction.source)
  outcome = engine.commit(script, edit stored, transaction.steps) catch stop {
    fail explain(script, stop)
  }

  report.repair(script, transaction.steps, outcome)
    + "{heading}: {report.totals(transaction.steps, outcome)}\n"
}

fn parse(source: Str) -> Script {
  parser.parse(source) catch e {
    fail refusal(match e {
      scan.ParseError(at) => "line {at.line}, column {at.column}: {at.message}"
      TooDeep(_) => "the script is nested too deeply"
    })
  }
}

fn explain(script: Script, stop: Stopped) -> error.Error { refusal(report.stopped(script, stop)) }

fn refusal(message: Str) -> error.Error { error.other(system.unquoted_line(message)) }
