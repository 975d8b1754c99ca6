// The commands on open transactions. Each returns what it has to print.
import io
import scan
import ./engine
import ./fresh
import ./keeping
import ./ownership
import ./parser
import ./report
import ./script { Script, evaluate }
import ./store { Catalog, Folder, Transaction }

// The script runs on a snapshot and holds no lock, so a long one keeps no tester waiting.
pub fn begin(folder: Folder, name: Str, source: Str) -> Text {
  // It saves the script's text, with every step of a run of it on the store's records.
  claim before store.save_transaction(_, _, saved) {
    saved.source == source
      and parser.parse(source) returns script
      and engine.are_sound(script, saved.steps)
      and any store.load(_) returned catalog {
        engine.is_run_of(script, catalog.records, saved.steps)
      }
  }

  // It doesn't put its snapshot back over a correction that was made while it ran.
  claim before store.save_catalog(_, now) {
    last store.load returned was and identical(now.records, was.records)
  }

  // The transaction is opened under its name, once its file is saved, and no other is disturbed.
  claim if succeeds { store.save_catalog returned _ }
  claim before store.save_catalog(_, now) {
    last store.save_transaction(_, number, _) returned _
      and now.open.get(name) == number
      and last store.load returned was
      and not was.open.has(name)
      and keeps_others_open(was, now, name)
  }

  script = parse(source)
  snapshot = store.load(folder).records
  outcome = engine.run(script, snapshot) catch stop {
    fail report.as_error(report.stopped(script, stop))
  }

  count = outcome.steps.size
  store.open_transaction(folder, name, Transaction { source, steps: outcome.steps })
  "began {name}: {count.with_noun("step", "steps")}\n"
}

// The repair holds the store's lock, so the records can't go stale again before it's saved.
pub fn commit(folder: Folder, name: Str) -> Text {
  // One save stores a fresh run's writes and ends the transaction.
  claim store.save_catalog.calls.size <= 1
  claim if succeeds { store.save_catalog returned _ }
  claim before store.save_catalog(_, now) {
    not now.open.has(name)
      and last store.load returned was
      and keeps_others_open(was, now, name)
      and last store.load_transaction(_, number) returned saved
      and was.open.get(name) == number
      and parser.parse(saved.source) returns script
      and if engine.are_sound(script, saved.steps) {
        engine.has_fresh_writes(script, was.records, now.records)
      }
  }

  // It saves nothing if it would write an owned record.
  claim before store.save_catalog(_, now) {
    repair_transaction returned _ and last store.load returned was and spares_calculations(was, now)
  }

  // Nothing is calculated but the repair of the transaction as it was loaded.
  claim never uses evaluate except [repair_transaction]
  claim before repair_transaction(_, repaired, _) {
    last store.load_transaction returned saved and identical(repaired, saved)
  }

  store.commit_transaction(folder, name, (transaction, edit catalog) => {
    repair_transaction(edit catalog, transaction, "committed {name}")
  })
}

// Repairs a transaction on all the records, and adds its writes as ordinary ones. Returns what to
// print.
fn repair_transaction(edit catalog: Catalog, transaction: Transaction, heading: Str) -> Text {
  // It only fails if a fresh run would, or would write an owned record.
  claim if parser.parse(transaction.source) returns script
      and engine.are_sound(script, transaction.steps)
      and fresh.run(script, (old catalog).records) is some(end) {
    fails == any key, _ in (old catalog).owners { end.writes.has(key) }
  }

  // Only the repair calculates, and it's given all of the saved steps to reuse.
  claim never uses evaluate except [engine.commit]
  claim before engine.commit(_, _, earlier) { identical(earlier, transaction.steps) }

  script = parse(transaction.source)
  outcome = engine.commit(script, edit catalog.records, transaction.steps) catch stop {
    fail report.as_error(report.stopped(script, stop))
  }

  ownership.refuse_if_any_owned(catalog, outcome.writes)

  report.repair(script, transaction.steps, outcome)
    + "{heading}: {report.totals(transaction.steps, outcome)}\n"
}

// Does what a commit would, to a copy of the catalog that's never saved. If the name is kept too,
// it does what a keep would.
pub fn preview(folder: Folder, name: Str) -> Text {
  claim io.Folder.save never called
  claim never uses files except [files.read, io.Folder.lock]

  (transaction, snapshot) = store.inspect_transaction(folder, name)
  var scratch = copy snapshot
  if scratch.kept.has(name) {
    keeping.repair_calculation(edit scratch, name, transaction, "would keep").1
  } else {
    repair_transaction(edit scratch, transaction, "would commit {name}")
  }
}

pub fn steps(folder: Folder, name: Str) -> Text {
  (transaction, _) = store.inspect_transaction(folder, name)
  report.feeds(parse(transaction.source), transaction.steps)
}

// Fails with a message that says where the script's mistake is.
pub fn parse(source: Str) -> Script {
  parser.parse(source) catch e {
    fail report.as_error(match e {
      scan.ParseError(at) => "line {at.line}, column {at.column}: {at.message}"
      TooDeep(_) => "the script is nested too deeply"
    })
  }
}

// The rest is only for the proofs.

// Every transaction but this one is open just if it was, and has the same file.
pub spec fn keeps_others_open(was: Catalog, now: Catalog, name: Str) -> Bool {
  every other: Text { other == name or now.open.get(other) == was.open.get(other) }
}

// The same calculations are kept and own the same records, and none of those has changed.
spec fn spares_calculations(was: Catalog, now: Catalog) -> Bool {
  identical(now.kept, was.kept)
    and identical(now.owners, was.owners)
    and every key, _ in was.owners { now.records.get(key) == was.records.get(key) }
}
