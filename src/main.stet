// The command line. Each command works out all of its output, and prints it once the store is free.
import cli
import error
import io
import ./keeping
import ./ownership
import ./records
import ./refresh_all
import ./store { Catalog }
import ./transactions

// Keeps whole numbers in a folder, and repairs calculations on them that have gone stale.
data Options { folder: cli.File, command: Command }

Options is cli.Cli { folder as "STORE", command as "COMMAND" }

type Command =
  | init  // make an empty store
  | set(key: RecordKey, value: Int)  // store one record
  | load(file: cli.File)  // store a file of KEY = NUMBER lines, all or none
  | remove(key: RecordKey)  // remove one record
  | get(key: RecordKey)  // print one record's number
  | list(key: RecordKey?)  // print all the records, or those at or below a key
  | begin(name: Name, script: cli.File)  // run a script, and keep it open as a transaction
  | steps(name: Name)  // list a transaction's steps, and what fed each one
  | preview(name: Name)  // list what a commit would do now, or a keep if the name is kept
  | commit(name: Name)  // repair a transaction, store its writes and list its steps
  | abort(name: Name)  // end a transaction, and store nothing
  | status  // list the open transactions
  | keep(name: Name)  // commit a transaction, and keep it as a calculation that owns its records
  | refresh(name: Name?)  // repair and store a kept calculation, or all of them if there's no name
  | check(name: Name?)  // say which kept calculations are stale, or list what a refresh would do
  | forget(name: Name)  // stop keeping a calculation, and leave its records

type Name = Text where records.is_key_part(it), "must be one word, such as sweater-2"

type RecordKey = Text
  where records.is_key(it), "must be like body/3/bust, with no leading zeros in a number"

// Only its owner's keep or refresh changes an owned record, and only those or `forget` release it.
spec fn respects_owners(command: Command, was: Catalog, now: Catalog) -> Bool {
  every key, owner in was.owners {
    match command {
      :keep(name) | :refresh(some(name)) if name == owner => true
      :refresh(none) if was.kept.has(owner) => true
      :forget(name) if name == owner =>
        now.records.get(key) == was.records.get(key) and not now.owners.has(key)
      else => now.records.get(key) == was.records.get(key) and now.owners.get(key) == owner
    }
  }
}

// A calculation stays kept, with the same script and steps, until its own keep, refresh or forget.
spec fn respects_kept(command: Command, was: Catalog, now: Catalog) -> Bool {
  every kept, number in was.kept {
    match command {
      :keep(name) | :refresh(some(name)) if name == kept => now.kept.has(kept)
      :refresh(none) => now.kept.has(kept)
      :forget(name) if name == kept => not now.kept.has(kept)
      else => now.kept.get(kept) == number
    }
  }
}

fn Command.access(self) -> store.Access {
  match self {
    :init => :creating
    :get(_) | :list(_) | :steps(_) | :preview(_) | :status | :check(_) => :reading
    else => :changing
  }
}

fn run(path: Path, command: Command) -> Text {
  // `init` reads no catalog, and only saves one in an empty folder.
  claim before store.save_catalog(_, now) {
    command is :init
      or (last store.load returned was
        and respects_owners(command, was, now)
        and respects_kept(command, was, now))
  }

  claim never uses io.Folder.save except [store.save_catalog, store.save_transaction]

  // The path may come to mean another store, so it's opened once, and no file is changed by name.
  claim store.open.calls.size <= 1
  claim never uses files except [
    files.read,
    store.open,
    io.Folder.lock,
    io.Folder.save,
    io.Folder.make_folders,
    io.Folder.remove,
  ]

  folder = store.open(path, command.access())
  match command {
    :init => store.create(folder)
    :set(key, value) => store.change(folder, (edit catalog) => {
      ownership.refuse_if_owned(catalog, key)
      catalog.records[key] = value
    })
    :load(file) => {
      loaded = records.parse(read_lines(file))
      store.change(folder, (edit catalog) => {
        ownership.refuse_if_any_owned(catalog, loaded)
        for key, value in loaded { catalog.records[key] = value }
      })
    }
    :remove(key) => store.change(folder, (edit catalog) => {
      ownership.refuse_if_owned(catalog, key)
      _ = catalog.records.swap_remove(key) else fail no_record(key)
    })
    :get(key) => return "{store.load(folder).records.get(key) else fail no_record(key)}\n"
    :list(key) => return records.listing(store.load(folder).records, key)
    :begin(name, script) => return transactions.begin(folder, name, read_lines(script))
    :steps(name) => return transactions.steps(folder, name)
    :preview(name) => return transactions.preview(folder, name)
    :commit(name) => return transactions.commit(folder, name)
    :abort(name) => store.abort_transaction(folder, name)
    :status => return store.load(folder).open.keys().sorted().map(name => "{name}\n").join("")
    :keep(name) => return keeping.keep(folder, name)
    :refresh(some(name)) => return keeping.refresh(folder, name)
    :refresh(none) => return refresh_all.run(folder)
    :check(some(name)) => return keeping.check(folder, name)
    :check(none) => return keeping.check_all(folder)
    :forget(name) => store.forget_calculation(folder, name)
  }

  ""
}

// CR LF comes before CR, so that it counts as one break.
const other_line_breaks: List<Text> = [
  "\r\n",
  "\r",
  "\u{b}",
  "\u{c}",
  "\u{85}",
  "\u{2028}",
  "\u{2029}",
]

// Reads a file that a person wrote, and ends its lines with LF, the only break that ends a comment.
// The parser can't do this, or an open transaction's saved script could change its meaning.
fn read_lines(file: cli.File) -> Text {
  var text = io.read_text(file.path())
  for line_break in other_line_breaks { text = text.replace(line_break, "\n") }
  text
}

fn no_record(key: Str) -> error.Error { error.other("there's no record {key}") }

fn main() -> u8 {
  options = cli.read<Options>("restitch") catch e { return cli.report(e) }
  output = run(options.folder.path(), options.command) catch e {
    return io.report(1, "restitch: {e}")
  }

  io.with_stdout(add => add(output)) catch e {
    return io.report(3, "restitch: the command was carried out, but its output was lost: {e}")
  }

  0
}
