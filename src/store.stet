// The store's folder. Its file `catalog` has every record and names the open transactions and the
// kept calculations, and each change replaces that file in one step. So a commit stores its writes
// and ends its transaction together, and a crash leaves all of that or none of it.
//
// An open transaction or a kept calculation has a numbered file in transactions/. That's saved
// before the catalog names it, never changed, and removed after the catalog has stopped naming it.
// Only that file has the steps, so their number costs the tester nothing.
import bytes { Bytes }
import crc
import file_trees
import io
import ./engine { Steps }
import ./records { Records }

pub data Catalog {
  records: Records = Map(),
  open: Map<Text, Int> = Map(),  // The number of each open transaction's file, by its name.
  last_number: Int = 0,
  kept: Map<Text, Int> = Map(),     // The number of each kept calculation's file, by its name.
  owners: Map<Text, Text> = Map(),  // The calculation that owns a record, by the record's key.
}

Catalog is Bytes { is_saved = true }

// It holds no writes, so there are none that could go stale. A kept calculation is saved as one
// too.
pub data Transaction { source: Text, steps: Steps }
Transaction is Bytes { is_saved = true }

// A command opens the folder once, and reaches every file through that. By the time it saves, the
// path may lead to another store, such as a backup that has been restored.
pub type Folder { path: Path, files: io.Folder }

pub type StoreError =
  | not_a_store
  | replaced
  | not_empty
  | damaged(file: Text)
  | not_open(name: Text)
  | already_open(name: Text)
  | not_kept(name: Text)

pub StoreError is Shown {
  fn text(self) -> LogLine {
    match self {
      :not_a_store => "that folder isn't a store, so check its name or make one with init"
      :replaced => "the store's folder was moved or replaced meanwhile, so nothing was stored"
      :not_empty => "a new store needs an empty folder"
      :damaged(file) => "the store's file {file} is damaged, or was written by a later version"
      :not_open(name) => "no transaction called {name} is open"
      :already_open(name) => "a transaction called {name} is already open"
      :not_kept(name) => "no calculation called {name} is kept"
    }
  }
}

pub type Access = reading | changing | creating

pub fn open(path: Path, access: Access) -> Folder {
  files = open_files(path, access) catch e {
    if access is not :creating and e.reason is :missing | :not_folder {
      fail StoreError.not_a_store
    }

    fail e
  }

  Folder { path, files }
}

fn open_files(path: Path, access: Access) -> io.Folder {
  match access {
    :reading => io.Folder.open_to_read(path)
    :changing => io.Folder.open_to_edit(path)
    :creating => io.Folder.open_or_create(path)
  }
}

pub fn create(folder: Folder) {
  _lock = folder.files.lock()
  if not folder.files.list_names().all(name => file_trees.is_unfinished(name)) {
    fail StoreError.not_empty
  }

  save_catalog(folder, Catalog {})
}

pub fn load(folder: Folder) -> Catalog {
  claim if succeeds {
    last io.Folder.read returned contents and decode_file<Catalog>(contents) == result
  }

  if not folder.files.exists("catalog") { fail StoreError.not_a_store }
  decode_file<Catalog>(folder.files.read("catalog")) else fail StoreError.damaged("catalog")
}

fn save_catalog(folder: Folder, catalog: Catalog) {
  claim before io.Folder.save(_, _, contents, _, durable) {
    durable and contents == encode_file(catalog)
  }

  claim if succeeds { io.Folder.save returned _ }

  folder.files.save("catalog", encode_file(catalog))
}

// Every change goes through here, and waits for those before it. If `apply` fails, nothing is
// saved.
pub fn change<R: Owned, E>(folder: Folder, apply: fn(edit Catalog) -> R fails E) -> R {
  // A transaction's file is only removed once the saved catalog has stopped naming it.
  claim before remove_transaction(_, number) {
    last save_catalog(_, saved) returned _
      and every _, needed in saved.open { needed != number }
      and every _, needed in saved.kept { needed != number }
  } except [apply]

  claim never uses io.Folder.remove except [remove_transaction, apply]

  _lock = folder.files.lock()
  var catalog = load(folder)
  answer = apply(edit catalog)
  refuse_if_replaced(folder)
  save_catalog(folder, catalog)

  // The change is stored by now, so it mustn't be reported as failed. The next one will try again.
  remove_ended(folder, catalog) catch e { Log.line("restitch: couldn't tidy up: {e}") }
  answer
}

pub fn open_transaction(folder: Folder, name: Str, transaction: Transaction) {
  change(folder, (edit catalog) => {
    if catalog.open.has(name) { fail StoreError.already_open(name) }
    catalog.last_number += 1
    catalog.open[name] = catalog.last_number
    save_transaction(folder, catalog.last_number, transaction)
  })
}

// Ends a transaction, in the same change as whatever `apply` does to the records.
pub fn commit_transaction<R: Owned, E>(
  folder: Folder,
  name: Str,
  apply: fn(Transaction, edit Catalog) -> R fails E,
) -> R {
  change(folder, (edit catalog) => {
    number = catalog.open.swap_remove(name) else fail StoreError.not_open(name)
    apply(load_transaction(folder, number), edit catalog)
  })
}

// Ends a transaction and keeps its script, with the steps that `apply` returns. That's in the same
// change as whatever `apply` does to the records.
pub fn keep_transaction<R: Owned, E>(
  folder: Folder,
  name: Str,
  apply: fn(Transaction, edit Catalog) -> (Steps, R) fails E,
) -> R {
  change(folder, (edit catalog) => {
    number = catalog.open.swap_remove(name) else fail StoreError.not_open(name)
    keep_from_file(folder, edit catalog, name, number, apply)
  })
}

// Gives a kept calculation the steps that `apply` returns, in the same way.
pub fn refresh_calculation<R: Owned, E>(
  folder: Folder,
  name: Str,
  apply: fn(Transaction, edit Catalog) -> (Steps, R) fails E,
) -> R {
  change(folder, (edit catalog) => {
    number = catalog.kept.get(name) else fail StoreError.not_kept(name)
    keep_from_file(folder, edit catalog, name, number, apply)
  })
}

fn keep_from_file<R: Owned, E>(
  folder: Folder,
  edit catalog: Catalog,
  name: Str,
  number: Int,
  apply: fn(Transaction, edit Catalog) -> (Steps, R) fails E,
) -> R {
  earlier = load_transaction(folder, number)
  (steps, answer) = apply(earlier, edit catalog)
  save_calculation(folder, edit catalog, name, Transaction { source: earlier.source, steps })
  answer
}

// The caller has to hold the lock, both here and in `save_calculation`.
pub fn load_calculation(folder: Folder, catalog: Catalog, name: Str) -> Transaction {
  load_transaction(folder, catalog.kept.get(name) else fail StoreError.not_kept(name))
}

// The new steps get a new file, since the saved catalog needs the old one until it's replaced.
pub fn save_calculation(
  folder: Folder,
  edit catalog: Catalog,
  name: Str,
  calculation: Transaction,
) {
  catalog.last_number += 1
  catalog.kept[name] = catalog.last_number
  save_transaction(folder, catalog.last_number, calculation)
}

// This doesn't read the transaction's file, so it works even if that's damaged.
pub fn abort_transaction(folder: Folder, name: Str) {
  change(folder, (edit catalog) => {
    _ = catalog.open.swap_remove(name) else fail StoreError.not_open(name)
  })
}

// The catalog says who owns what, so this too works even if the calculation's file is damaged.
pub fn forget_calculation(folder: Folder, name: Str) {
  change(folder, (edit catalog) => {
    _ = catalog.kept.swap_remove(name) else fail StoreError.not_kept(name)
    catalog.owners.retain((_, owner) => owner != name)
  })
}

// Returns an open transaction, and the catalog as it is now.
pub fn inspect_transaction(folder: Folder, name: Str) -> (Transaction, Catalog) {
  _lock = folder.files.lock(shared: true)  // Otherwise a commit could remove its file meanwhile.
  catalog = load(folder)
  number = catalog.open.get(name) else fail StoreError.not_open(name)
  (load_transaction(folder, number), catalog)
}

// Returns a kept calculation, and the catalog as it is now.
pub fn inspect_calculation(folder: Folder, name: Str) -> (Transaction, Catalog) {
  _lock = folder.files.lock(shared: true)
  catalog = load(folder)
  (load_calculation(folder, catalog, name), catalog)
}

// The files of the kept calculations, by name. They're decoded later and one at a time, since that
// would hold the lock for longer, and takes far more memory.
pub type KeptFiles { contents: Map<Text, List<u8>> }

// Returns none if its file is damaged, or couldn't be read.
pub fn KeptFiles.calculation(self, name: Str) -> Transaction? {
  decode_file<Transaction>(try @contents.get(name))
}

// Returns all the kept calculations, and the catalog as it is now.
pub fn inspect_calculations(folder: Folder) -> (KeptFiles, Catalog) {
  _lock = folder.files.lock(shared: true)
  catalog = load(folder)
  var contents = Map<Text, List<u8>>()
  for name, number in catalog.kept {
    contents[name] = folder.files.read("transactions/{number}") catch _ { continue }
  }

  (KeptFiles { contents }, catalog)
}

fn load_transaction(folder: Folder, number: Int) -> Transaction {
  claim if succeeds {
    last io.Folder.read returned contents
      and identical(decode_file<Transaction>(contents), some(result))
  }

  decode_file<Transaction>(folder.files.read("transactions/{number}"))
    else fail StoreError.damaged("transactions/{number}")
}

fn save_transaction(folder: Folder, number: Int, transaction: Transaction) {
  claim before io.Folder.save(_, _, contents, _, durable) {
    durable and contents == encode_file(transaction)
  }

  claim if succeeds { io.Folder.save returned _ }

  folder.files.make_folders("transactions")
  folder.files.save("transactions/{number}", encode_file(transaction))
}

// Removes the files that the catalog has stopped naming, or that a crash kept it from naming.
fn remove_ended(folder: Folder, catalog: Catalog) {
  if not folder.files.exists("transactions") { return }
  needed = Set.of(catalog.open.values() + catalog.kept.values())
  for name in folder.files.list_names("transactions") {
    if name.to_int() is some(number) and not needed.has(number) {
      remove_transaction(folder, number)
    }
  }
}

fn remove_transaction(folder: Folder, number: Int) { folder.files.remove("transactions/{number}") }

// A change that was acknowledged in a folder that had been moved aside would look lost.
fn refuse_if_replaced(folder: Folder) {
  if io.stat(folder.path) is some(named) and folder.files.stat() is some(opened) {
    if named.is_same_file(opened) { return }
  }

  fail StoreError.replaced
}

// A file starts with a checksum, since a flipped bit would otherwise read as another number.
fn encode_file<T: Bytes<bytes.Anywhere>>(value: T) -> List<u8> {
  body = bytes.encode(value)
  concat([crc.crc32c(0, body).le_bytes(), body])
}

// Returns none if the file is damaged.
fn decode_file<T: Bytes<bytes.Anywhere> + Owned>(contents: [u8]) -> T? {
  if (try contents.le32(0)) != crc.crc32c(0, contents[4..]) { return none }
  bytes.try_decode<T>(contents[4..])
}

pub proof fn a_catalog_reads_back(saved: Catalog) {
  claim decode_file<Catalog>(encode_file(saved)) == saved
}

// The steps' order matters too, since they refer to each other by position.
pub proof fn a_transaction_reads_back(saved: Transaction) {
  claim decode_file<Transaction>(encode_file(saved)) is some(loaded)
    and loaded.source == saved.source
    and loaded.steps.entry_list() == saved.steps.entry_list()

  prove encode_file(saved)[4..] == bytes.encode(saved)
}
