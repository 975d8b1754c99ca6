// The store's folder. Its file `catalog` has every record and names the open transactions and the
// kept calculations, and each change replaces that file in one step. So a commit stores its writes
// and ends its transaction together, and a crash leaves all of that or none of it.
//
// An open transaction or a kept calculation has a numbered file in transactions/. That's saved
// before the catalog names it, never changed, and removed after the catalog has stopped naming it.
// Only that file has the steps, so their number costs the tester nothing.
import bytes { Bytes }
import crc
import file_trees
import io
import ./engine { Steps }
import ./records { Records }

pub data Catalog {
  records: Records = Map(),
  open: Map<Text, Int> = Map(),  // The number of each open transaction's file, by its name.
  last_number: Int = 0,
  kept: Map<Text, Int> = Map(),     // The number of each kept calculation's file, by its name.
  owners: Map<Text, Text> = Map(),  // The calculation that owns a record, by the record's key.
}

Catalog is Bytes { is_saved = true }

// It holds no writes, so there are none that could go stale. A kept calculation is saved as one
// too.
pub data Transaction { source: Text, steps: Steps }
Transaction is Bytes { is_saved = true }

pub type StoreError =
  | not_a_store
  | not_empty
  | damaged(file: Text)
  | not_open(name: Text)
  | already_open(name: Text)
  | not_kept(name: Text)

pub StoreError is Shown {
  fn text(self) -> LogLine {
    match self {
      :not_a_store => "that folder isn't a store, so check its name or make one with init"
      :not_empty => "a new store needs an empty folder"
      :damaged(file) => "the store's file {file} is damaged, or was written by a later version"
      :not_open(name) => "no transaction called {name} is open"
      :already_open(name) => "a transaction called {name} is already open"
      :not_kept(name) => "no calculation called {name} is kept"
    }
  }
}

pub fn create(folder: Path) {
  io.make_folders(folder)
  _lock = io.lock("{folder}/")
  if not io.list_names(folder).all(name => file_trees.is_unfinished(name)) {
    fail StoreError.not_empty
  }

  save_catalog(folder, Catalog {})
}

pub fn load(folder: Path) -> Catalog {
  claim if succeeds {
    last io.read returned contents and decode_file<Catalog>(contents) == result
  }

  if not io.exists("{folder}/catalog") { fail StoreError.not_a_store }
  decode_file<Catalog>(io.read("{folder}/catalog")) else fail StoreError.damaged("catalog")
}

fn save_catalog(folder: Path, catalog: Catalog) {
  claim before io.save(_, contents, durable) { durable and contents == encode_file(catalog) }
  claim if succeeds { io.save returned _ }

  io.save("{folder}/catalog", encode_file(catalog))
}

// Every change goes through here, and waits for those before it. If `apply` fails, nothing is
// saved.
pub fn change<R: Owned, E>(folder: Path, apply: fn(edit Catalog) -> R fails E) -> R {
  // A transaction's file is only removed once the saved catalog has stopped naming it.
  claim before remove_transaction(_, number) {
    last save_catalog(_, saved) returned _
      and every _, needed in saved.open { needed != number }
      and every _, needed in saved.kept { needed != number }
  } except [apply]

  claim never uses io.remove except [remove_transaction, apply]

  _lock = lock(folder)
  var catalog = load(folder)
  answer = apply(edit catalog)
  save_catalog(folder, catalog)

  // The change is stored by now, so it mustn't be reported as failed. The next one will try again.
  remove_ended(folder, catalog) catch e { Log.line("restitch: couldn't tidy up: {e}") }
  answer
}

pub fn open_transaction(folder: Path, name: Str, transaction: Transaction) {
  change(folder, (edit catalog) => {
    if catalog.open.has(name) { fail StoreError.already_open(name) }
    catalog.last_number += 1
    catalog.open[name] = catalog.last_number
    save_transaction(folder, catalog.last_number, transaction)
  })
}

// Ends a transaction, in the same change as whatever `apply` does to the records.
pub fn commit_transaction<R: Owned, E>(
  folder: Path,
  name: Str,
  apply: fn(Transaction, edit Catalog) -> R fails E,
) -> R {
  change(folder, (edit catalog) => {
    number = catalog.open.swap_remove(name) else fail StoreError.not_open(name)
    apply(load_transaction(folder, number), edit catalog)
  })
}

// Ends a transaction and keeps its script, with the steps that `apply` returns. That's in the same
// change as whatever `apply` does to the records.
pub fn keep_transaction<R: Owned, E>(
  folder: Path,
  name: Str,
  apply: fn(Transaction, edit Catalog) -> (Steps, R) fails E,
) -> R {
  change(folder, (edit catalog) => {
    number = catalog.open.swap_remove(name) else fail StoreError.not_open(name)
    keep_from_file(folder, edit catalog, name, number, apply)
  })
}

// Gives a kept calculation the steps that `apply` returns, in the same way.
pub fn refresh_calculation<R: Owned, E>(
  folder: Path,
  name: Str,
  apply: fn(Transaction, edit Catalog) -> (Steps, R) fails E,
) -> R {
  change(folder, (edit catalog) => {
    number = catalog.kept.get(name) else fail StoreError.not_kept(name)
    keep_from_file(folder, edit catalog, name, number, apply)
  })
}

fn keep_from_file<R: Owned, E>(
  folder: Path,
  edit catalog: Catalog,
  name: Str,
  number: Int,
  apply: fn(Transaction, edit Catalog) -> (Steps, R) fails E,
) -> R {
  earlier = load_transaction(folder, number)
  (steps, answer) = apply(earlier, edit catalog)
  save_calculation(folder, edit catalog, name, Transaction { source: earlier.source, steps })
  answer
}

// The caller has to hold the lock, both here and in `save_calculation`.
pub fn load_calculation(folder: Path, catalog: Catalog, name: Str) -> Transaction {
  load_transaction(folder, catalog.kept.get(name) else fail StoreError.not_kept(name))
}

// The new steps get a new file, since the saved catalog needs the old one until it's replaced.
pub fn save_calculation(folder: Path, edit catalog: Catalog, name: Str, calculation: Transaction) {
  catalog.last_number += 1
  catalog.kept[name] = catalog.last_number
  save_transaction(folder, catalog.last_number, calculation)
}

// This doesn't read the transaction's file, so it works even if that's damaged.
pub fn abort_transaction(folder: Path, name: Str) {
  change(folder, (edit catalog) => {
    _ = catalog.open.swap_remove(name) else fail StoreError.not_open(name)
  })
}

// The catalog says who owns what, so this too works even if the calculation's file is damaged.
pub fn forget_calculation(folder: Path, name: Str) {
  change(folder, (edit catalog) => {
    _ = catalog.kept.swap_remove(name) else fail StoreError.not_kept(name)
    catalog.owners.retain((_, owner) => owner != name)
  })
}

// Returns an open transaction, and the catalog as it is now.
pub fn inspect_transaction(folder: Path, name: Str) -> (Transaction, Catalog) {
  _lock = lock(folder, shared: true)  // Otherwise a commit could remove its file meanwhile.
  catalog = load(folder)
  number = catalog.open.get(name) else fail StoreError.not_open(name)
  (load_transaction(folder, number), catalog)
}

// Returns a kept calculation, and the catalog as it is now.
pub fn inspect_calculation(folder: Path, name: Str) -> (Transaction, Catalog) {
  _lock = lock(folder, shared: true)
  catalog = load(folder)
  (load_calculation(folder, catalog, name), catalog)
}

// The files of the kept calculations, by name. They're decoded later and one at a time, since that
// would hold the lock for longer, and takes far more memory.
pub type KeptFiles { contents: Map<Text, List<u8>> }

// Returns none if its file is damaged, or couldn't be read.
pub fn KeptFiles.calculation(self, name: Str) -> Transaction? {
  decode_file<Transaction>(try @contents.get(name))
}

// Returns all the kept calculations, and the catalog as it is now.
pub fn inspect_calculations(folder: Path) -> (KeptFiles, Catalog) {
  _lock = lock(folder, shared: true)
  catalog = load(folder)
  var contents = Map<Text, List<u8>>()
  for name, number in catalog.kept {
    contents[name] = io.read("{folder}/transactions/{number}") catch _ { continue }
  }

  (KeptFiles { contents }, catalog)
}

fn load_transaction(folder: Path, number: Int) -> Transaction {
  claim if succeeds {
    last io.read returned contents and identical(decode_file<Transaction>(contents), some(result))
  }

  decode_file<Transaction>(io.read("{folder}/transactions/{number}"))
    else fail StoreError.damaged("transactions/{number}")
}

fn save_transaction(folder: Path, number: Int, transaction: Transaction) {
  claim before io.save(_, contents, durable) { durable and contents == encode_file(transaction) }
  claim if succeeds { io.save returned _ }

  io.make_folders("{folder}/transactions")
  io.save("{folder}/transactions/{number}", encode_file(transaction))
}

// Removes the files that the catalog has stopped naming, or that a crash kept it from naming.
fn remove_ended(folder: Path, catalog: Catalog) {
  if not io.exists("{folder}/transactions") { return }
  needed = Set.of(catalog.open.values() + catalog.kept.values())
  for name in io.list_names("{folder}/transactions") {
    if name.to_int() is some(number) and not needed.has(number) {
      remove_transaction(folder, number)
    }
  }
}

fn remove_transaction(folder: Path, number: Int) { io.remove("{folder}/transactions/{number}") }

fn lock(folder: Path, shared: Bool = false) -> io.Lock {
  io.lock("{folder}/", shared: shared) catch io.Error { reason: :missing, .. } {
    fail StoreError.not_a_store
  }
}

// A file starts with a checksum, since a flipped bit would otherwise read as another number.
fn encode_file<T: Bytes<bytes.Anywhere>>(value: T) -> List<u8> {
  body = bytes.encode(value)
  concat([crc.crc32c(0, body).le_bytes(), body])
}

// Returns none if the file is damaged.
fn decode_file<T: Bytes<bytes.Anywhere> + Owned>(contents: [u8]) -> T? {
  if (try contents.le32(0)) != crc.crc32c(0, contents[4..]) { return none }
  bytes.try_decode<T>(contents[4..])
}

pub proof fn a_catalog_reads_back(saved: Catalog) {
  claim decode_file<Catalog>(encode_file(saved)) == saved
}

// The steps' order matters too, since they refer to each other by position.
pub proof fn a_transaction_reads_back(saved: Transaction) {
  claim decode_file<Transaction>(encode_file(saved)) is some(loaded)
    and loaded.source == saved.source
    and loaded.steps.entry_list() == saved.steps.entry_list()

  prove encode_file(saved)[4..] == bytes.encode(saved)
}
