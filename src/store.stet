// The store's folder. Its file `catalog` has every record, and each change replaces that file in
// one step. So a reader needs no lock, and a crash leaves all of a change or none of it.
import bytes { Bytes }
import crc
import file_trees
import io
import ./records { Records }

pub data Catalog { records: Records = Map() }
Catalog is Bytes { is_saved = true }

pub type StoreError = not_a_store | not_empty | damaged(file: Text)

pub StoreError is Shown {
  fn text(self) -> LogLine {
    match self {
      :not_a_store => "that folder isn't a store, so check its name or make one with init"
      :not_empty => "a new store needs an empty folder"
      :damaged(file) => "the store's file {file} is damaged, or was written by a later version"
    }
  }
}

pub fn create(folder: Path) {
  io.make_folders(folder)
  _lock = io.lock("{folder}/")
  if not io.list_names(folder).all(name => file_trees.is_unfinished(name)) {
    fail StoreError.not_empty
  }

  save_file("{folder}/catalog", Catalog {})
}

pub fn load(folder: Path) -> Catalog {
  if not io.exists("{folder}/catalog") { fail StoreError.not_a_store }
  load_file<Catalog>("{folder}/catalog") else fail StoreError.damaged("catalog")
}

// Every change goes through here, and waits for those before it. If `apply` fails, nothing is
// saved.
pub fn change<R: Owned, E>(folder: Path, apply: fn(edit Catalog) -> R fails E) -> R {
  _lock = io.lock("{folder}/") catch io.Error { reason: :missing, .. } {
    fail StoreError.not_a_store
  }

  var catalog = load(folder)
  answer = apply(edit catalog)
  save_file("{folder}/catalog", catalog)
  answer
}

// A file starts with a checksum, since a flipped bit would otherwise read as another number.
fn save_file<T: Bytes<bytes.Anywhere>>(path: Path, value: T) {
  body = bytes.encode(value)
  io.save(path, concat([crc.crc32c(0, body).le_bytes(), body]))
}

// Returns none if the file is damaged.
fn load_file<T: Bytes<bytes.Anywhere> + Owned>(path: Path) -> T? {
  contents = io.read(path)
  if (try contents.le32(0)) != crc.crc32c(0, contents[4..]) { return none }
  bytes.try_decode<T>(contents[4..])
}
