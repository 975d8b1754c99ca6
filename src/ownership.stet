// Which records a kept calculation owns, and what it may write.
import ./records { Records }
import ./store { Catalog }

pub data AlreadyOwned { key: Text, owner: Text }

pub AlreadyOwned is Shown {
  fn text(self) -> LogLine {
    "the record {@key} is owned by the kept calculation {@owner}"
  }
}

pub fn refuse_if_owned(catalog: Catalog, key: Str) {
  if catalog.owners.get(key) is some(owner) { fail AlreadyOwned { key, owner } }
}

pub fn refuse_if_any_owned(catalog: Catalog, writes: Records) {
  for key, _ in writes { refuse_if_owned(catalog, key) }
}

// Takes a calculation's records out of the catalog, and returns them.
pub fn withdraw(edit catalog: Catalog, name: Str) -> Records {
  var owned = Records()
  for key, owner in catalog.owners {
    if owner == name {
      owned[key] = catalog.records.swap_remove(key) else panic("an owned record exists")
    }
  }

  for key, _ in owned { catalog.owners.swap_remove(key) }
  owned
}

// Puts records in the catalog, as a calculation's own.
pub fn deposit(edit catalog: Catalog, name: Str, owned: Records) {
  for key, value in owned {
    catalog.records[key] = value
    catalog.owners[key] = name
  }
}
