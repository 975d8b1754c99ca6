// Which records a kept calculation owns, and what it may write.
import ./records { Records }
import ./store { Catalog }

// Takes a calculation's records out of the catalog, and returns them.
pub fn withdraw(edit catalog: Catalog, name: Str) -> Records {
  var owned = Records()
  for key, owner in catalog.owners {
    if owner == name {
      owned[key] = catalog.records.swap_remove(key) else panic("an owned record exists")
    }
  }

  for key, _ in owned { catalog.owners.swap_remove(key) }
  owned
}

// Puts records in the catalog, as a calculation's own.
pub fn deposit(edit catalog: Catalog, name: Str, owned: Records) {
  for key, value in owned {
    catalog.records[key] = value
    catalog.owners[key] = name
  }
}
