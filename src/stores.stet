// The group's stores, as the pricing team keeps them.
import calls { Edit }
import server/backend { Staff, Tx, User }
import server/private_rows { Private }
import ./access
import ./shelves { Shelf }
import ./state { Name, State, Store }

pub data StoreDetails { name: Name, is_closed: Bool = false }

pub fn StoreDetails.new(store: Store) -> StoreDetails {
  StoreDetails { name: store.name, is_closed: store.is_closed }
}

pub data ListedStore { key id: Text, name: Text }

export query list(_: Staff, db: State) -> List<ListedStore> {
  db.stores.all_by(it => it.name).map(row => ListedStore { id: row.key(), name: row.value().name })
}

// A new store starts with the latest prices on its labels and in its registers.
export mutation add(_: Staff, edit db: State, edit tx: Tx, name: Name) -> Text {
  claim if succeeds and (old db).leads_to_latest() { db.leads_to_latest() }

  id = tx.new_id()
  check_name_is_free(db, id, name)
  db.stores.insert(id, Store { name })
  spec earlier = db.shelves
  product_ids = db.products.all().keys()
  for done, product_id in product_ids {
    invariant state.only_adds_finished(earlier, db.shelves)
    invariant every key: (Text, Text) {
      if key.0 == id and product_ids[..done].has(key.1) {
        db.is_led(key.0, key.1)
      } else {
        db.shelves.row(key) == earlier.row(key)
      }
    }

    latest = db.latest_announcement(product_id, access.product(db, product_id))
    db.shelves.insert((id, product_id), Private(id, Shelf.starting_at(latest.price, latest.due)))
  }

  id
}

export mutation update(
  staff: Staff,
  edit db: State,
  id: Text,
  change: Edit<StoreDetails>,
) -> StoreDetails {
  changed = change.over(StoreDetails(access.store(db, User.of_staff(staff), id)))
  check_name_is_free(db, id, changed.name)
  db.stores.put(id, Store { name: changed.name, is_closed: changed.is_closed })
  changed
}

fn check_name_is_free(db: State, id: Str, name: Str) {
  if db.stores.find(it => it.name, state.name_key(name)) is some((other_id, _)) and other_id != id {
    fail calls.invalid("There's already a store with that name.", field: "name")
  }
}
