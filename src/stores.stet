// The group's stores, as the pricing team keeps them.
import calls
import fields
import server/backend { Staff, Tx }
import server/private_rows { Private }
import ./shelves { Shelf }
import ./state { Name, State, Store }

pub data ListedStore { key id: Text, name: Text }

pub ListedStore is fields.Fields

export query list(_: Staff, db: State) -> List<ListedStore> {
  db.stores.all_by(it => it.name).map(row => ListedStore { id: row.key(), name: row.value().name })
}

// A new store starts with the latest prices on its labels and in its registers.
export mutation add(_: Staff, edit db: State, edit tx: Tx, name: Name) -> Text {
  if db.stores.find(it => it.name, state.name_key(name)) is not none {
    fail calls.invalid("There's already a store with that name.", field: "name")
  }

  id = tx.new_id()
  db.stores.insert(id, Store { name })
  spec earlier = db.shelves
  for product_id, product in db.products.all().to_map() {
    invariant state.only_adds_finished(earlier, db.shelves)

    latest = db.latest_announcement(product_id, product)
    db.shelves.insert((id, product_id), Private(id, Shelf.starting_at(latest.price, latest.due)))
  }

  id
}
