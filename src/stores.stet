// The group's stores, as the pricing team keeps them.
import calls
import fields
import server/backend { Staff, Tx }
import ./state { Name, State, Store }

pub data ListedStore { key id: Text, name: Text }

pub ListedStore is fields.Fields

export query list(_: Staff, db: State) -> List<ListedStore> {
  db.stores.all_by(it => it.name).map(row => ListedStore { id: row.key(), name: row.value().name })
}

export mutation add(_: Staff, edit db: State, edit tx: Tx, name: Name) -> Text {
  if db.stores.find(it => it.name, state.name_key(name)) is not none {
    fail calls.invalid("There's already a store with that name.", field: "name")
  }

  id = tx.new_id()
  db.stores.insert(id, Store { name })
  id
}
