// These tests break each rule on purpose. The mutations never do, so nothing else would notice if a
// rule were weakened or removed.

fn sample_state() -> State {
  var sample = State {}
  sample.stores.insert("harbor", Store { name: "Harbor" })
  sample.products.insert("milk", Product {
    details: Details { name: "Milk", code: "1" },
    latest: 0,
  })

  sample.announcements.insert(("milk", 0), announced(3.00))
  put_shelf(edit sample, "harbor", Shelf.starting_at(3.00, start))
  sample
}

const start = Moment.epoch()

fn announced(price: Price, by: Str = "pat") -> Announcement {
  Announcement { price, due: start, note: "", by, at: start }
}

fn put_shelf(edit db: State, store_id: Str, shelf: Shelf) {
  db.shelves.put((store_id, "milk"), Private(store_id, shelf))
}

// Raises milk to $4.00, without telling any store.
fn announce_quietly(edit db: State, by: Str = "pat") {
  _ = db.products.update("milk", product => { product.latest = 1 })
  db.announcements.insert(("milk", 1), announced(4.00, by))
}

fn announce(edit db: State, by: Str = "pat") {
  announce_quietly(edit db, by)
  put_shelf(edit db, "harbor", Shelf { ..Shelf.starting_at(3.00, start), target: 4.00 })
}

// Returns the name of the rule that this edit breaks, if there is one.
fn broken_by(user_id: Str, role: Role, make_edit: fn(edit State)) -> Text? {
  before = sample_state()
  var after = copy before, tx = saved_state.fake_tx(user_id, start, role.rank)
  make_edit(edit after)
  saved_state.run_rules(before, after, edit tx)
  tx.broken_rule.map(rule => "{rule.text()}")
}

test "only the pricing team can set someone else's name" {
  expect broken_by("ann", :worker, db => db.names.put("ann", "Ann")) is none
  expect broken_by("pat", :pricing, db => db.names.put("ann", "Ann")) is none
  expect broken_by("bo", :worker, db => db.names.put("ann", "Ann"))
    == "only the pricing team can set someone else's name"
}

test "nobody but an admin chooses their own store" {
  rule = "nobody but an admin chooses their own store"
  expect broken_by("pat", :pricing, db => db.placements.put("bo", "harbor")) is none
  expect broken_by("pat", :admin, db => db.placements.put("pat", "harbor")) is none
  expect broken_by("pat", :pricing, db => db.placements.put("pat", "harbor")) == rule
  expect broken_by("bo", :worker, db => db.placements.put(each("bo", "cy"), "harbor")) == rule
}

test "only the pricing team adds or changes a store" {
  rule = "only the pricing team adds or changes a store"
  renamed = Store { name: "Quay" }
  expect broken_by("pat", :pricing, db => db.stores.put("harbor", renamed)) is none
  expect broken_by("ann", :worker, db => db.stores.put("harbor", renamed)) == rule
  expect broken_by("ann", :worker, db => db.stores.put("quay", renamed)) == rule
  expect broken_by("pat", :pricing, db => db.stores.remove("harbor")) == rule
}

test "only the pricing team keeps products and announces prices" {
  rule = "only the pricing team keeps products and announces prices"
  expect broken_by("pat", :pricing, db => announce(edit db)) is none
  expect broken_by("ann", :worker, db => announce(edit db, by: "ann")) == rule
  expect broken_by("pat", :pricing, db => announce(edit db, by: "ann")) == rule
  expect broken_by("ann", :worker, db => {
    _ = db.products.update("milk", it => { it.details.name = "Tea" })
  }) == rule
}

test "history is never edited or removed" {
  expect broken_by("pat", :admin, db => db.announcements.put(("milk", 0), announced(2.00)))
    == "history is never edited or removed"
}

test "a shelf belongs to its store" {
  misfiled = Private("quay", Shelf.starting_at(3.00, start))
  expect broken_by("pat", :admin, db => db.shelves.put(("harbor", "milk"), misfiled))
    == "a shelf belongs to its store"
}

test "a product knows its latest announcement" {
  expect broken_by("pat", :pricing, db => db.announcements.put(("milk", 1), announced(2.00)))
    == "a product knows its latest announcement"
}

test "every store is led to each product's latest price" {
  rule = "every store is led to each product's latest price"
  astray = Shelf { ..Shelf.starting_at(3.00, start), target: 9.00 }
  expect broken_by("pat", :pricing, db => announce_quietly(edit db)) == rule
  expect broken_by("pat", :pricing, db => put_shelf(edit db, "harbor", astray)) == rule
  expect broken_by("pat", :pricing, db => db.stores.put("quay", Store { name: "Quay" })) == rule
}
