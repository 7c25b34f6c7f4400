// These tests break each rule on purpose. The mutations never do, so nothing else would notice if a
// rule were weakened or removed.

fn sample_state() -> State {
  var sample = State {}
  sample.stores.insert("harbor", Store { name: "Harbor" })
  sample.products.insert("milk", Product {
    details: Details { name: "Milk", code: "1" },
    latest: 0,
  })

  sample.announcements.insert(("milk", 0), announced(3.00))
  put_shelf(edit sample, "harbor", Shelf.starting_at(3.00, start))
  sample.placements.insert("ann", "harbor")
  sample.placements.insert("cy", "quay")
  announce(edit sample, 1, 4.00)
  confirm(edit sample, 1, label_raised())
  start_round(edit sample, 1, ["milk"])
  sample
}

const start = Moment.epoch()

fn announced(price: Price, by: Str = "pat") -> Announcement {
  Announcement { price, due: start, note: "", by, at: start }
}

fn put_shelf(edit db: State, store_id: Str, shelf: Shelf) {
  db.shelves.put((store_id, "milk"), Private(store_id, shelf))
}

fn harbor_shelf(db: State) -> Shelf {
  stored = db.shelves.get(("harbor", "milk")) else panic("the sample has it")
  stored.read(private_rows.read_as("harbor")) else panic("it's Harbor's")
}

// Saves a price without telling any store.
fn announce_quietly(edit db: State, number: Int, price: Price, by: Str = "pat") {
  _ = db.products.update("milk", product => { product.latest = number })
  db.announcements.put(("milk", number), announced(price, by))
}

fn announce(edit db: State, number: Int, price: Price, by: Str = "pat") {
  announce_quietly(edit db, number, price, by)
  put_shelf(edit db, "harbor", Shelf { ..harbor_shelf(db), target: price })
}

fn label_raised(by: Str = "ann") -> Confirmation {
  outcome = Pair { label: 4.00, register: 3.00 }
  Confirmation { place: :label, announcement: 1, price: 4.00, outcome, by, at: start }
}

// Saves a confirmation without changing the shelf.
fn confirm_quietly(edit db: State, number: Int, confirmed: Confirmation) {
  db.confirmations.put(("harbor", "milk", number), Private("harbor", confirmed))
}

fn confirm(edit db: State, number: Int, confirmed: Confirmation) {
  confirm_quietly(edit db, number, confirmed)
  shelf = harbor_shelf(db).after_confirmation(confirmed.place, confirmed.price, start)
  put_shelf(edit db, "harbor", shelf)
}

fn raising(by: Str = "ann", finished_by: Text? = none) -> Round {
  finished = finished_by.map(id => Stamp { by: id, at: start })
  Round { kind: :raise_registers, aisle: none, started: Stamp { by, at: start }, finished }
}

fn put_round(edit db: State, number: Int, round: Round) {
  db.rounds.put(("harbor", number), Private("harbor", round))
}

const to_raise = RoundRow { was: 3.00, announcement: 1 }

fn put_row(edit db: State, number: Int, product_id: Str, row: RoundRow) {
  db.round_rows.put(("harbor", number, product_id), Private("harbor", row))
}

fn start_round(edit db: State, number: Int, product_ids: [Text], by: Str = "ann") {
  put_round(edit db, number, raising(by))
  for id in product_ids { put_row(edit db, number, id, to_raise) }
}

// Returns the name of the first rule that an edit breaks, if there is one.
fn broken_from(before: State, edit tx: saved_state.Tx, make_edit: fn(edit State)) -> Text? {
  var after = copy before
  make_edit(edit after)
  saved_state.run_rules(before, after, edit tx)
  tx.broken_rule.map(rule => "{rule.text()}")
}

// The same for an edit that someone makes to the sample, or to `before`.
fn broken_by(
  user_id: Str,
  role: Role,
  make_edit: fn(edit State),
  before: State = sample_state(),
) -> Text? {
  var tx = saved_state.fake_tx(user_id, start, role.rank)
  broken_from(before, edit tx, make_edit)
}

test "only the pricing team can set someone else's name" {
  expect broken_by("ann", :worker, db => db.names.put("ann", "Ann")) is none
  expect broken_by("pat", :pricing, db => db.names.put("ann", "Ann")) is none
  expect broken_by("bo", :worker, db => db.names.put("ann", "Ann"))
    == "only the pricing team can set someone else's name"
}

test "nobody but an admin chooses their own store" {
  rule = "nobody but an admin chooses their own store"
  expect broken_by("pat", :pricing, db => db.placements.put("bo", "harbor")) is none
  expect broken_by("pat", :admin, db => db.placements.put("pat", "harbor")) is none
  expect broken_by("pat", :pricing, db => db.placements.put("pat", "harbor")) == rule
  expect broken_by("bo", :worker, db => db.placements.put(each("bo", "cy"), "harbor")) == rule
}

// The same for an edit that's given the id of a new member, who has `their_role`.
fn broken_for_member(role: Role, their_role: Role, make_edit: fn(edit State, Str)) -> Text? {
  var tx = saved_state.fake_tx("pat", start, role.rank)
  id = members.add_account(edit tx, "sam@example.com", members.no_password(), database).id
  members.set_role(edit tx, id, their_role.rank, members.allowed_by_app(), database)
  broken_from(sample_state(), edit tx, db => make_edit(edit db, id))
}

test "only an admin places someone who isn't store staff" {
  expect broken_for_member(:pricing, :worker, (db, id) => db.placements.put(id, "harbor")) is none
  expect broken_for_member(:admin, :pricing, (db, id) => db.placements.put(id, "harbor")) is none
  expect broken_for_member(:pricing, :pricing, (db, id) => db.placements.put(id, "harbor"))
    == "only an admin places someone who isn't store staff"
}

test "only an admin gives roles" {
  expect broken_for_member(:admin, each(:pricing, :admin), (_, _) => {}) is none
  expect broken_for_member(:pricing, :pricing, (_, _) => {}) == "only an admin gives roles"
}

// The same for the sponsors of an open invitation, which `was` has before Pat's edit.
fn broken_for_invitation(role: Role, was: Sponsors?, row: Sponsors?) -> Text? {
  var before = sample_state(), tx = saved_state.fake_tx("pat", start, role.rank)
  id = members.add_account(edit tx, "sam@example.com", members.no_password(), database).id
  if was is some(sponsors) { before.sponsors.put(id, sponsors) }
  broken_from(before, edit tx, db => {
    if row is some(sponsors) { db.sponsors.put(id, sponsors) } else { db.sponsors.remove(id) }
  })
}

test "an open invitation keeps the name of whoever sent it" {
  rule = "an open invitation keeps the name of whoever sent it"
  (by_pat, by_bo) = (Sponsors { sender: "pat" }, Sponsors { sender: "bo" })
  expect broken_for_invitation(:pricing, each(none, some(by_bo)), by_pat) is none
  expect broken_for_invitation(:admin, by_bo, Sponsors { ..by_bo, raiser: "pat" }) is none
  expect broken_for_invitation(:worker, none, by_pat) == rule
  expect broken_for_invitation(:admin, none, by_bo) == rule
  expect broken_for_invitation(:admin, by_bo, none) == rule
  expect broken_for_invitation(:admin, by_bo, Sponsors { ..by_bo, raiser: "cy" }) == rule
  expect broken_for_invitation(:admin, by_bo, Sponsors { sender: "cy", raiser: "pat" }) == rule
}

test "only the pricing team adds or changes a store" {
  rule = "only the pricing team adds or changes a store"
  renamed = Store { name: "Quay" }
  expect broken_by("pat", :pricing, db => db.stores.put("harbor", renamed)) is none
  expect broken_by("ann", :worker, db => db.stores.put("harbor", renamed)) == rule
  expect broken_by("ann", :worker, db => db.stores.put("quay", renamed)) == rule
  expect broken_by("pat", :pricing, db => db.stores.remove("harbor")) == rule
}

test "only the pricing team keeps products and announces prices" {
  rule = "only the pricing team keeps products and announces prices"
  expect broken_by("pat", :pricing, db => announce(edit db, 2, 5.00)) is none
  expect broken_by("ann", :worker, db => announce(edit db, 2, 5.00, by: "ann")) == rule
  expect broken_by("pat", :pricing, db => announce(edit db, 2, 5.00, by: "ann")) == rule
  expect broken_by("ann", :worker, db => {
    _ = db.products.update("milk", it => { it.details.name = "Tea" })
  }) == rule
}

test "history is never edited or removed" {
  expect broken_by("pat", :admin, db => db.announcements.put(("milk", 0), announced(2.00)))
    == "history is never edited or removed"
  expect broken_by("ann", :worker, db => db.confirmations.remove(("harbor", "milk", 1)))
    == "history is never edited or removed"
}

test "a shelf belongs to its store" {
  misfiled = Private("quay", Shelf.starting_at(3.00, start))
  expect broken_by("pat", :admin, db => db.shelves.put(("harbor", "milk"), misfiled))
    == "a store's prices are the last that it confirmed"
}

test "a product knows its latest announcement" {
  expect broken_by("pat", :pricing, db => db.announcements.put(("milk", 2), announced(2.00)))
    == "a product knows its latest announcement"
}

test "every store is led to each product's latest price" {
  rule = "every store is led to each product's latest price"
  astray = Shelf { ..harbor_shelf(sample_state()), target: 9.00 }
  expect broken_by("pat", :pricing, db => announce_quietly(edit db, 2, 5.00)) == rule
  expect broken_by("pat", :pricing, db => put_shelf(edit db, "harbor", astray)) == rule
  expect broken_by("pat", :pricing, db => db.stores.put("quay", Store { name: "Quay" })) == rule
}

test "staff confirm only for their own store, in their own name" {
  rule = "staff confirm only for their own store, in their own name"
  expect broken_by("ann", :worker, db => confirm(edit db, 2, label_raised())) is none
  expect broken_by("ann", :worker, db => confirm(edit db, 2, label_raised(by: "cy"))) == rule
  expect broken_by("cy", :worker, db => confirm(edit db, 2, label_raised(by: "cy"))) == rule
  expect broken_by("pat", :admin, db => confirm(edit db, 2, label_raised(by: "pat"))) == rule
}

test "a confirmed price is one that was announced" {
  older = Confirmation { ..label_raised(), announcement: 0, price: 3.00 }
  expect broken_by("ann", :worker, db => confirm(edit db, 2, older)) is none
  expect broken_by("ann", :worker, db => confirm(edit db, 2, Confirmation { ..older, price: 4.00 }))
    == "a confirmed price is one that was announced"
}

test "a store's prices are the last that it confirmed" {
  rule = "a store's prices are the last that it confirmed"
  finished = Shelf { ..harbor_shelf(sample_state()), pair: Pair.both(4.00) }
  expect broken_by("pat", :admin, db => put_shelf(edit db, "harbor", finished)) == rule
  expect broken_by("ann", :worker, db => confirm_quietly(edit db, 2, label_raised())) == rule
  expect broken_by("ann", :worker, db => {
    confirm_quietly(edit db, 2, label_raised())
    put_shelf(edit db, "harbor", Shelf { ..finished, confirmations: 2 })
  }) == rule
}

test "only a store's staff work its rounds, in their own name" {
  rule = "only a store's staff work its rounds, in their own name"
  expect broken_by("ann", :worker, db => start_round(edit db, 2, ["tea"])) is none
  expect broken_by("ann", :worker, db => put_round(edit db, 1, raising(finished_by: "ann"))) is none
  expect broken_by("ann", :worker, db => start_round(edit db, 2, ["tea"], by: "cy")) == rule
  expect broken_by("ann", :worker, db => put_round(edit db, 1, raising(finished_by: "cy"))) == rule
  expect broken_by("cy", :worker, db => start_round(edit db, 2, ["tea"], by: "cy")) == rule
  expect broken_by("pat", :admin, db => put_round(edit db, 1, raising(finished_by: "pat"))) == rule
  expect broken_by("cy", :worker, db => put_row(edit db, 1, "tea", to_raise)) == rule
}

test "a round changes only by being finished and recorded" {
  rule = "a round changes only by being finished and recorded"
  lowering = Round { ..raising(finished_by: "ann"), kind: :lower_registers }
  altered = each(RoundRow { ..to_raise, announcement: 0 }, RoundRow { ..to_raise, was: 2.00 })
  expect broken_by("ann", :worker, db => put_round(edit db, 1, lowering)) == rule
  expect broken_by("ann", :worker, db => put_row(edit db, 1, "milk", altered)) == rule
  expect broken_by("ann", :worker, db => put_row(edit db, 1, "tea", to_raise)) == rule
  expect broken_by("ann", :worker, db => put_row(edit db, 2, "tea", to_raise)) == rule
  expect broken_by("ann", :worker, db => db.round_rows.remove(("harbor", 1, "milk"))) == rule
}

test "no product is in two of a store's open rounds" {
  expect broken_by("ann", :worker, db => start_round(edit db, 2, ["tea", "milk"]))
    == "no product is in two of a store's open rounds"
  expect broken_by("ann", :worker, db => {
    put_round(edit db, 1, raising(finished_by: "ann"))
    start_round(edit db, 2, ["milk"])
  }) is none
}

// Saves a confirmation, and finishes round 1 with its row pointing at confirmation `number`.
fn record_row(edit db: State, number: Int, confirmed: Confirmation) {
  confirm(edit db, harbor_shelf(db).confirmations + 1, confirmed)
  put_row(edit db, 1, "milk", RoundRow { ..to_raise, confirmation: number })
  put_round(edit db, 1, raising(finished_by: "ann"))
}

test "a row is recorded once, by a new confirmation of its price" {
  rule = "a row is recorded once, by a new confirmation of its price"
  raised = Confirmation { ..label_raised(), place: :register }
  older = Confirmation { ..raised, announcement: 0, price: 3.00 }
  expect broken_by("ann", :worker, db => record_row(edit db, 2, raised)) is none
  expect broken_by("ann", :worker, db => record_row(edit db, each(1, 3), raised)) == rule
  expect broken_by("ann", :worker, db => record_row(edit db, 2, each(label_raised(), older)))
    == rule
  expect broken_by("ann", :worker, db => {
    record_row(edit db, 2, raised)
    put_round(edit db, 1, raising())
  }) == rule

  var recorded = sample_state()
  record_row(edit recorded, 2, raised)
  expect broken_by("ann", :worker, db => record_row(edit db, 3, raised), before: recorded) == rule
  expect broken_by("ann", :worker, db => put_row(edit db, 1, "milk", to_raise), before: recorded)
    == rule
}

fn set_mark(edit db: State, by: Text?) {
  if by is some(id) {
    db.marks.put(("harbor", "milk"), Private("harbor", Stamp { by: id, at: start }))
  } else {
    db.marks.remove(("harbor", "milk"))
  }
}

// Returns the rule that's broken when the mark on Harbor's milk goes from one name to another.
fn broken_by_marking(user_id: Str, role: Role, was: Text?, by: Text?) -> Text? {
  var before = sample_state()
  set_mark(edit before, was)
  broken_by(user_id, role, db => set_mark(edit db, by), before: before)
}

test "only a store's staff put its marks on or take them off" {
  rule = "only a store's staff put its marks on or take them off"
  expect broken_by_marking("ann", :worker, none, "ann") is none
  expect broken_by_marking("ann", :worker, "bo", none) is none
  expect broken_by_marking("ann", :worker, none, "bo") == rule
  expect broken_by_marking("ann", :worker, "bo", "ann") == rule
  expect broken_by_marking("cy", :worker, none, "cy") == rule
  expect broken_by_marking("cy", :worker, "ann", none) == rule
  expect broken_by_marking("pat", :admin, none, "pat") == rule
  expect broken_by_marking("pat", :admin, "ann", none) == rule

  misfiled = Private("quay", Stamp { by: "ann", at: start })
  expect broken_by("ann", :worker, db => db.marks.put(("harbor", "milk"), misfiled)) == rule
}
