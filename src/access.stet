// Who may see and do what. An export that takes `Staff` is for the pricing team and admins. Any
// other asks this file, and doesn't test the user itself.
import calls
import server/backend { User }
import server/private_rows { Private }
import ./roles { Role }
import ./shelves { Shelf }
import ./state { Product, State, Store }

pub fn is_team(user: User) -> Bool { user.role >= Role.pricing.rank }

// The pricing team places store staff, and an admin places anyone, themselves included.
pub fn may_place(user_id: Str, rank: Int, person_id: Str, person_rank: Int) -> Bool {
  claim if rank == Role.admin.rank { result }
  claim if rank == Role.pricing.rank and person_rank >= Role.worker.rank {
    result == (person_rank == Role.worker.rank and person_id != user_id)
  }

  rank >= Role.admin.rank or (person_rank < rank and person_id != user_id)
}

pub fn own_store(db: State, user: User) -> Text? { db.placements.get(user.id) }

pub fn may_confirm(db: State, user: User, store_id: Str) -> Bool { own_store(db, user) == store_id }

pub fn check_may_confirm(db: State, user: User, store_id: Str) {
  claim succeeds == (db.placements.row(user.id) == store_id)

  if not may_confirm(db, user, store_id) {
    fail calls.forbidden("You can confirm only for your own store.")
  }
}

fn may_see(db: State, user: User, store_id: Str) -> Bool {
  is_team(user) or own_store(db, user) == store_id
}

// Looks inside one of a store's rows. Callers get here through `store`, which refuses in words.
pub fn open<T>(db: State, user: User, stored: Private<T>) -> read T {
  from stored

  claim succeeds == (user.role >= Role.pricing.rank or db.placements.row(user.id) == stored.owner)

  if not may_see(db, user, stored.owner) { fail calls.not_found() }
  stored.read(private_rows.read_as(stored.owner)) else panic("that's its owner's reader")
}

// Staff get the same answer for another store as for one that doesn't exist.
pub fn store(db: State, user: User, id: Str) -> Store {
  if not may_see(db, user, id) { fail calls.not_found("You can open only your own store.") }
  db.stores.get(id) else fail calls.not_found("There's no such store.")
}

pub fn product(db: State, id: Str) -> Product {
  db.products.get(id) else fail calls.not_found("There's no such product.")
}

pub fn shelf(db: State, user: User, store_id: Str, product_id: Str) -> Shelf {
  _ = store(db, user, store_id)
  stored =
    db.shelves.get((store_id, product_id)) else fail calls.not_found("There's no such product.")
  if stored.owner != store_id { panic("a rule keeps each shelf under its owner") }
  open(db, user, stored)
}

// The shelves in a store that have a step left, each with its product's id.
pub fn unfinished_shelves(db: State, user: User, store_id: Str) -> List<(Text, Shelf)> {
  claim if succeeds {
    db.has_overcharge(store_id) == any it in result { it.1.pair.register > it.1.pair.label }
  }

  rows = db.shelves.all_with_key(it => it.unfinished_in_store, store_id).to_list()

  // An overcharging shelf is never done, so the index has them all.
  prove every product_id: Text {
    if db.shelves.row((store_id, product_id)) is some(row) and state.is_over(state.pair_in(row)) {
      rows.has(((store_id, product_id), row))
    }
  }

  tracked(db, user, rows)
}

// The same for those whose change was called off, until the deadline that came with that.
pub fn called_off_shelves(
  db: State,
  user: User,
  store_id: Str,
  now: Moment,
) -> List<(Text, Shelf)> {
  rows = db.shelves.all_by(it => it.called_off_in_store).under(store_id).from((store_id, now))
  tracked(db, user, rows.to_list())
}

fn tracked(db: State, user: User, rows: [((Text, Text), Private<Shelf>)]) -> List<(Text, Shelf)> {
  claim if succeeds {
    (any it in result { it.1.pair.register > it.1.pair.label })
      == any it in rows { state.is_over(state.pair_in(it.1)) }
  }

  var found = List<(Text, Shelf)>()
  for ((store_id, product_id), row) in rows {
    opened = open(db, user, row)
    if db.is_tracked(store_id, product_id, opened) { found.push((product_id, opened)) }
  }

  found
}
