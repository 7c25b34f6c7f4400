// Who may see and do what. An export that takes `Staff` is for the pricing team and admins. Any
// other asks this file, and doesn't test the user itself.
import calls
import server/backend { User }
import server/private_rows { Private }
import ./roles { Role }
import ./shelves { Shelf }
import ./state { Product, Round, RoundRow, Stamp, State, Store }

pub fn is_team(user: User) -> Bool { user.role >= Role.pricing.rank }

// The pricing team places store staff, and an admin places anyone, themselves included.
pub fn may_place(user_id: Str, rank: Int, person_id: Str, person_rank: Int) -> Bool {
  claim if rank == Role.admin.rank { result }
  claim if rank == Role.pricing.rank and person_rank >= Role.worker.rank {
    result == (person_rank == Role.worker.rank and person_id != user_id)
  }

  rank >= Role.admin.rank or (person_rank < rank and person_id != user_id)
}

// The pricing team invites store staff, and an admin invites anyone.
pub fn may_invite(rank: Int, invited_rank: Int) -> Bool {
  rank >= Role.admin.rank or (rank >= Role.pricing.rank and invited_rank == Role.worker.rank)
}

pub fn own_store(db: State, user: User) -> Text? { db.placements.get(user.id) }

// Only those who work at a store may confirm its prices, work its rounds or mark its products.
pub fn works_at(db: State, user: User, store_id: Str) -> Bool { own_store(db, user) == store_id }

// What anyone else is told. A round is a way of confirming.
pub table StoreWork | refusal: Str {
  confirming        | "You can confirm only for your own store."
  marking           | "Only a store's own staff can say what it stocks."
}

pub fn check_works_at(db: State, user: User, store_id: Str, work: StoreWork) {
  claim succeeds == (db.placements.row(user.id) == store_id)

  if not works_at(db, user, store_id) { fail calls.forbidden(work.refusal) }
}

fn may_see(db: State, user: User, store_id: Str) -> Bool {
  is_team(user) or works_at(db, user, store_id)
}

// Looks inside one of a store's rows. Callers get here through `store`, which refuses in words.
pub fn open<T>(db: State, user: User, stored: Private<T>) -> read T {
  from stored

  claim succeeds == (user.role >= Role.pricing.rank or db.placements.row(user.id) == stored.owner)

  if not may_see(db, user, stored.owner) { fail calls.not_found() }
  stored.read(private_rows.read_as(stored.owner)) else panic("that's its owner's reader")
}

// Staff get the same answer for another store as for one that doesn't exist.
pub fn store(db: State, user: User, id: Str) -> Store {
  if not may_see(db, user, id) { fail calls.not_found("You can open only your own store.") }
  db.stores.get(id) else fail calls.not_found("There's no such store.")
}

pub fn product(db: State, id: Str) -> Product {
  db.products.get(id) else fail calls.not_found("There's no such product.")
}

pub fn shelf(db: State, user: User, store_id: Str, product_id: Str) -> Shelf {
  claim if succeeds { db.saved_shelf(store_id, product_id) == result }

  _ = store(db, user, store_id)
  stored =
    db.shelves.get((store_id, product_id)) else fail calls.not_found("There's no such product.")
  if stored.owner != store_id { panic("a rule keeps each shelf under its owner") }
  open(db, user, stored)
}

pub fn round(db: State, user: User, store_id: Str, number: Int) -> Round {
  claim if succeeds { db.saved_round(store_id, number) == result }

  _ = store(db, user, store_id)
  stored = db.rounds.get((store_id, number)) else fail calls.not_found("There's no such round.")
  if stored.owner != store_id { panic("a rule keeps each round under its owner") }
  open(db, user, stored)
}

pub fn round_row(db: State, user: User, store_id: Str, number: Int, product_id: Str) -> RoundRow {
  claim if succeeds { db.saved_row(store_id, number, product_id) == result }

  _ = store(db, user, store_id)
  stored = db.round_rows.get((store_id, number, product_id))
    else fail calls.not_found("That product isn't in this round.")
  if stored.owner != store_id { panic("a rule keeps each row under its owner") }
  open(db, user, stored)
}

pub fn mark(db: State, user: User, store_id: Str, product_id: Str) -> Stamp? {
  _ = store(db, user, store_id)
  stored = try db.marks.get((store_id, product_id))
  if stored.owner != store_id { panic("a rule keeps each mark under its owner") }
  open(db, user, stored)
}

// The shelves in a store that have a step left, each with its product's id.
pub fn unfinished_shelves(db: State, user: User, store_id: Str) -> List<(Text, Shelf)> {
  claim if succeeds {
    every it in result {
      db.has_step_left(store_id, it.0) and db.saved_shelf(store_id, it.0) == it.1
    }
  }

  claim if succeeds {
    every product_id: Text {
      not db.has_step_left(store_id, product_id) or any it in result { it.0 == product_id }
    }
  }

  rows = db.shelves.all_with_key(it => it.unfinished_in_store, store_id).to_list()

  // A shelf with a step left is never done, so the index has them all.
  prove every product_id: Text {
    if db.shelves.row((store_id, product_id)) is some(row)
        and db.has_step_left(store_id, product_id) {
      rows.has(((store_id, product_id), row))
    }
  }

  those_that_count(db, user, rows)
}

// The same for those whose change was called off, until the deadline that came with that.
pub fn called_off_shelves(
  db: State,
  user: User,
  store_id: Str,
  now: Moment,
) -> List<(Text, Shelf)> {
  claim if succeeds {
    every it in result {
      db.saved_shelf(store_id, it.0) == it.1
        and it.1.is_called_off
        and db.presence_of(store_id, it.0, it.1) is :counted
    }
  }

  in_store = db.shelves.all_by(it => it.called_off_in_store).under(store_id)
  rows = in_store.from((store_id, now)).to_list()
  prove every it in rows { db.shelves.row(it.0) == it.1 }
  prove every it in rows {
    it.0.0 == store_id and state.shelf_in(it.1)?.is_called_off == true
  }

  those_that_count(db, user, rows)
}

fn those_that_count(
  db: State,
  user: User,
  rows: [((Text, Text), Private<Shelf>)],
) -> List<(Text, Shelf)> {
  claim if succeeds {
    every it in result {
      any row in rows {
        row.0.1 == it.0
          and state.shelf_in(row.1) == it.1
          and db.presence_of(row.0.0, it.0, it.1) is :counted
      }
    }
  }

  claim if succeeds {
    every row in rows {
      if state.shelf_in(row.1) is some(inside)
          and db.presence_of(row.0.0, row.0.1, inside) is :counted {
        result.has((row.0.1, inside))
      }
    }
  }

  var found = List<(Text, Shelf)>()
  for ((store_id, product_id), row) in rows {
    opened = open(db, user, row)
    if db.presence_of(store_id, product_id, opened) is :counted { found.push((product_id, opened)) }
  }

  found
}
