// Who may see and do what. An export that takes `Staff` is for the pricing team and admins. Any
// other asks this file, and doesn't test the user itself.
import calls
import server/backend { Staff, User }
import server/private_rows { Private }
import ./roles { Role }
import ./shelves { Shelf }
import ./state { Product, State, Store }

pub fn is_team(user: User) -> Bool { user.role >= Role.pricing.rank }

// The pricing team places store staff, and an admin places anyone, themselves included.
pub fn may_place(staff: Staff, person_id: Str, rank: Int) -> Bool {
  staff.role >= Role.admin.rank or (rank < staff.role and person_id != staff.id)
}

// Looks inside one of a store's rows, if this user may.
pub fn visible<T>(user: User, stored: Private<T>) -> read T? {
  from stored

  claim if result is not none { user.role >= Role.pricing.rank }

  if is_team(user) { stored.read(private_rows.read_as(stored.owner)) } else { none }
}

pub fn store(db: State, id: Str) -> Store {
  db.stores.get(id) else fail calls.not_found("There's no such store.")
}

pub fn product(db: State, id: Str) -> Product {
  db.products.get(id) else fail calls.not_found("There's no such product.")
}

pub fn shelf(db: State, user: User, store_id: Str, product_id: Str) -> Shelf {
  stored =
    db.shelves.get((store_id, product_id)) else fail calls.not_found("There's no such product.")
  visible(user, stored) else fail calls.not_found("There's no such product.")
}
