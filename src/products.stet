// The products that the group sells, as the pricing team keeps them.
import calls
import fields
import extra/text_order
import server/backend { Now, Staff, Tx, User }
import server/private_rows { Private }
import ../share/prices { Price }
import ./access
import ./board { Tally }
import ./shelves { Shelf, Status }
import ./state { Announcement, Details, Product, State }

pub data ListedProduct {
  key id: Text,
  name: Text,
  code: Text,
  aisle: Text,
  price: Price,
  status: Status,
  tally: Tally,
  store_count: Int,
}

pub ListedProduct is fields.Fields

export query list(staff: Staff, db: State, now: Now) -> List<ListedProduct> {
  tallies = tallies_by_product(db, User.of_staff(staff), now)
  store_count = db.stores.size()
  var listed = db.products.all().map(row => {
    (id, product) = (row.key(), row.value())
    Details { name, code, aisle } = product.details
    price = db.latest_announcement(id, product).price
    tally = tallies.get(id) else Tally {}
    ListedProduct { id, name, code, aisle, price, status: tally.worst(), tally, store_count }
  })

  text_order.sort_by(edit listed, product => product.name)
  listed
}

fn tallies_by_product(db: State, user: User, now: Moment) -> Map<Text, Tally> {
  var tallies = Map<Text, Tally>()
  for store_id in db.stores.all().keys() {
    for (product_id, shelf) in access.unfinished_shelves(db, user, store_id) {
      tallies.get_or_insert(product_id, Tally {}).add(shelf.status(now))
    }
  }

  tallies
}

// `price` is what every store's label and register have today.
export mutation add(_: Staff, edit db: State, edit tx: Tx, details: Details, price: Price) -> Text {
  if db.products.find(it => it.code, state.name_key(details.code)) is some((_, other)) {
    fail calls.invalid("{other.details.name} already has that code.", field: "code")
  }

  id = tx.new_id()
  db.products.insert(id, Product { details, latest: 0 })
  opening = Announcement { price, due: tx.now, note: "", by: tx.user_id, at: tx.now }
  db.announcements.insert((id, 0), opening)
  spec earlier = db.shelves
  for store_id in db.stores.all().keys() {
    invariant state.only_adds_finished(earlier, db.shelves)

    db.shelves.insert((store_id, id), Private(store_id, Shelf.starting_at(price, tx.now)))
  }

  id
}
