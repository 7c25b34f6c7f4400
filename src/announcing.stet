// The pricing team announces a new price, which becomes every store's target at once.
import calls
import server/backend { Staff, Tx, User }
import server/private_rows { Private }
import ../share/prices { Price, dollars }
import ./access
import ./state { Announcement, Note, Product, State }

// `replaces` is the number of the announcement that was the latest on the announcer's screen.
pub data NewPrice { product_id: Text, replaces: Int, price: Price }

// A deadline that's further off than this is taken for a slip in typing the year.
const longest_notice = 24h * 365

export mutation announce(
  staff: Staff,
  edit db: State,
  edit tx: Tx,
  change: NewPrice,
  due: Moment,
  note: Note,
) {
  check_deadline(due, tx.now)
  product = access.product(db, change.product_id)
  check_change(change, product, db.latest_announcement(change.product_id, product).price)

  (id, price, number) = (change.product_id, change.price, product.latest + 1)
  db.products.put(id, Product { ..product, latest: number })
  db.announcements.insert((id, number), Announcement {
    price,
    due,
    note,
    by: tx.user_id,
    at: tx.now,
  })

  spec earlier = db.shelves
  for store_id in db.stores.all().keys() {
    invariant state.keeps_pairs(earlier, db.shelves)

    shelf = access.shelf(db, User.of_staff(staff), store_id, id)
    db.shelves.put((store_id, id), Private(store_id, shelf.after_announcement(price, due, tx.now)))
  }
}

fn check_deadline(due: Moment, now: Moment) {
  if due <= now {
    fail calls.invalid("That time has already passed.", field: "due")
  }

  if due > now + longest_notice {
    fail calls.invalid("Choose a time within a year.", field: "due")
  }
}

fn check_change(change: NewPrice, product: Product, current: Price) {
  name = product.details.name
  if change.replaces != product.latest {
    fail calls.invalid(
      "Someone has just announced {dollars(current)} for {name}. Check, and try again."
    )
  }

  if change.price == current {
    fail calls.invalid("{name} is already {dollars(current)}.", field: "price")
  }
}
