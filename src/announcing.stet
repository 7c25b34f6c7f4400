// The pricing team announces a new price, which becomes every store's target at once.
import calls { Seen }
import server/backend { Staff, Tx, User }
import server/private_rows { Private }
import ../share/prices { Price, dollars }
import ./access
import ./lines { Announced }
import ./state { Announcement, Note, Product, State }

// A deadline that's further off than this is taken for a slip in typing the year.
const longest_notice = 24h * 365

// `seen` is the price that the announcer believes they're replacing.
export mutation announce(
  staff: Staff,
  edit db: State,
  edit tx: Tx,
  id: Text,
  seen: Seen<Announced>,
  price: Price,
  due: Moment,
  note: Note,
) {
  claim if succeeds {
    db.announced_price(id) == price and (old db).announced_price(id) != price
  }

  claim if succeeds { db.only_adds_announcements(old db, tx.user_id) }

  check_deadline(due, tx.now)
  product = access.product(db, id)
  latest = Announced(db, id, product)
  (name, current) = (product.details.name, dollars(latest.price))
  seen.check_unchanged(
    latest,
    message: "Someone has just announced {current} for {name}. Check, and try again.",
  )
  if price == latest.price {
    fail calls.invalid("{name} is already {current}.", field: "price")
  }

  save(edit db, User.of_staff(staff), id, Announcement {
    price,
    due,
    note,
    by: tx.user_id,
    at: tx.now,
  })
}

pub fn check_deadline(due: Moment, now: Moment) {
  if due <= now {
    fail calls.invalid("That time has already passed.", field: "due")
  }

  if due > now + longest_notice {
    fail calls.invalid("Choose a time within a year.", field: "due")
  }
}

pub fn save(edit db: State, user: User, id: Str, announcement: Announcement) {
  claim state.keeps_pairs(old db.shelves, db.shelves)
  claim if succeeds and (old db).leads_to_latest() { db.leads_to_latest() }
  claim if succeeds { db.announced_price(id) == announcement.price }
  claim if succeeds { db.only_adds_announcements(old db, announcement.by) }

  product = access.product(db, id)
  if product.details.is_discontinued {
    fail calls.invalid("{product.details.name} has been discontinued.")
  }

  db.products.put(id, Product { ..product, latest: product.latest + 1 })
  db.announcements.insert((id, product.latest + 1), announcement)

  Announcement { price, due, at, .. } = announcement
  store_ids = db.stores.all().keys()
  for done, store_id in store_ids {
    invariant state.keeps_pairs(old db.shelves, db.shelves)
    invariant db.has_led_just(old db.shelves, store_ids[..done], id)

    is_closed = access.store(db, user, store_id).is_closed
    shelf = access.shelf(db, user, store_id, id).after_announcement(price, due, at, is_closed)
    db.shelves.put((store_id, id), Private(store_id, shelf))
  }
}
