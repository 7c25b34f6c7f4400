// The products that the group sells, as the pricing team keeps them.
import calls { Edit }
import fields
import extra/text_order
import server/backend { Now, Staff, Tx, User }
import server/private_rows { Private }
import ../share/prices { Price }
import ./access
import ./board { Tally }
import ./shelves { Shelf, Status }
import ./state { Announcement, Details, Product, State }

// How many stores have finished with a product's latest price, and how the rest stand. One that
// doesn't stock it is in neither, unless it's overcharging.
pub data Progress { done: Int, unfinished: Tally = Tally {} }

pub data ListedProduct {
  key id: Text,
  details: Details,
  price: Price,
  status: Status,
  progress: Progress,
}

pub ListedProduct is fields.Fields

export query list(staff: Staff, db: State, now: Now) -> List<ListedProduct> {
  all_done = Progress { done: db.stores.all().values().count(store => not store.is_closed) }
  under_way = progress_by_product(db, User.of_staff(staff), all_done, now)
  var listed = db.products.all().to_list().map(((id, product)) => {
    progress = under_way.get(id) else all_done
    price = db.latest_announcement(id, product).price
    ListedProduct {
      id,
      details: product.details,
      price,
      status: progress.unfinished.worst(),
      progress,
    }
  })

  text_order.sort_by(edit listed, product => product.details.name)
  listed
}

// This leaves out the products that no store has marked or has a step left for.
fn progress_by_product(
  db: State,
  user: User,
  all_done: Progress,
  now: Moment,
) -> Map<Text, Progress> {
  var by_product = Map<Text, Progress>()
  for (store_id, store) in db.stores.all().to_list() {
    // A marked product that's overcharging has a step left too, and mustn't be taken off twice.
    var not_done = Set.of(db.marks.all().under(store_id).keys().map(key => copy key.1))
    for (product_id, shelf) in take access.unfinished_shelves(db, user, store_id) {
      by_product.get_or_insert(product_id, all_done).unfinished.add(shelf.status(now))
      _ = not_done.add(product_id)
    }

    // A closed store was never among those that are done.
    if store.is_closed { continue }
    for product_id in not_done { by_product.get_or_insert(product_id, all_done).done -= 1 }
  }

  by_product
}

// `price` is what every store's label and register have today.
export mutation add(_: Staff, edit db: State, edit tx: Tx, details: Details, price: Price) -> Text {
  save_new(edit db, edit tx, details, price)
}

pub fn save_new(edit db: State, edit tx: Tx, details: Details, price: Price) -> Text {
  claim state.only_adds_finished(old db.shelves, db.shelves)
  claim if succeeds and (old db).leads_to_latest() { db.leads_to_latest() }
  claim if succeeds { db.announced_price(result) == price }
  claim if succeeds { db.only_adds_announcements(old db, tx.user_id) }

  id = tx.new_id()
  check_code_is_free(db, id, details.code)
  db.products.insert(id, Product { details, latest: 0 })
  opening = Announcement { price, due: tx.now, note: "", by: tx.user_id, at: tx.now }
  db.announcements.insert((id, 0), opening)
  store_ids = db.stores.all().keys()
  for done, store_id in store_ids {
    invariant state.only_adds_finished(old db.shelves, db.shelves)
    invariant db.has_led_just(old db.shelves, store_ids[..done], id)

    db.shelves.insert((store_id, id), Private(store_id, Shelf.starting_at(price, tx.now)))
  }

  id
}

export mutation update(_: Staff, edit db: State, id: Text, change: Edit<Details>) -> Details {
  product = access.product(db, id)
  details = change.over(product.details)
  check_code_is_free(db, id, details.code)
  db.products.put(id, Product { ..product, details })
  details
}

fn check_code_is_free(db: State, id: Str, code: Str) {
  if db.products.find(it => it.code, state.name_key(code)) is some((other_id, other))
      and other_id != id {
    fail calls.invalid("{other.details.name} already has that code.", field: "code")
  }
}
