// What the screens are told about one product in one store.
import fields
import ../share/prices { Pair, Price }
import ./access
import ./shelves { Shelf, Status }
import ./state { Product, State }

// A price and the number by which a worker confirms it. The two always travel together.
pub data Announced { number: Int, price: Price }

pub fn Announced.new(db: State, product_id: Str, product: Product) -> Announced {
  claim db.announcements.row((product_id, result.number))?.price == result.price

  Announced { number: product.latest, price: db.latest_announcement(product_id, product).price }
}

pub data Line {
  key product_id: Text,
  name: Text,
  code: Text,
  aisle: Text,
  pair: Pair,
  latest: Announced,
  note: Text,
  status: Status,
  is_stocked: Bool,  // An overcharge keeps its status even if this is false.
  due: Moment,
  skipped: Int,
  overcharging_since: Moment?,
}

pub Line is fields.Fields

// Whether a line says what's saved for that store: its last confirmed prices, the product's latest
// price with the number that confirms it, and the status that follows from them.
pub spec fn Line.is_true_of(self, db: State, store_id: Str, now: Moment) -> Bool {
  db.saved_shelf(store_id, @product_id) is some(shelf) and @describes(db, store_id, shelf, now)
}

pub spec fn Line.describes(self, db: State, store_id: Str, shelf: Shelf, now: Moment) -> Bool {
  @pair == shelf.pair
    and @due == shelf.due
    and db.products.row(@product_id) is some(product)
    and (@name, @code) == (product.details.name, product.details.code)
    and @latest.number == product.latest
    and db.announced_price(@product_id) == @latest.price
    and @status == db.status_in(store_id, @product_id, shelf, now)
    and @is_stocked == db.stocks(store_id, @product_id)
}

pub fn Line.new(db: State, store_id: Str, product_id: Str, shelf: Shelf, now: Moment) -> Line {
  claim if succeeds {
    (result.status is :overcharging) == (shelf.pair.register > shelf.pair.label)
  }

  claim if succeeds {
    result.product_id == product_id and result.describes(db, store_id, shelf, now)
  }

  product = access.product(db, product_id)
  is_stocked = db.is_stocked(store_id, product_id)
  Line {
    product_id,
    name: product.details.name,
    code: product.details.code,
    aisle: product.details.aisle,
    pair: shelf.pair,
    latest: Announced(db, product_id, product),
    note: db.latest_announcement(product_id, product).note,
    status: shelf.shown_status(now, is_stocked),
    is_stocked,
    due: shelf.due,
    skipped: shelf.skipped,
    overcharging_since: shelf.overcharging_since,
  }
}
