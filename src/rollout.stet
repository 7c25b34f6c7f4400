// One product for the pricing team: where each store stands with it, and its earlier prices.
import fields
import server/backend { Now, Staff, User }
import ../share/prices { Pair, Price }
import ./access
import ./account
import ./lines { Announced }
import ./shelves { Shelf, Status }
import ./state { Announcement, Details, State }

pub data AtStore {
  key store_id: Text,
  store: Text,
  pair: Pair,
  status: Status,
  is_stocked: Bool,
  due: Moment,
  skipped: Int,
}

pub AtStore is fields.Fields

pub data PastPrice { key number: Int, price: Price, due: Moment, note: Text, by: Text, at: Moment }

pub data Rollout {
  details: Details,
  latest: Announced,
  stores: List<AtStore>,
  history: List<PastPrice>,
}

const longest_history = 30

export query of_product(staff: Staff, db: State, now: Now, id: Text) -> Rollout {
  claim if succeeds {
    every it in result.stores {
      db.saved_shelf(it.store_id, id) is some(shelf)
        and it.pair == shelf.pair
        and it.status == db.status_in(it.store_id, id, shelf, now)
        and it.is_stocked == db.stocks(it.store_id, id)
    }
  }

  // Closing a store or discontinuing a product never hides an overcharge.
  claim if succeeds {
    every store_id: Text {
      (db.stores.row(store_id) is not none and db.is_shown(store_id, id))
        == any it in result.stores { it.store_id == store_id }
    }
  }

  product = access.product(db, id)
  var stores = List<AtStore>()
  for (store_id, store) in db.stores.all_by(it => it.name).to_list() {
    shelf = access.shelf(db, User.of_staff(staff), store_id, id)
    if db.presence_of(store_id, id, shelf) is :not_sold { continue }
    Shelf { pair, due, skipped, .. } = shelf
    is_stocked = db.is_stocked(store_id, id)
    status = shelf.shown_status(now, is_stocked)
    stores.push(AtStore { store_id, store: store.name, pair, status, is_stocked, due, skipped })
  }

  Rollout {
    latest: Announced(db, id, product),
    details: product.details,
    stores,
    history: past_prices(db, id),
  }
}

// The newest comes first.
pub fn past_prices(db: State, product_id: Str) -> List<PastPrice> {
  db.announcements.all().under(product_id).reversed().limit(longest_history).map(row => {
    Announcement { price, due, note, by, at } = row.value()
    PastPrice { number: row.key().1, price, due, note, by: account.name_of(db, by), at }
  })
}
