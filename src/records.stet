// What a store has on record: all its prices, and who confirmed what.
import server/backend { Now, User }
import ../share/prices { Pair, Place, Price }
import ./access
import ./account
import ./lines { Line }
import ./rollout
import ./rollout { PastPrice }
import ./signed { Signed }
import ./state { Confirmation, State }

pub data PriceList { store: Text, is_closed: Bool, lines: List<Line> }

export query prices(user: User, db: State, now: Now, store_id: Text) -> PriceList {
  claim if succeeds {
    every it in result.lines { it.is_true_of(db, store_id, now) }
  }

  // Closing a store or discontinuing a product never hides an overcharge.
  claim if succeeds {
    every id: Text {
      (db.products.row(id) is not none and db.is_shown(store_id, id))
        == any it in result.lines { it.product_id == id }
    }
  }

  store = access.store(db, user, store_id)
  var lines = List<Line>()
  for id in db.products.all().keys() {
    found = access.shelf(db, user, store_id, id)
    if db.presence_of(store_id, id, found) is :not_sold { continue }
    lines.push(Line(db, store_id, id, found, now))
  }

  PriceList { is_closed: store.is_closed, store: store.name, lines }
}

pub data Entry {
  product_id: Text,
  number: Int,
  product: Text,
  place: Place,
  price: Price,
  outcome: Pair,
  by: Text,
  at: Moment,
}

fn Entry.new(db: State, key: (Text, Text, Int), confirmed: Confirmation) -> Entry {
  (_, product_id, number) = key
  Confirmation { place, price, outcome, by, at, .. } = confirmed
  product = access.product(db, product_id).details.name
  Entry { product_id, number, product, place, price, outcome, by: account.name_of(db, by), at }
}

// `older` is what to pass as `before` for the following page, if there is one.
pub data History { store: Text, entries: List<Entry>, older: Text? }

const page_size = 50

export query history(user: User, db: State, store_id: Text, before: Text?) -> History {
  store = access.store(db, user, store_id)
  newest_first = db.confirmations.all_by(it => it.store_and_time).under(store_id).reversed()
  page = newest_first.page(
    before else "",
    page_size,
    (key, row) => Entry(db, key, access.open(db, user, row)),
  )
  History { store: store.name, entries: page.items, older: page.next }
}

pub data ShelfRecord {
  store: Text,
  may_confirm: Bool,  // Whether the reader works here, and so may also mark or unmark it.
  is_tracked: Bool,   // False if its `Presence` is `:not_sold`.
  mark: Signed?,
  line: Line,
  announced: List<PastPrice>,
  entries: List<Entry>,
}

export query shelf(
  user: User,
  db: State,
  now: Now,
  store_id: Text,
  product_id: Text,
) -> ShelfRecord {
  claim if succeeds {
    result.line.product_id == product_id
      and result.line.is_true_of(db, store_id, now)
      and result.is_tracked == db.is_shown(store_id, product_id)
  }

  found = access.shelf(db, user, store_id, product_id)
  newest_first = db.confirmations.all().under((store_id, product_id)).reversed().limit(page_size)
  ShelfRecord {
    store: access.store(db, user, store_id).name,
    may_confirm: access.works_at(db, user, store_id),
    is_tracked: db.presence_of(store_id, product_id, found) is not :not_sold,
    mark: access.mark(db, user, store_id, product_id).map(stamp => Signed(db, stamp)),
    line: Line(db, store_id, product_id, found, now),
    announced: rollout.past_prices(db, product_id),
    entries: newest_first.to_list().map(((key, row)) => Entry(db, key, access.open(db, user, row))),
  }
}
