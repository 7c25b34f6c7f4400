// What the screens are told about a store's rounds.
import fields
import extra/text_order
import server/backend { User }
import ../share/prices { Pair, Price }
import ../share/round_kinds { Kind }
import ./access
import ./offers { aisle_id }
import ./signed { Signed }
import ./state { Round, RoundRow, State }

pub data Summary {
  key number: Int,
  kind: Kind,
  aisle: Text?,
  size: Int,
  started: Signed,
  finished: Signed?,
}

pub Summary is fields.Fields

pub fn Summary.new(db: State, store_id: Str, number: Int, round: Round) -> Summary {
  Summary {
    number,
    kind: round.kind,
    aisle: round.aisle,
    size: db.round_rows.count_under((store_id, number)),
    started: Signed(db, round.started),
    finished: round.finished.map(stamp => Signed(db, stamp)),
  }
}

// `price` is the one to put up, and `latest` differs from it if a newer one has been announced.
// `pair` is what the store has now.
pub data SheetRow {
  key product_id: Text,
  aisle: Text,
  code: Text,
  name: Text,
  was: Price,
  price: Price,
  latest: Price,
  pair: Pair,
  is_recorded: Bool,
}

pub SheetRow is fields.Fields

// Whether a row has the price that finishing would record, and beside it the product's latest and
// the store's last confirmed prices.
spec fn SheetRow.is_true_of(self, db: State, store_id: Str, number: Int) -> Bool {
  db.sheet_price(store_id, number, @product_id) == @price
    and db.announced_price(@product_id) == @latest
    and db.last_confirmed(store_id, @product_id) == @pair
    and db.is_unrecorded(store_id, number, @product_id) != @is_recorded
}

fn SheetRow.new(db: State, product_id: Str, row: RoundRow, pair: Pair) -> SheetRow {
  product = access.product(db, product_id)
  SheetRow {
    product_id,
    aisle: product.details.aisle,
    code: product.details.code,
    name: product.details.name,
    was: row.was,
    price: db.price_of(product_id, row),
    latest: db.latest_announcement(product_id, product).price,
    pair,
    is_recorded: row.confirmation is not none,
  }
}

pub data Sheet {
  store_id: Text,
  store: Text,
  may_record: Bool,
  round: Summary,
  rows: List<SheetRow>,
}

export query get(user: User, db: State, store_id: Text, number: Int) -> Sheet {
  claim if succeeds {
    every it in result.rows { it.is_true_of(db, store_id, number) }
  }

  round = access.round(db, user, store_id, number)
  var rows = List<SheetRow>()
  for (_, _, product_id) in db.round_rows.all().under((store_id, number)).keys() {
    invariant every it in rows { it.is_true_of(db, store_id, number) }

    row = access.round_row(db, user, store_id, number, product_id)
    rows.push(SheetRow(db, product_id, row, access.shelf(db, user, store_id, product_id).pair))
  }

  rows.sort_by(row => (text_order.sort_key(aisle_id(row.aisle)), text_order.sort_key(row.name)))
  Sheet {
    store_id,
    store: access.store(db, user, store_id).name,
    may_record: access.works_at(db, user, store_id),
    round: Summary(db, store_id, number, round),
    rows,
  }
}

// `older` is what to pass as `before` for the following page, if there is one.
pub data RoundList { store: Text, rounds: List<Summary>, older: Text? }

const page_size = 25

export query list(user: User, db: State, store_id: Text, before: Text?) -> RoundList {
  store = access.store(db, user, store_id)
  newest_first = db.rounds.all().under(store_id).reversed()
  page = newest_first.page(before else "", page_size, (key, row) => {
    Summary(db, store_id, key.1, access.open(db, user, row))
  })

  RoundList { store: store.name, rounds: page.items, older: page.next }
}
