// What a store has left to change, and its staff's confirmations.
import calls
import extra/text_order
import server/backend { Now, Tx, User }
import server/private_rows { Private }
import ../share/prices { Place }
import ./access
import ./lines { Line }
import ./offers { Offers }
import ./sheets { Summary }
import ./state { Confirmation, State }

pub data Checklist {
  store_id: Text,
  store: Text,
  is_closed: Bool,
  may_confirm: Bool,  // Whether the reader works here, and so may also start rounds and mark.
  lines: List<Line>,
  open_rounds: List<Summary>,
  round_of: Map<Text, Int>,  // The number of the open round that a product is in, by its id.
  offers: Offers,
}

// Whether this is the store's checklist. It has every product with a step left, no others but
// those that were called off, none that isn't stocked unless it's overcharging, and the most urgent
// first.
pub spec fn Checklist.is_true_of(self, db: State, store_id: Str, now: Moment) -> Bool {
  @store_id == store_id
    and db.stores.row(store_id)?.is_closed == @is_closed
    and (every product_id: Text {
      not db.has_step_left(store_id, product_id) or any it in @lines { it.product_id == product_id }
    })
    and (every it in @lines {
      it.is_true_of(db, store_id, now)
        and (db.has_step_left(store_id, it.product_id)
          or db.saved_shelf(store_id, it.product_id)?.is_called_off == true)
        and (db.stocks(store_id, it.product_id) or it.pair.register > it.pair.label)
    })
    and every later in 0..@lines.size {
      every earlier in 0..later { Int(@lines[earlier].status) <= Int(@lines[later].status) }
    }
}

// The most urgent lines come first, and the rest follow the aisles. A change that was called off
// stays listed for a while, since someone may have begun it.
pub fn Checklist.new(db: State, user: User, store_id: Str, now: Moment) -> Checklist {
  claim if succeeds { result.is_true_of(db, store_id, now) }

  store = access.store(db, user, store_id)
  listed = access.unfinished_shelves(db, user, store_id)
    + access.called_off_shelves(db, user, store_id, now)
  var found = listed.map(((product_id, shelf)) => Line(db, store_id, product_id, shelf, now))
  found.sort_by(
    line => (Int(line.status), text_order.sort_key(line.aisle), text_order.sort_key(line.name))
  )
  round_of = open_round_of_each(db, store_id)
  Checklist {
    may_confirm: access.works_at(db, user, store_id),
    store_id,
    is_closed: store.is_closed,
    store: store.name,
    open_rounds: db.open_rounds(store_id).map(number => {
      Summary(db, store_id, number, access.round(db, user, store_id, number))
    }),
    offers: Offers(found, round_of),
    round_of,
    lines: found,
  }
}

fn open_round_of_each(db: State, store_id: Str) -> Map<Text, Int> {
  var round_of = Map<Text, Int>()
  for number in db.open_rounds(store_id) {
    for key in db.round_rows.all().under((store_id, number)).keys() { round_of[key.2] = number }
  }

  round_of
}

export query of_store(user: User, db: State, now: Now, store_id: Text) -> Checklist {
  claim if succeeds { result.is_true_of(db, store_id, now) }

  Checklist(db, user, store_id, now)
}

// The lines of these products, whether or not they're on the checklist. One that's open follows
// those that have left it, since its worker may still be putting up a price that it showed.
export query lines_of(
  user: User,
  db: State,
  now: Now,
  store_id: Text,
  product_ids: List<Text>,
) -> List<Line> {
  claim if succeeds {
    result.size == product_ids.size and every i in 0..result.size {
      result[i].product_id == product_ids[i] and result[i].is_true_of(db, store_id, now)
    }
  }

  _ = access.store(db, user, store_id)
  product_ids.map(id => Line(db, store_id, id, access.shelf(db, user, store_id, id), now))
}

// `announcement` is the number of the one that the worker was shown. This never refuses a price for
// being old or a step for being out of order, since the record has to say what's really there.
export mutation confirm(
  user: User,
  edit db: State,
  edit tx: Tx,
  store_id: Text,
  product_id: Text,
  place: Place,
  announcement: Int,
) {
  // The place takes the price that was shown, whatever has been announced since.
  claim if succeeds {
    (old db).announcements.row((product_id, announcement)) is some(shown)
      and db.last_confirmed(store_id, product_id)
        == (old db).last_confirmed(store_id, product_id)?.changed(place, shown.price)
  }

  // A store's own staff are never refused an announced price.
  claim succeeds
    == ((old db).placements.row(user.id) == store_id
      and (old db).stores.row(store_id) is not none
      and (old db).shelves.row((store_id, product_id)) is not none
      and (old db).announcements.row((product_id, announcement)) is not none)

  claim if succeeds and (old db).leads_to_latest() { db.leads_to_latest() }

  access.check_works_at(db, user, store_id, :confirming)
  was = access.shelf(db, user, store_id, product_id)
  price = db.announcements.get((product_id, announcement))?.price
    else fail calls.invalid("That price was never announced.")

  shelf = was.after_confirmation(place, price, tx.now)
  confirmed = Confirmation {
    place,
    announcement,
    price,
    outcome: shelf.pair,
    by: tx.user_id,
    at: tx.now,
  }

  prove if db.leads_to_latest() {
    db.is_led(store_id, product_id) and db.announced_price(product_id) == shelf.target
  }

  db.shelves.put((store_id, product_id), Private(store_id, shelf))
  db.confirmations.insert((store_id, product_id, shelf.confirmations), Private(store_id, confirmed))
}
