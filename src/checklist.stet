// What a store has left to change, and its staff's confirmations.
import calls
import extra/text_order
import server/backend { Now, Tx, User }
import server/private_rows { Private }
import ../share/prices { Place }
import ./access
import ./lines { Line }
import ./state { Confirmation, State }

pub data Checklist { store_id: Text, store: Text, may_confirm: Bool, lines: List<Line> }

// The most urgent lines come first, and the rest follow the aisles. A change that was called off
// stays listed for a while, since someone may have begun it.
pub fn Checklist.new(db: State, user: User, store_id: Str, now: Moment) -> Checklist {
  store = access.store(db, user, store_id)
  listed = access.unfinished_shelves(db, user, store_id)
    + access.called_off_shelves(db, user, store_id, now)
  var found = listed.map(((product_id, shelf)) => Line(db, product_id, shelf, now))
  found.sort_by(
    line => (Int(line.status), text_order.sort_key(line.aisle), text_order.sort_key(line.name))
  )
  Checklist {
    may_confirm: access.may_confirm(db, user, store_id),
    store_id,
    store: store.name,
    lines: found,
  }
}

export query of_store(user: User, db: State, now: Now, store_id: Text) -> Checklist {
  Checklist(db, user, store_id, now)
}

// `announcement` is the number of the one that the worker was shown. This never refuses a price for
// being old or a step for being out of order, since the record has to say what's really there.
export mutation confirm(
  user: User,
  edit db: State,
  edit tx: Tx,
  store_id: Text,
  product_id: Text,
  place: Place,
  announcement: Int,
) {
  // The place takes the price that was shown, whatever has been announced since.
  claim if succeeds {
    (old db).announcements.row((product_id, announcement)) is some(shown)
      and db.last_confirmed(store_id, product_id)
        == (old db).last_confirmed(store_id, product_id)?.changed(place, shown.price)
  }

  // A store's own staff are never refused an announced price.
  claim succeeds
    == ((old db).placements.row(user.id) == store_id
      and (old db).stores.row(store_id) is not none
      and (old db).shelves.row((store_id, product_id)) is not none
      and (old db).announcements.row((product_id, announcement)) is not none)

  access.check_may_confirm(db, user, store_id)
  was = access.shelf(db, user, store_id, product_id)
  price = db.announcements.get((product_id, announcement))?.price
    else fail calls.invalid("That price was never announced.")

  shelf = was.after_confirmation(place, price, tx.now)
  confirmed = Confirmation {
    place,
    announcement,
    price,
    outcome: shelf.pair,
    by: tx.user_id,
    at: tx.now,
  }

  db.shelves.put((store_id, product_id), Private(store_id, shelf))
  db.confirmations.insert((store_id, product_id, shelf.confirmations), Private(store_id, confirmed))
}
