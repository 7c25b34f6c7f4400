// A round is a batch of one kind of step, which a store's staff work through from a sheet.
import calls
import server/backend { Tx, User }
import server/private_rows { Private }
import ../share/overcharges { Overcharge, is_agreed }
import ../share/round_kinds { Kind, max_rows }
import ./access
import ./checklist { Checklist }
import ./lines { Line }
import ./offers { aisle_id, waits_for }
import ./state { Round, RoundRow, Stamp, State, cents_over }

// Returns the new round's number. With no `aisle`, it's for all of them.
export mutation start(
  user: User,
  edit db: State,
  edit tx: Tx,
  store_id: Text,
  kind: Kind,
  aisle: Text?,
) -> Int {
  claim if succeeds { (old db).placements.row(user.id) == store_id }
  claim if succeeds {
    db.saved_round(store_id, result)?.kind == kind
      and db.adds_only_next_steps(old db, store_id, result, kind.place)
  }

  // It changes nothing else, so no status or deadline moves.
  claim identical(db, State { ..old db, rounds: db.rounds, round_rows: db.round_rows })

  access.check_works_at(db, user, store_id, :confirming)
  if aisle is not none and kind is not :change_labels {
    fail calls.invalid("Only a label round can be for one aisle.")
  }

  lines = lines_to_take(Checklist(db, user, store_id, tx.now), kind, aisle)
  first = lines.first() else fail calls.invalid("Nothing is waiting for that round.")

  number = db.rounds.count_under(store_id) + 1
  round = Round {
    kind,
    aisle: if aisle is none { none } else { first.aisle },
    started: Stamp { by: tx.user_id, at: tx.now },
  }

  db.rounds.insert((store_id, number), Private(store_id, round))
  for line in lines {
    invariant db.adds_only_next_steps(old db, store_id, number, kind.place)

    row = RoundRow { was: line.pair.at(kind.place), announcement: line.latest.number }
    db.round_rows.insert((store_id, number, line.product_id), Private(store_id, row))
  }

  number
}

fn lines_to_take(list: Checklist, kind: Kind, aisle: Text?) -> List<Line> {
  claim every line in result {
    list.lines.has(line) and line.pair.next_step(line.latest.price) == kind.place
  }

  var lines = list.lines.filter(line => waits_for(line, list.round_of) == kind)
  if aisle.map(aisle_id) is some(id) { lines.retain(line => aisle_id(line.aisle) == id) }
  lines.truncate(max_rows)
  lines
}

// After a warning, nothing has been saved.
pub type Outcome = recorded(count: Int) | warned(List<Overcharge>)

// Records the rows of the `ticked` products, and finishes the round if it's still open. `agreed` is
// the last warning, if the worker has said yes to one.
export mutation finish(
  user: User,
  edit db: State,
  edit tx: Tx,
  store_id: Text,
  number: Int,
  ticked: Set<Text>,
  agreed: List<Overcharge>,
) -> Outcome {
  claim if succeeds { (old db).placements.row(user.id) == store_id }
  claim if succeeds and result is :recorded(_) {
    db.has_recorded_just(old db, store_id, number, ticked)
      and db.saved_round(store_id, number)?.finished is not none
  }

  // The harm: a shopper pays more over the label than before, and the worker never agreed to that.
  claim if succeeds {
    every id: Text {
      over = cents_over(db.last_confirmed(store_id, id))
      over <= cents_over((old db).last_confirmed(store_id, id))
        or any it in agreed { it.product_id == id and it.amount.units >= over }
    }
  }

  // A warning saves nothing, is true, and has something that wasn't agreed to.
  claim if succeeds and result is :warned(shown) {
    identical(db, old db)
      and are_the_overcharges(shown, db, store_id, number, ticked)
      and any it in shown {
        every yes in agreed { yes.product_id != it.product_id or yes.amount < it.amount }
      }
  }

  access.check_works_at(db, user, store_id, :confirming)
  round = access.round(db, user, store_id, number)
  overcharges = overcharges_from(db, user, store_id, number, ticked)
  if not overcharges.all(it => is_agreed(it, agreed)) { return :warned(overcharges) }

  count = record_rows(user, edit db, edit tx, store_id, number, ticked)
  if round.finished is none {
    finished = Stamp { by: tx.user_id, at: tx.now }
    db.rounds.put((store_id, number), Private(store_id, Round { ..round, finished }))
  }

  :recorded(count)
}

spec fn are_the_overcharges(
  shown: [Overcharge],
  db: State,
  store_id: Str,
  number: Int,
  ticked: Set<Text>,
) -> Bool {
  (every it in shown {
    ticked.has(it.product_id)
      and db.would_harm(store_id, number, it.product_id)
      and it.amount.units == cents_over(db.pair_with_row(store_id, number, it.product_id))
  })
    and every id in ticked {
      not db.would_harm(store_id, number, id) or any it in shown { it.product_id == id }
    }
}

fn overcharges_from(
  db: State,
  user: User,
  store_id: Str,
  number: Int,
  ticked: Set<Text>,
) -> List<Overcharge> {
  claim if succeeds { are_the_overcharges(result, db, store_id, number, ticked) }

  var found = List<Overcharge>()
  for product_id in ticked {
    if overcharge_from(db, user, store_id, number, product_id) is some(it) { found.push(it) }
  }

  found
}

// The overcharge that recording a row would start or make bigger, if there is one.
fn overcharge_from(
  db: State,
  user: User,
  store_id: Str,
  number: Int,
  product_id: Str,
) -> Overcharge? {
  claim if succeeds {
    (result is not none) == db.would_harm(store_id, number, product_id)
  }

  claim if succeeds and result is some(it) {
    it.product_id == product_id
      and it.amount.units == cents_over(db.pair_with_row(store_id, number, product_id))
  }

  row = access.round_row(db, user, store_id, number, product_id)
  if row.confirmation is not none { return none }
  place = access.round(db, user, store_id, number).kind.place
  pair = access.shelf(db, user, store_id, product_id).pair
  amount = try pair.overcharge_from(place, db.price_of(product_id, row))
  details = access.product(db, product_id).details
  Overcharge { product_id, name: details.name, code: details.code, amount }
}

// Returns how many were recorded, which leaves out any that had been already.
fn record_rows(
  user: User,
  edit db: State,
  edit tx: Tx,
  store_id: Text,
  number: Int,
  ticked: Set<Text>,
) -> Int {
  claim if succeeds { db.has_recorded_just(old db, store_id, number, ticked) }
  claim if succeeds { db.confirms_each_once(old db, store_id, tx.user_id) }
  claim if succeeds and (old db).leads_to_latest() { db.leads_to_latest() }

  var count = 0
  for product_id in ticked {
    invariant db.confirms_each_once(old db, store_id, tx.user_id)
    invariant if (old db).leads_to_latest() { db.leads_to_latest() }
    invariant every key: (Text, Text) {
      is_done = key.0 == store_id and ticked.has(key.1) and not _rest.has(key.1)
      if is_done and (old db).is_unrecorded(store_id, number, key.1) {
        db.has_recorded(old db, store_id, number, key.1)
      } else {
        db.shelves.row(key) == (old db).shelves.row(key)
          and db.saved_row(key.0, number, key.1) == (old db).saved_row(key.0, number, key.1)
      }
    }

    if access.round_row(db, user, store_id, number, product_id).confirmation is none {
      spec earlier = db
      prove earlier.shelves.row((store_id, product_id))
        == (old db).shelves.row((store_id, product_id))
      record_row(user, edit db, edit tx, store_id, number, product_id)
      proof state.one_more_shelf(old db, earlier, db, store_id, product_id, tx.user_id)
      count += 1
    }
  }

  count
}

fn record_row(
  user: User,
  edit db: State,
  edit tx: Tx,
  store_id: Text,
  number: Int,
  product_id: Text,
) {
  claim if succeeds {
    db.has_recorded(old db, store_id, number, product_id)
      and db.confirms_each_once(old db, store_id, tx.user_id)
      and db.shelves.differs_only_at((old db).shelves, (store_id, product_id))
      and db.round_rows.differs_only_at((old db).round_rows, (store_id, number, product_id))
  }

  claim if succeeds and (old db).leads_to_latest() { db.leads_to_latest() }

  place = access.round(db, user, store_id, number).kind.place
  row = access.round_row(db, user, store_id, number, product_id)
  checklist.confirm(user, edit db, edit tx, store_id, product_id, place, row.announcement)
  confirmation = access.shelf(db, user, store_id, product_id).confirmations
  recorded = RoundRow { ..row, confirmation }
  db.round_rows.put((store_id, number, product_id), Private(store_id, recorded))
}
