// A round is a batch of one kind of step, which a store's staff work through from a sheet.
import calls
import server/backend { Tx, User }
import server/private_rows { Private }
import ../share/prices { Dollars, Place }
import ../share/round_kinds { Kind, max_rows }
import ./access
import ./checklist { Checklist }
import ./offers { aisle_id, waits_for }
import ./state { Round, RoundRow, Stamp, State }

// Returns the new round's number. With no `aisle`, it's for all of them.
export mutation start(
  user: User,
  edit db: State,
  edit tx: Tx,
  store_id: Text,
  kind: Kind,
  aisle: Text?,
) -> Int {
  access.check_may_confirm(db, user, store_id)
  if aisle is not none and kind is not :change_labels {
    fail calls.invalid("Only a label round can be for one aisle.")
  }

  list = Checklist(db, user, store_id, tx.now)
  var lines = list.lines.filter(line => waits_for(line, list.round_of) == kind)
  if aisle.map(aisle_id) is some(id) { lines.retain(line => aisle_id(line.aisle) == id) }
  lines.truncate(max_rows)
  first = lines.first() else fail calls.invalid("Nothing is waiting for that round.")

  number = db.rounds.count_under(store_id) + 1
  round = Round {
    kind,
    aisle: if aisle is none { none } else { first.aisle },
    started: Stamp { by: tx.user_id, at: tx.now },
  }

  db.rounds.insert((store_id, number), Private(store_id, round))
  for line in lines {
    row = RoundRow { was: line.pair.at(kind.place), announcement: line.latest.number }
    db.round_rows.insert((store_id, number, line.product_id), Private(store_id, row))
  }

  number
}

// How far over its label a product would ring up, if its row were recorded.
pub data Overcharge { key product_id: Text, name: Text, code: Text, amount: Dollars }

// After a warning, nothing has been saved.
pub type Outcome = recorded(count: Int) | warned(List<Overcharge>)

// Records the rows of the `ticked` products, and finishes the round if it's still open. `agreed` is
// the last warning, if the worker has said yes to one.
export mutation finish(
  user: User,
  edit db: State,
  edit tx: Tx,
  store_id: Text,
  number: Int,
  ticked: Set<Text>,
  agreed: List<Overcharge>,
) -> Outcome {
  access.check_may_confirm(db, user, store_id)
  round = access.round(db, user, store_id, number)
  place = round.kind.place

  var overcharges = List<Overcharge>()
  for product_id in ticked {
    if overcharge_from(db, user, store_id, number, product_id, place) is some(found) {
      overcharges.push(found)
    }
  }

  if not overcharges.all(it => is_agreed(it, agreed)) { return :warned(overcharges) }

  var count = 0
  for product_id in ticked {
    row = access.round_row(db, user, store_id, number, product_id)
    if row.confirmation is not none { continue }
    checklist.confirm(user, edit db, edit tx, store_id, product_id, place, row.announcement)
    confirmation = access.shelf(db, user, store_id, product_id).confirmations
    db.round_rows.put((store_id, number, product_id), Private(store_id, RoundRow {
      ..row,
      confirmation,
    }))

    count += 1
  }

  if round.finished is none {
    finished = Stamp { by: tx.user_id, at: tx.now }
    db.rounds.put((store_id, number), Private(store_id, Round { ..round, finished }))
  }

  :recorded(count)
}

// The overcharge that recording a row would start or make bigger, if there is one.
fn overcharge_from(
  db: State,
  user: User,
  store_id: Str,
  number: Int,
  product_id: Str,
  place: Place,
) -> Overcharge? {
  row = access.round_row(db, user, store_id, number, product_id)
  if row.confirmation is not none { return none }
  pair = access.shelf(db, user, store_id, product_id).pair
  amount = pair.changed(place, db.price_of(product_id, row)).overcharge()
  if amount <= pair.overcharge() { return none }
  details = access.product(db, product_id).details
  Overcharge { product_id, name: details.name, code: details.code, amount }
}

fn is_agreed(overcharge: Overcharge, agreed: [Overcharge]) -> Bool {
  agreed.any(it => it.product_id == overcharge.product_id and it.amount >= overcharge.amount)
}
