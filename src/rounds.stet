// A round is a batch of one kind of step, which a store's staff work through from a sheet.
import calls
import server/backend { Tx, User }
import server/private_rows { Private }
import ../share/round_kinds { Kind, max_rows }
import ./access
import ./checklist { Checklist }
import ./offers { aisle_id, waits_for }
import ./state { Round, RoundRow, Stamp, State }

// Returns the new round's number. With no `aisle`, it's for all of them.
export mutation start(
  user: User,
  edit db: State,
  edit tx: Tx,
  store_id: Text,
  kind: Kind,
  aisle: Text?,
) -> Int {
  access.check_may_confirm(db, user, store_id)
  if aisle is not none and kind is not :change_labels {
    fail calls.invalid("Only a label round can be for one aisle.")
  }

  list = Checklist(db, user, store_id, tx.now)
  var lines = list.lines.filter(line => waits_for(line, list.round_of) == kind)
  if aisle.map(aisle_id) is some(id) { lines.retain(line => aisle_id(line.aisle) == id) }
  lines.truncate(max_rows)
  first = lines.first() else fail calls.invalid("Nothing is waiting for that round.")

  number = db.rounds.count_under(store_id) + 1
  round = Round {
    kind,
    aisle: if aisle is none { none } else { first.aisle },
    started: Stamp { by: tx.user_id, at: tx.now },
  }

  db.rounds.insert((store_id, number), Private(store_id, round))
  for line in lines {
    row = RoundRow { was: line.pair.at(kind.place), announcement: line.latest.number }
    db.round_rows.insert((store_id, number, line.product_id), Private(store_id, row))
  }

  number
}
