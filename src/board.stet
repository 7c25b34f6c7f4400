// The pricing team's view of every store, with possible overcharges first.
import fields
import server/backend { Now, Staff, User }
import ./access
import ./lines { Line }
import ./shelves { Shelf, Status }
import ./state { State }
import ./stores { StoreDetails }

// How many shelves have each status. Those that are up to date aren't counted.
pub data Tally { overcharging: Int = 0, late: Int = 0, under_way: Int = 0 }

pub fn Tally.of(shelves: [(Text, Shelf)], now: Moment) -> Tally {
  claim result.overcharging == shelves.count(it => it.1.pair.register > it.1.pair.label)
  claim result.late == shelves.count(it => it.1.status(now) is :late)
  claim result.under_way == shelves.count(it => it.1.status(now) is :under_way)

  var tally = Tally {}
  for (_, shelf) in shelves { tally.add(shelf.status(now)) }
  tally
}

pub fn Tally.add(edit self, status: Status) {
  match status {
    :overcharging => @overcharging += 1
    :late => @late += 1
    :under_way => @under_way += 1
    :done | :not_stocked => {}
  }
}

pub fn Tally.worst(self) -> Status {
  if @overcharging > 0 { return :overcharging }
  if @late > 0 { return :late }
  if @under_way > 0 { :under_way } else { :done }
}

// `worst_lines` are the first few that give the store its status, most urgent first.
pub data Standing {
  key id: Text,
  store: StoreDetails,
  status: Status,
  tally: Tally,
  worst_lines: List<Line>,
}

pub Standing is fields.Fields

const lines_for_each_store = 4

// Whether this is the overview. It has every store, each with the status that its shelves give it,
// and possible overcharges come first and late stores next.
pub spec fn is_the_board(listed: [Standing], db: State, now: Moment) -> Bool {
  (every id: Text {
    db.stores.row(id) is none or any it in listed { it.id == id }
  })
    and (every it in listed { it.is_true_of(db, now) })
    and is_most_urgent_first(listed)
}

pub spec fn Standing.is_true_of(self, db: State, now: Moment) -> Bool {
  (@status is :overcharging) == db.has_overcharge(@id)
    and @status == db.store_status(@id, now)
    and every line in @worst_lines { line.is_true_of(db, @id, now) and line.status == @status }
}

pub spec fn is_most_urgent_first(listed: [Standing]) -> Bool {
  every later in 0..listed.size {
    every earlier in 0..later {
      (listed[later].status is not :overcharging or listed[earlier].status is :overcharging)
        and (listed[later].status is not :late or listed[earlier].status is :overcharging | :late)
    }
  }
}

export query standings(staff: Staff, db: State, now: Now) -> List<Standing> {
  claim if succeeds { is_the_board(result, db, now) }

  all_standings(db, User.of_staff(staff), now)
}

pub fn all_standings(db: State, user: User, now: Moment) -> List<Standing> {
  claim if succeeds { is_the_board(result, db, now) }

  by_name = db.stores.all_by(it => it.name).keys()
  most_urgent_first(by_name.map(id => standing(db, user, id, now)))
}

fn standing(db: State, user: User, id: Str, now: Moment) -> Standing {
  claim if succeeds { result.id == id and result.is_true_of(db, now) }

  store = StoreDetails(access.store(db, user, id))
  shelves = access.unfinished_shelves(db, user, id)
  tally = Tally.of(shelves, now)
  status = tally.worst()
  prove (tally.overcharging > 0) == db.has_overcharge(id)
  prove (tally.late > 0) == db.has_any(id, :late, now)
  prove (tally.under_way > 0) == db.has_any(id, :under_way, now)

  var worst = shelves.filter(it => it.1.status(now) == status)
  worst.sort_by(it => (-it.1.pair.overcharge().units, it.1.due))
  worst.truncate(lines_for_each_store)
  Standing { id, store, status, tally, worst_lines: worst.map(it => Line(db, id, it.0, it.1, now)) }
}

// Within a status, the biggest overcharge comes first, and then the oldest deadline.
fn most_urgent_first(stores: [Standing]) -> List<Standing> {
  claim is_permutation(result, stores)
  claim is_most_urgent_first(result)

  by_worst_line = stores.sorted_by(it => match it.worst_lines.first() {
    some(line) => (-line.pair.overcharge().units, line.due.ms())
    none => (0, 0)
  })

  by_worst_line.sorted_by(it => Int(it.status))
}
