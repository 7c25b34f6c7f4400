// Plays generated histories on the real server, and compares the board and the checklists with a
// plain model that knows only what the brief says.
import server/scenarios { kill, start, wait }
import ../share/prices { Place, Price }
import ./board
import ./group { Worker, small_group, worker_at }
import ./main { play }
import ./shelves { Status }

type Side = harbor | mill_road
type Move = announce(Level) | confirm(Side, Place, Staleness) | miss_the_deadline | restart

table Level | price: Price {
  low       | 2.00
  usual     | 3.00
  high      | 4.00
}

table Staleness | announcements_ago: Int {
  latest        | 0
  previous      | 1
  older         | 2
}

// Every price that milk has had or been given, oldest first.
data Model {
  announced: List<Price> = [3.00],
  labels: [List<Price>; 2] = [[3.00], [3.00]],
  registers: [List<Price>; 2] = [[3.00], [3.00]],
  is_latest_overdue: Bool = false,
  was_ever_overdue: Bool = false,
}

fn last(prices: [Price]) -> Price { prices.last() else panic("there's an opening price") }

// Whether a store is late through an earlier deadline is left to shelves.tests.
fn Model.possible_statuses(self, side: Side) -> List<Status> {
  (label, register) = (last(@labels[Int(side)]), last(@registers[Int(side)]))
  if register > label { return [:overcharging] }
  if label == last(@announced) and register == label { return [:done] }
  if @is_latest_overdue { return [:late] }
  if @was_ever_overdue { [:late, :under_way] } else { [:under_way] }
}

fn Model.check_list(self, side: Side, worker: Worker, status: Status) {
  if status is :done { return }
  pair = "{last(@labels[Int(side)])}/{last(@registers[Int(side)])}"
  expect worker.to_do() == ["Milk {pair} to {last(@announced)} {status.name}"]
}

test "the board and the checklists agree with the model" (moves: [Move; 14]) with scenarios {
  set_time_limit(3m)
  play(() => {
    group = small_group()
    workers = [worker_at(group.harbor, "ann"), worker_at(group.mill_road, "bo")]
    var model = Model {}
    for move in moves {
      match move {
        :announce(level) => {
          if level.price == last(model.announced) { continue }
          _ = group.announce(group.milk, level.price, within: 1m)
          model.announced.push(level.price)
          model.is_latest_overdue = false
        }
        :confirm(side, place, staleness) => {
          number = max(0, model.announced.size - 1 - staleness.announcements_ago)
          workers[Int(side)].confirm(group.milk, place, number)
          shown = model.announced[number]
          if place is :label {
            model.labels[Int(side)].push(shown)
          } else {
            model.registers[Int(side)].push(shown)
          }
        }
        :miss_the_deadline => {
          wait(61s)
          (model.is_latest_overdue, model.was_ever_overdue) = (true, true)
        }
        :restart => {
          kill()
          start([])
        }
      }

      standings = group.admin.send(Server.board.standings())
      expect standings.size == 2 and Int(standings[0].status) <= Int(standings[1].status)
      for standing in standings {
        side: Side = if standing.id == group.harbor { :harbor } else { :mill_road }
        expect model.possible_statuses(side).has(standing.status)
        model.check_list(side, workers[Int(side)], standing.status)
      }
    }
  })
}
