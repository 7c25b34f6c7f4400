// A plain model of a grocery group, written from SPEC.md and NOTES.md. It shares no logic with the
// server, and model.tests compares the two.
import ../share/prices { Dollars, Place, Price }
import ../share/round_kinds { Kind }
import ./shelves { Status }

// A store and a product go by their places in these lists, which are in order of name. The last of
// each isn't there at first.
pub const store_names: [Text] = ["Harbor", "Mill Road", "Quay"]
pub const product_names: [Text] = ["Coffee", "Milk", "Tea"]
pub const aisles: [Text] = ["Pantry", "Dairy", ""]

pub data Notice { price: Price, due: Moment }
pub data Item { notices: List<Notice>, is_discontinued: Bool = false }

pub data Spot {
  label: Price,
  register: Price,
  due: Moment,
  is_called_off: Bool = false,
  marked_by: Text? = none,
}

pub data Task { item: Int, was: Price, number: Int, is_recorded: Bool = false }
pub data Batch { kind: Kind, tasks: List<Task>, is_open: Bool = true }
pub data Shop { spots: List<Spot>, is_closed: Bool = false, rounds: List<Batch> = [] }
pub data Model { items: List<Item> = [], shops: List<Shop> = [] }

pub fn Item.latest(self) -> Notice { @notices[@notices.size - 1] }

fn Spot.new(notice: Notice) -> Spot {
  Spot { label: notice.price, register: notice.price, due: notice.due }
}

fn Spot.is_at(self, price: Price) -> Bool { @label == price and @register == price }

pub fn Model.add_shop(edit self) {
  @shops.push(Shop { spots: @items.map(item => Spot(item.latest())) })
}

pub fn Model.add_item(edit self, price: Price, now: Moment) {
  opening = Notice { price, due: now }
  @items.push(Item { notices: [opening] })
  for edit shop in @shops { shop.spots.push(Spot(opening)) }
}

pub fn Model.announce(edit self, item: Int, notice: Notice, now: Moment) {
  earlier = @items[item].latest().price
  @items[item].notices.push(notice)
  for edit shop in @shops {
    edit spot = shop.spots[item]
    was_late = not shop.is_closed and not spot.is_at(earlier) and now > spot.due
    spot.is_called_off = spot.is_at(notice.price)
    if spot.is_called_off or not was_late { spot.due = notice.due }
  }
}

pub fn Model.confirm(edit self, shop: Int, item: Int, place: Place, number: Int) {
  price = @items[item].notices[number].price
  edit spot = @shops[shop].spots[item]
  if place is :label { spot.label = price } else { spot.register = price }
  spot.is_called_off = false
}

pub fn Model.mark(edit self, shop: Int, item: Int, by: Str) {
  edit spot = @shops[shop].spots[item]
  if spot.marked_by is none { spot.marked_by = by }
}

pub fn Model.unmark(edit self, shop: Int, item: Int) { @shops[shop].spots[item].marked_by = none }

// One product in one store, as the screens should have it.
pub data Row { shop: Int, item: Int, spot: Spot, status: Status, text: Text }

fn Row.overcharge(self) -> Int { max(0, @spot.register.units - @spot.label.units) }

// This leaves out what's no longer sold, unless it's overcharging.
pub fn Model.rows(self, now: Moment) -> List<Row> {
  var rows = List<Row>()
  for shop, at_shop in @shops {
    for item, spot in at_shop.spots {
      (price, number) = (@items[item].latest().price, @items[item].notices.size - 1)
      var status: Status = if now > spot.due { :late } else { :under_way }
      if spot.is_at(price) { status = :done }
      if spot.marked_by is not none { status = :not_stocked }
      if spot.register > spot.label {
        status = :overcharging
      } else if at_shop.is_closed or @items[item].is_discontinued {
        continue
      }

      text = "{product_names[item]} {spot.label}/{spot.register} to {price} #{number} {status.name}"
      rows.push(Row { shop, item, spot, status, text })
    }
  }

  rows
}

const most_urgent_first: [Status] = [:overcharging, :late, :under_way, :done]

fn rank(status: Status) -> Int { most_urgent_first.find(status) else never }

fn counted(rows: [Row]) -> List<Row> { rows.filter(row => row.status is not :not_stocked) }

pub fn worst_status(rows: [Row]) -> Status {
  counted(rows).map(row => row.status).min_by(rank) else :done
}

pub fn checklist(rows: [Row], now: Moment) -> List<Row> {
  counted(rows)
    .filter(row => row.status is not :done or (row.spot.is_called_off and now <= row.spot.due))
    .sorted_by(row => (rank(row.status), aisles[row.item][..]))
}

// The lines that give a store its status: the biggest overcharge first, and then the oldest
// deadline.
pub fn worst_rows(rows: [Row]) -> List<Row> {
  rows
    .filter(row => row.status is not :done and row.status == worst_status(rows))
    .sorted_by(row => (-row.overcharge(), row.spot.due))
}

// The stores in the overview's order.
pub fn Model.board(self, now: Moment) -> List<Int> {
  List.filled_by(@shops.size, shop => shop).sorted_by(shop => {
    first =
      worst_rows(@rows(now).filter(row => row.shop == shop)).first() else return (rank(:done), 0, 0)
    (rank(first.status), -first.overcharge(), first.spot.due.ms())
  })
}

// ## Rounds

// The number of the open round that has an item.
pub fn Shop.round_of(self, item: Int) -> Int? {
  @rounds.find_where(it => it.is_open and it.tasks.any(task => task.item == item)).map(at => at + 1)
}

// The rows that count toward a kind of round, in the checklist's order.
pub fn Model.waiting(self, shop: Int, kind: Kind, now: Moment) -> List<Row> {
  checklist(@rows(now).filter(row => row.shop == shop), now).filter(row => {
    (spot, price) = (row.spot, @items[row.item].latest().price)
    @shops[shop].round_of(row.item) is none and match kind {
      :lower_registers => spot.register > price
      :change_labels => spot.register <= price and spot.label != price
      :raise_registers => spot.register < price and spot.label == price
    }
  })
}

// Returns the round's number, or none if it's refused.
pub fn Model.start_round(edit self, shop: Int, kind: Kind, aisle: Text?, now: Moment) -> Int? {
  rows = @waiting(shop, kind, now).filter(row => aisle is none or aisle == aisles[row.item])
  if rows.is_empty() { return none }
  tasks = rows.sorted_by(row => aisles[row.item][..]).map(row => Task {
    item: row.item,
    was: if kind is :change_labels { row.spot.label } else { row.spot.register },
    number: @items[row.item].notices.size - 1,
  })

  @shops[shop].rounds.push(Batch { kind, tasks })
  @shops[shop].rounds.size
}

// The cents by which each of some items rings up over its label.
pub type Overs = Map<Int, Int>

// Does it all on a copy, and keeps that unless it harms shoppers more than was agreed. Returns the
// warning if it does.
pub fn Model.finish_round(
  edit self,
  shop: Int,
  number: Int,
  ticked: [Int],
  agreed: Overs,
) -> Overs? {
  var tried = copy self, overs = Overs()
  round = copy @shops[shop].rounds[number - 1]
  for at, task in round.tasks {
    if task.is_recorded or not ticked.has(task.item) { continue }
    tried.confirm(
      shop,
      task.item,
      if round.kind is :change_labels { :label } else { :register },
      task.number,
    )
    tried.shops[shop].rounds[number - 1].tasks[at].is_recorded = true
    (was, spot) = (@shops[shop].spots[task.item], tried.shops[shop].spots[task.item])
    over = spot.register.units - spot.label.units
    if over > 0 and over > was.register.units - was.label.units { overs[task.item] = over }
  }

  if overs.any((item, over) => over > (agreed.get(item) else 0)) { return overs }
  tried.shops[shop].rounds[number - 1].is_open = false
  self = tried
  none
}
