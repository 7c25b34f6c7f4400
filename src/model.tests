// Plays generated histories on the real server, and after each turn compares what every screen is
// told with plain_model.tests.
import calls
import server/scenarios { kill, start, wait }
import ../share/overcharges { Overcharge }
import ../share/prices { Place, Price }
import ../share/round_kinds { Kind }
import ./board { Tally }
import ./checklist
import ./group { Group, Worker, reviewed_list, small_group, worker_at }
import ./home
import ./lines { Line }
import ./main { play }
import ./people
import ./plain_model {
  Model, Notice, Overs, Row, aisles, product_names, store_names, worst_rows, worst_status,
}
import ./products
import ./records
import ./rollout
import ./rounds
import ./sheets
import ./stocking
import ./stores
import ./announcing

// A store or a product. If the third hasn't been added yet, that stands for the first.
type Which = first | second | third
type Who = ann | bo

table Level | price: Price {
  low       | 2.00
  usual     | 3.00
  high      | 4.50
}

// A pause is two minutes, so the requests' own time never brings the clock near a deadline.
table Term | length: Duration {
  short    | 1m
  long     | 3m
}

table Staleness | steps_back: Int {
  latest        | 0
  previous      | 1
  older         | 2
}

type Pricing = announce(Which, Level, Term) | paste([Level; 3], Term) | nothing

type Upkeep =
  | close_or_reopen(Which)
  | discontinue_or_restore(Which)
  | add_store
  | move(Who, Which?)
  | restart
  | nothing

type Work = confirm(Which, Place, Staleness) | finish(Which) | trespass(Which) | nothing

// Marks come off more often than they go on, so that most shelves still have steps to check.
type Stocking =
  | mark(Which)
  | unmark(Which)
  | unmark_all
  | trespass(Which, is_marking: Bool)
  | nothing

// A worker tries each kind of round, or one aisle's labels, or finishes one of the latest rounds.
// They may say yes to the last warning that they had, however old that is, or to a fresh one.
type Consent = no | to_the_last | to_this | to_a_cent_less

type RoundWork =
  | start_each
  | start_aisle(Which)
  | finish(Staleness, ticks: [Bool; 3], Consent)
  | finish_all(Staleness, Consent)

// Every turn has one of each kind, since confirmations have to be as common as everything else.
data Turn {
  pricing: Pricing,
  upkeep: Upkeep,
  work: [Work; 2],
  stocking: [Stocking; 2],
  round_work: [RoundWork; 2],
  has_pause: Bool,
}

// The server's ids, beside the model's places for them.
data Game {
  group: Group,
  model: Model,
  store_ids: List<Text>,
  product_ids: List<Text>,
  workers: List<Worker>,
  placements: List<Int?>,
  warnings: List<List<Overcharge>> = [[], []],
}

fn Game.new() -> Game {
  group = small_group()
  var model = Model {}
  model.add_item(9.00, Clock.now())
  model.add_item(3.00, Clock.now())
  model.add_shop()
  model.add_shop()
  Game {
    model,
    store_ids: [group.harbor, group.mill_road],
    product_ids: [group.coffee, group.milk],
    workers: [worker_at(group.harbor, "ann"), worker_at(group.mill_road, "bo")],
    placements: [0, 1],
    group,
  }
}

fn Game.shop(self, which: Which) -> Int { Int(which) % @store_ids.size }
fn Game.item(self, which: Which) -> Int { Int(which) % @product_ids.size }

fn Game.announce(edit self, item: Int, notice: Notice) {
  id = @product_ids[item]
  seen = calls.Seen.of(@group.admin.send(Server.rollout.of_product(id)).latest)
  call = Server.announcing.announce(id, seen, notice.price, notice.due, "")
  if @model.items[item].is_discontinued or @model.items[item].latest().price == notice.price {
    expect @group.admin.send(call) fails e and e.kind is :invalid
    return
  }

  @group.admin.send(call)
  @model.announce(item, notice, Clock.now())
}

// The first list that's saved adds tea.
fn Game.paste(edit self, levels: [Level], due: Moment) {
  text = "202, {levels[0].price}\n101, {levels[1].price}\n303, {levels[2].price}, Tea"
  call = reviewed_list(@group.admin, text, due)
  if @model.items.any(item => item.is_discontinued) {
    expect @group.admin.send(call) fails e and e.kind is :invalid
    return
  }

  @group.admin.send(call)
  for item, level in levels {
    if item == @product_ids.size {
      @product_ids.push(@group.admin.send(Server.products.list())[item].id)
      @model.add_item(level.price, Clock.now())
    } else if @model.items[item].latest().price != level.price {
      @model.announce(item, Notice { price: level.price, due }, Clock.now())
    }
  }
}

fn Game.keep_up(edit self, upkeep: Upkeep) {
  match upkeep {
    :close_or_reopen(which) => {
      shop = @shop(which)
      @model.shops[shop].is_closed = not @model.shops[shop].is_closed
      @group.set_closed(@store_ids[shop], @model.shops[shop].is_closed)
    }
    :discontinue_or_restore(which) => {
      item = @item(which)
      @model.items[item].is_discontinued = not @model.items[item].is_discontinued
      @group.set_discontinued(@product_ids[item], @model.items[item].is_discontinued)
    }
    :add_store => if store_names.get(@store_ids.size) is some(name) {
      @store_ids.push(@group.admin.send(Server.stores.add(name)))
      @model.add_shop()
    }
    :move(who, destination) => {
      (was, shop) = (@placements[Int(who)], destination.map(which => @shop(which)))
      change =
        calls.Edit.of(was.map(it => copy @store_ids[it]), shop.map(it => copy @store_ids[it]))
      _ = @group.admin.send(Server.people.place(@workers[Int(who)].id, change))
      @placements[Int(who)] = shop
    }
    :restart => {
      kill()
      start([])
    }
    :nothing => {}
  }
}

fn Game.confirm(edit self, who: Who, shop: Int, item: Int, place: Place, staleness: Staleness) {
  number = max(0, @model.items[item].notices.size - 1 - staleness.steps_back)
  call = Server.checklist.confirm(@store_ids[shop], @product_ids[item], place, number)
  if @placements[Int(who)] != shop {
    expect @workers[Int(who)].client.send(call) fails e and e.kind is :forbidden
    return
  }

  @workers[Int(who)].client.send(call)
  @model.confirm(shop, item, place, number)
}

fn Game.work(edit self, who: Who, work: Work) {
  shop = @placements[Int(who)] else Int(who)  // Someone with no store tries their first one.
  match work {
    :confirm(which, place, staleness) => @confirm(who, shop, @item(which), place, staleness)
    :finish(which) => for place in Place.all { @confirm(who, shop, @item(which), place, :latest) }
    :trespass(which) => @confirm(who, @shop(which), 0, :register, :latest)
    :nothing => {}
  }
}

fn Game.set_mark(edit self, who: Who, shop: Int, item: Int, is_marking: Bool) {
  (store_id, id) = (copy @store_ids[shop], copy @product_ids[item])
  call = if is_marking {
    Server.stocking.mark(store_id, id)
  } else {
    Server.stocking.unmark(store_id, id)
  }

  if @placements[Int(who)] != shop {
    expect @workers[Int(who)].client.send(call) fails e and e.kind is :forbidden
    return
  }

  @workers[Int(who)].client.send(call)
  if is_marking { @model.mark(shop, item, who.name) } else { @model.unmark(shop, item) }
}

fn Game.stock(edit self, who: Who, change: Stocking) {
  shop = @placements[Int(who)] else Int(who)
  match change {
    :mark(which) => @set_mark(who, shop, @item(which), true)
    :unmark(which) => @set_mark(who, shop, @item(which), false)
    :unmark_all => for item in 0..@product_ids.size { @set_mark(who, shop, item, false) }
    :trespass(which, is_marking) => @set_mark(who, @shop(which), 0, is_marking)
    :nothing => {}
  }
}

fn Game.start_round(edit self, who: Who, shop: Int, kind: Kind, aisle: Text?) {
  (client, call) = (@workers[Int(who)].client, Server.rounds.start(@store_ids[shop], kind, aisle))
  if @placements[Int(who)] != shop {
    expect client.send(call) fails e and e.kind is :forbidden
  } else if @model.start_round(shop, kind, aisle, Clock.now()) is some(number) {
    expect client.send(call) == number
  } else {
    expect client.send(call) fails e and e.kind is :invalid
  }
}

fn Game.overs(self, warning: [Overcharge]) -> Overs {
  Map.of(warning, it => (@product_ids.find(it.product_id) else never, it.amount.units))
}

fn Game.finish_round(
  edit self,
  who: Who,
  shop: Int,
  staleness: Staleness,
  ticks: [Bool],
  consent: Consent,
) {
  number = max(1, @model.shops[shop].rounds.size - staleness.steps_back)
  round = copy (@model.shops[shop].rounds.get(number - 1) else return)
  items = round.tasks.map(task => task.item).filter(item => ticks[item])
  ticked = Set.of(items.map(item => copy @product_ids[item]))
  agreed = if consent is :to_the_last { copy @warnings[Int(who)] } else { [] }
  call = Server.rounds.finish(@store_ids[shop], number, ticked, agreed)
  if @placements[Int(who)] != shop {
    expect @workers[Int(who)].client.send(call) fails e and e.kind is :forbidden
    return
  }

  expected = @model.finish_round(shop, number, items, @overs(agreed))
  match @workers[Int(who)].client.send(call) {
    :recorded(count) => expect expected is none
      and count == round.tasks.count(it => ticks[it.item] and not it.is_recorded)
    :warned(warning) => {
      expect expected == @overs(warning)
      @warnings[Int(who)] = warning
      if consent is :to_a_cent_less { @warnings[Int(who)][0].amount -= 0.01 }
      if consent is :to_this | :to_a_cent_less {
        @finish_round(who, shop, staleness, ticks, :to_the_last)
      }
    }
  }
}

fn Game.work_rounds(edit self, who: Who, work: RoundWork) {
  shop = @placements[Int(who)] else Int(who)
  match work {
    :start_each => for kind in Kind.all { @start_round(who, shop, kind, none) }
    :start_aisle(which) => @start_round(who, shop, :change_labels, aisles[Int(which)])
    :finish(staleness, ticks, consent) => @finish_round(who, shop, staleness, ticks, consent)
    :finish_all(staleness, consent) => @finish_round(who, shop, staleness, [true; 3], consent)
  }
}

fn Game.take(edit self, turn: Turn) {
  match turn.pricing {
    :announce(which, level, term) =>
      @announce(@item(which), Notice { price: level.price, due: Clock.now() + term.length })
    :paste(levels, term) => @paste(levels, Clock.now() + term.length)
    :nothing => {}
  }

  for who in Who.all { @work(who, turn.work[Int(who)]) }
  for who in Who.all { @stock(who, turn.stocking[Int(who)]) }
  for who in Who.all { @work_rounds(who, turn.round_work[Int(who)]) }
  @keep_up(turn.upkeep)
  if turn.has_pause { wait(2m) }
}

fn sent(lines: [Line]) -> List<Text> {
  lines.map(it => {
    Line { name, pair, latest, status, .. } = it
    "{name} {pair.label}/{pair.register} to {latest.price} #{latest.number} {status.name}"
  })
}

fn texts(rows: [Row]) -> List<Text> { rows.map(row => copy row.text) }

fn tally(rows: [Row]) -> Tally {
  Tally {
    overcharging: rows.count(row => row.status is :overcharging),
    late: rows.count(row => row.status is :late),
    under_way: rows.count(row => row.status is :under_way),
  }
}

fn Game.check_stores(self, now: Moment) {
  standings = @group.admin.send(Server.board.standings())
  order = @model.board(now)
  expect standings.map(it => copy it.store.name) == order.map(shop => copy store_names[shop])
  for at, shop in order {
    rows = @model.rows(now).filter(row => row.shop == shop)
    expect standings[at].status == worst_status(rows) and standings[at].tally == tally(rows)
    expect sent(standings[at].worst_lines).sorted() == texts(worst_rows(rows)).sorted()

    to_do = @group.admin.send(Server.checklist.of_store(@store_ids[shop])).lines
    expect sent(to_do) == texts(plain_model.checklist(rows, now))
    expect sent(@group.admin.send(Server.records.prices(@store_ids[shop])).lines).sorted()
      == texts(rows)
  }
}

fn Game.check_products(self, now: Moment) {
  listed = @group.admin.send(Server.products.list())
  expect listed.map(it => it.price) == @model.items.map(item => item.latest().price)
  for item, product in listed {
    rows = @model.rows(now).filter(row => row.item == item)
    expect product.status == worst_status(rows) and product.progress.unfinished == tally(rows)
    if not product.details.is_discontinued {
      expect product.progress.done == rows.count(row => row.status is :done)
    }

    at_stores = @group.admin.send(Server.rollout.of_product(product.id)).stores
    expect at_stores.map(it => (copy it.store, it.pair.label, it.pair.register, it.status))
      == rows.map(it => (copy store_names[it.shop], it.spot.label, it.spot.register, it.status))
  }
}

fn Game.check_marks(self) {
  for shop, at_shop in @model.shops {
    for item, spot in at_shop.spots {
      record = @group.admin.send(Server.records.shelf(@store_ids[shop], @product_ids[item]))
      expect record.mark?.name == spot.marked_by
        and record.line.is_stocked == (spot.marked_by is none)
    }
  }
}

fn Game.check_rounds(self, now: Moment) {
  for shop, at_shop in @model.shops {
    list = @group.admin.send(Server.checklist.of_store(@store_ids[shop]))
    expect list.offers.kinds.map(it => it.count)
      == Kind.all.map(kind => @model.waiting(shop, kind, now).size)
    expect list.offers.label_aisles.map(it => copy it.name)
      == @model.waiting(shop, :change_labels, now).map(row => copy aisles[row.item]).sorted()
    for item, id in @product_ids { expect list.round_of.get(id) == at_shop.round_of(item) }
    expect list.open_rounds.size == at_shop.rounds.count(it => it.is_open)

    for at, round in at_shop.rounds {
      sheet = @group.admin.send(Server.sheets.get(@store_ids[shop], at + 1))
      expect sheet.round.kind == round.kind and (sheet.round.finished is none) == round.is_open
      expect list.open_rounds.has(sheet.round) == round.is_open
      expect sheet.rows.map(it => (copy it.name, it.was, it.price, it.latest, it.is_recorded))
        == round.tasks.map(task => {
          item = @model.items[task.item]
          price = item.notices[task.number].price
          (copy product_names[task.item], task.was, price, item.latest().price, task.is_recorded)
        })

      expect sheet.rows.map(it => (it.pair.label, it.pair.register)) == round.tasks.map(
        task => (at_shop.spots[task.item].label, at_shop.spots[task.item].register)
      )
    }
  }
}

fn Game.check_workers(self, now: Moment) {
  for who, worker in @workers {
    start = worker.client.send(Server.home.get())
    shop = @placements[who] else {
      expect start is :unplaced
      continue
    }

    rows = plain_model.checklist(@model.rows(now).filter(row => row.shop == shop), now)
    expect start is :store(list)
      and list.store == store_names[shop]
      and sent(list.lines) == texts(rows)
  }
}

test "every screen agrees with the model" (turns: [Turn; 10]) with scenarios {
  set_time_limit(5m)
  play(() => {
    var game = Game()
    for turn in turns {
      game.take(turn)
      now = Clock.now()
      game.check_stores(now)
      game.check_products(now)
      game.check_marks()
      game.check_rounds(now)
      game.check_workers(now)
    }
  })
}
