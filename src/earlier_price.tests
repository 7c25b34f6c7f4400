// Keeps a worker's checklist open through a generated history, and checks that it asks about just
// the prices that they may have put up. The model goes by each product's own record, and never by
// what's on the list.
import test_tabs { BrowserTab, css }
import server/scenarios { wait }
import ../share/prices { Pair, Place, Price }
import ./group { Group, Worker, small_group, worker_at }
import ./main { play }
import ./records { ShelfRecord }
import ./screens { all_clear }

table Which | title: Str {
  coffee    | "Coffee"
  milk      | "Milk"
}

// Each product opens at one of these, so changes are often called off.
table Level | price: Price {
  low       | 3.00
  middle    | 5.00
  high      | 9.00
}

type Work = confirm(Place) | finish | nothing
type Upkeep = close_or_reopen | discontinue_or_restore | pass_the_deadline | nothing
type Stocking = mark | unmark | unmark_both
type Answer = put_up(Place) | go_on | nothing

data Turn {
  which: Which,
  level: Level,
  work: Work,
  upkeep: Upkeep,
  stocking: Stocking,
  is_offline: Bool,
  answer: Answer,
}

// The screen is Ann's, and Bo is her colleague. `in_hand` is the price that she may be putting up.
data Scene {
  group: Group,
  bo: Worker,
  tab: BrowserTab,
  in_hand: [Price?; 2] = [none, none],
  is_discontinued: [Bool; 2] = [false, false],
  is_marked: [Bool; 2] = [false, false],
  is_closed: Bool = false,
  is_offline: Bool = false,
}

fn Scene.new() -> Scene {
  group = small_group()
  tab = worker_at(group.harbor, "ann").client.open_tab("/")
  Scene { bo: worker_at(group.harbor, "bo"), tab, group }
}

fn Scene.id(self, which: Which) -> Text {
  if which is :milk { @group.milk } else { @group.coffee }
}

fn Scene.record(self, which: Which) -> ShelfRecord {
  @bo.client.send(Server.records.shelf(@group.harbor, @id(which)))
}

fn Scene.is_asked(self, which: Which) -> Bool {
  @in_hand[Int(which)] is some(price) and price != @record(which).line.latest.price
}

// Lets the screen catch up, if it's online, and checks its questions and its all-clear.
fn Scene.look(edit self) {
  if @is_offline { return }
  wait(3s)
  var questions = List<Text>(), holds_all_clear = false
  for which in Which.all {
    ShelfRecord { line, is_tracked, .. } = @record(which)
    is_marked = @is_marked[Int(which)]
    has_step = line.pair.register > line.pair.label
      or (is_tracked and not is_marked and line.pair != Pair.both(line.latest.price))
    edit in_hand = @in_hand[Int(which)]
    if in_hand == line.pair.label and in_hand == line.pair.register { in_hand = none }
    if in_hand is none and has_step { in_hand = line.latest.price }
    if in_hand is some(price) and price != line.latest.price {
      expect @tab.count(css("[aria-label={which.title}] .replaced")) == 1
      questions.push("The price changed from ${price} to ${line.latest.price} while this was open.")
      if not is_marked { holds_all_clear = true }
    }

    if has_step { holds_all_clear = true }
  }

  expect @tab.texts(css(".replaced strong")).sorted() == questions.sorted()
  expect @tab.is_visible(all_clear) == (not holds_all_clear and not @is_closed)
}

fn Scene.keep_up(edit self, which: Which, upkeep: Upkeep) {
  match upkeep {
    :close_or_reopen => {
      @is_closed = not @is_closed
      @group.set_closed(@group.harbor, @is_closed)
    }
    :discontinue_or_restore => {
      @is_discontinued[Int(which)] = not @is_discontinued[Int(which)]
      @group.set_discontinued(@id(which), @is_discontinued[Int(which)])
    }
    :pass_the_deadline => wait(1m)
    :nothing => {}
  }
}

fn Scene.stock(edit self, which: Which, stocking: Stocking) {
  for other in Which.all {
    if other != which and stocking is not :unmark_both { continue }
    if stocking is :mark { @bo.mark(@id(other)) } else { @bo.unmark(@id(other)) }
    @is_marked[Int(other)] = stocking is :mark
  }
}

fn Scene.answer(edit self, which: Which, answer: Answer) {
  if not @is_asked(which) { return }
  (price, was) = (@in_hand[Int(which)] else never, @record(which).line.pair)
  match answer {
    :put_up(place) => if was.at(place) != price {
      @tab.click("The {place.name} is at ${price} for {which.title}")
      expect @record(which).line.pair == was.changed(place, price)
    }
    :go_on => {
      @tab.click("Go on to the new price for {which.title}")
      @in_hand[Int(which)] = none
      expect @record(which).line.pair == was
    }
    :nothing => {}
  }
}

fn Scene.take(edit self, turn: Turn) {
  Turn { which, level, work, upkeep, stocking, is_offline, answer } = turn
  @is_offline = is_offline
  if is_offline { @tab.set_network(:offline) }
  if not @is_discontinued[Int(which)] and level.price != @record(which).line.latest.price {
    _ = @group.announce(@id(which), level.price, within: 1m)
    @look()
  }

  for place in Place.all {
    if work != :finish and work != :confirm(place) { continue }
    @bo.confirm(@id(which), place, @record(which).line.latest.number)
    @look()
  }

  @keep_up(which, upkeep)
  @look()
  @stock(which, stocking)
  @is_offline = false
  @tab.set_network(:ok)
  @look()
  @answer(which, answer)
  @look()
}

test "a worker is asked about each price that they may have put up, until they answer" (
  turns: [Turn; 10],
) with scenarios, test_tabs {
  set_time_limit(5m)
  play(() => {
    var scene = Scene()
    for turn in turns { scene.take(turn) }
  })
}
