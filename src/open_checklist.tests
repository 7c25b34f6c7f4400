// Keeps one checklist open through a generated history, and checks the screen after each turn.
// model.tests covers what the server sends, and this covers what the page makes of it.
import calls
import test_tabs { BrowserTab, css }
import server/scenarios { wait }
import ../share/prices { Pair, Place, Price }
import ../share/round_kinds { Kind }
import ./checklist
import ./group { Group, Worker, small_group, worker_at }
import ./main { play }
import ./people { invited }
import ./records
import ./rollout
import ./round_scenes { counts, finish_round, start_round }
import ./screens { all_clear }
import ./sheets { Sheet }

type Which = milk | coffee

// Each announcement moves a price up by a dollar, or back, so that changes are often called off.
type Pricing = change(Which) | nothing
type Work = confirm(Which, Place) | finish(Which) | nothing
type RoundWork = start | finish_oldest | nothing

data Turn {
  search: Which?,
  pricing: Pricing,
  work: Work,
  round_work: RoundWork,
  marked: Which?,
  is_marking: Bool,
  is_closed: Bool,
  is_pat_away: Bool,
}

fn Turn.is_marked(self, which: Which) -> Bool { @is_marking and @marked == which }

// Ann does the store's work. The screen is Pat's, who is on the team and sometimes placed there.
data Scene { group: Group, ann: Worker, pat_id: Text, tab: BrowserTab }

fn Scene.new() -> Scene {
  group = small_group()
  (pat, pat_id) = invited("pat", :pricing, group.harbor)
  tab = pat.open_tab("/stores/{group.harbor}")
  Scene { ann: worker_at(group.harbor, "ann"), pat_id, tab, group }
}

fn Scene.id(self, which: Which) -> Text {
  if which is :milk { @group.milk } else { @group.coffee }
}

fn Scene.confirm(self, which: Which, place: Place) {
  latest = @group.admin.send(Server.rollout.of_product(@id(which))).latest
  @ann.confirm(@id(which), place, latest.number)
}

fn Scene.place_pat(self, store_id: Text?) {
  was = @group.admin.send(Server.people.list()).first_where(it => it.id == @pat_id)?.store_id
  _ = @group.admin.send(Server.people.place(@pat_id, calls.Edit.of(was, store_id)))
}

// This goes by the list of rounds, and not by what the checklist says of them.
fn Scene.open_sheets(self) -> List<Sheet> {
  newest_first = @ann.client.send(Server.sheets.list(@group.harbor, none)).rounds
  newest_first.reversed().filter(it => it.finished is none).map(it => {
    @ann.client.send(Server.sheets.get(@group.harbor, it.number))
  })
}

fn Scene.has_search_box(self) -> Bool { @tab.count(css("input[type=search]")) == 1 }

fn Scene.take(self, turn: Turn) {
  if @has_search_box() { @tab.type("Find a product", turn.search?.name else "") }
  if turn.pricing is :change(which) {
    latest = @group.admin.send(Server.rollout.of_product(@id(which))).latest
    price = if latest.number % 2 == 0 { latest.price + 1.00 } else { latest.price - 1.00 }
    _ = @group.announce(@id(which), Price.of(price) else never)
  }

  match turn.work {
    :confirm(which, place) => @confirm(which, place)
    :finish(which) => for place in Place.all { @confirm(which, place) }
    :nothing => {}
  }

  match turn.round_work {
    :start => if counts(@ann).find_where(count => count > 0) is some(at) {
      _ = start_round(@ann, Kind.all[at])
    }
    :finish_oldest => if @open_sheets().first() is some(sheet) {
      _ = finish_round(@ann, sheet.round.number, [])
    }
    :nothing => {}
  }

  for which in Which.all {
    if turn.is_marked(which) { @ann.mark(@id(which)) } else { @ann.unmark(@id(which)) }
  }

  @group.set_closed(@group.harbor, turn.is_closed)
  @place_pat(if turn.is_pat_away { none } else { @group.harbor })
  wait(3s)
}

// This asks about each product, since the checklist's own lines are what's in question.
fn Scene.check_all_clear(self, turn: Turn) {
  is_up_to_date = Which.all.all(which => {
    line = @ann.client.send(Server.records.shelf(@group.harbor, @id(which))).line
    if turn.is_marked(which) { return line.pair.register <= line.pair.label }
    line.pair == Pair { label: line.latest.price, register: line.latest.price }
      and @tab.count(css("[aria-label={line.name}] .replaced")) == 0
  })

  // earlier_price.tests checks which questions there are.
  expect @tab.is_visible(all_clear)
    == (is_up_to_date and not turn.is_closed and @open_sheets().is_empty())
  expect @tab.screen().contains("marked as closed") == turn.is_closed
}

// Nothing that the server lists is hidden, except by a search that can be seen and cleared.
fn Scene.check_lines(self) {
  search = if @has_search_box() { @tab.value("Find a product") } else { "" }
  listed = @ann.client.send(Server.checklist.of_store(@group.harbor)).lines.map(it => copy it.name)
  expect @tab.texts(css(".line:has(.situation) h3"))
    == listed.filter(name => name.lower_ascii().contains(search))
}

// Every line with a step left has a button for the store's staff, and none has any for others.
fn Scene.check_buttons(self, is_pat_away: Bool) {
  if is_pat_away {
    expect @tab.count(css(".line button")) == 0
  } else {
    expect @tab.count(css(".line:not(.line-done):not(:has(button:not(.mark)))")) == 0
  }
}

// Each open round has a link, each line names its own, and none can be started past a question.
fn Scene.check_rounds(self, is_pat_away: Bool) {
  open = @open_sheets()
  expect @tab.texts(css(".open-rounds a"))
    == open.map(it => "Round {it.round.number}: {it.round.kind.title}")
  for name in @tab.texts(css(".line h3")) {
    expect @tab.texts(css("[aria-label={name}] .in-round"))
      == open
        .filter(it => it.rows.any(row => row.name == name))
        .map(it => "In round {it.round.number}")
  }

  // A search may hide a question, and earlier_price.tests checks which there are.
  startable = @tab.count(css(".offers button:enabled"))
  if is_pat_away or @tab.count(css(".replaced")) > 0 {
    expect startable == 0
  } else if not @tab.screen().contains("Answer each question") {
    expect startable == counts(@ann).count(it => it > 0)
  }
}

test "an open checklist says only what's true" (turns: [Turn; 8]) with scenarios, test_tabs {
  set_time_limit(5m)
  play(() => {
    scene = Scene()
    for turn in turns {
      scene.take(turn)
      scene.check_all_clear(turn)
      scene.check_lines()
      scene.check_buttons(turn.is_pat_away)
      scene.check_rounds(turn.is_pat_away)
    }
  })
}
