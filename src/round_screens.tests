// Starting, finishing, printing and downloading rounds, through the page. rounds.tests calls the
// server directly.
import calls
import test_tabs { BrowserTab, css }
import server/scenarios { kill, start, wait }
import ../share/prices { Dollars, Place }
import ../share/round_kinds { Kind }
import ./board
import ./group { Worker, announce_list, worker_at }
import ./main { play }
import ./people { invited }
import ./round_scenes { Week, counts, finish_round, rows_of, start_round }
import ./rounds
import ./screens { all_clear }
import ./sheets
import ./state { Details }

with scenarios, test_tabs

const answer_first = "Answer each question about an earlier price before you start a round."

fn start_button(kind: Kind) -> Text { "Start a round: {kind.title}" }

fn shown_counts(tab: BrowserTab) -> List<Text> { tab.texts(css(".offers .count")) }

fn column(tab: BrowserTab, class: Str) -> List<Text> { tab.texts(css(".round-sheet td.{class}")) }

fn open_round(worker: Worker, number: Int) -> BrowserTab {
  worker.client.open_tab("/stores/{worker.store_id}/rounds/{number}")
}

// ## Starting

test "a worker starts a round for one aisle, whatever is searched for, and is taken to its sheet" {
  play(() => {
    week = Week()
    week.announce(5.50, 3.50, 9.50)
    tab = week.ann.client.open_tab("/")
    expect tab.texts(css(".offers option")) == ["All aisles", "Dairy (2)", "Pantry (1)"]
    expect tab.is_disabled(start_button(:lower_registers))
    tab.type("Find a product", "milk")
    tab.type("Aisle", "Dairy (2)")
    tab.click(start_button(:change_labels))
    expect tab.address() == "/stores/{week.group.harbor}/rounds/1"
    expect tab.texts(css("h1")) == ["Round 1: Change labels, Dairy"]
    expect column(tab, "aisle") == ["Dairy", "Dairy"] and column(tab, "code") == ["303", "041303"]
    expect column(tab, "name") == ["Butter", "Milk"]
    expect column(tab, "was") == ["$5.00", "$3.00"] and column(tab, "put-up") == ["$5.50", "$3.50"]
  })
}

test "a checklist links to its open rounds, and a line in one keeps its own steps" {
  play(() => {
    week = Week()
    Week { group, ann, bo, .. } = copy week
    week.announce(5.50, 3.50, 9.50)
    _ = (start_round(ann, :change_labels, "Dairy"), start_round(bo, :change_labels))
    _ = finish_round(ann, 1, [group.milk])
    tab = ann.client.open_tab("/")
    expect shown_counts(tab) == ["0", "1", "1"]
    expect tab.texts(css(".open-rounds a")) == ["Round 2: Change labels"]
    expect tab.count(css(".in-round")) == 1
      and tab.texts(css("[aria-label=Coffee] .in-round")) == ["In round 2"]

    tab.click("Confirm $9.50 label for Coffee")
    expect shown_counts(tab) == ["0", "1", "1"]
    tab.click("Round 2: Change labels")
    expect column(tab, "name") == ["Coffee"]
  })
}

test "an aisle that a colleague takes doesn't turn into all aisles" {
  play(() => {
    week = Week()
    week.announce(5.50, 3.50, 9.50)
    tab = week.ann.client.open_tab("/")
    tab.type("Aisle", "Dairy (2)")
    _ = start_round(week.bo, :change_labels, "Dairy")
    wait(3s)
    expect tab.is_disabled(start_button(:change_labels))
    tab.type("Aisle", "All aisles")
    tab.click(start_button(:change_labels))
    expect column(tab, "name") == ["Coffee"]
  })
}

test "a worker answers the question about an earlier price before starting a round" {
  play(() => {
    Week { group, ann, .. } = Week()
    _ = group.announce(group.milk, 2.50)
    tab = ann.client.open_tab("/")
    _ = group.announce(group.milk, 3.50)
    wait(3s)
    tab.type("Find a product", "coffee")
    expect tab.is_visible(answer_first) and tab.is_disabled(start_button(:change_labels))
    tab.type("Find a product", "")
    tab.click("Go on to the new price for Milk")
    expect not tab.is_visible(answer_first)
    tab.click(start_button(:change_labels))
    expect column(tab, "put-up") == ["$3.50"]
  })
}

test "a question that comes while a round is being started isn't lost" {
  play(() => {
    Week { group, ann, .. } = Week()
    _ = group.announce(group.milk, 4.00)
    tab = ann.client.open_tab("/")
    tab.set_network(:offline)
    _ = group.announce(group.milk, 3.50)
    tab.click(start_button(:change_labels))
    tab.set_network(:ok)
    wait(10s)
    expect tab.is_visible("The price changed from $4.00 to $3.50 while this was open.")
    expect tab.texts(css(".open-rounds a")) == ["Round 1: Change labels"]
  })
}

test "a round that has started waits to hear whether a product that left has a question" {
  play(() => {
    Week { group, ann, bo, .. } = Week()
    _ = (group.announce(group.milk, 4.00), group.announce(group.coffee, 8.00))
    (tab, has_newer_price) = (ann.client.open_tab("/"), each(true, false))
    tab.set_network(:offline)
    latest = if has_newer_price { group.announce(group.milk, 3.50) } else { 1 }
    for place in Place.all { bo.confirm(group.milk, place, latest) }
    tab.click(start_button(:lower_registers))
    tab.set_network(:ok)
    wait(10s)
    if has_newer_price {
      expect tab.is_visible("The price changed from $4.00 to $3.50 while this was open.")
    } else {
      expect tab.address() == "/stores/{group.harbor}/rounds/1"
    }
  })
}

test "there's no all-clear while a round is open" {
  play(() => {
    Week { group, ann, .. } = Week()
    raise = group.announce(group.milk, 3.50)
    _ = start_round(ann, :change_labels)
    for place in Place.all { ann.confirm(group.milk, place, raise) }
    tab = ann.client.open_tab("/")
    expect not tab.is_visible(all_clear) and tab.is_visible("Round 1: Change labels")
    _ = finish_round(ann, 1, [])
    wait(3s)
    expect tab.is_visible(all_clear)
  })
}

// ## Finishing

fn tick_all_and_finish(tab: BrowserTab) {
  tab.click("Tick all")
  tab.click("Finish")
}

fn warnings(tab: BrowserTab) -> List<Text> { tab.texts(css("dialog li")) }

test "three rounds finish a week's prices, with no warning and no flag" {
  play(() => {
    week = Week()
    Week { group, ann, .. } = copy week
    week.announce(4.50, 3.50, 8.00)
    tab = ann.client.open_tab("/")
    for (kind, before, names) in [
      (Kind.lower_registers, "2 1 0", "Butter Coffee"),
      (Kind.change_labels, "0 3 0", "Butter Milk Coffee"),
      (Kind.raise_registers, "0 0 1", "Milk"),
    ] {
      expect shown_counts(tab).join(" ") == before
      tab.click(start_button(kind))
      expect tab.texts(css("h1")) == ["Round {Int(kind) + 1}: {kind.title}"]
      expect column(tab, "name").join(" ") == names and tab.count(css("input:checked")) == 0
      tick_all_and_finish(tab)
      expect group.admin.send(Server.board.standings()).all(it => it.status is not :overcharging)
      tab.click("Back to the checklist")
    }

    expect tab.is_visible(all_clear)
    expect ann.confirmed() == [
      "Butter label 4.50 by ann", "Butter register 4.50 by ann", "Coffee label 8.00 by ann",
      "Coffee register 8.00 by ann", "Milk label 3.50 by ann", "Milk register 3.50 by ann",
    ]

    cy = worker_at(group.mill_road, "cy")
    expect counts(cy) == [2, 1, 0] and start_round(cy, :lower_registers) == 1
  })
}

test "a colleague records the price on the sheet after a newer one and a restart" {
  play(() => {
    Week { group, ann, bo, .. } = Week()
    _ = group.announce(group.milk, 3.50)
    _ = start_round(ann, :change_labels)
    _ = group.announce(group.milk, 4.00)
    kill()
    start([])
    tab = open_round(bo, 1)
    expect column(tab, "put-up") == ["$3.50"]
      and column(tab, "name") == ["Milk The latest is $4.00"]
    tab.click("Milk, $3.50")
    tab.click("Finish")
    expect bo.confirmed() == ["Milk label 3.50 by bo"]
    expect bo.to_do() == ["Milk 3.50/3.00 to 4.00 under_way"]
    expect rows_of(bo, start_round(bo, :change_labels)) == ["Milk 3.50 to 4.00"]
  })
}

// Ann's screen is offline while Bo finishes a cut, and she then finishes raising Milk to $3.50.
fn warned_about_milk(week: Week) -> BrowserTab {
  Week { group, ann, bo, .. } = copy week
  ann.confirm(group.milk, :label, group.announce(group.milk, 3.50))
  tab = open_round(ann, start_round(ann, :raise_registers))
  tab.set_network(:offline)
  _ = group.announce(group.milk, 2.50)
  list = bo.client.open_tab("/")
  list.click("Confirm $2.50 register for Milk")
  list.click("Confirm $2.50 label for Milk")
  expect bo.to_do() == [] and not list.is_visible(all_clear)

  tab.click("Milk, $3.50")
  expect tab.count(css(".newer")) == 0
  tab.click("Finish")
  tab.set_network(:ok)
  wait(10s)
  expect warnings(tab) == ["Milk (041303) would ring up $1.00 over its label"]
  expect tab.is_visible("Shoppers would be overcharged for 1 product")
  tab
}

test "an overcharge is recorded only once the worker has seen it and said yes" {
  play(() => {
    week = Week()
    tab = warned_about_milk(week)
    tab.click("Go back")
    expect week.ann.to_do() == [] and tab.count(css(".finished")) == 0

    tab.click("Finish")
    tab.click("Record them")
    expect warnings(tab) == [] and tab.count(css(".finished")) == 1
    expect week.ann.to_do() == ["Milk 2.50/3.50 to 2.50 overcharging"]
      and counts(week.ann) == [1, 0, 0]
    first = copy week.group.admin.send(Server.board.standings())[0]
    expect first.id == week.group.harbor and first.worst_lines[0].pair.overcharge() == 1.00
  })
}

test "an overcharge that grows while its warning is open is asked about again" {
  play(() => {
    week = Week()
    Week { group, ann, bo, .. } = copy week
    tab = warned_about_milk(week)
    cut = group.announce(group.milk, 2.00)
    for place in Place.all { bo.confirm(group.milk, place, cut) }
    wait(3s)
    tab.click("Record them")
    expect ann.to_do() == []
      and warnings(tab) == ["Milk (041303) would ring up $1.50 over its label"]
    expect tab.is_focused("Go back") and tab.is_disabled("Record them")
    wait(1s)
    tab.click("Record them")
    expect ann.to_do() == ["Milk 2.00/3.50 to 2.00 overcharging"]
  })
}

test "two screens finish one round, and a lost reply records nothing twice" {
  play(() => {
    week = Week()
    week.announce(5.50, 3.50, 9.50)
    _ = start_round(week.ann, :change_labels)
    (hers, his) = (open_round(week.ann, 1), open_round(week.bo, 1))
    for row in ["Butter, $5.50", "Milk, $3.50"] { hers.click(row) }
    for row in ["Milk, $3.50", "Coffee, $9.50"] { his.click(row) }
    his.set_network(:late_request(5s))
    his.click("Finish")
    hers.set_network(:lost_reply(1))
    hers.click("Finish")
    wait(20s)
    expect week.ann.confirmed()
      == ["Butter label 5.50 by ann", "Coffee label 9.50 by bo", "Milk label 3.50 by ann"]
    expect hers.count(css(".recorded")) == 3 and his.count(css(".finish-bar")) == 0
  })
}

test "finishing with nothing ticked asks first, and rows can still be recorded afterward" {
  play(() => {
    week = Week()
    Week { ann, bo, .. } = copy week
    week.announce(5.50, 3.50, 9.50)
    his = open_round(bo, start_round(ann, :change_labels))
    his.click("Tick all")
    his.click("Untick all")
    his.click("Finish")
    his.click("Go back")
    expect counts(bo) == [0, 0, 0]
    his.click("Finish")
    his.click("Finish anyway")
    expect bo.confirmed() == [] and counts(bo) == [0, 3, 0]

    hers = open_round(ann, 1)
    expect hers.is_disabled("Record")
    for row in ["Butter, $5.50", "Milk, $3.50", "Butter, $5.50"] { hers.click(row) }
    expect hers.is_visible("1 of 3 ticked")
    hers.click("Record")
    expect ann.confirmed() == ["Milk label 3.50 by ann"]
    expect column(hers, "done") == ["", "Recorded", ""] and hers.is_visible("0 of 2 ticked")
    expect hers.has_text(
      css(".finished"),
      "Finished by bo, Mar 1, 2027, 9:00 AM. Recorded: 1 of 3.",
    )
  })
}

// ## Afterward

test "a store's rounds are listed newest first, with who started and finished each" {
  play(() => {
    week = Week()
    Week { group, ann, bo, .. } = copy week
    tab = ann.client.open_tab("/")
    tab.click("Rounds")
    expect tab.is_visible("No round has been started yet.")

    week.announce(5.50, 3.50, 8.00)
    _ = start_round(worker_at(group.mill_road, "cy"), :change_labels)
    _ = start_round(ann, :change_labels, "Dairy")
    wait(1h)
    _ = (finish_round(bo, 1, [group.milk]), start_round(bo, :lower_registers))
    wait(3s)
    expect tab.texts(css("tbody td")) == [
      "Round 2: Lower registers",
      "1",
      "bo, Mar 1, 2027, 10:00 AM",
      "Open",
      "Round 1: Change labels, Dairy",
      "2",
      "ann, Mar 1, 2027, 9:00 AM",
      "bo, Mar 1, 2027, 10:00 AM",
    ]

    for _ in 0..24 { _ = finish_round(ann, start_round(ann, :change_labels), []) }
    wait(3s)
    expect tab.texts(css("tbody a")).map(it => Text(it.cut(':').0))
      == List.filled_by(25, i => "Round {26 - i}")
    tab.click("Older")
    tab.click("Round 1: Change labels, Dairy")
    expect column(tab, "done") == ["", "Recorded"]
  })
}

// ## Phones, paper and files

test "on a phone, a tap anywhere on a row ticks it, and Finish stays in reach" {
  set_time_limit(2m)
  play(() => {
    week = Week()
    for n in 0..9 {
      _ = week.add_increase("Whole wheat sourdough loaf {n}", "Bakery", "00123456789{n}")
    }

    _ = start_round(week.ann, :change_labels)
    (pat, _) = invited("pat", :pricing, week.group.harbor)

    // The pricing team has a nav along the bottom.
    for (client, lowest) in [(copy week.ann.client, 740.0), (copy pat, 690.0)] {
      tab = client.open_tab("/stores/{week.group.harbor}/rounds/1")
      tab.resize(360, 740)
      expect not tab.overflows_horizontally(css("html"))
        and not tab.overflows_horizontally(css(".round-sheet"))
      bar = tab.bounding_box(css(".finish-bar"))
      expect lowest - 10.0 <= bar.y + bar.height <= lowest
      tab.point_at(css("tr", showing: "loaf 1"), 250.0, 20.0)
      tab.pointer_down()
      tab.pointer_up()
      expect tab.is_checked("Whole wheat sourdough loaf 1, $2.50")
        and tab.is_visible("1 of 9 ticked")
    }
  })
}

// The bar follows a short sheet's last row, and stays at the foot of the screen on a long one.
test "on a phone, the message after finishing covers none of a round's buttons" {
  set_time_limit(2m)
  play(() => {
    week = Week()
    _ = (week.group.announce(week.butter, 5.50), week.group.announce(week.group.milk, 3.50))
    (pat, _) = invited("pat", :pricing, week.group.harbor)
    client = if each(true, false) { copy week.ann.client } else { pat }
    tab = client.open_tab(
      "/stores/{week.group.harbor}/rounds/{start_round(week.ann, :change_labels)}"
    )
    tab.resize(360, 640)
    tab.click("Butter, $5.50")
    tab.click("Finish")
    for height in 480..=840 by 40 {
      tab.resize(360, height)
      message = tab.bounding_box(css(".toast", showing: "1 row recorded"))
      expect message.y >= 0.0
        and tab.bounding_boxes(css(".shell button")).all(it => not it.overlaps(message))
    }

    tab.click("Tick all")
    expect tab.is_visible("1 row recorded")
    tab.click("Record")
    expect week.ann.confirmed().size == 2
  })
}

fn downloaded(tab: BrowserTab) -> List<Text> {
  tab.click("Download CSV")
  (tab.downloads().last() else panic("nothing was downloaded")).text().lines().map(it => Text(it))
}

test "a register round downloads at its own prices, with codes exactly as saved" {
  play(() => {
    week = Week()
    Week { group, ann, .. } = copy week
    week.announce(4.50, 3.50, 8.00)
    lowering = open_round(ann, start_round(ann, :lower_registers))
    expect downloaded(lowering) == ["code,price", "303,4.50", "202,8.00"]
    expect lowering.downloads()[0].name == "Harbor round 1.csv"

    odd = [week.add_increase("Tea", "Tea", `7,"A"`), week.add_increase("Yam", "Veg", "-1E5")]
    expect not open_round(ann, start_round(ann, :change_labels)).is_visible("Download CSV")
    _ = finish_round(ann, 2, [group.milk, odd[0], odd[1]])
    _ = start_round(ann, :raise_registers)
    _ = group.announce(group.milk, 4.00)
    expect downloaded(open_round(ann, 3))
      == ["code,price", "041303,3.50", `"7,""A""",2.50`, "-1E5,2.50"]
  })
}

// ## A sheet that would overcharge

fn flagged_rows(tab: BrowserTab) -> List<Text> { tab.texts(css("td.name:has(.over)")) }

test "a sheet flags a row whose label has been corrected, and its CSV asks first" {
  set_time_limit(2m)
  play(() => {
    week = Week()
    Week { group, ann, bo, .. } = copy week
    group.set_details(group.milk, Details { name: "Milk", code: "101", aisle: "Dairy" })
    raise = group.announce(group.milk, 3.50)
    ann.confirm(group.milk, :label, raise)
    ann.confirm(week.add_increase("Rice", "Pantry", "412345678905"), :label, 1)
    path = "/stores/{group.harbor}/rounds/{start_round(ann, :raise_registers)}"
    tab = (if each(true, false) { copy ann.client } else { invited("pat", :pricing).0 }).open_tab(
      path
    )
    file: List<Text> = ["code,price", "101,3.50", "412345678905,2.50"]
    expect downloaded(tab) == file and tab.count(css("dialog")) == 0

    bo.confirm(group.milk, :label, 0)
    history = ann.confirmed()
    wait(3s)
    for is_printing in [true, false] {
      tab.set_printing(is_printing)
      expect flagged_rows(tab) == ["Milk Would ring up $0.50 over its label"]
      expect tab.has_text(css(".alert.danger"), "overcharge for 1 product,")
    }

    tab.click("Download CSV")
    expect tab.texts(css("dialog h2")) == ["Shoppers would be overcharged for 1 product"]
    expect warnings(tab) == ["Milk (101) would ring up $0.50 over its label"]
    tab.click("Go back")
    expect tab.downloads().size == 1

    tab.click("Download CSV")
    tab.click("Download anyway")
    expect tab.downloads().size == 2 and tab.downloads()[1].text() == tab.downloads()[0].text()
    expect ann.confirmed() == history and tab.count(css("dialog")) == 0

    bo.confirm(group.milk, :label, raise)
    wait(3s)
    expect tab.count(css(".over, .alert.danger")) == 0
    expect downloaded(tab) == file and tab.downloads().size == 3
  })
}

test "a finished round flags a recorded row once the store has gone below its price" {
  play(() => {
    Week { group, ann, .. } = Week()
    _ = group.announce(group.coffee, 8.00)
    _ = finish_round(ann, start_round(ann, :lower_registers), [group.coffee])
    cut = group.announce(group.coffee, 7.00)
    for place in [Place.register, Place.label] { ann.confirm(group.coffee, place, cut) }
    tab = open_round(ann, 1)
    expect tab.texts(css(".over")) == ["Would ring up $1.00 over its label"]
    tab.click("Download CSV")
    expect warnings(tab) == ["Coffee (202) would ring up $1.00 over its label"]
    expect tab.downloads().is_empty()
  })
}

test "a label round flags a row whose register has been corrected" {
  play(() => {
    Week { group, ann, bo, .. } = Week()
    ann.confirm(group.coffee, :register, group.announce(group.coffee, 8.00))
    tab = open_round(ann, start_round(ann, :change_labels))
    expect flagged_rows(tab) == []
    bo.confirm(group.coffee, :register, 0)
    wait(3s)
    expect flagged_rows(tab) == ["Coffee Would ring up $1.00 over its label"]
  })
}

test "a yes to a download doesn't cover an overcharge that has come or grown since" {
  play(() => {
    week = Week()
    Week { group, butter, ann, bo } = copy week
    _ = group.announce(group.milk, 3.25)
    ann.confirm(group.milk, :label, group.announce(group.milk, 3.50))
    ann.confirm(butter, :label, group.announce(butter, 5.75))
    tab = open_round(ann, start_round(ann, :raise_registers))
    bo.confirm(group.milk, :label, 1)
    wait(3s)
    tab.click("Download CSV")
    expect warnings(tab) == ["Milk (041303) would ring up $0.25 over its label"]

    is_bigger = each(true, false)
    bo.confirm(if is_bigger { group.milk } else { butter }, :label, 0)
    wait(3s)
    tab.click("Download anyway")
    expect tab.downloads().is_empty() and tab.is_disabled("Download anyway")
    expect warnings(tab)
      == if is_bigger {
        ["Milk (041303) would ring up $0.50 over its label"]
      } else {
        [
          "Butter (303) would ring up $0.75 over its label",
          "Milk (041303) would ring up $0.25 over its label",
        ]
      }

    wait(1s)
    tab.click("Download anyway")
    expect tab.downloads().size == 1
  })
}

test "a sheet flags a row just when its price would start or worsen an overcharge" {
  play(() => {
    Week { group, ann, .. } = Week()
    cents = [300, 200, 400, 350]  // By the number of Milk's announcement.
    for price in cents[1..] { _ = group.announce(group.milk, Dollars.units(price)) }
    kind: Kind = each(:raise_registers, :change_labels)
    if kind is :raise_registers { ann.confirm(group.milk, :label, 3) }
    tab = open_round(ann, start_round(ann, kind))
    for label_number, label in cents {
      for register_number, register in cents {
        ann.confirm(group.milk, :label, label_number)
        ann.confirm(group.milk, :register, register_number)
        wait(3s)
        over = if kind is :change_labels { register - 350 } else { 350 - label }
        is_worse = over > max(0, register - label)
        expect tab.texts(css(".over"))
          == if is_worse { ["Would ring up ${Dollars.units(over)} over its label"] } else { [] }
      }
    }
  })
}

// ## Who may, and the largest rounds

test "only a store's own staff work its rounds, and the team can read them" {
  play(() => {
    week = Week()
    Week { group, butter, ann, bo } = copy week
    week.announce(4.50, 3.50, 8.00)
    hers = open_round(ann, start_round(ann, :lower_registers))
    (cy, (pat, _)) = (worker_at(group.mill_road, "cy"), invited("pat", :pricing))
    move = calls.Edit.of(some(group.harbor), some(group.mill_road))
    _ = group.admin.send(Server.people.place(ann.id, move))
    starting = Server.rounds.start(group.harbor, :change_labels, none)
    finishing = Server.rounds.finish(group.harbor, 1, Set.of([copy butter]), [])
    for outsider in [copy cy.client, copy ann.client, copy pat] {
      expect outsider.send(starting) fails e and e.kind is :forbidden
      expect outsider.send(finishing) fails e and e.kind is :forbidden
    }

    wait(3s)
    for tab in [hers, cy.client.open_tab("/stores/{group.harbor}/rounds/1")] {
      expect tab.texts(css("h1")) == ["You can open only your own store."]
    }

    office = pat.open_tab("/stores/{group.harbor}")
    expect shown_counts(office) == ["0", "1", "0"] and office.count(css(".offers button")) == 0
    office.click("Round 1: Lower registers")
    expect office.is_enabled("Print") and downloaded(office).size == 3
    expect office.count(css("input, .finish-bar")) == 0
    expect bo.client.send(finishing) == :recorded(1)
  })
}

fn paste(week: Week, from: Int, to: Int, price: Str, within: Duration = 24h) {
  var text = ""
  for n in from..to {
    text.add("9{n.zero_pad(4)}\t{price}\tItem {n}\tAisle {n / 100}\n")
  }

  announce_list(week.group.admin, text, within)
}

test "on a phone, a long warning says how many products it lists, with no scrolling" {
  set_time_limit(2m)
  play(() => {
    week = Week()
    Week { ann, bo, .. } = copy week
    for price in ["2.00", "2.50"] { paste(week, 0, 30, price) }
    tab = open_round(ann, start_round(ann, :change_labels))
    ids = ann.client.send(Server.sheets.get(ann.store_id, 1)).rows.map(row => copy row.product_id)
    paste(week, 0, 30, "3.00")
    for id in ids {
      bo.confirm(id, :label, 2)
      bo.confirm(id, :register, 2)
    }

    (width, height) = each((360, 740), (320, 480), (740, 320))
    tab.resize(width, height)
    tick_all_and_finish(tab)
    expect warnings(tab).size == 30
    expect tab.texts(css("dialog h2")) == ["Shoppers would be overcharged for 30 products"]
    (heading, frame) = (tab.bounding_box(css("dialog h2")), tab.bounding_box(css("dialog")))
    expect heading.y >= max(frame.y, 0.0) and heading.y + heading.height <= F64(height)
  })
}

// Adds 1,200 products and raises each. The 100 in the last aisle are late.
fn add_many_increases(week: Week) {
  for from in [0, 600] { paste(week, from, from + 600, "2.00") }
  for from in [0, 550] { paste(week, from, from + 550, "2.50") }
  paste(week, 1100, 1200, "2.50", within: 1m)
  wait(2m)
}

// US Letter with half-inch margins, in CSS pixels.
const paper_width = 720
const paper_height = 960

test "a round takes the first 1,000, prints 30 or more to a page, and is finished at once" {
  set_time_limit(5m)
  play(() => {
    week = Week()
    add_many_increases(week)
    tab = open_round(week.ann, start_round(week.ann, :change_labels))
    second = rows_of(week.ann, start_round(week.ann, :change_labels))
    expect second == List.filled_by(200, i => "Item {900 + i} 2.00 to 2.50")

    tab.resize(paper_width, paper_height)
    tab.set_printing(true)
    ends = tab.bounding_boxes(css(".round-sheet tbody tr")).map(box => box.y + box.height)
    expect ends.size == 1_000 and ends[29] <= F64(paper_height)

    // That leaves room for a heading on each of 35 pages.
    expect ends[999] <= F64(30 * paper_height)
    expect tab.is_visible("Harbor") and tab.is_visible("Round 1: Change labels")
    expect not tab.is_visible("Tick all") and not tab.overflows_horizontally(css(".round-sheet"))
    tab.set_printing(false)

    tick_all_and_finish(tab)
    expect counts(week.ann) == [0, 0, 1_000] and tab.count(css(".recorded")) == 1_000
  })
}
