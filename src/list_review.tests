// What a pasted list's review keeps and shows between the first Review and the last Announce.
import test_tabs { BrowserTab, css }
import server/scenarios
import ../share/prices { Dollars, Price }
import ./checklist
import ./group { Group, small_group, worker_at }
import ./main { play }
import ./people { invited }
import ./products
import ./state { Details }

with scenarios, test_tabs

const due_field = "Stores finish by"
const note_field = "Note for the stores (optional)"

// A scene starts on March 1.
const usual_due = "2027-03-02T17:00"

fn review(tab: BrowserTab, text: Str) {
  tab.type("Rows from a spreadsheet", text)
  tab.click("Review")
}

fn edit_to(tab: BrowserTab, text: Str) {
  tab.click("Edit the list")
  review(tab, text)
}

fn terms(tab: BrowserTab) -> (Text, Text) { (tab.value(due_field), tab.value(note_field)) }

// ## The deadline and the note

test "the deadline and the note last while the list is edited, and no longer" {
  play(() => {
    group = small_group()
    tab = invited("pat", :pricing).0.open_tab("/products/paste")
    review(tab, "101,3.95")
    tab.type(due_field, "2027-03-25T09:00")
    tab.type(note_field, "Use the yellow labels")
    edit_to(tab, "101,oops")
    edit_to(tab, "101,3.59")
    expect terms(tab) == ("2027-03-25T09:00", "Use the yellow labels")

    tab.click("Announce")
    list = worker_at(group.harbor, "ann").client.open_tab("/")
    expect list.texts(css(".line :is(.situation span, .note, .next button)"))
      == ["Due Mar 25, 9:00 AM", "Use the yellow labels", "Confirm $3.59"]

    tab.click("Paste a price list")
    review(tab, "202,8.00")
    expect terms(tab) == (usual_due, "")
  })
}

// All that can take the fields off the screen, or stop the list, between setting them and sending.
type Detour = edit_rows | edit_to_a_problem | be_stopped | be_stopped_by_a_problem

data Pass { sets_due: Bool, sets_note: Bool, detour: Detour }

test "a list goes out with the last deadline and note that were set" (passes: [Pass; 3]) {
  set_time_limit(2m)
  play(() => {
    group = small_group()
    tab = group.admin.open_tab("/products/paste")
    review(tab, "101,3.50")
    var due: Text = usual_due, note = ""
    for i, pass in passes {
      if pass.sets_due {
        due = "2027-03-1{i}T09:00"
        tab.type(due_field, due)
      }

      if pass.sets_note {
        note = "Note {i}"
        tab.type(note_field, note)
      }

      match pass.detour {
        :edit_rows => edit_to(tab, "101,3.5{i}")
        :edit_to_a_problem => for text in ["101,oops", "101,3.50"] { edit_to(tab, text) }
        :be_stopped => {
          _ = group.announce(group.milk, Dollars.units(400 + i))
          tab.click("Announce")
        }
        :be_stopped_by_a_problem => {
          group.set_discontinued(group.milk, true)
          tab.click("Announce")
          group.set_discontinued(group.milk, false)
          edit_to(tab, "101,3.50")
        }
      }

      expect terms(tab) == (due, note)
    }

    tab.click("Announce")
    line = copy group.admin.send(Server.checklist.of_store(group.harbor)).lines[0]
    expect "{line.due}".starts_with(due) and line.note == note and line.latest.price < 4.00
  })
}

// ## A colleague's price

fn changed_prices(tab: BrowserTab) -> List<Text> { tab.texts(css(".changed :is(h2, li)")) }

// The notice's rows, each as a text such as "Milk $3.50".
fn names_and_prices(tab: BrowserTab) -> List<Text> {
  (rows, prices) = (tab.texts(css(".changed li")), tab.texts(css(".changed strong")))
  List.filled_by(rows.size, i => "{rows[i].cut(' ').0} {prices[i]}")
}

fn latest_prices(group: Group) -> List<Text> {
  group.admin.send(Server.products.list()).map(it => "{it.price}")
}

// Adds codes 1001 to 1030 at $3.00, and returns their ids and a list that makes each $3.50.
fn add_thirty(group: Group, prefix: Str = "") -> (List<Text>, Text) {
  codes = List.filled_by(30, i => "{prefix}{1001 + i}")
  ids = codes.map(code => {
    group.admin.send(Server.products.add(Details { name: "Item {code}", code }, 3.00))
  })

  (ids, codes.map(code => "{code},3.50").join("\n"))
}

test "each stop names the price that a colleague announced, though its row is on another page" {
  play(() => {
    group = small_group()
    (ids, text) = add_thirty(group)
    pats = Group { ..group, admin: invited("pat", :pricing).0 }
    tab = group.admin.open_tab("/products/paste")
    review(tab, text)
    expect tab.count(css("tbody tr")) == 25 and not tab.is_visible("Item 1030")

    _ = pats.announce(ids[29], 2.75)
    tab.click("Announce")
    expect changed_prices(tab) == [
      "1 product's price has changed during this review",
      "Item 1030 (1030) is now $2.75. This list makes it $3.50.",
    ]

    _ = pats.announce(ids[28], 2.80)
    tab.click("Announce")
    expect changed_prices(tab) == [
      "1 product's price has changed during this review",
      "Item 1029 (1029) is now $2.80. This list makes it $3.50.",
    ]
    expect not latest_prices(group).has("3.50")

    tab.click("Announce")
    expect latest_prices(group).count(it => it == "3.50") == 30
  })
}

test "a colleague's price is named once its row's code has been corrected or retyped" {
  play(() => {
    group = small_group()
    (prefix, right, wrong): (Str, Str, Str) = each(("", "1030", "01030"), ("AB", "AB", "ab"))
    (ids, text) = add_thirty(group, prefix: prefix)
    tab = group.admin.open_tab("/products/paste")
    review(tab, text.replace(right, wrong))
    _ = Group { ..group, admin: invited("pat", :pricing).0 }.announce(ids[29], 2.75)
    edit_to(tab, text)
    expect changed_prices(tab) == [
      "1 product's price has changed during this review",
      "Item {prefix}1030 ({prefix}1030) is now $2.75. This list makes it $3.50.",
    ]

    tab.click("Announce")
    expect latest_prices(group).count(it => it == "3.50") == 30
  })
}

test "a row that's added is named only if its price came after the first Review" {
  play(() => {
    group = small_group()
    (ids, text) = add_thirty(group)
    pats = Group { ..group, admin: invited("pat", :pricing).0 }
    tab = group.admin.open_tab("/products/paste")
    _ = pats.announce(ids[28], 2.90)
    review(tab, text.lines()[..28].join("\n"))
    _ = (pats.announce(ids[29], 2.75), pats.announce(group.milk, 3.25))
    edit_to(tab, text)
    expect changed_prices(tab) == [
      "1 product's price has changed during this review",
      "Item 1030 (1030) is now $2.75. This list makes it $3.50.",
    ]

    tab.click("Announce")
    expect latest_prices(group).join(" ") == "9.00 {"3.50 ".repeat(30)}3.25"
  })
}

test "a Review that's refused counts as the first, and the next list starts afresh" {
  play(() => {
    group = small_group()
    tab = group.admin.open_tab("/products/paste")
    review(tab, "101,\"3.50\n202,8.00\"")
    expect tab.is_visible("Line 1 runs on into the next. Check its quotes.")
    _ = (group.announce(group.milk, 2.75), group.announce(group.coffee, 8.50))
    review(tab, "101,3.50")
    expect names_and_prices(tab) == ["Milk $2.75"]

    tab.click("Announce")
    tab.click("Paste a price list")
    review(tab, "101,3.60\n202,8.00")
    expect names_and_prices(tab) == [] and tab.is_enabled("Announce")
  })
}

test "a product is followed when its own code is changed during the review" {
  play(() => {
    group = small_group()
    _ = group.announce(group.coffee, 8.50)
    tab = group.admin.open_tab("/products/paste")
    review(tab, "101,3.50")
    _ = group.announce(group.milk, 2.75)
    group.set_details(group.milk, Details { name: "Milk", code: "505" })
    group.set_details(group.coffee, Details { name: "Coffee", code: "101" })
    edit_to(tab, "101,8.00\n505,3.50")
    expect names_and_prices(tab) == ["Milk $2.75"]
  })
}

// The list changes Milk, leaves Coffee as it is and adds Tea.
table Which | title: Str | code: Str | listed: Price {
  milk      | "Milk"     | "101"     | 3.50
  coffee    | "Coffee"   | "202"     | 9.00
  tea       | "Tea"      | "T303"    | 4.00
}

// A colleague may announce the list's own price, or go back to the one that the review showed.
table Level | price: Price {
  low       | 3.00
  middle    | 3.50
  high      | 9.00
}

// After the colleague's prices, the announcer presses Announce or goes back to the rows.
type Move = press | edit_rows | edit_by_way_of_a_problem

data Turn { prices: [(Which, Level)?; 3], move: Move }

// Announces a price, or adds the product at it. Returns false if that's its price already.
fn set_price(group: Group, which: Which, price: Price) -> Bool {
  listed = group.admin.send(Server.products.list())
  if listed.first_where(it => it.details.code == which.code) is some(product) {
    if product.price == price { return false }
    _ = group.announce(product.id, price)
  } else {
    details = Details { name: which.title, code: which.code }
    _ = group.admin.send(Server.products.add(details, price))
  }

  true
}

// What the screen has to say before the list may replace these prices.
fn notice_of(unseen: Map<Which, Price>) -> List<Text> {
  if unseen.is_empty() { return [] }
  count = if unseen.size == 1 {
    "1 product's price has"
  } else {
    "{unseen.size} products' prices have"
  }

  var notice: List<Text> = ["{count} changed during this review"]
  for which in Which.all {
    price = unseen.get(which) else continue
    outcome = if price == which.listed { "leaves it there" } else { "makes it ${which.listed}" }
    notice.push("{which.title} ({which.code}) is now ${price}. This list {outcome}.")
  }

  notice
}

test "a list never replaces a price from during its review without showing it" (turns: [Turn; 3]) {
  set_time_limit(2m)
  play(() => {
    group = small_group()
    text = Which.all.map(it => "{it.code},{it.listed},{it.title}").join("\n") + "\n404,1.00,Yam"
    tab = group.admin.open_tab("/products/paste")
    review(tab, text)
    for turn in turns {
      var unseen = Map<Which, Price>()
      for drawn in turn.prices {
        (which, level) = drawn else continue
        if set_price(group, which, level.price) { unseen[which] = level.price }
      }

      before = latest_prices(group)
      match turn.move {
        :press => if unseen.is_empty() { break } else { tab.click("Announce") }
        :edit_rows => edit_to(tab, text)
        :edit_by_way_of_a_problem => for rows in ["999,oops", text] { edit_to(tab, rows) }
      }

      expect latest_prices(group) == before and changed_prices(tab) == notice_of(unseen)
    }

    tab.click("Announce")
    expect latest_prices(group) == ["9.00", "3.50", "4.00", "1.00"]
  })
}

// How an edit may leave a product's row.
type Writing = exact | in_small_letters | with_a_zero | with_a_bad_price | twice | left_out

fn rows_for(which: Which, writing: Writing) -> List<Text> {
  rest = "{which.listed},{which.title}"
  match writing {
    :exact => ["{which.code},{rest}"]
    :in_small_letters => ["{which.code.lower_ascii()},{rest}"]
    :with_a_zero => ["0{which.code},{rest}"]
    :with_a_bad_price => ["{which.code},oops"]
    :twice => ["{which.code},{rest}", "{which.code.lower_ascii()},{rest}"]
    :left_out => []
  }
}

// Colleagues' prices, and then the rows that are sent for review. `writings` go with `Which.all`.
data Draft { prices: [(Which, Level)?; 2], writings: [Writing; 3] }

test "however a list is edited, it names each price since its first Review once, and no other" (
  drafts: [Draft; 3],
  last_prices: [(Which, Level)?; 2],
) {
  set_time_limit(2m)
  play(() => {
    group = small_group()
    tab = group.admin.open_tab("/products/paste")
    var unseen = Map<Which, Price>()
    for i, draft in drafts[..] + [Draft { prices: last_prices, writings: [:exact; 3] }] {
      for drawn in draft.prices {
        (which, level) = drawn else continue
        if set_price(group, which, level.price) and i > 0 { unseen[which] = level.price }
      }

      var rows: List<Text> = ["404,1.00,Yam"], named = List<Text>()
      for which in Which.all {
        writing = draft.writings[Int(which)]
        rows.append(rows_for(which, writing))
        if writing is not (:with_a_zero | :left_out) and unseen.swap_remove(which) is some(price) {
          named.push("{which.title} ${price}")
        }
      }

      if i > 0 { tab.click("Edit the list") }
      review(tab, rows.join("\n"))
      expect names_and_prices(tab) == named
    }

    tab.click("Announce")
    expect latest_prices(group) == ["9.00", "3.50", "4.00", "1.00"]
  })
}
