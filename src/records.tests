import test_tabs { css }
import server/scenarios { wait }
import ../share/prices { Dollars }
import ./group { small_group, worker_at }
import ./main { play }

with scenarios, test_tabs

test "a store's prices and history show its own confirmations, and no other store's" {
  play(() => {
    group = small_group()
    (ann, bo) = (worker_at(group.harbor, "ann"), worker_at(group.mill_road, "bo"))
    _ = (group.announce(group.milk, 3.50), group.announce(group.coffee, 8.00))
    bo.confirm(group.milk, :label, 1)
    ann.confirm(group.milk, :register, 1)
    wait(5m)
    ann.confirm(group.coffee, :register, 1)

    tab = ann.client.open_tab("/")
    tab.click("All prices")
    expect tab.texts(css("tbody :is(a, .price, strong, .badge)")) == [
      "Coffee", "Shelf label $9.00", "Register $8.00", "$8.00", "On schedule",
      "Milk", "Shelf label $3.00", "Register $3.50", "$3.50", "Possible overcharge",
    ]
    tab.click("History")
    expect tab.texts(css(".entries :is(p, p ~ small)")) == [
      "Coffee: Register confirmed at $8.00",
      "ann, Mar 1, 2027, 9:05 AM",
      "Milk: Register confirmed at $3.50",
      "ann, Mar 1, 2027, 9:00 AM",
      "This left it $0.50 over the label",
    ]
    expect tab.texts(css(".entries .price"))
      == ["Shelf label $9.00", "Register $8.00", "Shelf label $3.00", "Register $3.50"]
  })
}

test "a worker takes back a mistaken confirmation, and both stay on record" {
  play(() => {
    group = small_group()
    ann = worker_at(group.harbor, "ann")
    ann.confirm(group.milk, :register, group.announce(group.milk, 3.50))
    tab = ann.client.open_tab("/")
    tab.click("Milk")
    expect tab.is_visible("Next: label to $3.50") and tab.is_visible("Fix now")
    tab.click("Record a different price")
    tab.click("Register")
    tab.type("Price", "0")
    tab.click("Record")
    expect ann.to_do() == ["Milk 3.00/3.00 to 3.50 under_way"]
    expect tab.texts(css(".shelf-now .price")) == ["Shelf label $3.00", "Register $3.00"]
    expect tab.texts(css(".entries p"))
      == ["Register confirmed at $3.00", "Register confirmed at $3.50"]
    expect not group.admin.open_tab(tab.address()).is_visible("Record a different price")
  })
}

test "a correction offers the last 30 prices, newest first" {
  play(() => {
    group = small_group()
    ann = worker_at(group.harbor, "ann")
    for n in 1..=30 {
      _ = group.announce(group.milk, Price.of(Dollars.units(300 + n)) else never)
    }

    tab = ann.client.open_tab("/stores/{group.harbor}/prices/{group.milk}")
    tab.click("Record a different price")
    offered = tab.texts(css("dialog option"))[1..].map(it => Text(it.cut(',').0))
    expect offered == List.filled_by(30, i => "$3.{(30 - i).zero_pad(2)}")

    tab.click("Shelf label")
    tab.type("Price", tab.attribute(css("dialog option:nth-last-child(2)"), "value") else never)
    tab.click("Record")
    expect ann.to_do() == ["Milk 3.02/3.00 to 3.30 under_way"]
  })
}

test "an overcharge stays among a store's prices when it closes or the product is discontinued" {
  play(() => {
    group = small_group()
    ann = worker_at(group.harbor, "ann")
    ann.confirm(group.milk, :register, group.announce(group.milk, 3.50))
    if each(true, false) {
      group.set_closed(group.harbor, true)
    } else {
      for id in [group.milk, group.coffee] { group.set_discontinued(id, true) }
    }

    tab = ann.client.open_tab("/stores/{group.harbor}/prices")
    expect tab.texts(css("tbody :is(a, .badge)")) == ["Milk", "Possible overcharge"]
    tab.click("Milk")
    expect tab.is_visible("Possible overcharge") and tab.is_visible("Next: label to $3.50")
  })
}

test "the second page of history starts where the first one ends" {
  play(() => {
    group = small_group()
    ann = worker_at(group.harbor, "ann")
    for _ in 1..=52 { ann.confirm(group.milk, :label, 0) }
    first = ann.client.send(Server.records.history(group.harbor, none))
    second = ann.client.send(Server.records.history(group.harbor, first.older))
    expect first.entries.size == 50 and first.entries[49].number == 3
    expect second.entries.map(it => it.number) == [2, 1] and second.older is none

    tab = ann.client.open_tab("/stores/{group.harbor}/history")
    tab.click("Older")
    expect tab.count(css(".entries li")) == 2
  })
}

test "staff who open another store's screens are told that they can't" {
  play(() => {
    group = small_group()
    tab = worker_at(group.mill_road, "bo").client.open_tab("/")
    for rest in ["", "/prices", "/history", "/prices/{group.milk}"] {
      tab.visit("/stores/{group.harbor}{rest}")
      expect tab.is_visible("You can open only your own store.")
    }
  })
}
