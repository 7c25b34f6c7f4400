import test_tabs { css }
import server/scenarios { wait }
import ../share/prices { Place }
import ./account { joined, signed_in }
import ./group { small_group, worker_at }
import ./main { play }
import ./state { Details }
import ./stores
import ./products

with scenarios, test_tabs

test "overcharges come first, biggest on top, and then the stores that are merely late" {
  play(() => {
    group = small_group()
    [quay, zoo] =
      ["Quay", "Zoo Lane"].map(name => group.admin.send(Server.stores.add(name))) else never
    (bo, cy, di) = (worker_at(group.mill_road, "bo"), worker_at(quay, "cy"), worker_at(zoo, "di"))
    _ = (
      group.announce(group.milk, 3.50, within: 1h),
      group.announce(group.coffee, 8.00, within: 2h),
    )
    bo.confirm(group.milk, :label, 1)
    bo.confirm(group.milk, :register, 1)
    cy.confirm(group.milk, :register, 1)
    di.confirm(group.milk, :register, 1)
    di.confirm(group.coffee, :label, 1)
    wait(90m)

    tab = group.admin.open_tab("/")
    expect tab.texts(css(".stats dd")) == ["2 stores", "1 store", "1 store", "0 stores"]
    expect tab.texts(css("h2")) == ["Possible overcharges", "Late", "On schedule"]
    expect tab.texts(css(".standing h3")) == ["Zoo Lane", "Quay", "Harbor"]
    expect tab.texts(css(".standing .badge"))
      == ["2 overcharges", "1 overcharge", "1 on schedule", "1 late", "1 on schedule"]
    expect tab.texts(css(".standing-overcharging strong")) == [
      "Coffee",
      "$1.00 over the label",
      "Milk",
      "$0.50 over the label",
      "Milk",
      "$0.50 over the label",
    ]
    expect tab.texts(css(".standing .price"))[..2] == ["Shelf label $8.00", "Register $9.00"]
    expect tab.texts(css(".standing li > span")) == [
      "Next: register to $8.00",
      "Next: label to $3.50",
      "Next: label to $3.50",
      "Next: label to $3.50",
    ]
    expect tab.is_visible("Was due Mar 1, 10:00 AM")
    expect tab.texts(css(".calm li > *")) == ["Mill Road", "1 to do, the first by Mar 1, 11:00 AM"]

    tab.click("Stores")
    expect tab.texts(css("tbody td")).chunks(6).map(row => row[..5].join(", ")) == [
      "Harbor, Late, 0, 1, 1",
      "Mill Road, On schedule, 0, 0, 1",
      "Quay, Possible overcharge, 1, 0, 1",
      "Zoo Lane, Possible overcharge, 2, 0, 0",
    ]
  })
}

test "an open board follows confirmations and the clock" {
  play(() => {
    group = small_group()
    ann = worker_at(group.harbor, "ann")
    (tab, raise) = (group.admin.open_tab("/"), group.announce(group.milk, 3.50, within: 30s))
    ann.confirm(group.milk, :register, raise)
    wait(3s)
    expect tab.texts(css(".standing h3")) == ["Harbor"]
      and tab.is_visible("No store is merely late.")
    ann.confirm(group.milk, :label, raise)
    wait(35s)
    expect tab.is_visible("No store's register is above its label.")
    expect tab.texts(css(".standing h3")) == ["Mill Road"]
      and tab.texts(css(".calm a")) == ["Harbor"]
  })
}

test "a store with many urgent lines shows the worst, and counts the rest" {
  play(() => {
    group = small_group()
    var teas = List<Text>()
    for n in 1..=6 {
      id = group.admin.send(Server.products.add(Details { name: "Tea {n}", code: "t{n}" }, 2.00))
      _ = group.announce(id, 2.50, within: 10m - 1m * n)
      teas.push(id)
    }

    wait(11m)
    tab = group.admin.open_tab("/")
    expect tab.texts(css(".standing strong"))[..4] == ["Tea 6", "Tea 5", "Tea 4", "Tea 3"]
    expect tab.texts(css(".more")) == ["And 2 more", "And 2 more"]

    // Harbor deals with the oldest, so Mill Road has now been late for longer.
    ann = worker_at(group.harbor, "ann")
    for place in Place.all { ann.confirm(teas[5], place, 1) }
    tab.reload()
    expect tab.texts(css(".standing h3")) == ["Mill Road", "Harbor"]

    for id in teas[..5] { ann.confirm(id, :register, 1) }
    _ = group.announce(teas[4], 2.75)
    tab.reload()
    expect tab.texts(css(".more")) == ["And 1 more", "And 2 more"]
    expect tab.texts(css(".standing-overcharging li:first-child .two-lines small"))[0]
      == "Skipped 1 earlier change"
  })
}

test "the first screen suits whoever opens it" {
  play(() => {
    expect signed_in("admin").open_tab("/").is_visible("Add your stores.")
    expect joined("cy").open_tab("/").is_visible("You don't have a store yet")
    ann = worker_at(small_group().harbor, "ann")
    expect ann.client.open_tab("/").texts(css("h1")) == ["Harbor"]
    expect ann.client.send(Server.board.standings()) fails e and e.kind is :forbidden
  })
}
