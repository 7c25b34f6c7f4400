import test_tabs { css }
import server/scenarios { wait }
import ./account { joined, signed_in }
import ./group { small_group, worker_at }
import ./main { play }
import ./screens { all_clear }

with scenarios, test_tabs

test "the team adds stores, but not two with one name" {
  play(() => {
    tab = signed_in("admin").open_tab("/stores")
    expect tab.is_visible("Add your first store to get started.")
    for name in ["Mill Road", "Harbor", " mill  ROAD"] {
      tab.click("Add a store")
      tab.type("Name", name)
      tab.click("Add")
    }

    expect tab.is_visible("There's already a store with that name.")
    tab.click("Cancel")
    expect tab.texts(css("tbody td:first-child")) == ["Harbor", "Mill Road"]
  })
}

test "store staff can't add a store" {
  play(() => {
    expect joined("ann").send(Server.stores.add("Harbor")) fails e and e.kind is :forbidden
  })
}

test "a store is renamed, but not to another's name" {
  play(() => {
    tab = small_group().admin.open_tab("/stores")
    tab.click("Edit Harbor")
    tab.type("Name", "Mill Road")
    tab.click("Save")
    expect tab.is_visible("There's already a store with that name.")
    tab.type("Name", "HARBOR")
    tab.click("Save")
    expect tab.texts(css("tbody a")) == ["HARBOR", "Mill Road"]
  })
}

test "a closed store has nothing to do, but its overcharge stays flagged until it's fixed" {
  play(() => {
    group = small_group()
    ann = worker_at(group.harbor, "ann")
    _ = (group.announce(group.milk, 3.50), group.announce(group.coffee, 8.00))
    ann.confirm(group.milk, :register, 1)
    tab = group.admin.open_tab("/stores")
    tab.click("Edit Harbor")
    tab.click("Closed")
    tab.click("Save")
    expect ann.to_do() == ["Milk 3.00/3.50 to 3.50 overcharging"]
    expect tab.texts(css("tbody .badge")) == ["Possible overcharge", "On schedule"]
    tab.click("Overview")
    expect tab.texts(css(".standing h3")) == ["Harbor"]
    tab.click("Products")
    expect tab.texts(css(".progress > span")) == ["0 of 2", "0 of 1"]

    ann.confirm(group.milk, :label, 1)
    tab.click("Overview")
    expect tab.texts(css(".stats dd")) == ["0 stores", "0 stores", "1 store", "0 stores"]
    tab.click("Stores")
    expect tab.texts(css("tbody .badge")) == ["Closed", "On schedule"]

    reopening =
      Edit.of(StoreDetails { name: "Harbor", is_closed: true }, StoreDetails { name: "Harbor" })
    expect ann.client.send(Server.stores.update(group.harbor, reopening)) fails e
      and e.kind is :forbidden
    _ = group.admin.send(Server.stores.update(group.harbor, reopening))
    expect ann.to_do() == ["Coffee 9.00/9.00 to 8.00 under_way"]
  })
}

test "a deadline that passed while a store was closed doesn't outlast a newer announcement" {
  play(() => {
    group = small_group()
    (ann, bo) = (worker_at(group.harbor, "ann"), worker_at(group.mill_road, "bo"))
    group.set_closed(group.harbor, true)
    _ = group.announce(group.milk, 4.00, within: 1m)
    wait(2m)
    tab = ann.client.open_tab("/stores/{group.harbor}/prices/{group.milk}")
    expect tab.texts(css(".shelf-now :is(.badge, p)")) == ["No longer sold here"]

    _ = group.announce(group.milk, 3.50)
    group.set_closed(group.harbor, false)
    expect ann.to_do() == ["Milk 3.00/3.00 to 3.50 under_way"]
    expect bo.to_do() == ["Milk 3.00/3.00 to 3.50 late"]
  })
}

test "a store that reopens after a deadline, with no newer price, is late at once" {
  play(() => {
    group = small_group()
    ann = worker_at(group.harbor, "ann")
    _ = group.announce(group.milk, 3.50, within: 1h)
    for id in [group.harbor, group.mill_road] { group.set_closed(id, true) }
    wait(2h)
    expect ann.to_do() == []

    group.set_closed(group.harbor, false)
    expect ann.client.open_tab("/").texts(css(".line-late :is(h3, .next .step-prices)"))
      == ["Milk", "Shelf label $3.00 to $3.50"]
    expect group.admin.open_tab("/").texts(css(".stats dd"))
      == ["0 stores", "1 store", "0 stores", "0 stores"]
  })
}

test "a closed store's screens say that it's closed, and not that it's up to date" {
  play(() => {
    group = small_group()
    ann = worker_at(group.harbor, "ann")
    _ = group.announce(group.milk, 3.50)
    group.set_closed(group.harbor, true)
    tab = ann.client.open_tab("/")
    expect not tab.is_visible(all_clear)
    expect tab.is_visible("This store is marked as closed, so only overcharges are listed.")
    tab.click("All prices")
    expect not tab.is_visible("There are no products yet.")
    expect tab.is_visible("This store is marked as closed, so only overcharges are listed.")
  })
}
