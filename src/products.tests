import test_tabs { BrowserTab, css }
import server/scenarios { wait }
import ./account { joined }
import ./group { Group, small_group, worker_at }
import ./main { play }
import ./stores

with scenarios, test_tabs

test "the team adds a product, and is told of a bad price or a code that's taken" {
  play(() => {
    tab = small_group().admin.open_tab("/products")
    tab.click("Add a product")
    tab.type("Name", "Tea")
    tab.type("Code", "101 ")
    tab.type("Today's price", "0")
    tab.click("Add")
    expect tab.is_visible("Enter a price from $0.01 to $9,999.99.")
    tab.type("Today's price", "2.5")
    tab.click("Add")
    expect tab.is_visible("Milk already has that code.")
    tab.type("Code", "303")
    tab.click("Add")
    expect tab.texts(css("tbody a")) == ["Coffee", "Milk", "Tea"]
    expect tab.texts(css("tbody strong")) == ["$9.00", "$3.00", "$2.50"]
  })
}

// Where the parts of a row's bar start, and how many stores each stands for.
fn bar(tab: BrowserTab, row: Int) -> List<Text> {
  ["done", "overcharging", "late"].map(part => {
    rect = css("tbody tr:nth-child({row}) .part-{part}")
    "{tab.attribute(rect, "x") else ""}+{tab.attribute(rect, "width") else ""}"
  })
}

test "the list shows how far each price has got, with the most urgent first" {
  play(() => {
    group = small_group()
    (ann, bo) = (worker_at(group.harbor, "ann"), worker_at(group.mill_road, "bo"))
    _ = group.admin.send(Server.stores.add("Quay"))
    _ = (group.announce(group.milk, 3.50), group.announce(group.coffee, 8.00, within: 1m))
    ann.confirm(group.milk, :register, 1)
    bo.confirm(group.milk, :label, 1)
    bo.confirm(group.milk, :register, 1)
    wait(2m)

    tab = group.admin.open_tab("/products")
    expect tab.texts(css("tbody a")) == ["Milk", "Coffee"]
    expect tab.texts(css("tbody .badge")) == ["Possible overcharge", "Late"]
    expect tab.texts(css(".progress > span")) == ["1 of 3", "0 of 3"]
    expect bar(tab, 1) == ["0+1", "1+1", "2+0"] and bar(tab, 2) == ["0+0", "0+0", "0+3"]
  })
}

// The first product on the list, with its status and its progress.
fn most_urgent(group: Group) -> List<Text> {
  group.admin.open_tab("/products")
    .texts(css("tbody tr:first-child :is(a, .badge, .progress span)"))
}

test "a store that has marked a product counts in its progress only while it's overcharging" {
  play(() => {
    group = small_group()
    hill = group.admin.send(Server.stores.add("Hill"))
    (ann, cy) = (worker_at(group.harbor, "ann"), worker_at(hill, "cy"))
    raise = group.announce(group.milk, 3.50)
    ann.mark(group.milk)
    cy.mark(group.milk)
    expect most_urgent(group) == ["Milk", "On schedule", "0 of 1"]
    group.set_closed(hill, true)
    expect most_urgent(group) == ["Milk", "On schedule", "0 of 1"]
    ann.confirm(group.milk, :register, raise)
    expect most_urgent(group) == ["Milk", "Possible overcharge", "0 of 2"]
    cy.confirm(group.milk, :register, raise)
    expect most_urgent(group) == ["Milk", "Possible overcharge", "0 of 3"]
  })
}

test "store staff can't list or add products" {
  play(() => {
    ann = joined("ann")
    expect ann.send(Server.products.list()) fails e and e.kind is :forbidden
    expect ann.send(Server.products.add(Details { name: "Tea", code: "303" }, 2.50)) fails e
      and e.kind is :forbidden
  })
}

test "a discontinued product leaves the lists, except where it's overcharging" {
  play(() => {
    group = small_group()
    (ann, bo) = (worker_at(group.harbor, "ann"), worker_at(group.mill_road, "bo"))
    ann.confirm(group.milk, :register, group.announce(group.milk, 3.50))
    tab = group.admin.open_tab("/products/{group.milk}")
    tab.click("Edit")
    tab.type("Name", "Old milk")
    tab.type("Code", "202")
    tab.click("Discontinued")
    tab.click("Save")
    expect tab.is_visible("Coffee already has that code.")
    tab.type("Code", "101")
    tab.click("Save")

    expect tab.texts(css("tbody a")) == ["Harbor"] and not tab.is_visible("Announce a new price")
    expect group.announce(group.milk, 4.00) fails e
      and e.message == "Old milk has been discontinued."
    expect ann.to_do() == ["Old milk 3.00/3.50 to 3.50 overcharging"] and bo.to_do() == []
    tab.visit("/products")
    expect tab.texts(css("tbody .badge")) == ["Possible overcharge", "Up to date"]
    at_mill_road = bo.client.open_tab("/stores/{group.mill_road}/prices")
    expect at_mill_road.texts(css("tbody a")) == ["Coffee"]
    at_mill_road.visit("/stores/{group.mill_road}/prices/{group.milk}")
    expect at_mill_road.is_visible("No longer sold here")
  })
}

test "neither form for one product reads a price that has a letter in it" {
  play(() => {
    group = small_group()
    typed: Text = each("1e2", "35E-1")
    tab = group.admin.open_tab("/products/{group.milk}")
    tab.click("Announce a new price")
    tab.type("New price", typed)
    tab.click("Announce")

    other = group.admin.open_tab("/products")
    other.click("Add a product")
    other.type("Name", "Tea")
    other.type("Code", "303")
    other.type("Today's price", typed)
    other.click("Add")
    expect group.admin.send(Server.products.list()).map(it => it.price) == [9.00, 3.00]
    for form in [copy tab, copy other] {
      expect form.texts(css(".field-error")) == ["Write the price in digits, with no letters."]
    }

    other.type("Today's price", "3.50")
    other.click("Add")
    expect group.admin.send(Server.products.list()).map(it => it.price) == [9.00, 3.00, 3.50]
  })
}
