import test_tabs { css, open_blank_tab }
import server/scenarios { wait }
import ./account { sign_in_by_form }
import ./group { small_group, worker_at }
import ./main { play }

with scenarios, test_tabs

test "the team sees what a price would ask of each store, announces it, and follows it" {
  play(() => {
    group = small_group()
    bo = worker_at(group.mill_road, "bo")
    raise = group.announce(group.milk, 4.00)
    bo.confirm(group.milk, :label, raise)
    bo.confirm(group.milk, :register, raise)

    tab = group.admin.open_tab("/products")
    tab.click("Milk")
    tab.click("Announce a new price")
    tab.type("New price", "3.50")
    tab.type("Note for the stores (optional)", "Back by demand")
    expect tab.texts(css(".preview > *"))
      == ["Down $0.50 (13%)", "Register first: 1 store", "Shelf first: 1 store"]
    tab.click("Announce")
    expect tab.has_text(css(".toasts"), "The new price has been announced.")

    bo.confirm(group.milk, :label, raise + 1)
    wait(3s)
    expect tab.texts(css("h1")) == ["Milk $3.50"]
    expect tab.texts(css("tbody a")) == ["Mill Road", "Harbor"]
    expect tab.texts(css("tbody .price"))
      == ["Shelf label $3.50", "Register $4.00", "Shelf label $3.00", "Register $3.00"]
    expect tab.texts(css("tbody .badge")) == ["Possible overcharge", "On schedule"]
    expect tab.texts(css("tbody .two-lines > *")) == [
      "register to $3.50", "Fix now",
      "label to $3.50", "Due Mar 2, 5:00 PM", "Skipped 1 earlier change",
    ]
    expect tab.texts(css(".timeline p"))
      == ["$3.50 Down $0.50 (13%)", "Back by demand", "$4.00 Up $1.00 (33%)", "$3.00 Opening price"]
  })
}

test "a price with a comma in it gets the preview too" {
  play(() => {
    group = small_group()
    tab = group.admin.open_tab("/products/{group.milk}")
    tab.click("Announce a new price")
    tab.type("New price", "4,500")
    expect tab.texts(css(".preview > *")) == ["Up $4497.00 (149,900%)", "Shelf first: 2 stores"]
  })
}

test "whatever is typed, the preview shows just the change that's then announced" {
  set_time_limit(2m)
  play(() => {
    group = small_group()
    tab = open_blank_tab()
    tab.set_language(each("en-US", "de-DE", "fr-CA"))
    tab.visit("/products/{group.milk}")
    sign_in_by_form(tab, "admin", "a-password")
    tab.click("Announce a new price")
    tab.type("New price", each("", "$") + "4" + each(".", ",", " ") + each("5", "50", "500"))
    previewed = tab.texts(css(".preview strong")).map(it => Text(it.cut_text(" (").0))
    tab.click("Announce")

    price = group.admin.send(Server.rollout.of_product(group.milk)).latest.price
    expect previewed == if price == 3.00 { [] } else { ["Up ${price - 3.00}"] }
  })
}

test "a deadline that has passed is refused, and what was typed stays" {
  play(() => {
    group = small_group()
    tab = group.admin.open_tab("/products/{group.milk}")
    tab.click("Announce a new price")
    tab.type("New price", "3.50")
    tab.type("Stores finish by", "2027-02-28T17:00")
    tab.click("Announce")
    expect tab.is_visible("That time has already passed.") and tab.value("New price") == "3.50"
  })
}

test "a price isn't announced over one that came while the form was open, until it's sent again" {
  play(() => {
    group = small_group()
    tab = group.admin.open_tab("/products/{group.milk}")
    tab.click("Announce a new price")
    tab.type("New price", "3.50")
    _ = group.announce(group.milk, 2.75)
    wait(3s)
    tab.click("Announce")
    expect tab.has_text(css("dialog"), "has changed since")
    expect tab.is_visible("The latest price is $2.75.")
    tab.click("Announce")
    expect tab.texts(css("h1")) == ["Milk $3.50"]
  })
}
