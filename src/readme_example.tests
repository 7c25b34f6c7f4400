// The example in README.md, step by step.
import test_tabs { css, open_tab }
import server/scenarios
import ./account { sign_in_by_form }
import ./main { play }
import ./screens { all_clear }

test "an empty server gets to an overcharge that's flagged and put right"
    with scenarios, test_tabs {
  play(() => {
    tab = open_tab("/")
    sign_in_by_form(tab, "admin", "a-password")

    for target in ["Stores", "Add a store"] { tab.click(target) }
    tab.type("Name", "Harbor")
    tab.click("Add")

    for target in ["Products", "Add a product"] { tab.click(target) }
    tab.type("Name", "Milk")
    tab.type("Code", "101")
    tab.type("Today's price", "3.00")
    tab.click("Add")

    for target in ["People", "Change admin@example.com", "Choose a store"] { tab.click(target) }
    tab.type("Works at", "Harbor")
    tab.click("Save")

    for target in ["Products", "Milk", "Announce a new price"] { tab.click(target) }
    tab.type("New price", "3.50")
    tab.click("Announce")

    for target in ["Stores", "Harbor"] { tab.click(target) }
    expect tab.is_visible("Shelf first")
    tab.click("Confirm $3.50 register for Milk")
    expect tab.is_visible("The shelf label should go first")
    tab.click("Record it")

    tab.click("Overview")
    expect tab.texts(css(".standing-overcharging :is(h3, strong)"))
      == ["Harbor", "Milk", "$0.50 over the label"]

    for target in ["Harbor", "Confirm $3.50 label for Milk"] { tab.click(target) }
    expect tab.is_visible(all_clear)
    tab.click("Overview")
    expect tab.texts(css("section :is(h2, a)"))
      == ["Possible overcharges", "Late", "Up to date", "Harbor"]
  })
}
