import test_tabs { css }
import server/scenarios
import ./account { joined, signed_in }
import ./main { play }

with scenarios, test_tabs

test "the team adds stores, but not two with one name" {
  play(() => {
    tab = signed_in("admin").open_tab("/stores")
    expect tab.is_visible("Add your first store to get started.")
    for name in ["Mill Road", "Harbor", " mill  ROAD"] {
      tab.click("Add a store")
      tab.type("Name", name)
      tab.click("Add")
    }

    expect tab.is_visible("There's already a store with that name.")
    tab.click("Cancel")
    expect tab.texts(css("tbody td:first-child")) == ["Harbor", "Mill Road"]
  })
}

test "store staff can't add a store" {
  play(() => {
    expect joined("ann").send(Server.stores.add("Harbor")) fails e and e.kind is :forbidden
  })
}
