// Marking a product as not stocked, and what each screen then shows. stocking.tests calls the
// server directly.
import test_tabs { BrowserTab, css }
import server/scenarios { kill, start, wait }
import ../share/prices { Place }
import ./group { Worker, worker_at }
import ./main { play }
import ./people { invited }
import ./round_scenes { Week, counts, start_round }
import ./screens { all_clear }
import ./state { Details }

with scenarios, test_tabs

fn mark_coffee(tab: BrowserTab) {
  tab.click("Mark as not stocked here: Coffee")
  tab.click("Mark it")
}

fn open_product(worker: Worker, product_id: Str) -> BrowserTab {
  worker.client.open_tab("/stores/{worker.store_id}/prices/{product_id}")
}

// The overview's headings, each followed by its stores.
fn overview(week: Week) -> List<Text> {
  week.group.admin.open_tab("/").texts(css("section :is(h2, h3 a, .calm a)"))
}

fn badges(tab: BrowserTab) -> List<Text> { tab.texts(css("tbody :is(a, .badge)")) }

test "a product that's marked from its line leaves that store's checklist, after a question" {
  play(() => {
    week = Week()
    Week { group, ann, .. } = copy week
    _ = (group.announce(group.milk, 3.50), group.announce(group.coffee, 8.00))
    tab = ann.client.open_tab("/")
    expect tab.texts(css("[aria-label=Coffee] :is(.mark, .badge)")) == ["Mark as not stocked here"]
    tab.click("Mark as not stocked here: Coffee")
    tab.click("Go back")
    expect tab.texts(css(".line h3")) == ["Milk", "Coffee"] and counts(ann) == [1, 1, 0]

    mark_coffee(tab)
    expect tab.texts(css(".line h3")) == ["Milk"]
    expect tab.texts(css(".offers .count")) == ["0", "1", "0"]
    expect counts(worker_at(group.mill_road, "cy")) == [1, 1, 0]

    for place in Place.all { tab.click("Confirm $3.50 {place.name} for Milk") }
    expect tab.is_visible(all_clear)
    expect overview(week)
      == ["Possible overcharges", "Late", "On schedule", "Mill Road", "Up to date", "Harbor"]
    expect ann.confirmed() == ["Milk label 3.50 by ann", "Milk register 3.50 by ann"]
  })
}

test "a late store that marks the product is no longer late, and the team sees what's left out" {
  play(() => {
    week = Week()
    Week { group, ann, .. } = copy week
    cut = group.announce(group.coffee, 8.00, within: 1h)
    wait(2h)
    expect overview(week) == ["Possible overcharges", "Late", "Harbor", "Mill Road"]
    mark_coffee(ann.client.open_tab("/"))
    expect overview(week) == ["Possible overcharges", "Late", "Mill Road", "Up to date", "Harbor"]

    office = group.admin.open_tab("/products/{group.coffee}")
    expect badges(office) == ["Mill Road", "Late", "Harbor", "Not stocked"]
    expect office.texts(css(".next-step")) == ["register to $8.00"]
    office.click("Announce a new price")
    office.type("New price", "7.00")
    expect office.texts(css(".preview span")) == ["Not stocked: 1 store", "Register first: 1 store"]

    cy = worker_at(group.mill_road, "cy")
    for place in [Place.register, Place.label] { cy.confirm(group.coffee, place, cut) }
    expect group.admin.open_tab("/products").texts(css("tbody :is(a, .badge, .progress span)")) == [
      "Butter", "Up to date", "2 of 2",
      "Coffee", "Up to date", "1 of 1",
      "Milk", "Up to date", "2 of 2",
    ]
  })
}

test "a mark from the product's screen lasts until a colleague takes it off there" {
  play(() => {
    Week { group, ann, bo, .. } = Week()
    mark_coffee(open_product(ann, group.coffee))
    _ = (group.announce(group.coffee, 8.00), group.announce(group.coffee, 9.50))
    kill()
    start([])
    tab = bo.client.open_tab("/")
    expect tab.is_visible(all_clear)
    tab.click("All prices")
    expect badges(tab) == ["Butter", "Up to date", "Coffee", "Not stocked", "Milk", "Up to date"]
    tab.click("Coffee")
    expect tab.is_visible("Marked as not stocked here by ann, Mar 1, 2027, 9:00 AM.")
    expect tab.texts(css(".shelf-now :is(.badge, p)")) == ["Not stocked"]
    expect not tab.is_visible("Mark as not stocked here: Coffee")

    tab.click("Stock it again")
    expect tab.count(css(".marked")) == 0 and tab.is_visible("Next: label to $9.50")
    tab.click("Harbor")
    expect tab.texts(css(".line .price")) == ["Shelf label $9.00", "Register $9.00"]
    expect tab.is_visible("Shelf first") and tab.texts(css(".next button")) == ["Confirm $9.50"]
    expect bo.confirmed() == []
  })
}

test "a store that stocks a product again after its deadline is late at once" {
  play(() => {
    week = Week()
    Week { group, ann, bo, .. } = copy week
    _ = group.announce(group.coffee, 8.00, within: 1h)
    ann.mark(group.coffee)
    wait(2h)
    tab = open_product(bo, group.coffee)
    tab.click("Stock it again")
    expect overview(week) == ["Possible overcharges", "Late", "Harbor", "Mill Road"]
    tab.click("Harbor")
    expect tab.texts(css(".situation > *")) == ["Register first", "Was due Mar 1, 10:00 AM"]
  })
}

test "a new round doesn't take a marked product" {
  play(() => {
    Week { group, butter, ann, .. } = Week()
    _ = (group.announce(butter, 4.50), group.announce(group.coffee, 8.00))
    tab = ann.client.open_tab("/")
    mark_coffee(tab)
    tab.click("Start a round: Lower registers")
    expect tab.texts(css(".round-sheet td.name")) == ["Butter"]
    tab.click("Download CSV")
    expect tab.downloads()[0].text().lines() == ["code,price", "303,4.50"]
    expect start_round(ann, :lower_registers) fails e and e.kind is :invalid
  })
}

test "an open round keeps its marked products in its CSV, and holds back the all-clear" {
  play(() => {
    Week { group, butter, ann, bo } = Week()
    group.set_details(butter, Details { name: "Butter", code: "303" })
    group.set_details(group.coffee, Details { name: "Coffee", code: "202" })
    _ = (group.announce(group.coffee, 8.00), group.announce(butter, 4.50))
    tab = ann.client.open_tab("/")
    tab.click("Start a round: Lower registers")
    bo.mark(butter)
    wait(3s)
    tab.click("Download CSV")
    expect tab.downloads()[0].text().lines() == ["code,price", "303,4.50", "202,8.00"]

    bo.mark(group.coffee)
    tab.click("Harbor")
    expect tab.is_visible("Round 1: Lower registers") and tab.count(css(".line")) == 0
    expect not tab.is_visible(all_clear)
  })
}

test "a second mark from a screen that's behind changes nothing, and the team can only look" {
  play(() => {
    Week { group, ann, bo, .. } = Week()
    his = open_product(bo, group.coffee)
    his.set_network(:offline)
    ann.mark(group.coffee)
    mark_coffee(his)
    his.set_network(:ok)
    wait(10s)
    (pat, _) = invited("pat", :pricing)
    office = pat.open_tab(his.address())
    for tab in [his, office] {
      expect tab.is_visible("Marked as not stocked here by ann, Mar 1, 2027, 9:00 AM.")
    }

    expect office.count(css("main button")) == 0
    office.visit("/stores/{group.harbor}/prices/{group.milk}")
    expect office.count(css("main button")) == 0
  })
}

test "a marked product that's overcharging is shown as both, until it's put right" {
  play(() => {
    week = Week()
    Week { group, ann, .. } = copy week
    ann.confirm(group.coffee, :label, group.announce(group.coffee, 8.00))
    tab = ann.client.open_tab("/")
    tab.click("Mark as not stocked here: Coffee")
    expect tab.has_text(css("dialog"), "stays on the checklist until that's put right")
    tab.click("Mark it")
    expect tab.texts(css(".line-overcharging .about :is(h3, .badge, button)"))
      == ["Coffee", "Not stocked"]
    expect overview(week)[..2] == ["Possible overcharges", "Harbor"]
    expect badges(group.admin.open_tab("/products/{group.coffee}"))
      == ["Harbor", "Possible overcharge", "Not stocked", "Mill Road", "On schedule"]
    expect badges(ann.client.open_tab("/stores/{group.harbor}/prices"))[2..5]
      == ["Coffee", "Possible overcharge", "Not stocked"]

    tab.click("Confirm $8.00 register for Coffee")
    expect tab.is_visible(all_clear)
  })
}

test "a price that was shown can still be recorded after a mark, whose question allows the all-clear" {
  play(() => {
    Week { group, ann, bo, .. } = Week()
    _ = group.announce(group.coffee, 8.00)
    tab = ann.client.open_tab("/")
    if each(true, false) { bo.mark(group.coffee) } else { mark_coffee(tab) }
    wait(3s)
    expect tab.is_visible(all_clear) and tab.count(css(".line")) == 0

    _ = group.announce(group.coffee, 9.50)
    wait(3s)
    expect tab.is_visible(all_clear)
      and tab.texts(css(".line :is(h3, .badge)")) == ["Coffee", "Not stocked"]
    tab.click("The label is at $8.00 for Coffee")
    expect not tab.is_visible(all_clear)
      and ann.to_do() == ["Coffee 8.00/9.00 to 9.50 overcharging"]
  })
}
