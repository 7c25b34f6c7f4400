// The first scenes call the server directly, as anyone could, and the rest use the page.
import tasks
import test_tabs { BrowserTab, css }
import server/scenarios { anonymous, kill, start, wait }
import ../share/prices { Pair, Place, Price }
import ./account { joined }
import ./board
import ./group { Group, Worker, small_group, worker_at }
import ./main { play }
import ./round_scenes { Week }
import ./screens { all_clear }
import ./state { Details }
import ./stores
import ./people
import ./records
import ./products

with scenarios

test "a confirmation records the price that was shown, even if a newer one has been announced" {
  play(() => {
    group = small_group()
    ann = worker_at(group.harbor, "ann")
    shown = group.announce(group.milk, 4.00)
    _ = group.announce(group.milk, 3.50)
    ann.confirm(group.milk, :label, shown)
    expect ann.to_do() == ["Milk 4.00/3.00 to 3.50 under_way"]
  })
}

test "a step out of order is recorded, and flags only that store until the other is done" {
  play(() => {
    group = small_group()
    (ann, bo) = (worker_at(group.harbor, "ann"), worker_at(group.mill_road, "bo"))
    raise = group.announce(group.milk, 3.50)
    ann.confirm(group.milk, :register, raise)
    expect ann.to_do() == ["Milk 3.00/3.50 to 3.50 overcharging"]
    expect bo.to_do() == ["Milk 3.00/3.00 to 3.50 under_way"]
    ann.confirm(group.milk, :label, raise)
    expect ann.to_do() == []
  })
}

test "a store that's added later starts at the latest prices" {
  play(() => {
    group = small_group()
    _ = group.announce(group.milk, 3.50)
    cy = worker_at(group.admin.send(Server.stores.add("Quay")), "cy")
    expect cy.to_do() == []
    _ = group.announce(group.milk, 3.25)
    expect cy.to_do() == ["Milk 3.50/3.50 to 3.25 under_way"]
  })
}

test "a late line moves ahead of the others" {
  play(() => {
    group = small_group()
    ann = worker_at(group.harbor, "ann")
    _ = group.announce(group.milk, 3.50)
    _ = group.announce(group.coffee, 8.00, within: 1h)
    expect ann.to_do()[0] == "Milk 3.00/3.00 to 3.50 under_way"
    wait(61m)
    expect ann.to_do() == ["Coffee 9.00/9.00 to 8.00 late", "Milk 3.00/3.00 to 3.50 under_way"]
  })
}

test "lines follow the aisles, with aisle 2 before aisle 10, and then go by name" {
  play(() => {
    group = small_group()
    ann = worker_at(group.harbor, "ann")
    for (name, aisle) in [
      ("Tea", "Aisle 10"), ("Rice", "Aisle 2"), ("Oats", "Bakery"), ("Jam", "Aisle 10"),
    ] {
      id = group.admin.send(Server.products.add(Details { name, code: name, aisle }, 2.00))
      _ = group.announce(id, 2.50)
    }

    expect ann.to_do().map(it => Text(it.cut(' ').0)) == ["Rice", "Jam", "Tea", "Oats"]
  })
}

test "only a store's own staff can confirm for it, and only a price that was announced" {
  play(() => {
    group = small_group()
    (ann, bo) = (worker_at(group.harbor, "ann"), worker_at(group.mill_road, "bo"))
    raise = group.announce(group.milk, 3.50)
    at_harbor = Server.checklist.confirm(group.harbor, group.milk, :label, raise)
    for outsider in [copy bo.client, copy group.admin, joined("cy")] {
      expect outsider.send(at_harbor) fails e
        and e.message == "You can confirm only for your own store."
    }

    expect anonymous().send(at_harbor) fails e and e.kind is :signed_out
    expect bo.client.send(Server.checklist.of_store(group.harbor)) fails e and e.kind is :not_found
    expect ann.confirm(group.milk, :label, raise + 1) fails e
      and e.message == "That price was never announced."
    expect ann.to_do() == ["Milk 3.00/3.00 to 3.50 under_way"]

    move = calls.Edit.of(some(group.harbor), some(group.mill_road))
    _ = group.admin.send(Server.people.place(ann.id, move))
    expect ann.client.send(at_harbor) fails e and e.kind is :forbidden
  })
}

test "two workers and an announcer act at once, and nothing is lost" {
  play(() => {
    simulate(only: [], () => {
      group = small_group()
      (ann, bo) = (worker_at(group.harbor, "ann"), worker_at(group.harbor, "bo"))
      raise = group.announce(group.milk, 3.50)
      _ = tasks.map_index(3, i => match i {
        0 => ann.confirm(group.milk, :label, raise)
        1 => bo.confirm(group.milk, :register, raise)
        else => { _ = group.announce(group.milk, 3.75) }
      })

      expect ann.to_do() == ["Milk 3.50/3.50 to 3.75 under_way"]
    })
  })
}

test "a confirmation that's sent again after a restart doesn't undo a later one" {
  play(() => {
    group = small_group()
    ann = worker_at(group.harbor, "ann")
    (first, second) = (group.announce(group.milk, 2.50), group.announce(group.milk, 2.00))
    same_call = ann.client.with_header("idempotency-key", "k1")
    same_call.send(Server.checklist.confirm(group.harbor, group.milk, :label, first))
    ann.confirm(group.milk, :label, second)
    kill()
    start([])
    same_call.send(Server.checklist.confirm(group.harbor, group.milk, :label, first))
    expect ann.to_do() == ["Milk 2.00/3.00 to 2.00 overcharging"]
  })
}

test "a confirmation is saved once, even if the server crashes or its disk fails" {
  play(() => {
    group = small_group()
    ann = worker_at(group.harbor, "ann")
    confirming =
      Server.checklist.confirm(group.harbor, group.milk, :label, group.announce(group.milk, 3.50))
    same_call = ann.client.with_header("idempotency-key", "k1")
    _ = simulate(() => same_call.post_call(confirming))
    same_call.send(confirming)
    expect ann.to_do() == ["Milk 3.50/3.00 to 3.50 under_way"]
    expect ann.client.send(Server.records.history(group.harbor, none)).entries.size == 1
  })
}

// ## Through the page

fn open_list(worker: Worker) -> BrowserTab { worker.client.open_tab("/stores/{worker.store_id}") }

test "a worker is led through an increase label first, and a cut register first" with test_tabs {
  play(() => {
    group = small_group()
    ann = worker_at(group.harbor, "ann")
    _ = (group.announce(group.milk, 3.50), group.announce(group.coffee, 8.00, note: "Spring offer"))
    tab = open_list(ann)
    expect tab.texts(css(".line h3")) == ["Milk", "Coffee"]
    expect tab.texts(css(".situation strong")) == ["Shelf first", "Register first"]
    expect tab.texts(css(".next .step-prices"))
      == ["Shelf label $3.00 to $3.50", "Register $9.00 to $8.00"]
    expect tab.is_visible("Spring offer")
      and tab.count(css(".situation span", text: "Due Mar 2, 9:00 AM")) == 2

    tab.click("Confirm $3.50 label for Milk")
    tab.click("Confirm $8.00 register for Coffee")
    expect tab.texts(css(".next .step-prices"))
      == ["Register $3.00 to $3.50", "Shelf label $9.00 to $8.00"]
    expect tab.texts(css(".situation strong"))
      == ["Only the register is left", "Only the label is left"]

    tab.click("Confirm $3.50 register for Milk")
    tab.click("Confirm $8.00 label for Coffee")
    expect tab.has_text(css(".toasts"), "Coffee: label recorded at $8.00")
    expect tab.is_visible(all_clear)
  })
}

test "a store that skipped an increase is told to treat the cut after it as one" with test_tabs {
  play(() => {
    group = small_group()
    ann = worker_at(group.harbor, "ann")
    _ = (group.announce(group.milk, 4.00), group.announce(group.milk, 3.50))
    tab = open_list(ann)
    expect tab.is_visible("Shelf first") and tab.is_visible("Skipped 1 earlier change")
  })
}

test "a step that would overcharge is recorded only after a warning" with test_tabs {
  play(() => {
    group = small_group()
    ann = worker_at(group.harbor, "ann")
    _ = (group.announce(group.milk, 3.50), group.announce(group.coffee, 8.25))
    tab = open_list(ann)
    tab.click("Confirm $8.25 label for Coffee")
    expect tab.is_visible("The register should go first")
    tab.click("Go back")
    expect ann.to_do()[1] == "Coffee 9.00/9.00 to 8.25 under_way"

    tab.click("Confirm $8.25 label for Coffee")
    tab.click("Record it")
    expect tab.has_text(css(".toasts"), "Coffee: label recorded at $8.25")
    expect ann.to_do()[0] == "Coffee 8.25/9.00 to 8.25 overcharging"
    expect tab.texts(css(".cards h2")) == ["Fix now: shoppers may be overcharged1", "To do1"]
    expect tab.is_visible("Rings up $0.75 over the label")
  })
}

test "a step that makes an overcharge bigger gets the warning too, and a smaller one doesn't"
    with test_tabs {
  play(() => {
    group = small_group()
    ann = worker_at(group.harbor, "ann")
    ann.confirm(group.milk, :register, group.announce(group.milk, 3.50))
    ann.confirm(group.coffee, :register, group.announce(group.coffee, 10.00))
    _ = (group.announce(group.milk, 4.00), group.announce(group.coffee, 9.25))
    tab = open_list(ann)
    tab.click("Confirm $9.25 register for Coffee")
    tab.click("Confirm $4.00 register for Milk")
    expect tab.has_text(css("dialog"), "This leaves Milk ringing up $1.00 over its label.")
    tab.click("Go back")
    expect ann.to_do()
      == ["Milk 3.00/3.50 to 4.00 overcharging", "Coffee 9.00/9.25 to 9.25 overcharging"]
  })
}

test "a newer price doesn't take the place of the one that a worker has gone to put up"
    with test_tabs {
  play(() => {
    group = small_group()
    ann = worker_at(group.harbor, "ann")
    _ = group.announce(group.milk, 4.00)
    tab = open_list(ann)
    newer: Price = each(3.50, 3.00)  // $3.00 calls the change off.

    // A warning that's open gives way too, so it can't record the newer price.
    tab.click("Confirm $4.00 register for Milk")
    _ = group.announce(group.milk, newer)
    wait(3s)
    expect not tab.is_visible("Record it")
    expect tab.is_visible("The price changed from $4.00 to ${newer} while this was open.")
    expect tab.count(css(".step button")) == 0

    tab.click("The label is at $4.00 for Milk")
    expect ann.to_do() == ["Milk 4.00/3.00 to {newer} under_way"]
    tab.click("Go on to the new price for Milk")
    expect tab.texts(css(".next .step-prices")) == ["Shelf label $4.00 to ${newer}"]
  })
}

test "after two newer prices, the question is about the one that was shown as a step"
    with test_tabs {
  play(() => {
    Week { group, butter, ann, .. } = Week()
    _ = group.announce(butter, 4.50)
    tab = open_list(ann)
    for price in [Price(4.25), 4.00] {
      _ = group.announce(butter, price)
      wait(3s)
    }

    expect tab.texts(css(".replaced p")) == [
      "The price changed from $4.50 to $4.00 while this was open. Had you already changed anything to $4.50?",
    ]

    tab.click("The register is at $4.50 for Butter")
    expect ann.confirmed() == ["Butter register 4.50 by ann"]
  })
}

test "a late or overcharging line keeps to the price that was shown too" with test_tabs {
  play(() => {
    group = small_group()
    ann = worker_at(group.harbor, "ann")
    _ = group.announce(group.milk, 4.00, within: 1m)
    ann.confirm(group.coffee, :label, group.announce(group.coffee, 8.00))
    wait(2m)
    tab = open_list(ann)
    expect tab.texts(css(".cards h2")) == ["Fix now: shoppers may be overcharged1", "Late1"]

    _ = (group.announce(group.milk, 3.50), group.announce(group.coffee, 7.00))
    wait(3s)
    expect tab.count(css(".step button")) == 0
    tab.click("The label is at $4.00 for Milk")
    tab.click("The register is at $8.00 for Coffee")
    expect ann.to_do() == ["Milk 4.00/3.00 to 3.50 late", "Coffee 8.00/8.00 to 7.00 under_way"]
  })
}

test "the question about an old price goes once there's nothing left to ask" with test_tabs {
  play(() => {
    group = small_group()
    ann = worker_at(group.harbor, "ann")
    _ = (group.announce(group.milk, 4.00), group.announce(group.coffee, 8.00))
    tab = open_list(ann)
    _ = (group.announce(group.milk, 3.50), group.announce(group.coffee, 7.00))
    _ = group.announce(group.coffee, 8.00)
    wait(3s)
    tab.click("The label is at $4.00 for Milk")
    tab.click("The register is at $4.00 for Milk")
    expect tab.texts(css(".next .step-prices"))
      == ["Register $4.00 to $3.50", "Register $9.00 to $8.00"]
  })
}

test "a worker who is moved isn't asked about a price that they saw in their old store"
    with test_tabs {
  play(() => {
    group = small_group()
    ann = worker_at(group.harbor, "ann")
    _ = group.announce(group.milk, 4.00)
    tab = ann.client.open_tab("/")
    _ = group.announce(group.milk, 3.50)
    move = calls.Edit.of(some(group.harbor), some(group.mill_road))
    _ = group.admin.send(Server.people.place(ann.id, move))
    wait(3s)
    expect tab.texts(css("h1")) == ["Mill Road"]
    tab.click("Confirm $3.50 label for Milk")
    expect ann.client.send(Server.records.history(group.mill_road, none)).entries.size == 1
  })
}

test "someone on the pricing team confirms for the store that they're placed in, and no other"
    with test_tabs {
  play(() => {
    group = small_group()
    (pat, _) = people.invited("pat", :pricing, group.harbor)
    raise = group.announce(group.milk, 3.50)
    tab = pat.open_tab("/stores/{group.harbor}")
    tab.click("Confirm $3.50 label for Milk")
    expect tab.texts(css(".situation strong")) == ["Only the register is left"]
    tab.visit("/stores/{group.mill_road}")
    expect tab.texts(css(".line h3")) == ["Milk"] and tab.count(css(".line button")) == 0
    expect pat.send(Server.checklist.confirm(group.mill_road, group.milk, :label, raise)) fails e
      and e.kind is :forbidden
  })
}

test "a late line says which deadline it missed" with test_tabs {
  play(() => {
    group = small_group()
    ann = worker_at(group.harbor, "ann")
    _ = group.announce(group.milk, 4.00, within: 1m)
    wait(2m)
    _ = group.announce(group.milk, 3.50)
    tab = open_list(ann)
    expect tab.texts(css(".cards h2")) == ["Late1"] and tab.is_visible("Was due Mar 1, 9:01 AM")
  })
}

test "a change that's called off stays listed until its deadline" with test_tabs {
  play(() => {
    group = small_group()
    ann = worker_at(group.harbor, "ann")
    _ = (group.announce(group.milk, 4.00), group.announce(group.milk, 3.00, within: 1h))
    tab = open_list(ann)
    expect tab.texts(css(".cards h2")) == ["Called off1"] and tab.is_visible("The price is $3.00")
    tab.close()
    wait(61m)
    expect ann.to_do() == []
  })
}

test "a confirmation is saved once and at the price shown, whatever the network does"
    with test_tabs {
  play(() => {
    group = small_group()
    ann = worker_at(group.harbor, "ann")
    _ = group.announce(group.milk, 4.00)
    tab = open_list(ann)
    tab.set_network(each(:lost_request(1), :lost_reply(1), :late_request(5s)))
    tab.click("Confirm $4.00 label for Milk")
    _ = group.announce(group.milk, 3.50)
    wait(45s)
    expect ann.client.send(Server.records.history(group.harbor, none)).entries.size == 1
    expect ann.to_do() == ["Milk 4.00/3.00 to 3.50 under_way"]
  })
}

test "the search narrows the list, and the pricing team can look but not confirm" with test_tabs {
  play(() => {
    group = small_group()
    _ = (group.announce(group.milk, 3.50), group.announce(group.coffee, 8.00))
    tab = group.admin.open_tab("/stores/{group.harbor}")
    tab.type("Find a product", each("coff", "202", "pantry"))
    expect tab.texts(css(".line h3")) == ["Coffee"] and tab.count(css(".line button")) == 0
  })
}

test "a search outlasts a reload, and a time with no steps" with test_tabs {
  play(() => {
    group = small_group()
    _ = (group.announce(group.milk, 3.50), group.announce(group.coffee, 8.00))
    tab = open_list(worker_at(group.harbor, "ann"))
    tab.type("Find a product", "milk")
    if each(true, false) {
      tab.reload()
    } else {
      for is_closed in [true, false] {
        group.set_closed(group.harbor, is_closed)
        wait(3s)
      }
    }

    expect tab.value("Find a product") == "milk" and tab.texts(css(".line h3")) == ["Milk"]
  })
}

test "a search doesn't go on hiding a question once the last step is done" with test_tabs {
  play(() => {
    group = small_group()
    ann = worker_at(group.harbor, "ann")
    _ = (group.announce(group.milk, 2.00), group.announce(group.coffee, 8.00))
    tab = open_list(ann)
    tab.type("Find a product", "coff")
    _ = group.announce(group.milk, 3.00)
    wait(3s)  // The notice about its question moves Coffee's line.
    tab.click("Confirm $8.00 register for Coffee")
    tab.click("Confirm $8.00 label for Coffee")
    expect tab.is_visible("The price changed from $2.00 to $3.00 while this was open.")
  })
}

test "someone on the team who has left a store isn't asked what they changed there" with test_tabs {
  play(() => {
    group = small_group()
    (pat, id) = people.invited("pat", :pricing, group.harbor)
    _ = group.announce(group.milk, 4.00)
    tab = pat.open_tab("/stores/{group.harbor}")
    _ = group.admin.send(Server.people.place(id, calls.Edit.of(some(group.harbor), none)))
    _ = group.announce(group.milk, 3.50)
    wait(3s)
    expect tab.count(css(".line button")) == 0
    expect tab.texts(css(".next .step-prices")) == ["Shelf label $3.00 to $3.50"]
  })
}

// ## A product that leaves the list

// Announces $2.50 for milk, and returns the checklist that Ann then opens.
fn shown_a_cut(group: Group) -> BrowserTab {
  ann = worker_at(group.harbor, "ann")
  _ = group.announce(group.milk, 2.50)
  ann.client.open_tab("/")
}

fn finish_milk(group: Group, announcement: Int) {
  bo = worker_at(group.harbor, "bo")
  for place in Place.all { bo.confirm(group.milk, place, announcement) }
}

fn is_asked(tab: BrowserTab, newer: Price) -> Bool {
  tab.is_visible("The price changed from $2.50 to ${newer} while this was open.")
    and not tab.is_visible(all_clear)
}

fn flagged_pair(group: Group) -> Pair? {
  worst = group.admin.send(Server.board.standings())[0]
  if worst.status is :overcharging { worst.worst_lines[0].pair } else { none }
}

test "the question stays when a colleague finishes the newer price, even unseen" with test_tabs {
  play(() => {
    group = small_group()
    tab = shown_a_cut(group)
    tab.set_network(each(:ok, :offline))
    newer = group.announce(group.milk, 3.50)
    wait(3s)
    finish_milk(group, newer)
    wait(1m)
    tab.set_network(:ok)
    wait(10s)
    expect is_asked(tab, 3.50)

    tab.click("The label is at $2.50 for Milk")
    expect flagged_pair(group) == Pair { label: 2.50, register: 3.50 }
    expect tab.is_visible("Rings up $1.00 over the label") and is_asked(tab, 3.50)
  })
}

test "the question outlasts a called-off notice, and going on records nothing" with test_tabs {
  set_time_limit(2m)
  play(() => {
    group = small_group()
    tab = shown_a_cut(group)
    _ = group.announce(group.milk, 3.00, within: 1h)
    wait(3s)
    expect is_asked(tab, 3.00)
    wait(2h)
    expect is_asked(tab, 3.00)

    tab.click("Go on to the new price for Milk")
    expect tab.count(css(".line")) == 0 and tab.is_visible(all_clear)
    expect group.admin.send(Server.records.history(group.harbor, none)).entries.is_empty()
  })
}

test "a product that's finished with no newer price asks nothing" with test_tabs {
  play(() => {
    group = small_group()
    tab = shown_a_cut(group)
    finish_milk(group, 1)
    wait(3s)
    expect tab.count(css(".line")) == 0 and tab.is_visible(all_clear)
  })
}

test "the question stays when the product is discontinued or the store is closed" with test_tabs {
  play(() => {
    group = small_group()
    tab = shown_a_cut(group)
    _ = group.announce(group.milk, 3.50)
    wait(3s)
    if each(true, false) {
      group.set_discontinued(group.milk, true)
    } else {
      group.set_closed(group.harbor, true)
    }

    wait(3s)
    expect is_asked(tab, 3.50)
    expect not tab.is_visible("Shelf first")  // Nobody is to make that change now.
    tab.click("The label is at $2.50 for Milk")
    expect flagged_pair(group) == Pair { label: 2.50, register: 3.00 }
    expect tab.is_visible("Rings up $0.50 over the label")
  })
}

test "while the server hasn't said why a product left, its question stays and there's no all-clear"
    with test_tabs {
  play(() => {
    group = small_group()
    tab = shown_a_cut(group)
    is_seen = each(true, false)
    if not is_seen { tab.set_network(:offline) }
    newer = group.announce(group.milk, 3.50)
    wait(3s)
    if is_seen { tab.set_network(:offline) }
    finish_milk(group, newer)
    tab.set_network(:lost_request(1000), only: "/_calls/checklist/lines_of")
    wait(5s)
    expect tab.count(css(".situation")) == 0 and not tab.is_visible(all_clear)
    expect is_asked(tab, 3.50) == is_seen
  })
}

test "a product that has left with no newer price is asked about once it has one" with test_tabs {
  play(() => {
    group = small_group()
    tab = shown_a_cut(group)
    group.set_closed(group.harbor, true)
    wait(3s)
    expect tab.count(css(".line")) == 0
    _ = group.announce(group.milk, 3.50)
    wait(3s)
    expect is_asked(tab, 3.50)
  })
}

test "a question without a line comes ahead of other work, and can be searched for" with test_tabs {
  play(() => {
    group = small_group()
    tab = shown_a_cut(group)
    _ = group.announce(group.coffee, 8.00)
    finish_milk(group, group.announce(group.milk, 3.50))
    wait(3s)
    expect tab.texts(css(".cards h2")) == ["Still to answer1", "To do1"]
    expect tab.texts(css(".line .pair .price")) == ["Shelf label $3.50", "Register $3.50"]
    name: Text = each("Milk", "Coffee")
    tab.type("Find a product", name)
    expect tab.texts(css(".line h3")) == [name] and tab.count(css(".empty")) == 0
  })
}

test "a list that's opened afresh asks nothing" with test_tabs {
  play(() => {
    group = small_group()
    tab = shown_a_cut(group)
    finish_milk(group, group.announce(group.milk, 3.50))
    tab.reload()
    expect tab.count(css(".line")) == 0 and tab.is_visible(all_clear)
  })
}
