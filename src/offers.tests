import test_tabs { css }
import server/scenarios
import ./checklist
import ./main { play }
import ./round_scenes { Week, counts }

with scenarios

test "each product counts toward the one round that has its next step" {
  play(() => {
    week = Week()
    Week { group, butter, ann, .. } = copy week
    expect counts(ann) == [0, 0, 0]
    week.announce(4.50, 3.50, 8.00)
    expect counts(ann) == [2, 1, 0]
    ann.confirm(butter, :register, 1)
    ann.confirm(group.milk, :label, 1)
    expect counts(ann) == [1, 1, 1]

    // A change that's called off is listed, but has no step.
    _ = group.announce(group.coffee, 9.00)
    expect ann.to_do().size == 3 and counts(ann) == [0, 1, 1]
  })
}

test "a closed store is offered only what would end its overcharges" {
  play(() => {
    week = Week()
    week.announce(4.50, 3.50, 8.00)
    week.ann.confirm(week.group.milk, :register, 1)
    week.group.set_closed(week.group.harbor, true)
    expect counts(week.ann) == [0, 1, 0]
  })
}

test "labels are counted by aisle, however each is spelled" {
  play(() => {
    week = Week()
    week.announce(5.50, 3.50, 8.00)
    for (name, aisle) in [
      ("Yogurt", "dairy "), ("Tea", ""), ("Jam", "Aisle 10"), ("Rice", "Aisle 2"),
    ] {
      _ = week.add_increase(name, aisle)
    }

    offers = week.ann.client.send(Server.checklist.of_store(week.group.harbor)).offers
    expect offers.label_aisles.map(it => "{it.name}: {it.count}")
      == [": 1", "Aisle 2: 1", "Aisle 10: 1", "Dairy: 3"]
  })
}

test "a checklist shows the counts in order, whatever is searched for" with test_tabs {
  play(() => {
    week = Week()
    week.announce(4.50, 3.50, 8.00)
    tab = week.ann.client.open_tab("/")
    tab.type("Find a product", "butter")
    expect tab.texts(css(".offers p"))
      == ["Lower registers 2", "Change labels 1", "Raise registers 0"]
  })
}
