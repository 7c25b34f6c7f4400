// These call the server directly, as anyone could. round_screens.tests uses the page.
import tasks
import server/scenarios { kill, wait }
import ./board
import ./group { worker_at }
import ./main { play }
import ./round_scenes { Week, counts, rows_of, start_round }
import ./sheets
import ./state { Details }

with scenarios

test "a label round takes one aisle or all, and leaves out what's in an open round" {
  play(() => {
    week = Week()
    Week { group, ann, bo, .. } = copy week
    week.announce(5.50, 3.50, 9.50)
    expect start_round(ann, :change_labels, each("Dairy", " dairy")) == 1
    expect rows_of(ann, 1) == ["Butter 5.00 to 5.50", "Milk 3.00 to 3.50"]
    expect counts(ann) == [0, 1, 0]
    expect start_round(bo, :change_labels) == 2 and rows_of(ann, 2) == ["Coffee 9.00 to 9.50"]
    for kind in Kind.all {
      expect start_round(ann, kind) fails e and e.message == "Nothing is waiting for that round."
    }

    cy = worker_at(group.mill_road, "cy")
    expect counts(cy) == [0, 3, 0] and start_round(cy, :change_labels) == 1
  })
}

test "the products with no aisle can have a label round, and registers don't go by aisle" {
  play(() => {
    week = Week()
    week.announce(4.50, 3.50, 8.00)
    _ = week.add_increase("Tea", "")
    expect start_round(week.ann, :lower_registers, "Dairy") fails e and e.kind is :invalid
    expect start_round(week.ann, :change_labels, "Pantry") fails e and e.kind is :invalid
    expect rows_of(week.ann, start_round(week.ann, :change_labels, "")) == ["Tea 2.00 to 2.50"]
  })
}

test "two who start at the same moment never get the same product" {
  play(() => {
    week = Week()
    week.announce(5.50, 3.50, 9.50)
    simulate(only: [], () => {
      _ = tasks.map_index(2, i => {
        worker = if i == 0 { week.ann } else { week.bo }
        aisle: Text? = if i == 0 { "Dairy" } else { none }
        worker.client.post_call(Server.rounds.start(worker.store_id, :change_labels, aisle))
      })

      open = week.ann.client.send(Server.checklist.of_store(week.group.harbor)).open_rounds
      expect open.flat_map(it => rows_of(week.ann, it.number))
        == ["Butter 5.00 to 5.50", "Milk 3.00 to 3.50", "Coffee 9.00 to 9.50"]
    })
  })
}

test "a round keeps its prices through newer ones, confirmations and a restart" {
  play(() => {
    Week { group, ann, .. } = Week()
    _ = group.announce(group.milk, 3.50)
    _ = start_round(ann, :change_labels)
    ann.confirm(group.milk, :label, group.announce(group.milk, 4.00))
    kill()
    scenarios.start([])
    expect rows_of(ann, 1) == ["Milk 3.00 to 3.50, now 4.00"] and counts(ann) == [0, 0, 0]
    _ = group.announce(group.milk, 3.50)
    expect rows_of(ann, 1) == ["Milk 3.00 to 3.50"]
  })
}

test "rows go by aisle and name however urgent they are, and follow an edit" {
  play(() => {
    week = Week()
    Week { group, ann, .. } = copy week
    _ = group.announce(group.coffee, 9.50, within: 1m)
    for (name, aisle) in [("Tea", "Aisle 10"), ("Rice", "Aisle 2"), ("Jam", "aisle  10")] {
      _ = week.add_increase(name, aisle)
    }

    wait(2m)
    _ = start_round(ann, :change_labels)
    expect rows_of(ann, 1).map(it => Text(it.cut(' ').0)) == ["Rice", "Jam", "Tea", "Coffee"]
    group.set_details(group.coffee, Details { name: "Beans", code: "0202", aisle: "Aisle 1" })
    first = copy ann.client.send(Server.sheets.get(group.harbor, 1)).rows[0]
    expect (first.name, first.code, first.aisle) == ("Beans", "0202", "Aisle 1")
  })
}

test "starting a round changes no status or deadline" {
  play(() => {
    Week { group, ann, .. } = Week()
    _ = group.announce(group.milk, 3.50, within: 1h)
    was = ann.client.send(Server.checklist.of_store(group.harbor)).lines
    _ = start_round(ann, :change_labels)
    expect ann.client.send(Server.checklist.of_store(group.harbor)).lines == was
    wait(2h)
    expect group.admin.send(Server.board.standings()).all(it => it.status is :late)
  })
}
