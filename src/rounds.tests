// These call the server directly, as anyone could. round_screens.tests uses the page.
import tasks
import server/scenarios { kill, wait }
import ../share/prices { Place, Price }
import ./board
import ./group { Worker, worker_at }
import ./main { play }
import ./round_scenes { Week, counts, finish_round, rows_of, start_round }
import ./sheets
import ./state { Details }

with scenarios

test "a label round takes one aisle or all, and leaves out what's in an open round" {
  play(() => {
    week = Week()
    Week { group, ann, bo, .. } = copy week
    week.announce(5.50, 3.50, 9.50)
    expect start_round(ann, :change_labels, each("Dairy", " dairy")) == 1
    expect rows_of(ann, 1) == ["Butter 5.00 to 5.50", "Milk 3.00 to 3.50"]
    expect counts(ann) == [0, 1, 0]
    expect start_round(bo, :change_labels) == 2 and rows_of(ann, 2) == ["Coffee 9.00 to 9.50"]
    for kind in Kind.all {
      expect start_round(ann, kind) fails e and e.message == "Nothing is waiting for that round."
    }

    cy = worker_at(group.mill_road, "cy")
    expect counts(cy) == [0, 3, 0] and start_round(cy, :change_labels) == 1
  })
}

test "the products with no aisle can have a label round, and registers don't go by aisle" {
  play(() => {
    week = Week()
    week.announce(4.50, 3.50, 8.00)
    _ = week.add_increase("Tea", "")
    expect start_round(week.ann, :lower_registers, "Dairy") fails e and e.kind is :invalid
    expect start_round(week.ann, :change_labels, "Pantry") fails e and e.kind is :invalid
    expect rows_of(week.ann, start_round(week.ann, :change_labels, "")) == ["Tea 2.00 to 2.50"]
  })
}

test "two who start at the same moment never get the same product" {
  play(() => {
    week = Week()
    week.announce(5.50, 3.50, 9.50)
    simulate(only: [], () => {
      _ = tasks.map_index(2, i => {
        worker = if i == 0 { week.ann } else { week.bo }
        aisle: Text? = if i == 0 { "Dairy" } else { none }
        worker.client.post_call(Server.rounds.start(worker.store_id, :change_labels, aisle))
      })

      open = week.ann.client.send(Server.checklist.of_store(week.group.harbor)).open_rounds
      expect open.flat_map(it => rows_of(week.ann, it.number))
        == ["Butter 5.00 to 5.50", "Milk 3.00 to 3.50", "Coffee 9.00 to 9.50"]
    })
  })
}

test "a round keeps its prices through newer ones, confirmations and a restart" {
  play(() => {
    Week { group, ann, .. } = Week()
    _ = group.announce(group.milk, 3.50)
    _ = start_round(ann, :change_labels)
    ann.confirm(group.milk, :label, group.announce(group.milk, 4.00))
    kill()
    scenarios.start([])
    expect rows_of(ann, 1) == ["Milk 3.00 to 3.50, now 4.00"] and counts(ann) == [0, 0, 0]
    _ = group.announce(group.milk, 3.50)
    expect rows_of(ann, 1) == ["Milk 3.00 to 3.50"]
  })
}

test "rows go by aisle and name however urgent they are, and follow an edit" {
  play(() => {
    week = Week()
    Week { group, ann, .. } = copy week
    _ = group.announce(group.coffee, 9.50, within: 1m)
    for (name, aisle) in [("Tea", "Aisle 10"), ("Rice", "Aisle 2"), ("Jam", "aisle  10")] {
      _ = week.add_increase(name, aisle)
    }

    wait(2m)
    _ = start_round(ann, :change_labels)
    expect rows_of(ann, 1).map(it => Text(it.cut(' ').0)) == ["Rice", "Jam", "Tea", "Coffee"]
    group.set_details(group.coffee, Details { name: "Beans", code: "0202", aisle: "Aisle 1" })
    first = copy ann.client.send(Server.sheets.get(group.harbor, 1)).rows[0]
    expect (first.name, first.code, first.aisle) == ("Beans", "0202", "Aisle 1")
  })
}

test "starting a round changes no status or deadline" {
  play(() => {
    Week { group, ann, .. } = Week()
    _ = group.announce(group.milk, 3.50, within: 1h)
    was = ann.client.send(Server.checklist.of_store(group.harbor)).lines
    _ = start_round(ann, :change_labels)
    expect ann.client.send(Server.checklist.of_store(group.harbor)).lines == was
    wait(2h)
    expect group.admin.send(Server.board.standings()).all(it => it.status is :late)
  })
}

// ## Finishing

test "finishing records just the ticked rows, and frees the rest" {
  play(() => {
    week = Week()
    Week { group, ann, bo, .. } = copy week
    week.announce(5.50, 3.50, 9.50)
    _ = (start_round(ann, :change_labels, "Dairy"), start_round(bo, :change_labels))
    expect finish_round(ann, 1, [group.milk, group.coffee]) fails e and e.kind is :not_found
    expect finish_round(ann, each(0, 3), []) fails e and e.kind is :not_found
    expect ann.confirmed() == [] and counts(ann) == [0, 0, 0]

    expect finish_round(ann, 1, [group.milk]) == :recorded(1)
    expect ann.confirmed() == ["Milk label 3.50 by ann"] and counts(ann) == [0, 1, 1]
    expect rows_of(ann, 1) == ["Butter 5.00 to 5.50", "Milk 3.00 to 3.50, recorded"]
    expect rows_of(ann, start_round(ann, :change_labels)) == ["Butter 5.00 to 5.50"]
  })
}

test "a finished round's other rows can be recorded later, and none twice" {
  play(() => {
    week = Week()
    Week { group, butter, ann, bo } = copy week
    week.announce(5.50, 3.50, 9.50)
    _ = finish_round(bo, start_round(ann, :change_labels), [group.milk])
    was = ann.client.send(Server.sheets.get(group.harbor, 1)).round
    _ = start_round(ann, :change_labels)
    wait(1h)
    expect finish_round(ann, 1, [group.milk, butter]) == :recorded(1)
    expect finish_round(bo, 1, [group.milk, butter]) == :recorded(0)
    expect ann.confirmed() == ["Butter label 5.50 by ann", "Milk label 3.50 by bo"]
    expect ann.client.send(Server.sheets.get(group.harbor, 1)).round == was
    expect was.started.name == "ann" and was.finished?.name == "bo"
  })
}

test "a row is recorded though its product is discontinued or its store is closed" {
  play(() => {
    Week { group, ann, .. } = Week()
    _ = group.announce(group.milk, 3.50, within: 1h)
    _ = start_round(ann, :change_labels)
    wait(2h)
    if each(true, false) {
      group.set_discontinued(group.milk, true)
    } else {
      group.set_closed(group.harbor, true)
    }

    expect finish_round(ann, 1, [group.milk]) == :recorded(1)
    expect ann.confirmed() == ["Milk label 3.50 by ann"]
  })
}

test "two who finish at the same moment record each row once, however often they send it" {
  play(() => {
    week = Week()
    Week { group, butter, ann, bo } = copy week
    week.announce(5.50, 3.50, 9.50)
    _ = start_round(ann, :change_labels)
    simulate(only: [], () => {
      _ = tasks.map_index(4, i => {
        if i % 2 == 0 {
          finish_round(ann, 1, [butter, group.milk])
        } else {
          finish_round(bo, 1, [group.milk, group.coffee])
        }
      })

      expect ann.confirmed().map(it => Text(it.cut_text(" by").0))
        == ["Butter label 5.50", "Coffee label 9.50", "Milk label 3.50"]
    })
  })
}

test "a round is saved whole or not at all, even if the server crashes or its disk fails" {
  play(() => {
    week = Week()
    Week { group, butter, ann, .. } = copy week
    week.announce(5.50, 3.50, 9.50)
    ticked = [butter, copy group.milk, copy group.coffee]
    finishing =
      Server.rounds.finish(group.harbor, start_round(ann, :change_labels), Set.of(ticked), [])
    _ = simulate(() => ann.client.post_call(finishing))
    expect (ann.confirmed().size, counts(ann)) is (0, [0, 0, 0]) | (3, [0, 0, 3])
    _ = finish_round(ann, 1, ticked)
    expect ann.confirmed().size == 3
  })
}

// ## Warnings

// Announces a price, which the worker then puts on both the label and the register.
fn Week.move_on(self, worker: Worker, product_id: Str, price: Price) {
  number = @group.announce(product_id, price)
  for place in Place.all { worker.confirm(product_id, place, number) }
}

fn warning(outcome: Outcome) -> List<Overcharge> {
  :warned(overcharges) = outcome else panic("there was no warning")
  overcharges
}

fn amounts(overcharges: [Overcharge]) -> List<Text> {
  overcharges.map(it => "{it.name} {it.amount}")
}

test "a yes covers only the products and the amounts that were shown" {
  play(() => {
    week = Week()
    Week { group, butter, ann, bo } = copy week
    week.announce(5.50, 3.50, 9.50)
    all = [copy butter, copy group.milk, copy group.coffee]
    _ = finish_round(ann, start_round(ann, :change_labels), all)
    _ = start_round(ann, :raise_registers)

    week.move_on(bo, group.milk, 2.50)
    first = warning(finish_round(ann, 2, all))
    expect amounts(first) == ["Milk 1.00"]
    week.move_on(bo, butter, 5.25)
    second = warning(finish_round(ann, 2, all, first))
    expect amounts(second) == ["Butter 0.25", "Milk 1.00"]
    week.move_on(bo, butter, 5.24)
    third = warning(finish_round(ann, 2, all, second))
    expect amounts(third) == ["Butter 0.26", "Milk 1.00"]
    expect rows_of(ann, 2).all(it => not it.contains("recorded")) and counts(ann) == [0, 0, 0]

    week.move_on(bo, group.milk, 2.75)
    expect finish_round(ann, 2, all, third) == :recorded(3)
    expect ann.to_do()
      == ["Butter 5.24/5.50 to 5.24 overcharging", "Milk 2.75/3.50 to 2.75 overcharging"]
  })
}

test "an old label warns too, even from a finished round, unless it's unticked or recorded" {
  play(() => {
    week = Week()
    Week { group, butter, ann, bo } = copy week
    week.announce(5.50, 3.50, 9.50)
    _ = finish_round(ann, start_round(ann, :change_labels), [group.coffee])
    for id in [group.milk, group.coffee] { week.move_on(bo, id, 9.75) }
    expect amounts(warning(finish_round(ann, 1, [group.milk, group.coffee]))) == ["Milk 6.25"]
    expect finish_round(ann, 1, [butter, group.coffee]) == :recorded(1)
  })
}

test "a row that leaves an overcharge no bigger isn't warned of" {
  play(() => {
    Week { group, ann, bo, .. } = Week()
    ann.confirm(group.milk, :register, group.announce(group.milk, 4.00))
    cut = group.announce(group.milk, 3.50)
    _ = start_round(ann, :lower_registers)
    if each(true, false) { bo.confirm(group.milk, :register, cut) }
    expect finish_round(ann, 1, [group.milk]) == :recorded(1)
    expect ann.to_do() == ["Milk 3.00/3.50 to 3.50 overcharging"]
  })
}
