// These scenes call the server directly, as anyone could.
import tasks
import server/scenarios { kill, start, wait }
import ./board
import ./checklist
import ./group { Worker, worker_at }
import ./main { play }
import ./people { invited }
import ./products
import ./records
import ./round_scenes { Week, counts, finish_round, rows_of, start_round }
import ./shelves { Status }
import ./signed { Signed }
import ./stores

with scenarios

fn mark_on(worker: Worker, product_id: Str) -> Signed? {
  worker.client.send(Server.records.shelf(worker.store_id, product_id)).mark
}

test "a mark lasts through another, newer prices, a confirmation and a restart" {
  play(() => {
    Week { group, ann, bo, .. } = Week()
    ann.mark(group.coffee)
    first = mark_on(bo, group.coffee)
    expect first?.name == "ann"
    wait(1h)
    bo.mark(group.coffee)
    bo.confirm(group.coffee, :register, group.announce(group.coffee, 8.00))
    kill()
    start([])
    expect mark_on(bo, group.coffee) == first and mark_on(bo, group.milk) is none

    for _ in 0..2 { bo.unmark(group.coffee) }
    expect mark_on(ann, group.coffee) is none
    expect ann.confirmed() == ["Coffee register 8.00 by bo"]
  })
}

test "only a store's own staff put its marks on or take them off, and the team can see them" {
  play(() => {
    Week { group, ann, .. } = Week()
    (cy, (pat, _)) = (worker_at(group.mill_road, "cy"), invited("pat", :pricing))
    ann.mark(group.coffee)
    for outsider in [copy cy.client, copy pat, copy group.admin] {
      expect outsider.send(Server.stocking.unmark(group.harbor, group.coffee)) fails e
        and e.kind is :forbidden
        and e.message == "Only a store's own staff can say what it stocks."
      expect outsider.send(Server.stocking.mark(group.harbor, group.milk)) fails e
        and e.kind is :forbidden
    }

    looking = Server.records.shelf(group.harbor, group.coffee)
    expect cy.client.send(looking) fails e and e.kind is :not_found
    expect pat.send(looking).mark?.name == "ann" and mark_on(ann, group.milk) is none
    expect ann.mark("no-such-product") fails e and e.kind is :not_found

    di = worker_at(group.admin.send(Server.stores.add("Quay")), "di")
    expect mark_on(cy, group.coffee) is none and mark_on(di, group.coffee) is none
  })
}

test "two mark a product while it's announced and confirmed, and nothing is lost" {
  play(() => {
    Week { group, ann, bo, .. } = Week()
    cut = group.announce(group.coffee, 8.00)
    simulate(only: [], () => {
      _ = tasks.map_index(4, i => match i {
        0 => ann.mark(group.coffee)
        1 => bo.mark(group.coffee)
        2 => bo.confirm(group.coffee, :register, cut)
        else => { _ = group.announce(group.coffee, 7.00) }
      })

      expect mark_on(ann, group.coffee)?.name is some("ann" | "bo")
      ann.unmark(group.coffee)
      expect ann.to_do() == ["Coffee 9.00/8.00 to 7.00 under_way"]
    })
  })
}

// ## What a mark does

fn harbor_status(week: Week) -> Status? {
  week.group.admin.send(Server.board.standings())
    .first_where(it => it.id == week.group.harbor)?.status
}

fn progress_of(week: Week, product_id: Str) -> products.Progress? {
  week.group.admin.send(Server.products.list()).first_where(it => it.id == product_id)?.progress
}

test "a mark never hides an overcharge, whichever came first" {
  play(() => {
    week = Week()
    Week { group, ann, .. } = copy week
    (raise, is_marked_first) = (group.announce(group.milk, 3.50), each(true, false))
    if is_marked_first { ann.mark(group.milk) }
    ann.confirm(group.milk, :register, raise)
    if not is_marked_first { ann.mark(group.milk) }
    expect harbor_status(week) == :overcharging
    expect ann.to_do() == ["Milk 3.00/3.50 to 3.50 overcharging"] and counts(ann) == [0, 1, 0]
    expect progress_of(week, group.milk)
      == products.Progress { done: 0, unfinished: board.Tally { overcharging: 1, under_way: 1 } }

    ann.confirm(group.milk, :register, 0)
    expect harbor_status(week) == :done and ann.to_do() == []
    expect progress_of(week, group.milk)
      == products.Progress { done: 0, unfinished: board.Tally { under_way: 1 } }
  })
}

test "a round keeps a product that's marked afterward, and still warns before it overcharges" {
  play(() => {
    week = Week()
    Week { group, ann, bo, .. } = copy week
    ann.confirm(group.milk, :label, group.announce(group.milk, 3.50))
    _ = start_round(ann, :raise_registers)
    bo.confirm(group.milk, :label, 0)
    bo.mark(group.milk)
    expect rows_of(ann, 1) == ["Milk 3.00 to 3.50"] and ann.to_do() == []

    :warned(warning) = finish_round(ann, 1, [group.milk]) else panic("there was no warning")
    expect finish_round(ann, 1, [group.milk], warning) == :recorded(1)
    expect harbor_status(week) == :overcharging and mark_on(ann, group.milk)?.name == "bo"
  })
}

test "a marked product isn't listed as called off" {
  play(() => {
    Week { group, ann, .. } = Week()
    _ = (group.announce(group.coffee, 8.00), group.announce(group.coffee, 9.00))
    ann.mark(group.coffee)
    expect ann.to_do() == []
    ann.unmark(group.coffee)
    expect ann.to_do() == ["Coffee 9.00/9.00 to 9.00 done"]
  })
}

test "a deadline that's missed while a product is marked isn't excused by a newer price" {
  play(() => {
    Week { group, ann, .. } = Week()
    ann.mark(group.coffee)
    _ = group.announce(group.coffee, 8.00, within: 1h)
    wait(2h)
    _ = group.announce(group.coffee, 7.00)
    ann.unmark(group.coffee)
    (hers, theirs) = (
      ann.client.send(Server.checklist.of_store(group.harbor)).lines,
      group.admin.send(Server.checklist.of_store(group.mill_road)).lines,
    )
    expect hers == theirs and ann.to_do() == ["Coffee 9.00/9.00 to 7.00 late"]
  })
}
