// These scenes call the server directly, as anyone could.
import tasks
import server/scenarios { kill, start, wait }
import ./group { Worker, worker_at }
import ./main { play }
import ./people { invited }
import ./records
import ./round_scenes { Week, confirmed }
import ./sheets { Signed }
import ./stores

with scenarios

fn mark_on(worker: Worker, product_id: Str) -> Signed? {
  worker.client.send(Server.records.shelf(worker.store_id, product_id)).mark
}

test "a mark lasts through another, newer prices, a confirmation and a restart" {
  play(() => {
    Week { group, ann, bo, .. } = Week()
    ann.mark(group.coffee)
    first = mark_on(bo, group.coffee)
    expect first?.name == "ann"
    wait(1h)
    bo.mark(group.coffee)
    bo.confirm(group.coffee, :register, group.announce(group.coffee, 8.00))
    kill()
    start([])
    expect mark_on(bo, group.coffee) == first and mark_on(bo, group.milk) is none

    for _ in 0..2 { bo.unmark(group.coffee) }
    expect mark_on(ann, group.coffee) is none
    expect confirmed(ann) == ["Coffee register 8.00 by bo"]
  })
}

test "only a store's own staff put its marks on or take them off, and the team can see them" {
  play(() => {
    Week { group, ann, .. } = Week()
    (cy, (pat, _)) = (worker_at(group.mill_road, "cy"), invited("pat", :pricing))
    ann.mark(group.coffee)
    for outsider in [copy cy.client, copy pat, copy group.admin] {
      expect outsider.send(Server.stocking.unmark(group.harbor, group.coffee)) fails e
        and e.kind is :forbidden
      expect outsider.send(Server.stocking.mark(group.harbor, group.milk)) fails e
        and e.kind is :forbidden
    }

    looking = Server.records.shelf(group.harbor, group.coffee)
    expect cy.client.send(looking) fails e and e.kind is :not_found
    expect pat.send(looking).mark?.name == "ann" and mark_on(ann, group.milk) is none
    expect ann.mark("no-such-product") fails e and e.kind is :not_found

    di = worker_at(group.admin.send(Server.stores.add("Quay")), "di")
    expect mark_on(cy, group.coffee) is none and mark_on(di, group.coffee) is none
  })
}

test "two mark a product while it's announced and confirmed, and nothing is lost" {
  play(() => {
    Week { group, ann, bo, .. } = Week()
    cut = group.announce(group.coffee, 8.00)
    simulate(only: [], () => {
      _ = tasks.map_index(4, i => match i {
        0 => ann.mark(group.coffee)
        1 => bo.mark(group.coffee)
        2 => bo.confirm(group.coffee, :register, cut)
        else => { _ = group.announce(group.coffee, 7.00) }
      })

      expect mark_on(ann, group.coffee)?.name is some("ann" | "bo")
      ann.unmark(group.coffee)
      expect ann.to_do() == ["Coffee 9.00/8.00 to 7.00 under_way"]
    })
  })
}
