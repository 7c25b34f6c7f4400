// These call the server directly, as anyone could.
import tasks
import server/scenarios { anonymous, kill, start, wait }
import ./account { joined }
import ./group { small_group, worker_at }
import ./main { play }
import ./stores
import ./people

with scenarios

test "a confirmation records the price that was shown, even if a newer one has been announced" {
  play(() => {
    group = small_group()
    ann = worker_at(group.harbor, "ann")
    shown = group.announce(group.milk, 4.00)
    _ = group.announce(group.milk, 3.50)
    ann.confirm(group.milk, :label, shown)
    expect ann.to_do() == ["Milk 4.00/3.00 to 3.50 under_way"]
  })
}

test "a step out of order is recorded, and flags only that store until the other is done" {
  play(() => {
    group = small_group()
    (ann, bo) = (worker_at(group.harbor, "ann"), worker_at(group.mill_road, "bo"))
    raise = group.announce(group.milk, 3.50)
    ann.confirm(group.milk, :register, raise)
    expect ann.to_do() == ["Milk 3.00/3.50 to 3.50 overcharging"]
    expect bo.to_do() == ["Milk 3.00/3.00 to 3.50 under_way"]
    ann.confirm(group.milk, :label, raise)
    expect ann.to_do() == []
  })
}

test "a store that's added later starts at the latest prices" {
  play(() => {
    group = small_group()
    _ = group.announce(group.milk, 3.50)
    cy = worker_at(group.admin.send(Server.stores.add("Quay")), "cy")
    expect cy.to_do() == []
    _ = group.announce(group.milk, 3.25)
    expect cy.to_do() == ["Milk 3.50/3.50 to 3.25 under_way"]
  })
}

test "a late line moves ahead of the others" {
  play(() => {
    group = small_group()
    ann = worker_at(group.harbor, "ann")
    _ = group.announce(group.milk, 3.50)
    _ = group.announce(group.coffee, 8.00, within: 1h)
    expect ann.to_do()[0] == "Milk 3.00/3.00 to 3.50 under_way"
    wait(61m)
    expect ann.to_do() == ["Coffee 9.00/9.00 to 8.00 late", "Milk 3.00/3.00 to 3.50 under_way"]
  })
}

test "only a store's own staff can confirm for it, and only a price that was announced" {
  play(() => {
    group = small_group()
    (ann, bo) = (worker_at(group.harbor, "ann"), worker_at(group.mill_road, "bo"))
    raise = group.announce(group.milk, 3.50)
    at_harbor = Server.checklist.confirm(group.harbor, group.milk, :label, raise)
    for outsider in [copy bo.client, copy group.admin, joined("cy")] {
      expect outsider.send(at_harbor) fails e
        and e.message == "You can confirm only for your own store."
    }

    expect anonymous().send(at_harbor) fails e and e.kind is :signed_out
    expect bo.client.send(Server.checklist.of_store(group.harbor)) fails e and e.kind is :not_found
    expect ann.confirm(group.milk, :label, raise + 1) fails e
      and e.message == "That price was never announced."
    expect ann.to_do() == ["Milk 3.00/3.00 to 3.50 under_way"]

    move = calls.Edit.of(some(group.harbor), some(group.mill_road))
    _ = group.admin.send(Server.people.place(ann.id, move))
    expect ann.client.send(at_harbor) fails e and e.kind is :forbidden
  })
}

test "two workers and an announcer act at once, and nothing is lost" {
  play(() => {
    simulate(only: [], () => {
      group = small_group()
      (ann, bo) = (worker_at(group.harbor, "ann"), worker_at(group.harbor, "bo"))
      raise = group.announce(group.milk, 3.50)
      _ = tasks.map_index(3, i => match i {
        0 => ann.confirm(group.milk, :label, raise)
        1 => bo.confirm(group.milk, :register, raise)
        else => { _ = group.announce(group.milk, 3.75) }
      })

      expect ann.to_do() == ["Milk 3.50/3.50 to 3.75 under_way"]
    })
  })
}

test "a confirmation that's sent again after a restart doesn't undo a later one" {
  play(() => {
    group = small_group()
    ann = worker_at(group.harbor, "ann")
    (first, second) = (group.announce(group.milk, 2.50), group.announce(group.milk, 2.00))
    same_call = ann.client.with_header("idempotency-key", "k1")
    same_call.send(Server.checklist.confirm(group.harbor, group.milk, :label, first))
    ann.confirm(group.milk, :label, second)
    kill()
    start([])
    same_call.send(Server.checklist.confirm(group.harbor, group.milk, :label, first))
    expect ann.to_do() == ["Milk 2.00/3.00 to 2.00 overcharging"]
  })
}
