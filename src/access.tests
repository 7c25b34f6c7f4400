import server/access_test { Customer }
import server/request_search
import server/scenarios { anonymous }
import server/two_worlds
import ./account { joined, signed_in }
import ./announcing
import ./lines { Announced }
import ./group { announce_list, small_group, worker_at }
import ./main { play }
import ./people { id_of, invited }
import ./state { Details }
import ./checklist
import ./stores
import ./products
import ./price_list
import ./round_scenes { finish_round, start_round }
import ./rounds
import ./stocking

// This fails if one store's staff can see or change what's another's, or use what's only for the
// pricing team. It finds each export by itself.
test "each route keeps stores apart" with scenarios {
  set_time_limit(5m)
  access_test.run(play_with_a_product, set_up_store, [
    :shared("/_calls/account/join"),
    :shared("/_calls/reset/*"),
    :shared_input("/_calls/checklist/confirm", "product_id"),  // Every store sells every product.
    :shared_input("/_calls/checklist/lines_of", "product_ids"),
    :shared_input("/_calls/rounds/finish", "ticked"),
    :shared_input("/_calls/rounds/finish", "product_id"),
    :shared_input("/_calls/stocking/mark", "product_id"),
    :shared_input("/_calls/stocking/unmark", "product_id"),
  ])
}

test "no request breaks a rule or gets a 500" (seed: request_search.Seed) with scenarios {
  set_time_limit(5m)

  // Nobody joins without an invitation, so that route never saves.
  request_search.run(play_with_a_product, seed, set_up_for_search, except: [
    "POST /_calls/account/join",
  ])
}

// These play a scene twice, changing only a secret, and fail if any route then sends an outsider
// something different.
test "staff can't tell what another store has confirmed" with scenarios {
  set_time_limit(5m)
  two_worlds.run(play, worlds => {
    group = small_group()
    (ann, bo) = (worker_at(group.harbor, "ann"), worker_at(group.mill_road, "bo"))
    (unplaced, raise) = (joined("cy"), group.announce(group.milk, 3.50))
    _ = worlds.secretly(
      owner: ann.client,
      outsiders: [bo.client, unplaced, anonymous()],
      () => ann.client.post_call(
        Server.checklist.confirm(group.harbor, group.milk, :register, raise)
      ),
    )
  })
}

test "staff can't tell that another store has started or finished a round" with scenarios {
  set_time_limit(5m)
  two_worlds.run(play, worlds => {
    group = small_group()
    (ann, bo) = (worker_at(group.harbor, "ann"), worker_at(group.mill_road, "bo"))
    _ = (group.announce(group.milk, 3.50), group.announce(group.coffee, 8.00))
    _ = start_round(ann, :lower_registers)
    _ = worlds.secretly(
      owner: ann.client,
      outsiders: [bo.client, joined("cy"), anonymous()],
      () => {
        _ = start_round(ann, :change_labels)
        ann.client.post_call(Server.rounds.finish(group.harbor, 1, Set.of([copy group.coffee]), []))
      },
    )
  })
}

test "staff can't tell what another store has marked as not stocked" with scenarios {
  set_time_limit(5m)
  two_worlds.run(play, worlds => {
    group = small_group()
    (ann, bo) = (worker_at(group.harbor, "ann"), worker_at(group.mill_road, "bo"))
    _ = group.announce(group.milk, 3.50)
    _ = worlds.secretly(
      owner: ann.client,
      outsiders: [bo.client, joined("cy"), anonymous()],
      () => ann.client.post_call(Server.stocking.mark(group.harbor, group.milk)),
    )
  })
}

test "someone with no store can't tell what price has been announced" with scenarios {
  set_time_limit(5m)
  two_worlds.run(play, worlds => {
    group = small_group()
    (opening, due) = (calls.Seen.of(Announced { number: 0, price: 3.00 }), Clock.now() + 24h)
    unplaced = joined("cy")
    _ = worlds.secretly_either(
      owner: group.admin,
      outsiders: [unplaced, anonymous()],
      () => group.admin.post_call(Server.announcing.announce(group.milk, opening, 3.50, due, "")),
      () => group.admin.post_call(Server.announcing.announce(group.milk, opening, 2.50, due, "")),
    )
    _ = unplaced.post_call(Server.price_list.announce("101, 3.50", calls.Seen.of([]), due, ""))
  })
}

test "only the pricing team can tell what someone's email address is" with scenarios {
  set_time_limit(5m)
  two_worlds.run(play, worlds => {
    (admin, (bo, _)) = (signed_in("admin"), invited("bo"))
    _ = worlds.secretly_either(
      owner: admin,
      outsiders: [bo, anonymous()],
      () => admin.post_call(Server.people.invite("Ann", "ann@example.com", :worker, none)),
      () => admin.post_call(Server.people.invite("Ann", "amy@example.com", :worker, none)),
    )
    _ = bo.post_call(
      Server.price_list.announce("101, 3.50", calls.Seen.of([]), Clock.now() + 1h, "")
    )
  })
}

// What the pricing team may use comes after `except`, so a route that's added later is refused too.
const only_for_admins = """
  /_calls/people/* except /_calls/people/list /_calls/people/invite /_calls/people/withdraw
  /_calls/people/set_disabled /_calls/people/place
  """

// Both stores sell the same product, so it's there before either of them.
fn play_with_a_product(scene: fn()) {
  play(() => {
    admin = signed_in("admin")
    product_id = admin.send(Server.products.add(Details { name: "Milk", code: "101" }, 3.00))
    opening = calls.Seen.of(Announced { number: 0, price: 3.00 })
    admin.send(Server.announcing.announce(product_id, opening, 3.50, Clock.now() + 24h, ""))
    scene()
  })
}

// This is called for each of two stores, on one server.
fn set_up_store(name: Str) -> Customer {
  admin = signed_in("admin")
  product_id =
    admin.send(Server.products.list()).first_where(it => it.details.code == "101")?.id else never
  store_id = admin.send(Server.stores.add("{name} street"))
  (worker, leaver) = (worker_at(store_id, name), worker_at(store_id, "left-{name}"))
  worker.confirm(product_id, :register, 0)
  _ = finish_round(worker, start_round(worker, :raise_registers), [copy product_id])
  worker.confirm(product_id, :label, 0)
  _ = start_round(worker, :change_labels, "")
  (signed_out, (clerk, _)) = (joined("old-{name}"), invited("clerk-{name}", :pricing))
  expect signed_out.post("/_calls/sign_out", "").status() == 204
  Customer {
    people: [worker.client],
    staff: [copy admin, copy clerk],  // They may see every store.
    staff_only: [
      "/_calls/announcing/*", "/_calls/board/*", "/_calls/people/*", "/_calls/price_list/*",
      "/_calls/products/*", "/_calls/rollout/*", "/_calls/stores/*",
    ],
    refused: [(signed_out, "/_calls/account/me"), (clerk, only_for_admins)],
    leavers: [(leaver.client, admin.new_call(Server.people.set_disabled(leaver.id, true)))],
  }
}

// A pasted list reaches every store, so the test that keeps stores apart can't have one.
fn set_up_for_search(name: Str) -> Customer {
  admin = signed_in("admin")
  _ = admin.send(Server.products.add(Details { name: "Tea", code: "303" }, 2.00))
  announce_list(admin, "303, 2.50", within: 24h * 300)
  announce_list(admin, "404, 4.00, Jam", within: 24h * 300)

  // A list is saved only if its review still holds. Freeing its codes lets the search replay it.
  for product in admin.send(Server.products.list()) {
    was = product.details
    if was.code != "303" and was.code != "404" { continue }
    change = calls.Edit.of(was, Details { ..was, code: "{name}-{was.code}" })
    _ = admin.send(Server.products.update(product.id, change))
  }

  // The search copies the first withdrawal, and can try it on the invitation that's left.
  for who in ["al", "jo"] {
    admin.send(Server.people.invite(who, "{who}-{name}@example.com", :worker, none))
  }

  admin.send(Server.people.withdraw(id_of(admin, "al-{name}")))
  admin.send(Server.people.set_role(id_of(admin, "jo-{name}"), :pricing))
  set_up_store(name)
}
