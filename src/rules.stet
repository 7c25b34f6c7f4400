// The rules that run after every change, whichever mutation made it. If one is broken, nothing is
// saved. Each `proved require` has `stet prove` show that no mutation ever breaks its rule.
part of state

pub State is saved_state.Stored {
  keeps_members = true
  keeps_jobs = true
  staff_role = Role.pricing.rank  // The lowest rank for an export that takes `Staff`.

  fn rules(before: State, after: State, edit tx: saved_state.Tx) {
    // A new table won't compile until it's listed here.
    State { names, placements, stores, products, announcements, shelves: _ } = after
    is_team = tx.role >= Role.pricing.rank

    only_own_name = names.all_changes(before.names, (member_id, _, _) => member_id == tx.user_id)
    tx.guard_rule("only the pricing team can set someone else's name", only_own_name or is_team)

    team_places_people = placements.all_changes(before.placements, (user_id, _, _) => {
      is_team and (user_id != tx.user_id or tx.role >= Role.admin.rank)
    })

    kept_placements =
      tx.keeps_rule("nobody but an admin chooses their own store", team_places_people)
    proved require kept_placements

    team_keeps_stores =
      stores.all_changes(before.stores, (_, _, row) => is_team and row is not none)
    kept_stores = tx.keeps_rule("only the pricing team adds or changes a store", team_keeps_stores)
    proved require kept_stores

    team_sets_prices = products.all_changes(
      before.products,
      (_, _, row) => is_team and row is not none,
    )
      and announcements.all_changes(
        before.announcements,
        (_, _, row) => is_team and row?.by == tx.user_id,
      )
    kept_prices =
      tx.keeps_rule("only the pricing team keeps products and announces prices", team_sets_prices)
    proved require kept_prices

    history_is_fixed = announcements.all_old_rows(before.announcements, _ => false)
    kept_history = tx.keeps_rule("history is never edited or removed", history_is_fixed)
    proved require kept_history
  }

  // These are checked after every change too, and on all the rows when a new release starts.
  fn invariants(before: State, after: State, edit checks: saved_state.Checks) {
    State { stores, products, announcements, shelves, .. } = after

    // A store sees the rows that it owns, so this keeps one store's from showing in another.
    owned_by_store = shelves.all_changes(before.shelves, (key, _, row) => row?.owner == key.0)
    checks.guard_rule("a shelf belongs to its store", owned_by_store)

    none_is_newer = announcements.all_changes(before.announcements, ((id, number), _, _) => {
      products.get(id) is some(product) and number <= product.latest
    })

    latest_exists =
      products.all_changes(before.products, (id, _, _) => after.latest_price(id) is not none)
    checks.guard_rule("a product knows its latest announcement", none_is_newer and latest_exists)

    none_is_missing = shelves.size() == stores.size() * products.size()
    new_shelves_agree = shelves.all_changes(before.shelves, (key, _, _) => {
      stores.has(key.0)
        and shelves.get(key) is some(row)
        and row.read(private_rows.read_as(row.owner))?.target == after.latest_price(key.1)
    })

    new_prices_agree = products.all_changes(before.products, (id, _, _) => {
      stores.all().keys().all(store_id => {
        shelves.get((store_id, id)) is some(row)
          and row.read(private_rows.read_as(row.owner))?.target == after.latest_price(id)
      })
    })

    checks.guard_rule(
      "every store is led to each product's latest price",
      none_is_missing and new_shelves_agree and new_prices_agree,
    )
  }
}

fn State.latest_price(self, product_id: Str) -> Price? {
  product = try @products.get(product_id)
  @announcements.get((product_id, product.latest))?.price
}
