// The rules that run after every change, whichever mutation made it. If one is broken, nothing is
// saved. Each `proved require` has `stet prove` show that no mutation ever breaks its rule.
part of state

pub State is saved_state.Stored {
  keeps_members = true
  keeps_jobs = true
  staff_role = Role.pricing.rank  // The lowest rank for an export that takes `Staff`.

  fn rules(before: State, after: State, edit tx: saved_state.Tx) {
    // A new table won't compile until it's listed here, which is a reminder to give it rules.
    State {
      names: _,
      placements: _,
      sponsors: _,
      stores: _,
      products: _,
      announcements: _,
      shelves: _,
      confirmations: _,
      rounds: _,
      round_rows: _,
      marks: _,
    } = after

    check_names(before, after, edit tx)
    check_placements(before, after, edit tx)
    check_roles(edit tx)
    check_sponsors(before, after, edit tx)
    check_stores(before, after, edit tx)
    check_products_and_announcements(before, after, edit tx)
    check_history(before, after, edit tx)
    check_confirmations(before, after, edit tx)
    check_shelves(before, after, edit tx)
    check_rounds(before, after, edit tx)
    check_round_rows(before, after, edit tx)
    check_marks(before, after, edit tx)

    // `invariants` checks this at run time too, which covers rows that another release saved.
    if not tx.skips_proof {
      proved require if before.leads_to_latest() { after.leads_to_latest() }
    }
  }

  // These are checked after every change too, and on all the rows when a new release starts.
  fn invariants(before: State, after: State, edit checks: saved_state.Checks) {
    State { stores, products, announcements, shelves, .. } = after

    none_is_newer = announcements.all_changes(before.announcements, ((id, number), _, _) => {
      products.get(id) is some(product) and number <= product.latest
    })

    latest_exists =
      products.all_changes(before.products, (id, _, _) => after.latest_price(id) is not none)
    checks.guard_rule("a product knows its latest announcement", none_is_newer and latest_exists)

    none_is_missing = shelves.size() == stores.size() * products.size()
    new_shelves_agree = shelves.all_changes(before.shelves, ((store_id, product_id), _, _) => {
      stores.has(store_id) and after.is_on_target(store_id, product_id)
    })

    new_prices_agree = products.all_changes(before.products, (product_id, _, _) => {
      stores.all().keys().all(store_id => after.is_on_target(store_id, product_id))
    })

    checks.guard_rule(
      "every store is led to each product's latest price",
      none_is_missing and new_shelves_agree and new_prices_agree,
    )
  }
}

// ## Each table's rules

fn is_team(tx: saved_state.Tx) -> Bool { tx.role >= Role.pricing.rank }
fn is_admin(tx: saved_state.Tx) -> Bool { tx.role >= Role.admin.rank }

fn check_names(before: State, after: State, edit tx: saved_state.Tx) {
  only_own_name =
    after.names.all_changes(before.names, (member_id, _, _) => member_id == tx.user_id)
  tx.guard_rule("only the pricing team can set someone else's name", only_own_name or is_team(tx))
}

fn check_placements(before: State, after: State, edit tx: saved_state.Tx) {
  team_places_people = after.placements.all_changes(before.placements, (user_id, _, _) => {
    is_team(tx) and (user_id != tx.user_id or is_admin(tx))
  })

  kept_placements = tx.keeps_rule("nobody but an admin chooses their own store", team_places_people)
  proved require kept_placements

  // Someone whose invitation has just been withdrawn is no longer a member.
  team_places_workers = after.placements.all_changes(before.placements, (user_id, _, _) => {
    is_admin(tx) or (tx.members.get(user_id)?.role else Role.worker.rank) == Role.worker.rank
  })

  tx.guard_rule("only an admin places someone who isn't store staff", team_places_workers)
}

fn check_roles(edit tx: saved_state.Tx) {
  // An invitation from the pricing team sets the lowest role, which gives nothing.
  admin_gives_roles = is_admin(tx) or tx.members.new_roles().all(it => it.role == Role.worker.rank)
  tx.guard_rule("only an admin gives roles", admin_gives_roles)
}

fn check_sponsors(before: State, after: State, edit tx: saved_state.Tx) {
  sponsors_are_true = after.sponsors.all_changes(before.sponsors, (id, was, row) => {
    saved = row else return tx.members.get(id)?.invited != true
    is_team(tx) and match saved.raiser {
      some(raiser) => raiser == tx.user_id and was?.sender == saved.sender
      none => saved.sender == tx.user_id
    }
  })

  tx.guard_rule("an open invitation keeps the name of whoever sent it", sponsors_are_true)
}

fn check_stores(before: State, after: State, edit tx: saved_state.Tx) {
  team_keeps_stores =
    after.stores.all_changes(before.stores, (_, _, row) => is_team(tx) and row is not none)
  kept_stores = tx.keeps_rule("only the pricing team adds or changes a store", team_keeps_stores)
  proved require kept_stores
}

fn check_products_and_announcements(before: State, after: State, edit tx: saved_state.Tx) {
  team_keeps_products =
    after.products.all_changes(before.products, (_, _, row) => is_team(tx) and row is not none)
  team_announces = after.announcements.all_changes(before.announcements, (_, _, row) => {
    is_team(tx) and row?.by == tx.user_id
  })

  kept_prices = tx.keeps_rule(
    "only the pricing team keeps products and announces prices",
    team_keeps_products and team_announces,
  )
  proved require kept_prices
}

// This is about both announcements and confirmations.
fn check_history(before: State, after: State, edit tx: saved_state.Tx) {
  history_is_fixed = after.announcements.all_old_rows(before.announcements, _ => false)
    and after.confirmations.all_old_rows(before.confirmations, _ => false)
  kept_history = tx.keeps_rule("history is never edited or removed", history_is_fixed)
  proved require kept_history
}

fn check_confirmations(before: State, after: State, edit tx: saved_state.Tx) {
  only_own_store = after.confirmations.all_changes(before.confirmations, (key, _, row) => {
    before.placements.get(tx.user_id) == key.0 and inside(key.0, row)?.by == tx.user_id
  })

  kept_own_store =
    tx.keeps_rule("staff confirm only for their own store, in their own name", only_own_store)
  proved require kept_own_store

  was_announced = after.confirmations.all_changes(before.confirmations, (key, _, row) => {
    inside(key.0, row) is some(confirmed)
      and after.announcements.get((key.1, confirmed.announcement))?.price == confirmed.price
  })

  kept_announced = tx.keeps_rule("a confirmed price is one that was announced", was_announced)
  proved require kept_announced
}

fn check_shelves(before: State, after: State, edit tx: saved_state.Tx) {
  pairs_follow = after.shelves.all_changes(before.shelves, (key, old_row, new_row) => {
    shelf = inside(key.0, new_row) else return false
    was = inside(key.0, old_row) else return shelf.is_done() and shelf.confirmations == 0
    if shelf.confirmations == was.confirmations { return shelf.pair == was.pair }
    follows(was, shelf, inside(key.0, after.confirmations.get((key.0, key.1, shelf.confirmations))))
  })

  each_takes_effect = after.confirmations.all_changes(
    before.confirmations,
    ((store_id, product_id, number), _, _) => {
      before.shelf(store_id, product_id)?.confirmations == number - 1
        and after.shelf(store_id, product_id)?.confirmations == number
    },
  )
  kept_pairs = tx.keeps_rule(
    "a store's prices are the last that it confirmed",
    pairs_follow and each_takes_effect,
  )
  proved require kept_pairs
}

// These two are about a round's rows as well.
fn check_rounds(before: State, after: State, edit tx: saved_state.Tx) {
  own_rounds = after.rounds.all_changes(before.rounds, (key, old_row, new_row) => {
    round = inside(key.0, new_row) else return false
    stamp = if old_row is none { some(round.started) } else { round.finished }
    before.placements.get(tx.user_id) == key.0 and stamp?.by == tx.user_id
  })

  own_rows = after.round_rows.all_changes(before.round_rows, (key, _, _) => {
    before.placements.get(tx.user_id) == key.0
  })

  tx.guard_rule("only a store's staff work its rounds, in their own name", own_rounds and own_rows)

  rounds_are_fixed = after.rounds.all_changes(before.rounds, (key, old_row, new_row) => {
    round = inside(key.0, new_row) else return false
    old_row is none or inside(key.0, old_row) == Round { ..round, finished: none }
  })

  rows_are_fixed = after.round_rows.all_changes(before.round_rows, (key, old_row, new_row) => {
    row = inside(key.0, new_row) else return false
    if old_row is none {
      return after.rounds.has((key.0, key.1)) and not before.rounds.has((key.0, key.1))
    }

    inside(key.0, old_row) is some(was)
      and (was.was, was.announcement) == (row.was, row.announcement)
  })

  tx.guard_rule(
    "a round changes only by being finished and recorded",
    rounds_are_fixed and rows_are_fixed,
  )
}

fn check_round_rows(before: State, after: State, edit tx: saved_state.Tx) {
  rows_record_once = after.round_rows.all_changes(before.round_rows, (key, old_row, new_row) => {
    row = inside(key.0, new_row) else return false
    if old_row is none { return row.confirmation is none }
    confirmation_key = (key.0, key.2, row.confirmation else return false)
    inside(key.0, old_row)?.confirmation is none
      and not before.confirmations.has(confirmation_key)
      and inside(key.0, after.confirmations.get(confirmation_key)) is some(confirmed)
      and inside(key.0, after.rounds.get((key.0, key.1))) is some(round)
      and round.finished is not none
      and confirmed.place == round.kind.place
      and confirmed.announcement == row.announcement
  })

  tx.guard_rule("a row is recorded once, by a new confirmation of its price", rows_record_once)

  // A round never reopens or gains a row, so it's enough to look at the rows of a new one.
  rounds_are_apart = after.round_rows.all_changes(before.round_rows, (key, old_row, _) => {
    old_row is not none
      or after.open_rounds(key.0)
        .all(number => number == key.1 or not after.round_rows.has((key.0, number, key.2)))
  })

  tx.guard_rule("no product is in two of a store's open rounds", rounds_are_apart)
}

fn check_marks(before: State, after: State, edit tx: saved_state.Tx) {
  own_marks = after.marks.all_changes(before.marks, (key, old_row, new_row) => {
    before.placements.get(tx.user_id) == key.0
      and (new_row is none or (old_row is none and inside(key.0, new_row)?.by == tx.user_id))
  })

  kept_marks = tx.keeps_rule("only a store's staff put its marks on or take them off", own_marks)
  proved require kept_marks
}

// ## Helpers

// Whether `shelf` is what one more confirmation makes of `was`.
fn follows(was: Shelf, shelf: Shelf, latest: Confirmation?) -> Bool {
  confirmed = latest else return false
  shelf.confirmations == was.confirmations + 1
    and shelf.pair == was.pair.changed(confirmed.place, confirmed.price)
}

fn State.is_on_target(self, store_id: Str, product_id: Str) -> Bool {
  @shelf(store_id, product_id) is some(shelf) and @latest_price(product_id) == shelf.target
}

fn State.latest_price(self, product_id: Str) -> Price? {
  product = try @products.get(product_id)
  @announcements.get((product_id, product.latest))?.price
}

fn State.shelf(self, store_id: Str, product_id: Str) -> Shelf? {
  inside(store_id, @shelves.get((store_id, product_id)))
}

// This is none for a row that's filed under one store and owned by another, which fails its rule.
fn inside<T: Copy + Owned>(store_id: Str, row: Private<T>?) -> T? {
  (try row).read(private_rows.read_as(store_id))
}

// ## What the proofs of these rules rest on

// Every store is led to each product's latest price. A new server starts that way, and `rules` has
// it proved that every change keeps it so.
pub spec fn State.leads_to_latest(self) -> Bool {
  @knows_latest() and every store_id: Text {
    every product_id: Text { @is_led(store_id, product_id) }
  }
}

pub proof fn a_new_server_leads_to_latest() { claim State {}.leads_to_latest() }

// Each product's `latest` is one of its announcements, and it has none that's newer.
pub spec fn State.knows_latest(self) -> Bool {
  (every id: Text {
    @products.row(id) is none or @announced_price(id) is not none
  })
    and every key: (Text, Int) {
      @announcements.row(key) is none
        or (@products.row(key.0) is some(product) and key.1 <= product.latest)
    }
}

// There's a shelf just where there's a store and a product, and its target is the latest price.
pub spec fn State.is_led(self, store_id: Str, product_id: Str) -> Bool {
  row = @shelves.row((store_id, product_id))
  if @stores.row(store_id) is none or @products.row(product_id) is none { return row is none }
  inside(store_id, row) is some(shelf) and @announced_price(product_id) == shelf.target
}

pub spec fn State.announced_price(self, product_id: Str) -> Price? {
  product = try @products.row(product_id)
  @announcements.row((product_id, product.latest))?.price
}

// What a loop over stores has done so far, for the proof of `leads_to_latest`.
pub spec fn State.has_led_just(self, before: Shelves, store_ids: [Text], product_id: Str) -> Bool {
  every key: (Text, Text) {
    if store_ids.has(key.0) and key.1 == product_id {
      @is_led(key.0, key.1)
    } else {
      @shelves.row(key) == before.row(key)
    }
  }
}

// These two say what a loop over shelves has done so far, for the proof of `pairs_follow`.

pub spec fn only_adds_finished(before: Shelves, after: Shelves) -> Bool {
  every key: (Text, Text) {
    after.row(key) == before.row(key)
      or (before.row(key) is none
        and inside(key.0, after.row(key)) is some(shelf)
        and shelf.is_done()
        and shelf.confirmations == 0)
  }
}

pub spec fn keeps_pairs(before: Shelves, after: Shelves) -> Bool {
  every key: (Text, Text) {
    after.row(key) == before.row(key)
      or (inside(key.0, before.row(key)) is some(was)
        and inside(key.0, after.row(key)) is some(shelf)
        and shelf.pair == was.pair
        and shelf.confirmations == was.confirmations)
  }
}

// What a loop that confirms several products has done so far, for the proofs of the rules about
// confirmations. No shelf has had more than one.
pub spec fn State.confirms_each_once(self, before: State, store_id: Str, by: Str) -> Bool {
  (every key: (Text, Text, Int) {
    @confirmations.row(key) == before.confirmations.row(key)
      or (before.confirmations.row(key) is none
        and key.0 == store_id
        and inside(key.0, @confirmations.row(key)) is some(confirmed)
        and confirmed.by == by
        and @announcements.row((key.1, confirmed.announcement))?.price == confirmed.price
        and inside(key.0, before.shelves.row((key.0, key.1)))?.confirmations == key.2 - 1
        and inside(key.0, @shelves.row((key.0, key.1)))?.confirmations == key.2)
  })
    and every key: (Text, Text) {
      @shelves.row(key) == before.shelves.row(key)
        or (inside(key.0, before.shelves.row(key)) is some(was)
          and inside(key.0, @shelves.row(key)) is some(shelf)
          and follows(
            was,
            shelf,
            inside(key.0, @confirmations.row((key.0, key.1, shelf.confirmations))),
          ))
    }
}

// That stays true through a confirmation of a shelf that hasn't had one.
pub proof fn one_more_shelf(
  first: State,
  middle: State,
  last: State,
  store_id: Text,
  product_id: Text,
  by: Str,
) {
  require middle.confirms_each_once(first, store_id, by)
  require last.confirms_each_once(middle, store_id, by)
  require middle.shelves.row((store_id, product_id)) == first.shelves.row((store_id, product_id))
  require last.shelves.differs_only_at(middle.shelves, (store_id, product_id))
  require identical(last.announcements, middle.announcements)

  claim last.confirms_each_once(first, store_id, by)
}
