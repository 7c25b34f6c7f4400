// What the saved rows say, in the words of NOTES.md. The claims about queries and mutations are
// stated in these terms. None of it runs, or calls the code that it's used to judge.
part of state

pub spec fn shelf_in(row: Private<Shelf>) -> Shelf? { inside(row.owner, some(row)) }

pub spec fn State.saved_shelf(self, store_id: Str, product_id: Str) -> Shelf? {
  shelf_in(try @shelves.row((store_id, product_id)))
}

pub spec fn State.last_confirmed(self, store_id: Str, product_id: Str) -> Pair? {
  @saved_shelf(store_id, product_id)?.pair
}

// Whether no product has gone since `before`, and the announcements are those that there were then,
// along with any new ones in that name.
pub spec fn State.only_adds_announcements(self, before: State, by: Str) -> Bool {
  (every id: Text {
    before.products.row(id) is none or @products.row(id) is not none
  })
    and every key: (Text, Int) {
      @announcements.row(key) == before.announcements.row(key)
        or (before.announcements.row(key) is none and @announcements.row(key)?.by == by)
    }
}

pub spec fn is_over(pair: Pair?) -> Bool { pair is some(found) and found.register > found.label }

pub spec fn State.has_overcharge(self, store_id: Str) -> Bool {
  any product_id: Text { is_over(@last_confirmed(store_id, product_id)) }
}

// Whether the store is open and the product hasn't been discontinued.
pub spec fn State.sells(self, store_id: Str, product_id: Str) -> Bool {
  @stores.row(store_id) is some(store)
    and not store.is_closed
    and @products.row(product_id) is some(product)
    and not product.details.is_discontinued
}

// Whether the lists of prices have that product in that store.
pub spec fn State.is_shown(self, store_id: Str, product_id: Str) -> Bool {
  @sells(store_id, product_id) or is_over(@last_confirmed(store_id, product_id))
}

// Whether the store hasn't marked the product "Not stocked here".
pub spec fn State.stocks(self, store_id: Str, product_id: Str) -> Bool {
  @marks.row((store_id, product_id)) is none
}

// Whether a store is asked to change something. `leads_to_latest` says what the target is.
pub spec fn State.has_step_left(self, store_id: Str, product_id: Str) -> Bool {
  shelf = @saved_shelf(store_id, product_id) else return false
  is_over(shelf.pair)
    or (@sells(store_id, product_id)
      and @stocks(store_id, product_id)
      and (shelf.pair.label != shelf.target or shelf.pair.register != shelf.target))
}

pub proof fn a_step_is_left_until_the_latest_price(db: State, store_id: Str, product_id: Str) {
  require db.leads_to_latest()
    and db.sells(store_id, product_id)
    and db.stocks(store_id, product_id)

  claim db.announced_price(product_id) is some(price)
    and db.last_confirmed(store_id, product_id) is some(pair)
    and db.has_step_left(store_id, product_id) == (pair.label != price or pair.register != price)
}

pub spec fn status_for(pair: Pair, target: Price, due: Moment, now: Moment) -> Status {
  if pair.register > pair.label { return :overcharging }
  if pair.label == target and pair.register == target { return :done }
  if now > due { :late } else { :under_way }
}

// The status that the screens give a product in a store.
pub spec fn State.status_in(
  self,
  store_id: Str,
  product_id: Str,
  shelf: Shelf,
  now: Moment,
) -> Status {
  if not @stocks(store_id, product_id) and not is_over(shelf.pair) { return :not_stocked }
  status_for(shelf.pair, shelf.target, shelf.due, now)
}

// Whether some product has a step left in the store, and that status.
pub spec fn State.has_any(self, store_id: Str, status: Status, now: Moment) -> Bool {
  any product_id: Text {
    @has_step_left(store_id, product_id)
      and @saved_shelf(store_id, product_id) is some(shelf)
      and status_for(shelf.pair, shelf.target, shelf.due, now) == status
  }
}

pub spec fn State.store_status(self, store_id: Str, now: Moment) -> Status {
  if @has_overcharge(store_id) { return :overcharging }
  if @has_any(store_id, :late, now) { return :late }
  if @has_any(store_id, :under_way, now) { :under_way } else { :done }
}

pub proof fn a_closed_store_is_never_late(db: State, store_id: Str, now: Moment) {
  require db.stores.row(store_id)?.is_closed == true

  claim db.store_status(store_id, now) is :overcharging | :done
}

// ## Rounds

pub spec fn State.saved_round(self, store_id: Str, number: Int) -> Round? {
  inside(store_id, @rounds.row((store_id, number)))
}

pub spec fn State.saved_row(self, store_id: Str, number: Int, product_id: Str) -> RoundRow? {
  inside(store_id, @round_rows.row((store_id, number, product_id)))
}

// The price that a round's sheet says to put up.
pub spec fn State.sheet_price(self, store_id: Str, number: Int, product_id: Str) -> Price? {
  row = try @saved_row(store_id, number, product_id)
  @announcements.row((product_id, row.announcement))?.price
}

// Whether each row that a round has gained since `before` asks for its product's next step, at the
// latest price.
pub spec fn State.adds_only_next_steps(
  self,
  before: State,
  store_id: Str,
  number: Int,
  place: Place,
) -> Bool {
  every id: Text {
    @round_rows.row((store_id, number, id)) == before.round_rows.row((store_id, number, id))
      or (@saved_row(store_id, number, id) is some(row)
        and before.products.row(id)?.latest == row.announcement
        and before.announced_price(id) is some(price)
        and before.last_confirmed(store_id, id) is some(pair)
        and pair.next_step(price) == place
        and row.was == pair.at(place))
  }
}

pub spec fn State.is_unrecorded(self, store_id: Str, number: Int, product_id: Str) -> Bool {
  @saved_row(store_id, number, product_id) is some(row) and row.confirmation is none
}

// The store's prices as they'd be with that row's put up.
pub spec fn State.pair_with_row(self, store_id: Str, number: Int, product_id: Str) -> Pair? {
  pair = try @last_confirmed(store_id, product_id)
  price = try @sheet_price(store_id, number, product_id)
  if (try @saved_round(store_id, number)).kind is :change_labels {
    Pair { label: price, register: pair.register }
  } else {
    Pair { label: pair.label, register: price }
  }
}

// Whether a row has been recorded since `before`, by one confirmation of the price on its sheet.
pub spec fn State.has_recorded(
  self,
  before: State,
  store_id: Str,
  number: Int,
  product_id: Str,
) -> Bool {
  before.saved_shelf(store_id, product_id) is some(was)
    and @saved_shelf(store_id, product_id) is some(shelf)
    and shelf.confirmations == was.confirmations + 1
    and before.pair_with_row(store_id, number, product_id) == shelf.pair
    and @saved_row(store_id, number, product_id)?.confirmation == shelf.confirmations
}

// Whether every ticked row has been, unless it was already, and no other shelf has been touched.
pub spec fn State.has_recorded_just(
  self,
  before: State,
  store_id: Str,
  number: Int,
  ticked: Set<Text>,
) -> Bool {
  every key: (Text, Text) {
    if key.0 == store_id and ticked.has(key.1) and before.is_unrecorded(store_id, number, key.1) {
      @has_recorded(before, store_id, number, key.1)
    } else {
      @shelves.row(key) == before.shelves.row(key)
    }
  }
}

pub spec fn cents_over(pair: Pair?) -> Int {
  if pair is some(it) and it.register > it.label { it.register.units - it.label.units } else { 0 }
}

// Whether recording a row now would start an overcharge or make one bigger.
pub spec fn State.would_harm(self, store_id: Str, number: Int, product_id: Str) -> Bool {
  @is_unrecorded(store_id, number, product_id)
    and cents_over(@pair_with_row(store_id, number, product_id))
      > cents_over(@last_confirmed(store_id, product_id))
}

// ## Marks

pub spec fn State.saved_mark(self, store_id: Str, product_id: Str) -> Stamp? {
  inside(store_id, @marks.row((store_id, product_id)))
}

// Whether all else is as it was `before`: every price, deadline, confirmation and other mark.
pub spec fn State.changes_only_the_mark(
  self,
  before: State,
  store_id: Text,
  product_id: Text,
) -> Bool {
  identical(self, State { ..before, marks: @marks })
    and @marks.differs_only_at(before.marks, (store_id, product_id))
}

// The harm: a store marks what it's overcharging for, and the team is no longer told.
pub proof fn no_mark_hides_an_overcharge(db: State, marked: State, store_id: Str, now: Moment) {
  require identical(marked, State { ..db, marks: marked.marks })

  claim (marked.store_status(store_id, now) is :overcharging) == db.has_overcharge(store_id)
}

// Nor does one store's mark change how another stands.
pub proof fn a_mark_affects_no_other_store(
  db: State,
  marked: State,
  store_id: Text,
  product_id: Text,
  other_id: Str,
  now: Moment,
) {
  require marked.changes_only_the_mark(db, store_id, product_id) and other_id != store_id

  claim marked.store_status(other_id, now) == db.store_status(other_id, now)
  claim every id: Text {
    marked.has_step_left(other_id, id) == db.has_step_left(other_id, id)
  }
}
