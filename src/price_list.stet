// Many prices at once, pasted from a spreadsheet. The team reviews what each row would do, and then
// all of it is saved or none.
import calls { Seen }
import fields
import server/backend { Staff, Tx, User }
import ../share/prices { Price }
import ./announcing
import ./lines { Announced }
import ./pasted_rows { PastedRow, Problem }
import ./products
import ./state { Aisle, Announcement, Code, Details, Name, Note, State }

pub type Effect =
  | problem(why: Text)
  | change(product_id: Text, was: Announced, price: Price)
  | new_product(details: Details, price: Price)
  | unchanged

pub data KnownProduct { id: Text, latest: Announced }

// `product` is none if no product has the code.
pub data PlannedRow {
  key number: Int,
  code: Text,
  name: Text,
  product: KnownProduct?,
  effect: Effect,
}

pub PlannedRow is fields.Fields

// A list is one change to every store's shelves, and other people's saves wait for it.
const most_rows = 1_000

export query review(_: Staff, db: State, text: Text) -> List<PlannedRow> { plan(db, text) }

// The number of each product's latest announcement, by its id. A review starts from these, since an
// edit may bring in any product. Times wouldn't do, since they can tie and a clock can go back.
export query latest_numbers(_: Staff, db: State) -> Map<Text, Int> {
  Map.of(db.products.all().to_list(), ((id, product)) => (id, product.latest))
}

export mutation announce(
  staff: Staff,
  edit db: State,
  edit tx: Tx,
  text: Text,
  seen: Seen<List<PlannedRow>>,
  due: Moment,
  note: Note,
) {
  announcing.check_deadline(due, tx.now)
  rows = plan(db, text)
  seen.check_unchanged(
    rows,
    message: "Some of these products have just changed. Check, and try again.",
  )
  for row in rows {
    if row.effect is :problem(why) { fail calls.invalid("Row {row.number}: {why}") }
  }

  spec at_first = db.shelves
  for row in rows {
    invariant state.keeps_pairs(at_first, db.shelves)
    invariant if (old db).leads_to_latest() { db.leads_to_latest() }

    :change(id, _, price) = row.effect else continue
    announcement = Announcement { price, due, note, by: tx.user_id, at: tx.now }
    announcing.save(edit db, User.of_staff(staff), id, announcement)
  }

  spec after_changes = db.shelves
  for row in rows {
    invariant state.only_adds_finished(after_changes, db.shelves)
    invariant if (old db).leads_to_latest() { db.leads_to_latest() }

    :new_product(details, price) = row.effect else continue
    _ = products.save_new(edit db, edit tx, details, price)
  }
}

// ## What each row would do

fn plan(db: State, text: Str) -> List<PlannedRow> {
  var planned = List<PlannedRow>(), earlier = EarlierCodes {}
  for row in pasted_rows.read(text) {
    product = find_product(db, row.code())
    effect = effect_of(db, earlier, row, product) catch problem { :problem(problem.why) }
    earlier.add(row.code())
    planned.push(PlannedRow {
      number: row.number,
      code: row.code(),
      name: product?.details.name else row.name(),
      product: product?.known,
      effect,
    })
  }

  if planned.is_empty() { fail calls.invalid("Paste at least one row.", field: "text") }
  if planned.size > most_rows {
    fail calls.invalid("Paste up to {most_rows.with_commas()} rows at a time.", field: "text")
  }

  planned
}

// The product that has a row's code. The page is sent just the part that's `known`.
data Found { known: KnownProduct, details: Details }

fn find_product(db: State, code: Str) -> Found? {
  (id, product) = try db.products.find(it => it.code, state.name_key(code))
  Found { known: KnownProduct { id, latest: Announced(db, id, product) }, details: product.details }
}

// A row shows only the first problem that's found: a code that's taken for another, then its price,
// and then whatever keeps its product from being changed or added.
fn effect_of(db: State, earlier: EarlierCodes, row: PastedRow, product: Found?) -> Effect {
  check_code_is_distinct(db, earlier, row.code(), product is not none)
  price = row.price(product?.details.name)
  match product {
    some(found) => change_to(found, price)
    none => :new_product(new_details(row), price)
  }
}

// The codes of the rows so far, and the first that had each stem.
data EarlierCodes { keys: Set<Text> = Set(), by_stem: Map<Text, Text> = Map() }

fn EarlierCodes.add(edit self, code: Str) {
  _ = @keys.add(state.name_key(code))
  if not code.is_empty() { _ = @by_stem.get_or_insert(state.code_stem(code), code) }
}

fn check_code_is_distinct(db: State, earlier: EarlierCodes, code: Str, is_known: Bool) {
  if earlier.keys.has(state.name_key(code)) { fail Problem("This code is in the list twice.") }
  if is_known or code.is_empty() { return }

  // A spreadsheet turns 041303 into 41303, which mustn't be taken for a new product.
  stem = state.code_stem(code)
  if (saved_code(db, stem) else earlier.by_stem.get(stem)) is some(other) {
    fail Problem("This code differs from {other} only in leading zeros.")
  }
}

fn saved_code(db: State, stem: Text) -> Text? {
  db.products.all_with_key(it => it.code_stem, stem).limit(1).values().first()?.details.code
}

fn change_to(product: Found, price: Price) -> Effect {
  if product.details.is_discontinued { fail Problem("This product has been discontinued.") }
  KnownProduct { id, latest } = product.known
  if price == latest.price { :unchanged } else { :change(id, latest, price) }
}

fn new_details(row: PastedRow) -> Details {
  code = new_code(row.code())
  if row.name().is_empty() {
    fail Problem("No product has this code. To add one, give its name too.")
  }

  name = Name.of(row.name()) else fail Problem("A name has up to 100 characters.")
  aisle = Aisle.of(row.aisle()) else fail Problem("An aisle has up to 40 characters.")

  // A comma in a name moves the rest of it into the aisle's cell, and the aisle into the next.
  if row.after_aisle() is some(extra) {
    fail Problem(
      "This new product has “{extra}” after its aisle, “{aisle}”. Remove it, or if a name has a comma, put the name in quotes."
    )
  }

  Details { name, code, aisle }
}

fn new_code(typed: Str) -> Code {
  code = Code.of(typed) else fail Problem("A code has 1 to 30 characters.")

  // A spreadsheet turns 412345678905 into 4.12346E+11, which mustn't be taken for a new product.
  if stray_character(code) is some(stray) {
    fail Problem(
      "No product has this code, and a new one can have only unaccented letters, digits and hyphens. This has {stray}."
    )
  }

  code
}

// Names the first character that a new code can't have. One that isn't ASCII may be invisible.
fn stray_character(code: Str) -> Text? {
  for c in code.chars {
    if c is 'a'..='z' | 'A'..='Z' | '0'..='9' | '-' { continue }
    if c == ' ' { return "a space" }
    return if c is '!'..='~' { "“{c}”" } else { "the character U+{Int(c).hex(4).upper_ascii()}" }
  }

  none
}
