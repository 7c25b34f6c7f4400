// Many prices at once, pasted from a spreadsheet. The team reviews what each row would do, and then
// all of it is saved or none.
import calls { Seen }
import csv
import fields
import server/backend { Staff, Tx, User }
import ../share/prices { Price, has_letter, read_price }
import ./announcing
import ./lines { Announced }
import ./products
import ./state { Aisle, Announcement, Code, Details, Name, Note, Product, State }

pub type Effect =
  | problem(why: Text)
  | change(product_id: Text, was: Announced, price: Price)
  | new_product(details: Details, price: Price)
  | unchanged

pub data KnownProduct { id: Text, latest: Announced }

// `product` is none if no product has the code.
pub data PlannedRow {
  key number: Int,
  code: Text,
  name: Text,
  product: KnownProduct?,
  effect: Effect,
}

pub PlannedRow is fields.Fields

// A list is one change to every store's shelves, and other people's saves wait for it.
const most_rows = 1_000

export query review(_: Staff, db: State, text: Text) -> List<PlannedRow> { plan(db, text) }

// The number of each product's latest announcement, by its id. A review starts from these, since an
// edit may bring in any product. Times wouldn't do, since they can tie and a clock can go back.
export query latest_numbers(_: Staff, db: State) -> Map<Text, Int> {
  Map.of(db.products.all().to_list(), ((id, product)) => (id, product.latest))
}

export mutation announce(
  staff: Staff,
  edit db: State,
  edit tx: Tx,
  text: Text,
  seen: Seen<List<PlannedRow>>,
  due: Moment,
  note: Note,
) {
  announcing.check_deadline(due, tx.now)
  rows = plan(db, text)
  seen.check_unchanged(
    rows,
    message: "Some of these products have just changed. Check, and try again.",
  )
  for row in rows {
    if row.effect is :problem(why) { fail calls.invalid("Row {row.number}: {why}") }
  }

  spec at_first = db.shelves
  for row in rows {
    invariant state.keeps_pairs(at_first, db.shelves)
    invariant if (old db).leads_to_latest() { db.leads_to_latest() }

    :change(id, _, price) = row.effect else continue
    announcement = Announcement { price, due, note, by: tx.user_id, at: tx.now }
    announcing.save(edit db, User.of_staff(staff), id, announcement)
  }

  spec after_changes = db.shelves
  for row in rows {
    invariant state.only_adds_finished(after_changes, db.shelves)
    invariant if (old db).leads_to_latest() { db.leads_to_latest() }

    :new_product(details, price) = row.effect else continue
    _ = products.save_new(edit db, edit tx, details, price)
  }
}

fn plan(db: State, text: Str) -> List<PlannedRow> {
  // A spreadsheet puts tabs between cells, and someone who is typing uses commas.
  separator: csv.Separator = if text.has('\t') { '\t' } else { ',' }
  var planned = List<PlannedRow>(), codes = Set<Text>(), code_by_stem = Map<Text, Text>()
  for index, cells in read_rows(text, separator) {
    code = cell(cells, 0)
    has_digit_in_price = cell(cells, 1).bytes.any(c => c.is_digit())
    is_heading = index == 0 and code.equals_no_case_ascii("code") and not has_digit_in_price
    if is_heading or cells.all(it => it.is_blank()) { continue }

    known = db.products.find(it => it.code, state.name_key(code))
    var row = plan_row(db, index + 1, cells, known)
    if doubt_about_price(cells, separator, known?.1.details.name) is some(why) {
      row.effect = :problem(why)
    }

    // A spreadsheet turns 041303 into 41303, which mustn't be taken for a new product.
    if known is none and not code.is_empty() {
      stem = state.code_stem(code)
      if (saved_code(db, stem) else code_by_stem.get(stem)) is some(other) {
        row.effect = :problem("This code differs from {other} only in leading zeros.")
      } else {
        code_by_stem[stem] = code
      }
    }

    if not codes.add(state.name_key(code)) {
      row.effect = :problem("This code is in the list twice.")
    }

    planned.push(row)
  }

  if planned.is_empty() { fail calls.invalid("Paste at least one row.", field: "text") }
  if planned.size > most_rows {
    fail calls.invalid("Paste up to {most_rows.with_commas()} rows at a time.", field: "text")
  }

  planned
}

fn saved_code(db: State, stem: Text) -> Text? {
  db.products.all_with_key(it => it.code_stem, stem).limit(1).values().first()?.details.code
}

fn read_rows(text: Str, separator: csv.Separator) -> List<List<Text>> {
  as_people_write = csv.Leniency { quotes: :allow_stray, trim_around_quotes: separator == ',' }
  var reader = csv.reader_with_blank_lines(csv.repair(text, separator, as_people_write), separator)
  rows = reader.read_all() catch e {
    fail calls.invalid("Line {e.line} can't be read. Check its quotes.", field: "text")
  }

  // CSV lets a quoted cell run over several lines, but here that would swallow their prices.
  if rows.find_where(cells => cells.any(it => it.has('\n') or it.has('\r'))) is some(index) {
    fail calls.invalid("Line {index + 1} runs on into the next. Check its quotes.", field: "text")
  }

  rows
}

fn cell(cells: [Text], column: Int) -> Str { (cells.get(column) else "").trim() }

fn price_in(typed: Str) -> Price? { read_price(typed.strip_prefix("$") else typed) }

// Why the second cell may not be the price that's meant. A row such as "101, 3,50" has both
// reasons.
fn doubt_about_price(cells: [Text], separator: csv.Separator, known_name: Text?) -> Text? {
  (price, next) = (cell(cells, 1), cell(cells, 2))
  two = "This row has two prices, “{price}” and “{next}”. Keep one."
  split = "“{price},{next}” may be one price. Write the price with a point, as in 4.00."
  match (
    has_two_prices(cells, known_name),
    may_have_split_price(cells, separator, known_name else next),
  ) {
    (true, true) => "{two} Or {split}"
    (true, false) => two
    (false, true) => split
    (false, false) => none
  }
}

// A sheet with cost and retail mustn't be announced at cost. But a beer can be called 1664.
fn has_two_prices(cells: [Text], known_name: Text?) -> Bool {
  next = cell(cells, 2)
  is_name = match known_name {
    some(name) => state.name_key(next) == state.name_key(name)
    none => next.bytes.all(c => c.is_digit())
  }

  // "1,299.00" and "3,50" would be refused as the first price, but still count as a second.
  is_price =
    price_in(next.replace(",", "")) is not none or price_in(next.replace(",", ".")) is not none
  price_in(cell(cells, 1)) is not none and is_price and not is_name
}

// A comma in a price splits it, as in "101, 3,50 each". That mustn't be announced as $3.00. A price
// that has its cents is whole, and so is the one in "101, 4, 2% milk".
fn may_have_split_price(cells: [Text], separator: csv.Separator, name: Str) -> Bool {
  [_, price, next, ..] = cells else return false
  if price.has('.') or next.is_blank() { return false }
  is_number = next.trim().bytes.all(c => c is '0'..='9' | '.' | '$')

  // A spreadsheet may have split it earlier. The review would hide a number that isn't the name.
  if separator == '\t' { return is_number and next.trim() != name }
  is_number or next[0].is_digit()
}

fn plan_row(db: State, number: Int, cells: [Text], known: (Text, Product)?) -> PlannedRow {
  (code, typed_price) = (cell(cells, 0), cell(cells, 1))
  name = known?.1.details.name else cell(cells, 2)
  product = known.map(((id, saved)) => KnownProduct { id, latest: Announced(db, id, saved) })
  if has_letter(typed_price) {
    why = "“{typed_price}” has a letter in it. Write the price in digits, as in 4.00."
    return PlannedRow { number, code, name, product, effect: :problem(why) }
  }

  price = price_in(typed_price) else {
    why = "“{typed_price}” isn't a price from $0.01 to $9,999.99."
    return PlannedRow { number, code, name, product, effect: :problem(why) }
  }

  effect = match known {
    some((id, saved)) => change_to(Announced(db, id, saved), id, saved.details, price)
    none => addition(cells, price)
  }

  PlannedRow { number, code, name, product, effect }
}

fn change_to(was: Announced, id: Str, details: Details, price: Price) -> Effect {
  if details.is_discontinued { return :problem("This product has been discontinued.") }
  if price == was.price { :unchanged } else { :change(id, was, price) }
}

fn addition(cells: [Text], price: Price) -> Effect {
  code = Code.of(cell(cells, 0)) else return :problem("A code has 1 to 30 characters.")

  // A spreadsheet turns 412345678905 into 4.12346E+11, which mustn't be taken for a new product.
  if stray_character(code) is some(stray) {
    return :problem(
      "No product has this code, and a new one can have only unaccented letters, digits and hyphens. This has {stray}."
    )
  }

  if cell(cells, 2).is_empty() {
    return :problem("No product has this code. To add one, give its name too.")
  }

  name = Name.of(cell(cells, 2)) else return :problem("A name has up to 100 characters.")
  aisle = Aisle.of(cell(cells, 3)) else return :problem("An aisle has up to 40 characters.")

  // A comma in a name moves the rest of it into the aisle's cell, and the aisle into the next.
  for column in 4..cells.size {
    extra = cell(cells, column)
    if extra.is_empty() { continue }
    return :problem(
      "This new product has “{extra}” after its aisle, “{aisle}”. Remove it, or if a name has a comma, put the name in quotes."
    )
  }

  :new_product(Details { name, code, aisle }, price)
}

// Names the first character that a new code can't have. One that isn't ASCII may be invisible.
fn stray_character(code: Str) -> Text? {
  for c in code.chars {
    if c is 'a'..='z' | 'A'..='Z' | '0'..='9' | '-' { continue }
    if c == ' ' { return "a space" }
    return if c is '!'..='~' { "“{c}”" } else { "the character U+{Int(c).hex(4).upper_ascii()}" }
  }

  none
}
