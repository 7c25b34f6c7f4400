// Splits a pasted list into rows, and reads each row's price. price_list.stet says what they'd do.
import calls
import csv
import ../share/prices { Price, has_letter, read_price }
import ./state

// Why a row can't be used, in the words that the review shows.
pub data Problem { why: Text }

pub fn Problem.new(why: Str) -> Problem { Problem { why } }

// `number` is its line's. Its cells are a code and a price, and perhaps a name and an aisle.
pub type PastedRow { pub readonly number: Int, cells: List<Text>, separator: csv.Separator }

// This leaves out a heading and any blank lines.
pub fn read(text: Str) -> List<PastedRow> {
  // A spreadsheet puts tabs between cells, and someone who is typing uses commas.
  separator: csv.Separator = if text.has('\t') { '\t' } else { ',' }
  var rows = List<PastedRow>()
  for index, cells in take split_into_cells(text, separator) {
    if cells.all(it => it.is_blank()) { continue }
    row = PastedRow { number: index + 1, cells, separator }
    if not row.is_heading() { rows.push(row) }
  }

  rows
}

fn split_into_cells(text: Str, separator: csv.Separator) -> List<List<Text>> {
  as_people_write = csv.Leniency { quotes: :allow_stray, trim_around_quotes: separator == ',' }
  var reader = csv.reader_with_blank_lines(csv.repair(text, separator, as_people_write), separator)
  rows = reader.read_all() catch e {
    fail calls.invalid("Line {e.line} can't be read. Check its quotes.", field: "text")
  }

  // CSV lets a quoted cell run over several lines, but here that would swallow their prices.
  if rows.find_where(cells => cells.any(it => it.has('\n') or it.has('\r'))) is some(index) {
    fail calls.invalid("Line {index + 1} runs on into the next. Check its quotes.", field: "text")
  }

  rows
}

fn PastedRow.cell(self, column: Int) -> Str { (@cells.get(column) else "").trim() }

pub fn PastedRow.code(self) -> Str { @cell(0) }
fn PastedRow.typed_price(self) -> Str { @cell(1) }
pub fn PastedRow.name(self) -> Str { @cell(2) }
pub fn PastedRow.aisle(self) -> Str { @cell(3) }

// The first thing that's written after the aisle, if there's anything.
pub fn PastedRow.after_aisle(self) -> Str? {
  for column in 4..@cells.size {
    if not @cell(column).is_empty() { return @cell(column) }
  }

  none
}

fn PastedRow.is_heading(self) -> Bool {
  @number == 1
    and @code().equals_no_case_ascii("code")
    and not @typed_price().bytes.any(c => c.is_digit())
}

// ## The price

// Fails with the first problem that the price has. `known_name` is that of the product that has the
// row's code, if one does.
pub fn PastedRow.price(self, known_name: Text?) -> Price {
  if @doubt_about_price(known_name) is some(why) { fail Problem(why) }
  typed = @typed_price()

  // `read_price` would take a slip such as "1e2" for $100.00.
  if has_letter(typed) {
    fail Problem("“{typed}” has a letter in it. Write the price in digits, as in 4.00.")
  }

  read_price(without_sign(typed))
    else fail Problem("“{typed}” isn't a price from $0.01 to $9,999.99.")
}

fn without_sign(typed: Str) -> Str { typed.strip_prefix("$") else typed }

// Why the second cell may not be the price that's meant. A row such as "101, 3,50" has both
// reasons.
fn PastedRow.doubt_about_price(self, known_name: Text?) -> Text? {
  (price, next) = (@typed_price(), @name())
  two = "This row has two prices, “{price}” and “{next}”. Keep one."
  split = "“{price},{next}” may be one price. Write the price with a point, as in 4.00."
  match (@has_two_prices(known_name), @may_have_split_price(known_name else next)) {
    (true, true) => "{two} Or {split}"
    (true, false) => two
    (false, true) => split
    (false, false) => none
  }
}

// A sheet with cost and retail mustn't be announced at cost. But a beer can be called 1664.
fn PastedRow.has_two_prices(self, known_name: Text?) -> Bool {
  next = @name()
  is_name = match known_name {
    some(name) => state.name_key(next) == state.name_key(name)
    none => next.bytes.all(c => c.is_digit())
  }

  // "1,299.00" and "3,50" would be refused as the first price, but still count as a second.
  is_price = looks_like_price(next.replace(",", "")) or looks_like_price(next.replace(",", "."))
  looks_like_price(@typed_price()) and is_price and not is_name
}

// This is only ever a reason to refuse a row, so it's looser than `price`, and "1e2" counts.
fn looks_like_price(typed: Str) -> Bool { read_price(without_sign(typed)) is not none }

// A comma in a price splits it, as in "101, 3,50 each". That mustn't be announced as $3.00. A price
// that has its cents is whole, and so is the one in "101, 4, 2% milk".
fn PastedRow.may_have_split_price(self, name: Str) -> Bool {
  [_, price, next, ..] = @cells else return false
  if price.has('.') or next.is_blank() { return false }
  is_number = next.trim().bytes.all(c => c is '0'..='9' | '.' | '$')

  // A spreadsheet may have split it earlier. The review would hide a number that isn't the name.
  if @separator == '\t' { return is_number and next.trim() != name }
  is_number or next[0].is_digit()
}
