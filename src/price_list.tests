import test_tabs { BrowserTab, css }
import server/scenarios
import ./account { joined }
import ./group { Group, announce_list, reviewed_list, small_group, worker_at }
import ./main { play }
import ./state { Product }

with scenarios, test_tabs

fn pasted(group: Group, text: Str) -> BrowserTab {
  tab = group.admin.open_tab("/products")
  tab.click("Paste a price list")
  tab.type("Rows from a spreadsheet", text)
  tab.click("Review")
  tab
}

fn table_rows(tab: BrowserTab) -> List<Text> {
  tab.texts(css("tbody td")).chunks(4).map(row => row.join(" | "))
}

test "a pasted list changes some prices, adds a product and leaves the rest" {
  play(() => {
    group = small_group()
    ann = worker_at(group.harbor, "ann")
    tab = pasted(group, "Code\tPrice\n202\t9\n\n303\t4.25\tPizza, 12\"\tFrozen\n101\t$3.50\n")
    expect tab.texts(css(".stats dd")) == ["1", "1", "1", "0"]
    expect table_rows(tab) == [
      "101 | Milk | $3.00 → $3.50 Up $0.50 (17%) | 5",
      "303 | Pizza, 12\" | New, at $4.25, in the aisle “Frozen” | 4",
      "202 | Coffee | Already at this price | 2",
    ]

    tab.click("Announce")
    expect tab.texts(css("tbody strong")) == ["$3.50", "$9.00", "$4.25"]
      and tab.is_visible("Frozen")
    expect ann.to_do() == ["Milk 3.00/3.00 to 3.50 under_way"]
  })
}

test "each mistake is pointed out, and a list that has one saves nothing" {
  play(() => {
    group = small_group()
    ann = worker_at(group.harbor, "ann")
    text = "101, 3.50\n202, 8.999\n999, 1.00\n101, 3.60\n, 2.00, Tea\n404"
    tab = pasted(group, text)
    expect tab.texts(css("tbody .danger")) == [
      "“8.999” isn't a price from $0.01 to $9,999.99.",
      "No product has this code. To add one, give its name too.",
      "This code is in the list twice.",
      "A code has 1 to 30 characters.",
      "“” isn't a price from $0.01 to $9,999.99.",
    ]
    expect tab.is_disabled("Announce")
    tab.click("Edit the list")
    expect tab.value("Rows from a spreadsheet") == text

    announcing_it = reviewed_list(group.admin, text, Clock.now() + 1h)
    expect group.admin.send(announcing_it) fails e and e.message.starts_with("Row 2:")
    expect joined("bo").send(announcing_it) fails e and e.kind is :forbidden
    expect ann.to_do() == []
  })
}

test "a decimal comma isn't read as a whole number of dollars" {
  play(() => {
    text = each("101, 3,50", "101\t3,50", "101,1,299.00", "101, 3,50$", "101, 1,299.999")
    expect pasted(small_group(), text).texts(css(".stats dd")) == ["0", "0", "0", "1"]
  })
}

test "a price that a comma has split is refused, whatever follows it" {
  play(() => {
    text =
      each("101, 4,50 each", "101, $1,299 USD", "101,4,50€", "303, 4,50 each, Tea", "101\t4\t50")
    expect pasted(small_group(), text).texts(css(".stats dd")) == ["0", "0", "0", "1"]
  })
}

test "a spreadsheet's whole dollars may come before a name that's a number" {
  play(() => {
    expect table_rows(pasted(small_group(), "303\t4\t1664"))
      == ["303 | 1664 | New, at $4.00, with no aisle | 1"]
  })
}

test "a name may be a number, or begin with one" {
  play(() => {
    text = "101, 3.50, 2% milk\n303, 2.50, 1664\n404, 4, 2% milk".replace(", ", each(", ", "\t"))
    expect table_rows(pasted(small_group(), text)) == [
      "101 | Milk | $3.00 → $3.50 Up $0.50 (17%) | 1",
      "303 | 1664 | New, at $2.50, with no aisle | 2",
      "404 | 2% milk | New, at $4.00, with no aisle | 3",
    ]
  })
}

// The group, with 041303 as milk's code.
fn group_with_long_code() -> Group {
  group = small_group()
  group.set_details(group.milk, Details { name: "Milk", code: "041303", aisle: "Dairy" })
  group
}

fn catalog(group: Group) -> List<Text> {
  group.admin.send(Server.products.list())
    .map(it => "{it.details.code} {it.details.name} {it.price}")
}

test "a row with two prices is a problem, and its list saves nothing" {
  play(() => {
    group = group_with_long_code()
    (code, first, second): (Str, Str, Str) = each(
      ("041303", "2.10", "3.50"),
      ("041303", "2.10", "$3.50"),
      ("041303", "3.00", "4"),
      ("555", "2.10", "3.50"),
    )
    text = "202, 8.00\n{code}, {first}, {second}".replace(", ", each(", ", "\t"))
    expect pasted(group, text).texts(css("tbody .danger"))
      == ["This row has two prices, “{first}” and “{second}”. Keep one."]
    expect announce_list(group.admin, text) fails e and e.message.starts_with("Row 2:")
    expect catalog(group) == ["202 Coffee 9.00", "041303 Milk 3.00"]
  })
}

test "whole dollars before another price may be either mistake, and the message gives both" {
  play(() => {
    expect pasted(small_group(), "101, 3,50").texts(css("tbody .danger")) == [
      "This row has two prices, “3” and “50”. Keep one. Or “3,50” may be one price. Write the price with a point, as in 4.00.",
    ]
  })
}

test "a product whose name is a number can be added, and then changed" {
  play(() => {
    (group, between): (Group, Str) = (small_group(), each(", ", "\t"))
    announce_list(group.admin, ["303", "2.50", "1664"].join(between))
    expect catalog(group)[0] == "303 1664 2.50"
    announce_list(group.admin, ["303", "2.75", "1664"].join(between))
    expect catalog(group) == ["303 1664 2.75", "202 Coffee 9.00", "101 Milk 3.00"]
  })
}

test "a code that has lost or gained a leading zero is a problem that gives the real one" {
  play(() => {
    group = group_with_long_code()
    group.set_discontinued(group.milk, each(false, true))
    text = each("41303, 3.50, Milk", "41303, 3.50", "0041303, 3.50, Whole milk")
    expect pasted(group, text).texts(css("tbody .danger"))
      == ["This code differs from 041303 only in leading zeros."]
    expect announce_list(group.admin, text) fails e and e.message.starts_with("Row 1:")
    expect catalog(group) == ["202 Coffee 9.00", "041303 Milk 3.00"]
  })
}

test "a code can't differ from an earlier row's only in leading zeros" {
  play(() => {
    expect table_rows(pasted(small_group(), "077, 2.00, Tea\n77, 2.00, Jam")) == [
      "77 | Jam | This code differs from 077 only in leading zeros. | 2",
      "077 | Tea | New, at $2.00, with no aisle | 1",
    ]
  })
}

test "other zeros count, and a code that the form has added works in a list" {
  play(() => {
    group = group_with_long_code()
    announce_list(group.admin, "413030, 3.50, Milk")
    _ = group.admin.send(Server.products.add(Details { name: "Cream", code: "41303" }, 2.00))
    announce_list(group.admin, "41303, 2.25\n041303, 3.50")
    expect catalog(group)
      == ["202 Coffee 9.00", "41303 Cream 2.25", "041303 Milk 3.50", "413030 Milk 3.50"]
  })
}

// The group, with rice at $2.00.
fn group_with_rice() -> Group {
  group = small_group()
  _ = group.admin.send(Server.products.add(Details { name: "Rice", code: "412345678905" }, 2.00))
  group
}

// The problems that the review shows for a row, once it has checked that the row saves nothing.
fn problems_with(row: Str) -> List<Text> {
  group = group_with_rice()
  tab = pasted(group, row)
  expect tab.is_disabled("Announce")
  expect announce_list(group.admin, row) fails e and e.message.starts_with("Row 1:")
  expect catalog(group) == ["202 Coffee 9.00", "101 Milk 3.00", "412345678905 Rice 2.00"]
  tab.texts(css("tbody .danger"))
}

test "a code that a spreadsheet has changed doesn't add a second product" {
  play(() => {
    (row, stray): (Str, Str) = each(
      ("4.12346E+11,2.50,Rice", "“.”"),
      ("'101,3.50,Milk", "“'”"),
      ("101.0,3.50,Milk", "“.”"),
      ("101\u{200E},3.50,Milk", "the character U+200E"),
    )
    expect problems_with(row.replace(",", each(",", "\t"))) == [
      "No product has this code, and a new one can have only unaccented letters, digits and hyphens. This has {stray}.",
    ]
  })
}

test "a price with a letter in it is a problem" {
  play(() => {
    price: Text = each("1e2", "35e-1")
    expect problems_with("101{each(",", "\t")}{price}")
      == ["“{price}” has a letter in it. Write the price in digits, as in 4.00."]
  })
}

test "a name that a comma has split doesn't add a product in the wrong aisle" {
  play(() => {
    expect problems_with("505,4.00,Pizza, pepperoni,Frozen") == [
      "This new product has “Frozen” after its aisle, “pepperoni”. Remove it, or if a name has a comma, put the name in quotes.",
    ]
  })
}

test "a row with several mistakes shows just one, and the same one each time" {
  play(() => {
    group = small_group()
    _ = group.admin.send(Server.products.add(Details { name: "Rice", code: "0404" }, 2.00))
    has_letter = "has a letter in it. Write the price in digits, as in 4.00."
    lists: List<(Text, List<Text>)> = [
      ("404,1e2,Oats", ["This code differs from 0404 only in leading zeros."]),
      ("404\t2.10\t3.50", ["This code differs from 0404 only in leading zeros."]),
      ("505,oops\n505,oops", ["“oops” {has_letter}", "This code is in the list twice."]),
      ("5_5\t2.10\t3.50", ["This row has two prices, “2.10” and “3.50”. Keep one."]),
      ("101\t3.50\t1e2", ["This row has two prices, “3.50” and “1e2”. Keep one."]),
      ("101\t3.5e1\t3.50", ["This row has two prices, “3.5e1” and “3.50”. Keep one."]),
      ("5_5,1e2,Oats", ["“1e2” {has_letter}"]),
      ("505,2.00,,Bakery,x", ["No product has this code. To add one, give its name too."]),
    ]

    for (text, problems) in lists {
      expect group.admin.send(Server.price_list.review(text)).map(row => copy row.effect)
        == problems.map(why => Effect.problem(why))
    }
  })
}

test "a heading has to start with Code" {
  play(() => {
    group = small_group()
    expect announce_list(group.admin, "UPC,Price\n101,3.50") fails e
      and e.message == "Row 1: “Price” has a letter in it. Write the price in digits, as in 4.00."
    announce_list(group.admin, "CODE,Price\n101,3.50")
    expect catalog(group) == ["202 Coffee 9.00", "101 Milk 3.50"]
  })
}

test "a price in the thousands is read only without its comma" {
  play(() => {
    group = small_group()
    expect announce_list(group.admin, "101\t$1,299.00") fails e
      and e.message == "Row 1: “$1,299.00” isn't a price from $0.01 to $9,999.99."
    announce_list(group.admin, "101\t$1299.00")
    expect catalog(group) == ["202 Coffee 9.00", "101 Milk 1299.00"]
  })
}

test "a quoted name, a plain new code, and any known code or cells after one still work" {
  play(() => {
    group = small_group()
    _ = group.admin.send(Server.products.add(Details { name: "Jam", code: "7.5/é" }, 2.00))
    tab = pasted(
      group,
      "505,4.00,\"Pizza, pepperoni\",Frozen,,\nAb-12,4.00,Tea\n101,3.50,Milk,Dairy,Acme\n7.5/é,2.25",
    )
    expect table_rows(tab).sorted() == [
      "101 | Milk | $3.00 → $3.50 Up $0.50 (17%) | 3",
      "505 | Pizza, pepperoni | New, at $4.00, in the aisle “Frozen” | 1",
      "7.5/é | Jam | $2.00 → $2.25 Up $0.25 (13%) | 4",
      "Ab-12 | Tea | New, at $4.00, with no aisle | 2",
    ]

    tab.click("Announce")
    expect catalog(group) == [
      "202 Coffee 9.00",
      "7.5/é Jam 2.25",
      "101 Milk 3.50",
      "505 Pizza, pepperoni 4.00",
      "Ab-12 Tea 4.00",
    ]
  })
}

test "quotes that would make one row swallow the next are refused" {
  play(() => {
    text = each(
      "101\t3.50\tMilk\t\"\n202\t8.00\tCoffee\t\"",  // Ditto marks, for the aisle.
      "101, 3.50, \"Milk\n202, 8.00, Coffee 12\"",
    )
    expect small_group().admin.send(Server.price_list.review(text)) fails e
      and e.message.starts_with("Line 1 ")
  })
}

test "a first row that has a price isn't taken for the heading" {
  play(() => {
    expect table_rows(pasted(small_group(), "CODE, 2.50, Code red soda\n101, 3.00")) == [
      "CODE | Code red soda | New, at $2.50, with no aisle | 1",
      "101 | Milk | Already at this price | 2",
    ]
  })
}

test "a list that's empty or too long is refused" {
  play(() => {
    admin = small_group().admin
    expect admin.send(Server.price_list.review("Code, Price\n")) fails e
      and e.message == "Paste at least one row."
    expect admin.send(Server.price_list.review("1, 2\n".repeat(1_001))) fails e
      and e.message == "Paste up to 1,000 rows at a time."
  })
}

test "a list's deadline is checked, and reaches the stores with its note" {
  play(() => {
    group = small_group()
    ann = worker_at(group.harbor, "ann")
    tab = pasted(group, "101, 3.50")
    tab.type("Note for the stores (optional)", "Spring offer")
    tab.type("Stores finish by", "2027-02-28T17:00")
    tab.click("Announce")
    expect tab.is_visible("That time has already passed.") and ann.to_do() == []

    tab.type("Stores finish by", "2027-03-05T12:00")
    tab.click("Announce")
    list = ann.client.open_tab("/")
    expect list.is_visible("Due Mar 5, 12:00 PM") and list.is_visible("Spring offer")
  })
}

test "a list's codes ignore case and extra spaces" {
  play(() => {
    group = small_group()
    _ = group.admin.send(Server.products.add(Details { name: "Tea", code: "t 1" }, 2.00))
    expect table_rows(pasted(group, "T  1, 2.50\nj1, 4.00, Jam\nJ1, 4.50, Jelly")) == [
      "J1 | Jelly | This code is in the list twice. | 3",
      "T 1 | Tea | $2.00 → $2.50 Up $0.50 (25%) | 1",
      "j1 | Jam | New, at $4.00, with no aisle | 2",
    ]
  })
}

test "a list can't give a discontinued product a price" {
  play(() => {
    group = small_group()
    group.set_discontinued(group.milk, true)
    tab = pasted(group, "101, 3.50")
    expect tab.texts(css("tbody .danger")) == ["This product has been discontinued."]
  })
}

test "if a price changes during the review, the review is shown again before anything is saved" {
  play(() => {
    group = small_group()
    tab = pasted(group, "101, 3.50")
    _ = group.announce(group.milk, 4.00)
    tab.click("Announce")
    expect tab.is_visible("Some of these products have just changed. Check, and try again.")
    expect table_rows(tab) == ["101 | Milk | $4.00 → $3.50 Down $0.50 (13%) | 1"]
    tab.click("Announce")
    expect tab.texts(css("tbody strong")) == ["$3.50", "$9.00"]
  })
}

// ## Generated lists

// What the review says of a list, where there are no products yet. This is none if it's refused.
fn accepted(text: Str) -> List<PlannedRow>? {
  rows = plan(State {}, text) catch _ { return none }
  if rows.any(row => row.effect is :problem(_)) { none } else { rows }
}

fn accepted_prices(text: Str) -> List<Price>? {
  (try accepted(text)).map(row => {
    :new_product(_, price) = row.effect else panic("no code is known")
    price
  })
}

test "however a price is written, it's read as that price or refused" (
  price: Price,
  has_cents: Bool,
  has_sign: Bool,
) {
  units = if has_cents { price.units } else { price.units.ceil_div(100) * 100 }
  whole = each("{units / 100}", (units / 100).with_commas())
  cents = if has_cents { each(".", ",") + (units % 100).zero_pad(2) } else { "" }
  written = (if has_sign { "$" } else { "" }) + whole + cents + each("", " each", "/lb", "€", "$")
  if accepted_prices(["303", written, "Tea"].join(each(",", ", ", "\t"))) is some(prices) {
    expect prices.map(it => it.units) == [units]
  }
}

test "a price that no comma can have split is read, whatever the name is" (price: Price) {
  name: Text = each("Tea", "1664", "2% milk", "50 each")
  expect accepted_prices(["303", "{price}", name].join(each(",", ", ", "\t"))) == [price]

  whole = max(1, price.units / 100)
  expect accepted_prices("303\t{whole}\t{name}")?.map(it => it.units) == [whole * 100]
}

// Saved products with these codes and names, each at $3.00.
fn selling(codes_and_names: [(Text, Text)]) -> State {
  var db = State {}
  for (code, name) in codes_and_names {
    db.products.insert(code, Product { details: Details { name, code }, latest: 0 })
    opening = Announcement {
      price: 3.00,
      due: Moment.epoch(),
      note: "",
      by: "",
      at: Moment.epoch(),
    }

    db.announcements.insert((code, 0), opening)
  }

  db
}

// The ways that people and spreadsheets write a price.
fn spellings(price: Price) -> List<Text> {
  (whole, cents) = (price.units / 100, (price.units % 100).zero_pad(2))
  ["{price}", "{max(1, whole)}", "{whole.with_commas()}.{cents}", "{whole},{cents}"].flat_map(
    it => [copy it, "${it}"]
  )
}

type Naming = unknown_code | called_milk | called_that

test "a row never has a second price but as a product's name" (first: Price, second: Price) {
  (naming, between, third): (Naming, Str, Text) = (
    each(:unknown_code, :called_milk, :called_that),
    each(",", ", ", "\t"),
    spellings(second)[each(0..8)],
  )
  db = match naming {
    :unknown_code => selling([])
    :called_milk => selling([("303", "Milk")])
    :called_that => selling([("303", copy third)])
  }

  effect = plan(db, ["303", "{first}", "\"{third}\"", "Dairy"].join(between))[0].effect
  is_name =
    naming is :called_that or (naming is :unknown_code and third.parse_digits(10) is not none)
  if is_name {
    expect effect is not :problem(_)
  } else {
    expect effect is :problem(why) and why.contains("“{first}” and “{third}”")
  }
}

// Two codes with the same stem differ only in leading zeros, or in case.
table Stem    | text: Str {
  seven       | "7"
  seventy     | "70"
  zero_inside | "707"
  lettered    | "a7"
  only_zeros  | "0"
}

type Zeros = Int where 0 <= it <= 2

data DrawnCode { zeros: Zeros, stem: Stem }

fn DrawnCode.text(self) -> Text { "0".repeat(@zeros) + @stem.text }

test "a list adds a product just when no other code has the same stem" (
  drawn: [DrawnCode; 2],
  listed: [DrawnCode; 4],
) {
  saved = Set.of(drawn).into_list()
  db = selling(saved.map(it => (it.text().upper_ascii(), "Milk")))
  rows = plan(db, listed.map(it => "{it.text()}, 2.50, Tea").join("\n"))
  for i, code in listed {
    alike = (saved + listed[..i]).filter(it => it.stem == code.stem)
    effect = rows[i].effect
    if listed[..i].has(code) {
      expect effect == :problem("This code is in the list twice.")
    } else if saved.has(code) {
      expect effect is :change(..)
    } else if alike.is_empty() {
      expect effect is :new_product(..)
    } else {
      expect effect is :problem(why)
        and alike.any(it => why.lower_ascii().contains(" {it.text()} "))
    }
  }
}

table Wording | text: Str {
  plain       | "Tea"
  ditto       | "\""
  inches      | "Pizza 12\""
  half_quoted | "\"Best tea"
  quoted      | "\"Tea, green\""
}

test "a list that's accepted has a row for each line that has a price" (
  lines: [(Wording, Wording); 3],
  has_heading: Bool,
) {
  (between, ending): (Str, Str) = (each(",", ", ", "\t"), each("\n", "\r\n", "\r"))
  codes: List<Text> = [each("1", "code"), "2", "3"]
  var pasted_lines: List<Text> = if has_heading { ["Code{between}Price"] } else { [] }
  for i, (name, aisle) in lines {
    pasted_lines.push([copy codes[i], "2.50", name.text, aisle.text].join(between))
  }

  rows = accepted(pasted_lines.join(ending))
  expect rows is none or rows?.map(row => copy row.code) == codes

  is_well_quoted = lines.all(it => it.0 is :plain | :inches | :quoted and it.1 is :plain | :quoted)
  expect rows is not none or not is_well_quoted
}

// What codes and prices are made of, and what a spreadsheet or a slip can put in them.
table Piece  | text: Str  | suits_a_code: Bool | is_letter: Bool {
  one        | "1"        | true               | false
  five       | "5"        | true               | false
  point      | "."        | false              | false
  hyphen     | "-"        | true               | false
  plus       | "+"        | false              | false
  small_e    | "e"        | true               | true
  capital_e  | "E"        | true               | true
  accented   | "é"        | false              | true
  apostrophe | "'"        | false              | false
  underscore | "_"        | false              | false
  wide_digit | "５"       | false              | false
  invisible  | "\u{200E}" | false              | false
}

fn every_three_pieces() -> List<[Piece; 3]> {
  Piece.all.flat_map(a => Piece.all.flat_map(b => Piece.all.map(c => [a, b, c])))
}

test "a list adds a code just when it's plain, and changes a known one whatever it is" {
  between: Str = each(",", "\t")
  for pieces in every_three_pieces() {
    code = pieces.map(it => it.text).join("")
    row = [code, "2.50", "Tea"].join(between)
    effect = plan(State {}, row)[0].effect
    if pieces.all(it => it.suits_a_code) {
      expect effect is :new_product(details, _) and details.code == code
    } else {
      expect effect is :problem(_)
    }

    expect plan(selling([(code, "Tea")]), row)[0].effect is :change(..)
  }
}

test "a price is never read from a cell that has a letter" {
  (between, start): (Str, Str) = (each(",", "\t"), each("", "$", "3", "3.5"))
  for db in [selling([]), selling([("303", "Tea")])] {
    for pieces in every_three_pieces().filter(all => all.any(it => it.is_letter)) {
      typed = start + pieces.map(it => it.text).join("")
      expect plan(db, ["303", typed, "Tea"].join(between))[0].effect is :problem(_)
    }
  }
}

table Filling | text: Str {
  empty       | ""
  spaces      | "  "
  word        | "Frozen"
}

test "a new product keeps all that its row says, or the row is a problem" (rest: [Filling; 4]) {
  cells = rest[..each(0..=4)].map(it => Text(it.text))
  row = (["303", "2.50", "Tea"].map(it => Text(it)) + cells).join(each(",", "\t"))
  match plan(State {}, row)[0].effect {
    :new_product(details, _) => {
      expect details.name == "Tea" and details.aisle == cells.join("").trim()
      expect details.aisle == (cells.first() else "").trim()
    }
    else => expect cells.find_last_where(it => not it.is_blank()) is some(at) and at > 0
  }

  expect plan(selling([("303", "Tea")]), row)[0].effect is :change(..)
}
