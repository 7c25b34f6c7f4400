// Keeps an open checklist to the prices that its worker has read, when newer ones arrive.
import ../../share/prices { Pair }
import ../../src/lines { Announced, Line }

// The price that a screen has been showing for each product that has a step left.
pub type ShownPrices = Map<Text, Announced>

// The price that was being shown, if a newer one has come and the worker may have acted on it.
pub fn replaced_price(shown: ShownPrices, line: Line) -> Announced? {
  claim result is none or result == shown.get(line.product_id)
  claim (result is not none)
    == (shown.get(line.product_id) is some(was)
      and was.price != line.latest.price
      and (line.pair.label != was.price or line.pair.register != was.price))

  earlier = try shown.get(line.product_id)
  if earlier.price == line.latest.price or line.pair == Pair.both(earlier.price) { return none }
  earlier
}

pub fn prices_to_show(shown: ShownPrices, lines: [Line]) -> ShownPrices {
  // However urgent a line is, what's remembered is the price that its buttons would record.
  claim if has_no_product_twice(lines) {
    every line in lines {
      if line.status is not :done or replaced_price(shown, line) is not none {
        result.get(line.product_id) == (replaced_price(shown, line) else line.latest)
      }
    }
  }

  var kept = ShownPrices()
  for line in lines {
    if replaced_price(shown, line) is some(earlier) {
      kept[line.product_id] = earlier
    } else if line.status is not :done {
      kept[line.product_id] = line.latest
    }
  }

  kept
}

spec fn has_no_product_twice(lines: [Line]) -> Bool {
  every later in 0..lines.size {
    every earlier in 0..later { lines[earlier].product_id != lines[later].product_id }
  }
}

// The harm: a worker reads `line`, walks off to put its price up, and comes back to `newer`, whose
// buttons would record a price that isn't there.
pub proof fn no_newer_price_slips_in(shown: ShownPrices, lines: [Line], line: Line, newer: Line) {
  require has_no_product_twice(lines) and lines.has(line) and line.status is not :done
  require newer.product_id == line.product_id

  claim {
    was_offered = replaced_price(shown, line) else line.latest
    is_offered = replaced_price(prices_to_show(shown, lines), newer) else newer.latest
    is_offered.price == was_offered.price or newer.pair == Pair.both(was_offered.price)
  }
}
