// Keeps an open checklist to the prices that its worker has read, when newer ones arrive.
import ../../share/prices { Pair, Price }
import ../../src/lines { Announced, Line }

// A price that a screen has shown as a step, and the last that it heard of that product.
pub data Shown { announced: Announced, line: Line }

// By product. One stays here after it has left the list, since its worker may be putting it up.
pub type ShownPrices = Map<Text, Shown>

// The price that was being shown, if a newer one has come and the worker may have acted on it.
pub fn replaced_price(shown: ShownPrices, line: Line) -> Announced? {
  claim result is none or result == shown.get(line.product_id)?.announced
  claim (result is not none)
    == (shown.get(line.product_id)?.announced is some(was)
      and was.price != line.latest.price
      and (line.pair.label != was.price or line.pair.register != was.price))

  earlier = try shown.get(line.product_id)?.announced
  if earlier.price == line.latest.price or line.pair == Pair.both(earlier.price) { return none }
  earlier
}

// What to remember once the list has `lines`. This leaves alone the products that aren't there.
pub fn after_list(shown: ShownPrices, lines: [Line]) -> ShownPrices {
  // However urgent a line is, what's remembered is the price that its buttons would record.
  claim if has_no_product_twice(lines) {
    every line in lines {
      if line.status is not :done or replaced_price(shown, line) is not none {
        result.get(line.product_id)?.announced == (replaced_price(shown, line) else line.latest)
      }
    }
  }

  claim every id: Text {
    result.get(id) == shown.get(id) or any line in lines { line.product_id == id }
  }

  var kept = copy shown
  for line in lines {
    if replaced_price(shown, line) is some(earlier) {
      kept[line.product_id] = Shown { announced: earlier, line }
    } else if line.status is not :done {
      kept[line.product_id] = Shown { announced: line.latest, line }
    } else {
      _ = kept.swap_remove(line.product_id)
    }
  }

  kept
}

// What to remember once the server has sent the `lines` of products that have left the list. They
// have no steps on the screen, so their latest prices don't count as shown.
pub fn after_lookup(shown: ShownPrices, lines: [Line]) -> ShownPrices {
  claim every id: Text {
    result.get(id)?.announced == shown.get(id)?.announced
      or (result.get(id) is none
        and shown.get(id) is some(was)
        and has_both_at(lines, id, was.announced.price))
  }

  var kept = copy shown
  for line in lines {
    announced = shown.get(line.product_id)?.announced else continue
    if line.pair == Pair.both(announced.price) {
      _ = kept.swap_remove(line.product_id)
    } else {
      kept[line.product_id] = Shown { announced, line }
    }
  }

  kept
}

// The products that have left the list, in an order that a refresh doesn't change.
pub fn unlisted_ids(shown: ShownPrices, lines: [Line]) -> List<Text> {
  listed = Set.of(lines.map(line => copy line.product_id))
  shown.keys().filter(id => not listed.has(id)).sorted()
}

spec fn has_no_product_twice(lines: [Line]) -> Bool {
  every later in 0..lines.size {
    every earlier in 0..later { lines[earlier].product_id != lines[later].product_id }
  }
}

spec fn has_both_at(lines: [Line], product_id: Str, price: Price) -> Bool {
  any line in lines {
    line.product_id == product_id and line.pair.label == price and line.pair.register == price
  }
}

// The harm: a worker reads `line`, walks off to put its price up, and comes back to `newer`, whose
// buttons would record a price that isn't there.
pub proof fn no_newer_price_slips_in(shown: ShownPrices, lines: [Line], line: Line, newer: Line) {
  require has_no_product_twice(lines) and lines.has(line) and line.status is not :done
  require newer.product_id == line.product_id

  claim {
    was_offered = replaced_price(shown, line) else line.latest
    is_offered = replaced_price(after_list(shown, lines), newer) else newer.latest
    is_offered.price == was_offered.price or newer.pair == Pair.both(was_offered.price)
  }
}

// The other harm: they come back, and the screen has forgotten the price. Whether or not its
// product is still listed, that takes the server's word that both label and register have it.
pub proof fn no_shown_price_is_forgotten(
  shown: ShownPrices,
  gone: [Line],
  lines: [Line],
  id: Text,
) {
  require has_no_product_twice(lines)
  require every line in lines {
    line.status is not :done or line.pair == Pair.both(line.latest.price)
  }

  claim if shown.get(id)?.announced.price is some(price) {
    after_list(after_lookup(shown, gone), lines).get(id)?.announced.price == price
      or has_both_at(gone, id, price)
      or has_both_at(lines, id, price)
  }
}
