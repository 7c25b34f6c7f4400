// The questions that an open checklist has about earlier prices, and what they hold back.
import ../../src/lines { Announced, Line }
import ./shown_prices { ShownPrices, replaced_price }

pub type Questions {
  pub readonly earlier: Map<Text, Announced> = Map(),  // The price that's asked about, by product.
  pub readonly unlisted: List<Line> = [],  // The products among those that have left the list.

  // A product has left the list, and the server has yet to say whether it has a newer price.
  pub readonly may_be_more: Bool,
  is_any_stocked: Bool = false,
}

// `gone_lines` is the server's answer about `gone_ids`, once it has come.
pub fn Questions.new(shown: ShownPrices, gone_ids: [Text], gone_lines: List<Line>?) -> Questions {
  var found = Questions { may_be_more: gone_lines is none and not gone_ids.is_empty() }
  for id, it in shown {
    found.earlier[id] = replaced_price(shown, it.line) else continue
    if it.line.is_stocked { found.is_any_stocked = true }
  }

  found.unlisted = gone_ids.filter(id => found.earlier.has(id)).map(id => copy shown[id].line)
  found
}

pub fn Questions.is_empty(self) -> Bool { @earlier.is_empty() }

// Going to a round's sheet would lose them.
pub fn Questions.hold_back_rounds(self) -> Bool { @may_be_more or not @is_empty() }

// A product that isn't stocked keeps its question, but the store has nothing to do for it.
pub fn Questions.hold_back_all_clear(self) -> Bool { @may_be_more or @is_any_stocked }
