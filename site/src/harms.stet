// What the page's claims mean by harm. It never runs, and is kept apart from the code that it
// judges.
import ../../share/prices { Pair, Place, Price }

// Whether a step starts an overcharge or makes one bigger. This is worked out from the prices, so
// that a slip in `Pair.overcharge` can't excuse itself.
pub spec fn harms_shoppers(pair: Pair, place: Place, price: Price) -> Bool {
  match place {
    :label => price < pair.label and price < pair.register
    :register => price > pair.register and price > pair.label
  }
}
