// Tells what a worker's own presses have done to their checklist from what anyone else has.
import ../../share/prices { Place, Price }
import ../../src/lines { Line }

// To dismiss a product is to mark it, or to go on from the question that was keeping it listed.
pub type Press = confirm(Place, Price) | dismiss

// Each with its product's id. They stay for a moment after their answers, since a product that
// leaves the list is looked up afterward.
var recent: List<(Text, Press)> = []

pub unique type Expected { product_id: Text, press: Press } cleanup forget_soon(product_id, press)

// Expects a press's effect for as long as the caller holds the result.
pub fn begin(product_id: Text, press: Press) -> Expected {
  @recent.push((product_id, press))
  Expected { product_id, press }
}

action forget_soon(product_id: Text, press: Press) {
  overlap if running

  await sleep(1s)
  if @recent.find((product_id, press)) is some(at) { _ = @recent.remove(at) }
}

// Whether the worker's recent presses are all that's needed to turn one set of lines into the
// other.
pub fn account_for(before: [Line], after: [Line]) -> Bool {
  var unmatched = Map<Text, Int>()
  for at, line in after { unmatched[line.product_id] = at }
  for was in before {
    at = unmatched.swap_remove(was.product_id)
    if at is some(it) and after[it] == was { continue }
    presses = @recent.filter(it => it.0 == was.product_id).map(it => it.1)
    if not could_leave(presses, was, at.map(it => copy after[it])) { return false }
  }

  unmatched.is_empty()
}

// `now` is none if the line has gone. A colleague may have been at the same product, so it isn't
// enough that the worker pressed one of its buttons.
fn could_leave(presses: [Press], was: Line, now: Line?) -> Bool {
  if presses.is_empty() { return false }
  if now is some(line) {
    return line.latest == was.latest and Place.all.all(place => {
      price = line.pair.at(place)
      price == was.pair.at(place) or presses.has(:confirm(place, price))
    })
  }

  var pair = was.pair
  for press in presses {
    if press is :confirm(place, price) { pair = pair.changed(place, price) }
  }

  not pair.is_overcharging()
    and (pair.label == pair.register or was.pair.is_overcharging() or presses.has(:dismiss))
}
