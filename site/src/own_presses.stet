// Tells what a worker's own presses have done to their checklist from what anyone else has.
import ../../share/prices { Place, Price }
import ../../src/lines { Line }

// To dismiss a product is to mark it, or to go on from the question that was keeping it listed.
pub type Press = confirm(Place, Price) | dismiss

// Each with its product's id. They stay for a moment after their answers, since a product that
// leaves the list is looked up afterward.
var recent: List<(Text, Press)> = []

pub unique type Expected { product_id: Text, press: Press } cleanup forget_soon(product_id, press)

// Expects a press's effect for as long as the caller holds the result.
pub fn begin(product_id: Text, press: Press) -> Expected {
  @recent.push((product_id, press))
  Expected { product_id, press }
}

action forget_soon(product_id: Text, press: Press) {
  overlap if running

  await sleep(1s)
  if @recent.find((product_id, press)) is some(at) { _ = @recent.remove(at) }
}

// Whether the worker's recent presses are all that's needed to turn one set of lines into the
// other.
pub fn account_for(before: [Line], after: [Line]) -> Bool {
  var unmatched = Map<Text, Int>()
  for at, line in after { unmatched[line.product_id] = at }
  for was in before {
    at = unmatched.swap_remove(was.product_id)
    if at is some(it) and after[it] == was { continue }
    presses = @recent.filter(it => it.0 == was.product_id).map(it => it.1)
    if presses.is_empty() { return false }

    // A colleague may have been at the same product, so it isn't enough that the worker pressed one
    // of its buttons.
    is_explained = match at {
      some(it) => could_change(presses, was, after[it])
      none => could_remove(presses, was)
    }

    if not is_explained { return false }
  }

  unmatched.is_empty()
}

fn could_change(presses: [Press], was: Line, now: Line) -> Bool {
  now.latest == was.latest and Place.all.all(place => {
    price = now.pair.at(place)
    price == was.pair.at(place) or presses.has(:confirm(place, price))
  })
}

// The line has gone, so this works out the prices that the presses alone would have left it with.
fn could_remove(presses: [Press], was: Line) -> Bool {
  var pair = was.pair
  for press in presses {
    if press is :confirm(place, price) { pair = pair.changed(place, price) }
  }

  // An overcharge is always listed, so someone else must have ended it.
  if pair.is_overcharging() { return false }

  // The two may agree at the latest price, which ends the steps, or at an earlier one, which ends a
  // question.
  is_finished = pair.label == pair.register

  // That may be all that it was listed for, if it's marked or discontinued, or its store is closed.
  has_ended_overcharge = was.pair.is_overcharging()

  is_finished or has_ended_overcharge or presses.has(:dismiss)
}
