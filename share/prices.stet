// The safe order of a price change. The server and the page both go by this file.

pub type Dollars = Decimal(2)
pub type Price = Dollars where 0.01 <= it <= 9_999.99, "Enter a price from $0.01 to $9,999.99."

pub fn dollars(amount: Dollars) -> Text { "${amount}" }

pub fn read_price(typed: Str) -> Price? { Price.of(try Dollars.read(typed.trim())) }

// Both `read_price` and a form would take "1e2" for $100.00, so a typed price is tested by this.
pub fn has_letter(typed: Str) -> Bool { typed.bytes.any(c => c is 'a'..='z' | 'A'..='Z') }

// The two places where a store keeps a price.
pub type Place = label | register

// One product's prices in one store, as they were last confirmed.
pub data Pair { label: Price, register: Price }

pub fn Pair.both(price: Price) -> Pair { Pair { label: price, register: price } }

pub fn Pair.at(self, place: Place) -> Price {
  match place {
    :label => @label
    :register => @register
  }
}

pub fn Pair.changed(self, place: Place, price: Price) -> Pair {
  claim result.label == if place is :label { price } else { @label }
  claim result.register == if place is :register { price } else { @register }

  match place {
    :label => Pair { ..self, label: price }
    :register => Pair { ..self, register: price }
  }
}

// How much more than the label says a shopper would pay for one item.
pub fn Pair.overcharge(self) -> Dollars {
  claim result == if @register > @label { @register - @label } else { 0 }

  max(@register, @label) - @label
}

pub fn Pair.is_overcharging(self) -> Bool { @register > @label }

// The overcharge that changing one price would start or make bigger, if there is one.
pub fn Pair.overcharge_from(self, place: Place, price: Price) -> Dollars? {
  amount = @changed(place, price).overcharge()
  if amount > @overcharge() { amount } else { none }
}

// What to change next to reach `target`, or none if it's been reached.
//
// This goes by the store's own pair and not by the announcement before, since a store that skipped
// an increase may have to raise its prices to reach what the team thinks of as a cut.
pub fn Pair.next_step(self, target: Price) -> Place? {
  claim (result is none) == (@label == target and @register == target)
  claim if target > @label and target > @register { result == :label }
  claim if target < @label and target < @register { result == :register }

  if @register > target { return :register }
  if @label != target { return :label }
  if @register != target { :register } else { none }
}

// All that's left to change, in order.
pub fn Pair.steps(self, target: Price) -> List<Place> {
  claim result.first() == @next_step(target)
  claim result.has(:label) == (@label != target) and result.has(:register) == (@register != target)

  first = @next_step(target) else return []
  second = @changed(first, target).next_step(target) else return [first]
  [first, second]
}

// The harm that the order is there to prevent, whatever state a store has got itself into.
pub proof fn the_next_step_never_harms_shoppers(pair: Pair, target: Price, other: Place) {
  claim if pair.next_step(target) is some(step) {
    pair.changed(step, target).overcharge() <= pair.overcharge()
  }

  // If any one step could end an overcharge, the next step does.
  claim if pair.next_step(target) is some(step)
      and not pair.changed(other, target).is_overcharging() {
    not pair.changed(step, target).is_overcharging()
  }
}

pub proof fn two_steps_are_always_enough(pair: Pair, target: Price) {
  claim if pair.next_step(target) is some(first) {
    halfway = pair.changed(first, target)
    halfway.changed(halfway.next_step(target) else first, target) == Pair.both(target)
  }
}
