// Where one store stands with one product, and how announcements and confirmations move it on.
import ../share/prices { Pair, Place, Price }

pub data Shelf {
  pair: Pair,
  target: Price,  // The latest announced price.
  due: Moment,
  skipped: Int = 0,  // How many changes in a row were replaced before the store had finished them.
  // The latest announcement went back to the price that's already here.
  is_called_off: Bool = false,
  confirmations: Int = 0,
  overcharging_since: Moment? = none,
}

// These go from most to least urgent. A shelf doesn't know of its store's mark, so only
// `shown_status` gives the last.
pub type Status = overcharging | late | under_way | done | not_stocked

pub fn Shelf.starting_at(price: Price, due: Moment) -> Shelf {
  Shelf { pair: Pair.both(price), target: price, due }
}

pub fn Shelf.is_done(self) -> Bool { @pair == Pair.both(@target) }

pub fn Shelf.is_late(self, now: Moment) -> Bool { not @is_done() and now > @due }

pub fn Shelf.status(self, now: Moment) -> Status {
  claim (result is :overcharging) == (@pair.register > @pair.label)
  claim (result is :done) == (@pair.label == @target and @pair.register == @target)
  claim if result is :late { now > @due }
  claim if result is :under_way { now <= @due }

  if @pair.is_overcharging() { return :overcharging }
  if @is_done() { return :done }
  if @is_late(now) { :late } else { :under_way }
}

// The status that a screen gives it, in which a mark takes the place of all but an overcharge.
pub fn Shelf.shown_status(self, now: Moment, is_stocked: Bool) -> Status {
  if is_stocked or @pair.is_overcharging() { @status(now) } else { :not_stocked }
}

// `is_closed` is about the store, which can't have missed a deadline while it's closed.
pub fn Shelf.after_announcement(
  self,
  price: Price,
  due: Moment,
  now: Moment,
  is_closed: Bool = false,
) -> Shelf {
  claim result.target == price and result.pair == @pair
  claim result.confirmations == @confirmations

  // A new deadline doesn't excuse a store that missed the last one, or catch out one that didn't.
  spec has_missed = not is_closed and now > @due and @status(now) is not :done
  claim result.due == if has_missed and not result.is_done() { @due } else { due }

  is_called_off = @pair == Pair.both(price)
  Shelf {
    ..self,
    target: price,
    due: if @is_late(now) and not is_closed and not is_called_off { @due } else { due },
    is_called_off,
    skipped: if @is_done() { 0 } else { @skipped + 1 },
  }
}

pub fn Shelf.after_confirmation(self, place: Place, price: Price, now: Moment) -> Shelf {
  claim result.pair == @pair.changed(place, price)
  claim result.target == @target and result.due == @due

  pair = @pair.changed(place, price)
  Shelf {
    ..self,
    pair,
    is_called_off: false,
    confirmations: @confirmations + 1,
    overcharging_since: if pair.is_overcharging() { @overcharging_since else now } else { none },
  }
}
