// How prices and statuses look, on every screen.
import locale
import ../../share/prices { Pair, Place, Price, dollars }
import ../../src/shelves { Status }

pub table place_title(place: Place) -> Str {
  :label    => "Shelf label"
  :register => "Register"
}

// A label is drawn as a paper tag and a register as its display, so they can be told apart at a
// glance.
pub view PriceAt(place: Place, price: Price) {
  <span class="price price-{place.name}">
    <span class="sr-only">"{place_title(place)} "</span>
    {dollars(price)}
  </span>
}

pub view PairView(pair: Pair) {
  <div class="pair">
    for place in Place.all {
      <div>
        <small aria-hidden="true">{place.name}</small> <PriceAt
          place={place}
          price={pair.at(place)}
        />
      </div>
    }
  </div>
}

pub table status_title(status: Status) -> Str {
  :overcharging => "Possible overcharge"
  :late         => "Late"
  :under_way    => "On schedule"
  :done         => "Up to date"
  :not_stocked  => "Not stocked"
}

pub table status_tone(status: Status) -> Literal {
  :overcharging => "danger"
  :late         => "warning"
  :under_way    => "hue-1"
  :done         => "success"
  :not_stocked  => "muted"
}

// `retired` is a word such as "Closed", which takes the place of any status but an overcharge.
pub view StatusBadge(status: Status, retired: Str? = none, is_stocked: Bool = true) {
  if retired is some(word) and status is not :overcharging {
    <span class="badge muted">{word}</span>
  } else {
    <span class="badge {status_tone(status)}">{status_title(status)}</span>
  }
  if status is :overcharging and not is_stocked { " " <StatusBadge status={:not_stocked}/> }
}

pub fn when(at: Moment) -> Text {
  "{locale.moment_date(at, :month_and_day)}, {locale.moment_time(at)}"
}

pub fn skipped_text(count: Int) -> Text {
  "Skipped {count.with_noun("earlier change", "earlier changes")}"
}

// The order in a few words, such as "Shelf first".
pub fn order_text(pair: Pair, target: Price) -> Str {
  match pair.steps(target) {
    [] => "Nothing to change"
    [:label] => "Only the label is left"
    [:register] => "Only the register is left"
    [:label, ..] => "Shelf first"
    else => "Register first"
  }
}

pub fn next_step_text(pair: Pair, target: Price) -> Text {
  place = pair.next_step(target) else return ""
  "{place.name} to {dollars(target)}"
}

// A change such as "Up $0.50 (17%)". The percentage makes a misplaced decimal point stand out.
pub fn change_text(was: Price, price: Price) -> Text {
  size = (price - was).abs()
  direction = if price > was { "Up" } else { "Down" }
  "{direction} {dollars(size)} ({locale.percent(F64(size.units) / F64(was.units))})"
}

pub fn code_and_aisle(code: Str, aisle: Str) -> Text {
  if aisle.is_blank() { code } else { "{aisle} · {code}" }
}

// An overcharge can't wait for the deadline.
pub fn deadline_text(status: Status, due: Moment) -> Text {
  match status {
    :overcharging => "Fix now"
    :late => "Was due {when(due)}"
    :under_way | :done => "Due {when(due)}"
    :not_stocked => ""
  }
}
