// One product on a store's checklist, with its two steps.
import icons { Icon }
import widgets/dialog
import widgets/toasts
import ../../share/prices { Place, dollars }
import ../../src/checklist
import ../../src/lines { Announced, Line }
import ./mark_button { MarkButton }
import ./own_presses
import ./price_views {
  PairView, PriceAt, StatusBadge, code_and_aisle, order_text, place_title, skipped_text, when,
}

// `round` is the number of the open round that the product is in. `replaced` is a price that this
// screen showed for it before the latest one came.
pub view LineCard(
  store_id: Text,
  line: Line,
  round: Int?,
  replaced: Announced?,
  works_here: Bool,
  on.catch_up,
) {
  <div class="line line-{line.status.name}" role="group" aria-label={line.name}>
    <About store_id={store_id} line={line} round={round}>
      <Situation line={line}/>
      if works_here and line.is_stocked {
        <MarkButton store_id={store_id} line={line} class="link mark"/>
      }
    </About>
    if replaced is some(shown) {
      <ReplacedPrice store_id={store_id} line={line} shown={shown} on.catch_up={on.catch_up()}/>
    } else {
      for place in Place.all {
        <StepTile store_id={store_id} line={line} place={place} works_here={works_here}/>
      }
    }
  </div>
}

// A product that has left the list has no step or deadline to show, and only its question is left.
pub view QuestionCard(store_id: Text, line: Line, round: Int?, shown: Announced, on.catch_up) {
  <div class="line" role="group" aria-label={line.name}>
    <About store_id={store_id} line={line} round={round}><PairView pair={line.pair}/></About>
    <ReplacedPrice store_id={store_id} line={line} shown={shown} on.catch_up={on.catch_up()}/>
  </div>
}

view About(store_id: Text, line: Line, round: Int?, children: view()) {
  <div class="about">
    <h3><a href="/stores/{store_id}/prices/{line.product_id}">{line.name}</a></h3>
    <p class="muted">{code_and_aisle(line.code, line.aisle)}</p>
    children()
    if not line.is_stocked { <p><StatusBadge status={:not_stocked}/></p> }
    if round is some(number) {
      <p class="in-round"><a href="/stores/{store_id}/rounds/{number}">"In round {number}"</a></p>
    }
  </div>
}

view Situation(line: Line) {
  <p class="situation">
    <strong>{order_text(line.pair, line.latest.price)}</strong>
    match line.status {
      :overcharging => <span class="danger">
        "Rings up {dollars(line.pair.overcharge())} over the label"
      </span>
      :late => <span class="warning">"Was due {when(line.due)}"</span>
      :under_way => <span>"Due {when(line.due)}"</span>
      :done | :not_stocked => <span>"The price is {dollars(line.latest.price)}"</span>
    }
    if line.skipped > 0 and line.status is not :done {
      <span class="badge">{skipped_text(line.skipped)}</span>
    }
  </p>
  if not line.note.is_blank() { <p class="note">{line.note}</p> }
}

// The label is always on the left, so a button never moves under a finger when the other is done.
view StepTile(store_id: Text, line: Line, place: Place, works_here: Bool) {
  live steps = line.pair.steps(line.latest.price)
  live turn = @steps.find(place)
  live target = dollars(line.latest.price)

  <div class="step" class.next={@turn == 0}>
    <p class="step-title">
      <span class="turn">
        if @turn is some(index) {
          {if index == 0 { "Now" } else { "Then" }}
        } else {
          <Icon name={icons.check}/>
        }
      </span>
      {place_title(place)}
    </p>
    <p class="step-prices">
      <PriceAt place={place} price={line.pair.at(place)}/>
      if @turn is not none {
        <Icon name={icons.arrow_right}/>
        <strong><span class="sr-only">" to "</span>{@target}</strong>
      }
    </p>
    if works_here and @turn is not none {
      <button
        class.primary={@turn == 0}
        aria-label="Confirm {@target} {place.name} for {line.name}"
        on.click={await confirm_in_order(store_id, line, place)}
      >
        "Confirm {@target}"
      </button>
    }
  </div>
}

// A worker reads a price, walks off to change it, and comes back to press a button. If a newer
// price has come meanwhile, the buttons have to stay with the one that they read.
pub view ReplacedPrice(store_id: Text, line: Line, shown: Announced, on.catch_up) {
  <div class="replaced" role="alert">
    <p>
      <strong>
        "The price changed from {dollars(shown.price)} to {dollars(line.latest.price)} while this was open."
      </strong>
      " Had you already changed anything to {dollars(shown.price)}?"
    </p>
    <div class="row">
      for place in Place.all if line.pair.at(place) != shown.price {
        <button
          aria-label="The {place.name} is at {dollars(shown.price)} for {line.name}"
          on.click={await record(store_id, line, place, shown)}
        >
          "The {place.name} is at {dollars(shown.price)}"
        </button>
      }
      <button
        class="primary"
        aria-label="Go on to the new price for {line.name}"
        on.click={on.catch_up()}
      >
        "Go on to {dollars(line.latest.price)}"
      </button>
    </div>
  </div>
}

// Asks first if this step would start an overcharge, or make one bigger.
fn confirm_in_order(store_id: Text, line: Line, place: Place) {
  if line.pair.overcharge_from(place, line.latest.price) is some(amount) {
    other = if place is :label { "register" } else { "shelf label" }
    is_done_already = await dialog.confirm(
      "The {other} should go first",
      detail: "This leaves {line.name} ringing up {dollars(amount)} over its label. If you've already changed the {place.name}, record it, and change the {other} straight away.",
      accept: "Record it",
      decline: "Go back",
      is_destructive: true,
    )
    if not is_done_already { return }
  }

  await record_step(store_id, line, place)
}

// app.stet claims that this follows a warning whenever one is owed.
pub fn record_step(store_id: Text, line: Line, place: Place) {
  claim before Server.checklist.confirm(_, _, step, number) {
    step == place and number == line.latest.number
  }

  await record(store_id, line, place, line.latest)
}

pub fn record(store_id: Text, line: Line, place: Place, shown: Announced) {
  claim before Server.checklist.confirm(at_store, product_id, recorded, number) {
    at_store == store_id
      and product_id == line.product_id
      and recorded == place
      and number == shown.number
  }

  _press = own_presses.begin(line.product_id, :confirm(place, shown.price))
  await Server.checklist.confirm(store_id, line.product_id, place, shown.number)
  toasts.show("{line.name}: {place.name} recorded at {dollars(shown.price)}", kind: :success)
}
