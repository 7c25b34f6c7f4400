// What a store has left to change, most urgent first.
import icons { Icon }
import router
import text_search
import widgets/toasts
import ../../src/checklist { Checklist }
import ../../src/lines { Line }
import ../../src/rounds
import ../../src/shelves { Status }
import ./line_card { LineCard, QuestionCard }
import ./own_presses
import ./round_offers { OpenRounds, RoundOffers }
import ./shown_prices { ShownPrices, after_list, after_lookup, replaced_price, unlisted_ids }
import ./tap_guard { TapGuard }

// `children` is what goes above the list.
pub view ChecklistView(list: Checklist, children: view()) {
  var remembered = ShownPrices()
  var typed = ""
  var started: Int? = none

  // Only the server can say whether a product that has left the list has had a newer price.
  live gone_ids = if list.may_confirm { unlisted_ids(@remembered, list.lines) } else { [] }
  live gone_lines = Server.checklist.lines_of(list.store_id, @gone_ids)
  live shown = if list.may_confirm {
    after_list(after_lookup(@remembered, @gone_lines else []), list.lines)
  } else {
    ShownPrices()
  }

  live has_steps = list.lines.any(line => line.status is not :done)
  live has_question = @shown.any((_, it) => replaced_price(@shown, it.line) is not none)
  live is_unsure = @gone_lines is none and not @gone_ids.is_empty()
  live may_owe_answer = @has_question or @is_unsure

  // A product that isn't stocked keeps its question, but doesn't hold back the all-clear.
  live holds_all_clear = @is_unsure
    or @shown.any((_, it) => it.line.is_stocked and replaced_price(@shown, it.line) is not none)

  live search = if @has_steps { @typed } else { "" }  // Its box goes with the last step.
  live found = list.lines.filter(line => matches(line, @search))
  live asked_gone = @gone_ids
    .filter_map(id => @shown.get(id)?.line)
    .filter(line => replaced_price(@shown, line) is not none)
  live found_gone = @asked_gone.filter(line => matches(line, @search))

  task remember_prices {
    run while list.may_confirm
    restart on list.lines, @gone_lines

    @remembered = @shown
  }

  // Starting a round may bring a newer price with it, and leaving would lose that question.
  task open_started_round {
    run while @started is not none and not @is_unsure

    number = @started else return
    if @has_question {
      toasts.show("Round {number} has started.", kind: :success)
    } else {
      router.push("/stores/{list.store_id}/rounds/{number}")
    }

    @started = none
  }

  fn catch_up(product_id: Text) {
    _ = @remembered.swap_remove(product_id)
    @remembered = after_list(@remembered, list.lines)
  }

  // This comes first, since it measures the screen before a change is drawn.
  if list.may_confirm { <TapGuard list={list} asked={@asked_gone}/> }
  children()
  if not list.open_rounds.is_empty() {
    <OpenRounds store_id={list.store_id} rounds={list.open_rounds}/>
  }
  if @has_steps {
    <RoundOffers
      offers={list.offers}
      may_start={list.may_confirm}
      is_held={@may_owe_answer}
      on.start={@started = await Server.rounds.start(list.store_id, value.kind, value.aisle)}
    />
    if @has_question {
      <p class="alert warning">
        "Answer each question about an earlier price before you start a round."
      </p>
    }
    <div class="row list-top">
      <p class="muted">
        if list.may_confirm {
          "Make each change, and then confirm it here."
        } else {
          "Only this store's staff can confirm these."
        }
      </p>
      <input
        type="search"
        aria-label="Find a product"
        placeholder="Find a product, code or aisle"
        value={edit @typed}
      />
    </div>
  } else if not list.is_closed and not @holds_all_clear and list.open_rounds.is_empty() {
    <div class="empty">
      <Icon name={icons.circle_check_big}/>
      <p>"Every label and register is up to date."</p>
    </div>
  }
  for status in Status.all {
    // A question may be about an overcharge, so it doesn't wait below all the other work.
    if status is :under_way and not @found_gone.is_empty() {
      <section class="cards">
        <h2>"Still to answer" <span class="badge">"{@found_gone.size}"</span></h2>
        <Cards lines={@found_gone}>
          view card(line) {
            <QuestionCard
              store_id={list.store_id}
              line={line}
              round={list.round_of.get(line.product_id)}
              shown={@shown[line.product_id].announced}
              on.catch_up={
                _press = own_presses.begin(line.product_id, :dismiss)
                catch_up(line.product_id)
              }
            />
          }
        </Cards>
      </section>
    }
    group = @found.filter(line => line.status == status)
    if group.is_empty() { continue }
    <section class="cards">
      <h2>{heading(status)} <span class="badge">"{group.size}"</span></h2>
      <Cards lines={group}>
        view card(line) {
          <LineCard
            store_id={list.store_id}
            line={line}
            round={list.round_of.get(line.product_id)}
            replaced={replaced_price(@shown, line)}
            works_here={list.may_confirm}
            on.catch_up={catch_up(line.product_id)}
          />
        }
      </Cards>
    </section>
  }
  if @found.is_empty() and @found_gone.is_empty() and not @search.is_blank() {
    <p class="empty">"Nothing on this list matches “{@search}”."</p>
  }
}

// A short list is drawn whole, so that a phone's Find and a screen reader have all of it.
const always_drawn = 50

// A pasted price list can put thousands of lines on a phone, so the rest are drawn only when
// they're near the window. Don't have CSS skip them instead: on a touch screen, Stet measures every
// button at a colleague's change, and the browser then lays out the whole list for each line.
view Cards(lines: List<Line>, card: view(Line)) {
  <div class="lines">
    for line in lines[..min(lines.size, always_drawn)] { card(line) }
    if lines.size > always_drawn {
      for line in lines[always_drawn..] row_height 290 { card(line) }
    }
  </div>
}

fn matches(line: Line, search: Str) -> Bool {
  text_search.contains("{line.name} {line.code} {line.aisle}", search)
}

table heading(status: Status) -> Str {
  :overcharging => "Fix now: shoppers may be overcharged"
  :late         => "Late"
  :under_way    => "To do"
  :done         => "Called off"
  :not_stocked  => "Not stocked"
}
