// A checklist's search box, and the lines that it finds, most urgent first.
import text_search
import ../../src/checklist { Checklist }
import ../../src/lines { Line }
import ../../src/shelves { Status }
import ./line_card { LineCard, QuestionCard }
import ./own_presses
import ./questions { Questions }

// `on.catch_up` gets the id of a product whose worker has gone on to its latest price.
pub view ChecklistLines(list: Checklist, has_steps: Bool, questions: Questions, on.catch_up: Text) {
  var typed = ""

  live search = if has_steps { @typed } else { "" }  // Its box goes with the last step.
  live found = list.lines.filter(line => matches(line, @search))
  live found_unlisted = questions.unlisted.filter(line => matches(line, @search))

  if has_steps {
    <div class="row list-top">
      <p class="muted">
        if list.may_confirm {
          "Make each change, and then confirm it here."
        } else {
          "Only this store's staff can confirm these."
        }
      </p>
      <input
        type="search"
        aria-label="Find a product"
        placeholder="Find a product, code or aisle"
        value={edit @typed}
      />
    </div>
  }
  for status in Status.all {
    // A question may be about an overcharge, so it doesn't wait below all the other work.
    if status is :under_way and not @found_unlisted.is_empty() {
      <section class="cards">
        <h2>"Still to answer" <span class="badge">"{@found_unlisted.size}"</span></h2>
        <Cards lines={@found_unlisted}>
          view card(line) {
            <QuestionCard
              store_id={list.store_id}
              line={line}
              round={list.round_of.get(line.product_id)}
              shown={questions.earlier[line.product_id]}
              on.catch_up={
                _press = own_presses.begin(line.product_id, :dismiss)
                on.catch_up(line.product_id)
              }
            />
          }
        </Cards>
      </section>
    }
    group = @found.filter(line => line.status == status)
    if group.is_empty() { continue }
    <section class="cards">
      <h2>{heading(status)} <span class="badge">"{group.size}"</span></h2>
      <Cards lines={group}>
        view card(line) {
          <LineCard
            store_id={list.store_id}
            line={line}
            round={list.round_of.get(line.product_id)}
            replaced={questions.earlier.get(line.product_id)}
            works_here={list.may_confirm}
            on.catch_up={on.catch_up(line.product_id)}
          />
        }
      </Cards>
    </section>
  }
  if @found.is_empty() and @found_unlisted.is_empty() and not @search.is_blank() {
    <p class="empty">"Nothing on this list matches “{@search}”."</p>
  }
}

// A short list is drawn whole, so that a phone's Find and a screen reader have all of it.
const always_drawn = 50

// A pasted price list can put thousands of lines on a phone, so the rest are drawn only when
// they're near the window. Don't have CSS skip them instead: on a touch screen, Stet measures every
// button at a colleague's change, and the browser then lays out the whole list for each line.
view Cards(lines: List<Line>, card: view(Line)) {
  <div class="lines">
    for line in lines[..min(lines.size, always_drawn)] { card(line) }
    if lines.size > always_drawn {
      // A line and its margin take 281 pixels on a phone that's 390 wide, or more with a note or a
      // long name. This is only a guess for those that aren't drawn, so it needn't be exact.
      for line in lines[always_drawn..] row_height 290 { card(line) }
    }
  </div>
}

fn matches(line: Line, search: Str) -> Bool {
  text_search.contains("{line.name} {line.code} {line.aisle}", search)
}

table heading(status: Status) -> Str {
  :overcharging => "Fix now: shoppers may be overcharged"
  :late         => "Late"
  :under_way    => "To do"
  :done         => "Called off"
  :not_stocked  => "Not stocked"
}
