// What a store has left to change, most urgent first.
import icons { Icon }
import text_search
import ../../share/prices { Pair }
import ../../src/checklist { Checklist }
import ../../src/lines { Announced, Line }
import ../../src/shelves { Status }
import ./line_card { LineCard }

pub view ChecklistView(list: Checklist) {
  // The price that this screen has been showing for each product that has a step left.
  var shown = Map<Text, Announced>()
  var search = ""
  live found =
    list.lines.filter(line => text_search.contains("{line.name} {line.code} {line.aisle}", @search))

  task remember_prices {
    run while list.may_confirm
    restart on list.lines

    @shown = prices_to_show(@shown, list.lines)
  }

  if list.lines.all(line => line.status is :done) {
    <div class="empty">
      <Icon name={icons.circle_check_big}/>
      <p>"Every label and register is up to date."</p>
    </div>
  } else {
    <div class="row list-top">
      <p class="muted">
        if list.may_confirm {
          "Make each change, and then confirm it here."
        } else {
          "Only this store's staff can confirm these."
        }
      </p>
      <input
        type="search"
        aria-label="Find a product"
        placeholder="Find a product, code or aisle"
        value={edit @search}
      />
    </div>
  }
  for status in Status.all {
    group = @found.filter(line => line.status == status)
    if group.is_empty() { continue }
    <section class="cards">
      <h2>{heading(status)} <span class="badge">"{group.size}"</span></h2>
      for line in group {
        <LineCard
          store_id={list.store_id}
          line={line}
          replaced={replaced_price(@shown, line)}
          may_confirm={list.may_confirm}
          on.catch_up={@shown[line.product_id] = line.latest}
        />
      }
    </section>
  }
  if @found.is_empty() and not @search.is_blank() {
    <p class="empty">"Nothing on this list matches “{@search}”."</p>
  }
}

table heading(status: Status) -> Str {
  :overcharging => "Fix now: shoppers may be overcharged"
  :late         => "Late"
  :under_way    => "To do"
  :done         => "Called off"
}

// The price that was being shown, if a newer one has come and the worker may have acted on it.
fn replaced_price(shown: Map<Text, Announced>, line: Line) -> Announced? {
  earlier = try shown.get(line.product_id)
  if earlier.price == line.latest.price or line.pair == Pair.both(earlier.price) { return none }
  earlier
}

fn prices_to_show(shown: Map<Text, Announced>, lines: [Line]) -> Map<Text, Announced> {
  var kept = Map<Text, Announced>()
  for line in lines {
    if replaced_price(shown, line) is some(earlier) {
      kept[line.product_id] = earlier
    } else if line.status is not :done {
      kept[line.product_id] = line.latest
    }
  }

  kept
}
