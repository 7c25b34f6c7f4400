// What a store has left to change, most urgent first.
import icons { Icon }
import text_search
import ../../src/checklist { Checklist }
import ../../src/shelves { Status }
import ./line_card { LineCard }
import ./shown_prices { ShownPrices, prices_to_show, replaced_price }

pub view ChecklistView(list: Checklist) {
  var shown = ShownPrices()
  var typed = ""
  live is_up_to_date = list.lines.all(line => line.status is :done)
  live search = if @is_up_to_date { "" } else { @typed }  // Its box is gone by then.
  live found =
    list.lines.filter(line => text_search.contains("{line.name} {line.code} {line.aisle}", @search))

  task remember_prices {
    run while list.may_confirm
    restart on list.lines

    @shown = prices_to_show(@shown, list.lines)
  }

  if list.is_closed and list.lines.is_empty() { return }
  if @is_up_to_date {
    <div class="empty">
      <Icon name={icons.circle_check_big}/>
      <p>"Every label and register is up to date."</p>
    </div>
  } else {
    <div class="row list-top">
      <p class="muted">
        if list.may_confirm {
          "Make each change, and then confirm it here."
        } else {
          "Only this store's staff can confirm these."
        }
      </p>
      <input
        type="search"
        aria-label="Find a product"
        placeholder="Find a product, code or aisle"
        value={edit @typed}
      />
    </div>
  }
  for status in Status.all {
    group = @found.filter(line => line.status == status)
    if group.is_empty() { continue }
    <section class="cards">
      <h2>{heading(status)} <span class="badge">"{group.size}"</span></h2>
      for line in group {
        <LineCard
          store_id={list.store_id}
          line={line}
          replaced={if list.may_confirm { replaced_price(@shown, line) } else { none }}
          may_confirm={list.may_confirm}
          on.catch_up={@shown[line.product_id] = line.latest}
        />
      }
    </section>
  }
  if @found.is_empty() and not @search.is_blank() {
    <p class="empty">"Nothing on this list matches “{@search}”."</p>
  }
}

table heading(status: Status) -> Str {
  :overcharging => "Fix now: shoppers may be overcharged"
  :late         => "Late"
  :under_way    => "To do"
  :done         => "Called off"
}
