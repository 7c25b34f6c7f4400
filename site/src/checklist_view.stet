// What a store has left to change. This remembers the prices that it has shown, and tells its parts
// which questions that leaves open.
import icons { Icon }
import ../../src/checklist { Checklist }
import ./checklist_lines { ChecklistLines }
import ./questions { Questions }
import ./round_offers { OpenRounds, RoundStarter }
import ./shown_prices { ShownPrices, after_list, after_lookup, unlisted_ids }
import ./tap_guard { TapGuard }

// `children` is what goes above the list.
pub view ChecklistView(list: Checklist, children: view()) {
  var remembered = ShownPrices()

  // Only the server can say whether a product that has left the list has had a newer price.
  live gone_ids = if list.may_confirm { unlisted_ids(@remembered, list.lines) } else { [] }
  live gone_lines = Server.checklist.lines_of(list.store_id, @gone_ids)
  live shown = if list.may_confirm {
    after_list(after_lookup(@remembered, @gone_lines else []), list.lines)
  } else {
    ShownPrices()
  }

  live open_questions = Questions(@shown, @gone_ids, @gone_lines)
  live has_steps = list.lines.any(line => line.status is not :done)

  task remember_prices {
    run while list.may_confirm
    restart on list.lines, @gone_lines

    @remembered = @shown
  }

  fn catch_up(product_id: Text) {
    _ = @remembered.swap_remove(product_id)
    @remembered = after_list(@remembered, list.lines)
  }

  // This comes first, since it measures the screen before a change is drawn.
  if list.may_confirm { <TapGuard list={list} asked={@open_questions.unlisted}/> }
  children()
  if not list.open_rounds.is_empty() {
    <OpenRounds store_id={list.store_id} rounds={list.open_rounds}/>
  }
  <RoundStarter list={list} has_steps={@has_steps} questions={@open_questions}/>
  if not @has_steps
      and not list.is_closed
      and list.open_rounds.is_empty()
      and not @open_questions.hold_back_all_clear() {
    <div class="empty">
      <Icon name={icons.circle_check_big}/>
      <p>"Every label and register is up to date."</p>
    </div>
  }
  <ChecklistLines
    list={list}
    has_steps={@has_steps}
    questions={@open_questions}
    on.catch_up={catch_up(value)}
  />
}
