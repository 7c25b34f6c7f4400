// One product in one store, where staff can also put the record right.
import icons { Icon }
import locale
import widgets/dialog
import widgets/toasts
import ../../share/prices { Place, dollars }
import ../../src/checklist
import ../../src/records { ShelfRecord }
import ../../src/stocking
import ./entry_list { EntryList }
import ./layout { FormButtons, Shell }
import ./mark_button { MarkButton }
import ./price_history { PriceHistory }
import ./price_views {
  PairView, StatusBadge, code_and_aisle, deadline_text, next_step_text, place_title, when,
}
import ./signed_words { signed_text }

view ShelfScreen(
  store_id: Text,
  product_id: Text,
) at "/stores/{store_id}/prices/{product_id}" in Shell {
  live record = await Server.records.shelf(store_id, product_id)
  live line = @record.line
  var is_correcting = false

  <title>"{@line.name} at {@record.store}"</title>
  <header>
    <hgroup>
      <h1>{@line.name}</h1>
      <p>
        <a href="/stores/{store_id}">{@record.store}</a>
        " · {code_and_aisle(@line.code, @line.aisle)}"
      </p>
    </hgroup>
    if @record.may_confirm {
      <button on.click={@is_correcting = true}>
        <Icon name={icons.pencil}/>"Record a different price"
      </button>
      if @record.mark is none { <MarkButton store_id={store_id} line={@line}/> }
    }
  </header>
  if @record.mark is some(mark) {
    <div class="alert row marked">
      <p>"Marked as not stocked here by {signed_text(mark)}."</p>
      if @record.may_confirm {
        <button
          class="end"
          on.click={
            await Server.stocking.unmark(store_id, product_id)
            toasts.show("{@line.name}: stocked again", kind: :success)
          }
        >
          "Stock it again"
        </button>
      }
    </div>
  }
  <div class="card row shelf-now">
    <PairView pair={@line.pair}/>
    <div>
      <StatusBadge
        status={@line.status}
        retired={if @record.is_tracked { none } else { "No longer sold here" }}
      />
      if @record.is_tracked and @line.status is not :done | :not_stocked {
        <p>"Next: {next_step_text(@line.pair, @line.latest.price)}"</p>
        <p class="muted">{deadline_text(@line.status, @line.due)}</p>
      }
    </div>
  </div>
  <div class="with-history">
    <section class="cards">
      <h2>"Confirmations"</h2>
      <EntryList store_id={store_id} entries={@record.entries} names_products={false}/>
    </section>
    <section class="cards">
      <h2>"Announced prices"</h2>
      <PriceHistory history={@record.announced}/>
    </section>
  </div>
  if @is_correcting {
    <CorrectionDialog store_id={store_id} record={@record} on.close={@is_correcting = false}/>
  }
}

// Nothing is chosen to begin with, so that what's sent is always something that the worker picked.
pub view CorrectionDialog(store_id: Text, record: ShelfRecord, on.close) {
  <dialog.Dialog aria-label="What's really there?" on.close={on.close()}>
    <form
      on.submit={
        await Server.checklist.confirm(store_id, record.line.product_id, form)
        toasts.show("The price has been recorded.", kind: :success)
        on.close()
      }
    >
      <hgroup>
        <h2>"What's really there?"</h2>
        <p>
          "For a button pressed by mistake, or a price that you put up before a newer one came."
        </p>
      </hgroup>
      <fieldset name="place">
        <legend>"Where"</legend>
        for place in Place.all {
          <label>
            <input type="radio" name="place" value={place.name} required/> {place_title(place)}
          </label>
        }
      </fieldset>
      <label>
        "Price"
        <select name="announcement" required>
          <option value="">"Choose a price"</option>
          for past in record.announced {
            <option value={past.number}>
              "{dollars(past.price)}, from {locale.date_time(past.at)}"
            </option>
          }
        </select>
      </label>
      <FormButtons accept="Record" on.cancel={on.close()}/>
    </form>
  </dialog.Dialog>
}
