// The foot of a round's sheet, which records the rows that are ticked.
import widgets/dialog
import widgets/toasts
import ../../share/prices { dollars }
import ../../src/rounds { Overcharge }
import ../../src/sheets { Sheet }

pub view FinishBar(sheet: Sheet, edit ticks: Set<Text>) {
  var warning: Warning? = none

  live is_open = sheet.round.finished is none
  live left = sheet.rows.filter(row => not row.is_recorded).map(row => copy row.product_id)
  live ticked = @left.filter(id => @ticks.has(id))

  fn send(product_ids: Set<Text>, agreed: List<Overcharge>) {
    match await Server.rounds.finish(sheet.store_id, sheet.round.number, product_ids, agreed) {
      :warned(overcharges) => @warning = Warning {
        product_ids,
        overcharges,
        is_repeat: not agreed.is_empty(),
      }
      :recorded(count) => {
        @warning = none
        toasts.show("{count.with_noun("row", "rows")} recorded", kind: :success)
      }
    }
  }

  fn finish() {
    product_ids = Set.of(@ticked)
    if product_ids.is_empty() {
      is_sure = await dialog.confirm(
        "Finish with nothing ticked?",
        detail: "Nothing will be recorded, and these products can join another round.",
        accept: "Finish anyway",
        decline: "Go back",
      )
      if not is_sure { return }
    }

    await send(product_ids, [])
  }

  if not @left.is_empty() {
    <div class="finish-bar row screen-only">
      if @ticked.size < @left.size {
        <button on.click={@ticks = Set.of(@left)}>"Tick all"</button>
      } else {
        <button on.click={@ticks = Set()}>"Untick all"</button>
      }
      <span role="status">"{@ticked.size.with_commas()} of {@left.size.with_commas()} ticked"</span>
      <button
        class="primary end"
        disabled={not @is_open and @ticked.is_empty()}
        on.click={await finish()}
      >
        {if @is_open { "Finish" } else { "Record" }}
      </button>
    </div>
  }
  if @warning is some(shown) {
    // A new warning gets a new dialog, so that the focus isn't left on its yes.
    <WarningDialog
      key={shown.overcharges.map(it => "{it.product_id} {it.amount}").join(" ")}
      warning={shown}
      on.agree={await send(shown.product_ids, value)}
      on.close={@warning = none}
    />
  }
}

// What the server said about recording those products.
data Warning { product_ids: Set<Text>, overcharges: List<Overcharge>, is_repeat: Bool }

// A yes carries just the overcharges that are drawn here.
view WarningDialog(warning: Warning, on.agree: List<Overcharge>, on.close) {
  // The second tap of a double tap on the last warning's yes mustn't answer this one.
  var is_too_soon = warning.is_repeat

  task allow_yes {
    await sleep(1s)
    @is_too_soon = false
  }

  live count = warning.overcharges.size.with_noun("product", "products")
  live title = "Shoppers would be overcharged for {@count}"

  <dialog.AlertDialog class="stack" aria-label={@title} on.close={on.close()}>
    <h2>{@title}</h2>
    if warning.is_repeat {
      <p class="alert warning">
        "This has changed since you were asked, so nothing has been saved."
      </p>
    }
    <ul class="overcharges">
      for it in warning.overcharges {
        <li>
          "{it.name} ({it.code}) would ring up "
          <strong class="danger">"{dollars(it.amount)} over"</strong>
          " its label"
        </li>
      }
    </ul>
    <p>
      "If you've already made these changes, record them, and then put them right from the checklist straight away. If you haven't, go back and untick them."
    </p>
    <footer class="row">
      <button class="danger" disabled={@is_too_soon} on.click={await on.agree(warning.overcharges)}>
        "Record them"
      </button>
      <button autofocus on.click={on.close()}>"Go back"</button>
    </footer>
  </dialog.AlertDialog>
}
