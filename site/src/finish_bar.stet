// The foot of a round's sheet, which records the rows that are ticked.
import widgets/dialog
import widgets/toasts
import ../../share/overcharges { Overcharge }
import ../../src/rounds
import ../../src/sheets { Sheet }
import ./overcharge_dialog { OverchargeDialog, Warning }

pub view FinishBar(sheet: Sheet, edit ticks: Set<Text>) {
  var warning: (Set<Text>, Warning)? = none  // What the server said about recording those products.

  live is_open = sheet.round.finished is none
  live left = sheet.rows.filter(row => not row.is_recorded).map(row => copy row.product_id)
  live ticked = @left.filter(id => @ticks.has(id))

  fn send(product_ids: Set<Text>, agreed: List<Overcharge>) {
    match await Server.rounds.finish(sheet.store_id, sheet.round.number, product_ids, agreed) {
      :warned(overcharges) =>
        @warning = (product_ids, Warning { overcharges, is_repeat: not agreed.is_empty() })
      :recorded(count) => {
        @warning = none
        toasts.show("{count.with_noun("row", "rows")} recorded", kind: :success)
      }
    }
  }

  fn finish() {
    product_ids = Set.of(@ticked)
    if product_ids.is_empty() {
      is_sure = await dialog.confirm(
        "Finish with nothing ticked?",
        detail: "Nothing will be recorded, and these products can join another round.",
        accept: "Finish anyway",
        decline: "Go back",
      )
      if not is_sure { return }
    }

    await send(product_ids, [])
  }

  if not @left.is_empty() {
    <div class="finish-bar row screen-only">
      if @ticked.size < @left.size {
        <button on.click={@ticks = Set.of(@left)}>"Tick all"</button>
      } else {
        <button on.click={@ticks = Set()}>"Untick all"</button>
      }
      <span role="status">"{@ticked.size.with_commas()} of {@left.size.with_commas()} ticked"</span>
      <button
        class="primary end"
        disabled={not @is_open and @ticked.is_empty()}
        on.click={await finish()}
      >
        {if @is_open { "Finish" } else { "Record" }}
      </button>
    </div>
  }
  if @warning is some((product_ids, shown)) {
    <OverchargeDialog
      key={shown.dialog_key()}
      warning={shown}
      accept="Record them"
      undone="saved"
      on.agree={await send(product_ids, value)}
      on.close={@warning = none}
    >
      "If you've already made these changes, record them, and then put them right from the checklist straight away. If you haven't, go back and untick them."
    </OverchargeDialog>
  }
}
