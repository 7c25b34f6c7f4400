// Lists a round's overcharges, and asks whether to go ahead.
import widgets/dialog
import ../../share/overcharges { Overcharge }
import ../../share/prices { dollars }

// `is_repeat` says that this follows a yes that didn't cover it.
pub data Warning { overcharges: List<Overcharge>, is_repeat: Bool }

// A new warning gets a new dialog, so that the focus isn't left on its yes.
pub fn Warning.dialog_key(self) -> Text {
  @overcharges.map(it => "{it.product_id} {it.amount}").join(" ")
}

// A yes carries just the overcharges that are drawn here. `undone` says what a repeat has held
// back, as in "saved".
pub view OverchargeDialog(
  warning: Warning,
  accept: Str,
  undone: Str,
  children: view(),
  on.agree: List<Overcharge>,
  on.close,
) {
  // The second tap of a double tap on the last warning's yes mustn't answer this one.
  var is_too_soon = warning.is_repeat

  task allow_yes {
    await sleep(1s)
    @is_too_soon = false
  }

  live count = warning.overcharges.size.with_noun("product", "products")
  live title = "Shoppers would be overcharged for {@count}"

  <dialog.AlertDialog class="stack" aria-label={@title} on.close={on.close()}>
    <h2>{@title}</h2>
    if warning.is_repeat {
      <p class="alert warning">
        "This has changed since you were asked, so nothing has been {undone}."
      </p>
    }
    <ul class="overcharges">
      for it in warning.overcharges {
        <li>
          "{it.name} ({it.code}) would ring up "
          <strong class="danger">"{dollars(it.amount)} over"</strong>
          " its label"
        </li>
      }
    </ul>
    <p>children()</p>
    <footer class="row">
      <button class="danger" disabled={@is_too_soon} on.click={await on.agree(warning.overcharges)}>
        {accept}
      </button>
      <button autofocus on.click={on.close()}>"Go back"</button>
    </footer>
  </dialog.AlertDialog>
}
