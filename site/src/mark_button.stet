// The button by which a store's staff say that they don't stock a product.
import icons { Icon }
import widgets/dialog
import widgets/toasts
import ../../src/lines { Line }
import ../../src/stocking
import ./own_presses

pub view MarkButton(store_id: Text, line: Line, ...button) {
  <button
    aria-label="Mark as not stocked here: {line.name}"
    on.click={await ask_and_mark(store_id, line)}
    ...
  >
    <Icon name={icons.package_x}/>"Mark as not stocked here"
  </button>
}

fn ask_and_mark(store_id: Text, line: Line) {
  effect = if line.status is :overcharging {
    "Its register is above its label, so it stays on the checklist until that's put right."
  } else {
    "It will leave this store's checklist, and stay off it when its price changes."
  }

  is_sure = await dialog.confirm(
    "Mark {line.name} as not stocked here?",
    detail: "{effect} You can take the mark off from its screen, under All prices.",
    accept: "Mark it",
    decline: "Go back",
  )
  if is_sure { await save_mark(store_id, line) }
}

// app.stet claims that this follows a yes.
pub fn save_mark(store_id: Text, line: Line) {
  _press = own_presses.begin(line.product_id, :dismiss)
  await Server.stocking.mark(store_id, line.product_id)
  toasts.show("{line.name}: marked as not stocked", kind: :success)
}
