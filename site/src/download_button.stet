// The button that gives a register round's prices as a file for the registers.
import browser
import csv
import icons { Icon }
import ../../share/overcharges { Overcharge, is_agreed }
import ../../src/sheets { Sheet }
import ./harms { harms_shoppers }
import ./overcharge_dialog { OverchargeDialog, Warning }
import ./sheet_overcharges { overcharges_in }

pub view DownloadButton(sheet: Sheet) {
  var warning: Warning? = none

  <button on.click={@warning = download(sheet, [])}>
    <Icon name={icons.download}/>"Download CSV"
  </button>
  if @warning is some(shown) {
    <OverchargeDialog
      key={shown.dialog_key()}
      warning={shown}
      accept="Download anyway"
      undone="downloaded"
      on.agree={@warning = download(sheet, value)}
      on.close={@warning = none}
    >
      "The file has every row at this round's price. Loading these rows into the registers would charge more than their labels say."
    </OverchargeDialog>
  }
}

// Downloads the file, or else returns what has to be asked first. `agreed` is the last warning, if
// that got a yes.
pub fn download(sheet: Sheet, agreed: [Overcharge]) -> Warning? {
  // The harm: a register is loaded with a price that's further over its label than anyone agreed.
  claim before Files.download(_) {
    every row in sheet.rows {
      not harms_shoppers(row.pair, :register, row.price) or any yes in agreed {
        yes.product_id == row.product_id
          and yes.amount.units >= row.price.units - row.pair.label.units
      }
    }
  }

  overcharges = overcharges_in(sheet.rows, :register)
  if not overcharges.all(it => is_agreed(it, agreed)) {
    return Warning { overcharges, is_repeat: not agreed.is_empty() }
  }

  // A register reads this, so a code gets none of the marks that protect it in a spreadsheet.
  var out = csv.Writer.for_programs(',')
  out.write_row(["code", "price"])
  for row in sheet.rows { out.write_row([row.code, "{row.price}"]) }
  Files.download(File([out.take_text()], "{sheet.store} round {sheet.round.number}.csv"))
  none
}
