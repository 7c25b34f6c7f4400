// One round's sheet, where a store's staff tick what they've done.
import icons { Icon }
import extra/data_table { Query }
import ../../share/prices { Dollars, dollars }
import ../../share/round_kinds { max_rows }
import ../../src/sheets { Sheet, SheetRow }
import ./download_button { DownloadButton }
import ./finish_bar { FinishBar }
import ./layout { Shell }
import ./round_words { round_title }
import ./sheet_overcharges { overcharges_in }
import ./signed_words { signed_text }

view RoundScreen(store_id: Text, number: Int) at "/stores/{store_id}/rounds/{number}" in Shell {
  live sheet = await Server.sheets.get(store_id, number)
  live round = @sheet.round
  live outdated = @sheet.rows.count(row => row.latest != row.price)
  live place = @round.kind.place
  live overcharges = Map.of(overcharges_in(@sheet.rows, @place), it => (it.product_id, it.amount))
  live recorded = @sheet.rows.count(row => row.is_recorded)
  var ticks = Set<Text>()

  <title>"Round {number} at {@sheet.store}"</title>
  <header class="sheet-top">
    <hgroup>
      <h1>{round_title(@round)}</h1>
      <p>
        <a href="/stores/{store_id}">{@sheet.store}</a>
        " · Started by {signed_text(@round.started)}"
      </p>
    </hgroup>
    <div class="row screen-only">
      <button on.click={Window.print()}><Icon name={icons.printer}/>"Print"</button>
      if @place is :register { <DownloadButton sheet={@sheet}/> }
    </div>
  </header>
  if @round.finished is some(finished) {
    <p class="alert finished">
      <span>
        "Finished by {signed_text(finished)}. Recorded: {@recorded.with_commas()} of {@round.size.with_commas()}. "
        <a class="screen-only" href="/stores/{store_id}">"Back to the checklist"</a>
      </span>
    </p>
  }
  if not @overcharges.is_empty() {
    <p class="alert danger">
      "These prices would start or worsen an overcharge for {@overcharges.size.with_noun("product", "products")}, going by what this store has now."
    </p>
  }
  if @outdated > 0 {
    <p class="alert warning">
      "A newer price has been announced for {@outdated.with_noun("product", "products")}. This round keeps the prices that it started with."
    </p>
  }
  <SheetTable
    rows={@sheet.rows}
    overcharges={@overcharges}
    may_tick={@sheet.may_record}
    ticks={edit @ticks}
  />
  if @sheet.may_record {
    <FinishBar sheet={@sheet} ticks={edit @ticks}/>
  } else {
    <p class="muted screen-only">"Only this store's staff can record these."</p>
  }
}

// The order is the way round the store, so it can't be sorted away, and it's all on one page.
// `overcharges` has how far over its label each flagged product would ring up, by its id.
view SheetTable(
  rows: List<SheetRow>,
  overcharges: Map<Text, Dollars>,
  may_tick: Bool,
  edit ticks: Set<Text>,
) {
  live columns = [
    data_table.column("is_recorded", "Done", sortable: false, cell_class: "done"),
    data_table.column("aisle", "Aisle", sortable: false, cell_class: "aisle"),
    data_table.column("code", "Code", sortable: false, cell_class: "code"),
    data_table.column("name", "Product", sortable: false, cell_class: "name"),
    data_table.column("was", "Was", sortable: false, cell_class: "was"),
    data_table.column("price", "Put up", sortable: false, cell_class: "put-up"),
  ]
  live table =
    data_table.table(rows, row => row.product_id, @columns, Query { page_size: max_rows })

  fn set_tick(product_id: Text, is_ticked: Bool) {
    if is_ticked { _ = @ticks.add(product_id) } else { _ = @ticks.swap_remove(product_id) }
  }

  // Ticks aren't kept on the device, where they could pass for the next person's.
  <data_table.Table
    table={@table}
    label="Rows"
    cards={false}
    class="round-sheet"
    data-never-store=""
  >
    view cell(row, field) {
      match field {
        "is_recorded" => if row.is_recorded {
          <span class="recorded">
            <Icon name={icons.check}/><span class="sr-only">"Recorded"</span>
          </span>
        } else if may_tick {
          <label>
            <input
              type="checkbox"
              aria-label="{row.name}, {dollars(row.price)}"
              checked={@ticks.has(row.product_id)}
              on.change={set_tick(row.product_id, checked)}
            />
          </label>
        } else {
          <span class="paper-box"></span>
        }
        "name" => {
          {row.name}
          if overcharges.get(row.product_id) is some(amount) {
            " " <strong class="over">"Would ring up {dollars(amount)} over its label"</strong>
          }
          if row.latest != row.price {
            " " <strong class="newer">"The latest is {dollars(row.latest)}"</strong>
          }
          if row.is_recorded {
            " " <span class="badge success" aria-hidden="true">"Recorded"</span>
          }
        }
        "was" => "{dollars(row.was)}"
        "price" => <strong>{dollars(row.price)}</strong>
        else => "{@table.cell_text(row, field)}"
      }
    }
  </data_table.Table>
}
