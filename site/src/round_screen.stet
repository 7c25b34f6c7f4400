// One round's sheet.
import extra/data_table { Query }
import ../../share/prices { dollars }
import ../../share/round_kinds { max_rows }
import ../../src/sheets { SheetRow }
import ./layout { Shell }
import ./round_words { round_title, signed_text }

view RoundScreen(store_id: Text, number: Int) at "/stores/{store_id}/rounds/{number}" in Shell {
  live sheet = await Server.sheets.get(store_id, number)
  live round = @sheet.round
  live outdated = @sheet.rows.count(row => row.latest != row.price)

  <title>"Round {number} at {@sheet.store}"</title>
  <header class="sheet-top">
    <hgroup>
      <h1>{round_title(@round)}</h1>
      <p>
        <a href="/stores/{store_id}">{@sheet.store}</a>
        " · Started by {signed_text(@round.started)}"
      </p>
    </hgroup>
  </header>
  if @outdated > 0 {
    <p class="alert warning">
      "A newer price has been announced for {@outdated.with_noun("product", "products")}. This round keeps the prices that it started with."
    </p>
  }
  <SheetTable rows={@sheet.rows}/>
}

// The order is the way round the store, so it can't be sorted away, and it's all on one page.
view SheetTable(rows: List<SheetRow>) {
  live columns = [
    data_table.column("aisle", "Aisle", sortable: false, cell_class: "aisle"),
    data_table.column("code", "Code", sortable: false, cell_class: "code"),
    data_table.column("name", "Product", sortable: false, cell_class: "name"),
    data_table.column("was", "Was", sortable: false, cell_class: "was"),
    data_table.column("price", "Put up", sortable: false, cell_class: "put-up"),
  ]
  live table =
    data_table.table(rows, row => row.product_id, @columns, Query { page_size: max_rows })

  <data_table.Table table={@table} label="Rows" cards={false} class="round-sheet">
    view cell(row, field) {
      match field {
        "name" => {
          {row.name}
          if row.latest != row.price {
            " " <strong class="newer">"The latest is {dollars(row.latest)}"</strong>
          }
        }
        "was" => "{dollars(row.was)}"
        "price" => <strong>{dollars(row.price)}</strong>
        else => "{@table.cell_text(row, field)}"
      }
    }
  </data_table.Table>
}
