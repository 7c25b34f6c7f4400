// The pricing team's list of stores.
import icons { Icon }
import extra/data_table { DataTable }
import widgets/dialog
import ../../src/board
import ../../src/stores
import ./layout { Field, FormButtons, Shell }
import ./price_views { StatusBadge }

view StoresScreen() at "/stores" in Shell {
  live all_stores = await Server.board.standings()
  live columns = [
    data_table.column("name", "Store"),
    data_table.column("status", "Status", searchable: false),
    data_table.column("tally.overcharging", "Overcharges"),
    data_table.column("tally.late", "Late"),
    data_table.column("tally.under_way", "On schedule"),
  ]
  live table = data_table.table(@all_stores, store => store.id, @columns, default_sort: "name")
  var is_adding = false

  <title>"Stores"</title>
  <header>
    <h1>"Stores"</h1>
    <button class="primary" on.click={@is_adding = true}>
      <Icon name={icons.plus}/>
      "Add a store"
    </button>
  </header>
  <DataTable table={@table} label="Stores" empty="Add your first store to get started.">
    view cell(store, field) {
      match field {
        "name" => <a class="row-link" href="/stores/{store.id}">{store.name}</a>
        "status" => <StatusBadge status={store.status}/>
        else => "{@table.cell_text(store, field)}"
      }
    }
  </DataTable>
  if @is_adding { <NewStoreDialog on.close={@is_adding = false}/> }
}

view NewStoreDialog(on.close) {
  <dialog.Dialog aria-label="New store" on.close={on.close()}>
    <form
      on.submit={
        _ = await Server.stores.add(form)
        on.close()
      }
    >
      <h2>"New store"</h2>
      <Field label="Name" name="name" required autofocus autocomplete="off"/>
      <FormButtons accept="Add" on.cancel={on.close()}/>
    </form>
  </dialog.Dialog>
}
