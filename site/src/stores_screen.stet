// The pricing team's list of stores.
import editing { Draft }
import icons { Icon }
import extra/data_table { DataTable }
import widgets/dialog
import ../../src/board
import ../../src/stores { StoreDetails }
import ./layout { Field, FormButtons, Shell }
import ./price_views { StatusBadge }

view StoresScreen() at "/stores" in Shell {
  live all_stores = await Server.board.standings()
  live columns = [
    data_table.column("store.name", "Store"),
    data_table.column("status", "Status", searchable: false),
    data_table.column("tally.overcharging", "Overcharges"),
    data_table.column("tally.late", "Late"),
    data_table.column("tally.under_way", "On schedule"),
    data_table.actions_column("Edit"),
  ]
  live table = data_table.table(@all_stores, row => row.id, @columns, default_sort: "store.name")
  var is_adding = false
  var editing_id: Text? = none

  <title>"Stores"</title>
  <header>
    <h1>"Stores"</h1>
    <button class="primary" on.click={@is_adding = true}>
      <Icon name={icons.plus}/>
      "Add a store"
    </button>
  </header>
  <DataTable table={@table} label="Stores" empty="Add your first store to get started.">
    view cell(row, field) {
      match field {
        "store.name" => <a class="row-link" href="/stores/{row.id}">{row.store.name}</a>
        "status" => <StatusBadge
          status={row.status}
          retired={if row.store.is_closed { "Closed" } else { none }}
        />
        "actions" => <button
          class="ghost icon small"
          aria-label="Edit {row.store.name}"
          on.click={@editing_id = row.id}
        >
          <Icon name={icons.pencil}/>
        </button>
        else => "{@table.cell_text(row, field)}"
      }
    }
  </DataTable>
  if @is_adding { <NewStoreDialog on.close={@is_adding = false}/> }
  if @all_stores.first_where(it => it.id == @editing_id) is some(row) {
    <StoreEditor id={row.id} store={row.store} on.close={@editing_id = none}/>
  }
}

view NewStoreDialog(on.close) {
  <dialog.Dialog aria-label="New store" on.close={on.close()}>
    <form
      on.submit={
        _ = await Server.stores.add(form)
        on.close()
      }
    >
      <h2>"New store"</h2>
      <Field label="Name" name="name" required autofocus autocomplete="off"/>
      <p class="muted">
        "It's taken to have the latest announced prices on its labels and in its registers."
      </p>
      <FormButtons accept="Add" on.cancel={on.close()}/>
    </form>
  </dialog.Dialog>
}

view StoreEditor(id: Text, store: StoreDetails, on.close) {
  var draft = Draft.of(store)

  <dialog.Dialog aria-label="Edit this store" on.close={on.close()}>
    <form
      edits={edit @draft}
      key={id}
      on.submit={
        await Server.stores.update(id, form)
        on.close()
      }
    >
      <h2>"Edit this store"</h2>
      <Field label="Name" value={edit @draft.name} required autofocus autocomplete="off"/>
      <label><input type="checkbox" checked={edit @draft.is_closed}/> "Closed"</label>
      <p class="muted">
        "A closed store is never late. Any overcharge stays flagged until it's fixed."
      </p>
      <FormButtons accept="Save" on.cancel={on.close()}/>
    </form>
  </dialog.Dialog>
}
