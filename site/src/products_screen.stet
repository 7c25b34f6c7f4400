// The pricing team's list of products, with how far each latest price has got.
import icons { Icon }
import extra/data_table { DataTable }
import widgets/dialog
import widgets/toasts
import ../../share/prices { dollars }
import ../../src/products
import ./layout { Field, FormButtons, Shell }
import ./price_views { StatusBadge }
import ./progress_bar { ProgressBar }

view ProductsScreen() at "/products" in Shell {
  live all_products = await Server.products.list()
  live columns = [
    data_table.column("name", "Product", also_shows: ["code"]),
    data_table.column("aisle", "Aisle", filter: true),
    data_table.column("price", "Price"),
    data_table.column("status", "Status", searchable: false),
    data_table.column("progress", "Stores up to date", has_data: false),
  ]
  live table =
    data_table.table(@all_products, product => product.id, @columns, default_sort: "status")
  var is_adding = false

  <title>"Products"</title>
  <header>
    <hgroup>
      <h1>"Products"</h1>
      <p>"Open a product to announce a new price for it."</p>
    </hgroup>
    <button class="primary" on.click={@is_adding = true}>
      <Icon name={icons.plus}/>"Add a product"
    </button>
  </header>
  <DataTable table={@table} label="Products" empty="Add your first product to get started.">
    view cell(product, field) {
      match field {
        "name" => <div class="two-lines">
          <a class="row-link" href="/products/{product.id}">{product.name}</a>
          <small>{product.code}</small>
        </div>
        "price" => <strong>{dollars(product.price)}</strong>
        "status" => <StatusBadge status={product.status}/>
        "progress" => <ProgressBar tally={product.tally} total={product.store_count}/>
        else => "{@table.cell_text(product, field)}"
      }
    }
  </DataTable>
  if @is_adding { <NewProductDialog on.close={@is_adding = false}/> }
}

view NewProductDialog(on.close) {
  <dialog.Dialog aria-label="New product" on.close={on.close()}>
    <form
      on.submit={
        _ = await Server.products.add(form)
        toasts.show("The product has been added.", kind: :success)
        on.close()
      }
    >
      <h2>"New product"</h2>
      <Field label="Name" name="name" required autofocus autocomplete="off"/>
      <Field label="Code" name="code" required autocomplete="off"/>
      <Field label="Aisle (optional)" name="aisle"/>
      <Field label="Today's price" name="price" inputmode="decimal" required autocomplete="off"/>
      <p class="muted">
        "Every store is taken to have this price on its label and in its register."
      </p>
      <FormButtons accept="Add" on.cancel={on.close()}/>
    </form>
  </dialog.Dialog>
}
