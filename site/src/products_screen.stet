// The pricing team's list of products, with how far each latest price has got.
import icons { Icon }
import extra/data_table { DataTable }
import ../../share/prices { dollars }
import ../../src/products
import ./layout { Shell }
import ./price_views { StatusBadge }
import ./product_dialogs { NewProductDialog }
import ./progress_bar { ProgressBar }

view ProductsScreen() at "/products" in Shell {
  live all_products = await Server.products.list()
  live columns = [
    data_table.column("details.name", "Product", also_shows: ["details.code"]),
    data_table.column("details.aisle", "Aisle", filter: true),
    data_table.column("price", "Price"),
    data_table.column("status", "Status", searchable: false),
    data_table.column("bar", "Stores up to date", has_data: false),
  ]
  live table =
    data_table.table(@all_products, product => product.id, @columns, default_sort: "status")
  var is_adding = false

  <title>"Products"</title>
  <header>
    <hgroup>
      <h1>"Products"</h1>
      <p>"Open a product to announce a new price for it."</p>
    </hgroup>
    <a class="button" href="/products/paste">
      <Icon name={icons.clipboard_paste}/>"Paste a price list"
    </a>
    <button class="primary" on.click={@is_adding = true}>
      <Icon name={icons.plus}/>"Add a product"
    </button>
  </header>
  <DataTable table={@table} label="Products" empty="Add your first product to get started.">
    view cell(product, field) {
      match field {
        "details.name" => <div class="two-lines">
          <a class="row-link" href="/products/{product.id}">{product.details.name}</a>
          <small>{product.details.code}</small>
        </div>
        "price" => <strong>{dollars(product.price)}</strong>
        "status" => <StatusBadge
          status={product.status}
          retired={if product.details.is_discontinued { "Discontinued" } else { none }}
        />
        "bar" => if not product.details.is_discontinued {
          <ProgressBar progress={product.progress}/>
        }
        else => "{@table.cell_text(product, field)}"
      }
    }
  </DataTable>
  if @is_adding { <NewProductDialog on.close={@is_adding = false}/> }
}
