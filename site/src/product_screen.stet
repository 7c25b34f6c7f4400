// One product: each store's pair of prices and next step, and the prices announced so far.
import icons { Icon }
import extra/data_table
import ../../share/prices { Price, dollars }
import ../../src/rollout { AtStore }
import ./announce_dialog { AnnounceDialog }
import ./product_dialogs { ProductEditor }
import ./layout { Shell }
import ./price_history { PriceHistory }
import ./price_views {
  PriceAt, StatusBadge, code_and_aisle, deadline_text, next_step_text, skipped_text, when,
}

view ProductScreen(id: Text) at "/products/{id}" in Shell {
  live product = await Server.rollout.of_product(id)
  live details = @product.details
  var is_announcing = false
  var is_editing = false

  <title>{@details.name}</title>
  <header>
    <hgroup>
      <h1>
        {@details.name} " " <span class="latest-price">{dollars(@product.latest.price)}</span>
      </h1>
      <p>{code_and_aisle(@details.code, @details.aisle)}</p>
    </hgroup>
    <button class="ghost" on.click={@is_editing = true}><Icon name={icons.pencil}/>"Edit"</button>
    if @details.is_discontinued {
      <span class="badge">"Discontinued"</span>
    } else {
      <button class="primary" on.click={@is_announcing = true}>
        <Icon name={icons.megaphone}/>
        "Announce a new price"
      </button>
    }
  </header>
  <div class="with-history">
    <section class="cards">
      <h2>"In the stores"</h2>
      <StoreTable product_id={id} stores={@product.stores} target={@product.latest.price}/>
    </section>
    <section class="cards">
      <h2>"Announced prices"</h2>
      <PriceHistory history={@product.history}/>
    </section>
  </div>
  if @is_editing {
    <ProductEditor id={id} details={@details} on.close={@is_editing = false}/>
  }
  if @is_announcing {
    <AnnounceDialog id={id} product={@product} on.close={@is_announcing = false}/>
  }
}

view StoreTable(product_id: Text, stores: List<AtStore>, target: Price) {
  live columns = [
    data_table.column("store", "Store"),
    data_table.column("pair.label", "Label"),
    data_table.column("pair.register", "Register"),
    data_table.column("status", "Status"),
    data_table.column("next", "Next step", has_data: false),
  ]
  live table = data_table.table(stores, row => row.store_id, @columns, default_sort: "status")

  <data_table.Table table={@table} label="Stores" empty="No store is selling this.">
    view cell(row, field) {
      match field {
        "store" => <a class="row-link" href="/stores/{row.store_id}/prices/{product_id}">
          {row.store}
        </a>
        "pair.label" => <PriceAt place={:label} price={row.pair.label}/>
        "pair.register" => <PriceAt place={:register} price={row.pair.register}/>
        "status" => <StatusBadge status={row.status} is_stocked={row.is_stocked}/>
        else => <NextStep row={row} target={target}/>
      }
    }
  </data_table.Table>
  if @table.page_count > 1 { <data_table.Footer table={@table}/> }
}

view NextStep(row: AtStore, target: Price) {
  if row.status is :done | :not_stocked { return }
  <div class="two-lines">
    <span class="next-step">{next_step_text(row.pair, target)}</span>
    <small>{deadline_text(row.status, row.due)}</small>
    if row.skipped > 0 { <small>{skipped_text(row.skipped)}</small> }
  </div>
}
