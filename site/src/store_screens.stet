// One store's screens, for its staff and the pricing team.
import extra/data_table { DataTable, Query }
import ../../share/prices { dollars }
import ../../src/checklist { Checklist }
import ../../src/records
import ../../src/sheets
import ./checklist_view { ChecklistView }
import ./entry_list { EntryList }
import ./layout { Shell }
import ./price_views { PriceAt, StatusBadge }
import ./round_words { round_title }
import ./signed_words { signed_text }

type Tab = to_do | rounds | prices | history

// A closed store's lists are empty however far behind it is, so they have to say why.
view ClosedNotice() {
  <p class="alert warning">"This store is marked as closed, so only overcharges are listed."</p>
}

view StoreHeader(id: Str, name: Str, tab: Tab) {
  <title>{name}</title>
  <header>
    <h1>{name}</h1>
    <nav class="store-tabs" aria-label="This store">
      <a href="/stores/{id}" aria-current={if tab is :to_do { "page" }}>
        "To do"
      </a>
      <a href="/stores/{id}/rounds" aria-current={if tab is :rounds { "page" }}>
        "Rounds"
      </a>
      <a href="/stores/{id}/prices" aria-current={if tab is :prices { "page" }}>
        "All prices"
      </a>
      <a href="/stores/{id}/history" aria-current={if tab is :history { "page" }}>
        "History"
      </a>
    </nav>
  </header>
}

view ChecklistScreen(id: Text) at "/stores/{id}" in Shell {
  live list = await Server.checklist.of_store(id)

  <StoreChecklist list={@list}/>
}

pub view StoreChecklist(list: Checklist) {
  <ChecklistView list={list}>
    <StoreHeader id={list.store_id} name={list.store} tab={:to_do}/>
    if list.is_closed { <ClosedNotice/> }
  </ChecklistView>
}

view RoundsScreen(id: Text, before: Text? = none) at "/stores/{id}/rounds" in Shell {
  live page = await Server.sheets.list(id, before)
  live columns = [
    data_table.column("kind", "Round", sortable: false, cell_class: "wrap"),
    data_table.column("size", "Products", sortable: false),
    data_table.column("started", "Started", cell_class: "wrap", has_data: false),
    data_table.column("finished", "Finished", cell_class: "wrap", has_data: false),
  ]

  // The server does the paging, so the table shows all that it's sent.
  live query = Query { page_size: max(1, @page.rounds.size) }
  live table = data_table.table(@page.rounds, round => "{round.number}", @columns, @query)

  <StoreHeader id={id} name={@page.store} tab={:rounds}/>
  <data_table.Table table={@table} label="Rounds" empty="No round has been started yet.">
    view cell(round, field) {
      match field {
        "kind" => <a class="row-link" href="/stores/{id}/rounds/{round.number}">
          {round_title(round)}
        </a>
        "started" => "{signed_text(round.started)}"
        "finished" => if round.finished is some(finished) {
          {signed_text(finished)}
        } else {
          <span class="badge hue-1">"Open"</span>
        }
        else => "{@table.cell_text(round, field)}"
      }
    }
  </data_table.Table>
  <nav class="row" aria-label="Pages">
    if before is not none { <a href="/stores/{id}/rounds">"Newest"</a> }
    if @page.older is some(older) {
      <a class="end" href="/stores/{id}/rounds?before={older}">"Older"</a>
    }
  </nav>
}

view PricesScreen(id: Text) at "/stores/{id}/prices" in Shell {
  live list = await Server.records.prices(id)
  live columns = [
    data_table.column("name", "Product", also_shows: ["code"]),
    data_table.column("aisle", "Aisle", filter: true),
    data_table.column("pair.label", "Label"),
    data_table.column("pair.register", "Register"),
    data_table.column("latest.price", "Announced"),
    data_table.column("status", "Status", searchable: false),
  ]
  live table =
    data_table.table(@list.lines, line => line.product_id, @columns, default_sort: "name")

  <StoreHeader id={id} name={@list.store} tab={:prices}/>
  if @list.is_closed {
    <ClosedNotice/>
    if @list.lines.is_empty() { return }
  }
  <DataTable table={@table} label="Prices" empty="There are no products yet.">
    view cell(line, field) {
      match field {
        "name" => <div class="two-lines">
          <a class="row-link" href="/stores/{id}/prices/{line.product_id}">{line.name}</a>
          <small>{line.code}</small>
        </div>
        "pair.label" => <PriceAt place={:label} price={line.pair.label}/>
        "pair.register" => <PriceAt place={:register} price={line.pair.register}/>
        "latest.price" => <strong>{dollars(line.latest.price)}</strong>
        "status" => <StatusBadge status={line.status} is_stocked={line.is_stocked}/>
        else => "{@table.cell_text(line, field)}"
      }
    }
  </DataTable>
}

view HistoryScreen(id: Text, before: Text? = none) at "/stores/{id}/history" in Shell {
  live page = await Server.records.history(id, before)

  <StoreHeader id={id} name={@page.store} tab={:history}/>
  <EntryList store_id={id} entries={@page.entries} names_products={true}/>
  <nav class="row" aria-label="Pages">
    if before is not none { <a href="/stores/{id}/history">"Newest"</a> }
    if @page.older is some(older) {
      <a class="end" href="/stores/{id}/history?before={older}">"Older"</a>
    }
  </nav>
}
