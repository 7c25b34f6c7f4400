// The pricing team pastes a list of prices, reviews it, and announces it.
import calls
import router
import extra/data_table
import widgets/toasts
import ../../share/prices { dollars }
import ../../src/price_list { Effect, PlannedRow }
import ./announce_dialog { Terms, TermsFields, usual_terms }
import ./layout { Shell }
import ./price_views { change_text }

const example = "041303, 3.99\n725110, 9.49\n209941, 5.49, Sourdough loaf, Bakery"

view PriceListScreen() at "/products/paste" in Shell {
  var text = ""
  var rows: List<PlannedRow>? = none
  var terms: Terms? = none  // These last from the first review until the list is announced.

  fn review() {
    @rows = await Server.price_list.review(@text)
    if @terms is none { @terms = usual_terms() }
  }

  <title>"Paste a price list"</title>
  <hgroup>
    <h1>"Paste a price list"</h1>
    <p>"Each row has a code and a price. For a product that's new, add its name and its aisle."</p>
  </hgroup>
  if @rows is some(planned) and @terms is some(terms) {
    <Review text={@text} rows={planned} terms={edit terms} on.back={@rows = none} on.refresh={@rows = value}/>
  } else {
    <form on.submit={await review()}>
      <label>
        "Rows from a spreadsheet"
        <textarea
          class="price-list"
          name="text"
          value={edit @text}
          placeholder={example}
          required
          autofocus
        ></textarea>
      </label>
      <footer><button class="primary">"Review"</button></footer>
    </form>
  }
}

view Review(text: Text, rows: List<PlannedRow>, edit terms: Terms, on.back, on.refresh: List<PlannedRow>) {
  live problems = rows.count(row => row.effect is :problem(_))
  live changes = rows.count(row => row.effect is :change(..))
  live additions = rows.count(row => row.effect is :new_product(..))

  <dl class="stats">
    <div><dt>"Price changes"</dt><dd>"{@changes}"</dd></div>
    <div><dt>"New products"</dt><dd>"{@additions}"</dd></div>
    <div><dt>"Unchanged"</dt><dd>"{rows.count(row => row.effect is :unchanged)}"</dd></div>
    <div><dt>"Problems"</dt><dd class.danger={@problems > 0}>"{@problems}"</dd></div>
  </dl>
  <ReviewTable rows={rows}/>
  <form
    class="short-form"
    on.submit={
      // allow(unchecked-edit): These rows are a copy in a var, which no refresh changes.
      await Server.price_list.announce(text, calls.Seen.of(rows), form) catch refusal {
        if refusal.code == "changed_elsewhere" { on.refresh(await Server.price_list.review(text)) }
        fail refusal
      }
      toasts.show("The list has been announced.", kind: :success)
      router.push("/products")
    }
  >
    if @problems > 0 {
      <p class="alert danger">"Nothing is announced until every row is right."</p>
    } else {
      <TermsFields terms={edit @terms}/>
    }
    <footer>
      <button class="primary" disabled={@problems > 0 or @changes + @additions == 0}>
        "Announce"
      </button>
      <button type="button" on.click={on.back()}>"Edit the list"</button>
    </footer>
  </form>
}

view ReviewTable(rows: List<PlannedRow>) {
  live columns = [
    data_table.column("code", "Code"),
    data_table.column("name", "Product"),
    data_table.column("effect", "What happens", cell_class: "wrap"),
    data_table.column("number", "Row"),
  ]

  // An Effect's first case is a problem, so those come first.
  live table = data_table.table(rows, row => "{row.number}", @columns, default_sort: "effect")

  <data_table.Table table={@table} label="Rows">
    view cell(row, field) {
      if field == "effect" {
        <EffectText effect={row.effect}/>
      } else {
        "{@table.cell_text(row, field)}"
      }
    }
  </data_table.Table>
  if @table.page_count > 1 { <data_table.Footer table={@table}/> }
}

view EffectText(effect: Effect) {
  match effect {
    :problem(why) => <span class="danger">{why}</span>
    :change(_, was, price) => <span>
      <strong>"{dollars(was.price)} → {dollars(price)}"</strong>
      " {change_text(was.price, price)}"
    </span>
    :new_product(details, price) => <span>
      "New, at "
      <strong>{dollars(price)}</strong>
      if details.aisle.is_blank() { ", with no aisle" } else { ", in the aisle “{details.aisle}”" }
    </span>
    :unchanged => <span class="muted">"Already at this price"</span>
  }
}
