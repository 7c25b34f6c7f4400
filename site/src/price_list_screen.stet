// The pricing team pastes a list of prices, reviews it, and announces it.
import calls
import router
import extra/data_table
import widgets/toasts
import ../../share/prices { dollars }
import ../../src/price_list { Effect, PlannedRow }
import ./layout { Shell }
import ./list_review { Review }
import ./price_views { change_text }
import ./terms_fields { Terms, TermsFields, usual_terms }

const example = "041303, 3.99\n725110, 9.49\n209941, 5.49, Sourdough loaf, Bakery"

view PriceListScreen() at "/products/paste" in Shell {
  var text = ""
  var is_editing = true

  // These last from the first review until the list is announced.
  var review: Review? = none
  var terms: Terms? = none

  fn show_review() {
    if @review is none { @review = Review(await Server.price_list.latest_numbers()) }
    rows = await Server.price_list.review(@text)
    if edit @review is some(review) { review.update(rows) }
    @is_editing = false
    if @terms is none { @terms = usual_terms() }
  }

  <title>"Paste a price list"</title>
  <hgroup>
    <h1>"Paste a price list"</h1>
    <p>"Each row has a code and a price. For a product that's new, add its name and its aisle."</p>
  </hgroup>
  if not @is_editing and @review is some(review) and @terms is some(terms) {
    <ReviewStep
      text={@text}
      review={review}
      terms={edit terms}
      on.back={@is_editing = true}
      on.refresh={await show_review()}
    />
  } else {
    <form on.submit={await show_review()}>
      <label>
        "Rows from a spreadsheet"
        <textarea
          class="price-list"
          name="text"
          value={edit @text}
          placeholder={example}
          required
          autofocus
        ></textarea>
      </label>
      <footer><button class="primary">"Review"</button></footer>
    </form>
  }
}

view ReviewStep(text: Text, review: Review, edit terms: Terms, on.back, on.refresh) {
  live rows = review.rows
  live problems = @rows.count(row => row.effect is :problem(_))
  live changes = @rows.count(row => row.effect is :change(..))
  live additions = @rows.count(row => row.effect is :new_product(..))

  <dl class="stats">
    <div><dt>"Price changes"</dt><dd>"{@changes}"</dd></div>
    <div><dt>"New products"</dt><dd>"{@additions}"</dd></div>
    <div><dt>"Unchanged"</dt><dd>"{@rows.count(row => row.effect is :unchanged)}"</dd></div>
    <div><dt>"Problems"</dt><dd class.danger={@problems > 0}>"{@problems}"</dd></div>
  </dl>
  <ReviewTable rows={@rows}/>
  <form
    class="short-form"
    on.submit={
      // allow(unchecked-edit): These rows are a copy in a var, which no refresh changes.
      await Server.price_list.announce(text, calls.Seen.of(@rows), form) catch refusal {
        if refusal.code == "changed_elsewhere" { await on.refresh() }
        fail refusal
      }
      toasts.show("The list has been announced.", kind: :success)
      router.push("/products")
    }
  >
    if @problems > 0 {
      <p class="alert danger">"Nothing is announced until every row is right."</p>
    } else {
      <TermsFields terms={edit @terms}/>
    }
    if not review.changed.is_empty() { <ChangedPrices rows={review.changed}/> }
    <footer>
      <button class="primary" disabled={@problems > 0 or @changes + @additions == 0}>
        "Announce"
      </button>
      <button type="button" on.click={on.back()}>"Edit the list"</button>
    </footer>
  </form>
}

// This is beside Announce, since the table may have these rows on any of its pages.
view ChangedPrices(rows: List<PlannedRow>) {
  live count = rows.size.with_noun("product's price has", "products' prices have")

  <div class="alert warning changed" role="alert">
    <h2>"{@count} changed during this review"</h2>
    <ul>
      for row in rows {
        latest = row.product?.latest else continue
        <li>
          "{row.name} ({row.code}) is now "
          <strong>{dollars(latest.price)}</strong>
          match row.effect {
            :change(_, _, price) => ". This list makes it {dollars(price)}."
            :unchanged => ". This list leaves it there."
            :problem(_) | :new_product(..) => "."
          }
        </li>
      }
    </ul>
  </div>
}

view ReviewTable(rows: List<PlannedRow>) {
  live columns = [
    data_table.column("code", "Code"),
    data_table.column("name", "Product"),
    data_table.column("effect", "What happens", cell_class: "wrap"),
    data_table.column("number", "Row"),
  ]

  // An Effect's first case is a problem, so those come first.
  live table = data_table.table(rows, row => "{row.number}", @columns, default_sort: "effect")

  <data_table.Table table={@table} label="Rows">
    view cell(row, field) {
      if field == "effect" {
        <EffectText effect={row.effect}/>
      } else {
        "{@table.cell_text(row, field)}"
      }
    }
  </data_table.Table>
  if @table.page_count > 1 { <data_table.Footer table={@table}/> }
}

view EffectText(effect: Effect) {
  match effect {
    :problem(why) => <span class="danger">{why}</span>
    :change(_, was, price) => <span>
      <strong>"{dollars(was.price)} → {dollars(price)}"</strong>
      " {change_text(was.price, price)}"
    </span>
    :new_product(details, price) => <span>
      "New, at "
      <strong>{dollars(price)}</strong>
      if details.aisle.is_blank() { ", with no aisle" } else { ", in the aisle “{details.aisle}”" }
    </span>
    :unchanged => <span class="muted">"Already at this price"</span>
  }
}
