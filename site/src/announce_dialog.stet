// The form for a new price, which shows what each store would be told to do.
import calls
import widgets/dialog
import widgets/toasts
import ../../share/prices { Price, dollars }
import ../../src/announcing
import ../../src/rollout { AtStore, Rollout }
import ./layout { FormButtons, PriceField }
import ./price_views { change_text, order_text, status_title }
import ./terms_fields { TermsFields, usual_terms }

pub view AnnounceDialog(id: Text, product: Rollout, on.close) {
  live decision = calls.deciding_on(product.latest)
  var new_price: Price? = none
  var terms = usual_terms()

  <dialog.Dialog aria-label="Announcement" on.close={on.close()}>
    <form
      on.submit={
        await Server.announcing.announce(id, @decision.seen, form)
        toasts.show("The new price has been announced.", kind: :success)
        on.close()
      }
    >
      <hgroup>
        <h2>{product.details.name}</h2>
        <p>"The latest price is {dollars(product.latest.price)}."</p>
      </hgroup>
      <PriceField label="New price" autofocus value={edit @new_price}/>
      if @new_price is some(price) and price != product.latest.price {
        <Preview was={product.latest.price} price={price} stores={product.stores}/>
      }
      <TermsFields terms={edit @terms}/>
      <FormButtons accept="Announce" on.cancel={on.close()}/>
    </form>
  </dialog.Dialog>
}

view Preview(was: Price, price: Price, stores: List<AtStore>) {
  live orders = stores.map(store => order_at(store, price)).sorted()

  <div class="preview" role="status">
    <strong>{change_text(was, price)}</strong>
    for order in Set.of(@orders) {
      <span>"{order}: {@orders.count(it => it == order).with_noun("store", "stores")}"</span>
    }
  </div>
}

fn order_at(store: AtStore, price: Price) -> Text {
  if store.status is :not_stocked {
    status_title(store.status)
  } else {
    order_text(store.pair, price)
  }
}
