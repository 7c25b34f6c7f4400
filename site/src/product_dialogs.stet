// The forms that add a product and edit one.
import editing { Draft }
import widgets/dialog
import widgets/toasts
import ../../src/products
import ../../src/state { Details }
import ./layout { Field, FormButtons, PriceField }

pub view NewProductDialog(on.close) {
  <dialog.Dialog aria-label="New product" on.close={on.close()}>
    <form
      on.submit={
        _ = await Server.products.add(form)
        toasts.show("The product has been added.", kind: :success)
        on.close()
      }
    >
      <h2>"New product"</h2>
      <Field label="Name" name="name" required autofocus autocomplete="off"/>
      <Field label="Code" name="code" required autocomplete="off"/>
      <Field label="Aisle (optional)" name="aisle"/>
      <PriceField label="Today's price"/>
      <p class="muted">
        "Every store is taken to have this price on its label and in its register."
      </p>
      <FormButtons accept="Add" on.cancel={on.close()}/>
    </form>
  </dialog.Dialog>
}

pub view ProductEditor(id: Text, details: Details, on.close) {
  var draft = Draft.of(details)

  <dialog.Dialog aria-label="Edit this product" on.close={on.close()}>
    <form
      edits={edit @draft}
      key={id}
      on.submit={
        await Server.products.update(id, form)
        on.close()
      }
    >
      <h2>"Edit this product"</h2>
      <Field label="Name" value={edit @draft.name} required autofocus autocomplete="off"/>
      <Field label="Code" value={edit @draft.code} required autocomplete="off"/>
      <Field label="Aisle (optional)" value={edit @draft.aisle}/>
      <label><input type="checkbox" checked={edit @draft.is_discontinued}/> "Discontinued"</label>
      <p class="muted">
        "That takes it off the stores' lists. Any overcharge stays flagged until it's fixed."
      </p>
      <FormButtons accept="Save" on.cancel={on.close()}/>
    </form>
  </dialog.Dialog>
}
