// The forms that invite someone, and place them in a store.
import editing { Draft }
import widgets/dialog
import widgets/toasts
import ../../src/people { Person }
import ../../src/roles { Role }
import ../../src/stores { ListedStore }
import ./layout { Field, FormButtons }

pub table role_title(role: Role) -> Str {
  :worker  => "Store staff"
  :pricing => "Pricing team"
  :admin   => "Admin"
}

pub view InviteDialog(choices: List<ListedStore>, is_admin: Bool, on.close) {
  <dialog.Dialog aria-label="Invitation" on.close={on.close()}>
    <form
      on.submit={
        await Server.people.invite(form)
        toasts.show("The invitation is on its way.", kind: :success)
        on.close()
      }
    >
      <h2>"Invitation"</h2>
      <Field label="Their name" name="name" required autocomplete="off" autofocus/>
      <Field label="Their email" name="email" type="email" required autocomplete="off"/>
      <label>
        "Their role"
        <select name="role">
          for role in Role.all.filter(it => is_admin or it is :worker) key role {
            <option value={role}>{role_title(role)}</option>
          }
        </select>
      </label>
      <label>
        "Their store" <select name="store_id"><StoreOptions choices={choices}/></select>
      </label>
      if is_admin {
        <p class="muted">"An admin can demote or disable any other admin, including you."</p>
      }
      <FormButtons accept="Invite" on.cancel={on.close()}/>
    </form>
  </dialog.Dialog>
}

pub view PlaceDialog(person: Person, choices: List<ListedStore>, on.close) {
  var draft = Draft.of(person.store_id)

  <dialog.Dialog aria-label="{person.name}'s store" on.close={on.close()}>
    <form
      edits={edit @draft}
      key={person.id}
      on.submit={
        await Server.people.place(person.id, form)
        on.close()
      }
    >
      <h2>"{person.name}'s store"</h2>
      <label>
        "Works at" <select value={edit @draft}><StoreOptions choices={choices}/></select>
      </label>
      <FormButtons accept="Save" on.cancel={on.close()}/>
    </form>
  </dialog.Dialog>
}

view StoreOptions(choices: List<ListedStore>) {
  <option value="">"No store"</option>
  for store in choices { <option value={store.id}>{store.name}</option> }
}
