// The pricing team's list of accounts, with each person's role and store.
import icons { Icon }
import extra/data_table { DataTable, FilterOption }
import widgets/menus
import ../../src/account
import ../../src/people { Person }
import ../../src/roles { Role }
import ../../src/stores
import ./layout { Shell }
import ./people_dialogs { InviteDialog, PlaceDialog, role_title }

view PeopleScreen() at "/people" in Shell {
  live everyone = await Server.people.list()
  live all_stores = await Server.stores.list()
  live me = await Server.account.me()
  live is_admin = @me.role is :admin
  live role_options =
    Role.all.map(role => FilterOption { value: role.name, label: role_title(role) })
  live columns = [
    data_table.column("name", "Name", also_shows: ["email"]),
    data_table.column("role", "Role", options: @role_options),
    data_table.column("store", "Store", filter: true),
    data_table.column("account", "Account", has_data: false),
    data_table.actions_column("Changes"),
  ]
  live table = data_table.table(@everyone, person => person.id, @columns, default_sort: "name")
  var is_inviting = false
  var placing_id: Text? = none

  <title>"People"</title>
  <header>
    <hgroup>
      <h1>"People"</h1>
      <p>"Each person can confirm only for the store that they're placed in."</p>
    </hgroup>
    <button class="primary" on.click={@is_inviting = true}>
      <Icon name={icons.user_plus}/>
      "Invite someone"
    </button>
  </header>
  <DataTable table={@table} label="People">
    view cell(person, field) {
      match field {
        "name" => <div class="two-lines">{person.name} <small>{person.email}</small></div>
        "role" => "{role_title(person.role)}"
        "store" => <StoreCell person={person}/>
        "account" => <AccountBadge person={person}/>
        else => <PersonMenu
          person={person}
          is_admin={@is_admin}
          on.place={@placing_id = person.id}
        />
      }
    }
  </DataTable>
  if @is_inviting {
    <InviteDialog choices={@all_stores} is_admin={@is_admin} on.close={@is_inviting = false}/>
  }
  if @everyone.first_where(it => it.id == @placing_id) is some(person) {
    <PlaceDialog person={person} choices={@all_stores} on.close={@placing_id = none}/>
  }
}

view StoreCell(person: Person) {
  if person.store_id is none and person.role is :worker {
    <span class="badge warning">"Needs a store"</span>
  } else {
    {person.store}
  }
}

view AccountBadge(person: Person) {
  if person.is_disabled {
    <span class="status danger">"Disabled"</span>
  } else if person.is_invited {
    <span class="status">"Invited"</span>
  } else {
    <span class="status success">"Active"</span>
  }
}

view PersonMenu(person: Person, is_admin: Bool, on.place) {
  if not person.may_place and not person.may_change { return }
  <menus.Menu class="ghost icon small" aria-label="Change {person.email}">
    view label() { <Icon name={icons.ellipsis}/> }
    if person.may_place {
      <menus.MenuItem on.click={on.place()}>"Choose a store"</menus.MenuItem>
    }
    if person.may_change {
      for role in Role.all.filter(it => is_admin and it != person.role) key role {
        <menus.MenuItem on.click={await Server.people.set_role(person.id, role)}>
          "Make {role_title(role).lower_ascii()}"
        </menus.MenuItem>
      }
      <menus.MenuItem
        on.click={await Server.people.set_disabled(person.id, not person.is_disabled)}
      >
        if person.is_disabled { "Enable" } else { "Disable" }
      </menus.MenuItem>
      if person.is_invited {
        <menus.MenuItem on.click={await Server.people.withdraw(person.id)}>
          "Withdraw the invitation"
        </menus.MenuItem>
      }
    }
  </menus.Menu>
}
