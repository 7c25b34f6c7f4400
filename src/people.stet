// What staff and admins do to other people's accounts. Each can change those of a lower rank, and
// admins can also demote or disable each other. Nobody can change their own, so an admin is always
// left.
//
// Nothing here sets a password or an address, since whoever can do that can sign in as anyone, and
// read what's private to them. People choose their own passwords, by a link that's mailed to them.
import calls { Edit }
import fields
import server/backend { After, Staff, Tx, User }
import server/members
import server/password_reset
import ./access
import ./account
import ./account { UserName }
import ./account_mail
import ./roles
import ./roles { Role }
import ./state { database, Sponsors, State }

// If the role went to whoever joined first, a stranger could take over a new server. If no admin
// can sign in, a new ADMIN_EMAIL adds another, who can then disable the old ones.
pub fn add_first_admin() {
  members.add_admin_from_env_with(
    "ADMIN_EMAIL",
    "ADMIN_PASSWORD",
    database,
    Role.admin.rank,
    (draft, admin) => { draft.state.names.insert(admin.id, "Admin") },
  )
}

pub data Person {
  key id: Text,
  name: Text,
  email: Text,
  role: Role,
  store_id: Text?,
  store: Text,
  is_invited: Bool,
  is_disabled: Bool,
  may_change: Bool,
  may_place: Bool,
}

pub Person is fields.Fields

export query list(staff: Staff) -> List<Person> {
  db = database.state()
  database.members().list().items.map(member => {
    store_id = db.placements.get(member.id)
    Person {
      id: member.id,
      name: account.name_of(db, member.id),
      email: member.name,
      role: roles.with_rank(member.role),
      store: if store_id is some(id) { db.stores.get(id)?.name else "" } else { "" },
      store_id,
      is_invited: member.invited,
      is_disabled: member.disabled,
      may_change: member.role < staff.role
        or (member.role == staff.role and staff.role >= Role.admin.rank and member.id != staff.id),
      may_place: access.may_place(staff.id, staff.role, member.id, member.role),
    }
  })
}

// Says which store someone works in, if any. That's the only one that they can confirm for.
export mutation place(
  staff: Staff,
  edit db: State,
  edit tx: Tx,
  id: Text,
  change: Edit<Text?>,
) -> Text? {
  store_id = change.over(db.placements.get(id))
  put_in_store(edit db, tx, staff, id, store_id)
  store_id
}

fn put_in_store(edit db: State, tx: Tx, staff: Staff, id: Str, store_id: Text?) {
  claim if succeeds and tx.role == Role.pricing.rank {
    tx.members.get(id) is some(person) and person.role <= Role.worker.rank
  }

  member = tx.members.get(id) else fail calls.not_found("That person has been removed.")
  if not access.may_place(tx.user_id, tx.role, id, member.role) {
    fail calls.forbidden("Only an admin can place someone who isn't store staff.")
  }

  if store_id is some(chosen) {
    _ = access.store(db, User.of_staff(staff), chosen)
    db.placements.put(id, chosen)
  } else {
    db.placements.remove(id)
  }
}

// Adds a member, and mails them a link. Until they've used it, inviting them again sends a new one.
// Checking the mail settings needs a port, which a transaction can't use. So this returns `After`,
// and Invitation's `save` is the transaction.
export mutation invite(
  _: Staff,
  name: UserName,
  email: Text,
  role: Role,
  store_id: Text?,
) -> After<Invitation, ()> {
  account_mail.check_can_send()
  After(Invitation { name, email, role, store_id })
}

data Invitation { name: UserName, email: Text, role: Role, store_id: Text? }

Invitation is backend.Change {
  fn save(self, staff: Staff, edit db: State, edit tx: Tx) {
    claim if succeeds { @role is :worker or staff.role >= Role.admin.rank }

    if @role is not :worker { roles.check_at_least(staff.role, :admin) }
    member = password_reset.invite(edit tx, @email, members.as_staff(staff), database)
    members.set_role(edit tx, member.id, @role.rank, members.as_staff(staff), database)
    db.names.put(member.id, @name)
    db.sponsors.put(member.id, Sponsors { sender: tx.user_id })
    put_in_store(edit db, tx, staff, member.id, @store_id)
  }
}

// Removes someone who hasn't accepted, which ends their link and frees their address.
export mutation withdraw(staff: Staff, edit db: State, edit tx: Tx, id: Text) {
  remove_invitee(edit db, edit tx, staff, id)
}

fn remove_invitee(edit db: State, edit tx: Tx, staff: Staff, id: Str) {
  put_in_store(edit db, tx, staff, id, none)
  members.withdraw_invitation(edit tx, id, members.as_staff(staff), database)
  db.names.remove(id)
  db.sponsors.remove(id)
}

// The open invitations that rest on someone, and that they couldn't send with `rank`.
fn lapsed_invitations(db: State, tx: Tx, sponsor_id: Str, rank: Int) -> List<Text> {
  claim every id: Text {
    result.has(id)
      == (db.sponsors.row(id) is some(row)
        and (row.sender == sponsor_id or row.raiser == sponsor_id)
        and tx.members.get(id) is some(person)
        and person.invited
        and rank
          < if person.role == Role.worker.rank { Role.pricing.rank } else { Role.admin.rank })
  }

  db.sponsors.all().keys().filter(id => {
    db.sponsors.get(id) is some(row)
      and (row.sender == sponsor_id or row.raiser == sponsor_id)
      and tx.members.get(id) is some(person)
      and person.invited
      and not access.may_invite(rank, person.role)
  })
}

fn withdraw_lapsed(edit db: State, edit tx: Tx, staff: Staff, sponsor_id: Str, rank: Int) {
  for id in lapsed_invitations(db, tx, sponsor_id, rank) {
    invariant tx.role >= Role.admin.rank
      or db.placements.row(tx.user_id) == (old db).placements.row(tx.user_id)

    remove_invitee(edit db, edit tx, staff, id)
  }
}

export mutation set_role(staff: Staff, edit db: State, edit tx: Tx, id: Text, role: Role) {
  claim if succeeds { staff.role >= Role.admin.rank }

  roles.check_at_least(staff.role, :admin)
  was = tx.members.get(id)
  members.set_role(edit tx, id, role.rank, members.as_staff(staff), database)
  person = was else panic("set_role refuses an unknown id")
  if role.rank < person.role { withdraw_lapsed(edit db, edit tx, staff, id, role.rank) }

  // Its sender may never have been able to offer this role.
  if role.rank > person.role and person.invited {
    _ = db.sponsors.update(id, row => { row.raiser = tx.user_id })
  }
}

// For someone who has left. They're signed out and can't sign in, and their rows stay.
export mutation set_disabled(
  staff: Staff,
  edit db: State,
  edit tx: Tx,
  id: Text,
  is_disabled: Bool,
) {
  if is_disabled {
    members.disable(edit tx, id, members.as_staff(staff), database)
    withdraw_lapsed(edit db, edit tx, staff, id, Role.worker.rank)  // Store staff invite nobody.
  } else {
    members.enable(edit tx, id, members.as_staff(staff), database)
  }
}
