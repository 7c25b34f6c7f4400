import test_tabs { css, in_row }
import server/saved_state
import server/scenarios { TestClient, anonymous, checkpoint, wait }
import ./account { mailed_code, signed_in }
import ./group { Worker, small_group, worker_at }
import ./home
import ./main { play }
import ./people
import ./reset
import ./roles { Role }

// Returns someone whom the admin has invited, and their account's id.
pub fn invited(name: Str, role: Role = :worker, store_id: Text? = none) -> (TestClient, Text) {
  (admin, since) = (signed_in("admin"), checkpoint())
  admin.send(Server.people.invite(name, "{name}@example.com", role, store_id))
  anonymous().send(Server.reset.set_password(mailed_code(name, since), "a-password"))
  (signed_in(name), id_of(admin, name))
}

pub fn id_of(staff: TestClient, name: Str) -> Text {
  everyone = staff.send(Server.people.list())
  copy (everyone.first_where(it => it.email == "{name}@example.com") else panic("not listed")).id
}

test "an admin invites someone as staff, demotes them, and disables them"
    with scenarios, test_tabs {
  play(() => {
    (office, since) = (signed_in("admin").open_tab("/account"), checkpoint())
    office.click("People")
    office.click("Invite someone")
    office.type("Their name", "ann")
    office.type("Their email", "ann@example.com")
    office.type("Their role", "pricing")
    office.click("Invite")
    anonymous().send(Server.reset.set_password(mailed_code("ann", since), "a-password"))

    ann = signed_in("ann")
    expect ann.send(Server.people.list()).size == 2
    office.click("Change ann@example.com")
    office.click("Make store staff")
    expect ann.send(Server.people.list()) fails e and e.kind is :forbidden
    office.click("Change ann@example.com")
    office.click("Disable")
    expect ann.send(Server.people.list()) fails e and e.kind is :signed_out
  })
}

test "staff can't give a role, or change their equals or an admin" with scenarios {
  play(() => {
    ((ann, _), _) = (invited("ann", :pricing), invited("bo", :pricing))
    inviting = Server.people.invite("cy", "cy@example.com", :pricing, none)
    expect ann.send(inviting) fails e and e.kind is :forbidden
    for person in ann.send(Server.people.list()) {
      expect ann.send(Server.people.set_disabled(person.id, true)) fails e and e.kind is :forbidden
    }
  })
}

test "an admin can disable another, even the first, but not themselves" with scenarios {
  play(() => {
    ((ann, ann_id), first) = (invited("ann", :admin), signed_in("admin"))
    ann.send(Server.people.set_disabled(id_of(ann, "admin"), true))
    expect first.send(Server.people.list()) fails e and e.kind is :signed_out
    expect ann.send(Server.people.set_disabled(ann_id, true)) fails e and e.kind is :forbidden
  })
}

test "the pricing team invites someone to a store, and moves them to another"
    with scenarios, test_tabs {
  play(() => {
    group = small_group()
    office = invited("pat", :pricing).0.open_tab("/people")
    office.click("Invite someone")
    office.type("Their name", "Ann")
    office.type("Their email", "ann@example.com")
    office.type("Their store", group.harbor)
    office.click("Invite")
    expect office.texts(in_row("Ann", css("td")))[1..4] == ["Store staff", "Harbor", "Invited"]

    office.click("Change ann@example.com")
    office.click("Choose a store")
    office.type("Works at", group.mill_road)
    office.click("Save")
    expect office.texts(in_row("Ann", css("td")))[2] == "Mill Road"
    expect not office.is_visible("Change pat@example.com")
  })
}

test "only an admin places someone who isn't store staff" with scenarios {
  play(() => {
    group = small_group()
    ((pat, pat_id), (ann, ann_id)) = (invited("pat", :pricing), invited("ann"))
    to_harbor = Edit.of(none, some(group.harbor))
    for id in [copy pat_id, invited("sam", :pricing).1, id_of(pat, "admin")] {
      expect pat.send(Server.people.place(id, to_harbor)) fails e and e.kind is :forbidden
    }

    expect ann.send(Server.people.place(ann_id, to_harbor)) fails e and e.kind is :forbidden
    expect pat.send(Server.people.place(ann_id, Edit.of(none, some("nowhere")))) fails e
      and e.kind is :not_found
    expect pat.send(Server.people.list()).filter(it => it.may_place).map(it => it.name) == ["ann"]
    _ = group.admin.send(Server.people.place(pat_id, to_harbor))
  })
}

test "the pricing team can't use an invitation to move or demote someone" with scenarios {
  play(() => {
    (group, (pat, _), _) = (small_group(), invited("pat", :pricing), invited("ann"))
    group.admin.send(Server.people.invite("sam", "sam@example.com", :pricing, none))
    everyone = pat.send(Server.people.list())
    for name in ["pat", "ann", "sam", "admin"] {
      expect pat.send(
        Server.people.invite("Al", "{name}@example.com", :worker, group.harbor)
      ) fails _
    }

    expect pat.send(Server.people.withdraw(id_of(pat, "sam"))) fails e and e.kind is :forbidden
    expect pat.send(Server.people.list()) == everyone
  })
}

test "an invitation that's withdrawn can't be used" with scenarios {
  play(() => {
    (group, since) = (small_group(), checkpoint())
    group.admin.send(Server.people.invite("Ann", "ann@example.com", :worker, group.harbor))
    code = mailed_code("ann", since)
    group.admin.send(Server.people.withdraw(id_of(group.admin, "ann")))
    expect anonymous().send(Server.reset.set_password(code, "a-password")) fails _
    expect group.admin.send(Server.people.list()).size == 1
  })
}

test "the pricing team withdraws an invitation from its menu, and its link then says so"
    with scenarios, test_tabs {
  play(() => {
    (group, (pat, _)) = (small_group(), invited("pat", :pricing))
    code = send_invitation(pat, "cy", :worker, group.harbor)
    office = pat.open_tab("/people")
    office.click("Change cy@example.com")
    office.click("Withdraw the invitation")
    expect office.texts(css("tbody small")) == ["admin@example.com", "pat@example.com"]
    expect anonymous().send(Server.reset.set_password(code, "a-password")) fails e
      and e.message == "This link has been used or has expired."
  })
}

test "the pricing team can enable a worker whom an admin disabled" with scenarios, test_tabs {
  play(() => {
    group = small_group()
    (ann, raise) = (worker_at(group.harbor, "ann"), group.announce(group.milk, 3.50))
    group.admin.send(Server.people.set_disabled(ann.id, true))
    expect anonymous().send(Server.account.sign_in("ann@example.com", "a-password")) fails e
      and e.message == "That account has been disabled."

    office = invited("pat", :pricing).0.open_tab("/people")
    office.click("Change ann@example.com")
    office.click("Enable")
    expect office.texts(in_row("ann@example.com", css("td")))[2..4] == ["Harbor", "Active"]
    back = Worker { ..ann, client: signed_in("ann") }
    back.confirm(group.milk, :label, raise)
    expect back.confirmed() == ["Milk label 3.50 by ann"]
  })
}

// Returns the code in the link that they're mailed.
pub fn send_invitation(sender: TestClient, name: Str, role: Role, store_id: Text? = none) -> Text {
  since = checkpoint()
  sender.send(Server.people.invite(name, "{name}@example.com", role, store_id))
  mailed_code(name, since)
}

pub fn is_accepted(code: Str) -> Bool {
  anonymous().send(Server.reset.set_password(code, "a-password")) catch _ { return false }
  true
}

fn invitees(admin: TestClient) -> List<Text> {
  admin.send(Server.people.list()).filter(it => it.is_invited).map(it => copy it.name).sorted()
}

test "disabling someone withdraws their invitations for good" with scenarios, test_tabs {
  play(() => {
    (group, (sam, sam_id)) = (small_group(), invited("sam", :admin))
    expect is_accepted(send_invitation(sam, "ann", :admin))
    spare = send_invitation(sam, "spare", :admin, group.harbor)
    office = group.admin.open_tab("/people")
    office.click("Change sam@example.com")
    office.click("Disable")
    if each(false, true) { group.admin.send(Server.people.set_disabled(sam_id, false)) }

    expect signed_in("ann").send(Server.account.me()).role is :admin
    expect office.texts(css("tbody small")).sorted()
      == ["admin@example.com", "ann@example.com", "sam@example.com"]
    expect not is_accepted(spare)

    wait(11m)  // A second link is never mailed sooner than that.
    since = checkpoint()
    anonymous().send(Server.reset.send_link("spare@example.com"))
    wait(1m)
    expect since.outgoing_calls("MAIL spare@example.com").is_empty()

    expect is_accepted(send_invitation(group.admin, "spare", :worker))
    expect signed_in("spare").send(Server.home.get()) is :unplaced
  })
}

test "lowering a role withdraws the invitations that the new one couldn't send" with scenarios {
  play(() => {
    (admin, (sam, sam_id)) = (signed_in("admin"), invited("sam", :admin))
    (ann, bo) = (send_invitation(sam, "ann", :admin), send_invitation(sam, "bo", :worker))
    _ = send_invitation(sam, "cy", :worker)
    cy = send_invitation(admin, "cy", :worker)

    admin.send(Server.people.set_role(sam_id, :pricing))
    expect invitees(admin) == ["bo", "cy"]
    admin.send(Server.people.set_role(sam_id, :worker))
    expect invitees(admin) == ["cy"]
    admin.send(Server.people.set_role(sam_id, :admin))
    expect not is_accepted(ann) and not is_accepted(bo) and is_accepted(cy)
  })
}

test "an invitation whose role was raised ends with its sender, or with whoever raised it"
    with scenarios {
  play(() => {
    admin = signed_in("admin")
    ((pat, pat_id), (sam, sam_id)) = (invited("pat", :pricing), invited("sam", :admin))
    code = send_invitation(pat, "ann", :worker)
    sam.send(Server.people.set_role(id_of(admin, "ann"), :admin))
    expect invitees(admin) == ["ann"]
    admin.send(Server.people.set_disabled(each(copy pat_id, copy sam_id), true))
    expect invitees(admin) == [] and not is_accepted(code)
  })
}

test "of two admins who raised an invitation's role, only the last counts" with scenarios {
  play(() => {
    (admin, (pat, _)) = (signed_in("admin"), invited("pat", :pricing))
    ((al, al_id), (sam, sam_id)) = (invited("al", :admin), invited("sam", :admin))
    code = send_invitation(pat, "y", :worker)
    al.send(Server.people.set_role(id_of(admin, "y"), :pricing))
    sam.send(Server.people.set_role(id_of(admin, "y"), :admin))
    if each(true, false) {
      sam.send(Server.people.set_disabled(al_id, true))
      expect is_accepted(code)
    } else {
      al.send(Server.people.set_disabled(sam_id, true))
      expect not is_accepted(code)
    }
  })
}

test "an invitation whose sender isn't known never lapses" {
  var db = State {}, tx = saved_state.fake_tx("admin", Moment.epoch(), Role.admin.rank)
  _ = members.add_account(edit tx, "ann@example.com", members.no_password(), database)
  bo = members.add_account(edit tx, "bo@example.com", members.no_password(), database)
  db.sponsors.put(bo.id, Sponsors { sender: "sam" })
  expect lapsed_invitations(db, tx, "sam", Role.worker.rank) == [bo.id]
}
