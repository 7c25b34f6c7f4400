// Plays generated histories of invitations, while their senders are disabled and given other roles.
// After each turn People is compared with a plain model, and at the end every link is tried.
import tasks
import server/scenarios { TestClient, kill, start }
import ./account { signed_in }
import ./main { play }
import ./people { id_of, invited, is_accepted, send_invitation }
import ./roles { Role }

type Who = sam | tia
type Guest = ann | bo | cy

type Upkeep =
  | set_role(Who, Role)
  | disable_or_enable(Who)
  | set_guests_role(Who, Guest, Role)
  | accept(Guest)
  | restart

// Every turn begins with an invitation, since there's nothing to check without some.
data Turn { sender: Who, guest: Guest, role: Role, upkeep: [Upkeep; 2] }

data Sender { client: TestClient, id: Text, role: Role = :admin, is_disabled: Bool = false }

fn Sender.may_invite(self, role: Role) -> Bool {
  not @is_disabled and (@role is :admin or (@role is :pricing and role is :worker))
}

data Link { code: Text, role: Role, sender: Who, raised_by: Who? = none, is_used: Bool = false }

// `links` has the guests who should be in People, and `dead_codes` the links that were withdrawn.
data Office {
  admin: TestClient,
  senders: List<Sender>,
  links: Map<Guest, Link> = Map(),
  dead_codes: List<Text> = [],
}

fn Office.new() -> Office {
  senders = Who.all.map(who => {
    (client, id) = invited(who.name, :admin)
    Sender { client, id }
  })

  Office { admin: signed_in("admin"), senders }
}

fn Office.invite(edit self, who: Who, guest: Guest, role: Role) {
  (sender, was) = (@senders[Int(who)], @links.get(guest))
  if was?.is_used == true { return }
  if not sender.may_invite(role) or not sender.may_invite(was?.role else role) {
    expect send_invitation(sender.client, guest.name, role) fails _
    return
  }

  code = send_invitation(sender.client, guest.name, role)
  @links[guest] = Link { code, role, sender: who }
}

// This is for someone who has just been disabled or lowered.
fn Office.end_links_of(edit self, who: Who) {
  for guest in Guest.all {
    link = copy (@links.get(guest) else continue)
    is_theirs = link.sender == who or link.raised_by == who
    if is_theirs and not link.is_used and not @senders[Int(who)].may_invite(link.role) {
      @dead_codes.push(link.code)
      _ = @links.swap_remove(guest)
    }
  }
}

fn Office.keep_up(edit self, upkeep: Upkeep) {
  match upkeep {
    :set_role(who, role) => {
      @admin.send(Server.people.set_role(@senders[Int(who)].id, role))
      if replace(edit @senders[Int(who)].role, role).rank > role.rank { @end_links_of(who) }
    }
    :disable_or_enable(who) => {
      edit sender = @senders[Int(who)]
      sender.is_disabled = not sender.is_disabled
      @admin.send(Server.people.set_disabled(sender.id, sender.is_disabled))
      if sender.is_disabled { @end_links_of(who) } else { sender.client = signed_in(who.name) }
    }
    :set_guests_role(who, guest, role) => {
      if not @links.has(guest) or not @senders[Int(who)].may_invite(:admin) { return }
      @senders[Int(who)].client.send(Server.people.set_role(id_of(@admin, guest.name), role))
      edit link = @links[guest]
      if role.rank > link.role.rank { link.raised_by = who }
      link.role = role
    }
    :accept(guest) => if edit @links.get(guest) is some(link) {
      expect is_accepted(link.code) == not link.is_used
      link.is_used = true
    }
    :restart => {
      kill()
      start([])
    }
  }
}

fn Office.check_people(self) {
  everyone = @admin.send(Server.people.list())
  for guest in Guest.all {
    person = everyone.first_where(it => it.email == "{guest.name}@example.com")
    expect person.map(it => (it.role, it.is_invited))
      == @links.get(guest).map(it => (it.role, not it.is_used))
  }
}

test "an invitation lasts just as long as its sender may send it" (turns: [Turn; 6])
    with scenarios {
  set_time_limit(5m)
  play(() => {
    var office = Office()
    for turn in turns {
      office.invite(turn.sender, turn.guest, turn.role)
      for upkeep in turn.upkeep {
        office.keep_up(upkeep)
        office.check_people()
      }
    }

    for code in office.dead_codes { expect not is_accepted(code) }
    for guest in Guest.all { office.keep_up(:accept(guest)) }
  })
}

test "an invitation that's sent or accepted as its sender is disabled isn't left open"
    with scenarios {
  play(() => {
    (admin, (sam, sam_id)) = (signed_in("admin"), invited("sam", :admin))
    code = send_invitation(sam, "ann", :admin)
    simulate(only: [], () => {
      has_worked = tasks.map_index(3, i => {
        match i {
          0 => return is_accepted(code)
          1 => admin.send(Server.people.set_disabled(sam_id, true))
          else => _ = sam.post_call(Server.people.invite("bo", "bo@example.com", :admin, none))
        }

        true
      })

      everyone = admin.send(Server.people.list())
      expect not everyone.any(it => it.is_invited)
      expect everyone.any(it => it.name == "ann") == has_worked[0]
    })
  })
}
