// What becomes of an admin's invitations when that admin is removed.
import server/scenarios
import ./account { signed_in }
import ./main { play }
import ./people { accepts, id_of, invited, send_invitation }
import ./roles { Role }

with scenarios

test "a removed admin can't come back by inviting their home address" {
  play(() => {
    (first, (second, id)) = (signed_in("admin"), invited("second", :admin))
    code = send_invitation(second, "a@home.example", :admin)
    first.send(each(Server.people.set_disabled(id, true), Server.people.set_role(id, :employee)))
    expect not accepts(code)
  })
}

const cast: List<Text> = [
  "admin@example.com", "second@example.com", "a@home.example", "b@example.com",
]

type Who = Int where 0 <= it < 4
type Deed = invite(Role) | accept | withdraw | set_role(Role) | set_disabled(Bool)

// `admin` picks one of those who are serving at the time.
data Step { admin: Who, deed: Deed, whom: Who }

// An account as the ticket describes it. It has a sender until its invitation is accepted.
data Account { role: Role, sender: Text? = none, is_disabled: Bool = false, has_link: Bool = false }

type Office { accounts: Map<Text, Account> = Map(), codes: Map<Text, Text> = Map() }

fn Office.try_link(edit self, address: Str) {
  code = @codes.get(address) else return
  is_valid = @accounts.get(address)?.has_link == true
  expect accepts(code) == is_valid
  if is_valid and edit @accounts.get(address) is some(it) {
    (it.sender, it.has_link) = (none, false)
  }
}

fn Office.take_step(edit self, step: Step) {
  whom = cast[step.whom]
  serving = cast.filter(it => it != whom and @accounts.get(it) == Account { role: :admin })
  if serving.is_empty() { return }
  actor = serving[step.admin % serving.size]
  admin = signed_in(actor)
  match (step.deed, copy @accounts.get(whom)) {
    (:accept, _) => @try_link(whom)
    (:invite(role), none | some(Account { sender: some(_), is_disabled: false, .. })) => {
      @codes[whom] = send_invitation(admin, whom, role)
      @accounts[whom] = Account { role, sender: actor, has_link: true }
    }
    (:withdraw, some(Account { sender: some(_), .. })) => {
      admin.send(Server.people.withdraw(id_of(admin, whom)))
      _ = @accounts.swap_remove(whom)
    }
    (:set_role(role), some(it)) => {
      admin.send(Server.people.set_role(id_of(admin, whom), role))
      @accounts[whom] = Account { ..it, role }
      if role != :admin { @accounts.retain((_, other) => other.sender != whom) }
    }
    (:set_disabled(is_disabled), some(it)) => {
      admin.send(Server.people.set_disabled(id_of(admin, whom), is_disabled))
      @accounts[whom] = Account { ..it, is_disabled, has_link: it.has_link and not is_disabled }
      if is_disabled { @accounts.retain((_, other) => other.sender != whom) }
    }
    else => {}
  }

  expect admin.send(Server.people.list()).map(it => it.email).sorted() == @accounts.keys().sorted()
}

test "whatever admins do, a link works only while its last sender serves" (steps: [Step; 40]) {
  set_time_limit(5m)
  opening = [
    Step { admin: 0, deed: :invite(:admin), whom: 1 },
    Step { admin: 0, deed: :accept, whom: 1 },
    Step { admin: 1, deed: :invite(:admin), whom: 2 },
    Step { admin: 0, deed: :invite(:adviser), whom: 3 },
  ]
  play(() => {
    var office = Office {}
    office.accounts[cast[0]] = Account { role: :admin }
    for step in opening[..] + steps { office.take_step(step) }
    for address in cast { office.try_link(address) }
  })
}
