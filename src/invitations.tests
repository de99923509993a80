// What becomes of an admin's invitations when that admin is removed.
import tasks
import test_tabs { BrowserTab, css }
import server/scenarios { anonymous, checkpoint, day, kill, move_clock, start, wait }
import ./main { play }
import ./people
import ./reset
import ./roles { Role }
import ./scenes/accounts {
  accepts, addresses_listed, can_sign_in, id_of, invited, mailed_code, send_invitation, signed_in,
}

with scenarios, test_tabs

test "a removed admin can't come back by inviting their home address" {
  play(() => {
    (first, second) = (signed_in("admin"), invited("second", :admin))
    id = id_of(first, "second")
    code = send_invitation(second, "a@home.example", :admin)
    _ = first.send(
      each(Server.people.set_disabled(id, true), Server.people.set_role(id, :employee))
    )
    expect not accepts(code)
  })
}

fn reported(tab: BrowserTab) -> List<Text> { tab.texts(css(".withdrawn li")) }

test "disabling an admin withdraws their open invitations for good, and says whose" {
  play(() => {
    second = invited("second", :admin)
    code = send_invitation(second, "a@home.example", :admin)
    expect accepts(send_invitation(second, "b"))
    kill()
    start([])

    tab = signed_in("admin").open_tab("/people")
    tab.click("Change second@example.com")
    tab.set_network(each(:ok, :lost_reply(1)))
    tab.click("Disable")
    wait(1m)
    expect reported(tab) == ["a@home.example"]
    expect tab.is_visible("Change b@example.com") and not tab.is_visible("Change a@home.example")
    expect not accepts(code) and can_sign_in("b")

    since = checkpoint()
    for address in ["a@home.example", "b@example.com"] {
      anonymous().send(Server.reset.send_link(address))
    }

    _ = mailed_code("b", since)
    wait(20s)
    expect since.outgoing_calls("MAIL").size == 1

    for target in ["Change second@example.com", "Enable"] { tab.click(target) }
    expect can_sign_in("second") and not accepts(code)
  })
}

test "an invitation belongs to whoever sent it last, and a withdrawn one can be sent afresh" {
  play(() => {
    (first, second) = (signed_in("admin"), invited("second", :admin))
    older_codes = ["c", "d"].map(name => send_invitation(second, name))
    newer_code = send_invitation(first, "d")
    tab = first.open_tab("/people")
    for target in ["Change second@example.com", "Make editor"] { tab.click(target) }
    expect reported(tab) == ["c@example.com"]
    expect not older_codes.any(code => accepts(code))
    expect accepts(newer_code) and accepts(send_invitation(first, "c"))
    expect can_sign_in("c") and can_sign_in("d")
  })
}

test "asking for a new link doesn't free an invitation from its sender" {
  play(() => {
    (first, second) = (signed_in("admin"), invited("second", :admin))
    older_code = send_invitation(second, "d")
    wait(1h)
    since = checkpoint()
    anonymous().send(Server.reset.send_link("d@example.com"))
    newer_code = mailed_code("d", since)
    expect newer_code != older_code
    expect first.send(Server.people.set_disabled(id_of(first, "second"), true)) == ["d@example.com"]
    expect not accepts(older_code) and not accepts(newer_code)
  })
}

test "the notice gathers the withdrawn addresses until it's dismissed" {
  play(() => {
    for (sender, invitees) in [("second", ["d", "c"]), ("third", ["e", "f"])] {
      admin = invited(sender, :admin)
      for name in invitees { _ = send_invitation(admin, name) }
    }

    move_clock(day * 8)  // Expired invitations go too.
    tab = signed_in("admin").open_tab("/people")
    for target in [
      "Change second@example.com",
      "Disable",
      "Change third@example.com",
      "Make adviser",
      "Guide",
      "People",
    ] {
      tab.click(target)
    }

    expect reported(tab) == ["c@example.com", "d@example.com", "e@example.com", "f@example.com"]
    tab.click("Dismiss")
    expect not tab.is_visible("Invitations withdrawn")
  })
}

test "an invitation that's accepted as its sender is disabled either stands or is reported" {
  play(() => {
    (first, second) = (signed_in("admin"), invited("second", :admin))
    id = id_of(first, "second")
    code = send_invitation(second, "a@home.example", :admin)
    (accept_after, disable_after) = each((0ms, 0ms), (0ms, 1ms), (0ms, 20ms), (1ms, 0ms))
    (is_accepted, told) = simulate(
      only: [],
      () => tasks.all(
        () => {
          wait(accept_after)
          accepts(code)
        },
        () => {
          wait(disable_after)
          first.send(Server.people.set_disabled(id, true))
        },
      ),
    )
    expect told.has("a@home.example") != is_accepted
    expect can_sign_in("a@home.example") == is_accepted
    expect addresses_listed(first).has("a@home.example") == is_accepted
  })
}

test "an invitation that's sent as its sender is removed is refused or reported" {
  play(() => {
    (first, second) = (signed_in("admin"), invited("second", :admin))
    id = id_of(first, "second")
    removal = each(Server.people.set_disabled(id, true), Server.people.set_role(id, :editor))
    (reply, told) = simulate(
      only: [],
      () => tasks.all(
        () => second.post_call(Server.people.invite("Me", "a@home.example", :admin)),
        () => first.send(removal),
      ),
    )
    expect told.has("a@home.example") == (reply.status() == 200)
    expect addresses_listed(first) == ["admin@example.com", "second@example.com"]
  })
}

test "a crash can't remove an admin and leave their invitation" {
  play(() => {
    (first, second) = (signed_in("admin"), invited("second", :admin))
    id = id_of(first, "second")
    code = send_invitation(second, "a@home.example", :admin)
    _ = simulate(() => first.post_call(Server.people.set_disabled(id, true)))
    expect accepts(code) == can_sign_in("second")
  })
}

const cast: List<Text> = [
  "admin@example.com", "second@example.com", "a@home.example", "b@example.com",
]

type Who = Int where 0 <= it < 4
type Deed = invite(Role) | accept | withdraw | set_role(Role) | set_disabled(Bool)

// `admin` picks one of those who are serving at the time.
data Step { admin: Who, deed: Deed, whom: Who }

// The model of an account. It has a sender until its invitation is accepted.
data Account { role: Role, sender: Text? = none, is_disabled: Bool = false, has_link: Bool = false }

type Office { accounts: Map<Text, Account> = Map(), codes: Map<Text, Text> = Map() }

fn Office.is_serving(self, address: Str) -> Bool {
  @accounts.get(address) == Account { role: :admin }
}

fn Office.drop_invitations_of_removed(edit self) -> List<Text> {
  dropped = cast.filter(it => @accounts.get(it)?.sender is some(sender) and not @is_serving(sender))
  @accounts.retain((address, _) => not dropped.has(address))
  dropped.sorted()
}

fn Office.try_link(edit self, address: Str) {
  code = @codes.get(address) else return
  is_valid = @accounts.get(address)?.has_link == true
  expect accepts(code) == is_valid
  if is_valid and edit @accounts.get(address) is some(it) {
    (it.sender, it.has_link) = (none, false)
  }
}

fn Office.take_step(edit self, step: Step) {
  whom = cast[step.whom]
  serving = cast.filter(it => it != whom and @is_serving(it))
  if serving.is_empty() { return }
  actor = serving[step.admin % serving.size]
  admin = signed_in(actor)
  match (step.deed, copy @accounts.get(whom)) {
    (:accept, _) => @try_link(whom)
    (:invite(role), none | some(Account { sender: some(_), is_disabled: false, .. })) => {
      @codes[whom] = send_invitation(admin, whom, role)
      @accounts[whom] = Account { role, sender: actor, has_link: true }
    }
    (:withdraw, some(Account { sender: some(_), .. })) => {
      admin.send(Server.people.withdraw(id_of(admin, whom)))
      _ = @accounts.swap_remove(whom)
    }
    (:set_role(role), some(it)) => {
      told = admin.send(Server.people.set_role(id_of(admin, whom), role))
      @accounts[whom] = Account { ..it, role }
      expect told == @drop_invitations_of_removed()
    }
    (:set_disabled(is_disabled), some(it)) => {
      told = admin.send(Server.people.set_disabled(id_of(admin, whom), is_disabled))
      @accounts[whom] = Account { ..it, is_disabled, has_link: it.has_link and not is_disabled }
      expect told == @drop_invitations_of_removed()
    }
    else => {}
  }

  expect addresses_listed(admin).sorted() == @accounts.keys().sorted()
}

test "whatever admins do, a link works only while its last sender serves" (steps: [Step; 40]) {
  set_time_limit(5m)
  opening = [
    Step { admin: 0, deed: :invite(:admin), whom: 1 },
    Step { admin: 0, deed: :accept, whom: 1 },
    Step { admin: 1, deed: :invite(:admin), whom: 2 },
    Step { admin: 0, deed: :invite(:adviser), whom: 3 },
  ]
  play(() => {
    var office = Office {}
    office.accounts[cast[0]] = Account { role: :admin }
    for step in opening[..] + steps { office.take_step(step) }
    for address in cast { office.try_link(address) }
  })
}
