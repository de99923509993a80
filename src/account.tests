// Scenes get their users from `joined`, `signed_in` and `join_by_form`, and from people.tests.
import test_tabs { BrowserTab, open_tab }
import server/scenarios {
  Checkpoint, Reply, TestClient, anonymous, as_user, becomes_true, checkpoint, consistently,
  last_as_reply, start,
}
import ./main { play }
import ./people { invited }

// A scene names someone at the office as "ann", and anyone else by their whole address.
pub fn address_of(name: Str) -> Text {
  if name.has('@') { name } else { "{name}@example.com" }
}

// `Server.FILE.NAME(…)` makes the call that the page would. A client's `send` sends it and returns
// the result, or fails as it would on the page. `post_call` returns the whole reply.
pub fn joined(name: Str, shown_as: Str? = none) -> TestClient {
  since = checkpoint()
  _ = post_join(name, none)
  as_user(name).with_login(post_join(name, mailed_code(name, since), shown_as))
}

fn post_join(name: Str, code: Text?, shown_as: Str? = none) -> Reply {
  anonymous()
    .post_call(Server.account.join(shown_as else name, address_of(name), "a-password", code))
}

// Returns the code in the newest mail to them, which starts with that or with a link that ends in
// it.
pub fn mailed_code(name: Str, since: Checkpoint) -> Text {
  to_them: Text = "MAIL {address_of(name).lower_ascii()}"
  expect becomes_true(20s, () => not since.outgoing_calls(to_them).is_empty())
  line = copy last_as_reply(since.outgoing_calls(to_them)).body.lines()[0]
  Text(line.cut('#').1 else line)
}

// The settings in `play` add an admin, who is `signed_in("admin")`.
pub fn signed_in(name: Str) -> TestClient {
  signing_in = Server.account.sign_in(address_of(name), "a-password")
  as_user(name).with_login(anonymous().post_call(signing_in))
}

pub fn can_sign_in(name: Str) -> Bool {
  anonymous().post_call(Server.account.sign_in(address_of(name), "a-password")).status() == 200
}

fn ask_to_join(tab: BrowserTab, name: Str) {
  tab.click("Create an account")
  tab.type("Email", address_of(name))
  tab.type("Name", name)
  tab.type("Password", "a-password")
  tab.click("Join")
}

pub fn join_by_form(tab: BrowserTab, name: Str) {
  since = checkpoint()
  ask_to_join(tab, name)
  tab.type("Code", mailed_code(name, since))
  tab.click("Join")
}

pub fn sign_in_by_form(tab: BrowserTab, name: Str, password: Str) {
  tab.type("Email", "{name}@example.com")
  tab.type("Password", password)
  tab.click("Sign in")
}

test "signing in takes the right password, which its owner can change" with scenarios, test_tabs {
  play(() => {
    (_, tab) = (joined("ann"), open_tab("/"))
    sign_in_by_form(tab, "ann", "a-wrong-one")
    expect tab.is_visible("Those details don't match an account.")
    sign_in_by_form(tab, "ann", "a-password")
    tab.visit("/account")
    tab.type("Current password", "a-password")
    tab.type("New password", "another-password")
    tab.click("Change password")
    expect tab.is_visible("Your password has been changed.")
  })
}

test "nobody joins without the code that was mailed to their address" with scenarios {
  play(() => {
    since = checkpoint()
    _ = post_join("ann", none)
    expect post_join("bo", mailed_code("ann", since)).contains("That code is wrong")
    expect anonymous().send(Server.account.sign_in("bo@example.com", "a-password")) fails _
  })
}

test "a stranger can't join under a colleague's name" with scenarios {
  play(() => {
    (_, since) = (joined("ann"), checkpoint())
    joining_as_ann = Server.account.join("ann", "stranger@elsewhere.example", "a-password", none)
    expect anonymous().send(joining_as_ann) fails e
      and e.message == "You need an invitation to join."
    expect consistently(20s, () => since.outgoing_calls("MAIL").is_empty())
  })
}

test "just the listed domains can join, whatever their case, and as employees" with scenarios {
  play(() => {
    start(["JOIN_DOMAINS=example.com, Branch.example"])
    for address in ["e@EXAMPLE.com", "f@branch.example"] {
      expect joined(address).send(Server.account.me()).role is :employee
    }

    since = checkpoint()
    for address in [
      "stranger@elsewhere.example", "g@notexample.com", "g@mail.example.com",
      "g@example.com.elsewhere.example",
    ] {
      expect post_join(address, none).contains("You need an invitation to join.")
    }

    // Some relays would pass these on to the other domain.
    for address in ["g%elsewhere.example@example.com", "elsewhere.example!g@example.com"] {
      expect post_join(address, none).contains("That isn't a valid email address.")
    }

    expect consistently(20s, () => since.outgoing_calls("MAIL").is_empty())
  })
}

test "the form turns a stranger away, and lets a colleague join" with scenarios, test_tabs {
  play(() => {
    tab = open_tab("/")
    ask_to_join(tab, "stranger@elsewhere.example")
    expect tab.is_visible("You need an invitation to join.") and not tab.is_visible("Code")
    tab.click("Back")
    join_by_form(tab, "ann")
    expect tab.is_visible("Sign out")
  })
}

test "with no domains, an earlier code is refused, and accounts and invitations work"
    with scenarios, test_tabs {
  play(() => {
    (_, since) = (joined("ann"), checkpoint())
    _ = post_join("h", none)
    code = mailed_code("h", since)
    start([each("JOIN_DOMAINS=", "JOIN_DOMAINS=  ")])

    expect post_join("h", code).contains("You need an invitation to join.") and not can_sign_in("h")
    tab = open_tab("/")
    expect consistently(5s, () => not tab.is_visible("Create an account"))
    sign_in_by_form(tab, "ann", "a-password")
    expect tab.is_visible("Sign out")
    expect invited("i@elsewhere.example").0.send(Server.account.me()).role is :employee
  })
}
