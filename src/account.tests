import test_tabs { BrowserTab, open_tab }
import server/scenarios { anonymous, checkpoint, consistently, start }
import ./main { play }
import ./scenes/accounts {
  address_of, can_sign_in, invited, joined, mailed_code, post_join, sign_in_by_form,
}

fn ask_to_join(tab: BrowserTab, name: Str) {
  tab.click("Create an account")
  tab.type("Email", address_of(name))
  tab.type("Name", name)
  tab.type("Password", "a-password")
  tab.click("Join")
}

fn join_by_form(tab: BrowserTab, name: Str) {
  since = checkpoint()
  ask_to_join(tab, name)
  tab.type("Code", mailed_code(name, since))
  tab.click("Join")
}

test "signing in takes the right password, which its owner can change" with scenarios, test_tabs {
  play(() => {
    (_, tab) = (joined("ann"), open_tab("/"))
    sign_in_by_form(tab, "ann", "a-wrong-one")
    expect tab.is_visible("Those details don't match an account.")
    sign_in_by_form(tab, "ann", "a-password")
    tab.visit("/account")
    tab.type("Current password", "a-password")
    tab.type("New password", "another-password")
    tab.click("Change password")
    expect tab.is_visible("Your password has been changed.")
  })
}

test "nobody joins without the code that was mailed to their address" with scenarios {
  play(() => {
    since = checkpoint()
    _ = post_join("ann", none)
    expect post_join("bo", mailed_code("ann", since)).contains("That code is wrong")
    expect anonymous().send(Server.account.sign_in("bo@example.com", "a-password")) fails _
  })
}

test "a stranger can't join under a colleague's name" with scenarios {
  play(() => {
    (_, since) = (joined("ann"), checkpoint())
    joining_as_ann = Server.account.join("ann", "stranger@elsewhere.example", "a-password", none)
    expect anonymous().send(joining_as_ann) fails e
      and e.message == "You need an invitation to join."
    expect consistently(20s, () => since.outgoing_calls("MAIL").is_empty())
  })
}

test "just the listed domains can join, whatever their case, and as employees" with scenarios {
  play(() => {
    start(["JOIN_DOMAINS=example.com, Branch.example"])
    for address in ["e@EXAMPLE.com", "f@branch.example"] {
      expect joined(address).send(Server.account.me()).role is :employee
    }

    since = checkpoint()
    for address in [
      "stranger@elsewhere.example", "g@notexample.com", "g@mail.example.com",
      "g@example.com.elsewhere.example",
    ] {
      expect post_join(address, none).contains("You need an invitation to join.")
    }

    // Some relays would pass these on to the other domain.
    for address in ["g%elsewhere.example@example.com", "elsewhere.example!g@example.com"] {
      expect post_join(address, none).contains("That isn't a valid email address.")
    }

    expect consistently(20s, () => since.outgoing_calls("MAIL").is_empty())
  })
}

test "the form turns a stranger away, and lets a colleague join" with scenarios, test_tabs {
  play(() => {
    tab = open_tab("/")
    ask_to_join(tab, "stranger@elsewhere.example")
    expect tab.is_visible("You need an invitation to join.") and not tab.is_visible("Code")
    tab.click("Back")
    join_by_form(tab, "ann")
    expect tab.is_visible("Sign out")
  })
}

test "with no domains, an earlier code is refused, and accounts and invitations work"
    with scenarios, test_tabs {
  play(() => {
    (_, since) = (joined("ann"), checkpoint())
    _ = post_join("h", none)
    code = mailed_code("h", since)
    start([each("JOIN_DOMAINS=", "JOIN_DOMAINS=  ")])

    expect post_join("h", code).contains("You need an invitation to join.") and not can_sign_in("h")
    tab = open_tab("/")
    expect consistently(5s, () => not tab.is_visible("Create an account"))
    sign_in_by_form(tab, "ann", "a-password")
    expect tab.is_visible("Sign out")
    expect invited("i@elsewhere.example").send(Server.account.me()).role is :employee
  })
}
