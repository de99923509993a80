// Scenes at müller.de, which Chromium sends as xn--mller-kva.de.
import calls
import random
import tasks
import test_tabs { open_tab }
import extra/data_table { Query }
import server/members
import server/saved_state
import server/scenarios { Reply, TestClient, anonymous, checkpoint, start, wait }
import ./account
import ./main { play }
import ./paths
import ./people
import ./reset
import ./scenes/accounts {
  accepts, addresses_listed, can_sign_in, find_code, id_of, post_join, post_sign_in,
  sign_in_by_form, signed_in,
}
import ./scenes/advice { save_path }
import ./scenes/guides { publish_example }
import ./state { database }

with scenarios

const spellings: List<Text> = ["müller.de", "xn--mller-kva.de"]

fn try_to_join(address: Str) -> Reply {
  since = checkpoint()
  _ = post_join(address, none)
  post_join(address, find_code(since))
}

test "the admin signs in and resets their password under either spelling, and is only added once" {
  first = each(0, 1)
  play(() => {
    start(["ADMIN_EMAIL=boss@{spellings[first]}"])
    for domain in spellings { expect can_sign_in("boss@{domain}") }
    start(["ADMIN_EMAIL=boss@{spellings[1 - first]}"])
    expect addresses_listed(signed_in("admin")) == ["admin@example.com", "boss@{spellings[first]}"]

    for i, domain in spellings {
      wait(10m)
      since = checkpoint()
      anonymous().send(Server.reset.send_link("boss@{domain}"))
      code = find_code(since) else panic("no link was mailed")
      anonymous().send(Server.reset.set_password(code, "new-password-{i}"))
      expect spellings.all(it => can_sign_in("boss@{it}", "new-password-{i}"))
    }
  })
}

test "the admin signs in from Chromium" with test_tabs {
  play(() => {
    start(["ADMIN_EMAIL=boss@müller.de"])
    tab = open_tab("/")
    sign_in_by_form(tab, "boss@müller.de", "a-password")
    expect tab.is_visible("Sign out")
  })
}

test "someone who is disabled can't come back under the other spelling" {
  first = each(0, 1)
  (own, other): (Text, Text) = ("jo@{spellings[first]}", "jo@{spellings[1 - first]}")
  play(() => {
    start(["JOIN_DOMAINS=müller.de"])
    admin = signed_in("admin")
    expect try_to_join(own).status() == 200
    _ = admin.send(Server.people.set_disabled(id_of(admin, own), true))

    expect try_to_join(other).json_at("message") == try_to_join(own).json_at("message")
    since = checkpoint()
    expect admin.send(Server.people.invite("Jo", other, :employee)) fails _
    expect find_code(since) is none
    expect not can_sign_in(own) and not can_sign_in(other)
    admin.send(Server.people.invite("Jo", "jo@muller.de", :employee))
    expect addresses_listed(admin) == ["admin@example.com", own, "jo@muller.de"]
  })
}

// Each row has the spellings of one address.
const mailboxes: List<List<Text>> = [
  [
    "jo@müller.de",
    "jo@xn--mller-kva.de",
    "JO@MÜLLER.DE",
    "Jo@XN--mller-kva.de",
    "jo@mu\u{308}ller.de",
  ],
  ["zoë@müller.de", "ZOË@xn--mller-kva.de"],
  ["jo@bücher.müller.de", "jo@xn--bcher-kva.müller.de", "jo@xn--bcher-kva.xn--mller-kva.de"],
  ["jo@muller.de", "JO@Muller.de"],
]

type Standing = unknown | invited | member

test "every way in reaches an address's one account, however it's spelled" {
  set_time_limit(3m)
  seed = u64(each(0..16))
  play(() => {
    start(["JOIN_DOMAINS=müller.de, bücher.müller.de, muller.de"])
    admin = signed_in("admin")
    var dice = random.new(seed), standings = mailboxes.map(_ => Standing.unknown)
    for _ in 0..30 {
      row = dice.below(mailboxes.size)
      (address, was) = (mailboxes[row][dice.below(mailboxes[row].size)], copy standings[row])
      wait(15m)  // No mail is held back by a rate limit.
      since = checkpoint()
      match dice.below(4) {
        0 => {
          expect (try_to_join(address).status() == 200) == (was is :unknown)
          if was is :unknown { standings[row] = :member }
        }
        1 => {
          inviting = admin.post_call(Server.people.invite("Jo", address, :employee))
          expect (inviting.status() == 200) == (was is not :member)
          expect (find_code(since) is none) == (was is :member)
          if was is :unknown { standings[row] = :invited }
        }
        2 => {
          anonymous().send(Server.reset.send_link(address))
          expect (find_code(since) is some(code) and accepts(code)) == (was is not :unknown)
          if was is :invited { standings[row] = :member }
        }
        else => {
          start(["ADMIN_EMAIL={address}"])
          if was is :unknown { standings[row] = :member }
        }
      }

      expect addresses_listed(admin).size == 1 + standings.count(it => it is not :unknown)
      for spelling in mailboxes[row] { expect can_sign_in(spelling) == (standings[row] is :member) }
    }
  })
}

test "when an address joins and is invited under both spellings at once, it gets one account" {
  play(() => {
    start(["JOIN_DOMAINS=müller.de"])
    admin = signed_in("admin")
    var attempts = List<(TestClient, calls.ExportCall<()>)>()
    for domain in spellings {
      since = checkpoint()
      anonymous().send(Server.account.join("Jo", "jo@{domain}", "a-password", none))
      attempts.push(
        (anonymous(), Server.account.join("Jo", "jo@{domain}", "a-password", find_code(since)))
      )
    }

    if each(false, true) {
      attempts[0] = (copy admin, Server.people.invite("Jo", "jo@müller.de", :employee))
    }

    replies =
      simulate(only: [], () => tasks.map_index(2, i => attempts[i].0.post_call(attempts[i].1)))
    expect replies.count(it => it.status() == 200) == 1 and replies.all(it => it.status() < 500)
    expect addresses_listed(admin).size == 2  // The first is the admin's.
  })
}

// After five wrong passwords for an address, the next has to wait.
fn is_slowed_down(name: Str) -> Bool {
  for _ in 0..6 { _ = post_sign_in("{name}@{spellings[0]}", "a-wrong-one") }
  began = Clock.now()
  _ = post_sign_in("{name}@{spellings[1]}", "a-wrong-one")
  Clock.now() - began > 1s
}

test "guesses under both spellings are counted together, whether or not there's an account" {
  play(() => {
    start(["ADMIN_EMAIL=boss@müller.de"])
    expect is_slowed_down("boss") and is_slowed_down("nobody")
  })
}

// Adds OLD_ADDRESS, at role 1, whatever other spellings have accounts. Earlier builds allowed that.
fn add_old_account() {
  with saved_state.Store = database.open(state.store_options) {
    members.add_admin_from_env("OLD_ADDRESS", "OLD_PASSWORD", database)
    database.close()
  }
}

fn main_after_old_build() -> u8 {
  add_old_account() catch e { panic("{e}") }
  main.main()
}

fn old_account(address: Str, number: Int) -> TestClient {
  signed_in(address, "password-of-{number}")
}

test "accounts that were saved under either spelling work, and two for one address stay apart" {
  scenarios.run(main_after_old_build, settings: main.scene_settings().map(it => it[..]), () => {
    saved = ["kai@müller.de", "jo@müller.de", "jo@xn--mller-kva.de"]
    for i, address in saved {
      start(["OLD_ADDRESS={address}", "OLD_PASSWORD=password-of-{i}"])
    }

    _ = publish_example()
    paths = List.filled_by(3, i => save_path(old_account(saved[i], i), "Payroll"))

    for (address, number) in [
      ("kai@müller.de", 0), ("kai@xn--mller-kva.de", 0), ("jo@müller.de", 1), ("JO@MÜLLER.de", 1),
      ("jo@xn--mller-kva.de", 2), ("Jo@XN--mller-kva.de", 2),
    ] {
      mine = old_account(address, number).send(Server.paths.mine(Query {}))
      expect mine.rows.map(it => it.id) == [paths[number]]
    }

    expect post_sign_in(saved[1], "password-of-2").contains("don't match")
    expect post_sign_in(saved[2], "password-of-1").contains("don't match")
  })
}
