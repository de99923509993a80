// Scenes at müller.de, which Chromium sends as xn--mller-kva.de.
import extra/data_table { Query }
import server/members
import server/saved_state
import server/scenarios {
  Checkpoint, Reply, TestClient, anonymous, as_user, checkpoint, start, wait,
}
import ./account { can_sign_in, joined, signed_in }
import ./drafting { publish_example }
import ./main { play }
import ./paths { save_path }
import ./people { accepts, id_of }
import ./state { database }
import ./reset

with scenarios

const spellings: List<Text> = ["müller.de", "xn--mller-kva.de"]

fn addresses_listed(admin: TestClient) -> List<Text> {
  admin.send(Server.people.list()).map(it => it.email).filter(it => it != "admin@example.com")
}

// The code in the newest mail to anyone, if one has been sent.
fn any_code(since: Checkpoint) -> Text? {
  wait(20s)
  line = copy (try since.outgoing_calls("MAIL").last()).body.lines()[0]
  Text(line.cut('#').1 else line)
}

fn try_to_join(address: Str) -> Reply {
  since = checkpoint()
  _ = anonymous().post_call(Server.account.join("Jo", address, "a-password", none))
  anonymous().post_call(Server.account.join("Jo", address, "a-password", any_code(since)))
}

fn signing_in(address: Str, password: Str) -> Reply {
  anonymous().post_call(Server.account.sign_in(address, password))
}

test "the admin signs in and resets their password under either spelling, and is only added once" {
  first = each(0, 1)
  play(() => {
    start(["ADMIN_EMAIL=boss@{spellings[first]}"])
    for domain in spellings { expect can_sign_in("boss@{domain}") }
    start(["ADMIN_EMAIL=boss@{spellings[1 - first]}"])
    expect addresses_listed(signed_in("admin")) == ["boss@{spellings[first]}"]

    for i, domain in spellings {
      wait(10m)
      since = checkpoint()
      anonymous().send(Server.reset.send_link("boss@{domain}"))
      code = any_code(since) else panic("no link was mailed")
      anonymous().send(Server.reset.set_password(code, "new-password-{i}"))
      expect spellings.all(it => signing_in("boss@{it}", "new-password-{i}").status() == 200)
    }
  })
}

test "someone who is disabled can't come back under the other spelling" {
  first = each(0, 1)
  (own, other): (Text, Text) = ("jo@{spellings[first]}", "jo@{spellings[1 - first]}")
  play(() => {
    start(["JOIN_DOMAINS=müller.de"])
    admin = signed_in("admin")
    expect try_to_join(own).status() == 200
    _ = admin.send(Server.people.set_disabled(id_of(admin, own), true))

    expect try_to_join(other).json_at("message") == try_to_join(own).json_at("message")
    since = checkpoint()
    expect admin.send(Server.people.invite("Jo", other, :employee)) fails _
    expect any_code(since) is none
    expect not can_sign_in(own) and not can_sign_in(other)
    admin.send(Server.people.invite("Jo", "jo@muller.de", :employee))
    expect addresses_listed(admin) == [own, "jo@muller.de"]
  })
}

// Adds OLD_ADDRESS, at role 1, whatever other spellings have accounts. Earlier builds allowed that.
fn add_old_account() {
  with saved_state.Store = database.open(state.store_options) {
    members.add_admin_from_env("OLD_ADDRESS", "OLD_PASSWORD", database)
    database.close()
  }
}

fn main_after_old_build() -> u8 {
  add_old_account() catch e { panic("{e}") }
  main.main()
}

fn old_account(address: Str, number: Int) -> TestClient {
  as_user(address).with_login(signing_in(address, "password-of-{number}"))
}

test "accounts that were saved under either spelling work, and two for one address stay apart" {
  scenarios.run(main_after_old_build, settings: main.scene_settings().map(it => it[..]), () => {
    saved = ["kai@müller.de", "jo@müller.de", "jo@xn--mller-kva.de"]
    for i, address in saved {
      start(["OLD_ADDRESS={address}", "OLD_PASSWORD=password-of-{i}"])
    }

    _ = publish_example()
    paths = List.filled_by(3, i => save_path(old_account(saved[i], i), "Payroll"))

    for (address, number) in [
      ("kai@müller.de", 0), ("kai@xn--mller-kva.de", 0), ("jo@müller.de", 1), ("JO@MÜLLER.de", 1),
      ("jo@xn--mller-kva.de", 2), ("Jo@XN--mller-kva.de", 2),
    ] {
      mine = old_account(address, number).send(Server.paths.mine(Query {}))
      expect mine.rows.map(it => it.id) == [paths[number]]
    }

    expect signing_in(saved[1], "password-of-2").contains("don't match")
    expect signing_in(saved[2], "password-of-1").contains("don't match")
  })
}
