// How scenes get their people, by joining, invitation or signing in.
//
// `Server.FILE.NAME(…)` makes the call that the page would. A client's `send` sends it and returns
// the result, or fails as it would on the page. `post_call` returns the whole reply.
import test_tabs { BrowserTab }
import server/scenarios {
  Checkpoint, Reply, TestClient, anonymous, as_user, becomes_true, checkpoint, last_as_reply,
}
import ../account
import ../people
import ../reset
import ../roles { Role }

// A scene names someone at the office as "ann", and anyone else by their whole address.
pub fn address_of(name: Str) -> Text {
  if name.has('@') { name } else { "{name}@example.com" }
}

// Returns the code in the newest mail, or none if no mail comes. Given a name, it only looks at
// mail to them. A mail starts with its code, or with a link that ends in it.
pub fn find_code(since: Checkpoint, name: Str? = none) -> Text? {
  prefix: Text = if name is some(it) { "MAIL {address_of(it).lower_ascii()}" } else { "MAIL" }
  if not becomes_true(20s, () => not since.outgoing_calls(prefix).is_empty()) { return none }
  line = copy last_as_reply(since.outgoing_calls(prefix)).body.lines()[0]
  Text(line.cut('#').1 else line)
}

pub fn mailed_code(name: Str, since: Checkpoint) -> Text {
  find_code(since, name) else panic("nothing was mailed to them")
}

// With no code, this asks for one.
pub fn post_join(name: Str, code: Text?, shown_as: Str? = none) -> Reply {
  anonymous()
    .post_call(Server.account.join(shown_as else name, address_of(name), "a-password", code))
}

pub fn joined(name: Str, shown_as: Str? = none) -> TestClient {
  since = checkpoint()
  _ = post_join(name, none)
  as_user(name).with_login(post_join(name, mailed_code(name, since), shown_as))
}

pub fn post_sign_in(name: Str, password: Str = "a-password") -> Reply {
  anonymous().post_call(Server.account.sign_in(address_of(name), password))
}

// The settings in `play` add an admin, who is `signed_in("admin")`.
pub fn signed_in(name: Str, password: Str = "a-password") -> TestClient {
  as_user(name).with_login(post_sign_in(name, password))
}

pub fn can_sign_in(name: Str, password: Str = "a-password") -> Bool {
  post_sign_in(name, password).status() == 200
}

pub fn sign_in_by_form(tab: BrowserTab, name: Str, password: Str) {
  tab.type("Email", address_of(name))
  tab.type("Password", password)
  tab.click("Sign in")
}

// Returns someone who has accepted the first admin's invitation.
pub fn invited(name: Str, role: Role = :employee) -> TestClient {
  expect accepts(send_invitation(signed_in("admin"), name, role))
  signed_in(name)
}

// Returns the code in the mailed link.
pub fn send_invitation(admin: TestClient, name: Str, role: Role = :employee) -> Text {
  since = checkpoint()
  admin.send(Server.people.invite(name, address_of(name), role))
  mailed_code(name, since)
}

// Chooses a password by a mailed link, and returns whether that worked.
pub fn accepts(code: Str) -> Bool {
  reply = anonymous().post_call(Server.reset.set_password(code, "a-password"))
  expect reply.status() == 200 or reply.contains("bad-link")
  reply.status() == 200
}

pub fn id_of(staff: TestClient, name: Str) -> Text {
  everyone = staff.send(Server.people.list())
  copy (everyone.first_where(it => it.email == address_of(name)) else panic("not listed")).id
}

// Everyone under People, oldest first.
pub fn addresses_listed(admin: TestClient) -> List<Text> {
  admin.send(Server.people.list()).map(it => it.email)
}
