// These tests break each rule in `State.rules` on purpose. The mutations never do, so nothing else
// would notice if a rule were weakened or removed.
import server/password_reset
import ../share/tree { ask, end, small_guide }

fn an_edition() -> Edition {
  Edition { root: small_guide(), published_at: Moment.epoch() }
}

fn path_by(owner: Str, route: Route = [2], edition: Int = 1) -> Private<SavedPath> {
  Private(owner, SavedPath { edition, route, note: "", saved_at: Moment.epoch() })
}

fn outcome_for(owner: Str, need: Need = :offered([0, 0])) -> Private<Outcome> {
  Private(owner, Outcome {
    need,
    reply: "",
    adviser_id: "ada",
    recorded_at: Moment.epoch(),
    revision: 1,
  })
}

// Returns whether the rules let `user_id` make this edit. Ann has saved three paths. One was right,
// and one was wrong and has a situation that she shares.
fn is_allowed(user_id: Str, role: Int = 0, make_edit: fn(edit State)) -> Bool {
  may_change(an_office(), user_id, role, make_edit)
}

fn an_office() -> State {
  var before = State {}
  before.editions.insert(1, an_edition())
  before.paths.insert("waiting", path_by("ann"))
  before.paths.insert("done", path_by("ann"))
  before.outcomes.insert("done", outcome_for("ann", :offered([2])))
  before.paths.insert("wrong", path_by("ann"))
  before.outcomes.insert("wrong", outcome_for("ann"))
  before.situations.insert("wrong", situation_for("ann", consent: :given))
  before
}

fn may_change(before: State, user_id: Str, role: Int, make_edit: fn(edit State)) -> Bool {
  var after = copy before, tx = saved_state.fake_tx(user_id, Moment.epoch(), role)
  make_edit(edit after)
  saved_state.run_rules(before, after, edit tx)
  tx.broken_rule is none  // It's an Error, whose text() is the rule's message, or else its name.
}

test "only an admin can set someone else's name" {
  expect is_allowed("ann", current => current.names.put("ann", "Ann"))
  expect not is_allowed("bo", current => current.names.put("ann", "Ann"))
  expect is_allowed("bo", Role.admin.rank(), current => current.names.put("ann", "Ann"))
}

test "only admins give roles" {
  role = Role.all[each(0..4)]
  var tx = saved_state.fake_tx("ann", Moment.epoch(), role.rank())
  bo = members.add_account(edit tx, "bo-the-new", members.no_password(), database)
  members.set_role(edit tx, bo.id, Role.adviser.rank(), members.allowed_by_app(), database)
  saved_state.run_rules(State {}, State {}, edit tx)
  expect (tx.broken_rule is none) == (role is :admin)
}

fn add_member(edit tx: saved_state.Tx, name: Str, role: Role = :employee) -> Text {
  member = members.add_account(edit tx, name, members.no_password(), database)
  members.set_role(edit tx, member.id, role.rank(), members.allowed_by_app(), database)
  member.id
}

fn add_invitee(edit tx: saved_state.Tx, address: Str) -> Text {
  password_reset.invite(edit tx, address, members.allowed_by_app(), database).id
}

test "no spelling of a domain gives an address a second account" {
  (address, is_same) = each(
    ("josé@xn--mller-kva.de", true),
    ("JOSE\u{301}@XN--mller-kva.de", true),
    ("jose@xn--mller-kva.de", false),
    ("josé@muller.de", false),
    ("josé@möller.de", false),
    ("josé@mail.müller.de", false),
  )
  var tx = saved_state.fake_tx("ann", Moment.epoch(), Role.admin.rank()), before = State {}
  before.names.insert(add_invitee(edit tx, "josé@müller.de"), "José")
  id = add_invitee(edit tx, address)

  // One that an earlier build added can still be renamed, as when it's invited again.
  is_new = each(true, false)
  if not is_new { before.names.insert(id, "Joe") }
  var after = copy before
  after.names.put(id, "Jo")
  saved_state.run_rules(before, after, edit tx)
  expect (tx.broken_rule is not none) == (is_same and is_new)
}

test "only a serving admin has invitations open" {
  (role, is_disabled, changed) = (Role.all[each(0..4)], each(false, true), each(0..3))
  var tx = saved_state.fake_tx("ann", Moment.epoch(), Role.admin.rank()), db = State {}
  senders = List.filled_by(3, i => add_member(edit tx, "sender-{i}", :admin))
  for i in 0..6 {
    db.invitations.put(add_member(edit tx, "invitee-{i}"), SentInvitation {
      sender_id: senders[i % 3],
    })
  }

  members.set_role(edit tx, senders[changed], role.rank(), members.allowed_by_app(), database)
  if is_disabled {
    members.disable(edit tx, senders[changed], members.allowed_by_app(), database)
  }

  saved_state.run_rules(db, db, edit tx)
  expect (tx.broken_rule is none) == (role is :admin and not is_disabled)
}

test "an invitation is its last sender's until it's accepted or withdrawn" {
  var tx = saved_state.fake_tx("ann", Moment.epoch(), Role.admin.rank()), before = State {}
  (sender_id, other_id, id) = (
    add_member(edit tx, "sender", :admin),
    add_member(edit tx, "other", :admin),
    add_member(edit tx, "invitee"),
  )
  before.invitations.put(id, SentInvitation { sender_id })

  (is_withdrawn, is_passed_on) = (each(false, true), each(false, true))
  var after = copy before
  after.invitations.remove(id)
  if is_withdrawn {
    members.withdraw_invitation(edit tx, id, members.allowed_by_app(), database)
  }

  if is_passed_on {
    after.invitations.put(id, SentInvitation { sender_id: other_id })
  }

  saved_state.run_rules(before, after, edit tx)
  expect (tx.broken_rule is none) == (is_withdrawn and not is_passed_on)
}

// An earlier build may have let an admin go over the limit, and that mustn't stop other changes.
test "no admin sends more open invitations than the limit" {
  set_time_limit(2m)
  var setting_up = saved_state.fake_tx("ann", Moment.epoch(), Role.admin.rank()), before = State {}
  sender_id = add_member(edit setting_up, "sender", :admin)
  invitee =
    password_reset.invite(edit setting_up, "bo@example.com", members.allowed_by_app(), database)
  var tx = saved_state.fake_tx(sender_id, Moment.epoch(), Role.admin.rank())
  tx.members = setting_up.members

  (others, is_resent) = (each(9_999, 10_000), each(false, true))
  for i in 0..others { before.invitations.put("{i}", SentInvitation { sender_id }) }
  var after = copy before
  after.invitations.put(invitee.id, SentInvitation { sender_id })
  saved_state.run_rules(if is_resent { after } else { before }, after, edit tx)
  expect (tx.broken_rule is none) == (is_resent or others == 9_999)
}

test "a published guide is never changed" {
  later = Edition { ..an_edition(), published_at: Moment.epoch() + 1h }
  expect is_allowed("ed", Role.admin.rank(), db => db.editions.put(2, later))
  expect not is_allowed("ed", Role.admin.rank(), db => db.editions.put(1, later))
  expect not is_allowed("ed", Role.admin.rank(), db => db.editions.remove(1))
}

test "each published branch ends at a different service" {
  flawed = Edition { ..an_edition(), root: ask("Q", [end("IT"), each(end("it"), Node.open)]) }
  expect not is_allowed("ed", Role.editor.rank(), db => db.editions.put(2, flawed))
}

test "no two questions in an edition have the same id" {
  flawed = Edition {
    ..an_edition(),
    root: ask("Q", [end("IT"), ask("Q", [end("HR"), end("Legal")])]),
  }

  expect not is_allowed("ed", Role.editor.rank(), db => db.editions.put(2, flawed))
}

test "editions are numbered from 1, with no hole" {
  number = each(-1, 0, 2, 3)
  expect is_allowed("ed", Role.editor.rank(), db => db.editions.put(number, an_edition()))
    == (number == 2)
}

test "only editors and admins change the guide" {
  role = each(Role.employee, Role.adviser, Role.editor, Role.admin)
  may_edit = role is :editor | :admin
  expect is_allowed("ed", role.rank(), db => db.save_draft(SavedDraft { revision: 1 })) == may_edit
  expect is_allowed("ed", role.rank(), db => db.editions.put(2, an_edition())) == may_edit
}

test "only its owner saves or withdraws a path, and nobody edits one" {
  rank = Role.all[each(0..4)].rank()
  expect is_allowed("ann", rank, db => db.paths.put("new", path_by("ann")))
  expect is_allowed("ann", rank, db => db.paths.remove("waiting"))
  expect not is_allowed("bo", rank, db => db.paths.put("new", path_by("ann")))
  expect not is_allowed("bo", rank, db => db.paths.remove("waiting"))
  expect not is_allowed("ann", rank, db => db.paths.put("waiting", path_by("ann", [0, 0])))
}

test "nobody saves more waiting paths than the limit" {
  (owner, room) = each(("ann", 199), ("bo", 200))
  added = room + each(0, 1)
  expect is_allowed(owner, db => {
    for i in 0..added { db.paths.put("new {i}", path_by(owner)) }
  }) == (added == room)
}

test "a saved path leads to a service" {
  expect not is_allowed("ann", db => db.paths.put("new", path_by("ann", [0])))
  expect not is_allowed("ann", db => db.paths.put("new", path_by("ann", edition: 2)))
}

test "only advisers record outcomes" {
  role = Role.all[each(0..4)]
  id = each("waiting", "done")
  expect is_allowed("ann", role.rank(), db => db.outcomes.put(id, outcome_for("ann")))
    == (role is :adviser)
}

fn may_record(id: Str, outcome: Private<Outcome>) -> Bool {
  is_allowed("ada", Role.adviser.rank(), db => db.outcomes.put(id, outcome))
}

test "an outcome fits the guide that its person saw" {
  expect may_record("waiting", outcome_for("ann", :missing("Legal")))
  expect not may_record("waiting", outcome_for("ann", :missing("payroll")))
  expect not may_record("waiting", outcome_for("ann", :offered([0])))
  expect not may_record("waiting", outcome_for("bo"))
  expect not may_record("unknown", outcome_for("ann"))
}

test "neither an outcome nor its path is removed" {
  expect not is_allowed("ann", db => db.paths.remove("done"))
  expect not is_allowed("ada", Role.adviser.rank(), db => db.outcomes.remove("done"))
}

fn aside_for(owner: Str) -> Private<Reason> { Private(owner, Reason.duplicate) }

fn may_change_aside(user_id: Str, role: Role, make_edit: fn(edit State)) -> Bool {
  var before = an_office()
  before.asides.put("waiting", aside_for("ann"))
  may_change(before, user_id, role.rank(), make_edit)
}

fn may_set_aside(id: Str, owner: Str = "ann", role: Role = :adviser) -> Bool {
  is_allowed("ann", role.rank(), db => db.asides.put(id, aside_for(owner)))
}

test "only advisers set a path aside or bring it back" {
  role = Role.all[each(0..4)]
  expect may_set_aside("waiting", role: role) == (role is :adviser)
  expect may_change_aside("ann", role, db => db.asides.remove("waiting")) == (role is :adviser)
  expect may_change_aside("ann", role, db => db.aside_changes.put("waiting", 1))
    == (role is :adviser)
}

test "a reason has its path's owner, and goes when that does" {
  expect not may_set_aside("waiting", "bo") and not may_set_aside("unknown")
  takes_reason = each(false, true)
  expect may_change_aside("ann", :employee, db => {
    db.paths.remove("waiting")
    if takes_reason { db.asides.remove("waiting") }
  }) == takes_reason
}

test "a wrong result is never set aside" {
  expect may_set_aside("done") and not may_set_aside("wrong")
}

test "recording an outcome ends the setting aside" {
  is_ended = each(false, true)
  expect may_change_aside("ada", :adviser, db => {
    db.outcomes.put("waiting", outcome_for("ann"))
    if is_ended { db.asides.remove("waiting") }
  }) == is_ended
}

fn situation_for(
  owner: Str,
  words: Str = "A hotel",
  consent: Consent = :awaited,
) -> Private<Situation> {
  Private(owner, Situation { id: "{words} {consent.name}", words, consent })
}

test "only advisers write a situation, and only its owner answers" {
  (user_id, role) = (each("ann", "bo"), Role.all[each(0..4)])
  (words, consent) = (each("A hotel", "A taxi"), Consent.all[each(0..3)])
  changed = Private("ann", Situation { id: "new", words, consent })
  expect is_allowed(user_id, role.rank(), db => db.situations.put("wrong", changed))
    == if consent is :awaited { role is :adviser } else { user_id == "ann" and words == "A hotel" }
  expect is_allowed(user_id, role.rank(), db => db.situations.remove("wrong")) == (role is :adviser)
}

test "a correction to the needed service asks again" {
  (is_same_need, asks_again) = (each(false, true), each(false, true))
  expect is_allowed("ada", Role.adviser.rank(), db => {
    db.outcomes.put("wrong", outcome_for("ann", :offered([if is_same_need { 0 } else { 1 }, 0])))
    if asks_again { db.situations.put("wrong", situation_for("ann")) }
  }) == (is_same_need or asks_again)
}

test "a situation goes with its owner's wrong or missing result" {
  (id, owner) = each(("waiting", "ann"), ("done", "ann"), ("unknown", "ann"), ("wrong", "bo"))
  expect not is_allowed(
    "ada",
    Role.adviser.rank(),
    db => db.situations.put(id, situation_for(owner)),
  )
  expect not is_allowed("ada", Role.adviser.rank(), db => {
    db.outcomes.put("wrong", outcome_for("ann", :offered([2])))
    db.situations.put("wrong", situation_for("ann"))
  })
}

const shared_id = "A hotel given"

fn start_trial(edit db: State, number: Int, root: Node = small_guide()) {
  db.trials.put(number, Trial { root, started_at: Moment.epoch() })
  db.picks.put((shared_id, number), Pick { correct: [0, 0] })
  db.open_trial = number
}

// Ann's situation is in a closed trial, in which Bo tried it, and in an open one.
fn an_office_with_trials() -> State {
  var db = an_office()
  for number in [1, 2] { start_trial(edit db, number) }
  db.tries.put((shared_id, 1, "bo"), Try { route: [2] })
  db
}

fn may_change_trials(user_id: Str, role: Role, make_edit: fn(edit State)) -> Bool {
  may_change(an_office_with_trials(), user_id, role.rank(), make_edit)
}

test "only editors and admins start or close a trial" {
  role = Role.all[each(0..4)]
  expect is_allowed("ed", role.rank(), db => start_trial(edit db, 1)) == (role is :editor | :admin)
  expect may_change_trials("ed", role, db => { db.open_trial = none }) == (role is :editor | :admin)
}

test "a trial's copy is fit to publish, and is never changed" {
  unfinished = ask("Q", [ask("R", [end("IT"), end("HR")]), :open])
  expect not is_allowed("ed", Role.editor.rank(), db => start_trial(edit db, 1, unfinished))
  other = Trial { root: ask("Q", [end("IT"), end("HR")]), started_at: Moment.epoch() }
  expect not may_change_trials("ed", :editor, db => db.trials.put(2, other))
  expect not may_change_trials("ed", :editor, db => db.trials.remove(1))
}

test "a trial only opens as it starts, when no other is open" {
  expect not may_change_trials("ed", :editor, db => start_trial(edit db, 3))
  var before = an_office_with_trials()
  before.open_trial = none
  expect may_change(before, "ed", Role.editor.rank(), db => start_trial(edit db, 3))
  expect not may_change(before, "ed", Role.editor.rank(), db => { db.open_trial = 2 })
}

test "a situation is in a trial from its start, until it isn't shared" {
  expect not may_change_trials("ed", :editor, db => db.picks.remove((shared_id, 1)))
  expect not may_change_trials("ed", :editor, db => db.picks.put((shared_id, 1), Pick {
    correct: [2],
  }))

  var before = an_office_with_trials()
  before.picks.remove((shared_id, 2))
  expect not may_change(before, "ed", Role.editor.rank(), db => db.picks.put((shared_id, 2), Pick {
    correct: [2],
  }))

  (id, correct) = each(("unshared", [0, 0]), (shared_id, [0, 1]))
  expect not is_allowed("ed", Role.editor.rank(), db => {
    start_trial(edit db, 1)
    db.picks.put((id, 1), Pick { correct })
  })
}

test "a situation that changes leaves every trial, with its tries" {
  (left, takes_tries) = (each(0..3), each(false, true))
  expect may_change_trials("ann", :employee, db => {
    db.situations.put("wrong", situation_for("ann", consent: :declined))
    for number in 1..left + 1 { db.picks.remove((shared_id, number)) }
    if takes_tries { db.tries.remove((shared_id, 1, "bo")) }
  }) == (left == 2 and takes_tries)
}

fn may_try(user_id: Str, role: Role, key: TryKey, route: Route = [2]) -> Bool {
  may_change_trials(user_id, role, db => db.tries.put(key, Try { route }))
}

test "a try is an employee's own way to a service in the open trial, and isn't changed" {
  role = Role.all[each(0..4)]
  expect may_try("bo", role, (shared_id, 2, "bo")) == (role is :employee)
  expect not may_try("cy", role, (shared_id, 2, "bo"))
  expect not may_try("cy", role, (shared_id, 1, "cy"))
  expect not may_try("bo", role, (shared_id, 2, "bo"), [0])

  var before = an_office_with_trials()
  before.open_trial = 1
  expect not may_change(before, "bo", role.rank(), db => db.tries.put((shared_id, 1, "bo"), Try {
    route: [0, 0],
  }))
}

test "a try is at someone else's situation, and stays for as long as that does" {
  expect not may_try("ann", :employee, (shared_id, 2, "ann"))
  expect not may_try("bo", :employee, ("unshared", 2, "bo"))
  expect not may_change_trials("bo", :employee, db => db.tries.remove((shared_id, 1, "bo")))
}
