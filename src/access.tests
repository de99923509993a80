import calls
import extra/data_table { Query }
import server/access_test { Customer }
import server/scenarios { Reply, TestClient, anonymous }
import server/two_worlds
import ../share/outline
import ../share/tree { Service }
import ./drafting
import ./main { play }
import ./outcomes { Pile }
import ./paths
import ./people
import ./practice
import ./ranking
import ./roles { Role }
import ./scenes/accounts { address_of, id_of, invited, joined, signed_in }
import ./scenes/advice { Needed, advise, hotel, put_aside, put_back, save_path, share, share_new }
import ./scenes/guides {
  junction_of, pay_question, publish_draft, publish_example, reword_draft, salary_question,
  seen_draft, yes_or_no,
}
import ./scenes/trial_runs { begin_trial, course, make_try, start_trial, trying }
import ./trials

fn play_with_guide(scene: fn()) {
  play(() => {
    _ = publish_example()
    scene()
  })
}

fn play_with_trial(scene: fn()) {
  play(() => {
    _ = begin_trial()
    scene()
  })
}

// This fails if a user can see or change what's another's, or use what's only for staff. It finds
// each export by itself. The list has what's meant to be shared: the ways in, the published guide
// and the open trial.
test "each route keeps users apart" with scenarios {
  set_time_limit(5m)
  access_test.run(play_with_trial, set_up_users, [
    :shared("/_calls/account/join"),
    :shared("/_calls/reset/*"),
    :shared("/_calls/guide/published"),
    :shared_reply("/_calls/practice/*"),
    :shared_input("/_calls/practice/confirm", "situation_id"),
  ])
}

fn advise_and_read(adviser: TestClient, id: Str, service: Str) -> Reply {
  advise(adviser, id, :offered(service))
  adviser.post_call(Server.paths.one(id))
}

// two_worlds can't make up arguments for these calls. The employee shares one situation and
// tries another.
fn hold_trial(editor: TestClient, adviser: TestClient, employee: TestClient) {
  _ = share_new(joined("zoe"), adviser, "Facilities", :offered("Purchasing"), "A desk")
  _ = share_new(employee, adviser, "Facilities", :offered("Purchasing"), "A lamp")
  _ = start_trial(editor, ["A desk", "A lamp"])
  make_try(employee, "A desk", "Facilities")
}

// Nor does it always find the revision that brings a path back.
fn bring_one_back(adviser: TestClient, employee: TestClient) {
  id = save_path(employee, "Facilities")
  put_aside(adviser, id)
  put_back(adviser, id)
}

// The next tests each play a scene twice, changing only a secret, and fail if any route then sends
// an outsider something different.
test "no other employee can tell where Ann was sent, or what she needed" with scenarios {
  set_time_limit(5m)
  two_worlds.run(play_with_guide, worlds => {
    (ann, bo, ada) = (joined("ann"), joined("bo"), invited("ada", :adviser))
    _ = worlds.secretly_either(
      owner: ann,
      outsiders: [bo, anonymous()],
      () => advise_and_read(ada, save_path(ann, "Payroll"), "Expenses"),
      () => advise_and_read(ada, save_path(ann, "HR Services"), "HR Services"),
    )
    hold_trial(signed_in("admin"), ada, bo)
  })
}

test "editors and admins can't tell who was misled, or what they wrote" with scenarios {
  set_time_limit(5m)
  two_worlds.run(play_with_guide, worlds => {
    (ann, bo, ada) = (joined("ann"), joined("bo"), invited("ada", :adviser))
    ed = invited("ed", :editor)
    _ = worlds.secretly_either(
      owner: ada,
      outsiders: [ed, signed_in("admin")],
      () => advise_and_read(ada, save_path(ann, "Payroll", "I'm in debt"), "Expenses"),
      () => advise_and_read(ada, save_path(bo, "Payroll", "I'm leaving"), "Expenses"),
    )
    bring_one_back(ada, ann)
    hold_trial(ed, ada, joined("cy"))
    reshape_guide(ed)
  })
}

// Saves a path, and records each of `needs` in turn.
fn handle(
  employee: TestClient,
  sent_to: Str,
  adviser: TestClient,
  needs: [Needed],
  words: Str,
) -> Text {
  id = save_path(employee, sent_to, words)
  for needed in needs { advise(adviser, id, needed, reply: "Re: {words}") }
  id
}

// two_worlds can't make up arguments for these edits. They change the questions that were blamed.
fn reshape_guide(editor: TestClient) {
  reshape_draft(editor)
  publish_draft(editor)
}

fn reshape_draft(editor: TestClient) {
  reword_draft(editor, pay_question, "Is it about salary?")
  pay = junction_of(editor, "Is it about salary?").place.id
  editor.send(Server.drafting.insert_question(seen_draft(editor), pay, yes_or_no("Urgent?")))
  urgent = junction_of(editor, "Urgent?").question_id
  (yes, no) = (outline.place_id(urgent, 0), outline.place_id(urgent, 1))
  editor.send(Server.drafting.move(seen_draft(editor), yes, no))
  editor.send(Server.drafting.skip_question(seen_draft(editor), pay))
  editor.send(Server.drafting.remove(seen_draft(editor), pay))
  editor.send(Server.drafting.add_question(pay, yes_or_no("Lawful?")))
  for answer, name in ["Legal", "Finance"] {
    place = outline.place_id(junction_of(editor, "Lawful?").question_id, answer)
    editor.send(Server.drafting.add_service(place, Service { name }))
  }
}

// The two offices end up with the same figures. They differ in who got each result and in what
// order, who recorded it, what was written and corrected, and what's waiting or was withdrawn.
test "editors and admins can tell nothing about a busy office but its figures" with scenarios {
  set_time_limit(10m)
  two_worlds.run(play_with_guide, worlds => {
    (ann, bo, cy) = (joined("ann"), joined("bo"), joined("cy"))
    (ada, al, ed) = (invited("ada", :adviser), invited("al", :adviser), invited("ed", :editor))
    _ = worlds.secretly_either(
      owner: ada,
      outsiders: [ed, signed_in("admin")],
      () => {
        _ = handle(ann, "Payroll", ada, [:offered("Expenses")], "I'm in debt")
        bonus: List<Needed> = [:missing("Legal"), :offered("Facilities"), :offered("Payroll")]
        _ = handle(bo, "Expenses", ada, bonus, "My bonus")
        _ = handle(cy, "Facilities", ada, [:offered("Facilities")], "It's cold")
        _ = handle(bo, "HR Services", ada, [:missing("Legal")], "I'm suing")
        id = handle(cy, "Purchasing", al, [:missing("Travel")], "A trip")
        _ = handle(ann, "Employee Relations", ada, [], "My boss")
        _ = handle(ann, "Payroll", ada, [], "Still in debt")
        ada.post_call(Server.paths.one(id))
      },
      () => {
        bo.send(Server.paths.withdraw(handle(bo, "Budget Office", ada, [], "Never mind")))
        flight: List<Needed> = [:offered("Expenses"), :missing("Travel")]
        _ = handle(ann, "Budget Office", ada, flight, "A flight")
        _ = handle(ann, "Employee Relations", al, [:missing("Legal")], "")
        _ = handle(cy, "Expenses", al, [:offered("Payroll")], "My tax")
        id = handle(bo, "Payroll", al, [:offered("Payroll"), :offered("Expenses")], "I'm leaving")
        chair: List<Needed> = [:offered("Purchasing"), :offered("Facilities")]
        _ = handle(ann, "Facilities", al, chair, "A chair")
        ada.post_call(Server.paths.one(id))
      },
    )
    _ = ed.send(Server.ranking.overview())
    hold_trial(ed, ada, joined("di"))
    reshape_guide(ed)
  })
}

test "no other employee can tell that Ann has saved anything" with scenarios {
  set_time_limit(5m)
  two_worlds.run(play_with_guide, worlds => {
    (ann, bo, ada) = (joined("ann"), joined("bo"), invited("ada", :adviser))
    _ = handle(bo, "Payroll", ada, [:offered("Expenses")], "My tax")
    _ = worlds.secretly(owner: ann, outsiders: [bo, anonymous()], () => {
      ann.send(Server.paths.withdraw(handle(ann, "Facilities", ada, [], "Never mind")))
      _ = handle(ann, "Payroll", ada, [:missing("Legal"), :offered("Expenses")], "I'm in debt")
      ann.post_call(Server.paths.one(handle(ann, "Employee Relations", ada, [], "My boss")))
    })

    hold_trial(signed_in("admin"), ada, bo)
  })
}

// Whatever is set aside looks, to an outsider, like a path that was never saved.
test "only its owner and the advisers can tell that a path was set aside, or why" with scenarios {
  set_time_limit(10m)
  two_worlds.run(play_with_guide, worlds => {
    (ann, bo, ada, ed) =
      (joined("ann"), joined("bo"), invited("ada", :adviser), invited("ed", :editor))
    waiting = handle(ann, "Payroll", ada, [], "My tax")
    right = handle(ann, "Expenses", ada, [:offered("Expenses")], "A taxi")
    _ = worlds.secretly(owner: ann, outsiders: [bo, ed, signed_in("admin"), anonymous()], () => {
      put_aside(ada, right, :mistake)
      put_back(ada, right)
      put_aside(ada, handle(ann, "Payroll", ada, [:offered("Payroll")], "My tax again"))
      put_aside(ada, handle(ann, "Payroll", ada, [:missing("Legal")], "My will"))
      put_aside(ada, waiting, :unknown)
      ann.post_call(Server.paths.one(waiting))
    })

    hold_trial(ed, ada, bo)
    reshape_guide(ed)
  })
}

test "only an admin can tell the address of someone who has saved no path" with scenarios {
  set_time_limit(5m)
  two_worlds.run(play_with_guide, worlds => {
    (admin, bo) = (signed_in("admin"), invited("bo"))
    (ada, ed) = (invited("ada", :adviser), invited("ed", :editor))
    _ = worlds.secretly_either(
      owner: admin,
      outsiders: [bo, ada, ed, anonymous()],
      () => admin.post_call(Server.people.invite("Ann", "ann@example.com", :employee)),
      () => admin.post_call(Server.people.invite("Ann", "amy@example.com", :employee)),
    )
    advise(ada, save_path(bo, "Payroll"), :offered("Expenses"))
    bring_one_back(ada, bo)
    hold_trial(ed, ada, bo)
    reshape_guide(ed)
  })
}

test "advisers can tell the address of a path's owner, and employees and editors can't"
    with scenarios {
  set_time_limit(5m)
  two_worlds.run(play_with_guide, worlds => {
    (one, two) = (joined("one", shown_as: "Sam"), joined("two", shown_as: "Sam"))
    (bo, ada, ed) = (joined("bo"), invited("ada", :adviser), invited("ed", :editor))
    _ = worlds.secretly_either(
      owner: ada,
      outsiders: [bo, ed, anonymous()],
      () => advise_and_read(ada, save_path(one, "Payroll"), "Expenses"),
      () => advise_and_read(ada, save_path(two, "Payroll"), "Expenses"),
    )
    advise(ada, save_path(bo, "Payroll"), :offered("Expenses"))
    bring_one_back(ada, bo)
    hold_trial(ed, ada, bo)
    reshape_guide(ed)
  })
}

test "each reply about a path has its owner's address for an adviser, and no other" with scenarios {
  role = Role.all[each(0..4)]
  play_with_guide(() => {
    (reader, ada) = (invited("reader", role), invited("ada", :adviser))
    for (name, owner) in [("reader", copy reader), ("one", joined("one")), ("two", joined("two"))] {
      for pile in Pile.all {
        note = "{name}{pile.name}"
        id = save_path(owner, "Payroll", note)
        if pile is :recorded { advise(ada, id, :offered("Expenses")) }
        if pile is :set_aside { put_aside(ada, id) }
        for reply in [
          reader.post_call(Server.paths.one(id)),
          reader.post_call(Server.outcomes.list(pile, Query { search: note })),
        ] {
          expect reply.contains(address_of(name)) == (role is :adviser)
          expect not reply.body.replace(address_of(name), "").has('@')
        }
      }
    }

    expect not reader.post_call(Server.paths.mine(Query {})).body.has('@')
    expect not reader.post_call(Server.ranking.overview()).body.has('@')
  })
}

test "only its owner and the advisers can tell anything of a situation that isn't shared"
    with scenarios {
  set_time_limit(10m)
  two_worlds.run(play_with_guide, worlds => {
    (ann, bo, ada, ed) =
      (joined("ann"), joined("bo"), invited("ada", :adviser), invited("ed", :editor))
    ids = List.filled_by(4, _ => save_path(ann, "Payroll"))
    for id in ids { advise(ada, id, :offered("Expenses")) }
    _ = worlds.secretly(owner: ann, outsiders: [bo, ed, signed_in("admin"), anonymous()], () => {
      for id in ids { advise(ada, id, :offered("Expenses"), hotel) }
      share(ann, ids[1], false)
      for is_shared in [true, false] { share(ann, ids[2], is_shared) }
      share(ann, ids[3])
      advise(ada, ids[3], :offered("Expenses"), "I'm in debt")
      ann.post_call(Server.paths.one(ids[3]))
    })

    hold_trial(ed, ada, bo)
    reshape_guide(ed)
  })
}

fn share_and_read(owner: TestClient, adviser: TestClient, service: Str) -> Reply {
  id = share_new(owner, adviser, "Payroll", :offered(service), hotel)
  owner.post_call(Server.paths.one(id))
}

test "nobody but the advisers can tell whose a shared situation is" with scenarios {
  set_time_limit(10m)
  two_worlds.run(play_with_guide, worlds => {
    (ann, bo, cy) = (joined("ann"), joined("bo"), joined("cy"))
    (ada, ed) = (invited("ada", :adviser), invited("ed", :editor))
    _ = worlds.secretly_either(
      owner: ada,
      outsiders: [cy, ed, signed_in("admin"), anonymous()],
      () => share_and_read(ann, ada, "Expenses"),
      () => share_and_read(bo, ada, "Expenses"),
    )
    _ = share_new(cy, ada, "Facilities", :offered("Purchasing"), "A lamp")
    _ = start_trial(ed, [hotel])
    make_try(cy, hotel, "Payroll")
    reshape_guide(ed)
  })
}

test "nobody can tell who made another's try" with scenarios {
  set_time_limit(10m)
  two_worlds.run(play, worlds => {
    cast = begin_trial()
    _ = worlds.secretly_either(
      owner: cast.c,
      outsiders: [cast.a, cast.adviser, cast.editor, anonymous()],
      () => {
        make_try(cast.d, hotel, "Facilities")
        cast.c.post_call(trying(cast.c, hotel, "Purchasing"))
      },
      () => {
        make_try(cast.e, hotel, "Purchasing")
        cast.b.post_call(trying(cast.b, hotel, "Facilities"))
      },
    )
    make_try(cast.a, course, "Payroll")
    reword_draft(cast.editor, salary_question, pay_question)
    reshape_guide(cast.editor)
  })
}

test "an employee can't tell which service a situation needed, or whether their try was right"
    with scenarios {
  set_time_limit(10m)
  two_worlds.run(play_with_guide, worlds => {
    (ann, bo, ada) = (joined("ann"), joined("bo"), invited("ada", :adviser))
    _ = worlds.secretly_either(
      owner: ann,
      outsiders: [bo, anonymous()],
      () => share_and_read(ann, ada, "Expenses"),
      () => share_and_read(ann, ada, "Facilities"),
    )
    _ = (
      share_new(ann, ada, "Payroll", :offered("Budget Office"), course),
      share_new(bo, ada, "Payroll", :offered("Expenses"), "A taxi"),
    )
    _ = start_trial(signed_in("admin"), [hotel, course])
    make_try(bo, hotel, "Expenses")
  })
}

// Tries these words in a trial that's then closed, and leaves them in the draft.
fn try_in_private(editor: TestClient, text: Str) -> Reply {
  reword_draft(editor, "Is it personal?", text)
  editor.send(Server.trials.close(start_trial(editor, [hotel])))
  reword_draft(editor, text, "Is it personal?")
  _ = start_trial(editor, [hotel, course])
  reword_draft(editor, "Is it personal?", text)
  editor.post_call(Server.drafting.workbench())
}

test "an employee can tell nothing of a draft but the open trial's copy" with scenarios {
  set_time_limit(10m)
  two_worlds.run(play, worlds => {
    cast = begin_trial()
    cast.editor.send(Server.trials.close(1))
    cast.editor.send(Server.drafting.discard(seen_draft(cast.editor)))
    _ = worlds.secretly_either(
      owner: cast.editor,
      outsiders: [cast.c, anonymous()],
      () => try_in_private(cast.editor, "Were you laid off?"),
      () => try_in_private(cast.editor, "Are you relocating?"),
    )
    for trial in 1..=3 { _ = cast.c.send(Server.practice.state_of(trial)) }
    make_try(cast.c, hotel, "Payroll")
    _ = share_new(cast.c, cast.adviser, "Payroll", :offered("Expenses"), "A taxi")
    reshape_draft(cast.editor)
  })
}

// The server keeps a mutation's reply, in case the call is sent again.
test "a demoted admin can't fetch the withdrawn addresses again" with scenarios {
  play(() => {
    (ann, bo) = (invited("ann", :admin), invited("bo", :admin))
    (ann_id, bo_id) = (id_of(ann, "ann"), id_of(ann, "bo"))
    bo.send(Server.people.invite("Cy", "cy@example.com", :employee))
    same_call = ann.with_header("idempotency-key", "disable-bo")
    expect same_call.send(Server.people.set_disabled(bo_id, true)) == ["cy@example.com"]
    _ = signed_in("admin").send(Server.people.set_role(ann_id, :editor))
    expect same_call.send(Server.people.set_disabled(bo_id, true)) fails e and e.kind is :forbidden
  })
}

// The first test calls this for each of two users, on one server. It gives each of them a path in
// every state and a try, and lists what each role may not call.
fn set_up_users(name: Str) -> Customer {
  (user, signed_out, admin) = (joined(name), joined("old-{name}"), signed_in("admin"))
  expect signed_out.post("/_calls/sign_out", "").status() == 204
  leaver = invited("left-{name}", :adviser)
  leaver_id = id_of(admin, "left-{name}")
  _ = save_path(user, "Payroll", "A question from {name}")
  adviser = invited("adviser-{name}", :adviser)
  advise(adviser, save_path(user, "Expenses", "A receipt from {name}"), :offered("Payroll"))
  advise(adviser, save_path(user, "Expenses"), :offered("Payroll"), "A payslip for {name}")
  declined = save_path(user, "Expenses")
  advise(adviser, declined, :offered("Payroll"), "A bonus for {name}")
  share(user, declined, false)
  put_aside(adviser, save_path(user, "Payroll", "A duplicate from {name}"))
  make_try(user, hotel, "Payroll")
  Customer {
    people: [user],
    staff: [copy admin, copy adviser],
    staff_only: [
      "/_calls/people/*", "/_calls/drafting/*", "/_calls/ranking/*", "/_calls/outcomes/*",
      "/_calls/trials/*",
    ],
    refused: [
      (signed_out, "/_calls/account/me"),
      (copy admin, "/_calls/outcomes/* /_calls/practice/* except /_calls/practice/invitation"),
      (copy adviser, "/_calls/trials/* except /_calls/trials/list /_calls/trials/report"),
    ],
    leavers: [(leaver, admin.new_call(Server.people.set_disabled(leaver_id, true)))],
  }
}
