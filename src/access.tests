import calls { Seen }
import extra/data_table { Query }
import server/access_test { Customer }
import server/scenarios { Reply, TestClient, anonymous }
import server/two_worlds
import ../share/outline
import ../share/tree { Service }
import ./account { address_of, joined, signed_in }
import ./drafting {
  junction_of, publish_draft, publish_example, reword_draft, seen_draft, yes_or_no,
}
import ./main { play }
import ./outcomes { Pile, advise }
import ./paths { route_to, save_path }
import ./people { invited }
import ../share/verdict
import ./ranking
import ./roles { Role }

fn play_with_guide(scene: fn()) {
  play(() => {
    _ = publish_example()
    scene()
  })
}

// This fails if a user can see or change what's another's, or use what's only for staff. It finds
// each export by itself. If the app is meant to share
// something, list that here.
test "each route keeps users apart" with scenarios {
  set_time_limit(5m)
  access_test.run(play_with_guide, set_up_users, [
    :shared("/_calls/account/join"),
    :shared("/_calls/reset/*"),
    :shared("/_calls/guide/published"),
  ])
}

fn advise_and_read(adviser: TestClient, id: Str, service: Str) -> Reply {
  advise(adviser, id, service)
  adviser.post_call(Server.paths.one(id))
}

// The next tests each play a scene twice, changing only a secret, and fail if any route then sends
// an outsider something different.
test "no other employee can tell where Ann was sent, or what she needed" with scenarios {
  set_time_limit(5m)
  two_worlds.run(play_with_guide, worlds => {
    (ann, bo, (ada, _)) = (joined("ann"), joined("bo"), invited("ada", :adviser))
    _ = worlds.secretly_either(
      owner: ann,
      outsiders: [bo, anonymous()],
      () => advise_and_read(ada, save_path(ann, "Payroll"), "Expenses"),
      () => advise_and_read(ada, save_path(ann, "HR Services"), "HR Services"),
    )
  })
}

test "editors and admins can't tell who was misled, or what they wrote" with scenarios {
  set_time_limit(5m)
  two_worlds.run(play_with_guide, worlds => {
    (ann, bo, (ada, _)) = (joined("ann"), joined("bo"), invited("ada", :adviser))
    (ed, _) = invited("ed", :editor)
    _ = worlds.secretly_either(
      owner: ada,
      outsiders: [ed, signed_in("admin")],
      () => advise_and_read(ada, save_path(ann, "Payroll", "I'm in debt"), "Expenses"),
      () => advise_and_read(ada, save_path(bo, "Payroll", "I'm leaving"), "Expenses"),
    )
    reshape_guide(ed)
  })
}

// Saves a path, and records each of `needs` in turn. The example guide has no Legal or Travel.
fn handle(
  employee: TestClient,
  sent_to: Str,
  adviser: TestClient,
  needs: [Str],
  words: Str,
) -> Text {
  id = save_path(employee, sent_to, words)
  root = adviser.send(Server.paths.one(id)).root
  for revision, name in needs {
    need: verdict.Need = if name is "Legal" | "Travel" {
      :missing(name)
    } else {
      :offered(route_to(root, name))
    }

    adviser.send(Server.outcomes.record(id, Seen.of(Int(revision)), need, "", "Re: {words}"))
  }

  id
}

// two_worlds can't make up arguments for these edits. They change the questions that were blamed.
fn reshape_guide(editor: TestClient) {
  reword_draft(editor, "Is it about getting paid?", "Is it about salary?")
  pay = junction_of(editor, "Is it about salary?").place.id
  editor.send(Server.drafting.insert_question(seen_draft(editor), pay, yes_or_no("Urgent?")))
  urgent = junction_of(editor, "Urgent?").question_id
  (yes, no) = (outline.place_id(urgent, 0), outline.place_id(urgent, 1))
  editor.send(Server.drafting.move(seen_draft(editor), yes, no))
  editor.send(Server.drafting.skip_question(seen_draft(editor), pay))
  editor.send(Server.drafting.remove(seen_draft(editor), pay))
  editor.send(Server.drafting.add_question(pay, yes_or_no("Lawful?")))
  for answer, name in ["Legal", "Finance"] {
    place = outline.place_id(junction_of(editor, "Lawful?").question_id, answer)
    editor.send(Server.drafting.add_service(place, Service { name }))
  }

  publish_draft(editor)
}

// The two offices end up with the same figures. They differ in who got each result and in what
// order, who recorded it, what was written and corrected, and what's waiting or was withdrawn.
test "editors and admins can tell nothing about a busy office but its figures" with scenarios {
  set_time_limit(10m)
  two_worlds.run(play_with_guide, worlds => {
    (ann, bo, cy) = (joined("ann"), joined("bo"), joined("cy"))
    (ada, al, ed) =
      (invited("ada", :adviser).0, invited("al", :adviser).0, invited("ed", :editor).0)
    _ = worlds.secretly_either(
      owner: ada,
      outsiders: [ed, signed_in("admin")],
      () => {
        _ = handle(ann, "Payroll", ada, ["Expenses"], "I'm in debt")
        _ = handle(bo, "Expenses", ada, ["Legal", "Facilities", "Payroll"], "My bonus")
        _ = handle(cy, "Facilities", ada, ["Facilities"], "It's cold")
        _ = handle(bo, "HR Services", ada, ["Legal"], "I'm suing")
        id = handle(cy, "Purchasing", al, ["Travel"], "A trip")
        _ = handle(ann, "Employee Relations", ada, [], "My boss")
        _ = handle(ann, "Payroll", ada, [], "Still in debt")
        ada.post_call(Server.paths.one(id))
      },
      () => {
        bo.send(Server.paths.withdraw(handle(bo, "Budget Office", ada, [], "Never mind")))
        _ = handle(ann, "Budget Office", ada, ["Expenses", "Travel"], "A flight")
        _ = handle(ann, "Employee Relations", al, ["Legal"], "")
        _ = handle(cy, "Expenses", al, ["Payroll"], "My tax")
        id = handle(bo, "Payroll", al, ["Payroll", "Expenses"], "I'm leaving")
        _ = handle(ann, "Facilities", al, ["Purchasing", "Facilities"], "A chair")
        ada.post_call(Server.paths.one(id))
      },
    )
    _ = ed.send(Server.ranking.overview())
    reshape_guide(ed)
  })
}

test "no other employee can tell that Ann has saved anything" with scenarios {
  set_time_limit(5m)
  two_worlds.run(play_with_guide, worlds => {
    (ann, bo, (ada, _)) = (joined("ann"), joined("bo"), invited("ada", :adviser))
    _ = handle(bo, "Payroll", ada, ["Expenses"], "My tax")
    _ = worlds.secretly(owner: ann, outsiders: [bo, anonymous()], () => {
      ann.send(Server.paths.withdraw(handle(ann, "Facilities", ada, [], "Never mind")))
      _ = handle(ann, "Payroll", ada, ["Legal", "Expenses"], "I'm in debt")
      ann.post_call(Server.paths.one(handle(ann, "Employee Relations", ada, [], "My boss")))
    })
  })
}

test "only an admin can tell the address of someone who has saved no path" with scenarios {
  set_time_limit(5m)
  two_worlds.run(play_with_guide, worlds => {
    (admin, (bo, _)) = (signed_in("admin"), invited("bo"))
    (ada, ed) = (invited("ada", :adviser).0, invited("ed", :editor).0)
    _ = worlds.secretly_either(
      owner: admin,
      outsiders: [bo, ada, ed, anonymous()],
      () => admin.post_call(Server.people.invite("Ann", "ann@example.com", :employee)),
      () => admin.post_call(Server.people.invite("Ann", "amy@example.com", :employee)),
    )
    advise(ada, save_path(bo, "Payroll"), "Expenses")
    reshape_guide(ed)
  })
}

test "advisers can tell the address of a path's owner, and employees and editors can't"
    with scenarios {
  set_time_limit(5m)
  two_worlds.run(play_with_guide, worlds => {
    (one, two) = (joined("one", shown_as: "Sam"), joined("two", shown_as: "Sam"))
    (bo, ada, ed) = (joined("bo"), invited("ada", :adviser).0, invited("ed", :editor).0)
    _ = worlds.secretly_either(
      owner: ada,
      outsiders: [bo, ed, anonymous()],
      () => advise_and_read(ada, save_path(one, "Payroll"), "Expenses"),
      () => advise_and_read(ada, save_path(two, "Payroll"), "Expenses"),
    )
    advise(ada, save_path(bo, "Payroll"), "Expenses")
    reshape_guide(ed)
  })
}

test "each reply about a path has its owner's address for an adviser, and no other" with scenarios {
  role = Role.all[each(0..4)]
  play_with_guide(() => {
    (reader, ada) = (invited("reader", role).0, invited("ada", :adviser).0)
    for (name, owner) in [("reader", copy reader), ("one", joined("one")), ("two", joined("two"))] {
      for pile in Pile.all {
        note = "{name}{pile.name}"
        id = save_path(owner, "Payroll", note)
        if pile is :recorded { advise(ada, id, "Expenses") }
        for reply in [
          reader.post_call(Server.paths.one(id)),
          reader.post_call(Server.outcomes.list(pile, Query { search: note })),
        ] {
          expect reply.contains(address_of(name)) == (role is :adviser)
          expect not reply.body.replace(address_of(name), "").has('@')
        }
      }
    }

    expect not reader.post_call(Server.paths.mine(Query {})).body.has('@')
    expect not reader.post_call(Server.ranking.overview()).body.has('@')
  })
}

// The server keeps a mutation's reply, in case the call is sent again.
test "a demoted admin can't fetch the withdrawn addresses again" with scenarios {
  play(() => {
    ((ann, ann_id), (bo, bo_id)) = (invited("ann", :admin), invited("bo", :admin))
    bo.send(Server.people.invite("Cy", "cy@example.com", :employee))
    same_call = ann.with_header("idempotency-key", "disable-bo")
    expect same_call.send(Server.people.set_disabled(bo_id, true)) == ["cy@example.com"]
    _ = signed_in("admin").send(Server.people.set_role(ann_id, :editor))
    expect same_call.send(Server.people.set_disabled(bo_id, true)) fails e and e.kind is :forbidden
  })
}

// This is called for each of two users, on one server. If the test can't make an export work, it
// prints a line to add here, and a release waits for that.
fn set_up_users(name: Str) -> Customer {
  (user, signed_out, admin) = (joined(name), joined("old-{name}"), signed_in("admin"))
  expect signed_out.post("/_calls/sign_out", "").status() == 204
  (leaver, leaver_id) = invited("left-{name}", :adviser)
  _ = save_path(user, "Payroll", "A question from {name}")
  (adviser, _) = invited("adviser-{name}", :adviser)
  advise(adviser, save_path(user, "Expenses", "A receipt from {name}"), "Payroll")
  Customer {
    people: [user],
    staff: [copy admin, adviser],
    staff_only: [
      "/_calls/people/*", "/_calls/drafting/*", "/_calls/ranking/*", "/_calls/outcomes/*",
    ],
    refused: [(signed_out, "/_calls/account/me"), (copy admin, "/_calls/outcomes/*")],
    leavers: [(leaver, admin.new_call(Server.people.set_disabled(leaver_id, true)))],
  }
}
