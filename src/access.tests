import server/access_test { Customer }
import server/scenarios { Reply, TestClient, anonymous }
import server/two_worlds
import ./account { joined, signed_in }
import ./drafting { publish_example }
import ./main { play }
import ./outcomes { advise }
import ./paths { save_path }
import ./people { invited }

fn play_with_guide(scene: fn()) {
  play(() => {
    _ = publish_example()
    scene()
  })
}

// This fails if a user can see or change what's another's, or use what's only for staff. It finds
// each export by itself. If the app is meant to share
// something, list that here.
test "each route keeps users apart" with scenarios {
  set_time_limit(5m)
  access_test.run(play_with_guide, set_up_users, [
    :shared("/_calls/account/join"),
    :shared("/_calls/reset/*"),
    :shared("/_calls/guide/published"),
  ])
}

fn advise_and_read(adviser: TestClient, id: Str, service: Str) -> Reply {
  advise(adviser, id, service)
  adviser.post_call(Server.paths.one(id))
}

// The next tests each play a scene twice, changing only a secret, and fail if any route then sends
// an outsider something different.
test "no other employee can tell where Ann was sent, or what she needed" with scenarios {
  set_time_limit(5m)
  two_worlds.run(play_with_guide, worlds => {
    (ann, bo, (ada, _)) = (joined("ann"), joined("bo"), invited("ada", :adviser))
    _ = worlds.secretly_either(
      owner: ann,
      outsiders: [bo, anonymous()],
      () => advise_and_read(ada, save_path(ann, "Payroll"), "Expenses"),
      () => advise_and_read(ada, save_path(ann, "HR Services"), "HR Services"),
    )
  })
}

test "editors and admins can't tell who was misled, or what they wrote" with scenarios {
  set_time_limit(5m)
  two_worlds.run(play_with_guide, worlds => {
    (ann, bo, (ada, _)) = (joined("ann"), joined("bo"), invited("ada", :adviser))
    _ = worlds.secretly_either(
      owner: ada,
      outsiders: [invited("ed", :editor).0, signed_in("admin")],
      () => advise_and_read(ada, save_path(ann, "Payroll", "I'm in debt"), "Expenses"),
      () => advise_and_read(ada, save_path(bo, "Payroll", "I'm leaving"), "Expenses"),
    )
  })
}

test "only an admin can tell what someone's email address is" with scenarios {
  set_time_limit(5m)
  two_worlds.run(play, worlds => {
    (admin, (bo, _)) = (signed_in("admin"), invited("bo"))
    _ = worlds.secretly_either(
      owner: admin,
      outsiders: [bo, anonymous()],
      () => admin.post_call(Server.people.invite("Ann", "ann@example.com", :employee)),
      () => admin.post_call(Server.people.invite("Ann", "amy@example.com", :employee)),
    )
  })
}

// This is called for each of two users, on one server. If the test can't make an export work, it
// prints a line to add here, and a release waits for that.
fn set_up_users(name: Str) -> Customer {
  (user, signed_out, admin) = (joined(name), joined("old-{name}"), signed_in("admin"))
  expect signed_out.post("/_calls/sign_out", "").status() == 204
  (leaver, leaver_id) = invited("left-{name}", :adviser)
  _ = save_path(user, "Payroll", "A question from {name}")
  (adviser, _) = invited("adviser-{name}", :adviser)
  advise(adviser, save_path(user, "Expenses", "A receipt from {name}"), "Payroll")
  Customer {
    people: [user],
    staff: [copy admin, adviser],
    staff_only: [
      "/_calls/people/*", "/_calls/drafting/*", "/_calls/ranking/*", "/_calls/outcomes/*",
    ],
    refused: [(signed_out, "/_calls/account/me"), (copy admin, "/_calls/outcomes/*")],
    leavers: [(leaver, admin.new_call(Server.people.set_disabled(leaver_id, true)))],
  }
}
