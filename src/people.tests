import tasks
import test_tabs { css, open_tab }
import server/scenarios { anonymous, checkpoint }
import ./main { play }
import ./people
import ./reset
import ./scenes/accounts { address_of, id_of, invited, mailed_code, signed_in }

test "an admin invites someone as an admin, demotes them, and disables them"
    with scenarios, test_tabs {
  play(() => {
    (office, since) = (signed_in("admin").open_tab("/account"), checkpoint())
    office.click("People")
    office.type("Their name", "ann")
    office.type("Their email", "ann@example.com")
    office.type("Their role", "admin")
    office.click("Invite")
    anonymous().send(Server.reset.set_password(mailed_code("ann", since), "a-password"))

    ann = signed_in("ann")
    expect ann.send(Server.people.list()).size == 2
    office.click("Change ann@example.com")
    office.click("Make employee")
    expect ann.send(Server.people.list()) fails e and e.kind is :forbidden
    office.click("Change ann@example.com")
    office.click("Disable")
    expect ann.send(Server.people.list()) fails e and e.kind is :signed_out
  })
}

test "the badges on People are clear of the names, and of each other" with scenarios, test_tabs {
  set_time_limit(2m)
  play(() => {
    admin = signed_in("admin")
    for i, name in ["Bo", "Alexandra Featherstonehaugh", "W".repeat(100)] {
      admin.send(Server.people.invite(name, address_of("p{i}"), :employee))
    }

    _ = admin.send(Server.people.set_disabled(id_of(admin, "p1"), true))
    tab = admin.open_tab("/people")
    for width in [1280, 390] {
      tab.resize(width, 800)
      boxes = tab.bounding_boxes(css(".person > span"))
      expect boxes.size == 8 and not tab.overflows_horizontally(css("html"))
      for i, box in boxes {
        with_margin = test_tabs.BoundingBox { ..box, x: box.x - 4.0, width: box.width + 8.0 }
        expect not boxes[..i].any(other => other.overlaps(with_margin))
      }
    }
  })
}

test "only an admin can invite someone, give a role or disable an account" with scenarios {
  play(() => {
    (admin, ann) = (signed_in("admin"), invited("ann", each(:employee, :adviser, :editor)))
    _ = invited("bo")
    inviting = Server.people.invite("cy", "cy@example.com", :employee)
    expect ann.send(inviting) fails e and e.kind is :forbidden
    for id in ["ann", "bo", "admin"].map(name => id_of(admin, name)) {
      expect ann.send(Server.people.set_role(id, :adviser)) fails e and e.kind is :forbidden
      expect ann.send(Server.people.set_disabled(id, true)) fails e and e.kind is :forbidden
    }
  })
}

test "only an admin can withdraw an invitation or enable an account" with scenarios {
  play(() => {
    (admin, ann) = (signed_in("admin"), invited("ann", each(:employee, :adviser, :editor)))
    _ = invited("bo")
    bo_id = id_of(admin, "bo")
    _ = admin.send(Server.people.set_disabled(bo_id, true))
    admin.send(Server.people.invite("cy", "cy@example.com", :adviser))
    withdrawing = Server.people.withdraw(id_of(admin, "cy"))
    enabling = Server.people.set_disabled(bo_id, false)
    expect ann.send(withdrawing) fails e and e.kind is :forbidden
    expect ann.send(enabling) fails e and e.kind is :forbidden
    admin.send(withdrawing)
    _ = admin.send(enabling)

    expect admin.send(Server.people.list()).map(it => "{it.name} {it.is_disabled}").sorted()
      == ["Admin false", "ann false", "bo false"]
  })
}

test "an admin can disable another, even the first, but not themselves" with scenarios {
  play(() => {
    (ann, first) = (invited("ann", :admin), signed_in("admin"))
    _ = ann.send(Server.people.set_disabled(id_of(ann, "admin"), true))
    expect first.send(Server.people.list()) fails e and e.kind is :signed_out
    expect ann.send(Server.people.set_disabled(id_of(ann, "ann"), true)) fails e
      and e.kind is :forbidden
  })
}

test "when two admins demote or disable each other at once, one is left" with scenarios {
  play(() => {
    admins = [invited("ann", :admin), invited("bo", :admin)]
    ids = ["ann", "bo"].map(name => id_of(admins[0], name))
    disablers = each(0, 1, 2)
    replies = simulate(only: [], () => tasks.map_index(2, i => {
      other = ids[1 - i]
      admins[i].post_call(
        if i < disablers {
          Server.people.set_disabled(other, true)
        } else {
          Server.people.set_role(other, :employee)
        }
      )
    }))

    expect replies.count(reply => reply.status() == 200) == 1
  })
}
