// What becomes of an admin's invitations when that admin is removed.
import server/scenarios
import ./account { signed_in }
import ./main { play }
import ./people { accepts, invited, send_invitation }

with scenarios

test "a removed admin can't come back by inviting their home address" {
  play(() => {
    (first, (second, id)) = (signed_in("admin"), invited("second", :admin))
    code = send_invitation(second, "a@home.example", :admin)
    first.send(each(Server.people.set_disabled(id, true), Server.people.set_role(id, :employee)))
    expect not accepts(code)
  })
}
