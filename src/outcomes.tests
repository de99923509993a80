import tasks
import extra/data_table { Query }
import server/scenarios { TestClient, anonymous }
import ./account { joined }
import ./drafting { publish_example }
import ./main { play }
import ./paths { route_to, save_path }
import ./people { invited }

with scenarios

// Records, or corrects, which of the guide's services someone needed.
pub fn advise(adviser: TestClient, id: Str, service: Str, situation: Str = "", reply: Str = "") {
  root = adviser.send(Server.paths.one(id)).root
  advise_need(adviser, id, :offered(route_to(root, service)), situation, reply)
}

pub fn advise_need(adviser: TestClient, id: Str, need: Need, situation: Str, reply: Str = "") {
  seen = Seen.of(adviser.send(Server.paths.one(id)).advice?.revision else 0)
  adviser.send(Server.outcomes.record(id, seen, need, situation, reply))
}

pub fn first_outcome(id: Str, need: Need) -> calls.ExportCall<()> {
  Server.outcomes.record(id, Seen.of(0), need, "", "")
}

test "only an adviser can list everyone's paths or record an outcome, and only while they are one" {
  play(() => {
    (admin, ann, (ed, _), (ada, ada_id)) =
      (publish_example(), joined("ann"), invited("ed", :editor), invited("ada", :adviser))
    recording = first_outcome(save_path(ann, "Payroll"), :offered([3]))
    expect ada.send(Server.outcomes.list(:waiting, Query {})).total == 1
    _ = admin.send(Server.people.set_role(ada_id, :employee))
    for other in [ann, ed, admin, ada] {
      expect other.send(recording) fails e and e.message.contains("Only advisers")
      expect other.send(Server.outcomes.list(:waiting, Query {})) fails e and e.kind is :forbidden
      expect other.send(Server.outcomes.waiting_count()) fails e and e.kind is :forbidden
    }

    expect anonymous().send(recording) fails e and e.kind is :signed_out
  })
}

test "an outcome has to be a service, and one that was offered isn't missing" {
  play(() => {
    (_, (ada, _)) = (publish_example(), invited("ada", :adviser))
    id = save_path(joined("ann"), "Payroll")
    expect ada.send(first_outcome(id, :offered([1]))) fails e
      and e.message.contains("Choose one of the services")
    expect ada.send(first_outcome(id, :missing("it  help desk"))) fails e
      and e.message.contains("The guide did offer")
  })
}

test "when two advisers record at once, the second is told and the first stands" {
  play(() => {
    _ = publish_example()
    advisers = [invited("ada", :adviser).0, invited("al", :adviser).0]
    id = save_path(joined("ann"), "Payroll")
    replies = simulate(
      only: [],
      () => tasks.map_index(2, i => advisers[i].post_call(first_outcome(id, :offered([2, i])))),
    )
    winner = replies.find_where(reply => reply.status() == 200) else panic("neither was saved")
    expect replies[1 - winner].contains("Another adviser has just recorded this outcome.")
    expect advisers[0].send(Server.paths.one(id)).advice?.need == Need.offered([2, winner])
  })
}

test "a path is either withdrawn or given an outcome, and never both" {
  play(() => {
    _ = publish_example()
    people = [joined("ann"), invited("ada", :adviser).0]
    id = save_path(people[0], "Payroll")
    attempts = [Server.paths.withdraw(id), first_outcome(id, :offered([3]))]
    first = each(0, 1)
    replies = simulate(
      only: [],
      () => tasks.map_index(2, i => people[i ^ first].post_call(attempts[i ^ first])),
    )
    expect replies.count(reply => reply.status() == 200) == 1
    expect replies.count(reply => reply.contains("withdrawn")) == 1
  })
}
