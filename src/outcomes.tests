import tasks
import extra/data_table { Query }
import server/scenarios { anonymous, kill, start }
import ./main { play }
import ./paths
import ./people
import ./ranking
import ./scenes/accounts { id_of, invited, joined, signed_in }
import ./scenes/advice {
  advise, first_outcome, piles, put_aside, put_back, save_path, seen_path, share_new, situation_on,
}
import ./scenes/guides { replace_with_service }
import ./scenes/office { Office, open_office }
import ./scenes/races { race }
import ./scenes/trial_runs { start_trial }
import ./trials

with scenarios

test "only an adviser can list everyone's paths or record an outcome, and only while they are one" {
  play(() => {
    Office { admin, ann, ada } = open_office()
    ed = invited("ed", :editor)
    recording = first_outcome(save_path(ann, "Payroll"), :offered([3]))
    expect ada.send(Server.outcomes.list(:waiting, Query {})).total == 1
    _ = admin.send(Server.people.set_role(id_of(admin, "ada"), :employee))
    for other in [ann, ed, admin, ada] {
      expect other.send(recording) fails e and e.message.contains("Only advisers")
      expect other.send(Server.outcomes.list(:waiting, Query {})) fails e and e.kind is :forbidden
      expect other.send(Server.outcomes.waiting_count()) fails e and e.kind is :forbidden
    }

    expect anonymous().send(recording) fails e and e.kind is :signed_out
  })
}

test "an outcome has to be a service, and one that was offered isn't missing" {
  play(() => {
    Office { ann, ada, .. } = open_office()
    id = save_path(ann, "Payroll")
    expect ada.send(first_outcome(id, :offered([1]))) fails e
      and e.message.contains("Choose one of the services")
    expect ada.send(first_outcome(id, :missing("it  help desk"))) fails e
      and e.message.contains("The guide did offer")
  })
}

test "when two advisers record at once, the second is told and the first stands" {
  play(() => {
    Office { ann, ada, .. } = open_office()
    advisers = [ada, invited("al", :adviser)]
    id = save_path(ann, "Payroll")
    replies = simulate(
      only: [],
      () => tasks.map_index(2, i => advisers[i].post_call(first_outcome(id, :offered([2, i])))),
    )
    winner = replies.find_where(reply => reply.status() == 200) else panic("neither was saved")
    expect replies[1 - winner].contains("Another adviser has just recorded this outcome.")
    expect advisers[0].send(Server.paths.one(id)).advice?.need == Need.offered([2, winner])
  })
}

test "a path is either withdrawn or given an outcome, and never both" {
  play(() => {
    Office { ann, ada, .. } = open_office()
    id = save_path(ann, "Payroll")
    replies = race((ann, Server.paths.withdraw(id)), (ada, first_outcome(id, :offered([3]))))
    expect replies.count(reply => reply.status() == 200) == 1
    expect replies.count(reply => reply.contains("withdrawn")) == 1
  })
}

test "a path that's set aside is in the third pile alone, and comes back as it was saved" {
  play(() => {
    Office { admin: editor, ann, ada } = open_office()
    al = invited("al", :adviser)
    (first, second) = (save_path(ann, "Payroll"), save_path(ann, "Payroll", "Hotel bill"))
    bos = save_path(joined("bo"), "Facilities")
    saved = ann.send(Server.paths.one(second))
    expect ada.send(Server.outcomes.waiting_count()) == 3

    put_aside(ada, second)
    if each(false, true) {
      kill()
      start([])
    }

    expect ada.send(Server.outcomes.waiting_count()) == 2
    expect piles(ada) == [[first, bos], [], [second]] and piles(ada, "hotel") == [[], [], [second]]
    expect ann.send(Server.paths.mine(Query {})).rows.map(it => it.aside)
      == [some(:duplicate), none]
    expect ann.send(Server.paths.one(second)).aside == Reason.duplicate

    advise(ada, first, :offered("Expenses"))
    figures = editor.send(Server.ranking.overview())
    worst = figures.questions[0].current
    expect (figures.right, figures.wrong, figures.missing) == (0, 1, 0)
    expect worst.wording.text == "Is it about getting paid?"
      and (worst.score.misled, worst.score.reached) == (1, 1)

    put_back(al, second)
    expect piles(ada) == [[second, bos], [first], []]
    expect ada.send(Server.outcomes.waiting_count()) == 2
    expect ann.send(Server.paths.one(second)) == paths.PathDetail { ..saved, revision: 2 }
    expect editor.send(Server.ranking.overview()) == figures
  })
}

test "only an adviser sets a path aside, brings it back or lists those that are" {
  play(() => {
    Office { admin, ann, ada } = open_office()
    (bo, ed) = (joined("bo"), invited("ed", :editor))
    (first, second) = (save_path(ann, "Payroll"), save_path(ann, "Payroll"))
    put_aside(ada, second)
    for other in [ann, bo, ed, admin] {
      for id in [first, second, "unknown"] {
        for attempt in [
          Server.outcomes.set_aside(id, Seen.of(0), :duplicate),
          Server.outcomes.bring_back(id, Seen.of(1)),
        ] {
          expect other.send(attempt) fails e
            and e.kind is :forbidden
            and e.message
              == "Only advisers can review saved paths, record outcomes and set paths aside."
        }
      }

      expect other.send(Server.outcomes.list(:set_aside, Query {})) fails e and e.kind is :forbidden
    }

    // This writes the body by hand, since a caller needn't keep to the reason's type.
    for reason in ["", `, "reason": null`, `, "reason": ""`, `, "reason": "rude"`] {
      reply = ada.post("/_calls/outcomes/set_aside", "\{\"id\": \"{first}\", \"seen\": 0{reason}}")
      expect reply.status() == 400 and reply.contains("reason")
    }

    expect put_aside(ada, second, :mistake) fails e and e.message.contains("already set aside")
    expect put_back(ada, first) fails e and e.message.contains("isn't set aside")
    expect piles(ada) == [[first], [], [second]]
    expect ann.send(Server.paths.one(second)).aside == Reason.duplicate
  })
}

test "a path that has changed isn't set aside or brought back, even if it has changed back" {
  play(() => {
    Office { ann, ada, .. } = open_office()
    id = save_path(ann, "Payroll")
    var stale = List<Seen<PathRevision>>()
    for step in 0..5 {
      stale.push(seen_path(ada, id))
      match step {
        0 | 2 => put_aside(ada, id)
        1 => put_back(ada, id)
        else => advise(ada, id, :offered("Payroll"))
      }

      now = ada.send(Server.paths.one(id))
      for seen in stale {
        for attempt in [
          Server.outcomes.set_aside(id, seen, :mistake),
          Server.outcomes.bring_back(id, seen),
        ] {
          expect ada.send(attempt) fails e and e.message.contains("has changed since you saw it")
        }
      }

      expect ada.send(Server.paths.one(id)) == now
    }
  })
}

test "when two advisers set a path aside at once, the second is told and the first's reason stands" {
  play(() => {
    Office { ann, ada, .. } = open_office()
    advisers = [ada, invited("al", :adviser)]
    id = save_path(ann, "Payroll")
    replies = simulate(
      only: [],
      () => tasks.map_index(
        2,
        i => advisers[i].post_call(Server.outcomes.set_aside(id, Seen.of(0), Reason.all[i])),
      ),
    )
    winner = replies.find_where(reply => reply.status() == 200) else panic("neither was saved")
    expect replies[1 - winner].contains("has changed since you saw it")
    expect ann.send(Server.paths.one(id)).aside == Reason.all[winner]

    ann.send(Server.paths.withdraw(id))
    expect piles(advisers[0]).all(it => it.is_empty())
    expect advisers[0].send(Server.outcomes.waiting_count()) == 0
    expect advisers[0].send(Server.outcomes.bring_back(id, Seen.of(1))) fails e
      and e.message == "That path has been withdrawn."
  })
}

test "a path that's withdrawn or recorded just as it's set aside doesn't stay aside" {
  is_withdrawn = each(false, true)
  play(() => {
    Office { ann, ada, .. } = open_office()
    id = save_path(ann, "Payroll")
    rival = if is_withdrawn {
      (ann, Server.paths.withdraw(id))
    } else {
      (invited("al", :adviser), first_outcome(id, :offered([3])))
    }

    replies = race((ada, Server.outcomes.set_aside(id, Seen.of(0), :unknown)), rival)
    expect replies[1].status() == 200
    expect replies[0].status() == 200
      or replies[0].contains(if is_withdrawn { "withdrawn" } else { "has changed" })
    expect piles(ada).map(it => it.size) == [0, if is_withdrawn { 0 } else { 1 }, 0]
    expect ada.send(Server.outcomes.waiting_count()) == 0
  })
}

test "a right result or a missing service leaves every figure while it's set aside" {
  need: Need = each(Need.offered([1, 0]), Need.missing("Legal"))
  play(() => {
    Office { admin: editor, ann, ada } = open_office()
    (wrong, waiting) = (save_path(ann, "Payroll"), save_path(ann, "Facilities"))
    advise(ada, wrong, :offered("Expenses"))
    without = editor.send(Server.ranking.overview())
    id = save_path(joined("bo"), "Payroll", "Sent twice")
    ada.send(first_outcome(id, need))
    (counted, saved) = (editor.send(Server.ranking.overview()), ada.send(Server.paths.one(id)))
    expect counted != without

    put_aside(ada, id)
    expect editor.send(Server.ranking.overview()) == without
    expect piles(ada) == [[waiting], [wrong], [id]]
      and ada.send(Server.outcomes.waiting_count()) == 1
    expect signed_in("bo").send(Server.paths.withdraw(id)) fails e
      and e.message.contains("can't be withdrawn")

    put_back(ada, id)
    expect editor.send(Server.ranking.overview()) == counted
    expect piles(ada) == [[waiting], [id, wrong], []]
    expect ada.send(Server.paths.one(id)) == paths.PathDetail { ..saved, revision: 3 }
  })
}

test "a wrong result isn't set aside, and one that's corrected to wrong counts again" {
  play(() => {
    Office { admin: editor, ann, ada } = open_office()
    id = save_path(ann, "Payroll")
    advise(ada, id, :offered("Payroll"))
    put_aside(ada, id)
    advise(ada, id, :offered("Expenses"))
    expect put_aside(ada, id) fails e and e.message == why_wrong_stays
    expect piles(ada) == [[], [id], []]
    expect editor.send(Server.ranking.overview()).questions[0].current.score.misled == 1
  })
}

test "setting a path aside leaves its situation shared, and in its trial" {
  play(() => {
    Office { admin: editor, ann, ada } = open_office()
    id = share_new(ann, ada, "Payroll", :missing("Legal"), "My will")
    replace_with_service(editor, "Is it personal?", "Legal")
    report = Server.trials.report(start_trial(editor, ["My will"]))
    (trial, situation) = (editor.send(report), situation_on(ann, id))

    put_aside(ada, id)
    expect editor.send(report) == trial and situation_on(ann, id) == situation
    expect editor.send(Server.ranking.overview()).missing_services.is_empty()
    put_back(ada, id)
    expect editor.send(Server.ranking.overview()).missing_services[0].situations[0].words
      == "My will"
  })
}
