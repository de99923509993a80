import tasks
import extra/data_table { Query }
import server/scenarios { TestClient }
import ./guide
import ./main { play }
import ./outcomes
import ./paths
import ./ranking
import ./scenes/accounts { signed_in }
import ./scenes/advice { hotel, share, share_new }
import ./scenes/guides { pay_question, publish_draft, reword_draft, salary_question }
import ./scenes/trial_runs { begin_trial, course, ids_of, start_trial, trying }
import ./trials

with scenarios

fn offered(employee: TestClient, trial: Int = 1) -> List<Text> {
  :under_way(_, prompts) = employee.send(Server.practice.state_of(trial)) else {
    expect employee.send(Server.practice.invitation())?.trial != trial
    return []
  }

  expect employee.send(Server.practice.invitation())
    == Invitation { trial, situations_left: prompts.size }
  prompts.map(it => it.words)
}

test "an employee is offered each situation that isn't their own, until they've tried it" {
  play(() => {
    cast = begin_trial()
    expect offered(cast.a) == [course] and offered(cast.b) == [hotel]
    expect offered(cast.c) == [hotel, course]
    cast.make_seven_tries()
    expect offered(cast.d) == [course]
      and [cast.a, cast.b, cast.c].all(it => offered(it).is_empty())

    cast.editor.send(Server.trials.close(1))
    expect start_trial(cast.editor, [hotel]) == 2
    expect offered(cast.d, 2) == [hotel] and offered(cast.d, 1).is_empty()
    share(cast.a, cast.hotel_path, false)
    expect cast.d.send(Server.practice.state_of(2)) is :finished
  })
}

test "a second try, a try at one's own, and one that stops short are refused" {
  play(() => {
    cast = begin_trial()
    [id] = ids_of(cast.editor, [hotel]) else never
    at_hotel = trying(cast.c, hotel, "Payroll")
    cast.c.send(at_hotel)
    expect cast.c.send(at_hotel) fails e and e.message == "You've already tried this situation."
    expect cast.a.send(at_hotel) fails e and e.message.contains("your own")
    routes: List<Route> = [[], [1], [1, 1], [3, 0], [-1], [4]]
    for route in routes {
      expect cast.d.send(Server.practice.confirm(1, id, route)) fails e
        and e.message.contains("don't lead to a service")
    }

    // It's shared, but it isn't in the trial.
    _ = share_new(cast.a, cast.adviser, "Payroll", :offered("Expenses"), "A taxi")
    expect cast.d.send(Server.practice.confirm(1, ids_of(cast.editor, ["A taxi"])[0], [3])) fails e
      and e.message.contains("no longer in the trial")
  })
}

test "only employees take part" {
  play(() => {
    cast = begin_trial()
    for other in [cast.editor, cast.adviser, signed_in("admin")] {
      expect other.send(trying(cast.c, hotel, "Expenses")) fails e and e.kind is :forbidden
      expect other.send(Server.practice.state_of(1)) fails e and e.kind is :forbidden
      expect other.send(Server.practice.invitation()) is none
    }
  })
}

test "the copy is fixed, and no employee can fetch or answer it once the trial is closed" {
  play(() => {
    cast = begin_trial()
    reword_draft(cast.editor, salary_question, "Is it about wages?")
    if each(false, true) { publish_draft(cast.editor) }
    reply = cast.d.post_call(Server.practice.state_of(1))
    expect reply.contains(salary_question) and not reply.contains("wages")

    late = trying(cast.d, course, "Payroll")
    cast.editor.send(Server.trials.close(1))
    for number in 0..4 {
      expect cast.d.send(Server.practice.state_of(number)) is :closed
    }

    _ = start_trial(cast.editor, [course])
    expect cast.d.send(late) fails e and e.message == "This trial has been closed."
    expect cast.d.send(Server.practice.state_of(1)) is :closed
  })
}

test "trials and sharing leave the real figures, paths and guide as they were" {
  play(() => {
    cast = begin_trial()
    figures = cast.editor.send(Server.ranking.overview())
    cast.make_seven_tries()
    expect cast.editor.send(Server.ranking.overview()) == figures
    expect cast.adviser.send(Server.outcomes.waiting_count()) == 0
    expect cast.c.send(Server.paths.mine(Query {})).total == 0
    expect cast.c.post_call(Server.guide.published(none)).contains(pay_question)

    cast.editor.send(Server.trials.close(1))
    share(cast.b, cast.course_path, false)
    var expected = figures
    expected.questions[1].current.situations.clear()
    expect cast.editor.send(Server.ranking.overview()) == expected
  })
}

test "of two tries that one person sends at once, just one is saved" {
  play(() => {
    cast = begin_trial()
    tries = ["Payroll", "Expenses"].map(service => trying(cast.c, hotel, service))
    replies = simulate(only: [], () => tasks.map_index(2, i => cast.c.post_call(tries[i])))
    expect replies.map(reply => reply.status()).sorted() == [200, 400]
  })
}
