import calls { Edit }
import tasks
import server/scenarios { TestClient, kill, start, wait }
import ../share/outline
import ../share/question_form { Choice, QuestionForm }
import ../share/tree { Service }
import ./drafting
import ./main { play }
import ./paths
import ./people
import ./practice
import ./ranking { Version }
import ./scenes/accounts { id_of, invited, joined }
import ./scenes/advice { advise, hotel, save_path, share, share_new, situation_on }
import ./scenes/guides {
  pay_question, publish_draft, publish_example, reword_draft, salary_question, seen_draft,
}
import ./scenes/office { Office, open_office }
import ./scenes/trial_runs { begin_trial, course, ids_of, make_try, start_trial, trying }
import ./situations

with scenarios

// Lists the trials, each with its state and how many situations it has.
fn listed(reader: TestClient) -> List<Text> {
  reader.send(Server.trials.list())
    .map(it => "{it.number} {if it.is_open { "open" } else { "closed" }} {it.situations}")
}

test "a trial needs a draft that's fit to publish, and that has each needed service" {
  play(() => {
    (editor, ada) = (publish_example(), invited("ada", :adviser))
    _ = share_new(joined("bo"), ada, "HR Services", :missing("Legal"), "My will")
    expect start_trial(editor, ["My will"]) fails e and e.message.contains("leads to Legal")

    some(:question(first)) = editor.send(Server.drafting.workbench()).root.at([]) else never
    var typed = QuestionForm(first)
    typed.answers.push(Choice { id: 4, label: "The law" })
    _ = editor.send(Server.drafting.reword(first.id, Edit.of(QuestionForm(first), typed)))
    expect start_trial(editor, ["My will"]) fails e
      and e.message.contains("Every answer has to lead")

    stale = seen_draft(editor)
    editor.send(Server.drafting.add_service(outline.place_id(first.id, 4), Service {
      name: "legal",
    }))

    expect editor.send(Server.trials.start(stale, ids_of(editor, ["My will"]))) fails e
      and e.message.contains("The draft has changed since you saw it")
    expect listed(editor).is_empty()
    expect start_trial(editor, ["My will"]) == 1 and listed(editor) == ["1 open 1"]
  })
}

test "a trial has 1 to 10 situations, which are all shared" {
  play(() => {
    Office { admin: editor, ann, ada } = open_office()
    ids = List.filled_by(
      11,
      i => situation_on(ann, share_new(ann, ada, "Payroll", :offered("Expenses"), "Trip {i}")).id,
    )
    for refused in [ids[..0], ids[..], [ids[0], ids[0]][..]] {
      expect editor.send(Server.trials.start(seen_draft(editor), refused)) fails e
        and e.message == "Pick 1 to 10 different situations."
    }

    path_id = save_path(ann, "Payroll")
    advise(ada, path_id, :offered("Expenses"), hotel)
    var unshared: List<Text> = [path_id, situation_on(ann, path_id).id]
    for is_shared in [true, false] {
      share(ann, path_id, is_shared)
      unshared.push(situation_on(ann, path_id).id)
    }

    for id in unshared {
      expect editor.send(Server.trials.start(seen_draft(editor), [ids[0], id])) fails e
        and e.message.contains("isn't being shared")
    }

    _ = editor.send(Server.trials.start(seen_draft(editor), ids[1..]))
    expect listed(ada) == ["1 open 10"]
  })
}

test "only editors and admins start and close trials, one at a time and for good" {
  play(() => {
    Office { admin, ann, ada } = open_office()
    ed = invited("ed", :editor)
    _ = share_new(ann, ada, "Payroll", :offered("Expenses"), hotel)
    starting = Server.trials.start(seen_draft(ed), ids_of(ed, [hotel]))
    for other in [ann, ada] { expect other.send(starting) fails e and e.kind is :forbidden }

    expect ed.send(starting) == 1
    expect admin.send(starting) fails e and e.message.contains("already open")
    for other in [ann, ada] {
      expect other.send(Server.trials.close(1)) fails e and e.kind is :forbidden
    }

    admin.send(Server.trials.close(1))
    expect admin.send(starting) == 2
    ed.send(Server.trials.close(1))
    expect ed.send(Server.trials.close(3)) fails e and e.kind is :not_found
    expect listed(ada) == ["2 open 1", "1 closed 1"]
    expect ann.send(Server.trials.list()) fails e and e.kind is :forbidden
    expect ann.send(Server.trials.choices()) fails e and e.kind is :forbidden
  })
}

test "when two editors start a trial at once, just one succeeds" {
  play(() => {
    Office { admin, ann, ada } = open_office()
    editors = [admin, invited("ed", :editor)]
    _ = share_new(ann, ada, "Payroll", :offered("Expenses"), hotel)
    starting = Server.trials.start(seen_draft(editors[0]), ids_of(editors[0], [hotel]))
    replies = simulate(only: [], () => tasks.map_index(2, i => editors[i].post_call(starting)))
    expect replies.count(reply => reply.contains("already open")) == 1
    expect listed(editors[0]) == ["1 open 1"]
  })
}

type Ending = decline | new_words | new_need | right_result | blank

test "however its sharing ends, a situation leaves every trial for good" {
  ending = Ending.all[each(0..5)]
  play(() => {
    Office { admin: editor, ann, ada } = open_office()
    id = share_new(ann, ada, "Payroll", :offered("Expenses"), hotel)
    _ = share_new(ann, ada, "Payroll", :offered("Expenses"), "A taxi")
    editor.send(Server.trials.close(start_trial(editor, [hotel, "A taxi"])))
    _ = start_trial(editor, [hotel])
    share(ann, id)
    advise(ada, id, :offered("Expenses"), hotel, "Bring the receipt")
    expect listed(editor) == ["2 open 1", "1 closed 2"]

    match ending {
      :decline => share(ann, id, false)
      :new_words => advise(ada, id, :offered("Expenses"), "A motel")
      :new_need => advise(ada, id, :offered("Facilities"), hotel)
      :right_result => advise(ada, id, :offered("Payroll"))
      :blank => advise(ada, id, :offered("Expenses"))
    }

    expect listed(editor) == ["2 open 0", "1 closed 1"]
    advise(ada, id, :offered("Expenses"), hotel)
    share(ann, id)
    expect listed(editor) == ["2 open 0", "1 closed 1"]
  })
}

// Lists a trial's situations, and then the questions that anyone reached.
fn figures(reader: TestClient, number: Int = 1) -> List<Text> {
  report = reader.send(Server.trials.report(number))
  questions = report.questions.filter(it => it.current.score.reached > 0).map(it => {
    Version { wording, score, turns, .. } = it.current
    wrong_turns = turns.map(turn => ", {turn.people} {turn.took}>{turn.needed}").join("")
    "{it.rank} {wording.text} {score.misled}/{score.reached}{wrong_turns}"
  })

  report.situations.map(it => "{it.words} {it.needed} {it.right}/{it.tries}") + questions
}

test "a trial's figures last through publishing, closing and a restart, but not a situation's end" {
  play(() => {
    cast = begin_trial()
    expect figures(cast.editor) == ["{hotel} Expenses 0/0", "{course} Budget Office 0/0"]
    cast.make_seven_tries()
    of_both: List<Text> = [
      "{hotel} Expenses 1/4",
      "{course} Budget Office 1/3",
      "1 {salary_question} 2/5, 2 Yes>No",
      "2 Has the money been spent? 1/3, 1 Not yet>Yes",
      "2 What do you need help with? 1/5, 1 My job or my team>Money",
    ]
    expect figures(cast.editor) == of_both and figures(cast.adviser) == of_both
    expect cast.c.send(Server.trials.report(1)) fails e and e.kind is :forbidden
    expect cast.editor.send(Server.trials.report(2)) fails e and e.kind is :not_found

    reword_draft(cast.editor, salary_question, "Is it about wages?")
    publish_draft(cast.editor)
    cast.editor.send(Server.trials.close(1))
    _ = start_trial(cast.editor, [hotel])
    make_try(cast.c, hotel, "Expenses")
    kill()
    start([])
    expect figures(cast.editor) == of_both

    of_hotel: List<Text> = [
      "{hotel} Expenses 1/4",
      "1 {salary_question} 2/4, 2 Yes>No",
      "2 Has the money been spent? 1/2, 1 Not yet>Yes",
      "3 What do you need help with? 0/4",
    ]
    for is_shared in [false, true] {
      share(cast.b, cast.course_path, is_shared)
      expect figures(cast.editor) == of_hotel
      expect cast.editor.post_call(Server.ranking.overview()).contains(course) == is_shared
      expect cast.editor.post_call(Server.trials.choices()).contains(course) == is_shared
      expect cast.editor.send(Server.trials.list()).map(it => it.tries) == [1, 4]
    }
  })
}

test "a try is judged by where the copy has the service, and not by where the edition had it" {
  play(() => {
    cast = begin_trial()
    cast.editor.send(Server.trials.close(1))
    some(:question(pay)) = cast.editor.send(Server.drafting.workbench()).root.at([1]) else never
    var typed = QuestionForm(pay)
    typed.answers.reverse()
    _ = cast.editor.send(Server.drafting.reword(pay.id, Edit.of(QuestionForm(pay), typed)))
    _ = start_trial(cast.editor, [hotel])
    make_try(cast.b, hotel, "Expenses")
    make_try(cast.c, hotel, "Payroll")
    expect figures(cast.editor, 2)[..2]
      == ["{hotel} Expenses 1/2", "1 {salary_question} 1/2, 1 Yes>No"]
  })
}

test "a try that's sent as its trial closes, or its situation leaves, counts just if it may" {
  play(() => {
    cast = begin_trial()
    is_closing = each(false, true)
    (try_after, end_after) = each((0ms, 0ms), (0ms, 20ms), (20ms, 0ms))
    call = trying(cast.c, hotel, "Payroll")
    (reply, _) = simulate(
      only: [],
      () => tasks.all(
        () => {
          wait(try_after)
          cast.c.post_call(call)
        },
        () => {
          wait(end_after)
          if is_closing {
            cast.editor.send(Server.trials.close(1))
          } else {
            share(cast.a, cast.hotel_path, false)
          }
        },
      ),
    )
    expect reply.status() == 200
      or reply.contains(if is_closing { "been closed" } else { "no longer in" })
    expect cast.editor.send(Server.trials.list())[0].tries
      == if is_closing and reply.status() == 200 { 1 } else { 0 }
  })
}

test "a crash can't end a situation's sharing and leave it in a trial" {
  set_time_limit(2m)
  play(() => {
    cast = begin_trial()
    make_try(cast.c, hotel, "Payroll")
    seen = calls.Seen.of(situation_on(cast.a, cast.hotel_path))
    _ = simulate(() => cast.a.post_call(Server.situations.answer(cast.hotel_path, seen, false)))
    is_shared = situation_on(cast.a, cast.hotel_path).consent is :given
    row = cast.editor.send(Server.trials.list())[0]
    expect (row.situations, row.tries) == if is_shared { (2, 1) } else { (1, 0) }
  })
}

test "taking part goes by the role at the time, and a try outlasts a change of role" {
  play(() => {
    Office { admin, ann, ada } = open_office()
    (bo, ed) = (joined("bo"), invited("ed", :editor))
    _ = share_new(ann, ada, "Payroll", :offered("Expenses"), hotel)
    _ = start_trial(admin, [hotel])
    to_payroll = trying(bo, hotel, "Payroll")
    bo.send(to_payroll)
    expect ed.send(to_payroll) fails e and e.kind is :forbidden

    _ = admin.send(Server.people.set_role(id_of(admin, "bo"), :editor))
    _ = admin.send(Server.people.set_role(id_of(admin, "ed"), :employee))
    make_try(ed, hotel, "Expenses")
    expect figures(admin)[..2] == ["{hotel} Expenses 1/2", "1 {pay_question} 1/2, 1 Yes>No"]

    _ = admin.send(Server.people.set_role(id_of(admin, "bo"), :employee))
    expect bo.send(Server.practice.invitation()) is none
    expect bo.send(to_payroll) fails e and e.message == "You've already tried this situation."
  })
}

test "disabling a path's owner and its adviser leaves it counted, shared and in its trial" {
  play(() => {
    Office { admin, ann, ada } = open_office()
    id = share_new(ann, ada, "Payroll", :offered("Expenses"), hotel)
    _ = start_trial(admin, [hotel])
    for name in ["ann", "ada"] {
      _ = admin.send(Server.people.set_disabled(id_of(admin, name), true))
    }

    worst = admin.send(Server.ranking.overview()).questions[0].current
    expect (worst.wording.text, worst.score.misled, worst.score.reached) == (pay_question, 1, 1)
    expect worst.situations.map(it => it.words) == [hotel]
    make_try(joined("bo"), hotel, "Expenses")
    expect figures(admin)[0] == "{hotel} Expenses 1/1"
    path = invited("al", :adviser).send(Server.paths.one(id))
    expect path.email == "ann@example.com" and path.advice?.adviser == "ada"
  })
}
