import calls { Edit }
import tasks
import server/scenarios { TestClient }
import ../share/question_form { Choice, QuestionForm }
import ../share/outline
import ../share/tree { Service }
import ./account { joined }
import ./drafting { publish_example, seen_draft }
import ./main { play }
import ./outcomes { advise }
import ./paths { save_path }
import ./people { invited }
import ./situations { hotel, share, share_new, situation_on }

with scenarios

pub fn ids_of(editor: TestClient, words: [Str]) -> List<Text> {
  shared = editor.send(Server.trials.choices())
  words.map(
    wanted => shared.first_where(it => it.words == wanted)?.id else panic("it isn't shared")
  )
}

// Returns the trial's number.
pub fn start_trial(editor: TestClient, words: [Str]) -> Int {
  editor.send(Server.trials.start(seen_draft(editor), ids_of(editor, words)))
}

// Lists the trials, each with its state and how many situations it has.
fn listed(reader: TestClient) -> List<Text> {
  reader.send(Server.trials.list())
    .map(it => "{it.number} {if it.is_open { "open" } else { "closed" }} {it.situations}")
}

test "a trial needs a draft that's fit to publish, and that has each needed service" {
  play(() => {
    (editor, _) = (publish_example(), invited("ada", :adviser))
    _ = share_new(joined("bo"), "HR Services", "Legal", "My will")
    expect start_trial(editor, ["My will"]) fails e and e.message.contains("leads to Legal")

    some(:question(first)) = editor.send(Server.drafting.workbench()).root.at([]) else never
    var typed = QuestionForm(first)
    typed.answers.push(Choice { id: 4, label: "The law" })
    _ = editor.send(Server.drafting.reword(first.id, Edit.of(QuestionForm(first), typed)))
    expect start_trial(editor, ["My will"]) fails e
      and e.message.contains("Every answer has to lead")

    stale = seen_draft(editor)
    editor.send(Server.drafting.add_service(outline.place_id(first.id, 4), Service {
      name: "legal",
    }))

    expect editor.send(Server.trials.start(stale, ids_of(editor, ["My will"]))) fails e
      and e.message.contains("The draft has changed since you saw it")
    expect listed(editor).is_empty()
    expect start_trial(editor, ["My will"]) == 1 and listed(editor) == ["1 open 1"]
  })
}

test "a trial has 1 to 10 situations, which are all shared" {
  play(() => {
    (editor, ann, (ada, _)) = (publish_example(), joined("ann"), invited("ada", :adviser))
    ids = List.filled_by(
      11,
      i => situation_on(ann, share_new(ann, "Payroll", "Expenses", "Trip {i}")).id,
    )
    for refused in [ids[..0], ids[..], [ids[0], ids[0]][..]] {
      expect editor.send(Server.trials.start(seen_draft(editor), refused)) fails e
        and e.message == "Pick 1 to 10 different situations."
    }

    path_id = save_path(ann, "Payroll")
    advise(ada, path_id, "Expenses", hotel)
    var unshared: List<Text> = [path_id, situation_on(ann, path_id).id]
    for is_shared in [true, false] {
      share(ann, path_id, is_shared)
      unshared.push(situation_on(ann, path_id).id)
    }

    for id in unshared {
      expect editor.send(Server.trials.start(seen_draft(editor), [ids[0], id])) fails e
        and e.message.contains("isn't being shared")
    }

    _ = editor.send(Server.trials.start(seen_draft(editor), ids[1..]))
    expect listed(ada) == ["1 open 10"]
  })
}

test "only editors and admins start and close trials, one at a time and for good" {
  play(() => {
    (admin, ann, (ada, _), (ed, _)) =
      (publish_example(), joined("ann"), invited("ada", :adviser), invited("ed", :editor))
    _ = share_new(ann, "Payroll", "Expenses", hotel)
    starting = Server.trials.start(seen_draft(ed), ids_of(ed, [hotel]))
    for other in [ann, ada] { expect other.send(starting) fails e and e.kind is :forbidden }

    expect ed.send(starting) == 1
    expect admin.send(starting) fails e and e.message.contains("already open")
    for other in [ann, ada] {
      expect other.send(Server.trials.close(1)) fails e and e.kind is :forbidden
    }

    admin.send(Server.trials.close(1))
    expect admin.send(starting) == 2
    ed.send(Server.trials.close(1))
    expect ed.send(Server.trials.close(3)) fails e and e.kind is :not_found
    expect listed(ada) == ["2 open 1", "1 closed 1"]
    expect ann.send(Server.trials.list()) fails e and e.kind is :forbidden
    expect ann.send(Server.trials.choices()) fails e and e.kind is :forbidden
  })
}

test "when two editors start a trial at once, just one succeeds" {
  play(() => {
    (editors, _) = ([publish_example(), invited("ed", :editor).0], invited("ada", :adviser))
    _ = share_new(joined("ann"), "Payroll", "Expenses", hotel)
    starting = Server.trials.start(seen_draft(editors[0]), ids_of(editors[0], [hotel]))
    replies = simulate(only: [], () => tasks.map_index(2, i => editors[i].post_call(starting)))
    expect replies.count(reply => reply.contains("already open")) == 1
    expect listed(editors[0]) == ["1 open 1"]
  })
}

type Ending = decline | new_words | new_need | right_result | blank

test "however its sharing ends, a situation leaves every trial for good" {
  ending = Ending.all[each(0..5)]
  play(() => {
    (editor, ann, (ada, _)) = (publish_example(), joined("ann"), invited("ada", :adviser))
    id = share_new(ann, "Payroll", "Expenses", hotel)
    _ = share_new(ann, "Payroll", "Expenses", "A taxi")
    editor.send(Server.trials.close(start_trial(editor, [hotel, "A taxi"])))
    _ = start_trial(editor, [hotel])
    share(ann, id)
    advise(ada, id, "Expenses", hotel, "Bring the receipt")
    expect listed(editor) == ["2 open 1", "1 closed 2"]

    match ending {
      :decline => share(ann, id, false)
      :new_words => advise(ada, id, "Expenses", "A motel")
      :new_need => advise(ada, id, "Facilities", hotel)
      :right_result => advise(ada, id, "Payroll")
      :blank => advise(ada, id, "Expenses")
    }

    expect listed(editor) == ["2 open 0", "1 closed 1"]
    advise(ada, id, "Expenses", hotel)
    share(ann, id)
    expect listed(editor) == ["2 open 0", "1 closed 1"]
  })
}
