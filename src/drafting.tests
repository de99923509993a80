import tasks
import server/scenarios { TestClient, kill, start }
import ./guide
import ./main { play }
import ./scenes/accounts { invited, joined, signed_in }
import ./scenes/guides {
  junction_of, publish_draft, publish_example, reword_draft, seen_draft, yes_or_no,
}

fn published_questions(reader: TestClient, edition: Int? = none) -> List<Text> {
  root = reader.send(Server.guide.published(edition))?.root else Node.open
  outline.junctions(root).map(it => it.wording.text)
}

test "employees see a change only once it's published, and earlier editions stay" with scenarios {
  play(() => {
    (ann, editor) = (joined("ann"), publish_example())
    reword_draft(editor, "What do you need help with?", "What's it about?")
    expect published_questions(ann)[0] == "What do you need help with?"
    publish_draft(editor)
    expect published_questions(ann)[0] == "What's it about?"
    expect published_questions(ann, 1)[0] == "What do you need help with?"
    expect published_questions(ann, 3) fails calls.CallError { kind: :not_found, .. }
  })
}

test "an empty, unfinished or unchanged draft isn't published" with scenarios {
  play(() => {
    editor = publish_example()
    expect editor.post_call(Server.drafting.publish(seen_draft(editor)))
      .contains("already been published")
    editor.send(
      Server.drafting.remove(seen_draft(editor), junction_of(editor, "Is it personal?").place.id)
    )
    expect editor.post_call(Server.drafting.publish(seen_draft(editor)))
      .contains("Every answer has to lead")
    editor.send(Server.drafting.remove(seen_draft(editor), "start"))
    expect editor.post_call(Server.drafting.publish(seen_draft(editor)))
      .contains("begin with a question")
    expect published_questions(editor).size == 7
  })
}

test "an editor whose screen is behind can't publish or remove what they haven't seen"
    with scenarios {
  play(() => {
    (admin, ed) = (publish_example(), invited("ed", :editor))
    stale = seen_draft(ed)
    reword_draft(admin, "Is it personal?", "Is it sensitive?")
    for call in [
      Server.drafting.publish(stale),
      Server.drafting.discard(stale),
      Server.drafting.remove(stale, "start"),
      Server.drafting.skip_question(stale, "start"),
      Server.drafting.move(stale, "start", "start"),
      Server.drafting.insert_question(stale, "start", yes_or_no("Urgent?")),
    ] {
      expect ed.send(call) fails e and e.message.contains("The draft has changed since you saw it")
    }
  })
}

test "when two editors fill the same open end at once, just one succeeds" with scenarios {
  play(() => {
    editors = [invited("ed", :editor), invited("flo", :editor)]
    replies = tasks.map_index(
      2,
      i => editors[i].post_call(Server.drafting.add_question("start", yes_or_no("Q{i}?"))),
    )
    expect replies.count(reply => reply.status() == 200) == 1
    expect replies.count(reply => reply.contains("already put something there")) == 1
  })
}

test "employees and advisers can't see, edit or publish the draft" with scenarios {
  play(() => {
    outsider = invited("ann", each(:employee, :adviser))
    expect outsider.send(Server.drafting.workbench()) fails e and e.kind is :forbidden
    for call in [Server.drafting.start_from_example(), Server.drafting.publish(Seen.of(0))] {
      expect outsider.send(call) fails e and e.message == "Only editors can work on the guide."
    }
  })
}

test "the deepest guide that's allowed can be published, and read after a restart" with scenarios {
  play(() => {
    editor = signed_in("admin")
    editor.send(Server.drafting.add_service("start", Service { name: "Last" }))
    for i in 0..12 {
      editor.send(Server.drafting.insert_question(seen_draft(editor), "start", yes_or_no("Q{i}")))
      open_end = outline.place_id(junction_of(editor, "Q{i}").question_id, 1)
      editor.send(Server.drafting.add_service(open_end, Service { name: "Service {i}" }))
    }

    one_more = Server.drafting.insert_question(seen_draft(editor), "start", yes_or_no("Q12"))
    expect editor.send(one_more) fails e and e.message == "A path can have at most 12 questions."
    publish_draft(editor)
    kill()
    start([])
    expect published_questions(editor).size == 12
  })
}
