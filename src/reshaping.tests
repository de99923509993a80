import ../share/question_form { Choice }
import ../share/tree { ask, end }

fn unfinished() -> Node { ask("Q", [ask("R", [end("IT"), :open]), :open]) }

test "only an open end can be filled" {
  var root = unfinished()
  fill(edit root, "R.1", end("HR"))
  expect root == ask("Q", [ask("R", [end("IT"), end("HR")]), :open])
  expect fill(edit root, "R.1", end("Legal")) fails e and e.message.contains("already put")
  expect fill(edit root, "S.0", end("Legal")) fails e and e.message.contains("moved or removed")
}

test "a question moves with all that follows it, but not into itself or over something else" {
  var root = unfinished()
  expect move(edit root, "Q.0", "R.1") fails e and e.message.contains("its own answers")
  expect move(edit root, "R.0", "Q.0") fails e and e.message.contains("already put")
  move(edit root, "Q.0", "Q.1")
  expect root == ask("Q", [:open, ask("R", [end("IT"), :open])])
}

test "skipping a question undoes inserting it" {
  var root = unfinished()
  :question(first) = ask("First", [:open, :open]) else never
  insert_before(edit root, "start", first)
  expect root == ask("First", [unfinished(), :open])
  skip(edit root, "start")
  expect root == unfinished()
}

test "a question isn't skipped if that would lose a branch" {
  var root = ask("Q", [end("IT"), end("HR")])
  expect skip(edit root, each("start", "Q.0")) fails e and e.message.contains("just one")
}

test "answers keep their branches when they're renamed and reordered" {
  :question(question) = ask("Q", [end("IT"), end("HR"), :open]) else never
  answers: List<Choice> = [
    Choice { id: 1, label: "People" },
    Choice { id: 7, label: "Other" },
    Choice { id: 0, label: "Computers" },
  ]
  changed = reworded(question, QuestionForm { text: "About?", answers })
  expect changed.id == "Q" and changed.answers.map(it => it.next) == [end("HR"), :open, end("IT")]
  expect reworded(question, QuestionForm { text: "Q", answers: answers[..2] }) fails e
    and e.message.contains("“a” still leads somewhere")
}

test "a question with no answers isn't inserted, since what was there would be lost" {
  var root = unfinished()
  :question(empty) = ask("First", []) else never
  expect insert_before(edit root, "Q.0", empty) fails e
    and e.message == "A question needs 2 to 8 answers."
  expect root == unfinished()
}
