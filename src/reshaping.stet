// The changes that an editor can make to a tree. flaws.stet says whether the result may be saved.
import calls
import ../share/outline
import ../share/question_form { QuestionForm }
import ../share/tree { Answer, Node, Question, Route }

fn route_to(root: Node, place_id: Str) -> Route {
  outline.find_place(root, place_id)?.route else fail is_gone()
}

pub fn is_gone() -> calls.CallError {
  calls.invalid("That part of the guide has been moved or removed.")
}

pub fn node_at(root: Node, place_id: Str) -> Node {
  root.at(route_to(root, place_id)) else panic("a place's route leads to it")
}

// Puts `node` at a place, instead of whatever was there.
pub fn put(edit root: Node, place_id: Str, take node: Node) {
  route = route_to(root, place_id)
  put_at(edit root, route, node)
}

fn put_at(edit root: Node, route: [Int], take node: Node) {
  [position, ..] = route else {
    root = node
    return
  }

  :question(question) = edit root else panic("a place's route passes only questions")
  put_at(edit question.answers[position].next, route[1..], node)
}

// Puts `node` at an open end, so that it can't replace another editor's work.
pub fn fill(edit root: Node, place_id: Str, take node: Node) {
  if node_at(root, place_id) is not :open {
    fail calls.invalid("Someone has already put something there.")
  }

  put(edit root, place_id, node)
}

pub fn move(edit root: Node, from_id: Str, to_id: Str) {
  if route_to(root, to_id).starts_with(route_to(root, from_id)) {
    fail calls.invalid("A question can't be moved under one of its own answers.")
  }

  moved = node_at(root, from_id)
  fill(edit root, to_id, moved)
  put(edit root, from_id, :open)
}

// Puts a question at a place. Its first answer leads to what was there.
pub fn insert_before(edit root: Node, place_id: Str, take question: Question) {
  if edit question.answers.get(0) is some(first) { first.next = node_at(root, place_id) }
  put(edit root, place_id, :question(question))
}

// Takes out a question that has only one answer which leads anywhere, and keeps what follows it.
pub fn skip(edit root: Node, place_id: Str) {
  [kept] = node_at(root, place_id).filled_branches() else fail calls.invalid(
    "A question can only be skipped when just one of its answers leads anywhere."
  )
  put(edit root, place_id, kept)
}

pub fn new_question(id: Str, form: QuestionForm) -> Question {
  answers = form.answers.map(choice => Answer { id: choice.id, label: choice.label })
  Question { id, text: form.text, hint: form.hint, answers }
}

// Each answer keeps what it leads to, wherever it now comes in the order.
pub fn reworded(question: Question, form: QuestionForm) -> Question {
  var changed = new_question(question.id, form)
  for answer in question.answers {
    if edit changed.answers.first_where(it => it.id == answer.id) is some(kept) {
      kept.next = answer.next
    } else if answer.next is not :open {
      fail calls.invalid("“{answer.label}” still leads somewhere. Move or remove that first.")
    }
  }

  changed
}
