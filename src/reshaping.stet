// The changes that an editor can make to a tree. flaws.stet says whether the result may be saved.
import calls
import ../share/outline { Identity, Wording, asks, is_question }
import ../share/question_form { QuestionForm }
import ../share/tree { Answer, Node, Question, Route }
import ./flaws

fn route_to(root: Node, place_id: Str) -> Route {
  outline.find_place(root, place_id)?.route else fail is_gone()
}

pub fn is_gone() -> calls.CallError {
  calls.invalid("That part of the guide has been moved or removed.")
}

pub fn node_at(root: Node, place_id: Str) -> Node {
  root.at(route_to(root, place_id)) else panic("a place's route leads to it")
}

// Puts `node` at a place, instead of whatever was there.
pub fn put(edit root: Node, place_id: Str, take node: Node) {
  claim if succeeds {
    replaces(old root, root, node_at(old root, place_id), old node)
  }

  route = route_to(root, place_id)
  put_at(edit root, route, node)
}

// `after` has the questions of `before` and of `added`. It can only lack those of `removed`.
spec fn replaces(before: Node, after: Node, removed: Node, added: Node) -> Bool {
  every it: Identity {
    if asks(removed, it) {
      asks(before, it) and if asks(added, it) { asks(after, it) }
    } else {
      asks(after, it) == (asks(before, it) or asks(added, it))
    }
  }
}

pub fn put_at(edit root: Node, route: [Int], take node: Node) {
  claim if (old root).at(route) is some(removed) { replaces(old root, root, removed, old node) }

  [position, ..] = route else {
    root = node
    return
  }

  :question(question) = edit root else panic("a place's route passes only questions")
  put_at(edit question.answers[position].next, route[1..], node)
}

// Puts `node` at an open end, so that it can't replace another editor's work.
pub fn fill(edit root: Node, place_id: Str, take node: Node) {
  claim every it: Identity {
    if succeeds { asks(root, it) == (asks(old root, it) or asks(old node, it)) }
  }

  check_open(root, place_id)
  put(edit root, place_id, node)
}

fn check_open(root: Node, place_id: Str) {
  if node_at(root, place_id) is not :open {
    fail calls.invalid("Someone has already put something there.")
  }
}

pub fn move(edit root: Node, from_id: Str, to_id: Str) {
  claim every it: Identity {
    if succeeds { asks(root, it) == asks(old root, it) }
  }

  if route_to(root, to_id).starts_with(route_to(root, from_id)) {
    fail calls.invalid("A question can't be moved under one of its own answers.")
  }

  check_open(root, to_id)
  moved = node_at(root, from_id)
  put(edit root, from_id, :open)
  fill(edit root, to_id, moved)
}

// Puts a question at a place. Its first answer leads to what was there.
pub fn insert_before(edit root: Node, place_id: Str, take question: Question) {
  claim every it: Identity {
    if succeeds and asks(old root, it) { asks(root, it) }
  }

  if question.answers.is_empty() { fail calls.invalid(flaws.answer_count_message) }
  question.answers[0].next = node_at(root, place_id)
  put(edit root, place_id, :question(question))
}

// Takes out a question that has only one answer which leads anywhere, and keeps what follows it.
pub fn skip(edit root: Node, place_id: Str) {
  claim every it: Identity {
    if succeeds and not is_question(node_at(old root, place_id), it) {
      asks(root, it) == asks(old root, it)
    }
  }

  [kept] = node_at(root, place_id).filled_branches() else fail calls.invalid(
    "A question can only be skipped when just one of its answers leads anywhere."
  )
  put(edit root, place_id, kept)
}

pub fn new_question(id: Str, form: QuestionForm) -> Question {
  answers = form.answers.map(choice => Answer { id: choice.id, label: choice.label })
  Question { id, text: form.text, hint: form.hint, answers }
}

pub spec fn is_typed(wording: Wording, form: QuestionForm) -> Bool {
  wording.text == form.text
    and wording.hint == form.hint
    and wording.answers.size == form.answers.size
    and every i, label in wording.answers { label == form.answers[i].label }
}

// Each answer keeps what it leads to, wherever it now comes in the order.
pub fn reworded(question: Question, form: QuestionForm) -> Question {
  require Set.of(question.answers.map(answer => answer.id)).size == question.answers.size
  claim every it: Identity {
    if succeeds {
      is_question(:question(result), it) == (it.id == question.id and is_typed(it.wording, form))
    }
  }

  claim every answer in question.answers {
    if succeeds and answer.next is not :open {
      any kept in result.answers { kept.id == answer.id and identical(kept.next, answer.next) }
    }
  }

  var changed = new_question(question.id, form)
  for answer in question.answers {
    if edit changed.answers.first_where(it => it.id == answer.id) is some(kept) {
      kept.next = answer.next
    } else if answer.next is not :open {
      fail calls.invalid("“{answer.label}” still leads somewhere. Move or remove that first.")
    }
  }

  changed
}
