// What a tree has to be like before it's saved as a draft, or published.
import ../share/names { name_key }
import ../share/outline
import ../share/tree { Node, Question, Route, max_answers, max_path_length, max_questions }

// These rules are about every route that anyone could take, so they rely on no listing of the tree.

// Wherever someone's answers lead, there's a service, or a question with more answers to give.
pub spec fn has_no_dead_ends(root: Node) -> Bool {
  every route: Route {
    match root.at(route) {
      some(:open) => false
      some(:question(question)) => question.answers.size > 0
      else => true
    }
  }
}

pub spec fn has_distinct_services(root: Node) -> Bool {
  every a: Route {
    every b: Route {
      if a != b and root.at(a) is some(:service(one)) and root.at(b) is some(:service(other)) {
        one.name != other.name and name_key(one.name) != name_key(other.name)
      }
    }
  }
}

// A count is kept under its question's id, so two questions with one id would share their blame.
pub spec fn has_distinct_questions(root: Node) -> Bool {
  opaque  // The store's proofs only pass this along, and get lost if they look inside.

  every a: Route {
    every b: Route {
      if a != b and root.at(a) is some(:question(one)) and root.at(b) is some(:question(other)) {
        one.id != other.id
      }
    }
  }
}

pub spec fn is_sound(root: Node) -> Bool {
  has_no_dead_ends(root) and has_distinct_services(root) and has_distinct_questions(root)
}

// Returns why this can't be saved as a draft, in words for its editor.
pub fn in_draft(root: Node) -> Text? {
  claim if result is none { has_distinct_services(root) and has_distinct_questions(root) }
  claim every route: Route {
    if result is none and root.at(route) is some(node) {
      route.size <= 12 and if node is :question(question) { 2 <= question.answers.size <= 8 }
    }
  }

  in_shape(root) else in_names(root)
}

// Returns why an edit can't be saved. An earlier build may have let a draft repeat several names,
// and its editor has to be able to mend those one at a time.
pub fn in_edit(before: Node, after: Node) -> Text? {
  flaw = try in_draft(after)
  if in_names(before) is none { flaw } else { in_shape(after) }
}

fn in_shape(root: Node) -> Text? {
  claim if result is none { has_distinct_questions(root) }

  for place in outline.places(root) {
    if place.route.size > max_path_length {
      return "A path can have at most {max_path_length} questions."
    }

    if root.at(place.route) is some(:question(question)) and in_question(question) is some(flaw) {
      return flaw
    }
  }

  junctions = outline.junctions(root)
  if junctions.size > max_questions { return "A guide can have at most {max_questions} questions." }

  if repeats_an_id(junctions) { return "A question can only be in the guide once." }
  none
}

fn in_names(root: Node) -> Text? {
  claim if result is none { has_distinct_services(root) }

  for junction in outline.junctions(root) {
    if first_repeat(junction.wording.answers) is some(label) {
      return "Two answers say “{label}”, so nobody could tell them apart."
    }
  }

  name = try first_repeat(outline.destinations(root).map(it => Text(it.service.name)))
  "Another branch already ends at {name}. Each needs a different service."
}

// Returns why this can't be published.
pub fn in_edition(root: Node) -> Text? {
  claim if result is none { is_sound(root) }

  if root is not :question(_) { return "The guide has to begin with a question." }
  if not outline.open_ends(root).is_empty() {
    return "Every answer has to lead to a question or a service first."
  }

  in_draft(root)
}

pub fn repeats_a_question(root: Node) -> Bool {
  claim result == not has_distinct_questions(root)

  repeats_an_id(outline.junctions(root))
}

fn repeats_an_id(junctions: [outline.Junction]) -> Bool {
  Set.of(junctions.map(junction => junction.question_id)).size < junctions.size
}

pub const answer_count_message = "A question needs 2 to {max_answers} answers."

fn in_question(question: Question) -> Text? {
  answers = question.answers
  if not (2 <= answers.size <= max_answers) { return answer_count_message }

  if Set.of(answers.map(answer => answer.id)).size < answers.size {
    return "Two answers have the same id. Reload the page and try again."
  }

  none
}

fn first_repeat(names: [Text]) -> Text? {
  claim (result is none) == every j in 0..names.size {
    every i in 0..j { name_key(names[i]) != name_key(names[j]) }
  }

  var seen = Set<Text>()
  for name in names {
    if not seen.add(name_key(name)) { return name }
  }

  none
}
