// What publishing a draft would change, for its editor to check first.
import ./names { name_key }
import ./outline { Wording }
import ./tree { Node }

pub data Rewording { key question_id: Text, before: Wording, after: Wording }

// These are the questions whose counts would start afresh.
pub fn rewordings(published: Node, draft: Node) -> List<Rewording> {
  earlier = Map.of(outline.junctions(published), it => (it.question_id, it.wording))
  outline.junctions(draft).filter_map(junction => {
    before = try earlier.get(junction.question_id)
    if before == junction.wording { return none }
    Rewording { question_id: junction.question_id, before, after: junction.wording }
  })
}

// Describes each of the other changes in a sentence.
pub fn others(published: Node, draft: Node) -> List<Text> {
  (before, after) = (parts(published), parts(draft))
  var sentences = List<Text>()
  for id, part in after {
    match before.get(id) {
      none => sentences.push("Adds {part.title}")
      some(was) if is_moved(was, part, before, after) => sentences.push("Moves {part.title}")
      else => {}
    }

    if before.get(id) is some(was) and was.details != part.details {
      sentences.push("Updates {part.title}")
    }
  }

  for id, part in before {
    if not after.has(id) { sentences.push("Removes {part.title}") }
  }

  sentences
}

// An answer as a reader knows it, with the name_key of its words.
data Way { question_id: Text, words: Text }

// `way` is the answer that leads to it, which the first question doesn't have.
data Part { title: Text, place_id: Text, way: Way?, details: List<Text> = [] }

fn is_moved(was: Part, now: Part, before: Map<Text, Part>, after: Map<Text, Part>) -> Bool {
  if was.way == now.way { return false }
  if was.place_id != now.place_id { return true }

  // Its answer has been retyped. That's a move if the new words used to lead somewhere else, or if
  // the old ones now lead to something new, which has no move of its own to show that.
  before.any((_, it) => it.way == now.way)
    or after.any((id, it) => it.way == was.way and not before.has(id))
}

fn way_to(root: Node, route: [Int]) -> Way? {
  position = try route.last()
  some(:question(question)) =
    root.at(route[..route.size - 1]) else panic("a place has a question before it")
  Way { question_id: question.id, words: name_key(question.answers[position].label) }
}

// A question is known by its id, and a service by its name.
fn parts(root: Node) -> Map<Text, Part> {
  var found = Map<Text, Part>()
  for place in outline.places(root) {
    match root.at(place.route) {
      some(:question(it)) => found["question {it.id}"] = Part {
        title: "“{it.text}”",
        place_id: place.id,
        way: way_to(root, place.route),
      }
      some(:service(it)) => found["service {it.name}"] = Part {
        title: it.name,
        place_id: place.id,
        way: way_to(root, place.route),
        details: [it.description, it.contact],
      }
      else => {}
    }
  }

  found
}
