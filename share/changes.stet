// What publishing a draft would change, for its editor to check first.
import ./outline { Wording }
import ./tree { Node }

pub data Rewording { key question_id: Text, before: Wording, after: Wording }

// These are the questions whose counts would start afresh.
pub fn rewordings(published: Node, draft: Node) -> List<Rewording> {
  earlier = Map.of(outline.junctions(published), it => (it.question_id, it.wording))
  outline.junctions(draft).filter_map(junction => {
    before = try earlier.get(junction.question_id)
    if before == junction.wording { return none }
    Rewording { question_id: junction.question_id, before, after: junction.wording }
  })
}

// Describes each of the other changes in a sentence.
pub fn others(published: Node, draft: Node) -> List<Text> {
  (before, after) = (parts(published), parts(draft))
  var sentences = List<Text>()
  for id, part in after {
    match before.get(id) {
      none => sentences.push("Adds {part.title}")
      some(was) if was.place_id != part.place_id => sentences.push("Moves {part.title}")
      else => {}
    }

    if before.get(id) is some(was) and was.details != part.details {
      sentences.push("Updates {part.title}")
    }
  }

  for id, part in before {
    if not after.has(id) { sentences.push("Removes {part.title}") }
  }

  sentences
}

data Part { title: Text, place_id: Text, details: List<Text> = [] }

// A question is known by its id, and a service by its name.
fn parts(root: Node) -> Map<Text, Part> {
  var found = Map<Text, Part>()
  for place in outline.places(root) {
    match root.at(place.route) {
      some(:question(it)) => found["question {it.id}"] = Part {
        title: "“{it.text}”",
        place_id: place.id,
      }
      some(:service(it)) => found["service {it.name}"] = Part {
        title: it.name,
        place_id: place.id,
        details: [it.description, it.contact],
      }
      else => {}
    }
  }

  found
}
