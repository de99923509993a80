// Lists the parts of a tree, in the order that they're read.
import ./tree { Node, Route, Service }

// The start of the guide, or the end of one answer. Unlike its route, a place's id stays the same
// while the rest of the guide is edited.
pub data Place { key id: Text, route: Route }

pub const start_id = "start"

pub fn place_id(question_id: Str, answer_id: Int) -> Text { "{question_id}.{answer_id}" }

pub fn places(root: Node) -> List<Place> {
  var found = List<Place>()
  add_places(edit found, root, Place { id: start_id, route: [] })
  found
}

fn add_places(edit found: List<Place>, node: Node, place: Place) {
  found.push(place)
  :question(question) = node else return
  for position, answer in question.answers {
    next = Place { id: place_id(question.id, answer.id), route: copy place.route + [position] }
    add_places(edit found, answer.next, next)
  }
}

pub fn find_place(root: Node, id: Str) -> Place? {
  places(root).first_where(place => place.id == id)
}

pub fn open_ends(root: Node) -> List<Place> {
  places(root).filter(place => root.at(place.route) is some(:open))
}

pub data Destination { route: Route, service: Service }

pub fn destinations(root: Node) -> List<Destination> {
  places(root).filter_map(place => {
    some(:service(service)) = root.at(place.route) else return none
    Destination { route: place.route, service }
  })
}

// All that a person reads at a question.
pub data Wording { text: Text, hint: Text, answers: List<Text> }

pub data Junction { question_id: Text, place: Place, wording: Wording }

pub fn junctions(root: Node) -> List<Junction> {
  places(root).filter_map(place => {
    some(:question(question)) = root.at(place.route) else return none
    answers = question.answers.map(answer => Text(answer.label))
    wording = Wording { text: question.text, hint: question.hint, answers }
    Junction { question_id: question.id, place, wording }
  })
}

pub fn find_question(root: Node, question_id: Str) -> Place? {
  junctions(root).first_where(junction => junction.question_id == question_id)?.place
}

// A question on a route, and the answer that the route gives to it.
pub data Step { question: Text, answer: Text }

pub fn steps(root: Node, route: [Int]) -> List<Step> {
  var found = List<Step>()
  for depth, position in route {
    some(:question(question)) = root.at(route[..depth]) else break
    answer = question.answers.get(position) else break
    found.push(Step { question: question.text, answer: answer.label })
  }

  found
}
