// Lists the parts of a tree, in the order that they're read.
import ./tree { Node, Question, Route, Service }

// The start of the guide, or the end of one answer. Unlike its route, a place's id stays the same
// while the rest of the guide is edited.
pub data Place { key id: Text, route: Route }

pub const start_id = "start"

pub fn place_id(question_id: Str, answer_id: Int) -> Text { "{question_id}.{answer_id}" }

pub fn places(root: Node) -> List<Place> {
  // No branch is skipped, and none is listed twice.
  claim every route: Route {
    if root.at(route) is not none {
      any place in result { place.route == route }
    }
  }

  claim every j in 0..result.size {
    every i in 0..j { result[i].route != result[j].route }
  }

  claim every place in result { root.at(place.route) is not none }
  claim every it: Identity {
    if asks(root, it) {
      any place in result { root.at(place.route) is some(node) and is_question(node, it) }
    }
  }

  var found = List<Place>()
  add_places(edit found, root, Place { id: start_id, route: [] })
  found
}

fn add_places(edit found: List<Place>, node: Node, place: Place) {
  spec start = (old found).size
  claim start < found.size and every i in 0..start { identical(found[i], (old found)[i]) }
  claim every route: Route {
    if is_within(node, place.route, route) {
      any it in found { it.route == route }
    }
  }

  claim every i in start..found.size { is_within(node, place.route, found[i].route) }
  claim every j in start..found.size {
    every i in start..j { found[i].route != found[j].route }
  }

  claim every asked: Identity {
    if asks(node, asked) {
      any it in found { leads_to(node, place.route, it.route, asked) }
    }
  }

  found.push(place)
  :question(question) = node else return
  spec depth = place.route.size
  for position, answer in question.answers {
    invariant every route: Route {
      if is_within(node, place.route, route) and (route.size == depth or route[depth] < position) {
        any it in found { it.route == route }
      }
    }

    invariant every i in start..found.size {
      route = found[i].route
      is_within(node, place.route, route) and (route.size == depth or route[depth] < position)
    }

    invariant every asked: Identity {
      if is_question(node, asked)
          or any i in 0..position { asks(question.answers[i].next, asked) } {
        any it in found { leads_to(node, place.route, it.route, asked) }
      }
    }

    next = Place { id: place_id(question.id, answer.id), route: copy place.route + [position] }

    // Each answer has its own routes, so no two calls list the same place.
    prove every route: Route {
      is_within(answer.next, next.route, route)
        == (is_within(node, place.route, route) and route.size > depth and route[depth] == position)
    }

    add_places(edit found, answer.next, next)
  }
}

// Whether a route leads to `node`, which is at `start`, or to something under it.
spec fn is_within(node: Node, start: Route, route: Route) -> Bool {
  start.is_prefix_of(route) and node.at(route[start.size..]) is not none
}

spec fn leads_to(node: Node, start: Route, route: Route, asked: Identity) -> Bool {
  start.is_prefix_of(route)
    and node.at(route[start.size..]) is some(end)
    and is_question(end, asked)
}

pub fn find_place(root: Node, id: Str) -> Place? {
  places(root).first_where(place => place.id == id)
}

pub fn open_ends(root: Node) -> List<Place> {
  claim every route: Route {
    (root.at(route) is some(:open)) == any it in result { it.route == route }
  }

  places(root).filter(place => root.at(place.route) is some(:open))
}

pub data Destination { route: Route, service: Service }

pub fn destinations(root: Node) -> List<Destination> {
  // This has each branch that ends at a service, once, and nothing else.
  claim every route: Route {
    if root.has_service_at(route) {
      any it in result { it.route == route }
    }
  }

  claim every it in result {
    root.at(it.route) is some(:service(service)) and it.service == service
  }

  claim every j in 0..result.size {
    every i in 0..j { result[i].route != result[j].route }
  }

  places(root).filter_map(place => {
    some(:service(service)) = root.at(place.route) else return none
    Destination { route: place.route, service }
  })
}

// All that a person reads at a question.
pub data Wording { text: Text, hint: Text, answers: List<Text> }

pub spec fn Wording.is_of(self, question: Question) -> Bool {
  @text == question.text
    and @hint == question.hint
    and @answers.size == question.answers.size
    and every i, label in @answers { label == question.answers[i].label }
}

// A count goes on for as long as both of these stay the same.
pub data Identity { id: Text, wording: Wording }

// Whether a tree has this question anywhere in it.
pub spec fn asks(node: Node, it: Identity) -> Bool {
  :question(question) = node else return false
  is_question(node, it) or any answer in question.answers { asks(answer.next, it) }
}

pub spec fn is_question(node: Node, it: Identity) -> Bool {
  node is :question(question) and question.id == it.id and it.wording.is_of(question)
}

pub proof fn asks_by_route(root: Node, route: [Int], it: Identity) {
  claim if root.at(route) is some(node) and is_question(node, it) { asks(root, it) }

  if route.size > 0
      and root is :question(question)
      and question.answers.get(route[0]) is some(answer) {
    asks_by_route(answer.next, route[1..], it)
  }
}

pub data Junction { question_id: Text, place: Place, wording: Wording }

pub fn junctions(root: Node) -> List<Junction> {
  // This has each question once, with its own words, and nothing else.
  claim every it: Identity {
    asks(root, it)
      == any found in result { found.question_id == it.id and found.wording == it.wording }
  } by {
    prove every found in result {
      if found.question_id == it.id and found.wording == it.wording { asks(root, it) }
    } by {
      asks_by_route(root, found.place.route, it)
    }
  }

  claim every route: Route {
    if root.at(route) is some(:question(_)) {
      any it in result { it.place.route == route }
    }
  }

  claim every it in result {
    root.at(it.place.route) is some(:question(question))
      and it.question_id == question.id
      and it.wording.is_of(question)
  }

  claim every j in 0..result.size {
    every i in 0..j { result[i].place.route != result[j].place.route }
  }

  places(root).filter_map(place => {
    some(:question(question)) = root.at(place.route) else return none
    answers = question.answers.map(answer => Text(answer.label))
    wording = Wording { text: question.text, hint: question.hint, answers }
    Junction { question_id: question.id, place, wording }
  })
}

pub fn find_question(root: Node, question_id: Str) -> Place? {
  junctions(root).first_where(junction => junction.question_id == question_id)?.place
}

// A question on a route, and the answer that the route gives to it.
pub data Step { question: Text, answer: Text }

pub fn steps(root: Node, route: [Int]) -> List<Step> {
  var found = List<Step>()
  for depth, position in route {
    some(:question(question)) = root.at(route[..depth]) else break
    answer = question.answers.get(position) else break
    found.push(Step { question: question.text, answer: answer.label })
  }

  found
}
