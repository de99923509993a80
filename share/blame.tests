import ./outline
import ./tree { small_guide }

fn blamed(taken: [Int], correct: [Int]) -> Text? {
  find_fork(small_guide(), taken, correct)?.question_id
}

test "the blame goes to the last shared question, wherever that is on the path" {
  expect blamed([0, 1, 0], [0, 1, 1]) == "Lost?"
  expect blamed([0, 1, 0], [0, 0]) == "Device?"
  expect blamed([0, 0], [0, 1, 1]) == "Device?"
  expect blamed([0, 1, 0], [2]) == "Topic?"
  expect blamed([1, 1], [1, 1]) is none
}

test "answers that happen to match after the fork aren't shared" {
  expect find_fork(small_guide(), [0, 1, 0], [1, 1])
    == Fork { question_id: "Topic?", depth: 0, took: 0, needed: 1 }
}

test "for every pair of services, it's the last question that both paths have" {
  services = outline.destinations(small_guide())
  (taken, correct) = (services[each(0..6)].route, services[each(0..6)].route)
  on_correct_path = outline.steps(small_guide(), correct).map(step => step.question)
  shared = outline.steps(small_guide(), taken).filter(step => on_correct_path.has(step.question))
  expect blamed(taken, correct) == if taken == correct { none } else { shared.last()?.question }
}
