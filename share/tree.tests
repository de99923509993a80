// Makes a question whose id is its text, and whose answers are "a", "b" and so on.
pub fn ask(text: Str, next: [Node]) -> Node {
  answers =
    List.filled_by(next.size, i => Answer { id: i, label: "abcdefghij"[i..i + 1], next: next[i] })
  :question(Question { id: text, text, answers })
}

pub fn end(name: Str) -> Node { :service(Service { name }) }

pub fn small_guide() -> Node {
  ask("Topic?", [
    ask("Device?", [end("IT"), ask("Lost?", [end("Security"), end("Repairs")])]),
    ask("Money?", [end("Payroll"), end("Expenses")]),
    end("Facilities"),
  ])
}

test "a route leads to a service only if it's complete, and has nothing left over" {
  expect small_guide().at([0, 1, 0]) == end("Security")
  expect small_guide().has_service_at([2])

  bad_routes: List<Route> = [[], [0], [0, 1], [2, 0], [3], [-1], [1, 2]]
  for route in bad_routes { expect not small_guide().has_service_at(route) }
}
