import ./tree { ask, end, small_guide }

test "questions and services are listed in reading order" {
  expect junctions(small_guide()).map(it => it.wording.text)
    == ["Topic?", "Device?", "Lost?", "Money?"]
  expect destinations(small_guide()).map(it => Text(it.service.name))
    == ["IT", "Security", "Repairs", "Payroll", "Expenses", "Facilities"]
}

test "a place is found by the answer that leads to it" {
  expect find_place(small_guide(), "Lost?.1") == Place { id: "Lost?.1", route: [0, 1, 1] }
  expect find_place(small_guide(), "Lost?.2") is none
  expect open_ends(ask("Q", [end("IT"), :open])) == [Place { id: "Q.1", route: [1] }]
}

expect steps(small_guide(), [1, 0])
  == [Step { question: "Topic?", answer: "b" }, Step { question: "Money?", answer: "a" }]
