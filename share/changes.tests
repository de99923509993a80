import ./tree { Service, ask, end }

test "changing where answers lead is described, and isn't rewording" {
  published = ask("Q", [ask("R", [end("IT"), end("HR")]), end("Legal")])
  hr = Node.service(Service { name: "HR", contact: "Room 4" })
  draft = ask("Q", [end("Payroll"), ask("R", [end("IT"), hr])])
  expect rewordings(published, draft).is_empty()
  expect others(published, draft) == ["Adds Payroll", "Moves “R”", "Updates HR", "Removes Legal"]
}
