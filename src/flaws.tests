import ../share/tree { Answer, ask, end, small_guide }
import ./reshaping
import ./scenes/slips { Slips }
import ./service_names

fn mentions(flaw: Text?, words: Str) -> Bool { flaw is some(text) and text.contains(words) }

// Makes a guide whose longest path has this many questions.
fn chain(depth: Int) -> Node {
  if depth == 0 { return end("Last") }
  ask("Question {depth}?", [chain(depth - 1), end("Service {depth}")])
}

expect in_edition(small_guide()) is none

test "no two branches end at the same service, however it's spelled" {
  twin = each("Café Team", "CAFÉ TEAM", " café   team ")
  guide = ask("Q", [end("Café Team"), ask("R", [end("IT"), end(twin)])])
  expect mentions(in_draft(guide), "Another branch")
    and mentions(in_edition(guide), "Another branch")
}

test "a pasted no-break space doesn't make a different service" {
  pasted = "Help\u{a0}Desk"
  expect mentions(in_edition(ask("Q", [end("Help Desk"), end(pasted)])), "Another branch")
  expect service_names.offers(ask("Q", [end("Help Desk"), end("HR")]), pasted)
}

test "names are the same just when they read the same, whatever their case" (slips: Slips) {
  same: List<Text> = ["Café Help Desk", "CAFÉ help desk", "\u{202a}Café Help Desk\u{202c}"]
  different: List<Text> = ["Cafe Help Desk", "Café HelpDesk", "Café Help Desk 2"]
  for name in copy same + different {
    (typed, is_same) = (slips.retype(name), same.has(name))
    expect service_names.offers(ask("Q", [end(same[0]), end("HR")]), typed) == is_same
    expect (in_edition(ask("Q", [end(same[0]), end(typed)])) is not none) == is_same

    answers: List<Answer> = [Answer { id: 0, label: same[0] }, Answer { id: 1, label: typed }]
    expect (in_draft(:question(Question { id: "q", text: "Q", answers })) is not none) == is_same
  }
}

test "a draft that already repeats names can be mended a step at a time, but not published" {
  twice = ask("Q", [end("IT"), end("it"), end("HR"), end("hr")])
  once = ask("Q", [end("IT"), end("it"), end("HR"), end("Legal")])
  expect in_edit(twice, once) is none and mentions(in_edition(once), "Another branch")
  expect mentions(in_edit(small_guide(), once), "Another branch")
  expect mentions(in_edit(twice, chain(13)), "at most 12")
}

test "no two questions have the same id" {
  twin = ask(each("Q", "R"), [end("Legal"), end("Payroll")])
  guide = ask("Q", [ask("R", [end("IT"), end("HR")]), twin])
  expect mentions(in_draft(guide), "in the guide once")
    and mentions(in_edition(guide), "in the guide once")
}

test "only a draft may be unfinished" {
  unfinished = each(Node.open, end("IT"), ask("Q", [end("IT"), ask("R", [end("HR"), :open])]))
  expect in_draft(unfinished) is none and in_edition(unfinished) is not none
}

test "a question has 2 to 8 answers" {
  count = each(0..10)
  expect (in_draft(ask("Q", List.filled(count, Node.open))) is none) == (2 <= count <= 8)
}

test "a question's answers can be told apart" {
  second = each(Answer { id: 2, label: "YES" }, Answer { id: 1, label: "No" })
  answers: List<Answer> = [Answer { id: 1, label: "Yes" }, second]
  expect mentions(in_draft(:question(Question { id: "q", text: "Q", answers })), "Two answers")
}

test "a path has at most 12 questions" {
  expect in_draft(chain(12)) is none and mentions(in_draft(chain(13)), "at most 12")
}

fn bush(questions: Int, name: Str) -> Node {
  if questions == 0 { return end(name) }
  left = (questions - 1) / 2
  ask(name, [bush(left, "{name}a"), bush(questions - 1 - left, "{name}b")])
}

test "a guide has at most 200 questions" {
  expect in_draft(bush(200, "x")) is none and mentions(in_draft(bush(201, "x")), "at most 200")
}

test "a repeated service or an open end is found on whichever branch it's on" {
  ends = ["Device?.0", "Lost?.0", "Lost?.1", "Money?.0", "Money?.1", "Topic?.2"]
  (first, second) = (ends[each(0..6)], ends[each(0..6)])
  var guide = small_guide()
  reshaping.put(edit guide, first, end("Legal"))
  reshaping.put(edit guide, second, end("LEGAL"))
  expect (in_edition(guide) is none) == (first == second)
  reshaping.put(edit guide, second, :open)
  expect in_draft(guide) is none and mentions(in_edition(guide), "Every answer has to lead")
}
