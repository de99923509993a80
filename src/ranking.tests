import calls { Edit }
import random
import server/scenarios { TestClient, kill, start }
import ../share/question_form { Choice, QuestionForm }
import ./drafting
import ./main { play }
import ./scenes/accounts { joined, signed_in }
import ./scenes/advice { advise, save_path }
import ./scenes/guides {
  junction_of, pay_question, publish_draft, publish_example, replace_with_service, reword_draft,
}
import ./scenes/office { Office, open_office }
import ./scenes/slips { Slips }

with scenarios

// Lists the questions whose current words have misled anyone.
fn culprits(editor: TestClient) -> List<Text> {
  questions = editor.send(Server.ranking.overview()).questions
  questions
    .filter(it => it.current.score.misled > 0)
    .map(it => "{it.current.wording.text} {it.current.score.misled}")
}

fn counts_by_wording(editor: TestClient, id: Str) -> List<Int> {
  editor.send(Server.ranking.question(id)).versions.map(version => version.score.misled)
}

test "a late outcome counts against the words that the person read, even after a restart" {
  play(() => {
    Office { admin: editor, ann, ada } = open_office()
    id = junction_of(editor, pay_question).question_id
    advise(ada, save_path(ann, "Payroll"), :offered("Expenses"))
    late = save_path(joined("bo"), "Payroll")
    reword_draft(editor, pay_question, "Is it about salary?")
    expect culprits(editor) == ["Is it about getting paid? 1"]

    publish_draft(editor)
    expect culprits(editor).is_empty() and counts_by_wording(editor, id) == [0, 1]
    kill()
    start([])
    advise(ada, late, :offered("Budget Office"))
    advise(ada, save_path(joined("cy"), "Expenses"), :offered("Payroll"))
    expect culprits(editor) == ["Is it about salary? 1"] and counts_by_wording(editor, id) == [1, 2]
  })
}

test "a stray space doesn't take the worst question off the ranking" {
  play(() => {
    Office { admin: editor, ann, ada } = open_office()
    advise(ada, save_path(ann, "Payroll"), :offered("Expenses"))
    reword_draft(editor, pay_question, "{pay_question} ")
    reword_draft(editor, "Is it personal?", "Is it private?")
    publish_draft(editor)
    expect culprits(editor) == ["Is it about getting paid? 1"]
  })
}

test "a zero-width space isn't a rewording, but a direction mark is" {
  play(() => {
    Office { admin: editor, ann, ada } = open_office()
    id = junction_of(editor, pay_question).question_id
    advise(ada, save_path(ann, "Payroll"), :offered("Expenses"))
    reword_draft(editor, pay_question, "{pay_question}\u{200b}")
    bench = editor.send(Server.drafting.workbench())
    expect bench.root == bench.published

    reword_draft(editor, pay_question, "{pay_question}\u{200e}")
    publish_draft(editor)
    expect editor.send(Server.ranking.question(id)).versions.map(it => it.score)
      == [Score { misled: 0, reached: 0 }, Score { misled: 1, reached: 1 }]
  })
}

type FormPart = text | hint | first_answer | last_answer

fn with_change(take form: QuestionForm, part: FormPart, change: fn(Str) -> Text) -> QuestionForm {
  match part {
    :text => form.text = change(form.text)
    :hint => form.hint = change(form.hint)
    :first_answer => form.answers[0].label = change(form.answers[0].label)
    :last_answer => form.answers[1].label = change(form.answers[1].label)
  }

  form
}

// The slips are in the published words or in the new ones, and the editor may save others between.
test "a count restarts just when its question reads differently" (
  slips: Slips,
  slipped: FormPart,
  reworded: FormPart?,
  is_slip_published: Bool,
  has_detour: Bool,
) {
  set_time_limit(5m)
  plain = QuestionForm {
    text: "Is it the café?",
    hint: "By the door",
    answers: [Choice { id: 0, label: "It is" }, Choice { id: 1, label: "It isn't" }],
  }

  untidy = with_change(plain, slipped, words => slips.retype(words))
  (first, retyped) = if is_slip_published { (untidy, plain) } else { (plain, untidy) }
  second = if reworded is some(part) { with_change(retyped, part, it => "{it}!") } else { retyped }
  play(() => {
    editor = signed_in("admin")
    editor.send(Server.drafting.add_question("start", first))
    id = junction_of(editor, first.text).question_id
    for answer, name in ["Catering", "Facilities"] {
      editor.send(Server.drafting.add_service(outline.place_id(id, answer), tree.Service { name }))
    }

    publish_draft(editor)
    between = if has_detour { QuestionForm { ..first, text: "Hungry?" } } else { copy first }
    _ = editor.send(Server.drafting.reword(id, Edit.of(first, between)))
    _ = editor.send(Server.drafting.reword(id, Edit.of(between, second)))

    // With this there's always something to publish.
    renaming = Edit.of(tree.Service { name: "Catering" }, tree.Service { name: "Canteen" })
    _ = editor.send(Server.drafting.change_service(outline.place_id(id, 0), renaming))
    publish_draft(editor)
    expect counts_by_wording(editor, id).size == if reworded is none { 1 } else { 2 }
  })
}

test "correcting an outcome moves its blame" {
  play(() => {
    Office { admin: editor, ann, ada } = open_office()
    id = save_path(ann, "Expenses")
    advise(ada, id, :offered("Budget Office"))
    expect culprits(editor) == ["Has the money been spent? 1"]
    advise(ada, id, :offered("Purchasing"))
    expect culprits(editor) == ["What do you need help with? 1"]
    advise(ada, id, :offered("Expenses"))
    expect culprits(editor).is_empty()
  })
}

test "a question that has been removed still takes the blame for those who answered it" {
  play(() => {
    Office { admin: editor, ann, ada } = open_office()
    (path, pay) = (save_path(ann, "Payroll"), junction_of(editor, pay_question))
    replace_with_service(editor, pay_question, "Finance")
    publish_draft(editor)
    advise(ada, path, :offered("Expenses"))
    expect culprits(editor).is_empty() and counts_by_wording(editor, pay.question_id) == [1]
    expect editor.send(Server.ranking.overview()).removed.map(it => it.current.wording.text)
      == [pay_question, "Has the money been spent?"]
  })
}

test "whether a service is missing goes by the edition that the person saw" {
  play(() => {
    Office { admin: editor, ann, ada } = open_office()
    anns = save_path(ann, "Payroll")
    replace_with_service(editor, "Is it personal?", "Legal")
    publish_draft(editor)
    bos = save_path(joined("bo"), "Payroll")
    advise(ada, anns, :missing("Legal"))
    expect advise(ada, bos, :missing("Legal")) fails e
      and e.message == "The guide did offer Legal, so choose it from the list."
    advise(ada, bos, :offered("Legal"))

    figures = editor.send(Server.ranking.overview())
    expect (figures.right, figures.wrong, figures.missing) == (0, 1, 1)
    expect figures.missing_services
      == [MissingService { name: "Legal", people: 1, is_offered_now: true }]
    expect culprits(editor) == ["What do you need help with? 1"]
    expect figures.questions[0].current.score.reached == 1
  })
}

test "an employee can't see the ranking" {
  play(() => {
    (editor, ann) = (publish_example(), joined("ann"))
    expect ann.send(Server.ranking.overview()) fails e and e.kind is :forbidden
    id = junction_of(editor, pay_question).question_id
    expect ann.send(Server.ranking.question(id)) fails e and e.kind is :forbidden
  })
}

fn scored(id: Str, misled: Int, reached: Int) -> RankedQuestion {
  wording = Wording { text: id, hint: "", answers: [] }
  current = Version {
    number: 1,
    wording,
    since: Moment.epoch(),
    score: Score { misled, reached },
    turns: [],
  }

  RankedQuestion { id, current, previous: none }
}

test "equals share a rank, and go by their rate and then in the guide's order" {
  questions = ranked([
    scored("a", 0, 9), scored("z", 2, 8), scored("c", 0, 0), scored("d", 2, 4), scored("e", 3, 90),
    scored("b", 2, 8), scored("g", 1, 1),
  ])
  expect questions.map(it => "{it.rank}{it.id}") == ["1e", "2d", "2z", "2b", "5g", "6a", "6c"]
  expect ranked([]).is_empty()
}

fn lacking(person: Int, name: tree.ServiceName) -> Finding {
  Finding { person, edition: 1, taken: [0], need: :missing(name) }
}

test "a missing service's spelling doesn't show whose path was saved first" {
  (anns, bos) = (lacking(0, "Legal"), lacking(1, "legal"))
  expect missing_services([anns, bos], :open, Map()) == missing_services([bos, anns], :open, Map())
}

// Each service's spellings, in alphabetical order with capitals first.
const spellings: List<List<tree.ServiceName>> = [
  ["Catering", "catering"],
  ["LEGAL AID", "Legal  Aid", "Legal Aid"],
  ["Travel", "travel"],
]

test "the missing services depend on what was needed, and not on its order" (
  needs: List<(u8, u8)>,
) {
  all = spellings.flat_map(names => names)
  findings = needs.map(((person, name)) => lacking(person % 4, all[Int(name) % all.size]))
  root = tree.ask("Q", [tree.end("legal aid"), tree.end("HR")])

  expected = spellings.filter_map(names => {
    theirs = findings.filter(it => it.need is :missing(name) and names.has(name))
    MissingService {
      name: try names.first_where(name => theirs.any(it => it.need == verdict.Need.missing(name))),
      people: Set.of(theirs.map(it => it.person)).size,
      is_offered_now: names.has("Legal Aid"),
    }
  })

  expect missing_services(findings, root, Map()) == expected.sorted_by(it => -it.people)
}

// In alphabetical order. Those in one row differ only in their accents.
const alphabet: List<List<tree.ServiceName>> = [
  ["Ábaco"],
  ["archive"],
  ["École"],
  ["eLearning"],
  [" Fleet"],
  ["Resume", "résumé"],
  ["Zoo"],
]

fn letter_of(name: Str) -> Int {
  alphabet.find_where(row => row.any(it => it == name)) else panic("not listed")
}

test "ties are alphabetical, ignoring case and accents, whichever result came first" (seed: u64) {
  var dice = random.new(seed), names = alphabet.flat_map(row => row), findings = List<Finding>()
  dice.shuffle(edit names)
  for _ in 0..30 {
    (person, took, needed) = (dice.below(2), dice.below(names.size), dice.below(names.size))
    findings.push(Finding { person, edition: 1, taken: [took], need: :offered([needed]) })
    if dice.below(3) == 0 { findings.push(lacking(person, names[needed])) }
  }

  answers =
    List.filled_by(names.size, id => tree.Answer { id, label: names[id], next: tree.end("S{id}") })
  trial = Trial {
    root: :question(tree.Question { id: "Q", text: "Q", answers }),
    started_at: Moment.epoch(),
  }

  turns = of_trial(trial, findings)[0].current.turns
  services = missing_services(findings, :open, Map())
  expect turns == turns.sorted_by(it => (-it.people, letter_of(it.took), letter_of(it.needed)))
  expect services == services.sorted_by(it => (-it.people, letter_of(it.name)))

  dice.shuffle(edit findings)
  expect of_trial(trial, findings)[0].current.turns == turns
  expect missing_services(findings, :open, Map()) == services
}
