import random
import ./tree { Answer, Question, Service, ask, end }

test "changing where answers lead is described, and isn't rewording" {
  published = ask("Q", [ask("R", [end("IT"), end("HR")]), end("Legal")])
  hr = Node.service(Service { name: "HR", contact: "Room 4" })
  draft = ask("Q", [end("Payroll"), ask("R", [end("IT"), hr])])
  expect rewordings(published, draft).is_empty()
  expect others(published, draft) == ["Adds Payroll", "Moves “R”", "Updates HR", "Removes Legal"]
}

// Each row has the ways to type one answer's words.
const labels: List<List<Text>> = [
  ["Yes", "yes ", "Y\u{200b}ES"],
  ["No", "NO"],
  ["Not sure", "Not  sure"],
  ["Maybe"],
  ["Café", "Cafe\u{301}"],
  ["Cafe"],
]

// An answer, with its row in `labels`, and a number for what it leads to.
data Branch { id: Int, words: Int, end: Int }

fn some_branches(edit dice: random.Rng) -> List<Branch> {
  var ids = [0, 1, 2, 3], words = [0, 1, 2, 3, 4, 5], ends = [0, 1, 2, 3]
  dice.shuffle(edit ids)
  dice.shuffle(edit words)
  dice.shuffle(edit ends)
  List.filled_by(2 + dice.below(3), i => Branch { id: ids[i], words: words[i], end: ends[i] })
}

fn title_of(end_number: Int) -> Text {
  if end_number == 0 { "“R”" } else { "S{end_number}" }
}

fn question_with(branches: [Branch], text: Str, edit dice: random.Rng) -> Node {
  answers = branches.map(it => Answer {
    id: it.id,
    label: labels[it.words][dice.below(labels[it.words].size)],
    next: if it.end == 0 { ask("R", [end("IT"), end("HR")]) } else { end(title_of(it.end)) },
  })

  :question(Question { id: "Q", text, answers })
}

test "the review says so just when an answer leads somewhere else" (seed: u64) {
  var dice = random.new(seed)
  for _ in 0..50 {
    (before, after) = (some_branches(edit dice), some_branches(edit dice))
    draft = question_with(after, ["Q", "Q, reworded"][dice.below(2)], edit dice)
    sentences = others(question_with(before, "Q", edit dice), draft)
    expect not sentences.has("Moves IT") and not sentences.any(it => it.starts_with("Moves “Q"))
    for now in after {
      is_listed = sentences.has("Moves {title_of(now.end)}")
      same_words = before.first_where(it => it.words == now.words)
      same_end = before.first_where(it => it.end == now.end)
      match (same_words, same_end) {
        (some(was), some(_)) => { expect is_listed == (was.end != now.end) }

        // These words now lead to something new, so what they led to has moved or gone.
        (some(was), none) => {
          expect sentences.has("Moves {title_of(was.end)}")
            != sentences.has("Removes {title_of(was.end)}")
        }

        // The words are new to the question. That alone moves nothing.
        (none, some(was)) => {
          is_displaced = after.any(it => it.words == was.words and before.all(b => b.end != it.end))
          expect is_listed == (was.id != now.id or is_displaced)
        }
        (none, none) => { expect not is_listed }
      }
    }
  }
}
