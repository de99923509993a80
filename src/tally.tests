import ../share/tree { ask, end }

// An edition rewords the inner question, moves it, or does both or neither.
data Variant { is_reworded: Bool = false, is_moved: Bool = false }

fn guide_for(variant: Variant) -> Node {
  var inner = ask("inner", [end("IT"), end("HR")])
  if variant.is_reworded and edit inner is :question(question) { question.text = "reworded" }
  ask("outer", if variant.is_moved { [end("Legal"), inner] } else { [inner, end("Legal")] })
}

type Index = Int where 0 <= it < 3

const services: List<Text> = ["IT", "HR", "Legal"]

data Visit { person: Index, sent_to: Index, needed: Index }
data Period { variant: Variant = Variant {}, visits: List<Visit> }

fn route_for(root: Node, service: Index) -> Route {
  outline.destinations(root).first_where(it => it.service.name == services[service])?.route
    else panic("it's offered")
}

fn ledger_for(periods: [Period]) -> Ledger {
  var ledger = Ledger()
  for edition, period in periods {
    root = guide_for(period.variant)
    ledger.add_edition(edition, root, period.visits.map(visit => Finding {
      person: visit.person,
      edition,
      taken: route_for(root, visit.sent_to),
      need: :offered(route_for(root, visit.needed)),
    }))
  }

  ledger
}

// How many each of a question's wordings misled, and out of how many.
fn scores(ledger: Ledger, id: Str) -> List<(Int, Int)> {
  history = ledger.histories.get(id) else return []
  (history.earlier + [history.current]).map(
    count => (Int(count.misled.size), Int(count.reached.size))
  )
}

test "a person counts once for each wording, and going back to old words starts afresh" {
  misled = Visit { person: 0, sent_to: 0, needed: 1 }
  ledger = ledger_for([
    Period { visits: [misled, misled, Visit { person: 1, sent_to: 1, needed: 1 }] },
    Period { variant: Variant { is_reworded: true }, visits: [misled] },
    Period { visits: [] },
  ])
  expect scores(ledger, "inner") == [(1, 2), (1, 1), (0, 0)] and scores(ledger, "outer") == [(0, 2)]
}

test "a change to a hint or to the answers is a rewording too" {
  first = ask("Q", [end("IT"), end("HR")])
  var second = copy first, ledger = Ledger()
  :question(question) = edit second else never
  match each(0..3) {
    0 => question.hint = "Think twice"
    1 => question.answers[0].label = "Computers"
    else => question.answers.reverse()
  }

  ledger.add_edition(1, first, [])
  ledger.add_edition(2, second, [])
  expect scores(ledger, "Q").size == 2
}

fn people(visits: [Visit], counts: fn(Visit) -> Bool) -> Int {
  Set.of(visits.filter(it => counts(it)).map(it => it.person)).size
}

// This model knows nothing of routes. Only the inner question tells IT from HR, and only the outer
// one tells those from Legal.
test "the counts match a plain model" (first: Period, later: List<Period>) {
  periods = [first] + later
  var by_wording = List<List<Visit>>()
  for i, period in periods {
    if i == 0 or period.variant.is_reworded != periods[i - 1].variant.is_reworded {
      by_wording.push([])
    }

    by_wording[by_wording.size - 1].extend(period.visits)
  }

  ledger = ledger_for(periods)
  expect scores(ledger, "inner") == by_wording.map(
    visits => (
      people(visits, it => it.sent_to + it.needed == 1),
      people(visits, it => it.sent_to != 2 and it.needed != 2),
    )
  )

  all = periods.flat_map(period => period.visits)
  expect scores(ledger, "outer")
    == [(people(all, it => (it.sent_to == 2) != (it.needed == 2)), people(all, _ => true))]
}
