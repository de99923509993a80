// Counts the people whom each wording of each question has misled.
import ../share/blame { Fork, find_fork }
import ../share/outline { Wording }
import ../share/tree { Node, Route }
import ../share/verdict { Need }

// A path and its outcome, with a number in place of the person.
pub data Finding { person: Int, edition: Int, taken: Route, need: Need }

// These are sets, so that someone who saves many paths still counts once.
pub data Count {
  wording: Wording,
  first_edition: Int,
  reached: Set<Int> = Set(),  // They were still on the correct path when they read it.
  misled: Set<Int> = Set(),
  turns: Map<(Int, Int), Set<Int>> = Map(),  // by the answer that they gave and the one they needed
}

pub data History { earlier: List<Count> = [], current: Count }

fn History.publish(edit self, wording: Wording, edition: Int) {
  // Rewording starts a fresh count and keeps the old ones. Nothing else restarts a count.
  claim if wording == (old self).current.wording {
    identical(self, old self)
  } else {
    @current.wording == wording
      and @current.misled.size == 0
      and @current.reached.size == 0
      and identical(@earlier, old @earlier + [old @current])
  }

  if wording == @current.wording { return }
  @earlier.push(replace(edit @current, Count { wording, first_edition: edition }))
}

// Editions are added oldest first, each with the findings of those who went through it. So a
// question's current count is always that of the words which they read.
pub type Ledger { pub readonly histories: Map<Text, History> = Map() }  // by question id

pub fn Ledger.new() -> Ledger { Ledger {} }

pub fn Ledger.add_edition(edit self, edition: Int, root: Node, findings: [Finding]) {
  for junction in outline.junctions(root) {
    first = History { current: Count { wording: junction.wording, first_edition: edition } }
    @histories.get_or_insert(junction.question_id, first).publish(junction.wording, edition)
  }

  for finding in findings {
    :offered(correct) = finding.need else continue
    fork = find_fork(root, finding.taken, correct)
    on_course = if fork is some(parting) { parting.depth + 1 } else { finding.taken.size }
    @count_reached(finding.person, root, finding.taken[..on_course])
    if fork is some(parting) { @count_misled(finding.person, parting) }
  }
}

fn Ledger.count_reached(edit self, person: Int, root: Node, route: [Int]) {
  for depth in 0..route.size {
    if root.at(route[..depth]) is some(:question(question)) {
      _ = @histories[question.id].current.reached.add(person)
    }
  }
}

fn Ledger.count_misled(edit self, person: Int, fork: Fork) {
  // The blamed question's count has this person, and no other count is touched.
  claim @histories.get(fork.question_id) is some(blamed) and blamed.current.misled.has(person)
  claim every id, was in old @histories {
    @histories.get(id) is some(now)
      and identical(now.earlier, was.earlier)
      and (id == fork.question_id or identical(now, was))
  }

  edit count = @histories[fork.question_id].current
  _ = count.misled.add(person)
  _ = count.turns.get_or_insert((fork.took, fork.needed), Set()).add(person)
}
