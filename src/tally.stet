// Counts the people whom each wording of each question has misled.
import ../share/blame { Fork, find_fork, shared_length }
import ../share/outline { Identity, Wording, asks }
import ../share/tree { Node, Route }
import ../share/verdict { Need }
import ./flaws { has_distinct_questions }

// A path and its outcome, with a number in place of the person.
pub data Finding { person: Int, edition: Int, taken: Route, need: Need }

// A trial's copy is counted as if it were the only edition.
pub const trial_edition = 1

// What can befall someone at a question. `turned` has the answer that they gave, and the one that
// they needed.
pub type Fate = reached | misled | turned(took: Int, needed: Int)

pub data Mark { question_id: Text, person: Int, fate: Fate }

// The rule that the counts are held to. It says which marks a result earns, in the guide that its
// person saw, and shares no code with the counting.
pub spec fn earns(root: Node, finding: Finding, mark: Mark) -> Bool {
  :offered(correct) = finding.need else return false
  taken = finding.taken
  mark.person == finding.person and any depth in 0..min(taken.size, correct.size) {
    taken[..depth] == correct[..depth]
      and root.at(taken[..depth]) is some(:question(question))
      and question.id == mark.question_id
      and match mark.fate {
        :reached => true
        :misled => taken[depth] != correct[depth]
        :turned(took, needed) =>
          took == taken[depth] and needed == correct[depth] and took != needed
      }
  }
}

// One result never counts against two questions, and a right one counts against none. Nobody is
// misled by a question that they didn't reach, so no rate is over 100%.
pub proof fn blame_is_fair(root: Node, finding: Finding, mark: Mark, other: Mark) {
  require mark.fate is :misled and earns(root, finding, mark)

  claim if other.fate is :misled and earns(root, finding, other) { other == mark }
  claim verdict.verdict_on(finding.taken, finding.need) is :wrong
  claim earns(root, finding, Mark { ..mark, fate: :reached })
}

// These are sets, so that someone who saves many paths still counts once.
pub data Count {
  wording: Wording,
  first_edition: Int,
  reached: Set<Int> = Set(),  // They were still on the correct path when they read it.
  misled: Set<Int> = Set(),
  turns: Map<(Int, Int), Set<Int>> = Map(),  // by the answer that they gave and the one they needed
}

pub spec fn Count.has(self, mark: Mark) -> Bool {
  match mark.fate {
    :reached => @reached.has(mark.person)
    :misled => @misled.has(mark.person)
    :turned(took, needed) => @turns.get((took, needed)) is some(people) and people.has(mark.person)
  }
}

pub data History { earlier: List<Count> = [], current: Count }

pub spec fn History.size(self) -> Int { @earlier.size + 1 }

// The oldest is number 0, and the current one is last.
pub spec fn History.count(self, nth: Int) -> Count {
  if 0 <= nth < @earlier.size { @earlier[nth] } else { @current }
}

// A count is for the editions from its first until the next count's.
pub spec fn History.covers(self, nth: Int, edition: Int) -> Bool {
  @count(nth).first_edition <= edition
    and (nth == @earlier.size or edition < @count(nth + 1).first_edition)
}

// Where the count began that covers an edition which has this question.
pub fn History.first_edition_for(self, edition: Int) -> Int {
  if @current.first_edition <= edition { return @current.first_edition }
  @earlier.last_where(count => count.first_edition <= edition)?.first_edition
    else panic("a question has a count for each edition that it's in")
}

fn History.publish(edit self, wording: Wording, edition: Int) {
  // Rewording starts a fresh count and keeps the old ones. Nothing else restarts a count.
  claim if wording == (old self).current.wording {
    identical(self, old self)
  } else {
    @current.wording == wording
      and @current.misled.size == 0
      and @current.reached.size == 0
      and identical(@earlier, old @earlier + [old @current])
  }

  if wording == @current.wording { return }
  @earlier.push(replace(edit @current, Count { wording, first_edition: edition }))
}

// Editions are added oldest first, each with the findings of those who went through it. So a
// question's current count is always that of the words which they read.
pub type Ledger { pub readonly histories: Map<Text, History> = Map() }  // by question id

pub fn Ledger.new() -> Ledger { Ledger {} }

pub fn Ledger.add_edition(edit self, edition: Int, root: Node, findings: [Finding]) {
  // No question is forgotten, and each of this edition's is counted under the words that it has
  // here.
  claim every id, _ in old @histories { @histories.has(id) }
  claim every it: Identity {
    if has_distinct_questions(root) and asks(root, it) {
      @histories.get(it.id) is some(now) and now.current.wording == it.wording
    }
  }

  // A count only starts for a question that's new or reworded, and the old ones are kept.
  claim every id, now in @histories {
    if has_distinct_questions(root) {
      was = (old @histories).get(id)
      goes_on(was, now) or starts_afresh(was, now, id, edition, root)
    }
  }

  // A current count gains just those whom these results put there. If it's fresh, it has no others.
  claim every mark: Mark {
    if has_distinct_questions(root) and @histories.get(mark.question_id) is some(now) {
      is_kept = goes_on((old @histories).get(mark.question_id), now) and old @has_now(mark)
      now.current.has(mark) == (is_kept or any it in findings { earns(root, it, mark) })
    }
  }

  @add_wordings(edition, root)
  @count_all(root, findings)
}

spec fn goes_on(before: History?, now: History) -> Bool {
  before is some(was)
    and identical(now.earlier, was.earlier)
    and now.current.wording == was.current.wording
    and now.current.first_edition == was.current.first_edition
}

spec fn starts_afresh(before: History?, now: History, id: Text, edition: Int, root: Node) -> Bool {
  now.current.first_edition == edition
    and asks(root, Identity { id, wording: now.current.wording })
    and match before {
      none => now.earlier.is_empty()
      some(was) => now.current.wording != was.current.wording
        and identical(now.earlier, was.earlier + [was.current])
    }
}

spec fn Count.is_empty(self) -> Bool {
  @reached.size == 0 and @misled.size == 0 and @turns.size == 0
}

fn Ledger.add_wordings(edit self, edition: Int, root: Node) {
  claim every id, _ in old @histories { @histories.has(id) }
  claim every it: Identity {
    if has_distinct_questions(root) and asks(root, it) {
      @histories.get(it.id) is some(now) and now.current.wording == it.wording
    }
  }

  claim every id, now in @histories {
    if has_distinct_questions(root) {
      was = (old @histories).get(id)
      identical(was, some(now))
        or (starts_afresh(was, now, id, edition, root) and now.current.is_empty())
    }
  }

  junctions = outline.junctions(root)
  spec is_distinct = has_distinct_questions(root)
  prove every j in 0..junctions.size {
    every i in 0..j {
      if is_distinct { junctions[i].question_id != junctions[j].question_id }
    }
  }

  prove every it in junctions {
    asks(root, Identity { id: it.question_id, wording: it.wording })
  }

  for done, junction in junctions {
    invariant every id, _ in old @histories { @histories.has(id) }
    invariant every i in 0..done {
      if is_distinct {
        @histories.get(junctions[i].question_id) is some(now)
          and now.current.wording == junctions[i].wording
      }
    }

    invariant every i in done..junctions.size {
      id = junctions[i].question_id
      if is_distinct { identical(@histories.get(id), (old @histories).get(id)) }
    }

    invariant every id, now in @histories {
      if is_distinct {
        was = (old @histories).get(id)
        identical(was, some(now))
          or (starts_afresh(was, now, id, edition, root) and now.current.is_empty())
      }
    }

    first = History { current: Count { wording: junction.wording, first_edition: edition } }
    @histories.get_or_insert(junction.question_id, first).publish(junction.wording, edition)
  }
}

spec fn Ledger.has_now(self, mark: Mark) -> Bool {
  @histories.get(mark.question_id) is some(history) and history.current.has(mark)
}

// Nothing differs but who is in the current counts.
spec fn has_same_wordings(before: Ledger, after: Ledger) -> Bool {
  every id: Text {
    if after.histories.get(id) is some(now) {
      goes_on(before.histories.get(id), now)
    } else {
      not before.histories.has(id)
    }
  }
}

fn Ledger.count_all(edit self, root: Node, findings: [Finding]) {
  claim has_same_wordings(old self, self)
  claim every mark: Mark {
    @has_now(mark) == (old @has_now(mark) or any it in findings { earns(root, it, mark) })
  }

  for finding in findings { @count(root, finding) }
}

fn Ledger.count(edit self, root: Node, finding: Finding) {
  claim has_same_wordings(old self, self)
  claim every mark: Mark {
    @has_now(mark) == (old @has_now(mark) or earns(root, finding, mark))
  }

  :offered(correct) = finding.need else return
  taken = finding.taken
  on_course = min(shared_length(taken, correct) + 1, min(taken.size, correct.size))
  @count_reached(finding.person, root, taken[..on_course])
  if find_fork(root, taken, correct) is some(fork) { @count_misled(finding.person, fork) }
}

fn Ledger.count_reached(edit self, person: Int, root: Node, route: [Int]) {
  // Each question on the route gains this person. No count gains anyone else, or loses anyone.
  claim has_same_wordings(old self, self)
  claim every mark: Mark {
    @has_now(mark) == (old @has_now(mark) or is_on_route(mark, person, root, route, route.size))
  }

  for depth in 0..route.size {
    invariant has_same_wordings(old self, self)
    invariant every mark: Mark {
      @has_now(mark) == (old @has_now(mark) or is_on_route(mark, person, root, route, depth))
    }

    if root.at(route[..depth]) is some(:question(question)) {
      _ = @histories[question.id].current.reached.add(person)
    }
  }
}

spec fn is_on_route(mark: Mark, person: Int, root: Node, route: [Int], length: Int) -> Bool {
  mark.person == person and mark.fate is :reached and any depth in 0..min(length, route.size) {
    root.at(route[..depth]) is some(:question(question)) and question.id == mark.question_id
  }
}

fn Ledger.count_misled(edit self, person: Int, fork: Fork) {
  // No count is touched but the blamed question's.
  claim every id, was in old @histories {
    @histories.get(id) is some(now)
      and identical(now.earlier, was.earlier)
      and (id == fork.question_id or identical(now, was))
  }

  // That count keeps its words and all the people that it had, and gains just this person.
  claim has_same_wordings(old self, self)
  claim every mark: Mark {
    is_new = mark.question_id == fork.question_id
      and mark.person == person
      and (mark.fate is :misled or mark.fate == Fate.turned(fork.took, fork.needed))
    @has_now(mark) == (old @has_now(mark) or is_new)
  }

  edit count = @histories[fork.question_id].current
  _ = count.misled.add(person)
  _ = count.turns.get_or_insert((fork.took, fork.needed), Set()).add(person)
}
