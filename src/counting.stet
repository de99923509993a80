// Counts the outcomes of all the editions, and says what makes those counts right.
import ../share/blame { find_fork }
import ../share/outline { Identity, Wording, asks, is_question }
import ../share/tree { Node }
import ./flaws { has_distinct_questions }
import ./state { State }
import ./tally { Count, Finding, History, Ledger, Mark, earns, trial_edition }

// The store's invariants see to it that `db.has_valid_editions()`.
pub fn ledger_for(db: State, findings: [Finding]) -> Ledger {
  claim if db.has_valid_editions() { is_right(result, db, findings, db.latest_edition()) }

  var by_edition = group(findings), ledger = Ledger()
  for edition in 1..db.latest_edition() + 1 {
    invariant if db.has_valid_editions() { is_right(ledger, db, findings, edition - 1) }
    invariant every later: Int {
      if later >= edition { is_group(by_edition.get(later) else [], findings, later) }
    }

    ledger.add_edition(edition, db.root_of(edition), by_edition.swap_remove(edition) else [])
  }

  ledger
}

pub fn ledger_for_trial(root: Node, findings: [Finding]) -> Ledger {
  // Each question is counted under the copy's words, and has just those whom their tries put there.
  claim every it: Identity {
    if has_distinct_questions(root) and asks(root, it) {
      result.histories.get(it.id) is some(history) and history.current.wording == it.wording
    }
  }

  claim every mark: Mark {
    if has_distinct_questions(root) and result.histories.get(mark.question_id) is some(history) {
      history.current.has(mark) == any it in findings { earns(root, it, mark) }
    }
  }

  var ledger = Ledger()
  ledger.add_edition(trial_edition, root, findings)
  ledger
}

fn group(findings: [Finding]) -> Map<Int, List<Finding>> {
  claim every edition: Int { is_group(result.get(edition) else [], findings, edition) }

  var by_edition = Map<Int, List<Finding>>()
  for done, finding in findings {
    invariant every edition: Int {
      is_group(by_edition.get(edition) else [], findings[..done], edition)
    }

    by_edition.get_or_insert(finding.edition, []).push(finding)
  }

  by_edition
}

spec fn is_group(some_of: [Finding], findings: [Finding], edition: Int) -> Bool {
  identical(some_of, findings.filter(it => it.edition == edition))
}

// Whether a ledger is right about the editions up to `last`.
pub spec fn is_right(ledger: Ledger, db: State, findings: [Finding], last: Int) -> Bool {
  (every id, history in ledger.histories {
    every nth in 0..history.size() {
      starts_at_rewording(history, nth, id, db, last)
        and has_its_people(history, nth, id, db, findings, last)
    }
  })
    and every edition in 1..last + 1 {
      every it: Identity {
        if is_published(db, edition, it) {
          ledger.histories.get(it.id) is some(history) and has_words(history, edition, it.wording)
        }
      }
    }
}

pub spec fn is_published(db: State, edition: Int, it: Identity) -> Bool {
  db.editions.row(edition) is some(published) and asks(published.root, it)
}

// A count begins with an edition that has its words, which differ from the last count's.
spec fn starts_at_rewording(history: History, nth: Int, id: Text, db: State, last: Int) -> Bool {
  count = history.count(nth)
  count.first_edition <= last
    and is_published(db, count.first_edition, Identity { id, wording: count.wording })
    and (nth == 0 or history.count(nth - 1).wording != count.wording)
    and every earlier in 0..nth { history.count(earlier).first_edition < count.first_edition }
}

// A count has everyone whose result in one of its editions puts them there, and nobody else.
spec fn has_its_people(
  history: History,
  nth: Int,
  id: Text,
  db: State,
  findings: [Finding],
  last: Int,
) -> Bool {
  every mark: Mark {
    if mark.question_id == id {
      history.count(nth).has(mark) == any it in findings {
        it.edition <= last and history.covers(nth, it.edition) and is_earned(db, it, mark)
      }
    }
  }
}

pub spec fn is_earned(db: State, finding: Finding, mark: Mark) -> Bool {
  db.editions.row(finding.edition) is some(published) and earns(published.root, finding, mark)
}

// Some count covers this edition, and it has these words.
spec fn has_words(history: History, edition: Int, wording: Wording) -> Bool {
  any nth in 0..history.size() {
    history.covers(nth, edition) and history.count(nth).wording == wording
  }
}

// No wrong result goes uncounted, or is counted under words that its person didn't read.
// `find_fork` claims that each one has a fork.
pub proof fn counts_each_wrong_result(ledger: Ledger, db: State, findings: [Finding], index: Size) {
  require db.has_valid_editions() and is_right(ledger, db, findings, db.latest_edition())
  require index < findings.size

  claim every it: Identity {
    finding = findings[index]
    if db.editions.row(finding.edition) is some(seen)
        and finding.need is :offered(correct)
        and find_fork(seen.root, finding.taken, correct) is some(fork)
        and seen.root.at(finding.taken[..fork.depth]) is some(blamed)
        and is_question(blamed, it) {
      ledger.histories.get(it.id) is some(history) and any nth in 0..history.size() {
        history.covers(nth, finding.edition)
          and history.count(nth).wording == it.wording
          and history.count(nth)
            .has(Mark { question_id: it.id, person: finding.person, fate: :misled })
      }
    }
  }

  finding = findings[index]
  if db.editions.row(finding.edition) is some(seen)
      and finding.need is :offered(correct)
      and find_fork(seen.root, finding.taken, correct) is some(fork) {
    prove is_earned(db, finding, Mark {
      question_id: fork.question_id,
      person: finding.person,
      fate: :misled,
    })

    prove every it: Identity {
      if seen.root.at(finding.taken[..fork.depth]) is some(blamed) and is_question(blamed, it) {
        is_published(db, finding.edition, it)
      }
    } by {
      outline.asks_by_route(seen.root, finding.taken[..fork.depth], it)
    }
  }
}
