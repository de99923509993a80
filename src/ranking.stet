// The questions, by how many people they misled. Nothing here says who those people are.
import calls
import server/backend { User }
import ../share/outline { Identity, Wording, asks }
import ../share/tree { Node }
import ../share/verdict { verdict_on }
import ./access
import ./counting { ledger_for }
import ./flaws
import ./roles
import ./state { State }
import ./tally { Count, Finding, History }

pub data Score { misled: Int, reached: Int }

// So many people gave one answer when they needed another.
pub data Turn { took: Text, needed: Text, people: Int }

pub data Version {
  key number: Int,
  wording: Wording,
  since: Moment,
  score: Score,
  turns: List<Turn>,
}

// `previous` is the score of the wording before this one.
pub data RankedQuestion { key id: Text, rank: Int = 0, current: Version, previous: Score? }

pub data MissingService { key name: Text, people: Int, is_offered_now: Bool }

pub data Overview {
  root: Node,
  right: Int,
  wrong: Int,
  missing: Int,
  questions: List<RankedQuestion>,
  removed: List<RankedQuestion>,
  missing_services: List<MissingService>,
}

export query overview(user: User, db: State) -> Overview {
  findings = access.findings(db, user)
  verdicts = findings.map(finding => verdict_on(finding.taken, finding.need))
  histories = ledger_for(db, findings).histories
  root = db.published_root()
  live_ids = outline.junctions(root).map(junction => junction.question_id)
  removed_ids = histories.keys().filter(id => not live_ids.has(id))
  Overview {
    root,
    right: verdicts.count(it => it is :right),
    wrong: verdicts.count(it => it is :wrong),
    missing: verdicts.count(it => it is :missing),
    questions: ranked(live_ids.map(id => summarize(db, id, histories[id]))),
    removed: ranked(removed_ids.map(id => summarize(db, id, histories[id]))),
    missing_services: missing_services(findings, root),
  }
}

// The newest version comes first. `draft_place` is where to reword it, if this user may.
pub data QuestionReport { versions: List<Version>, is_live: Bool, draft_place: Text? }

export query question(user: User, db: State, id: Text) -> QuestionReport {
  histories = ledger_for(db, access.findings(db, user)).histories
  history = histories.get(id) else fail calls.not_found("That question has never been published.")
  counts = history.earlier + [history.current]
  QuestionReport {
    versions: List.filled_by(counts.size, i => version_of(db, i + 1, counts[i])).reversed(),
    is_live: outline.find_question(db.published_root(), id) is not none,
    draft_place: if roles.may(user.role, :edit_guide) {
      outline.find_question(access.draft(db, user.role).root, id)?.id
    } else {
      none
    },
  }
}

fn ranked(take questions: List<RankedQuestion>) -> List<RankedQuestion> {
  claim result.size == (old questions).size
  claim every i in 1..result.size {
    result[i - 1].current.score.misled >= result[i].current.score.misled
  }

  // Each question is listed once, with its own figures.
  claim is_permutation(
    result.map(it => without_rank(it)),
    (old questions).map(it => without_rank(it)),
  )

  // Its rank is one more than the number that misled more people, so equals share a rank.
  claim every it in result {
    it.rank == 1 + result.count(other => other.current.score.misled > it.current.score.misled)
  }

  // Among equals, a higher rate comes first.
  claim every i in 1..result.size {
    (above, below) = (result[i - 1].current.score, result[i].current.score)
    if above.misled == below.misled and above.misled > 0 { above.reached <= below.reached }
  }

  // Of two that misled equally many, the one that fewer people reached has the higher rate.
  questions.sort_by(it => {
    score = it.current.score
    (-score.misled, if score.misled > 0 { score.reached } else { 0 })
  })

  counts = questions.map(it => it.current.score.misled)
  for edit it in questions {
    it.rank = 1 + counts.count(count => count > it.current.score.misled)
  }

  questions
}

spec fn without_rank(question: RankedQuestion) -> RankedQuestion {
  RankedQuestion { ..question, rank: 0 }
}

fn summarize(db: State, id: Str, history: History) -> RankedQuestion {
  RankedQuestion {
    id,
    current: version_of(db, history.earlier.size + 1, history.current),
    previous: history.earlier.last().map(count => score_of(count)),
  }
}

fn score_of(count: Count) -> Score {
  Score { misled: count.misled.size, reached: count.reached.size }
}

fn version_of(db: State, number: Int, count: Count) -> Version {
  answers = count.wording.answers
  var turns = List<Turn>()
  for (took, needed), people in count.turns {
    turns.push(Turn { took: answers[took], needed: answers[needed], people: people.size })
  }

  turns.sort_by(turn => -turn.people)
  since = db.editions.read(count.first_edition, it => it.published_at)
    else panic("editions are never removed")
  Version { number, wording: count.wording, since, score: score_of(count), turns }
}

// Each is shown as it was first spelled.
fn missing_services(findings: [Finding], root: Node) -> List<MissingService> {
  var by_key = Map<Text, (Text, Set<Int>)>()
  for finding in findings {
    :missing(name) = finding.need else continue
    _ = by_key.get_or_insert(flaws.name_key(name), (name, Set())).1.add(finding.person)
  }

  by_key.values()
    .map(((name, people)) => MissingService {
      name,
      people: people.size,
      is_offered_now: flaws.offers(root, name),
    })
    .sorted_by(service => -service.people)
}
