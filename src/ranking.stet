// The questions, by how many people they misled. Nothing here says who those people are.
import calls
import text_search
import server/backend { User }
import ../share/names { name_key }
import ../share/outline { Identity, Wording, asks }
import ../share/tree { Node }
import ../share/verdict { verdict_on }
import ./access
import ./counting { ledger_for, ledger_for_trial }
import ./flaws
import ./roles
import ./service_names
import ./shared_situations { Listing, SharedSituation, are_shared, is_from }
import ./state { State, Trial }
import ./tally { Count, Finding, History, trial_edition }

pub data Score { misled: Int, reached: Int }

// So many people gave one answer when they needed another.
pub data Turn { took: Text, needed: Text, people: Int }

pub data Version {
  key number: Int,
  wording: Wording,
  since: Moment,
  score: Score,
  turns: List<Turn>,
  situations: List<SharedSituation> = [],
}

// `previous` is the score of the wording before this one.
pub data RankedQuestion { key id: Text, rank: Int = 0, current: Version, previous: Score? }

pub data MissingService {
  key name: Text,
  people: Int,
  is_offered_now: Bool,
  situations: List<SharedSituation> = [],
}

pub data Overview {
  root: Node,
  right: Int,
  wrong: Int,
  missing: Int,
  questions: List<RankedQuestion>,
  removed: List<RankedQuestion>,
  missing_services: List<MissingService>,
}

export query overview(user: User, db: State) -> Overview {
  claim succeeds == roles.may(user.role, :see_ranking)

  // Each question that was ever published is in just one of the lists, with the ledger's figures.
  claim if succeeds and db.has_valid_editions() {
    ledger = ledger_for(db, access.findings(db, user))
    listed = result.questions + result.removed
    (every id, _ in ledger.histories { listed.count(it => it.id == id) == 1 })
      and every it in listed {
        ledger.histories.get(it.id) is some(history) and summarizes(it, history)
      }
  }

  // The first list has the latest edition's questions.
  claim every id: Text {
    if succeeds {
      (any it in result.questions { it.id == id }) == has_question(db.published_root(), id)
    }
  }

  claim if succeeds { is_ranked(result.questions) and is_ranked(result.removed) }

  // Every situation that's sent is being shared, in those exact words.
  claim if succeeds {
    (every it in result.questions + result.removed { are_shared(db, it.current.situations) })
      and every it in result.missing_services { are_shared(db, it.situations) }
  }

  // The totals count results, and not people.
  claim if succeeds {
    all = access.findings(db, user)
    result.right == all.count(it => it.need is :offered(correct) and correct == it.taken)
      and result.wrong == all.count(it => it.need is :offered(correct) and correct != it.taken)
      and result.missing == all.count(it => it.need is :missing(_))
  }

  findings = access.findings(db, user)
  verdicts = findings.map(finding => verdict_on(finding.taken, finding.need))
  prove verdicts.count(it => it is :right)
    == findings.count(it => it.need is :offered(correct) and correct == it.taken)
  prove verdicts.count(it => it is :wrong)
    == findings.count(it => it.need is :offered(correct) and correct != it.taken)
  prove verdicts.count(it => it is :missing) == findings.count(it => it.need is :missing(_))
  histories = ledger_for(db, findings).histories
  captions = captions_for(db, user, histories)
  root = db.published_root()
  live_ids = question_ids(root)
  removed_ids = histories.keys().filter(id => not live_ids.has(id))
  prove every id, _ in histories {
    removed_ids.count_of(id) == if live_ids.has(id) { 0 } else { 1 }
  }

  Overview {
    root,
    right: verdicts.count(it => it is :right),
    wrong: verdicts.count(it => it is :wrong),
    missing: verdicts.count(it => it is :missing),
    questions: ranking_of(live_ids, histories, captions),
    removed: ranking_of(removed_ids, histories, captions),
    missing_services: missing_services(findings, root, captions.situations),
  }
}

// Ranks the questions in a trial's copy, as if that were the only edition.
pub fn of_trial(trial: Trial, findings: [Finding]) -> List<RankedQuestion> {
  claim is_ranked(result)

  // Each of its questions is listed once, with the ledger's figures.
  claim every id: Text {
    if flaws.has_distinct_questions(trial.root) {
      result.count(it => it.id == id) == if has_question(trial.root, id) { 1 } else { 0 }
    }
  }

  claim every it in result {
    ledger_for_trial(trial.root, findings).histories.get(it.id) is some(history)
      and summarizes(it, history)
  }

  claim every it in result { it.current.situations.is_empty() }

  var dates = Map<Int, Moment>()
  dates[trial_edition] = trial.started_at
  ranking_of(question_ids(trial.root), ledger_for_trial(trial.root, findings).histories, Captions {
    dates,
  })
}

// What's shown beside the figures, and plays no part in them. `dates` is by edition.
data Captions { dates: Map<Int, Moment>, situations: Listing = Map() }

fn captions_for(db: State, user: User, histories: Map<Text, History>) -> Captions {
  var dates = Map<Int, Moment>()
  for row in db.editions.all() { dates[row.key()] = row.read(it => it.published_at) }
  Captions { dates, situations: shared_situations.by_heading(db, user.role, histories) }
}

spec fn has_question(root: Node, id: Text) -> Bool {
  any it: Identity { it.id == id and asks(root, it) }
}

fn question_ids(root: Node) -> List<Text> {
  claim every id: Text { result.has(id) == has_question(root, id) }
  claim if flaws.has_distinct_questions(root) {
    every id in result { result.count_of(id) == 1 }
  }

  junctions = outline.junctions(root)
  prove every it in junctions {
    asks(root, Identity { id: it.question_id, wording: it.wording })
  }

  junctions.map(junction => junction.question_id)
}

fn ranking_of(
  ids: [Text],
  histories: Map<Text, History>,
  captions: Captions,
) -> List<RankedQuestion> {
  claim is_ranked(result)
  claim every id: Text { result.count(it => it.id == id) == ids.count_of(id) }
  claim every it in result {
    histories.get(it.id) is some(history) and summarizes(it, history)
  }

  claim every it in result { is_from(captions.situations, it.current.situations) }

  summaries = ids.map(id => summarize(id, histories[id], captions))
  spec unranked = summaries
  questions = ranked(summaries)
  proof has_same_questions(unranked, questions)
  prove every id: Text { unranked.count(it => it.id == id) == ids.count_of(id) }
  questions
}

proof fn has_same_questions(before: [RankedQuestion], after: [RankedQuestion]) {
  require is_permutation(after.map(it => without_rank(it)), before.map(it => without_rank(it)))
  claim every id: Text {
    after.count(it => it.id == id) == before.count(it => it.id == id)
  }

  claim every it in after {
    any was in before { identical(without_rank(it), without_rank(was)) }
  }

  (olds, news) = (before.map(it => without_rank(it)), after.map(it => without_rank(it)))
  prove every id: Text {
    after.count(it => it.id == id) == news.count(it => it.id == id)
  }

  prove every id: Text {
    before.count(it => it.id == id) == olds.count(it => it.id == id)
  }
}

// The newest version comes first. `draft_place` is where to reword it, if this user may.
pub data QuestionReport { versions: List<Version>, is_live: Bool, draft_place: Text? }

export query question(user: User, db: State, id: Text) -> QuestionReport {
  claim succeeds
    == (roles.may(user.role, :see_ranking)
      and ledger_for(db, access.findings(db, user)).histories.has(id))

  // Every count that the question has had is shown, with its own words.
  claim if succeeds {
    ledger_for(db, access.findings(db, user)).histories.get(id) is some(counted)
      and result.versions.size == counted.size()
      and every i, version in result.versions { shows(version, counted, counted.size() - 1 - i) }
  }

  claim if succeeds {
    every it in result.versions { are_shared(db, it.situations) }
  }

  histories = ledger_for(db, access.findings(db, user)).histories
  history = histories.get(id) else fail calls.not_found("That question has never been published.")
  counts = history.earlier + [history.current]
  captions = captions_for(db, user, histories)
  QuestionReport {
    versions: List
      .filled_by(counts.size, i => version_of(id, i + 1, counts[i], captions))
      .reversed(),
    is_live: outline.find_question(db.published_root(), id) is not none,
    draft_place: if roles.may(user.role, :edit_guide) {
      outline.find_question(access.draft(db, user.role).root, id)?.id
    } else {
      none
    },
  }
}

// Those that misled more people come first, and among equals, those with a higher rate. A rank is
// one more than the number of questions that misled more people.
spec fn is_ranked(questions: [RankedQuestion]) -> Bool {
  is_in_order = every i in 1..questions.size {
    (above, below) = (questions[i - 1].current.score, questions[i].current.score)
    above.misled >= below.misled
      and if above.misled == below.misled and above.misled > 0 { above.reached <= below.reached }
  }

  is_in_order and every it in questions {
    it.rank == 1 + questions.count(other => other.current.score.misled > it.current.score.misled)
  }
}

fn ranked(take questions: List<RankedQuestion>) -> List<RankedQuestion> {
  claim is_ranked(result)

  // Each question is listed once, with its own figures.
  claim is_permutation(
    result.map(it => without_rank(it)),
    (old questions).map(it => without_rank(it)),
  )

  // Of two that misled equally many, the one that fewer people reached has the higher rate.
  questions.sort_by(it => {
    score = it.current.score
    (-score.misled, if score.misled > 0 { score.reached } else { 0 })
  })

  counts = questions.map(it => it.current.score.misled)
  for edit it in questions {
    it.rank = 1 + counts.count(count => count > it.current.score.misled)
  }

  questions
}

spec fn without_rank(question: RankedQuestion) -> RankedQuestion {
  RankedQuestion { ..question, rank: 0 }
}

spec fn summarizes(it: RankedQuestion, history: History) -> Bool {
  shows(it.current, history, history.size() - 1) and match (it.previous, history.earlier.last()) {
    (none, none) => true
    (some(score), some(count)) => is_score_of(score, count)
    else => false
  }
}

spec fn shows(version: Version, history: History, nth: Int) -> Bool {
  version.number == nth + 1 and has_figures_of(version, history.count(nth))
}

spec fn has_figures_of(version: Version, count: Count) -> Bool {
  version.wording == count.wording
    and is_score_of(version.score, count)
    and version.turns.size == count.turns.size
    and every positions, people in count.turns {
      any turn in version.turns { is_turn(turn, count.wording, positions, people) }
    }
}

spec fn is_turn(turn: Turn, wording: Wording, positions: (Int, Int), people: Set<Int>) -> Bool {
  wording.answers.get(positions.0) == turn.took
    and wording.answers.get(positions.1) == turn.needed
    and turn.people == people.size
}

spec fn is_score_of(score: Score, count: Count) -> Bool {
  score.misled == count.misled.size and score.reached == count.reached.size
}

fn summarize(id: Str, history: History, captions: Captions) -> RankedQuestion {
  claim result.id == id and summarizes(result, history)
  claim is_from(captions.situations, result.current.situations)

  RankedQuestion {
    id,
    current: version_of(id, history.earlier.size + 1, history.current, captions),
    previous: history.earlier.last().map(count => score_of(count)),
  }
}

fn score_of(count: Count) -> Score {
  Score { misled: count.misled.size, reached: count.reached.size }
}

fn version_of(id: Str, number: Int, count: Count, captions: Captions) -> Version {
  claim result.number == number and has_figures_of(result, count)
  claim is_from(captions.situations, result.situations)

  answers = count.wording.answers
  var turns = List<Turn>()
  for (took, needed), people in count.turns {
    turns.push(Turn { took: answers[took], needed: answers[needed], people: people.size })
  }

  // Ties can't be left as they came, since that would show whose path was saved first.
  turns.sort_by(
    it => (-it.people, alphabetical(it.took), alphabetical(it.needed), it.took[..], it.needed[..])
  )
  Version {
    number,
    wording: count.wording,
    since: captions.dates[count.first_edition],
    score: score_of(count),
    turns,
    situations: captions.situations.get(:wording(id, count.first_edition)) else [],
  }
}

// The alphabet settles spellings and ties, so that neither shows whose path was saved first.
fn missing_services(findings: [Finding], root: Node, situations: Listing) -> List<MissingService> {
  claim every it in result { is_from(situations, it.situations) }

  var by_key = Map<Text, (Text, Set<Int>)>()
  for finding in findings {
    :missing(name) = finding.need else continue
    edit group = by_key.get_or_insert(name_key(name), (name, Set()))
    if name < group.0 { group.0 = name }
    _ = group.1.add(finding.person)
  }

  offered = service_names.service_keys(root)
  by_key
    .map((key, (name, people)) => MissingService {
      name,
      people: people.size,
      is_offered_now: offered.has(key),
      situations: situations.get(:missing(key)) else [],
    })
    .sorted_by(service => (-service.people, alphabetical(service.name), service.name[..]))
}

// This ignores accents too, so two different names can share it. Their spelling then decides.
fn alphabetical(name: Str) -> Text { text_search.fold(name_key(name)) }
