// Trials of the draft, as the editors run them and the ranking's readers see them.
import calls { Seen }
import fields
import server/backend { Tx, User }
import ../share/names { name_key }
import ../share/tree { Node }
import ../share/verdict { verdict_on }
import ./access { Attempt }
import ./drafting
import ./flaws
import ./ranking { RankedQuestion }
import ./roles
import ./service_names
import ./shared_situations { SharedSituation, sort_key }
import ./state { Pick, State, Trial }

const max_situations = 10

pub data TrialRow {
  key number: Int,
  started_at: Moment,
  is_open: Bool,
  situations: Int,
  tries: Int,
}

pub TrialRow is fields.Fields

// The newest comes first.
export query list(user: User, db: State) -> List<TrialRow> {
  access.permit(user.role, :see_ranking)
  db.trials.all().reversed().map(row => TrialRow {
    number: row.key(),
    started_at: row.read(it => it.started_at),
    is_open: db.open_trial == row.key(),
    situations: db.picks.count_by(it => it.trial, row.key()),
    tries: db.tries.count_by(it => it.trial, row.key()),
  })
}

pub data SituationScore { key id: Text, words: Text, needed: Text, right: Int, tries: Int }

pub SituationScore is fields.Fields

pub data TrialReport {
  started_at: Moment,
  is_open: Bool,
  situations: List<SituationScore>,
  questions: List<RankedQuestion>,
}

export query report(user: User, db: State, number: Int) -> TrialReport {
  claim succeeds == (roles.may(user.role, :see_ranking) and db.trials.row(number) is not none)
  claim if succeeds {
    every it in result.situations { access.is_being_shared(db, it.id, it.words) }
  }

  // The figures are those of this trial's tries, in this trial's copy.
  claim if succeeds {
    all = access.attempts(db, user, number)
    db.trials.row(number) is some(started)
      and identical(result.questions, ranking.of_trial(started, all.map(it => it.finding)))
      and every score in result.situations { is_score_among(score, all) }
  }

  attempts = access.attempts(db, user, number)
  trial = db.trials.get(number) else fail no_such_trial()
  situations = db.picked_for(number).filter_map(id => shared_situations.find(db, user.role, id))
  TrialReport {
    started_at: trial.started_at,
    is_open: db.open_trial == number,
    situations: situations
      .sorted_by(it => sort_key(it.words, it.id))
      .map(it => score_of(it, attempts)),
    questions: ranking.of_trial(trial, attempts.map(it => it.finding)),
  }
}

spec fn is_score_among(score: SituationScore, attempts: [Attempt]) -> Bool {
  own = attempts.filter(it => it.situation_id == score.id)
  score.tries == own.size
    and score.right
      == own.count(it => it.finding.need is :offered(correct) and correct == it.finding.taken)
}

fn score_of(situation: SharedSituation, attempts: [Attempt]) -> SituationScore {
  claim result.id == situation.id
    and result.words == situation.words
    and is_score_among(result, attempts)

  SharedSituation { id, words, needed } = situation
  verdicts = attempts
    .filter(it => it.situation_id == id)
    .map(it => verdict_on(it.finding.taken, it.finding.need))
  SituationScore {
    id,
    words,
    needed,
    right: verdicts.count(it => it is :right),
    tries: verdicts.size,
  }
}

export query choices(user: User, db: State) -> List<SharedSituation> {
  claim if succeeds { shared_situations.are_shared(db, result) }

  access.permit(user.role, :edit_guide)
  shared_situations.all(db, user.role)
}

// `seen` is the draft's revision, since employees will be shown all of it. Returns the trial's
// number.
export mutation start(
  edit db: State,
  edit tx: Tx,
  seen: Seen<Int>,
  situation_ids: List<Text>,
) -> Int {
  claim db.has_real_data_of(old db)
  claim if succeeds {
    db.trials.row(result)?.root == (old db).draft().root and db.open_trial == result
  }

  // Each situation's correct path leads to the service that it needs, in the copy.
  claim every id in situation_ids {
    if succeeds {
      db.picks.row((id, result)) is some(pick)
        and leads_to_need((old db).draft().root, pick, shared_situations.find(old db, tx.role, id))
    }
  }

  // Nothing else joins it, or any other trial.
  claim every key: (Text, Int) {
    if succeeds and not (key.1 == result and situation_ids.has(key.0)) {
      db.picks.row(key) == (old db).picks.row(key)
    }
  }

  drafting.check_seen(db, tx, seen)
  if db.open_trial is not none {
    fail calls.invalid("A trial is already open. Close that one first.")
  }

  if not (1 <= situation_ids.size <= max_situations)
      or Set.of(situation_ids).size < situation_ids.size {
    fail calls.invalid("Pick 1 to {max_situations} different situations.")
  }

  root = access.draft(db, tx.role).root
  if flaws.in_edition(root) is some(flaw) { fail calls.invalid("The draft isn't ready. {flaw}") }

  picks = situation_ids.map(id => pick_for(db, tx.role, id, root))
  number = db.trials.size() + 1
  for done, id in situation_ids {
    invariant every i in 0..done { db.picks.row((situation_ids[i], number)) == picks[i] }

    db.picks.insert((id, number), picks[done])
  }

  db.trials.insert(number, Trial { root, started_at: tx.now })
  db.open_trial = number
  number
}

fn pick_for(db: State, rank: Int, id: Text, root: Node) -> Pick {
  claim if succeeds {
    leads_to_need(root, result, shared_situations.find(db, rank, id))
  }

  situation = shared_situations.find(db, rank, id) else fail calls.invalid(
    "One of those situations isn't being shared. Check them, and try again."
  )
  correct = service_names.route_to(root, situation.needed) else fail calls.invalid(
    "No answer in the draft leads to {situation.needed}, which one of these situations needs."
  )
  Pick { correct }
}

spec fn leads_to_need(root: Node, pick: Pick, situation: SharedSituation?) -> Bool {
  situation is some(it)
    and root.at(pick.correct) is some(:service(service))
    and name_key(service.name) == name_key(it.needed)
}

// This takes the number so that a screen that's behind can't close a newer trial.
export mutation close(edit db: State, edit tx: Tx, number: Int) {
  claim db.has_real_data_of(old db)
  claim if succeeds { db.open_trial != number }

  access.permit(tx.role, :edit_guide)
  if not db.trials.has(number) { fail no_such_trial() }
  if db.open_trial == number { db.open_trial = none }
}

fn no_such_trial() -> calls.CallError { calls.not_found("There's no such trial.") }
