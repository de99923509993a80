// What people came about. An adviser writes a situation along with an outcome, and the path's owner
// decides whether to share it.
import calls { Seen }
import unicode
import server/backend { Tx, User }
import server/private_rows { Private }
import ../share/names { name_key }
import ../share/situation { Consent, SituationText }
import ../share/verdict { Need, verdict_on }
import ./access { PathRecord }
import ./state { Situation, State, is_same_service }

pub data SituationDetail { id: Text, words: Text, consent: Consent }

pub fn detail_of(situation: Situation) -> SituationDetail {
  SituationDetail { id: situation.id, words: situation.words, consent: situation.consent }
}

export query awaited_count(user: User, db: State) -> Int {
  db.situations.count_by(it => it.awaited, user.id)
}

pub data AwaitedSituation { key path_id: Text, words: Text }

export query awaited(user: User, db: State) -> List<AwaitedSituation> {
  claim if succeeds {
    every it in result { db.paths.row(it.path_id)?.owner == user.id }
  }

  access.paths_awaiting_answer(db, user)
    .filter_map(it => AwaitedSituation { path_id: it.id, words: try it.situation?.words })
}

export mutation answer(
  edit db: State,
  edit tx: Tx,
  path_id: Text,
  seen: Seen<SituationDetail>,
  is_shared: Bool,
) {
  // What's saved is its owner's answer, about the very words that they saw.
  claim if succeeds {
    (old db).situations.row(path_id)?.owner == tx.user_id
      and access.situation_on(db, path_id) is some(now)
      and now.words == seen.value.words
      and (now.consent is :given) == is_shared
      and db.situations.differs_only_at((old db).situations, path_id)
  }

  claim db.has_real_data_of(old db)

  situation = access.situation_to_answer(db, tx, path_id)
  seen.check_unchanged(
    detail_of(situation),
    "This situation has changed since you saw it. Read it again, and then answer.",
  )

  consent: Consent = if is_shared { :given } else { :declined }
  if consent == situation.consent { return }
  answered = Situation { ..situation, id: new_id(edit tx), consent }
  leave_trials(edit db, situation)
  db.situations.put(path_id, Private(tx.user_id, answered))
}

// Saves what an adviser typed. `saved` is the path as it was before they recorded `need`.
pub fn write(edit db: State, edit tx: Tx, saved: PathRecord, need: Need, typed: SituationText) {
  words = words_in(typed) else {
    leave_trials(edit db, saved.situation)
    db.situations.remove(saved.id)
    return
  }

  if verdict_on(saved.path.route, need) is :right {
    fail calls.invalid("A right result can't have a situation.")
  }

  is_same_need = saved.outcome is some(outcome) and is_same_service(outcome.need, need)
  if is_same_need and saved.situation?.words == words { return }
  asked = Situation { id: new_id(edit tx), words, consent: :awaited }
  leave_trials(edit db, saved.situation)
  db.situations.put(saved.id, Private(saved.owner_id, asked))
}

fn leave_trials(edit db: State, situation: Situation?) {
  id = situation?.id else return
  _ = db.picks.remove_range(:under(id))
  _ = db.tries.remove_range(:under(id))
}

// The store's ids begin with 14 digits that say when they were made, which could point to the
// owner.
fn new_id(edit tx: Tx) -> Text { tx.new_id()[14..] }

// Returns none if there's nothing to see in it.
pub fn words_in(typed: SituationText) -> SituationText? {
  if name_key(typed).is_empty() { return none }
  SituationText.of(unicode.trim(typed)) else panic("trimming makes nothing longer")
}
