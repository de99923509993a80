// What advisers do: go through the saved paths, and record which service each person needed, or
// else set their path aside.
import calls { Seen }
import extra/data_table { ServerPage }
import server/backend { Request, Tx, User }
import server/private_rows { Private }
import ../share/aside { Reason, why_wrong_stays }
import ../share/list_query { ListQuery }
import ../share/situation { SituationText }
import ../share/verdict { Need, verdict_on }
import ./access { PathRecord }
import ./path_list { PathRow }
import ./roles { Role }
import ./situations
import ./state { Note, Outcome, State, database }

pub type Pile = waiting | recorded | set_aside

fn pile_of(record: PathRecord) -> Pile {
  if record.aside is not none { return :set_aside }
  if record.outcome is none { :waiting } else { :recorded }
}

// Whoever has waited longest comes first, but the other piles go from the newest.
export query list(
  user: User,
  request: Request,
  pile: Pile,
  query: ListQuery,
) -> ServerPage<PathRow> {
  usual_order = if pile is :waiting { "saved_at" } else { "-saved_at" }
  accounts = database.members()
  database.read(request, db => {
    records = access.everyones_paths(db, accounts, user).filter(record => pile_of(record) == pile)
    path_list.page(db, records, query, usual_order)
  })
}

export query waiting_count(user: User, db: State) -> Int {
  access.permit(user.role, :advise)
  aside_from_waiting = db.asides.all().keys().count(id => not db.outcomes.has(id))
  db.paths.size() - db.outcomes.size() - aside_from_waiting
}

// `seen` is the outcome's revision as the adviser saw it, which is 0 if there was none.
export mutation record(
  edit db: State,
  edit tx: Tx,
  id: Text,
  seen: Seen<Int>,
  need: Need,
  situation: SituationText,
  reply: Note,
) {
  // What's saved is the need that the adviser gave, and no other outcome changes.
  claim if succeeds {
    db.outcomes.row(id) is some(stored)
      and access.open(tx.user_id, tx.role, stored) is some(recorded)
      and recorded.need == need
      and db.outcomes.differs_only_at((old db).outcomes, id)
  }

  // No correction leaves words shared that weren't shared before, on this path or on any other.
  claim every path_id: Text {
    if succeeds and access.situation_on(db, path_id) is some(now) and now.consent is :given {
      access.situation_on(old db, path_id) == now
    }
  }

  // Sending back a situation's words never loses or rewords it. With the same service, it stays
  // just as it was, in every trial and with every try.
  claim if succeeds
      and access.situation_on(old db, id) is some(was)
      and situations.words_in(situation) == was.words {
    access.situation_on(db, id)?.words == was.words
      and if access.as_owner((old db).outcomes.row(id)) is some(earlier)
          and state.is_same_service(earlier.need, need) {
            identical(db.situations, (old db).situations)
              and identical(db.picks, (old db).picks)
              and identical(db.tries, (old db).tries)
          }
  }

  // No other path's situation changes, and if this one does, it leaves every trial.
  claim if succeeds { db.situations.differs_only_at((old db).situations, id) }
  claim if succeeds and access.situation_on(old db, id) is some(was) {
    identical(db.situations, (old db).situations)
      or (db.picks.count_under(was.id) == 0 and db.tries.count_under(was.id) == 0)
  }

  // An answer about sharing only stands if the service does.
  claim if succeeds and access.situation_on(db, id) is some(now) and now.consent is not :awaited {
    access.as_owner((old db).outcomes.row(id)) is some(earlier)
      and state.is_same_service(earlier.need, need)
  }

  saved = access.path_to_advise_on(db, tx, id)
  revision = saved.outcome?.revision else 0
  seen.check_unchanged(
    revision,
    "Another adviser has just recorded this outcome. Read theirs first.",
  )
  check_need(db, saved.path.edition, need)
  situations.write(edit db, edit tx, saved, need, situation)

  outcome = Outcome {
    need,
    reply,
    adviser_id: tx.user_id,
    recorded_at: tx.now,
    revision: revision + 1,
  }

  db.outcomes.put(id, Private(saved.owner_id, outcome))
  db.asides.remove(id)
}

fn check_need(db: State, edition: Int, need: Need) {
  if db.is_possible_need(edition, need) { return }
  fail calls.invalid(match need {
    :offered(_) => "Choose one of the services that the guide offered them."
    :missing(name) => "The guide did offer {name}, so choose it from the list."
  })
}

// `seen` is the path's revision as the adviser saw it.
export mutation set_aside(edit db: State, edit tx: Tx, id: Text, seen: Seen<Int>, reason: Reason) {
  // An adviser may set aside any path that's as they saw it, but for a wrong result.
  claim succeeds
    == (is_as_seen(old db, old tx, id, seen)
      and (old db).asides.row(id) is none
      and not has_wrong_result(old db, id))
  claim if succeeds {
    access.as_owner(db.asides.row(id)) == reason and only_moved(db, old db, id)
  }

  saved = unchanged_path(db, tx, id, seen)
  if saved.aside is not none { fail calls.invalid("This path is already set aside.") }
  if verdict_on(saved.path.route, saved.outcome?.need) is :wrong {
    fail calls.invalid(why_wrong_stays)
  }

  db.asides.put(id, Private(saved.owner_id, reason))
  count_move(edit db, id)
}

export mutation bring_back(edit db: State, edit tx: Tx, id: Text, seen: Seen<Int>) {
  // It doesn't matter who set it aside, or how many its owner has waiting.
  claim succeeds == (is_as_seen(old db, old tx, id, seen) and (old db).asides.row(id) is not none)
  claim if succeeds { db.asides.row(id) is none and only_moved(db, old db, id) }

  saved = unchanged_path(db, tx, id, seen)
  if saved.aside is none { fail calls.invalid("This path isn't set aside.") }

  db.asides.remove(id)
  count_move(edit db, id)
}

spec fn is_as_seen(db: State, tx: Tx, id: Text, seen: Seen<Int>) -> Bool {
  tx.role == Role.adviser.rank()
    and db.paths.row(id) is not none
    and seen.value == access.revision_of(db, id)
}

spec fn has_wrong_result(db: State, id: Text) -> Bool {
  access.as_owner(db.paths.row(id)) is some(path)
    and access.as_owner(db.outcomes.row(id))?.need is some(:offered(correct))
    and correct != path.route
}

// No path, outcome or situation has changed, no other path has moved, and any screen that showed
// this one is out of date.
spec fn only_moved(db: State, was: State, id: Text) -> Bool {
  identical(db.paths, was.paths)
    and identical(db.outcomes, was.outcomes)
    and identical(db.situations, was.situations)
    and db.asides.differs_only_at(was.asides, id)
    and access.revision_of(db, id) > access.revision_of(was, id)
}

fn unchanged_path(db: State, tx: Tx, id: Str, seen: Seen<Int>) -> PathRecord {
  saved = access.path_to_advise_on(db, tx, id)
  seen.check_unchanged(
    saved.revision(db),
    "This path has changed since you saw it. Read it again first.",
  )
  saved
}

fn count_move(edit db: State, id: Str) { db.moves.put(id, (db.moves.get(id) else 0) + 1) }
