// Recording which service someone really needed, and correcting that.
part of outcomes

export mutation record(
  edit db: State,
  edit tx: Tx,
  id: Text,
  seen: Seen<OutcomeRevision>,
  need: Need,
  situation: SituationText,
  reply: Note,
) {
  // What's saved is the need that the adviser gave, and no other outcome changes.
  claim if succeeds {
    db.outcomes.row(id) is some(stored)
      and access.open(tx.user_id, tx.role, stored) is some(recorded)
      and recorded.need == need
      and db.outcomes.differs_only_at((old db).outcomes, id)
  }

  // No correction leaves words shared that weren't shared before, on this path or on any other.
  claim every path_id: Text {
    if succeeds and access.situation_on(db, path_id) is some(now) and now.consent is :given {
      access.situation_on(old db, path_id) == now
    }
  }

  // Sending back a situation's words never loses or rewords it. With the same service, it stays
  // just as it was, in every trial and with every try.
  claim if succeeds
      and access.situation_on(old db, id) is some(was)
      and situations.words_in(situation) == was.words {
    access.situation_on(db, id)?.words == was.words
      and if access.as_owner((old db).outcomes.row(id)) is some(earlier)
          and state.is_same_service(earlier.need, need) {
            identical(db.situations, (old db).situations)
              and identical(db.picks, (old db).picks)
              and identical(db.tries, (old db).tries)
          }
  }

  // The rest are for the proofs of two rules in state/rules.stet, which go by what's claimed here.

  // No other path's situation changes, and if this one does, it leaves every trial. Without these,
  // "a situation that changes leaves every trial" is only just proved, and any edit may lose it.
  claim if succeeds { db.situations.differs_only_at((old db).situations, id) }
  claim if succeeds and access.situation_on(old db, id) is some(was) {
    identical(db.situations, (old db).situations)
      or (db.picks.count_under(was.id) == 0 and db.tries.count_under(was.id) == 0)
  }

  // An answer about sharing only stands if the service does. Without this, "a correction to the
  // needed service asks again" isn't proved.
  claim if succeeds and access.situation_on(db, id) is some(now) and now.consent is not :awaited {
    access.as_owner((old db).outcomes.row(id)) is some(earlier)
      and state.is_same_service(earlier.need, need)
  }

  saved = access.path_to_advise_on(db, tx, id)
  revision = saved.outcome?.revision else 0
  seen.check_unchanged(
    revision,
    "Another adviser has just recorded this outcome. Read theirs first.",
  )
  check_need(db, saved.path.edition, need)
  situations.write(edit db, edit tx, saved, need, situation)

  outcome = Outcome {
    need,
    reply,
    adviser_id: tx.user_id,
    recorded_at: tx.now,
    revision: revision + 1,
  }

  db.outcomes.put(id, Private(saved.owner_id, outcome))
  db.asides.remove(id)
}

fn check_need(db: State, edition: Int, need: Need) {
  if db.is_possible_need(edition, need) { return }
  fail calls.invalid(match need {
    :offered(_) => "Choose one of the services that the guide offered them."
    :missing(name) => "The guide did offer {name}, so choose it from the list."
  })
}
