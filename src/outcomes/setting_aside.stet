// Setting aside a path that shouldn't count, and bringing it back.
part of outcomes

export mutation set_aside(
  edit db: State,
  edit tx: Tx,
  id: Text,
  seen: Seen<PathRevision>,
  reason: Reason,
) {
  // An adviser may set aside any path that's as they saw it, but for a wrong result.
  claim succeeds
    == (is_as_seen(old db, old tx, id, seen)
      and (old db).asides.row(id) is none
      and not has_wrong_result(old db, id))
  claim if succeeds {
    access.as_owner(db.asides.row(id)) == reason and only_aside_changed(db, old db, id)
  }

  saved = unchanged_path(db, tx, id, seen)
  if saved.aside is not none { fail calls.invalid("This path is already set aside.") }
  if verdict_on(saved.path.route, saved.outcome?.need) is :wrong {
    fail calls.invalid(why_wrong_stays)
  }

  db.asides.put(id, Private(saved.owner_id, reason))
  count_aside_change(edit db, id)
}

export mutation bring_back(edit db: State, edit tx: Tx, id: Text, seen: Seen<PathRevision>) {
  // It doesn't matter who set it aside, or how many its owner has waiting.
  claim succeeds == (is_as_seen(old db, old tx, id, seen) and (old db).asides.row(id) is not none)
  claim if succeeds {
    db.asides.row(id) is none and only_aside_changed(db, old db, id)
  }

  saved = unchanged_path(db, tx, id, seen)
  if saved.aside is none { fail calls.invalid("This path isn't set aside.") }

  db.asides.remove(id)
  count_aside_change(edit db, id)
}

spec fn is_as_seen(db: State, tx: Tx, id: Text, seen: Seen<PathRevision>) -> Bool {
  tx.role == Role.adviser.rank()
    and db.paths.row(id) is not none
    and seen.value == access.path_revision_of(db, id)
}

spec fn has_wrong_result(db: State, id: Text) -> Bool {
  access.as_owner(db.paths.row(id)) is some(path)
    and access.as_owner(db.outcomes.row(id))?.need is some(:offered(correct))
    and correct != path.route
}

// No path, outcome or situation has changed, no other path has been set aside or brought back, and
// any screen that showed this one is out of date.
spec fn only_aside_changed(db: State, was: State, id: Text) -> Bool {
  identical(db.paths, was.paths)
    and identical(db.outcomes, was.outcomes)
    and identical(db.situations, was.situations)
    and db.asides.differs_only_at(was.asides, id)
    and access.path_revision_of(db, id) > access.path_revision_of(was, id)
}

fn unchanged_path(db: State, tx: Tx, id: Str, seen: Seen<PathRevision>) -> PathRecord {
  saved = access.path_to_advise_on(db, tx, id)
  seen.check_unchanged(
    saved.path_revision(db),
    "This path has changed since you saw it. Read it again first.",
  )
  saved
}

fn count_aside_change(edit db: State, id: Str) {
  db.aside_changes.put(id, (db.aside_changes.get(id) else 0) + 1)
}
