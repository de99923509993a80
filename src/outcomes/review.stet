// The lists of everyone's paths, which the page calls Review.
part of outcomes

pub type Pile = waiting | recorded | set_aside

fn pile_of(record: PathRecord) -> Pile {
  if record.aside is not none { return :set_aside }
  if record.outcome is none { :waiting } else { :recorded }
}

// Whoever has waited longest comes first, but the other piles go from the newest.
export query list(
  user: User,
  request: Request,
  pile: Pile,
  query: ListQuery,
) -> ServerPage<PathRow> {
  usual_order = if pile is :waiting { "saved_at" } else { "-saved_at" }
  accounts = database.members()
  database.read(request, db => {
    records = access.everyones_paths(db, accounts, user).filter(record => pile_of(record) == pile)
    path_list.page(db, records, query, usual_order)
  })
}

export query waiting_count(user: User, db: State) -> Int {
  access.permit(user.role, :advise)
  aside_from_waiting = db.asides.all().keys().count(id => not db.outcomes.has(id))
  db.paths.size() - db.outcomes.size() - aside_from_waiting
}
