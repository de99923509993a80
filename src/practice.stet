// The open trial, as employees take part in it. Nothing here reads which service is the right one.
import calls
import server/backend { Tx, User }
import ../share/tree { Node, Route }
import ./access { Prompt }
import ./roles
import ./shared_situations { sort_key }
import ./state { State, Try }

pub data Invitation { trial: Int, situations_left: Int }

// Anyone may ask. It's none unless they have a situation left to try.
export query invitation(user: User, db: State) -> Invitation? {
  if not roles.may(user.role, :try_situations) { return none }
  prompts = access.left_to_try(db, user.id, user.role)
  if prompts.is_empty() { return none }
  Invitation { trial: try db.open_trial, situations_left: prompts.size }
}

pub type Practice = closed | finished | under_way(root: Node, prompts: List<Prompt>)

export query state_of(user: User, db: State, trial: Int) -> Practice {
  // The only guide that's sent is the open trial's copy.
  claim if succeeds and result is :under_way(root, prompts) {
    db.open_trial == trial
      and db.trials.row(trial) is some(started)
      and identical(root, started.root)
      and every it in prompts { access.may_be_offered(db, user.id, it) }
  }

  prompts = access.left_to_try(db, user.id, user.role)
  if db.open_trial != trial { return :closed }
  if prompts.is_empty() { return :finished }
  root = db.trials.get(trial)?.root else panic("trials are never removed")
  :under_way(root, prompts.sorted_by(it => sort_key(it.words, it.id)))
}

// This takes the trial's number, since a route has no meaning in another trial's copy.
export mutation confirm(edit db: State, edit tx: Tx, trial: Int, situation_id: Text, route: Route) {
  claim db.has_real_data_of(old db)
  claim if succeeds {
    key = (situation_id, trial, tx.user_id)
    db.tries.row(key)?.route == route and db.tries.differs_only_at((old db).tries, key)
  }

  prompts = access.left_to_try(db, tx.user_id, tx.role)
  if db.open_trial != trial { fail calls.invalid("This trial has been closed.") }
  if db.tries.has((situation_id, trial, tx.user_id)) {
    fail calls.invalid("You've already tried this situation.")
  }

  if not prompts.any(it => it.id == situation_id) {
    fail calls.invalid("That situation is your own, or is no longer in the trial.")
  }

  if not db.copy_has_service_at(trial, route) {
    fail calls.invalid("Those answers don't lead to a service. Please start again.")
  }

  db.tries.insert((situation_id, trial, tx.user_id), Try { route })
}
