// The paths that employees have saved.
import calls
import extra/data_table { ServerPage }
import server/backend { Tx, User }
import server/members { Members }
import server/private_rows { Private }
import ../share/aside { Reason }
import ../share/list_query { ListQuery }
import ../share/tree { Node, Route }
import ../share/verdict { Need }
import ./access
import ./account
import ./path_list { PathRow }
import ./revisions { OutcomeRevision, PathRevision }
import ./roles
import ./situations { SituationDetail }
import ./state { Note, Outcome, SavedPath, State, database, max_waiting_paths }

export query mine(user: User, db: State, query: ListQuery) -> ServerPage<PathRow> {
  claim if succeeds {
    every it in result.rows { db.paths.row(it.id) is some(row) and row.owner == user.id }
  }

  claim if succeeds {
    every it in result.rows { it.email is none }
  }

  path_list.page(db, access.own_paths(db, user), query)
}

pub data Advice {
  need: Need,
  reply: Text,
  adviser: Text,
  recorded_at: Moment,
  revision: OutcomeRevision,
}

fn advice_in(db: State, outcome: Outcome) -> Advice {
  Outcome { need, reply, adviser_id, recorded_at, revision } = outcome
  Advice { need, reply, adviser: account.name_of(db, adviser_id), recorded_at, revision }
}

// `root` is the guide as the employee saw it.
pub data PathDetail {
  id: Text,
  employee: Text,
  email: Text?,  // only for advisers
  is_own: Bool,
  edition: Int,
  root: Node,
  route: Route,
  note: Text,
  saved_at: Moment,
  advice: Advice?,
  situation: SituationDetail?,
  aside: Reason?,
  revision: PathRevision,  // This isn't the number in `advice`.
  may_advise: Bool,
}

// The addresses are kept with the accounts, which a query that takes `db` can't read.
export query one(user: User, id: Text) -> PathDetail {
  claim if succeeds and user.role != roles.Role.adviser.rank() { result.email is none }
  claim if succeeds {
    any detail(reader, _, _, asked_id) returned shown {
      reader.id == user.id
        and reader.role == user.role
        and asked_id == id
        and identical(result, shown)
    }
  }

  detail(user, database.state(), database.members(), id)
}

pub fn detail(user: User, db: State, accounts: Members, id: Text) -> PathDetail {
  // An adviser judges the path that was saved, in the guide that its person saw.
  claim if succeeds {
    db.paths.row(id) is some(stored)
      and access.open(user.id, user.role, stored) is some(saved)
      and result.route == saved.route
      and result.note == saved.note
      and db.editions.row(saved.edition) is some(seen)
      and identical(result.root, seen.root)
  }

  // It's shown as set aside only for the reason that was saved.
  claim if succeeds and result.aside is not none {
    result.aside == access.as_owner(db.asides.row(id))
  }

  // An adviser gets the address of the account that saved it.
  claim if succeeds and user.role == roles.Role.adviser.rank() {
    db.paths.row(id) is some(stored) and result.email == accounts.get(stored.owner)?.name
  }

  record = access.path(db, accounts, user, id)
  SavedPath { edition, route, note, saved_at } = record.path
  PathDetail {
    id,
    employee: account.name_of(db, record.owner_id),
    email: record.owner_email,
    is_own: access.owns_path(db, user.id, id),
    edition,
    root: db.root_of(edition),
    route,
    note,
    saved_at,
    advice: record.outcome.map(outcome => advice_in(db, outcome)),
    situation: record.situation.map(it => situations.detail_of(it)),
    aside: record.aside,
    revision: record.path_revision(db),
    may_advise: roles.may(user.role, :advise),
  }
}

export mutation save(edit db: State, edit tx: Tx, edition: Int, route: Route, note: Note) -> Text {
  // A complete path is accepted unless 200 are waiting, and it's saved against the edition that the
  // person went through.
  claim succeeds
    == ((old db).leads_to_service(edition, route) and (old db).waiting_paths(tx.user_id) < 200)
  claim if succeeds {
    db.paths.row(result) is some(stored)
      and access.open(tx.user_id, roles.Role.employee.rank(), stored) is some(saved)
      and saved.edition == edition
      and saved.route == route
      and saved.note == note
      and (old db).paths.row(result) is none
      and db.paths.differs_only_at((old db).paths, result)
  }

  if not db.leads_to_service(edition, route) {
    fail calls.invalid("Those answers don't lead to a service. Please start again.")
  }

  if db.waiting_paths(tx.user_id) >= max_waiting_paths {
    fail calls.invalid(
      "You can have up to {max_waiting_paths} paths waiting for an adviser. Withdraw some first."
    )
  }

  id = tx.new_id()
  db.paths.insert(id, Private(tx.user_id, SavedPath { edition, route, note, saved_at: tx.now }))
  id
}

export mutation withdraw(edit db: State, edit tx: Tx, id: Text) {
  // Its owner can withdraw a path until it has an outcome, and no other path goes with it.
  claim succeeds
    == ((old db).paths.row(id) is some(row)
      and row.owner == tx.user_id
      and (old db).outcomes.row(id) is none)
  claim if succeeds {
    db.paths.row(id) is none and db.paths.differs_only_at((old db).paths, id)
  }

  access.check_owns_path(db, tx.user_id, id)
  if db.outcomes.has(id) {
    fail calls.invalid("An adviser has recorded the outcome, so this path can't be withdrawn.")
  }

  db.paths.remove(id)
  db.asides.remove(id)
  db.aside_changes.remove(id)
}
