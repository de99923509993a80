// Who may see and do what. Queries and mutations ask these functions, and don't test the user
// themselves.
import calls
import server/backend { Staff, Tx, User }
import server/members { Members }
import server/private_rows { Private }
import ../share/aside { Reason }
import ../share/tree { Route }
import ../share/verdict { Need }
import ./revisions { PathRevision }
import ./roles { Duty, Role }
import ./state { Outcome, SavedDraft, SavedPath, Situation, State, Try, TryKey }
import ./tally { Finding, trial_edition }

// A query passes `user.role`. A mutation passes `tx.role`, which is what the rules look at.
pub fn permit(rank: Int, duty: Duty) {
  if not roles.may(rank, duty) { fail calls.forbidden(refusal(duty)) }
}

table refusal(duty: Duty) -> Str {
  :advise         => "Only advisers can review saved paths, record outcomes and set paths aside."
  :see_ranking    => "Only editors and advisers can see the ranking."
  :edit_guide     => "Only editors can work on the guide."
  :manage_people  => "Only admins can manage accounts."
  :try_situations => "Only employees take part in trials, since other roles can read the answers."
}

// Every change to someone else's account needs this.
pub fn as_admin(staff: Staff, tx: Tx) -> members.Permission {
  claim succeeds == (tx.role == Role.admin.rank())

  permit(tx.role, :manage_people)
  members.as_staff(staff)
}

pub fn draft(db: State, rank: Int) -> SavedDraft {
  permit(rank, :edit_guide)
  db.draft()
}

// Looks inside a private row, or returns none if this user may not.
pub fn open<T>(user_id: Str, rank: Int, stored: Private<T>) -> read T? {
  from stored

  claim (result is not none) == (stored.owner == user_id or rank == Role.adviser.rank())

  reader_id = if roles.may(rank, :advise) { stored.owner } else { user_id }
  stored.read(private_rows.read_as(reader_id))
}

// To `open`, an employee is someone who may read their own rows and no others. So passing this rank
// reads as one person, whatever their role. That keeps an adviser to their own rows, and it lets a
// function read as a row's owner, and then pass on just the part that its caller may have.
const own_rows_only = Role.employee.rank()

// Returns none if the row is someone else's. main.stet limits which functions can reach this.
fn open_as<T>(owner_id: Str, stored: Private<T>) -> read T? {
  from stored

  open(owner_id, own_rows_only, stored)
}

pub data PathRecord {
  id: Text,
  owner_id: Text,
  owner_email: Text? = none,
  path: SavedPath,
  outcome: Outcome?,
  situation: Situation? = none,
  aside: Reason? = none,
}

pub fn PathRecord.path_revision(self, db: State) -> PathRevision {
  (@outcome?.revision else 0) + (db.aside_changes.get(@id) else 0)
}

fn find_path(db: State, user_id: Str, rank: Int, id: Str) -> PathRecord? {
  stored = try db.paths.get(id)
  var record = PathRecord {
    id,
    owner_id: stored.owner,
    path: try open(user_id, rank, stored),
    outcome: none,
  }

  if db.outcomes.get(id) is some(outcome) { record.outcome = open(user_id, rank, outcome) }
  if db.situations.get(id) is some(situation) { record.situation = open(user_id, rank, situation) }
  if db.asides.get(id) is some(reason) { record.aside = open(user_id, rank, reason) }
  record
}

// Returns none if the path is someone else's.
fn find_path_as(db: State, owner_id: Str, id: Str) -> PathRecord? {
  find_path(db, owner_id, own_rows_only, id)
}

// Colleagues can share a name, so an adviser is also told the owner's address.
fn with_owner_email(take record: PathRecord, accounts: Members, user: User) -> PathRecord {
  if roles.may(user.role, :advise) { record.owner_email = accounts.get(record.owner_id)?.name }
  record
}

// Someone else's path gets the same refusal as one that doesn't exist.
pub fn path(db: State, accounts: Members, user: User, id: Str) -> PathRecord {
  claim succeeds
    == (db.paths.row(id) is some(row)
      and (row.owner == user.id or user.role == Role.adviser.rank()))

  record = find_path(db, user.id, user.role, id) else fail no_such_path()
  with_owner_email(record, accounts, user)
}

pub fn path_to_advise_on(db: State, tx: Tx, id: Str) -> PathRecord {
  claim succeeds == (tx.role == Role.adviser.rank() and db.paths.row(id) is not none)

  permit(tx.role, :advise)
  find_path(db, tx.user_id, tx.role, id) else fail calls.not_found("That path has been withdrawn.")
}

pub fn everyones_paths(db: State, accounts: Members, user: User) -> List<PathRecord> {
  claim succeeds == (user.role == Role.adviser.rank())

  permit(user.role, :advise)
  db.paths.all().keys().filter_map(id => {
    record = try find_path(db, user.id, user.role, id)
    some(with_owner_email(record, accounts, user))
  })
}

fn no_such_path() -> calls.CallError {
  calls.not_found("That path has been withdrawn, or isn't one of yours.")
}

pub fn own_paths(db: State, user: User) -> List<PathRecord> {
  claim every it in result { db.paths.row(it.id) is some(row) and row.owner == user.id }

  db.paths
    .all_with_key(it => it.owner, user.id)
    .keys()
    .filter_map(id => find_path(db, user.id, user.role, id))
}

pub fn owns_path(db: State, user_id: Str, id: Str) -> Bool {
  db.paths.get(id) is some(stored) and stored.owner == user_id
}

pub fn check_owns_path(db: State, user_id: Str, id: Str) {
  if not owns_path(db, user_id, id) { fail no_such_path() }
}

// Advisers can read anyone's situation, but can't answer for them.
pub fn situation_to_answer(db: State, tx: Tx, path_id: Str) -> Situation {
  claim if succeeds { db.situations.row(path_id)?.owner == tx.user_id }

  check_owns_path(db, tx.user_id, path_id)
  find_path_as(db, tx.user_id, path_id)?.situation
    else fail calls.invalid("An adviser has removed this situation.")
}

pub fn paths_awaiting_answer(db: State, user: User) -> List<PathRecord> {
  claim every it in result { db.paths.row(it.id) is some(row) and row.owner == user.id }

  db.situations
    .all_with_key(it => it.awaited, user.id)
    .keys()
    .filter_map(id => find_path_as(db, user.id, id))
}

// How a claim looks inside a row, whoever is calling.
pub spec fn as_owner<T: Copy>(row: Private<T>?) -> T? {
  stored = try row
  open(stored.owner, Role.employee.rank(), stored)
}

pub spec fn path_revision_of(db: State, path_id: Text) -> Int {
  (as_owner(db.outcomes.row(path_id))?.revision else 0) + (db.aside_changes.row(path_id) else 0)
}

pub spec fn situation_on(db: State, path_id: Text) -> Situation? {
  as_owner(db.situations.row(path_id))
}

// Whether someone is sharing these exact words, under this id.
pub spec fn is_being_shared(db: State, id: Text, words: Text) -> Bool {
  any path_id: Text { is_shared_on(db, path_id, id, words) }
}

spec fn is_shared_on(db: State, path_id: Text, id: Text, words: Text) -> Bool {
  situation_on(db, path_id) is some(it)
    and it.consent is :given
    and it.id == id
    and it.words == words
}

// A situation that its owner is sharing, with enough of its path to say where it belongs.
pub data SharedCase { id: Text, words: Text, edition: Int, taken: Route, need: Need }

pub fn shared_cases(db: State, rank: Int) -> List<SharedCase> {
  claim succeeds == roles.may(rank, :see_ranking)
  claim if succeeds {
    every it in result { is_being_shared(db, it.id, it.words) }
  }

  permit(rank, :see_ranking)
  db.situations.all_by(it => it.shared).keys().filter_map(path_id => case_on(db, path_id))
}

// Returns none if no situation is being shared under this id.
pub fn shared_case(db: State, rank: Int, id: Str) -> SharedCase? {
  claim succeeds == roles.may(rank, :see_ranking)
  claim if succeeds and result is some(it) { it.id == id and is_being_shared(db, id, it.words) }

  permit(rank, :see_ranking)
  (path_id, _) = try db.situations.find(it => it.shared, id)
  case_on(db, path_id)
}

fn case_on(db: State, path_id: Str) -> SharedCase? {
  claim if result is some(it) { is_shared_on(db, path_id, it.id, it.words) }

  record = try find_path_as(db, try db.situations.get(path_id)?.owner, path_id)
  some(Situation { id, words, consent: :given }) = record.situation else return none
  SharedCase {
    id,
    words,
    edition: record.path.edition,
    taken: record.path.route,
    need: try record.outcome?.need,
  }
}

// All that an employee is told of someone else's situation.
pub data Prompt { key id: Text, words: Text }

// Those in the open trial that aren't this person's own, and that they haven't tried.
pub fn left_to_try(db: State, user_id: Str, rank: Int) -> List<Prompt> {
  claim succeeds == roles.may(rank, :try_situations)
  claim if succeeds {
    every it in result { may_be_offered(db, user_id, it) }
  }

  permit(rank, :try_situations)
  trial = db.open_trial else return []
  db.picked_for(trial)
    .filter(id => not db.tries.has((id, trial, user_id)))
    .filter_map(id => prompt_for(db, user_id, id))
}

fn prompt_for(db: State, user_id: Str, id: Str) -> Prompt? {
  claim if result is some(it) { it.id == id and is_shared_by_another(db, user_id, it) }

  (path_id, stored) = try db.situations.find(it => it.shared, id)
  if stored.owner == user_id { return none }
  words = try open_as(stored.owner, stored)?.words
  prove is_shared_on(db, path_id, id, words)
  Prompt { id, words }
}

pub spec fn may_be_offered(db: State, user_id: Text, prompt: Prompt) -> Bool {
  db.open_trial is some(trial)
    and db.picks.row((prompt.id, trial)) is not none
    and db.tries.row((prompt.id, trial, user_id)) is none
    and is_shared_by_another(db, user_id, prompt)
}

spec fn is_shared_by_another(db: State, user_id: Text, prompt: Prompt) -> Bool {
  any path_id: Text {
    is_shared_on(db, path_id, prompt.id, prompt.words)
      and db.situations.row(path_id)?.owner != user_id
  }
}

// All that the ranking may know of the paths that have outcomes and aren't set aside. It leaves out
// whose they are, when they were saved, and the notes and replies.
pub fn findings(db: State, user: User) -> List<Finding> {
  claim succeeds == roles.may(user.role, :see_ranking)

  // There's one for each of those, and two have the same number only if they're the same person's.
  spec rows = db.counted_outcomes()
  claim if succeeds {
    result.size == rows.size and every i, it in result { is_finding_for(it, db, rows[i].0) }
  }

  claim if succeeds {
    every j in 0..result.size {
      every i in 0..j {
        (result[i].person == result[j].person) == (rows[i].1.owner == rows[j].1.owner)
      }
    }
  }

  permit(user.role, :see_ranking)
  counted = db.counted_outcomes()
  people = person_numbers(counted.map(it => it.1.owner[..]))
  List.filled_by(counted.size, i => finding_of(db, counted[i].0, counted[i].1, people[i]))
}

fn finding_of(db: State, id: Str, stored_outcome: Private<Outcome>, person: Int) -> Finding {
  stored_path = db.paths.get(id) else panic("an outcome's path is never removed")
  owner = stored_path.owner
  (some(saved), some(outcome)) = (open_as(owner, stored_path), open_as(owner, stored_outcome))
    else panic("an outcome has its path's owner")
  Finding { person, edition: saved.edition, taken: saved.route, need: outcome.need }
}

spec fn is_finding_for(finding: Finding, db: State, id: Text) -> Bool {
  as_owner(db.paths.row(id)) is some(saved)
    and as_owner(db.outcomes.row(id)) is some(outcome)
    and db.outcomes.row(id)?.owner == db.paths.row(id)?.owner
    and finding.edition == saved.edition
    and finding.taken == saved.route
    and finding.need == outcome.need
}

// A try, with a number in place of the person.
pub data Attempt { situation_id: Text, finding: Finding }

pub fn attempts(db: State, user: User, trial: Int) -> List<Attempt> {
  claim succeeds == roles.may(user.role, :see_ranking)

  // There's one for each try, and two have the same number only if they're the same person's.
  spec rows = db.tries_in(trial)
  claim if succeeds {
    result.size == rows.size
      and every i, it in result { is_attempt_for(it, db, rows[i].0, rows[i].1) }
  }

  claim if succeeds {
    every j in 0..result.size {
      every i in 0..j {
        (result[i].finding.person == result[j].finding.person) == (rows[i].0.2 == rows[j].0.2)
      }
    }
  }

  permit(user.role, :see_ranking)
  tries = db.tries_in(trial)
  people = person_numbers(tries.map(it => it.0.2[..]))
  List.filled_by(tries.size, i => attempt_of(db, tries[i].0, tries[i].1, people[i]))
}

fn attempt_of(db: State, key: TryKey, made: Try, person: Int) -> Attempt {
  (situation_id, trial, _) = key
  pick = db.picks.get((situation_id, trial)) else panic("a situation's tries leave with it")
  Attempt {
    situation_id,
    finding: Finding {
      person,
      edition: trial_edition,
      taken: made.route,
      need: :offered(pick.correct),
    },
  }
}

spec fn is_attempt_for(attempt: Attempt, db: State, key: TryKey, made: Try) -> Bool {
  attempt.situation_id == key.0
    and attempt.finding.taken == made.route
    and db.picks.row((key.0, key.1)) is some(pick)
    and attempt.finding.need is :offered(correct)
    and correct == pick.correct
}

// Gives a number in place of each id, so that people can be counted without being known.
fn person_numbers(user_ids: [Str]) -> List<Int> {
  claim result.size == user_ids.size
  claim every j in 0..result.size {
    every i in 0..j { (result[i] == result[j]) == (user_ids[i] == user_ids[j]) }
  }

  var numbers = Map<Str, Int>(), found = List<Int>()
  for done, user_id in user_ids {
    invariant found.size == done and every i, number in found { numbers.get(user_ids[i]) == number }
    invariant every a, number in numbers {
      number < numbers.size and every b, other in numbers { a == b or number != other }
    }

    next_number = numbers.size
    found.push(numbers.get_or_insert(user_id, next_number))
  }

  found
}
