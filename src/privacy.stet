// Proves that asking for someone else's path gives nothing away, even by how it's refused. Nothing
// calls this. The lists and the ranking are left to the tests in access.tests.
import calls { Seen }
import server/backend { Tx, User }
import server/members { Members }
import server/private_rows { Private }
import ../share/aside { Reason }
import ./outcomes
import ./paths
import ./revisions { PathRevision }
import ./roles { Role }
import ./situations { SituationDetail }
import ./state { Outcome, SavedPath, Situation, State }

// All that's saved about one path. It may be waiting, or not be there at all.
pub data Secret {
  id: Text,
  path: Private<SavedPath>?,
  outcome: Private<Outcome>?,
  situation: Private<Situation>?,
  aside: Private<Reason>?,
  aside_changes: Int?,
}

// Saving, changing or removing someone else's path, outcome or situation, or setting it aside,
// makes no difference to what anyone but an adviser gets by opening a path, whichever one they ask
// for.
pub fn opening_tells_nothing(
  edit db: State,
  accounts: Members,
  user: User,
  asked_id: Text,
  secret: Secret,
) -> ProofOnly<Bool> fails nothing {
  claim result

  if user.role == Role.adviser.rank() or is_theirs(db, user.id, secret) { return proof_only(true) }
  before = reply_to(() => paths.detail(user, db, accounts, asked_id))
  plant(edit db, secret)
  after = reply_to(() => paths.detail(user, db, accounts, asked_id))
  proof_only(identical(before, after))
}

// The same goes for trying to withdraw one.
pub fn withdrawing_tells_nothing(
  edit db: State,
  edit tx: Tx,
  asked_id: Text,
  secret: Secret,
) -> ProofOnly<Bool> fails nothing {
  claim result

  if is_theirs(db, tx.user_id, secret) { return proof_only(true) }
  var other = copy db

  // allow(lost-edit): Only the reply from this copy matters.
  plant(edit other, secret)
  before = reply_to(() => paths.withdraw(edit db, edit tx, asked_id))
  after = reply_to(() => paths.withdraw(edit other, edit tx, asked_id))
  proof_only(identical(before, after))
}

// And for trying to share or decline its situation.
pub fn answering_tells_nothing(
  edit db: State,
  edit tx: Tx,
  secret: Secret,
  seen: Seen<SituationDetail>,
  is_shared: Bool,
) -> ProofOnly<Bool> fails nothing {
  claim result

  if is_theirs(db, tx.user_id, secret) { return proof_only(true) }
  var other = copy db

  // allow(lost-edit): Only the reply from this copy matters.
  plant(edit other, secret)
  before = reply_to(() => situations.answer(edit db, edit tx, secret.id, seen, is_shared))
  after = reply_to(() => situations.answer(edit other, edit tx, secret.id, seen, is_shared))
  proof_only(identical(before, after))
}

// And for trying to set one aside, or with no reason, to bring it back. This covers their own too.
pub fn setting_aside_tells_nothing(
  edit db: State,
  edit tx: Tx,
  secret: Secret,
  seen: Seen<PathRevision>,
  reason: Reason?,
) -> ProofOnly<Bool> fails nothing {
  claim result

  if tx.role == Role.adviser.rank() { return proof_only(true) }
  var other = copy db

  // allow(lost-edit): Only the reply from this copy matters.
  plant(edit other, secret)
  before = reply_to(() => set_aside_or_bring_back(edit db, edit tx, secret.id, seen, reason))
  after = reply_to(() => set_aside_or_bring_back(edit other, edit tx, secret.id, seen, reason))
  proof_only(identical(before, after))
}

fn set_aside_or_bring_back(
  edit db: State,
  edit tx: Tx,
  id: Text,
  seen: Seen<PathRevision>,
  reason: Reason?,
) {
  match reason {
    some(it) => outcomes.set_aside(edit db, edit tx, id, seen, it)
    none => outcomes.bring_back(edit db, edit tx, id, seen)
  }
}

// This doesn't ask access.stet, or a mistake there would change the rule along with the code.
fn is_theirs(db: State, user_id: Str, secret: Secret) -> Bool {
  db.paths.get(secret.id)?.owner == user_id or secret.path?.owner == user_id
}

fn plant(edit db: State, secret: Secret) {
  if secret.path is some(row) { db.paths.put(secret.id, row) } else { db.paths.remove(secret.id) }
  if secret.outcome is some(row) {
    db.outcomes.put(secret.id, row)
  } else {
    db.outcomes.remove(secret.id)
  }

  if secret.situation is some(row) {
    db.situations.put(secret.id, row)
  } else {
    db.situations.remove(secret.id)
  }

  if secret.aside is some(row) {
    db.asides.put(secret.id, row)
  } else {
    db.asides.remove(secret.id)
  }

  if secret.aside_changes is some(row) {
    db.aside_changes.put(secret.id, row)
  } else {
    db.aside_changes.remove(secret.id)
  }
}

type Reply<T, E> = sent(T) | refused(E)

fn reply_to<T, E>(call: fn() -> T fails E) -> Reply<T, E> {
  :sent(call() catch refusal { return :refused(refusal) })
}
