// The draft that editors share, and publishing it. A mutation that affects more than its form shows
// takes the draft's revision as it was seen, and refuses if another editor has changed it since.
import calls { Edit, Seen }
import server/backend { Tx, User }
import ../share/outline { Identity, asks, is_question }
import ../share/question_form { QuestionForm }
import ../share/tree { Node, Service }
import ./access
import ./example
import ./flaws
import ./reshaping { is_typed }
import ./retyping
import ./state { Edition, SavedDraft, State }

// `published` is an open end until the first edition, and `edition` is then 0.
pub data Workbench { root: Node, revision: Int, published: Node, edition: Int }

export query workbench(user: User, db: State) -> Workbench {
  SavedDraft { root, revision } = access.draft(db, user.role)
  Workbench { root, revision, published: db.published_root(), edition: db.latest_edition() }
}

// The claims below say that a question keeps its id and its words, and so its count, through every
// edit that isn't meant to reword or remove it.
spec fn is_drafted(db: State, it: Identity) -> Bool { asks(db.draft().root, it) }

spec fn keeps_questions(before: State, after: State) -> Bool {
  every it: Identity {
    if is_drafted(before, it) { is_drafted(after, it) }
  }
}

export mutation start_from_example(edit db: State, edit tx: Tx) {
  guide = example.guide(edit tx)
  revise(edit db, tx, root => reshaping.fill(edit root, outline.start_id, guide))
}

export mutation add_question(edit db: State, edit tx: Tx, place_id: Text, typed: QuestionForm) {
  claim if succeeds { keeps_questions(old db, db) }

  question = reshaping.new_question(tx.new_id(), typed)
  revise(edit db, tx, root => reshaping.fill(edit root, place_id, :question(question)))
}

export mutation add_service(edit db: State, edit tx: Tx, place_id: Text, service: Service) {
  claim if succeeds { keeps_questions(old db, db) }

  revise(edit db, tx, root => reshaping.fill(edit root, place_id, :service(service)))
}

export mutation reword(
  edit db: State,
  edit tx: Tx,
  question_id: Text,
  change: Edit<QuestionForm>,
) -> QuestionForm {
  // The new words go under the same id, and no other question changes.
  claim every it: Identity {
    if succeeds and it.id == question_id and is_typed(it.wording, result) { is_drafted(db, it) }
  }

  claim every it: Identity {
    if succeeds and it.id != question_id and is_drafted(old db, it) { is_drafted(db, it) }
  }

  current = access.draft(db, tx.role).root
  place = outline.find_question(current, question_id) else fail reshaping.is_gone()
  some(:question(question)) = current.at(place.route) else panic("it was just found")
  typed = retyping.settle(change.over(QuestionForm(question)), db.published_root(), question_id)
  reworded = reshaping.reworded(question, typed)
  revise(edit db, tx, root => reshaping.put_at(edit root, place.route, :question(reworded)))
  typed
}

export mutation change_service(
  edit db: State,
  edit tx: Tx,
  place_id: Text,
  change: Edit<Service>,
) -> Service {
  claim if succeeds { keeps_questions(old db, db) }

  current = access.draft(db, tx.role).root
  :service(service) = reshaping.node_at(current, place_id) else fail reshaping.is_gone()
  typed = change.over(service)
  revise(edit db, tx, root => reshaping.put(edit root, place_id, :service(typed)))
  typed
}

export mutation insert_question(
  edit db: State,
  edit tx: Tx,
  seen: Seen<Int>,
  place_id: Text,
  typed: QuestionForm,
) {
  claim if succeeds { keeps_questions(old db, db) }

  check_seen(db, tx, seen)
  question = reshaping.new_question(tx.new_id(), typed)
  revise(edit db, tx, root => reshaping.insert_before(edit root, place_id, question))
}

export mutation skip_question(edit db: State, edit tx: Tx, seen: Seen<Int>, place_id: Text) {
  claim every it: Identity {
    if succeeds and not is_question(reshaping.node_at((old db).draft().root, place_id), it) {
      is_drafted(db, it) == is_drafted(old db, it)
    }
  }

  check_seen(db, tx, seen)
  revise(edit db, tx, root => reshaping.skip(edit root, place_id))
}

export mutation move(edit db: State, edit tx: Tx, seen: Seen<Int>, from_id: Text, to_id: Text) {
  claim if succeeds { keeps_questions(old db, db) }

  check_seen(db, tx, seen)
  revise(edit db, tx, root => reshaping.move(edit root, from_id, to_id))
}

// Leaves an open end in the place of a service, or of a question and all that follows it.
export mutation remove(edit db: State, edit tx: Tx, seen: Seen<Int>, place_id: Text) {
  claim every it: Identity {
    if succeeds and not asks(reshaping.node_at((old db).draft().root, place_id), it) {
      is_drafted(db, it) == is_drafted(old db, it)
    }
  }

  check_seen(db, tx, seen)
  revise(edit db, tx, root => reshaping.put(edit root, place_id, :open))
}

export mutation discard(edit db: State, edit tx: Tx, seen: Seen<Int>) {
  claim if succeeds { db.draft().root == db.published_root() }

  check_seen(db, tx, seen)

  // This isn't checked for flaws, since an earlier build may have published it.
  save(edit db, access.draft(db, tx.role), db.published_root())
}

export mutation publish(edit db: State, edit tx: Tx, seen: Seen<Int>) {
  claim if succeeds {
    db.published_root() == (old db).draft().root and db.draft() == (old db).draft()
  }

  check_seen(db, tx, seen)
  root = access.draft(db, tx.role).root
  if flaws.in_edition(root) is some(flaw) { fail calls.invalid(flaw) }
  if root == db.published_root() { fail calls.invalid("This draft has already been published.") }
  db.editions.insert(db.latest_edition() + 1, Edition { root, published_at: tx.now })
}

pub fn check_seen(db: State, tx: Tx, seen: Seen<Int>) {
  seen.check_unchanged(
    access.draft(db, tx.role).revision,
    "The draft has changed since you saw it. Check it, and try again.",
  )
}

fn revise(edit db: State, tx: Tx, change: fn(edit Node) fails calls.CallError) {
  draft = access.draft(db, tx.role)
  var root = copy draft.root
  change(edit root)
  if flaws.in_edit(draft.root, root) is some(flaw) { fail calls.invalid(flaw) }
  save(edit db, draft, root)
}

fn save(edit db: State, draft: SavedDraft, take root: Node) {
  if root != draft.root {
    db.save_draft(SavedDraft { root, revision: draft.revision + 1 })
  }
}
