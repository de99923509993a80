// The draft that editors share, and publishing it. A mutation that affects more than its form shows
// takes the draft's revision as it was seen, and refuses if another editor has changed it since.
import calls { Edit, Seen }
import server/backend { Tx, User }
import ../share/outline
import ../share/question_form { QuestionForm }
import ../share/tree { Node, Service }
import ./access
import ./example
import ./flaws
import ./reshaping
import ./state { Edition, SavedDraft, State }

// `published` is an open end until the first edition, and `edition` is then 0.
pub data Workbench { root: Node, revision: Int, published: Node, edition: Int }

export query workbench(user: User, db: State) -> Workbench {
  SavedDraft { root, revision } = access.draft(db, user.role)
  Workbench { root, revision, published: db.published_root(), edition: db.latest_edition() }
}

export mutation start_from_example(edit db: State, edit tx: Tx) {
  guide = example.guide(edit tx)
  revise(edit db, tx, root => reshaping.fill(edit root, outline.start_id, guide))
}

export mutation add_question(edit db: State, edit tx: Tx, place_id: Text, typed: QuestionForm) {
  question = reshaping.new_question(tx.new_id(), typed)
  revise(edit db, tx, root => reshaping.fill(edit root, place_id, :question(question)))
}

export mutation add_service(edit db: State, edit tx: Tx, place_id: Text, service: Service) {
  revise(edit db, tx, root => reshaping.fill(edit root, place_id, :service(service)))
}

export mutation reword(
  edit db: State,
  edit tx: Tx,
  question_id: Text,
  change: Edit<QuestionForm>,
) -> QuestionForm {
  current = access.draft(db, tx.role).root
  place = outline.find_question(current, question_id) else fail reshaping.is_gone()
  :question(question) = reshaping.node_at(current, place.id) else panic("it was just found")
  typed = change.over(QuestionForm(question))
  reworded = reshaping.reworded(question, typed)
  revise(edit db, tx, root => reshaping.put(edit root, place.id, :question(reworded)))
  typed
}

export mutation change_service(
  edit db: State,
  edit tx: Tx,
  place_id: Text,
  change: Edit<Service>,
) -> Service {
  current = access.draft(db, tx.role).root
  :service(service) = reshaping.node_at(current, place_id) else fail reshaping.is_gone()
  typed = change.over(service)
  revise(edit db, tx, root => reshaping.put(edit root, place_id, :service(typed)))
  typed
}

export mutation insert_question(
  edit db: State,
  edit tx: Tx,
  seen: Seen<Int>,
  place_id: Text,
  typed: QuestionForm,
) {
  check_seen(db, tx, seen)
  question = reshaping.new_question(tx.new_id(), typed)
  revise(edit db, tx, root => reshaping.insert_before(edit root, place_id, question))
}

export mutation skip_question(edit db: State, edit tx: Tx, seen: Seen<Int>, place_id: Text) {
  check_seen(db, tx, seen)
  revise(edit db, tx, root => reshaping.skip(edit root, place_id))
}

export mutation move(edit db: State, edit tx: Tx, seen: Seen<Int>, from_id: Text, to_id: Text) {
  check_seen(db, tx, seen)
  revise(edit db, tx, root => reshaping.move(edit root, from_id, to_id))
}

// Leaves an open end in the place of a service, or of a question and all that follows it.
export mutation remove(edit db: State, edit tx: Tx, seen: Seen<Int>, place_id: Text) {
  check_seen(db, tx, seen)
  revise(edit db, tx, root => reshaping.put(edit root, place_id, :open))
}

export mutation discard(edit db: State, edit tx: Tx, seen: Seen<Int>) {
  check_seen(db, tx, seen)
  published = db.published_root()
  revise(edit db, tx, root => { root = published })
}

export mutation publish(edit db: State, edit tx: Tx, seen: Seen<Int>) {
  check_seen(db, tx, seen)
  root = access.draft(db, tx.role).root
  if flaws.in_edition(root) is some(flaw) { fail calls.invalid(flaw) }
  if root == db.published_root() { fail calls.invalid("This draft has already been published.") }
  db.editions.insert(db.latest_edition() + 1, Edition { root, published_at: tx.now })
}

fn check_seen(db: State, tx: Tx, seen: Seen<Int>) {
  seen.check_unchanged(
    access.draft(db, tx.role).revision,
    "The draft has changed since you saw it. Check it, and try again.",
  )
}

fn revise(edit db: State, tx: Tx, change: fn(edit Node) fails calls.CallError) {
  draft = access.draft(db, tx.role)
  var root = copy draft.root
  change(edit root)
  if flaws.in_draft(root) is some(flaw) { fail calls.invalid(flaw) }
  if root != draft.root {
    db.save_draft(SavedDraft { root, revision: draft.revision + 1 })
  }
}
