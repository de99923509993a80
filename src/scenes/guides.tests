// How scenes edit the draft and publish it.
import calls { Edit, Seen }
import server/scenarios { TestClient }
import ../../share/outline
import ../../share/question_form { Choice, QuestionForm }
import ../../share/tree { Service }
import ../drafting
import ../reshaping
import ./accounts { signed_in }

// In the example guide, this parts Payroll from Expenses. Scenes reword it as the second.
pub const pay_question = "Is it about getting paid?"
pub const salary_question = "Is it about your salary?"

pub fn seen_draft(editor: TestClient) -> Seen<Int> {
  Seen.of(editor.send(Server.drafting.workbench()).revision)
}

pub fn publish_draft(editor: TestClient) {
  editor.send(Server.drafting.publish(seen_draft(editor)))
}

// Has the admin publish the example guide, and returns them.
pub fn publish_example() -> TestClient {
  admin = signed_in("admin")
  admin.send(Server.drafting.start_from_example())
  publish_draft(admin)
  admin
}

pub fn junction_of(editor: TestClient, text: Str) -> outline.Junction {
  root = editor.send(Server.drafting.workbench()).root
  outline.junctions(root).first_where(it => it.wording.text == text) else panic("no such question")
}

pub fn reword_draft(editor: TestClient, old_text: Str, text: Str) {
  root = editor.send(Server.drafting.workbench()).root
  :question(question) = reshaping.node_at(root, junction_of(editor, old_text).place.id) else never
  was = QuestionForm(question)
  _ = editor.send(Server.drafting.reword(question.id, Edit.of(was, QuestionForm { ..was, text })))
}

pub fn yes_or_no(text: Str) -> QuestionForm {
  QuestionForm { text, answers: [Choice { id: 0, label: "Yes" }, Choice { id: 1, label: "No" }] }
}

// Puts a service in the place of one of the draft's questions, and of all that follows it.
pub fn replace_with_service(editor: TestClient, question: Str, name: Str) {
  place = junction_of(editor, question).place.id
  editor.send(Server.drafting.remove(seen_draft(editor), place))
  editor.send(Server.drafting.add_service(place, Service { name }))
}
