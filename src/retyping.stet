// Keeps a change that nobody could see from restarting a question's count.
import unicode
import ../share/outline
import ../share/question_form { QuestionForm }
import ../share/tree { Node }

// If `typed` reads just as the published question does, this gives it the published spelling.
pub fn settle(take typed: QuestionForm, published: Node, question_id: Str) -> QuestionForm {
  place = outline.find_question(published, question_id) else return typed
  some(:question(question)) = published.at(place.route) else panic("it was just found")
  var kept = QuestionForm(question)
  if readings(kept) != readings(typed) { return typed }

  // An answer's id says where it leads, and that may have changed.
  for i, answer in typed.answers { kept.answers[i].id = answer.id }
  kept
}

fn readings(form: QuestionForm) -> List<Text> {
  [as_read(form.text), as_read(form.hint)] + form.answers.map(answer => as_read(answer.label))
}

// Joiners and direction marks stay, since they change how the letters around them are drawn.
fn as_read(text: Str) -> Text {
  pieces = unicode.split_where(text, it => it is '\u{ad}' | '\u{200b}' | '\u{2060}' | '\u{feff}')
  unicode.nfc(unicode.words(pieces.join("")).join(" "))
}
