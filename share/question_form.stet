// A question as its editor types it, without what its answers lead to.
import ./tree { AnswerLabel, Explanation, Question, QuestionText }

pub data Choice { key id: Int, label: AnswerLabel }
pub data QuestionForm { text: QuestionText, hint: Explanation = "", answers: List<Choice> }

pub fn QuestionForm.new(question: Question) -> QuestionForm {
  answers = question.answers.map(answer => Choice { id: answer.id, label: answer.label })
  QuestionForm { text: question.text, hint: question.hint, answers }
}
