// The guide is a tree of questions. It's one nested value, so no answer can lead in a circle, and
// there's only one way to reach each place in it.

// These keep a guide small enough to send to the page whole.
pub const max_answers = 8
pub const max_path_length = 12
pub const max_questions = 200

// A form shows the message that follows each `where`.
pub type QuestionText = Text
  where not it.is_blank() and it.char_count() <= 160, "Enter a question of up to 160 characters."

pub type AnswerLabel = Text
  where not it.is_blank() and it.char_count() <= 100, "Enter an answer of up to 100 characters."

pub type ServiceName = Text
  where not it.is_blank() and it.char_count() <= 60, "Name the service in up to 60 characters."

pub type Explanation = Text where it.char_count() <= 300, "Keep this to 300 characters."

pub data Service { name: ServiceName, description: Explanation = "", contact: Explanation = "" }

// The id stays the same when the question is reworded or moved.
pub data Question { id: Text, text: QuestionText, hint: Explanation = "", answers: List<Answer> }

// The id tells an answer from the others to the same question.
pub data Answer { key id: Int, label: AnswerLabel, next: Node = :open }

// Only a draft has open ends.
pub type Node = open | service(Service) | question(Question)

// The position of the answer that was chosen at each question, from the first question on.
pub type Route = List<Int>

// Returns where a route leads, or none if it has an answer that isn't offered.
pub fn Node.at(self, route: [Int]) -> read Node? {
  from self

  if route.is_empty() { return self }
  :question(question) = self else return none
  answer = try question.answers.get(route[0])
  answer.next.at(route[1..])
}

pub fn Node.has_service_at(self, route: [Int]) -> Bool { @at(route) is some(:service(_)) }

// For a route that's known to be complete, as a saved one is.
pub fn Node.service_at(self, route: [Int]) -> read Service {
  from self

  some(:service(service)) = @at(route) else panic("a complete route ends at a service")
  service
}

// What a question's answers lead to, apart from open ends.
pub fn Node.filled_branches(self) -> List<Node> {
  :question(question) = self else return []
  question.answers.map(answer => answer.next).filter(next => next is not :open)
}
