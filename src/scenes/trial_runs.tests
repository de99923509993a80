// How scenes start a trial, and take part in one.
import calls
import server/scenarios { TestClient }
import ../practice
import ../trials
import ./accounts { invited, joined }
import ./advice { hotel, route_to, share_new }
import ./guides { pay_question, publish_example, reword_draft, salary_question, seen_draft }

pub fn ids_of(editor: TestClient, words: [Str]) -> List<Text> {
  shared = editor.send(Server.trials.choices())
  words.map(
    wanted => shared.first_where(it => it.words == wanted)?.id else panic("it isn't shared")
  )
}

// Returns the trial's number.
pub fn start_trial(editor: TestClient, words: [Str]) -> Int {
  editor.send(Server.trials.start(seen_draft(editor), ids_of(editor, words)))
}

pub fn trying(employee: TestClient, words: Str, service: Str) -> calls.ExportCall<()> {
  trial = employee.send(Server.practice.invitation())?.trial else panic("they aren't invited")
  :under_way(root, prompts) = employee.send(Server.practice.state_of(trial)) else never
  id = prompts.first_where(it => it.words == words)?.id else panic("they aren't offered that")
  Server.practice.confirm(trial, id, route_to(root, service))
}

pub fn make_try(employee: TestClient, words: Str, service: Str) {
  employee.send(trying(employee, words, service))
}

pub const course = "I want to go on a course."

// The employees are A to E. A shares the hotel, and B the course.
pub data Cast {
  editor: TestClient,
  adviser: TestClient,
  a: TestClient,
  b: TestClient,
  c: TestClient,
  d: TestClient,
  e: TestClient,
  hotel_path: Text,
  course_path: Text,
}

// Rewords the question about pay in the draft alone, and starts trial 1 of both situations.
pub fn begin_trial() -> Cast {
  _ = publish_example()
  (adviser, editor) = (invited("ada", :adviser), invited("ed", :editor))
  [a, b, c, d, e] = ["ann", "bo", "cy", "di", "eve"].map(name => joined(name)) else never
  hotel_path = share_new(a, adviser, "Payroll", :offered("Expenses"), hotel)
  course_path = share_new(b, adviser, "HR Services", :offered("Budget Office"), course)
  reword_draft(editor, pay_question, salary_question)
  _ = start_trial(editor, [course, hotel])
  Cast { editor, adviser, a, b, c, d, e, hotel_path, course_path }
}

pub fn Cast.make_seven_tries(self) {
  for (employee, words, service) in [
    (@b, hotel, "Expenses"),
    (@c, hotel, "Payroll"),
    (@d, hotel, "Payroll"),
    (@e, hotel, "Budget Office"),
    (@a, course, "Budget Office"),
    (@c, course, "Payroll"),
    (@e, course, "HR Services"),
  ] {
    make_try(employee, words, service)
  }
}
