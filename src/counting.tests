// Plays a busy office against the real server, and compares every figure with a plain model's. The
// model knows nothing of ids or forks. It knows a question by the first word of its text.
import calls { Edit }
import random
import extra/data_table { Query }
import server/scenarios { TestClient, kill, start }
import ../share/aside { Reason }
import ../share/question_form { Choice, QuestionForm }
import ../share/tree { Node, Question, Route, Service }
import ./drafting
import ./main { play }
import ./outcomes { Pile }
import ./paths
import ./practice
import ./ranking { Version }
import ./scenes/accounts { invited, joined, signed_in }
import ./scenes/advice { put_aside, put_back, record_need, share }
import ./scenes/guides { publish_draft, seen_draft }
import ./scenes/trial_runs { ids_of, start_trial }
import ./shared_situations { SharedSituation }
import ./situations
import ./trials

// ## The model

// A question as someone read it, and the answer that they gave.
data Reading { question: Text, words: Text, answer: Text }

// A place in a guide, with all that's read on the way to it.
data Spot { place_id: Text = "start", node: Node, route: Route = [], trail: List<Reading> = [] }

type Advice = waiting | needed(List<Reading>) | missing(Text)

// No two visits have the same situation.
data Visit {
  id: Text,
  person: Int,
  edition: Int,
  trail: List<Reading>,
  advice: Advice = :waiting,
  needed: Text = "",
  situation: Text = "",
  is_shared: Bool? = none,
  aside: Reason? = none,
}

fn Visit.pile(self) -> Pile {
  if @aside is not none { :set_aside } else if @advice is :waiting { :waiting } else { :recorded }
}

// A try is a visit to the copy, which stands as edition 0.
data Trial { root: Node, situations: List<Text>, tries: List<Visit> = [] }

// The editions in which a question kept the same words.
data Spell { words: Text, editions: List<Int> = [] }

data Figures { words: Text, misled: Int, reached: Int, turns: List<Text>, situations: List<Text> }

fn name_in(text: Str) -> Text { text.cut(' ').0 }

fn words_of(question: Question) -> Text {
  "{question.text}/{question.hint}/{question.answers.map(it => Text(it.label)).join(",")}"
}

fn spots(root: Node) -> List<Spot> { spots_from(Spot { node: root }) }

fn spots_from(spot: Spot) -> List<Spot> {
  var found: List<Spot> = [spot]
  :question(question) = spot.node else return found
  for position, answer in question.answers {
    reading = Reading {
      question: name_in(question.text),
      words: words_of(question),
      answer: answer.label,
    }

    found += spots_from(Spot {
      place_id: "{question.id}.{answer.id}",
      node: answer.next,
      route: copy spot.route + [position],
      trail: copy spot.trail + [reading],
    })
  }

  found
}

fn questions_in(root: Node) -> List<Question> {
  spots(root)
    .filter_map(spot => if spot.node is :question(question) { some(copy question) } else { none })
}

fn spells_by_question(editions: [Node]) -> Map<Text, List<Spell>> {
  var found = Map<Text, List<Spell>>()
  for index, root in editions {
    for question in questions_in(root) {
      edit spells = found.get_or_insert(name_in(question.text), [])
      if spells.last()?.words != words_of(question) {
        spells.push(Spell { words: words_of(question) })
      }

      spells[spells.size - 1].editions.push(index + 1)
    }
  }

  found
}

fn expected(question: Str, spell: Spell, visits: [Visit]) -> Figures {
  var misled = Set<Int>(), reached = Set<Int>(), turns = Map<Text, Set<Int>>()
  var blamed = List<Visit>()
  for visit in visits.filter(it => spell.editions.has(it.edition)) {
    :needed(correct) = visit.advice else continue
    took = visit.trail.first_where(it => it.question == question) else continue
    needed = correct.first_where(it => it.question == question) else continue
    reached.add(visit.person)
    last_shared = visit.trail.last_where(it => correct.any(other => other.question == it.question))
    if visit.trail != correct and last_shared?.question == question {
      misled.add(visit.person)
      blamed.push(visit)
      turns.get_or_insert("{took.answer}>{needed.answer}", Set()).add(visit.person)
    }
  }

  Figures {
    words: spell.words,
    misled: misled.size,
    reached: reached.size,
    turns: turns.map((turn, people) => "{turn} {people.size}").sorted(),
    situations: shared_in(blamed),
  }
}

fn shared_in(visits: [Visit]) -> List<Text> {
  visits
    .filter(it => it.is_shared == true)
    .sorted_by(it => it.situation.lower_ascii())
    .map(it => "{it.situation} {it.needed}")
}

fn described(situations: [SharedSituation]) -> List<Text> {
  situations.map(it => "{it.words} {it.needed}")
}

fn spot_of(root: Node, service: Str) -> Spot? {
  spots(root).first_where(it => it.node is :service(found) and found.name == service)
}

fn shown(version: Version) -> Figures {
  Wording { text, hint, answers } = version.wording
  expect version.turns == version.turns.sorted_by(turn => -turn.people)
  Figures {
    words: "{text}/{hint}/{answers.join(",")}",
    misled: version.score.misled,
    reached: version.score.reached,
    turns: version.turns.map(it => "{it.took}>{it.needed} {it.people}").sorted(),
    situations: described(version.situations),
  }
}

// ## The office

type Office {
  dice: random.Rng,
  editor: TestClient,
  adviser: TestClient,
  employees: List<TestClient>,
  names_used: Int = 0,
  editions: List<Node> = [],
  visits: List<Visit> = [],
  trials: List<Trial> = [],  // The last is open.
}

fn Office.draft(self) -> Node { @editor.send(Server.drafting.workbench()).root }

fn Office.pick<T: Copy>(edit self, choices: [T]) -> T? {
  if choices.is_empty() { return none }
  choices[@dice.below(choices.size)]
}

fn Office.pick_service(edit self, root: Node) -> Spot {
  @pick(spots(root).filter(it => it.node is :service(_))) else panic("it has no open ends")
}

fn Office.new_name(edit self, letter: Str) -> Text {
  @names_used += 1
  "{letter}{@names_used}"
}

fn Office.insert(edit self) {
  spot = @pick(
    spots(@draft()).filter(it => spots(it.node).all(end => it.route.size + end.route.size < 12))
  ) else return
  answers = List.filled_by(2 + @dice.below(2), id => Choice { id, label: "a{id}" })
  typed = QuestionForm { text: @new_name("Q"), answers }
  @editor.send(Server.drafting.insert_question(seen_draft(@editor), spot.place_id, typed))
}

// Each of these undoes itself, so a question sometimes goes back to its old words.
fn Office.reword(edit self) {
  question = @pick(questions_in(@draft())) else return
  var typed = QuestionForm(question)
  match @dice.below(4) {
    0 => typed.text = toggled(typed.text)
    1 => typed.hint = toggled(typed.hint)
    2 => typed.answers[1].label = toggled(typed.answers[1].label)
    else => typed.answers.reverse()
  }

  _ = @editor.send(Server.drafting.reword(question.id, Edit.of(QuestionForm(question), typed)))
}

fn toggled(text: Str) -> Text {
  if text.strip_suffix(" too") is some(shorter) { shorter } else { "{text} too" }
}

fn Office.clear(self, place_id: Str) {
  @editor.send(Server.drafting.remove(seen_draft(@editor), place_id))
}

// These three leave the first question where it is, so that the draft can always be published.
fn Office.move(edit self) {
  target = @pick_service(@draft())
  moved = @pick(spots(@draft()).filter(it => not target.route.starts_with(it.route))) else return
  @clear(target.place_id)
  @editor.send(Server.drafting.move(seen_draft(@editor), moved.place_id, target.place_id))
}

fn Office.skip(edit self) {
  spot = @pick(spots(@draft())[1..].filter(it => it.node is :question(_))) else return
  for next in spots(spot.node).filter(it => it.route.size == 1)[1..] { @clear(next.place_id) }
  @editor.send(Server.drafting.skip_question(seen_draft(@editor), spot.place_id))
}

fn Office.remove(edit self) {
  if @pick(spots(@draft())[1..]) is some(spot) { @clear(spot.place_id) }
}

fn Office.fill_open_ends(edit self) {
  for spot in spots(@draft()).filter(it => it.node is :open) {
    service = Service { name: @new_name("S") }
    @editor.send(Server.drafting.add_service(spot.place_id, service))
  }
}

fn Office.revise(edit self) {
  match @dice.below(12) {
    0..=2 => @insert()
    3..=6 => @reword()
    7 | 8 => @move()
    9 => @skip()
    10 => @remove()
    else => @editor.send(Server.drafting.discard(seen_draft(@editor)))
  }

  @fill_open_ends()
}

fn Office.publish(edit self) {
  root = @draft()
  if @editions.last() == root { return }
  publish_draft(@editor)
  @editions.push(root)
}

// Half of them began on the latest edition, and the rest on any.
fn Office.save(edit self) {
  person = @dice.below(@employees.size)
  edition = if @dice.below(2) == 0 { Int(@editions.size) } else { 1 + @dice.below(@editions.size) }
  spot = @pick_service(copy @editions[edition - 1])
  id = @employees[person].send(Server.paths.save(edition, spot.route, ""))
  @visits.push(Visit { id, person, edition, trail: spot.trail })
}

// Any path may get an outcome, however old it is and whether or not it has one.
fn Office.advise(edit self) {
  index = @dice.below(@visits.size)
  visit = copy @visits[index]
  var now = Visit { ..visit, aside: none }
  now.situation =
    @pick(["", "a{visit.id}", "B{visit.id}", "c{visit.id}", visit.situation]) else never
  if @dice.below(5) == 0 {
    now.needed = ["Legal", "LEGAL", "Travel"][@dice.below(3)]
    now.advice = :missing(now.needed.lower_ascii())
    record_need(@adviser, visit.id, :missing(now.needed), now.situation)
  } else {
    root = copy @editions[visit.edition - 1]
    other = @pick_service(root)
    spot = if @dice.below(3) == 0 { spot_of(root, visit.needed) else other } else { other }
    if spot.trail == visit.trail { now.situation = "" }
    (now.needed, now.advice) = (root.service_at(spot.route).name, :needed(spot.trail))
    record_need(@adviser, visit.id, :offered(spot.route), now.situation)
  }

  if now.situation != visit.situation or now.advice != visit.advice {
    now.is_shared = none
    @leave_trials(visit.situation)
  }

  @visits[index] = now
}

fn Office.leave_trials(edit self, situation: Str) {
  for edit trial in @trials {
    trial.situations.retain(it => it != situation)
    trial.tries.retain(it => it.situation != situation)
  }
}

fn Office.answer(edit self) {
  visit = @pick(@visits.filter(it => it.situation != "")) else return
  is_shared = @dice.below(5) > 0
  share(@employees[visit.person], visit.id, is_shared)
  for edit it in @visits {
    if it.id == visit.id { it.is_shared = is_shared }
  }

  if not is_shared { @leave_trials(visit.situation) }
}

fn Office.start_next_trial(edit self) {
  root = @draft()
  var situations = @visits
    .filter(it => it.is_shared == true and spot_of(root, it.needed) is not none)
    .map(it => it.situation)
  situations.truncate(10)
  if situations.is_empty() { return }
  if not @trials.is_empty() { @editor.send(Server.trials.close(@trials.size)) }
  _ = start_trial(@editor, situations.map(it => it[..]))
  @trials.push(Trial { root, situations })
}

// Anyone may attempt any shared situation, and the model says whether that's a try.
fn Office.make_try(edit self) {
  trial = copy (@trials.last() else return)
  source = @pick(@visits.filter(it => it.is_shared == true)) else return
  (person, spot) = (@dice.below(@employees.size), @pick_service(trial.root))
  is_allowed = trial.situations.has(source.situation)
    and person != source.person
    and not trial.tries.any(it => it.person == person and it.situation == source.situation)
  confirming =
    Server.practice.confirm(@trials.size, ids_of(@editor, [source.situation])[0], spot.route)
  expect @employees[person].post_call(confirming).status() == if is_allowed { 200 } else { 400 }
  if not is_allowed { return }

  correct = spot_of(trial.root, source.needed) else never
  @trials[@trials.size - 1].tries.push(Visit {
    id: "",
    person,
    edition: 0,
    trail: spot.trail,
    advice: :needed(correct.trail),
    situation: source.situation,
  })
}

fn Office.withdraw(edit self) {
  index = @visits.find_last_where(it => it.advice is :waiting) else return
  visit = @visits.remove(index)
  @employees[visit.person].send(Server.paths.withdraw(visit.id))
}

// An adviser may attempt it with any path, and the model says whether that's allowed.
fn Office.set_aside(edit self) {
  (index, reason) = (@dice.below(@visits.size), Reason.all[@dice.below(3)])
  visit = copy @visits[index]
  if visit.aside is not none or (visit.advice is :needed(trail) and trail != visit.trail) {
    expect put_aside(@adviser, visit.id, reason) fails e and e.kind is :invalid
    return
  }

  put_aside(@adviser, visit.id, reason)
  @visits[index].aside = reason
}

fn Office.bring_back(edit self) {
  index = @visits.find_where(it => it.aside is not none) else return
  put_back(@adviser, @visits[index].id)
  @visits[index].aside = none
}

// ## The comparison

fn Office.counted(self) -> List<Visit> { @visits.filter(it => it.aside is none) }

fn Office.compare_review(self) {
  expect @adviser.send(Server.outcomes.waiting_count())
    == @visits.count(it => it.pile() is :waiting)
  for pile in Pile.all {
    oldest_first = @visits.filter(it => it.pile() == pile).map(it => (it.id, it.aside))
    rows = @adviser.send(Server.outcomes.list(pile, Query { page_size: 50 })).rows
    expect rows.map(it => (it.id, it.aside))
      == if pile is :waiting { oldest_first } else { oldest_first.reversed() }
  }
}

fn Office.compare_questions(self) {
  overview = @editor.send(Server.ranking.overview())
  spells_of = spells_by_question(@editions)
  live_names = questions_in(@editions[@editions.size - 1]).map(it => name_in(it.text))
  listed = copy overview.questions + overview.removed
  expect overview.questions.map(it => name_in(it.current.wording.text)).sorted()
    == live_names.sorted()
  expect listed.map(it => name_in(it.current.wording.text)).sorted() == spells_of.keys().sorted()

  for question in listed {
    name = name_in(question.current.wording.text)
    newest_first = spells_of[name].map(spell => expected(name, spell, @counted())).reversed()
    report = @editor.send(Server.ranking.question(question.id))
    expect report.versions.map(version => shown(version)) == newest_first
    expect report.is_live == live_names.has(name)
    expect question.current == report.versions[0]
      and question.previous == report.versions.get(1)?.score

    rivals = if report.is_live { overview.questions } else { overview.removed }
    expect rivals.find_where(it => it.current.score.misled <= newest_first[0].misled)
      == question.rank - 1
  }
}

fn Office.compare_totals(self) {
  overview = @editor.send(Server.ranking.overview())
  counted = @counted()
  expect overview.right == counted.count(it => it.advice is :needed(trail) and trail == it.trail)
  expect overview.wrong == counted.count(it => it.advice is :needed(trail) and trail != it.trail)
  expect overview.missing == counted.count(it => it.advice is :missing(_))
  expect overview.missing_services == overview.missing_services.sorted_by(it => -it.people)
  for name in ["legal", "travel"] {
    people = Set.of(counted.filter(it => it.advice == Advice.missing(name)).map(it => it.person))
    counts: List<Int> = if people.is_empty() { [] } else { [people.size] }
    expect overview.missing_services
        .filter(it => it.name.lower_ascii() == name)
        .map(it => it.people)
      == counts
    expect overview.missing_services
        .filter(it => it.name.lower_ascii() == name)
        .flat_map(it => described(it.situations))
      == shared_in(
        @visits.filter(it => it.advice == Advice.missing(name) and not people.is_empty())
      )
  }

  for person, employee in @employees {
    expect employee.send(Server.situations.awaited_count())
      == @visits.count(it => it.person == person and it.situation != "" and it.is_shared is none)
  }
}

fn Office.compare_trials(self) {
  for index, trial in @trials {
    report = @editor.send(Server.trials.report(index + 1))
    expect report.situations.map(it => "{it.words} {it.right}/{it.tries}")
      == trial.situations.sorted_by(it => it.lower_ascii()).map(situation => {
        tries = trial.tries.filter(it => it.situation == situation)
        "{situation} {tries.count(it => it.advice == Advice.needed(it.trail))}/{tries.size}"
      })

    in_order = questions_in(trial.root)
      .map(
        it => expected(name_in(it.text), Spell { words: words_of(it), editions: [0] }, trial.tries)
      )
      .sorted_by(it => (-it.misled, -1_000 * it.misled / max(it.reached, 1)))
    expect report.questions.map(it => shown(it.current)) == in_order
    expect report.questions.map(it => it.rank)
      == in_order.map(it => 1 + Int(in_order.count(other => other.misled > it.misled)))
  }
}

test "every figure that an editor is sent matches a plain model" (seed: u64) with scenarios {
  set_time_limit(5m)
  play(() => {
    var office = Office {
      dice: random.new(seed),
      editor: signed_in("admin"),
      adviser: invited("ada", :adviser),
      employees: ["ann", "bo", "cy", "di", "eve"].map(name => joined(name)),
    }

    for _ in 0..4 {
      office.insert()
      office.fill_open_ends()
    }

    for week in 0..8 {
      office.publish()
      for _ in 0..5 { office.save() }
      for _ in 0..3 { office.revise() }  // Until next week, these mustn't show in any figure.
      for _ in 0..6 { office.advise() }
      for _ in 0..4 { office.answer() }
      if week % 2 == 0 { office.start_next_trial() }
      for _ in 0..8 { office.make_try() }
      for _ in 0..4 { office.set_aside() }
      office.bring_back()
      office.withdraw()
      if week == 4 {
        kill()
        start([])
      }

      office.compare_review()
      office.compare_questions()
      office.compare_totals()
      office.compare_trials()
    }
  })
}
