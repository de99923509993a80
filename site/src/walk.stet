// A guide, one question at a time. The answers so far are in the address, so Back takes one away.
import icons { Icon }
import ../../share/outline
import ../../share/tree { Node, Question, Route, Service }

// Each answer is one digit. Anything else becomes a position that no question has.
pub fn read_route(digits: Str) -> Route { digits.bytes.map(digit => Int(digit) - '0') }

pub fn write_route(route: [Int]) -> Text { route.map(position => "{position}").join("") }

// `intro` is shown until there's an answer, and `ending` once the answers reach a service.
pub view Walk(
  root: Node,
  route: Route,
  address: fn(Route) -> Href,
  start_again: Href,
  intro: Str,
  ending: view(Service),
) {
  <div class="walk">
    // Each question takes the focus, so that a screen reader announces it.
    <div class="stage stack" key={route} tabindex="-1" autofocus={not route.is_empty()}>
      match root.at(route) {
        some(:question(question)) => <Choices route={route} question={question} address={address}/>
        some(:service(service)) => ending(service)
        else => <p class="empty">"That link doesn't match the guide. Please start again."</p>
      }
    </div>
    <aside class="stack" aria-label="Your answers">
      <p class="eyebrow">"Your way so far"</p>
      if route.is_empty() {
        <p class="muted">{intro}</p>
      } else {
        <Trail root={root} route={route} address={address}/>
        <div>
          <a class="button small" href={start_again}>
            <Icon name={icons.rotate_ccw}/>"Start again"
          </a>
        </div>
      }
    </aside>
  </div>
}

view Choices(route: Route, question: Question, address: fn(Route) -> Href) {
  <hgroup>
    <p class="eyebrow">"Question {route.size + 1}"</p>
    <h1>{question.text}</h1>
    if not question.hint.is_blank() { <p class="lead">{question.hint}</p> }
  </hgroup>
  for position, answer in question.answers {
    // The second half of a double click would otherwise answer the next question unread.
    <a
      class="sign"
      href={address(route + [position])}
      on.click={if event.click_count > 1 { event.prevent_default() }}
    >
      {answer.label} <Icon name={icons.arrow_right}/>
    </a>
  }
}

view Trail(root: Node, route: Route, address: fn(Route) -> Href) {
  <ol class="trail">
    for depth, step in outline.steps(root, route) key depth {
      <li>
        <small>{step.question}</small>
        <a
          href={address(route[..depth])}
          aria-label="Change “{step.answer}”"
          title="Change this answer"
        >
          {step.answer}
        </a>
      </li>
    }
  </ol>
}
