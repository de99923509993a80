// The guide, one question at a time. The answers so far are in the address, so Back takes one away.
// The edition is there too, so that the questions can't change under someone who is partway
// through.
import icons { Icon }
import router
import ../../share/outline
import ../../share/tree { Question, Route }
import ../../src/account
import ../../src/guide { Guide }
import ../../src/paths
import ./layout { Shell }
import ./service_card { ServiceCard }

view GuideScreen(edition: Int? = none, answers: Text = "") at "/" in Shell {
  live published = await Server.guide.published(edition)
  live me = await Server.account.me()

  // This is kept here, since its form goes whenever an answer is changed.
  var note = ""

  <title>"Find a service"</title>
  if @published is some(shown) {
    <Walk guide={shown} route={read_route(answers)} note={edit @note}/>
  } else {
    <h1>"Find a service"</h1>
    <div class="empty">
      <p>"The guide will be here once an editor has published it."</p>
      if @me.duties.has(:edit_guide) {
        <a class="button primary" href="/editor">"Write the guide"</a>
      }
    </div>
  }
}

// Each answer is one digit. Anything else becomes a position that no question has.
fn read_route(digits: Str) -> Route { digits.bytes.map(digit => Int(digit) - '0') }

fn address(edition: Int, route: [Int]) -> Href {
  digits = route.map(position => "{position}").join("")
  "/?edition={edition}&answers={digits}"
}

view Walk(guide: Guide, route: Route, edit note: Text) {
  if not guide.is_latest {
    <p class="alert warning">
      <span>
        "The guide has been updated since you began. You can finish this one, or "
        <a href="/">"start the new guide"</a> "."
      </span>
    </p>
  }
  <div class="walk">
    // Each question takes the focus, so that a screen reader announces it.
    <div class="stage stack" key={route} tabindex="-1" autofocus={not route.is_empty()}>
      match guide.root.at(route) {
        some(:question(question)) => <Choices
          edition={guide.edition}
          route={route}
          question={question}
        />
        some(:service(service)) => {
          <h1>"Here's who can help"</h1>
          <ServiceCard label="Your result" service={service}/>
          <SaveForm edition={guide.edition} route={route} note={edit @note}/>
        }
        else => <p class="empty">"That link doesn't match the guide. Please start again."</p>
      }
    </div>
    <Trail guide={guide} route={route}/>
  </div>
}

view Choices(edition: Int, route: Route, question: Question) {
  <hgroup>
    <p class="eyebrow">"Question {route.size + 1}"</p>
    <h1>{question.text}</h1>
    if not question.hint.is_blank() { <p class="lead">{question.hint}</p> }
  </hgroup>
  for position, answer in question.answers {
    // The second half of a double click would otherwise answer the next question unread.
    <a
      class="sign"
      href={address(edition, route + [position])}
      on.click={if event.click_count > 1 { event.prevent_default() }}
    >
      {answer.label} <Icon name={icons.arrow_right}/>
    </a>
  }
}

view SaveForm(edition: Int, route: Route, edit note: Text) {
  <form
    on.submit={
      id = await Server.paths.save(edition, route, form)
      router.replace("/paths/{id}")
    }
  >
    <div>
      <label>
        "What do you need? (optional)" <textarea name="note" value={edit @note}></textarea>
      </label>
    </div>
    <p class="muted">
      "An adviser will check that this was the right service. Only you and the advisers can see a saved path."
    </p>
    <p class="muted">
      "Editors see counts without names, though a small count could point to you."
    </p>
    <button class="primary">"Save this result"</button>
  </form>
}

view Trail(guide: Guide, route: Route) {
  <aside class="stack" aria-label="Your answers">
    <p class="eyebrow">"Your way so far"</p>
    if route.is_empty() {
      <p class="muted">
        "A few answers will take you to one of {outline.destinations(guide.root).size} office services. Your path is only saved if you choose to save it."
      </p>
    } else {
      <ol class="trail">
        for depth, step in outline.steps(guide.root, route) key depth {
          <li>
            <small>{step.question}</small>
            <a
              href={address(guide.edition, route[..depth])}
              aria-label="Change “{step.answer}”"
              title="Change this answer"
            >
              {step.answer}
            </a>
          </li>
        }
      </ol>
      <div><a class="button small" href="/"><Icon name={icons.rotate_ccw}/>"Start again"</a></div>
    }
  </aside>
}
