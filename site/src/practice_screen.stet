// An employee's part in a trial: they choose a situation, and answer the trial's copy for it.
import icons { Icon }
import router
import widgets/toasts
import ../../share/tree { Node, Route }
import ../../src/access { Prompt }
import ../../src/practice
import ./layout { Shell }
import ./service_card { ServiceCard }
import ./walk { Walk, read_route, write_route }

view PracticeScreen(
  trial: Int,
  situation: Text = "",
  answers: Text = "",
) at "/practice/{trial}" in Shell {
  live state = await Server.practice.state_of(trial)

  <title>"Practice"</title>
  match @state {
    :closed => <Ending heading="This trial has been closed."/>
    :finished => <Ending heading="You have no situations left to try."/>
    :under_way(root, prompts) => if prompts.first_where(it => it.id == situation) is some(prompt) {
      <Attempt trial={trial} root={root} prompt={prompt} route={read_route(answers)}/>
    } else {
      <Prompts trial={trial} prompts={prompts} is_gone={not situation.is_empty()}/>
    }
  }
}

fn address(trial: Int, situation_id: Str, route: [Int]) -> Href {
  "/practice/{trial}?situation={situation_id}&answers={write_route(route)}"
}

view Ending(heading: Str) {
  <hgroup>
    <p class="eyebrow">"Practice"</p><h1>{heading}</h1><p>"Thank you for helping."</p>
  </hgroup>
  <div><a class="button" href="/">"Go to the real guide"</a></div>
}

view Prompts(trial: Int, prompts: [Prompt], is_gone: Bool) {
  <header>
    <hgroup>
      <h1>"Practice with a draft of the guide"</h1>
      <p>
        "Choose a situation, and answer as if it were yours. This tests the questions, and not you."
      </p>
    </hgroup>
  </header>
  if is_gone {
    <p class="alert">"You've already tried that situation, or it's no longer in the trial."</p>
  }
  <ul class="list prompts">
    for prompt in prompts {
      <li>
        <div><q>{prompt.words}</q></div>
        <a class="button" href={address(trial, prompt.id, [])} aria-label="Try “{prompt.words}”">
          "Try it"
        </a>
      </li>
    }
  </ul>
}

view Attempt(trial: Int, root: Node, prompt: Prompt, route: Route) {
  <div class="brief">
    <span class="badge warning"><Icon name={icons.flask_conical}/>"Practice"</span>
    <p class="muted">"This is a draft, and not the real guide. Answer as if this were you:"</p>
    <p class="lead"><q>{prompt.words}</q></p>
  </div>
  <Walk
    root={root}
    route={route}
    address={to => address(trial, prompt.id, to)}
    start_again={address(trial, prompt.id, [])}
    intro="You can go back and change any answer. Nothing is kept until you confirm a service."
  >
    view ending(service) {
      <h1>"Is this where you'd go?"</h1>
      <ServiceCard label="Practice result" service={service}/>
      <form
        on.submit={
          await Server.practice.confirm(trial, prompt.id, route)
          toasts.show("Thank you. Your try has been counted.")
          router.replace("/practice/{trial}")
        }
      >
        <p class="muted">
          "You get one try at each situation, and it isn't saved with your paths. Editors and advisers see counts without names, though a small count could point to you."
        </p>
        <button class="primary">"Confirm this service"</button>
      </form>
    }
  </Walk>
}
