// Draws the path that someone took. If the correct one differs, it branches off at the question
// that misled them.
import icons { Icon }
import ../../share/blame { Fork, find_fork }
import ../../share/outline { Step }
import ../../share/tree { Node, Route }

pub view PathDrawing(root: Node, taken: Route, correct: Route?) {
  if correct is some(route) and find_fork(root, taken, route) is some(fork) {
    <Parting root={root} taken={taken} correct={route} fork={fork}/>
  } else {
    <ol class="trail" class.right={correct is not none}>
      <Stops steps={outline.steps(root, taken)}/>
      <li class="last-stop">{root.service_at(taken).name}</li>
    </ol>
  }
}

view Parting(root: Node, taken: Route, correct: Route, fork: Fork) {
  live steps = outline.steps(root, taken)

  <div>
    if fork.depth > 0 {
      <ol class="trail shared"><Stops steps={@steps[..fork.depth]}/></ol>
    }
    <div class="fork">
      <p class="eyebrow"><Icon name={icons.split}/>"The paths parted here"</p>
      <h3>{@steps[fork.depth].question}</h3>
    </div>
    <div class="branches">
      <Branch class="wrong" label="Answered" root={root} route={taken} depth={fork.depth}/>
      <Branch class="right" label="Needed" root={root} route={correct} depth={fork.depth}/>
    </div>
  </div>
}

view Branch(label: Str, root: Node, route: Route, depth: Size, ...ol) {
  live steps = outline.steps(root, route)

  <ol class="trail" ...>
    <li><small>"{label} "</small>{@steps[depth].answer}</li>
    <Stops steps={@steps[depth + 1..]}/>
    <li class="last-stop">{root.service_at(route).name}</li>
  </ol>
}

view Stops(steps: [Step]) {
  for i, step in steps key i { <li><small>"{step.question} "</small>{step.answer}</li> }
}
