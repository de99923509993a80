// The whole guide from left to right. The more people a question has misled, the redder it is.
import icons { Icon }
import ../../share/tree { Node }
import ../../src/ranking { RankedQuestion }
import ./scores { percent }

pub view GuideMap(root: Node, questions: [RankedQuestion]) {
  live misled = Map.of(questions, question => (question.id, question.current.score.misled))
  live most = @misled.values().max() else 0

  <div class="map" tabindex="0" role="group" aria-label="Map of the guide">
    <Subtree node={root} answer="" misled={@misled} most={@most}/>
  </div>
}

view Subtree(node: Node, answer: Str, misled: Map<Text, Int>, most: Int) {
  match node {
    :question(question) => {
      count = misled.get(question.id) else 0
      <a class="question" href="/ranking/{question.id}" style.--heat="{percent(count, most) / 4}%">
        if not answer.is_empty() { <small>"{answer} "</small> }
        {question.text}
        if count > 0 { <b>" {count} misled"</b> }
      </a>
      <ul>
        for next in question.answers {
          <li><Subtree node={next.next} answer={next.label} misled={misled} most={most}/></li>
        }
      </ul>
    }
    :service(service) => <p class="destination">
      <small>"{answer} "</small><span><Icon name={icons.map_pin}/>{service.name}</span>
    </p>
    :open => {}
  }
}
