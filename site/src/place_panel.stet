// What an editor can do at one place in the draft.
import widgets/tabs
import ../../share/outline { Place }
import ../../src/drafting { Workbench }
import ../../src/ranking
import ./place_actions { PlaceActions }
import ./question_forms { NewQuestionForm, QuestionEditor }
import ./scores { WrongTurn, people }
import ./service_forms { NewServiceForm, ServiceEditor }
import ./situation_list { SituationList }

pub view PlacePanel(bench: Workbench, place: Place) {
  <div class="card stack">
    <div class="row nowrap">
      <p class="muted">
        if outline.steps(bench.root, place.route).last() is some(step) {
          "After “{step.answer}” to “{step.question}”"
        } else {
          "Everyone starts here."
        }
      </p> if bench.root.at(place.route) is some(node) and node is not :open {
        <PlaceActions bench={bench} place={place} node={node}/>
      }
    </div>
    match bench.root.at(place.route) {
      some(:question(question)) => {
        <Evidence question_id={question.id}/>
        <QuestionEditor key={question.id} question={question}/>
      }
      some(:service(service)) => <ServiceEditor place_id={place.id} service={service}/>
      _ if place.route.is_empty() => <AddQuestion place_id={place.id}/>
      else => <OpenEnd place={place}/>
    }
  </div>
}

// Shows how the published words have misled people, right where they're reworded.
view Evidence(question_id: Str) {
  live overview = Server.ranking.overview()

  known = @overview else return
  published = known.questions.first_where(it => it.id == question_id)?.current else return

  if published.score.misled > 0 {
    <div class="remark">
      <a href="/ranking/{question_id}">
        "The published wording has misled {people(published.score.misled)}"
      </a>
      for i, turn in published.turns key i { <WrongTurn turn={turn}/> }
      <SituationList situations={published.situations}/>
    </div>
  }
}

table Filling | label: Str {
  service     | "End at a service"
  question    | "Ask a question"
}

view OpenEnd(place: Place) {
  var filling = Filling.service

  <tabs.Tabs
    id="filling"
    aria-label="What comes here"
    items={Filling.all}
    selected={@filling}
    on.select={@filling = value}
  >
    view label(tab) { {tab.label} }
  </tabs.Tabs>
  <tabs.Panel id="filling">
    match @filling {
      :service => <NewServiceForm place_id={place.id}/>
      :question => <AddQuestion place_id={place.id}/>
    }
  </tabs.Panel>
}

view AddQuestion(place_id: Str) {
  <NewQuestionForm
    form_key={place_id}
    on.add={await Server.drafting.add_question(place_id, value)}
  />
}
