// The menu that rearranges the draft around one question or service.
import calls
import icons { Icon }
import widgets/dialog
import widgets/menus { Menu, MenuItem, Submenu }
import ../../share/outline { Place }
import ../../share/tree { Node }
import ../../src/drafting { Workbench }
import ./question_forms { NewQuestionForm }

pub view PlaceActions(bench: Workbench, place: Place, node: Node) {
  var is_inserting = false
  live decision = calls.deciding_on(bench.revision)
  live targets = outline.open_ends(bench.root).filter(it => not it.route.starts_with(place.route))

  action remove() {
    skip if running

    if await dialog.confirm(
      "Remove this from the draft?",
      describe_loss(node),
      accept: "Remove",
      is_destructive: true,
    ) {
      await Server.drafting.remove(@decision.seen, place.id)
    }
  }

  <Menu class="small end">
    view label() { "Rearrange" <Icon name={icons.chevron_down}/> }
    <MenuItem on.click={@is_inserting = true}>"Ask a question before this…"</MenuItem>
    if node.filled_branches().size == 1 {
      <MenuItem on.click={await Server.drafting.skip_question(@decision.seen, place.id)}>
        "Skip this question"
      </MenuItem>
    }
    if not @targets.is_empty() {
      <Submenu>
        view label() { "Move to an open end" }
        for target in @targets {
          step = outline.steps(bench.root, target.route).last() else continue
          <MenuItem on.click={await Server.drafting.move(@decision.seen, place.id, target.id)}>
            "{step.question} → {step.answer}"
          </MenuItem>
        }
      </Submenu>
    }
    <MenuItem on.click={remove()}>"Remove…"</MenuItem>
  </Menu>
  if @is_inserting {
    <dialog.Dialog aria-label="Ask a question before this" on.close={@is_inserting = false}>
      <div class="stack">
        <div class="row">
          <hgroup>
            <h2>"Ask a question before this"</h2>
            <p>"Its first answer will lead to what's here now."</p>
          </hgroup>
          <button class="ghost icon end" aria-label="Close" on.click={@is_inserting = false}>
            <Icon name={icons.x}/>
          </button>
        </div>
        <NewQuestionForm
          form_key="before {place.id}"
          on.add={
            await Server.drafting.insert_question(@decision.seen, place.id, value)
            @is_inserting = false
          }
        />
      </div>
    </dialog.Dialog>
  }
}

fn describe_loss(node: Node) -> Text {
  if node is :service(service) { return "{service.name} will give way to an open end." }
  questions = outline.junctions(node).size.with_noun("question", "questions")
  services = outline.destinations(node).size.with_noun("service", "services")
  "That takes out {questions} and {services}. Saved paths and counts are kept."
}
