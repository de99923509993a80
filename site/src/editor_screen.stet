// The editor's screen has the draft as a tree, beside a form for the part that's selected.
import icons { Icon }
import extra/tree_view
import ../../share/outline
import ../../share/tree { Node }
import ../../src/drafting
import ./layout { Shell }
import ./place_panel { PlacePanel }
import ./publishing { PublishBar }

view EditorScreen(edit place: Text = "start") at "/editor" in Shell {
  live bench = await Server.drafting.workbench()

  // Another editor may have removed the place that's in the address.
  live selected = outline.find_place(@bench.root, @place)
    else outline.Place { id: outline.start_id, route: [] }

  <title>"Edit the guide"</title>
  <header>
    <hgroup>
      <h1>"Edit the guide"</h1>
      <p>
        "Employees see your changes once you publish them, or put them to a "
        <a href="/trials">"trial"</a> "."
      </p>
    </hgroup>
    <PublishBar bench={@bench} on.select={@place = value}/>
  </header>
  if @bench.root is :open {
    <div class="alert row">
      <p>"Write the first question below, or adapt a guide for a typical office."</p>
      <button class="end" on.click={await Server.drafting.start_from_example()}>
        "Start from an example"
      </button>
    </div>
  }
  <div class="workbench">
    <DraftTree root={@bench.root} selected={@selected.id} on.select={@place = value}/>
    <PlacePanel key={@selected.id} bench={@bench} place={@selected}/>
  </div>
}

view DraftTree(root: Node, selected: Str, on.select: Text) {
  // This keeps what's closed and not what's open, so that a new question shows its answers.
  var closed = List<Text>()
  live question_places = outline.junctions(root).map(junction => junction.place.id)
  live open_ends = outline.open_ends(root).map(place => place.id)

  <tree_view.Tree
    class="draft-tree"
    items={[item_for(root, outline.start_id, "")]}
    label="The draft"
    selected={selected}
    selects_branches={true}
    open={@question_places.filter(id => not @closed.has(id))}
    on.open={@closed = @question_places.filter(id => not value.has(id))}
    on.select={on.select(value)}
  >
    view text(row) {
      <span class="tree-line">
        if not row.detail.is_empty() { <span class="muted">"{row.detail} → "</span> }
        if row.is_open is not none {
          <strong>{row.label}</strong>
        } else if @open_ends.has(row.id) {
          <span class="badge warning">{row.label}</span>
        } else {
          <span class="tree-service"><Icon name={icons.map_pin}/>{row.label}</span>
        }
      </span>
    }
  </tree_view.Tree>
}

fn item_for(node: Node, id: Str, answer: Str) -> tree_view.Item {
  match node {
    :open => tree_view.Item { id, label: "Open end", detail: answer }
    :service(service) => tree_view.Item { id, label: service.name, detail: answer }
    :question(question) => tree_view.Item {
      id,
      label: question.text,
      detail: answer,
      children: question.answers.map(
        it => item_for(it.next, outline.place_id(question.id, it.id), it.label)
      ),
    }
  }
}
