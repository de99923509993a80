// Says how the draft stands, and lets an editor publish or discard it.
import calls
import widgets/dialog
import widgets/toasts
import ../../share/changes
import ../../share/outline
import ../../src/drafting { Workbench }
import ./wording_diff { WordingDiff }

pub view PublishBar(bench: Workbench, on.select: Text) {
  var is_reviewing = false
  live decision = calls.deciding_on(bench.revision)
  live open_ends = outline.open_ends(bench.root)

  <div class="row">
    if bench.root == bench.published {
      if bench.edition > 0 {
        <p class="status success">"Edition {bench.edition} is live"</p>
      }
    } else {
      <p class="status warning">"Unpublished changes"</p>
      <button
        class="ghost"
        on.click={
          detail = "Every editor's unpublished changes will be lost."
          if await dialog.confirm(
            "Discard the draft?",
            detail,
            accept: "Discard changes",
            is_destructive: true,
          ) {
            await Server.drafting.discard(@decision.seen)
          }
        }
      >
        "Discard"
      </button>
      if @open_ends.first() is some(open_end) {
        <button on.click={on.select(open_end.id)}>
          "Fill {@open_ends.size.with_noun("open end", "open ends")}"
        </button>
      } else {
        <button class="primary" on.click={@is_reviewing = true}>"Review and publish"</button>
      }
    }
  </div>
  if @is_reviewing {
    <dialog.Dialog aria-label="Publish the draft" on.close={@is_reviewing = false}>
      <form
        on.submit={
          await Server.drafting.publish(@decision.seen)
          @is_reviewing = false
          toasts.show("The guide has been published.", kind: :success)
        }
      >
        <h2>"Publish edition {bench.edition + 1}?"</h2>
        <ChangeList bench={bench}/>
        <footer>
          <button type="button" on.click={@is_reviewing = false}>"Cancel"</button>
          <button class="primary">"Publish"</button>
        </footer>
      </form>
    </dialog.Dialog>
  }
}

view ChangeList(bench: Workbench) {
  live rewordings = changes.rewordings(bench.published, bench.root)
  live others = changes.others(bench.published, bench.root)

  if not @rewordings.is_empty() {
    <p>
      "A fresh count starts for {@rewordings.size.with_noun("reworded question", "reworded questions")}. Old counts are kept."
    </p>
    for rewording in @rewordings {
      <WordingDiff before={rewording.before} after={rewording.after}/>
    }
  }
  if not @others.is_empty() {
    <ul class="list changes">
      for i, sentence in @others key i { <li>{sentence}</li> }
    </ul>
  }
}
