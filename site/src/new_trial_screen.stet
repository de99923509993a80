// An editor picks the situations for a trial of the draft.
import calls
import router
import extra/data_table { DataTable, column }
import ../../src/drafting
import ../../src/trials
import ./layout { Shell }

view NewTrialScreen() at "/trials/new" in Shell {
  live choices = await Server.trials.choices()
  live bench = await Server.drafting.workbench()
  live decision = calls.deciding_on(@bench.revision)
  live columns = [
    column("words", "Situation", sortable: false),
    column("needed", "Needed", filter: true),
  ]
  live table = data_table.table(@choices, it => it.id, @columns, selectable: true)

  <title>"Start a trial"</title>
  <header>
    <hgroup>
      <h1>"Start a trial"</h1>
      <p>
        "Pick 1 to 10 situations. Employees will try them on a fixed copy of "
        <a href="/editor">"the draft"</a>
        if @bench.root == @bench.published {
          ", which is now the same as the live guide."
        } else {
          ", with all its unpublished changes."
        }
      </p>
    </hgroup>
  </header>
  <div class="stack">
    <DataTable table={@table} label="Shared situations" empty="Nobody is sharing a situation yet.">
      view cell(situation, field) {
        <span class="wrapped">{@table.cell_text(situation, field)}</span>
      }
    </DataTable>
  </div>
  <form
    style.max-width="none"
    on.submit={
      number = await Server.trials.start(@decision.seen, @table.selected_rows().map(it => it.id))
      router.replace("/trials/{number}")
    }
  >
    <footer>
      <button type="button" on.click={router.push("/trials")}>"Cancel"</button>
      <button class="primary">"Start the trial"</button>
    </footer>
  </form>
}
