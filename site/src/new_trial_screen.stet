// An editor picks the situations for a trial of the draft.
import calls
import router
import extra/data_table { Query, column }
import ../../src/drafting
import ../../src/trials
import ./layout { Shell }

view NewTrialScreen() at "/trials/new" in Shell {
  live choices = await Server.trials.choices()
  live bench = await Server.drafting.workbench()
  live decision = calls.deciding_on(@bench.revision)
  live columns = [
    column("words", "Situation", sortable: false),
    column("needed", "Needed", filter: true),
  ]
  live shown_columns = data_table.column_choices()

  // A table forgets its ticks when it's searched or filtered. So one finds the rows to draw, and
  // another, which is never searched, keeps the ticks.
  live found = data_table.table(@choices, it => it.id, @columns, choices: @shown_columns)
  live picks = data_table.table(
    @choices,
    it => it.id,
    @columns,
    Query { sort: @found.shown_query.sort },
    selectable: true,
    choices: @shown_columns,
    on.query: @found.show(Query { ..@found.shown_query, sort: value.sort, page: 1 }),
  )

  // The header's checkbox and a Shift-click go by the rows that are drawn.
  task follow_found {
    restart on @found.positions

    @picks.set_shown(@found.positions)
  }

  <title>"Start a trial"</title>
  <header>
    <hgroup>
      <h1>"Start a trial"</h1>
      <p>
        "Pick 1 to 10 situations. Employees will try them on a fixed copy of "
        <a href="/editor">"the draft"</a>
        if @bench.root == @bench.published {
          ", which is now the same as the live guide."
        } else {
          ", with all its unpublished changes."
        }
      </p>
    </hgroup>
  </header>
  <div class="stack">
    // A change of page scrolls back to here.
    <div id={@found.top_id}><data_table.Toolbar table={@found}/></div>
    <data_table.Table
      table={@picks}
      label="Shared situations"
      empty="Nobody is sharing a situation yet."
    >
      view body() {
        <data_table.Rows table={@found}>
          view row(index, row) {
            <data_table.TableRow table={@picks} index={index} row={row}>
              view cell(situation, field) {
                <span class="wrapped">{@found.cell_text(situation, field)}</span>
              }
            </data_table.TableRow>
          }
        </data_table.Rows>
      }
    </data_table.Table>
    if @found.total == 0 and not @choices.is_empty() {
      <data_table.NoRows table={@found} empty=""/>
    }
    <data_table.Footer table={@found}/>
  </div>
  <form
    style.max-width="none"
    on.submit={
      number = await Server.trials.start(@decision.seen, @picks.selected_rows().map(it => it.id))
      router.replace("/trials/{number}")
    }
  >
    <footer>
      <p role="status" style.margin="auto" style.margin-inline-start="0">
        "{@picks.selected.size} picked in all"
      </p>
      <button type="button" on.click={router.push("/trials")}>"Cancel"</button>
      <button class="primary">"Start the trial"</button>
    </footer>
  </form>
}
