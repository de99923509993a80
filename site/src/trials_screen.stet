// The list of trials.
import locale
import extra/data_table { column }
import ../../src/account
import ../../src/trials
import ./layout { Shell }

view TrialsScreen() at "/trials" in Shell {
  live all = await Server.trials.list()
  live me = await Server.account.me()
  live columns = [
    column("number", "Trial"),
    column("is_open", "State", sortable: false),
    column("started_at", "Started"),
    column("situations", "Situations", numeric: true),
    column("tries", "Tries", numeric: true),
  ]
  live table = data_table.table(@all, row => "{row.number}", @columns, default_sort: "-number")

  <title>"Trials"</title>
  <header>
    <hgroup>
      <h1>"Trials"</h1>
      <p>"Employees try a copy of the draft on shared situations. No real count changes."</p>
    </hgroup>
    if @me.duties.has(:edit_guide) {
      if @all.any(row => row.is_open) {
        <p class="muted">"Close the open trial to start another."</p>
      } else {
        <a class="button primary" href="/trials/new">"Start a trial"</a>
      }
    }
  </header>
  <div class="stack">
    <data_table.Table table={@table} label="Trials" empty="No trial has been started yet.">
      view cell(row, field) {
        match field {
          "number" => <a class="row-link" href="/trials/{row.number}">"Trial {row.number}"</a>
          "is_open" => <TrialBadge is_open={row.is_open}/>
          "started_at" => "{locale.moment_date(row.started_at)}"
          else => "{@table.cell_text(row, field)}"
        }
      }
    </data_table.Table>
    <data_table.Footer table={@table}/>
  </div>
}

pub view TrialBadge(is_open: Bool) {
  <span class="badge" class.success={is_open}>
    if is_open { "Open" } else { "Closed" }
  </span>
}
