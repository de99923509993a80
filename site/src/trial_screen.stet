// One trial's results.
import locale
import extra/data_table { column }
import widgets/dialog
import ../../src/account
import ../../src/trials { SituationScore }
import ./layout { Shell }
import ./ranked_list { RankedList }
import ./trials_screen { TrialBadge }

view TrialScreen(number: Int) at "/trials/{number}" in Shell {
  live report = await Server.trials.report(number)
  live me = await Server.account.me()

  <title>"Trial {number}"</title>
  <header>
    <hgroup>
      <h1>"Trial {number}"</h1>
      <p>"A copy of the draft as it was on {locale.date_time(@report.started_at)}"</p>
    </hgroup>
    <div class="row">
      <TrialBadge is_open={@report.is_open}/>
      if @report.is_open and @me.duties.has(:edit_guide) { <CloseButton number={number}/> }
    </div>
  </header>
  <section class="stack">
    <h2>"Situations"</h2>
    <Scores situations={@report.situations}/>
  </section>
  <section class="stack">
    <hgroup>
      <h2>"Which of its questions mislead?"</h2>
      <p>"Each wrong try is blamed on the last question that it shares with the correct path."</p>
    </hgroup>
    <RankedList questions={@report.questions} is_trial={true}/>
  </section>
}

view Scores(situations: List<SituationScore>) {
  live columns = [
    column("words", "Situation", sortable: false),
    column("needed", "Needed", sortable: false),
    column("right", "Right tries", sortable: false),
  ]
  live table = data_table.table(situations, it => it.id, @columns)

  <data_table.Table
    table={@table}
    label="Situations"
    empty="None of its situations is shared any more."
  >
    view cell(score, field) {
      match field {
        "right" => "{score.right} of {score.tries}"
        else => <span class="wrapped">{@table.cell_text(score, field)}</span>
      }
    }
  </data_table.Table>
}

view CloseButton(number: Int) {
  <button
    on.click={
      detail = "It can't be opened again. Its results will stay here."
      if await dialog.confirm(
        "Close trial {number}?",
        detail,
        accept: "Close for good",
        is_destructive: true,
      ) {
        await Server.trials.close(number)
      }
    }
  >
    "Close the trial"
  </button>
}
