// The questions, by how many people their current words have misled.
import widgets/tabs
import ../../src/ranking { MissingService, Overview }
import ./guide_map { GuideMap }
import ./layout { Shell }
import ./ranked_list { RankedList }
import ./scores { people, percent }
import ./situation_list { SituationList }

table Look | label: Str {
  list     | "Ranked list"
  map      | "Map"
}

view RankingScreen(edit look: Look = :list) at "/ranking" in Shell {
  live overview = await Server.ranking.overview()

  <title>"Ranking"</title>
  <header>
    <hgroup>
      <h1>"Which questions mislead?"</h1>
      <p>
        "Each wrong result is blamed on the last question that it shares with the correct path."
      </p>
    </hgroup>
  </header>
  if @overview.questions.is_empty() {
    <p class="empty">"Questions will be ranked here once the guide has been published."</p>
  } else {
    <Totals overview={@overview}/>
    <tabs.Tabs
      id="looks"
      aria-label="Views"
      items={Look.all}
      selected={@look}
      on.select={@look = value}
    >
      view label(tab) { {tab.label} }
    </tabs.Tabs>
    <tabs.Panel id="looks" class="stack">
      match @look {
        :list => <Questions overview={@overview}/>
        :map => <GuideMap root={@overview.root} questions={@overview.questions}/>
      }
    </tabs.Panel>
  }
}

view Totals(overview: Overview) {
  live total = overview.right + overview.wrong + overview.missing

  <dl class="stats">
    <div><dt>"Outcomes recorded"</dt><dd>{@total.with_commas()}</dd><dd>"in all editions"</dd></div>
    <Share label="Right service" count={overview.right} total={@total}/>
    <Share label="Wrong service" count={overview.wrong} total={@total}/>
    <Share label="Not in the guide" count={overview.missing} total={@total}/>
  </dl>
}

view Share(label: Str, count: Int, total: Int) {
  <div>
    <dt>{label}</dt>
    <dd>{count.with_commas()}</dd>
    if total > 0 { <dd>"{percent(count, total)}%"</dd> }
  </div>
}

view Questions(overview: Overview) {
  <RankedList questions={overview.questions}/>
  if not overview.missing_services.is_empty() {
    <section class="card stack">
      <hgroup>
        <h2>"Missing services"</h2>
        <p>"No answer could have led to these, so no question is blamed."</p>
      </hgroup>
      <ul class="list missing">
        for service in overview.missing_services { <MissingRow service={service}/> }
      </ul>
    </section>
  }
  if not overview.removed.is_empty() {
    <details>
      <summary>"Removed questions ({overview.removed.size})"</summary>
      <RankedList questions={overview.removed}/>
    </details>
  }
}

view MissingRow(service: MissingService) {
  <li>
    <div>
      {service.name} <small>" Needed by {people(service.people)}"</small>
      <SituationList situations={service.situations}/>
    </div>
    if service.is_offered_now { <span class="badge success">"Now in the guide"</span> }
  </li>
}
