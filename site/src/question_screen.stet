// Every wording that one question has had, each with its own count.
import icons { Icon }
import locale
import ../../src/ranking { Version }
import ./layout { Shell }
import ./scores { ScoreBar, WrongTurn }
import ./situation_list { SituationList }

view QuestionScreen(id: Text) at "/ranking/{id}" in Shell {
  live report = await Server.ranking.question(id)
  live text = @report.versions[0].wording.text

  <title>{@text}</title>
  <header>
    <hgroup>
      <h1>{@text}</h1>
      <p>
        if not @report.is_live { "This question is no longer in the guide. " }
        "Each wording has its own count, out of the people who reached it on the correct path."
      </p>
    </hgroup>
    if @report.draft_place is some(place) {
      <a class="button primary" href="/editor?place={place}">
        <Icon name={icons.pencil_line}/>"Reword"
      </a>
    }
  </header>
  <div class="stack">
    for i, version in @report.versions {
      <VersionCard version={version} is_live={i == 0 and @report.is_live}/>
    }
  </div>
}

view VersionCard(version: Version, is_live: Bool) {
  <article class="card columns">
    <div class="stack" style.gap=".6rem">
      <div class="row">
        <p class="eyebrow">"Wording {version.number} · from {locale.moment_date(version.since)}"</p>
        if is_live { <span class="badge success">"Live"</span> }
      </div>
      <h2>{version.wording.text}</h2>
      if not version.wording.hint.is_blank() { <p class="muted">{version.wording.hint}</p> }
      <ul>
        for answer in version.wording.answers { <li>{answer}</li> }
      </ul>
    </div>
    <div class="stack" style.gap=".6rem">
      <ScoreBar score={version.score}/>
      for i, turn in version.turns key i { <WrongTurn turn={turn}/> }
      <SituationList situations={version.situations}/>
    </div>
  </article>
}
