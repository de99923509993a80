// One saved path and its outcome, for its owner or an adviser.
import locale
import router
import widgets/dialog
import widgets/toasts
import ../../share/tree { Node, Route }
import ../../share/verdict { Need, verdict_on }
import ../../src/paths { Advice, PathDetail }
import ./aside_form { AsideForm }
import ./layout { Shell }
import ./outcome_form { Entry, OutcomeForm }
import ./path_drawing { PathDrawing }
import ./path_table { VerdictBadge }
import ./service_card { ServiceCard }
import ./situation_card { SituationCard }

view PathScreen(id: Text) at "/paths/{id}" in Shell {
  live path = await Server.paths.one(id)
  live whose = if @path.is_own { "Your" } else { "{@path.employee}'s" }

  <title>"A saved path"</title>
  <header>
    <hgroup>
      <h1>"{@whose} path to {@path.root.service_at(@path.route).name}"</h1>
      if @path.email is some(email) { <p>{email}</p> }
      <p>"Saved {locale.date_time(@path.saved_at)}, from edition {@path.edition} of the guide"</p>
    </hgroup>
    <VerdictBadge verdict={verdict_on(@path.route, @path.advice?.need)} aside={@path.aside}/>
  </header>
  if @path.aside is some(reason) {
    <Remark label="Why an adviser set it aside" text={reason.label}/>
  }
  if @path.advice is some(advice) { <NeededService root={@path.root} need={advice.need}/> }
  if not @path.note.is_blank() { <Remark label="{@whose} note" text={@path.note}/> }
  if @path.situation is some(situation) {
    <SituationCard path_id={id} situation={situation} is_own={@path.is_own}/>
  }
  <PathAndOutcome path={@path}/>
}

view PathAndOutcome(path: PathDetail) {
  var is_advising = path.may_advise and path.advice is none and not path.is_own
  var entry = Entry {}
  live need = if @is_advising { @entry.need(path) } else { path.advice?.need }

  <div class="pair">
    <div class="card">
      <PathDrawing root={path.root} taken={path.route} correct={correct_route(@need)}/>
    </div>
    <div class="stack">
      if path.advice is some(advice) {
        <RecordedOutcome advice={advice}/>
      } else if not @is_advising {
        <ServiceCard label="The guide's result" service={path.root.service_at(path.route)}/>
        if path.aside is none {
          <p class="muted">"An adviser will record whether this was the right service."</p>
        }
        if path.is_own { <WithdrawButton id={path.id}/> }
      }
      if @is_advising {
        <OutcomeForm
          path={path}
          entry={edit @entry}
          on.cancel={@is_advising = false}
          on.save={
            toasts.show("Recorded the outcome for {path.employee}.", kind: :success)
            router.push("/review")
          }
        />
      } else if path.may_advise {
        <div>
          <button on.click={(@entry, @is_advising) = (Entry(path), true)}>
            if path.advice is none { "Record the outcome" } else { "Correct the outcome" }
          </button>
        </div>
      }
      if path.may_advise { <AsideForm path={path}/> }
    </div>
  </div>
}

fn correct_route(need: Need?) -> Route? {
  if need is some(:offered(route)) { route } else { none }
}

view NeededService(root: Node, need: Need) {
  match need {
    :offered(route) => <ServiceCard
      label="The service really needed"
      service={root.service_at(route)}
    />
    :missing(name) => <p class="alert warning">
      "The service really needed was {name}, which the guide didn't offer."
    </p>
  }
}

view RecordedOutcome(advice: Advice) {
  if not advice.reply.is_blank() { <Remark label="The adviser's reply" text={advice.reply}/> }
  <p class="muted">"Recorded by {advice.adviser}, {locale.date_time(advice.recorded_at)}"</p>
}

view Remark(label: Str, text: Str) {
  <p class="remark"><span class="eyebrow">{label}</span> <span>{text}</span></p>
}

view WithdrawButton(id: Str) {
  <div>
    <button
      on.click={
        detail = "It will be deleted, and no adviser will review it."
        if await dialog.confirm(
          "Withdraw this path?",
          detail,
          accept: "Withdraw",
          is_destructive: true,
        ) {
          await Server.paths.withdraw(id)
          router.replace("/my-paths")
        }
      }
    >
      "Withdraw this path"
    </button>
  </div>
}
