// The published guide. Its edition is in the address, so that the questions can't change under
// someone who is partway through.
import router
import ../../share/outline
import ../../share/tree { Route }
import ../../src/account
import ../../src/guide { Guide }
import ../../src/paths
import ../../src/practice { Invitation }
import ./layout { Shell }
import ./service_card { ServiceCard }
import ./walk { Walk, read_route, write_route }

view GuideScreen(edition: Int? = none, answers: Text = "") at "/" in Shell {
  live published = await Server.guide.published(edition)
  live me = await Server.account.me()
  live invitation = await Server.practice.invitation()

  // This is kept here, since its form goes whenever an answer is changed.
  var note = ""

  <title>"Find a service"</title>
  if answers.is_empty() and @invitation is some(invited) { <TrialInvitation invitation={invited}/> }
  if @published is some(shown) {
    <PublishedGuide guide={shown} route={read_route(answers)} note={edit @note}/>
  } else {
    <h1>"Find a service"</h1>
    <div class="empty">
      <p>"The guide will be here once an editor has published it."</p>
      if @me.duties.has(:edit_guide) {
        <a class="button primary" href="/editor">"Write the guide"</a>
      }
    </div>
  }
}

fn address(edition: Int, route: [Int]) -> Href {
  "/?edition={edition}&answers={write_route(route)}"
}

view TrialInvitation(invitation: Invitation) {
  <div class="alert row">
    <p>
      "Help test a draft of this guide. You have {invitation.situations_left.with_noun("practice situation", "practice situations")} to try."
    </p>
    <a class="button end" href="/practice/{invitation.trial}">"Take part"</a>
  </div>
}

view PublishedGuide(guide: Guide, route: Route, edit note: Text) {
  if not guide.is_latest {
    <p class="alert warning">
      <span>
        "The guide has been updated since you began. You can finish this one, or "
        <a href="/">"start the new guide"</a> "."
      </span>
    </p>
  }
  <Walk
    root={guide.root}
    route={route}
    address={to => address(guide.edition, to)}
    start_again="/"
    intro="A few answers will take you to one of {outline.destinations(guide.root).size} office services. Your path is only saved if you choose to save it."
  >
    view ending(service) {
      <h1>"Here's who can help"</h1>
      <ServiceCard label="Your result" service={service}/>
      <SaveForm edition={guide.edition} route={route} note={edit @note}/>
    }
  </Walk>
}

view SaveForm(edition: Int, route: Route, edit note: Text) {
  <form
    on.submit={
      id = await Server.paths.save(edition, route, form)
      router.replace("/paths/{id}")
    }
  >
    <div>
      <label>
        "What do you need? (optional)" <textarea name="note" value={edit @note}></textarea>
      </label>
    </div>
    <p class="muted">
      "An adviser will check that this was the right service. Only you and the advisers can see a saved path."
    </p>
    <p class="muted">
      "Editors see counts without names, though a small count could point to you."
    </p>
    <button class="primary">"Save this result"</button>
  </form>
}
