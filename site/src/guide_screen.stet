// The guide, as an employee sees it.
import ../../src/guide
import ./layout { Layout }

view GuideScreen() at "/" in Layout {
  live published = await Server.guide.published(none)

  <h1>"Find a service"</h1>
  if @published is none { <p class="empty">"The guide hasn't been published yet."</p> }
  <button on.click={Server.sign_out("/")}>"Sign out"</button>
}
