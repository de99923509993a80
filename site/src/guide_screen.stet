// The guide, as an employee sees it.
import ../../src/guide
import ./layout { Shell }

view GuideScreen() at "/" in Shell {
  live published = await Server.guide.published(none)

  <h1>"Find a service"</h1>
  if @published is none { <p class="empty">"The guide hasn't been published yet."</p> }
}
