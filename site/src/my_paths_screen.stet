// The paths that the person who is signed in has saved.
import extra/data_table { Query, column }
import ../../share/list_query { shortened }
import ../../src/paths
import ../../src/situations
import ./layout { Shell }
import ./path_table { PathTable }

view MyPathsScreen(
  edit search: Text = "",
  edit sort: Text = "",
  edit page: Int = 1,
  edit page_size: Int = 25,
) at "/my-paths" in Shell {
  live found = await Server.paths.mine(shortened(Query {
    search: @search,
    sort: @sort,
    page: @page,
    page_size: @page_size,
  }))

  live awaited = await Server.situations.awaited()

  <title>"My paths"</title>
  <header>
    <hgroup><h1>"My paths"</h1><p>"Only you and the advisers can see these."</p></hgroup>
    <a class="button primary" href="/">"Find a service"</a>
  </header>
  if not @awaited.is_empty() {
    <section class="card stack">
      <hgroup>
        <h2>"Awaiting your answer"</h2>
        <p>"An adviser has written what you came about. Open each one to share it or decline."</p>
      </hgroup>
      <ul class="awaited">
        for situation in @awaited {
          <li><a href="/paths/{situation.path_id}">{situation.words}</a></li>
        }
      </ul>
    </section>
  }
  <PathTable
    found={@found}
    columns={[
      column("sent_to", "Sent to"),
      column("note", "Your note", sortable: false),
      column("verdict", "Outcome"),
      column("needed", "Needed"),
      column("saved_at", "Saved"),
    ]}
    query={Query { search: @search, sort: @sort, page: @page, page_size: @page_size }}
    empty="When you save a result from the guide, it will be here."
    on.query={(@search, _, @sort, @page, @page_size) = value.parts()}
  />
}
