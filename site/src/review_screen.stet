// The advisers' queue of everyone's saved paths.
import extra/data_table { Column, Query, column }
import widgets/tabs
import ../../share/list_query { shortened }
import ../../src/outcomes { Pile }
import ./layout { Shell }
import ./path_table { PathTable }

view ReviewScreen(
  edit pile: Pile = :waiting,
  edit search: Text = "",
  edit sort: Text = "",
  edit page: Int = 1,
  edit page_size: Int = 25,
) at "/review" in Shell {
  live found = await Server.outcomes.list(@pile, shortened(Query {
    search: @search,
    sort: @sort,
    page: @page,
    page_size: @page_size,
  }))

  <title>"Review"</title>
  <header>
    <hgroup>
      <h1>"Review saved paths"</h1>
      <p>"Open one to record which service the person really needed."</p>
    </hgroup>
  </header>
  <tabs.Tabs
    id="piles"
    aria-label="Paths"
    items={Pile.all}
    selected={@pile}
    on.select={(@pile, @sort, @page) = (value, "", 1)}
  >
    view label(tab) { {title(tab)} }
  </tabs.Tabs>
  <tabs.Panel id="piles">
    <PathTable
      key={@pile}
      found={@found}
      columns={columns_for(@pile)}
      query={Query { search: @search, sort: @sort, page: @page, page_size: @page_size }}
      usual_order={if @pile is :waiting { "saved_at" } else { "-saved_at" }}
      empty={when_empty(@pile)}
      on.query={(@search, _, @sort, @page, @page_size) = value.parts()}
    />
  </tabs.Panel>
}

table title(pile: Pile) -> Str {
  :waiting   => "Waiting"
  :recorded  => "Recorded"
  :set_aside => "Set aside"
}

table when_empty(pile: Pile) -> Str {
  :waiting   => "Nobody is waiting."
  :recorded  => "No outcomes have been recorded yet."
  :set_aside => "No path is set aside."
}

fn columns_for(pile: Pile) -> List<Column> {
  var columns: List<Column> = [column("employee", "Employee"), column("sent_to", "Sent to")]
  match pile {
    :waiting => columns.push(column("note", "Their note", sortable: false))
    :recorded => columns.extend([column("needed", "Needed"), column("verdict", "Outcome")])
    :set_aside =>
      columns.extend([column("aside", "Reason"), column("note", "Their note", sortable: false)])
  }

  columns + [column("saved_at", "Saved")]
}
