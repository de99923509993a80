// A table of saved paths, which the server searches, sorts and pages.
import extra/data_table { Column, Query, ServerPage }
import widgets/relative_time { RelativeTime }
import ../../share/aside { Reason, mark }
import ../../share/list_query
import ../../share/verdict { Verdict }
import ../../src/path_list { PathRow }

// The first column links to the path.
pub view PathTable(
  found: ServerPage<PathRow>,
  columns: [Column],
  query: Query,
  usual_order: Str = "-saved_at",
  empty: Str,
  on.query: Query,
) {
  live table = data_table.table(
    found.rows,
    row => row.id,
    columns,
    query,
    default_sort: usual_order,
    server_total: found.total,
    is_loading: found.query != list_query.shortened(query),
    on.query: on.query(value),
  )

  <div class="stack">
    <div><data_table.Search table={@table}/></div>
    <data_table.Table table={@table} label="Saved paths" empty={empty}>
      view cell(row, field) {
        match field {
          "saved_at" => <RelativeTime at={row.saved_at} is_past={true}/>
          "verdict" => <VerdictBadge verdict={row.verdict} aside={row.aside}/>
          "aside" => "{row.aside?.label else ""}"
          "note" => <span class="muted excerpt">{row.note}</span>
          _ if field == columns.first()?.field => {
            <a class="row-link" href="/paths/{row.id}">{@table.cell_text(row, field)}</a>
            if row.email is some(email) { <small class="muted owner-email">{email}</small> }
          }
          else => "{@table.cell_text(row, field)}"
        }
      }
    </data_table.Table>
    <data_table.Footer table={@table}/>
  </div>
}

pub view VerdictBadge(verdict: Verdict, aside: Reason?) {
  <span class="badge {if aside is none { tone(verdict) } else { "" }}">{mark(verdict, aside)}</span>
}

table tone(verdict: Verdict) -> Literal {
  :waiting => ""
  :right   => "success"
  :wrong   => "danger"
  :missing => "warning"
}
