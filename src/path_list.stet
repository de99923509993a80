// Searches, sorts and pages a table of saved paths.
import fields
import text_search
import extra/data_table { ServerPage }
import ../share/aside { Reason, mark }
import ../share/list_query { ListQuery }
import ../share/verdict { Verdict, verdict_on }
import ./access { PathRecord }
import ./account
import ./state { State }

pub data PathRow {
  key id: Text,
  employee: Text,
  email: Text?,  // only in Review
  note: Text,
  sent_to: Text,
  needed: Text,
  verdict: Verdict,
  aside: Reason?,
  saved_at: Moment,
}

pub PathRow is fields.Fields

pub fn page(
  db: State,
  records: [PathRecord],
  query: ListQuery,
  usual_order: Str = "-saved_at",
) -> ServerPage<PathRow> {
  claim every row in result.rows {
    any record in records { record.id == row.id and record.owner_email == row.email }
  }

  query.page_of(matching_rows(db, records, query, usual_order))
}

fn matching_rows(
  db: State,
  records: [PathRecord],
  query: ListQuery,
  usual_order: Str,
) -> List<PathRow> {
  claim every row in result {
    any record in records { record.id == row.id and record.owner_email == row.email }
  }

  words = query.search_words()
  var rows = records.map(record => row_for(db, record))
  rows.retain(row => words.all(word => mentions(row, word)))

  order = query.order(usual_order)
  rows.sort_by(row => (sort_text(row, order.field), row.saved_at))
  if order.is_descending { rows.reverse() }
  rows
}

fn row_for(db: State, record: PathRecord) -> PathRow {
  claim result.id == record.id and result.email == record.owner_email

  path = record.path
  PathRow {
    id: record.id,
    employee: account.name_of(db, record.owner_id),
    email: record.owner_email,
    note: path.note,
    sent_to: db.service_name(path.edition, path.route),
    needed: record.outcome.map(it => db.name_of_need(path.edition, it.need)) else "",
    verdict: verdict_on(path.route, record.outcome?.need),
    aside: record.aside,
    saved_at: path.saved_at,
  }
}

fn mentions(row: PathRow, word: Str) -> Bool {
  text_search.contains(
    "{row.employee} {row.email else ""} {row.note} {row.sent_to} {row.needed}",
    word,
  )
}

fn sort_text(row: PathRow, field: Str) -> Text {
  match field {
    "employee" => text_search.fold(row.employee)
    "sent_to" => text_search.fold(row.sent_to)
    "needed" => text_search.fold(row.needed)
    "verdict" => mark(row.verdict, row.aside)
    "aside" => row.aside?.label else ""
    else => ""
  }
}
