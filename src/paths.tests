import tasks
import extra/data_table { Query }
import server/scenarios { TestClient }
import ./main { play }
import ./outcomes
import ./roles
import ./scenes/accounts { invited, joined }
import ./scenes/advice { advise, put_aside, put_back, save_path }
import ./scenes/guides { publish_example }
import ./scenes/office { Office, open_office }

with scenarios

fn results(employee: TestClient, query: Query = Query {}) -> List<Text> {
  employee.send(Server.paths.mine(query)).rows.map(row => row.sent_to)
}

test "an employee's list has just their own paths, searched, sorted and paged" {
  play(() => {
    _ = publish_example()
    (ann, bo) = (joined("ann"), joined("bo"))
    _ = (
      save_path(ann, "Facilities"),
      save_path(ann, "Payroll", "My tax form"),
      save_path(ann, "Expenses"),
      save_path(bo, "Purchasing"),
    )
    expect results(ann) == ["Expenses", "Payroll", "Facilities"] and results(bo) == ["Purchasing"]
    expect results(ann, Query { search: "TAX" }) == ["Payroll"]
    expect results(ann, Query { sort: "sent_to" }) == ["Expenses", "Facilities", "Payroll"]
    expect results(ann, Query { page: 2, page_size: 2 }) == ["Facilities"]
  })
}

// This writes the body by hand, since a caller needn't keep to the query's type.
fn status_of(reader: TestClient, list: Str, part: Str, text: Str) -> Int {
  pile = if list == "outcomes/list" { `"pile": "waiting",` } else { "" }
  reader.post("/_calls/{list}", "\{{pile} \"query\": \{\"{part}\": \"{text}\"}}").status()
}

test "a list refuses a search or an order that's long enough to tie up the server" {
  play(() => {
    ada = invited("ada", :adviser)
    for list in ["paths/mine", "outcomes/list"] {
      for (part, separator) in [("search", " "), ("sort", ",")] {
        flood = List.filled_by(2_000, i => "a{i}").join(separator)
        expect status_of(ada, list, part, flood[..200]) == 200
        expect status_of(ada, list, part, flood) == 400
      }
    }
  })
}

test "only an adviser can open someone else's path, and nobody else can withdraw it" {
  play(() => {
    _ = publish_example()
    ann = joined("ann")
    id = save_path(ann, "Payroll")
    for role in roles.Role.all {
      other = invited("other-{role.name}", role)
      expect other.post_call(Server.paths.one(id)).status()
        == if role is :adviser { 200 } else { 404 }
      expect other.send(Server.paths.withdraw(id)) fails e and e.kind is :not_found
    }

    ann.send(Server.paths.withdraw(id))
    expect results(ann).is_empty()
  })
}

test "a path that stops short, runs on or has no edition isn't saved" {
  play(() => {
    _ = publish_example()
    ann = joined("ann")
    attempts: List<(Int, Route)> = [(1, []), (1, [1]), (1, [3, 0]), (1, [-1]), (0, [3]), (2, [3])]
    for (edition, route) in attempts {
      expect ann.send(Server.paths.save(edition, route, "")) fails e
        and e.message.contains("don't lead to a service")
    }
  })
}

test "one account can't fill the advisers' queue" {
  set_time_limit(2m)
  play(() => {
    Office { ann, ada, .. } = open_office()
    for _ in 0..210 { _ = ann.post_call(Server.paths.save(1, [3], "")) }
    _ = save_path(joined("bo"), "Payroll")
    expect ada.send(Server.outcomes.waiting_count()) == 201
  })
}

test "saves that race can't pass the limit, and an outcome or a withdrawal makes room" {
  set_time_limit(2m)
  play(() => {
    Office { ann, ada, .. } = open_office()
    ids = List.filled_by(200, _ => ann.send(Server.paths.save(1, [3], "")))
    advise(ada, ids[0], :offered("Payroll"))
    ann.send(Server.paths.withdraw(ids[1]))
    replies = tasks.map_index(4, _ => ann.post_call(Server.paths.save(1, [3], "")))
    expect replies.map(reply => reply.status()).sorted() == [200, 200, 400, 400]
    expect replies.count(reply => reply.contains("200 paths waiting")) == 2
  })
}

test "a path that's set aside frees a place, and can be brought back past the limit" {
  set_time_limit(2m)
  play(() => {
    Office { ann, ada, .. } = open_office()
    saving = Server.paths.save(1, [3], "")
    ids = List.filled_by(200, _ => ann.send(saving))
    expect ann.send(saving) fails e and e.message.contains("200 paths waiting")
    put_aside(ada, ids[0])
    _ = ann.send(saving)
    expect ann.send(saving) fails e and e.message.contains("200 paths waiting")

    put_back(ada, ids[0])
    expect ada.send(Server.outcomes.waiting_count()) == 201
    ann.send(Server.paths.withdraw(ids[1]))
    expect ann.send(saving) fails e and e.message.contains("200 paths waiting")
    ann.send(Server.paths.withdraw(ids[2]))
    _ = ann.send(saving)
  })
}

test "a path is saved once, even if the server crashes or its disk fails" {
  play(() => {
    _ = publish_example()
    ann = joined("ann")
    same_call = ann.with_header("idempotency-key", "first-path")
    _ = simulate(() => same_call.post_call(Server.paths.save(1, [3], "")))
    _ = same_call.send(Server.paths.save(1, [3], ""))
    expect results(ann) == ["Facilities"]
  })
}
