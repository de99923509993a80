// How scenes save paths, advise on them and share their situations.
import calls { Seen }
import extra/data_table { Query }
import server/scenarios { TestClient }
import ../../share/aside { Reason }
import ../../share/outline
import ../../share/tree { Node, Route }
import ../../share/verdict { Need }
import ../guide
import ../outcomes { Pile }
import ../paths
import ../revisions { PathRevision }
import ../situations { SituationDetail }

pub fn route_to(root: Node, service: Str) -> Route {
  outline.destinations(root).first_where(it => it.service.name == service)?.route
    else panic("no such service")
}

// Saves the path to a service in the latest edition, and returns its id.
pub fn save_path(employee: TestClient, service: Str, note: Str = "") -> Text {
  latest = employee.send(Server.guide.published(none)) else panic("nothing is published")
  employee.send(Server.paths.save(latest.edition, route_to(latest.root, service), note))
}

// A `Need`, with the service's name in place of its route.
pub type Needed = offered(Text) | missing(Text)

// Records, or corrects, which service someone needed.
pub fn advise(adviser: TestClient, id: Str, needed: Needed, situation: Str = "", reply: Str = "") {
  need: Need = match needed {
    :offered(name) => :offered(route_to(adviser.send(Server.paths.one(id)).root, name))
    :missing(name) => :missing(name)
  }

  record_need(adviser, id, need, situation, reply)
}

// For a model, which works out its own routes.
pub fn record_need(adviser: TestClient, id: Str, need: Need, situation: Str, reply: Str = "") {
  seen = Seen.of(adviser.send(Server.paths.one(id)).advice?.revision else 0)
  adviser.send(Server.outcomes.record(id, seen, need, situation, reply))
}

// For a scene that sends the call itself, to race it or to see it refused.
pub fn first_outcome(id: Str, need: Need) -> calls.ExportCall<()> {
  Server.outcomes.record(id, Seen.of(0), need, "", "")
}

pub fn seen_path(adviser: TestClient, id: Str) -> Seen<PathRevision> {
  Seen.of(adviser.send(Server.paths.one(id)).revision)
}

pub fn put_aside(adviser: TestClient, id: Str, reason: Reason = :duplicate) {
  adviser.send(Server.outcomes.set_aside(id, seen_path(adviser, id), reason))
}

pub fn put_back(adviser: TestClient, id: Str) {
  adviser.send(Server.outcomes.bring_back(id, seen_path(adviser, id)))
}

// The ids under Waiting, Recorded and Set aside.
pub fn piles(adviser: TestClient, search: Str = "") -> List<List<Text>> {
  Pile.all.map(
    pile => adviser.send(Server.outcomes.list(pile, Query { search })).rows.map(it => it.id)
  )
}

pub const hotel = "I paid for a hotel on a work trip."

pub fn words_on(reader: TestClient, path_id: Str) -> Text? {
  reader.send(Server.paths.one(path_id)).situation?.words
}

pub fn situation_on(reader: TestClient, path_id: Str) -> SituationDetail {
  reader.send(Server.paths.one(path_id)).situation else panic("it has no situation")
}

pub fn share(owner: TestClient, path_id: Str, is_shared: Bool = true) {
  owner.send(Server.situations.answer(path_id, Seen.of(situation_on(owner, path_id)), is_shared))
}

// Saves a path that went wrong, and shares its situation. Returns the path's id.
pub fn share_new(
  owner: TestClient,
  adviser: TestClient,
  sent_to: Str,
  needed: Needed,
  words: Str,
) -> Text {
  id = save_path(owner, sent_to)
  advise(adviser, id, needed, words)
  share(owner, id)
  id
}
