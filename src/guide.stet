// The published guide, which everyone who is signed in may read.
import calls
import server/backend { User }
import ../share/tree { Node }
import ./state { State }

pub data Guide { edition: Int, root: Node, is_latest: Bool }

// Gives the edition with this number, or else the latest. It's none until one has been published.
export query published(_: User, db: State, edition: Int?) -> Guide? {
  if db.latest_edition() == 0 { return none }
  number = edition else db.latest_edition()
  saved = db.editions.get(number) else fail calls.not_found("The guide has no such edition.")
  Guide { edition: number, root: saved.root, is_latest: number == db.latest_edition() }
}
