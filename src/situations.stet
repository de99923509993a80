// What people came about. An adviser writes a situation along with an outcome.
import calls
import unicode
import server/private_rows { Private }
import ../share/situation { SituationText }
import ../share/verdict { Need, verdict_on }
import ./access { PathRecord }
import ./flaws
import ./state { Situation, State }

// Saves what an adviser typed. `saved` is the path as it was before they recorded `need`.
pub fn write(edit db: State, saved: PathRecord, need: Need, typed: SituationText) {
  words = words_in(typed) else {
    db.situations.remove(saved.id)
    return
  }

  if verdict_on(saved.path.route, need) is :right {
    fail calls.invalid("A right result can't have a situation.")
  }

  db.situations.put(saved.id, Private(saved.owner_id, Situation { words }))
}

// Returns none if there's nothing to see in it.
fn words_in(typed: SituationText) -> SituationText? {
  if flaws.name_key(typed).is_empty() { return none }
  SituationText.of(unicode.trim(typed)) else panic("trimming makes nothing longer")
}
