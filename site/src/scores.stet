// How the ranking's figures are worded and drawn.
import ../../src/ranking { Score, Turn }

pub fn people(count: Int) -> Text { count.with_noun("person", "people") }

// Rounds to the nearest whole percent.
pub fn percent(part: Int, whole: Int) -> Int {
  if whole == 0 { 0 } else { (200 * part + whole) / (2 * whole) }
}

// The bar is full at `full` people.
pub view ScoreBar(score: Score, full: Int) {
  <div class="score" class.harmless={score.misled == 0}>
    <p><strong>"{score.misled}"</strong> " misled"</p>
    <div class="track"><div class="bar" style.width="{percent(score.misled, full)}%"></div></div>
    <small class="muted">
      if score.reached == 0 {
        "No outcomes yet"
      } else {
        "{percent(score.misled, score.reached)}% of {people(score.reached)}"
      }
    </small>
  </div>
}

pub view WrongTurn(turn: Turn) {
  <p class="turn">
    "{people(turn.people)} answered "
    <b class="took">"“{turn.took}”"</b>
    " but needed "
    <b class="needed">"“{turn.needed}”"</b>
  </p>
}
