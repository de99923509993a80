// How the ranking's figures are worded and drawn.
import ../../src/ranking { Score, Turn }

pub fn people(count: Int) -> Text { count.with_noun("person", "people") }

// Rounds to the nearest whole percent.
pub fn percent(part: Int, whole: Int) -> Int {
  if whole == 0 { 0 } else { (200 * part + whole) / (2 * whole) }
}

pub view ScoreBar(score: Score, is_trial: Bool = false) {
  live rate = percent(score.misled, score.reached)

  <div class="score">
    if score.reached == 0 {
      <small class="muted">
        if is_trial { "No tries yet" } else { "No outcomes yet" }
      </small>
    } else if score.misled == 0 {
      <small class="success">"Misled 0 of {people(score.reached)}"</small>
    } else {
      <p><strong>"{score.misled}"</strong> " misled"</p>
      <div class="track"><div class="bar" style.width="{@rate}%"></div></div>
      <small class="muted">"{@rate}% of {people(score.reached)}"</small>
    }
  </div>
}

pub view WrongTurn(turn: Turn) {
  <p class="turn">
    "{people(turn.people)} answered "
    <b class="took">"“{turn.took}”"</b>
    " but needed "
    <b class="needed">"“{turn.needed}”"</b>
  </p>
}
