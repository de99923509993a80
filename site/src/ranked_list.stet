// Questions in the order of how many people they misled.
import ../../src/ranking { RankedQuestion }
import ./scores { ScoreBar, WrongTurn, people }
import ./situation_list { SituationList }

// A trial's questions have no screens of their own, so all their wrong turns are listed here.
pub view RankedList(questions: [RankedQuestion], is_trial: Bool = false) {
  <ol class="ranking">
    for question in questions {
      current = question.current
      <li>
        <span class="rank">
          if current.score.misled > 0 { "{question.rank}" } else { "–" }
        </span>
        <div class="about">
          if is_trial {
            <span class="wording">{current.wording.text}</span>
            for i, turn in current.turns key i { <WrongTurn turn={turn}/> }
          } else {
            <a class="wording" href="/ranking/{question.id}">{current.wording.text}</a>
            if current.turns.first() is some(turn) { <WrongTurn turn={turn}/> }
          }
          <SituationList situations={current.situations}/>
          if question.previous is some(previous) {
            <p class="previous muted">
              <span class="badge primary">"Wording {current.number}"</span>
              " The one before misled {previous.misled} of {people(previous.reached)}."
            </p>
          }
        </div>
        <div class="figures"><ScoreBar score={current.score} is_trial={is_trial}/></div>
      </li>
    }
  </ol>
}
