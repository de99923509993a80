// A path's situation. Its owner shares or declines it here, and an adviser reads their answer.
import calls
import ../../share/situation { Consent }
import ../../src/situations { SituationDetail }

pub view SituationCard(path_id: Str, situation: SituationDetail, is_own: Bool) {
  <section class="card stack situation-card">
    <div class="row">
      <h2>"The situation, in the adviser's words"</h2>
      <span class="badge {tone(situation.consent)}">{label(situation.consent)}</span>
    </div>
    <p class="remark lead">{situation.words}</p>
    if is_own { <SharingChoice path_id={path_id} situation={situation}/> }
  </section>
}

view SharingChoice(path_id: Str, situation: SituationDetail) {
  live decision = calls.deciding_on(situation)

  <p>"Sharing this helps the editors find better words for the guide. While it's shared:"</p>
  <ul>
    <li>
      "Editors, admins and advisers read these words and the service that you needed, under the question that misled you or the missing service."
    </li>
    <li>"Other employees may be shown these words alone, to try out a draft of the guide."</li>
    <li>
      "Only advisers know that it's yours, or see your path, your note or the reply. But the words themselves could point to you."
    </li>
  </ul>
  <p class="muted">
    "Otherwise only you and the advisers see it. You can change your mind at any time, and stopping takes it out of every trial for good."
  </p>
  <div class="row">
    if situation.consent is not :given {
      <button
        class="primary"
        on.click={await Server.situations.answer(path_id, @decision.seen, true)}
      >
        "Share it"
      </button>
    }
    if situation.consent is not :declined {
      <button on.click={await Server.situations.answer(path_id, @decision.seen, false)}>
        if situation.consent is :given { "Stop sharing" } else { "Decline" }
      </button>
    }
  </div>
}

table label(consent: Consent) -> Str {
  :awaited  => "Awaiting an answer"
  :given    => "Shared"
  :declined => "Not shared"
}

table tone(consent: Consent) -> Literal {
  :awaited  => "warning"
  :given    => "success"
  :declined => ""
}
