// Where an adviser sets a path aside, or brings it back.
import calls
import router
import widgets/toasts
import ../../share/aside { Reason, why_wrong_stays }
import ../../share/verdict { verdict_on }
import ../../src/outcomes
import ../../src/paths { PathDetail }

// It's one form in every state, so that a refusal stays on screen beside what has changed.
pub view AsideForm(path: PathDetail) {
  var chosen = ""
  live decision = calls.deciding_on(path.revision)

  <form
    class="card"
    on.submit={
      if path.aside is none {
        reason = Reason.from_name(@chosen) else fail calls.invalid("Choose a reason.")
        await Server.outcomes.set_aside(path.id, @decision.seen, reason)
        toasts.show("Set {path.employee}'s path aside.", kind: :success)
        router.push("/review")
      } else {
        await Server.outcomes.bring_back(path.id, @decision.seen)
        toasts.show("Brought {path.employee}'s path back.", kind: :success)
      }
    }
  >
    if path.aside is some(reason) {
      <p>"It's set aside as “{reason.label}”. Recording its outcome would end that."</p>
      <footer><button>"Bring it back"</button></footer>
    } else if verdict_on(path.route, path.advice?.need) is :wrong {
      <p class="muted">{why_wrong_stays}</p>
    } else {
      <div>
        <label>
          "Reason to set it aside"
          <select value={edit @chosen}>
            <option value="">"Choose one"</option>
            for reason in Reason.all { <option value={reason.name}>{reason.label}</option> }
          </select>
        </label>
        <small class="muted">
          "Its owner will read this. The path won't count in Review or the ranking."
        </small>
      </div>
      <footer><button>"Set it aside"</button></footer>
    }
  </form>
}
