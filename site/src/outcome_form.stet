// The form in which an adviser records an outcome, or corrects one.
import calls
import widgets/combobox { Combobox }
import ../../share/outline
import ../../share/service_search
import ../../share/situation { Consent }
import ../../share/tree { ServiceName }
import ../../share/verdict { Need, Verdict, verdict_on }
import ../../src/outcomes
import ../../src/paths { PathDetail }

// What the adviser has chosen so far. The screen keeps it, so that it can draw the correct path.
pub data Entry {
  verdict: Verdict = :waiting,
  service: Text = "",
  missing: Text = "",
  situation: Text? = none,  // Until they edit it, its field follows what's saved.
}

pub fn Entry.new(path: PathDetail) -> Entry {
  verdict = verdict_on(path.route, path.advice?.need)
  match path.advice?.need {
    some(:offered(route)) if verdict is :wrong => Entry {
      verdict,
      service: path.root.service_at(route).name,
    }
    some(:missing(name)) => Entry { verdict, missing: name }
    else => Entry { verdict }
  }
}

// Returns none until the entry is complete.
pub fn Entry.need(self, path: PathDetail) -> Need? {
  match @verdict {
    :waiting => none
    :right => :offered(path.route)
    :wrong => :offered(
      try outline.destinations(path.root).first_where(it => it.service.name == @service)?.route
    )
    :missing => :missing(try ServiceName.of(@missing.trim()))
  }
}

pub view OutcomeForm(path: PathDetail, edit entry: Entry, on.save, on.cancel) {
  live decision = calls.deciding_on(path.advice?.revision else 0)
  live words = @entry.situation else path.situation?.words else ""

  <form
    class="card"
    on.submit={
      need = @entry.need(path) else fail calls.invalid("Choose the service that they needed.")
      await Server.outcomes.record(path.id, @decision.seen, need, form)
      on.save()
    }
  >
    <fieldset>
      <legend>"Which service did {path.employee} really need?"</legend>
      <Choice verdict={:right} chosen={edit @entry.verdict}>
        "{path.root.service_at(path.route).name}, as the guide said"
      </Choice>
      <Choice verdict={:wrong} chosen={edit @entry.verdict}>"Another service in the guide"</Choice>
      <Choice verdict={:missing} chosen={edit @entry.verdict}>
        "One that the guide didn't offer"
      </Choice>
    </fieldset>
    if @entry.verdict is :wrong { <ServicePicker path={path} name={edit @entry.service}/> }
    if @entry.verdict is :missing {
      <div>
        <label>
          "Missing service" <input value={edit @entry.missing} maxlength="60" required/>
        </label>
        <small class="muted">"Editors will read this, so leave out anything personal."</small>
      </div>
    }
    if @entry.verdict is :wrong | :missing {
      <div>
        <label>
          "Situation (optional)"
          // A textarea's own text has its line endings changed, which would count as new words.
          <textarea
            name="situation"
            value={@words}
            form-value={@words}
            on.input={@entry.situation = value}
          ></textarea>
        </label>
        <small class="muted">
          "Say what they came about, such as “I paid for a hotel on a work trip.” Name nobody, since editors and colleagues may read it if {path.employee} shares it."
        </small>
      </div>
      if path.situation?.consent == Consent.given {
        <p class="muted">
          "Changing its words or the needed service ends the sharing, and takes it out of every trial."
        </p>
      }
    } else {
      <input type="hidden" name="situation" value=""/>
      if path.situation is not none {
        <p class="muted">"Recording a right result removes the situation."</p>
      }
    }
    <div>
      <label>
        "Reply (optional)" <textarea name="reply" value={path.advice?.reply else ""}></textarea>
      </label>
    </div>
    <footer>
      <button type="button" on.click={on.cancel()}>"Cancel"</button>
      <button class="primary">"Record outcome"</button>
    </footer>
  </form>
}

view Choice(verdict: Verdict, edit chosen: Verdict, children: view()) {
  <label>
    <input type="radio" name="verdict" checked={@chosen == verdict} on.change={@chosen = verdict}/>
    children()
  </label>
}

view ServicePicker(path: PathDetail, edit name: Text) {
  live others =
    outline.destinations(path.root).filter(it => it.route != path.route).map(it => it.service)
  live matches = service_search.matching(@others, @name)

  <Combobox
    aria-label="Service needed"
    placeholder="Search the services"
    text={@name}
    options={@matches}
    mode={:auto_highlight}
    no_options="The guide offered them no such service."
    on.input={@name = value}
    on.pick={@name = value.name}
  >
    view row(service) {
      <div style.padding-block=".3rem">
        <div>{service.name}</div> <small class="muted">{service.description}</small>
      </div>
    }
  </Combobox>
}
