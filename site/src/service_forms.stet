// The forms that add a service to the draft, and change one.
import drafts
import editing { Draft }
import widgets/toasts
import ../../share/tree { Service }
import ../../src/drafting
import ./layout { Field }

pub view NewServiceForm(place_id: Str) {
  var draft = Draft<Service>.blank()

  <form
    edits={edit @draft}
    key={place_id}
    on.submit={await Server.drafting.add_service(place_id, form)}
  >
    <ServiceFields service={edit @draft}/>
    <drafts.Autosave name="new service {place_id}"/>
    <footer><button class="primary">"Add service"</button></footer>
  </form>
}

// Unsaved typing is kept under the service's name, since another service may take its place. The
// form has a fixed key so that its typing follows a move, and each place has its own panel.
pub view ServiceEditor(place_id: Str, service: Service) {
  var draft = Draft.of(service)

  <form
    edits={edit @draft}
    key={1}
    on.submit={
      await Server.drafting.change_service(place_id, form)
      toasts.show("Saved to the draft.", kind: :success)
    }
  >
    <ServiceFields service={edit @draft}/>
    <drafts.Autosave name="service {service.name}"/>
    <footer><button class="primary">"Save service"</button></footer>
  </form>
}

view ServiceFields(edit service: Draft<Service>) {
  <Field label="Service" value={edit @service.name} required/>
  <div>
    <label>"What it helps with" <textarea value={edit @service.description}></textarea></label>
  </div>
  <Field label="How to reach it" value={edit @service.contact}/>
}
