// The admins' list of accounts. For anyone else the query is refused, and they get the error page.
import extra/data_table { DataTable }
import widgets/menus { Menu, MenuItem }
import ../../src/people { Person }
import ../../src/roles { Role }
import ./layout { Field, Shell }

// The addresses whose invitations went with their sender. They're listed nowhere else, so this
// outlasts a visit to another screen.
var withdrawn: List<Text> = []

view PeopleScreen() at "/people" in Shell {
  live everyone = await Server.people.list()
  live columns = [
    data_table.column("name", "Name"),
    data_table.column("email", "Email"),
    data_table.column("role", "Role", filter: true),
    data_table.actions_column("Actions", width: 110),
  ]
  live table = data_table.table(@everyone, person => person.id, @columns, default_sort: "name")

  <title>"People"</title>
  <header>
    <hgroup>
      <h1>"People"</h1>
      <p>
        "Advisers see everyone's saved paths and record outcomes. Editors and admins write the guide."
      </p>
    </hgroup>
  </header>
  <div class="pair">
    <div class="stack">
      <DataTable table={@table} label="Accounts">
        view cell(person, field) {
          match field {
            "name" => <div class="row person" style.--gap=".25rem .5rem">
              <span>"{person.name} "</span>
              if person.is_invited { <span class="badge">"Invited"</span> }
              if person.is_disabled { <span class="badge danger">"Disabled"</span> }
            </div>
            "actions" => if person.may_change { <PersonMenu person={person}/> }
            else => "{@table.cell_text(person, field)}"
          }
        }
      </DataTable>
    </div>
    <div class="stack">
      // Each new notice takes the focus, which brings it into view.
      if not @withdrawn.is_empty() { <WithdrawnNotice key={@withdrawn.size}/> }
      <InviteForm/>
    </div>
  </div>
}

view PersonMenu(person: Person) {
  <Menu class="small" aria-label="Change {person.email}">
    view label() { "Change" }
    for role in Role.all.filter(it => it != person.role) key role {
      <MenuItem on.click={report_withdrawn(await Server.people.set_role(person.id, role))}>
        "Make {role.name}"
      </MenuItem>
    }
    <MenuItem
      on.click={report_withdrawn(
        await Server.people.set_disabled(person.id, not person.is_disabled)
      )}
    >
      if person.is_disabled { "Enable" } else { "Disable" }
    </MenuItem>
    if person.is_invited {
      <MenuItem on.click={await Server.people.withdraw(person.id)}>"Withdraw invitation"</MenuItem>
    }
  </Menu>
}

fn report_withdrawn(addresses: [Text]) {
  @withdrawn += addresses.filter(it => not @withdrawn.has(it))
}

// This isn't a toast, since a long one would cover the form that invites these people again.
view WithdrawnNotice() {
  <div class="card stack" role="alert" tabindex="-1" autofocus>
    <h2>"Invitations withdrawn"</h2>
    <p>"The admin who sent these has been removed. Invite any real colleagues again."</p>
    <ul class="withdrawn">
      for address in @withdrawn { <li>{address}</li> }
    </ul>
    <div><button on.click={@withdrawn = []}>"Dismiss"</button></div>
  </div>
}

view InviteForm() {
  <form
    class="card"
    on.submit={
      await Server.people.invite(form)
      form.reset()
    }
  >
    <h2>"Invite someone"</h2>
    <Field label="Their name" name="name" required autocomplete="off"/>
    <Field label="Their email" name="email" type="email" required autocomplete="off"/>
    <label>
      "Their role"
      <select name="role">
        for role in Role.all key role { <option value={role}>{role.name}</option> }
      </select>
    </label>
    <p class="muted">"An admin can demote or disable any other admin, including you."</p>
    <button class="primary">"Invite"</button>
  </form>
}
