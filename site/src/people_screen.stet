// The coordinators' list of accounts. For anyone else the query is refused, and they get the error
// page.
import fields
import icons { Icon }
import extra/data_table { DataTable, column }
import widgets/dialog
import widgets/menus { Menu, MenuItem }
import widgets/toasts
import ../../src/account
import ../../src/people { Person }
import ../../src/roles { Role }
import ./layout { Field, Heading, Shell }

table title_of(role: Role) -> Str {
  :observer    => "Observer"
  :coordinator => "Coordinator"
  :admin       => "Admin"
}

data PersonRow { id: Text, name: Text, email: Text, role: Text, status: Text }

PersonRow is fields.Fields

fn PersonRow.new(person: Person) -> PersonRow {
  Person { id, name, email, role, is_disabled, is_invited, .. } = person
  status = if is_disabled { "Disabled" } else if is_invited { "Invited" } else { "Active" }
  PersonRow { id, name, email, role: title_of(role), status }
}

view PeopleScreen() at "/people" in Shell {
  live everyone = await Server.people.list()
  live me = await Server.account.me()
  var is_inviting = false
  live columns = [
    column("name", "Name"),
    column("email", "Email"),
    column("role", "Role", filter: true),
    column("status", "Status", filter: true),
    data_table.actions_column("Actions"),
  ]
  live table = data_table.table(
    @everyone.map(it => PersonRow(it)),
    row => row.id,
    @columns,
    default_sort: "name",
  )

  <Heading
    title="People"
    detail="Coordinators review trips and set requirements. Admins also give out roles."
  >
    <button class="primary" on.click={@is_inviting = true}>
      <Icon name={icons.plus}/>"Invite someone"
    </button>
  </Heading>
  <DataTable table={@table} label="People">
    view cell(row, field) {
      if field == "name" {
        <a href="/roster/{row.id}">{row.name}</a>
      } else if field != "actions" {
        "{@table.cell_text(row, field)}"
      } else if @everyone.first_where(it => it.id == row.id and it.may_change) is some(person) {
        <PersonMenu person={person} is_admin={@me.is_admin}/>
      }
    }
  </DataTable>
  if @is_inviting {
    <InviteDialog is_admin={@me.is_admin} on.close={@is_inviting = false}/>
  }
}

view PersonMenu(person: Person, is_admin: Bool) {
  <Menu class="ghost icon" aria-label="Manage {person.email}">
    view label() { <Icon name={icons.ellipsis}/> }
    for role in Role.all.filter(it => is_admin and it != person.role) key role {
      <MenuItem on.click={await Server.people.set_role(person.id, role)}>
        "Make {role.name}"
      </MenuItem>
    }
    <MenuItem on.click={await Server.people.set_disabled(person.id, not person.is_disabled)}>
      if person.is_disabled { "Enable" } else { "Disable" }
    </MenuItem>
    if person.is_invited {
      <MenuItem on.click={await Server.people.withdraw(person.id)}>
        "Withdraw the invitation"
      </MenuItem>
    }
  </Menu>
}

view InviteDialog(is_admin: Bool, on.close) {
  <dialog.Dialog aria-label="An invitation" on.close={on.close()}>
    <form
      on.submit={
        await Server.people.invite(form)
        toasts.show("The invitation is on its way.", kind: :success)
        on.close()
      }
    >
      <h2>"Invite someone"</h2>
      <Field label="Their name" name="name" required autocomplete="off"/>
      <Field label="Their email" name="email" type="email" required autocomplete="off"/>
      <label>
        "Their role"
        <select name="role">
          for role in Role.all.filter(it => is_admin or it is :observer) key role {
            <option value={role}>{title_of(role)}</option>
          }
        </select>
      </label>
      if is_admin {
        <p class="muted">"An admin can demote or disable any other admin, including you."</p>
      }
      <footer>
        <button type="button" on.click={on.close()}>"Cancel"</button>
        <button class="primary">"Invite"</button>
      </footer>
    </form>
  </dialog.Dialog>
}
