// The coordinators' list of accounts. For anyone else the query is refused, and they get the error
// page.
import editing { Draft }
import fields
import icons { Icon }
import extra/data_table { DataTable, column }
import widgets/dialog
import widgets/menus { Menu, MenuItem }
import widgets/toasts
import ../../src/account
import ../../src/people { Person }
import ../../src/roles { Role }
import ./layout { Field, Heading, Shell }

table title_of(role: Role) -> Str {
  :observer    => "Observer"
  :coordinator => "Coordinator"
  :admin       => "Admin"
}

table status_of(is_disabled: Bool, is_invited: Bool, is_waiting: Bool) -> Str {
  true | _    | _    => "Disabled"
  _    | true | true => "Invited, waiting"
  _    | true | _    => "Invited"
  _    | _    | true => "Waiting"
  _    | _    | _    => "Active"
}

data PersonRow { id: Text, name: Text, email: Text, role: Text, status: Text, is_waiting: Bool }

PersonRow is fields.Fields

fn PersonRow.new(person: Person) -> PersonRow {
  Person { id, name, email, role, is_disabled, is_invited, is_waiting, .. } = person
  status = status_of(is_disabled, is_invited, is_waiting)
  PersonRow { id, name, email, role: title_of(role), status, is_waiting }
}

view PeopleScreen() at "/people" in Shell {
  live everyone = await Server.people.list()
  live me = await Server.account.me()
  var is_inviting = false
  var admitting: Person? = none
  var renaming_id: Text? = none
  live columns = [
    column("name", "Name", cell_class: "wrap"),
    column("email", "Email", cell_class: "wrap"),
    column("role", "Role", filter: true),
    column("status", "Status", filter: true),
    column("is_waiting", "Waiting", hidden: true, searchable: false),
    data_table.actions_column("Actions"),
  ]
  live table = data_table.table(
    @everyone.map(it => PersonRow(it)),
    row => row.id,
    @columns,
    default_sort: "-is_waiting,name",
  )

  <Heading
    title="People"
    detail="Coordinators review trips and set requirements. Admins also admit people and give out roles."
  >
    <button class="primary" on.click={@is_inviting = true}>
      <Icon name={icons.plus}/>"Invite someone"
    </button>
  </Heading>
  <DataTable table={@table} label="People">
    view cell(row, field) {
      if field == "name" {
        <a href="/roster/{row.id}">{row.name}</a>
      } else if field != "actions" {
        "{@table.cell_text(row, field)}"
      } else if @everyone.first_where(it => it.id == row.id) is some(person)
          and has_menu(person, @me.is_admin) {
        <PersonMenu
          person={person}
          is_admin={@me.is_admin}
          on.admit={@admitting = person}
          on.rename={@renaming_id = person.id}
        />
      }
    }
  </DataTable>
  if @is_inviting {
    <InviteDialog is_admin={@me.is_admin} on.close={@is_inviting = false}/>
  }
  if @admitting is some(person) {
    <AdmitDialog person={person} on.close={@admitting = none}/>
  }
  if @everyone.first_where(it => it.id == @renaming_id) is some(person) {
    <RenameDialog person={person} on.close={@renaming_id = none}/>
  }
}

// All that a coordinator can do with a disabled account is to withdraw its invitation.
fn has_menu(person: Person, is_admin: Bool) -> Bool {
  person.may_change and (is_admin or not person.is_disabled or person.is_invited)
}

view PersonMenu(person: Person, is_admin: Bool, on.admit, on.rename) {
  <Menu class="ghost icon" aria-label="Manage {person.email}">
    view label() { <Icon name={icons.ellipsis}/> }
    if is_admin and person.is_waiting {
      <MenuItem on.click={on.admit()}>"Admit…"</MenuItem>
    } else if is_admin {
      <MenuItem on.click={on.rename()}>"Rename…"</MenuItem>
    }
    for role in Role.all.filter(it => is_admin and person.is_admitted and it != person.role)
        key role {
      <MenuItem on.click={await Server.people.set_role(person.id, role)}>
        "Make {role.name}"
      </MenuItem>
    }
    if is_admin or not person.is_disabled {
      <MenuItem on.click={await Server.people.set_disabled(person.id, not person.is_disabled)}>
        if person.is_disabled { "Enable" } else { "Disable" }
      </MenuItem>
    }
    if person.is_invited {
      <MenuItem on.click={await Server.people.withdraw(person.id)}>
        "Withdraw the invitation"
      </MenuItem>
    }
  </Menu>
}

// `person` is as they were when this opened, so they can't change the name that's being confirmed.
view AdmitDialog(person: Person, on.close) {
  <dialog.Dialog aria-label="Admit an account" on.close={on.close()}>
    // allow(unchecked-edit): The admin's name is meant to win, and a second admission is refused.
    <form
      on.submit={
        await Server.people.admit(person.id, form)
        on.close()
      }
    >
      <h2>"Admit an account"</h2>
      <p class="written">{person.email}</p>
      <Field label="Their name" name="name" value={person.name} required autocomplete="off"/>
      <p class="muted">
        "Check whose address this is, and that they have no other account. The roster will show this name."
      </p>
      <footer>
        <button type="button" on.click={on.close()}>"Cancel"</button>
        <button class="primary">"Admit"</button>
      </footer>
    </form>
  </dialog.Dialog>
}

view RenameDialog(person: Person, on.close) {
  var draft = Draft.of(person.name)

  <dialog.Dialog aria-label="Rename an account" on.close={on.close()}>
    <form
      edits={edit @draft}
      key={person.id}
      on.submit={
        await Server.people.rename(person.id, form)
        on.close()
      }
    >
      <h2>"Rename an account"</h2>
      <p class="written">{person.email}</p>
      <Field label="Their name" value={edit @draft} required autocomplete="off"/>
      <footer>
        <button type="button" on.click={on.close()}>"Cancel"</button>
        <button class="primary">"Rename"</button>
      </footer>
    </form>
  </dialog.Dialog>
}

view InviteDialog(is_admin: Bool, on.close) {
  <dialog.Dialog aria-label="An invitation" on.close={on.close()}>
    <form
      on.submit={
        await Server.people.invite(form)
        toasts.show("The invitation is on its way.", kind: :success)
        on.close()
      }
    >
      <h2>"Invite someone"</h2>
      <Field label="Their name" name="name" required autocomplete="off"/>
      <Field label="Their email" name="email" type="email" required autocomplete="off"/>
      <label>
        "Their role"
        <select name="role">
          for role in Role.all.filter(it => is_admin or it is :observer) key role {
            <option value={role}>{title_of(role)}</option>
          }
        </select>
      </label>
      if is_admin {
        <p class="muted">"An admin can demote or disable any other admin, including you."</p>
      } else {
        <p class="muted">"They'll wait for an admin to admit them."</p>
      }
      <footer>
        <button type="button" on.click={on.close()}>"Cancel"</button>
        <button class="primary">"Invite"</button>
      </footer>
    </form>
  </dialog.Dialog>
}
