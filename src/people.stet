// What staff and admins do to other people's accounts. Each can change those of a lower rank, and
// admins can also demote or disable each other. Nobody can change their own, so an admin is always
// left.
//
// Nothing here sets a password or an address, since whoever can do that can sign in as anyone, and
// read what's private to them. People choose their own passwords, by a link that's mailed to them.
import calls { Edit }
import server/backend { After, Staff, Tx, User }
import server/members { Member }
import server/password_reset
import ./access
import ./account { UserName }
import ./account_mail
import ./roles { Role }
import ./state { database, State }

// If the role went to whoever joined first, a stranger could take over a new server. If no admin
// can sign in, a new ADMIN_EMAIL adds another, who can then disable the old ones.
pub fn add_first_admin() {
  members.add_admin_from_env_with(
    "ADMIN_EMAIL",
    "ADMIN_PASSWORD",
    database,
    Role.admin.rank(),
    (draft, admin) => {
      if draft.tx.role < Role.admin.rank() { panic("this change is the new admin's own") }
      draft.state.admit(admin.id, "Admin")
    },
  )
}

pub data Person {
  key id: Text,
  name: UserName,
  email: Text,
  role: Role,
  is_waiting: Bool,
  is_admitted: Bool,
  is_invited: Bool,
  is_disabled: Bool,
  may_change: Bool,
}

export query list(staff: Staff) -> List<Person> {
  user = User.of_staff(staff)
  database.members().list().items.map(member => Person {
    id: member.id,
    name: account.name_of(database.state(), member.id),
    email: member.name,
    role: roles.with_rank(member.role),
    is_waiting: is_waiting(database.state(), member),
    is_admitted: database.state().is_admitted(member.id),
    is_invited: member.invited,
    is_disabled: member.disabled,
    may_change: access.may_change_account(user, member),
  })
}

// Someone who was turned away isn't admitted, and isn't waiting either.
fn is_waiting(db: State, member: Member) -> Bool {
  not db.is_admitted(member.id) and not member.disabled
}

export query count_waiting(staff: Staff) -> Int {
  access.check_admin(staff)
  database.members().list().items.count(member => is_waiting(database.state(), member))
}

// They get the name that the admin confirmed, even if they've just changed their own.
export mutation admit(staff: Staff, edit db: State, edit tx: Tx, id: Text, name: UserName) {
  access.check_admin(staff)
  member = tx.members.get(id) else fail calls.not_found("There's no such account.")
  if not is_waiting(db, member) { fail calls.forbidden("That account is no longer waiting.") }
  db.admit(id, name)
}

export mutation rename(staff: Staff, edit db: State, id: Text, change: Edit<UserName>) -> UserName {
  access.check_admin(staff)
  name = change.over(db.names.get(id) else fail calls.not_found("There's no such account."))
  db.names.put(id, name)
  name
}

// Adds a member, and mails them a link. Until they've used it, inviting them again sends a new one.
// Checking the mail settings needs a port, which a transaction can't use. So this returns `After`,
// and Invitation's `save` is the transaction.
export mutation invite(_: Staff, name: UserName, email: Text, role: Role) -> After<Invitation, ()> {
  account_mail.check_can_send()
  After(Invitation { name, email, role })
}

data Invitation { name: UserName, email: Text, role: Role }

Invitation is backend.Change {
  fn save(self, staff: Staff, edit db: State, edit tx: Tx) {
    if @role is not :observer { access.check_admin(staff) }
    member = password_reset.invite(edit tx, @email, members.as_staff(staff), database)
    members.set_role(edit tx, member.id, @role.rank(), members.as_staff(staff), database)
    db.invited_by.put(member.id, tx.user_id)

    // A coordinator who sends an invitation again changes neither its name nor whether it waits.
    if access.is_admin(User.of_staff(staff)) {
      db.admit(member.id, @name)
    } else if not db.names.has(member.id) {
      db.add_waiting(member.id, @name)
    }
  }
}

export mutation withdraw(staff: Staff, edit db: State, edit tx: Tx, id: Text) {
  withdraw_invitation(staff, edit db, edit tx, id)
}

// Removes someone who hasn't accepted, which ends their link and frees their address.
fn withdraw_invitation(staff: Staff, edit db: State, edit tx: Tx, id: Str) {
  members.withdraw_invitation(edit tx, id, members.as_staff(staff), database)
  db.names.remove(id)
  db.unadmitted.remove(id)
  db.invited_by.remove(id)
}

// Otherwise someone who has lost their place could come back by another address of theirs.
fn withdraw_invitations_from(staff: Staff, edit db: State, edit tx: Tx, sender_id: Str) {
  for (id, invited_by) in db.invited_by.all().to_list() {
    if invited_by == sender_id and tx.members.get(id)?.invited == true {
      withdraw_invitation(staff, edit db, edit tx, id)
    }
  }
}

export mutation set_role(staff: Staff, edit db: State, edit tx: Tx, id: Text, role: Role) {
  access.check_admin(staff)
  if not db.is_admitted(id) {
    fail calls.forbidden("Admit them before you give them a role.")
  }

  is_lower = tx.members.get(id) is some(member) and role.rank() < member.role
  members.set_role(edit tx, id, role.rank(), members.as_staff(staff), database)
  if is_lower { withdraw_invitations_from(staff, edit db, edit tx, id) }
}

// For someone who has left, or is turned away. They're signed out and can't sign in, and their rows
// stay. Only an admin undoes it, or a coordinator could bring back a second account of their own.
export mutation set_disabled(
  staff: Staff,
  edit db: State,
  edit tx: Tx,
  id: Text,
  is_disabled: Bool,
) {
  claim before members.enable(_, _, _, _) { staff.role >= Role.admin.rank() }

  if is_disabled {
    members.disable(edit tx, id, members.as_staff(staff), database)
    withdraw_invitations_from(staff, edit db, edit tx, id)
  } else {
    access.check_admin(staff)
    members.enable(edit tx, id, members.as_staff(staff), database)
  }
}
