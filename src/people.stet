// What supervisors and admins do to other people's accounts. Each can change those of a lower rank,
// and admins can also demote or disable each other. Nobody can change their own, so an admin is
// always left.
//
// Nothing here sets a password or an address, since whoever can do that can sign in as anyone, and
// read what's private to them. People choose their own passwords, by a link that's mailed to them.
import calls
import fields
import unicode
import server/backend { After, Staff, Tx }
import server/members
import server/password_reset
import ./access
import ./account
import ./account { UserName }
import ./account_mail
import ./roles
import ./roles { Role }
import ./state { database, State }

// If the role went to whoever joined first, a stranger could take over a new server. If no admin
// can sign in, a new ADMIN_EMAIL adds another, who can then disable the old ones.
pub fn add_first_admin() {
  members.add_admin_from_env_with(
    "ADMIN_EMAIL",
    "ADMIN_PASSWORD",
    database,
    Role.admin.rank(),
    (draft, admin) => {
      draft.state.people.insert(admin.id, state.Person { name: "Admin", is_rostered: false })
    },
  )
}

pub data Person {
  key id: Text,
  name: Text,
  email: Text,
  role: Role,
  is_invited: Bool,
  is_disabled: Bool,
  may_change: Bool,
}

pub Person is fields.Fields

export query list(staff: Staff) -> List<Person> {
  database.members().list().items.map(member => Person {
    id: member.id,
    name: account.name_of(database.state(), member.id),
    email: member.name,
    role: roles.with_rank(member.role),
    is_invited: member.invited,
    is_disabled: member.disabled,
    may_change: member.role < staff.role
      or (member.role == staff.role and staff.role >= Role.admin.rank() and member.id != staff.id),
  })
}

// Adds a member, and mails them a link. Until they've used it, inviting them again sends a new one.
// Checking the mail settings needs a port, which a transaction can't use. So this returns `After`,
// and Invitation's `save` is the transaction.
export mutation invite(_: Staff, name: UserName, email: Text, role: Role) -> After<Invitation, ()> {
  account_mail.check_can_send()
  After(Invitation { name, email, role })
}

data Invitation { name: UserName, email: Text, role: Role }

Invitation is backend.Change {
  fn save(self, staff: Staff, edit db: State, edit tx: Tx) {
    if @role is not :officer { access.permit(staff.role, :give_roles) }
    member = password_reset.invite(edit tx, @email, members.as_staff(staff), database)
    name = name_to_save(db, member.id, @name)
    db.people.put(member.id, state.Person { name, is_rostered: false })
    follow_account(edit db, tx, member.id)

    // Someone new begins as an officer, but someone who's invited again may have any role.
    if member.role != @role.rank() { set_role(staff, edit db, edit tx, member.id, @role) }
  }
}

// A new invitation can correct a name, but only until there are duties under it.
fn name_to_save(db: State, id: Str, typed: UserName) -> UserName {
  known = db.people.get(id) else return typed
  if not db.is_on_record(id) { return typed }

  // Nobody can see how a saved name is spaced, so they needn't match that.
  if unicode.words(unicode.name_key(typed)) != unicode.words(unicode.name_key(known.name)) {
    fail calls.invalid(
      "That's the address of {known.name}, who is on the roster. To send them a new link, give that name."
    )
  }

  known.name
}

// Removes someone who hasn't accepted, which ends their link and frees their address.
export mutation withdraw(staff: Staff, edit db: State, edit tx: Tx, id: Text) {
  members.withdraw_invitation(edit tx, id, members.as_staff(staff), database)
  if db.is_on_record(id) {
    fail calls.invalid("They're already on the roster, so disable them instead.")
  }

  db.people.remove(id)
}

export mutation set_role(staff: Staff, edit db: State, edit tx: Tx, id: Text, role: Role) {
  claim before members.set_role { staff.role >= Role.admin.rank() }

  access.permit(staff.role, :give_roles)
  members.set_role(edit tx, id, role.rank(), members.as_staff(staff), database)
  follow_account(edit db, tx, id)
}

// For someone who has left. They're signed out and can't sign in, and their rows stay.
export mutation set_disabled(
  staff: Staff,
  edit db: State,
  edit tx: Tx,
  id: Text,
  is_disabled: Bool,
) {
  if is_disabled {
    members.disable(edit tx, id, members.as_staff(staff), database)
  } else {
    members.enable(edit tx, id, members.as_staff(staff), database)
  }

  follow_account(edit db, tx, id)
}

// The roster can't see accounts, so each change to one is copied to the person's row.
fn follow_account(edit db: State, tx: Tx, id: Str) {
  member = tx.members.get(id) else panic("the account has just been changed")
  is_rostered = member.role == Role.officer.rank() and not member.disabled
  _ = db.people.update(id, person => { person.is_rostered = is_rostered })
}
