// What a real coordinator does to other people's accounts. They can demote or disable each other,
// but not themselves, so one is always left.
//
// Nothing here sets a password or an address, since whoever can do that can sign in as anyone, and
// read what's private to them. People choose their own passwords, by a link that's mailed to them.
import fields
import server/backend { After, Staff, Tx }
import server/members { Members }
import server/password_reset
import ./access
import ./account_mail
import ./actors { Actor }
import ./roles { Role }
import ./rules/name_rules { UserName }
import ./state { database, State }

// If no coordinator can sign in, a new ADMIN_EMAIL adds another, who can then disable the old ones.
pub fn add_first_coordinator() {
  members.add_admin_from_env_with(
    "ADMIN_EMAIL",
    "ADMIN_PASSWORD",
    database,
    Role.coordinator.rank(),
    (draft, coordinator) => {
      name_rules.assign(edit draft.state.names, coordinator.id, "Coordinator")
    },
  )
}

// Everyone who hasn't been disabled, and so could be asked to sign.
pub fn roster() -> List<Actor> {
  database.members().list().items.filter(member => not member.disabled).map(Actor.of)
}

// This is none unless they have an account that they can sign in to.
pub fn active_member(everyone: Members, id: Str) -> Actor? {
  member = try everyone.get(id)
  if member.disabled or member.invited { none } else { Actor.of(member) }
}

pub data Person {
  key id: Text,
  name: Text,
  email: Text,
  role: Role,
  is_invited: Bool,
  is_disabled: Bool,
  may_change: Bool,
}

pub Person is fields.Fields

export query list(staff: Staff) -> List<Person> {
  access.check_manages_club(database.members(), staff)
  database.members().list().items.map(member => Person {
    id: member.id,
    name: database.state().name_of(member.id),
    email: member.name,
    role: roles.with_rank(member.role),
    is_invited: member.invited,
    is_disabled: member.disabled,
    may_change: member.id != staff.id,
  })
}

// Adds a member, and mails them a link. Until they've used it, inviting them again sends a new one.
// Checking the mail settings needs a port, which a transaction can't use. So this returns `After`,
// and Invitation's `save` is the transaction.
export mutation invite(
  staff: Staff,
  name: UserName,
  email: Text,
  role: Role,
) -> After<Invitation, ()> {
  access.check_manages_club(database.members(), staff)
  account_mail.check_can_send()
  After(Invitation { name, email, role })
}

data Invitation { name: UserName, email: Text, role: Role }

Invitation is backend.Change {
  fn save(self, staff: Staff, edit db: State, edit tx: Tx) {
    permission = access.account_permission(tx, staff)
    member = password_reset.invite(edit tx, @email, permission, database)
    members.set_role(edit tx, member.id, @role.rank(), permission, database)
    name_rules.choose(edit db.names, member.id, @name)
  }
}

// Removes someone who hasn't accepted, which ends their link and frees their address.
export mutation withdraw(staff: Staff, edit db: State, edit tx: Tx, id: Text) {
  permission = access.account_permission(tx, staff)
  members.withdraw_invitation(edit tx, id, permission, database)
  db.names.remove(id)
}

export mutation set_role(staff: Staff, edit _db: State, edit tx: Tx, id: Text, role: Role) {
  permission = access.account_permission(tx, staff)
  members.set_role(edit tx, id, role.rank(), permission, database)
}

// For someone who has left. They're signed out and can't sign in, and their rows stay.
export mutation set_disabled(
  staff: Staff,
  edit _db: State,
  edit tx: Tx,
  id: Text,
  is_disabled: Bool,
) {
  permission = access.account_permission(tx, staff)
  if is_disabled {
    members.disable(edit tx, id, permission, database)
  } else {
    members.enable(edit tx, id, permission, database)
  }
}
