// What foremen and owners do to other people's accounts. Each can change those of a lower rank, and
// owners can also demote or disable each other. Nobody can change their own, so an owner is always
// left.
//
// Nothing here sets a password or an address, since whoever can do that can sign in as anyone, and
// read what's private to them. People choose their own passwords, by a link that's mailed to them.
import calls
import server/backend { After, Staff, Tx }
import server/members
import server/password_reset
import ./account
import ./account { UserName }
import ./account_mail
import ./bookings
import ./invitations
import ./names
import ./roles
import ./roles { Role }
import ./state { database, State }

// If the role went to whoever joined first, a stranger could take over a new server. If no owner
// can sign in, a new ADMIN_EMAIL adds another, who can then disable the old ones.
pub fn add_first_owner() {
  members.add_admin_from_env_with(
    "ADMIN_EMAIL",
    "ADMIN_PASSWORD",
    database,
    Role.owner.rank(),
    (draft, _) => { draft.state.names.insert(draft.tx.user_id, "Owner") },
  )
}

pub data Person {
  key id: Text,
  name: Text,
  email: Text,
  role: Role,
  is_invited: Bool,
  invited_by: Text?,  // The name of their open invitation's sender, if that's known.
  is_disabled: Bool,
  may_change: Bool,
}

export query list(staff: Staff) -> List<Person> {
  database.members().list().items.map(member => Person {
    id: member.id,
    name: account.name_of(database.state(), member.id),
    email: member.name,
    role: roles.with_rank(member.role),
    is_invited: member.invited,
    invited_by: database.state().senders
      .get(member.id)
      .map(id => account.name_of(database.state(), id)),
    is_disabled: member.disabled,
    may_change: member.role < staff.role
      or (member.role == staff.role and staff.role >= Role.owner.rank() and member.id != staff.id),
  })
}

// Names those whose invitations would be withdrawn if this person had `role`, or were disabled if
// that's none. The page asks this at the press, so that its question isn't out of date.
export query invitations_at_stake(_: Staff, id: Text, role: Role?) -> List<Text> {
  db = database.state()
  invitations.lost_with(db, database.members(), id, role).map(it => account.name_of(db, it))
}

// Adds a member, and mails them a link. Until they've used it, inviting them again sends a new one.
// Checking the mail settings needs a port, which a transaction can't use. So this returns `After`,
// and Invitation's `save` is the transaction.
export mutation invite(_: Staff, name: UserName, email: Text, role: Role) -> After<Invitation, ()> {
  account_mail.check_can_send()
  After(Invitation { name, email, role })
}

data Invitation { name: UserName, email: Text, role: Role }

Invitation is backend.Change {
  fn save(self, staff: Staff, edit db: State, edit tx: Tx) {
    if not roles.with_rank(staff.role).may_invite(@role) {
      fail calls.forbidden("You aren't allowed to do that.")
    }

    member = password_reset.invite(edit tx, @email, members.as_staff(staff), database)
    members.set_role(edit tx, member.id, @role.rank(), members.as_staff(staff), database)
    if not names.is_free(db, member.id, @name) { fail calls.invalid(names.taken, field: "name") }
    db.names.put(member.id, @name)
    db.senders.put(member.id, tx.user_id)
  }
}

export mutation withdraw(staff: Staff, edit db: State, edit tx: Tx, id: Text) {
  invitations.withdraw(staff, edit db, edit tx, id)
}

// Whoever changes an invited person's role becomes the invitation's sender.
export mutation set_role(staff: Staff, edit db: State, edit tx: Tx, id: Text, role: Role) {
  roles.check_at_least(staff.role, :owner)
  if tx.members.get(id) is some(member) and member.invited and member.role != role.rank() {
    db.senders.put(id, tx.user_id)
  }

  members.set_role(edit tx, id, role.rank(), members.as_staff(staff), database)
  invitations.withdraw_lost(staff, edit db, edit tx, id, role)
}

// For someone who has left. They're signed out and can't sign in. Their past work stays in the
// book, and their coming bookings are freed for others. Their open invitations are withdrawn.
export mutation set_disabled(
  staff: Staff,
  edit db: State,
  edit tx: Tx,
  id: Text,
  is_disabled: Bool,
) {
  if is_disabled {
    members.disable(edit tx, id, members.as_staff(staff), database)
    invitations.withdraw_lost(staff, edit db, edit tx, id, none)
    bookings.cancel_coming(edit db, tx, :cancelled, it => it.stint.preparator_id == id)
  } else {
    members.enable(edit tx, id, members.as_staff(staff), database)
  }
}
