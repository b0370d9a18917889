// Who sent each open invitation. One lasts only as long as its sender could still send it.
import server/backend { Staff, Tx }
import server/members
import server/members { Members }
import ./roles
import ./roles { Role }
import ./state { database, State }

// Removes someone who hasn't accepted, which ends their link and frees their address.
pub fn withdraw(staff: Staff, edit db: State, edit tx: Tx, id: Str) {
  members.withdraw_invitation(edit tx, id, members.as_staff(staff), database)
  db.names.remove(id)
  db.senders.remove(id)
}

// Gives the ids of those whom the sender has invited, and couldn't invite with `role`. That's none
// for a sender who is disabled.
pub fn lost_with(db: State, everyone: Members, sender_id: Str, role: Role?) -> List<Text> {
  db.senders.all().to_list().filter_map(((id, sent_by)) => {
    if sent_by == sender_id and not could_invite(everyone, role, id) { some(id) } else { none }
  })
}

pub fn withdraw_lost(staff: Staff, edit db: State, edit tx: Tx, sender_id: Str, role: Role?) {
  for id in lost_with(db, tx.members, sender_id, role) { withdraw(staff, edit db, edit tx, id) }
}

// This is true of anyone who has no open invitation, or one whose sender isn't known.
pub fn may_accept(db: State, everyone: Members, id: Str) -> Bool {
  sender_id = db.senders.get(id) else return true
  sender = everyone.get(sender_id) else return false
  not sender.disabled and could_invite(everyone, roles.with_rank(sender.role), id)
}

fn could_invite(everyone: Members, role: Role?, id: Str) -> Bool {
  invited = everyone.get(id) else panic("an invitation is removed with its member")
  role is some(sender) and sender.may_invite(roles.with_rank(invited.role))
}
