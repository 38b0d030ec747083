// Withdrawing an invitation, by hand or because its sender could no longer send it.
import server/backend { Staff, Tx }
import server/members { Members }
import ../share/roles { Role }
import ./access
import ./state { database, State }

// Removes someone who hasn't accepted, which ends their link and frees their name and address.
pub fn withdraw(staff: Staff, edit db: State, edit tx: Tx, id: Str) {
  members.withdraw_invitation(edit tx, id, members.as_staff(staff), database)
  db.names.remove(id)
  db.inviters.remove(id)
}

// The ids of those whom this sender invited last, who haven't accepted, and whom someone of
// `sender_role` couldn't invite with the role that they now have.
pub fn beyond(db: State, everyone: Members, sender_id: Str, sender_role: Role) -> List<Text> {
  claim every id: Text {
    result.has(id)
      == (db.inviters.row(id) == sender_id
        and everyone.get(id) is some(guest)
        and guest.invited
        and not (sender_role is :admin
          or (sender_role is :host and guest.role <= Role.guardian.rank)))
  }

  db.inviters.all().keys().filter(id => {
    db.inviters.get(id) == sender_id
      and everyone.get(id) is some(guest)
      and guest.invited
      and not access.may_invite(sender_role, guest.role)
  })
}

// Someone who is disabled can send no more than someone who is waiting.
pub fn withdraw_beyond(
  staff: Staff,
  edit db: State,
  edit tx: Tx,
  sender_id: Str,
  sender_role: Role,
) {
  spec lapsed = beyond(old db, (old tx).members, sender_id, sender_role)

  claim if succeeds { withdraws_just(old db, db, lapsed) }

  ids = beyond(db, tx.members, sender_id, sender_role)
  for done, id in ids {
    invariant withdraws_just(old db, db, ids[..done])

    withdraw(staff, edit db, edit tx, id)
  }
}

spec fn withdraws_just(before: State, after: State, ids: [Text]) -> Bool {
  every id: Text {
    if ids.has(id) {
      after.inviters.row(id) is none and after.names.row(id) is none
    } else {
      identical(after.inviters.row(id), before.inviters.row(id))
        and identical(after.names.row(id), before.names.row(id))
    }
  }
}
