// Sending an invitation, and withdrawing one, by hand or because its sender could no longer send
// it.
import server/backend { After, Staff, Tx }
import server/members { Members }
import server/password_reset
import ../share/roles { Role }
import ./access
import ./account_mail
import ./people
import ./state { database, State, UserName }

// Adds a member, and mails them a link. Until they've used it, inviting them again sends a new one.
// Checking the mail settings needs a port, which a transaction can't use. So this returns `After`,
// and Invitation's `save` is the transaction.
export mutation send(_: Staff, name: UserName, email: Text, role: Role) -> After<Invitation, ()> {
  account_mail.check_can_send()
  After(Invitation { name, email, role })
}

data Invitation { name: UserName, email: Text, role: Role }

Invitation is backend.Change {
  fn save(self, staff: Staff, edit db: State, edit tx: Tx) {
    access.check_may_invite(staff, @role)
    member = password_reset.invite(edit tx, @email, members.as_staff(staff), database)
    people.give_role(staff, edit db, edit tx, member.id, @role, @name)
    db.inviters.put(member.id, staff.id)
  }
}

// Removes someone who hasn't accepted, which ends their link and frees their name and address.
export mutation withdraw(staff: Staff, edit db: State, edit tx: Tx, id: Text) {
  members.withdraw_invitation(edit tx, id, members.as_staff(staff), database)
  db.names.remove(id)
  db.inviters.remove(id)
}

// For a sender who is disabled.
pub fn withdraw_all(staff: Staff, edit db: State, edit tx: Tx, sender_id: Str) {
  claim if succeeds {
    withdraws_just(old db, db, unaccepted(old db, (old tx).members, sender_id))
  }

  withdraw_each(staff, edit db, edit tx, unaccepted(db, tx.members, sender_id))
}

// For a sender who has been given a lower role.
pub fn withdraw_beyond(
  staff: Staff,
  edit db: State,
  edit tx: Tx,
  sender_id: Str,
  sender_role: Role,
) {
  spec lapsed = beyond(old db, (old tx).members, sender_id, sender_role)

  claim if succeeds { withdraws_just(old db, db, lapsed) }

  withdraw_each(staff, edit db, edit tx, beyond(db, tx.members, sender_id, sender_role))
}

// The ids of those whom this sender invited last, and who haven't accepted.
fn unaccepted(db: State, everyone: Members, sender_id: Str) -> List<Text> {
  claim every id: Text {
    result.has(id)
      == (db.inviters.row(id) == sender_id and everyone.get(id) is some(guest) and guest.invited)
  }

  db.inviters.all().keys().filter(id => {
    db.inviters.get(id) == sender_id and everyone.get(id)?.invited == true
  })
}

// Those of them whom someone of `sender_role` couldn't invite with the role that they now have.
fn beyond(db: State, everyone: Members, sender_id: Str, sender_role: Role) -> List<Text> {
  claim every id: Text {
    result.has(id)
      == (db.inviters.row(id) == sender_id
        and everyone.get(id) is some(guest)
        and guest.invited
        and not (sender_role is :admin
          or (sender_role is :host and guest.role == Role.guardian.rank)))
  }

  unaccepted(db, everyone, sender_id).filter(id => {
    everyone.get(id) is some(guest) and not access.may_invite(sender_role.rank, guest.role)
  })
}

fn withdraw_each(staff: Staff, edit db: State, edit tx: Tx, ids: [Text]) {
  claim if succeeds { withdraws_just(old db, db, ids) }

  for done, id in ids {
    invariant withdraws_just(old db, db, ids[..done])

    withdraw(staff, edit db, edit tx, id)
  }
}

spec fn withdraws_just(before: State, after: State, ids: [Text]) -> Bool {
  every id: Text {
    if ids.has(id) {
      after.inviters.row(id) is none and after.names.row(id) is none
    } else {
      identical(after.inviters.row(id), before.inviters.row(id))
        and identical(after.names.row(id), before.names.row(id))
    }
  }
}
