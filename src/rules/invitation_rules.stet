// The save rules about invitations.
import server/members { Members }
import server/saved_state { Tx }
import ../../share/roles { Role }
import ../state { State }

pub fn check(before: State, after: State, edit tx: Tx) {
  // This can't see what a role was before, so it leaves out an admin who is made a host.
  invitations_end = tx.members.new_roles().all(given => {
    given.role >= Role.host.rank or has_no_invitation(after, tx.members, given.id)
  })
    and after.former_families.all_changes(before.former_families, (id, _, since) => {
      since is none or has_no_invitation(after, tx.members, id)
    })

  tx.guard_rule(
    "nobody who is disabled or made a guardian is left with an invitation",
    invitations_end,
  )

  senders_are_true = after.inviters.all_changes(before.inviters, (id, _, sender_id) => {
    if sender_id is none { tx.members.get(id) is none } else { sender_id == tx.user_id }
  })

  tx.guard_rule("an invitation belongs to whoever sent it last", senders_are_true)
}

// This doesn't ask invitations.stet, or one slip there would get past the withdrawal and the rule.
fn has_no_invitation(db: State, everyone: Members, sender_id: Str) -> Bool {
  db.inviters.all().keys().all(id => {
    db.inviters.get(id) != sender_id or everyone.get(id)?.invited != true
  })
}
