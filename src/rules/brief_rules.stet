// The save rules that the brief asks for. Its other rule, that a room allows an activity only if
// every pair has both yeses, needs none, since that's never saved. agreement.stet works it out.
import server/saved_state { Tx }
import ../agreement
import ../state { Room, State }
import ./room_rules { is_inside }

pub fn check(before: State, after: State, edit tx: Tx) {
  only_own_approvals = after.approvals.all_changes(before.approvals, ((child_id, _), _, _) => {
    before.children.get(child_id)?.guardian_id == tx.user_id
  })

  kept_own_approvals =
    tx.keeps_rule("guardians change approvals only for their own children", only_own_approvals)
  proved require kept_own_approvals

  joins_keep_activity = after.rooms.all_changes(
    before.rooms,
    (_, was, room) => joining_keeps_activity(after, was, room),
  )
  kept_joins = tx.keeps_rule("joining never takes away the planned activity", joins_keep_activity)
  proved require kept_joins
}

pub fn joining_keeps_activity(after: State, old_room: Room?, new_room: Room?) -> Bool {
  room = new_room else return true
  room.children.all(id => is_inside(old_room, id))
    or agreement.allows(after, room.children, room.plan.activity)
}
