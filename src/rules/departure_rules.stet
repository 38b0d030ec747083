// The save rules about someone who is disabled or made a guardian, and the rooms that they leave.
import server/saved_state { Tx }
import ../../share/roles { Role }
import ../state { Room, State }
import ./room_rules { is_inside }

pub fn check(before: State, after: State, edit tx: Tx) {
  no_departures = after.former_families.all_changes(before.former_families, (_, _, _) => false)
  kept_departures =
    tx.keeps_rule("only an admin shuts a family out", no_departures or tx.role >= Role.admin.rank)
  proved require kept_departures

  former_stay_out = after.rooms.all_changes(
    before.rooms,
    (_, was, room) => no_former_child_joins(after, was, room),
  )
    and after.former_families.all_changes(before.former_families, (id, _, since) => {
      since is none or has_no_coming_room(after, tx.now, id)
    })

  kept_out = tx.keeps_rule("a disabled family has no child in a coming room", former_stay_out)
  proved require kept_out

  hosts_are_present = after.rooms.all_changes(
    before.rooms,
    (_, was, room) => no_former_host_sets_up(after, was, room),
  )
    and after.former_families.all_changes(before.former_families, (id, _, since) => {
      since is none or hosts_no_coming_room(after, tx.now, id)
    })

  kept_hosted = tx.keeps_rule("nobody who is disabled is left with a room", hosts_are_present)
  proved require kept_hosted

  // A proof doesn't know that a change starts with no new roles, so this one is only guarded.
  hosts_keep_rank = tx.members.new_roles().all(given => {
    given.role >= Role.host.rank or hosts_no_coming_room(after, tx.now, given.id)
  })

  tx.guard_rule("nobody who is made a guardian is left with a room", hosts_keep_rank)
}

pub fn no_former_child_joins(after: State, old_room: Room?, new_room: Room?) -> Bool {
  room = new_room else return true
  room.children.all(id => is_inside(old_room, id) or not is_former_child(after, id))
}

// A room that an older release left stranded can still be changed, left or canceled.
pub fn no_former_host_sets_up(after: State, old_room: Room?, new_room: Room?) -> Bool {
  room = new_room else return true
  old_room is not none or not after.former_families.has(room.host_id)
}

pub fn hosts_no_coming_room(db: State, now: Moment, host_id: Str) -> Bool {
  claim result == every id: Text {
    if db.rooms.row(id) is some(room) and room.host_id == host_id { room.plan.ends() <= now }
  }

  db.rooms.all_with_key(it => it.host, host_id).to_list().all(((_, room)) => room.is_over(now))
}

pub fn has_no_coming_room(db: State, now: Moment, guardian_id: Str) -> Bool {
  claim result == every id: Text {
    if db.rooms.row(id) is some(room) and now < room.plan.ends() {
      every child_id in room.children { db.children.row(child_id)?.guardian_id != guardian_id }
    }
  }

  db.children.all_with_key(it => it.guardian, guardian_id).keys().all(child_id => {
    db.rooms_of(child_id).all(((_, room)) => room.plan.ends() <= now)
  })
}

// Each child who is expected in a room has a guardian who can still withdraw their approvals.
pub spec fn all_are_watched_over(db: State, now: Moment) -> Bool {
  every id: Text {
    if db.rooms.row(id) is some(room) and now < room.plan.ends() {
      every child_id in room.children {
        db.children.row(child_id) is some(child)
          and db.former_families.row(child.guardian_id) is none
      }
    }
  }
}

// Nobody who has just been removed or disabled is still expected in a room, or hosts one.
pub spec fn leavers_are_out(before: State, after: State, now: Moment) -> Bool {
  every id: Text {
    if after.rooms.row(id) is some(room) {
      (room.plan.ends() <= now or not is_newly_disabled(before, after, room.host_id))
        and every child_id in room.children {
          match after.children.row(child_id) {
            none => before.children.row(child_id) is none
            some(child) =>
              room.plan.ends() <= now or not is_newly_disabled(before, after, child.guardian_id)
          }
        }
    }
  }
}

spec fn is_newly_disabled(before: State, after: State, id: Str) -> Bool {
  after.former_families.row(id) is not none
    and after.former_families.row(id) != before.former_families.row(id)
}

fn is_former_child(db: State, child_id: Str) -> Bool {
  db.children.get(child_id) is some(child) and db.former_families.has(child.guardian_id)
}
