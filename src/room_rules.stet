// The rules about one room's change, which `State.rules` applies to every save. A room is none
// before it's set up, and after it's canceled.
import server/saved_state { Tx }
import ../share/names { is_plain }
import ../share/roles { Role }
import ./admission
import ./agreement
import ./state { Room, State }
import ./wait_rules

pub fn is_in_charge(tx: Tx, room: Room) -> Bool {
  tx.role >= Role.admin.rank or (tx.role >= Role.host.rank and room.host_id == tx.user_id)
}

pub fn only_host_plans(tx: Tx, old_room: Room?, new_room: Room?) -> Bool {
  match (old_room, new_room) {
    (none, some(room)) => tx.role >= Role.host.rank and room.host_id == tx.user_id
    (some(was), some(room)) =>
      room.host_id == was.host_id and (room.plan == was.plan or is_in_charge(tx, was))
    (some(was), none) => is_in_charge(tx, was)
    (none, none) => true
  }
}

pub fn activity_stays(old_room: Room?, new_room: Room?) -> Bool {
  was = old_room else return true
  room = new_room else return true
  room.plan.activity == was.plan.activity or room.children.is_empty()
}

pub fn new_title_is_plain(old_room: Room?, new_room: Room?) -> Bool {
  room = new_room else return true
  (old_room is some(was) and was.plan.title == room.plan.title) or is_plain(room.plan.title)
}

pub fn joining_keeps_activity(after: State, old_room: Room?, new_room: Room?) -> Bool {
  room = new_room else return true
  room.children.all(id => is_inside(old_room, id))
    or agreement.allows(after, room.children, room.plan.activity)
}

// A wait is the guardian's own sign-up, for the activity that they saw, until the room begins.
pub fn only_guardian_signs_up(
  before: State,
  tx: Tx,
  room_id: Str,
  old_room: Room?,
  new_room: Room?,
) -> Bool {
  room = new_room else return true
  room.children.all(id => {
    is_inside(old_room, id)
      or (is_guardian(before, tx, id) and tx.now < room.plan.ends())
      or (before.waits.has((id, room_id))
        and wait_rules.is_still_on_offer(tx.now, old_room, new_room))
  })
}

pub fn only_guardian_or_host_takes_out(
  before: State,
  after: State,
  tx: Tx,
  room_id: Str,
  old_room: Room?,
  new_room: Room?,
) -> Bool {
  was = old_room else return true
  is_in_charge(tx, was) or was.children.all(id => {
    is_inside(new_room, id)
      or is_guardian(before, tx, id)
      or (tx.now < was.plan.starts
        and wait_rules.has_given_up(before, after, id, room_id)
        and wait_rules.has_gained(before, after, id))
  })
}

// This doesn't ask `admission.clash`, or one slip there would get past the sign-up and the rule. A
// child may have gone on from a room that's over to one that overlaps it.
pub fn nobody_is_double_booked(
  after: State,
  now: Moment,
  room_id: Str,
  old_room: Room?,
  new_room: Room?,
) -> Bool {
  claim result
    == if new_room is some(changed) and now < changed.plan.ends() {
      every child_id in changed.children {
        (old_room is some(was) and was.plan == changed.plan and was.children.has(child_id))
          or admission.is_free(after, now, room_id, changed.plan, child_id, [])
      }
    }

  room = new_room else return true
  room.plan.ends() <= now or room.children.all(child_id => {
    (is_inside(old_room, child_id) and old_room?.plan == room.plan)
      or after.rooms_of(child_id).all(((id, other)) => {
        id == room_id
          or other.plan.ends() <= max(now, room.plan.starts)
          or room.plan.ends() <= other.plan.starts
      })
  })
}

// There's no moment from `now` on at which any child is expected in two rooms.
pub spec fn all_are_apart(db: State, now: Moment) -> Bool {
  every one_id: Text {
    every other_id: Text {
      if one_id != other_id
          and db.rooms.row(one_id) is some(one)
          and db.rooms.row(other_id) is some(other) {
        max(now, max(one.plan.starts, other.plan.starts)) >= min(one.plan.ends(), other.plan.ends())
          or every child_id in one.children { not other.children.has(child_id) }
      }
    }
  }
}

// A child who is removed from the club leaves their past rooms too.
pub fn past_stays(after: State, now: Moment, old_room: Room?, new_room: Room?) -> Bool {
  was = old_room else return true
  if now < was.plan.ends() { return true }
  room = new_room else return false
  room.plan == was.plan
    and room.children.all(id => was.children.has(id))
    and was.children.all(id => room.children.has(id) or not after.children.has(id))
}

// A room that's over can't be put right, so only the clock may bring that about.
pub fn only_time_ends_it(now: Moment, old_room: Room?, new_room: Room?) -> Bool {
  room = new_room else return true
  now < room.plan.ends() or (old_room is some(was) and was.plan.ends() <= now)
}

pub fn only_club_children_join(after: State, old_room: Room?, new_room: Room?) -> Bool {
  room = new_room else return true
  room.children.all(id => is_inside(old_room, id) or after.children.has(id))
}

pub fn no_former_child_joins(after: State, old_room: Room?, new_room: Room?) -> Bool {
  room = new_room else return true
  room.children.all(id => is_inside(old_room, id) or not is_former_child(after, id))
}

// A room that an older release left stranded can still be changed, left or canceled.
pub fn no_former_host_sets_up(after: State, old_room: Room?, new_room: Room?) -> Bool {
  room = new_room else return true
  old_room is not none or not after.former_families.has(room.host_id)
}

pub fn hosts_no_coming_room(db: State, now: Moment, host_id: Str) -> Bool {
  claim result == every id: Text {
    if db.rooms.row(id) is some(room) and room.host_id == host_id { room.plan.ends() <= now }
  }

  db.rooms.all_with_key(it => it.host, host_id).to_list().all(((_, room)) => room.is_over(now))
}

pub fn has_no_coming_room(db: State, now: Moment, guardian_id: Str) -> Bool {
  claim result == every id: Text {
    if db.rooms.row(id) is some(room) and now < room.plan.ends() {
      every child_id in room.children { db.children.row(child_id)?.guardian_id != guardian_id }
    }
  }

  db.children.all_with_key(it => it.guardian, guardian_id).keys().all(child_id => {
    db.rooms_of(child_id).all(((_, room)) => room.plan.ends() <= now)
  })
}

// Each child who is expected in a room has a guardian who can still withdraw their approvals.
pub spec fn all_are_watched_over(db: State, now: Moment) -> Bool {
  every id: Text {
    if db.rooms.row(id) is some(room) and now < room.plan.ends() {
      every child_id in room.children {
        db.children.row(child_id) is some(child)
          and db.former_families.row(child.guardian_id) is none
      }
    }
  }
}

// Nobody who has just been removed or disabled is still expected in a room, or hosts one.
pub spec fn leavers_are_out(before: State, after: State, now: Moment) -> Bool {
  every id: Text {
    if after.rooms.row(id) is some(room) {
      (room.plan.ends() <= now or not is_newly_disabled(before, after, room.host_id))
        and every child_id in room.children {
          match after.children.row(child_id) {
            none => before.children.row(child_id) is none
            some(child) =>
              room.plan.ends() <= now or not is_newly_disabled(before, after, child.guardian_id)
          }
        }
    }
  }
}

spec fn is_newly_disabled(before: State, after: State, id: Str) -> Bool {
  after.former_families.row(id) is not none
    and after.former_families.row(id) != before.former_families.row(id)
}

pub fn has_repeat(room: Room?) -> Bool {
  found = room else return false
  any i in 0..found.children.size {
    any j in 0..i { found.children[i] == found.children[j] }
  }
}

fn is_former_child(db: State, child_id: Str) -> Bool {
  db.children.get(child_id) is some(child) and db.former_families.has(child.guardian_id)
}

fn is_inside(room: Room?, child_id: Str) -> Bool {
  room is some(found) and found.children.has(child_id)
}

fn is_guardian(db: State, tx: Tx, child_id: Str) -> Bool {
  db.children.get(child_id)?.guardian_id == tx.user_id
}
