// The save rules about rooms: who plans them, who joins and leaves them, and when. A room is none
// before it's set up, and after it's canceled.
import server/saved_state { Checks, Tx }
import ../../share/roles { Role }
import ../admission
import ../state { Room, State }
import ./wait_rules

pub fn check(before: State, after: State, edit tx: Tx) {
  host_plans = after.rooms.all_changes(
    before.rooms,
    (_, was, room) => only_host_plans(tx, was, room),
  )
    and after.directions.all_changes(before.directions, (id, _, _) => {
      room = before.rooms.get(id) else after.rooms.get(id) else return false
      is_in_charge(tx, room)
    })

  kept_plans = tx.keeps_rule("only its host or an admin plans or cancels a room", host_plans)
  proved require kept_plans

  same_activity = after.rooms.all_changes(before.rooms, (_, was, room) => activity_stays(was, room))
  kept_activity =
    tx.keeps_rule("the activity doesn't change while anyone is signed up", same_activity)
  proved require kept_activity

  own_sign_ups = after.rooms.all_changes(
    before.rooms,
    (id, was, room) => only_guardian_signs_up(before, tx, id, was, room),
  )
  kept_sign_ups =
    tx.keeps_rule("only their guardian signs a child up, before the end", own_sign_ups)
  proved require kept_sign_ups

  fair_removals = after.rooms.all_changes(
    before.rooms,
    (id, was, room) => only_guardian_or_host_takes_out(before, after, tx, id, was, room),
  )
  kept_removals = tx.keeps_rule("only their guardian or the host takes a child out", fair_removals)
  proved require kept_removals

  no_clashes = after.rooms.all_changes(
    before.rooms,
    (id, was, room) => nobody_is_double_booked(after, tx.now, id, was, room),
  )
  kept_apart = tx.keeps_rule("no child is in two rooms at the same time", no_clashes)
  proved require kept_apart

  same_past = after.rooms.all_changes(
    before.rooms,
    (_, was, room) => past_stays(after, tx.now, was, room),
  )
    and after.directions.all_changes(before.directions, (id, _, _) => {
      before.rooms.get(id) is not some(was) or tx.now < was.plan.ends()
    })

  kept_past = tx.keeps_rule("a room that's over stays as it was", same_past)
  proved require kept_past

  ends_in_time =
    after.rooms.all_changes(before.rooms, (_, was, room) => only_time_ends_it(tx.now, was, room))
  kept_running = tx.keeps_rule("no change makes a room be over", ends_in_time)
  proved require kept_running
}

// These are also tested on the rows that a release starts with.
pub fn check_invariants(before: State, after: State, edit checks: Checks) {
  all_are_in_club = after.rooms.all_changes(
    before.rooms,
    (_, was, room) => only_club_children_join(after, was, room),
  )
    and after.children.all_changes(before.children, (id, _, child) => {
      child is not none or after.rooms_of(id).is_empty()
    })

  kept_in_club = checks.keeps_rule("a room has only children who are in the club", all_are_in_club)
  proved require kept_in_club

  // A proof starts from any rows at all, so it has to allow for a repeat that was already there.
  one_place_each = after.rooms.all_changes(before.rooms, (_, was, room) => {
    has_repeat(was) or not has_repeat(room)
  })

  kept_places = checks.keeps_rule("a child is in a room only once", one_place_each)
  proved require kept_places
}

pub fn is_in_charge(tx: Tx, room: Room) -> Bool {
  tx.role >= Role.admin.rank or (tx.role >= Role.host.rank and room.host_id == tx.user_id)
}

pub fn only_host_plans(tx: Tx, old_room: Room?, new_room: Room?) -> Bool {
  match (old_room, new_room) {
    (none, some(room)) => tx.role >= Role.host.rank and room.host_id == tx.user_id
    (some(was), some(room)) =>
      room.host_id == was.host_id and (room.plan == was.plan or is_in_charge(tx, was))
    (some(was), none) => is_in_charge(tx, was)
    (none, none) => true
  }
}

pub fn activity_stays(old_room: Room?, new_room: Room?) -> Bool {
  was = old_room else return true
  room = new_room else return true
  room.plan.activity == was.plan.activity or room.children.is_empty()
}

// A wait is the guardian's own sign-up, for the activity that they saw, until the room begins.
pub fn only_guardian_signs_up(
  before: State,
  tx: Tx,
  room_id: Str,
  old_room: Room?,
  new_room: Room?,
) -> Bool {
  room = new_room else return true
  room.children.all(id => {
    is_inside(old_room, id)
      or (is_guardian(before, tx, id) and tx.now < room.plan.ends())
      or (before.waits.has((id, room_id))
        and wait_rules.is_still_on_offer(tx.now, old_room, new_room))
  })
}

fn only_guardian_or_host_takes_out(
  before: State,
  after: State,
  tx: Tx,
  room_id: Str,
  old_room: Room?,
  new_room: Room?,
) -> Bool {
  was = old_room else return true
  is_in_charge(tx, was) or was.children.all(id => {
    is_inside(new_room, id)
      or is_guardian(before, tx, id)
      or (tx.now < was.plan.starts
        and wait_rules.has_given_up(before, after, id, room_id)
        and wait_rules.has_gained(before, after, id))
  })
}

// This doesn't ask `admission.clash`, or one slip there would get past the sign-up and the rule. A
// child may have gone on from a room that's over to one that overlaps it.
fn nobody_is_double_booked(
  after: State,
  now: Moment,
  room_id: Str,
  old_room: Room?,
  new_room: Room?,
) -> Bool {
  claim result
    == if new_room is some(changed) and now < changed.plan.ends() {
      every child_id in changed.children {
        (old_room is some(was) and was.plan == changed.plan and was.children.has(child_id))
          or admission.is_free(after, now, room_id, changed.plan, child_id, [])
      }
    }

  room = new_room else return true
  room.plan.ends() <= now or room.children.all(child_id => {
    (is_inside(old_room, child_id) and old_room?.plan == room.plan)
      or after.rooms_of(child_id).all(((id, other)) => {
        id == room_id
          or other.plan.ends() <= max(now, room.plan.starts)
          or room.plan.ends() <= other.plan.starts
      })
  })
}

// There's no moment from `now` on at which any child is expected in two rooms.
pub spec fn all_are_apart(db: State, now: Moment) -> Bool {
  every one_id: Text {
    every other_id: Text {
      if one_id != other_id
          and db.rooms.row(one_id) is some(one)
          and db.rooms.row(other_id) is some(other) {
        max(now, max(one.plan.starts, other.plan.starts)) >= min(one.plan.ends(), other.plan.ends())
          or every child_id in one.children { not other.children.has(child_id) }
      }
    }
  }
}

// A child who is removed from the club leaves their past rooms too.
pub fn past_stays(after: State, now: Moment, old_room: Room?, new_room: Room?) -> Bool {
  was = old_room else return true
  if now < was.plan.ends() { return true }
  room = new_room else return false
  room.plan == was.plan
    and room.children.all(id => was.children.has(id))
    and was.children.all(id => room.children.has(id) or not after.children.has(id))
}

// A room that's over can't be put right, so only the clock may bring that about.
pub fn only_time_ends_it(now: Moment, old_room: Room?, new_room: Room?) -> Bool {
  room = new_room else return true
  now < room.plan.ends() or (old_room is some(was) and was.plan.ends() <= now)
}

pub fn only_club_children_join(after: State, old_room: Room?, new_room: Room?) -> Bool {
  room = new_room else return true
  room.children.all(id => is_inside(old_room, id) or after.children.has(id))
}

pub spec fn all_are_members(db: State) -> Bool {
  every id: Text {
    if db.rooms.row(id) is some(room) {
      every child_id in room.children { db.children.row(child_id) is not none }
    }
  }
}

pub fn has_repeat(room: Room?) -> Bool {
  found = room else return false
  any i in 0..found.children.size {
    any j in 0..i { found.children[i] == found.children[j] }
  }
}

pub fn is_inside(room: Room?, child_id: Str) -> Bool {
  room is some(found) and found.children.has(child_id)
}

fn is_guardian(db: State, tx: Tx, child_id: Str) -> Bool {
  db.children.get(child_id)?.guardian_id == tx.user_id
}
