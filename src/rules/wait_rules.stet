// The save rules about waiting lists.
import server/saved_state { Tx }
import ../admission
import ../state { Room, State, Wait, WaitKey, max_waits }

pub fn check(before: State, after: State, edit tx: Tx) {
  only_own_waits = after.waits.all_changes(before.waits, ((child_id, _), _, wait) => {
    wait is none or before.children.get(child_id)?.guardian_id == tx.user_id
  })

  kept_own_waits =
    tx.keeps_rule("only a child's guardian starts or changes their wait", only_own_waits)
  proved require kept_own_waits

  turns_stay = after.last_wait_number >= before.last_wait_number
    and after.waits.all_changes(
      before.waits,
      (_, was, wait) => keeps_its_turn(before, after, was, wait),
    )
  kept_turns = tx.keeps_rule("a waiting list is in the order that they asked", turns_stay)
  proved require kept_turns

  waits_are_few = after.waits.all_changes(before.waits, ((child_id, _), was, _) => {
    was is not none or after.waits.count_under(child_id) <= max_waits
  })

  tx.guard_rule("a child waits for ten rooms at most", waits_are_few)

  waits_end = all_end_in_time(before, after, tx.now)
  tx.guard_rule("a wait ends with its room, its child or their family", waits_end)

  waits_stay = after.waits.all_changes(before.waits, (key, _, wait) => {
    wait is not none
      or before.children.get(key.0)?.guardian_id == tx.user_id
      or has_run_its_course(before, after, tx.now, key)
  })

  kept_waiting = tx.keeps_rule("only a child's guardian stops their wait", waits_stay)
  proved require kept_waiting
}

// A wait keeps its number, and a new one goes behind every other.
fn keeps_its_turn(before: State, after: State, old_wait: Wait?, new_wait: Wait?) -> Bool {
  wait = new_wait else return true
  was = old_wait else return before.last_wait_number < wait.number <= after.last_wait_number
  wait.number == was.number
}

// The child's guardian chose to give this room up for a wait that has now gone.
pub fn has_given_up(before: State, after: State, child_id: Str, room_id: Str) -> Bool {
  claim result == gave_up(before, after, child_id, room_id)

  before.waits_of(child_id).any(key => {
    not after.waits.has(key) and before.waits.get(key) is some(wait) and wait.gives_up.has(room_id)
  })
}

// The child has a place that they were waiting for.
pub fn has_gained(before: State, after: State, child_id: Str) -> Bool {
  claim result == gained(before, after, child_id)

  before.waits_of(child_id).any(key => {
    not after.waits.has(key)
      and after.rooms.get(key.1) is some(room)
      and room.children.has(child_id)
  })
}

pub spec fn gave_up(before: State, after: State, child_id: Str, room_id: Str) -> Bool {
  any key: WaitKey {
    key.0 == child_id
      and has_gone(before, after, key)
      and before.waits.row(key) is some(wait)
      and wait.gives_up.has(room_id)
  }
}

pub spec fn gained(before: State, after: State, child_id: Str) -> Bool {
  any key: WaitKey {
    key.0 == child_id
      and has_gone(before, after, key)
      and after.rooms.row(key.1) is some(room)
      and room.children.has(child_id)
  }
}

pub spec fn has_gone(before: State, after: State, key: WaitKey) -> Bool {
  before.waits.row(key) is not none and after.waits.row(key) is none
}

// One save can give a child a place, and then give that up for another.
fn has_run_its_course(before: State, after: State, now: Moment, key: WaitKey) -> Bool {
  (child_id, room_id) = key
  child = after.children.get(child_id) else return true
  room = after.rooms.get(room_id) else return true
  after.former_families.has(child.guardian_id)
    or not is_still_on_offer(now, before.rooms.get(room_id), room)
    or room.children.has(child_id)
    or has_given_up(before, after, child_id, room_id)
}

pub spec fn nobody_is_left_waiting(db: State, now: Moment) -> Bool {
  every key: WaitKey { not admission.could_have_place(db, now, key) }
}

// Every save keeps this, by waiting_lists.stet. So does the clock, which is why no job is needed:
// by the time that a clashing room is over, the one that's waited for has begun.
pub proof fn time_frees_no_place(db: State, now: Moment, later: Moment) {
  require now <= later

  claim if nobody_is_left_waiting(db, now) { nobody_is_left_waiting(db, later) }
}

pub fn all_end_in_time(before: State, after: State, now: Moment) -> Bool {
  after.rooms.all_changes(before.rooms, (id, was, room) => {
    is_still_on_offer(now, was, room) or after.waits_for(id).is_empty()
  })
    and after.children.all_changes(before.children, (id, _, child) => {
      child is not none or after.waits_of(id).is_empty()
    })
    and after.former_families.all_changes(before.former_families, (id, _, since) => {
      since is none or has_no_wait(after, id)
    })
}

// Whether a room that has changed is still the one that families were waiting for.
pub fn is_still_on_offer(now: Moment, old_room: Room?, new_room: Room?) -> Bool {
  was = old_room else return false
  room = new_room else return false
  now < was.plan.starts and room.plan.activity == was.plan.activity
}

fn has_no_wait(db: State, guardian_id: Str) -> Bool {
  db.children
    .all_with_key(it => it.guardian, guardian_id)
    .keys()
    .all(id => db.waits_of(id).is_empty())
}
