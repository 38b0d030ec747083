// The rules about waiting lists, which `State.rules` applies to every save.
import ./state { Room, State, Wait }

// A wait keeps its number, and a new one goes behind every other.
pub fn keeps_its_turn(before: State, after: State, old_wait: Wait?, new_wait: Wait?) -> Bool {
  wait = new_wait else return true
  was = old_wait else return before.last_wait_number < wait.number <= after.last_wait_number
  wait.number == was.number
}

// The child's guardian chose to give this room up for a wait that's now over, and the child has a
// place that they were waiting for. Those can be two waits, if one save moves them twice.
pub fn is_traded(before: State, after: State, child_id: Str, room_id: Str) -> Bool {
  ended = before.waits_of(child_id).filter(key => not after.waits.has(key))
  ended.any(key => before.waits.get(key) is some(wait) and wait.gives_up.has(room_id))
    and ended.any(key => after.rooms.get(key.1) is some(room) and room.children.has(child_id))
}

pub fn all_end_in_time(before: State, after: State, now: Moment) -> Bool {
  after.rooms.all_changes(before.rooms, (id, was, room) => {
    is_still_on_offer(now, was, room) or after.waits_for(id).is_empty()
  })
    and after.children.all_changes(before.children, (id, _, child) => {
      child is not none or after.waits_of(id).is_empty()
    })
    and after.former_families.all_changes(before.former_families, (id, _, since) => {
      since is none or has_no_wait(after, id)
    })
}

// Whether a room that has changed is still the one that families were waiting for.
pub fn is_still_on_offer(now: Moment, old_room: Room?, new_room: Room?) -> Bool {
  was = old_room else return false
  room = new_room else return false
  now < was.plan.starts and room.plan.activity == was.plan.activity
}

fn has_no_wait(db: State, guardian_id: Str) -> Bool {
  db.children
    .all_with_key(it => it.guardian, guardian_id)
    .keys()
    .all(id => db.waits_of(id).is_empty())
}
