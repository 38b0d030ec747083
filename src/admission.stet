// Whether a child can join a room.
import ./access { OwnChild }
import ./agreement { has_approved }
import ./state { Plan, Room, State, WaitKey }

// `busy` has the name of the other room that the child is in at that time.
pub type Obstacle = over | busy(title: Text) | full | paused | not_approved

// Returns none if the child can join. The lists of rooms and the sign-up both ask this.
// `gives_up` is for a child who is waiting.
pub fn obstacle(
  db: State,
  now: Moment,
  room_id: Str,
  room: Room,
  own: OwnChild,
  gives_up: [Text] = [],
) -> Obstacle? {
  proved require db.has_room(room)

  // Refusing everyone would keep every rule, so this says exactly when a child is let in.
  claim (result is none) == can_join(db, now, room_id, room, own.id, gives_up)

  // The reason is the first of these that's true.
  claim if result is some(found) {
    found
      == if room.plan.ends() <= now {
        :over
      } else if clash(db, now, room_id, room.plan, own.id, gives_up: gives_up) is some(other) {
        :busy(other.title)
      } else if room.children.size >= room.plan.places {
        :full
      } else if not agreement.allows(db, room.children, room.plan.activity) {
        :paused
      } else {
        :not_approved
      }
  }

  if room.is_over(now) { return :over }
  if clash(db, now, room_id, room.plan, own.id, gives_up: gives_up) is some(other) {
    return :busy(other.title)
  }

  if room.children.size >= room.plan.places { return :full }
  if agreement.is_paused(db, room) { return :paused }
  if not agreement.allows(db, room.children + [own.id], room.plan.activity) { return :not_approved }

  none
}

pub spec fn can_join(
  db: State,
  now: Moment,
  room_id: Str,
  room: Room,
  child_id: Str,
  gives_up: [Text],
) -> Bool {
  now < room.plan.ends()
    and is_free(db, now, room_id, room.plan, child_id, gives_up)
    and room.children.size < room.plan.places
    and agreement.allows(db, room.children, room.plan.activity)
    and every other in room.children {
      other == child_id
        or (has_approved(db, child_id, other, room.plan.activity)
          and has_approved(db, other, child_id, room.plan.activity))
    }
}

// Whether a waiting child could have the place now.
pub fn can_be_met(db: State, now: Moment, key: WaitKey) -> Bool {
  claim result == could_have_place(db, now, key)

  (child_id, room_id) = key
  room = db.rooms.get(room_id) else return false
  wait = db.waits.get(key) else return false
  not room.has_begun(now)
    and not room.children.has(child_id)
    and room.children.size < room.plan.places
    and clash(db, now, room_id, room.plan, child_id, gives_up: wait.gives_up) is none
    and db.children.get(child_id) is some(child)
    and not db.is_family_disabled(child)
    and agreement.allows(db, room.children + [child_id], room.plan.activity)
}

pub spec fn could_have_place(db: State, now: Moment, key: WaitKey) -> Bool {
  db.waits.row(key) is some(wait)
    and db.rooms.row(key.1) is some(room)
    and now < room.plan.starts
    and is_in_club(db, key.0)
    and not room.children.has(key.0)
    and can_join(db, now, key.1, room, key.0, wait.gives_up)
}

pub spec fn is_in_club(db: State, child_id: Str) -> Bool {
  db.children.row(child_id) is some(child) and db.former_families.row(child.guardian_id) is none
}

// The plan of another room that the child is in at that time, and wouldn't give up.
pub fn clash(
  db: State,
  now: Moment,
  room_id: Str,
  plan: Plan,
  child_id: Str,
  gives_up: [Text] = [],
) -> Plan? {
  claim (result is none) == is_free(db, now, room_id, plan, child_id, gives_up)

  other_rooms(db, now, room_id, plan, child_id)
    .first_where(((id, other)) => other.has_begun(now) or not gives_up.has(id))
    .map(((_, other)) => copy other.plan)
}

// The other rooms that the child is in, and that overlap this one. A room that's over doesn't
// count, so a child can go on from it to one that has already begun.
pub fn other_rooms(
  db: State,
  now: Moment,
  room_id: Str,
  plan: Plan,
  child_id: Str,
) -> List<(Text, Room)> {
  claim every (id, other) in result {
    db.rooms.row(id) == other and is_other_room(db, now, room_id, plan, child_id, id)
  }

  claim every id: Text {
    if db.rooms.row(id) is some(other) and is_other_room(db, now, room_id, plan, child_id, id) {
      result.has((id, other))
    }
  }

  // No room lasts over four hours, so one that overlaps this ends on its first day or the next.
  day = state.day_of(plan.starts)
  nearby = db.rooms_ending_on(child_id, day) + db.rooms_ending_on(child_id, day + 1)
  nearby.filter(
    ((id, other)) => id != room_id and not other.is_over(now) and overlap(plan, other.plan)
  )
}

pub spec fn is_other_room(
  db: State,
  now: Moment,
  room_id: Str,
  plan: Plan,
  child_id: Str,
  id: Str,
) -> Bool {
  db.rooms.row(id) is some(other)
    and id != room_id
    and other.children.has(child_id)
    and max(now, plan.starts) < other.plan.ends()
    and other.plan.starts < plan.ends()
}

// Whether a child has no other room, of all that are saved and aren't over, during this plan. One
// that they'd give up doesn't count until it begins.
pub spec fn is_free(
  db: State,
  now: Moment,
  room_id: Str,
  plan: Plan,
  child_id: Str,
  gives_up: [Text],
) -> Bool {
  every id: Text {
    if db.rooms.row(id) is some(other) and id != room_id and other.children.has(child_id) {
      other.plan.ends() <= now
        or other.plan.ends() <= plan.starts
        or plan.ends() <= other.plan.starts
        or (gives_up.has(id) and now < other.plan.starts)
    }
  }
}

// A child can go straight from a room that ends to one that starts.
fn overlap(one: Plan, other: Plan) -> Bool {
  claim result == (max(one.starts, other.starts) < min(one.ends(), other.ends()))

  one.starts < other.ends() and other.starts < one.ends()
}
