// Signing a child up for a room, and taking them out.
import calls { Seen }
import server/backend { Tx, User }
import ../share/activity { Activity }
import ./access
import ./admission { Obstacle }
import ./agreement
import ./hosting
import ./notices
import ./state { Room, State }

// What a guardian agrees to by signing up. Who else is inside isn't part of it, since their
// approvals already say who may be.
pub data Offer { room_id: Text, activity: Activity, starts: Moment, ends: Moment }

pub fn offer_of(room_id: Str, room: Room) -> Offer {
  Offer { room_id, activity: room.plan.activity, starts: room.plan.starts, ends: room.plan.ends() }
}

// Changes are saved one at a time. So of two children who are signed up at once, the second is
// checked against a room that already has the first.
export mutation join(user: User, edit db: State, edit tx: Tx, child_id: Text, seen: Seen<Offer>) {
  spec asked = (old db).rooms.row(seen.value.room_id)

  // Refusing everyone would keep every rule, so this says exactly when a sign-up is accepted.
  claim succeeds
    == (access.speaks_for(old db, user, child_id)
      and (old db).former_families.row(user.id) is none
      and asked is some(was)
      and (was.children.has(child_id)
        or (seen.value == offer_of(seen.value.room_id, was)
          and admission.can_join(old db, old tx.now, seen.value.room_id, was, child_id, []))))
  claim if succeeds {
    db.rooms.row(seen.value.room_id) is some(joined) and joined.children.has(child_id)
  }

  claim if succeeds { db.rooms.differs_only_at(old db.rooms, seen.value.room_id) }

  viewer = access.viewer(user)
  own = access.own_child(db, viewer, child_id)
  access.check_is_enabled(db, viewer)
  room_id = seen.value.room_id
  room = access.room(db, viewer, room_id)
  if room.children.has(own.id) { return }
  check_offer(seen, room)
  if admission.obstacle(db, tx.now, room_id, room, own) is some(found) {
    fail calls.invalid(explain(found, own.child.nickname, room.plan.activity))
  }

  db.rooms.put(room_id, Room { ..room, children: room.children + [own.id] })
}

pub fn check_offer(seen: Seen<Offer>, room: Room) {
  seen.check_unchanged(
    offer_of(seen.value.room_id, room),
    message: "The host has changed this room's plan. Check it, and try again.",
  )
}

fn explain(obstacle: Obstacle, nickname: Str, activity: Activity) -> Text {
  match obstacle {
    :over => "This room is over."
    :busy(title) => "{nickname} is in {title} at that time."
    :full => "This room is full."
    :paused => "This room is paused, so nobody can join it."
    :not_approved =>
      "{nickname} can't join, since {activity.doing} isn't approved with everyone who's now inside."
  }
}

// A guardian can take their child out whatever has changed since their screen was drawn.
export mutation leave(user: User, edit db: State, edit tx: Tx, room_id: Text, child_id: Text) {
  claim succeeds
    == (access.speaks_for(old db, user, child_id)
      and (old db).rooms.row(room_id) is some(was)
      and old tx.now < was.plan.ends())
  claim if succeeds { loses_just(old db, db, room_id, child_id) }

  viewer = access.viewer(user)
  own = access.own_child(db, viewer, child_id)
  room = access.room(db, viewer, room_id)
  hosting.check_not_over(room, tx.now)
  db.rooms.put(room_id, room.without(own.id))
}

// What a host goes by when they take someone out.
pub data Roster { room_id: Text, child_ids: List<Text>, is_paused: Bool }

pub fn roster_of(db: State, now: Moment, room_id: Str, room: Room) -> Roster {
  proved require db.has_room(room)

  is_paused = not room.is_over(now) and agreement.is_paused(db, room)
  Roster { room_id, child_ids: room.children, is_paused }
}

// If someone else has just ended the pause, a second child shouldn't lose their place for it.
export mutation take_out(
  user: User,
  edit db: State,
  edit tx: Tx,
  child_id: Text,
  seen: Seen<Roster>,
) {
  claim succeeds
    == ((old db).rooms.row(seen.value.room_id) is some(was)
      and access.is_in_charge(user.id, user.role, was)
      and old tx.now < was.plan.ends()
      and (not was.children.has(child_id)
        or (seen.value.child_ids == was.children
          and seen.value.is_paused != agreement.allows(old db, was.children, was.plan.activity))))
  claim if succeeds { loses_just(old db, db, seen.value.room_id, child_id) }

  room_id = seen.value.room_id
  room = access.hosted_room(db, access.viewer(user), room_id)
  hosting.check_not_over(room, tx.now)
  if not room.children.has(child_id) { return }
  seen.check_unchanged(
    roster_of(db, tx.now, room_id, room),
    message: "This room has just changed. Check whether you still need to take someone out.",
  )
  db.rooms.put(room_id, room.without(child_id))
  notices.send(edit db, edit tx, [child_id], :taken_out, room.plan.title)
}

// This child is out of this room, and everyone else in it keeps their place.
spec fn loses_just(before: State, after: State, room_id: Str, child_id: Str) -> Bool {
  before.rooms.row(room_id) is some(was)
    and after.rooms.row(room_id) is some(room)
    and after.rooms.differs_only_at(before.rooms, room_id)
    and room.plan == was.plan
    and every id: Text {
      room.children.has(id) == (was.children.has(id) and id != child_id)
    }
}
