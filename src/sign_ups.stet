// Signing a child up for a room, and taking them out.
import calls { Seen }
import server/backend { Tx, User }
import ../share/activity { Activity }
import ./access
import ./admission { Obstacle }
import ./agreement
import ./hosting
import ./notices
import ./state { Room, State }

// What a guardian agrees to by signing up. Who else is inside isn't part of it, since their
// approvals already say who may be.
pub data Offer { room_id: Text, activity: Activity, starts: Moment, ends: Moment }

pub fn offer_of(room_id: Str, room: Room) -> Offer {
  Offer { room_id, activity: room.plan.activity, starts: room.plan.starts, ends: room.plan.ends() }
}

// Changes are saved one at a time. So of two children who are signed up at once, the second is
// checked against a room that already has the first.
export mutation join(user: User, edit db: State, edit tx: Tx, child_id: Text, seen: Seen<Offer>) {
  viewer = access.viewer(user)
  own = access.own_child(db, viewer, child_id)
  access.check_has_not_left(db, own)
  room_id = seen.value.room_id
  room = access.room(db, viewer, room_id)
  if room.children.has(own.id) { return }
  seen.check_unchanged(
    offer_of(room_id, room),
    message: "The host has changed this room's plan. Check it, and try again.",
  )
  if admission.obstacle(db, tx.now, room_id, room, own.id) is some(found) {
    fail calls.invalid(explain(found, own.child.nickname, room.plan.activity))
  }

  db.rooms.put(room_id, Room { ..room, children: room.children + [own.id] })
}

fn explain(obstacle: Obstacle, nickname: Str, activity: Activity) -> Text {
  match obstacle {
    :over => "This room is over."
    :busy(title) => "{nickname} is in {title} at that time."
    :full => "This room is full."
    :paused => "This room is paused, so nobody can join it."
    :not_approved =>
      "{nickname} can't join, since {activity.doing} isn't approved with everyone who's now inside."
  }
}

// A guardian can take their child out whatever has changed since their screen was drawn.
export mutation leave(user: User, edit db: State, edit tx: Tx, room_id: Text, child_id: Text) {
  viewer = access.viewer(user)
  own = access.own_child(db, viewer, child_id)
  room = access.room(db, viewer, room_id)
  hosting.check_not_over(room, tx.now)
  db.rooms.put(room_id, room.without(own.id))
}

// What a host goes by when they take someone out.
pub data Roster { room_id: Text, child_ids: List<Text>, is_paused: Bool }

pub fn roster_of(db: State, now: Moment, room_id: Str, room: Room) -> Roster {
  is_paused = not room.is_over(now) and agreement.is_paused(db, room)
  Roster { room_id, child_ids: room.children, is_paused }
}

// If someone else has just ended the pause, a second child shouldn't lose their place for it.
export mutation take_out(
  user: User,
  edit db: State,
  edit tx: Tx,
  child_id: Text,
  seen: Seen<Roster>,
) {
  room_id = seen.value.room_id
  room = access.hosted_room(db, access.viewer(user), room_id)
  hosting.check_not_over(room, tx.now)
  if not room.children.has(child_id) { return }
  seen.check_unchanged(
    roster_of(db, tx.now, room_id, room),
    message: "This room has just changed. Check whether you still need to take someone out.",
  )
  db.rooms.put(room_id, room.without(child_id))
  notices.send(edit db, edit tx, [child_id], :taken_out, room.plan.title)
}
