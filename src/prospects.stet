// How one of the user's children stands with a room.
import ../share/activity { Activity }
import ./access { OwnChild }
import ./admission { Obstacle }
import ./agreement
import ./approvals { Friend }
import ./children { ShownChild }
import ./sign_ups { Offer }
import ./state { Room, State }

// `would_end` has the further activities that the room would lose if this child joined.
pub type Fit = inside | can_join(would_end: List<Activity>) | blocked(Obstacle)

// Another room that the child is in at the same time.
pub data OtherRoom { title: Text, offer: Offer, has_begun: Bool }

// `obstacle` is what's in the way, and `gives_up` is what they'd leave if they got the place now.
pub data ShownWait { turn: Int, obstacle: Obstacle?, gives_up: List<OtherRoom> }

// It has just an id, since the room lists each child once, and a large family has many of these.
pub data MissingYes { friend_id: Text, no_count: Int }

// The lists have those inside with whom the planned activity isn't approved, by this family and by
// theirs. A child can be in both.
pub data Prospect {
  child: ShownChild,
  fit: Fit,
  to_approve: List<MissingYes> = [],
  waiting_for: List<ShownChild> = [],
  other_rooms: List<OtherRoom> = [],
  wait: ShownWait? = none,
}

pub fn for_child(
  db: State,
  now: Moment,
  room_id: Str,
  room: Room,
  inside: [ShownChild],
  own: OwnChild,
) -> Prospect {
  proved require db.has_room(room)

  others = inside
    .filter(other => other.id != own.id and not room.is_over(now))
    .map(other => Friend { child: other, approvals: approvals.between(db, own, other.id) })
  (activity, standing) = (room.plan.activity, fit(db, now, room_id, room, own))
  Prospect {
    child: children.shown(db, own.id, own.child),
    other_rooms: if standing is :blocked(:busy(_)) {
      other_rooms(db, now, room_id, room, own)
    } else {
      []
    },
    fit: standing,
    wait: shown_wait(db, now, room_id, room, own),
    to_approve: others
      .filter(it => not it.approvals.ours.has(activity))
      .map(it => MissingYes { friend_id: it.child.id, no_count: it.approvals.no_count }),

    // For a brother or a sister, there's no other family to wait for.
    waiting_for: others
      .filter(
        it => not it.approvals.theirs.has(activity)
          and db.children.get(it.child.id)?.guardian_id != own.child.guardian_id
      )
      .map(it => copy it.child),
  }
}

pub fn shown_wait(db: State, now: Moment, room_id: Str, room: Room, own: OwnChild) -> ShownWait? {
  proved require db.has_room(room)

  if room.has_begun(now) { return none }
  wait = try db.waits.get((own.id, room_id))
  ShownWait {
    turn: db.turn_of(wait, room_id),
    obstacle: admission.obstacle(db, now, room_id, room, own, gives_up: wait.gives_up),
    gives_up: other_rooms(db, now, room_id, room, own)
      .filter(other => wait.gives_up.has(other.offer.room_id) and not other.has_begun),
  }
}

pub fn other_rooms(
  db: State,
  now: Moment,
  room_id: Str,
  room: Room,
  own: OwnChild,
) -> List<OtherRoom> {
  admission.other_rooms(db, now, room_id, room.plan, own.id).map(((id, other)) => OtherRoom {
    title: other.plan.title,
    offer: sign_ups.offer_of(id, other),
    has_begun: other.has_begun(now),
  })
}

pub fn fit(db: State, now: Moment, room_id: Str, room: Room, own: OwnChild) -> Fit {
  proved require db.has_room(room)

  claim (result is :inside) == room.children.has(own.id)
  claim (result is :can_join(_))
    == (not room.children.has(own.id) and admission.can_join(db, now, room_id, room, own.id, []))
  claim if result is :blocked(reason) { admission.obstacle(db, now, room_id, room, own) == reason }
  claim if result is :can_join(would_end) {
    identical(
      would_end,
      agreement.further_activities(db, room)
        .filter(activity => not agreement.allows(db, room.children + [own.id], activity)),
    )
  }

  if room.children.has(own.id) { return :inside }
  if admission.obstacle(db, now, room_id, room, own) is some(found) { return :blocked(found) }
  joined = room.children + [own.id]
  further = agreement.further_activities(db, room)
  :can_join(further.filter(activity => not agreement.allows(db, joined, activity)))
}
