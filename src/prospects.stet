// How one of the user's children stands with a room.
import ../share/activity { Activity }
import ./access { OwnChild, Viewer }
import ./admission { Obstacle }
import ./agreement
import ./approvals
import ./children { ShownChild }
import ./state { Room, State }

// `would_end` has the further activities that the room would lose if this child joined.
pub type Fit = inside | can_join(would_end: List<Activity>) | blocked(Obstacle)

// The lists have those inside with whom the planned activity isn't approved, by this family and by
// theirs. A child can be in both.
pub data Prospect {
  child: ShownChild,
  fit: Fit,
  to_approve: List<ShownChild> = [],
  waiting_for: List<ShownChild> = [],
}

pub fn for_family(
  db: State,
  viewer: Viewer,
  now: Moment,
  room_id: Str,
  room: Room,
) -> List<Prospect> {
  proved require db.has_room(room)

  inside = children.all_shown(db, viewer, room.children)
  access.own_children(db, viewer).map(((id, child)) => {
    own = access.own_child(db, viewer, id)
    var prospect = Prospect {
      child: children.shown(db, id, child),
      fit: fit(db, now, room_id, room, own),
    }

    if not room.is_over(now) {
      add_missing_approvals(edit prospect, db, own, inside, room.plan.activity)
    }

    prospect
  })
}

fn fit(db: State, now: Moment, room_id: Str, room: Room, own: OwnChild) -> Fit {
  proved require db.has_room(room)

  claim (result is :inside) == room.children.has(own.id)
  claim (result is :can_join(_))
    == (not room.children.has(own.id) and admission.can_join(db, now, room_id, room, own.id))

  if room.children.has(own.id) { return :inside }
  if admission.obstacle(db, now, room_id, room, own) is some(found) { return :blocked(found) }
  joined = room.children + [own.id]
  further = agreement.further_activities(db, room)
  :can_join(further.filter(activity => not agreement.allows(db, joined, activity)))
}

fn add_missing_approvals(
  edit prospect: Prospect,
  db: State,
  own: OwnChild,
  inside: [ShownChild],
  activity: Activity,
) {
  for other in inside {
    if other.id == own.id { continue }
    known = approvals.between(db, own, other.id)
    if not known.ours.has(activity) { prospect.to_approve.push(other) }

    // For a brother or a sister, there's no other family to wait for.
    is_sibling = db.children.get(other.id)?.guardian_id == own.child.guardian_id
    if not known.theirs.has(activity) and not is_sibling { prospect.waiting_for.push(other) }
  }
}
