// What a pair or a group of children may do together. Nothing here tells which family said no.
import server/private_rows
import ../share/activity { Activity }
import ./state { Room, State }

// Whether a child's own family has approved their doing this with a friend. The claims are stated
// with this, and the code never calls it.
pub spec fn has_approved(db: State, child: Str, friend: Str, activity: Activity) -> Bool {
  db.approvals.row((child, friend)) is some(stored)
    and stored.read(private_rows.read_as(stored.owner)) is some(answers)
    and answers.about(activity) is :yes
}

pub fn is_agreed(db: State, one: Str, other: Str, activity: Activity) -> Bool {
  claim result
    == (has_approved(db, one, other, activity) and has_approved(db, other, one, activity))

  ours = db.approvals.get((one, other)) else return false
  theirs = db.approvals.get((other, one)) else return false
  ours.read(private_rows.read_as(ours.owner))?.about(activity) == :yes
    and theirs.read(private_rows.read_as(theirs.owner))?.about(activity) == :yes
}

pub fn allows(db: State, group: [Text], activity: Activity) -> Bool {
  // Each pair comes up in both orders, so this asks both families.
  claim result == every child in group {
    every friend in group { child == friend or has_approved(db, child, friend, activity) }
  }

  group.all(one => group.all(other => one == other or is_agreed(db, one, other, activity)))
}

// This is worked out each time and never saved, so it can't lag behind a withdrawal.
pub fn is_paused(db: State, room: Room) -> Bool {
  proved require db.has_room(room)

  not allows(db, room.children, room.plan.activity)
}

// What everyone in a room may share besides its planned activity.
pub fn further_activities(db: State, room: Room) -> List<Activity> {
  proved require db.has_room(room)

  claim every activity: Activity {
    result.has(activity)
      == (activity != room.plan.activity
        and allows(db, room.children, room.plan.activity)
        and allows(db, room.children, activity))
  }

  // No child is offered something with someone whom their family hasn't approved for it.
  claim every activity in result {
    every child in room.children {
      every friend in room.children { child == friend or has_approved(db, child, friend, activity) }
    }
  }

  if is_paused(db, room) { return [] }
  Activity.all.filter(other => other != room.plan.activity and allows(db, room.children, other))
}
