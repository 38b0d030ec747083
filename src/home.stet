// Each of the user's children, with their friends and the approvals that are waiting for an answer.
import server/backend { User }
import ../share/activity { Activity }
import ./access { OwnChild }
import ./approvals
import ./children { ShownChild }
import ./state { State }

// What a friend's family has approved, and the user hasn't answered.
pub data Ask { friend: ShownChild, activities: List<Activity> }

// `friends` has those with whom both families have approved at least one and the same activity.
pub data Overview { child: ShownChild, friends: List<ShownChild> = [], asks: List<Ask> = [] }

export query family(user: User, db: State) -> List<Overview> {
  viewer = access.viewer(user)
  access.own_children(db, viewer).map(((id, _)) => overview(db, access.own_child(db, viewer, id)))
}

fn overview(db: State, own: OwnChild) -> Overview {
  var found = Overview { child: children.shown(db, own.id, own.child) }
  for (id, other) in access.other_children(db, own) {
    if db.has_left(other) { continue }
    known = approvals.between(db, own, id)
    friend = children.shown(db, id, other)
    if known.ours.any(activity => known.theirs.has(activity)) { found.friends.push(friend) }
    if not known.asked.is_empty() { found.asks.push(Ask { friend, activities: known.asked }) }
  }

  found
}
