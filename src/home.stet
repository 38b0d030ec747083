// Each of the user's children, with their friends and the approvals that are waiting for an answer.
import server/backend { User }
import ../share/activity { Activity }
import ./access { OwnChild }
import ./approvals
import ./children { ShownChild }
import ./state { State }

// What a friend's family has approved, and the user hasn't answered.
pub data Ask { friend: ShownChild, activities: List<Activity>, no_count: Int }

// `friends` has those with whom both families have approved at least one and the same activity.
pub data Overview { child: ShownChild, friends: List<ShownChild> = [], asks: List<Ask> = [] }

export query family(user: User, db: State) -> List<Overview> {
  access.family(db, access.viewer(user)).map(own => overview(db, own))
}

pub fn overview(db: State, own: OwnChild) -> Overview {
  in_club = access.other_children(db, own).filter(((_, other)) => not db.is_family_disabled(other))
  others = approvals.as_friends(db, own, in_club)
  Overview {
    child: children.shown(db, own.id, own.child),
    friends: others
      .filter(it => it.approvals.ours.any(activity => it.approvals.theirs.has(activity)))
      .map(it => copy it.child),
    asks: others.filter(it => not it.approvals.asked.is_empty()).map(it => Ask {
      friend: it.child,
      activities: it.approvals.asked,
      no_count: it.approvals.no_count,
    }),
  }
}
