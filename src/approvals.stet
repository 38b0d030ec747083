// A guardian's approvals for their own children.
import calls
import server/backend { User }
import server/private_rows { Private }
import ../share/activity { Activity }
import ./access { OwnChild }
import ./agreement { has_approved }
import ./answers { Answer }
import ./children { ShownChild }
import ./state { State }

// What each family has approved for a pair. `asked` is what the other family has approved and the
// user hasn't answered.
pub data Approvals { ours: List<Activity>, theirs: List<Activity>, asked: List<Activity> }

pub fn between(db: State, own: OwnChild, friend_id: Str) -> Approvals {
  ours = access.answers_for(db, own, friend_id)
  theirs = access.approved_in_return(db, own, friend_id)
  Approvals {
    ours: Activity.all.filter(activity => ours.about(activity) is :yes),
    asked: theirs.filter(activity => ours.about(activity) is :unanswered),
    theirs,
  }
}

// Another child in the club, as one of the user's children stands with them.
pub data Friend { child: ShownChild, approvals: Approvals }

export query friends(user: User, db: State, child_id: Text) -> List<Friend> {
  own = access.own_child(db, access.viewer(user), child_id)
  access.other_children(db, own).map(((id, friend)) => Friend {
    child: children.shown(db, id, friend),
    approvals: between(db, own, id),
  })
}

// Approves or withdraws each of these activities with each of these friends. This never looks at
// the rooms, so nothing about a room can stop a withdrawal.
export mutation set(
  user: User,
  edit db: State,
  child_id: Text,
  friend_ids: List<Text>,
  activities: List<Activity>,
  is_approved: Bool,
) {
  viewer = access.viewer(user)
  own = access.own_child(db, viewer, child_id)
  answer: Answer = if is_approved { :yes } else { :no }

  // A caller could repeat each activity thousands of times, and keep every other save waiting.
  chosen = Activity.all.filter(activity => activities.has(activity))
  for friend_id in friend_ids {
    if friend_id == own.id { fail calls.invalid("Choose a child other than your own.") }
    friend = access.child(db, viewer, friend_id)
    for activity in chosen {
      record(edit db, own, friend_id, activity, answer)

      // Brothers and sisters have one family, which speaks for both sides.
      if friend.guardian_id == own.child.guardian_id {
        record(edit db, access.own_child(db, viewer, friend_id), own.id, activity, answer)
      }
    }
  }
}

fn record(edit db: State, own: OwnChild, friend_id: Str, activity: Activity, answer: Answer) {
  claim has_approved(db, own.id, friend_id, activity) == (answer is :yes)

  // No other activity, and no other pair, is approved or withdrawn along with it.
  claim every other: Activity {
    other == activity
      or has_approved(db, own.id, friend_id, other)
        == has_approved(old db, own.id, friend_id, other)
  }

  claim db.approvals.differs_only_at(old db.approvals, (own.id, friend_id))

  var answers = access.answers_for(db, own, friend_id)
  answers.set(activity, answer)
  db.approvals.put((own.id, friend_id), Private(own.child.guardian_id, answers))
}
