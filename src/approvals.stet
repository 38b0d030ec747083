// A guardian's approvals for their own children.
part proofs/approvals

import calls { Seen }
import server/backend { Tx, User }
import server/private_rows { Private }
import ../share/activity { Activity }
import ./access { OwnChild, Viewer, is_guardian }
import ./agreement { has_approved }
import ./answers { Answer, Answers }
import ./children { ShownChild }
import ./state { Child, Description, State }

// What each family has approved for a pair. `asked` is what the other family has approved and the
// user hasn't answered, and `no_count` is how many noes the user's family has given.
pub data Approvals {
  ours: List<Activity>,
  theirs: List<Activity>,
  asked: List<Activity>,
  no_count: Int = 0,
}

pub fn between(db: State, own: OwnChild, friend_id: Str) -> Approvals {
  ours = access.answers_for(db, own, friend_id)
  theirs = access.approved_in_return(db, own, friend_id)
  Approvals {
    ours: Activity.all.filter(activity => ours.about(activity) is :yes),
    asked: theirs.filter(activity => ours.about(activity) is :unanswered),
    theirs,
    no_count: ours.no_count(),
  }
}

// Another child in the club, as one of the user's children stands with them.
pub data Friend { child: ShownChild, approvals: Approvals }

export query friends(user: User, db: State, child_id: Text) -> List<Friend> {
  own = access.own_child(db, access.viewer(user), child_id)
  as_friends(db, own, access.other_children(db, own))
}

pub fn as_friends(db: State, own: OwnChild, others: [(Text, Child)]) -> List<Friend> {
  others.map(((id, other)) => Friend {
    child: children.shown(db, id, other),
    approvals: between(db, own, id),
  })
}

// A friend as the screen on which a yes was pressed had them.
pub data SeenFriend { id: Text, description: Description, no_count: Int }

// Approves each of these activities with each of these friends.
pub data Yes { child_id: Text, friends: List<SeenFriend>, activities: List<Activity> }

// What an answer is about: each of these activities with each of these friends.
pub data Subject { child_id: Text, friend_ids: List<Text>, activities: List<Activity> }

fn Yes.subject(self) -> Subject {
  // `say_yes` and its claims both call this, so only these would notice a mistake in it.
  claim result.child_id == @child_id and result.activities == @activities
  claim every id: Text {
    result.friend_ids.has(id) == @friends.any(friend => friend.id == id)
  }

  Subject {
    child_id: @child_id,
    friend_ids: @friends.map(it => copy it.id),
    activities: @activities,
  }
}

export mutation say_yes(user: User, edit db: State, seen: Seen<Yes>) {
  spec asked = seen.value

  claim succeeds
    == (access.speaks_for(old db, user, asked.child_id) and every friend in asked.friends {
      friend.id != asked.child_id and is_informed(old db, asked, friend)
    })

  claim if succeeds { records_just(old db, db, user.id, asked.subject(), :yes) }
  claim touches_only_own(old db, db, user.id)

  yes = seen.value
  viewer = access.viewer(user)
  own = access.own_child(db, viewer, yes.child_id)
  activities = each_once(yes.activities)
  for friend in yes.friends {
    check_is_other(own, friend.id)
    check_is_informed(db, viewer, own, friend, activities)
  }

  record_all(edit db, viewer, own, yes.subject(), :yes)
}

// This declines or withdraws. It never looks at the rooms, or at what the guardian saw.
export mutation say_no(user: User, edit db: State, edit tx: Tx, subject: Subject) {
  // So a guardian's withdrawal is always accepted, unless it pairs their child with themselves.
  claim succeeds
    == (access.speaks_for(old db, user, subject.child_id)
      and not subject.friend_ids.has(subject.child_id))

  claim if succeeds { records_just(old db, db, user.id, subject, :no) }

  // No approval outlasts its withdrawal.
  claim if succeeds {
    every friend_id in subject.friend_ids {
      every activity in subject.activities {
        not has_approved(db, subject.child_id, friend_id, activity)
      }
    }
  }

  claim touches_only_own(old db, db, user.id)
  claim if succeeds { Tx.allow_when_full called }

  viewer = access.viewer(user)
  own = access.own_child(db, viewer, subject.child_id)

  // When its disk or its memory is full, the server keeps a reserve for such saves.
  tx.allow_when_full()
  for friend_id in subject.friend_ids { check_is_other(own, friend_id) }
  record_all(edit db, viewer, own, subject, :no)
}

// A caller could repeat each activity thousands of times, and keep every other save waiting.
fn each_once(activities: [Activity]) -> List<Activity> {
  Activity.all.filter(activity => activities.has(activity))
}

fn check_is_other(own: OwnChild, friend_id: Str) {
  if friend_id == own.id { fail calls.invalid("Choose a child other than your own.") }
}

fn check_is_informed(
  db: State,
  viewer: Viewer,
  own: OwnChild,
  seen: SeenFriend,
  activities: [Activity],
) {
  friend = access.child(db, viewer, seen.id)
  Seen.of(seen.description).check_unchanged(
    friend.description(),
    message: "That child is now {friend.nickname}, aged {friend.age_group.label}. Check that before you say yes.",
  )

  answers = access.answers_for(db, own, seen.id)
  if activities.any(activity => answers.last_no(activity) > seen.no_count) {
    fail calls.invalid(
      "Your family has said no about {friend.nickname} since your screen last updated, so none of that yes was saved. You can say yes again."
    ).with_code("said_no")
  }
}

fn record_all(edit db: State, viewer: Viewer, own: OwnChild, subject: Subject, answer: Answer) {
  proved require own.id == subject.child_id and is_guardian(db, viewer.id, own.id)
  proved require every id in subject.friend_ids {
    id != own.id and (answer is :no or db.children.row(id) is not none)
  }

  claim succeeds
  claim records_just(old db, db, viewer.id, subject, answer)
  claim touches_only_own(old db, db, viewer.id)

  activities = each_once(subject.activities)
  for done, friend_id in subject.friend_ids {
    invariant records_just(old db, db, viewer.id, subject.first(done), answer)
    invariant touches_only_own(old db, db, viewer.id)

    // A friend who has been removed mustn't hold up a withdrawal, and a made-up id gets no row.
    if not db.children.has(friend_id) and not db.approvals.has((own.id, friend_id)) { continue }
    record(edit db, own, friend_id, activities, answer)

    // Brothers and sisters have one family, which speaks for both sides.
    if viewer.is_guardian_of(db, friend_id) {
      record(edit db, access.own_child(db, viewer, friend_id), own.id, activities, answer)
    }
  }
}

fn record(edit db: State, own: OwnChild, friend_id: Str, activities: [Activity], answer: Answer) {
  // No other activity, and no other pair, is approved or withdrawn along with these.
  claim every activity: Activity {
    has_approved(db, own.id, friend_id, activity)
      == if activities.has(activity) {
        answer is :yes
      } else {
        has_approved(old db, own.id, friend_id, activity)
      }
  }

  claim adds_noes(
    answers_of(old db, own.id, friend_id),
    answers_of(db, own.id, friend_id),
    activities,
    answer,
  )
  claim db.approvals.differs_only_at(old db.approvals, (own.id, friend_id))

  var answers = access.answers_for(db, own, friend_id)
  spec before = answers
  for done, activity in activities {
    invariant every other: Activity {
      answers.about(other)
        == if activities[..done].has(other) { answer } else { before.about(other) }
    }

    invariant adds_noes(before, answers, activities[..done], answer)

    answers.set(activity, answer)
  }

  db.approvals.put((own.id, friend_id), Private(own.child.guardian_id, answers))
}
