// A guardian's approvals for their own children.
import calls { Seen }
import server/backend { Tx, User }
import server/private_rows { Private }
import ../share/activity { Activity }
import ./access { OwnChild, is_guardian }
import ./agreement { has_approved }
import ./answers { Answer, Answers }
import ./children { ShownChild }
import ./state { Child, Description, State }

// What each family has approved for a pair. `asked` is what the other family has approved and the
// user hasn't answered, and `no_count` is how many noes the user's family has given.
pub data Approvals {
  ours: List<Activity>,
  theirs: List<Activity>,
  asked: List<Activity>,
  no_count: Int = 0,
}

pub fn between(db: State, own: OwnChild, friend_id: Str) -> Approvals {
  ours = access.answers_for(db, own, friend_id)
  theirs = access.approved_in_return(db, own, friend_id)
  Approvals {
    ours: Activity.all.filter(activity => ours.about(activity) is :yes),
    asked: theirs.filter(activity => ours.about(activity) is :unanswered),
    theirs,
    no_count: ours.no_count(),
  }
}

// Another child in the club, as one of the user's children stands with them.
pub data Friend { child: ShownChild, approvals: Approvals }

export query friends(user: User, db: State, child_id: Text) -> List<Friend> {
  own = access.own_child(db, access.viewer(user), child_id)
  as_friends(db, own, access.other_children(db, own))
}

pub fn as_friends(db: State, own: OwnChild, others: [(Text, Child)]) -> List<Friend> {
  others.map(((id, other)) => Friend {
    child: children.shown(db, id, other),
    approvals: between(db, own, id),
  })
}

// Approves or withdraws each of these activities with each of these friends. `shown_as` has each
// friend as the guardian saw them, which only matters to a yes.
pub data Choice {
  child_id: Text,
  friend_ids: List<Text>,
  activities: List<Activity>,
  is_approved: Bool,
  shown_as: List<Description> = [],
}

// `no_counts` has each friend's `no_count`, from the screen on which a yes was pressed. It isn't in
// the Choice, since a no that leaves a button as it was mustn't stop a later press. The server
// checks only a yes, and never looks at the rooms, so it stops no withdrawal.
export mutation set(
  user: User,
  edit db: State,
  edit tx: Tx,
  choice: Seen<Choice>,
  no_counts: List<Int>,
) {
  spec asked = choice.value

  // So a guardian's withdrawal is always accepted, unless it pairs their child with themselves.
  claim succeeds
    == (access.speaks_for(old db, user, asked.child_id) and every i, id in asked.friend_ids {
      id != asked.child_id and (not asked.is_approved or is_informed(old db, asked, no_counts, i))
    })

  claim if succeeds {
    changes_just(
      old db,
      db,
      user.id,
      asked.child_id,
      asked.friend_ids,
      asked.activities,
      asked.is_approved,
    )
  }

  // No approval outlasts its withdrawal.
  claim if succeeds and not asked.is_approved {
    every friend_id in asked.friend_ids {
      every activity in asked.activities {
        not has_approved(db, asked.child_id, friend_id, activity)
      }
    }
  }

  // No screen from before a no can have counted it, so none can send a yes that overrides it.
  claim if succeeds {
    counts_noes(
      old db,
      db,
      user.id,
      asked.child_id,
      asked.friend_ids,
      asked.activities,
      asked.is_approved,
    )
  }

  claim touches_only_own(old db, db, user.id)
  claim if succeeds and not asked.is_approved { Tx.allow_when_full called }

  Choice { child_id, friend_ids, activities, is_approved, shown_as } = choice.value
  viewer = access.viewer(user)
  own = access.own_child(db, viewer, child_id)
  answer: Answer = if is_approved { :yes } else { :no }

  // When its disk or its memory is full, the server keeps a reserve for such saves.
  if not is_approved { tx.allow_when_full() }

  // A caller could repeat each activity thousands of times, and keep every other save waiting.
  chosen = Activity.all.filter(activity => activities.has(activity))
  for done, friend_id in friend_ids {
    invariant changes_just(
      old db,
      db,
      user.id,
      child_id,
      friend_ids[..done],
      activities,
      is_approved,
    )

    invariant counts_noes(
      old db,
      db,
      user.id,
      child_id,
      friend_ids[..done],
      activities,
      is_approved,
    )

    invariant touches_only_own(old db, db, user.id)
    invariant every i in 0..done { not is_approved or is_informed(old db, asked, no_counts, i) }

    if friend_id == own.id { fail calls.invalid("Choose a child other than your own.") }

    // A friend who has been removed mustn't hold up a withdrawal, and a made-up id gets no row.
    if is_approved {
      friend = access.child(db, viewer, friend_id)
      check_is_as_shown(friend, shown_as.get(done))
      check_no_new_no(friend, access.answers_for(db, own, friend_id), chosen, no_counts.get(done))
    }

    if not db.children.has(friend_id) and not db.approvals.has((own.id, friend_id)) { continue }
    record(edit db, own, friend_id, chosen, answer)

    // Brothers and sisters have one family, which speaks for both sides.
    if viewer.is_guardian_of(db, friend_id) {
      record(edit db, access.own_child(db, viewer, friend_id), own.id, chosen, answer)
    }
  }
}

fn check_is_as_shown(friend: Child, shown: Description?) {
  Seen.of(shown).check_unchanged(
    friend.description(),
    message: "That child is now {friend.nickname}, aged {friend.age_group.label}. Check that before you say yes.",
  )
}

fn check_no_new_no(friend: Child, answers: Answers, activities: [Activity], seen_count: Int?) {
  if seen_count is not some(count)
      or activities.any(activity => answers.last_no(activity) > count) {
    fail calls.invalid(
      "Your family has said no about {friend.nickname} since your screen last updated, so none of that yes was saved. You can say yes again."
    ).with_code("said_no")
  }
}

// The guardian saw this friend as they are, and every no of the family's to what the yes is for.
spec fn is_informed(db: State, asked: Choice, no_counts: [Int], i: Int) -> Bool {
  asked.friend_ids.get(i) is some(id)
    and db.children.row(id) is some(friend)
    and asked.shown_as.get(i) is some(shown)
    and shown.nickname == friend.nickname
    and shown.age_group == friend.age_group
    and no_counts.get(i) is some(seen_count)
    and every activity in asked.activities {
      answers_of(db, asked.child_id, id).last_no(activity) <= seen_count
    }
}

spec fn touches_only_own(before: State, after: State, user_id: Str) -> Bool {
  every key: (Text, Text) {
    identical(after.approvals.row(key), before.approvals.row(key))
      or is_guardian(before, user_id, key.0)
  }
}

spec fn answers_of(db: State, child_id: Str, friend_id: Str) -> Answers {
  stored = db.approvals.row((child_id, friend_id)) else return Answers {}
  stored.read(private_rows.read_as(stored.owner)) else Answers {}
}

spec fn is_named(
  db: State,
  user_id: Str,
  child_id: Str,
  friend_ids: [Text],
  one: Str,
  other: Str,
) -> Bool {
  (one == child_id and friend_ids.has(other))
    or (other == child_id and friend_ids.has(one) and is_guardian(db, user_id, one))
}

// Each named no comes after all that the pair had, unless the friend has been removed. No other
// no is added or forgotten.
spec fn counts_noes(
  before: State,
  after: State,
  user_id: Str,
  child_id: Str,
  friend_ids: [Text],
  activities: [Activity],
  is_approved: Bool,
) -> Bool {
  every one: Text {
    every other: Text {
      (was, answers) = (answers_of(before, one, other), answers_of(after, one, other))
      every activity: Activity {
        if not is_approved
            and is_named(before, user_id, child_id, friend_ids, one, other)
            and activities.has(activity) {
          answers.last_no(activity) > was.no_count()
            or (before.children.row(other) is none
              and answers.last_no(activity) == was.last_no(activity))
        } else {
          answers.last_no(activity) == was.last_no(activity)
        }
      }
    }
  }
}

// The named activities are approved or withdrawn for the named friends, and both ways for a brother
// or a sister. Every other approval in the club is as it was.
spec fn changes_just(
  before: State,
  after: State,
  user_id: Str,
  child_id: Str,
  friend_ids: [Text],
  activities: [Activity],
  is_approved: Bool,
) -> Bool {
  every one: Text {
    every other: Text {
      every activity: Activity {
        has_approved(after, one, other, activity)
          == if is_named(before, user_id, child_id, friend_ids, one, other)
              and activities.has(activity) {
                is_approved
              } else {
                has_approved(before, one, other, activity)
              }
      }
    }
  }
}

fn record(edit db: State, own: OwnChild, friend_id: Str, activities: [Activity], answer: Answer) {
  // No other activity, and no other pair, is approved or withdrawn along with these.
  claim every activity: Activity {
    has_approved(db, own.id, friend_id, activity)
      == if activities.has(activity) {
        answer is :yes
      } else {
        has_approved(old db, own.id, friend_id, activity)
      }
  }

  claim adds_noes(
    answers_of(old db, own.id, friend_id),
    answers_of(db, own.id, friend_id),
    activities,
    answer,
  )
  claim db.approvals.differs_only_at(old db.approvals, (own.id, friend_id))

  var answers = access.answers_for(db, own, friend_id)
  spec before = answers
  for done, activity in activities {
    invariant every other: Activity {
      answers.about(other)
        == if activities[..done].has(other) { answer } else { before.about(other) }
    }

    invariant adds_noes(before, answers, activities[..done], answer)

    answers.set(activity, answer)
  }

  db.approvals.put((own.id, friend_id), Private(own.child.guardian_id, answers))
}

spec fn adds_noes(was: Answers, answers: Answers, activities: [Activity], answer: Answer) -> Bool {
  every activity: Activity {
    if answer is :no and activities.has(activity) {
      answers.last_no(activity) > was.no_count()
    } else {
      answers.last_no(activity) == was.last_no(activity)
    }
  }
}
