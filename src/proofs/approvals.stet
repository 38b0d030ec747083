// What the claims in approvals.stet are stated with.
part of approvals

// The guardian saw this friend as they are, and every no of the family's to what the yes is for.
spec fn is_informed(db: State, yes: Yes, seen: SeenFriend) -> Bool {
  db.children.row(seen.id) is some(friend)
    and seen.description.nickname == friend.nickname
    and seen.description.age_group == friend.age_group
    and every activity in yes.activities {
      answers_of(db, yes.child_id, seen.id).last_no(activity) <= seen.no_count
    }
}

spec fn touches_only_own(before: State, after: State, user_id: Str) -> Bool {
  every key: (Text, Text) {
    identical(after.approvals.row(key), before.approvals.row(key))
      or is_guardian(before, user_id, key.0)
  }
}

spec fn records_just(
  before: State,
  after: State,
  user_id: Str,
  subject: Subject,
  answer: Answer,
) -> Bool {
  changes_just(before, after, user_id, subject, answer)
    and counts_noes(before, after, user_id, subject, answer)
}

// The subject's activities are approved or withdrawn for its pairs. Every other approval in the
// club is as it was.
spec fn changes_just(
  before: State,
  after: State,
  user_id: Str,
  subject: Subject,
  answer: Answer,
) -> Bool {
  every one: Text {
    every other: Text {
      every activity: Activity {
        has_approved(after, one, other, activity)
          == if subject.has_pair(before, user_id, one, other) and subject.activities.has(activity) {
            answer is :yes
          } else {
            has_approved(before, one, other, activity)
          }
      }
    }
  }
}

// Each new no comes after all that the pair had, unless the friend has been removed. No other no is
// added or forgotten. So no screen from before a no can have counted it, and none can send a yes
// that overrides it.
spec fn counts_noes(
  before: State,
  after: State,
  user_id: Str,
  subject: Subject,
  answer: Answer,
) -> Bool {
  every one: Text {
    every other: Text {
      (was, answers) = (answers_of(before, one, other), answers_of(after, one, other))
      every activity: Activity {
        if answer is :no
            and subject.has_pair(before, user_id, one, other)
            and subject.activities.has(activity) {
          answers.last_no(activity) > was.no_count()
            or (before.children.row(other) is none
              and answers.last_no(activity) == was.last_no(activity))
        } else {
          answers.last_no(activity) == was.last_no(activity)
        }
      }
    }
  }
}

// An answer goes both ways for a brother or a sister.
spec fn Subject.has_pair(self, db: State, user_id: Str, one: Str, other: Str) -> Bool {
  (one == @child_id and @friend_ids.has(other))
    or (other == @child_id and @friend_ids.has(one) and is_guardian(db, user_id, one))
}

// The same, with just its first few friends.
spec fn Subject.first(self, count: Int) -> Subject {
  require 0 <= count <= @friend_ids.size

  Subject { ..self, friend_ids: @friend_ids[..count] }
}

spec fn adds_noes(was: Answers, answers: Answers, activities: [Activity], answer: Answer) -> Bool {
  every activity: Activity {
    if answer is :no and activities.has(activity) {
      answers.last_no(activity) > was.no_count()
    } else {
      answers.last_no(activity) == was.last_no(activity)
    }
  }
}

spec fn answers_of(db: State, child_id: Str, friend_id: Str) -> Answers {
  stored = db.approvals.row((child_id, friend_id)) else return Answers {}
  stored.read(private_rows.read_as(stored.owner)) else Answers {}
}
