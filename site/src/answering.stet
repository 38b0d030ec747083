// How every button sends a guardian's yes or no.
import calls { CallError, Seen }
import ../../share/activity { Activity }
import ../../src/approvals { SeenFriend, Subject, Yes }
import ../../src/children { ShownChild }
import ../../src/state { Description }

// A friend whom a screen offers to approve, with the `no_count` that came with them.
pub data Candidate { child: ShownChild, no_count: Int }

// A yes goes by each friend's nickname and age group, so its button has to show both.
pub fn yes_for(child: ShownChild, friends: [Candidate], activities: [Activity]) -> Yes {
  Yes { child_id: child.id, friends: friends.map(as_seen), activities }
}

fn as_seen(friend: Candidate) -> SeenFriend {
  profile = friend.child.profile
  SeenFriend {
    id: friend.child.id,
    description: Description { nickname: profile.nickname, age_group: profile.age_group },
    no_count: friend.no_count,
  }
}

// The part of a yes that the guardian can see. A no that leaves a button as it was changes the
// count, and that mustn't stop a later press.
pub fn visible_part(yes: Yes) -> Yes {
  Yes { ..yes, friends: yes.friends.map(friend => SeenFriend { ..friend, no_count: 0 }) }
}

pub fn say_yes(yes: Yes) {
  // allow(unchecked-edit): each button has a guard, or sends a copy of its question.
  await Server.approvals.say_yes(Seen.of(yes))
}

// Whether a yes was refused because the family has said no since the screen last updated.
pub fn is_overruled(refusal: CallError) -> Bool { refusal.code == "said_no" }

// Declines or withdraws just what this yes would approve.
pub fn say_no(to: Yes) {
  friend_ids = to.friends.map(friend => copy friend.id)
  await Server.approvals.say_no(Subject {
    child_id: to.child_id,
    friend_ids,
    activities: to.activities,
  })
}
