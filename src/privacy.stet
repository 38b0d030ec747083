// Proves that a reply depends only on what its user may know. Each function takes two clubs that
// look alike to that user, and claims that both give the same reply, or the same refusal. Nothing
// calls these. Add one for each new query.
part proofs/privacy

import calls { Edit, Seen }
import server/backend { Now, Tx, User }
import ../share/activity { Activity }
import ../share/roles { Role }
import ./access { OwnChild, Viewer }
import ./account
import ./admission
import ./agreement { allows, has_approved }
import ./approvals
import ./children { Profile, ShownChild }
import ./friend_notices
import ./home
import ./hosting
import ./notices
import ./people
import ./prospects
import ./rooms { Question }
import ./sign_ups { Offer }
import ./state { Child, Room, State }
import ./waits

// This is "Who sees what" in NOTES.md. The two clubs may differ in any other way.
spec fn look_alike(a: State, b: State, user_id: Str, rank: Int, now: Moment) -> Bool {
  alike_for_everyone(a, b)
    and (every id: Text {
      if access.is_guardian(a, user_id, id) { alike_for_family(a, b, id) and wait_alike(a, b, id) }
    })
    and every id: Text {
      if a.rooms.row(id) is some(room) {
        (if now < room.plan.ends() { allow_alike(a, b, room) })
          and (if now < room.plan.starts { a.count_waiting(id) == b.count_waiting(id) })
          and (if now < room.plan.ends() and access.is_in_charge(user_id, rank, room) {
            alike_for_host(a, b, room)
          })
          and (if access.is_in_charge(user_id, rank, room)
              or (now < room.plan.ends() and access.is_given_directions(a, user_id, rank, id)) {
                identical(a.directions.row(id), b.directions.row(id))
              })
      }
    }
}

spec fn alike_for_everyone(a: State, b: State) -> Bool {
  identical(a.names, b.names)
    and identical(a.children, b.children)
    and identical(a.rooms, b.rooms)
    and identical(a.former_families, b.former_families)
}

// A family knows its own answers, and the other's yeses. A no is just like no answer.
spec fn alike_for_family(a: State, b: State, child_id: Str) -> Bool {
  every friend_id: Text {
    identical(a.approvals.row((child_id, friend_id)), b.approvals.row((child_id, friend_id)))
      and every activity: Activity {
        has_approved(a, friend_id, child_id, activity)
          == has_approved(b, friend_id, child_id, activity)
      }
  }
}

// A family knows its own waits and their turns, but not their numbers, or who else is waiting.
spec fn wait_alike(a: State, b: State, child_id: Str) -> Bool {
  every room_id: Text {
    match (a.waits.row((child_id, room_id)), b.waits.row((child_id, room_id))) {
      (some(one), some(other)) => identical(one.gives_up, other.gives_up)
        and a.turn_of(one, room_id) == b.turn_of(other, room_id)
      (one, other) => one is none and other is none
    }
  }
}

// The club knows whether a room is paused, and if it isn't, what it allows.
spec fn allow_alike(a: State, b: State, room: Room) -> Bool {
  allows(a, room.children, room.plan.activity) == allows(b, room.children, room.plan.activity)
    and if allows(a, room.children, room.plan.activity) {
      every activity: Activity {
        allows(a, room.children, activity) == allows(b, room.children, activity)
      }
    }
}

// A host knows which pairs have paused their room, but not which family withdrew.
spec fn alike_for_host(a: State, b: State, room: Room) -> Bool {
  activity = room.plan.activity
  every one in room.children {
    every other in room.children {
      one == other
        or (has_approved(a, one, other, activity) and has_approved(a, other, one, activity))
          == (has_approved(b, one, other, activity) and has_approved(b, other, one, activity))
    }
  }
}

type Outcome<T, E> = replied(T) | refused(E)

fn outcome<T, E>(call: fn() -> T fails E) -> Outcome<T, E> {
  :replied(call() catch failure { return :refused(failure) })
}

pub fn own_details_agree(a: State, b: State, user: User) -> ProofOnly<Bool> fails nothing {
  proved require alike_for_everyone(a, b)

  claim result

  first = (outcome(() => account.me(user, a)), outcome(() => children.mine(user, a)))
  second = (outcome(() => account.me(user, b)), outcome(() => children.mine(user, b)))
  proof_only(identical(first, second))
}

pub fn rooms_at_stake_agree(a: State, b: State, user: User, now: Now, id: Text) -> ProofOnly<Bool>
    fails nothing {
  proved require alike_for_everyone(a, b)

  claim result

  first = outcome(() => people.rooms_at_stake(user, a, now, id))
  second = outcome(() => people.rooms_at_stake(user, b, now, id))
  proof_only(identical(first, second))
}

// This leaves out other families' notices. `access.own_notices` claims that it can't open those.
pub fn notices_agree(a: State, b: State, user: User) -> ProofOnly<Bool> fails nothing {
  proved require alike_for_everyone(a, b) and identical(a.notices, b.notices)

  claim result

  first = outcome(() => notices.mine(user, a))
  second = outcome(() => notices.mine(user, b))
  proof_only(identical(first, second))
}

// The same goes for `access.own_friend_notice`.
pub fn friend_notices_agree(a: State, b: State, user: User) -> ProofOnly<Bool> fails nothing {
  proved require alike_for_everyone(a, b) and identical(a.friend_notices, b.friend_notices)

  claim result

  first = outcome(() => friend_notices.mine(user, a))
  second = outcome(() => friend_notices.mine(user, b))
  proof_only(identical(first, second))
}

pub fn friends_agree(a: State, b: State, user: User, now: Now, child_id: Text) -> ProofOnly<Bool>
    fails nothing {
  proved require look_alike(a, b, user.id, user.role, now)

  claim result

  first = outcome(() => approvals.friends(user, a, child_id))
  second = outcome(() => approvals.friends(user, b, child_id))
  own = access.own_child(a, access.viewer(user), child_id) catch _ {
    return proof_only(identical(first, second))
  }

  proof others_same(a, b, own)
  proof as_friends_same(a, b, own, access.other_children(a, own))
  proof_only(identical(first, second))
}

pub fn homes_agree(a: State, b: State, user: User, now: Now) -> ProofOnly<Bool> fails nothing {
  proved require look_alike(a, b, user.id, user.role, now)

  claim result

  first = outcome(() => home.family(user, a))
  second = outcome(() => home.family(user, b))
  viewer = access.viewer(user) catch _ { return proof_only(identical(first, second)) }
  prove every own in access.family(a, viewer) {
    identical(home.overview(a, own), home.overview(b, own))
  } by {
    overview_same(a, b, own)
  }

  proof_only(identical(first, second))
}

pub fn details_agree(a: State, b: State, user: User, now: Now, id: Text) -> ProofOnly<Bool>
    fails nothing {
  proved require look_alike(a, b, user.id, user.role, now)

  claim result

  first = outcome(() => hosting.details(user, a, id))
  second = outcome(() => hosting.details(user, b, id))
  proof_only(identical(first, second))
}

pub fn rooms_agree(a: State, b: State, user: User, now: Now, id: Text) -> ProofOnly<Bool>
    fails nothing {
  proved require look_alike(a, b, user.id, user.role, now)

  claim result

  first = outcome(() => rooms.one(user, a, now, id))
  second = outcome(() => rooms.one(user, b, now, id))
  viewer = access.viewer(user) catch _ { return proof_only(identical(first, second)) }
  room = a.rooms.get(id) else return proof_only(identical(first, second))
  shown_same(a, b, viewer, now, id, room)
  if not room.is_over(now) {
    links_same(a, b, viewer, now, id, room)
    proof directions_same(a, b, viewer, now, id, room)
    proof pause_enders_same(a, b, viewer, now, id, room)
  }

  proof_only(identical(first, second))
}

pub fn coming_rooms_agree(a: State, b: State, user: User, now: Now) -> ProofOnly<Bool>
    fails nothing {
  proved require look_alike(a, b, user.id, user.role, now)

  claim result

  first = outcome(() => rooms.coming_up(user, a, now))
  second = outcome(() => rooms.coming_up(user, b, now))
  viewer = access.viewer(user) catch _ { return proof_only(identical(first, second)) }
  all_shown_same(a, b, viewer, now, access.rooms_not_over(a, viewer, now))
  proof_only(identical(first, second))
}

pub fn past_rooms_agree(a: State, b: State, user: User, now: Now) -> ProofOnly<Bool> fails nothing {
  proved require look_alike(a, b, user.id, user.role, now)

  claim result

  first = outcome(() => rooms.past(user, a, now))
  second = outcome(() => rooms.past(user, b, now))
  viewer = access.viewer(user) catch _ { return proof_only(identical(first, second)) }
  all_shown_same(a, b, viewer, now, access.past_rooms(a, viewer, now, rooms.past_rooms_shown))
  proof_only(identical(first, second))
}

// A refused sign-up gives its reason, which mustn't tell more than the room's screen does.
pub fn sign_ups_agree(
  edit a: State,
  edit b: State,
  edit tx: Tx,
  user: User,
  child_id: Text,
  seen: Seen<Offer>,
) -> ProofOnly<Bool> fails nothing {
  proved require look_alike(a, b, user.id, user.role, tx.now)

  claim result

  first = outcome(() => sign_ups.join(user, edit a, edit tx, child_id, seen))
  second = outcome(() => sign_ups.join(user, edit b, edit tx, child_id, seen))
  proof_only(identical(first, second))
}

// Nor may the reply to stopping a wait tell of anyone else's.
pub fn stops_agree(
  edit a: State,
  edit b: State,
  edit tx: Tx,
  user: User,
  room_id: Text,
  child_id: Text,
) -> ProofOnly<Bool> fails nothing {
  proved require alike_for_everyone(a, b)

  claim result

  first = outcome(() => waits.stop(user, edit a, edit tx, room_id, child_id))
  second = outcome(() => waits.stop(user, edit b, edit tx, room_id, child_id))
  proof_only(identical(first, second))
}

// A guardian who edits their child can't tell from the reply who was notified.
pub fn edits_agree(
  edit a: State,
  edit b: State,
  edit tx: Tx,
  user: User,
  id: Text,
  edited: Edit<Profile>,
) -> ProofOnly<Bool> fails nothing {
  proved require alike_for_everyone(a, b)

  claim result

  first = outcome(() => children.change(user, edit a, edit tx, id, edited))
  second = outcome(() => children.change(user, edit b, edit tx, id, edited))
  proof_only(identical(first, second))
}

// To someone who is waiting to be let in, any two clubs that have their name look alike.
pub fn newcomer_learns_nothing(
  a: State,
  b: State,
  user: User,
  now: Now,
  id: Text,
) -> ProofOnly<Bool> fails nothing {
  proved require user.role == Role.waiting.rank and a.names.row(user.id) == b.names.row(user.id)

  claim result

  first = (
    outcome(() => account.me(user, a)),
    outcome(() => children.mine(user, a)),
    outcome(() => notices.mine(user, a)),
    outcome(() => friend_notices.mine(user, a)),
    outcome(() => approvals.friends(user, a, id)),
    outcome(() => home.family(user, a)),
    outcome(() => hosting.details(user, a, id)),
    outcome(() => rooms.one(user, a, now, id)),
    outcome(() => rooms.coming_up(user, a, now)),
    outcome(() => rooms.past(user, a, now)),
    outcome(() => people.rooms_at_stake(user, a, now, id)),
  )
  second = (
    outcome(() => account.me(user, b)),
    outcome(() => children.mine(user, b)),
    outcome(() => notices.mine(user, b)),
    outcome(() => friend_notices.mine(user, b)),
    outcome(() => approvals.friends(user, b, id)),
    outcome(() => home.family(user, b)),
    outcome(() => hosting.details(user, b, id)),
    outcome(() => rooms.one(user, b, now, id)),
    outcome(() => rooms.coming_up(user, b, now)),
    outcome(() => rooms.past(user, b, now)),
    outcome(() => people.rooms_at_stake(user, b, now, id)),
  )
  proof_only(identical(first, second))
}
