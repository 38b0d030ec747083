// A guardian's own children.
import calls { Edit, Seen }
import server/backend { Tx, User }
import ../share/names { check_new_name, nickname_key }
import ../share/profile { AgeGroup, Animal }
import ./access
import ./account
import ./departures
import ./friend_notices
import ./state { Child, Nickname, State }

const max_children = 12

// What a guardian says about a child.
pub data Profile { nickname: Nickname, animal: Animal, age_group: AgeGroup }

// A child as the club sees them.
pub data ShownChild { key id: Text, profile: Profile, guardian: Text }

pub fn shown(db: State, id: Str, child: Child) -> ShownChild {
  ShownChild { id, profile: profile_of(child), guardian: account.name_of(db, child.guardian_id) }
}

pub fn all_shown(db: State, _viewer: access.Viewer, ids: [Text]) -> List<ShownChild> {
  ids.map(
    id => shown(
      db,
      id,
      db.children.get(id) else panic("a room has only children who are in the club"),
    )
  )
}

fn profile_of(child: Child) -> Profile {
  Profile { nickname: child.nickname, animal: child.animal, age_group: child.age_group }
}

export query mine(user: User, db: State) -> List<ShownChild> {
  access.own_children(db, access.viewer(user)).map(((id, child)) => shown(db, id, child))
}

export mutation add(user: User, edit db: State, edit tx: Tx, profile: Profile) -> Text {
  family = access.own_children(db, access.viewer(user))
  if family.size >= max_children {
    fail calls.invalid("A family can have up to {max_children} children in the club.")
  }

  check_new_nickname(family, profile.nickname)
  Profile { nickname, animal, age_group } = profile
  id = tx.new_id()
  db.children.insert(id, Child { guardian_id: user.id, nickname, animal, age_group })
  id
}

export mutation change(
  user: User,
  edit db: State,
  edit tx: Tx,
  id: Text,
  edited: Edit<Profile>,
) -> Profile {
  viewer = access.viewer(user)
  own = access.own_child(db, viewer, id)
  profile = edited.over(profile_of(own.child))
  if profile.nickname != own.child.nickname {
    siblings = access.own_children(db, viewer).filter(((other_id, _)) => other_id != id)
    check_new_nickname(siblings, profile.nickname)
  }

  Profile { nickname, animal, age_group } = profile
  child = Child { ..own.child, nickname, animal, age_group }
  db.children.put(id, child)
  if child.description() != own.child.description() {
    friend_notices.send(edit db, edit tx, own, child.description())
  }

  profile
}

// What other families said about this child stays, since only they may change it. It can never
// apply again, because an id isn't reused.
export mutation remove(user: User, edit db: State, seen: Seen<ShownChild>) {
  claim if succeeds {
    every id: Text {
      if access.is_guardian(db, user.id, id) { db.approvals.row((id, seen.value.id)) is none }
    }
  }

  own = access.own_child(db, access.viewer(user), seen.value.id)
  seen.check_unchanged(shown(db, own.id, own.child))
  departures.child_leaves(edit db, own.id)
  family_forgets(edit db, own)
  _ = db.approvals.remove_range(:under(own.id))
  db.children.remove(own.id)
}

fn family_forgets(edit db: State, own: access.OwnChild) {
  claim every key: (Text, Text) {
    if key.1 == own.id and access.is_guardian(db, own.child.guardian_id, key.0) {
      db.approvals.row(key) is none
    } else {
      identical(db.approvals.row(key), (old db).approvals.row(key))
    }
  }

  spec before = db.approvals
  family_ids = db.children.all_with_key(it => it.guardian, own.child.guardian_id).keys()
  for done, id in family_ids {
    invariant every key: (Text, Text) {
      if key.1 == own.id and family_ids[..done].has(key.0) {
        db.approvals.row(key) is none
      } else {
        identical(db.approvals.row(key), before.row(key))
      }
    }

    db.approvals.remove((id, own.id))
  }
}

// Other families tell children apart by their nickname and their guardian's name.
fn check_new_nickname(siblings: [(Text, Child)], nickname: Str) {
  check_new_name(nickname, "nickname")
  wanted = nickname_key(nickname)
  if siblings.any(((_, sibling)) => nickname_key(sibling.nickname) == wanted) {
    fail calls.invalid("You already have a child with that nickname.", field: "nickname")
  }
}
