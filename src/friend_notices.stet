// What a family is told when a child whom they've approved gets a new nickname or age group.
import calls { Seen }
import server/backend { Tx, User }
import server/private_rows { Private }
import ../share/activity { Activity }
import ../share/roles { Role }
import ./access { OwnChild }
import ./account
import ./agreement { has_approved }
import ./rules/notice_rules { notice_for }
import ./state { Child, Description, FriendNotice, State }

pub data ShownFriendNotice {
  key child_id: Text,
  revision: Text,
  sent: Moment,
  guardian: Text,
  was: Description,
  latest: Description,
}

// The newest is first.
export query mine(user: User, db: State) -> List<ShownFriendNotice> {
  access.own_friend_notices(db, access.viewer(user))
    .map(((child_id, notice)) => {
      FriendNotice { revision, sent, guardian_id, was, latest } = notice
      guardian = account.name_of(db, guardian_id)
      ShownFriendNotice { child_id, revision, sent, guardian, was, latest }
    })
    .sorted_by(it => it.revision[..])
    .reversed()
}

export mutation dismiss(user: User, edit db: State, child_id: Text, seen_revision: Seen<Text>) {
  // A notice goes just when its family has seen what it now says.
  claim if notice_for(old db, user.id, child_id) is some(notice) {
    (db.friend_notices.row((user.id, child_id)) is none)
      == (user.role >= Role.guardian.rank and seen_revision.value == notice.revision)
  }

  claim db.friend_notices.differs_only_at(old db.friend_notices, (user.id, child_id))

  viewer = access.viewer(user)
  notice = access.own_friend_notice(db, viewer, child_id) else return
  seen_revision.check_unchanged(
    notice.revision,
    message: "That child's details have changed again. Check them before you dismiss this.",
  )
  db.friend_notices.remove((viewer.id, child_id))
}

// `own` is the child as they were. This reads other families' answers and notices, so it mustn't
// give its caller anything.
pub fn send(edit db: State, edit tx: Tx, own: OwnChild, latest: Description) {
  claim tells_just(old db, db, families_to_tell(old db, own), own, latest)
  claim every (id, other) in db.children.entries() {
    if other.guardian_id != own.child.guardian_id
        and any activity: Activity { has_approved(db, id, own.id, activity) } {
      notice_for(db, other.guardian_id, own.id)?.latest == latest
    }
  }

  claim every family_id: Text {
    if db.friend_notices.row((family_id, own.id)) is not none {
      notice_for(db, family_id, own.id)?.latest == latest
    }
  }

  revision = tx.new_id()
  family_ids = families_to_tell(db, own)
  for done, family_id in family_ids {
    invariant tells_just(old db, db, family_ids[..done], own, latest)

    earlier = db.friend_notices.get((family_id, own.id))
    was = earlier?.read(private_rows.read_as(family_id))?.was else own.child.description()
    notice = FriendNotice {
      revision,
      sent: tx.now,
      guardian_id: own.child.guardian_id,
      was,
      latest,
    }

    db.friend_notices.put((family_id, own.id), Private(family_id, notice))
  }
}

// Each of these families has a notice with the new details, and the ones that it last knew. Every
// other notice is as it was.
spec fn tells_just(
  before: State,
  after: State,
  family_ids: [Text],
  own: OwnChild,
  latest: Description,
) -> Bool {
  every key: (Text, Text) {
    if key.1 == own.id and family_ids.has(key.0) {
      notice_for(after, key.0, key.1) is some(notice)
        and notice.guardian_id == own.child.guardian_id
        and notice.latest == latest
        and notice.was == (notice_for(before, key.0, key.1)?.was else own.child.description())
    } else {
      identical(after.friend_notices.row(key), before.friend_notices.row(key))
    }
  }
}

// A family can be here more than once, and still gets one notice.
fn families_to_tell(db: State, own: OwnChild) -> List<Text> {
  // Everyone who should be told is, and nobody else.
  claim every family_id: Text {
    if db.friend_notices.row((family_id, own.id)) is not none { result.has(family_id) }
  }

  claim every (id, other) in db.children.entries() {
    if approves(db, id, other, own) { result.has(other.guardian_id) }
  }

  claim every family_id in result {
    db.friend_notices.row((family_id, own.id)) is not none
      or any (id, other) in db.children.entries() {
        other.guardian_id == family_id and approves(db, id, other, own)
      }
  }

  approving = db.children.all()
    .to_list()
    .filter(((id, other)) => approves(db, id, other, own))
    .map(((_, other)) => copy other.guardian_id)
  already_told =
    db.friend_notices.all_with_key(it => it.child, own.id).keys().map(key => copy key.0)
  approving + already_told
}

// Whether `other` is another family's child, for whom they have a yes standing with `own`.
fn approves(db: State, other_id: Str, other: Child, own: OwnChild) -> Bool {
  claim result
    == (other.guardian_id != own.child.guardian_id
      and any activity: Activity { has_approved(db, other_id, own.id, activity) })

  if other.guardian_id == own.child.guardian_id { return false }
  stored = db.approvals.get((other_id, own.id)) else return false
  stored.read(private_rows.read_as(stored.owner)) is some(answers) and answers.has_any_yes()
}
