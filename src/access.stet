// Who may see and do what. Queries and mutations get their rows from these functions, and don't
// test the user themselves.
import calls
import server/backend { Staff, User }
import server/private_rows
import ../share/activity { Activity }
import ../share/roles { Role }
import ./agreement { has_approved }
import ./answers { Answers }
import ./state { Child, FriendNotice, Note, Notice, Room, State }

// A user who has been let into the club. Only this module can make one, so a query can't skip that
// check, or ask as someone else.
pub check Viewer { pub readonly id: Text, rank: Int }

pub spec fn Viewer.role(self) -> Int { @rank }

pub fn viewer(user: User) -> Viewer {
  claim succeeds == (user.role > Role.waiting.rank)
  claim if succeeds { result.id == user.id and result.rank == user.role }

  if user.role < Role.guardian.rank {
    fail calls.forbidden("A host has to let you into the club first.").with_code("not_let_in")
  }

  Viewer { id: user.id, rank: user.role }
}

// ## Accounts

// Someone who is disabled is signed out, but a proof can't see that.
pub fn check_is_enabled(db: State, viewer: Viewer) {
  if db.former_families.has(viewer.id) { fail calls.forbidden("Your account has been disabled.") }
}

pub fn check_is_admin(staff: Staff) {
  claim succeeds == (staff.role >= Role.admin.rank)

  if staff.role < Role.admin.rank { fail calls.forbidden("Only an admin can do that.") }
}

// A guardian who was sent back to wait couldn't withdraw the approvals that they had given.
pub fn check_may_give(staff: Staff, role: Role) {
  claim succeeds == (staff.role >= Role.admin.rank and role.rank >= Role.guardian.rank)

  check_is_admin(staff)
  check_is_member_role(role)
}

fn check_is_member_role(role: Role) {
  if role is :waiting {
    fail calls.invalid("To shut someone out, disable their account.")
  }
}

// This decides both who can send an invitation, and which ones outlast a demotion.
pub fn may_invite(sender_rank: Int, guest_rank: Int) -> Bool {
  sender_rank >= Role.admin.rank
    or (sender_rank >= Role.host.rank and guest_rank == Role.guardian.rank)
}

pub fn check_may_invite(staff: Staff, role: Role) {
  claim succeeds
    == ((staff.role >= Role.admin.rank and role is not :waiting)
      or (staff.role >= Role.host.rank and role is :guardian))

  if not may_invite(staff.role, role.rank) { fail calls.forbidden("Only an admin can do that.") }
  check_is_member_role(role)
}

pub fn may_change_account(staff: Staff, id: Str, rank: Int) -> Bool {
  rank < staff.role or (staff.role >= Role.admin.rank and id != staff.id)
}

// ## Children

// The viewer's own children, with their ids, in the order that they were added.
pub fn own_children(db: State, viewer: Viewer) -> List<(Text, Child)> {
  claim every (id, own) in result { db.children.row(id) == own and own.guardian_id == viewer.id }

  db.children.all_with_key(it => it.guardian, viewer.id).to_list()
}

pub fn child(db: State, _viewer: Viewer, id: Str) -> Child {
  db.children.get(id) else fail calls.not_found("That child is no longer in the club.")
}

// A child whose guardian is the viewer.
pub check OwnChild { pub readonly id: Text, pub readonly child: Child }

pub fn own_child(db: State, viewer: Viewer, id: Str) -> OwnChild {
  claim succeeds == (db.children.row(id)?.guardian_id == viewer.id)
  claim if succeeds { result.id == id and db.children.row(id) == result.child }

  found = child(db, viewer, id)
  if found.guardian_id != viewer.id {
    fail calls.forbidden("Only a child's own guardian can do that.")
  }

  OwnChild { id, child: found }
}

// The same for each of the viewer's children, in the order that they were added.
pub fn family(db: State, viewer: Viewer) -> List<OwnChild> {
  claim every own in result { is_guardian(db, viewer.id, own.id) }

  own_children(db, viewer).map(((id, found)) => OwnChild { id, child: found })
}

// The other children in the club. One whose family is disabled stays listed while there's an
// approval to withdraw, since it would apply again if they came back.
pub fn other_children(db: State, own: OwnChild) -> List<(Text, Child)> {
  claim identical(
    result,
    db.children.entries().filter(((id, other)) => is_listed(db, own, id, other)),
  )

  db.children.all().to_list().filter(((id, other)) => is_listed(db, own, id, other))
}

pub fn is_listed(db: State, own: OwnChild, id: Str, other: Child) -> Bool {
  id != own.id and (not db.is_family_disabled(other) or answers_for(db, own, id).has_any_yes())
}

// ## Approvals

// What a family has said about their own child and a friend.
pub fn answers_for(db: State, own: OwnChild, friend_id: Str) -> Answers {
  claim every activity: Activity {
    (result.about(activity) is :yes) == has_approved(db, own.id, friend_id, activity)
  }

  stored = db.approvals.get((own.id, friend_id)) else return Answers {}
  stored.read(private_rows.read_as(stored.owner)) else never
}

// What the friend's family has approved in return. Their "no" looks just like no answer.
pub fn approved_in_return(db: State, own: OwnChild, friend_id: Str) -> List<Activity> {
  claim every activity: Activity {
    result.has(activity) == has_approved(db, friend_id, own.id, activity)
  }

  stored = db.approvals.get((friend_id, own.id)) else return []
  theirs = stored.read(private_rows.read_as(stored.owner)) else never
  Activity.all.filter(activity => theirs.about(activity) is :yes)
}

// ## Rooms

pub fn check_is_host(viewer: Viewer) {
  claim succeeds == (viewer.rank >= Role.host.rank)

  if viewer.rank < Role.host.rank { fail calls.forbidden("Only a host can set up a room.") }
}

// Claims are stated with these three, and the code never calls them.
pub spec fn is_in_charge(user_id: Str, rank: Int, hosted: Room) -> Bool {
  if hosted.host_id == user_id { rank >= Role.host.rank } else { rank >= Role.admin.rank }
}

pub spec fn is_guardian(db: State, user_id: Str, child_id: Str) -> Bool {
  db.children.row(child_id) is some(found) and found.guardian_id == user_id
}

pub spec fn speaks_for(db: State, user: User, child_id: Str) -> Bool {
  user.role >= Role.guardian.rank and is_guardian(db, user.id, child_id)
}

// Admins stand in for any host.
pub fn Viewer.hosts(self, room: Room) -> Bool {
  claim result == is_in_charge(@id, @rank, room)

  @rank >= Role.admin.rank or (@rank >= Role.host.rank and room.host_id == @id)
}

pub fn Viewer.is_guardian_of(self, db: State, child_id: Str) -> Bool {
  claim result == is_guardian(db, @id, child_id)

  db.children.get(child_id)?.guardian_id == @id
}

pub fn room(db: State, _viewer: Viewer, id: Str) -> Room {
  db.rooms.get(id) else fail calls.not_found("That room has been canceled, or never existed.")
}

// The soonest is first.
pub fn rooms_not_over(db: State, _viewer: Viewer, now: Moment) -> List<(Text, Room)> {
  db.rooms.all_by(it => it.ends).after(now).to_list().sorted_by(((_, coming)) => coming.plan.starts)
}

pub fn past_rooms(db: State, _viewer: Viewer, now: Moment, limit: Int) -> List<(Text, Room)> {
  db.rooms.all_by(it => it.ends).through(now).reversed().limit(limit).to_list()
}

pub fn rooms_hosted_by(db: State, viewer: Viewer, now: Moment, host_id: Str) -> List<Text> {
  if viewer.rank < Role.admin.rank { fail calls.forbidden("Only an admin can do that.") }
  db.coming_rooms_hosted_by(host_id, now)
}

pub fn hosted_room(db: State, viewer: Viewer, id: Str) -> Room {
  claim succeeds
    == (db.rooms.row(id) is some(asked) and is_in_charge(viewer.id, viewer.rank, asked))
  claim if succeeds { db.rooms.row(id) == result }

  found = room(db, viewer, id)
  if not viewer.hosts(found) { fail calls.forbidden("Only this room's host can do that.") }
  found
}

// Whether a pair inside a room is agreed for an activity, or none if the viewer may not know. Their
// own families may, and so may a host who needs it to end a pause. If the whole room is agreed,
// everyone can tell that each pair is.
pub fn pair_in_room(
  db: State,
  viewer: Viewer,
  shared: Room,
  one: Str,
  other: Str,
  activity: Activity,
) -> Bool? {
  proved require db.has_room(shared)
  proved require one != other and shared.children.has(one) and shared.children.has(other)

  spec is_own_pair = is_guardian(db, viewer.id, one) or is_guardian(db, viewer.id, other)
  spec is_for_host =
    is_in_charge(viewer.id, viewer.rank, shared) and activity == shared.plan.activity
  spec is_known_to_all = agreement.allows(db, shared.children, shared.plan.activity)
    and agreement.allows(db, shared.children, activity)

  claim (result is not none) == (is_own_pair or is_for_host or is_known_to_all)
  claim if result is some(is_agreed) {
    is_agreed == (has_approved(db, one, other, activity) and has_approved(db, other, one, activity))
  }

  // Nobody else is ever told that two children in the room aren't approved for each other.
  claim if result == false { is_own_pair or is_for_host }

  may_know = viewer.is_guardian_of(db, one)
    or viewer.is_guardian_of(db, other)
    or (viewer.hosts(shared) and activity == shared.plan.activity)
    or (not agreement.is_paused(db, shared) and agreement.allows(db, shared.children, activity))
  if may_know { agreement.is_agreed(db, one, other, activity) } else { none }
}

// Each child without whom a room's planned activity is agreed. Only its host and the admins are
// told.
pub fn pause_enders(db: State, viewer: Viewer, shared: Room) -> List<Text> {
  proved require db.has_room(shared)

  claim result.is_empty() or is_in_charge(viewer.id, viewer.rank, shared)

  if not viewer.hosts(shared) { return [] }
  shared.children.filter(
    id => agreement.allows(db, shared.without(id).children, shared.plan.activity)
  )
}

pub spec fn is_given_directions(db: State, user_id: Str, rank: Int, room_id: Str) -> Bool {
  asked = db.rooms.row(room_id) else return false
  is_in_charge(user_id, rank, asked)
    or (asked.children.any(id => is_guardian(db, user_id, id))
      and agreement.allows(db, asked.children, asked.plan.activity))
}

// With the link to a room, a child could turn up whether or not they're approved.
pub fn directions(db: State, viewer: Viewer, room_id: Str) -> Note? {
  claim (result is not none)
    == (is_given_directions(db, viewer.id, viewer.rank, room_id)
      and db.directions.row(room_id)?.owner == room_id)
  claim if result is some(note) {
    db.directions.row(room_id) == private_rows.Private(room_id, note)
  }

  found = try db.rooms.get(room_id)
  is_expected =
    found.children.any(id => viewer.is_guardian_of(db, id)) and not agreement.is_paused(db, found)
  if not viewer.hosts(found) and not is_expected { return none }
  stored = try db.directions.get(room_id)
  stored.read(private_rows.read_as(room_id))
}

// A mail has no caller, so it gets what the child's guardian would be shown.
pub fn directions_to_mail(db: State, about: Child, room_id: Str) -> Note? {
  directions(db, Viewer { id: about.guardian_id, rank: Role.guardian.rank }, room_id)
}

// ## Notices

// The newest is first.
pub fn own_notices(db: State, viewer: Viewer) -> List<(Text, Notice)> {
  claim before private_rows.read_as(owner) { owner == viewer.id }

  reader = private_rows.read_as(viewer.id)
  db.notices.all()
    .under(viewer.id)
    .reversed()
    .to_list()
    .filter_map((((_, id), stored)) => some((copy id, copy try stored.read(reader))))
}

// Each is with the id of the child whom it's about.
pub fn own_friend_notices(db: State, viewer: Viewer) -> List<(Text, FriendNotice)> {
  db.friend_notices.all()
    .under(viewer.id)
    .keys()
    .filter_map(
      ((_, child_id)) => some((copy child_id, try own_friend_notice(db, viewer, child_id)))
    )
}

pub fn own_friend_notice(db: State, viewer: Viewer, child_id: Str) -> FriendNotice? {
  claim before private_rows.read_as(owner) { owner == viewer.id }

  stored = try db.friend_notices.get((viewer.id, child_id))
  stored.read(private_rows.read_as(viewer.id))
}
