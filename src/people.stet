// What hosts and admins do to other people's accounts. Hosts let families in. Admins also give
// roles and disable accounts, including each other's. Nobody can change their own, so an admin is
// always left.
//
// Nothing here sets a password or an address, since whoever can do that can sign in as anyone, and
// read what's private to them. People choose their own passwords, by a link that's mailed to them.
import calls
import fields
import server/backend { Now, Staff, Tx, User }
import server/members
import ./access
import ./account
import ./account { UserName }
import ../share/names { check_new_name, guardian_key }
import ../share/roles
import ../share/roles { Role }
import ./departures
import ./invitations
import ./rules/departure_rules
import ./state { database, State }

// If the role went to whoever joined first, a stranger could take over a new server. If no admin
// can sign in, a new ADMIN_EMAIL adds another, who can then disable the old ones.
pub fn add_first_admin() {
  members.add_admin_from_env_with(
    "ADMIN_EMAIL",
    "ADMIN_PASSWORD",
    database,
    Role.admin.rank,
    (draft, admin) => { draft.state.names.insert(admin.id, "Club admin") },
  )
}

pub data Person {
  key id: Text,
  name: Text,
  email: Text,
  role: Role,
  is_invited: Bool,
  is_disabled: Bool,
  may_change: Bool,
}

pub Person is fields.Fields

export query list(staff: Staff) -> List<Person> {
  database.members().list().items.map(member => Person {
    id: member.id,
    name: account.name_of(database.state(), member.id),
    email: member.name,
    role: roles.with_rank(member.role),
    is_invited: member.invited,
    is_disabled: member.disabled,
    may_change: access.may_change_account(staff, member.id, member.role),
  })
}

// `name` is the one that they gave, or the host's correction of it. If another host has let them in
// already, this leaves their role and their name as they are.
export mutation let_in(staff: Staff, edit db: State, edit tx: Tx, id: Text, name: UserName) {
  member = tx.members.get(id) else fail calls.not_found("That account has been removed.")
  if member.role == Role.waiting.rank { give_role(staff, edit db, edit tx, id, :guardian, name) }
}

// Every role is given here, so that no way into the club skips the test of the name. Members who
// already share one are left as they are.
pub fn give_role(
  staff: Staff,
  edit db: State,
  edit tx: Tx,
  id: Str,
  role: Role,
  new_name: UserName?,
) {
  spec wanted = guardian_key(new_name else account.name_of(old db, id))

  claim if succeeds { guardian_key(account.name_of(db, id)) == wanted }
  claim if succeeds and not holds_name(old db, (old tx).members, id, wanted) {
    every (other_id, _) in db.names.entries() {
      other_id == id or not holds_name(db, (old tx).members, other_id, wanted)
    }
  }

  if new_name is some(name) and db.names.get(id) != name { check_new_name(name, "name") }
  name_key = guardian_key(new_name else account.name_of(db, id))
  if not holds_name(db, tx.members, id, name_key)
      and db.names.all().keys().any(other_id => holds_name(db, tx.members, other_id, name_key)) {
    fail calls.invalid("Another member of the club already has that name.", field: "name")
  }

  members.set_role(edit tx, id, role.rank, members.as_staff(staff), database)
  if new_name is some(name) { db.names.put(id, name) }
}

// Someone who is invited or disabled holds their name, but someone who is waiting doesn't.
fn holds_name(db: State, everyone: members.Members, id: Str, name_key: Str) -> Bool {
  everyone.get(id) is some(member)
    and member.role > Role.waiting.rank
    and guardian_key(account.name_of(db, id)) == name_key
}

// How many rooms would be canceled if someone were disabled or made a guardian now. Neither of
// those takes this number, so that a host can't hold them up by changing it.
export query rooms_at_stake(user: User, db: State, now: Now, id: Text) -> Int {
  access.rooms_hosted_by(db, access.viewer(user), now, id).size
}

export mutation set_role(staff: Staff, edit db: State, edit tx: Tx, id: Text, role: Role) {
  claim if succeeds and role is :guardian {
    departure_rules.hosts_no_coming_room(db, old tx.now, id)
  }

  claim if succeeds and (old tx).members.get(id) is some(was) and role.rank < was.role {
    invitations.withdraw_beyond(sender_id: id, sender_role: role) returned _
  }

  // Nobody else loses a room, and nor does anyone who is made a host or an admin.
  claim every room_id: Text {
    identical(db.rooms.row(room_id), (old db).rooms.row(room_id))
      or (role is :guardian and (old db).rooms.row(room_id)?.host_id == id)
  }

  access.check_may_give(staff, role)
  is_lowered = tx.members.get(id) is some(member) and role.rank < member.role
  give_role(staff, edit db, edit tx, id, role, none)
  if is_lowered {
    invitations.withdraw_beyond(staff, edit db, edit tx, id, role)
  }

  if role is :guardian { departures.host_leaves(edit db, edit tx, id) }
}

// For someone who has left. They're signed out and can't sign in, and their children and approvals
// stay.
export mutation set_disabled(
  staff: Staff,
  edit db: State,
  edit tx: Tx,
  id: Text,
  is_disabled: Bool,
) {
  claim if succeeds { (db.former_families.row(id) is not none) == is_disabled }
  claim if succeeds { staff.role >= Role.admin.rank }
  claim if succeeds and is_disabled { departure_rules.hosts_no_coming_room(db, old tx.now, id) }

  claim if succeeds and is_disabled { invitations.withdraw_all(sender_id: id) returned _ }

  claim if succeeds { departure_rules.leavers_are_out(old db, db, old tx.now) }
  claim departures.only_empties_coming_rooms(old db, db, old tx.now)
  claim identical(db.waits, old db.waits) and identical(db.children, old db.children)
  claim db.former_families.differs_only_at(old db.former_families, id)

  access.check_is_admin(staff)
  if is_disabled {
    members.disable(edit tx, id, members.as_staff(staff), database)
    invitations.withdraw_all(staff, edit db, edit tx, id)

    // This is first, so that nobody is told of being taken out of a room that's then canceled.
    departures.host_leaves(edit db, edit tx, id)
    departures.family_leaves(edit db, edit tx, id)
  } else {
    members.enable(edit tx, id, members.as_staff(staff), database)
    db.former_families.remove(id)
  }
}
