// Setting up, changing and canceling a room.
import calls { Edit, Seen }
import server/backend { Tx, User }
import server/private_rows { Private }
import ../share/activity { Activity }
import ../share/names { check_is_plain, is_plain }
import ../share/roles { Role }
import ./access
import ./admission
import ./notices
import ./state { Minutes, Note, Places, Plan, Room, State, Title }

const max_notice = 24h * 366

// What a host fills in.
pub data Details {
  title: Title,
  about: Note,
  activity: Activity,
  starts: Moment,
  minutes: Minutes,
  places: Places,
  directions: Note,
}

fn Details.plan(self) -> Plan {
  Details { title, about, activity, starts, minutes, places, .. } = self
  Plan { title, about, activity, starts, minutes, places }
}

fn details_of(db: State, viewer: access.Viewer, id: Str, room: Room) -> Details {
  Plan { title, about, activity, starts, minutes, places } = room.plan
  directions = access.directions(db, viewer, id) else ""
  Details { title, about, activity, starts, minutes, places, directions }
}

export query details(user: User, db: State, id: Text) -> Details {
  viewer = access.viewer(user)
  details_of(db, viewer, id, access.hosted_room(db, viewer, id))
}

export mutation set_up(user: User, edit db: State, edit tx: Tx, details: Details) -> Text {
  claim succeeds
    == (user.role >= Role.host.rank
      and (old db).former_families.row(user.id) is none
      and is_plain(details.title)
      and old tx.now < details.starts <= old tx.now + 24h * 366)

  viewer = access.viewer(user)
  access.check_is_host(viewer)
  access.check_is_enabled(db, viewer)
  check_is_plain(details.title, "title")
  check_start(details.starts, tx.now)
  id = tx.new_id()
  db.rooms.insert(id, Room { host_id: user.id, plan: details.plan() })
  db.directions.put(id, Private(id, details.directions))
  id
}

export mutation change(
  user: User,
  edit db: State,
  edit tx: Tx,
  id: Text,
  edited: Edit<Details>,
) -> Details {
  viewer = access.viewer(user)
  room = access.hosted_room(db, viewer, id)
  check_not_over(room, tx.now)
  details = edited.over(details_of(db, viewer, id, room))
  plan = details.plan()
  if plan.title != room.plan.title { check_is_plain(plan.title, "title") }
  if plan.starts != room.plan.starts { check_start(plan.starts, tx.now) }
  if plan.ends() <= tx.now {
    fail calls.invalid("It would already be over. To stop it now, cancel it.", field: "minutes")
  }

  check_suits_children(room, plan)
  check_nobody_is_busy(db, viewer, tx.now, id, room, plan)
  db.rooms.put(id, Room { ..room, plan })
  db.directions.put(id, Private(id, details.directions))
  if plan.is_moved_from(room.plan) {
    notices.send(edit db, edit tx, room.children, :moved, plan.title)
  }

  details
}

// `seen_count` is how many children the host was told that this would affect.
export mutation cancel(user: User, edit db: State, edit tx: Tx, id: Text, seen_count: Seen<Int>) {
  claim succeeds
    == ((old db).rooms.row(id) is some(was)
      and access.is_in_charge(user.id, user.role, was)
      and old tx.now < was.plan.ends()
      and seen_count.value == was.children.size)
  claim if succeeds { db.rooms.row(id) is none and db.directions.row(id) is none }

  room = access.hosted_room(db, access.viewer(user), id)
  check_not_over(room, tx.now)
  seen_count.check_unchanged(room.children.size)
  call_off(edit db, edit tx, id, room)
}

pub fn call_off(edit db: State, edit tx: Tx, id: Str, room: Room) {
  db.rooms.remove(id)
  db.directions.remove(id)
  notices.send(edit db, edit tx, room.children, :canceled, room.plan.title)
}

pub fn check_not_over(room: Room, now: Moment) {
  if room.is_over(now) { fail calls.invalid("This room is over.") }
}

fn check_start(starts: Moment, now: Moment) {
  if starts <= now {
    fail calls.invalid("That time has already passed.", field: "starts")
  }

  if starts > now + max_notice {
    fail calls.invalid("Choose a time within the next year.", field: "starts")
  }
}

fn check_suits_children(room: Room, plan: Plan) {
  if plan.activity != room.plan.activity and not room.children.is_empty() {
    fail calls.invalid(
      "Families have signed up for {room.plan.activity.doing}, so that can't change.",
      field: "activity",
    )
  }

  if plan.places < room.children.size {
    fail calls.invalid("{room.children.size} children are already signed up.", field: "places")
  }
}

fn check_nobody_is_busy(
  db: State,
  viewer: access.Viewer,
  now: Moment,
  id: Str,
  room: Room,
  plan: Plan,
) {
  for child_id in room.children {
    other = admission.clash(db, now, id, plan, child_id) else continue
    nickname = access.child(db, viewer, child_id).nickname
    fail calls.invalid("{nickname} is in {other.title} at that time.", field: "starts")
  }
}
