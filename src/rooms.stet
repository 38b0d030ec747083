// The rooms, as the club sees them.
import server/backend { Now, User }
import ../share/activity { Activity }
import ./access { Viewer }
import ./account
import ./agreement
import ./children { ShownChild }
import ./prospects { Prospect }
import ./sign_ups { Offer, Roster }
import ./state { Room, State }

pub const past_rooms_shown = 30

pub type Stage = open | under_way | paused | over

pub data ShownRoom {
  key id: Text,
  title: Text,
  about: Text,
  host: Text,
  is_hosted_by_me: Bool,
  offer: Offer,
  places: Int,
  stage: Stage,
  has_begun: Bool,
  further: List<Activity>,
  inside: List<ShownChild>,
  waiting: Int,
  family: List<Prospect>,
}

// Whether two children, given by their positions in `inside`, are agreed for an activity.
pub data Link { one: Int, other: Int, activity: Activity, is_agreed: Bool }

// `links` has only those that the user may know about. `would_end_pause` is for the host, and has
// the id of each child without whom the room could go on.
pub data RoomInFull {
  room: ShownRoom,
  roster: Roster,
  may_host: Bool,
  directions: Text?,
  links: List<Link>,
  would_end_pause: List<Text>,
}

// The soonest is first.
export query coming_up(user: User, db: State, now: Now) -> List<ShownRoom> {
  viewer = access.viewer(user)
  all_shown(db, viewer, now, access.rooms_not_over(db, viewer, now))
}

// The latest is first.
export query past(user: User, db: State, now: Now) -> List<ShownRoom> {
  viewer = access.viewer(user)
  all_shown(db, viewer, now, access.past_rooms(db, viewer, now, past_rooms_shown))
}

export query one(user: User, db: State, now: Now, id: Text) -> RoomInFull {
  viewer = access.viewer(user)
  room = access.room(db, viewer, id)
  (summary, may_host) = (shown(db, viewer, now, id, room), viewer.hosts(room))
  is_over = summary.stage is :over
  RoomInFull {
    roster: sign_ups.roster_of(db, now, id, room),
    may_host: may_host and not is_over,
    directions: if is_over { none } else { access.directions(db, viewer, id) },
    links: if is_over { [] } else { links(db, viewer, room) },
    would_end_pause: if summary.stage is :paused {
      access.pause_enders(db, viewer, room)
    } else {
      []
    },
    room: summary,
  }
}

pub fn all_shown(
  db: State,
  viewer: Viewer,
  now: Moment,
  listed: [(Text, Room)],
) -> List<ShownRoom> {
  proved require every (_, room) in listed { db.has_room(room) }

  listed.map(((id, room)) => shown(db, viewer, now, id, room))
}

pub fn shown(db: State, viewer: Viewer, now: Moment, id: Str, room: Room) -> ShownRoom {
  proved require db.has_room(room)

  inside = children.all_shown(db, viewer, room.children)
  ShownRoom {
    id,
    title: room.plan.title,
    about: room.plan.about,
    host: account.name_of(db, room.host_id),
    is_hosted_by_me: room.host_id == viewer.id,
    offer: sign_ups.offer_of(id, room),
    places: room.plan.places,
    stage: stage(db, now, room),
    has_begun: room.has_begun(now),
    waiting: if room.has_begun(now) { 0 } else { db.count_waiting(id) },
    further: if room.is_over(now) { [] } else { agreement.further_activities(db, room) },
    family: access.family(db, viewer)
      .map(own => prospects.for_child(db, now, id, room, inside, own)),
    inside,
  }
}

fn stage(db: State, now: Moment, room: Room) -> Stage {
  proved require db.has_room(room)

  claim (result is :paused)
    == (now < room.plan.ends() and not agreement.allows(db, room.children, room.plan.activity))

  if room.is_over(now) { return :over }
  if agreement.is_paused(db, room) { return :paused }
  if room.plan.starts <= now { :under_way } else { :open }
}

pub fn links(db: State, viewer: Viewer, room: Room) -> List<Link> {
  proved require db.has_room(room)

  questions(room.children.size).map(asked => link(db, viewer, room, asked)).filter_map(it => it)
}

// Two positions in a room, and an activity.
pub data Question { one: Int, other: Int, activity: Activity }

fn questions(child_count: Int) -> List<Question> {
  var found = List<Question>()
  for activity in Activity.all {
    for i in 0..child_count {
      for j in i + 1..child_count { found.push(Question { one: i, other: j, activity }) }
    }
  }

  found
}

// Returns none unless that's a pair whom the viewer may know about.
pub fn link(db: State, viewer: Viewer, room: Room, asked: Question) -> Link? {
  proved require db.has_room(room)

  (first, second) = (try room.children.get(asked.one), try room.children.get(asked.other))
  if first == second { return none }
  is_agreed = try access.pair_in_room(db, viewer, room, first, second, asked.activity)
  Link { one: asked.one, other: asked.other, activity: asked.activity, is_agreed }
}
