// Small clubs for a scene to start from.
import server/scenarios { Checkpoint, TestClient, checkpoint }
import ../../share/activity { Activity }
import ../hosting { Details }
import ../rooms
import ./accounts { new_host }
import ./friendships { agree, approve }
import ./kids { Kid, kid }
import ./playrooms { Planned, castle, in_march, open_room, sign_up, tomorrow }

// ## A club for the screens
// Its approvals are uneven, so that a mistake in a list or a count gives a different answer.

// Mia and Max are Ann's children. The rooms, in order of time, are:
// - `castle`, for building, with Mia, Leo and Zoe. They may all play too, but only Mia and Leo
//   chat.
// - `stories`, for chatting, with Leo and Ava.
// - `karts`, for playing, with two places, and Zoe and Ava in them.
// - `empty`, for playing.
pub data Club {
  host: TestClient,
  mia: Kid,
  max: Kid,
  leo: Kid,
  zoe: Kid,
  ava: Kid,
  castle: Planned,
  stories: Planned,
  karts: Planned,
  empty: Planned,
}

pub fn sample_club() -> Club {
  (host, mia) = (new_host(), kid("Ann", "Mia", :fox))
  (max, leo) = (mia.sibling("Max", :frog), kid("Bo", "Leo", :tiger))
  (zoe, ava) = (kid("Cy", "Zoe", :unicorn), kid("Di", "Ava", :penguin))
  agree([mia, leo, zoe], [:build, :play])
  agree([mia, leo], [:chat])
  agree([leo, ava], [:chat, :play, :build])
  agree([zoe, ava], [:play, :build])
  approve(ava, mia, [:build, :chat])
  approve(max, leo, [:chat])

  Club {
    empty: room_with(host, [], "Treasure hunt", :play, in_march(6, "10:00"), 8),
    castle: room_with(host, [mia, leo, zoe], "Castle builders", :build, in_march(1, "16:00"), 5),
    karts: room_with(host, [zoe, ava], "Kart racing", :play, in_march(2, "17:00"), 2),
    stories: room_with(host, [leo, ava], "Story circle", :chat, in_march(2, "15:30"), 6),
    host,
    mia,
    max,
    leo,
    zoe,
    ava,
  }
}

fn room_with(
  host: TestClient,
  inside: [Kid],
  title: Str,
  activity: Activity,
  starts: Moment,
  places: Int,
) -> Planned {
  about = "An hour of {activity.doing} with friends. Newcomers are welcome."
  room = open_room(host, Details { ..castle(), title, about, activity, starts, places })
  for child in inside { sign_up(child, room) }
  room
}

// ## A club in which everyone is agreed

// Ann has Mia, Bo has Leo, Cy has Zoe, Di has Ava and Ed has Kit. Every pair has all its yeses.
pub data Families { host: TestClient, mia: Kid, leo: Kid, zoe: Kid, ava: Kid, kit: Kid }

pub fn families() -> Families {
  (mia, leo, zoe) = (kid("Ann", "Mia"), kid("Bo", "Leo", :tiger), kid("Cy", "Zoe", :unicorn))
  (ava, kit) = (kid("Di", "Ava", :penguin), kid("Ed", "Kit", :koala))
  agree([mia, leo, zoe, ava, kit], Activity.all)
  Families { host: new_host(), mia, leo, zoe, ava, kit }
}

pub fn Families.room(self, details: Details, inside: [Kid]) -> Planned {
  room = open_room(@host, details)
  for child in inside { sign_up(child, room) }
  room
}

// It's full, with Leo and Zoe.
pub fn Families.karts(self) -> Planned { @room(tomorrow("Karts"), [@leo, @zoe]) }

// Full rooms that follow each other, from 08:00 tomorrow.
pub fn Families.full_rooms(self, count: Int) -> List<Planned> {
  List.filled_by(count, i => @room(tomorrow("Room {i + 1}", "{(8 + i).zero_pad(2)}:00"), [
    @leo,
    @zoe,
  ]))
}

pub fn Families.inside(self, room: Planned) -> List<Text> {
  @host.send(Server.rooms.one(room.id)).room.inside.map(it => Text(it.profile.nickname))
}

pub fn Families.count_waiting(self, room: Planned) -> Int {
  @host.send(Server.rooms.one(room.id)).room.waiting
}

pub const karts_directions = "Server 12, password drawbridge"

// Karts is full with Leo and Zoe. Nobody has had a mail since the checkpoint.
pub fn full_karts() -> (Families, Planned, Checkpoint) {
  club = families()
  karts =
    club.room(Details { ..tomorrow("Karts"), directions: karts_directions }, [club.leo, club.zoe])
  (club, karts, checkpoint())
}

pub fn about_mia_in(karts: Planned) -> Text {
  """
    Mia has a place in Karts, from its waiting list.

    Activity: building
    Host: Hana
    Day: Tuesday 2 March 2027
    Time: 16:00 to 17:00 UTC

    Directions:
    Server 12, password drawbridge

    If you don't want the place, you can give it back on the room's page:
    https://app.example/rooms/{karts.id}

    """
}
