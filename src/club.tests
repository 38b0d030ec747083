// A small club for the screens' tests. Its approvals are uneven, so that a mistake in a list or a
// count gives a different answer.
import server/scenarios { TestClient }
import ../share/activity { Activity }
import ./approvals { agree, approve }
import ./children { Kid, kid }
import ./hosting { Details, castle, in_march, new_host, open_room }
import ./sign_ups { sign_up }

// Mia and Max are Ann's children. The rooms, in order of time, are:
// - `castle`, for building, with Mia, Leo and Zoe. They may all play too, but only Mia and Leo
//   chat.
// - `stories`, for chatting, with Leo and Ava.
// - `karts`, for playing, with two places, and Zoe and Ava in them.
// - `empty`, for playing.
pub data Club {
  host: TestClient,
  mia: Kid,
  max: Kid,
  leo: Kid,
  zoe: Kid,
  ava: Kid,
  castle: Text,
  stories: Text,
  karts: Text,
  empty: Text,
}

pub fn sample_club() -> Club {
  (host, mia) = (new_host(), kid("Ann", "Mia", :fox))
  (max, leo) = (mia.sibling("Max", :frog), kid("Bo", "Leo", :tiger))
  (zoe, ava) = (kid("Cy", "Zoe", :unicorn), kid("Di", "Ava", :penguin))
  agree([mia, leo, zoe], [:build, :play])
  agree([mia, leo], [:chat])
  agree([leo, ava], [:chat, :play, :build])
  agree([zoe, ava], [:play, :build])
  approve(ava, mia, [:build, :chat])
  approve(max, leo, [:chat])

  Club {
    empty: room_with(host, [], "Treasure hunt", :play, in_march(6, "10:00"), 8),
    castle: room_with(host, [mia, leo, zoe], "Castle builders", :build, in_march(1, "16:00"), 5),
    karts: room_with(host, [zoe, ava], "Kart racing", :play, in_march(2, "17:00"), 2),
    stories: room_with(host, [leo, ava], "Story circle", :chat, in_march(2, "15:30"), 6),
    host,
    mia,
    max,
    leo,
    zoe,
    ava,
  }
}

fn room_with(
  host: TestClient,
  inside: [Kid],
  title: Str,
  activity: Activity,
  starts: Moment,
  places: Int,
) -> Text {
  about = "An hour of {activity.doing} with friends. Newcomers are welcome."
  planned = Details { ..castle(), title, about, activity, starts, places }
  id = open_room(host, planned)
  for child in inside { sign_up(child, id, planned) }
  id
}
