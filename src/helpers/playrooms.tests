// The rooms in a scene, and their sign-ups and waits.
import calls { Edit, ExportCall, Seen }
import time
import server/scenarios { TestClient }
import ../hosting { Details }
import ../prospects { ShownWait }
import ../rooms
import ../sign_ups { Offer, Roster }
import ../waits
import ./kids { Kid }

// A scene starts on Monday, March 1, just after 09:00 UTC.
pub fn in_march(day: Int, clock: Str) -> Moment {
  time.parse("2027-03-{day.zero_pad(2)}T{clock}:00Z") else never
}

// An hour of building for four, on the scene's first afternoon.
pub fn castle() -> Details {
  Details {
    title: "Castle builders",
    about: "",
    activity: :build,
    starts: in_march(1, "16:00"),
    minutes: 60,
    places: 4,
    directions: "The password is drawbridge",
  }
}

// An hour tomorrow, with two places.
pub fn tomorrow(title: Str, clock: Str = "16:00") -> Details {
  Details { ..castle(), title, starts: in_march(2, clock), places: 2 }
}

// A room in a scene, as it was set up.
pub data Planned { id: Text, details: Details }

pub fn open_room(host: TestClient, planned: Details = castle()) -> Text {
  host.send(Server.hosting.set_up(planned))
}

pub fn replan(host: TestClient, id: Str, planned: Details) {
  _ = host.send(Server.hosting.change(id, Edit.of(host.send(Server.hosting.details(id)), planned)))
}

pub fn joining(child: Kid, room_id: Str, planned: Details) -> ExportCall<()> {
  Details { activity, starts, minutes, .. } = planned
  offer = Offer { room_id, activity, starts, ends: starts + 1m * minutes }
  Server.sign_ups.join(child.id, Seen.of(offer))
}

pub fn sign_up(child: Kid, room_id: Str, planned: Details = castle()) {
  child.guardian.send(joining(child, room_id, planned))
}

pub fn leave(child: Kid, room: Planned) {
  child.guardian.send(Server.sign_ups.leave(room.id, child.id))
}

pub fn taking_out(
  child: Kid,
  room_id: Str,
  inside: [Kid],
  is_paused: Bool = false,
) -> ExportCall<()> {
  roster = Roster { room_id, child_ids: inside.map(it => copy it.id), is_paused }
  Server.sign_ups.take_out(child.id, Seen.of(roster))
}

pub fn waiting(child: Kid, room: Planned, gives_up: [Planned] = []) -> ExportCall<Bool> {
  Details { activity, starts, minutes, .. } = room.details
  offer = Offer { room_id: room.id, activity, starts, ends: starts + 1m * minutes }
  Server.waits.start(child.id, Seen.of(offer), gives_up.map(it => copy it.id))
}

pub fn wait_for(child: Kid, room: Planned, gives_up: [Planned] = []) {
  is_signed_up = child.guardian.send(waiting(child, room, gives_up: gives_up))
  expect not is_signed_up
}

pub fn wait_of(child: Kid, room: Planned) -> ShownWait? {
  family = child.guardian.send(Server.rooms.one(room.id)).room.family
  copy (family.first_where(it => it.child.id == child.id) else panic("not listed")).wait
}

pub fn turns(kids: [Kid], room: Planned) -> List<Int?> { kids.map(it => wait_of(it, room)?.turn) }
