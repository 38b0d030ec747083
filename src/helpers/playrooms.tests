// The rooms in a scene, and their sign-ups and waits.
import calls { Edit, ExportCall, Seen }
import time
import server/scenarios { TestClient }
import ../hosting { Details }
import ../prospects { ShownWait }
import ../rooms
import ../sign_ups { Offer, Roster }
import ../waits
import ./kids { Kid }

// A scene starts on Monday, March 1, just after 09:00 UTC.
pub fn in_march(day: Int, clock: Str) -> Moment {
  time.parse("2027-03-{day.zero_pad(2)}T{clock}:00Z") else never
}

// An hour of building for four, on the scene's first afternoon.
pub fn castle() -> Details {
  Details {
    title: "Castle builders",
    about: "",
    activity: :build,
    starts: in_march(1, "16:00"),
    minutes: 60,
    places: 4,
    directions: "The password is drawbridge",
  }
}

// An hour tomorrow, with two places.
pub fn tomorrow(title: Str, clock: Str = "16:00") -> Details {
  Details { ..castle(), title, starts: in_march(2, clock), places: 2 }
}

// A room in a scene, as it was set up. Every helper takes a room in this form.
pub data Planned { id: Text, details: Details }

fn Planned.offer(self) -> Seen<Offer> {
  Details { activity, starts, minutes, .. } = @details
  Seen.of(Offer { room_id: @id, activity, starts, ends: starts + 1m * minutes })
}

pub fn open_room(host: TestClient, details: Details = castle()) -> Planned {
  Planned { id: host.send(Server.hosting.set_up(details)), details }
}

// `room` keeps the old details, as a screen that hasn't updated would.
pub fn replan(host: TestClient, room: Planned, details: Details) {
  saved = host.send(Server.hosting.details(room.id))
  _ = host.send(Server.hosting.change(room.id, Edit.of(saved, details)))
}

pub fn cancel_room(host: TestClient, room: Planned, seen_inside: Int) {
  host.send(Server.hosting.cancel(room.id, Seen.of(seen_inside)))
}

pub fn joining(child: Kid, room: Planned) -> ExportCall<()> {
  Server.sign_ups.join(child.id, room.offer())
}

pub fn sign_up(child: Kid, room: Planned) { child.guardian.send(joining(child, room)) }

pub fn leave_room(child: Kid, room: Planned) {
  child.guardian.send(Server.sign_ups.leave(room.id, child.id))
}

pub fn taking_out(
  child: Kid,
  room: Planned,
  inside: [Kid],
  is_paused: Bool = false,
) -> ExportCall<()> {
  roster = Roster { room_id: room.id, child_ids: inside.map(it => copy it.id), is_paused }
  Server.sign_ups.take_out(child.id, Seen.of(roster))
}

pub fn waiting(child: Kid, room: Planned, gives_up: [Planned] = []) -> ExportCall<Bool> {
  Server.waits.start(child.id, room.offer(), gives_up.map(it => copy it.id))
}

pub fn wait_for(child: Kid, room: Planned, gives_up: [Planned] = []) {
  is_signed_up = child.guardian.send(waiting(child, room, gives_up: gives_up))
  expect not is_signed_up
}

pub fn wait_of(child: Kid, room: Planned) -> ShownWait? {
  family = child.guardian.send(Server.rooms.one(room.id)).room.family
  copy (family.first_where(it => it.child.id == child.id) else panic("not listed")).wait
}

pub fn turns(kids: [Kid], room: Planned) -> List<Int?> { kids.map(it => wait_of(it, room)?.turn) }
