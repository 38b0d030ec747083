import calls { ExportCall }
import server/scenarios { TestClient, kill, start, wait }
import ../share/activity { Activity }
import ./account { signed_in }
import ./approvals { agree, withdraw }
import ./children { Kid, kid }
import ./hosting { Details, castle, in_march, new_host, open_room, replan }
import ./main { play }
import ./prospects { ShownWait }
import ./rooms
import ./sign_ups { sign_up }

with scenarios

// A room in a scene, as it was set up.
pub data Planned { id: Text, details: Details }

// An hour tomorrow, with two places.
pub fn tomorrow(title: Str, clock: Str = "16:00") -> Details {
  Details { ..castle(), title, starts: in_march(2, clock), places: 2 }
}

pub fn waiting(child: Kid, room: Planned, gives_up: [Planned] = []) -> ExportCall<Bool> {
  Details { activity, starts, minutes, .. } = room.details
  offer = Offer { room_id: room.id, activity, starts, ends: starts + 1m * minutes }
  Server.waits.start(child.id, Seen.of(offer), gives_up.map(it => copy it.id))
}

pub fn wait_for(child: Kid, room: Planned, gives_up: [Planned] = []) {
  is_signed_up = child.guardian.send(waiting(child, room, gives_up: gives_up))
  expect not is_signed_up
}

pub fn wait_of(child: Kid, room: Planned) -> ShownWait? {
  family = child.guardian.send(Server.rooms.one(room.id)).room.family
  copy (family.first_where(it => it.child.id == child.id) else panic("not listed")).wait
}

pub fn turns(kids: [Kid], room: Planned) -> List<Int?> { kids.map(it => wait_of(it, room)?.turn) }

// The ticket's five families, with both yeses for every pair.
pub data Families { host: TestClient, mia: Kid, leo: Kid, zoe: Kid, ava: Kid, kit: Kid }

pub fn families() -> Families {
  (mia, leo, zoe) = (kid("Ann", "Mia"), kid("Bo", "Leo", :tiger), kid("Cy", "Zoe", :unicorn))
  (ava, kit) = (kid("Di", "Ava", :penguin), kid("Ed", "Kit", :koala))
  agree([mia, leo, zoe, ava, kit], Activity.all)
  Families { host: new_host(), mia, leo, zoe, ava, kit }
}

pub fn Families.room(self, details: Details, inside: [Kid]) -> Planned {
  id = open_room(@host, details)
  for child in inside { sign_up(child, id, details) }
  Planned { id, details }
}

// It's full, with Leo and Zoe.
pub fn Families.karts(self) -> Planned { @room(tomorrow("Karts"), [@leo, @zoe]) }

pub fn Families.inside(self, room: Planned) -> List<Text> {
  @host.send(Server.rooms.one(room.id)).room.inside.map(it => Text(it.profile.nickname))
}

pub fn Families.count_waiting(self, room: Planned) -> Int {
  @host.send(Server.rooms.one(room.id)).room.waiting
}

test "each family sees its own turn, which outlasts a restart, and others see only a count" {
  play(() => {
    club = families()
    karts = club.karts()
    for child in [club.mia, club.ava] { wait_for(child, karts) }
    kill()
    start([])
    expect turns([club.mia, club.ava, club.kit, club.leo], karts) == [1, 2, none, none]
    expect wait_of(club.mia, karts)?.obstacle == :full
    for onlooker in [copy club.leo.guardian, copy club.host, signed_in("admin")] {
      seen = onlooker.send(Server.rooms.one(karts.id)).room
      expect seen.waiting == 2 and seen.family.all(it => it.wait is none)
    }
  })
}

test "waiting shows no directions, and doesn't affect what a room allows" {
  play(() => {
    club = families()
    karts = club.karts()
    withdraw(club.mia, club.leo, Activity.all)
    wait_for(club.mia, karts)
    seen = club.mia.guardian.send(Server.rooms.one(karts.id))
    expect seen.directions is none and seen.room.stage is :open
    expect seen.room.further == [:play, :chat]
  })
}

test "asking again keeps a turn, and stopping loses it" {
  play(() => {
    club = families()
    (karts, line) = (club.karts(), [club.mia, club.ava, club.kit])
    for child in line[..] + [club.mia] { wait_for(child, karts) }
    expect turns(line, karts) == [1, 2, 3]
    for _ in 0..2 {
      expect not club.mia.guardian.send(Server.waits.stop(karts.id, club.mia.id))
    }

    expect turns(line, karts) == [none, 1, 2]
    wait_for(club.mia, karts)
    expect turns(line, karts) == [3, 1, 2]
  })
}

test "a child who can join by then is simply signed up, even once the room has begun" {
  play(() => {
    club = families()
    karts = club.room(tomorrow("Karts"), [club.leo])
    wait(each(1h, 31h + 10m))
    for _ in 0..2 { expect club.mia.guardian.send(waiting(club.mia, karts)) }
    expect club.inside(karts) == ["Leo", "Mia"] and club.count_waiting(karts) == 0
  })
}

test "nobody waits for a plan that their guardian hasn't seen, or a room that has begun" {
  play(() => {
    club = families()
    karts = club.karts()
    changed = each(tomorrow("Karts", "15:00"), Details { ..karts.details, minutes: 90 })
    replan(club.host, karts.id, changed)
    expect wait_for(club.mia, karts) fails e and e.message.contains("has changed this room's plan")
    wait(changed.starts - Clock.now())
    expect wait_for(club.mia, Planned { ..karts, details: changed }) fails e
      and e.message == "This room has begun, so it has no waiting list."
  })
}

test "only a child's guardian starts or stops their wait" {
  play(() => {
    club = families()
    karts = club.karts()
    meddlers = [copy club.leo.guardian, copy club.host, signed_in("admin")]
    for meddler in meddlers {
      expect meddler.send(waiting(club.mia, karts)) fails e and e.kind is :forbidden
    }

    wait_for(club.mia, karts)
    for meddler in meddlers {
      expect meddler.send(Server.waits.stop(karts.id, club.mia.id)) fails e and e.kind is :forbidden
    }

    expect turns([club.mia], karts) == [1]
  })
}

// Full rooms that follow each other, from 08:00 tomorrow.
pub fn Families.full_rooms(self, count: Int) -> List<Planned> {
  List.filled_by(count, i => @room(tomorrow("Room {i + 1}", "{(8 + i).zero_pad(2)}:00"), [
    @leo,
    @zoe,
  ]))
}

test "a child waits for ten rooms at most, and one that has begun no longer counts" {
  play(() => {
    club = families()
    full = club.full_rooms(11)
    for room in full[..10] { wait_for(club.mia, room) }
    expect wait_for(club.mia, full[10]) fails e
      and e.message == "Mia can't wait for more than 10 rooms."
    wait_for(club.mia, full[9])
    expect club.mia.guardian.send(waiting(club.mia, club.room(castle(), [])))
    wait(23h)
    expect wait_of(club.mia, full[0]) is none and club.count_waiting(full[0]) == 0
    wait_for(club.mia, full[10])
  })
}
