import server/scenarios { kill, start, wait }
import ../share/activity { Activity }
import ./hosting { Details }
import ./main { play }
import ./rooms
import ./helpers/accounts { signed_in }
import ./helpers/clubs { families }
import ./helpers/friendships { withdraw }
import ./helpers/playrooms { Planned, castle, replan, tomorrow, turns, wait_for, wait_of, waiting }

with scenarios

test "each family sees its own turn, which outlasts a restart, and others see only a count" {
  play(() => {
    club = families()
    karts = club.karts()
    for child in [club.mia, club.ava] { wait_for(child, karts) }
    kill()
    start([])
    expect turns([club.mia, club.ava, club.kit, club.leo], karts) == [1, 2, none, none]
    expect wait_of(club.mia, karts)?.obstacle == :full
    for onlooker in [copy club.leo.guardian, copy club.host, signed_in("admin")] {
      seen = onlooker.send(Server.rooms.one(karts.id)).room
      expect seen.waiting == 2 and seen.family.all(it => it.wait is none)
    }
  })
}

test "waiting shows no directions, and doesn't affect what a room allows" {
  play(() => {
    club = families()
    karts = club.karts()
    withdraw(club.mia, club.leo, Activity.all)
    wait_for(club.mia, karts)
    seen = club.mia.guardian.send(Server.rooms.one(karts.id))
    expect seen.directions is none and seen.room.stage is :open
    expect seen.room.further == [:play, :chat]
  })
}

test "asking again keeps a turn, and stopping loses it" {
  play(() => {
    club = families()
    (karts, line) = (club.karts(), [club.mia, club.ava, club.kit])
    for child in line[..] + [club.mia] { wait_for(child, karts) }
    expect turns(line, karts) == [1, 2, 3]
    for _ in 0..2 {
      expect not club.mia.guardian.send(Server.waits.stop(karts.id, club.mia.id))
    }

    expect turns(line, karts) == [none, 1, 2]
    wait_for(club.mia, karts)
    expect turns(line, karts) == [3, 1, 2]
  })
}

test "a child who can join by then is simply signed up, even once the room has begun" {
  play(() => {
    club = families()
    karts = club.room(tomorrow("Karts"), [club.leo])
    wait(each(1h, 31h + 10m))
    for _ in 0..2 { expect club.mia.guardian.send(waiting(club.mia, karts)) }
    expect club.inside(karts) == ["Leo", "Mia"] and club.count_waiting(karts) == 0
  })
}

test "nobody waits for a plan that their guardian hasn't seen, or a room that has begun" {
  play(() => {
    club = families()
    karts = club.karts()
    changed = each(tomorrow("Karts", "15:00"), Details { ..karts.details, minutes: 90 })
    replan(club.host, karts, changed)
    expect wait_for(club.mia, karts) fails e and e.message.contains("has changed this room's plan")
    wait(changed.starts - Clock.now())
    expect wait_for(club.mia, Planned { ..karts, details: changed }) fails e
      and e.message == "This room has begun, so it has no waiting list."
  })
}

test "only a child's guardian starts or stops their wait" {
  play(() => {
    club = families()
    karts = club.karts()
    meddlers = [copy club.leo.guardian, copy club.host, signed_in("admin")]
    for meddler in meddlers {
      expect meddler.send(waiting(club.mia, karts)) fails e and e.kind is :forbidden
    }

    wait_for(club.mia, karts)
    for meddler in meddlers {
      expect meddler.send(Server.waits.stop(karts.id, club.mia.id)) fails e and e.kind is :forbidden
    }

    expect turns([club.mia], karts) == [1]
  })
}

test "a child waits for ten rooms at most, and one that has begun no longer counts" {
  play(() => {
    club = families()
    full = club.full_rooms(11)
    for room in full[..10] { wait_for(club.mia, room) }
    expect wait_for(club.mia, full[10]) fails e
      and e.message == "Mia can't wait for more than 10 rooms."
    wait_for(club.mia, full[9])
    expect club.mia.guardian.send(waiting(club.mia, club.room(castle(), [])))
    wait(23h)
    expect wait_of(club.mia, full[0]) is none and club.count_waiting(full[0]) == 0
    wait_for(club.mia, full[10])
  })
}
