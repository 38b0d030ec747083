import calls { Seen }
import server/scenarios { stored_rows, wait }
import ./account { signed_in }
import ./children { Kid, add_child, remove_child }
import ./hosting { Details, in_march, replan }
import ./main { play }
import ./people { id_of }
import ./sign_ups { sign_up }
import ./state { RoomEvent }
import ./waits { Planned, families, tomorrow, turns, wait_for }
import ./rooms

with scenarios

// The oldest is first.
fn news_for(child: Kid) -> List<(RoomEvent, Text)> {
  child.guardian.send(Server.notices.mine()).reversed().map(it => (it.event, copy it.room_title))
}

fn leave(child: Kid, room: Planned) {
  child.guardian.send(Server.sign_ups.leave(room.id, child.id))
}

fn set_disabled(name: Str, is_disabled: Bool) {
  admin = signed_in("admin")
  admin.send(Server.people.set_disabled(id_of(admin, name), is_disabled))
}

test "waits outlast a move, but not a cancellation or the start of their room" {
  play(() => {
    club = families()
    full = club.full_rooms(10)
    wait_for(club.ava, full[0])
    for room in full { wait_for(club.mia, room) }
    replan(club.host, full[0].id, Details { ..full[0].details, starts: in_march(3, "08:00") })
    club.host.send(Server.hosting.cancel(full[1].id, Seen.of(2)))
    expect turns([club.ava, club.mia], full[0]) == [1, 2]
    told: List<(RoomEvent, Text)> = [
      (:moved_while_waiting, "Room 1"), (:canceled_while_waiting, "Room 2"),
    ]
    expect news_for(club.mia) == told

    wait(25h)
    third = full[2]
    if each(true, false) {
      leave(club.leo, third)
      expect club.mia.guardian.send(Server.rooms.one(third.id)).room.family[0].fit is :can_join(_)
    }

    replan(club.host, third.id, Details {
      ..third.details,
      starts: in_march(9, "10:00"),
      places: 3,
    })

    expect not club.inside(third).has("Mia") and turns([club.mia], third) == [none]
    expect news_for(club.mia) == told
  })
}

test "nobody is told of the cancellation of a room that they had stopped waiting for as it began" {
  play(() => {
    club = families()
    karts = club.karts()
    wait_for(club.mia, karts)
    wait(31h)
    club.host.send(Server.hosting.cancel(karts.id, Seen.of(2)))
    expect news_for(club.mia) == [] and stored_rows("waits").is_empty()
  })
}

test "a new activity ends a room's waits, with one notice, even to a host whose child was waiting" {
  play(() => {
    club = families()
    pip = Kid { id: add_child(club.host, "Pip"), guardian: club.host }
    empty = club.room(tomorrow("Stories"), [])
    for child in [club.mia, pip] {
      _ = club.room(tomorrow("Castle"), [child])
      wait_for(child, empty)
    }

    replan(club.host, empty.id, Details { ..tomorrow("Songs", "18:00"), activity: :chat })
    expect club.inside(empty) == [] and club.count_waiting(empty) == 0
    for child in [club.mia, pip] {
      expect news_for(child) == [(:new_activity_while_waiting, "Stories")]
    }
  })
}

test "a host who is disabled or made a guardian takes their rooms' waits with them" {
  play(() => {
    (club, admin) = (families(), signed_in("admin"))
    wait_for(club.mia, club.karts())
    if each(true, false) {
      set_disabled("Hana", true)
    } else {
      admin.send(Server.people.set_role(id_of(admin, "Hana"), :guardian))
    }

    expect news_for(club.mia) == [(:canceled_while_waiting, "Karts")]
    expect stored_rows("waits").is_empty()
  })
}

test "a wait ends for good when its child is removed, or their family is disabled" {
  play(() => {
    club = families()
    karts = club.karts()
    for child in [club.mia, club.ava, club.kit] { wait_for(child, karts) }
    remove_child(club.mia)
    set_disabled("Di", true)
    set_disabled("Di", false)
    expect turns([Kid { ..club.ava, guardian: signed_in("Di") }, club.kit], karts) == [none, 1]
    expect stored_rows("waits").size == 1
  })
}
