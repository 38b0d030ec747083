import tasks
import server/scenarios { power_loss, start, stored_rows, wait }
import ./hosting { Details }
import ./main { play }
import ./notices
import ./people
import ./rooms
import ./sign_ups
import ./state { RoomEvent }
import ./helpers/accounts { disable, enable, id_of, signed_in }
import ./helpers/clubs { Families, families }
import ./helpers/friendships { agree, approve, withdraw }
import ./helpers/kids { Kid, add_child, remove_child }
import ./helpers/news { events_for }
import ./helpers/playrooms {
  Planned, cancel_room, in_march, joining, leave_room, replan, sign_up, taking_out, tomorrow, turns,
  wait_for, wait_of, waiting,
}

with scenarios

test "waits outlast a move, but not a cancellation or the start of their room" {
  play(() => {
    club = families()
    full = club.full_rooms(10)
    wait_for(club.ava, full[0])
    for room in full { wait_for(club.mia, room) }
    replan(club.host, full[0], Details { ..full[0].details, starts: in_march(3, "08:00") })
    cancel_room(club.host, full[1], 2)
    expect turns([club.ava, club.mia], full[0]) == [1, 2]
    told: List<(RoomEvent, Text)> = [
      (:moved_while_waiting, "Room 1"), (:canceled_while_waiting, "Room 2"),
    ]
    expect events_for(club.mia) == told

    wait(25h)
    third = full[2]
    if each(true, false) {
      leave_room(club.leo, third)
      expect club.mia.guardian.send(Server.rooms.one(third.id)).room.family[0].fit is :can_join(_)
    }

    replan(club.host, third, Details { ..third.details, starts: in_march(9, "10:00"), places: 3 })

    expect not club.inside(third).has("Mia") and turns([club.mia], third) == [none]
    expect events_for(club.mia) == told
  })
}

test "nobody is told of the cancellation of a room that they had stopped waiting for as it began" {
  play(() => {
    club = families()
    karts = club.karts()
    wait_for(club.mia, karts)
    wait(31h)
    cancel_room(club.host, karts, 2)
    expect events_for(club.mia) == [] and stored_rows("waits").is_empty()
  })
}

test "a new activity ends a room's waits, with one notice, even to a host whose child was waiting" {
  play(() => {
    club = families()
    pip = Kid { id: add_child(club.host, "Pip"), guardian: club.host }
    empty = club.room(tomorrow("Stories"), [])
    for child in [club.mia, pip] {
      _ = club.room(tomorrow("Castle"), [child])
      wait_for(child, empty)
    }

    replan(club.host, empty, Details { ..tomorrow("Songs", "18:00"), activity: :chat })
    expect club.inside(empty) == [] and club.count_waiting(empty) == 0
    for child in [club.mia, pip] {
      expect events_for(child) == [(:new_activity_while_waiting, "Stories")]
    }
  })
}

test "a host who is disabled or made a guardian takes their rooms' waits with them" {
  play(() => {
    (club, admin) = (families(), signed_in("admin"))
    wait_for(club.mia, club.karts())
    if each(true, false) {
      disable("Hana")
    } else {
      admin.send(Server.people.set_role(id_of(admin, "Hana"), :guardian))
    }

    expect events_for(club.mia) == [(:canceled_while_waiting, "Karts")]
    expect stored_rows("waits").is_empty()
  })
}

test "a wait ends for good when its child is removed, or their family is disabled" {
  play(() => {
    club = families()
    karts = club.karts()
    for child in [club.mia, club.ava, club.kit] { wait_for(child, karts) }
    remove_child(club.mia)
    disable("Di")
    enable("Di")
    expect turns([Kid { ..club.ava, guardian: signed_in("Di") }, club.kit], karts) == [none, 1]
    expect stored_rows("waits").size == 1
  })
}

test "a freed place goes to the first who is waiting, and not to a sign-up at the same moment" {
  play(() => {
    club = families()
    karts = club.karts()
    for child in [club.mia, club.ava] { wait_for(child, karts) }
    simulate(only: [], () => {
      _ = tasks.map_index(2, i => {
        if i == 0 {
          leave_room(club.leo, karts)
        } else {
          expect club.kit.guardian.post_call(joining(club.kit, karts))
            .contains("This room is full.")
        }
      })
    })

    expect club.inside(karts) == ["Zoe", "Mia"] and turns([club.mia, club.ava], karts) == [none, 1]
    expect club.mia.guardian.send(Server.notices.mine()).map(it => (it.event, copy it.by))
      == [(:got_place, "")]
    expect club.mia.guardian.send(Server.rooms.one(karts.id)).directions is not none
  })
}

test "when two ask as a place is freed, one gets it, and never ahead of an older wait" {
  has_older = each(true, false)
  play(() => {
    club = families()
    (karts, rivals) = (club.karts(), [club.ava, club.kit])
    if has_older { wait_for(club.mia, karts) }
    simulate(only: [], () => {
      _ = tasks.map_index(3, i => {
        if i == 2 {
          leave_room(club.leo, karts)
        } else {
          _ = rivals[i].guardian.send(waiting(rivals[i], karts))
        }
      })
    })

    outcome = (club.inside(karts)[1], turns(rivals, karts))
    if has_older {
      expect outcome == ("Mia", [1, 2]) or outcome == ("Mia", [2, 1])
    } else {
      expect outcome == ("Ava", [none, 1]) or outcome == ("Kit", [1, none])
    }
  })
}

test "a child who lacks a yes keeps their turn, holds up nobody, and gets in once it's given" {
  play(() => {
    club = families()
    karts = club.karts()
    withdraw(club.zoe, club.mia, [:build])
    for child in [club.mia, club.ava] { wait_for(child, karts) }
    leave_room(club.leo, karts)
    expect club.inside(karts) == ["Zoe", "Ava"]
    expect wait_of(club.mia, karts) is some(held) and held.turn == 1 and held.obstacle == :full
    replan(club.host, karts, Details { ..karts.details, places: 3 })
    expect club.inside(karts).size == 2 and wait_of(club.mia, karts)?.obstacle == :not_approved
    approve(club.zoe, club.mia, [:build])
    expect club.inside(karts) == ["Zoe", "Ava", "Mia"]
  })
}

test "new places go only to those who are approved with the children just placed" {
  play(() => {
    club = families()
    karts = club.karts()
    withdraw(club.mia, club.ava, [:build])
    for child in [club.mia, club.ava, club.kit] { wait_for(child, karts) }
    replan(club.host, karts, Details { ..karts.details, places: 5 })
    expect club.inside(karts) == ["Leo", "Zoe", "Mia", "Kit"] and turns([club.ava], karts) == [1]
    expect club.host.send(Server.rooms.one(karts.id)).room.stage is :open
  })
}

test "the end of a pause lets a waiting child in" {
  play(() => {
    club = families()
    castle = club.room(Details { ..tomorrow("Castle"), places: 4 }, [club.leo, club.zoe])
    withdraw(club.leo, club.zoe, [:build])
    wait_for(club.mia, castle)
    expect wait_of(club.mia, castle)?.obstacle == :paused
    if each(true, false) {
      club.host.send(taking_out(club.zoe, castle, [club.leo, club.zoe], is_paused: true))
      expect club.inside(castle) == ["Leo", "Mia"]
      wait_for(club.zoe, castle)
    }

    approve(club.leo, club.zoe, [:build])
    expect club.inside(castle).sorted() == ["Leo", "Mia", "Zoe"] and club.count_waiting(castle) == 0
  })
}

test "a clash ends when the other room is left, moved, shortened or canceled" {
  play(() => {
    club = families()
    (castle, karts) =
      (club.room(tomorrow("Castle", "15:30"), [club.mia]), club.room(tomorrow("Karts"), []))
    wait_for(club.mia, karts)
    match each(0..4) {
      0 => leave_room(club.mia, castle)
      1 => replan(club.host, castle, tomorrow("Castle", "17:00"))
      2 => replan(club.host, castle, Details { ..castle.details, minutes: 30 })
      else => cancel_room(club.host, castle, 1)
    }

    expect club.inside(karts) == ["Mia"]
  })
}

test "places are given once all of a change is done, and the club's oldest wait goes first" {
  play(() => {
    club = families()
    (lia, ben) = (club.leo.sibling("Lia"), club.leo.sibling("Ben"))
    agree([lia, ben, club.mia, club.zoe, club.ava], [:build])
    (stories, karts) = (club.room(tomorrow("Stories"), [lia, club.ava]), club.karts())
    wait_for(ben, karts)
    for room in [karts, stories] { wait_for(club.mia, room) }
    disable("Bo")
    expect club.inside(karts) == ["Zoe", "Mia"] and club.inside(stories) == ["Ava"]
    expect wait_of(club.mia, stories)?.obstacle == :busy("Karts")
    enable("Bo")
    expect club.count_waiting(karts) == 0
    leave_room(club.mia, karts)
    expect club.inside(karts) == ["Zoe"] and club.inside(stories) == ["Ava", "Mia"]
    expect events_for(club.mia) == [(:got_place, "Karts"), (:got_place, "Stories")]
  })
}

test "whatever fails, a departure and the place that it passes on are saved together" {
  play(() => {
    club = families()
    karts = club.karts()
    wait_for(club.mia, karts)
    _ = simulate(() => club.leo.guardian.post_call(Server.sign_ups.leave(karts.id, club.leo.id)))
    power_loss()
    start([])
    outcome = (club.inside(karts), club.count_waiting(karts), events_for(club.mia).size)
    expect outcome == (["Leo", "Zoe"], 1, 0) or outcome == (["Zoe", "Mia"], 0, 1)
  })
}

// Castle overlaps Karts, and is full with Mia and Kit. Ava waits for it.
fn castle_and_karts(club: Families) -> (Planned, Planned) {
  castle = club.room(tomorrow("Castle", "15:30"), [club.mia, club.kit])
  wait_for(club.ava, castle)
  (castle, club.karts())
}

fn would_give_up(child: Kid, room: Planned) -> List<Text>? {
  wait_of(child, room)?.gives_up.map(it => copy it.title)
}

test "a child leaves their second choice only on getting the place, and it's passed on" {
  play(() => {
    club = families()
    (castle, karts) = castle_and_karts(club)
    wait_for(club.mia, karts, gives_up: [castle])
    expect club.inside(castle) == ["Mia", "Kit"] and would_give_up(club.mia, karts) == ["Castle"]
    expect wait_of(club.mia, karts)?.obstacle == :full
    leave_room(club.leo, karts)
    expect club.inside(karts) == ["Zoe", "Mia"] and club.inside(castle) == ["Kit", "Ava"]
    expect events_for(club.mia) == [(:gave_up, "Castle"), (:got_place, "Karts")]
    expect events_for(club.ava) == [(:got_place, "Castle")]
    for child in [club.mia, club.ava] {
      expect child.guardian.send(Server.notices.mine()).all(it => it.by == "")
    }
  })
}

test "a room that's kept, or that has begun, keeps a child waiting" {
  play(() => {
    club = families()
    (castle, karts) = castle_and_karts(club)
    wait_for(club.mia, karts, gives_up: [castle])
    if each(true, false) { wait_for(club.mia, karts) } else { wait(30h + 40m) }
    leave_room(club.leo, karts)
    expect club.inside(karts) == ["Zoe"] and club.inside(castle) == ["Mia", "Kit"]
    expect wait_of(club.mia, karts)?.obstacle == :busy("Castle")
    expect would_give_up(club.mia, karts) == [] and events_for(club.ava) == []
  })
}

test "choosing again to give a room up takes a free place at once" {
  play(() => {
    club = families()
    (castle, karts) = castle_and_karts(club)
    wait_for(club.mia, karts)
    leave_room(club.leo, karts)
    expect club.mia.guardian.send(waiting(club.mia, karts, gives_up: [castle]))
    expect club.inside(karts) == ["Zoe", "Mia"] and club.inside(castle) == ["Kit", "Ava"]
  })
}

test "a child gives up only the rooms that were chosen, and that still overlap" {
  play(() => {
    club = families()
    (castle, karts) = castle_and_karts(club)
    songs = club.room(tomorrow("Songs", "16:30"), [])
    wait_for(club.mia, karts, gives_up: [castle, songs])  // She isn't in Songs yet.
    sign_up(club.mia, songs)
    leave_room(club.leo, karts)
    expect wait_of(club.mia, karts)?.obstacle == :busy("Songs")
    replan(club.host, castle, tomorrow("Castle", "15:00"))
    expect would_give_up(club.mia, karts) == []
    leave_room(club.mia, songs)
    expect club.inside(karts) == ["Zoe", "Mia"] and club.inside(castle) == ["Mia", "Kit"]
  })
}

test "a place that's given up goes to an older wait that was passed over in the same step" {
  play(() => {
    club = families()
    (castle, karts) = castle_and_karts(club)
    wait_for(club.mia, karts, gives_up: [castle])
    wait_for(club.zoe, castle, gives_up: [karts])
    wait_for(club.ava, karts)
    replan(club.host, karts, Details { ..karts.details, places: 4 })
    expect club.inside(castle) == ["Kit", "Ava"] and club.inside(karts) == ["Leo", "Zoe", "Mia"]
  })
}

test "two children who each wait for the other's place aren't swapped" {
  play(() => {
    club = families()
    (castle, karts) = castle_and_karts(club)
    wait_for(club.mia, karts, gives_up: [castle])
    wait_for(club.zoe, castle, gives_up: [karts])
    expect club.inside(castle) == ["Mia", "Kit"] and club.inside(karts) == ["Leo", "Zoe"]
  })
}
