// Mail about a place, when it can't go out at once.
import server/scenarios { Checkpoint, checkpoint, power_loss, set_peer, start, wait }
import ./hosting { Details }
import ./main { play }
import ./notices
import ./sign_ups
import ./helpers/accounts { disable }
import ./helpers/clubs { Families, about_mia_in, full_karts, karts_directions }
import ./helpers/friendships { withdraw }
import ./helpers/kids { remove_child, rename }
import ./helpers/news { events_for, mailed, mailed_in_a_minute, only_mail_to }
import ./helpers/playrooms {
  Planned, cancel_room, in_march, leave_room, replan, sign_up, taking_out, tomorrow, wait_for,
}

with scenarios

const for_ann: List<Text> = ["ann: Mia has a place in Karts"]

// Mia has got Leo's place while the relay is down.
fn held_up() -> (Families, Planned, Checkpoint) {
  (club, karts, since) = full_karts()
  wait_for(club.mia, karts)
  set_peer("smtp", :down)
  leave_room(club.leo, karts)
  wait(5s)
  (club, karts, since)
}

fn mailed_once_back(since: Checkpoint) -> List<Text> {
  set_peer("smtp", :ok)
  wait(90s)
  mailed(since)
}

test "a place is given at once in an outage, and its mail outlasts a restart" {
  play(() => {
    (club, karts, since) = full_karts()
    wait_for(club.mia, karts)
    set_peer("smtp", each(:down, :stall, :drop, :status(421), :status(550)))
    asked_at = Clock.now()
    leave_room(club.leo, karts)
    expect Clock.now() - asked_at < 1s
    expect club.inside(karts) == ["Zoe", "Mia"] and events_for(club.mia) == [(:got_place, "Karts")]
    wait(5s)
    power_loss()
    start([])
    wait(10m)
    back = checkpoint()
    set_peer("smtp", :ok)
    wait(10m)
    expect mailed(back) == for_ann and only_mail_to("ann", back) == about_mia_in(karts)
  })
}

test "a mail follows soon after an outage of weeks" {
  play(() => {
    (club, karts, since) = held_up()
    replan(club.host, karts, Details { ..karts.details, starts: in_march(30, "16:00") })
    wait(24h * 20)
    expect mailed_once_back(since) == for_ann
  })
}

test "whatever fails, a place that's saved is mailed, and one that isn't is not" {
  play(() => {
    (club, karts, since) = full_karts()
    wait_for(club.mia, karts)
    simulate(() => {
      _ = club.leo.guardian.post_call(Server.sign_ups.leave(karts.id, club.leo.id))
      wait(2s)
    })

    power_loss()
    start([])
    wait(3m)
    expected: List<Text> = if club.inside(karts).has("Mia") { for_ann } else { [] }
    expect Set.of(mailed(since)).into_list() == expected  // It may have come twice.
  })
}

test "a server that can't send mail gives places as before, and mails them once it can" {
  play(() => {
    (club, karts, since) = full_karts()
    wait_for(club.mia, karts)
    start(["MAIL_FROM="])
    leave_room(club.leo, karts)
    expect club.inside(karts) == ["Zoe", "Mia"] and events_for(club.mia) == [(:got_place, "Karts")]
    expect mailed_in_a_minute(since) == []
    start(["MAIL_FROM=app@example.com"])
    expect mailed_in_a_minute(since) == for_ann
  })
}

test "a late mail describes the child and the room as they are by then" {
  play(() => {
    (club, karts, since) = held_up()
    rename(club.mia, "Mimi")
    replan(club.host, karts, Details { ..tomorrow("Rally", "18:00"), directions: "Gate 9" })
    expect mailed_once_back(since) == ["ann: Mimi has a place in Rally"]
    expect only_mail_to("ann", since).contains("18:00 to 19:00 UTC\n\nDirections:\nGate 9\n")
  })
}

test "a late mail has no directions if the room is paused or over" {
  play(() => {
    (club, karts, since) = held_up()
    is_paused = each(true, false)
    if is_paused { withdraw(club.zoe, club.mia, [:build]) } else { wait(32h) }
    expect mailed_once_back(since) == for_ann and since.places_reached(karts_directions) == []
    expect only_mail_to("ann", since).contains(if is_paused { "is paused" } else { "is now over" })
  })
}

test "nobody is mailed about a place that has gone, or once they're disabled" {
  play(() => {
    (club, karts, since) = held_up()
    match each(0..6) {
      0 => leave_room(club.mia, karts)
      1 => club.host.send(taking_out(club.mia, karts, [club.zoe, club.mia]))
      2 => cancel_room(club.host, karts, 2)
      3 => remove_child(club.mia)
      4 => disable("Ann")
      else => {
        wait(32h)  // Mia stays on the list of a room that's over.
        disable("Ann")
      }
    }

    expect mailed_once_back(since) == []
  })
}

test "dismissing the notice doesn't stop the mail" {
  play(() => {
    (club, karts, since) = held_up()
    for notice in club.mia.guardian.send(Server.notices.mine()) {
      club.mia.guardian.send(Server.notices.dismiss(notice.id))
    }

    expect mailed_once_back(since) == for_ann
  })
}

test "a place that's lost and then got again brings one mail" {
  play(() => {
    (club, karts, since) = held_up()
    wait_for(club.ava, karts)
    leave_room(club.mia, karts)
    wait_for(club.mia, karts)
    leave_room(club.ava, karts)
    expect mailed_once_back(since) == for_ann
  })
}

test "a child who is moved twice before a mail goes out gets one, which names both rooms" {
  is_one_save = each(true, false)
  play(() => {
    (club, karts, since) = full_karts()
    castle = club.room(tomorrow("Castle", "15:30"), [])
    songs = club.room(tomorrow("Songs", "16:30"), [club.ava, club.kit])

    // She has to be in Karts to choose to give it up, and the choice stands once she has left it.
    leave_room(club.leo, karts)
    sign_up(club.mia, karts)
    wait_for(club.mia, songs, gives_up: [karts])
    leave_room(club.mia, karts)
    sign_up(club.leo, karts)
    sign_up(club.mia, castle)
    wait_for(club.mia, karts, gives_up: [castle])
    if is_one_save {
      replan(club.host, castle, Details { ..castle.details, minutes: 90 })  // into Songs
      leave_room(club.kit, songs)
      leave_room(club.leo, karts)
    } else {
      set_peer("smtp", :down)
      leave_room(club.leo, karts)
      leave_room(club.kit, songs)
    }

    expect mailed_once_back(since) == ["ann: Mia has a place in Songs"]
    expect only_mail_to("ann", since).contains("Mia gave up Castle and Karts for it")
  })
}

test "a late mail names a room that was given up, unless the child is back in it" {
  play(() => {
    (club, karts, since) = full_karts()
    castle = club.room(tomorrow("Castle", "15:30"), [club.mia])
    wait_for(club.mia, karts, gives_up: [castle])
    set_peer("smtp", :down)
    leave_room(club.leo, karts)
    is_back = each(true, false)
    if is_back {
      replan(club.host, castle, tomorrow("Castle", "14:00"))
      sign_up(club.mia, Planned { ..castle, details: tomorrow("Castle", "14:00") })
    } else {
      cancel_room(club.host, castle, 0)
    }

    expect mailed_once_back(since) == for_ann
    expect only_mail_to("ann", since).contains("Mia gave up Castle for it") != is_back
  })
}
