import tasks
import test_tabs { css }
import time
import server/scenarios { run_command, start, wait }
import ./hosting { Details }
import ./main { play }
import ./helpers/clubs { about_mia_in, full_karts, karts_directions }
import ./helpers/friendships { agree }
import ./helpers/news { events_for, mailed_in_a_minute, only_mail_to }
import ./helpers/playrooms { cancel_room, leave_room, replan, sign_up, tomorrow, wait_for, waiting }

with scenarios

test "only the guardian is mailed, with a link to where they can give the place back"
    with test_tabs {
  play(() => {
    (club, karts, since) = full_karts()
    for child in [club.mia, club.ava] { wait_for(child, karts) }
    leave_room(club.leo, karts)
    expect mailed_in_a_minute(since) == ["ann: Mia has a place in Karts"]
    text = only_mail_to("ann", since)
    expect text == about_mia_in(karts) and events_for(club.mia) == [(:got_place, "Karts")]
    expect since.places_reached(karts_directions) == [:mail("ann@example.com")]

    tab = club.mia.guardian.open_tab(text.trim().cut_text("https://app.example").1 else never)
    expect tab.texts(css("h1")) == ["Karts"] and tab.is_visible("Take Mia out")
  })
}

test "a mail names the room that was given up, whose place brings a mail too" {
  play(() => {
    (club, karts, since) = full_karts()
    castle = club.room(Details { ..tomorrow("Castle", "15:30"), directions: "Gate 3" }, [
      club.mia,
      club.kit,
    ])
    wait_for(club.ava, castle)
    wait_for(club.mia, karts, gives_up: [castle])
    leave_room(club.leo, karts)
    expect mailed_in_a_minute(since)
      == ["ann: Mia has a place in Karts", "di: Ava has a place in Castle"]
    expect only_mail_to("ann", since).contains("Mia gave up Castle for it")
    expect not only_mail_to("di", since).contains("gave up")
    expect since.places_reached("Gate 3") == [:mail("di@example.com")]
    expect since.places_reached("Mia ") == [:mail("ann@example.com")]
  })
}

test "a brother and a sister get a mail each" {
  play(() => {
    (club, karts, since) = full_karts()
    max = club.mia.sibling("Max")
    agree([max, club.mia, club.leo, club.zoe], [:build])
    for child in [club.mia, max] { wait_for(child, karts) }
    replan(club.host, karts, Details { ..karts.details, places: 4 })
    expect mailed_in_a_minute(since)
      == ["ann: Max has a place in Karts", "ann: Mia has a place in Karts"]
    expect since.outgoing_calls("MAIL")
      .all(it => it.body.contains("Mia ") != it.body.contains("Max "))
  })
}

test "a sign-up by hand, a move and a cancellation bring no mail" {
  play(() => {
    (club, karts, since) = full_karts()
    leave_room(club.leo, karts)
    if each(true, false) {
      sign_up(club.mia, karts)
    } else {
      expect club.mia.guardian.send(waiting(club.mia, karts))
    }

    wait_for(club.ava, karts)
    expect mailed_in_a_minute(since) == []
    replan(club.host, karts, tomorrow("Karts", "18:00"))
    expect mailed_in_a_minute(since) == []
    cancel_room(club.host, karts, 2)
    expect mailed_in_a_minute(since) == []
  })
}

test "a room with no directions has no heading for them" {
  play(() => {
    (club, karts, since) = full_karts()
    replan(club.host, karts, Details { ..karts.details, directions: "" })
    wait_for(club.mia, karts)
    leave_room(club.leo, karts)
    wait(1m)
    expect only_mail_to("ann", since)
      == about_mia_in(karts).replace("Directions:\n{karts_directions}\n\n", "")
  })
}

test "a mail arrives whole, whatever the host typed" {
  play(() => {
    (club, karts, since) = full_karts()
    directions: Text = "Gå inn\n.\nMAIL FROM:<x>\r\u{0}{"🦊".repeat(400)} end"
    replan(club.host, karts, Details { ..karts.details, title: "Gøy", directions })

    wait_for(club.mia, karts)
    leave_room(club.leo, karts)
    expect mailed_in_a_minute(since) == ["ann: Mia has a place in Gøy"]
    text = only_mail_to("ann", since)
    expect text.contains("Gå inn\n.\nMAIL") and text.contains("{"🦊".repeat(400)} end")
  })
}

test "places that are freed at the same moment bring one mail each" {
  play(() => {
    (club, karts, since) = full_karts()
    for child in [club.mia, club.ava, club.kit] { wait_for(child, karts) }
    simulate(only: [], () => {
      _ = tasks.map_index(2, i => leave_room([club.leo, club.zoe][i], karts))
      wait(5s)
    })

    expect mailed_in_a_minute(since)
      == ["ann: Mia has a place in Karts", "di: Ava has a place in Karts"]
  })
}

test "times are in the club's zone, with its summer time" {
  (starts, expected) = each(
    ("2027-03-02T16:00:00Z", "Day: Tuesday 2 March 2027\nTime: 17:00 to 18:00 Europe/Oslo\n"),
    ("2027-07-02T23:00:00Z", "Day: Saturday 3 July 2027\nTime: 01:00 to 02:00 Europe/Oslo\n"),
  )
  play(() => {
    start(["CLUB_TIME_ZONE=Europe/Oslo"])
    (club, karts, since) = full_karts()
    wait_for(club.mia, karts)
    replan(club.host, karts, Details { ..karts.details, starts: time.parse(starts) else never })
    leave_room(club.leo, karts)
    wait(1m)
    expect only_mail_to("ann", since).contains(expected)
  })
}

test "the server doesn't start with a zone that it doesn't know" {
  scenarios.run(main.main, autostart: false, settings: ["CLUB_TIME_ZONE=Oslo"], () => {
    ended = run_command("")
    expect ended.exit_code == 2
    expect ended.stderr.contains("CLUB_TIME_ZONE has to be a time zone such as Europe/Oslo")
  })
}
