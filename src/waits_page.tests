import test_tabs { BrowserTab, css }
import server/scenarios { becomes_true, wait }
import ./hosting { Details }
import ./main { play }
import ./helpers/accounts { signed_in }
import ./helpers/clubs { families }
import ./helpers/friendships { withdraw }
import ./helpers/news { events_for, notices_at_home, notices_on }
import ./helpers/playrooms { cancel_room, leave_room, replan, sign_up, tomorrow, turns, wait_for }

with scenarios, test_tabs

const wait_for_karts = "Put Mia on the waiting list for Karts"

fn standing(tab: BrowserTab) -> List<Text> { tab.texts(css(".prospect > p")) }
fn waits_at_home(tab: BrowserTab) -> List<Text> { tab.texts(css(".waits a, .waits div > p")) }

test "a guardian waits from the list or the room, sees their turn, and is told of the place" {
  play(() => {
    club = families()
    karts = club.karts()
    address: Text = "/rooms/{karts.id}"
    ann = club.mia.guardian.open_tab(each(Text("/rooms"), copy address))
    expect standing(ann) == ["There's no place left for Mia."]
    ann.click(wait_for_karts)
    expect ann.is_visible("Mia is on the waiting list for Karts.")
    expect standing(ann) == ["Mia is number 1 on the waiting list. The room is full."]
    wait_for(club.ava, karts)
    di = club.ava.guardian.open_tab("/")
    expect waits_at_home(di) == ["Karts", "Ava is number 2 on the waiting list. The room is full."]
    for onlooker in [copy club.leo.guardian, copy club.host, signed_in("admin")] {
      tab = onlooker.open_tab(address)
      expect tab.is_visible("2 of 2 places · 2 waiting")
      expect not tab.screen().contains("Mia") and not tab.screen().contains("Ava")
    }

    expect club.host.open_tab("/").is_visible("2 waiting")
    leave_room(club.leo, karts)
    expect becomes_true(5s, () => waits_at_home(di)[1].starts_with("Ava is number 1 "))
    ann.visit("/")
    expect notices_on(ann) == ["Mia got a place in Karts from its waiting list."]
    expect waits_at_home(ann) == []
    ann.visit(address)
    expect ann.is_visible("The password is drawbridge")
  })
}

test "a family sees whose yes is in the way, and can give its own from the room" {
  play(() => {
    club = families()
    castle = club.room(tomorrow("Castle", "15:30"), [club.mia])
    karts = club.room(tomorrow("Karts"), [club.zoe])
    withdraw(club.zoe, club.mia, [:build])
    withdraw(club.mia, club.zoe, [:build])
    wait_for(club.mia, karts, gives_up: [castle])
    tab = club.mia.guardian.open_tab("/rooms/{karts.id}")
    tab.click("Approve friends for Mia")
    tab.click("Approve")
    expect standing(tab) == [
      "Mia is number 1 on the waiting list. Mia needs a yes from Zoe's family. Mia would give up Castle for it.",
    ]
  })
}

test "a guardian is shown the other rooms at that time, chooses, and can choose again" {
  play(() => {
    club = families()
    karts = club.karts()
    for (title, clock) in [("Castle", "15:30"), ("Songs", "16:30"), ("Later", "17:30")] {
      _ = club.room(tomorrow(title, clock), [club.mia])
    }

    tab = club.mia.guardian.open_tab("/rooms/{karts.id}")
    tab.click(wait_for_karts)
    expect tab.texts(css("dialog li b")) == ["Castle", "Songs"]
    tab.click("Cancel")
    expect club.count_waiting(karts) == 0
    tab.click(wait_for_karts)
    tab.click("Wait, and keep them")
    expect standing(tab) == ["Mia is number 1 on the waiting list. Mia is in Castle at that time."]

    wait_for(club.ava, karts)
    tab.visit("/")
    tab.click("Choose what Mia gives up for Karts")
    tab.click("Wait, and give them up")
    expect waits_at_home(tab) == [
      "Karts",
      "Mia is number 1 on the waiting list. The room is full. Mia would give up Castle and Songs for it.",
    ]

    leave_room(club.leo, karts)
    expect becomes_true(5s, () => notices_on(tab).size == 3)
    expect notices_on(tab) == [
      "Mia got a place in Karts from its waiting list.",
      "Mia gave up Songs for a place from a waiting list, as you chose.",
      "Mia gave up Castle for a place from a waiting list, as you chose.",
    ]
  })
}

test "a room that's joined while the question is open isn't given up" {
  play(() => {
    club = families()
    (karts, songs) = (club.karts(), club.room(tomorrow("Songs", "16:30"), []))
    _ = club.room(tomorrow("Castle", "15:30"), [club.mia])
    tab = club.mia.guardian.open_tab("/rooms/{karts.id}")
    tab.click(wait_for_karts)
    sign_up(club.mia, songs)
    wait(5s)
    tab.click("Wait, and give it up")
    expect standing(tab) == [
      "Mia is number 1 on the waiting list. Mia is in Songs at that time. Mia would give up Castle for it.",
    ]
  })
}

test "a room that has begun can't be given up, or waited for" {
  play(() => {
    club = families()
    karts = club.karts()
    _ = club.room(tomorrow("Castle", "15:30"), [club.mia])
    wait(30h + 40m)
    tab = club.mia.guardian.open_tab("/rooms/{karts.id}")
    tab.click(wait_for_karts)
    expect tab.has_text(css("dialog li"), "It has begun, so it keeps Mia waiting.")
    tab.click("Wait anyway")
    expect turns([club.mia], karts) == [1]
    tab.close()

    withdraw(club.leo, club.zoe, [:build])
    wait(20m)
    later = club.mia.guardian.open_tab("/rooms/{karts.id}")
    expect standing(later) == ["Mia is in Castle at that time."]
    expect later.count(css(".prospect button")) == 0
  })
}

test "a wait is stopped once if the room's time has just changed" {
  play(() => {
    club = families()
    karts = club.karts()
    tab = club.mia.guardian.open_tab("/rooms")
    wait(5s)
    replan(club.host, karts, tomorrow("Karts", "18:00"))
    wait(each(0s, 5s))
    tab.click(wait_for_karts)
    expect club.count_waiting(karts) == 0
    wait(1s)
    tab.click(wait_for_karts)
    expect club.count_waiting(karts) == 1
  })
}

test "a guardian stops a wait, and is told if the place came first" {
  play(() => {
    club = families()
    karts = club.karts()
    wait_for(club.mia, karts)
    tab = club.mia.guardian.open_tab("/")
    tab.click("Stop Mia waiting for Karts")
    is_late = each(false, true)
    if is_late { leave_room(club.leo, karts) }

    tab.click("Take off the list")
    expect waits_at_home(tab) == [] and club.count_waiting(karts) == 0
    expect tab.is_visible("Mia had already got the place, and is signed up for Karts.") == is_late
  })
}

test "a family is told when a room that they wait for is moved, canceled or given a new activity" {
  play(() => {
    club = families()
    _ = club.room(tomorrow("Castle"), [club.mia])
    (karts, songs, chess) =
      (club.karts(), club.room(tomorrow("Songs"), []), club.room(tomorrow("Chess"), []))
    for room in [karts, songs, chess] { wait_for(club.mia, room) }
    replan(club.host, karts, tomorrow("Karts", "18:00"))
    cancel_room(club.host, songs, 0)
    replan(club.host, chess, Details { ..chess.details, activity: :play })
    expect notices_at_home(club.mia) == [
      "Hana changed the activity of Chess, so Mia is no longer waiting for it.",
      "Hana canceled Songs, which Mia was waiting for.",
      "Hana changed the time of Karts. Mia kept their turn on its waiting list.",
    ]
  })
}

test "a guardian is told if their child got the place at once" {
  has_clash = each(false, true)
  play(() => {
    club = families()
    karts = club.karts()
    if has_clash { _ = club.room(tomorrow("Castle"), [club.mia]) }
    tab = club.mia.guardian.open_tab("/rooms/{karts.id}")
    leave_room(club.leo, karts)
    tab.click(wait_for_karts)
    if has_clash { tab.click("Wait, and give it up") }
    expect tab.is_visible("Mia is signed up for Karts.") and standing(tab) == ["Mia is signed up."]
  })
}

test "a room that's moved and given a place in one save tells both families of the move" {
  play(() => {
    club = families()
    karts = club.karts()
    for child in [club.mia, club.ava] { wait_for(child, karts) }
    replan(club.host, karts, Details { ..tomorrow("Karts", "18:00"), places: 3 })
    expect club.inside(karts) == ["Leo", "Zoe", "Mia"]
    expect events_for(club.mia) == [(:moved_while_waiting, "Karts"), (:got_place, "Karts")]
    expect events_for(club.ava) == [(:moved_while_waiting, "Karts")]
    expect waits_at_home(club.ava.guardian.open_tab("/"))
      == ["Karts", "Ava is number 1 on the waiting list. The room is full."]
  })
}
