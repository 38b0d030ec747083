import test_tabs { css }
import server/scenarios { becomes_true, wait }
import ./main { play }
import ./rooms
import ./helpers/accounts { new_host }
import ./helpers/clubs { families, sample_club }
import ./helpers/news { is_told }
import ./helpers/playrooms { sign_up, tomorrow }

with scenarios, test_tabs

test "a host sets up a room, after correcting their mistakes" {
  play(() => {
    hana = new_host()
    tab = hana.open_tab("/rooms")
    expect tab.is_visible("No rooms are planned yet.")
    tab.click("Set up a room")
    tab.type("Name", "Joke club")
    tab.click("Chat")
    tab.type("Starts", "2027-02-28T15:00")
    tab.type("Minutes", "45")
    tab.type("Places", "11")
    tab.type("How to get in", "Knock knock")
    tab.click("Open for sign-ups")
    expect tab.is_visible("A room has from 2 to 10 places.")
    tab.type("Places", "5")
    tab.click("Open for sign-ups")
    expect tab.texts(css(".field-error")) == ["That time has already passed."]
    tab.type("Starts", "2027-03-05T15:00")
    tab.set_network(each(:ok, :lost_reply(1)))
    tab.click("Open for sign-ups")
    wait(45s)

    expect tab.texts(css(".when")) == ["Friday, Mar 5 · 3:00 PM to 3:45 PM · Hosted by Hana"]
    expect tab.texts(css(".chip-of")) == ["Chat"] and tab.is_visible("Knock knock")
    expect tab.count(css(".ring .free-seat")) == 5
    expect hana.send(Server.rooms.coming_up()).size == 1
  })
}

test "a host edits a room, but can't pick another activity once a child has signed up" {
  play(() => {
    club = sample_club()
    tab = club.host.open_tab("/rooms/{club.castle.id}")
    tab.click("Edit")
    expect tab.is_disabled("Play") and tab.is_checked("Build")
    tab.type("Starts", "2027-03-02T15:00")
    tab.click("Save")
    expect tab.texts(css(".field-error")) == ["Leo is in Story circle at that time."]
    tab.type("Starts", "2027-03-03T15:00")
    tab.click("Save")
    expect tab.has_text(css(".when"), "Wednesday, Mar 3 · 3:00 PM")
  })
}

test "a host cancels a room, and a guardian who has it open is told" {
  play(() => {
    club = sample_club()
    address: Text = "/rooms/{club.castle.id}"
    (hana, ann) = (club.host.open_tab(address), club.mia.guardian.open_tab(address))
    expect not ann.is_visible("Cancel room") and not ann.is_visible("Edit")
    expect club.mia.guardian.open_tab("/new-room").is_visible("Only a host can set up a room.")
    hana.click("Cancel room")
    expect hana.has_text(css("dialog"), "It has 3 children signed up.")
    hana.click("Cancel it")
    expect hana.texts(css(".room-card h2")) == ["Story circle", "Kart racing", "Treasure hunt"]
    expect becomes_true(5s, () => ann.is_visible("That room has been canceled, or never existed."))
  })
}

test "a cancellation is stopped once if a child joins while the host reads its question" {
  play(() => {
    club = families()
    karts = club.room(tomorrow("Karts"), [club.leo])
    tab = club.host.open_tab("/rooms/{karts.id}")
    tab.click("Cancel room")
    expect tab.has_text(css("dialog"), "It has 1 child signed up.")
    sign_up(club.mia, karts)
    wait(5s)
    tab.click("Cancel it")
    expect is_told(tab, "changed") and club.inside(karts) == ["Leo", "Mia"]

    tab.click("Cancel room")
    expect tab.has_text(css("dialog"), "It has 2 children signed up.")
    tab.click("Cancel it")
    expect club.host.send(Server.rooms.coming_up()).is_empty()
  })
}
