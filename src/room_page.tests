import test_tabs { BrowserTab, css }
import server/scenarios { becomes_true, wait }
import ./hosting { Details }
import ./main { play }
import ./helpers/accounts { new_host }
import ./helpers/clubs { sample_club }
import ./helpers/friendships { agree, known, withdraw }
import ./helpers/kids { kid }
import ./helpers/playrooms { castle, leave_room, open_room, replan, sign_up }

with scenarios, test_tabs

fn inside(tab: BrowserTab) -> List<Text> { tab.texts(css(".roster b")) }
fn is_paused(tab: BrowserTab) -> Bool { tab.is_visible("This room is paused.") }

test "a guardian approves just those who are missing, and then signs up" {
  play(() => {
    club = sample_club()
    tab = club.ava.guardian.open_tab("/rooms/{club.castle.id}")
    expect tab.texts(css(".prospect p")) == ["Ava needs a yes from Mia's family."]
    expect tab.texts(css(".prospect button")) == ["Join waiting list"]
    expect tab.count(css(".directions")) == 0

    ann = club.mia.guardian.open_tab("/rooms/{club.stories.id}")
    ann.click("Approve friends for Mia")
    expect ann.is_visible("Let Mia chat with Ava (Di's child)?")
    ann.click("Approve")
    expect known(club.mia, club.ava).ours == [:chat]
    ann.click("Sign Mia up for Story circle")
    expect inside(ann) == ["Leo", "Ava", "Mia"] and ann.is_visible("3 of 6 places")
    expect ann.is_visible("The password is drawbridge")
  })
}

test "a withdrawal pauses the room on everyone's screen, until a guardian takes their child out" {
  play(() => {
    club = sample_club()
    address: Text = "/rooms/{club.castle.id}"
    (bo, cy) = (club.leo.guardian.open_tab(address), club.zoe.guardian.open_tab(address))
    withdraw(club.mia, club.leo, [:build])
    expect becomes_true(5s, () => is_paused(bo) and is_paused(cy))
    expect bo.texts(css(".prospect p")) == ["Leo is signed up, but needs a yes from Mia's family."]
    expect bo.has_text(css(".pause"), "for building: Mia and Leo.")
    expect cy.has_text(css(".pause"), "Two of the children inside are no longer approved")
    expect cy.count(css(".directions")) == 0 and cy.count(css(".roster button")) == 0

    wait(1s)
    bo.click("Take Leo out")
    bo.click("Take out")
    expect becomes_true(5s, () => not is_paused(cy))
    expect inside(cy) == ["Mia", "Zoe"] and cy.is_visible("The password is drawbridge")
  })
}

test "the host is shown whose leaving would end the pause" {
  play(() => {
    club = sample_club()
    withdraw(club.mia, club.leo, [:build])
    withdraw(club.zoe, club.leo, [:build])
    tab = club.host.open_tab("/rooms/{club.castle.id}")
    expect tab.has_text(css(".pause"), "for building: Mia and Leo; Leo and Zoe.")
    expect tab.texts(css(".roster button")) == ["Take out", "Take out to resume", "Take out"]

    tab.click("Take Mia out as the host")
    expect tab.is_visible("The room will still be paused.")
    tab.click(css("dialog button", text: "Take out"))
    expect is_paused(tab) and inside(tab) == ["Leo", "Zoe"]
    tab.click("Take Leo out as the host")
    expect tab.is_visible("That will end the pause.")
    tab.click(css("dialog button", text: "Take out"))
    expect not is_paused(tab) and inside(tab) == ["Zoe"]
  })
}

test "a host who is still deciding when a guardian ends the pause takes nobody out" {
  play(() => {
    club = sample_club()
    withdraw(club.mia, club.leo, [:build])
    tab = club.host.open_tab("/rooms/{club.castle.id}")
    tab.click("Take Leo out as the host")
    leave_room(club.mia, club.castle)
    wait(5s)
    tab.click(css("dialog button", text: "Take out"))
    expect inside(tab) == ["Leo", "Zoe"]
    expect tab.has_text(css("body"), "has changed since")
  })
}

test "a room that's over shows who came, and offers nothing" {
  play(() => {
    club = sample_club()
    wait(8h)
    withdraw(club.mia, club.leo, [:build])
    for person in [copy club.host, copy club.mia.guardian] {
      tab = person.open_tab("/rooms/{club.castle.id}")
      expect tab.texts(css(".stage")) == ["Over"] and inside(tab) == ["Mia", "Leo", "Zoe"]
      expect tab.count(css("main button")) == 0 and tab.count(css(".directions")) == 0
    }
  })
}

// Reads the line between each pair of the three children in the castle.
fn lines(tab: BrowserTab) -> List<Text> {
  expect tab.count(css(".ring line")) == 3
  [1, 2, 3].map(n => tab.attribute(css(".ring line:nth-of-type({n})"), "aria-label") else "")
}

test "the ring shows each person just the pairs that they may know about" {
  play(() => {
    club = sample_club()
    address: Text = "/rooms/{club.castle.id}"
    (ann, hana) = (club.mia.guardian.open_tab(address), club.host.open_tab(address))
    expect ann.texts(css(".spot b")) == ["Mia", "Leo", "Zoe"]
    expect lines(ann) == ["Mia and Leo: agreed", "Mia and Zoe: agreed", "Leo and Zoe: agreed"]
    ann.click("Play")
    expect ann.has_text(css(".verdict"), "Everyone may also play")

    for tab in [ann, hana] { tab.click("Chat") }
    expect ann.has_text(css(".verdict"), "There's no chatting here")
    expect lines(ann) == ["Mia and Leo: agreed", "Mia and Zoe: missing", "Leo and Zoe: private"]
    expect lines(hana) == ["Mia and Leo: private", "Mia and Zoe: private", "Leo and Zoe: private"]

    withdraw(club.zoe, club.leo, [:build])
    wait(5s)
    for tab in [ann, hana] { tab.click("Build") }
    expect ann.has_text(css(".verdict"), "Nothing goes ahead")
    expect lines(ann) == ["Mia and Leo: agreed", "Mia and Zoe: agreed", "Leo and Zoe: private"]
    expect lines(hana) == ["Mia and Leo: agreed", "Mia and Zoe: agreed", "Leo and Zoe: missing"]
    expect hana.count(css(".ring line.missing")) == 1
  })
}

test "a link in the directions gets a button, and nothing else does" {
  play(() => {
    hana = new_host()
    linked =
      open_room(hana, Details { ..castle(), directions: "Go to https://play.example/r/7. Knock" })
    expect hana.open_tab("/rooms/{linked.id}").attribute("Open the link", "href")
      == "https://play.example/r/7"
    scripted = open_room(hana, Details { ..castle(), directions: "javascript:alert(1)" })
    expect not hana.open_tab("/rooms/{scripted.id}").is_visible("Open the link")
  })
}

test "the link leaves out the punctuation around it, and the directions stay as they were typed" {
  play(() => {
    hana = new_host()
    room = open_room(hana)
    tab = hana.open_tab("/rooms/{room.id}")
    for (directions, rest) in [
      ("Join at https://play.example/r/7! Bring snacks", ""),
      ("https://play.example/r/7; password x", ""),
      ("Use the server (see https://play.example/r/7).", ""),
      ("(https://play.example/r/7)", ""),
      ("https://play.example/r/7\u{A0}today", ""),
      ("https://play.example/r/7?pw=a1&x=2.", "?pw=a1&x=2"),
    ] {
      replan(hana, room, Details { ..castle(), directions })
      tab.reload()
      expect tab.attribute("Open the link", "href") == "https://play.example/r/7{rest}"

      // A test's tab reads any space as a plain one.
      expect tab.texts(css(".directions")) == [directions.replace("\u{A0}", " ")]
    }
  })
}

test "each line in the ring joins its own two children" {
  play(() => {
    club = sample_club()
    tab = club.host.open_tab("/rooms/{club.castle.id}")

    // Mia is at the top, Leo at the lower right, and Zoe at the lower left.
    (mia, leo, zoe) = ("50,9", "84,67", "16,67")
    expect [1, 2, 3].map(n => "{end_of(tab, n, 1)} {end_of(tab, n, 2)}")
      == ["{mia} {leo}", "{mia} {zoe}", "{leo} {zoe}"]
  })
}

// The offset keeps a coordinate that ends in exactly .5 from rounding either way.
fn end_of(tab: BrowserTab, line: Int, end: Int) -> Text {
  ["x", "y"]
    .map(axis => {
      written = tab.attribute(css(".ring line:nth-of-type({line})"), "{axis}{end}") else never
      ((written.to_float() else never) - 0.01).to_fixed(0)
    })
    .join(",")
}

test "a pause says which of two children with the same nickname it's about" {
  play(() => {
    (club, other_leo) = (sample_club(), kid("Ed", "Leo"))
    agree([club.mia, club.leo, club.zoe, other_leo], [:build])
    sign_up(other_leo, club.castle)
    withdraw(club.mia, other_leo, [:build])
    tab = club.host.open_tab("/rooms/{club.castle.id}")
    expect tab.has_text(css(".pause"), "for building: Mia and Leo (Ed's child).")
  })
}
