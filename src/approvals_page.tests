import test_tabs { BrowserTab, css }
import server/scenarios { becomes_true, wait }
import ./main { play }
import ./helpers/clubs { sample_club }
import ./helpers/friendships { approve, known, withdraw }

with scenarios, test_tabs

// Each friend has three, for playing, building and chatting.
fn statuses(tab: BrowserTab) -> List<Text> {
  tab.texts(css(".approval small")).chunks(3).map(row => row.join(", "))
}

test "each child's table shows what both families have said" {
  play(() => {
    tab = sample_club().mia.guardian.open_tab("/approvals")
    expect tab.texts(css("tbody b")) == ["Ava", "Leo", "Max", "Zoe"]
    expect statuses(tab) == [
      "Not approved, They said yes, They said yes",
      "Agreed, Agreed, Agreed",
      "Not approved, Not approved, Not approved",
      "Agreed, Agreed, Not approved",
    ]
    expect tab.count(css(".switch[aria-checked=true]")) == 5

    tab.click(css("[role=tab]:nth-child(2)"))
    expect tab.texts(css("tbody b")) == ["Ava", "Leo", "Mia", "Zoe"]
    expect statuses(tab)[1] == "Not approved, Not approved, Waiting for them"
    tab.type("Search", "cy")
    wait(1s)
    expect tab.texts(css("tbody b")) == ["Zoe"]
  })
}

test "an approval is agreed as soon as the other family gives theirs" {
  play(() => {
    club = sample_club()
    tab = club.mia.guardian.open_tab("/approvals")
    tab.click("Chat with Zoe")
    expect statuses(tab)[3] == "Agreed, Agreed, Waiting for them"
    approve(club.zoe, club.mia, [:chat])
    expect becomes_true(5s, () => statuses(tab)[3] == "Agreed, Agreed, Agreed")
  })
}

test "a withdrawal asks first only if it would pause a room" {
  play(() => {
    club = sample_club()
    tab = club.mia.guardian.open_tab("/approvals")
    tab.click("Chat with Leo")
    tab.click("Play with Leo")
    expect known(club.mia, club.leo).ours == [:build]

    tab.click("Build with Leo")
    expect tab.has_text(css("dialog"), "That will pause Castle builders until")
    tab.click("Cancel")
    expect known(club.mia, club.leo).ours == [:build]
    tab.click("Build with Leo")
    tab.click("Withdraw")
    expect statuses(tab)[1] == "They said yes, They said yes, They said yes"
  })
}

test "a withdrawal that can't be saved never looks as if it was" {
  play(() => {
    tab = sample_club().mia.guardian.open_tab("/approvals")
    tab.set_network(:offline)
    tab.click("Chat with Leo")
    expect tab.attribute("Chat with Leo", "aria-checked") == "true"
    wait(1m)
    expect tab.attribute("Chat with Leo", "aria-checked") == "true"
    expect tab.has_text(css("body"), "The server can't be reached")
  })
}

test "the table can be narrowed to whoever is waiting for an answer" {
  play(() => {
    club = sample_club()
    approve(club.mia, club.zoe, [:chat])
    (status, expected) = each(
      ("Waiting for you", "Ava"),
      ("Waiting for them", "Zoe"),
      ("Agreed", "Leo"),
      ("Not approved", "Max"),
    )
    tab = club.mia.guardian.open_tab("/approvals")
    tab.click("Filter by Status")
    tab.click(status)
    expect tab.texts(css("tbody b")) == [expected]
  })
}

test "when two parents withdraw an approval at once, the second doesn't give it again" {
  play(() => {
    club = sample_club()
    tab = club.mia.guardian.open_tab("/approvals")
    wait(5s)
    withdraw(club.mia, club.leo, [:chat])
    wait(100ms)
    tab.click("Chat with Leo")
    expect known(club.mia, club.leo).ours == [:play, :build]
  })
}

test "a guardian's own presses don't stop their next, and nothing stops a withdrawal" {
  play(() => {
    club = sample_club()
    tab = club.mia.guardian.open_tab("/approvals")
    for is_approved in [true, false, true, false] {
      wait(1s)
      tab.click("Chat with Zoe")
      expect known(club.mia, club.zoe).ours.has(:chat) == is_approved
    }

    wait(5s)
    approve(club.mia, club.zoe, [:chat])
    wait(1s)
    tab.click("Chat with Zoe")
    expect not known(club.mia, club.zoe).ours.has(:chat)
  })
}

test "a guardian who pauses a room is told that the friend's family will know who did" {
  play(() => {
    club = sample_club()
    tab = club.mia.guardian.open_tab("/approvals")
    tab.click("Build with Leo")
    expect tab.has_text(css("dialog"), "Leo's family will see that your yes is missing.")
    tab.click("Withdraw")
    expect club.leo.guardian.open_tab("/rooms/{club.castle.id}")
      .is_visible("Leo is signed up, but needs a yes from Mia's family.")
  })
}
