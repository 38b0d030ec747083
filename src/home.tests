import test_tabs { css }
import server/scenarios { becomes_true, wait }
import ./hosting { Details }
import ./main { play }
import ./helpers/accounts { new_host, newcomer }
import ./helpers/clubs { sample_club }
import ./helpers/friendships { approve, known, withdraw }
import ./helpers/playrooms { castle, open_room }

with scenarios, test_tabs

test "each child's card has their rooms, their friends and how many rooms they can join" {
  play(() => {
    club = sample_club()
    _ = open_room(club.host, Details { ..castle(), title: "Bridges" })

    // Each family says yes to something, but not to the same thing.
    approve(club.leo, club.max, [:play])
    tab = club.mia.guardian.open_tab("/")
    expect tab.texts(css(".child-card:nth-child(1) a"))
      == ["Castle builders", "2 friends", "Can join 1 room"]
    expect tab.texts(css(".child-card:nth-child(2) a")) == ["Choose friends", "Can join 2 rooms"]
    expect tab.texts(css(".child-links .animal")) == ["🐯", "🦄"]
    tab.click("Can join 2 rooms")
    expect tab.texts(css(".room-card h2")) == ["Bridges", "Treasure hunt"]
  })
}

test "a guardian answers what another family has approved, and isn't asked again" {
  play(() => {
    club = sample_club()
    tab = club.mia.guardian.open_tab("/")
    expect tab.texts(css(".ask p")) == ["May Mia and Ava build and chat together?"]
    is_approved = each(true, false)
    tab.click(if is_approved { "Approve Mia and Ava" } else { "Not for Mia and Ava" })
    expect tab.count(css(".ask")) == 0
    expect known(club.mia, club.ava).ours == if is_approved { [:build, :chat] } else { [] }

    approve(club.ava, club.mia, [:play])
    expect becomes_true(5s, () => tab.is_visible("May Mia and Ava play together?"))
  })
}

test "a pause is brought to the host and the families inside, and to nobody else" {
  play(() => {
    club = sample_club()
    withdraw(club.mia, club.leo, [:build])
    for person in [copy club.host, copy club.mia.guardian, copy club.zoe.guardian] {
      expect person.open_tab("/").texts(css(".paused p")) == ["Castle builders is paused."]
    }

    for person in [new_host("Hugo"), copy club.ava.guardian] {
      expect person.open_tab("/").count(css(".paused")) == 0
    }
  })
}

test "a host sees their own rooms, and how many people are waiting" {
  play(() => {
    club = sample_club()
    _ = (
      newcomer("Eve"),
      newcomer("Flo"),
      open_room(new_host("Hugo"), Details { ..castle(), title: "Bridges" }),
    )
    tab = club.host.open_tab("/")
    expect tab.texts(css(".hosting a"))
      == ["Castle builders", "Story circle", "Kart racing", "Treasure hunt"]
    expect tab.texts(css(".hosting .places"))[..2] == ["3 of 5 places", "2 of 6 places"]
    expect tab.is_visible("2 people are waiting to be let in.")
  })
}

test "an activity that's added to a question as the guardian answers it isn't approved unseen" {
  play(() => {
    club = sample_club()
    tab = club.mia.guardian.open_tab("/")
    wait(5s)
    approve(club.ava, club.mia, [:play])
    wait(100ms)
    tab.click("Approve Mia and Ava")
    expect known(club.mia, club.ava).ours == []

    wait(1s)
    tab.click("Approve Mia and Ava")
    expect known(club.mia, club.ava).ours == [:play, :build, :chat]
  })
}
