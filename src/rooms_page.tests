import test_tabs { BrowserTab, css, open_blank_tab }
import server/scenarios { becomes_true, wait }
import ./hosting { Details }
import ./main { play }
import ./helpers/accounts { new_host, sign_in_by_form }
import ./helpers/clubs { sample_club }
import ./helpers/friendships { agree, withdraw }
import ./helpers/playrooms { castle, open_room }

with scenarios, test_tabs

fn titles(tab: BrowserTab) -> List<Text> { tab.texts(css(".room-card h2")) }

fn on_card(tab: BrowserTab, position: Int, selector: Str) -> List<Text> {
  tab.texts(css(".room-card:nth-child({position}) {selector}"))
}

test "the list shows each room's time, places and activities, soonest first" {
  play(() => {
    _ = sample_club()
    tab = open_blank_tab(browser: "in Berlin")
    tab.set_time_zone("Europe/Berlin")
    tab.visit("/rooms")
    sign_in_by_form(tab, "Ann", "a-password")
    expect titles(tab) == ["Castle builders", "Story circle", "Kart racing", "Treasure hunt"]
    expect on_card(tab, 2, ".when") == ["Tuesday, Mar 2 · 4:30 PM to 5:30 PM"]
    expect tab.texts(css(".places"))
      == ["3 of 5 places", "2 of 6 places", "2 of 2 places", "0 of 8 places"]
    expect on_card(tab, 1, ".seats .animal") == ["🦊", "🐯", "🦄"]
    expect tab.count(css(".free-seat")) == 2 + 4 + 0 + 8
    expect on_card(tab, 1, ".chip-of") == ["Build", "Play"]
    expect on_card(tab, 2, ".chip-of") == ["Chat", "Play", "Build"]
    expect on_card(tab, 4, ".chip-of") == ["Play"]
  })
}

test "the list says whether each child can join, and whose yes is missing" {
  play(() => {
    club = sample_club()
    _ = open_room(club.host, Details {
      ..castle(),
      title: "Bridges",
      starts: castle().starts + 30m,
    })

    tab = club.mia.guardian.open_tab("/rooms")
    expect tab.texts(css(".prospect p")) == [
      "Mia is signed up.",
      "Max needs your yes for Mia, Leo, and Zoe, and a yes from Leo and Zoe's families.",
      "Mia is in Castle builders at that time.",
      "Max can join.",
      "Mia needs your yes for Ava.",
      "Max needs your yes for Ava, and a yes from Leo and Ava's families.",
      "There's no place left for Mia.",
      "There's no place left for Max.",
      "Mia can join.",
      "Max can join.",
    ]
    buttons = tab.texts(css(".prospect button"))
    expect buttons.count(it => it == "Sign up") == 3
    expect buttons.filter(it => it != "Sign up") == List.filled(6, Text("Join waiting list"))
    tab.click("Max can join (2)")
    expect titles(tab) == ["Bridges", "Treasure hunt"]
    tab.click("Mia can join (1)")
    expect titles(tab) == ["Treasure hunt"]
  })
}

test "a guardian is told what joining would end, and then it has ended" {
  play(() => {
    club = sample_club()
    agree([club.mia, club.ava], [:chat, :build])
    tab = club.mia.guardian.open_tab("/rooms")
    expect on_card(tab, 2, ".prospect p")[0] == "Mia can join, but there'd be no playing."
    tab.set_network(each(:ok, :lost_reply(1)))
    tab.click("Sign Mia up for Story circle")
    wait(45s)
    expect on_card(tab, 2, ".chip-of") == ["Chat", "Build"]
    expect on_card(tab, 2, ".places") == ["3 of 6 places"]
  })
}

test "of two guardians who both see that their child can join, the second is told why not" {
  play(() => {
    club = sample_club()
    (ann, bo) = (club.max.guardian.open_tab("/rooms"), club.leo.guardian.open_tab("/rooms"))
    ann.set_network(:late_request(2s))
    ann.click("Sign Max up for Treasure hunt")
    bo.click("Sign Leo up for Treasure hunt")
    refusal = "Max can't join, since playing isn't approved with everyone who's now inside."
    expect becomes_true(10s, () => ann.is_visible(refusal))
    expect on_card(bo, 4, ".seats .animal") == ["🐯"]
  })
}

test "a withdrawal pauses just the rooms that planned that activity for that pair" {
  play(() => {
    club = sample_club()
    tab = club.mia.guardian.open_tab("/rooms")
    withdraw(club.ava, club.leo, [:chat])
    withdraw(club.zoe, club.leo, [:play])
    expect becomes_true(5s, () => on_card(tab, 1, ".chip-of") == ["Build"])
    expect tab.texts(css(".stage")) == ["Paused"] and on_card(tab, 2, ".stage") == ["Paused"]
    expect on_card(tab, 2, ".chip-of") == ["Chat"]
    expect on_card(tab, 2, ".prospect p")[0] == "Mia can't join while it's paused."
  })
}

test "a room is on, and then moves to the past, and hosts can list just their own" {
  play(() => {
    club = sample_club()
    _ = open_room(new_host("Hugo"), Details { ..castle(), title: "Bridges", minutes: 90 })
    wait(8h + 10m)
    tab = club.host.open_tab("/rooms")
    expect titles(tab)[0] == "Bridges" and tab.texts(css(".stage")) == ["On now"]
    tab.click("Hosted by you")
    expect titles(tab) == ["Story circle", "Kart racing", "Treasure hunt"]
    tab.click("Past")
    expect titles(tab) == ["Castle builders"] and tab.texts(css(".chip-of")) == ["Build"]
  })
}

test "past rooms are listed latest first" {
  play(() => {
    club = sample_club()
    wait(48h)
    tab = club.zoe.guardian.open_tab("/rooms?show=past")
    expect titles(tab) == ["Kart racing", "Story circle", "Castle builders"]
    expect tab.texts(css(".prospect p")) == ["Zoe was signed up.", "Zoe was signed up."]
  })
}
