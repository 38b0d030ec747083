import test_tabs { css }
import server/scenarios
import ./hosting { Details }
import ./main { play }
import ./helpers/accounts { new_host }
import ./helpers/clubs { sample_club }
import ./helpers/friendships { agree }
import ./helpers/kids { Kid, add_child, kid }
import ./helpers/news { notices_on }
import ./helpers/playrooms {
  cancel_room, castle, leave_room, open_room, replan, sign_up, taking_out,
}

with scenarios, test_tabs

test "a family is told when their child's room is moved or canceled, or their child is taken out" {
  play(() => {
    club = sample_club()
    planned = club.castle.details
    replan(club.host, club.castle, Details { ..planned, places: 9 })
    replan(club.host, club.castle, Details { ..planned, starts: planned.starts + 1h })
    club.host.send(taking_out(club.leo, club.castle, [club.mia, club.leo, club.zoe]))
    cancel_room(club.host, club.stories, 2)
    leave_room(club.zoe, club.karts)

    tab = club.leo.guardian.open_tab("/")
    expect notices_on(tab) == [
      "Hana canceled Story circle, which Leo was signed up for.",
      "Hana took Leo out of Castle builders.",
      "Hana changed the time of Castle builders. Leo is still signed up.",
    ]
    expect club.zoe.guardian.send(Server.notices.mine()).map(it => it.event) == [:moved]
    tab.click("Dismiss: Hana took Leo out of Castle builders.")
    expect tab.count(css(".notice")) == 2
  })
}

test "nobody dismisses another family's notice" {
  play(() => {
    club = sample_club()
    cancel_room(club.host, club.karts, 2)
    id = copy club.zoe.guardian.send(Server.notices.mine())[0].id
    club.host.send(Server.notices.dismiss(id))
    expect club.zoe.guardian.send(Server.notices.mine()).size == 1
  })
}

test "a longer room is news to the families inside, but not to a host whose own child is" {
  play(() => {
    hana = new_host()
    (pip, mia) = (Kid { id: add_child(hana, "Pip"), guardian: hana }, kid("Ann", "Mia"))
    room = open_room(hana)
    agree([pip, mia], [:build])
    for child in [pip, mia] { sign_up(child, room) }
    replan(hana, room, Details { ..castle(), minutes: 120 })
    expect mia.guardian.send(Server.notices.mine()).map(it => it.event) == [:moved]
    expect hana.send(Server.notices.mine()).is_empty()
  })
}
