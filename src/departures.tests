import tasks
import test_tabs { css }
import server/scenarios { TestClient, wait }
import ./account
import ./approvals
import ./home
import ./hosting { Details }
import ./main { play }
import ./notices
import ./people
import ./rooms
import ./helpers/accounts {
  bring_back, disable, enable, id_of, invited, new_host, send_away, signed_in,
}
import ./helpers/clubs { sample_club }
import ./helpers/friendships { withdraw }
import ./helpers/kids { Kid, add_child, kid }
import ./helpers/news { events_for }
import ./helpers/playrooms { castle, in_march, open_room, sign_up }

with scenarios

fn listed_for(child: Kid) -> List<Text> {
  child.guardian.send(Server.approvals.friends(child.id)).map(it => Text(it.child.profile.nickname))
}

test "a disabled family's children leave the coming rooms, and are hidden until it's back" {
  play(() => {
    club = sample_club()
    wait(9h)
    ann = club.mia.guardian
    disable("Bo")
    expect ann.send(Server.rooms.one(club.stories.id)).roster.child_ids == [club.ava.id]
    expect ann.send(Server.rooms.one(club.castle.id)).roster.child_ids.has(club.leo.id)
    expect ann.send(Server.home.family())[0].friends.map(it => copy it.id) == [club.zoe.id]

    expect listed_for(club.mia) == ["Max", "Leo", "Zoe", "Ava"]
    withdraw(club.mia, club.leo, [:play, :build, :chat])
    expect listed_for(club.mia) == ["Max", "Zoe", "Ava"]

    enable("Bo")
    expect listed_for(club.mia) == ["Max", "Leo", "Zoe", "Ava"]
    expect signed_in("Bo").send(Server.notices.mine()).map(it => copy it.room_title)
      == ["Story circle"]
  })
}

test "a sign-up that races with disabling the family leaves no child in the room" {
  play(() => {
    (admin, leo) = (signed_in("admin"), kid("Bo", "Leo"))
    (room, bo_id) = (open_room(new_host()), id_of(admin, "Bo"))
    simulate(only: [], () => {
      _ = tasks.map_index(2, i => {
        if i == 0 {
          admin.send(Server.people.set_disabled(bo_id, true))
        } else {
          sign_up(leo, room) catch _ {}
        }
      })

      expect admin.send(Server.rooms.one(room.id)).room.inside.is_empty()
    })
  })
}

fn planned(title: Str, day: Int, clock: Str) -> Details {
  Details { ..castle(), title, starts: in_march(day, clock) }
}

fn coming_titles(viewer: TestClient) -> List<Text> {
  viewer.send(Server.rooms.coming_up()).map(it => copy it.title)
}

test "a host who is disabled or made a guardian loses their rooms for good, but not the past ones" {
  is_disabled = each(true, false)
  play(() => {
    (admin, (hana, hana_id), mia) = (signed_in("admin"), invited("Hana", :host), kid("Ann", "Mia"))
    (running, omars) = (planned("Running", 1, "16:00"), planned("Omar's", 1, "16:00"))
    _ = open_room(hana, planned("Past", 1, "10:00"))
    _ = open_room(hana, planned("Tomorrow", 2, "16:00"))
    sign_up(mia, open_room(hana, running))
    omars_room = open_room(new_host("Omar"), omars)
    wait(7h + 30m)
    send_away(admin, hana_id, is_disabled)
    expect coming_titles(mia.guardian) == ["Omar's"]
    expect mia.guardian.send(Server.rooms.past()).map(it => copy it.title) == ["Past"]
    expect events_for(mia) == [(:canceled, "Running")]
    sign_up(mia, omars_room)
    bring_back(admin, hana_id)
    expect coming_titles(mia.guardian) == ["Omar's"]
  })
}

test "a disabled host is told that their own room was canceled, and of a take-out from another's" {
  play(() => {
    (admin, hana) = (signed_in("admin"), new_host())
    kit = Kid { id: add_child(hana, "Kit"), guardian: hana }
    (hers, his) = (planned("Hana's", 2, "16:00"), planned("Omar's", 3, "16:00"))
    sign_up(kit, open_room(hana, hers))
    sign_up(kit, open_room(new_host("Omar"), his))
    disable("Hana")
    enable("Hana")
    expect events_for(Kid { ..kit, guardian: signed_in("Hana") })
      == [(:canceled, "Hana's"), (:taken_out, "Omar's")]
    expect coming_titles(admin) == ["Omar's"]
  })
}

test "a room that's set up just as its host is disabled or demoted isn't left open" {
  is_disabled = each(true, false)
  play(() => {
    (admin, (hana, hana_id)) = (signed_in("admin"), invited("Hana", :host))
    simulate(only: [], () => {
      _ = tasks.map_index(2, i => {
        if i == 0 {
          send_away(admin, hana_id, is_disabled)
        } else {
          _ = open_room(hana) catch refusal { expect refusal.kind is :forbidden | :signed_out }
        }
      })

      expect coming_titles(admin).is_empty()
    })
  })
}

test "an admin is told how many rooms will go, and can back out" with test_tabs {
  (item, accept) = each(("Disable", "Disable account"), ("Make guardian", "Make them a guardian"))
  play(() => {
    (admin, hana) = (signed_in("admin"), new_host())
    for day in [1, 2] { _ = open_room(hana, planned("Hana's", day, "16:00")) }
    _ = open_room(hana, planned("Past", 1, "10:00"))
    _ = open_room(admin, planned("Admin's", 3, "16:00"))
    wait(7h + 30m)
    office = admin.open_tab("/people")
    for answer in ["Cancel", accept] {
      expect coming_titles(admin) == ["Hana's", "Hana's", "Admin's"]
      office.click("Change hana@example.com")
      office.click(item)
      expect office.has_text(css("dialog"), "2 rooms that they host will be canceled")
      office.click(answer)
    }

    expect coming_titles(admin) == ["Admin's"]
  })
}

test "an admin who is made a host keeps their rooms, and a new one doesn't stop a demotion"
    with test_tabs {
  play(() => {
    (admin, (omar, _)) = (signed_in("admin"), invited("Omar", :admin))
    _ = open_room(omar, planned("First", 2, "16:00"))
    office = admin.open_tab("/people")
    office.click("Change omar@example.com")
    office.click("Make host")
    expect omar.send(Server.account.me()).role is :host and coming_titles(admin) == ["First"]

    office.click("Change omar@example.com")
    office.click("Make guardian")
    expect office.has_text(css("dialog"), "1 room that they host will be canceled")
    _ = open_room(omar, planned("Second", 3, "16:00"))
    wait(each(0s, 10s))
    office.click("Make them a guardian")
    expect omar.send(Server.account.me()).role is :guardian and coming_titles(admin).is_empty()
  })
}
