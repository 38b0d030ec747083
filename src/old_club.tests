// A club that was saved before titles were checked, and before noes and senders were recorded.
// The admin's Mia and Max may play and build, and there's a no to chatting. Omar, another admin,
// has invited Pat. There are two empty rooms, and one's title has a line break.
import test_tabs { css }
import server/scenarios { TestClient, anonymous, checkpoint }
import ./children
import ./hosting { Details }
import ./main { play }
import ./people
import ./reset
import ./rooms
import ./helpers/accounts { disable, email_of, invited, mailed_code, signed_in }
import ./helpers/friendships { agree, approve, approving, known, withdraw }
import ./helpers/kids { Kid, kid }
import ./helpers/news { mailed_in_a_minute }
import ./helpers/playrooms { Planned, cancel_room, in_march, leave_room, replan, sign_up, wait_for }

with scenarios

const old_start: [u8] = embed "../test/club_before_senders/state.0"
const old_log: [u8] = embed "../test/club_before_senders/state.1"
const old_end: [u8] = embed "../test/club_before_senders/state.end"

fn play_old_club(scene: fn(TestClient)) {
  files: [(Str, [u8])] = [
    ("data/state.0", old_start),
    ("data/state.1", old_log),
    ("data/state.end", old_end),
  ]
  play(files: files, () => {
    // A test can't check a password that the real server saved.
    since = checkpoint()
    anonymous().send(Server.reset.send_link(email_of("admin")))
    anonymous().send(Server.reset.set_password(mailed_code("admin", since), "a-password"))
    scene(signed_in("admin"))
  })
}

fn old_room(admin: TestClient, title: Str) -> Planned {
  room = admin.send(Server.rooms.coming_up()).first_where(it => it.title == title) else never
  Planned { id: room.id, details: admin.send(Server.hosting.details(room.id)) }
}

test "a room whose old title has an override can still be joined, moved and canceled"
    with test_tabs {
  play_old_club(admin => {
    (karts, leo) = (old_room(admin, "Karts\u{202E}"), kid("Bo", "Leo"))
    sign_up(leo, karts)
    expect replan(admin, karts, Details { ..karts.details, title: "Rally\u{202E}" }) fails e
      and e.field == "title"

    tab = admin.open_tab("/rooms/{karts.id}/edit")
    tab.type("Starts", "2027-03-03T16:00")
    tab.click("Save")
    expect tab.texts(css(".roster b")) == ["Leo"]
    expect old_room(admin, "Karts\u{202E}").details.starts == in_march(3, "16:00")
    cancel_room(admin, karts, 1)
    expect admin.send(Server.rooms.coming_up()).size == 1
  })
}

test "a mail arrives, with no added header, for an old title that has a line break" {
  play_old_club(admin => {
    room = old_room(admin, "Gøy\nBcc: bo@example.com")
    (leo, zoe, ava) = (kid("Bo", "Leo"), kid("Cy", "Zoe"), kid("Di", "Ava"))
    agree([leo, zoe, ava], [:build])
    for child in [leo, zoe] { sign_up(child, room) }
    wait_for(ava, room)
    since = checkpoint()
    leave_room(leo, room)
    expect mailed_in_a_minute(since) == ["di: Ava has a place in Gøy Bcc: bo@example.com"]
  })
}

test "an old invitation outlasts its sender, until someone sends it again" {
  is_sent_again = each(false, true)
  play_old_club(admin => {
    if is_sent_again {
      invited("Hana", :admin).0.send(Server.people.invite("Pat", email_of("Pat"), :admin))
    }

    for person in admin.send(Server.people.list()) {
      if person.name is "Omar" | "Hana" { disable(person.name) }
    }

    expect admin.send(Server.people.list()).any(it => it.name == "Pat" and it.is_invited)
      != is_sent_again
  })
}

test "old answers stand, and only a new no stops a yes" {
  play_old_club(admin => {
    kids = admin.send(Server.children.mine()).map(it => Kid { id: it.id, guardian: admin })
    (mia, max) = (kids[0], kids[1])
    expect known(mia, max).ours == [:play, :build]
    late = approving(mia, [max.id], [:chat])
    approve(mia, max, [:chat])
    withdraw(mia, max, [:chat])
    expect admin.send(late) fails e and e.code == "said_no"
  })
}
