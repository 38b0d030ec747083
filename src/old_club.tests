// Clubs that earlier builds saved. helpers/old_clubs.tests says what each has.
import calls { Seen }
import test_tabs { css }
import server/scenarios { Checkpoint, TestClient, checkpoint, start, stored_rows }
import ./children
import ./hosting { Details }
import ./invitations
import ./people
import ./rooms
import ./sign_ups
import ./helpers/accounts { disable, email_of, invited }
import ./helpers/friendships { agree, approve, approving, known, withdraw }
import ./helpers/kids { Kid, kid }
import ./helpers/news { mailed_in_a_minute }
import ./helpers/old_clubs { before_mail, before_senders, old_admin, play_old_club }
import ./helpers/playrooms { Planned, cancel_room, in_march, leave_room, replan, sign_up, wait_for }

with scenarios

fn old_room(admin: TestClient, title: Str) -> Planned {
  room = admin.send(Server.rooms.coming_up()).first_where(it => it.title == title) else never
  Planned { id: room.id, details: admin.send(Server.hosting.details(room.id)) }
}

test "a room whose old title has an override can still be joined, moved and canceled"
    with test_tabs {
  play_old_club(before_senders, () => {
    admin = old_admin()
    (karts, leo) = (old_room(admin, "Karts\u{202E}"), kid("Bo", "Leo"))
    sign_up(leo, karts)
    expect replan(admin, karts, Details { ..karts.details, title: "Rally\u{202E}" }) fails e
      and e.field == "title"

    tab = admin.open_tab("/rooms/{karts.id}/edit")
    tab.type("Starts", "2027-03-03T16:00")
    tab.click("Save")
    expect tab.texts(css(".roster b")) == ["Leo"]
    expect old_room(admin, "Karts\u{202E}").details.starts == in_march(3, "16:00")
    cancel_room(admin, karts, 1)
    expect admin.send(Server.rooms.coming_up()).size == 1
  })
}

test "a mail arrives, with no added header, for an old title that has a line break" {
  play_old_club(before_senders, () => {
    admin = old_admin()
    room = old_room(admin, "Gøy\nBcc: bo@example.com")
    (leo, zoe, ava) = (kid("Bo", "Leo"), kid("Cy", "Zoe"), kid("Di", "Ava"))
    agree([leo, zoe, ava], [:build])
    for child in [leo, zoe] { sign_up(child, room) }
    wait_for(ava, room)
    since = checkpoint()
    leave_room(leo, room)
    expect mailed_in_a_minute(since) == ["di: Ava has a place in Gøy Bcc: bo@example.com"]
  })
}

test "an old invitation outlasts its sender, until someone sends it again" {
  is_sent_again = each(false, true)
  play_old_club(before_senders, () => {
    admin = old_admin()
    if is_sent_again {
      invited("Hana", :admin).0.send(Server.invitations.send("Pat", email_of("Pat"), :admin))
    }

    for person in admin.send(Server.people.list()) {
      if person.name is "Omar" | "Hana" { disable(person.name) }
    }

    expect admin.send(Server.people.list()).any(it => it.name == "Pat" and it.is_invited)
      != is_sent_again
  })
}

test "old answers stand, and only a new no stops a yes" {
  play_old_club(before_senders, () => {
    admin = old_admin()
    kids = admin.send(Server.children.mine()).map(it => Kid { id: it.id, guardian: admin })
    (mia, max) = (kids[0], kids[1])
    expect known(mia, max).ours == [:play, :build]
    late = approving(mia, [max.id], [:chat])
    approve(mia, max, [:chat])
    withdraw(mia, max, [:chat])
    expect admin.send(late) fails e and e.code == "said_no"
  })
}

test "a place from before such mails brings none, and the next one does" {
  play_old_club(before_mail, () => {
    since = Checkpoint {}
    expect mailed_in_a_minute(since) == [] and stored_rows("notices").size == 1

    start([])
    admin = old_admin()
    karts = copy admin.send(Server.rooms.coming_up())[0]
    expect karts.inside.map(it => Text(it.profile.nickname)) == ["Zoe", "Mia"]
    roster = admin.send(Server.rooms.one(karts.id)).roster
    admin.send(Server.sign_ups.take_out(karts.inside[0].id, Seen.of(roster)))
    expect mailed_in_a_minute(since)
      == ["admin: Reset your password", "di: Ava has a place in Karts"]
  })
}
