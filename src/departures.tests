import tasks
import server/scenarios { wait }
import ./account { signed_in }
import ./approvals { withdraw }
import ./children { Kid, kid }
import ./club { sample_club }
import ./hosting { new_host, open_room }
import ./main { play }
import ./people { id_of }
import ./sign_ups { sign_up }
import ./rooms
import ./home

with scenarios

fn listed_for(child: Kid) -> List<Text> {
  child.guardian.send(Server.approvals.friends(child.id)).map(it => Text(it.child.profile.nickname))
}

test "a disabled family's children leave the coming rooms, and are hidden until it's back" {
  play(() => {
    club = sample_club()
    wait(9h)
    (admin, ann) = (signed_in("admin"), club.mia.guardian)
    admin.send(Server.people.set_disabled(id_of(admin, "Bo"), true))
    expect ann.send(Server.rooms.one(club.stories)).roster.child_ids == [club.ava.id]
    expect ann.send(Server.rooms.one(club.castle)).roster.child_ids.has(club.leo.id)
    expect ann.send(Server.home.family())[0].friends.map(it => copy it.id) == [club.zoe.id]

    expect listed_for(club.mia) == ["Max", "Leo", "Zoe", "Ava"]
    withdraw(club.mia, club.leo, [:play, :build, :chat])
    expect listed_for(club.mia) == ["Max", "Zoe", "Ava"]

    admin.send(Server.people.set_disabled(id_of(admin, "Bo"), false))
    expect listed_for(club.mia) == ["Max", "Leo", "Zoe", "Ava"]
    expect signed_in("Bo").send(Server.notices.mine()).map(it => copy it.room_title)
      == ["Story circle"]
  })
}

test "a sign-up that races with disabling the family leaves no child in the room" {
  play(() => {
    (admin, leo) = (signed_in("admin"), kid("Bo", "Leo"))
    (room, bo_id) = (open_room(new_host()), id_of(admin, "Bo"))
    simulate(only: [], () => {
      _ = tasks.map_index(2, i => {
        if i == 0 {
          admin.send(Server.people.set_disabled(bo_id, true))
        } else {
          sign_up(leo, room) catch _ {}
        }
      })

      expect admin.send(Server.rooms.one(room)).room.inside.is_empty()
    })
  })
}
