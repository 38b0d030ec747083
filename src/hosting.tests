import server/scenarios { wait }
import ./main { play }
import ./helpers/accounts { joined, new_host, signed_in }
import ./helpers/playrooms { cancel_room, castle, in_march, open_room, replan }

test "a room starts in the future, and within a year" with scenarios {
  play(() => {
    hana = new_host()
    expect open_room(hana, Details { ..castle(), starts: in_march(1, "08:59") }) fails e
      and e.message == "That time has already passed."
    expect open_room(hana, Details { ..castle(), starts: in_march(3, "09:00") + 24h * 365 }) fails e
      and e.message == "Choose a time within the next year."
  })
}

test "a room can be changed once it has begun, but not once it's over" with scenarios {
  play(() => {
    hana = new_host()
    room = open_room(hana)
    wait(7h + 30m)
    renamed = Details { ..castle(), title: "Towers", directions: "Knock twice" }
    replan(hana, room, renamed)
    expect hana.send(Server.hosting.details(room.id)) == renamed
    wait(30m)
    expect replan(hana, room, castle()) fails e and e.message == "This room is over."
    expect cancel_room(hana, room, 0) fails e and e.message == "This room is over."
  })
}

test "only its host or an admin changes or cancels a room" with scenarios {
  play(() => {
    (hana, ann) = (new_host(), joined("Ann"))
    room = open_room(hana)
    expect open_room(ann) fails e and e.message == "Only a host can set up a room."
    renaming = Edit.of(castle(), Details { ..castle(), title: "Mine now" })
    for meddler in [ann, new_host("Hugo")] {
      expect meddler.send(Server.hosting.details(room.id)) fails e and e.kind is :forbidden
      expect meddler.send(Server.hosting.change(room.id, renaming)) fails e and e.kind is :forbidden
      expect cancel_room(meddler, room, 0) fails e and e.kind is :forbidden
    }

    cancel_room(signed_in("admin"), room, 0)
    expect hana.send(Server.hosting.details(room.id)) fails e and e.kind is :not_found
  })
}

test "an edit from an old screen doesn't undo someone else's" with scenarios {
  play(() => {
    hana = new_host()
    room = open_room(hana)
    replan(signed_in("admin"), room, Details { ..castle(), places: 6 })
    late = Edit.of(castle(), Details { ..castle(), title: "Towers" })
    expect hana.send(Server.hosting.change(room.id, late)) fails e and e.code == "changed_elsewhere"
  })
}

test "a room that has begun can be shortened, but not to a time that has passed" with scenarios {
  play(() => {
    hana = new_host()
    room = open_room(hana)
    wait(7h + 40m)
    expect replan(hana, room, Details { ..castle(), minutes: each(15, 40) }) fails e
      and e.message == "It would already be over. To stop it now, cancel it."
    replan(hana, room, Details { ..castle(), minutes: 41 })
  })
}
