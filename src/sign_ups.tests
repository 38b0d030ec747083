import tasks
import server/scenarios { kill, start, wait }
import ./hosting { Details }
import ./main { play }
import ./rooms
import ./helpers/accounts { new_host }
import ./helpers/friendships { agree, approve, withdraw }
import ./helpers/kids { kid, remove_child }
import ./helpers/playrooms {
  Planned, cancel_room, castle, in_march, joining, leave_room, open_room, replan, sign_up,
  taking_out,
}

with scenarios

fn is_unapproved(error: calls.CallError) -> Bool {
  error.message.contains("isn't approved with everyone")
}

test "a child joins only once both families approve the planned activity with everyone inside" {
  play(() => {
    room = open_room(new_host())
    (mia, leo, zoe) = (kid("Ann", "Mia"), kid("Bo", "Leo"), kid("Cy", "Zoe"))
    agree([mia, leo], [:build])
    agree([mia, zoe], [:build])
    agree([leo, zoe], [:play, :chat])
    sign_up(mia, room)
    sign_up(leo, room)
    expect sign_up(zoe, room) fails e and is_unapproved(e)
    (first, second) = each((copy leo, copy zoe), (copy zoe, copy leo))
    approve(first, second, [:build])
    expect sign_up(zoe, room) fails e and is_unapproved(e)
    approve(second, first, [:build])
    sign_up(zoe, room)
  })
}

test "of two children who are signed up at once, and aren't approved for each other, one gets in" {
  play(() => {
    room = open_room(new_host())
    mia = kid("Ann", "Mia")
    rivals = [kid("Bo", "Leo"), kid("Cy", "Zoe")]
    for rival in rivals { agree([mia, rival], [:build]) }
    sign_up(mia, room)
    simulate(only: [], () => {
      replies = tasks.map_index(2, i => rivals[i].guardian.post_call(joining(rivals[i], room)))
      expect replies.count(reply => reply.status() == 200) == 1
      expect replies.count(reply => reply.contains("isn't approved with everyone")) == 1
    })
  })
}

test "four children race for two places, and exactly two get them" {
  play(() => {
    room = open_room(new_host(), Details { ..castle(), places: 2 })
    kids = [kid("Ann", "Mia"), kid("Bo", "Leo"), kid("Cy", "Zoe"), kid("Di", "Ava")]
    agree(kids, [:build])
    simulate(only: [], () => {
      replies = tasks.map_index(4, i => kids[i].guardian.post_call(joining(kids[i], room)))
      expect replies.count(reply => reply.status() == 200) == 2
      expect replies.count(reply => reply.contains("This room is full.")) == 2
    })
  })
}

test "a pause outlasts a restart, and keeps others out until one of the pair is taken out" {
  play(() => {
    hana = new_host()
    room = open_room(hana)
    (mia, leo, zoe, ava) = (kid("Ann", "Mia"), kid("Bo", "Leo"), kid("Cy", "Zoe"), kid("Di", "Ava"))
    agree([mia, leo, zoe, ava], [:build])
    for child in [mia, leo, zoe] { sign_up(child, room) }
    withdraw(mia, leo, [:build])
    kill()
    start([])
    hana.send(taking_out(zoe, room, [mia, leo, zoe], is_paused: true))
    expect sign_up(ava, room) fails e and e.message == "This room is paused, so nobody can join it."
    leave_room(leo, room)
    sign_up(ava, room)
    expect sign_up(leo, room) fails e and is_unapproved(e)
  })
}

test "a host doesn't take out a second child for a pause that has ended" {
  play(() => {
    hana = new_host()
    (room, mia, leo) = (open_room(hana), kid("Ann", "Mia"), kid("Bo", "Leo"))
    agree([mia, leo], [:build])
    for child in [mia, leo] { sign_up(child, room) }
    withdraw(mia, leo, [:build])
    if each(true, false) { leave_room(mia, room) } else { approve(mia, leo, [:build]) }

    expect hana.send(taking_out(leo, room, [mia, leo], is_paused: true)) fails e
      and e.message.contains("whether you still need to")
  })
}

test "nobody signs up another family's child, and only this room's host takes one out" {
  play(() => {
    hana = new_host()
    (room, mia, leo) = (open_room(hana), kid("Ann", "Mia"), kid("Bo", "Leo"))
    for meddler in [copy hana, copy leo.guardian] {
      expect meddler.send(joining(mia, room)) fails e and e.kind is :forbidden
    }

    sign_up(mia, room)
    for meddler in [new_host("Hugo"), copy leo.guardian] {
      expect meddler.send(Server.sign_ups.leave(room.id, mia.id)) fails e and e.kind is :forbidden
      expect meddler.send(taking_out(mia, room, [mia])) fails e and e.kind is :forbidden
    }
  })
}

test "a child isn't signed up for a plan that their guardian hasn't seen" {
  play(() => {
    hana = new_host()
    (room, mia) = (open_room(hana), kid("Ann", "Mia"))
    changed = each(
      Details { ..castle(), activity: :chat },
      Details { ..castle(), starts: in_march(2, "16:00") },
      Details { ..castle(), minutes: 240 },
    )
    replan(hana, room, changed)
    expect sign_up(mia, room) fails e and e.message.contains("has changed this room's plan")
    sign_up(mia, Planned { ..room, details: changed })
  })
}

test "a host can't change the activity, or take away places, from those who are signed up" {
  play(() => {
    hana = new_host()
    (room, kids) = (open_room(hana), [kid("Ann", "Mia"), kid("Bo", "Leo"), kid("Cy", "Zoe")])
    agree(kids, [:build, :chat])
    for child in kids { sign_up(child, room) }
    expect replan(hana, room, Details { ..castle(), activity: :chat }) fails e
      and e.message == "Families have signed up for building, so that can't change."
    expect replan(hana, room, Details { ..castle(), places: 2 }) fails e
      and e.message == "3 children are already signed up."
    expect cancel_room(hana, room, 2) fails e and e.code == "changed_elsewhere"
    replan(hana, room, Details { ..castle(), places: 3 })
  })
}

test "a child can be in rooms that follow each other, but not in two that overlap" {
  play(() => {
    (hana, mia) = (new_host(), kid("Ann", "Mia"))
    sign_up(mia, open_room(hana))
    (early, next) = (
      Details { ..castle(), title: "Early", starts: in_march(1, "16:59") },
      Details { ..castle(), title: "Next", starts: in_march(1, "17:00") },
    )
    busy = "Mia is in Castle builders at that time."
    expect sign_up(mia, open_room(hana, early)) fails e and e.message == busy
    next_room = open_room(hana, next)
    sign_up(mia, next_room)
    expect replan(hana, next_room, early) fails e and e.message == busy
  })
}

test "rooms clash across midnight, whichever the child joined first" {
  play(() => {
    (hana, mia) = (new_host(), kid("Ann", "Mia"))
    evening = Details { ..castle(), title: "Evening", starts: in_march(1, "22:30") }
    night = Details { ..castle(), title: "Night", starts: in_march(1, "23:29"), minutes: 240 }
    (first, second) = each((copy evening, copy night), (copy night, copy evening))
    sign_up(mia, open_room(hana, first))
    expect sign_up(mia, open_room(hana, second)) fails e
      and e.message == "Mia is in {first.title} at that time."
  })
}

test "a child can join late, but nobody joins or leaves a room that's over" {
  play(() => {
    hana = new_host()
    (room, mia, leo) = (open_room(hana), kid("Ann", "Mia"), kid("Bo", "Leo"))
    agree([mia, leo], [:build])
    wait(7h + 59m)
    sign_up(mia, room)
    wait(1m)
    over = "This room is over."
    expect sign_up(leo, room) fails e and e.message == over
    expect leave_room(mia, room) fails e and e.message == over
    expect hana.send(taking_out(mia, room, [mia])) fails e and e.message == over
  })
}

test "a child takes one place, even if the server crashes or its disk fails" {
  play(() => {
    room = open_room(new_host(), Details { ..castle(), places: 2 })
    (mia, leo) = (kid("Ann", "Mia"), kid("Bo", "Leo"))
    agree([mia, leo], [:build])
    _ = simulate(() => mia.guardian.post_call(joining(mia, room)))
    sign_up(mia, room)
    sign_up(leo, room)
  })
}

test "a child can go on to an overlapping room once their first is over" {
  play(() => {
    (hana, mia) = (new_host(), kid("Ann", "Mia"))
    sign_up(mia, open_room(hana))
    long = Details { ..castle(), title: "Marathon", minutes: 180 }
    long_room = open_room(hana, long)
    wait(7h + 59m)
    expect sign_up(mia, long_room) fails e and e.message.contains("at that time")
    wait(1m)
    sign_up(mia, long_room)
  })
}

test "a child can be removed from a past room, though a friend went on to one that overlaps it" {
  play(() => {
    (hana, mia, leo) = (new_host(), kid("Ann", "Mia"), kid("Bo", "Leo"))
    long = Details { ..castle(), title: "Marathon", minutes: 180 }
    (first_room, long_room) = (open_room(hana), open_room(hana, long))
    agree([mia, leo], [:build])
    for child in [mia, leo] { sign_up(child, first_room) }
    wait(8h)
    sign_up(mia, long_room)
    remove_child(leo)
    expect hana.send(Server.rooms.one(first_room.id)).roster.child_ids == [mia.id]
  })
}
