// Each test plays a scene twice, changing only a secret, and fails if any route then sends an
// outsider something different.
import calls { Edit, Seen }
import server/scenarios { anonymous }
import server/two_worlds
import ./friend_notices
import ./hosting { Details }
import ./invitations
import ./main { play }
import ./notices
import ./helpers/accounts { id_of, new_host, newcomer, send_invitation, signed_in }
import ./helpers/clubs { families }
import ./helpers/friendships { agree, approve, approving, withdraw, withdrawing }
import ./helpers/kids { Kid, kid, rename }
import ./helpers/playrooms {
  Planned, castle, open_room, replan, sign_up, taking_out, wait_for, waiting,
}

with scenarios

// Returns a room that's for building, and has all of these children in it.
fn room_for(host: scenarios.TestClient, group: [Kid]) -> Planned {
  room = open_room(host)
  agree(group, [:build])
  for child in group { sign_up(child, room) }
  room
}

// An outsider can only try invitations/withdraw if there's an invitation to withdraw.
fn leave_invitation_open(host: scenarios.TestClient) {
  for guest in ["Gus", "Guy"] { send_invitation(host, guest) }
  host.send(Server.invitations.withdraw(id_of(host, "Gus")))
}

test "nobody else can tell which family paused a room" {
  set_time_limit(5m)
  two_worlds.run(play, worlds => {
    (hana, mia, leo, zoe) = (new_host(), kid("Ann", "Mia"), kid("Bo", "Leo"), kid("Cy", "Zoe"))
    _ = room_for(hana, [mia, leo, zoe])
    leave_invitation_open(hana)
    _ = worlds.secretly_either(
      owner: mia.guardian,
      outsiders: [hana, zoe.guardian, signed_in("admin")],
      () => mia.guardian.post_call(withdrawing(mia, [leo.id], [:build])),
      () => leo.guardian.post_call(withdrawing(leo, [mia.id], [:build])),
    )
  })
}

test "a guardian can't tell which of the other pairs paused a room" {
  set_time_limit(5m)
  two_worlds.run(play, worlds => {
    (mia, leo, zoe, ava) = (kid("Ann", "Mia"), kid("Bo", "Leo"), kid("Cy", "Zoe"), kid("Di", "Ava"))
    _ = room_for(new_host(), [mia, leo, zoe, ava])
    _ = worlds.secretly_either(
      owner: mia.guardian,
      outsiders: [ava.guardian],
      () => mia.guardian.post_call(withdrawing(mia, [leo.id], [:build])),
      () => mia.guardian.post_call(withdrawing(mia, [zoe.id], [:build])),
    )
  })
}

test "a family can't tell a no from no answer" {
  set_time_limit(5m)
  two_worlds.run(play, worlds => {
    (mia, leo) = (kid("Ann", "Mia"), kid("Bo", "Leo"))
    _ = room_for(new_host(), [mia, leo])
    approve(leo, mia, [:chat])
    _ = worlds.secretly(owner: mia.guardian, outsiders: [leo.guardian], () => {
      mia.guardian.post_call(withdrawing(mia, [leo.id], [:chat]))
    })
  })
}

test "only the two families know of an approval that changes nothing for a room" {
  set_time_limit(5m)
  two_worlds.run(play, worlds => {
    (hana, mia, leo, zoe) = (new_host(), kid("Ann", "Mia"), kid("Bo", "Leo"), kid("Cy", "Zoe"))

    // There are four, since a room that one of three left would rightly show that the pair may
    // chat.
    _ = room_for(hana, [mia, leo, zoe, kid("Di", "Ava")])
    approve(leo, mia, [:chat])
    leave_invitation_open(hana)
    yes = approving(mia, [leo.id], [:chat])
    _ = worlds.secretly(
      owner: mia.guardian,
      outsiders: [hana, zoe.guardian, signed_in("admin")],
      () => { mia.guardian.post_call(yes) },
    )
  })
}

test "a room's directions don't reach those outside it, or those inside while it's paused" {
  set_time_limit(5m)
  is_paused = each(false, true)
  two_worlds.run(play, worlds => {
    (hana, mia, leo, zoe) = (new_host(), kid("Ann", "Mia"), kid("Bo", "Leo"), kid("Cy", "Zoe"))
    room = room_for(hana, [mia, leo])
    hugo = new_host("Hugo")
    leave_invitation_open(hugo)
    var outsiders: List<scenarios.TestClient> = [zoe.guardian, hugo]
    if is_paused {
      withdraw(mia, leo, [:build])
      outsiders.push(leo.guardian)
    }

    _ = worlds.secretly(owner: hana, outsiders: outsiders, () => {
      change = Edit.of(castle(), Details { ..castle(), directions: "Knock twice" })
      hana.post_call(Server.hosting.change(room.id, change))
    })
  })
}

test "a visitor or a newcomer can't tell that there's a child or a room" {
  set_time_limit(5m)
  two_worlds.run(play, worlds => {
    (hana, mia) = (new_host(), kid("Ann", "Mia"))
    replan(hana, open_room(hana), Details { ..castle(), places: 2 })
    leave_invitation_open(hana)
    _ = worlds.secretly(owner: hana, outsiders: [newcomer("Mal"), anonymous()], () => {
      _ = mia.sibling("Max")
      hana.post_call(Server.hosting.set_up(castle()))
    })
  })
}

test "nobody else can tell whether a family has dismissed a notice" {
  set_time_limit(5m)
  two_worlds.run(play, worlds => {
    (hana, mia, leo) = (new_host(), kid("Ann", "Mia"), kid("Bo", "Leo"))
    hana.send(taking_out(mia, room_for(hana, [mia, leo]), [mia, leo]))
    leave_invitation_open(hana)
    id = copy mia.guardian.send(Server.notices.mine())[0].id
    _ = worlds.secretly(owner: mia.guardian, outsiders: [leo.guardian, hana], () => {
      mia.guardian.post_call(Server.notices.dismiss(id))
    })
  })
}

test "a guardian can't tell who has a notice of their child's new details" {
  set_time_limit(5m)
  two_worlds.run(play, worlds => {
    (mia, leo) = (kid("Ann", "Mia"), kid("Bo", "Leo"))
    _ = room_for(new_host(), [mia, leo])
    rename(leo, "Rex")
    withdraw(mia, leo, [:build])
    seen = copy mia.guardian.send(Server.friend_notices.mine())[0]
    _ = worlds.secretly(owner: mia.guardian, outsiders: [leo.guardian], () => {
      mia.guardian.post_call(Server.friend_notices.dismiss(leo.id, Seen.of(seen.revision)))
    })
  })
}

test "nobody else can tell which child is waiting, not even someone behind them" {
  set_time_limit(5m)
  two_worlds.run(play, worlds => {
    club = families()
    karts = club.karts()
    leave_invitation_open(club.host)

    // A child who got a place would rightly be seen inside, so no one departure may free it.
    for child in [club.mia, club.ava] {
      for friend in [club.leo, club.zoe] { withdraw(child, friend, [:build]) }
    }

    _ = worlds.secretly_either(
      owner: club.mia.guardian,
      outsiders: [club.host, club.leo.guardian, club.kit.guardian, signed_in("admin")],
      () => club.mia.guardian.post_call(waiting(club.mia, karts)),
      () => club.ava.guardian.post_call(waiting(club.ava, karts)),
    )
    wait_for(club.kit, karts)
  })
}
