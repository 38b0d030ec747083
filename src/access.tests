import server/access_test { Customer }
import server/request_search
import server/scenarios { TestClient, anonymous, checkpoint }
import server/two_worlds
import ../share/activity { Activity }
import ../share/profile { AgeGroup, Animal }
import ./children { Profile }
import ./hosting { Details }
import ./invitations
import ./main { play }
import ./people
import ./reset
import ./waits
import ./helpers/accounts {
  id_of, invited, joined, mailed_code, newcomer, send_invitation, signed_in,
}
import ./helpers/friendships { approve, approving, withdraw }
import ./helpers/kids { Kid, add_child, describe, kid, profile_now, remove_child }
import ./helpers/playrooms {
  Planned, cancel_room, castle, open_room, replan, sign_up, taking_out, wait_for,
}

// This fails if a user can see or change what's another's, or use what's only for staff. It finds
// each export by itself, and is told what the club is meant to share.
test "each route keeps users apart" with scenarios {
  set_time_limit(5m)
  access_test.run(play, set_up_with_every_choice, [
    :shared("/_calls/account/join"),
    :shared("/_calls/reset/*"),
    // The club sees every child.
    :shared_reply("/_calls/approvals/friends /_calls/home/family"),
    :shared_input("/_calls/approvals/say_yes", "id"),
    :shared_input("/_calls/approvals/say_no", "friend_ids"),
    // Any family may use any room, though only for their own child.
    :shared_input("/_calls/sign_ups/join /_calls/sign_ups/leave /_calls/waits/*", "room_id"),
    :shared_table("rooms"),
    :shared("/_calls/rooms/*"),
  ])
}

// The test above lets a `:shared` route send anything. This one plays a scene twice, changing only
// a secret, and fails if any route then sends an outsider something different. Copy it for each
// thing that your app hides, such as a private title or a bid.
test "only a host can tell what a member's email address is" with scenarios {
  set_time_limit(5m)
  two_worlds.run(play, worlds => {
    (admin, (bo, _)) = (signed_in("admin"), invited("bo"))
    replan(admin, open_room(admin), Details { ..castle(), places: 2 })
    leo = Kid { id: add_child(bo, "Leo"), guardian: bo }
    approve(leo, leo.sibling("Lia"), [:play])
    _ = worlds.secretly_either(
      owner: admin,
      outsiders: [bo, anonymous()],
      () => admin.post_call(Server.invitations.send("Ann", "ann@example.com", :guardian)),
      () => admin.post_call(Server.invitations.send("Ann", "amy@example.com", :guardian)),
    )
  })
}

// List what a lower role may use after `except`, so that a route that's added later is refused too.
const only_for_admins = """
  /_calls/people/* /_calls/invitations/* except /_calls/people/list /_calls/people/let_in
  /_calls/invitations/send /_calls/invitations/withdraw
  """

const only_once_let_in = """
  /_calls/* except /_calls/account/* /_calls/reset/* /_calls/session /_calls/sign_out
  """

// This is called for each of two users, on one server. If the test can't make an export work, it
// prints a line to add here, and a release waits for that.
fn set_up_users(name: Str) -> Customer {
  (user, signed_out, admin) = (joined(name), joined("old-{name}"), signed_in("admin"))
  expect signed_out.post("/_calls/sign_out", "").status() == 204
  ((clerk, _), (leaver, leaver_id)) =
    (invited("clerk-{name}", :host), invited("left-{name}", :host))

  // A title isn't marked with the name, since any family may be told of a place in that room.
  planned = Details { ..castle(), about: "{name}'s room" }
  cancel_room(clerk, open_room(clerk, planned), 0)
  (room, child) =
    (open_room(clerk, planned), Kid { id: add_child(user, "{name} junior"), guardian: user })
  sign_up(child, room)
  replan(clerk, room, Details { ..planned, places: 2 })
  clerk.send(taking_out(child, room, [child]))
  sign_up(child, room)
  use_waits(name, clerk, child, room)
  waiting = newcomer("new-{name}")
  use_other_routes(name, clerk, child)
  Customer {
    people: [user],
    staff: [copy admin, copy clerk],  // They may see every user's data.
    staff_only: [
      "/_calls/people/*", "/_calls/invitations/*", "/_calls/hosting/*", "/_calls/sign_ups/take_out",
    ],
    refused: [
      (signed_out, "/_calls/account/me"),
      (waiting, only_once_let_in),
      (clerk, only_for_admins),
    ],
    leavers: [(leaver, admin.new_call(Server.people.set_disabled(leaver_id, true)))],
  }
}

// The tests copy these requests, since they can't make up ones that work.
fn use_other_routes(name: Str, clerk: TestClient, child: Kid) {
  friend = child.sibling("{name} minor")
  approve(child, friend, Activity.all)
  withdraw(child, child.sibling("{name} minimus"), Activity.all)

  // The family is sent a notice about a friend, which the tests work out how to dismiss.
  pal = kid("pal-{name}", "{name}'s pal")
  approve(child, pal, [:play])
  child.guardian.send(approving(child, [friend.id, pal.id], [:play]))  // a yes for several at once
  restyle(pal, :bee, :teen)
  restyle(pal, :bee, :seven_to_nine)  // as at first, so that a copy of the yes still works
  restyle(child, :bee, :teen)

  // Two invitations stay open, and refused tries show one's code and the other's id.
  since = checkpoint()
  send_invitation(clerk, "guest-{name}")
  code = mailed_code("guest-{name}", since)
  expect anonymous().send(Server.reset.set_password(code, "short")) fails _
  for guest in ["spare-{name}", "gone-{name}"] { send_invitation(clerk, guest) }
  expect child.guardian.send(Server.invitations.withdraw(id_of(clerk, "spare-{name}"))) fails e
    and e.kind is :forbidden
  clerk.send(Server.invitations.withdraw(id_of(clerk, "gone-{name}")))
}

// The child ends up waiting for a room that clashes with `current`, and their sister for that one.
fn use_waits(name: Str, clerk: TestClient, child: Kid, current: Planned) {
  details = Details { ..castle(), about: "{name}'s rival room", places: 2 }
  (rival, sister) = (open_room(clerk, details), child.sibling("{name} major"))
  sign_up(sister, rival)
  wait_for(child, rival)
  _ = child.guardian.send(Server.waits.stop(rival.id, child.id))
  wait_for(child, rival, gives_up: [current, rival])
  wait_for(sister, current)
}

fn restyle(child: Kid, animal: Animal, age_group: AgeGroup) {
  describe(child, Profile { ..profile_now(child), animal, age_group })
}

// The same, with a request for each choice on a form. That would slow the search too much.
fn set_up_with_every_choice(name: Str) -> Customer {
  customer = set_up_users(name)
  (user, clerk) = (customer.people[0], customer.staff[1])
  for i, animal in Animal.all {
    age_group = AgeGroup.all[i % AgeGroup.all.size]
    id = user.send(Server.children.add(Profile { nickname: "{name} {i}", animal, age_group }))
    restyle(
      Kid { id, guardian: user },
      Animal.all[(i + 1) % Animal.all.size],
      AgeGroup.all[(i + 1) % AgeGroup.all.size],
    )
    remove_child(Kid { id, guardian: user })
  }

  empty = Details { ..castle(), title: "{name}'s other room" }
  replan(clerk, open_room(clerk, empty), Details { ..empty, activity: :chat })
  customer
}

// This sends thousands of made-up requests, and moves the clock and restarts the server meanwhile.
test "no request breaks a rule or gets a 500" (seed: request_search.Seed) with scenarios {
  set_time_limit(10m)
  request_search.run(play, seed, set_up_users)
}
