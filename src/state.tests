// These tests break each rule in `State.rules` on purpose. The mutations never do, so nothing else
// would notice if a rule were weakened or removed.
import error

// Hana hosts one room, which Mia is in.
// Mia is Ann's child, Leo is Bo's and Zoe is Cy's. Only Mia and Leo are approved for each other.
fn sample_state() -> State {
  var sample = State {}
  for (id, guardian_id) in [("mia", "ann"), ("leo", "bo"), ("zoe", "cy")] {
    sample.children.insert(id, child_of(guardian_id))
  }

  approve_all(edit sample, "mia", "leo")
  approve_all(edit sample, "leo", "mia")
  sample.rooms.insert("castle", room_with(["mia"]))
  notice = Notice {
    sent: Moment.epoch(),
    event: :moved,
    by_id: "hana",
    nickname: "",
    room_title: "",
  }

  sample.notices.insert(("ann", "1"), Private("ann", notice))
  sample
}

fn child_of(guardian_id: Str) -> Child {
  Child { guardian_id, nickname: "Someone", animal: :fox, age_group: :seven_to_nine }
}

fn room_with(children: List<Text>, activity: Activity = :build, starts_in: Duration = 1h) -> Room {
  starts = Moment.epoch() + starts_in
  plan = Plan { title: "Castle", about: "", activity, starts, minutes: 60, places: 4 }
  Room { host_id: "hana", plan, children }
}

// Returns the name of the rule that stops `user_id` from making this edit, if any does.
fn broken_rule(
  user_id: Str,
  role: Role = :guardian,
  before: State = sample_state(),
  make_edit: fn(edit State),
) -> Text? {
  var after = copy before, tx = saved_state.fake_tx(user_id, Moment.epoch(), role.rank)
  make_edit(edit after)
  saved_state.run_rules(before, after, edit tx)
  tx.broken_rule.map(error => "{error.text()}")
}

test "only a host can set someone else's name" {
  expect broken_rule("ann", db => db.names.put("ann", "Ann")) is none
  expect broken_rule("bo", :host, db => db.names.put("ann", "Ann")) is none
  expect broken_rule("bo", db => db.names.put("ann", "Ann"))
    == "only a host can set someone else's name"
}

test "a new name can't disrupt the text around it" {
  (rule, odd) =
    ("a new name can't disrupt the text around it", Child { ..child_of("cy"), nickname: "Z\noe" })
  expect broken_rule("ann", db => db.names.put("ann", "A\nnn")) == rule
  expect broken_rule("cy", db => db.children.put(each("zoe", "new"), odd)) == rule

  var saved = sample_state()
  saved.children.put("zoe", odd)
  expect broken_rule("cy", :guardian, saved, db => db.children.put("zoe", Child {
    ..odd,
    age_group: :teen,
  })) is none
}

test "a new title can't disrupt the text around it" {
  plain = room_with([])
  odd = Room { ..plain, plan: Plan { ..plain.plan, title: "Karts\u{202E}" } }
  expect broken_rule("hana", :host, db => db.rooms.put(each("castle", "new"), odd))
    == "a new title can't disrupt the text around it"

  var saved = sample_state()
  saved.rooms.put("castle", odd)
  moved = Room { ..odd, plan: Plan { ..odd.plan, minutes: 90 } }
  expect broken_rule("hana", :host, saved, db => db.rooms.put("castle", moved)) is none
}

fn remove_child(edit db: State, child_id: Str) {
  db.children.remove(child_id)
  _ = db.approvals.remove_range(:under(child_id))
}

test "only a child's guardian adds, edits or removes them" {
  rule = "only a child's guardian adds, edits or removes them"
  expect broken_rule("ann", db => db.children.put("max", child_of("ann"))) is none
  expect broken_rule("bo", db => remove_child(edit db, "leo")) is none
  expect broken_rule("bo", db => db.children.put("max", child_of("ann"))) == rule
  expect broken_rule("bo", :admin, db => db.children.remove("mia")) == rule
  expect broken_rule(each("ann", "bo"), db => db.children.put("mia", child_of("bo"))) == rule
}

fn approve_all(edit db: State, child_id: Str, friend_id: Str) {
  owner = db.children.get(child_id)?.guardian_id else never
  answers = Answers { play: :yes, build: :yes, chat: :yes }
  db.approvals.put((child_id, friend_id), Private(owner, answers))
}

test "guardians change approvals only for their own children" {
  rule = "guardians change approvals only for their own children"
  role: Role = each(:guardian, :host, :admin)
  expect broken_rule("ann", role, db => approve_all(edit db, "mia", "zoe")) is none
  expect broken_rule("ann", role, db => db.approvals.remove(("mia", "leo"))) is none
  expect broken_rule("ann", role, db => approve_all(edit db, "zoe", "mia")) == rule
  expect broken_rule("ann", role, db => db.approvals.remove(("leo", "mia"))) == rule
}

test "only its host or an admin plans or cancels a room" {
  rule = "only its host or an admin plans or cancels a room"
  later = room_with(["mia"], starts_in: 5h)
  expect broken_rule("hana", :host, db => db.rooms.put("new", room_with([]))) is none
  expect broken_rule("hana", :host, db => db.rooms.put("castle", later)) is none
  expect broken_rule("di", :admin, db => db.rooms.remove("castle")) is none
  expect broken_rule("hana", :guardian, db => db.rooms.put("new", room_with([]))) == rule
  expect broken_rule("hana", :guardian, db => db.rooms.remove("castle")) == rule
  expect broken_rule("di", :host, db => db.rooms.put("new", room_with([]))) == rule
  expect broken_rule("di", :host, db => db.rooms.put("castle", later)) == rule
  expect broken_rule("di", :host, db => db.directions.put("castle", Private("castle", "Here")))
    == rule
  expect broken_rule("di", :host, db => db.rooms.put("castle", Room {
    ..room_with(["mia"]),
    host_id: "di",
  })) == rule
}

test "the activity doesn't change while anyone is signed up" {
  expect broken_rule("hana", :host, db => db.rooms.put("castle", room_with([], :chat))) is none
  expect broken_rule("hana", :host, db => db.rooms.put("castle", room_with(["mia"], :chat)))
    == "the activity doesn't change while anyone is signed up"
}

test "joining never takes away the planned activity" {
  rule = "joining never takes away the planned activity"
  with_zoe = room_with(["mia", "zoe"])
  expect broken_rule("bo", db => db.rooms.put("castle", room_with(["mia", "leo"]))) is none
  expect broken_rule("cy", db => db.rooms.put("castle", with_zoe)) == rule

  // One family's approval isn't enough.
  expect broken_rule("cy", db => {
    approve_all(edit db, "zoe", "mia")
    db.rooms.put("castle", with_zoe)
  }) == rule

  // Nor is an approval that the same change withdraws.
  expect broken_rule("bo", db => {
    db.approvals.remove(("leo", "mia"))
    db.rooms.put("castle", room_with(["mia", "leo"]))
  }) == rule
}

test "only their guardian signs a child up, before the end" {
  rule = "only their guardian signs a child up, before the end"
  with_leo = room_with(["mia", "leo"])
  expect broken_rule(each("ann", "hana"), :admin, db => db.rooms.put("castle", with_leo)) == rule
  expect broken_rule(
    "bo",
    :admin,
    db => db.rooms.put("castle", room_with(["mia", "leo"], starts_in: -1h)),
  ) == rule
}

test "only their guardian or the host takes a child out" {
  expect broken_rule("ann", db => db.rooms.put("castle", room_with([]))) is none
  expect broken_rule("hana", :host, db => db.rooms.put("castle", room_with([]))) is none
  expect broken_rule("bo", :host, db => db.rooms.put("castle", room_with([])))
    == "only their guardian or the host takes a child out"
}

test "no child is in two rooms at the same time" {
  next = Room { ..room_with(["mia"], starts_in: each(0m, 2h)), host_id: "ann" }
  expect broken_rule("ann", :host, db => db.rooms.put("new", next)) is none
  overlapping = Room { ..room_with(["mia"], starts_in: each(1m, 1h, 119m)), host_id: "ann" }
  expect broken_rule("ann", :host, db => db.rooms.put("new", overlapping))
    == "no child is in two rooms at the same time"
}

test "nor can a room be moved or stretched over another that one of its children is in" {
  var before = sample_state()
  before.rooms.insert("next", room_with(["mia"], starts_in: 2h))
  first = room_with(["mia"])
  changed = each(room_with(["mia"], starts_in: 61m), Room {
    ..first,
    plan: Plan { ..first.plan, minutes: 61 },
  })

  expect broken_rule("hana", :host, before, db => db.rooms.put("castle", changed))
    == "no child is in two rooms at the same time"
}

test "only the family that got a notice dismisses it" {
  expect broken_rule("ann", db => db.notices.remove(("ann", "1"))) is none
  expect broken_rule("hana", :admin, db => db.notices.remove(("ann", "1")))
    == "only the family that got a notice dismisses it"
}

// Gives Ann a notice about Leo.
fn tell_ann(edit db: State, was: Str, latest: Str, age_group: AgeGroup = :seven_to_nine) {
  db.friend_notices.put(("ann", "leo"), Private("ann", FriendNotice {
    revision: "1",
    sent: Moment.epoch(),
    guardian_id: "bo",
    was: Description { nickname: was, age_group: :seven_to_nine },
    latest: Description { nickname: latest, age_group },
  }))
}

test "a family is told of an approved child's new details" {
  rule = "a family is told of an approved child's new details"
  changed =
    each(Child { ..child_of("bo"), nickname: "Rex" }, Child { ..child_of("bo"), age_group: :teen })
  expect broken_rule("bo", db => db.children.put("leo", changed)) == rule
  expect broken_rule("bo", db => db.children.put("leo", Child { ..child_of("bo"), animal: :owl }))
    is none
  expect broken_rule("bo", db => {
    db.children.put("leo", changed)
    tell_ann(edit db, "Someone", changed.nickname, changed.age_group)
  }) is none

  // A notice has to keep up, even once the yes has been withdrawn.
  var before = sample_state()
  before.approvals.remove(("mia", "leo"))
  expect broken_rule("bo", :guardian, before, db => db.children.put("leo", changed)) is none
  tell_ann(edit before, "Leo", "Someone")
  expect broken_rule("bo", :guardian, before, db => db.children.put("leo", changed)) == rule
}

test "a notice keeps the old details until its family dismisses it" {
  rule = "a notice keeps the old details until its family dismisses it"
  var before = sample_state()
  tell_ann(edit before, "Leo", "Someone")
  expect broken_rule("ann", :guardian, before, db => db.friend_notices.remove(("ann", "leo")))
    is none
  expect broken_rule("bo", :admin, before, db => db.friend_notices.remove(("ann", "leo"))) == rule
  expect broken_rule("bo", :admin, before, db => tell_ann(edit db, "Rex", "Someone")) == rule
}

test "a room has only children who are in the club" {
  expect broken_rule("ann", db => db.children.remove("mia"))
    == "a room has only children who are in the club"
}

test "a removed child's approvals are erased" {
  expect broken_rule("bo", db => db.children.remove("leo"))
    == "a removed child's approvals are erased"
}

test "a family keeps no approval of a child whom it removed" {
  var before = sample_state()
  before.children.insert("max", child_of("ann"))
  approve_all(edit before, "mia", "max")
  expect broken_rule("ann", :guardian, before, db => remove_child(edit db, "max"))
    == "a family keeps no approval of a child whom it removed"
  expect broken_rule("ann", :guardian, before, db => {
    remove_child(edit db, "max")
    db.approvals.remove(("mia", "max"))
  }) is none
}

test "only an admin shuts a family out" {
  expect broken_rule("di", :admin, db => db.former_families.put("bo", Moment.epoch())) is none
  expect broken_rule("hana", :host, db => db.former_families.put("bo", Moment.epoch()))
    == "only an admin shuts a family out"
}

test "a child is in a room only once" {
  twice = room_with(each(["mia", "mia"], ["mia", "leo", "mia"], ["mia", "leo", "leo"]))
  expect broken_rule("bo", db => db.rooms.put("castle", twice)) == "a child is in a room only once"
}

// The same club, at the very moment that Mia's room ends.
fn state_with_past_room() -> State {
  var sample = sample_state()
  sample.rooms.put("castle", room_with(["mia"], starts_in: -1h))
  sample
}

test "a disabled family has no child in a coming room" {
  rule = "a disabled family has no child in a coming room"
  expect broken_rule("di", :admin, db => disable(edit db, "ann")) == rule
  expect broken_rule("di", :admin, state_with_past_room(), db => disable(edit db, "ann")) is none
  expect broken_rule("di", :admin, db => {
    disable(edit db, "ann")
    db.rooms.put("castle", room_with([]))
  }) is none

  var before = sample_state()
  disable(edit before, "bo")
  expect broken_rule("bo", :guardian, before, db => db.rooms.put("castle", room_with([
    "mia", "leo",
  ]))) == rule
}

fn disable(edit db: State, guardian_id: Str) { db.former_families.put(guardian_id, Moment.epoch()) }

test "nobody who is disabled is left with a room" {
  rule = "nobody who is disabled is left with a room"
  expect broken_rule("di", :admin, db => disable(edit db, "hana")) == rule
  expect broken_rule("di", :admin, state_with_past_room(), db => disable(edit db, "hana")) is none
  expect broken_rule("di", :admin, db => {
    disable(edit db, "hana")
    db.rooms.remove("castle")
  }) is none

  var stranded = sample_state()
  disable(edit stranded, "hana")
  expect broken_rule("hana", :host, stranded, db => db.rooms.put("new", room_with([]))) == rule
  expect broken_rule("ann", :guardian, stranded, db => db.rooms.put("castle", room_with([])))
    is none
  expect broken_rule("di", :admin, stranded, db => db.rooms.remove("castle")) is none
}

test "nobody who is made a guardian is left with a room" {
  (role, starts_in) = (each(Role.guardian, Role.host), each(1h, -59m, -60m))
  var db = State {}, tx = saved_state.fake_tx("di", Moment.epoch(), Role.admin.rank)
  host = members.add_account(edit tx, "hana@example.com", members.no_password(), database)
  db.rooms.insert("castle", Room { ..room_with([], starts_in: starts_in), host_id: host.id })
  members.set_role(edit tx, host.id, role.rank, members.allowed_by_app(), database)
  saved_state.run_rules(db, db, edit tx)
  broken = tx.broken_rule.map(error => "{error.text()}")
  if role is :guardian and starts_in > -60m {
    expect broken == "nobody who is made a guardian is left with a room"
  } else {
    expect broken is none
  }
}

// Omar has invited Pat, and "di" is an admin.
fn broken_by_invitation(
  make_edit: fn(edit State, edit saved_state.Tx, Text, Text) fails error.Error,
) -> Text? {
  var before = State {}, tx = saved_state.fake_tx("di", Moment.epoch(), Role.admin.rank)
  omar = members.add_account(edit tx, "omar@example.com", members.no_password(), database)
  pat = members.add_account(edit tx, "pat@example.com", members.no_password(), database)
  before.inviters.insert(pat.id, omar.id)
  var after = copy before
  make_edit(edit after, edit tx, omar.id, pat.id)
  saved_state.run_rules(before, after, edit tx)
  tx.broken_rule.map(error => "{error.text()}")
}

test "nobody who is disabled or made a guardian is left with an invitation" {
  (is_disabled, is_withdrawn) = (each(true, false), each(true, false))
  broken = broken_by_invitation((db, tx, omar_id, pat_id) => {
    if is_disabled {
      disable(edit db, omar_id)
    } else {
      members.set_role(edit tx, omar_id, Role.guardian.rank, members.allowed_by_app(), database)
    }

    if is_withdrawn {
      members.withdraw_invitation(edit tx, pat_id, members.allowed_by_app(), database)
    }
  })

  if is_withdrawn {
    expect broken is none
  } else {
    expect broken == "nobody who is disabled or made a guardian is left with an invitation"
  }
}

test "an invitation belongs to whoever sent it last" {
  rule = "an invitation belongs to whoever sent it last"
  expect broken_by_invitation((db, _, _, pat_id) => db.inviters.put(pat_id, "di")) is none
  expect broken_by_invitation((db, _, _, pat_id) => db.inviters.put(pat_id, "hana")) == rule
  expect broken_by_invitation((db, _, _, pat_id) => db.inviters.remove(pat_id)) == rule
}

test "a room that's over stays as it was" {
  (rule, past) = ("a room that's over stays as it was", state_with_past_room())
  emptied = room_with([], starts_in: -1h)
  expect broken_rule("di", :admin, past, db => db.rooms.put("castle", room_with(["mia"]))) == rule
  expect broken_rule("di", :admin, past, db => db.rooms.put("castle", emptied)) == rule
  expect broken_rule("di", :admin, past, db => db.rooms.remove("castle")) == rule
  expect broken_rule(
    "di",
    :admin,
    past,
    db => db.directions.put("castle", Private("castle", "Here")),
  ) == rule
  expect broken_rule("ann", :guardian, past, db => {
    remove_child(edit db, "mia")
    db.rooms.put("castle", emptied)
  }) is none
}

test "no change makes a room be over" {
  id = each("castle", "new")
  expect broken_rule("hana", :host, db => db.rooms.put(id, room_with([], starts_in: -59m))) is none
  expect broken_rule("hana", :host, db => db.rooms.put(id, room_with([], starts_in: -60m)))
    == "no change makes a room be over"
}

// The same club, with Zoe waiting for Mia's room.
fn state_with_wait() -> State {
  var sample = sample_state()
  start_wait(edit sample, "zoe")
  sample
}

fn start_wait(edit db: State, child_id: Str, room_id: Str = "castle") {
  db.last_wait_number += 1
  db.waits.put((child_id, room_id), Wait { number: db.last_wait_number })
}

test "only a child's guardian starts or changes their wait" {
  expect broken_rule("cy", db => start_wait(edit db, "zoe")) is none
  expect broken_rule(each("ann", "hana"), :admin, db => start_wait(edit db, "zoe"))
    == "only a child's guardian starts or changes their wait"
}

test "a waiting list is in the order that they asked" {
  rule = "a waiting list is in the order that they asked"
  var before = state_with_wait()
  before.approvals.remove(("leo", "mia"))  // Otherwise Leo would get the place at once.
  expect broken_rule("bo", :guardian, before, db => start_wait(edit db, "leo")) is none
  number = each(0, 2)
  expect broken_rule("cy", :admin, before, db => db.waits.put(("zoe", "castle"), Wait { number }))
    == rule
  expect broken_rule("bo", :admin, before, db => db.waits.put(("leo", "castle"), Wait { number }))
    == rule
  expect broken_rule("bo", :admin, before, db => { db.last_wait_number = 0 }) == rule
}

test "a child waits for ten rooms at most" {
  var before = sample_state()
  for i in 1..=9 {
    before.rooms.insert("{i}", room_with(["mia"], starts_in: 2h * i))
    start_wait(edit before, "zoe", "{i}")
  }

  before.rooms.insert("10", room_with(["mia"], starts_in: 20h))
  expect broken_rule("cy", :guardian, before, db => start_wait(edit db, "zoe")) is none
  start_wait(edit before, "zoe", "10")
  expect broken_rule("cy", :guardian, before, db => start_wait(edit db, "zoe"))
    == "a child waits for ten rooms at most"
}

// `run_rules` runs `add_to_change` first, which would end these waits, so this asks the rule alone.
fn leaves_wait(before: State, make_edit: fn(edit State)) -> Bool {
  var after = copy before
  make_edit(edit after)
  not wait_rules.all_end_in_time(before, after, Moment.epoch())
}

test "a wait ends with its room, its child or their family" {
  var before = state_with_wait()
  later = room_with(["mia"], starts_in: 5h)
  expect not leaves_wait(before, db => db.rooms.put("castle", later))
  expect leaves_wait(before, db => db.rooms.remove("castle"))
  expect leaves_wait(before, db => db.rooms.put("castle", room_with([], :chat)))
  expect leaves_wait(before, db => remove_child(edit db, "zoe"))
  expect leaves_wait(before, db => disable(edit db, "cy"))
  before.rooms.put("castle", room_with(["mia"], starts_in: 0m))
  expect leaves_wait(before, db => db.rooms.put("castle", later))
}

test "a wait counts as the guardian's own sign-up, until its room begins" {
  var before = sample_state()
  start_wait(edit before, "leo")
  expect broken_rule("ann", :guardian, before, db => db.rooms.put("castle", room_with([
    "mia", "leo",
  ]))) is none
  before.rooms.put("castle", room_with(["mia"], starts_in: 0m))
  expect broken_rule("hana", :host, before, db => db.rooms.put("castle", room_with(["mia", "leo"])))
    == "only their guardian signs a child up, before the end"
}

test "a wait counts as the guardian's own take-out only if they chose that, and got a place" {
  rule = "only their guardian or the host takes a child out"
  (is_chosen, gets_place, starts_in) = (each(true, false), each(true, false), each(0m, 1m))
  var before = sample_state()
  before.rooms.put("castle", room_with(["mia"], starts_in: starts_in))
  before.rooms.put("karts", room_with([], starts_in: 30m))
  before.waits.put(("mia", "karts"), Wait {
    number: 0,
    gives_up: if is_chosen { ["castle"] } else { [] },
  })

  broken = broken_rule("bo", :guardian, before, db => {
    db.waits.remove(("mia", "karts"))
    db.rooms.put("castle", room_with([], starts_in: starts_in))
    if gets_place { db.rooms.put("karts", room_with(["mia"], starts_in: 30m)) }
  })

  if is_chosen and gets_place and starts_in > 0m {
    expect broken is none
  } else {
    expect broken == rule
  }
}

test "only a child's guardian stops their wait" {
  before = state_with_wait()
  expect broken_rule("cy", :guardian, before, db => db.waits.remove(("zoe", "castle"))) is none
  expect broken_rule(each("ann", "hana"), :admin, before, db => db.waits.remove(("zoe", "castle")))
    == "only a child's guardian stops their wait"
}
