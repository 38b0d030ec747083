// Each of these shows that one part of a reply is the same in two clubs that look alike. The last
// three are ordinary functions, since a proof only follows a `map` of code that it has seen return.
part of privacy

proof fn between_same(a: State, b: State, own: OwnChild, id: Text) {
  require alike_for_family(a, b, own.id)

  claim identical(access.answers_for(a, own, id), access.answers_for(b, own, id))
  claim identical(approvals.between(a, own, id), approvals.between(b, own, id))

  prove identical(access.approved_in_return(a, own, id), access.approved_in_return(b, own, id))
}

proof fn others_same(a: State, b: State, own: OwnChild) {
  require alike_for_everyone(a, b) and alike_for_family(a, b, own.id)

  claim identical(access.other_children(a, own), access.other_children(b, own))

  prove every (id, other) in a.children.entries() {
    access.is_listed(a, own, id, other) == access.is_listed(b, own, id, other)
  }
}

proof fn as_friends_same(a: State, b: State, own: OwnChild, others: [(Text, Child)]) {
  require alike_for_everyone(a, b) and alike_for_family(a, b, own.id)

  claim identical(approvals.as_friends(a, own, others), approvals.as_friends(b, own, others))

  prove every id: Text {
    identical(approvals.between(a, own, id), approvals.between(b, own, id))
  } by {
    between_same(a, b, own, id)
  }
}

proof fn overview_same(a: State, b: State, own: OwnChild) {
  require alike_for_everyone(a, b) and alike_for_family(a, b, own.id)

  claim identical(home.overview(a, own), home.overview(b, own))

  others_same(a, b, own)
  as_friends_same(
    a,
    b,
    own,
    access.other_children(a, own).filter(((_, other)) => not a.is_family_disabled(other)),
  )
}

proof fn further_same(a: State, b: State, room: Room) {
  require a.has_room(room) and alike_for_everyone(a, b) and allow_alike(a, b, room)

  claim identical(agreement.further_activities(a, room), agreement.further_activities(b, room))
}

spec fn alike_for_child(a: State, b: State, now: Moment, room: Room, own: OwnChild) -> Bool {
  a.has_room(room)
    and alike_for_everyone(a, b)
    and alike_for_family(a, b, own.id)
    and wait_alike(a, b, own.id)
    and (room.plan.ends() <= now or allow_alike(a, b, room))
}

proof fn obstacle_same(
  a: State,
  b: State,
  now: Moment,
  id: Text,
  room: Room,
  own: OwnChild,
  gives_up: [Text],
) {
  require alike_for_child(a, b, now, room, own)

  claim identical(
    admission.obstacle(a, now, id, room, own, gives_up: gives_up),
    admission.obstacle(b, now, id, room, own, gives_up: gives_up),
  )
}

proof fn wait_same(a: State, b: State, now: Moment, id: Text, room: Room, own: OwnChild) {
  require alike_for_child(a, b, now, room, own)

  claim identical(
    prospects.shown_wait(a, now, id, room, own),
    prospects.shown_wait(b, now, id, room, own),
  )

  if a.waits.row((own.id, id)) is some(wait) {
    obstacle_same(a, b, now, id, room, own, wait.gives_up)
  }
}

proof fn fit_same(a: State, b: State, now: Moment, id: Text, room: Room, own: OwnChild) {
  require alike_for_child(a, b, now, room, own)

  claim identical(prospects.fit(a, now, id, room, own), prospects.fit(b, now, id, room, own))

  obstacle_same(a, b, now, id, room, own, [])
  if now < room.plan.ends() {
    further_same(a, b, room)
    (further, joined) = (agreement.further_activities(a, room), room.children + [own.id])
    prove every activity in further { allows(a, joined, activity) == allows(b, joined, activity) }
    filter_same(
      further,
      activity => not allows(a, joined, activity),
      activity => not allows(b, joined, activity),
    )
  }
}

proof fn prospect_same(
  a: State,
  b: State,
  now: Moment,
  id: Text,
  room: Room,
  inside: [ShownChild],
  own: OwnChild,
) {
  require alike_for_child(a, b, now, room, own)

  claim identical(
    prospects.for_child(a, now, id, room, inside, own),
    prospects.for_child(b, now, id, room, inside, own),
  )

  fit_same(a, b, now, id, room, own)
  wait_same(a, b, now, id, room, own)
  prove every other: Text {
    identical(approvals.between(a, own, other), approvals.between(b, own, other))
  } by {
    between_same(a, b, own, other)
  }
}

spec fn alike_in_room(
  a: State,
  b: State,
  viewer: Viewer,
  now: Moment,
  id: Text,
  room: Room,
) -> Bool {
  a.rooms.row(id) == room and look_alike(a, b, viewer.id, viewer.role(), now)
}

proof fn link_same(
  a: State,
  b: State,
  viewer: Viewer,
  now: Moment,
  id: Text,
  room: Room,
  asked: Question,
) {
  require alike_in_room(a, b, viewer, now, id, room) and now < room.plan.ends()

  claim identical(rooms.link(a, viewer, room, asked), rooms.link(b, viewer, room, asked))
}

proof fn pause_enders_same(a: State, b: State, viewer: Viewer, now: Moment, id: Text, room: Room) {
  require alike_in_room(a, b, viewer, now, id, room) and now < room.plan.ends()

  claim identical(access.pause_enders(a, viewer, room), access.pause_enders(b, viewer, room))

  if access.is_in_charge(viewer.id, viewer.role(), room) {
    prove every child_id: Text {
      allows(a, room.without(child_id).children, room.plan.activity)
        == allows(b, room.without(child_id).children, room.plan.activity)
    }
  }
}

proof fn directions_same(a: State, b: State, viewer: Viewer, now: Moment, id: Text, room: Room) {
  require alike_in_room(a, b, viewer, now, id, room) and now < room.plan.ends()

  claim identical(access.directions(a, viewer, id), access.directions(b, viewer, id))
}

fn links_same(a: State, b: State, viewer: Viewer, now: Moment, id: Text, room: Room) {
  proved require alike_in_room(a, b, viewer, now, id, room) and now < room.plan.ends()

  claim identical(rooms.links(a, viewer, room), rooms.links(b, viewer, room))

  (first, second) = (rooms.links(a, viewer, room), rooms.links(b, viewer, room))
  prove every asked: Question {
    identical(rooms.link(a, viewer, room, asked), rooms.link(b, viewer, room, asked))
  } by {
    link_same(a, b, viewer, now, id, room, asked)
  }

  prove identical(first, second)
}

fn shown_same(a: State, b: State, viewer: Viewer, now: Moment, id: Text, room: Room) {
  proved require alike_in_room(a, b, viewer, now, id, room)

  claim identical(rooms.shown(a, viewer, now, id, room), rooms.shown(b, viewer, now, id, room))

  (first, second) = (rooms.shown(a, viewer, now, id, room), rooms.shown(b, viewer, now, id, room))
  if not room.is_over(now) {
    proof further_same(a, b, room)
  }

  prove identical(first.inside, second.inside)
  prove every own in access.family(a, viewer) {
    identical(
      prospects.for_child(a, now, id, room, first.inside, own),
      prospects.for_child(b, now, id, room, first.inside, own),
    )
  } by {
    prospect_same(a, b, now, id, room, first.inside, own)
  }

  prove identical(first.family, second.family)
}

fn all_shown_same(a: State, b: State, viewer: Viewer, now: Moment, listed: [(Text, Room)]) {
  proved require look_alike(a, b, viewer.id, viewer.role(), now)
  proved require every (id, room) in listed { a.rooms.row(id) == room }

  claim identical(rooms.all_shown(a, viewer, now, listed), rooms.all_shown(b, viewer, now, listed))

  (first, second) =
    (rooms.all_shown(a, viewer, now, listed), rooms.all_shown(b, viewer, now, listed))
  for done, (id, room) in listed {
    invariant every (seen_id, seen) in listed[..done] {
      identical(
        rooms.shown(a, viewer, now, seen_id, seen),
        rooms.shown(b, viewer, now, seen_id, seen),
      )
    }

    shown_same(a, b, viewer, now, id, room)
  }

  prove identical(first, second)
}
