// Putting a child on a room's waiting list, and taking them off it.
import calls { Seen }
import server/backend { Tx, User }
import ./access { OwnChild }
import ./admission
import ./sign_ups { Offer }
import ./state { State, Wait, max_waits }
import ./waiting_lists

// `gives_up` has the other rooms that the guardian was shown and chose to give up, so it never
// covers one that the child has joined since. Returns whether they have the place already.
export mutation start(
  user: User,
  edit db: State,
  edit tx: Tx,
  child_id: Text,
  seen: Seen<Offer>,
  gives_up: List<Text>,
) -> Bool {
  spec key = (child_id, seen.value.room_id)

  // What's saved is what the guardian saw and chose, and no other wait is touched.
  claim db.waits.differs_only_at(old db.waits, key)
  claim if succeeds {
    (old db).rooms.row(key.1) is some(was)
      and (was.children.has(child_id) or seen.value == sign_ups.offer_of(key.1, was))
      and db.rooms.row(key.1) is some(room)
      and (room.children.has(child_id)
        or (db.waits.row(key) is some(wait) and every id in wait.gives_up { gives_up.has(id) }))
  }

  // It changes no room, except as a sign-up would.
  claim if succeeds and user.id == old tx.user_id {
    waiting_lists.is_ready_to_follow(old db, db, old tx)
  }

  viewer = access.viewer(user)
  own = access.own_child(db, viewer, child_id)
  access.check_is_enabled(db, viewer)
  room_id = seen.value.room_id
  room = access.room(db, viewer, room_id)
  if room.children.has(own.id) or admission.obstacle(db, tx.now, room_id, room, own) is none {
    sign_ups.join(user, edit db, edit tx, child_id, seen)
    return true
  }

  sign_ups.check_offer(seen, room)
  if room.has_begun(tx.now) {
    fail calls.invalid("This room has begun, so it has no waiting list.")
  }

  number = db.waits.get((own.id, room_id))?.number else new_number(edit db, tx.now, own)
  others = admission.other_rooms(db, tx.now, room_id, room.plan, own.id).map(it => copy it.0)
  db.waits.put((own.id, room_id), Wait { number, gives_up: others.filter(id => gives_up.has(id)) })

  // If giving those up is all that it takes, waiting_lists.stet does so as this is saved.
  admission.obstacle(db, tx.now, room_id, room, own, gives_up: gives_up) is none
}

fn new_number(edit db: State, now: Moment, own: OwnChild) -> Int {
  standing = db.waits_of(own.id).count(key => db.rooms.get(key.1)?.has_begun(now) == false)
  if standing >= max_waits {
    fail calls.invalid("{own.child.nickname} can't wait for more than {max_waits} rooms.")
  }

  db.last_wait_number += 1
  db.last_wait_number
}

// Returns whether the child has the place. One who has just got it keeps it.
export mutation stop(
  user: User,
  edit db: State,
  edit tx: Tx,
  room_id: Text,
  child_id: Text,
) -> Bool {
  claim succeeds == access.speaks_for(old db, user, child_id)
  claim if succeeds {
    db.waits.row((child_id, room_id)) is none and Tx.allow_when_full called
  }

  claim db.waits.differs_only_at(old db.waits, (child_id, room_id))

  own = access.own_child(db, access.viewer(user), child_id)

  // When its disk or its memory is full, the server keeps a reserve for such saves.
  tx.allow_when_full()
  db.waits.remove((own.id, room_id))
  db.rooms.get(room_id) is some(room) and room.children.has(own.id)
}
