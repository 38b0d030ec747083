// What happens to the rooms when a child, a whole family or a host leaves.
import server/backend { Tx }
import ./hosting
import ./notices
import ./rules/departure_rules
import ./rules/room_rules { has_repeat }
import ./state { Room, State }

pub fn child_leaves(edit db: State, child_id: Str) {
  take_out(edit db, [child_id], db.rooms_of(child_id).map(((id, _)) => copy id))
}

// Nobody would be running these rooms, and their host still knows how to get into them.
pub fn host_leaves(edit db: State, edit tx: Tx, host_id: Str) {
  claim every id: Text {
    if (old db).coming_rooms_hosted_by(host_id, old tx.now).has(id) {
      db.rooms.row(id) is none and db.directions.row(id) is none
    } else {
      identical(db.rooms.row(id), (old db).rooms.row(id))
        and identical(db.directions.row(id), (old db).directions.row(id))
    }
  }

  claim notices.only_adds(old db, db)

  room_ids = db.coming_rooms_hosted_by(host_id, tx.now)
  for done, room_id in room_ids {
    invariant notices.only_adds(old db, db)
    invariant every id: Text {
      if room_ids[..done].has(id) {
        db.rooms.row(id) is none and db.directions.row(id) is none
      } else {
        identical(db.rooms.row(id), (old db).rooms.row(id))
          and identical(db.directions.row(id), (old db).directions.row(id))
      }
    }

    room = db.rooms.get(room_id) else continue
    hosting.call_off(edit db, edit tx, room_id, room)
  }
}

// Nobody would be watching over these children, or able to withdraw their approvals.
pub fn family_leaves(edit db: State, edit tx: Tx, guardian_id: Str) {
  claim departure_rules.has_no_coming_room(db, old tx.now, guardian_id)
  claim only_empties_coming_rooms(old db, db, old tx.now)

  db.former_families.put(guardian_id, tx.now)
  child_ids = db.children.all_with_key(it => it.guardian, guardian_id).keys()
  tell_family(edit db, edit tx, child_ids)
  take_out(edit db, child_ids, coming_room_ids(db, child_ids, tx.now))
}

fn tell_family(edit db: State, edit tx: Tx, child_ids: [Text]) {
  claim notices.only_adds(old db, db)

  for child_id in child_ids {
    for (_, room) in db.coming_rooms_of(child_id, tx.now) {
      notices.send(edit db, edit tx, [child_id], :taken_out, room.plan.title)
    }
  }
}

fn coming_room_ids(db: State, child_ids: [Text], now: Moment) -> List<Text> {
  claim every id: Text {
    result.has(id)
      == (db.rooms.row(id) is some(room)
        and now < room.plan.ends()
        and child_ids.any(child_id => room.children.has(child_id)))
  }

  child_ids.flat_map(child_id => db.coming_rooms_of(child_id, now).map(((id, _)) => copy id))
}

fn take_out(edit db: State, child_ids: [Text], room_ids: [Text]) {
  claim every id: Text {
    if room_ids.has(id) {
      has_lost((old db).rooms.row(id), db.rooms.row(id), child_ids)
    } else {
      identical(db.rooms.row(id), (old db).rooms.row(id))
    }
  }

  spec before = db.rooms
  for done, room_id in room_ids {
    invariant every id: Text {
      if room_ids[..done].has(id) {
        has_lost(before.row(id), db.rooms.row(id), child_ids)
      } else {
        identical(db.rooms.row(id), before.row(id))
      }
    }

    room = db.rooms.get(room_id) else continue
    db.rooms.put(room_id, Room {
      ..room,
      children: room.children.filter(id => not child_ids.has(id)),
    })
  }
}

// Each room that has changed wasn't over, and has just been canceled or lost some children.
pub spec fn only_empties_coming_rooms(before: State, after: State, now: Moment) -> Bool {
  every id: Text {
    identical(after.rooms.row(id), before.rooms.row(id))
      or (before.rooms.row(id) is some(was)
        and now < was.plan.ends()
        and if after.rooms.row(id) is some(room) {
          room.host_id == was.host_id
            and room.plan == was.plan
            and (has_repeat(was) or not has_repeat(room))
            and every child_id in room.children { was.children.has(child_id) }
        })
  }
}

// These children have left the room, and nothing else about it has changed.
spec fn has_lost(old_room: Room?, new_room: Room?, child_ids: [Text]) -> Bool {
  match (old_room, new_room) {
    (some(was), some(room)) => room.host_id == was.host_id
      and room.plan == was.plan
      and every id in room.children { was.children.has(id) and not child_ids.has(id) }
      and every id in was.children { child_ids.has(id) or room.children.has(id) }
      and (has_repeat(was) or not has_repeat(room))
    (was, room) => was is none and room is none
  }
}
