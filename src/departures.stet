// What happens to the rooms when a child or a whole family leaves the club.
import server/backend { Tx }
import ./notices
import ./state { Room, State }

pub fn child_leaves(edit db: State, child_id: Str) {
  take_out(edit db, [child_id], db.rooms_of(child_id).map(((id, _)) => copy id))
}

// Nobody would be watching over these children, or able to withdraw their approvals.
pub fn family_leaves(edit db: State, edit tx: Tx, guardian_id: Str) {
  db.former_families.put(guardian_id, tx.now)
  child_ids = db.children.all_with_key(it => it.guardian, guardian_id).keys()
  var room_ids = List<Text>()
  for child_id in child_ids {
    for (room_id, room) in db.coming_rooms_of(child_id, tx.now) {
      room_ids.push(room_id)
      notices.send(edit db, edit tx, [child_id], :taken_out, room.plan.title)
    }
  }

  take_out(edit db, child_ids, room_ids)
}

fn take_out(edit db: State, child_ids: [Text], room_ids: [Text]) {
  spec before = db.rooms
  for room_id in room_ids {
    invariant every id: Text { has_only_lost(before.row(id), db.rooms.row(id), child_ids) }

    room = db.rooms.get(room_id) else continue
    db.rooms.put(room_id, Room {
      ..room,
      children: room.children.filter(id => not child_ids.has(id)),
    })
  }
}

// Nobody has joined the room, and nobody but these children has left it.
spec fn has_only_lost(old_room: Room?, new_room: Room?, child_ids: [Text]) -> Bool {
  match (old_room, new_room) {
    (some(was), some(room)) => room.host_id == was.host_id
      and room.plan == was.plan
      and every id in room.children { was.children.has(id) }
      and every id in was.children { child_ids.has(id) or room.children.has(id) }
    (was, room) => was is none and room is none
  }
}
