// What a change does to the waiting lists. This runs at the end of every change, in the same save,
// so no mutation has to remember them.
part proofs/waiting_lists

import sorted
import server/saved_state { Tx }
import server/store
import ./admission { could_have_place }
import ./agreement
import ./notices
import ./place_mail
import ./rules/brief_rules
import ./rules/departure_rules
import ./rules/name_rules
import ./rules/room_rules
import ./rules/room_rules { has_repeat }
import ./rules/wait_rules { gained, gave_up, has_gone, nobody_is_left_waiting }
import ./state { Room, State, WaitKey }

// The keys of the rows that a change has added, edited or removed.
data Changes {
  rooms: List<Text>,
  approvals: List<(Text, Text)>,
  children: List<Text>,
  former_families: List<Text>,
  waits: List<WaitKey>,
}

pub fn follow_change(before: State, edit db: State, edit tx: Tx) {
  spec is_ready = is_ready_to_follow(before, old db, old tx)

  claim if is_ready { keeps_rules(before, db, tx) }
  claim if is_ready and room_rules.all_are_apart(before, tx.now) {
    room_rules.all_are_apart(db, tx.now)
  }

  claim only_ends_waits(old db, db) and notices.only_adds(old db, db)
  claim every id: Text {
    (db.rooms.row(id) is none) == ((old db).rooms.row(id) is none)
  }

  if db.waits.size() == 0 { return }
  follow(before, edit db, edit tx, Changes {
    rooms: changed_keys(before.rooms, db.rooms),
    approvals: changed_keys(before.approvals, db.approvals),
    children: changed_keys(before.children, db.children),
    former_families: changed_keys(before.former_families, db.former_families),
    waits: changed_keys(before.waits, db.waits),
  })

  prove if is_ready { keeps_rules(before, db, tx) } by {
    rules_outlast_moves(before, old db, db, tx)
  }
}

// The store makes a proof no promise that this misses no row, so the claims that need that say so.
fn changed_keys<K: store.SavedKey, V: Equal + Copy + Owned, By: store.Indexes<K, V>>(
  before: store.Table<K, V, store.InMemory, By>,
  after: store.Table<K, V, store.InMemory, By>,
) -> List<K> {
  var keys = List<K>()
  _ = after.all_changes(before, (key, _, _) => {
    keys.push(key)
    true
  })

  keys
}

fn follow(before: State, edit db: State, edit tx: Tx, changes: Changes) {
  spec now = old tx.now

  claim if changes.misses_nothing(before, old db) and nobody_is_left_waiting(before, now) {
    nobody_is_left_waiting(db, now)
  }

  claim moves_as_asked(old db, db, now) and fills_only_standing_offers(before, old db, db, now)
  claim only_ends_waits(old db, db) and notices.only_adds(old db, db)
  claim ends_waits_fairly(before, old db, db, now)

  affected = affected_waits(before, db, changes)
  end_waits(before, edit db, edit tx, affected)
  fill_places(before, edit db, edit tx, affected)
}

// The waits that a change can have made a difference to. A club has too many to try them all.
fn affected_waits(before: State, after: State, changes: Changes) -> List<WaitKey> {
  claim if changes.misses_nothing(before, after) {
    every key: WaitKey {
      after.waits.row(key) is none or result.has(key) or is_unaffected(before, after, key)
    }
  }

  answered_for = distinct(changes.approvals.map(key => copy key.0))
  room_ids = distinct(changes.rooms + rooms_with(after, answered_for))
  child_ids = distinct(
    children_in(before, changes.rooms)
      + answered_for
      + children_of(after, changes.former_families)
      + changes.children
      + changes.waits.map(key => copy key.0)
  )
  prove every key in changes.approvals { child_ids.has(key.0) }
  prove every id in changes.rooms { room_ids.has(id) }
  prove every key in changes.approvals {
    every id: Text {
      if after.rooms.row(id) is some(room) and room.children.has(key.0) { room_ids.has(id) }
    }
  }

  prove every id in children_in(before, changes.rooms) { child_ids.has(id) }
  distinct(waits_on(after, room_ids, child_ids))
}

fn rooms_with(db: State, child_ids: [Text]) -> List<Text> {
  claim every id: Text {
    if db.rooms.row(id) is some(room) and child_ids.any(it => room.children.has(it)) {
      result.has(id)
    }
  }

  child_ids.flat_map(id => db.rooms_of(id).map(it => copy it.0))
}

fn children_in(db: State, room_ids: [Text]) -> List<Text> {
  claim every id in room_ids {
    if db.rooms.row(id) is some(room) {
      every child_id in room.children { result.has(child_id) }
    }
  }

  room_ids.flat_map(id => db.rooms.get(id)?.children else [])
}

fn children_of(db: State, guardian_ids: [Text]) -> List<Text> {
  claim every id: Text {
    if db.children.row(id) is some(child) and guardian_ids.has(child.guardian_id) { result.has(id) }
  }

  guardian_ids.flat_map(id => db.children.all_with_key(it => it.guardian, id).keys())
}

// The waits for these rooms, and the waits of these children.
fn waits_on(db: State, room_ids: [Text], child_ids: [Text]) -> List<WaitKey> {
  claim every key: WaitKey {
    if db.waits.row(key) is not none and (room_ids.has(key.1) or child_ids.has(key.0)) {
      result.has(key)
    }
  }

  room_ids.flat_map(id => db.waits_for(id)) + child_ids.flat_map(id => db.waits_of(id))
}

fn distinct<T: Key + Copy + Owned>(items: [T]) -> List<T> {
  claim every item in items { result.has(item) }

  Set.of(items).into_list()
}

fn end_waits(before: State, edit db: State, edit tx: Tx, keys: [WaitKey]) {
  claim notices.only_adds(old db, db)
  claim every key: WaitKey {
    if keys.has(key) and has_ended(before, old db, old tx.now, key) {
      db.waits.row(key) is none
    } else {
      identical(db.waits.row(key), (old db).waits.row(key))
    }
  }

  for done, key in keys {
    invariant notices.only_adds(old db, db)
    invariant every other: WaitKey {
      if keys[..done].has(other) and has_ended(before, old db, old tx.now, other) {
        db.waits.row(other) is none
      } else {
        identical(db.waits.row(other), (old db).waits.row(other))
      }
    }

    send_news(before, edit db, edit tx, key)
    if has_ended(before, db, tx.now, key) { db.waits.remove(key) }
  }
}

// It goes by the room as it was, so that moving one that has begun brings back no wait.
fn has_ended(before: State, after: State, now: Moment, key: WaitKey) -> Bool {
  (child_id, room_id) = key
  child = after.children.get(child_id) else return true
  was = before.rooms.get(room_id) else return true
  room = after.rooms.get(room_id) else return true
  after.is_family_disabled(child)
    or was.has_begun(now)
    or room.plan.activity != was.plan.activity
    or room.children.has(child_id)
}

fn send_news(before: State, edit db: State, edit tx: Tx, key: WaitKey) {
  (child_id, room_id) = key
  was = before.rooms.get(room_id) else return
  if was.has_begun(tx.now) { return }
  match db.rooms.get(room_id) {
    none => notices.tell(edit db, edit tx, child_id, :canceled_while_waiting, was.plan.title)
    some(room) if room.plan.activity != was.plan.activity =>
      notices.tell(edit db, edit tx, child_id, :new_activity_while_waiting, was.plan.title)
    some(room) if room.plan.is_moved_from(was.plan) =>
      notices.send(edit db, edit tx, [child_id], :moved_while_waiting, room.plan.title)
    some(_) => {}
  }
}

// The waits that are still to be tried, by their numbers.
type Queue = sorted.SortedMap<(Int, WaitKey), ()>

// A wait that can't be met is dropped from the queue, and comes back if a place that's given up
// could help it.
fn fill_places(before: State, edit db: State, edit tx: Tx, candidates: [WaitKey]) {
  spec is_complete = every key: WaitKey {
    if could_have_place(old db, old tx.now, key) { candidates.has(key) }
  }

  claim if is_complete { nobody_is_left_waiting(db, old tx.now) }
  claim before give_place(club, _, key) {
    if is_complete { is_oldest(club, old tx.now, key) }
  }

  claim moves_as_asked(old db, db, old tx.now)
  claim fills_only_standing_offers(before, old db, db, old tx.now)
  claim only_ends_waits(old db, db) and notices.only_adds(old db, db)
  claim every key: WaitKey {
    if has_gone(old db, db, key) { is_met(old db, db, key) }
  }

  var queue: Queue = sorted.SortedMap.new()
  enqueue(db, edit queue, candidates)
  while next_to_meet(db, tx.now, edit queue) is some(key) {
    invariant is_well_numbered(db, queue)
    invariant if is_complete { has_all_that_could_be_met(db, tx.now, queue) }
    invariant moves_as_asked(old db, db, tx.now)
    invariant fills_only_standing_offers(before, old db, db, tx.now)
    invariant only_ends_waits(old db, db) and notices.only_adds(old db, db)
    invariant every other: WaitKey {
      if has_gone(old db, db, other) { is_met(old db, db, other) }
    }

    if has_ended(before, db, tx.now, key) { panic("a wait that has ended is removed first") }
    spec earlier = db
    given_up = give_place(edit db, edit tx, key)
    proof one_more_move(old db, earlier, db, tx.now, key)
    enqueue(db, edit queue, waits_on(db, given_up, [key.0]))
  }
}

fn enqueue(db: State, edit queue: Queue, keys: [WaitKey]) {
  proved require is_well_numbered(db, queue)

  claim is_well_numbered(db, queue)
  claim every entry: (Int, WaitKey) {
    if (old queue).has(entry) { queue.has(entry) }
  }

  claim every key in keys { db.waits.row(key) is none or is_queued(db, queue, key) }

  for done, key in keys {
    invariant is_well_numbered(db, queue)
    invariant every entry: (Int, WaitKey) {
      if (old queue).has(entry) { queue.has(entry) }
    }

    invariant every other in keys[..done] {
      db.waits.row(other) is none or is_queued(db, queue, other)
    }

    if db.waits.get(key) is some(wait) { _ = queue.put((wait.number, key), ()) }
  }
}

fn next_to_meet(db: State, now: Moment, edit queue: Queue) -> WaitKey? {
  proved require is_well_numbered(db, queue)

  claim is_well_numbered(db, queue)
  claim if result is some(key) { could_have_place(db, now, key) }
  claim if has_all_that_could_be_met(db, now, old queue) {
    every other: WaitKey {
      if could_have_place(db, now, other) {
        result is some(key)
          and is_oldest(db, now, key)
          and (other == key or is_queued(db, queue, other))
      }
    }
  }

  loop {
    invariant is_well_numbered(db, queue)
    invariant if has_all_that_could_be_met(db, now, old queue) {
      has_all_that_could_be_met(db, now, queue)
    }

    (_, key) = (try queue.pop_first()).key
    if admission.can_be_met(db, now, key) { return key }
  }
}

// Returns the ids of the rooms that the child gave up for it.
fn give_place(edit db: State, edit tx: Tx, key: WaitKey) -> List<Text> {
  proved require could_have_place(db, tx.now, key)

  claim is_placed(old db, db, old tx.now, key) and notices.only_adds(old db, db)
  claim every id: Text {
    id == key.1 or result.has(id) or identical(db.rooms.row(id), (old db).rooms.row(id))
  }

  claim place_mail.add.calls.size == 1
  claim before place_mail.add(_, mailed, _) { mailed == key }

  (child_id, room_id) = key
  room = db.rooms.get(room_id) else panic("a wait that can be met has a room")
  others = admission.other_rooms(db, tx.now, room_id, room.plan, child_id)
  for done, (id, other) in others {
    invariant notices.only_adds(old db, db)
    invariant every any_id: Text {
      if others[..done].any(it => it.0 == any_id) {
        loses_just((old db).rooms.row(any_id), db.rooms.row(any_id), child_id)
      } else {
        identical(db.rooms.row(any_id), (old db).rooms.row(any_id))
      }
    }

    db.rooms.put(id, other.without(child_id))
    notices.tell(edit db, edit tx, child_id, :gave_up, other.plan.title)
  }

  db.waits.remove(key)
  db.rooms.put(room_id, Room { ..room, children: room.children + [child_id] })
  notices.tell(edit db, edit tx, child_id, :got_place, room.plan.title)
  place_mail.add(edit tx, key, others)
  others.map(it => copy it.0)
}
