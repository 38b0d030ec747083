// What a change does to the waiting lists. This runs at the end of every change, in the same save,
// so no mutation has to remember them.
import sorted
import server/saved_state { Tx }
import server/store
import ./admission
import ./notices
import ./state { Room, State, WaitKey }

pub fn follow_change(before: State, edit db: State, edit tx: Tx) {
  if db.waits.size() == 0 { return }
  affected = affected_waits(before, db)
  for key in affected {
    send_news(before, edit db, edit tx, key)
    if has_ended(before, db, tx.now, key) { db.waits.remove(key) }
  }

  fill_places(edit db, edit tx, affected)
}

// The waits that a change can have made a difference to. A club has too many to try them all.
fn affected_waits(before: State, after: State) -> List<WaitKey> {
  changed_rooms = changed_keys(before.rooms, after.rooms)
  answered_for = distinct(changed_keys(before.approvals, after.approvals).map(key => copy key.0))
  room_ids = changed_rooms + answered_for.flat_map(id => after.rooms_of(id).map(it => copy it.0))
  child_ids = answered_for
    + changed_rooms.flat_map(id => before.rooms.get(id)?.children else [])
    + changed_keys(before.children, after.children)
    + changed_keys(before.waits, after.waits).map(key => copy key.0)
    + changed_keys(before.former_families, after.former_families)
      .flat_map(id => after.children.all_with_key(it => it.guardian, id).keys())
  distinct(waits_on(after, distinct(room_ids), distinct(child_ids)))
}

// The waits for these rooms, and the waits of these children.
fn waits_on(db: State, room_ids: [Text], child_ids: [Text]) -> List<WaitKey> {
  room_ids.flat_map(id => db.waits_for(id)) + child_ids.flat_map(id => db.waits_of(id))
}

fn distinct<T: Key + Copy + Owned>(items: [T]) -> List<T> { Set.of(items).into_list() }

fn changed_keys<K: store.SavedKey, V: Equal + Copy + Owned, By: store.Indexes<K, V>>(
  before: store.Table<K, V, store.InMemory, By>,
  after: store.Table<K, V, store.InMemory, By>,
) -> List<K> {
  var keys = List<K>()
  _ = after.all_changes(before, (key, _, _) => {
    keys.push(key)
    true
  })

  keys
}

// It goes by the room as it was, so that moving one that has begun brings back no wait.
fn has_ended(before: State, after: State, now: Moment, key: WaitKey) -> Bool {
  (child_id, room_id) = key
  child = after.children.get(child_id) else return true
  was = before.rooms.get(room_id) else return true
  room = after.rooms.get(room_id) else return true
  after.has_left(child)
    or was.has_begun(now)
    or room.plan.activity != was.plan.activity
    or room.children.has(child_id)
}

fn send_news(before: State, edit db: State, edit tx: Tx, key: WaitKey) {
  (child_id, room_id) = key
  was = before.rooms.get(room_id) else return
  if was.has_begun(tx.now) { return }
  match db.rooms.get(room_id) {
    none => notices.tell(edit db, edit tx, child_id, :canceled_while_waiting, was.plan.title)
    some(room) if room.plan.activity != was.plan.activity =>
      notices.tell(edit db, edit tx, child_id, :new_activity_while_waiting, was.plan.title)
    some(room) if room.plan.is_moved_from(was.plan) =>
      notices.send(edit db, edit tx, [child_id], :moved_while_waiting, room.plan.title)
    some(_) => {}
  }
}

// The waits that are still to be tried, by their numbers.
type Queue = sorted.SortedMap<(Int, WaitKey), ()>

// A wait that can't be met is dropped from the queue, and comes back if a place that's given up
// could help it.
fn fill_places(edit db: State, edit tx: Tx, candidates: [WaitKey]) {
  var queue: Queue = sorted.SortedMap.new()
  enqueue(db, edit queue, candidates)
  while next_to_meet(db, tx.now, edit queue) is some(key) {
    given_up = give_place(edit db, edit tx, key)
    enqueue(db, edit queue, waits_on(db, given_up, [key.0]))
  }
}

fn enqueue(db: State, edit queue: Queue, keys: [WaitKey]) {
  for key in keys {
    if db.waits.get(key) is some(wait) { _ = queue.put((wait.number, key), ()) }
  }
}

fn next_to_meet(db: State, now: Moment, edit queue: Queue) -> WaitKey? {
  loop {
    (_, key) = (try queue.pop_first()).key
    if admission.can_be_met(db, now, key) { return key }
  }
}

// Returns the ids of the rooms that the child gave up for it.
fn give_place(edit db: State, edit tx: Tx, key: WaitKey) -> List<Text> {
  (child_id, room_id) = key
  room = db.rooms.get(room_id) else panic("a wait that can be met has a room")
  others = admission.other_rooms(db, tx.now, room_id, room.plan, child_id)
  for (id, other) in others {
    db.rooms.put(id, other.without(child_id))
    notices.tell(edit db, edit tx, child_id, :gave_up, other.plan.title)
  }

  db.waits.remove(key)
  db.rooms.put(room_id, Room { ..room, children: room.children + [child_id] })
  notices.tell(edit db, edit tx, child_id, :got_place, room.plan.title)
  others.map(it => copy it.0)
}
