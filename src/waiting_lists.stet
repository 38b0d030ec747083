// What a change does to the waiting lists. This runs at the end of every change, in the same save,
// so no mutation has to remember them.
import server/saved_state { Tx }
import server/store
import ./notices
import ./state { State, WaitKey }

pub fn follow_change(before: State, edit db: State, edit tx: Tx) {
  if db.waits.size() == 0 { return }
  for key in affected_waits(before, db) {
    send_news(before, edit db, edit tx, key)
    if has_ended(before, db, tx.now, key) { db.waits.remove(key) }
  }
}

// The waits that a change can have made a difference to. A club has too many to try them all.
fn affected_waits(before: State, after: State) -> Set<WaitKey> {
  room_ids = changed_keys(before.rooms, after.rooms)
  child_ids = changed_keys(before.children, after.children)
    + changed_keys(before.waits, after.waits).map(key => copy key.0)
    + changed_keys(before.former_families, after.former_families)
      .flat_map(id => after.children.all_with_key(it => it.guardian, id).keys())
  Set.of(waits_on(after, room_ids, child_ids))
}

// The waits for these rooms, and the waits of these children.
fn waits_on(db: State, room_ids: [Text], child_ids: [Text]) -> List<WaitKey> {
  room_ids.flat_map(id => db.waits_for(id)) + child_ids.flat_map(id => db.waits_of(id))
}

fn changed_keys<K: store.SavedKey, V: Equal + Copy + Owned, By: store.Indexes<K, V>>(
  before: store.Table<K, V, store.InMemory, By>,
  after: store.Table<K, V, store.InMemory, By>,
) -> List<K> {
  var keys = List<K>()
  _ = after.all_changes(before, (key, _, _) => {
    keys.push(key)
    true
  })

  keys
}

// It goes by the room as it was, so that moving one that has begun brings back no wait.
fn has_ended(before: State, after: State, now: Moment, key: WaitKey) -> Bool {
  (child_id, room_id) = key
  child = after.children.get(child_id) else return true
  was = before.rooms.get(room_id) else return true
  room = after.rooms.get(room_id) else return true
  after.has_left(child)
    or was.has_begun(now)
    or room.plan.activity != was.plan.activity
    or room.children.has(child_id)
}

fn send_news(before: State, edit db: State, edit tx: Tx, key: WaitKey) {
  (child_id, room_id) = key
  was = before.rooms.get(room_id) else return
  if was.has_begun(tx.now) { return }
  match db.rooms.get(room_id) {
    none => notices.tell(edit db, edit tx, child_id, :canceled_while_waiting, was.plan.title)
    some(room) if room.plan.activity != was.plan.activity =>
      notices.tell(edit db, edit tx, child_id, :new_activity_while_waiting, was.plan.title)
    some(room) if room.plan.is_moved_from(was.plan) =>
      notices.send(edit db, edit tx, [child_id], :moved_while_waiting, room.plan.title)
    some(_) => {}
  }
}
