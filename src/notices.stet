// What a family is told about their child's rooms and waits.
import server/backend { Tx, User }
import server/private_rows
import server/private_rows { Private }
import ./access
import ./account
import ./state { Notice, RoomEvent, State }

pub data ShownNotice {
  key id: Text,
  sent: Moment,
  event: RoomEvent,
  by: Text,
  nickname: Text,
  room_title: Text,
}

// The newest is first.
export query mine(user: User, db: State) -> List<ShownNotice> {
  access.own_notices(db, access.viewer(user)).map(((id, notice)) => {
    Notice { sent, event, by_id, nickname, room_title } = notice
    ShownNotice { id, sent, event, by: account.name_of(db, by_id), nickname, room_title }
  })
}

export mutation dismiss(user: User, edit db: State, id: Text) {
  db.notices.remove((access.viewer(user).id, id))
}

// Tells each of these children's guardians, unless it was their own doing.
pub fn send(edit db: State, edit tx: Tx, child_ids: [Text], event: RoomEvent, room_title: Str) {
  claim only_adds(old db, db)

  for child_id in child_ids {
    invariant only_adds(old db, db)

    if db.children.get(child_id)?.guardian_id != tx.user_id {
      tell(edit db, edit tx, child_id, event, room_title)
    }
  }
}

// Tells a child's guardian, whoever's doing it was.
pub fn tell(edit db: State, edit tx: Tx, child_id: Str, event: RoomEvent, room_title: Str) {
  claim only_adds(old db, db)
  claim every key: (Text, Text) {
    if event is :got_place | :gave_up
        and (old db).notices.row(key) is none
        and db.notices.row(key) is some(stored) {
      stored.read(private_rows.read_as(key.0))?.by_id == ""
    }
  }

  child =
    db.children.get(child_id) else panic("only a child who is in the club has a place or a wait")

  // Who freed a place isn't even saved.
  by_id: Text = if event is :got_place | :gave_up { "" } else { tx.user_id }
  notice = Notice { sent: tx.now, event, by_id, nickname: child.nickname, room_title }
  db.notices.insert((child.guardian_id, tx.new_id()), Private(child.guardian_id, notice))
}

pub spec fn only_adds(before: State, after: State) -> Bool {
  every key: (Text, Text) {
    before.notices.row(key) is none or identical(after.notices.row(key), before.notices.row(key))
  }
}
