// The indexes, which find rows by something other than their keys.
part of state

pub data ChildIndexes { guardian: store.Index<Text> }

pub ChildIndexes is store.Indexes<Text, Child> {
  fn add_keys(edit self, _id: Text, child: Child) { @guardian.add(child.guardian_id) }
}

// Days are counted from the start of 1970, in UTC.
pub fn day_of(moment: Moment) -> Int { moment.micros().floor_div(86_400_000_000) }

// `child_day` has each child with the day on which the room ends, so that looking for a clash
// doesn't get slower as their past rooms pile up. A proof can't follow a range of such an index.
pub data RoomIndexes {
  ends: store.Index<Moment>,
  child: store.Index<Text>,
  child_day: store.Index<(Text, Int)>,
  host: store.Index<Text>,
}

pub RoomIndexes is store.Indexes<Text, Room> {
  fn add_keys(edit self, _id: Text, room: Room) {
    claim every id: Text {
      @child.has(id) == (old @child.has(id) or room.children.has(id))
    }

    claim every key: (Text, Int) {
      @child_day.has(key)
        == (old @child_day.has(key)
          or (room.children.has(key.0) and key.1 == day_of(room.plan.ends())))
    }

    claim every id: Text { @host.has(id) == (old @host.has(id) or id == room.host_id) }

    @ends.add(room.plan.ends())
    @host.add(room.host_id)
    for child_id in room.children {
      @child.add(child_id)
      @child_day.add((child_id, day_of(room.plan.ends())))
    }
  }
}

pub data WaitIndexes { room: store.Index<Text> }

pub WaitIndexes is store.Indexes<WaitKey, Wait> {
  fn add_keys(edit self, key: WaitKey, _wait: Wait) { @room.add(key.1) }
}

pub data FriendNoticeIndexes { child: store.Index<Text> }

pub FriendNoticeIndexes is store.Indexes<(Text, Text), Private<FriendNotice>> {
  fn add_keys(edit self, key: (Text, Text), _notice: Private<FriendNotice>) { @child.add(key.1) }
}
