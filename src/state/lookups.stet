// Finding rows. These don't ask who wants them, which is up to access.stet.
part of state

pub fn State.is_family_disabled(self, child: Child) -> Bool {
  @former_families.has(child.guardian_id)
}

// Whether a room is as it's saved, and wasn't made up.
pub spec fn State.has_room(self, room: Room) -> Bool {
  any id: Text { @rooms.row(id) == room }
}

// The rooms that a child is or was signed up for, with their ids.
pub fn State.rooms_of(self, child_id: Str) -> List<(Text, Room)> {
  claim every (id, room) in result { @rooms.row(id) == room and room.children.has(child_id) }
  claim every id: Text {
    if @rooms.row(id) is some(room) and room.children.has(child_id) { result.has((id, room)) }
  }

  claim result.is_empty()
    or any id: Text { @rooms.row(id) is some(room) and room.children.has(child_id) }

  @rooms.all_with_key(it => it.child, child_id).to_list()
}

// The same, without those that are over.
pub fn State.coming_rooms_of(self, child_id: Str, now: Moment) -> List<(Text, Room)> {
  @rooms_of(child_id).filter(((_, room)) => not room.is_over(now))
}

// A child's rooms again, with just those that end on this day.
pub fn State.rooms_ending_on(self, child_id: Str, day: Int) -> List<(Text, Room)> {
  claim every (id, room) in result { @rooms.row(id) == room and room.children.has(child_id) }
  claim every id: Text {
    if @rooms.row(id) is some(room)
        and room.children.has(child_id)
        and day_of(room.plan.ends()) == day {
      result.has((id, room))
    }
  }

  @rooms.all_with_key(it => it.child_day, (child_id, day)).to_list()
}

// The ids of the rooms that someone hosts, and that aren't over.
pub fn State.coming_rooms_hosted_by(self, host_id: Str, now: Moment) -> List<Text> {
  claim every id: Text {
    result.has(id)
      == (@rooms.row(id) is some(room) and room.host_id == host_id and now < room.plan.ends())
  }

  @rooms
    .all_with_key(it => it.host, host_id)
    .to_list()
    .filter(((_, room)) => not room.is_over(now))
    .map(((id, _)) => copy id)
}

pub fn State.waits_of(self, child_id: Str) -> List<WaitKey> {
  claim every key: WaitKey {
    result.has(key) == (key.0 == child_id and @waits.row(key) is not none)
  }

  @waits.keys_in(:under(child_id))
}

pub fn State.waits_for(self, room_id: Str) -> List<WaitKey> {
  claim every key: WaitKey {
    result.has(key) == (key.1 == room_id and @waits.row(key) is not none)
  }

  @waits.all_with_key(it => it.room, room_id).keys()
}

pub fn State.count_waiting(self, room_id: Str) -> Int { @waits.count_by(it => it.room, room_id) }

// The first on a room's list has turn 1.
pub fn State.turn_of(self, wait: Wait, room_id: Str) -> Int {
  @waits.all_with_key(it => it.room, room_id).values().count(other => other.number <= wait.number)
}
