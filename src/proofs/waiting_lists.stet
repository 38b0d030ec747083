// What the claims in waiting_lists.stet are stated with.
part of waiting_lists

// Every difference in the rooms is one that a wait asked for, and that the rules for joining allow.
spec fn moves_as_asked(a: State, b: State, now: Moment) -> Bool {
  every id: Text {
    match (a.rooms.row(id), b.rooms.row(id)) {
      (some(was), some(room)) => room.host_id == was.host_id
        and room.plan == was.plan
        and (now < was.plan.starts or identical(room, was))
        and (has_repeat(was) or not has_repeat(room))
        and every child_id in room.children {
          was.children.has(child_id)
            or (has_gone(a, b, (child_id, id))
              and admission.is_in_club(a, child_id)
              and agreement.allows(a, room.children, room.plan.activity)
              and admission.is_free(b, now, id, room.plan, child_id, []))
        }
        and every child_id in was.children {
          room.children.has(child_id) or (gave_up(a, b, child_id, id) and gained(a, b, child_id))
        }
      (was, room) => was is none and room is none
    }
  }
}

// Nobody is placed in a room that had begun before the change, or that had another activity.
spec fn fills_only_standing_offers(before: State, a: State, b: State, now: Moment) -> Bool {
  every id: Text {
    if a.rooms.row(id) is some(was) and b.rooms.row(id) is some(room) {
      (every child_id in room.children { was.children.has(child_id) })
        or (before.rooms.row(id) is some(offered)
          and now < offered.plan.starts
          and offered.plan.activity == was.plan.activity)
    }
  }
}

spec fn only_ends_waits(a: State, b: State) -> Bool {
  every key: WaitKey {
    b.waits.row(key) is none or identical(b.waits.row(key), a.waits.row(key))
  }
}

spec fn ends_waits_fairly(before: State, a: State, b: State, now: Moment) -> Bool {
  every key: WaitKey {
    if has_gone(a, b, key) { has_ended(before, a, now, key) or is_met(a, b, key) }
  }
}

// The child has the place, or has already given it up for another.
spec fn is_met(a: State, b: State, key: WaitKey) -> Bool {
  (b.rooms.row(key.1) is some(room) and room.children.has(key.0)) or gave_up(a, b, key.0, key.1)
}

spec fn Changes.misses_nothing(self, before: State, after: State) -> Bool {
  (every id: Text {
    (@rooms.has(id) or identical(after.rooms.row(id), before.rooms.row(id)))
      and (@children.has(id) or identical(after.children.row(id), before.children.row(id)))
      and (@former_families.has(id)
        or identical(after.former_families.row(id), before.former_families.row(id)))
  })
    and every key: (Text, Text) {
      (@approvals.has(key) or identical(after.approvals.row(key), before.approvals.row(key)))
        and (@waits.has(key) or identical(after.waits.row(key), before.waits.row(key)))
    }
}

// Nothing has changed that this wait depends on.
spec fn is_unaffected(before: State, after: State, key: WaitKey) -> Bool {
  (child_id, room_id) = key
  identical(after.waits.row(key), before.waits.row(key))
    and identical(after.rooms.row(room_id), before.rooms.row(room_id))
    and identical(after.children.row(child_id), before.children.row(child_id))
    and (if after.children.row(child_id) is some(child) {
      identical(
        after.former_families.row(child.guardian_id),
        before.former_families.row(child.guardian_id),
      )
    })
    and (every id: Text {
      if before.rooms.row(id) is some(other) and other.children.has(child_id) {
        identical(after.rooms.row(id), before.rooms.row(id))
      }
    })
    and every pair: (Text, Text) {
      if pair.0 == child_id
          or (after.rooms.row(room_id) is some(room) and room.children.has(pair.0)) {
        identical(after.approvals.row(pair), before.approvals.row(pair))
      }
    }
}

spec fn is_queued(db: State, queue: Queue, key: WaitKey) -> Bool {
  db.waits.row(key) is some(wait) and queue.has((wait.number, key))
}

spec fn has_all_that_could_be_met(db: State, now: Moment, queue: Queue) -> Bool {
  every key: WaitKey {
    if could_have_place(db, now, key) { is_queued(db, queue, key) }
  }
}

spec fn is_well_numbered(db: State, queue: Queue) -> Bool {
  queue.is_valid() and every entry: (Int, WaitKey) {
    if queue.has(entry) and db.waits.row(entry.1) is some(wait) { wait.number == entry.0 }
  }
}

// Nobody who asked earlier, anywhere in the club, could have a place.
spec fn is_oldest(db: State, now: Moment, key: WaitKey) -> Bool {
  db.waits.row(key) is some(wait) and every other: WaitKey {
    if could_have_place(db, now, other) and db.waits.row(other) is some(rival) {
      wait.number <= rival.number
    }
  }
}

// This one wait is over. The child is in its room, and out of just those that overlap it.
spec fn is_placed(a: State, b: State, now: Moment, key: WaitKey) -> Bool {
  b.waits.row(key) is none
    and b.waits.differs_only_at(a.waits, key)
    and a.rooms.row(key.1) is some(was)
    and b.rooms.row(key.1) is some(room)
    and room.host_id == was.host_id
    and room.plan == was.plan
    and room.children == was.children + [key.0]
    and every id: Text {
      if admission.is_other_room(a, now, key.1, was.plan, key.0, id) {
        loses_just(a.rooms.row(id), b.rooms.row(id), key.0)
      } else {
        id == key.1 or identical(b.rooms.row(id), a.rooms.row(id))
      }
    }
}

// The child has left the room, and nothing else about it has changed.
spec fn loses_just(old_room: Room?, new_room: Room?, child_id: Str) -> Bool {
  old_room is some(was)
    and new_room is some(room)
    and room.host_id == was.host_id
    and room.plan == was.plan
    and (has_repeat(was) or not has_repeat(room))
    and every id: Text {
      room.children.has(id) == (was.children.has(id) and id != child_id)
    }
}

proof fn one_more_move(a: State, b: State, c: State, now: Moment, key: WaitKey) {
  require identical(a.approvals, b.approvals)
    and identical(a.children, b.children)
    and identical(a.former_families, b.former_families)
  require moves_as_asked(a, b, now) and only_ends_waits(a, b)
  require could_have_place(b, now, key) and is_placed(b, c, now, key)

  claim moves_as_asked(a, c, now)

  prove has_gone(a, c, key) and gained(a, c, key.0)
  prove every id: Text {
    if b.rooms.row(id) is some(was) and c.rooms.row(id) is some(room) {
      room.plan == was.plan
        and every child_id in room.children { was.children.has(child_id) or (child_id, id) == key }
    }
  }

  prove if c.rooms.row(key.1) is some(room) {
    agreement.allows(a, room.children, room.plan.activity)
  }

  prove if c.rooms.row(key.1) is some(room) {
    admission.is_free(c, now, key.1, room.plan, key.0, [])
  }

  prove every id: Text {
    if a.rooms.row(id) is some(was) and c.rooms.row(id) is some(room) {
      every child_id in room.children {
        was.children.has(child_id) or agreement.allows(a, room.children, room.plan.activity)
      }
    }
  }

  prove every id: Text {
    if a.rooms.row(id) is some(was) and c.rooms.row(id) is some(room) {
      every child_id in room.children {
        was.children.has(child_id) or admission.is_free(c, now, id, room.plan, child_id, [])
      }
    }
  }
}

// ## The parts of `State.rules` that a place from a list has a bearing on

spec fn keeps_rules(before: State, after: State, tx: Tx) -> Bool {
  rooms_change_fairly(before, after, tx)
    and removals_are_fair(before, after, tx)
    and makes_no_clash(before, after, tx.now)
    and departure_rules.leavers_are_out(before, after, tx.now)
    and waits_are_respected(before, after, tx)
    and if departure_rules.all_are_watched_over(before, tx.now) {
      departure_rules.all_are_watched_over(after, tx.now)
    }
}

pub spec fn is_ready_to_follow(before: State, after: State, tx: Tx) -> Bool {
  keeps_rules(before, after, tx) and changes_only_own_waits(before, after, tx)
}

spec fn changes_only_own_waits(before: State, after: State, tx: Tx) -> Bool {
  every key: WaitKey {
    identical(after.waits.row(key), before.waits.row(key))
      or before.children.row(key.0)?.guardian_id == tx.user_id
  }
}

spec fn rooms_change_fairly(before: State, after: State, tx: Tx) -> Bool {
  every id: Text {
    (was, room) = (before.rooms.row(id), after.rooms.row(id))
    brief_rules.joining_keeps_activity(after, was, room)
      and room_rules.activity_stays(was, room)
      and name_rules.new_title_is_plain(was, room)
      and room_rules.only_host_plans(tx, was, room)
      and room_rules.only_time_ends_it(tx.now, was, room)
      and room_rules.past_stays(after, tx.now, was, room)
      and departure_rules.no_former_host_sets_up(after, was, room)
      and room_rules.only_guardian_signs_up(before, tx, id, was, room)
      and departure_rules.no_former_child_joins(after, was, room)
      and room_rules.only_club_children_join(after, was, room)
      and (has_repeat(was) or not has_repeat(room))
  }
}

spec fn removals_are_fair(before: State, after: State, tx: Tx) -> Bool {
  every id: Text {
    if before.rooms.row(id) is some(was) and not room_rules.is_in_charge(tx, was) {
      every child_id in was.children {
        (after.rooms.row(id) is some(room) and room.children.has(child_id))
          or before.children.row(child_id)?.guardian_id == tx.user_id
          or (tx.now < was.plan.starts
            and gave_up(before, after, child_id, id)
            and gained(before, after, child_id))
      }
    }
  }
}

spec fn makes_no_clash(before: State, after: State, now: Moment) -> Bool {
  every id: Text {
    if after.rooms.row(id) is some(room) and now < room.plan.ends() {
      every child_id in room.children {
        (before.rooms.row(id) is some(was) and was.plan == room.plan and was.children.has(child_id))
          or admission.is_free(after, now, id, room.plan, child_id, [])
      }
    }
  }
}

spec fn waits_are_respected(before: State, after: State, tx: Tx) -> Bool {
  every key: WaitKey {
    identical(after.waits.row(key), before.waits.row(key))
      or before.children.row(key.0)?.guardian_id == tx.user_id
      or (after.waits.row(key) is none
        and (has_ended(before, after, tx.now, key) or gave_up(before, after, key.0, key.1)))
  }
}

proof fn rules_outlast_moves(before: State, a: State, b: State, tx: Tx) {
  require identical(a.approvals, b.approvals)
    and identical(a.children, b.children)
    and identical(a.former_families, b.former_families)
  require is_ready_to_follow(before, a, tx)
  require moves_as_asked(a, b, tx.now) and fills_only_standing_offers(before, a, b, tx.now)
  require only_ends_waits(a, b) and ends_waits_fairly(before, a, b, tx.now)

  claim rooms_change_fairly(before, b, tx)
  claim removals_are_fair(before, b, tx)
  claim makes_no_clash(before, b, tx.now)
  claim departure_rules.leavers_are_out(before, b, tx.now)
  claim waits_are_respected(before, b, tx)
  claim if departure_rules.all_are_watched_over(a, tx.now) {
    departure_rules.all_are_watched_over(b, tx.now)
  }

  prove every child_id: Text {
    before.children.row(child_id)?.guardian_id == tx.user_id
      or (not gained(before, a, child_id)
        and (if gained(a, b, child_id) { gained(before, b, child_id) })
        and every id: Text {
          if gave_up(a, b, child_id, id) { gave_up(before, b, child_id, id) }
        })
  }

  prove every id: Text {
    if a.rooms.row(id) is some(room) and tx.now < room.plan.ends() {
      every child_id: Text {
        if b.rooms.row(id) is some(later)
            and later.children.has(child_id)
            and admission.is_free(a, tx.now, id, room.plan, child_id, []) {
          admission.is_free(b, tx.now, id, room.plan, child_id, [])
        }
      }
    }
  }
}
