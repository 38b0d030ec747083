// What the server saves, and the rules that it follows. Rows are held in memory, and each change is
// synced to a log on disk before the reply is sent.
import server/members
import server/private_rows { Private }
import server/saved_state
import server/store
import ../share/activity { Activity }
import ../share/names { is_plain }
import ../share/profile { AgeGroup, Animal }
import ../share/roles { Role }
import ./answers { Answers }
import ./notice_rules
import ./room_rules
import ./wait_rules
import ./waiting_lists

// A form shows the message that follows each `where`.
pub type UserName = Text
  where not it.is_blank() and it.char_count() <= 100, "Enter a name of up to 100 characters."

pub type Nickname = Text
  where not it.is_blank() and it.char_count() <= 20, "Enter a nickname of up to 20 characters."

pub data Child { guardian_id: Text, nickname: Nickname, animal: Animal, age_group: AgeGroup }

pub data ChildIndexes { guardian: store.Index<Text> }

pub ChildIndexes is store.Indexes<Text, Child> {
  fn add_keys(edit self, _id: Text, child: Child) { @guardian.add(child.guardian_id) }
}

pub type Title = Text
  where not it.is_blank() and it.char_count() <= 60, "Enter a name of up to 60 characters."

pub type Note = Text where it.char_count() <= 500, "Keep this to 500 characters."
pub type Minutes = Int where 15 <= it <= 240, "A room lasts from 15 to 240 minutes."
pub type Places = Int where 2 <= it <= 10, "A room has from 2 to 10 places."

pub data Plan {
  title: Title,
  about: Note,
  activity: Activity,
  starts: Moment,
  minutes: Minutes,
  places: Places,
}

pub fn Plan.ends(self) -> Moment {
  // A Moment stops at 2^59 microseconds, which is some 18,000 years from now.
  claim result.micros() == min(@starts.micros() + @minutes * 60_000_000, 1 << 59)

  @starts + 1m * @minutes
}

pub fn Plan.is_moved_from(self, earlier: Plan) -> Bool {
  @starts != earlier.starts or @minutes != earlier.minutes
}

// `children` has the ids of those who are signed up, in the order that they joined.
pub data Room { host_id: Text, plan: Plan, children: List<Text> = [] }
  where children.size <= plan.places

pub fn Room.has_begun(self, now: Moment) -> Bool { @plan.starts <= now }

pub fn Room.is_over(self, now: Moment) -> Bool { @plan.ends() <= now }

pub fn Room.without(self, child_id: Str) -> Room {
  claim room_rules.has_repeat(self) or not room_rules.has_repeat(result)

  Room { ..self, children: @children.filter(id => id != child_id) }
}

// Days are counted from the start of 1970, in UTC.
pub fn day_of(moment: Moment) -> Int { moment.micros().floor_div(86_400_000_000) }

// `child_day` has each child with the day on which the room ends, so that looking for a clash
// doesn't get slower as their past rooms pile up. A proof can't follow a range of such an index.
pub data RoomIndexes {
  ends: store.Index<Moment>,
  child: store.Index<Text>,
  child_day: store.Index<(Text, Int)>,
  host: store.Index<Text>,
}

pub RoomIndexes is store.Indexes<Text, Room> {
  fn add_keys(edit self, _id: Text, room: Room) {
    claim every id: Text {
      @child.has(id) == (old @child.has(id) or room.children.has(id))
    }

    claim every key: (Text, Int) {
      @child_day.has(key)
        == (old @child_day.has(key)
          or (room.children.has(key.0) and key.1 == day_of(room.plan.ends())))
    }

    claim every id: Text { @host.has(id) == (old @host.has(id) or id == room.host_id) }

    @ends.add(room.plan.ends())
    @host.add(room.host_id)
    for child_id in room.children {
      @child.add(child_id)
      @child_day.add((child_id, day_of(room.plan.ends())))
    }
  }
}

pub const max_waits = 10

// A child's place on a room's waiting list. Numbers go up across the whole club, so they would tell
// of other families' waits, and are never shown. `gives_up` has the ids of the rooms that the
// guardian would give up for it.
pub data Wait { number: Int, gives_up: List<Text> = [] }

// A child's id and then a room's.
pub type WaitKey = (Text, Text)

pub data WaitIndexes { room: store.Index<Text> }

pub WaitIndexes is store.Indexes<WaitKey, Wait> {
  fn add_keys(edit self, key: WaitKey, _wait: Wait) { @room.add(key.1) }
}

pub type RoomEvent =
  | taken_out
  | moved
  | canceled
  | moved_while_waiting
  | canceled_while_waiting
  | new_activity_while_waiting
  | got_place
  | gave_up

// A notice keeps the names that it needs, since it can outlast the room and the child.
pub data Notice { sent: Moment, event: RoomEvent, by_id: Text, nickname: Text, room_title: Text }

// What other families go by when they approve a child.
pub data Description { nickname: Text, age_group: AgeGroup }

pub fn Child.description(self) -> Description {
  Description { nickname: @nickname, age_group: @age_group }
}

// A child's description has changed. `revision`, `sent` and `latest` are from the last such change.
pub data FriendNotice {
  revision: Text,
  sent: Moment,
  guardian_id: Text,
  was: Description,
  latest: Description,
}

pub data FriendNoticeIndexes { child: store.Index<Text> }

pub FriendNoticeIndexes is store.Indexes<(Text, Text), Private<FriendNotice>> {
  fn add_keys(edit self, key: (Text, Text), _notice: Private<FriendNotice>) { @child.add(key.1) }
}

pub type State {
  // By user id. Show these to others, and not email addresses.
  pub names: store.Table<Text, UserName> = store.Table(),
  pub children: store.Table<Text, Child, store.InMemory, ChildIndexes> = store.Table(),  // by id

  // By a child's id and then a friend's. Each pair has two rows, one from each family.
  pub approvals: store.Table<(Text, Text), Private<Answers>> = store.Table(),
  pub rooms: store.Table<Text, Room, store.InMemory, RoomIndexes> = store.Table(),  // by id

  // How to get into each room. The room's id is both the key and the owner.
  pub directions: store.Table<Text, Private<Note>> = store.Table(),

  // When each disabled account was disabled, by its id.
  pub former_families: store.Table<Text, Moment> = store.Table(),

  // By a guardian's id, and then the notice's.
  pub notices: store.Table<(Text, Text), Private<Notice>> = store.Table(),

  // By a guardian's id, and then that of the child whom it's about.
  pub friend_notices: store.Table<(
    Text,
    Text,
  ), Private<FriendNotice>, store.InMemory, FriendNoticeIndexes> = store.Table(),

  // A wait ends as its room begins, but its row stays until a change comes across it.
  pub waits: store.Table<WaitKey, Wait, store.InMemory, WaitIndexes> = store.Table(),
  pub last_wait_number: Int = 0,

  // Who last sent each member an invitation, by the member's id. Earlier releases didn't record it.
  pub inviters: store.Table<Text, Text> = store.Table(),
}

pub State is store.Tables

pub fn State.is_family_disabled(self, child: Child) -> Bool { @former_families.has(child.guardian_id) }

// Whether a room is as it's saved, and wasn't made up.
pub spec fn State.has_room(self, room: Room) -> Bool {
  any id: Text { @rooms.row(id) == room }
}

// The rooms that a child is or was signed up for, with their ids.
pub fn State.rooms_of(self, child_id: Str) -> List<(Text, Room)> {
  claim every (id, room) in result { @rooms.row(id) == room and room.children.has(child_id) }
  claim every id: Text {
    if @rooms.row(id) is some(room) and room.children.has(child_id) { result.has((id, room)) }
  }

  claim result.is_empty()
    or any id: Text { @rooms.row(id) is some(room) and room.children.has(child_id) }

  @rooms.all_with_key(it => it.child, child_id).to_list()
}

// The same, without those that are over.
pub fn State.coming_rooms_of(self, child_id: Str, now: Moment) -> List<(Text, Room)> {
  @rooms_of(child_id).filter(((_, room)) => not room.is_over(now))
}

// A child's rooms again, with just those that end on this day.
pub fn State.rooms_ending_on(self, child_id: Str, day: Int) -> List<(Text, Room)> {
  claim every (id, room) in result { @rooms.row(id) == room and room.children.has(child_id) }
  claim every id: Text {
    if @rooms.row(id) is some(room)
        and room.children.has(child_id)
        and day_of(room.plan.ends()) == day {
      result.has((id, room))
    }
  }

  @rooms.all_with_key(it => it.child_day, (child_id, day)).to_list()
}

// The ids of the rooms that someone hosts, and that aren't over.
pub fn State.coming_rooms_hosted_by(self, host_id: Str, now: Moment) -> List<Text> {
  claim every id: Text {
    result.has(id)
      == (@rooms.row(id) is some(room) and room.host_id == host_id and now < room.plan.ends())
  }

  @rooms
    .all_with_key(it => it.host, host_id)
    .to_list()
    .filter(((_, room)) => not room.is_over(now))
    .map(((id, _)) => copy id)
}

pub fn State.waits_of(self, child_id: Str) -> List<WaitKey> {
  claim every key: WaitKey {
    result.has(key) == (key.0 == child_id and @waits.row(key) is not none)
  }

  @waits.keys_in(:under(child_id))
}

pub fn State.waits_for(self, room_id: Str) -> List<WaitKey> {
  claim every key: WaitKey {
    result.has(key) == (key.1 == room_id and @waits.row(key) is not none)
  }

  @waits.all_with_key(it => it.room, room_id).keys()
}

pub fn State.count_waiting(self, room_id: Str) -> Int { @waits.count_by(it => it.room, room_id) }

// The first on a room's list has turn 1.
pub fn State.turn_of(self, wait: Wait, room_id: Str) -> Int {
  @waits.all_with_key(it => it.room, room_id).values().count(other => other.number <= wait.number)
}

pub const database = saved_state.Database<State>.new()

// Users sign in with an email address that they've shown is theirs. Their session is in a cookie.
pub const store_options: saved_state.Options = saved_state.Options {
  members: members.Options {
    token_transport: :cookie,
    names: :confirmed_emails,
    // So that an admin who leaves can be removed by another. Any admin can then demote or disable
    // the rest.
    top_role: Role.admin.rank,
  },
}

pub State is saved_state.Stored {
  keeps_members = true
  keeps_jobs = true
  staff_role = Role.host.rank  // The lowest rank for an export that takes `Staff`.

  fn add_to_change(before: State, edit after: State, edit tx: saved_state.Tx) {
    // This splits the proof of the rules in two: each mutation keeps them, and then so does this.
    proved require tx.skips_proof or waiting_lists.is_ready_to_follow(before, after, tx)

    waiting_lists.follow_change(before, edit after, edit tx)
  }

  // This runs after every change, whichever mutation, job or sign-up made it. If a rule is broken,
  // nothing is saved. state.tests breaks each one on purpose.
  fn rules(before: State, after: State, edit tx: saved_state.Tx) {
    State {
      names,
      children,
      approvals,
      rooms,
      directions,
      former_families,
      notices,
      friend_notices,
      waits,
      last_wait_number,
      inviters,
    } = after

    only_own_name = names.all_changes(before.names, (member_id, _, _) => member_id == tx.user_id)
    kept_names = tx.keeps_rule(
      "only a host can set someone else's name",
      only_own_name or tx.role >= Role.host.rank,
    )
    proved require kept_names

    names_are_plain = names.all_changes(before.names, (_, was, name) => {
      name == was or name is not some(given) or is_plain(given)
    }) and children.all_new_values(before.children, child => child.nickname, it => is_plain(it))

    kept_plain = tx.keeps_rule("a new name can't disrupt the text around it", names_are_plain)
    proved require kept_plain

    titles_are_plain =
      rooms.all_changes(before.rooms, (_, was, room) => room_rules.new_title_is_plain(was, room))
    kept_titles = tx.keeps_rule("a new title can't disrupt the text around it", titles_are_plain)
    proved require kept_titles

    no_departures = former_families.all_changes(before.former_families, (_, _, _) => false)
    kept_departures =
      tx.keeps_rule("only an admin shuts a family out", no_departures or tx.role >= Role.admin.rank)
    proved require kept_departures

    only_own_children = children.all_old_rows(
      before.children,
      child => child.guardian_id == tx.user_id,
    )
      and children.all_new_values(
        before.children,
        child => child.guardian_id,
        id => id == tx.user_id,
      )
    kept_own_children =
      tx.keeps_rule("only a child's guardian adds, edits or removes them", only_own_children)
    proved require kept_own_children

    only_own_approvals = approvals.all_changes(before.approvals, ((child_id, _), _, _) => {
      before.children.get(child_id)?.guardian_id == tx.user_id
    })

    kept_own_approvals =
      tx.keeps_rule("guardians change approvals only for their own children", only_own_approvals)
    proved require kept_own_approvals

    only_host_plans = rooms.all_changes(
      before.rooms,
      (_, was, room) => room_rules.only_host_plans(tx, was, room),
    )
      and directions.all_changes(before.directions, (id, _, _) => {
        room = before.rooms.get(id) else rooms.get(id) else return false
        room_rules.is_in_charge(tx, room)
      })

    kept_plans = tx.keeps_rule("only its host or an admin plans or cancels a room", only_host_plans)
    proved require kept_plans

    activity_stays =
      rooms.all_changes(before.rooms, (_, was, room) => room_rules.activity_stays(was, room))
    kept_activity =
      tx.keeps_rule("the activity doesn't change while anyone is signed up", activity_stays)
    proved require kept_activity

    joins_keep_activity = rooms.all_changes(
      before.rooms,
      (_, was, room) => room_rules.joining_keeps_activity(after, was, room),
    )
    kept_joins = tx.keeps_rule("joining never takes away the planned activity", joins_keep_activity)
    proved require kept_joins

    own_sign_ups = rooms.all_changes(
      before.rooms,
      (id, was, room) => room_rules.only_guardian_signs_up(before, tx, id, was, room),
    )
    kept_sign_ups =
      tx.keeps_rule("only their guardian signs a child up, before the end", own_sign_ups)
    proved require kept_sign_ups

    fair_removals = rooms.all_changes(
      before.rooms,
      (id, was, room) => room_rules.only_guardian_or_host_takes_out(
        before, after, tx, id, was, room,
      ),
    )
    kept_removals =
      tx.keeps_rule("only their guardian or the host takes a child out", fair_removals)
    proved require kept_removals

    no_clashes = rooms.all_changes(
      before.rooms,
      (id, was, room) => room_rules.nobody_is_double_booked(after, tx.now, id, was, room),
    )
    kept_apart = tx.keeps_rule("no child is in two rooms at the same time", no_clashes)
    proved require kept_apart

    past_stays = rooms.all_changes(
      before.rooms,
      (_, was, room) => room_rules.past_stays(after, tx.now, was, room),
    )
      and directions.all_changes(before.directions, (id, _, _) => {
        before.rooms.get(id) is not some(was) or tx.now < was.plan.ends()
      })

    kept_past = tx.keeps_rule("a room that's over stays as it was", past_stays)
    proved require kept_past

    ends_in_time = rooms.all_changes(
      before.rooms,
      (_, was, room) => room_rules.only_time_ends_it(tx.now, was, room),
    )
    kept_running = tx.keeps_rule("no change makes a room be over", ends_in_time)
    proved require kept_running

    former_stay_out = rooms.all_changes(
      before.rooms,
      (_, was, room) => room_rules.no_former_child_joins(after, was, room),
    )
      and former_families.all_changes(before.former_families, (id, _, since) => {
        since is none or room_rules.has_no_coming_room(after, tx.now, id)
      })

    kept_out = tx.keeps_rule("a disabled family has no child in a coming room", former_stay_out)
    proved require kept_out

    hosts_are_present = rooms.all_changes(
      before.rooms,
      (_, was, room) => room_rules.no_former_host_sets_up(after, was, room),
    )
      and former_families.all_changes(before.former_families, (id, _, since) => {
        since is none or room_rules.hosts_no_coming_room(after, tx.now, id)
      })

    kept_hosted = tx.keeps_rule("nobody who is disabled is left with a room", hosts_are_present)
    proved require kept_hosted

    // A proof doesn't know that a change starts with no new roles, so this one is only guarded.
    hosts_keep_rank = tx.members.new_roles().all(given => {
      given.role >= Role.host.rank or room_rules.hosts_no_coming_room(after, tx.now, given.id)
    })

    tx.guard_rule("nobody who is made a guardian is left with a room", hosts_keep_rank)

    // This can't see what a role was before, so it leaves out an admin who is made a host.
    invitations_end = tx.members.new_roles().all(given => {
      given.role >= Role.host.rank or has_no_invitation(after, tx.members, given.id)
    })
      and former_families.all_changes(before.former_families, (id, _, since) => {
        since is none or has_no_invitation(after, tx.members, id)
      })

    tx.guard_rule(
      "nobody who is disabled or made a guardian is left with an invitation",
      invitations_end,
    )

    senders_are_true = inviters.all_changes(before.inviters, (id, _, sender_id) => {
      if sender_id is none { tx.members.get(id) is none } else { sender_id == tx.user_id }
    })

    tx.guard_rule("an invitation belongs to whoever sent it last", senders_are_true)

    only_own_notices = notices.all_changes(
      before.notices,
      ((family_id, _), was, _) => was is none or family_id == tx.user_id,
    )
    kept_notices = tx.keeps_rule("only the family that got a notice dismisses it", only_own_notices)
    proved require kept_notices

    all_are_told = children.all_changes(
      before.children,
      (id, was, child) => notice_rules.families_are_told(after, id, was, child),
    )
    kept_told = tx.keeps_rule("a family is told of an approved child's new details", all_are_told)
    proved require kept_told

    old_details_stay = friend_notices.all_changes(
      before.friend_notices,
      ((family_id, id), _, _) => {
        notice_rules.old_details_stay(before, after, tx.user_id, family_id, id)
      },
    )

    kept_details = tx.keeps_rule(
      "a notice keeps the old details until its family dismisses it",
      old_details_stay,
    )
    proved require kept_details

    only_own_waits = waits.all_changes(before.waits, ((child_id, _), _, wait) => {
      wait is none or before.children.get(child_id)?.guardian_id == tx.user_id
    })

    kept_own_waits =
      tx.keeps_rule("only a child's guardian starts or changes their wait", only_own_waits)
    proved require kept_own_waits

    turns_stay = last_wait_number >= before.last_wait_number
      and waits.all_changes(
        before.waits,
        (_, was, wait) => wait_rules.keeps_its_turn(before, after, was, wait),
      )
    kept_turns = tx.keeps_rule("a waiting list is in the order that they asked", turns_stay)
    proved require kept_turns

    waits_are_few = waits.all_changes(before.waits, ((child_id, _), was, _) => {
      was is not none or waits.count_under(child_id) <= max_waits
    })

    tx.guard_rule("a child waits for ten rooms at most", waits_are_few)

    waits_end = wait_rules.all_end_in_time(before, after, tx.now)
    tx.guard_rule("a wait ends with its room, its child or their family", waits_end)

    waits_stay = waits.all_changes(before.waits, (key, _, wait) => {
      wait is not none
        or before.children.get(key.0)?.guardian_id == tx.user_id
        or wait_rules.has_run_its_course(before, after, tx.now, key)
    })

    kept_waiting = tx.keeps_rule("only a child's guardian stops their wait", waits_stay)
    proved require kept_waiting

    // The rules above look at just the rows that changed. This shows that that's enough.
    if not tx.skips_proof {
      proved require if room_rules.all_are_apart(before, tx.now) {
        room_rules.all_are_apart(after, tx.now)
      }

      proved require if room_rules.all_are_watched_over(before, tx.now) {
        room_rules.all_are_watched_over(after, tx.now)
      }
    }
  }

  // A release also tests these on the rows that it starts with.
  fn invariants(before: State, after: State, edit checks: saved_state.Checks) {
    State { children, approvals, rooms, .. } = after
    all_are_in_club = rooms.all_changes(
      before.rooms,
      (_, was, room) => room_rules.only_club_children_join(after, was, room),
    )
      and children.all_changes(before.children, (id, _, child) => {
        child is not none or after.rooms_of(id).is_empty()
      })

    kept_in_club =
      checks.keeps_rule("a room has only children who are in the club", all_are_in_club)
    proved require kept_in_club

    approvals_go = children.all_changes(before.children, (id, _, child) => {
      child is not none or approvals.count_under(id) == 0
    })

    kept_erased = checks.keeps_rule("a removed child's approvals are erased", approvals_go)
    proved require kept_erased

    // Otherwise one family could fill the store, by adding and removing children.
    family_forgets = children.all_changes(before.children, (id, was, child) => {
      if child is not none { return true }
      removed = was else return true
      children
        .all_with_key(it => it.guardian, removed.guardian_id)
        .keys()
        .all(sibling_id => not approvals.has((sibling_id, id)))
    })

    kept_forgotten =
      checks.keeps_rule("a family keeps no approval of a child whom it removed", family_forgets)
    proved require kept_forgotten

    // A proof starts from any rows at all, so it has to allow for a repeat that was already there.
    one_place_each = rooms.all_changes(before.rooms, (_, was, room) => {
      room_rules.has_repeat(was) or not room_rules.has_repeat(room)
    })

    kept_places = checks.keeps_rule("a child is in a room only once", one_place_each)
    proved require kept_places
  }
}

// This doesn't ask invitations.stet, or one slip there would get past the withdrawal and the rule.
fn has_no_invitation(db: State, everyone: members.Members, sender_id: Str) -> Bool {
  db.inviters.all().keys().all(id => {
    db.inviters.get(id) != sender_id or everyone.get(id)?.invited != true
  })
}
