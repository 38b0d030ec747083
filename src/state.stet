// What the server saves. Rows are held in memory, and each change is synced to a log on disk before
// the reply is sent. The rules that every change has to pass are in rules/, by subject.
part state/indexes, state/lookups

import server/members
import server/private_rows { Private }
import server/saved_state
import server/store
import ../share/activity { Activity }
import ../share/profile { AgeGroup, Animal }
import ../share/roles { Role }
import ./answers { Answers }
import ./rules/brief_rules
import ./rules/child_rules
import ./rules/departure_rules
import ./rules/invitation_rules
import ./rules/name_rules
import ./rules/notice_rules
import ./rules/room_rules
import ./rules/wait_rules
import ./waiting_lists

// A form shows the message that follows each `where`.
pub type UserName = Text
  where not it.is_blank() and it.char_count() <= 100, "Enter a name of up to 100 characters."

pub type Nickname = Text
  where not it.is_blank() and it.char_count() <= 20, "Enter a nickname of up to 20 characters."

pub data Child { guardian_id: Text, nickname: Nickname, animal: Animal, age_group: AgeGroup }

pub type Title = Text
  where not it.is_blank() and it.char_count() <= 60, "Enter a name of up to 60 characters."

pub type Note = Text where it.char_count() <= 500, "Keep this to 500 characters."
pub type Minutes = Int where 15 <= it <= 240, "A room lasts from 15 to 240 minutes."
pub type Places = Int where 2 <= it <= 10, "A room has from 2 to 10 places."

pub data Plan {
  title: Title,
  about: Note,
  activity: Activity,
  starts: Moment,
  minutes: Minutes,
  places: Places,
}

pub fn Plan.ends(self) -> Moment {
  // A Moment stops at 2^59 microseconds, which is some 18,000 years from now.
  claim result.micros() == min(@starts.micros() + @minutes * 60_000_000, 1 << 59)

  @starts + 1m * @minutes
}

pub fn Plan.is_moved_from(self, earlier: Plan) -> Bool {
  @starts != earlier.starts or @minutes != earlier.minutes
}

// `children` has the ids of those who are signed up, in the order that they joined.
pub data Room { host_id: Text, plan: Plan, children: List<Text> = [] }
  where children.size <= plan.places

pub fn Room.has_begun(self, now: Moment) -> Bool { @plan.starts <= now }

pub fn Room.is_over(self, now: Moment) -> Bool { @plan.ends() <= now }

pub fn Room.without(self, child_id: Str) -> Room {
  claim room_rules.has_repeat(self) or not room_rules.has_repeat(result)

  Room { ..self, children: @children.filter(id => id != child_id) }
}

pub const max_waits = 10

// A child's place on a room's waiting list. Numbers go up across the whole club, so they would tell
// of other families' waits, and are never shown. `gives_up` has the ids of the rooms that the
// guardian would give up for it.
pub data Wait { number: Int, gives_up: List<Text> = [] }

// A child's id and then a room's.
pub type WaitKey = (Text, Text)

pub type RoomEvent =
  | taken_out
  | moved
  | canceled
  | moved_while_waiting
  | canceled_while_waiting
  | new_activity_while_waiting
  | got_place
  | gave_up

// A notice keeps the names that it needs, since it can outlast the room and the child.
pub data Notice { sent: Moment, event: RoomEvent, by_id: Text, nickname: Text, room_title: Text }

// What other families go by when they approve a child.
pub data Description { nickname: Text, age_group: AgeGroup }

pub fn Child.description(self) -> Description {
  Description { nickname: @nickname, age_group: @age_group }
}

// A child's description has changed. `revision`, `sent` and `latest` are from the last such change.
pub data FriendNotice {
  revision: Text,
  sent: Moment,
  guardian_id: Text,
  was: Description,
  latest: Description,
}

pub type State {
  // By user id. Show these to others, and not email addresses.
  pub names: store.Table<Text, UserName> = store.Table(),
  pub children: store.Table<Text, Child, store.InMemory, ChildIndexes> = store.Table(),  // by id

  // By a child's id and then a friend's. Each pair has two rows, one from each family.
  pub approvals: store.Table<(Text, Text), Private<Answers>> = store.Table(),
  pub rooms: store.Table<Text, Room, store.InMemory, RoomIndexes> = store.Table(),  // by id

  // How to get into each room. The room's id is both the key and the owner.
  pub directions: store.Table<Text, Private<Note>> = store.Table(),

  // When each disabled account was disabled, by its id.
  pub former_families: store.Table<Text, Moment> = store.Table(),

  // By a guardian's id, and then the notice's.
  pub notices: store.Table<(Text, Text), Private<Notice>> = store.Table(),

  // By a guardian's id, and then that of the child whom it's about.
  pub friend_notices: store.Table<(
    Text,
    Text,
  ), Private<FriendNotice>, store.InMemory, FriendNoticeIndexes> = store.Table(),

  // A wait ends as its room begins, but its row stays until a change comes across it.
  pub waits: store.Table<WaitKey, Wait, store.InMemory, WaitIndexes> = store.Table(),
  pub last_wait_number: Int = 0,

  // Who last sent each member an invitation, by the member's id. Earlier releases didn't record it.
  pub inviters: store.Table<Text, Text> = store.Table(),
}

pub State is store.Tables

pub const database = saved_state.Database<State>.new()

// Users sign in with an email address that they've shown is theirs. Their session is in a cookie.
pub const store_options: saved_state.Options = saved_state.Options {
  members: members.Options {
    token_transport: :cookie,
    names: :confirmed_emails,
    // So that an admin who leaves can be removed by another. Any admin can then demote or disable
    // the rest.
    top_role: Role.admin.rank,
  },
}

pub State is saved_state.Stored {
  keeps_members = true
  keeps_jobs = true
  staff_role = Role.host.rank  // The lowest rank for an export that takes `Staff`.

  fn add_to_change(before: State, edit after: State, edit tx: saved_state.Tx) {
    // This splits the proof of the rules in two: each mutation keeps them, and then so does this.
    proved require tx.skips_proof or waiting_lists.is_ready_to_follow(before, after, tx)

    waiting_lists.follow_change(before, edit after, edit tx)
  }

  // This runs after every change, whichever mutation, job or sign-up made it. If a rule is broken,
  // nothing is saved. state.tests breaks each one on purpose.
  fn rules(before: State, after: State, edit tx: saved_state.Tx) {
    // A new table won't compile until it's listed here, as a reminder to give it rules.
    State {
      names: _,
      children: _,
      approvals: _,
      rooms: _,
      directions: _,
      former_families: _,
      notices: _,
      friend_notices: _,
      waits: _,
      last_wait_number: _,
      inviters: _,
    } = after

    brief_rules.check(before, after, edit tx)
    name_rules.check(before, after, edit tx)
    child_rules.check(before, after, edit tx)
    room_rules.check(before, after, edit tx)
    departure_rules.check(before, after, edit tx)
    invitation_rules.check(before, after, edit tx)
    notice_rules.check(before, after, edit tx)
    wait_rules.check(before, after, edit tx)

    // The rules above look at just the rows that changed. This shows that that's enough.
    if not tx.skips_proof {
      proved require if room_rules.all_are_apart(before, tx.now) {
        room_rules.all_are_apart(after, tx.now)
      }

      proved require if departure_rules.all_are_watched_over(before, tx.now) {
        departure_rules.all_are_watched_over(after, tx.now)
      }
    }
  }

  // A release also tests these on the rows that it starts with.
  fn invariants(before: State, after: State, edit checks: saved_state.Checks) {
    room_rules.check_invariants(before, after, edit checks)
    child_rules.check_invariants(before, after, edit checks)

    // The same goes for these. Without a line of this kind here, and in `rules`, those in rules/
    // would have to hold of any two states, and not just of what the mutations do (stet doc 18.2).
    proved require if checks.have_passed() and room_rules.all_are_members(before) {
      room_rules.all_are_members(after)
    }
  }
}
