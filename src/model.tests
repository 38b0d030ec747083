// Three families, a host and an admin take random steps while the clock runs. Whether each is
// accepted, and what everyone is then shown, is compared with a plain model of NOTES.md, which
// shares no code with the server.
import calls { Seen }
import server/scenarios { Checkpoint, TestClient, checkpoint, kill, set_peer, start, wait }
import ../share/activity { Activity }
import ../share/profile { AgeGroup }
import ./approvals { SeenFriend }
import ./children { Profile }
import ./friend_notices
import ./hosting { Details }
import ./main { play }
import ./notices
import ./prospects { Fit, Prospect }
import ./rooms { Link, RoomInFull, Stage }
import ./state { Description, RoomEvent }
import ./waits
import ./helpers/accounts {
  bring_back, disable, email_of, enable, id_of, new_host, send_away, signed_in,
}
import ./helpers/friendships { agree, approving_as_seen, withdraw }
import ./helpers/kids { Kid, add_child, describe, kid, remove_child }
import ./helpers/playrooms {
  Planned, cancel_room, castle, in_march, leave_room, open_room, replan, sign_up, taking_out,
  waiting,
}

type Who = Int where 0 <= it <= 3
type Family = Int where 0 <= it <= 2
type Which = Int where 0 <= it <= 2
type Few = Int where 1 <= it <= 4

// Times are counted in half hours from 09:00.
type Change = activity(Activity) | starts(Few) | length(Few) | one_place_less | one_place_more

type Detail = nickname | age_group | animal

// `replace` removes a child, and adds a new one to the same family. `wait` says whether the
// child would give up their other rooms. `late_yes` is from a screen that has missed that many of
// the family's last noes for the pair.
type Step =
  | join(Who, Which)
  | answer(Who, Who, Activity, Bool)
  | late_yes(Who, Who, Activity, Few)
  | half_hour
  | replan(Which, Change)
  | leave(Who, Which)
  | take_out(Who, Which)
  | disable_or_enable(Family)
  | replace(Who)
  | describe(Who, Detail)
  | dismiss_about(Who, Family)
  | wait(Who, Which, Bool)
  | stop_waiting(Who, Which)
  | cancel(Which)
  | restart

const guardians: [Str] = ["Ann", "Bo", "Cy"]

// The first two children are brother and sister.
fn family_of(child: Int) -> Int { max(child - 1, 0) }

// ## The model

data ModelRoom {
  title: Text,
  activity: Activity,
  starts: Int,
  length: Int = 2,
  places: Int = 3,
  inside: List<Int> = [],
  is_canceled: Bool = false,
}

fn ModelRoom.ends(self) -> Int { @starts + @length }

// `child` is none once they've been removed.
data ModelFriendNotice { family: Int, child: Int?, was: (Text, AgeGroup), latest: (Text, AgeGroup) }

// `gives_up` has rooms' titles.
data ModelWait { child: Int, which: Int, gives_up: List<Text> }

// A place whose mail hasn't gone yet. `gave_up` has rooms' titles.
data ModelPlace { child: Int, title: Text, gave_up: List<Text> }

data ModelMail { family: Int, subject: Text, has_directions: Bool, gave_up: List<Text> }

// Everything is approved unless it's in `refused`. `notices` has the newest first, and `noes` and
// `waits` the oldest.
data Model {
  rooms: List<ModelRoom>,
  now: Int = 0,
  refused: List<(Int, Int, Activity)> = [],
  noes: List<(Int, Int, Activity)> = [],
  disabled: List<Int> = [],
  notices: List<(Int, RoomEvent)> = [],
  profiles: List<Profile> = ["Mia", "Max", "Leo", "Zoe"].map(first_profile),
  friend_notices: List<ModelFriendNotice> = [],
  waits: List<ModelWait> = [],
  unmailed: List<ModelPlace> = [],
}

fn Model.said_yes(self, child: Int, friend: Int, activity: Activity) -> Bool {
  not @refused.has((child, friend, activity))
}

fn Model.noes_for(self, child: Int, friend: Int) -> List<Activity> {
  @noes.filter(it => it.0 == child and it.1 == friend).map(it => it.2)
}

fn Model.allows(self, group: [Int], activity: Activity) -> Bool {
  not @refused.any(
    ((child, friend, what)) => what == activity and group.has(child) and group.has(friend)
  )
}

fn Model.is_coming(self, room: ModelRoom) -> Bool { not room.is_canceled and @now < room.ends() }

fn Model.is_paused(self, room: ModelRoom) -> Bool {
  @is_coming(room) and not @allows(room.inside, room.activity)
}

fn Model.further(self, room: ModelRoom) -> List<Activity> {
  if not @is_coming(room) or @is_paused(room) { return [] }
  Activity.all.filter(it => it != room.activity and @allows(room.inside, it))
}

// The titles of the child's other rooms that share a half hour with this one.
fn Model.clashes(self, child: Int, room: ModelRoom) -> List<Text> {
  var titles = List<Text>()
  for other in @rooms {
    if other.title == room.title or not other.inside.has(child) or not @is_coming(other) {
      continue
    }

    for time in room.starts..room.ends() {
      if other.starts <= time < other.ends() { titles.push(other.title) }
    }
  }

  titles
}

fn Model.can_join(self, child: Int, room: ModelRoom) -> Bool {
  @is_coming(room)
    and @clashes(child, room).is_empty()
    and room.inside.size < room.places
    and @allows(room.inside + [child], room.activity)
}

fn Model.is_signed_in(self, child: Int) -> Bool { not @disabled.has(family_of(child)) }

fn Model.tell(edit self, told: [Int], event: RoomEvent) {
  for child in told { @notices.insert(0, (family_of(child), event)) }
}

fn Model.line(self, which: Int) -> List<Int> {
  @waits.filter(it => it.which == which).map(it => it.child)
}

// The titles of the rooms that the child would leave on getting the place now.
fn Model.given_up(self, held: ModelWait) -> List<Text> {
  @rooms
    .filter(it => @now < it.starts and held.gives_up.has(it.title))
    .map(it => copy it.title)
    .filter(title => @clashes(held.child, @rooms[held.which]).has(title))
}

// The club as it would be once the child had left them.
fn Model.after_giving_up(self, held: ModelWait) -> Model {
  var later = copy self
  for edit room in later.rooms {
    if @given_up(held).has(room.title) { room.inside.retain(it => it != held.child) }
  }

  later
}

// What follows every step. It tries every wait in the club, from the oldest, after each place.
fn Model.serve_waits(edit self) {
  for which in 0..=2 {
    if @rooms[which].is_canceled { @tell(@line(which), :canceled_while_waiting) }
  }

  @waits = @waits.filter(it => {
    @is_signed_in(it.child) and not @rooms[it.which].is_canceled and @now < @rooms[it.which].starts
  })

  while @waits.find_where(it => @after_giving_up(it).can_join(it.child, @rooms[it.which]))
      is some(at) {
    held = @waits.remove(at)
    @note_place(held.child, copy @rooms[held.which].title, @given_up(held))
    for _ in @given_up(held) { @tell([held.child], :gave_up) }
    @rooms = @after_giving_up(held).rooms
    @rooms[held.which].inside.push(held.child)
    @tell([held.child], :got_place)
  }
}

fn Model.note_place(edit self, child: Int, title: Text, given_up: [Text]) {
  on_the_way = @unmailed
    .filter(it => it.child == child and given_up.has(it.title))
    .flat_map(it => copy it.gave_up)
  @unmailed.retain(it => it.child != child or it.title != title)
  @unmailed.push(ModelPlace { child, title, gave_up: on_the_way + given_up })
}

// The mails that go out if the relay is up.
fn Model.send_mail(edit self) -> List<ModelMail> {
  var sent = List<ModelMail>()
  for place in replace(edit @unmailed, []) {
    own_rooms = @rooms.filter(it => not it.is_canceled and it.inside.has(place.child))
    room = own_rooms.first_where(it => it.title == place.title) else continue
    if not @is_signed_in(place.child) { continue }
    sent.push(ModelMail {
      family: family_of(place.child),
      subject: "{@profiles[place.child].nickname} has a place in {room.title}",
      has_directions: @is_coming(room) and not @is_paused(room),
      gave_up: @rooms
        .filter(it => place.gave_up.has(it.title) and not own_rooms.has(it))
        .map(it => copy it.title),
    })
  }

  sent
}

fn first_profile(nickname: Str) -> Profile {
  Profile { nickname, animal: :fox, age_group: :seven_to_nine }
}

// Doing this twice changes it back.
fn redescribed(profile: Profile, detail: Detail) -> Profile {
  Profile { nickname, animal, age_group } = profile
  match detail {
    :nickname => Profile { ..profile, nickname: nickname.strip_suffix("!") else nickname + "!" }
    :age_group => Profile {
      ..profile,
      age_group: if age_group is :teen { :seven_to_nine } else { :teen },
    }
    :animal => Profile { ..profile, animal: if animal is :fox { :owl } else { :fox } }
  }
}

fn Model.tell_of_change(edit self, child: Int, was: (Text, AgeGroup), latest: (Text, AgeGroup)) {
  for family in 0..=2 {
    has_yes = [0, 1, 2, 3].any(own => {
      family_of(own) == family and Activity.all.any(activity => @said_yes(own, child, activity))
    })

    if @friend_notices.find_where(it => it.family == family and it.child == child) is some(at) {
      @friend_notices[at].latest = latest
    } else if has_yes and family != family_of(child) {
      @friend_notices.push(ModelFriendNotice { family, child, was, latest })
    }
  }
}

fn changed(room: ModelRoom, change: Change) -> ModelRoom {
  match change {
    :activity(activity) => ModelRoom { ..room, activity }
    :starts(starts) => ModelRoom { ..room, starts }
    :length(length) => ModelRoom { ..room, length }
    :one_place_less => ModelRoom { ..room, places: max(room.places - 1, 2) }
    :one_place_more => ModelRoom { ..room, places: min(room.places + 1, 10) }
  }
}

// Returns whether the step is accepted.
fn Model.apply(edit self, step: Step) -> Bool {
  match step {
    :join(child, which) => {
      room = copy @rooms[which]
      if not @is_signed_in(child) or room.is_canceled { return false }
      if room.inside.has(child) { return true }
      if not @can_join(child, room) { return false }
      @rooms[which].inside.push(child)
    }
    :answer(child, friend, activity, is_yes) => {
      if not @is_signed_in(child) or child == friend { return false }
      var answered: List<(Int, Int, Activity)> = [(child, friend, activity)]
      if family_of(child) == family_of(friend) { answered.push((friend, child, activity)) }
      @refused.retain(it => not answered.has(it))
      if not is_yes {
        @refused.extend(answered)
        @noes.extend(answered)
      }
    }
    :late_yes(child, friend, activity, missed) => {
      noes = @noes_for(child, friend)
      if noes[max(noes.size - missed, 0)..].has(activity) { return false }
      return @apply(:answer(child, friend, activity, true))
    }
    :half_hour => @now += 1
    :replan(which, change) => {
      was = copy @rooms[which]
      room = changed(was, change)
      is_fair = @is_coming(was)
        and @is_coming(room)
        and (room.starts == was.starts or room.starts > @now)
        and (room.activity == was.activity or room.inside.is_empty())
        and room.inside.size <= room.places
        and room.inside.all(child => @clashes(child, room).is_empty())
      if not is_fair { return false }
      if (room.starts, room.length) != (was.starts, was.length) {
        @tell(room.inside, :moved)
        @tell(@line(which), :moved_while_waiting)
      }

      if room.activity != was.activity {
        @tell(@line(which), :new_activity_while_waiting)
        @waits.retain(it => it.which != which)
      }

      @rooms[which] = room
    }
    :leave(child, which) => {
      if not @is_signed_in(child) or not @is_coming(@rooms[which]) { return false }
      @rooms[which].inside.retain(it => it != child)
    }
    :take_out(child, which) => {
      if not @is_coming(@rooms[which]) { return false }
      if @rooms[which].inside.has(child) { @tell([child], :taken_out) }
      @rooms[which].inside.retain(it => it != child)
    }
    :disable_or_enable(family) if @disabled.has(family) => @disabled.retain(it => it != family)
    :disable_or_enable(family) => {
      @disabled.push(family)
      for child in 0..=3 {
        if family_of(child) != family { continue }
        for which in 0..=2 { _ = @apply(:take_out(child, which)) }
      }
    }
    :replace(child) => {
      if not @is_signed_in(child) { return false }
      for edit room in @rooms { room.inside.retain(it => it != child) }
      @noes.retain(it => it.0 != child and it.1 != child)
      @waits.retain(it => it.child != child)
      @unmailed.retain(it => it.child != child)
      @profiles[child] = first_profile("New {child}")
      for edit notice in @friend_notices {
        if notice.child == child { notice.child = none }
      }

      for other in 0..=3 {
        if other == child { continue }
        for activity in Activity.all {
          @refused.extend([(child, other, activity), (other, child, activity)])
        }
      }
    }
    :describe(child, detail) => {
      if not @is_signed_in(child) { return false }
      (was, profile) = (copy @profiles[child], redescribed(@profiles[child], detail))
      if detail is not :animal {
        @tell_of_change(child, (was.nickname, was.age_group), (profile.nickname, profile.age_group))
      }

      @profiles[child] = profile
    }
    :dismiss_about(child, family) => {
      if @disabled.has(family) { return false }
      @friend_notices.retain(it => it.family != family or it.child != child)
    }
    :wait(child, which, is_giving_up) => {
      if @apply(:join(child, which)) { return true }
      room = copy @rooms[which]
      if not @is_signed_in(child) or room.is_canceled or room.starts <= @now { return false }
      gives_up: List<Text> = if is_giving_up { @clashes(child, room) } else { [] }
      match @waits.find_where(it => it.child == child and it.which == which) {
        some(at) => @waits[at].gives_up = gives_up
        none => @waits.push(ModelWait { child, which, gives_up })
      }
    }
    :stop_waiting(child, which) => {
      if not @is_signed_in(child) { return false }
      @waits.retain(it => it.child != child or it.which != which)
    }
    :cancel(which) => {
      room = copy @rooms[which]
      if not @is_coming(room) { return false }
      @tell(room.inside, :canceled)
      @rooms[which].is_canceled = true
    }
    :restart => {}
  }

  true
}

// ## The same steps on the server

data Club { host: TestClient, kids: List<Kid>, room_ids: List<Text> }

fn details_of(room: ModelRoom) -> Details {
  ModelRoom { title, activity, starts, length, places, .. } = room
  Details {
    ..castle(),
    title,
    activity,
    starts: in_march(1, "09:00") + 30m * starts,
    minutes: 30 * length,
    places,
  }
}

fn Club.ids(self, group: [Int]) -> List<Text> { group.map(it => copy @kids[it].id) }

fn Club.planned(self, model: Model, which: Int) -> Planned {
  Planned { id: @room_ids[which], details: details_of(model.rooms[which]) }
}

fn Club.answer(
  self,
  model: Model,
  child: Int,
  friend: Int,
  activity: Activity,
  is_yes: Bool,
  missed: Int,
) {
  if not is_yes { return withdraw(@kids[child], @kids[friend], [activity]) }
  Profile { nickname, age_group, .. } = model.profiles[friend]
  seen = SeenFriend {
    id: @kids[friend].id,
    description: Description { nickname, age_group },
    no_count: max(model.noes_for(child, friend).size - missed, 0),
  }

  @kids[child].guardian.send(approving_as_seen(@kids[child], [seen], [activity]))
}

// `model` is as it was before the step, which is what the person's screen would have shown.
fn Club.send(edit self, step: Step, model: Model) {
  match step {
    :join(child, which) => sign_up(@kids[child], @planned(model, which))
    :answer(child, friend, activity, is_yes) => @answer(model, child, friend, activity, is_yes, 0)
    :late_yes(child, friend, activity, missed) =>
      @answer(model, child, friend, activity, true, missed)
    :half_hour => wait(30m)
    :replan(which, change) =>
      replan(@host, @planned(model, which), details_of(changed(model.rooms[which], change)))
    :leave(child, which) => leave_room(@kids[child], @planned(model, which))
    :take_out(child, which) => {
      room = model.rooms[which]
      inside = room.inside.map(it => copy @kids[it])
      @host.send(taking_out(@kids[child], @planned(model, which), inside, model.is_paused(room)))
    }
    :disable_or_enable(family) => {
      if not model.disabled.has(family) { return disable(guardians[family]) }
      enable(guardians[family])
      guardian = signed_in(guardians[family])
      for child in 0..=3 {
        if family_of(child) == family { @kids[child].guardian = guardian }
      }
    }
    :replace(child) => {
      remove_child(@kids[child])
      @kids[child].id = add_child(@kids[child].guardian, "New {child}")
    }
    :describe(child, detail) => describe(@kids[child], redescribed(model.profiles[child], detail))
    :dismiss_about(child, family) => {
      guardian = @kids[family + 1].guardian
      for notice in guardian.send(Server.friend_notices.mine()) {
        if notice.child_id == @kids[child].id {
          guardian.send(Server.friend_notices.dismiss(notice.child_id, Seen.of(notice.revision)))
        }
      }
    }
    :wait(child, which, is_giving_up) => {
      titles = model.clashes(child, model.rooms[which])
      gives_up = [0, 1, 2]
        .map(it => @planned(model, it))
        .filter(it => is_giving_up and titles.has(it.details.title))
      _ = @kids[child].guardian.send(
        waiting(@kids[child], @planned(model, which), gives_up: gives_up)
      )
    }
    :stop_waiting(child, which) => {
      _ = @kids[child].guardian.send(Server.waits.stop(@room_ids[which], @kids[child].id))
    }
    :cancel(which) => cancel_room(@host, @planned(model, which), model.rooms[which].inside.size)
    :restart => {
      kill()
      start([])
    }
  }
}

// ## What each person is shown

// `own` has the viewer's children. The host has none.
fn compare_room(model: Model, club: Club, which: Int, own: [Int], seen: RoomInFull) {
  room = model.rooms[which]
  (is_host, is_coming, is_paused) = (own.is_empty(), model.is_coming(room), model.is_paused(room))
  stage: Stage = if not is_coming {
    :over
  } else if is_paused {
    :paused
  } else if model.now < room.starts {
    :open
  } else {
    :under_way
  }

  expect seen.room.stage == stage and seen.room.further == model.further(room)
  expect seen.room.inside.map(it => copy it.id) == club.ids(room.inside)
  expect seen.room.waiting == model.line(which).size
  expect seen.room.has_begun == (room.starts <= model.now)
  is_expected = own.any(child => room.inside.has(child)) and not is_paused
  expect (seen.directions is not none) == (is_coming and (is_host or is_expected))
  expect seen.would_end_pause == club.ids(room.inside.filter(child => {
    is_host and is_paused and model.allows(room.inside.filter(it => it != child), room.activity)
  }))

  var links = List<Link>()
  for activity in Activity.all {
    is_public = not is_paused and model.allows(room.inside, activity)
    for i, one in room.inside {
      for j, other in room.inside {
        may_know =
          is_public or own.has(one) or own.has(other) or (is_host and activity == room.activity)
        if i < j and is_coming and may_know {
          links.push(Link {
            one: i,
            other: j,
            activity,
            is_agreed: model.allows([one, other], activity),
          })
        }
      }
    }
  }

  expect seen.links == links and seen.room.family.size == own.size
  for child in own {
    prospect = seen.room.family.first_where(it => it.child.id == club.kids[child].id)
      else panic("not listed")
    expect is_right_fit(model, room, child, prospect.fit)
    compare_wait(model, which, child, prospect)
    others = room.inside.filter(other => is_coming and other != child)
    expect prospect.to_approve.map(it => copy it.friend_id)
      == club.ids(others.filter(other => not model.said_yes(child, other, room.activity)))
    expect prospect.waiting_for.map(it => copy it.id) == club.ids(
      others.filter(other => not own.has(other) and not model.said_yes(other, child, room.activity))
    )
  }
}

fn compare_wait(model: Model, which: Int, child: Int, prospect: Prospect) {
  room = model.rooms[which]
  if model.now < room.starts {
    expect Set.of(prospect.other_rooms.map(it => copy it.title))
      .same_as(Set.of(model.clashes(child, room)))
  }

  expect prospect.wait?.turn == model.line(which).find(child).map(ahead => ahead + 1)
  seen = prospect.wait else return
  held = model.waits.first_where(it => it.child == child and it.which == which) else never
  expect seen.gives_up.map(it => copy it.title).sorted() == model.given_up(held).sorted()
  expect seen.obstacle is some(obstacle)
    and is_right_fit(model.after_giving_up(held), room, child, :blocked(obstacle))
}

fn is_right_fit(model: Model, room: ModelRoom, child: Int, fit: Fit) -> Bool {
  if room.inside.has(child) { return fit is :inside }
  joined = room.inside + [child]
  match fit {
    :inside => false
    :can_join(would_end) => model.can_join(child, room)
      and would_end == model.further(room).filter(it => not model.allows(joined, it))
    :blocked(:over) => not model.is_coming(room)
    :blocked(:busy(title)) => model.clashes(child, room).has(title)
    :blocked(:full) => room.inside.size == room.places
    :blocked(:paused) => model.is_paused(room)
    :blocked(:not_approved) => not model.allows(joined, room.activity)
  }
}

fn compare_rooms(model: Model, club: Club, viewer: TestClient, own: [Int]) {
  coming = model.rooms.filter(it => model.is_coming(it)).sorted_by(it => (it.starts, it.ends()))
  expect viewer.send(Server.rooms.coming_up()).map(it => copy it.title)
    == coming.map(it => copy it.title)
  for which, room in model.rooms {
    if room.is_canceled { continue }
    compare_room(model, club, which, own, viewer.send(Server.rooms.one(club.room_ids[which])))
  }
}

fn compare_friends(model: Model, club: Club, child: Int) {
  listed = club.kids[child].guardian.send(Server.approvals.friends(club.kids[child].id))
  for friend in 0..=3 {
    ours = Activity.all.filter(it => model.said_yes(child, friend, it))
    theirs = Activity.all.filter(it => model.said_yes(friend, child, it))
    is_listed = friend != child and (model.is_signed_in(friend) or not ours.is_empty())
    match listed.first_where(it => it.child.id == club.kids[friend].id) {
      some(seen) => {
        expect is_listed and seen.approvals.ours == ours and seen.approvals.theirs == theirs
        expect seen.approvals.no_count == model.noes_for(child, friend).size
      }
      none => expect not is_listed
    }
  }
}

fn compare_friend_notices(model: Model, guardian: TestClient, family: Int) {
  shown = guardian.send(Server.friend_notices.mine()).map(it => {
    ((copy it.was.nickname, it.was.age_group), (copy it.latest.nickname, it.latest.age_group))
  })

  expected =
    model.friend_notices.filter(it => it.family == family).map(it => (copy it.was, copy it.latest))
  expect shown.size == expected.size
  for one in expected {
    expect shown.count(it => it == one) == expected.count(it => it == one)
  }
}

fn compare_mail(edit model: Model, since: Checkpoint) {
  expected = model.send_mail()
  expect since.outgoing_calls("MAIL").size == expected.size
  for family, name in guardians {
    for sent in since.outgoing_calls("MAIL {email_of(name)}") {
      given_up = sent.body.cut_text(" gave up ").1 else ""
      seen = ModelMail {
        family,
        subject: sent.header("subject"),
        has_directions: sent.body.contains("drawbridge"),
        gave_up: model.rooms.map(it => copy it.title).filter(it => given_up.contains(it)),
      }

      expect expected.has(seen)
    }
  }

  for one in expected {
    expect since.outgoing_calls("MAIL").any(it => it.header("subject") == one.subject)
  }
}

fn compare(model: Model, club: Club) {
  compare_rooms(model, club, club.host, [])
  past = model.rooms.filter(it => not it.is_canceled and not model.is_coming(it))
  expect club.host.send(Server.rooms.past()).map(it => copy it.title)
    == past.sorted_by(it => it.ends()).reversed().map(it => copy it.title)
  for family in 0..=2 {
    if model.disabled.has(family) { continue }
    own = [0, 1, 2, 3].filter(child => family_of(child) == family)
    guardian = club.kids[own[0]].guardian
    compare_rooms(model, club, guardian, own)
    for child in own { compare_friends(model, club, child) }
    expect guardian.send(Server.notices.mine()).map(it => it.event)
      == model.notices.filter(it => it.0 == family).map(it => it.1)
    compare_friend_notices(model, guardian, family)
  }
}

// Each room overlaps the next, and the last begins as the first ends. Returns the refused steps.
// The host is disabled or demoted only at the end, since no room is left to take steps in.
// If mail is down, it comes back just before that.
fn follow(steps: [Step], is_host_disabled: Bool, is_mail_down: Bool = false) -> List<Step> {
  var model = Model {
    rooms: [
      ModelRoom { title: "Castle", activity: :build, starts: 1 },
      ModelRoom { title: "Stories", activity: :chat, starts: 2, places: 2 },
      ModelRoom { title: "Karts", activity: :play, starts: 3 },
    ],
  }

  (host, mia) = (new_host(), kid("Ann", "Mia"))
  var club = Club {
    room_ids: model.rooms.map(room => open_room(host, details_of(room)).id),
    kids: [copy mia, mia.sibling("Max"), kid("Bo", "Leo"), kid("Cy", "Zoe")],
    host,
  }

  agree(club.kids, Activity.all)
  if is_mail_down { set_peer("smtp", :down, optional: true) }
  var refused = List<Step>()
  opening: [Step] = [:join(0, 0), :join(2, 0), :join(3, 1), :join(2, 2)]
  for done, step in opening + steps {
    since = checkpoint()
    var is_accepted = true
    club.send(step, model) catch refusal {
      expect refusal.kind is :invalid | :not_found | :signed_out
      is_accepted = false
      refused.push(step)
    }

    expect model.apply(step) == is_accepted
    model.serve_waits()
    if done + 1 >= opening.size { compare(model, club) }
    if not is_mail_down {
      wait(1s)
      compare_mail(edit model, since)
    }
  }

  if is_mail_down {
    since = checkpoint()
    set_peer("smtp", :ok, optional: true)
    wait(2m)
    compare_mail(edit model, since)
  }

  admin = signed_in("admin")
  host_id = id_of(admin, "Hana")
  send_away(admin, host_id, is_host_disabled)
  bring_back(admin, host_id)
  club.host = signed_in("Hana")
  for which in 0..=2 { _ = model.apply(:cancel(which)) }
  model.serve_waits()
  compare(model, club)
  refused
}

test "the club agrees with a plain model, after any steps" (
  steps: [Step; 20],
  is_host_disabled: Bool,
) with scenarios {
  set_time_limit(10m)
  play(() => { _ = follow(steps, is_host_disabled) })
}

// This leaves one place, in Karts, and has everyone ask for rooms before the random steps.
test "the club agrees with the model when its lists are long" (
  asks: [(Who, Which, Bool); 10],
  steps: [Step; 10],
  is_mail_down: Bool,
) with scenarios {
  set_time_limit(10m)
  crowding: [Step] = [:replan(0, :one_place_less), :replan(2, :one_place_less), :join(1, 1)]
  waits: List<Step> = asks.map(((child, which, is_giving_up)) => :wait(child, which, is_giving_up))
  play(() => {
    _ = follow(crowding + waits + steps, true, is_mail_down: is_mail_down)
  })
}

// Random steps can't be relied on to reach these.
test "the model meets clashes, a sister, changed plans, a removal and a disabled family"
    with scenarios {
  play(() => {
    refused = follow(
      [
        :join(0, 1),  // Mia is in Castle then.
        :join(1, 0),
        :answer(1, 0, :build, false),  // Max's withdrawal pauses it for Mia too.
        :replan(0, :one_place_less),
        :replan(0, :activity(:chat)),
        :replan(0, :length(3)),  // That would run into Leo's Karts.
        :replan(2, :starts(4)),
        :replan(0, :length(3)),
        :half_hour,
        :answer(0, 1, :build, true),
        :disable_or_enable(2),
        :join(3, 1),
        :replan(1, :length(4)),
        :half_hour,
        :half_hour,
        :half_hour,
        :join(0, 1),  // Castle is over, so Mia can go on.
        :replan(0, :length(4)),
        :replan(1, :length(1)),  // Stories would have ended by now.
        :replace(1),
        :restart,
        :disable_or_enable(1),
        :disable_or_enable(2),
        :join(3, 1),
        :cancel(1),
        :answer(0, 1, :play, true),
        :join(0, 2),
        :join(1, 2),
        :disable_or_enable(0),  // Ann gets a notice for each of her children.
        :disable_or_enable(0),
      ],
      true,
    )

    expect refused == [
      :join(0, 1), :replan(0, :one_place_less), :replan(0, :activity(:chat)),
      :replan(0, :length(3)), :join(3, 1), :replan(0, :length(4)), :replan(1, :length(1)),
    ]
  })
}

test "the model meets new details for a child whom only some families approve" with scenarios {
  play(() => {
    refused = follow(
      [
        :answer(3, 2, :play, false),
        :answer(3, 2, :build, false),
        :describe(2, :age_group),  // Cy's one yes is enough.
        :dismiss_about(2, 2),
        :answer(3, 2, :chat, false),
        :disable_or_enable(0),
        :describe(2, :nickname),  // Ann is told, though she can't see it yet.
        :describe(0, :nickname),
        :disable_or_enable(0),
        :describe(0, :nickname),
        :replace(2),
        :describe(2, :nickname),
        :restart,
      ],
      false,
    )
    expect refused == [:describe(0, :nickname)]
  })
}

test "the model meets yeses that have missed a no" with scenarios {
  play(() => {
    refused = follow(
      [
        :answer(0, 2, :build, false),
        :answer(0, 2, :chat, false),
        :late_yes(0, 2, :build, 2),
        :late_yes(0, 2, :build, 1),  // It has missed only the no to chatting.
        :late_yes(0, 2, :chat, 1),
        :late_yes(2, 0, :chat, 1),  // That no was the other family's.
        :answer(1, 0, :play, false),
        :answer(1, 0, :play, true),
        :late_yes(0, 1, :play, 1),  // A later yes doesn't undo the refusal.
      ],
      false,
    )
    expect refused
      == [:late_yes(0, 2, :build, 2), :late_yes(0, 2, :chat, 1), :late_yes(0, 1, :play, 1)]
  })
}

test "the model meets a child who is moved twice in one step" with scenarios {
  play(() => {
    refused = follow(
      [
        :replan(2, :one_place_less),
        :leave(2, 0),
        :replan(2, :starts(2)),  // Now all three overlap.
        :join(1, 1),
        :wait(2, 1, true),  // Leo would give up Karts for Stories.
        :leave(2, 2),
        :join(2, 0),
        :wait(0, 2, true),  // Mia gives up Castle for Karts at once.
        :wait(1, 2, true),  // Max's place in Stories isn't for Leo, who hasn't given up Castle.
        :wait(3, 2, false),
        :wait(2, 2, true),
        :restart,
        :leave(0, 2),  // Leo goes to Karts, and on to Stories.
        :join(2, 2),
      ],
      false,
      is_mail_down: each(false, true),
    )
    expect refused == [:join(2, 2)]
  })
}
