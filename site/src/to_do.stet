// The things that are waiting for the user, at the top of the home screen.
import icons { Icon }
import locale
import widgets/relative_time { RelativeTime }
import ../../src/children { ShownChild }
import ../../src/friend_notices { ShownFriendNotice }
import ../../src/home { Ask, Overview }
import ../../src/notices { ShownNotice }
import ../../src/people
import ../../src/rooms { ShownRoom }
import ../../src/state { Description }
import ./answering { Candidate }
import ./child_parts { AnimalFace, name_among, name_and_age }
import ./press_guard { guarding }
import ./room_parts { day_of }

// The style sheet hides the list while it has no rows.
pub view ToDo(
  family: [Overview],
  rooms: [ShownRoom],
  notices: [ShownNotice],
  friend_notices: [ShownFriendNotice],
  is_host: Bool,
) {
  <ul class="card to-do" aria-label="Waiting for you">
    for room in rooms if room.stage is :paused and concerns_user(room) { <PausedRow room={room}/> }
    if is_host { <NewcomersRow/> }
    for notice in friend_notices { <FriendNoticeRow notice={notice}/> }
    for notice in notices { <NoticeRow notice={notice}/> }
    for own in family key own.child.id {
      askers = own.asks.map(ask => copy ask.friend)
      for ask in own.asks key ask.friend.id {
        <AskRow child={own.child} ask={ask} friend_name={name_among(ask.friend, askers)}/>
      }
    }
  </ul>
}

fn concerns_user(room: ShownRoom) -> Bool {
  room.is_hosted_by_me or room.family.any(prospect => prospect.fit is :inside)
}

view PausedRow(room: ShownRoom) {
  <li class="paused">
    <span class="mark"><Icon name={icons.pause}/></span>
    <div>
      <p><b>"{room.title} is paused."</b></p>
      <small class="muted">"{day_of(room.offer)} · An approval was withdrawn."</small>
    </div>
    <a class="button small" href="/rooms/{room.id}" aria-label="See why {room.title} is paused">
      "See why"
    </a>
  </li>
}

view NewcomersRow() {
  live everyone = Server.people.list()
  live count = @everyone?.count(it => it.role is :waiting and not it.is_disabled) else 0

  if @count > 0 {
    <li class="newcomers">
      <span class="mark"><Icon name={icons.user_plus}/></span>
      <p>"{@count.with_noun("person is", "people are")} waiting to be let in."</p>
      <a class="button small" href="/people">"See who"</a>
    </li>
  }
}

view AskRow(child: ShownChild, ask: Ask, friend_name: Str) {
  live pair = "{child.profile.nickname} and {friend_name}"
  live activities = locale.list(ask.activities.map(it => Text(it.name)))
  live candidate = Candidate { child: ask.friend, no_count: ask.no_count }
  live yes = answering.yes_for(child, [@candidate], ask.activities)

  // The other family can add to the question, or change their child, while it's being read.
  live guard = guarding(answering.visible_part(@yes))

  fn approve() {
    await @guard.send(_ => await answering.say_yes(@yes)) catch refusal {
      // A no takes its activity out of the question.
      if answering.is_overruled(refusal) { @guard.excuse_change() }
      fail refusal
    }
  }

  <li class="ask">
    <AnimalFace animal={ask.friend.profile.animal}/>
    <div>
      <p>"May {@pair} {@activities} together?"</p>
      <small class="muted">
        "{ask.friend.profile.nickname}'s guardian, {ask.friend.guardian}, has said yes. "
        {name_and_age(ask.friend.profile.nickname, ask.friend)}
      </small>
    </div>
    <div class="row">
      <button class="small" aria-label="Approve {@pair}" on.click={await approve()}>
        "Approve"
      </button>
      <button
        class="small ghost"
        aria-label="Not for {@pair}"
        on.click={await answering.say_no(@yes)}
      >
        "No thanks"
      </button>
    </div>
  </li>
}

view NoticeRow(notice: ShownNotice) {
  live text = news(notice)

  <li class="notice">
    <span class="mark"><Icon name={icons.bell}/></span>
    <div>
      <p>{@text}</p>
      <small class="muted"><RelativeTime at={notice.sent} is_past={true}/></small>
    </div>
    <button
      class="small ghost"
      aria-label="Dismiss: {@text}"
      on.click={await Server.notices.dismiss(notice.id)}
    >
      "Dismiss"
    </button>
  </li>
}

fn news(notice: ShownNotice) -> Text {
  ShownNotice { by, nickname, room_title, .. } = notice
  match notice.event {
    :taken_out => "{by} took {nickname} out of {room_title}."
    :moved => "{by} changed the time of {room_title}. {nickname} is still signed up."
    :canceled => "{by} canceled {room_title}, which {nickname} was signed up for."
    :got_place => "{nickname} got a place in {room_title} from its waiting list."
    :gave_up => "{nickname} gave up {room_title} for a place from a waiting list, as you chose."
    :moved_while_waiting =>
      "{by} changed the time of {room_title}. {nickname} kept their turn on its waiting list."
    :canceled_while_waiting => "{by} canceled {room_title}, which {nickname} was waiting for."
    :new_activity_while_waiting =>
      "{by} changed the activity of {room_title}, so {nickname} is no longer waiting for it."
  }
}

view FriendNoticeRow(notice: ShownFriendNotice) {
  // The child can change again while this is being read.
  live guard = guarding(notice.revision)

  <li class="notice">
    <span class="mark"><Icon name={icons.bell}/></span>
    <div>
      <p>
        <bdi>{notice.guardian}</bdi> "'s " <Described description={notice.was}/>
        if notice.latest == notice.was {
          ", was given other details, and then changed back."
        } else {
          ", is now " <Described description={notice.latest}/> "."
        }
      </p>
      <small class="muted"><RelativeTime at={notice.sent} is_past={true}/></small>
    </div>
    <div class="row">
      <a class="button small" href="/approvals">"Review approvals"</a>
      <button
        class="small ghost"
        aria-label="Dismiss the notice about {notice.guardian}'s {notice.latest.nickname}"
        on.click={
          await @guard.send(seen => await Server.friend_notices.dismiss(notice.child_id, seen))
        }
      >
        "Dismiss"
      </button>
    </div>
  </li>
}

// Without `bdi`, a nickname that's written right to left would carry the age off with it.
view Described(description: Description) {
  <bdi>{description.nickname}</bdi> ", {description.age_group.label}"
}
