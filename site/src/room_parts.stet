// How a room is drawn, wherever it appears.
import icons { Icon }
import locale
import ../../share/activity { Activity }
import ../../src/rooms { ShownRoom, Stage }
import ../../src/sign_ups { Offer }

pub view ActivityIcon(activity: Activity) {
  match activity {
    :play => <Icon name={icons.gamepad_2}/>
    :build => <Icon name={icons.blocks}/>
    :chat => <Icon name={icons.messages_square}/>
  }
}

pub view ActivityTile(activity: Activity) {
  <span class="activity-tile for-{activity.name}" aria-hidden="true">
    <ActivityIcon activity={activity}/>
  </span>
}

pub view StageBadge(stage: Stage) {
  match stage {
    :open => {}
    :under_way => <span class="badge success stage">"On now"</span>
    :paused => <span class="badge warning stage"><Icon name={icons.pause}/>"Paused"</span>
    :over => <span class="badge stage">"Over"</span>
  }
}

// The planned activity, and then whatever else everyone inside may share.
pub view ActivityChips(room: ShownRoom) {
  planned = room.offer.activity

  <div class="row activities">
    <span class="chip-of planned for-{planned.name}" class.on-hold={room.stage is :paused}>
      <ActivityIcon activity={planned}/>
      {planned.label}
    </span>
    // With no pair inside, everything is allowed, but that says nothing about what will be.
    if room.inside.size >= 2 and not room.further.is_empty() {
      <small class="muted">"and also"</small>
      for activity in room.further {
        <span class="chip-of for-{activity.name}">
          <ActivityIcon activity={activity}/>{activity.label}
        </span>
      }
    }
  </div>
}

// As in "Monday, Mar 1", in the reader's time zone.
pub fn day_of(offer: Offer) -> Text {
  "{locale.moment_date(offer.starts, :weekday)}, {locale.moment_date(offer.starts, :month_and_day)}"
}

pub fn hours_of(offer: Offer) -> Text {
  "{locale.moment_time(offer.starts)} to {locale.moment_time(offer.ends)}"
}

pub fn places_taken(room: ShownRoom) -> Text { "{room.inside.size} of {room.places} places" }

pub fn places_and_waits(room: ShownRoom) -> Text {
  if room.waiting == 0 {
    places_taken(room)
  } else {
    "{places_taken(room)} · {room.waiting} waiting"
  }
}
