// The children in a room as a ring, with a line for each pair, for one activity at a time.
import math { pi }
import widgets/tabs
import ../../share/activity { Activity }
import ../../src/rooms { RoomInFull, ShownRoom }
import ./child_parts { AnimalFace, name_among }
import ./room_parts { ActivityIcon }

pub view Circle(full: RoomInFull) {
  var picked: Activity? = none
  live activity = @picked else full.room.offer.activity

  <div class="card stack circle">
    <h2>"What they may do together"</h2>
    <tabs.Tabs
      id="activity"
      aria-label="Activity"
      items={Activity.all}
      selected={@activity}
      on.select={@picked = value}
    >
      view label(it) {
        <ActivityIcon activity={it}/>
        {it.label}
      }
    </tabs.Tabs>
    <tabs.Panel id="activity" class="stack">
      <p class="verdict">{verdict(full.room, @activity)}</p>
      <Ring full={full} activity={@activity}/>
      if full.room.inside.size >= 2 {
        <ul class="legend">
          <li class="agreed">"Both families said yes"</li>
          <li class="missing">"A yes is missing"</li>
          <li class="private">"Private to their families"</li>
        </ul>
      }
    </tabs.Panel>
  </div>
}

fn verdict(room: ShownRoom, activity: Activity) -> Text {
  if room.stage is :paused { return "Nothing goes ahead while the room is paused." }
  if room.inside.size < 2 {
    return "That depends on who joins. There's no pair inside yet."
  }

  if activity == room.offer.activity {
    return "Everyone may {activity.name}. That's the plan, and nobody who joins can take it away."
  }

  if room.further.has(activity) {
    return "Everyone may also {activity.name}, though that could end if someone else joins."
  }

  "There's no {activity.doing} here, since it isn't approved for every pair."
}

type Bond = agreed | missing | private

fn bond(full: RoomInFull, one: Int, other: Int, activity: Activity) -> Bond {
  link = full.links.first_where(it => (it.one, it.other, it.activity) == (one, other, activity))
    else return :private
  if link.is_agreed { :agreed } else { :missing }
}

// Where a place is, in hundredths of the drawing. The first is at the top, and they go clockwise.
fn position(place: Int, places: Int) -> (F64, F64) {
  angle = 2.0 * pi * F64(place) / F64(places)
  (50.0 + 39.0 * angle.sin(), 48.0 - 39.0 * angle.cos())
}

view Ring(full: RoomInFull, activity: Activity) {
  live inside = full.room.inside

  // A few children are spread around the whole ring. Before there's a pair, it shows the places.
  live spots = if @inside.size >= 2 { @inside.size } else { full.room.places }

  <div class="ring">
    <svg viewBox="0 0 100 100" role="list" aria-label="Pairs">
      <circle cx="50" cy="48" r="39" aria-hidden="true"/>
      for i, one in @inside key one.id {
        for j, other in @inside if i < j key other.id {
          (from, to) = (position(i, @spots), position(j, @spots))
          kind = bond(full, i, j, activity)
          <line
            class={kind.name}
            role="listitem"
            aria-label="{name_among(one, @inside)} and {name_among(other, @inside)}: {kind.name}"
            x1={from.0}
            y1={from.1}
            x2={to.0}
            y2={to.1}
          />
        }
      }
    </svg>
    for spot in 0..@spots {
      (x, y) = position(spot, @spots)
      <div class="spot" style.left="{x}%" style.top="{y}%">
        if @inside.get(spot) is some(child) {
          <AnimalFace animal={child.profile.animal}/>
          <b>{child.profile.nickname}</b>
        } else {
          <span class="free-seat"></span>
        }
      </div>
    }
  </div>
}
