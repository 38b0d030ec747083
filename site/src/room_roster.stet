// Who is inside a room. Its host can take any of them out.
import calls
import widgets/dialog
import ../../src/children { ShownChild }
import ../../src/rooms { RoomInFull }
import ../../src/sign_ups
import ./child_parts { ChildLabel, name_among }
import ./room_parts { places_and_waits }

pub view RoomRoster(full: RoomInFull) {
  <div class="card stack">
    <div class="row">
      <h2>"Who's inside"</h2>
      <small class="muted end places">{places_and_waits(full.room)}</small>
    </div>
    if full.room.inside.is_empty() {
      <p class="muted">
        if full.room.stage is :over { "Nobody signed up." } else { "Nobody has signed up yet." }
      </p>
    } else {
      <ul class="roster">
        for child in full.room.inside { <RosterRow full={full} child={child}/> }
      </ul>
    }
  </div>
}

view RosterRow(full: RoomInFull, child: ShownChild) {
  // This has no press_guard, since it always asks first, about the room as it then is.
  live decision = calls.deciding_on(full.roster)
  live name = name_among(child, full.room.inside)
  live ends_pause = full.would_end_pause.has(child.id)

  <li>
    <ChildLabel child={child}/>
    if full.may_host {
      <button
        class="small"
        class.ghost={not @ends_pause}
        aria-label="Take {@name} out as the host"
        on.click={
          is_sure = await dialog.confirm(
            "Take {@name} out of {full.room.title}?",
            detail: effect(full, child),
            accept: "Take out",
            is_destructive: true,
          )
          if is_sure { await Server.sign_ups.take_out(child.id, @decision.seen) }
        }
      >
        if @ends_pause { "Take out to resume" } else { "Take out" }
      </button>
    }
  </li>
}

fn effect(full: RoomInFull, child: ShownChild) -> Text {
  if full.room.stage != :paused { return "Only their guardian can sign them up again." }
  if full.would_end_pause.has(child.id) {
    "That will end the pause."
  } else {
    "The room will still be paused."
  }
}
