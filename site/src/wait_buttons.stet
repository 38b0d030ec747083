// The buttons with which a guardian starts, changes and stops a wait.
import widgets/dialog
import widgets/toasts
import ../../src/prospects { OtherRoom, Prospect }
import ../../src/rooms { ShownRoom }
import ../../src/waits
import ./press_guard { guarding }
import ./room_parts { day_of, hours_of }

pub view WaitButtons(room: ShownRoom, prospect: Prospect) {
  live nickname = prospect.child.profile.nickname

  // The host can change the plan just before a press, which may ask no question.
  live guard = guarding(room.offer)

  // A copy of the rooms that the question lists, so that it never covers one that's joined later.
  var asked_about: List<OtherRoom> = []

  fn start(gives_up: List<Text>) {
    @asked_about = []
    await @guard.send(seen => {
      has_place = await Server.waits.start(prospect.child.id, seen, gives_up)
      outcome = if has_place { "signed up" } else { "on the waiting list" }
      toasts.show("{@nickname} is {outcome} for {room.title}.", kind: :success)
    })
  }

  if prospect.wait is none {
    <button
      class="small"
      aria-label="Put {@nickname} on the waiting list for {room.title}"
      on.click={
        if prospect.other_rooms.is_empty() {
          await start([])
        } else {
          @asked_about = prospect.other_rooms
        }
      }
    >
      "Join waiting list"
    </button>
  } else {
    if prospect.other_rooms.any(other => not other.has_begun) {
      <button
        class="small"
        aria-label="Choose what {@nickname} gives up for {room.title}"
        on.click={@asked_about = prospect.other_rooms}
      >
        "Keep or give up…"
      </button>
    }
    <button
      class="small"
      aria-label="Stop {@nickname} waiting for {room.title}"
      on.click={await stop(room, prospect)}
    >
      "Stop waiting"
    </button>
  }
  if not @asked_about.is_empty() {
    <GiveUpDialog
      room={room}
      nickname={@nickname}
      others={@asked_about}
      on.choose={await start(value)}
      on.close={@asked_about = []}
    />
  }
}

// It sends the ids of the rooms to give up.
view GiveUpDialog(
  room: ShownRoom,
  nickname: Str,
  others: [OtherRoom],
  on.choose: List<Text>,
  on.close,
) {
  live optional = others.filter(other => not other.has_begun).map(other => copy other.offer.room_id)
  live them = if @optional.size == 1 { "it" } else { "them" }

  <dialog.Dialog class="give-up" aria-label="Other rooms at that time" on.close={on.close()}>
    <h2>"Wait for {room.title}?"</h2>
    <p>"It's on {day_of(room.offer)}, {hours_of(room.offer)}. At that time, {nickname} is in:"</p>
    <ul>
      for other in others key other.offer.room_id {
        <li>
          <b>{other.title}</b> ", {hours_of(other.offer)}"
          if other.has_begun { ". It has begun, so it keeps {nickname} waiting." }
        </li>
      }
    </ul>
    if not @optional.is_empty() {
      <p>
        "If you give {@them} up, {nickname} leaves only on getting the place, which could be at once. If you keep {@them}, {nickname} is passed over while the times clash."
      </p>
    }
    <footer>
      <button type="button" class="ghost" on.click={on.close()}>"Cancel"</button>
      if @optional.is_empty() {
        <button type="button" on.click={await on.choose([])}>"Wait anyway"</button>
      } else {
        <button type="button" on.click={await on.choose([])}>"Wait, and keep {@them}"</button>
        <button type="button" on.click={await on.choose(@optional)}>
          "Wait, and give {@them} up"
        </button>
      }
    </footer>
  </dialog.Dialog>
}

fn stop(take room: ShownRoom, take prospect: Prospect) {
  nickname = prospect.child.profile.nickname
  is_sure = await dialog.confirm(
    "Take {nickname} off the waiting list for {room.title}?",
    detail: "They'll lose their turn.",
    accept: "Take off the list",
    is_destructive: true,
  )
  if is_sure and await Server.waits.stop(room.id, prospect.child.id) {
    toasts.show("{nickname} had already got the place, and is signed up for {room.title}.")
  }
}
