// The host's forms, which set up a room, edit it and cancel it.
import calls
import editing { Draft }
import icons { Icon }
import router
import widgets/dialog
import ../../share/activity { Activity }
import ../../src/account
import ../../src/hosting { Details }
import ../../src/rooms { ShownRoom }
import ./layout { Field, Shell }
import ./room_parts { ActivityTile }

view NewRoomScreen() at "/new-room" in Shell {
  live me = await Server.account.me()

  <title>"Set up a room"</title>
  if @me.role.can_host() {
    <h1>"Set up a room"</h1>
    <NewRoomForm/>
  } else {
    <h1>"Only a host can set up a room."</h1>
  }
}

view NewRoomForm() {
  var draft = Draft<Details>.blank().preset((edit new) => {
    new.activity.set(:play)
    new.minutes.set(60)
    new.places.set(6)
  })

  <form
    class="card room-form"
    edits={edit @draft}
    key="new room"
    on.submit={
      id = await Server.hosting.set_up(form)
      form.reset()
      router.replace("/rooms/{id}")
    }
  >
    <RoomFields details={edit @draft} fixed={none}/>
    <footer>
      <button type="button" on.click={router.push("/rooms")}>"Cancel"</button>
      <button class="primary">"Open for sign-ups"</button>
    </footer>
  </form>
}

view EditRoomScreen(id: Text) at "/rooms/{id}/edit" in Shell {
  live details = await Server.hosting.details(id)
  live full = await Server.rooms.one(id)
  var draft = Draft.of(@details)

  <title>"Edit {@details.title}"</title>
  <h1>"Edit {@details.title}"</h1>
  <form
    class="card room-form"
    edits={edit @draft}
    key={id}
    on.submit={
      await Server.hosting.change(id, form)
      router.replace("/rooms/{id}")
    }
  >
    <RoomFields
      details={edit @draft}
      fixed={if @full.room.inside.is_empty() { none } else { @details.activity }}
    />
    <footer>
      <button type="button" on.click={router.push("/rooms/{id}")}>"Cancel"</button>
      <button class="primary">"Save"</button>
    </footer>
  </form>
}

// `fixed` is the activity that families have signed up for, if any have.
view RoomFields(edit details: Draft<Details>, fixed: Activity?) {
  <Field label="Name" value={edit @details.title} required autocomplete="off"/>
  <fieldset class="activity-picker">
    <legend>"Planned activity"</legend>
    for activity in Activity.all {
      <label>
        <input
          type="radio"
          aria-label={activity.label}
          value={activity}
          checked={edit @details.activity}
          disabled={fixed is some(only) and only != activity}
        />
        <ActivityTile activity={activity}/>
        {activity.label}
      </label>
    }
    <small class="muted">
      if fixed is not none {
        "Families have signed up for this, so it can't change."
      } else {
        "This is fixed once a child has signed up. Changing it empties the waiting list."
      }
    </small>
  </fieldset>
  <div class="field-row">
    <Field label="Starts" type="datetime-local" value={edit @details.starts} required/>
    <Field label="Minutes" type="number" value={edit @details.minutes} required/>
    <Field label="Places" type="number" value={edit @details.places} required/>
  </div>
  <label>
    "What's it about?"
    <textarea aria-label="What's it about?" value={edit @details.about}></textarea>
    <small>"Everyone in the club sees this."</small>
  </label>
  <label>
    "How to get in"
    <textarea
      aria-label="How to get in"
      value={edit @details.directions}
      data-never-store=""
    ></textarea>
    <small>
      "Such as a link or a password. Only the host, the admins and the families inside see it, and those families not during a pause."
    </small>
  </label>
}

pub view HostButtons(room: ShownRoom) {
  live count = room.inside.size

  // This has no press_guard, since it always asks first, with the count as it then is.
  live decision = calls.deciding_on(@count)

  <div class="row">
    <a class="button" href="/rooms/{room.id}/edit"><Icon name={icons.pencil}/>"Edit"</a>
    <button
      class="ghost"
      on.click={
        is_sure = await dialog.confirm(
          "Cancel {room.title}?",
          detail: "It has {@count.with_noun("child", "children")} signed up. This can't be undone.",
          accept: "Cancel it",
          decline: "Keep it",
          is_destructive: true,
        )
        if is_sure {
          await Server.hosting.cancel(room.id, @decision.seen)
          router.replace("/rooms")
        }
      }
    >
      "Cancel room"
    </button>
  </div>
}
