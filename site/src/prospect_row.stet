// How one of the user's children stands with a room, and what the user can do about it.
import calls
import locale
import widgets/toasts
import ../../src/prospects { Prospect }
import ../../src/rooms { ShownRoom }
import ./child_parts { AnimalFace, names_among }
import ../../src/sign_ups

// `children` is for any other buttons.
pub view ProspectRow(room: ShownRoom, prospect: Prospect, children: view()) {
  live child = prospect.child
  live decision = calls.deciding_on(room.offer)

  <li class="prospect" class.is-inside={prospect.fit is :inside}>
    <AnimalFace animal={@child.profile.animal}/>
    <p>{describe(room, prospect)}</p>
    if prospect.fit is :can_join(_) {
      <button
        class="primary small"
        aria-label="Sign {@child.profile.nickname} up for {room.title}"
        on.click={
          await Server.sign_ups.join(@child.id, @decision.seen)
          toasts.show("{@child.profile.nickname} is signed up for {room.title}.", kind: :success)
        }
      >
        "Sign up"
      </button>
    }
    children()
  </li>
}

fn describe(room: ShownRoom, prospect: Prospect) -> Text {
  name = prospect.child.profile.nickname
  match prospect.fit {
    :inside if room.stage is :over => "{name} was signed up."
    :inside if not lacks_approvals(prospect) => "{name} is signed up."
    :inside => "{name} is signed up, but {missing_approvals(room, prospect)}."
    :can_join(would_end) if would_end.is_empty() or room.inside.size < 2 => "{name} can join."
    :can_join(would_end) => "{name} can join, but there'd be no {locale.list(would_end.map(it => Text(it.doing)), :disjunction)}."
    :blocked(:not_approved) => "{name} {missing_approvals(room, prospect)}."
    :blocked(:busy(title)) => "{name} is in {title} at that time."
    :blocked(:full) => "There's no place left for {name}."
    :blocked(:paused) => "{name} can't join while it's paused."
    :blocked(:over) => "{name} wasn't signed up."
  }
}

fn lacks_approvals(prospect: Prospect) -> Bool {
  not prospect.to_approve.is_empty() or not prospect.waiting_for.is_empty()
}

fn missing_approvals(room: ShownRoom, prospect: Prospect) -> Text {
  var parts = List<Text>()
  if not prospect.to_approve.is_empty() {
    parts.push("your yes for {names_among(prospect.to_approve, room.inside)}")
  }

  awaited = names_among(prospect.waiting_for, room.inside)
  match prospect.waiting_for {
    [] => {}
    [_] => parts.push("a yes from {awaited}'s family")
    else => parts.push("a yes from {awaited}'s families")
  }

  "needs {parts.join(", and ")}"
}
