// How one of the user's children stands with a room, and what the user can do about it.
import locale
import widgets/toasts
import ../../src/admission { Obstacle }
import ../../src/children { ShownChild }
import ../../src/prospects { Prospect, ShownWait }
import ../../src/rooms { ShownRoom }
import ./answering { Candidate }
import ./child_parts { AnimalFace, names_among }
import ./press_guard { guarding }
import ./wait_buttons { WaitButtons }
import ../../src/sign_ups

// `children` is for any other buttons.
pub view ProspectRow(room: ShownRoom, prospect: Prospect, children: view()) {
  live child = prospect.child

  <li
    class="prospect"
    class.is-inside={prospect.fit is :inside}
    class.is-waiting={prospect.wait is not none}
  >
    <AnimalFace animal={@child.profile.animal}/>
    <p>{describe(room, prospect)}</p>
    if prospect.fit is :can_join(_) { <SignUpButton room={room} child={@child}/> }
    children()
    if prospect.fit is :blocked(_) and not room.has_begun {
      <WaitButtons room={room} prospect={prospect}/>
    }
  </li>
}

// This is a view of its own, so that the change which brought the button doesn't stop its press.
view SignUpButton(room: ShownRoom, child: ShownChild) {
  // The host can change the plan just before the one press that agrees to it.
  live guard = guarding(room.offer)

  <button
    class="primary small"
    aria-label="Sign {child.profile.nickname} up for {room.title}"
    on.click={
      await @guard.send(seen => await Server.sign_ups.join(child.id, seen))
      toasts.show("{child.profile.nickname} is signed up for {room.title}.", kind: :success)
    }
  >
    "Sign up"
  </button>
}

pub fn describe(room: ShownRoom, prospect: Prospect) -> Text {
  name = prospect.child.profile.nickname
  if prospect.wait is some(wait) { return describe_wait(room, prospect, wait) }
  match prospect.fit {
    :inside if room.stage is :over => "{name} was signed up."
    :inside if not lacks_approvals(prospect) => "{name} is signed up."
    :inside => "{name} is signed up, but {missing_approvals(room, prospect)}."
    :can_join(would_end) if would_end.is_empty() or room.inside.size < 2 => "{name} can join."
    :can_join(would_end) => "{name} can join, but there'd be no {locale.list(would_end.map(it => Text(it.doing)), :disjunction)}."
    :blocked(obstacle) => explain(room, prospect, obstacle)
  }
}

fn describe_wait(room: ShownRoom, prospect: Prospect, wait: ShownWait) -> Text {
  name = prospect.child.profile.nickname
  var text: Text = "{name} is number {wait.turn} on the waiting list."
  match wait.obstacle {
    some(:full) => text.add(" The room is full.")
    some(obstacle) => text.add(" {explain(room, prospect, obstacle)}")
    none => {}
  }

  if not wait.gives_up.is_empty() {
    text.add(" {name} would give up {locale.list(wait.gives_up.map(it => copy it.title))} for it.")
  }

  text
}

fn explain(room: ShownRoom, prospect: Prospect, obstacle: Obstacle) -> Text {
  name = prospect.child.profile.nickname
  match obstacle {
    :not_approved => "{name} {missing_approvals(room, prospect)}."
    :busy(title) => "{name} is in {title} at that time."
    :full => "There's no place left for {name}."
    :paused => "{name} can't join while it's paused."
    :over => "{name} wasn't signed up."
  }
}

// Those inside for whom the family's own yes is missing.
pub fn to_approve(room: ShownRoom, prospect: Prospect) -> List<Candidate> {
  prospect.to_approve.map(missing => Candidate {
    child: room.inside.first_where(it => it.id == missing.friend_id)
      else panic("only those inside need a yes"),
    no_count: missing.no_count,
  })
}

fn lacks_approvals(prospect: Prospect) -> Bool {
  not prospect.to_approve.is_empty() or not prospect.waiting_for.is_empty()
}

fn missing_approvals(room: ShownRoom, prospect: Prospect) -> Text {
  var parts = List<Text>()
  if not prospect.to_approve.is_empty() {
    unapproved = to_approve(room, prospect).map(it => copy it.child)
    parts.push("your yes for {names_among(unapproved, room.inside)}")
  }

  awaited = names_among(prospect.waiting_for, room.inside)
  match prospect.waiting_for {
    [] => {}
    [_] => parts.push("a yes from {awaited}'s family")
    else => parts.push("a yes from {awaited}'s families")
  }

  "needs {parts.join(", and ")}"
}
