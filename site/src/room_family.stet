// What a guardian can do for their own children on a room's screen.
import locale
import widgets/dialog
import ../../src/prospects { Prospect }
import ../../src/rooms { ShownRoom }
import ../../src/sign_ups
import ./answering
import ./child_parts { full_name, name_among, name_and_age }
import ./prospect_row { ProspectRow, to_approve }

pub view RoomFamily(room: ShownRoom) {
  <div class="card stack room-family">
    <h2>"Your children"</h2>
    <ul class="prospects">
      for prospect in room.family key prospect.child.id {
        <ProspectRow room={room} prospect={prospect}>
          if room.stage != :over { <FamilyButtons room={room} prospect={prospect}/> }
        </ProspectRow>
      }
    </ul>
  </div>
}

view FamilyButtons(room: ShownRoom, prospect: Prospect) {
  live nickname = prospect.child.profile.nickname
  live needs_yes =
    prospect.fit is :blocked(:not_approved) or prospect.wait?.obstacle == :not_approved

  if @needs_yes and not prospect.to_approve.is_empty() {
    <button
      class="small"
      aria-label="Approve friends for {@nickname}"
      on.click={await approve_all(room, prospect)}
    >
      "Approve…"
    </button>
  }
  if prospect.fit is :inside {
    <button class="small" aria-label="Take {@nickname} out" on.click={await leave(room, prospect)}>
      "Take out"
    </button>
  }
}

// This approves just the children that the question names, whoever joins while it's open.
fn approve_all(take room: ShownRoom, take prospect: Prospect) {
  (activity, candidates) = (room.offer.activity, to_approve(room, prospect))
  friends = candidates.map(it => copy it.child)
  names = locale.list(friends.map(full_name))
  ages = friends.map(it => name_and_age(name_among(it, friends), it)).join(" ")
  is_sure = await dialog.confirm(
    "Let {prospect.child.profile.nickname} {activity.name} with {names}?",
    detail: "{ages} Your yes holds for every room, until you withdraw it under Approvals.",
    accept: "Approve",
  )
  if is_sure {
    await answering.say_yes(answering.yes_for(prospect.child, candidates, [activity]))
  }
}

fn leave(take room: ShownRoom, take prospect: Prospect) {
  is_sure = await dialog.confirm(
    "Take {prospect.child.profile.nickname} out of {room.title}?",
    detail: "Their place will be free for someone else.",
    accept: "Take out",
    is_destructive: true,
  )
  if is_sure { await Server.sign_ups.leave(room.id, prospect.child.id) }
}
