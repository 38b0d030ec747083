// What a guardian can do for their own children on a room's screen.
import calls { Seen }
import locale
import widgets/dialog
import ../../src/approvals { Choice }
import ../../src/prospects { Prospect }
import ../../src/rooms { ShownRoom }
import ../../src/sign_ups
import ./child_parts { description_of, full_name, name_among, name_and_age }
import ./prospect_row { ProspectRow }

pub view RoomFamily(room: ShownRoom) {
  <div class="card stack room-family">
    <h2>"Your children"</h2>
    <ul class="prospects">
      for prospect in room.family key prospect.child.id {
        <ProspectRow room={room} prospect={prospect}>
          if room.stage != :over { <FamilyButtons room={room} prospect={prospect}/> }
        </ProspectRow>
      }
    </ul>
  </div>
}

view FamilyButtons(room: ShownRoom, prospect: Prospect) {
  live nickname = prospect.child.profile.nickname
  live needs_yes =
    prospect.fit is :blocked(:not_approved) or prospect.wait?.obstacle == :not_approved

  if @needs_yes and not prospect.to_approve.is_empty() {
    <button
      class="small"
      aria-label="Approve friends for {@nickname}"
      on.click={await approve_all(room, prospect)}
    >
      "Approve…"
    </button>
  }
  if prospect.fit is :inside {
    <button class="small" aria-label="Take {@nickname} out" on.click={await leave(room, prospect)}>
      "Take out"
    </button>
  }
}

// This approves just the children that the question names, whoever joins while it's open.
fn approve_all(take room: ShownRoom, take prospect: Prospect) {
  (activity, friends) = (room.offer.activity, prospect.to_approve)
  names = locale.list(friends.map(full_name))
  ages = friends.map(it => name_and_age(name_among(it, friends), it)).join(" ")
  is_sure = await dialog.confirm(
    "Let {prospect.child.profile.nickname} {activity.name} with {names}?",
    detail: "{ages} Your yes holds for every room, until you withdraw it under Approvals.",
    accept: "Approve",
  )
  if is_sure {
    friend_ids = friends.map(it => copy it.id)
    choice = Choice {
      child_id: prospect.child.id,
      friend_ids,
      activities: [activity],
      is_approved: true,
      shown_as: friends.map(description_of),
    }

    // allow(unchecked-edit): this is a copy of what the question said, which no refresh changes.
    await Server.approvals.set(Seen.of(choice), prospect.no_counts)
  }
}

fn leave(take room: ShownRoom, take prospect: Prospect) {
  is_sure = await dialog.confirm(
    "Take {prospect.child.profile.nickname} out of {room.title}?",
    detail: "Their place will be free for someone else.",
    accept: "Take out",
    is_destructive: true,
  )
  if is_sure { await Server.sign_ups.leave(room.id, prospect.child.id) }
}
