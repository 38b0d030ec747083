// The switch with which a guardian gives or withdraws one approval.
import calls { Seen }
import locale
import widgets/dialog
import ../../share/activity { Activity }
import ../../src/approvals { Choice, Friend }
import ../../src/children { ShownChild }
import ../../src/rooms { ShownRoom }
import ./child_parts { description_of }
import ./decisions

// It moves only once the server has saved the change, so that a guardian never takes an approval
// for withdrawn while it still stands.
pub view ApprovalSwitch(
  child: ShownChild,
  friend: Friend,
  friend_name: Str,
  activity: Activity,
  rooms: [ShownRoom],
) {
  live is_ours = friend.approvals.ours.has(activity)
  live is_theirs = friend.approvals.theirs.has(activity)
  live choice = Choice {
    child_id: child.id,
    friend_ids: [friend.child.id],
    activities: [activity],
    is_approved: not @is_ours,
    shown_as: [description_of(friend.child)],
  }

  live decision = decisions.deciding_on(@choice)

  <div class="approval">
    <button
      class="plain switch"
      role="switch"
      aria-checked={@is_ours}
      aria-label="{activity.label} with {friend_name}"
      on.click={
        pressed = @choice
        if pressed.is_approved {
          await @decision.send(seen => await Server.approvals.set(seen, [
            friend.approvals.no_count,
          ]))
        } else {
          if not await accepts_pauses(rooms, child, friend.child, friend_name, activity) { return }

          // allow(unchecked-edit): no change may stop a withdrawal.
          await Server.approvals.set(Seen.of(pressed), [])
        }

        @decision.note_own_change(known => Choice { ..known, is_approved: not pressed.is_approved })
      }
    ></button>
    match (@is_ours, @is_theirs) {
      (true, true) => <small class="success">"Agreed"</small>
      (true, false) => <small class="muted">"Waiting for them"</small>
      (false, true) => <small class="primary">"They said yes"</small>
      (false, false) => <small class="muted">"Not approved"</small>
    }
  </div>
}

// Asks first if the withdrawal would pause any room.
fn accepts_pauses(
  rooms: [ShownRoom],
  child: ShownChild,
  friend: ShownChild,
  friend_name: Str,
  activity: Activity,
) -> Bool {
  at_stake = rooms.filter(room => {
    room.offer.activity == activity
      and room.stage != :paused
      and room.inside.count(it => it.id == child.id or it.id == friend.id) == 2
  })

  first = at_stake.first() else return true
  is_sibling = first.family.any(own => own.child.id == friend.id)
  titles = locale.list(at_stake.map(room => copy room.title))
  var detail: Text = "That will pause {titles} until one of them is taken out."
  if not is_sibling {
    detail.add(" {friend_name}'s family will see that your yes is missing.")
  }

  detail.add(" The host and the admins will see which pair it is.")
  @question = Question { title: "Withdraw {activity.doing} with {friend_name}?", detail }
  await until @question is none
  @is_confirmed
}

data Question { title: Text, detail: Text }

var question: Question? = none
var is_confirmed = false

// A question that a press asks itself is closed if its button goes, and anyone's change can take a
// friend's row out of the table. One that a task asks stays.
task ask {
  run while @question is not none

  Question { title, detail } = @question else return
  @is_confirmed =
    await dialog.confirm(title, detail: detail, accept: "Withdraw", is_destructive: true)
  @question = none
}
