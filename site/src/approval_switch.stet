// The switch with which a guardian gives or withdraws one approval.
import locale
import widgets/dialog
import ../../share/activity { Activity }
import ../../src/approvals { Candidate, Friend, Yes }
import ../../src/children { ShownChild }
import ../../src/rooms { ShownRoom }
import ./answering
import ./decisions

// What a guardian goes by when they press a switch.
data Setting { is_on: Bool, yes: Yes }

// It moves only once the server has saved the change, so that a guardian never takes an approval
// for withdrawn while it still stands.
pub view ApprovalSwitch(
  child: ShownChild,
  friend: Friend,
  friend_name: Str,
  activity: Activity,
  rooms: [ShownRoom],
) {
  live is_ours = friend.approvals.ours.has(activity)
  live is_theirs = friend.approvals.theirs.has(activity)
  live candidate = Candidate { child: friend.child, no_count: friend.approvals.no_count }
  live yes = answering.yes_for(child, [@candidate], [activity])
  live decision =
    decisions.deciding_on(Setting { is_on: @is_ours, yes: answering.visible_part(@yes) })

  <div class="approval">
    <button
      class="plain switch"
      role="switch"
      aria-checked={@is_ours}
      aria-label="{activity.label} with {friend_name}"
      on.click={
        (pressed, was_on) = (@yes, @is_ours)
        if was_on {
          if not await accepts_pauses(rooms, child, friend.child, friend_name, activity) { return }
          await answering.say_no(pressed)
        } else {
          await @decision.send(_ => await answering.say_yes(pressed))
        }

        @decision.note_own_change(known => Setting { ..known, is_on: not was_on })
      }
    ></button>
    match (@is_ours, @is_theirs) {
      (true, true) => <small class="success">"Agreed"</small>
      (true, false) => <small class="muted">"Waiting for them"</small>
      (false, true) => <small class="primary">"They said yes"</small>
      (false, false) => <small class="muted">"Not approved"</small>
    }
  </div>
}

// Asks first if the withdrawal would pause any room.
fn accepts_pauses(
  rooms: [ShownRoom],
  child: ShownChild,
  friend: ShownChild,
  friend_name: Str,
  activity: Activity,
) -> Bool {
  at_stake = rooms.filter(room => {
    room.offer.activity == activity
      and room.stage != :paused
      and room.inside.count(it => it.id == child.id or it.id == friend.id) == 2
  })

  first = at_stake.first() else return true
  is_sibling = first.family.any(own => own.child.id == friend.id)
  titles = locale.list(at_stake.map(room => copy room.title))
  var detail: Text = "That will pause {titles} until one of them is taken out."
  if not is_sibling {
    detail.add(" {friend_name}'s family will see that your yes is missing.")
  }

  detail.add(" The host and the admins will see which pair it is.")
  @question = Question { title: "Withdraw {activity.doing} with {friend_name}?", detail }
  await until @question is none
  @is_confirmed
}

data Question { title: Text, detail: Text }

var question: Question? = none
var is_confirmed = false

// A question that a press asks itself is closed if its button goes, and anyone's change can take a
// friend's row out of the table. One that a task asks stays.
task ask {
  run while @question is not none

  Question { title, detail } = @question else return
  @is_confirmed =
    await dialog.confirm(title, detail: detail, accept: "Withdraw", is_destructive: true)
  @question = none
}
