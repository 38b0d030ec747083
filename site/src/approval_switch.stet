// The switch with which a guardian gives or withdraws one approval.
import ../../share/activity { Activity }
import ../../src/approvals { Friend, Yes }
import ../../src/children { ShownChild }
import ../../src/rooms { ShownRoom }
import ./answering { Candidate }
import ./press_guard { guarding }
import ./withdrawal_question { accepts_pauses }

// What a guardian goes by when they press a switch.
data Setting { is_on: Bool, yes: Yes }

// It moves only once the server has saved the change, so that a guardian never takes an approval
// for withdrawn while it still stands.
pub view ApprovalSwitch(
  child: ShownChild,
  friend: Friend,
  friend_name: Str,
  activity: Activity,
  rooms: [ShownRoom],
) {
  live is_ours = friend.approvals.ours.has(activity)
  live is_theirs = friend.approvals.theirs.has(activity)
  live candidate = Candidate { child: friend.child, no_count: friend.approvals.no_count }
  live yes = answering.yes_for(child, [@candidate], [activity])

  // A partner can move the switch, or the friend's family change their child, just before a press.
  live guard = guarding(Setting { is_on: @is_ours, yes: answering.visible_part(@yes) })

  fn approve() {
    await @guard.send(_ => await answering.say_yes(@yes)) catch refusal {
      // A no doesn't move a switch that's off already.
      if answering.is_overruled(refusal) { @guard.excuse_drawn_change() }
      fail refusal
    }

    @guard.note_own_change(known => Setting { ..known, is_on: true })
  }

  // This goes past the guard, since no change may stop a withdrawal.
  fn withdraw() {
    pressed = copy @yes
    if not await accepts_pauses(rooms, child, friend.child, friend_name, activity) { return }
    await answering.say_no(pressed)
    @guard.note_own_change(known => Setting { ..known, is_on: false })
  }

  <div class="approval">
    <button
      class="plain switch"
      role="switch"
      aria-checked={@is_ours}
      aria-label="{activity.label} with {friend_name}"
      on.click={if @is_ours { await withdraw() } else { await approve() }}
    ></button>
    match (@is_ours, @is_theirs) {
      (true, true) => <small class="success">"Agreed"</small>
      (true, false) => <small class="muted">"Waiting for them"</small>
      (false, true) => <small class="primary">"They said yes"</small>
      (false, false) => <small class="muted">"Not approved"</small>
    }
  </div>
}
