// Screens follow other people's changes, so one can arrive after a guardian has read a button and
// before they press it. The press mustn't then approve anything but what they read.
import test_tabs
import server/scenarios { wait }
import ../share/activity { Activity }
import ./approvals { agree, approve, known, withdraw }
import ./children { Kid, kid }
import ./club { Club, sample_club }
import ./hosting { Details, castle, in_march }
import ./main { play }
import ./sign_ups { sign_up }

with scenarios, test_tabs

// A button on Ann's screen that's about Mia and a friend. `offers` is what it says it will approve.
data Press {
  address: Text,
  opened_by: Text? = none,
  button: Text,
  friend: Kid,
  offers: List<Activity> = [],
}

// Add each new control that changes an approval.
fn presses(club: Club) -> List<Press> {
  [
    Press {
      address: "/",
      button: "Approve Mia and Ava",
      friend: club.ava,
      offers: [:build, :chat],
    },
    Press { address: "/", button: "Not for Mia and Ava", friend: club.ava },
    Press { address: "/approvals", button: "Chat with Zoe", friend: club.zoe, offers: [:chat] },
    Press { address: "/approvals", button: "Chat with Leo", friend: club.leo },
    Press {
      address: "/rooms/{club.stories}",
      opened_by: "Approve friends for Mia",
      button: "Approve",
      friend: club.ava,
      offers: [:chat],
    },
  ]
}

// `ours` is a change that Ann's partner makes on another device.
type Surprise = nothing | ours(Activity) | theirs(Activity) | new_child

fn surprises() -> List<Surprise> {
  var all: List<Surprise> = [:nothing, :new_child]
  for activity in Activity.all { all.extend([:ours(activity), :theirs(activity)]) }
  all
}

fn flip(child: Kid, friend: Kid, activity: Activity) {
  if known(child, friend).ours.has(activity) {
    withdraw(child, friend, [activity])
  } else {
    approve(child, friend, [activity])
  }
}

fn all_approvals(child: Kid) -> List<(Text, Activity)> {
  child.guardian.send(Server.approvals.friends(child.id))
    .flat_map(friend => friend.approvals.ours.map(activity => (copy friend.child.id, activity)))
}

test "whatever changes just before a press, it approves no more than its button offered" {
  set_time_limit(5m)
  (which, surprise) = (each(0..5), surprises()[each(0..8)])
  play(() => {
    (club, abe) = (sample_club(), kid("Ed", "Abe"))
    agree([abe, club.leo, club.ava], [:chat])
    press = copy presses(club)[which]
    tab = club.mia.guardian.open_tab(press.address)
    if press.opened_by is some(first) { tab.click(first) }
    wait(5s)
    match surprise {
      :nothing => {}
      :ours(activity) => flip(club.mia, press.friend, activity)
      :theirs(activity) => flip(press.friend, club.mia, activity)
      :new_child => {
        approve(abe, club.mia, Activity.all)
        stories = Details { ..castle(), activity: :chat, starts: in_march(2, "15:30") }
        sign_up(abe, club.stories, stories)
      }
    }

    wait(100ms)
    before = all_approvals(club.mia)
    if tab.count(press.button) > 0 { tab.click(press.button) }
    given = all_approvals(club.mia).filter(it => not before.has(it))
    offered = press.offers.map(activity => (copy press.friend.id, activity))
    expect given.all(it => offered.has(it))
    if surprise is :nothing { expect given == offered }
  })
}
