// Screens follow other people's changes, so one can arrive after a guardian has read a button and
// before they press it. The press mustn't then approve anything but what they read.
import test_tabs { BrowserTab, css }
import server/scenarios { wait }
import ../share/activity { Activity }
import ./approvals
import ./children { Profile }
import ./main { play }
import ./helpers/buttons { Button, approving_buttons }
import ./helpers/clubs { Club, sample_club }
import ./helpers/friendships {
  agree, approve, approving, approving_as_seen, known, made_up, withdraw, withdrawing,
}
import ./helpers/kids { Kid, describe, kid, profile_now, regroup, rename }
import ./helpers/playrooms { sign_up }

with scenarios, test_tabs

// A press that's about Mia and a friend, on the screen that has `beside`. `offers` is what it says
// it will approve.
data Press { beside: Button, label: Text, friend: Kid, offers: List<Activity> = [] }

// Besides each button that approves, there are two noes, and a yes that hasn't been asked for.
fn presses(club: Club) -> List<Press> {
  approving_buttons.map(it => Press {
    beside: it,
    label: it.label,
    friend: club.ava,
    offers: it.offers,
  })
    + [
      Press { beside: :question, label: "Not for Mia and Ava", friend: club.ava },
      Press { beside: :switch, label: "Chat with Leo", friend: club.leo },
      Press { beside: :switch, label: "Chat with Zoe", friend: club.zoe, offers: [:chat] },
    ]
}

// `ours` is a change that Ann's partner makes on another device.
type Surprise = nothing | ours(Activity) | theirs(Activity) | new_child

fn surprises() -> List<Surprise> {
  var all: List<Surprise> = [:nothing, :new_child]
  for activity in Activity.all { all.extend([:ours(activity), :theirs(activity)]) }
  all
}

fn flip(child: Kid, friend: Kid, activity: Activity) {
  if known(child, friend).ours.has(activity) {
    withdraw(child, friend, [activity])
  } else {
    approve(child, friend, [activity])
  }
}

fn all_approvals(child: Kid) -> List<(Text, Activity)> {
  child.guardian.send(Server.approvals.friends(child.id))
    .flat_map(friend => friend.approvals.ours.map(activity => (copy friend.child.id, activity)))
}

test "whatever changes just before a press, it approves no more than its button offered" {
  set_time_limit(5m)
  surprise = surprises()[each(0..surprises().size)]
  play(() => {
    (club, abe) = (sample_club(), kid("Ed", "Abe"))
    agree([abe, club.leo, club.ava], [:chat])
    press = copy presses(club)[each(0..presses(club).size)]
    tab = press.beside.open(club)
    wait(5s)
    match surprise {
      :nothing => {}
      :ours(activity) => flip(club.mia, press.friend, activity)
      :theirs(activity) => flip(press.friend, club.mia, activity)
      :new_child => {
        approve(abe, club.mia, Activity.all)
        sign_up(abe, club.stories)
      }
    }

    wait(100ms)
    before = all_approvals(club.mia)
    if tab.count(press.label) > 0 { tab.click(press.label) }
    given = all_approvals(club.mia).filter(it => not before.has(it))
    offered = press.offers.map(activity => (copy press.friend.id, activity))
    expect given.all(it => offered.has(it))
    if surprise is :nothing { expect given == offered }
  })
}

// Ava may have become Rex, and the screen may not have caught up.
fn press_as_drawn(button: Button, tab: BrowserTab) {
  tab.click(
    if tab.count(button.label) > 0 {
      Text(button.label)
    } else {
      button.label.replace("Ava", "Rex")
    }
  )
}

fn is_shown_with(button: Button, tab: BrowserTab, friend: Profile) -> Bool {
  tab.texts(css(match button {
    :question => ".ask"
    :switch => "tbody tr"
    :room => "dialog"
    else => panic("say where this button shows the friend whom it approves")
  })).any(text => text.contains(friend.nickname) and text.contains(friend.age_group.label))
}

test "a yes is refused once if the friend has new details, whether or not the screen has caught up" {
  set_time_limit(5m)
  button = approving_buttons[each(0..approving_buttons.size)]
  (is_renamed, delay) = (each(true, false), each(0s, 5s))
  play(() => {
    club = sample_club()
    was = Profile { ..profile_now(club.ava), age_group: :four_to_six }
    describe(club.ava, was)
    tab = button.open(club)
    wait(5s)
    expect is_shown_with(button, tab, was)
    latest = if is_renamed {
      Profile { ..was, nickname: "Rex" }
    } else {
      Profile { ..was, age_group: :teen }
    }

    describe(club.ava, latest)
    wait(delay)
    press_as_drawn(button, tab)
    expect known(club.mia, club.ava).ours == []

    wait(1s)
    button.prepare(tab)
    expect is_shown_with(button, tab, latest)
    press_as_drawn(button, tab)
    expect known(club.mia, club.ava).ours.has(:chat)
  })
}

test "the server refuses a yes for an old nickname, but not a no, or a yes for an old animal" {
  play(() => {
    (mia, leo, zoe) = (kid("Ann", "Mia"), kid("Bo", "Leo"), kid("Cy", "Zoe"))
    regroup(leo, :four_to_six)
    (yes, no) = (approving(mia, [zoe.id, leo.id], [:play]), withdrawing(mia, [leo.id], [:play]))
    rename(leo, "Rex")
    expect mia.guardian.send(yes) fails e
      and e.message == "That child is now Rex, aged 4 to 6. Check that before you say yes."
    expect mia.guardian.send(approving_as_seen(mia, [made_up(leo.id)], [:play])) fails e
      and e.code == "changed_elsewhere"
    expect all_approvals(mia) == []

    next = approving(mia, [leo.id], [:play])
    describe(leo, Profile { ..profile_now(leo), animal: :owl })
    mia.guardian.send(next)
    expect all_approvals(mia) == [(leo.id, :play)]
    mia.guardian.send(no)
    expect all_approvals(mia) == []
  })
}

test "a no on the page isn't stopped by a friend's new details" {
  (is_withdrawal, delay) = (each(true, false), each(0s, 5s))
  play(() => {
    club = sample_club()
    if is_withdrawal { approve(club.mia, club.ava, [:chat]) }
    button: Button = if is_withdrawal { :switch } else { :question }
    tab = button.open(club)
    wait(5s)
    rename(club.ava, "Rex")
    wait(delay)
    if is_withdrawal {
      press_as_drawn(button, tab)
    } else {
      tab.click(css(".ask button", text: "No thanks"))
    }

    answers = known(club.mia, club.ava)
    expect answers.ours == [] and not answers.asked.has(:chat)
  })
}
