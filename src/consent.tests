// Screens follow other people's changes, so one can arrive after a guardian has read a button and
// before they press it. The press mustn't then approve anything but what they read.
import test_tabs { BrowserTab, css }
import server/scenarios { wait }
import ../share/activity { Activity }
import ./approvals
import ./children { Profile }
import ./main { play }
import ./state { Description }
import ./helpers/clubs { Club, sample_club }
import ./helpers/friendships { agree, answering, approve, approving, known, withdraw }
import ./helpers/kids { Kid, describe, kid, profile_now, regroup, rename }
import ./helpers/playrooms { sign_up }

with scenarios, test_tabs

// A button on Ann's screen that's about Mia and a friend. `offers` is what it says it will approve.
data Press {
  address: Text,
  opened_by: Text? = none,
  button: Text,
  friend: Kid,
  offers: List<Activity> = [],
}

// Add each new control that changes an approval.
fn presses(club: Club) -> List<Press> {
  [
    Press {
      address: "/",
      button: "Approve Mia and Ava",
      friend: club.ava,
      offers: [:build, :chat],
    },
    Press { address: "/", button: "Not for Mia and Ava", friend: club.ava },
    Press { address: "/approvals", button: "Chat with Zoe", friend: club.zoe, offers: [:chat] },
    Press { address: "/approvals", button: "Chat with Leo", friend: club.leo },
    Press {
      address: "/rooms/{club.stories.id}",
      opened_by: "Approve friends for Mia",
      button: "Approve",
      friend: club.ava,
      offers: [:chat],
    },
  ]
}

// `ours` is a change that Ann's partner makes on another device.
type Surprise = nothing | ours(Activity) | theirs(Activity) | new_child

fn surprises() -> List<Surprise> {
  var all: List<Surprise> = [:nothing, :new_child]
  for activity in Activity.all { all.extend([:ours(activity), :theirs(activity)]) }
  all
}

fn flip(child: Kid, friend: Kid, activity: Activity) {
  if known(child, friend).ours.has(activity) {
    withdraw(child, friend, [activity])
  } else {
    approve(child, friend, [activity])
  }
}

fn all_approvals(child: Kid) -> List<(Text, Activity)> {
  child.guardian.send(Server.approvals.friends(child.id))
    .flat_map(friend => friend.approvals.ours.map(activity => (copy friend.child.id, activity)))
}

test "whatever changes just before a press, it approves no more than its button offered" {
  set_time_limit(5m)
  (which, surprise) = (each(0..5), surprises()[each(0..8)])
  play(() => {
    (club, abe) = (sample_club(), kid("Ed", "Abe"))
    agree([abe, club.leo, club.ava], [:chat])
    press = copy presses(club)[which]
    tab = club.mia.guardian.open_tab(press.address)
    if press.opened_by is some(first) { tab.click(first) }
    wait(5s)
    match surprise {
      :nothing => {}
      :ours(activity) => flip(club.mia, press.friend, activity)
      :theirs(activity) => flip(press.friend, club.mia, activity)
      :new_child => {
        approve(abe, club.mia, Activity.all)
        sign_up(abe, club.stories)
      }
    }

    wait(100ms)
    before = all_approvals(club.mia)
    if tab.count(press.button) > 0 { tab.click(press.button) }
    given = all_approvals(club.mia).filter(it => not before.has(it))
    offered = press.offers.map(activity => (copy press.friend.id, activity))
    expect given.all(it => offered.has(it))
    if surprise is :nothing { expect given == offered }
  })
}

// Each control with which Ann can let Mia chat with Ava.
pub type Control = question | switch | room

pub fn Control.open(self, club: Club) -> BrowserTab {
  tab = club.mia.guardian.open_tab(match self {
    :question => "/"
    :switch => "/approvals"
    :room => "/rooms/{club.stories.id}"
  })

  @prepare(tab)
  tab
}

pub fn Control.prepare(self, tab: BrowserTab) {
  if self is :room { tab.click("Approve friends for Mia") }
}

pub fn Control.press(self, tab: BrowserTab) {
  tab.click(match self {
    :question => css(".ask button", text: "Approve")
    :switch => css("[aria-label='Chat with Ava'], [aria-label='Chat with Rex']")
    :room => css("dialog button", text: "Approve")
  })
}

fn Control.shows(self, tab: BrowserTab, friend: Profile) -> Bool {
  tab.texts(css(match self {
    :question => ".ask"
    :switch => "tbody tr"
    :room => "dialog"
  })).any(text => text.contains(friend.nickname) and text.contains(friend.age_group.label))
}

test "a yes is refused once if the friend has new details, whether or not the screen has caught up" {
  set_time_limit(5m)
  (control, is_renamed, delay) = (Control.all[each(0..3)], each(true, false), each(0s, 5s))
  play(() => {
    club = sample_club()
    was = Profile { ..profile_now(club.ava), age_group: :four_to_six }
    describe(club.ava, was)
    tab = control.open(club)
    wait(5s)
    expect control.shows(tab, was)
    latest = if is_renamed {
      Profile { ..was, nickname: "Rex" }
    } else {
      Profile { ..was, age_group: :teen }
    }

    describe(club.ava, latest)
    wait(delay)
    control.press(tab)
    expect known(club.mia, club.ava).ours == []

    wait(1s)
    control.prepare(tab)
    expect control.shows(tab, latest)
    control.press(tab)
    expect known(club.mia, club.ava).ours.has(:chat)
  })
}

test "the server refuses a yes for an old nickname, but not a no, or a yes for an old animal" {
  play(() => {
    (mia, leo, zoe) = (kid("Ann", "Mia"), kid("Bo", "Leo"), kid("Cy", "Zoe"))
    regroup(leo, :four_to_six)
    yes = approving(mia, [zoe.id, leo.id], [:play])
    rename(leo, "Rex")
    expect mia.guardian.send(yes) fails e
      and e.message == "That child is now Rex, aged 4 to 6. Check that before you say yes."
    expect mia.guardian.send(answering(mia.id, [leo.id], [:play], true)) fails e
      and e.code == "changed_elsewhere"
    expect all_approvals(mia) == []

    next = approving(mia, [leo.id], [:play])
    describe(leo, Profile { ..profile_now(leo), animal: :owl })
    mia.guardian.send(next)
    expect all_approvals(mia) == [(leo.id, :play)]
    old_leo = Description { nickname: "Leo", age_group: :four_to_six }
    mia.guardian.send(answering(mia.id, [leo.id], [:play], false, [old_leo]))
    expect all_approvals(mia) == []
  })
}

test "a no on the page isn't stopped by a friend's new details" {
  (is_withdrawal, delay) = (each(true, false), each(0s, 5s))
  play(() => {
    club = sample_club()
    if is_withdrawal { approve(club.mia, club.ava, [:chat]) }
    control: Control = if is_withdrawal { :switch } else { :question }
    tab = control.open(club)
    wait(5s)
    rename(club.ava, "Rex")
    wait(delay)
    if is_withdrawal {
      control.press(tab)
    } else {
      tab.click(css(".ask button", text: "No thanks"))
    }

    answers = known(club.mia, club.ava)
    expect answers.ours == [] and not answers.asked.has(:chat)
  })
}
