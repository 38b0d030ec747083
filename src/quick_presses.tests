// On a slow connection, the reply to a guardian's own save brings other people's changes too. Their
// next press mustn't agree to one of those unseen.
import test_tabs { BrowserTab, css }
import server/scenarios { wait }
import ../share/activity { Activity }
import ./friend_notices
import ./hosting { Details }
import ./main { play }
import ./rooms
import ./helpers/buttons { Button }
import ./helpers/clubs { Club, sample_club }
import ./helpers/friendships { agree, approve, known, withdraw }
import ./helpers/kids { kid, regroup, rename }
import ./helpers/news { is_told, warnings }
import ./helpers/playrooms { replan }

with scenarios, test_tabs

// The save takes 300 ms to arrive, and this returns 150 ms after that.
fn press_slowly(tab: BrowserTab, button: Str, meanwhile: fn()) {
  wait(5s)
  tab.set_network(:late_request(300ms))
  pressed_at = Clock.now()
  tab.click(button)
  meanwhile()
  expect Clock.now() - pressed_at < 300ms
  wait(pressed_at + 450ms - Clock.now())
}

test "a press just after the guardian's own save doesn't undo their partner's withdrawal" {
  partner_withdraws = each(true, false)
  play(() => {
    (mia, leo) = (kid("Ann", "Mia"), kid("Bo", "Leo"))
    agree([mia, leo], Activity.all)
    tab = mia.guardian.open_tab("/approvals")
    press_slowly(tab, "Play with Leo", () => {
      if partner_withdraws { withdraw(mia, leo, [:chat]) }
    })

    tab.click("Chat with Leo")
    wait(1s)
    expect known(mia, leo).ours == [:build]
    expect if partner_withdraws { is_told(tab, "changed") } else { warnings(tab) == [] }
  })
}

test "nor does it approve a question that has just grown, or a friend's new age" {
  is_new_age = each(false, true)
  play(() => {
    (mia, leo, ava) = (kid("Ann", "Mia"), kid("Bo", "Leo"), kid("Di", "Ava"))
    for friend in [leo, ava] { approve(friend, mia, [:build]) }
    tab = mia.guardian.open_tab("/")
    press_slowly(tab, "Not for Mia and Leo", () => {
      if is_new_age { regroup(ava, :teen) } else { approve(ava, mia, [:chat]) }
    })

    tab.click("Approve Mia and Ava")
    wait(1s)
    expect known(mia, ava).ours == [] and is_told(tab, "changed")
    expect tab.has_text(css(".ask"), if is_new_age { "13 and up" } else { "build and chat" })

    tab.click("Approve Mia and Ava")
    approved: List<Activity> = if is_new_age { [:build] } else { [:build, :chat] }
    expect known(mia, ava).ours == approved
  })
}

test "presses that are made while the first is still on its way are all saved" {
  play(() => {
    (mia, leo) = (kid("Ann", "Mia"), kid("Bo", "Leo"))
    approve(mia, leo, [:play, :build])
    withdraw(mia, leo, [:chat])
    tab = mia.guardian.open_tab("/approvals")
    tab.set_network(:late_request(1s))
    for button in ["Play with Leo", "Chat with Leo", "Build with Leo"] { tab.click(button) }
    wait(2s)
    tab.click("Play with Leo")
    expect known(mia, leo).ours == [:play, :chat] and warnings(tab) == []
  })
}

// Nothing else can be pressed while a dialog is open, so no save comes just before a press in one.
const on_screen: List<Button> = Button.all.filter(it => it.opener() is none)

// Other saves that Ann can make on the same screen, each with the presses that lead to it.
fn Button.neighbors(self) -> List<List<Text>> {
  match self {
    :room => never
    :question | :notice => [
      ["Not for Max and Leo"],
      ["Approve Max and Leo"],
      ["Dismiss the notice about Ed's Al"],
    ]
    :switch => [["Play with Leo"], ["Chat with Leo"], ["Play with Ava"]]
    :sign_up | :wait => [
      ["Sign Max up for Treasure hunt"],
      ["Put Max on the waiting list for Kart racing"],
      [
        "Put Max on the waiting list for Story circle",
        "Stop Max waiting for Story circle",
        "Take off the list",
      ],
    ]
  }
}

fn Button.is_saved(self, club: Club) -> Bool {
  ann = club.mia.guardian
  match self {
    :question | :switch | :room => known(club.mia, club.ava).ours.has(:chat)
    :notice => not ann.send(Server.friend_notices.mine()).any(it => it.child_id == club.zoe.id)
    :sign_up => ann.send(Server.rooms.one(club.empty.id)).room.family[0].fit is :inside
    :wait => ann.send(Server.rooms.one(club.karts.id)).room.family[0].wait is not none
  }
}

// Someone else changes what the button would agree to.
fn Button.change(self, club: Club) {
  match self {
    :question => approve(club.ava, club.mia, [:play])
    :notice => regroup(club.zoe, :teen)
    :switch | :room => regroup(club.ava, :teen)
    :sign_up | :wait => {
      room = if self is :wait { club.karts } else { club.empty }
      replan(club.host, room, Details { ..room.details, minutes: 240 })
    }
  }
}

// The sample club, in which Ann also has a question about Max, and two notices.
fn busy_club() -> Club {
  (club, abe) = (sample_club(), kid("Ed", "Abe"))
  approve(club.leo, club.max, [:play])
  approve(club.mia, abe, [:play])
  approve(club.mia, club.max, [:play])  // so that both can join a room
  rename(abe, "Al")
  rename(club.zoe, "Zed")
  club
}

test "after any save of their own, a press is stopped once if its button has changed, and only then" {
  set_time_limit(5m)
  button = on_screen[each(0..on_screen.size)]
  (which, is_changed) = (each(0..button.neighbors().size), each(true, false))
  play(() => {
    club = busy_club()
    tab = button.open(club)
    presses = copy button.neighbors()[which]
    for earlier in presses[..presses.size - 1] { tab.click(earlier) }
    press_slowly(tab, presses[presses.size - 1], () => {
      if is_changed { button.change(club) }
    })

    if is_changed {
      tab.click(button.label)
      wait(1s)
      expect not button.is_saved(club) and is_told(tab, "changed")
    }

    tab.click(button.label)
    wait(1s)
    expect button.is_saved(club) and warnings(tab) == []
  })
}

test "a switch's own save hides neither a friend's new age nor a partner's no" {
  is_new_age = each(true, false)
  play(() => {
    (mia, leo) = (kid("Ann", "Mia"), kid("Bo", "Leo"))
    if is_new_age { approve(mia, leo, [:chat]) }
    tab = mia.guardian.open_tab("/approvals")
    tab.set_network(:late_reply(1s))
    tab.click("Chat with Leo")
    if is_new_age { regroup(leo, :teen) } else { withdraw(mia, leo, [:chat]) }

    for is_approved in [false, true] {
      wait(2s)
      tab.click("Chat with Leo")
      expect known(mia, leo).ours.has(:chat) == is_approved
    }
  })
}

test "a double click doesn't get past a stop, or undo a withdrawal" {
  is_stopped = each(true, false)
  play(() => {
    (mia, leo) = (kid("Ann", "Mia"), kid("Bo", "Leo"))
    approve(mia, leo, [:chat])
    tab = mia.guardian.open_tab("/approvals")
    if is_stopped { withdraw(mia, leo, [:chat]) }
    wait(5s)
    tab.double_click("Chat with Leo")
    wait(1s)
    expect known(mia, leo).ours == [] and is_told(tab, "changed") == is_stopped
  })
}

test "a switch that's turned on and off again stops a press, until it's old news" {
  (delay, is_approved) = each((5s, false), (11m, true))
  play(() => {
    (mia, leo) = (kid("Ann", "Mia"), kid("Bo", "Leo"))
    tab = mia.guardian.open_tab("/approvals")
    approve(mia, leo, [:chat])
    wait(5s)
    withdraw(mia, leo, [:chat])
    wait(delay)
    for button in ["Play with Leo", "Chat with Leo"] { tab.click(button) }
    expect known(mia, leo).ours.has(:chat) == is_approved
  })
}
