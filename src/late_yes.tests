// A yes can take a while to arrive, and the family may have said no meanwhile.
import tasks
import test_tabs { BrowserTab }
import server/scenarios { kill, start, wait }
import ../share/activity { Activity }
import ./hosting { Details }
import ./main { play }
import ./helpers/buttons { approving_buttons }
import ./helpers/clubs { families, sample_club }
import ./helpers/friendships { approve, approving, known, withdraw }
import ./helpers/kids { kid, regroup }
import ./helpers/news { is_told, warnings }
import ./helpers/playrooms { tomorrow }

with scenarios, test_tabs

// The tab is back online ten seconds after `meanwhile`, and has then had its answer.
fn while_offline(tab: BrowserTab, press: fn(), meanwhile: fn()) {
  tab.set_network(:offline)
  press()
  wait(3s)
  meanwhile()
  wait(10s)
  tab.set_network(:ok)
  wait(10s)
}

test "a slow yes is refused whole if the family has since said no to part of it" {
  no_for = each("Ava", "Leo", "nobody")
  play(() => {
    (mia, leo, ava) = (kid("Ann", "Mia"), kid("Bo", "Leo"), kid("Di", "Ava"))
    approve(ava, mia, [:build, :chat])
    tab = mia.guardian.open_tab("/")
    while_offline(
      tab,
      () => tab.click("Approve Mia and Ava"),
      () => {
        if no_for == "Ava" { withdraw(mia, ava, [:chat]) }
        if no_for == "Leo" { withdraw(mia, leo, [:chat]) }
      },
    )

    if no_for != "Ava" {
      expect known(mia, ava).ours == [:build, :chat] and warnings(tab) == []
      return
    }

    expect known(mia, ava).ours == [] and is_told(tab, "Your family has said no about Ava")
    tab.click("Approvals")
    tab.click("Chat with Ava")
    expect known(mia, ava).ours == [:chat]
  })
}

test "a slow yes is refused even if the answer was no before too" {
  play(() => {
    (mia, ava) = (kid("Ann", "Mia"), kid("Di", "Ava"))
    withdraw(mia, ava, [:chat])
    tab = mia.guardian.open_tab("/approvals")
    while_offline(
      tab,
      () => tab.click("Chat with Ava"),
      () => {
        approve(mia, ava, [:chat])
        withdraw(mia, ava, [:chat])
      },
    )

    expect known(mia, ava).ours == [] and is_told(tab, "Your family has said no about Ava")
    tab.click("Chat with Ava")
    expect known(mia, ava).ours == [:chat]
  })
}

test "a slow no is saved over a later yes" {
  play(() => {
    (mia, ava) = (kid("Ann", "Mia"), kid("Di", "Ava"))
    approve(mia, ava, [:chat])
    tab = mia.guardian.open_tab("/approvals")
    while_offline(
      tab,
      () => tab.click("Chat with Ava"),
      () => {
        withdraw(mia, ava, [:chat])
        approve(mia, ava, [:chat])
      },
    )

    expect known(mia, ava).ours == [] and warnings(tab) == []
  })
}

// Who a no is from, and who it's about. The yes is always from Mia's family, about Ava.
type Pair = same | other_friend | other_child | other_way

test "by any control, a yes is saved unless the family has an unseen no to part of it" {
  set_time_limit(5m)
  button = approving_buttons[each(0..approving_buttons.size)]
  is_before_press = each(false, true)
  (pair, activity): (Pair, Activity) = each(
    (:same, :play),
    (:same, :build),
    (:same, :chat),
    (:other_friend, :chat),
    (:other_child, :chat),
    (:other_way, :chat),
  )
  play(() => {
    club = sample_club()
    (child, friend) = match pair {
      :same => (club.mia, club.ava)
      :other_friend => (club.mia, club.zoe)
      :other_child => (club.max, club.ava)
      :other_way => (club.ava, club.mia)
    }

    tab = button.open(club)
    while_offline(
      tab,
      () => {
        if is_before_press { withdraw(child, friend, [activity]) }
        tab.click(button.label)
      },
      () => {
        if not is_before_press { withdraw(child, friend, [activity]) }
      },
    )

    if pair is not :same or not button.offers.has(activity) {
      expect known(club.mia, club.ava).ours == button.offers and warnings(tab) == []
      return
    }

    expect known(club.mia, club.ava).ours == []
      and is_told(tab, "Your family has said no about Ava")
    button.prepare(tab)
    tab.click(button.label)
    afresh = button.offers.filter(it => button is not :question or it != activity)
    expect known(club.mia, club.ava).ours == afresh
  })
}

test "a room's question approves both friends, or neither if it has missed a no to that activity" {
  no_to: Activity? = each(none, some(:build), some(:chat))
  play(() => {
    club = families()
    karts = club.room(Details { ..tomorrow("Karts"), places: 4 }, [club.leo, club.zoe])
    withdraw(club.mia, club.leo, Activity.all)
    withdraw(club.mia, club.zoe, [:build])
    tab = club.mia.guardian.open_tab("/rooms/{karts.id}")
    tab.click("Approve friends for Mia")
    if no_to is some(activity) { withdraw(club.mia, club.zoe, [activity]) }
    wait(5s)
    tab.click("Approve")

    is_saved = no_to != :build
    for friend in [club.leo, club.zoe] {
      expect known(club.mia, friend).ours.has(:build) == is_saved
    }

    expect tab.is_visible("Sign Mia up for Karts") == is_saved
    expect if is_saved { warnings(tab) == [] } else { is_told(tab, "said no about Zoe") }
  })
}

test "a guardian's own no stops a yes that they press before the screen has updated" {
  play(() => {
    (mia, ava) = (kid("Ann", "Mia"), kid("Di", "Ava"))
    approve(ava, mia, [:build])
    tab = mia.guardian.open_tab("/")
    tab.set_network(:late_request(1s))
    pressed_at = Clock.now()
    tab.click("Not for Mia and Ava")
    wait(pressed_at + 600ms - Clock.now())
    tab.click("Approve Mia and Ava")
    wait(4s)
    expect known(mia, ava).ours == [] and is_told(tab, "Your family has said no about Ava")

    tab.set_network(:ok)
    for button in ["Approvals", "Build with Ava"] { tab.click(button) }
    expect known(mia, ava).ours == [:build]
  })
}

test "a no about one friend stops a yes for several, even after a restart or for a brother" {
  play(() => {
    (mia, leo) = (kid("Ann", "Mia"), kid("Bo", "Leo"))
    max = mia.sibling("Max")
    yes = approving(mia, [leo.id, max.id], [:play, :chat])
    withdraw(max, mia, [:chat])
    kill()
    start([])
    expect mia.guardian.send(yes) fails e and e.code == "said_no"
    expect known(mia, leo).ours == [] and known(mia, max).ours == []
  })
}

test "when two parents answer at once, the no wins" {
  play(() => {
    (mia, leo) = (kid("Ann", "Mia"), kid("Bo", "Leo"))
    yes = approving(mia, [leo.id], [:chat])
    simulate(only: [], () => {
      _ = tasks.map_index(2, i => {
        if i == 0 {
          withdraw(mia, leo, [:chat])
        } else {
          mia.guardian.send(yes) catch refusal { expect refusal.code == "said_no" }
        }
      })

      expect known(mia, leo).ours == []
    })
  })
}

test "a no that has reached the screen stops no yes, if the switch was off already" {
  play(() => {
    (mia, leo) = (kid("Ann", "Mia"), kid("Bo", "Leo"))
    tab = mia.guardian.open_tab("/approvals")
    withdraw(mia, leo, [:chat])
    wait(5s)
    tab.click("Chat with Leo")
    expect known(mia, leo).ours == [:chat] and warnings(tab) == []
  })
}

test "a refusal doesn't excuse a later change to the switch" {
  play(() => {
    (mia, ava) = (kid("Ann", "Mia"), kid("Di", "Ava"))
    tab = mia.guardian.open_tab("/approvals")
    while_offline(tab, () => tab.click("Chat with Ava"), () => withdraw(mia, ava, [:chat]))
    regroup(ava, :teen)
    wait(5s)
    tab.click("Chat with Ava")
    expect known(mia, ava).ours == [] and is_told(tab, "changed")
  })
}
