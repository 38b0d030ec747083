// On a slow connection, the reply to a guardian's own save brings other people's changes too. Their
// next press mustn't agree to one of those unseen.
import test_tabs { BrowserTab, css }
import server/scenarios { wait }
import ../share/activity { Activity }
import ./approvals { agree, approve, known, withdraw }
import ./children { Kid, Profile, describe, kid, profile_now }
import ./main { play }

with scenarios, test_tabs

pub fn warnings(tab: BrowserTab) -> List<Text> {
  tab.texts(css("[role=alert]")).filter(it => not it.is_blank())
}

pub fn is_told(tab: BrowserTab, words: Str) -> Bool { warnings(tab).any(it => it.contains(words)) }

// The save takes 300 ms to arrive, and this returns 150 ms after that.
fn press_slowly(tab: BrowserTab, button: Str, meanwhile: fn()) {
  wait(5s)
  tab.set_network(:late_request(300ms))
  pressed_at = Clock.now()
  tab.click(button)
  meanwhile()
  expect Clock.now() - pressed_at < 300ms
  wait(pressed_at + 450ms - Clock.now())
}

test "a press just after the guardian's own save doesn't undo their partner's withdrawal" {
  partner_withdraws = each(true, false)
  play(() => {
    (mia, leo) = (kid("Ann", "Mia"), kid("Bo", "Leo"))
    agree([mia, leo], Activity.all)
    tab = mia.guardian.open_tab("/approvals")
    press_slowly(tab, "Play with Leo", () => {
      if partner_withdraws { withdraw(mia, leo, [:chat]) }
    })

    tab.click("Chat with Leo")
    wait(1s)
    expect known(mia, leo).ours == [:build]
    expect if partner_withdraws { is_told(tab, "changed") } else { warnings(tab) == [] }
  })
}

test "nor does it approve a question that has just grown, or a friend's new age" {
  is_new_age = each(false, true)
  play(() => {
    (mia, leo, ava) = (kid("Ann", "Mia"), kid("Bo", "Leo"), kid("Di", "Ava"))
    for friend in [leo, ava] { approve(friend, mia, [:build]) }
    tab = mia.guardian.open_tab("/")
    press_slowly(tab, "Not for Mia and Leo", () => {
      if is_new_age {
        describe(ava, Profile { ..profile_now(ava), age_group: :teen })
      } else {
        approve(ava, mia, [:chat])
      }
    })

    tab.click("Approve Mia and Ava")
    wait(1s)
    expect known(mia, ava).ours == [] and is_told(tab, "changed")
    expect tab.has_text(css(".ask"), if is_new_age { "13 and up" } else { "build and chat" })

    tab.click("Approve Mia and Ava")
    approved: List<Activity> = if is_new_age { [:build] } else { [:build, :chat] }
    expect known(mia, ava).ours == approved
  })
}
