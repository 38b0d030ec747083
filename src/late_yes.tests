// A yes can take a while to arrive, and the family may have said no meanwhile.
import test_tabs { BrowserTab, css }
import server/scenarios { wait }
import ./approvals { approve, known, withdraw }
import ./children { kid }
import ./main { play }
import ./quick_presses { is_told, warnings }

with scenarios, test_tabs

// The tab is back online ten seconds after `meanwhile`, and has then had its answer.
fn while_offline(tab: BrowserTab, press: fn(), meanwhile: fn()) {
  tab.set_network(:offline)
  press()
  wait(3s)
  meanwhile()
  wait(10s)
  tab.set_network(:ok)
  wait(10s)
}

test "a slow yes is refused whole if the family has since said no to part of it" {
  no_for = each("Ava", "Leo", "nobody")
  play(() => {
    (mia, leo, ava) = (kid("Ann", "Mia"), kid("Bo", "Leo"), kid("Di", "Ava"))
    approve(ava, mia, [:build, :chat])
    tab = mia.guardian.open_tab("/")
    while_offline(
      tab,
      () => tab.click("Approve Mia and Ava"),
      () => {
        if no_for == "Ava" { withdraw(mia, ava, [:chat]) }
        if no_for == "Leo" { withdraw(mia, leo, [:chat]) }
      },
    )

    if no_for != "Ava" {
      expect known(mia, ava).ours == [:build, :chat] and warnings(tab) == []
      return
    }

    expect known(mia, ava).ours == [] and is_told(tab, "Your family has said no")
    tab.click("Approvals")
    tab.click("Chat with Ava")
    expect known(mia, ava).ours == [:chat]
  })
}

test "a slow yes is refused even if the answer was no before too" {
  play(() => {
    (mia, ava) = (kid("Ann", "Mia"), kid("Di", "Ava"))
    withdraw(mia, ava, [:chat])
    tab = mia.guardian.open_tab("/approvals")
    while_offline(
      tab,
      () => tab.click("Chat with Ava"),
      () => {
        approve(mia, ava, [:chat])
        withdraw(mia, ava, [:chat])
      },
    )

    expect known(mia, ava).ours == [] and is_told(tab, "Your family has said no")
    tab.click("Chat with Ava")
    expect known(mia, ava).ours == [:chat]
  })
}

test "a slow no is saved over a later yes" {
  play(() => {
    (mia, ava) = (kid("Ann", "Mia"), kid("Di", "Ava"))
    approve(mia, ava, [:chat])
    tab = mia.guardian.open_tab("/approvals")
    while_offline(
      tab,
      () => tab.click("Chat with Ava"),
      () => {
        withdraw(mia, ava, [:chat])
        approve(mia, ava, [:chat])
      },
    )

    expect known(mia, ava).ours == [] and warnings(tab) == []
  })
}
