import calls { Edit }
import tasks
import test_tabs { css }
import server/scenarios { becomes_true, wait }
import ./children { Profile }
import ./main { play }
import ./helpers/friendships { approve, known, withdraw }
import ./helpers/kids { Kid, describe, kid, profile_now, regroup, remove_child, rename }
import ./helpers/news { notices_at_home, notices_on }

with scenarios, test_tabs

// Ann has approved Bo's Leo, 4 to 6, for Mia.
fn mia_and_leo() -> (Kid, Kid) {
  (mia, leo) = (kid("Ann", "Mia"), kid("Bo", "Leo"))
  regroup(leo, :four_to_six)
  approve(mia, leo, [:play])
  (mia, leo)
}

test "each other family with a yes standing gets one notice of a new nickname or age group" {
  play(() => {
    (mia, leo) = mia_and_leo()
    (ivy, zoe, ava) = (mia.sibling("Ivy"), kid("Cy", "Zoe"), kid("Di", "Ava"))
    for child in [ivy, zoe, leo.sibling("Lia")] { approve(child, leo, [:chat]) }
    withdraw(zoe, leo, [:chat])
    approve(leo, ava, [:chat])
    describe(leo, Profile { ..profile_now(leo), animal: :owl })
    expect notices_at_home(mia).is_empty()

    rename(leo, "Rex")
    regroup(leo, :teen)
    expect notices_at_home(mia) == ["Bo's Leo, 4 to 6, is now Rex, 13 and up."]
    for child in [leo, zoe, ava] { expect notices_at_home(child).is_empty() }
    expect known(mia, leo).ours == [:play] and known(ivy, leo).ours == [:chat]
  })
}

test "a notice leads to the approvals, and the next one starts from the details that it showed" {
  play(() => {
    (mia, leo) = mia_and_leo()
    rename(leo, "Rex")
    tab = mia.guardian.open_tab("/")
    expect tab.texts(css(".notice bdi")) == ["Bo", "Leo", "Rex"]
    tab.click("Review approvals")
    expect tab.is_visible("Play with Rex")
    tab.back()
    tab.click("Dismiss the notice about Bo's Rex")
    expect notices_on(tab).is_empty()
    regroup(leo, :teen)
    expect notices_at_home(mia) == ["Bo's Rex, 4 to 6, is now Rex, 13 and up."]
  })
}

test "a notice stays if the child changes again as it's dismissed" {
  has_caught_up = each(false, true)
  play(() => {
    (mia, leo) = mia_and_leo()
    rename(leo, "Rex")
    tab = mia.guardian.open_tab("/")
    expect notices_on(tab) == ["Bo's Leo, 4 to 6, is now Rex, 4 to 6."]
    fresh = "Bo's Leo, 4 to 6, is now Max, 4 to 6."
    if has_caught_up {
      rename(leo, "Max")
      expect becomes_true(10s, () => notices_on(tab) == [fresh])
      tab.click(css(".notice button"))
    } else {
      tab.set_network(:late_request(5s))
      tab.click(css(".notice button"))
      rename(leo, "Max")
    }

    wait(10s)
    expect notices_on(tab) == [fresh] and notices_at_home(mia) == [fresh]
    tab.set_network(:ok)
    tab.click("Dismiss the notice about Bo's Max")
    expect notices_at_home(mia).is_empty()
  })
}

test "a guardian can't take a notice back, by changing their child back or removing them" {
  play(() => {
    (mia, leo) = mia_and_leo()
    for nickname in ["Rex", "Leo"] { rename(leo, nickname) }
    expect notices_at_home(mia)
      == ["Bo's Leo, 4 to 6, was given other details, and then changed back."]
    withdraw(mia, leo, [:play])
    rename(leo, "Max")
    remove_child(leo)
    tab = mia.guardian.open_tab("/")
    expect notices_on(tab) == ["Bo's Leo, 4 to 6, is now Max, 4 to 6."]
    tab.click("Dismiss the notice about Bo's Max")
    expect notices_on(tab).is_empty()
  })
}

test "a change that races with a dismissal is never lost" {
  play(() => {
    (mia, leo) = mia_and_leo()
    rename(leo, "Rex")
    (rex, seen) = (profile_now(leo), copy mia.guardian.send(Server.friend_notices.mine())[0])
    renaming = Server.children.change(leo.id, Edit.of(rex, Profile { ..rex, nickname: "Max" }))
    simulate(only: [], () => {
      _ = tasks.map_index(2, i => {
        if i == 0 {
          _ = leo.guardian.send(renaming)
        } else {
          mia.guardian.send(
            Server.friend_notices.dismiss(leo.id, Seen.of(seen.revision))
          ) catch refusal {
            expect refusal.code == "changed_elsewhere"
          }
        }
      })

      expect mia.guardian.send(Server.friend_notices.mine()).map(it => copy it.latest.nickname)
        == ["Max"]
    })
  })
}

test "a dismissal is refused if the child has changed since, and then changed back" {
  play(() => {
    (mia, leo) = mia_and_leo()
    rename(leo, "Rex")
    seen = Seen.of(mia.guardian.send(Server.friend_notices.mine())[0].revision)
    for nickname in ["Max", "Rex"] { rename(leo, nickname) }
    expect mia.guardian.send(Server.friend_notices.dismiss(leo.id, seen)) fails e
      and e.code == "changed_elsewhere"
  })
}
