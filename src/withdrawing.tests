// A guardian is asked before a withdrawal pauses a room. The club goes on changing while they read.
import test_tabs { BrowserTab, css }
import server/scenarios { stored_rows, wait }
import ./hosting { Details }
import ./main { play }
import ./rooms
import ./helpers/accounts { disable, new_host, signed_in }
import ./helpers/clubs { families }
import ./helpers/friendships { agree, approve, known, withdraw }
import ./helpers/kids { Kid, kid, regroup, remove_child, rename }
import ./helpers/news { warnings }
import ./helpers/playrooms {
  Planned, cancel_room, castle, leave_room, open_room, sign_up, tomorrow,
}

with scenarios, test_tabs

// Mia and Leo are in Karts, and agreed for building and playing.
data Scene { mia: Kid, leo: Kid, zoe: Kid, karts: Planned }

fn in_karts() -> Scene {
  (mia, leo, zoe) = (kid("Ann", "Mia"), kid("Bo", "Leo"), kid("Cy", "Zoe"))
  agree([mia, leo], [:play, :build])
  karts = open_room(new_host(), Details { ..castle(), title: "Karts" })
  for child in [mia, leo] { sign_up(child, karts) }
  Scene { mia, leo, zoe, karts }
}

fn Scene.is_paused(self) -> Bool {
  @mia.guardian.send(Server.rooms.one(@karts.id)).room.stage is :paused
}

// What decides whether Leo has a row in Ann's table.
type Narrowing = search | status | page

fn Scene.open(self, narrowing: Narrowing) -> BrowserTab {
  if narrowing is :page {
    for family in ["Di", "Ed"] {
      first = kid(family, "Al 0")
      for i in 1..12 { _ = first.sibling("Al {i}") }
    }
  }

  tab = @mia.guardian.open_tab("/approvals")
  if narrowing is :search { tab.type("Search", "Leo") }
  if narrowing is :status {
    tab.click("Filter by Status")
    tab.click("Agreed")
    tab.press("escape")
  }

  wait(1s)
  tab
}

// What someone else can do meanwhile. The last three are by Ann's partner.
type Change =
  | rename_leo
  | yes_to_chat
  | add_ben
  | new_age
  | no_to_building
  | leo_leaves
  | remove_leo
  | disable_bo
  | cancel_karts
  | rename_mia
  | add_max
  | withdraw_first

fn Scene.make(self, change: Change) {
  admin = signed_in("admin")
  match change {
    :rename_leo => rename(@leo, "Rex")
    :yes_to_chat => approve(@leo, @mia, [:chat])
    :add_ben => _ = @zoe.sibling("Ben")
    :new_age => regroup(@leo, :teen)
    :no_to_building => withdraw(@leo, @mia, [:build])
    :leo_leaves => leave_room(@leo, @karts)
    :remove_leo => remove_child(@leo)
    :disable_bo => disable("Bo")
    :cancel_karts => cancel_room(admin, @karts, 2)
    :rename_mia => rename(@mia, "Mimi")
    :add_max => _ = @mia.sibling("Max")
    :withdraw_first => withdraw(@mia, @leo, [:build])
  }
}

test "the question stays when the friend's row leaves the table, and withdraws just what it asked" {
  (narrowing, change): (Narrowing, Change) =
    each((:search, :rename_leo), (:status, :yes_to_chat), (:page, :add_ben))
  is_sure = each(true, false)
  play(() => {
    scene = in_karts()
    tab = scene.open(narrowing)
    tab.click("Build with Leo")
    scene.make(change)
    wait(5s)
    expect tab.count(css("tbody b", text: "Leo")) + tab.count(css("tbody b", text: "Rex")) == 0
    expect tab.texts(css("dialog h2")) == ["Withdraw building with Leo?"]

    tab.click(if is_sure { "Withdraw" } else { "Cancel" })
    expect known(scene.mia, scene.leo).ours.has(:build) != is_sure
    expect known(scene.mia, scene.leo).ours.has(:play) and scene.is_paused() == is_sure
  })
}

test "nothing that anyone else does, or when, stops a withdrawal" {
  set_time_limit(5m)
  (narrowing, change) = (Narrowing.all[each(0..3)], Change.all[each(0..Change.all.size)])
  delay = each(100ms, 5s)
  play(() => {
    scene = in_karts()
    tab = scene.open(narrowing)
    tab.click("Build with Leo")
    scene.make(change)
    wait(delay)
    tab.click("Withdraw")

    // This reads the store, since Leo may no longer be listed.
    ours = stored_rows("approvals").first_where(row => row.key.starts_with(`"` + scene.mia.id))
      else never
    expect ours.value.contains(`"play":"yes","build":"no","chat":"unanswered"`)
    expect warnings(tab) == []
  })
}

test "a guardian can approve again straight after they've confirmed a withdrawal" {
  play(() => {
    scene = in_karts()
    tab = scene.mia.guardian.open_tab("/approvals")
    for button in ["Build with Leo", "Withdraw", "Build with Leo"] { tab.click(button) }
    expect not scene.is_paused() and warnings(tab) == []
  })
}

test "but a question that's canceled doesn't excuse their partner's withdrawal" {
  play(() => {
    scene = in_karts()
    tab = scene.mia.guardian.open_tab("/approvals")
    for button in ["Build with Leo", "Cancel"] { tab.click(button) }
    scene.make(:withdraw_first)
    wait(5s)
    tab.click("Build with Leo")
    expect scene.is_paused() and warnings(tab) != []
  })
}

test "going Back declines the question, and the next one is still asked" {
  play(() => {
    scene = in_karts()
    tab = scene.mia.guardian.open_tab("/")
    for button in ["Approvals", "Build with Leo"] { tab.click(button) }
    tab.back()
    expect tab.count(css("dialog")) == 0 and not scene.is_paused()
    tab.click("Approvals")
    expect tab.count(css("dialog")) == 0
    for button in ["Build with Leo", "Withdraw"] { tab.click(button) }
    expect scene.is_paused()
  })
}

test "the question names just the rooms that aren't paused yet, and Escape declines it" {
  play(() => {
    club = families()
    for (title, clock) in [("Karts", "16:00"), ("Castle", "18:00")] {
      _ = club.room(tomorrow(title, clock), [club.mia, club.leo])
    }

    _ = club.room(Details { ..tomorrow("Bricks", "12:00"), places: 3 }, [
      club.mia,
      club.leo,
      club.zoe,
    ])
    withdraw(club.zoe, club.leo, [:build])
    tab = club.mia.guardian.open_tab("/approvals")
    tab.click("Build with Leo")
    expect tab.has_text(css("dialog"), "That will pause Karts and Castle until")
    tab.press("escape")
    expect tab.count(css("dialog")) == 0 and known(club.mia, club.leo).ours.has(:build)

    for button in ["Build with Leo", "Withdraw"] { tab.click(button) }
    expect club.host.send(Server.rooms.coming_up()).count(it => it.stage is :paused) == 3
    expect known(club.mia, club.leo).ours == [:play, :chat]
  })
}
