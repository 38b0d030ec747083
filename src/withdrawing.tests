// A guardian is asked before a withdrawal pauses a room. The club goes on changing while they read.
import test_tabs { BrowserTab, css }
import server/scenarios { wait }
import ./approvals { agree, approve, known }
import ./children { Kid, Profile, describe, kid, profile_now }
import ./hosting { Details, castle, new_host, open_room }
import ./main { play }
import ./rooms
import ./sign_ups { sign_up }

with scenarios, test_tabs

// Mia and Leo are in Karts, and agreed for building and playing.
data Scene { mia: Kid, leo: Kid, zoe: Kid, karts: Text }

fn in_karts() -> Scene {
  (mia, leo, zoe) = (kid("Ann", "Mia"), kid("Bo", "Leo"), kid("Cy", "Zoe"))
  agree([mia, leo], [:play, :build])
  karts = open_room(new_host(), Details { ..castle(), title: "Karts" })
  for child in [mia, leo] { sign_up(child, karts) }
  Scene { mia, leo, zoe, karts }
}

fn Scene.is_paused(self) -> Bool {
  @mia.guardian.send(Server.rooms.one(@karts)).room.stage is :paused
}

// What decides whether Leo has a row in Ann's table.
type Narrowing = search | status | page

fn Scene.open(self, narrowing: Narrowing) -> BrowserTab {
  if narrowing is :page {
    for family in ["Di", "Ed"] {
      first = kid(family, "Al 0")
      for i in 1..12 { _ = first.sibling("Al {i}") }
    }
  }

  tab = @mia.guardian.open_tab("/approvals")
  if narrowing is :search { tab.type("Search", "Leo") }
  if narrowing is :status {
    tab.click("Filter by Status")
    tab.click("Agreed")
    tab.press("escape")
  }

  wait(1s)
  tab
}

fn Scene.take_row_away(self, narrowing: Narrowing) {
  match narrowing {
    :search => describe(@leo, Profile { ..profile_now(@leo), nickname: "Rex" })
    :status => approve(@leo, @mia, [:chat])
    :page => _ = @zoe.sibling("Ben")
  }
}

test "the question stays when the friend's row leaves the table, and withdraws just what it asked" {
  (narrowing, is_sure) = (Narrowing.all[each(0..3)], each(true, false))
  play(() => {
    scene = in_karts()
    tab = scene.open(narrowing)
    tab.click("Build with Leo")
    scene.take_row_away(narrowing)
    wait(5s)
    expect tab.count(css("tbody b", text: "Leo")) + tab.count(css("tbody b", text: "Rex")) == 0
    expect tab.texts(css("dialog h2")) == ["Withdraw building with Leo?"]

    tab.click(if is_sure { "Withdraw" } else { "Cancel" })
    expect known(scene.mia, scene.leo).ours.has(:build) != is_sure
    expect known(scene.mia, scene.leo).ours.has(:play) and scene.is_paused() == is_sure
  })
}
