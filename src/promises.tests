// Where the page says who will see something, people act on that. So these look at what everyone
// is then shown, and the promise has to name just those who saw it.
import test_tabs { css }
import server/scenarios { TestClient }
import ./main { play }
import ./helpers/accounts { new_host, signed_in }
import ./helpers/clubs { Club, sample_club }
import ./helpers/friendships { agree }
import ./helpers/kids { Kid }
import ./helpers/playrooms { sign_up }

with scenarios, test_tabs

// `called` has each way in which a promise might name them.
data Onlooker { client: TestClient, called: List<Text> }

// Everyone but Ann, as they stand with the castle.
fn onlookers(club: Club) -> List<Onlooker> {
  [
    Onlooker { client: club.host, called: ["the host"] },
    Onlooker { client: signed_in("admin"), called: ["the admins"] },
    Onlooker { client: club.leo.guardian, called: ["leo's family", "the families inside"] },
    Onlooker { client: club.zoe.guardian, called: ["zoe's family", "the families inside"] },
    Onlooker { client: club.ava.guardian, called: ["everyone"] },
    Onlooker { client: new_host("Hugo"), called: ["everyone"] },
  ]
}

fn check_promise(club: Club, promises: [Text], secret: Str) {
  expect not promises.is_empty()
  for onlooker in onlookers(club) {
    is_shown = onlooker.client.open_tab("/rooms/{club.castle.id}").has_text(css("main"), secret)
    for promise in promises {
      expect onlooker.called.any(name => promise.lower_ascii().contains(name)) == is_shown
    }
  }
}

test "a withdrawal's question names just those who will see which pair it was" {
  play(() => {
    club = sample_club()
    everyone: [Kid] = [club.mia, club.leo, club.zoe, club.max]
    agree(everyone, [:build])
    sign_up(club.max, club.castle)
    friend = each("Leo", "Zoe", "Max")
    tab = club.mia.guardian.open_tab("/approvals")
    tab.click("Build with {friend}")
    promises = tab.texts(css("dialog"))
    tab.click("Withdraw")
    check_promise(club, promises, "Mia and {friend}")
  })
}

test "the notes on a room's directions name just those who see them" {
  play(() => {
    club = sample_club()
    on_room =
      club.mia.guardian.open_tab("/rooms/{club.castle.id}").texts(css(".directions ~ small"))
    on_form = club.host.open_tab("/new-room").texts(css("[aria-label='How to get in'] + small"))
    check_promise(club, each(copy on_room, copy on_form), "drawbridge")
  })
}
