// Two families can choose the same nickname. Here three have, and whatever the page says or offers
// about one of those children has to differ from what it would about another.
import test_tabs { BrowserTab, css }
import server/scenarios { TestClient }
import ./main { play }
import ./helpers/accounts { new_host }
import ./helpers/friendships { agree, approve, withdraw }
import ./helpers/kids { Kid, kid }
import ./helpers/playrooms { open_room, sign_up }

with scenarios, test_tabs

data Namesakes { host: TestClient, mia: Kid, leos: List<Kid>, address: Text }

// They're all in one room, and each Leo's family has also asked for a chat with Mia.
fn namesakes() -> Namesakes {
  (host, mia) = (new_host(), kid("Ann", "Mia"))
  leos: List<Kid> = [kid("Bo", "Leo"), kid("Cy", "Leo"), kid("Di", "LEO ")]
  room = open_room(host)
  agree(leos + [mia], [:build])
  for child in leos + [mia] { sign_up(child, room) }
  for leo in leos { approve(leo, mia, [:chat]) }
  Namesakes { host, mia, leos, address: "/rooms/{room.id}" }
}

// Neither capitals nor spaces can be heard.
fn all_differ(texts: [Text]) -> Bool {
  Set.of(texts.map(text => text.lower_ascii().replace(" ", ""))).size == texts.size
}

// `screen` puts each control in brackets, with its label first.
fn labels_with_leo(tab: BrowserTab) -> List<Text> {
  tab.screen()
    .split('[')
    .list()[1..]
    .map(piece => Text(piece.cut(']').0.cut(':').0.cut(',').0))
    .filter(label => label.lower_ascii().contains("leo"))
}

test "no two controls, and no two lines in the ring, have the same label" {
  play(() => {
    club = namesakes()
    on_room = club.host.open_tab(club.address)
    ann = club.mia.guardian
    lines = [1, 2, 3, 4, 5, 6].map(
      n => on_room.attribute(css(".ring line:nth-of-type({n})"), "aria-label") else never
    )
    (labels, count) = each(
      (labels_with_leo(on_room), 3),
      (labels_with_leo(ann.open_tab("/")), 6),
      (labels_with_leo(ann.open_tab("/approvals")), 9),
      (copy lines, 6),
    )
    expect labels.size == count and all_differ(labels)
  })
}

test "a pause reads differently for each child whom it might be about" {
  is_ours = each(true, false)
  play(() => {
    club = namesakes()
    var said = List<Text>()
    for leo in club.leos {
      (child, friend) = if is_ours { (copy club.mia, copy leo) } else { (copy leo, copy club.mia) }
      withdraw(child, friend, [:build])
      said.extend(club.host.open_tab(club.address).texts(css(".pause")))
      said.extend(club.mia.guardian.open_tab(club.address).texts(css(".prospect p")))
      approve(child, friend, [:build])
    }

    expect said.size == 6 and all_differ(said)
  })
}

test "so does each question that's asked before a withdrawal or a take-out" {
  play(() => {
    club = namesakes()
    (tab, start) = each(
      (club.host.open_tab(club.address), "Take "),
      (club.mia.guardian.open_tab("/approvals"), "Build "),
    )
    var asked = List<Text>()
    for label in labels_with_leo(tab).filter(it => it.starts_with(start)) {
      tab.click(label)
      asked.extend(tab.texts(css("dialog h2")))
      tab.click("Cancel")
    }

    expect asked.size == 3 and all_differ(asked)
  })
}

test "an invisible character doesn't keep two Leos from being named with their guardians" {
  play(() => {
    (mia, _, _) = (kid("Ann", "Mia"), kid("Bo", "Leo"), kid("Cy", "L\u{200B}eo"))
    expect mia.guardian.open_tab("/approvals").is_visible("Play with Leo (Bo's child)")
  })
}
