import test_tabs { css }
import server/scenarios { stored_rows, wait }
import ./approvals
import ./main { play }
import ./rooms
import ./helpers/accounts { joined, signed_in }
import ./helpers/clubs { sample_club }
import ./helpers/friendships { agree, withdraw }
import ./helpers/kids { add_child, kid, remove_child }

test "a guardian adds a child, and sees only their own" with scenarios, test_tabs {
  play(() => {
    _ = add_child(joined("bo"), "Leo")
    tab = joined("ann").open_tab("/")
    expect tab.is_visible("Start by adding your child")
    tab.click("Add a child")
    tab.type("Nickname", "Mia")
    tab.type("Age", "ten_to_twelve")
    tab.click("owl")
    tab.click("Add")
    expect tab.texts(css(".child-card h2")) == ["Mia"]
    expect tab.texts(css(".child-card .animal")) == ["🦉"]
    expect tab.is_visible("Age 10 to 12")
  })
}

test "a nickname can't be blank, or the same as a brother's or sister's" with scenarios, test_tabs {
  play(() => {
    ann = joined("ann")
    _ = add_child(ann, "Mia")
    _ = add_child(joined("bo"), "Mia")
    tab = ann.open_tab("/")
    tab.click("Add a child")
    tab.type("Nickname", " ")
    tab.click("Add")
    expect tab.is_visible("Enter a nickname of up to 20 characters.")
    tab.type("Nickname", "MIA ")
    tab.click("Add")
    expect tab.is_visible("You already have a child with that nickname.")
  })
}

test "a family has at most twelve children" with scenarios {
  play(() => {
    ann = joined("ann")
    for number in 1..=12 { _ = add_child(ann, "Child {number}") }
    expect add_child(ann, "One more") fails e and e.message.contains("up to 12 children")
  })
}

test "a child who is renamed keeps their rooms and friends" with scenarios, test_tabs {
  play(() => {
    tab = sample_club().mia.guardian.open_tab("/")
    tab.click("Edit Mia")
    tab.type("Nickname", "max")
    tab.click("Save")
    expect tab.is_visible("You already have a child with that nickname.")
    tab.type("Nickname", "Mimi")
    tab.click("bee")
    tab.click("Save")
    expect tab.texts(css(".child-card h2")) == ["Mimi", "Max"] and tab.is_visible("🐝")
    expect tab.is_visible("Castle builders") and tab.is_visible("2 friends")
  })
}

test "a child who is removed leaves every room, and every family's list" with scenarios, test_tabs {
  play(() => {
    club = sample_club()
    wait(9h)
    withdraw(club.ava, club.leo, [:chat])
    tab = club.leo.guardian.open_tab("/")
    tab.click("Edit Leo")
    tab.click("Remove")
    tab.click("Remove from the club")
    expect tab.is_visible("Start by adding your child")

    ann = club.mia.guardian
    expect ann.send(Server.rooms.past())[0].inside.size == 2
    stories = copy ann.send(Server.rooms.one(club.stories.id)).room
    expect stories.inside.size == 1 and stories.stage is :open
    expect ann.send(Server.approvals.friends(club.mia.id)).map(it => copy it.child.id)
      == [club.max.id, club.zoe.id, club.ava.id]
  })
}

test "nobody else edits or removes a child, not even an admin" with scenarios {
  play(() => {
    mia = kid("Ann", "Mia")
    seen = copy mia.guardian.send(Server.children.mine())[0]
    renaming = Edit.of(seen.profile, Profile { ..seen.profile, nickname: "Mo" })
    for meddler in [joined("Bo"), signed_in("admin")] {
      expect meddler.send(Server.children.change(mia.id, renaming)) fails e and e.kind is :forbidden
      expect meddler.send(Server.children.remove(Seen.of(seen))) fails e and e.kind is :forbidden
    }
  })
}

test "adding and removing children leaves a family with no more saved than before" with scenarios {
  play(() => {
    mia = kid("Ann", "Mia")
    max = mia.sibling("Max")
    agree([mia, max], [:play])
    for _ in 0..3 {
      visitor = mia.sibling("Pip")
      agree([mia, max, visitor], [:play])
      remove_child(visitor)
    }

    expect stored_rows("approvals").size == 2
  })
}
