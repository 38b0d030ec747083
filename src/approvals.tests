import calls { ExportCall }
import server/scenarios { TestClient, power_loss, start, stored_rows }
import ./account { signed_in }
import ./children { Kid, Profile, kid, remove_child }
import ./main { play }

pub fn answering(
  child_id: Str,
  friend_ids: List<Text>,
  activities: List<Activity>,
  is_approved: Bool,
  shown_as: List<Description> = [],
  no_counts: List<Int> = [],
) -> ExportCall<()> {
  Server.approvals.set(
    Seen.of(Choice { child_id, friend_ids, activities, is_approved, shown_as }),
    no_counts,
  )
}

// A yes for these friends, as they're now listed.
pub fn approving(child: Kid, friend_ids: List<Text>, activities: List<Activity>) -> ExportCall<()> {
  listed = child.guardian.send(Server.approvals.friends(child.id))
  chosen = friend_ids.filter_map(id => some(copy try listed.first_where(it => it.child.id == id)))
  shown_as = chosen.map(friend => {
    Profile { nickname, age_group, .. } = friend.child.profile
    Description { nickname, age_group }
  })

  no_counts = chosen.map(friend => friend.approvals.no_count)
  answering(child.id, friend_ids, activities, true, shown_as, no_counts)
}

// These speak for the first child's family alone.
pub fn approve(child: Kid, friend: Kid, activities: List<Activity>) {
  child.guardian.send(approving(child, [friend.id], activities))
}

pub fn withdraw(child: Kid, friend: Kid, activities: List<Activity>) {
  child.guardian.send(answering(child.id, [friend.id], activities, false))
}

// Has both families approve these activities, for every pair in the group.
pub fn agree(group: [Kid], activities: List<Activity>) {
  for child in group {
    friend_ids = group.filter(friend => friend.id != child.id).map(friend => copy friend.id)
    child.guardian.send(approving(child, friend_ids, activities))
  }
}

pub fn known(child: Kid, friend: Kid) -> Approvals {
  everyone = child.guardian.send(Server.approvals.friends(child.id))
  (everyone.first_where(it => it.child.id == friend.id) else panic("not listed")).approvals
}

const nothing_known = Approvals { ours: [], theirs: [], asked: [] }

test "an approval is for one child, one friend and one activity" with scenarios {
  play(() => {
    (mia, leo, zoe) = (kid("Ann", "Mia"), kid("Bo", "Leo"), kid("Cy", "Zoe"))
    max = mia.sibling("Max")
    approve(mia, leo, [:build, :chat])
    withdraw(mia, leo, [:chat])
    expect known(mia, leo) == Approvals { ours: [:build], theirs: [], asked: [], no_count: 1 }
    expect known(leo, mia) == Approvals { ours: [], theirs: [:build], asked: [:build] }
    expect known(mia, zoe) == nothing_known and known(max, leo) == nothing_known
  })
}

test "a guardian answers once for a brother and a sister" with scenarios {
  play(() => {
    mia = kid("Ann", "Mia")
    max = mia.sibling("Max")
    expect known(mia, max) == nothing_known
    approve(mia, max, [:play])
    expect known(max, mia) == Approvals { ours: [:play], theirs: [:play], asked: [] }
    withdraw(max, mia, [:play])
    expect known(mia, max) == Approvals { ..nothing_known, no_count: 1 }
  })
}

test "nobody else sees or changes a child's approvals, not even an admin" with scenarios {
  play(() => {
    (mia, leo) = (kid("Ann", "Mia"), kid("Bo", "Leo"))
    approve(mia, leo, [:play])
    for meddler in [copy leo.guardian, signed_in("admin")] {
      change = answering(mia.id, [leo.id], [:play, :chat], each(true, false))
      expect meddler.send(change) fails e
        and e.message == "Only a child's own guardian can do that."
      expect meddler.send(Server.approvals.friends(mia.id)) fails e and e.kind is :forbidden
    }

    expect known(mia, leo).ours == [:play]
  })
}

test "if one of several friends can't be approved, none is" with scenarios {
  play(() => {
    (mia, leo) = (kid("Ann", "Mia"), kid("Bo", "Leo"))
    for other in [copy mia.id, "nobody"] {
      expect mia.guardian.send(approving(mia, [leo.id, other], [:play])) fails _
    }

    expect known(mia, leo) == nothing_known
  })
}

test "a friend who has been removed doesn't hold up a withdrawal" with scenarios {
  play(() => {
    (mia, leo, zoe) = (kid("Ann", "Mia"), kid("Bo", "Leo"), kid("Cy", "Zoe"))
    agree([mia, leo, zoe], [:play])
    remove_child(leo)
    mia.guardian.send(answering(mia.id, [leo.id, "nobody", zoe.id], [:play], false))
    expect known(mia, zoe) == Approvals { ours: [], theirs: [:play], asked: [], no_count: 1 }
    expect not stored_rows("approvals").any(row => row.key.contains("nobody"))
    expect approve(mia, leo, [:play]) fails e and e.kind is :not_found
  })
}

test "whatever fails, a withdrawal is saved whole or not at all, and lasts once it's accepted"
    with scenarios {
  play(() => {
    mia = kid("Ann", "Mia")
    max = mia.sibling("Max")
    approve(mia, max, [:play, :chat])
    is_accepted = simulate(() => {
      withdraw(mia, max, [:play, :chat]) catch _ { return false }
      true
    })

    power_loss()
    start([])
    left = known(mia, max)
    expect left == Approvals { ..nothing_known, no_count: 2 }
      or (not is_accepted
        and left == Approvals { ours: [:play, :chat], theirs: [:play, :chat], asked: [] })
  })
}
