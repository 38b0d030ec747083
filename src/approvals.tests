import server/scenarios { power_loss, start, stored_rows }
import ./main { play }
import ./helpers/accounts { signed_in }
import ./helpers/friendships { agree, approve, approving, known, withdraw, withdrawing }
import ./helpers/kids { kid, remove_child }

const nothing_known = Approvals { ours: [], theirs: [], asked: [] }

test "an approval is for one child, one friend and one activity" with scenarios {
  play(() => {
    (mia, leo, zoe) = (kid("Ann", "Mia"), kid("Bo", "Leo"), kid("Cy", "Zoe"))
    max = mia.sibling("Max")
    approve(mia, leo, [:build, :chat])
    withdraw(mia, leo, [:chat])
    expect known(mia, leo) == Approvals { ours: [:build], theirs: [], asked: [], no_count: 1 }
    expect known(leo, mia) == Approvals { ours: [], theirs: [:build], asked: [:build] }
    expect known(mia, zoe) == nothing_known and known(max, leo) == nothing_known
  })
}

test "a guardian answers once for a brother and a sister" with scenarios {
  play(() => {
    mia = kid("Ann", "Mia")
    max = mia.sibling("Max")
    expect known(mia, max) == nothing_known
    approve(mia, max, [:play])
    expect known(max, mia) == Approvals { ours: [:play], theirs: [:play], asked: [] }
    withdraw(max, mia, [:play])
    expect known(mia, max) == Approvals { ..nothing_known, no_count: 1 }
  })
}

test "nobody else sees or changes a child's approvals, not even an admin" with scenarios {
  play(() => {
    (mia, leo) = (kid("Ann", "Mia"), kid("Bo", "Leo"))
    approve(mia, leo, [:play])
    for meddler in [copy leo.guardian, signed_in("admin")] {
      change =
        each(approving(mia, [leo.id], [:play, :chat]), withdrawing(mia, [leo.id], [:play, :chat]))
      expect meddler.send(change) fails e
        and e.message == "Only a child's own guardian can do that."
      expect meddler.send(Server.approvals.friends(mia.id)) fails e and e.kind is :forbidden
    }

    expect known(mia, leo).ours == [:play]
  })
}

test "if one of several friends can't be approved, none is" with scenarios {
  play(() => {
    (mia, leo) = (kid("Ann", "Mia"), kid("Bo", "Leo"))
    for other in [copy mia.id, "nobody"] {
      expect mia.guardian.send(approving(mia, [leo.id, other], [:play])) fails _
    }

    expect known(mia, leo) == nothing_known
  })
}

test "a friend who has been removed doesn't hold up a withdrawal" with scenarios {
  play(() => {
    (mia, leo, zoe) = (kid("Ann", "Mia"), kid("Bo", "Leo"), kid("Cy", "Zoe"))
    agree([mia, leo, zoe], [:play])
    remove_child(leo)
    mia.guardian.send(withdrawing(mia, [leo.id, "nobody", zoe.id], [:play]))
    expect known(mia, zoe) == Approvals { ours: [], theirs: [:play], asked: [], no_count: 1 }
    expect not stored_rows("approvals").any(row => row.key.contains("nobody"))
    expect approve(mia, leo, [:play]) fails e and e.kind is :not_found
  })
}

test "whatever fails, a withdrawal is saved whole or not at all, and lasts once it's accepted"
    with scenarios {
  play(() => {
    mia = kid("Ann", "Mia")
    max = mia.sibling("Max")
    approve(mia, max, [:play, :chat])
    is_accepted = simulate(() => {
      withdraw(mia, max, [:play, :chat]) catch _ { return false }
      true
    })

    power_loss()
    start([])
    left = known(mia, max)
    expect left == Approvals { ..nothing_known, no_count: 2 }
      or (not is_accepted
        and left == Approvals { ours: [:play, :chat], theirs: [:play, :chat], asked: [] })
  })
}
