// An invitation lasts only while whoever sent it last could send it again.
import server/scenarios { TestClient, anonymous, checkpoint }
import ../share/roles { Role }
import ./account { email_of, mailed_code, signed_in }
import ./departures { bring_back, send_away }
import ./main { play }
import ./people { invited }
import ./reset

with scenarios

// Returns the code in their link.
fn invite(sender: TestClient, name: Str, role: Role) -> Text {
  since = checkpoint()
  sender.send(Server.people.invite(name, email_of(name), role))
  mailed_code(name, since)
}

fn link_works(code: Str) -> Bool {
  anonymous().send(Server.reset.set_password(code, "a-password")) catch refusal {
    expect refusal.code == "bad-link"
    return false
  }

  true
}

fn names_listed(admin: TestClient) -> List<Text> {
  admin.send(Server.people.list()).map(it => copy it.name).sorted()
}

// Omar has invited Pat as an admin, and Quinn and Ray as guardians. Ray has accepted.
data Invited { admin: TestClient, omar_id: Text, pat_code: Text, quinn_code: Text }

fn invited_by_omar() -> Invited {
  (omar, omar_id) = invited("Omar", :admin)
  (pat_code, quinn_code) = (invite(omar, "Pat", :admin), invite(omar, "Quinn", :guardian))
  expect link_works(invite(omar, "Ray", :guardian))
  Invited { admin: signed_in("admin"), omar_id, pat_code, quinn_code }
}

test "an admin who is disabled or made a guardian loses their open invitations for good" {
  is_disabled = each(true, false)
  play(() => {
    Invited { admin, omar_id, pat_code, quinn_code } = invited_by_omar()
    send_away(admin, omar_id, is_disabled)
    expect not link_works(pat_code) and not link_works(quinn_code)
    expect names_listed(admin) == ["Club admin", "Omar", "Ray"]

    bring_back(admin, omar_id)
    expect not link_works(pat_code) and not link_works(quinn_code)
    expect names_listed(admin) == ["Club admin", "Omar", "Ray"]
    expect link_works(invite(admin, "Pat", :admin))
      and link_works(invite(admin, "Quinn", :guardian))
  })
}

test "an admin who is made a host keeps just their invitations of guardians" {
  play(() => {
    Invited { admin, omar_id, pat_code, quinn_code } = invited_by_omar()
    admin.send(Server.people.set_role(omar_id, :host))
    expect names_listed(admin) == ["Club admin", "Omar", "Quinn", "Ray"]
    expect not link_works(pat_code) and link_works(quinn_code)
  })
}

test "an invitation that someone else has sent again is theirs" {
  play(() => {
    Invited { admin, omar_id, quinn_code, .. } = invited_by_omar()
    from_hana = invite(invited("Hana", :host).0, "Quinn", :guardian)
    admin.send(Server.people.set_disabled(omar_id, true))
    expect not link_works(quinn_code) and link_works(from_hana)
  })
}
