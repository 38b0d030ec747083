// No two families in the club may look alike.
import calls { ExportCall }
import tasks
import test_tabs { css }
import server/scenarios { TestClient, start }
import ./account { Me }
import ./invitations
import ./main { play }
import ./people { Person }
import ./helpers/accounts { email_of, id_of, invited, newcomer, signed_in }

with scenarios

const taken = "Another member of the club already has that name."

test "nobody is let in, or invited, under another member's name" {
  play(() => {
    (admin, (hana, _)) = (signed_in("admin"), invited("Hana", :host))
    hana.send(Server.invitations.send("Bo Lind", "bo@example.com", :guardian))
    _ = newcomer("twin", called: " bo  LIND")
    id = id_of(hana, "twin")
    expect hana.send(Server.people.let_in(id, " bo  LIND")) fails e and e.message == taken
    expect admin.send(Server.people.set_role(id, :host)) fails e and e.message == taken
    expect hana.send(Server.invitations.send("Bo Lind", "other@example.com", :guardian)) fails e
      and e.message == taken
    hana.send(Server.invitations.send("Bo Lind", "bo@example.com", :guardian))
  })
}

test "a host corrects a name that's taken as they let someone in" with test_tabs {
  play(() => {
    (_, hana) = (newcomer("bo", called: "Bo Lind"), invited("Hana", :host).0)
    twin = newcomer("twin", called: " bo  LIND")
    office = hana.open_tab("/people")
    for email in ["bo@example.com", "twin@example.com"] {
      office.click("Let {email} in")
      office.click("Let them in")
    }

    expect office.has_text(css("dialog"), taken)
    expect twin.send(Server.account.me()) == Me { name: " bo  LIND", role: :waiting }
    office.type("Their name in the club", "Bo Lind (Oslo)")
    office.click("Let them in")
    expect twin.send(Server.account.me()) == Me { name: "Bo Lind (Oslo)", role: :guardian }
  })
}

test "a correction that a host backs out of isn't given to the next person" with test_tabs {
  play(() => {
    (_, bo) = (newcomer("Mal"), newcomer("Bo"))
    office = signed_in("admin").open_tab("/people")
    office.click("Let mal@example.com in")
    office.type("Their name in the club", "Mallory")
    if each(true, false) { office.click("Cancel") } else { office.reload() }
    office.click("Let bo@example.com in")
    office.click("Let them in")
    expect bo.send(Server.account.me()) == Me { name: "Bo", role: :guardian }
  })
}

test "an admin is told why they can't make a namesake a host" with test_tabs {
  play(() => {
    _ = (invited("Bo"), newcomer("twin", called: "bo"))
    office = signed_in("admin").open_tab("/people")
    office.click("Change twin@example.com")
    office.click("Make host")
    office.click("Make them a host")
    expect office.screen().contains(taken)
  })
}

test "an admin whom the settings add can share a name, and still be given a role" {
  play(() => {
    start(["ADMIN_EMAIL=second@example.com"])
    admin = signed_in("admin")
    admin.send(Server.people.set_role(id_of(admin, "second"), :host))
    expect members_seen_by(admin).map(it => (copy it.name, it.role))
      == [("Club admin", :admin), ("Club admin", :host)]
  })
}

// Spellings in one group read as the same name.
table Spelling   | text: Str              | group: Int {
  plain          | "Bo Lind"              | 0
  shouted        | " bo  LIND"            | 0
  run_together   | "BoLind"               | 0
  padded         | "B\u{200B}o\u{A0}Lind" | 0
  composed       | "Zo\u{EB}"             | 1
  decomposed     | "ZOE\u{308}"           | 1
  like_the_admin | "Club admin"           | 2
  from_oslo      | "Bo Lind (Oslo)"       | 3
}

fn group_of(name: Str) -> Int {
  (Spelling.all.first_where(it => it.text == name) else panic("not a spelling")).group
}

// Add each new way into the club.
type Step =
  | create_account(Spelling)
  | let_in
  | let_in_as(Spelling)
  | make_host
  | invite(Spelling)
  | withdraw
  | disable

type Address = ann | bo | cy

// Returns the name under which the step would bring someone in or rename them, and the call that
// makes it. `person` is whoever has the address now.
fn attempt(address: Address, person: Person?, step: Step) -> (Text?, ExportCall<()>)? {
  if step is :invite(spelling) {
    if person is some(found) and (not found.is_invited or found.is_disabled) { return none }
    return (
      some(Text(spelling.text)),
      Server.invitations.send(spelling.text, email_of(address.name), :guardian),
    )
  }

  found = try person
  joins_as = if found.role is :waiting { some(copy found.name) } else { none }
  match step {
    :let_in => (joins_as, Server.people.let_in(found.id, found.name))
    :let_in_as(spelling) =>
      (joins_as.map(_ => Text(spelling.text)), Server.people.let_in(found.id, spelling.text))
    :make_host => (joins_as, Server.people.set_role(found.id, :host))
    :withdraw if found.is_invited => (none, Server.invitations.withdraw(found.id))
    :disable => (none, Server.people.set_disabled(found.id, true))
    else => none
  }
}

fn members_seen_by(staff: TestClient) -> List<Person> {
  staff.send(Server.people.list()).filter(it => it.role is not :waiting)
}

test "after any steps no two members share a name, and nothing else is refused" (
  steps: [(Address, Step); 16],
) {
  set_time_limit(5m)
  play(() => {
    admin = signed_in("admin")
    _ = newcomer("ann", called: "Bo Lind")
    for (address, step) in steps {
      email = email_of(address.name)
      person = admin.send(Server.people.list()).first_where(it => it.email == email)
      if step is :create_account(spelling) and person is none {
        _ = newcomer(address.name, called: spelling.text)
      }

      (joins_as, call) = attempt(address, person, step) else continue
      others = members_seen_by(admin).filter(it => it.email != email)
      if joins_as is some(name) and others.any(it => group_of(it.name) == group_of(name)) {
        expect admin.send(call) fails e and e.message == taken
      } else {
        admin.send(call)
      }

      groups = members_seen_by(admin).map(it => group_of(it.name))
      expect Set.of(groups).size == groups.size
    }
  })
}

test "when two hosts act at once, just one Bo gets in" {
  is_invited = each(false, true)
  play(() => {
    hosts = [invited("Hana", :host).0, invited("Omar", :host).0]
    for address in ["one", "two"] { _ = newcomer(address, called: "Bo") }
    tries = [
      Server.people.let_in(id_of(hosts[0], "one"), "Bo"),
      if is_invited {
        Server.invitations.send("BO", "three@example.com", :guardian)
      } else {
        Server.people.let_in(id_of(hosts[0], "two"), "Bo")
      },
    ]
    simulate(only: [], () => {
      refusals = tasks.map_index(2, i => {
        hosts[i].send(tries[i]) catch refusal { return copy refusal.message }
        ""
      })

      expect refusals.sorted() == ["", taken]
      expect members_seen_by(hosts[0]).count(it => it.name.lower_ascii() == "bo") == 1
    })
  })
}
