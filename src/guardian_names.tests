// No two families in the club may look alike.
import server/scenarios { anonymous }
import ./account { newcomer, signed_in }
import ./main { play }
import ./people { id_of, invited }

with scenarios

const taken = "Another member of the club already has that name."

test "nobody is let in, or invited, under another member's name" {
  play(() => {
    (admin, (hana, _)) = (signed_in("admin"), invited("Hana", :host))
    hana.send(Server.people.invite("Bo Lind", "bo@example.com", :guardian))
    _ = newcomer("twin", called: " bo  LIND")
    id = id_of(hana, "twin")
    expect hana.send(Server.people.let_in(id)) fails e and e.message == taken
    expect admin.send(Server.people.set_role(id, :host)) fails e and e.message == taken
    expect hana.send(Server.people.invite("Bo Lind", "other@example.com", :guardian)) fails e
      and e.message == taken
    hana.send(Server.people.invite("Bo Lind", "bo@example.com", :guardian))
  })
}
