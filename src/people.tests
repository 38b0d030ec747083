import test_tabs { css, open_tab }
import server/scenarios { anonymous, becomes_true, checkpoint }
import ../share/roles { Role }
import ./account { Me }
import ./invitations
import ./main { play }
import ./people
import ./reset
import ./rooms
import ./helpers/accounts {
  disable, id_of, invited, join_by_form, joined, mailed_code, newcomer, signed_in,
}

test "a newcomer waits until a host lets them in" with scenarios, test_tabs {
  play(() => {
    tab = open_tab("/")
    join_by_form(tab, "ann")
    expect tab.has_text(css("main"), "A host will let you in")

    office = invited("hana", :host).0.open_tab("/people")
    expect office.texts(css("tbody .badge")) == ["Waiting", "Host", "Admin"]
    office.click("Let ann@example.com in")
    office.click("Let them in")
    expect office.texts(css("tbody .badge")) == ["Guardian", "Host", "Admin"]
    expect becomes_true(15s, () => tab.is_visible("Your family"))
  })
}

test "only a host lets someone in, and that never demotes them" with scenarios {
  play(() => {
    (mal, ann, admin) = (newcomer("mal"), joined("ann"), signed_in("admin"))
    for caller in [mal, ann] {
      expect caller.send(Server.people.let_in(id_of(admin, "mal"), "mal")) fails e
        and e.kind is :forbidden
    }

    (hana, hana_id) = invited("hana", :host)
    admin.send(Server.people.let_in(hana_id, "Someone else"))
    expect hana.send(Server.account.me()) == Me { name: "hana", role: :host }
    expect admin.send(Server.people.set_role(hana_id, :waiting)) fails e and e.kind is :invalid
  })
}

test "an admin invites someone as a host, demotes them, and disables them"
    with scenarios, test_tabs {
  play(() => {
    (office, since) = (signed_in("admin").open_tab("/"), checkpoint())
    office.click("People")
    office.click("Invite someone")
    office.type("Their name", "ann")
    office.type("Their email", "ann@example.com")
    office.type("Their role", "host")
    office.click("Invite")
    anonymous().send(Server.reset.set_password(mailed_code("ann", since), "a-password"))

    ann = signed_in("ann")
    expect ann.send(Server.people.list()).size == 2
    office.click("Change ann@example.com")
    office.click("Make guardian")
    expect office.has_text(css("dialog"), "They have no rooms to cancel.")
    office.click("Make them a guardian")
    expect ann.send(Server.people.list()) fails e and e.kind is :forbidden
    office.click("Change ann@example.com")
    office.click("Disable")
    office.click("Disable account")
    expect ann.send(Server.people.list()) fails e and e.kind is :signed_out
  })
}

test "a host can't give a role, or disable anyone" with scenarios {
  play(() => {
    ((ann, _), _, _) = (invited("ann", :host), invited("bo", :host), invited("di"))
    inviting = Server.invitations.send("cy", "cy@example.com", :host)
    expect ann.send(inviting) fails e and e.kind is :forbidden
    for person in ann.send(Server.people.list()) {
      expect ann.send(Server.people.set_disabled(person.id, true)) fails e and e.kind is :forbidden
    }
  })
}

test "an admin can disable another, even the first, but not themselves" with scenarios {
  play(() => {
    ((ann, ann_id), first) = (invited("ann", :admin), signed_in("admin"))
    ann.send(Server.people.set_disabled(id_of(ann, "admin"), true))
    expect first.send(Server.people.list()) fails e and e.kind is :signed_out
    expect ann.send(Server.people.set_disabled(ann_id, true)) fails e and e.kind is :forbidden
  })
}

test "a host who backs out of letting someone in leaves them waiting" with scenarios, test_tabs {
  play(() => {
    (mal, office) = (newcomer("Mal"), invited("hana", :host).0.open_tab("/people"))
    office.click("Let mal@example.com in")
    expect mal.send(Server.account.me()).role is :waiting
    for said in ["Let Mal in?", "mal@example.com", "see every child"] {
      expect office.has_text(css("dialog"), said)
    }

    office.click("Cancel")
    expect mal.send(Server.account.me()).role is :waiting
    expect mal.send(Server.rooms.coming_up()) fails e and e.code == "not_let_in"
  })
}

test "an admin who backs out of making an admin leaves the role as it was"
    with scenarios, test_tabs {
  play(() => {
    (ann, office) = (joined("Ann"), signed_in("admin").open_tab("/people"))
    for answer in ["Cancel", "Make them an admin"] {
      office.click("Change ann@example.com")
      office.click("Make admin")
      expect ann.send(Server.account.me()).role is :guardian
      for said in ["Make Ann an admin?", "ann@example.com", "disable anyone, including you"] {
        expect office.has_text(css("dialog"), said)
      }

      office.click(answer)
    }

    expect ann.send(Server.account.me()).role is :admin
  })
}

// This finds the controls on the screen, so it covers any that's added later.
test "no one press, nor Enter after it, lets someone in or makes them an admin"
    with scenarios, test_tabs {
  set_time_limit(2m)
  (role, which) = (each(Role.waiting, Role.guardian, Role.host), each(0..5))
  play(() => {
    admin = signed_in("admin")
    _ = newcomer("Mal")
    if role is not :waiting {
      admin.send(Server.people.set_role(id_of(admin, "Mal"), role))
    }

    office = admin.open_tab("/people")
    buttons = office.texts(css("tbody button")).filter(it => not it.is_blank())
    if which < buttons.size {
      office.click(css("tbody button", text: buttons[which]))
    } else {
      office.click("Change mal@example.com")
      items = office.texts(css("[role=menuitem]"))
      expect buttons.size + items.size <= 5
      office.click(items.get(which - buttons.size) else return)
    }

    if office.count(css("dialog")) > 0 {
      expect office.has_text(css("dialog"), "Mal")
      office.press("enter")
    }

    mal = admin.send(Server.people.list()).first_where(it => it.name == "Mal") else never
    expect mal.role is not :admin and (mal.role is :waiting) == (role is :waiting)
  })
}

test "an admin is asked before they give a role to someone who is waiting"
    with scenarios, test_tabs {
  (role, accept) = each((Role.guardian, "Let them in"), (Role.host, "Make them a host"))
  play(() => {
    (ann, office) = (newcomer("Ann"), signed_in("admin").open_tab("/people"))
    office.click("Change ann@example.com")
    office.click("Make {role.name}")
    expect office.has_text(css("dialog"), "ann@example.com. They'll be able to see every child")
    office.click(accept)
    expect ann.send(Server.account.me()).role == role
  })
}

test "a disabled admin is enabled with no question, and has their role back"
    with scenarios, test_tabs {
  play(() => {
    _ = invited("Omar", :admin)
    disable("Omar")
    office = signed_in("admin").open_tab("/people")
    expect office.texts(css("tbody .badge")) == ["Admin", "Disabled"]
    for button in ["Change omar@example.com", "Enable"] { office.click(button) }
    expect office.count(css("dialog")) == 0
    expect office.texts(css("tbody .badge")) == ["Admin", "Admin"]
  })
}
