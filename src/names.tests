import test_tabs { css }
import server/scenarios { anonymous }
import ./account
import ./hosting { Details }
import ./invitations
import ./main { play }
import ./people
import ./helpers/accounts { new_host, newcomer, signed_in }
import ./helpers/kids { Kid, kid, rename }
import ./helpers/playrooms { castle, open_room, replan }

with scenarios

test "an invisible character doesn't make a brother's nickname a new one" {
  play(() => {
    leo = kid("Bo", "Leo")
    expect leo.sibling("L\u{200B}eo") fails e
      and e.message == "You already have a child with that nickname."
  })
}

test "a nickname can't have a line break, a control character or a direction override" {
  play(() => {
    leo = kid("Bo", "Leo")
    for nickname in ["Le\no", "Leo\u{7}", "\u{202E}oeL"] {
      expect leo.sibling(nickname) fails e and e.message.contains("aren't allowed")
    }

    for nickname in ["Zoë", "ليلى", "Kit 👩\u{200D}🚀"] { _ = leo.sibling(nickname) }
  })
}

test "a host is told why a title can't have a direction override or a line break" with test_tabs {
  play(() => {
    hana = new_host()
    for title in ["Karts\u{202E}", "Kar\nts"] {
      expect open_room(hana, Details { ..castle(), title }) fails e and e.field == "title"
    }

    tab = hana.open_tab("/rooms/{open_room(hana).id}/edit")
    tab.type("Name", "Karts\u{202E}")
    tab.click("Save")
    expect tab.has_text(css("form"), "direction overrides aren't allowed")
    tab.type("Name", "سباق السيارات")
    tab.click("Save")
    expect tab.texts(css("h1")) == ["سباق السيارات"]
  })
}

// Add each new way to give someone or something a name.
type Route = add_child | rename_child | create_account | invite | let_in | set_up_room | rename_room

fn give_name(route: Route, child: Kid, name: Str) {
  match route {
    :add_child => _ = child.sibling(name)
    :rename_child => rename(child, name)
    :create_account =>
      anonymous().send(Server.account.join(name, "new@example.com", "a-password", none))
    :let_in => {
      admin = signed_in("admin")
      everyone = admin.send(Server.people.list())
      if not everyone.any(it => it.role is :waiting) { _ = newcomer("new{everyone.size}") }
      waiting = admin.send(Server.people.list()).first_where(it => it.role is :waiting) else never
      admin.send(Server.people.let_in(waiting.id, name))
    }
    :invite => signed_in("admin").send(Server.invitations.send(name, "new@example.com", :guardian))
    :set_up_room => _ = open_room(signed_in("admin"), Details { ..castle(), title: name })
    :rename_room => {
      admin = signed_in("admin")
      replan(admin, open_room(admin), Details { ..castle(), title: name })
    }
  }
}

// These have each control character and line break, and each character that reorders a run of text.
const disruptive = [(0x0, 0x1F), (0x7F, 0x9F), (0x2028, 0x202E), (0x2066, 0x2069)]

test "no route takes a name that would disrupt the text around it" {
  (route, (first, last)) = (Route.all[each(0..Route.all.size)], disruptive[each(0..4)])
  play(() => {
    leo = kid("Bo", "Leo")
    for code in first..=last {
      expect give_name(route, leo, "Ki{Char(code)}t") fails e
        and e.message.contains("aren't allowed")
    }
  })
}

test "every route takes ordinary names in any script, and emoji" {
  route = Route.all[each(0..Route.all.size)]
  play(() => {
    // The last three have a direction mark, a non-joiner and a variation selector.
    for i, name in [
      "O'Neil-李",
      "क्षितिज",
      "Kit 👩\u{200D}🚀",
      "\u{200F}נועה",
      "علی\u{200C}رضا",
      "❤\u{FE0F}",
    ] {
      give_name(route, kid("Bo{i}", "Leo"), name)
    }
  })
}

// Each of these draws nothing.
const invisible = "\u{AD}\u{34F}\u{61C}\u{115F}\u{180E}\u{200B}\u{200C}\u{200D}\u{200E}\u{2060}\u{3164}\u{FE0F}\u{FEFF}\u{FFF9}\u{E0041}"

test "wherever an invisible character is put, a brother's nickname is still taken" {
  (route, (start, rest)) = (
    each(Route.add_child, Route.rename_child),
    each(("", "Zoë B"), ("Zoe", "\u{308} B"), ("Zoë ", " B"), ("Zoë B ", "")),
  )
  play(() => {
    max = kid("Bo", "Zoë B").sibling("Max")
    for c in invisible.chars {
      expect give_name(route, max, "{start}{c}{rest}") fails e
        and e.message == "You already have a child with that nickname."
    }
  })
}

test "no route takes a name that's all invisible" {
  route: Route = each(:add_child, :rename_child, :create_account, :invite, :let_in)
  play(() => {
    leo = kid("Bo", "Leo")
    for name in [invisible, "\u{2800}"] {
      expect give_name(route, leo, name) fails e and e.message == "Enter a name that can be seen."
    }
  })
}
