// An invitation lasts only while whoever sent it last could send it again.
import tasks
import test_tabs { css }
import server/scenarios { TestClient, anonymous, checkpoint, kill, start, wait }
import ./account
import ./main { play }
import ./people
import ./reset
import ./helpers/accounts {
  bring_back, disable, email_of, enable, id_of, invited, mailed_code, new_host, send_away,
  signed_in,
}

with scenarios

// Returns the code in their link.
fn invite(sender: TestClient, name: Str, role: Role) -> Text {
  since = checkpoint()
  sender.send(Server.invitations.send(name, email_of(name), role))
  mailed_code(name, since)
}

fn link_works(code: Str) -> Bool {
  anonymous().send(Server.reset.set_password(code, "a-password")) catch refusal {
    expect refusal.code == "bad-link"
    return false
  }

  true
}

fn names_listed(admin: TestClient) -> List<Text> {
  admin.send(Server.people.list()).map(it => copy it.name).sorted()
}

// Omar has invited Pat as an admin, and Quinn and Ray as guardians. Ray has accepted.
data Invited { admin: TestClient, omar_id: Text, pat_code: Text, quinn_code: Text }

fn invited_by_omar() -> Invited {
  (omar, omar_id) = invited("Omar", :admin)
  (pat_code, quinn_code) = (invite(omar, "Pat", :admin), invite(omar, "Quinn", :guardian))
  expect link_works(invite(omar, "Ray", :guardian))
  Invited { admin: signed_in("admin"), omar_id, pat_code, quinn_code }
}

test "an admin who is disabled or made a guardian loses their open invitations for good" {
  is_disabled = each(true, false)
  play(() => {
    Invited { admin, omar_id, pat_code, quinn_code } = invited_by_omar()
    send_away(admin, omar_id, is_disabled)
    expect not link_works(pat_code) and not link_works(quinn_code)
    expect names_listed(admin) == ["Club admin", "Omar", "Ray"]

    bring_back(admin, omar_id)
    expect not link_works(pat_code) and not link_works(quinn_code)
    expect names_listed(admin) == ["Club admin", "Omar", "Ray"]
    expect link_works(invite(admin, "Pat", :admin))
      and link_works(invite(admin, "Quinn", :guardian))
  })
}

test "an admin who is made a host keeps just their invitations of guardians" {
  play(() => {
    Invited { admin, omar_id, pat_code, quinn_code } = invited_by_omar()
    admin.send(Server.people.set_role(omar_id, :host))
    expect names_listed(admin) == ["Club admin", "Omar", "Quinn", "Ray"]
    expect not link_works(pat_code) and link_works(quinn_code)
  })
}

test "an invitation that someone else has sent again is theirs" {
  play(() => {
    Invited { quinn_code, .. } = invited_by_omar()
    from_hana = invite(invited("Hana", :host).0, "Quinn", :guardian)
    disable("Omar")
    expect not link_works(quinn_code) and link_works(from_hana)
  })
}

test "an invitation whose role an admin raises is still its sender's" {
  is_sender_disabled = each(false, true)
  play(() => {
    (hana, omar) = (new_host(), invited("Omar", :admin).0)
    code = invite(hana, "Pat", :guardian)
    omar.send(Server.people.set_role(id_of(omar, "Pat"), :admin))
    if is_sender_disabled {
      disable("Hana")
      expect not link_works(code) and names_listed(omar) == ["Club admin", "Hana", "Omar"]
    } else {
      disable("Omar")
      expect link_works(code) and signed_in("Pat").send(Server.account.me()).role is :admin
    }
  })
}

test "a host invites only guardians, and nobody is invited to wait" {
  (sender, role) = (each(Role.host, Role.admin), Role.all[each(0..Role.all.size)])
  play(() => {
    omar = invited("Omar", sender).0
    match (sender, role) {
      (:admin, :waiting) => expect invite(omar, "Pat", role) fails e
        and e.kind is :invalid
        and e.message == "To shut someone out, disable their account."
      (:admin, _) | (_, :guardian) => expect link_works(invite(omar, "Pat", role))
      else => expect invite(omar, "Pat", role) fails e
        and e.kind is :forbidden
        and e.message == "Only an admin can do that."
    }
  })
}

test "an invitation that's disabled or has expired goes too, and doesn't hold up the admin" {
  play(() => {
    Invited { admin, .. } = invited_by_omar()
    disable("Pat")
    wait(24h * 8)
    disable("Omar")
    expect names_listed(admin) == ["Club admin", "Omar", "Ray"]
  })
}

test "an invitation that's sent just as its sender is disabled or demoted doesn't stay" {
  is_disabled = each(true, false)
  play(() => {
    (admin, (omar, omar_id)) = (signed_in("admin"), invited("Omar", :admin))
    simulate(only: [], () => {
      _ = tasks.map_index(2, i => {
        if i == 0 {
          send_away(admin, omar_id, is_disabled)
        } else {
          omar.send(Server.invitations.send("Pat", email_of("Pat"), :admin)) catch refusal {
            expect refusal.kind is :forbidden | :signed_out
          }
        }
      })

      expect names_listed(admin) == ["Club admin", "Omar"]
    })
  })
}

test "an admin is told that the invitations will go, and can back out" with test_tabs {
  (item, accept) = each(("Disable", "Disable account"), ("Make guardian", "Make them a guardian"))
  play(() => {
    office = invited_by_omar().admin.open_tab("/people")
    for answer in ["Cancel", accept] {
      expect office.has_text(css("tbody"), "pat@example.com")
      office.click("Change omar@example.com")
      office.click(item)
      expect office.has_text(
        css("dialog"),
        "invitations of theirs that haven't been accepted will be withdrawn",
      )
      office.click(answer)
    }

    expect office.texts(css("tbody .badge")).size == 3 and office.has_text(css("tbody"), "Ray")
  })
}

// ## A plain model
// Omar and Hana send invitations, and the first admin takes the other steps.

type Sender = omar | hana
type Guest = pat | quinn | ray
type Level = guardian | host | admin

type Step =
  | invite(Sender, Guest, Level)
  | set_role(Sender, Level)
  | disable_or_enable(Sender)
  | set_guest_role(Guest, Level)
  | accept(Guest)
  | restart

fn Level.role(self) -> Role { Role.from_name(@name) else never }

// `sender` is none once they've accepted.
data ModelGuest { level: Level, sender: Sender? }

data Model {
  levels: [Level; 2] = [:admin, :admin],
  is_disabled: [Bool; 2] = [false, false],
  guests: [ModelGuest?; 3] = [none, none, none],
}

fn Model.could_send(self, sender: Sender, level: Level) -> Bool {
  own = @levels[Int(sender)]
  not @is_disabled[Int(sender)] and (own is :admin or (own is :host and level is :guardian))
}

fn Model.withdraw_from(edit self, sender: Sender) {
  for i in 0..3 {
    if @guests[i] is some(guest)
        and guest.sender == sender
        and not @could_send(sender, guest.level) {
      @guests[i] = none
    }
  }
}

// Returns whether the step is accepted.
fn Model.apply(edit self, step: Step) -> Bool {
  match step {
    :invite(sender, guest, level) => {
      if not @could_send(sender, level) { return false }
      if @guests[Int(guest)] is some(was)
          and (was.sender is none or not @could_send(sender, was.level)) {
        return false
      }

      @guests[Int(guest)] = ModelGuest { level, sender }
    }
    :set_role(sender, level) => {
      is_lower = Int(level) < Int(@levels[Int(sender)])
      @levels[Int(sender)] = level
      if is_lower { @withdraw_from(sender) }
    }
    :disable_or_enable(sender) => {
      @is_disabled[Int(sender)] = not @is_disabled[Int(sender)]
      if @is_disabled[Int(sender)] { @withdraw_from(sender) }
    }
    :set_guest_role(guest, level) => {
      if edit @guests[Int(guest)] is some(listed) { listed.level = level }
    }
    :accept(guest) => {
      was = @guests[Int(guest)] else return false
      if was.sender is none { return false }
      @guests[Int(guest)] = ModelGuest { level: was.level, sender: none }
    }
    :restart => {}
  }

  true
}

// `codes` has each guest's latest, and `model` is as it was before the step.
fn take_step(
  step: Step,
  model: Model,
  admin: TestClient,
  edit senders: List<TestClient>,
  edit codes: [Text; 3],
) {
  match step {
    :invite(sender, guest, level) =>
      codes[Int(guest)] = invite(senders[Int(sender)], guest.name, level.role())
    :set_role(sender, level) =>
      admin.send(Server.people.set_role(id_of(admin, sender.name), level.role()))
    :disable_or_enable(sender) => {
      is_back = model.is_disabled[Int(sender)]
      if is_back { enable(sender.name) } else { disable(sender.name) }
      if is_back { senders[Int(sender)] = signed_in(sender.name) }
    }
    :set_guest_role(guest, level) => if model.guests[Int(guest)] is not none {
      admin.send(Server.people.set_role(id_of(admin, guest.name), level.role()))
    }
    :accept(guest) =>
      anonymous().send(Server.reset.set_password(codes[Int(guest)], "another-password"))
    :restart => {
      kill()
      start([])
    }
  }
}

fn follow(steps: [Step]) {
  admin = signed_in("admin")
  var model = Model {}, senders = Sender.all.map(it => invited(it.name, :admin).0)
  var codes: [Text; 3] = ["none", "none", "none"]
  opening: [Step] = [
    :invite(:omar, :pat, :admin), :invite(:omar, :quinn, :guardian), :invite(:hana, :ray, :host),
  ]
  closing: [Step] = [:accept(:pat), :accept(:quinn), :accept(:ray)]
  for step in opening + steps + closing {
    var is_accepted = true
    take_step(step, model, admin, edit senders, edit codes) catch refusal {
      expect refusal.kind is :invalid | :forbidden | :signed_out
      is_accepted = false
    }

    expect model.apply(step) == is_accepted
    everyone = admin.send(Server.people.list())
    for guest in Guest.all {
      listed = everyone.first_where(it => it.email == email_of(guest.name))
      expect listed.map(it => (it.role, it.is_invited))
        == model.guests[Int(guest)].map(it => (it.level.role(), it.sender is not none))
    }
  }
}

test "who is invited, and whose link works, agree with the model after any steps" (
  steps: [Step; 8],
) {
  set_time_limit(5m)
  play(() => follow(steps))
}

// Random steps can't be relied on to reach these.
test "the model meets an invitation whose role has changed, or which has changed hands" {
  steps: List<Step> = each(
    [:set_guest_role(:pat, :guardian), :set_guest_role(:quinn, :host), :set_role(:omar, :host)],
    [:set_role(:omar, :host), :set_guest_role(:quinn, :admin), :set_role(:omar, :host)],
    [
      :invite(:hana, :pat, :admin), :invite(:omar, :ray, :guardian), :restart,
      :disable_or_enable(:omar),
    ],
    [
      :accept(:pat), :set_role(:omar, :guardian), :invite(:hana, :quinn, :admin),
      :set_role(:hana, :host),
    ],
  )
  play(() => follow(steps))
}
