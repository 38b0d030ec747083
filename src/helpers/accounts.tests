// The people in a scene: how they join and sign in, and what an admin does to their accounts.
import test_tabs { BrowserTab }
import server/scenarios {
  Checkpoint, Reply, TestClient, anonymous, as_user, becomes_true, checkpoint, last_as_reply,
}
import ../../share/roles { Role }
import ../account
import ../invitations
import ../people
import ../reset

// `Server.FILE.NAME(…)` makes the call that the page would. A client's `send` sends it and returns
// the result, or fails as it would on the page. `post_call` returns the whole reply.
pub fn joined(name: Str) -> TestClient {
  guardian = newcomer(name)
  admit(name)
  guardian
}

// Someone who has an account, and hasn't been let in. `called` is for a name that differs from
// their address.
pub fn newcomer(name: Str, called: Str? = none) -> TestClient {
  since = checkpoint()
  _ = post_join(name, none, called)
  as_user(name).with_login(post_join(name, mailed_code(name, since), called))
}

pub fn email_of(name: Str) -> Text { "{name.lower_ascii()}@example.com" }

pub fn post_join(name: Str, code: Text?, called: Str? = none) -> Reply {
  anonymous().post_call(Server.account.join(called else name, email_of(name), "a-password", code))
}

// Returns the code in the newest mail to them, which starts with that or with a link that ends in
// it.
pub fn mailed_code(name: Str, since: Checkpoint) -> Text {
  to_them: Text = "MAIL {email_of(name)}"
  expect becomes_true(20s, () => not since.outgoing_calls(to_them).is_empty())
  line = copy last_as_reply(since.outgoing_calls(to_them)).body.lines()[0]
  Text(line.cut('#').1 else line)
}

// The settings in `play` add an admin, who is `signed_in("admin")`.
pub fn signed_in(name: Str) -> TestClient {
  signing_in = Server.account.sign_in(email_of(name), "a-password")
  as_user(name).with_login(anonymous().post_call(signing_in))
}

pub fn join_by_form(tab: BrowserTab, name: Str) {
  tab.click("Create an account")
  tab.type("Email", email_of(name))
  tab.type("Name", name)
  tab.type("Password", "a-password")
  since = checkpoint()
  tab.click("Join")
  tab.type("Code", mailed_code(name, since))
  tab.click("Join")
}

pub fn sign_in_by_form(tab: BrowserTab, name: Str, password: Str) {
  tab.type("Email", email_of(name))
  tab.type("Password", password)
  tab.click("Sign in")
}

// Returns someone whom the admin has invited, and their account's id.
pub fn invited(name: Str, role: Role = :guardian) -> (TestClient, Text) {
  (admin, since) = (signed_in("admin"), checkpoint())
  admin.send(Server.invitations.send(name, email_of(name), role))
  anonymous().send(Server.reset.set_password(mailed_code(name, since), "a-password"))
  (signed_in(name), id_of(admin, name))
}

// Invites a guardian, who doesn't accept yet.
pub fn send_invitation(staff: TestClient, name: Str) {
  staff.send(Server.invitations.send(name, email_of(name), :guardian))
}

fn admit(name: Str) {
  admin = signed_in("admin")
  admin.send(Server.people.let_in(id_of(admin, name), name))
}

pub fn id_of(staff: TestClient, name: Str) -> Text {
  everyone = staff.send(Server.people.list())
  copy (everyone.first_where(it => it.email == email_of(name)) else panic("not listed")).id
}

pub fn new_host(name: Str = "Hana") -> TestClient { invited(name, :host).0 }

pub fn disable(name: Str) { set_disabled(name, true) }

pub fn enable(name: Str) { set_disabled(name, false) }

fn set_disabled(name: Str, is_disabled: Bool) {
  admin = signed_in("admin")
  admin.send(Server.people.set_disabled(id_of(admin, name), is_disabled))
}

// Disables a host, or else makes them a guardian.
pub fn send_away(admin: TestClient, host_id: Str, is_disabled: Bool) {
  if is_disabled {
    admin.send(Server.people.set_disabled(host_id, true))
  } else {
    admin.send(Server.people.set_role(host_id, :guardian))
  }
}

pub fn bring_back(admin: TestClient, host_id: Str) {
  admin.send(Server.people.set_disabled(host_id, false))
  admin.send(Server.people.set_role(host_id, :host))
}
