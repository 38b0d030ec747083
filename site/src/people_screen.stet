// The hosts' list of accounts. For anyone else the query is refused, and they get the error page.
import icons { Icon }
import extra/data_table
import widgets/dialog
import widgets/menus
import ../../share/roles { Role }
import ../../src/account
import ../../src/invitations
import ../../src/people { Person }
import ./layout { Field, Shell }

const roles_to_give = [Role.guardian, Role.host, Role.admin]
const invitations_go = "Any invitations of theirs that haven't been accepted will be withdrawn."

view PeopleScreen() at "/people" in Shell {
  live everyone = await Server.people.list()
  live me = await Server.account.me()
  live columns = [
    data_table.column("name", "Name"),
    data_table.column("email", "Email"),
    data_table.column("role", "Role"),
    data_table.actions_column("Actions", width: 150),
  ]
  live table = data_table.table(@everyone, person => person.id, @columns, default_sort: "role,name")
  var is_inviting = false
  var letting_in: Person? = none

  <title>"People"</title>
  <header>
    <hgroup>
      <h1>"People"</h1>
      <p>"Let in only the families that you know. They'll see every child and room."</p>
    </hgroup>
    <button class="primary" on.click={@is_inviting = true}>"Invite someone"</button>
  </header>
  <div class="row"><data_table.Search table={@table}/></div>
  <data_table.Table table={@table} label="People">
    view cell(person, field) {
      match field {
        "role" => <Standing person={person}/>
        "actions" => <PersonActions
          person={person}
          is_admin={@me.role is :admin}
          on.let_in={@letting_in = person}
        />
        else => "{@table.cell_text(person, field)}"
      }
    }
  </data_table.Table>
  <data_table.Footer table={@table}/>
  if @is_inviting {
    <InviteDialog is_admin={@me.role is :admin} on.close={@is_inviting = false}/>
  }
  if @letting_in is some(person) {
    <LetInDialog person={person} on.close={@letting_in = none}/>
  }
}

view Standing(person: Person) {
  if person.is_disabled {
    <span class="badge danger">"Disabled"</span>
  } else {
    <span class="badge" class.warning={person.role is :waiting}>{person.role.label}</span>
  }
  if person.is_invited { <small class="muted">" Invited"</small> }
}

view PersonActions(person: Person, is_admin: Bool, on.let_in) {
  <div class="row person-actions">
    if person.role is :waiting and not person.is_disabled {
      <button class="small" aria-label="Let {person.email} in" on.click={on.let_in()}>
        "Let in"
      </button>
    }
    if person.may_change and (is_admin or person.is_invited) {
      <menus.Menu class="ghost icon small" aria-label="Change {person.email}">
        view label() { <Icon name={icons.ellipsis}/> }
        if is_admin { <AdminItems person={person} on.let_in={on.let_in()}/> }
        if person.is_invited {
          <menus.MenuItem on.click={await Server.invitations.withdraw(person.id)}>
            "Withdraw invitation"
          </menus.MenuItem>
        }
      </menus.Menu>
    }
  </div>
}

view AdminItems(person: Person, on.let_in) {
  for role in roles_to_give if role != person.role {
    <menus.MenuItem
      on.click={
        if person.role is :waiting and role is :guardian {
          on.let_in()
        } else {
          give_role(person, role)
        }
      }
    >
      "Make {role.name}"
    </menus.MenuItem>
  }
  if person.is_disabled {
    <menus.MenuItem on.click={await Server.people.set_disabled(person.id, false)}>
      "Enable"
    </menus.MenuItem>
  } else {
    <menus.MenuItem on.click={disable(person)}>"Disable"</menus.MenuItem>
  }
}

// These aren't in the menu's view, since their questions have to outlast the menu.
action give_role(person: Person, role: Role) {
  queue if running

  if role is :guardian and person.role.can_host() {
    room_count = await Server.people.rooms_at_stake(person.id)
    is_sure = await dialog.confirm(
      "Make {person.name} a guardian?",
      detail: "They won't be able to host rooms or let people in. {rooms_that_go(room_count)} {invitations_go}",
      accept: "Make them a guardian",
      is_destructive: true,
    )
    if not is_sure { return }
  } else if role is :admin or person.role is :waiting {
    is_sure = await dialog.confirm(
      "Make {person.name} {with_article(role)}?",
      detail: what_they_get(person, role),
      accept: "Make them {with_article(role)}",
      is_destructive: true,
    )
    if not is_sure { return }
  }

  await Server.people.set_role(person.id, role)
}

action disable(person: Person) {
  skip if running

  room_count = await Server.people.rooms_at_stake(person.id)
  var detail: Text =
    "They won't be able to sign in, and their children will be taken out of the coming rooms."
  if room_count > 0 or person.role.can_host() { detail.add(" {rooms_that_go(room_count)}") }

  detail.add(" {invitations_go}")
  is_sure = await dialog.confirm(
    "Disable {person.name}'s account?",
    detail: detail,
    accept: "Disable account",
    is_destructive: true,
  )
  if is_sure { await Server.people.set_disabled(person.id, true) }
}

fn with_article(role: Role) -> Text {
  if role is :admin { "an admin" } else { "a {role.name}" }
}

fn what_they_get(person: Person, role: Role) -> Text {
  powers = match role {
    :waiting | :guardian => "see every child and room in the club, and to add children of their own"
    :host => "see every child, room and email address, to set up rooms, and to let people in"
    :admin => "see every child, email address and room's link, to let people in, to change or cancel any room, and to demote or disable anyone, including you"
  }

  "Their email is {person.email}. They'll be able to {powers}."
}

fn rooms_that_go(count: Int) -> Text {
  if count == 0 { return "They have no rooms to cancel." }
  "{count.with_noun("room", "rooms")} that they host will be canceled, which can't be undone."
}

view LetInDialog(person: Person, on.close) {
  <dialog.Dialog aria-label="Letting in" on.close={on.close()}>
    <h2>"Let {person.name} in?"</h2>
    <p class="typed">{what_they_get(person, :guardian)}</p>
    <form
      key={person.id}
      on.submit={
        // allow(unchecked-edit): a name can't change while its owner waits, and this does nothing once they're in.
        await Server.people.let_in(person.id, form)
        on.close()
      }
    >
      <Field
        label="Their name in the club"
        name="name"
        value={person.name}
        required
        autocomplete="off"
      />
      <footer>
        // This has the focus, so that a second Enter doesn't let them in.
        <button type="button" autofocus on.click={on.close()}>"Cancel"</button>
        <button class="primary">"Let them in"</button>
      </footer>
    </form>
  </dialog.Dialog>
}

view InviteDialog(is_admin: Bool, on.close) {
  <dialog.Dialog aria-label="Invitation" on.close={on.close()}>
    <h2>"Invite someone to the club"</h2>
    <form
      on.submit={
        await Server.invitations.send(form)
        form.reset()
        on.close()
      }
    >
      <Field label="Their name" name="name" required autocomplete="off"/>
      <Field label="Their email" name="email" type="email" required autocomplete="off"/>
      <label>
        "Their role"
        <select name="role">
          for role in roles_to_give if is_admin or role is :guardian {
            <option value={role}>{role.label}</option>
          }
        </select>
      </label>
      if is_admin {
        <p class="muted">"An admin can demote or disable any other admin, including you."</p>
      }
      <footer>
        <button type="button" on.click={on.close()}>"Cancel"</button>
        <button class="primary">"Invite"</button>
      </footer>
    </form>
  </dialog.Dialog>
}
