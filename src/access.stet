// Who may see and do what. Queries and mutations get their rows from these functions, and don't
// test the user themselves.
import calls
import server/backend { Staff, User }
import ../share/roles { Role }
import ./state { Child, State }

// A user who has been let into the club. Only this module can make one, so a query can't skip that
// check, or ask as someone else.
pub check Viewer { pub readonly id: Text, rank: Int }

pub fn viewer(user: User) -> Viewer {
  if user.role < Role.guardian.rank {
    fail calls.forbidden("A host has to let you into the club first.").with_code("not_let_in")
  }

  Viewer { id: user.id, rank: user.role }
}

// ## Accounts

pub fn check_is_admin(staff: Staff) {
  if staff.role < Role.admin.rank { fail calls.forbidden("Only an admin can do that.") }
}

// A guardian who was sent back to wait couldn't withdraw the approvals that they had given.
pub fn check_may_give(staff: Staff, role: Role) {
  check_is_admin(staff)
  if role is :waiting {
    fail calls.invalid("To shut someone out, disable their account.")
  }
}

pub fn may_change_account(staff: Staff, id: Str, rank: Int) -> Bool {
  rank < staff.role or (staff.role >= Role.admin.rank and id != staff.id)
}

// ## Children

// The viewer's own children, with their ids, in the order that they were added.
pub fn own_children(db: State, viewer: Viewer) -> List<(Text, Child)> {
  db.children.all_with_key(it => it.guardian, viewer.id).to_list()
}
