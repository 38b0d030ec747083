// The save rules about adding, editing and removing a child.
import server/saved_state { Checks, Tx }
import ../state { State }

pub fn check(before: State, after: State, edit tx: Tx) {
  only_own_children = after.children.all_old_rows(
    before.children,
    child => child.guardian_id == tx.user_id,
  )
    and after.children.all_new_values(
      before.children,
      child => child.guardian_id,
      id => id == tx.user_id,
    )
  kept_own_children =
    tx.keeps_rule("only a child's guardian adds, edits or removes them", only_own_children)
  proved require kept_own_children
}

// These are also tested on the rows that a release starts with.
pub fn check_invariants(before: State, after: State, edit checks: Checks) {
  approvals_go = after.children.all_changes(before.children, (id, _, child) => {
    child is not none or after.approvals.count_under(id) == 0
  })

  kept_erased = checks.keeps_rule("a removed child's approvals are erased", approvals_go)
  proved require kept_erased

  // Otherwise one family could fill the store, by adding and removing children.
  family_forgets = after.children.all_changes(before.children, (id, was, child) => {
    if child is not none { return true }
    removed = was else return true
    after.children
      .all_with_key(it => it.guardian, removed.guardian_id)
      .keys()
      .all(sibling_id => not after.approvals.has((sibling_id, id)))
  })

  kept_forgotten =
    checks.keeps_rule("a family keeps no approval of a child whom it removed", family_forgets)
  proved require kept_forgotten
}
