// The save rules about notices, both of rooms and of a child's new details.
import server/private_rows
import server/saved_state { Tx }
import ../../share/activity { Activity }
import ../agreement { has_approved }
import ../state { Child, FriendNotice, State }

pub fn check(before: State, after: State, edit tx: Tx) {
  only_own_notices = after.notices.all_changes(
    before.notices,
    ((family_id, _), was, _) => was is none or family_id == tx.user_id,
  )
  kept_notices = tx.keeps_rule("only the family that got a notice dismisses it", only_own_notices)
  proved require kept_notices

  all_are_told = after.children.all_changes(
    before.children,
    (id, was, child) => families_are_told(after, id, was, child),
  )
  kept_told = tx.keeps_rule("a family is told of an approved child's new details", all_are_told)
  proved require kept_told

  same_old_details = after.friend_notices.all_changes(
    before.friend_notices,
    ((family_id, id), _, _) => { old_details_stay(before, after, tx.user_id, family_id, id) },
  )

  kept_details =
    tx.keeps_rule("a notice keeps the old details until its family dismisses it", same_old_details)
  proved require kept_details
}

// Every other family that has a yes for this child, or a notice about them, now has a notice that
// shows the new details.
fn families_are_told(after: State, child_id: Str, old_child: Child?, new_child: Child?) -> Bool {
  claim result
    == if old_child is some(earlier)
        and new_child is some(changed)
        and earlier.description() != changed.description() {
          (every (id, other) in after.children.entries() {
            if other.guardian_id != changed.guardian_id and has_yes(after, id, child_id) {
              shows(after, other.guardian_id, child_id, changed)
            }
          })
            and every family_id: Text {
              if after.friend_notices.row((family_id, child_id)) is not none {
                shows(after, family_id, child_id, changed)
              }
            }
        }

  was = old_child else return true
  child = new_child else return true
  if child.nickname == was.nickname and child.age_group == was.age_group { return true }
  after.children.all().to_list().all(((id, other)) => {
    other.guardian_id == child.guardian_id
      or not has_yes(after, id, child_id)
      or shows(after, other.guardian_id, child_id, child)
  })
    and after.friend_notices
      .all_with_key(it => it.child, child_id)
      .keys()
      .all(((family_id, _)) => shows(after, family_id, child_id, child))
}

// Only its family dismisses a notice, and until then it keeps the details that they last knew.
fn old_details_stay(
  before: State,
  after: State,
  user_id: Str,
  family_id: Str,
  child_id: Str,
) -> Bool {
  earlier = notice_for(before, family_id, child_id) else return true
  notice = notice_for(after, family_id, child_id) else return family_id == user_id
  notice.was == earlier.was
}

pub fn notice_for(db: State, family_id: Str, child_id: Str) -> FriendNotice? {
  stored = try db.friend_notices.get((family_id, child_id))
  stored.read(private_rows.read_as(family_id))
}

fn shows(db: State, family_id: Str, child_id: Str, child: Child) -> Bool {
  notice_for(db, family_id, child_id) is some(notice)
    and notice.latest.nickname == child.nickname
    and notice.latest.age_group == child.age_group
}

fn has_yes(db: State, child_id: Str, friend_id: Str) -> Bool {
  claim result == any activity: Activity { has_approved(db, child_id, friend_id, activity) }

  stored = db.approvals.get((child_id, friend_id)) else return false
  stored.read(private_rows.read_as(stored.owner)) is some(answers)
    and Activity.all.any(activity => answers.about(activity) is :yes)
}
