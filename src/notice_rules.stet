// The rules about notices of a child's new details, which `State.rules` applies to every save.
import server/private_rows
import ../share/activity { Activity }
import ./agreement { has_approved }
import ./state { Child, FriendNotice, State }

// Every other family that has a yes for this child, or a notice about them, now has a notice that
// shows the new details.
pub fn families_are_told(
  after: State,
  child_id: Str,
  old_child: Child?,
  new_child: Child?,
) -> Bool {
  claim result
    == if old_child is some(earlier)
        and new_child is some(changed)
        and earlier.description() != changed.description() {
          (every (id, other) in after.children.entries() {
            if other.guardian_id != changed.guardian_id and has_yes(after, id, child_id) {
              shows(after, other.guardian_id, child_id, changed)
            }
          })
            and every family_id: Text {
              if after.friend_notices.row((family_id, child_id)) is not none {
                shows(after, family_id, child_id, changed)
              }
            }
        }

  was = old_child else return true
  child = new_child else return true
  if child.nickname == was.nickname and child.age_group == was.age_group { return true }
  after.children.all().to_list().all(((id, other)) => {
    other.guardian_id == child.guardian_id
      or not has_yes(after, id, child_id)
      or shows(after, other.guardian_id, child_id, child)
  })
    and after.friend_notices
      .all_with_key(it => it.child, child_id)
      .keys()
      .all(((family_id, _)) => shows(after, family_id, child_id, child))
}

// Only its family dismisses a notice, and until then it keeps the details that they last knew.
pub fn old_details_stay(
  before: State,
  after: State,
  user_id: Str,
  family_id: Str,
  child_id: Str,
) -> Bool {
  earlier = notice_for(before, family_id, child_id) else return true
  notice = notice_for(after, family_id, child_id) else return family_id == user_id
  notice.was == earlier.was
}

pub fn notice_for(db: State, family_id: Str, child_id: Str) -> FriendNotice? {
  stored = try db.friend_notices.get((family_id, child_id))
  stored.read(private_rows.read_as(family_id))
}

fn shows(db: State, family_id: Str, child_id: Str, child: Child) -> Bool {
  notice_for(db, family_id, child_id) is some(notice)
    and notice.latest.nickname == child.nickname
    and notice.latest.age_group == child.age_group
}

fn has_yes(db: State, child_id: Str, friend_id: Str) -> Bool {
  claim result == any activity: Activity { has_approved(db, child_id, friend_id, activity) }

  stored = db.approvals.get((child_id, friend_id)) else return false
  stored.read(private_rows.read_as(stored.owner)) is some(answers)
    and Activity.all.any(activity => answers.about(activity) is :yes)
}
