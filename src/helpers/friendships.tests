// What the families in a scene say about each other's children.
import calls { ExportCall, Seen }
import ../../share/activity { Activity }
import ../approvals { Approvals, Choice }
import ../children { Profile }
import ../state { Description }
import ./kids { Kid }

pub fn answering(
  child_id: Str,
  friend_ids: List<Text>,
  activities: List<Activity>,
  is_approved: Bool,
  shown_as: List<Description> = [],
  no_counts: List<Int> = [],
) -> ExportCall<()> {
  Server.approvals.set(
    Seen.of(Choice { child_id, friend_ids, activities, is_approved, shown_as }),
    no_counts,
  )
}

// A yes for these friends, as they're now listed.
pub fn approving(child: Kid, friend_ids: List<Text>, activities: List<Activity>) -> ExportCall<()> {
  listed = child.guardian.send(Server.approvals.friends(child.id))
  chosen = friend_ids.filter_map(id => some(copy try listed.first_where(it => it.child.id == id)))
  shown_as = chosen.map(friend => {
    Profile { nickname, age_group, .. } = friend.child.profile
    Description { nickname, age_group }
  })

  no_counts = chosen.map(friend => friend.approvals.no_count)
  answering(child.id, friend_ids, activities, true, shown_as, no_counts)
}

// These speak for the first child's family alone.
pub fn approve(child: Kid, friend: Kid, activities: List<Activity>) {
  child.guardian.send(approving(child, [friend.id], activities))
}

pub fn withdraw(child: Kid, friend: Kid, activities: List<Activity>) {
  child.guardian.send(answering(child.id, [friend.id], activities, false))
}

// Has both families approve these activities, for every pair in the group.
pub fn agree(group: [Kid], activities: List<Activity>) {
  for child in group {
    friend_ids = group.filter(friend => friend.id != child.id).map(friend => copy friend.id)
    child.guardian.send(approving(child, friend_ids, activities))
  }
}

pub fn known(child: Kid, friend: Kid) -> Approvals {
  everyone = child.guardian.send(Server.approvals.friends(child.id))
  (everyone.first_where(it => it.child.id == friend.id) else panic("not listed")).approvals
}
