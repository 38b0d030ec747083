// What the families in a scene say about each other's children.
import calls { ExportCall, Seen }
import ../../share/activity { Activity }
import ../approvals { Approvals, SeenFriend, Subject, Yes }
import ../children { Profile }
import ../state { Description }
import ./kids { Kid }

// A yes for these friends, as they're now listed. One who isn't listed is made up.
pub fn approving(child: Kid, friend_ids: List<Text>, activities: List<Activity>) -> ExportCall<()> {
  listed = child.guardian.send(Server.approvals.friends(child.id))
  friends = friend_ids.map(id => {
    friend = listed.first_where(it => it.child.id == id) else return made_up(id)
    Profile { nickname, age_group, .. } = friend.child.profile
    SeenFriend {
      id,
      description: Description { nickname, age_group },
      no_count: friend.approvals.no_count,
    }
  })

  approving_as_seen(child, friends, activities)
}

pub fn approving_as_seen(
  child: Kid,
  friends: List<SeenFriend>,
  activities: List<Activity>,
) -> ExportCall<()> {
  Server.approvals.say_yes(Seen.of(Yes { child_id: child.id, friends, activities }))
}

// A friend whom no screen has shown.
pub fn made_up(id: Str) -> SeenFriend {
  SeenFriend { id, description: Description { nickname: "", age_group: :teen }, no_count: 0 }
}

pub fn withdrawing(
  child: Kid,
  friend_ids: List<Text>,
  activities: List<Activity>,
) -> ExportCall<()> {
  Server.approvals.say_no(Subject { child_id: child.id, friend_ids, activities })
}

// These speak for the first child's family alone.
pub fn approve(child: Kid, friend: Kid, activities: List<Activity>) {
  child.guardian.send(approving(child, [friend.id], activities))
}

pub fn withdraw(child: Kid, friend: Kid, activities: List<Activity>) {
  child.guardian.send(withdrawing(child, [friend.id], activities))
}

// Has both families approve these activities, for every pair in the group.
pub fn agree(group: [Kid], activities: List<Activity>) {
  for child in group {
    friend_ids = group.filter(friend => friend.id != child.id).map(friend => copy friend.id)
    child.guardian.send(approving(child, friend_ids, activities))
  }
}

pub fn known(child: Kid, friend: Kid) -> Approvals {
  everyone = child.guardian.send(Server.approvals.friends(child.id))
  (everyone.first_where(it => it.child.id == friend.id) else panic("not listed")).approvals
}
