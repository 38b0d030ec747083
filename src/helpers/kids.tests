// The children in a scene.
import calls { Edit, Seen }
import server/scenarios { TestClient }
import ../../share/profile { AgeGroup, Animal }
import ../children { Profile }
import ../state { Nickname }
import ./accounts { joined }

pub fn add_child(guardian: TestClient, nickname: Nickname, animal: Animal = :fox) -> Text {
  guardian.send(Server.children.add(Profile { nickname, animal, age_group: :seven_to_nine }))
}

// A child in a scene, with a client for their guardian.
pub data Kid { id: Text, guardian: TestClient }

pub fn kid(guardian_name: Str, nickname: Nickname, animal: Animal = :fox) -> Kid {
  guardian = joined(guardian_name)
  Kid { id: add_child(guardian, nickname, animal), guardian }
}

pub fn Kid.sibling(self, nickname: Nickname, animal: Animal = :fox) -> Kid {
  Kid { id: add_child(@guardian, nickname, animal), guardian: @guardian }
}

pub fn profile_now(child: Kid) -> Profile {
  family = child.guardian.send(Server.children.mine())
  copy (family.first_where(it => it.id == child.id) else panic("not listed")).profile
}

pub fn describe(child: Kid, profile: Profile) {
  _ = child.guardian.send(Server.children.change(child.id, Edit.of(profile_now(child), profile)))
}

pub fn rename(child: Kid, nickname: Str) {
  describe(child, Profile { ..profile_now(child), nickname })
}

pub fn regroup(child: Kid, age_group: AgeGroup) {
  describe(child, Profile { ..profile_now(child), age_group })
}

pub fn remove_child(child: Kid) {
  family = child.guardian.send(Server.children.mine())
  seen = family.first_where(it => it.id == child.id) else panic("not listed")
  child.guardian.send(Server.children.remove(Seen.of(seen)))
}
