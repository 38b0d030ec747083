// The rules about one room's change, which `State.rules` applies to every save. A room is none
// before it's set up, and after it's canceled.
import server/saved_state { Tx }
import ../share/roles { Role }
import ./state { Room }

pub fn is_in_charge(tx: Tx, room: Room) -> Bool {
  tx.role >= Role.admin.rank or (tx.role >= Role.host.rank and room.host_id == tx.user_id)
}

pub fn only_host_plans(tx: Tx, old_room: Room?, new_room: Room?) -> Bool {
  match (old_room, new_room) {
    (none, some(room)) => tx.role >= Role.host.rank and room.host_id == tx.user_id
    (some(was), some(room)) =>
      room.host_id == was.host_id and (room.plan == was.plan or is_in_charge(tx, was))
    (some(was), none) => is_in_charge(tx, was)
    (none, none) => true
  }
}

pub fn activity_stays(old_room: Room?, new_room: Room?) -> Bool {
  was = old_room else return true
  room = new_room else return true
  room.plan.activity == was.plan.activity or room.children.is_empty()
}
