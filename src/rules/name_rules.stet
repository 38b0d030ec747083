// The save rules about guardians' names, nicknames and rooms' titles.
import server/saved_state { Tx }
import ../../share/names { is_plain }
import ../../share/roles { Role }
import ../state { Room, State }

pub fn check(before: State, after: State, edit tx: Tx) {
  only_own_name =
    after.names.all_changes(before.names, (member_id, _, _) => member_id == tx.user_id)
  kept_names = tx.keeps_rule(
    "only a host can set someone else's name",
    only_own_name or tx.role >= Role.host.rank,
  )
  proved require kept_names

  names_are_plain = after.names.all_changes(before.names, (_, was, name) => {
    name == was or name is not some(given) or is_plain(given)
  }) and after.children.all_new_values(before.children, child => child.nickname, it => is_plain(it))

  kept_plain = tx.keeps_rule("a new name can't disrupt the text around it", names_are_plain)
  proved require kept_plain

  titles_are_plain =
    after.rooms.all_changes(before.rooms, (_, was, room) => new_title_is_plain(was, room))
  kept_titles = tx.keeps_rule("a new title can't disrupt the text around it", titles_are_plain)
  proved require kept_titles
}

pub fn new_title_is_plain(old_room: Room?, new_room: Room?) -> Bool {
  room = new_room else return true
  (old_room is some(was) and was.plan.title == room.plan.title) or is_plain(room.plan.title)
}
