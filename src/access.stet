// Who may see and do what. Queries and mutations get their rows from these functions, and don't
// test the user themselves.
import server/backend { User }
import ./state { Child, State }

// The user's own children, with their ids, in the order that they were added.
pub fn own_children(db: State, user: User) -> List<(Text, Child)> {
  db.children.all_with_key(it => it.guardian, user.id).to_list()
}
