// What the server saves, and the rules that it follows. Rows are held in memory, and each change is
// synced to a log on disk before the reply is sent.
import server/members
import server/private_rows { Private }
import server/saved_state
import server/store
import ../share/profile { AgeGroup, Animal }
import ../share/roles { Role }
import ./answers { Answers }

// A form shows the message that follows each `where`.
pub type UserName = Text
  where not it.is_blank() and it.char_count() <= 100, "Enter a name of up to 100 characters."

pub type Nickname = Text
  where not it.is_blank() and it.char_count() <= 20, "Enter a nickname of up to 20 characters."

pub data Child { guardian_id: Text, nickname: Nickname, animal: Animal, age_group: AgeGroup }

pub data ChildIndexes { guardian: store.Index<Text> }

pub ChildIndexes is store.Indexes<Text, Child> {
  fn add_keys(edit self, _id: Text, child: Child) { @guardian.add(child.guardian_id) }
}

pub type State {
  // By user id. Show these to others, and not email addresses.
  pub names: store.Table<Text, UserName> = store.Table(),
  pub children: store.Table<Text, Child, store.InMemory, ChildIndexes> = store.Table(),  // by id

  // By a child's id and then a friend's. Each pair has two rows, one from each family.
  pub approvals: store.Table<(Text, Text), Private<Answers>> = store.Table(),
}

pub State is store.Tables

pub const database = saved_state.Database<State>.new()

// Users sign in with an email address that they've shown is theirs. Their session is in a cookie.
pub const store_options: saved_state.Options = saved_state.Options {
  members: members.Options {
    token_transport: :cookie,
    names: :confirmed_emails,
    // So that an admin who leaves can be removed by another. Any admin can then demote or disable
    // the rest, so say that in your README.
    top_role: Role.admin.rank,
  },
}

pub State is saved_state.Stored {
  keeps_members = true
  keeps_jobs = true
  staff_role = Role.host.rank  // The lowest rank for an export that takes `Staff`.

  // This runs after every change, whichever mutation, job or sign-up made it. If a rule is broken,
  // nothing is saved. state.tests breaks each one on purpose.
  fn rules(before: State, after: State, edit tx: saved_state.Tx) {
    State { names, children, approvals } = after

    only_own_name = names.all_changes(before.names, (member_id, _, _) => member_id == tx.user_id)
    tx.guard_rule(
      "only a host can set someone else's name",
      only_own_name or tx.role >= Role.host.rank,
    )

    only_own_children = children.all_old_rows(
      before.children,
      child => child.guardian_id == tx.user_id,
    )
      and children.all_new_values(
        before.children,
        child => child.guardian_id,
        id => id == tx.user_id,
      )
    kept_own_children =
      tx.keeps_rule("only a child's guardian adds, edits or removes them", only_own_children)
    proved require kept_own_children

    only_own_approvals = approvals.all_changes(before.approvals, ((child_id, _), _, _) => {
      before.children.get(child_id)?.guardian_id == tx.user_id
    })

    kept_own_approvals =
      tx.keeps_rule("guardians change approvals only for their own children", only_own_approvals)
    proved require kept_own_approvals
  }
}
