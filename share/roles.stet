// Each account has one role, which is saved as its rank (`user.role`), and includes those below it.
// An export that takes `Staff` in place of `User` refuses anyone below a host.

// Whoever creates an account starts at rank 0, and waits there until a host lets them in. The gap
// is for later roles, since a saved rank can't change its meaning.
pub table Role | rank: Int | label: Str {
  waiting      | 0         | "Waiting"
  guardian     | 1         | "Guardian"
  host         | 2         | "Host"
  admin        | 5         | "Admin"
}

pub fn Role.can_host(self) -> Bool { @rank >= Role.host.rank }

pub fn with_rank(rank: Int) -> Role {
  Role.all.filter(role => role.rank <= rank).max_by(role => role.rank) else :waiting
}
