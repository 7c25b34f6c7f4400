// Each account has one role, which is saved as its rank (`user.role`). An export that takes `Staff`
// in place of `User` is for the pricing team and admins, and refuses those who work in stores.
import calls

// The gap is for roles that are added later, since a saved rank can't change its meaning.
pub table Role | rank: Int {
  worker       | 0
  pricing      | 1
  admin        | 5
}

pub fn with_rank(rank: Int) -> Role {
  Role.all.filter(role => role.rank <= rank).max_by(role => role.rank) else :worker
}

pub fn check_at_least(rank: Int, least: Role) {
  if rank < least.rank { fail calls.forbidden("You aren't allowed to do that.") }
}
