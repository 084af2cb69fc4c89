// Each account has one role, which is saved as its rank (`user.role`). Carers and managers are the
// staff, and an export that takes `Staff` in place of `User` refuses everyone else.
import calls

pub type Role = relative | carer | manager

// The gap is for roles that are added later, since a saved rank can't change its meaning.
pub table Role.rank(self) -> Int {
  :relative => 0
  :carer    => 1
  :manager  => 5
}

pub fn with_rank(rank: Int) -> Role {
  Role.all.filter(role => role.rank() <= rank).max_by(role => role.rank()) else :relative
}

pub fn check_is_manager(rank: Int) {
  if rank < Role.manager.rank() { fail calls.forbidden("Only a manager can do that.") }
}
