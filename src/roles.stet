// Each account has one role, which is saved as its rank (`user.role`). An export that takes `Staff`
// in place of `User` refuses anyone who isn't a master.
import calls

// The head master is a master who also gives out roles.
pub type Role = apprentice | master | head_master

// The gap is for roles that you add later, since a saved rank can't change its meaning.
pub table Role.rank(self) -> Int {
  :apprentice  => 0
  :master      => 1
  :head_master => 5
}

pub fn with_rank(rank: Int) -> Role {
  Role.all.filter(role => role.rank() <= rank).max_by(role => role.rank()) else :apprentice
}

pub fn is_master(rank: Int) -> Bool {
  // The rules and the code both call this, so only this claim would notice a mistake in it.
  claim result == (rank >= 1)

  rank >= Role.master.rank()
}

pub fn check_at_least(rank: Int, least: Role) {
  if rank < least.rank() { fail calls.forbidden("You aren't allowed to do that.") }
}
