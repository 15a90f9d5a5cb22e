// Each account has one role, which is saved as its rank (`user.role`). An export that takes `Staff`
// in place of `User` refuses anyone whose rank is below the staff's.
import calls

pub type Role = employee | officer | admin

// The gap is for roles that are added later, since a saved rank can't change its meaning.
pub table Role.rank(self) -> Int {
  :employee => 0
  :officer  => 1
  :admin    => 5
}

// The claims about officers compare ranks, and a new account's is 0.
claim 0 == Role.employee.rank() and 0 < Role.officer.rank() < Role.admin.rank()

pub table Role.in_words(self) -> Str {
  :employee => "an employee"
  :officer  => "a personnel officer"
  :admin    => "an admin"
}

pub fn with_rank(rank: Int) -> Role {
  Role.all.filter(role => role.rank() <= rank).max_by(role => role.rank()) else :employee
}

// An admin counts as an officer. Other claims use these two, so each has a claim of its own.
pub fn is_officer(rank: Int) -> Bool {
  claim result == (with_rank(rank) is :officer | :admin)

  rank >= Role.officer.rank()
}

pub fn is_admin(rank: Int) -> Bool {
  claim result == (with_rank(rank) is :admin)

  rank >= Role.admin.rank()
}

pub fn check_at_least(rank: Int, least: Role) {
  if rank < least.rank() { fail calls.forbidden("You aren't allowed to do that.") }
}
