// Each account has one role, which is saved as its rank (`user.role`). A higher rank doesn't
// include the lower ones, so access.stet says what each role may do.

// Whoever joins by themselves is `waiting`. If they began as a student, an assistant could make a
// second account to see what grows where.
pub type Role = waiting | student | assistant | breeder

// The gap is for roles that are added later, since a saved rank can't change its meaning.
pub table Role.rank(self) -> Int {
  :waiting   => 0
  :student   => 1
  :assistant => 2
  :breeder   => 5
}

pub table with_rank(rank: Int) -> Role {
  1    => :student
  2    => :assistant
  5    => :breeder
  else => :waiting
}

claim every role: Role { with_rank(role.rank()) == role }
