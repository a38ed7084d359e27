// Each account has one role, which is saved as its rank (`user.role`). An export that takes `Staff`
// in place of `User` is for the lawyer alone.

pub table Role | title: Str {
  assistant    | "Assistant"
  lawyer       | "Lawyer"
}

// The gap is for roles that may be added later, since a saved rank can't change its meaning.
pub table Role.rank(self) -> Int {
  :assistant => 0
  :lawyer    => 5
}

pub fn with_rank(rank: Int) -> Role {
  if rank >= Role.lawyer.rank() { :lawyer } else { :assistant }
}
