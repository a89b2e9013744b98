// Each account has one role, which is saved as its rank (`user.role`). An export that takes `Staff`
// in place of `User` is only for coordinators. A higher role doesn't include a lower one's
// signature, so a coordinator can't sign as an inspector.

pub table Role     | title: Str {
  member           | "Member"
  wiring_inspector | "Wiring inspector"
  track_inspector  | "Track inspector"
  coordinator      | "Coordinator"
}

// The gap is for roles that are added later, since a saved rank can't change its meaning.
pub table Role.rank(self) -> Int {
  :member           => 0
  :wiring_inspector => 1
  :track_inspector  => 2
  :coordinator      => 5
}

pub table with_rank(rank: Int) -> Role {
  1    => :wiring_inspector
  2    => :track_inspector
  5    => :coordinator
  else => :member
}

claim every role: Role { with_rank(role.rank()) == role }
