// Each account has one role, which is saved as its rank (`user.role`).

pub type Role = geologist | curator

// The gap is for roles that are added later, since a saved rank can't change its meaning.
pub table Role.rank(self) -> Int {
  :geologist => 0
  :curator   => 5
}

pub fn with_rank(rank: Int) -> Role {
  if rank >= Role.curator.rank() { :curator } else { :geologist }
}
