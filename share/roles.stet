// Each account has one role, which is saved as its rank. A higher rank doesn't include a lower
// one's rights, so an admin can't sign. src/access.stet says what each may do.

// A saved rank can't change its meaning.
pub table Role | rank: Int | title: Str             | noun: Str {
  fitter       | 0         | "Fitter"               | "fitter"
  designer     | 1         | "Ventilation designer" | "ventilation designer"
  coordinator  | 2         | "Site coordinator"     | "site coordinator"
  admin        | 5         | "Admin"                | "admin"
}

pub fn with_rank(rank: Int) -> Role {
  claim result is :fitter or result.rank == rank
  claim every role: Role {
    if role.rank == rank { result == role }
  }

  Role.all.first_where(role => role.rank == rank) else :fitter
}

expect Role.all.all(role => with_rank(role.rank) == role)
