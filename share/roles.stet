// Each account has one role, which is saved as its rank (`user.role`). A higher rank doesn't
// include a lower one: src/access.stet says what each may do. The gap is for roles that are added
// later, since a saved rank can't change its meaning.
pub table Role | rank: Int | title: Str    | duties: Str {
  observer     | 0         | "Observer"    | "Sees the departures, and changes nothing."
  dive_center  | 1         | "Dive center" | "Books boats, logs dives, and sets the wait after diving."
  front_desk   | 2         | "Front desk"  | "Enters flights and the timetable, and confirms seaplanes."
  manager      | 5         | "Manager"     | "Invites people, and can demote or disable any other manager."
}

// A rank that no role has gets the role that may do the least.
pub fn with_rank(rank: Int) -> Role {
  Role.all.first_where(role => role.rank == rank) else :observer
}
