// Who may do what.

// A member's role includes the ones below it.
pub table Role | rank: Int {
  student      | 0
  teacher      | 1
  admin        | 2
}
