// Who may do what.
import error
import json { Json }
import server/http { Staff }

// A member's role includes the ones below it.
pub table Role | rank: Int {
  student      | 0
  teacher      | 1
  admin        | 2
}

pub Role is Json

pub fn Role.of_rank(rank: Int) -> Role {
  Role.all.first_where(role => role.rank == rank) else panic("members only get these roles")
}

// Teachers enroll students, and the admin enrolls teachers too.
pub fn permit_enrolling(caller: Staff<Text>, role: Role) {
  if role.rank >= caller.role { fail error.forbidden(code: "outranked") }
}
