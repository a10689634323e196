// Who may do what.
import error
import json { Json }
import server/http { SignedIn, Staff }
import ./attempt { Attempt }

// A member's role includes the ones below it.
pub table Role | rank: Int {
  student      | 0
  teacher      | 1
  admin        | 2
}

pub Role is Json

pub fn Role.of_rank(rank: Int) -> Role {
  Role.all.first_where(role => role.rank == rank) else panic("members only get these roles")
}

// Teachers enroll students, and the admin enrolls teachers too.
pub fn permit_enrolling(caller: Staff<Text>, role: Role) {
  if role.rank >= caller.role { fail error.forbidden(code: "outranked") }
}

// Staff can read the right answers, so their tests would only distort the questions' statistics.
pub fn permit_sitting(caller: SignedIn<Text>) {
  if caller.role != Role.student.rank { fail error.forbidden(code: "students_only") }
}

// Someone else's test gets 404, as if it didn't exist.
pub fn own_attempt(student: Str, take found: Attempt?) -> Attempt {
  claim succeeds == (found is some(stored) and stored.student == student)
  claim if succeeds { result.student == student }

  attempt = error.found(found)
  if attempt.student != student { fail error.not_found() }
  attempt
}
