// Accounts. Staff make them, since a student with a second one would meet the same questions again.
import json { Json }
import server/account { Password }
import server/http { Anyone, NoLimit, Request, Response, SignedIn, Staff }
import server/members
import server/verbs { Verbs }
import ./access { Role }
import ./paging { Page, Wanted }
import ./state { database }

pub fn add_routes(edit router: http.Router<Text>) {
  router.write("POST /logout", log_out)
  router.read("GET /people", list)
  router.write("PUT /people/:id/access", set_access)

  // These hash a password, so they get a longer time limit.
  router.with(members.slow, group => {
    group.write("POST /login", log_in)
    group.write("PUT /me/password", change_password)
    group.with(http.Options { sensitive: true }, for_others => {
      for_others.write("POST /people", enroll)
      for_others.write("PUT /people/:id/password", reset_password)
    })
  })
}

// server/members limits the rate of logins itself.
fn log_in(_: Anyone<NoLimit>, request: Request) -> Response {
  members.log_in_by_name(request, database)
}

fn log_out(caller: SignedIn<Text>, request: Request) -> Response {
  members.log_out(request, caller, database)
}

data PasswordChange is Json { old_password: Password, password: Password }

fn change_password(caller: SignedIn<Text>, request: Request, change: PasswordChange) -> Response {
  members.new_password(
    request,
    caller,
    change.old_password,
    change.password,
    database,
    (_, member) => { member.to_response() },
  )
}

data Person is Json { id: Text, name: Text, role: Role, is_enabled: Bool }

fn Person.of(member: members.Member) -> Person {
  Person {
    id: member.id,
    name: member.name,
    role: Role.of_rank(member.role),
    is_enabled: not member.disabled,
  }
}

fn list(_: Staff<Text>, wanted: Wanted) -> Page<Person> {
  page = database.members().list(wanted.from, wanted.limit)
  Page { items: page.items.map(Person.of), next: page.next }
}

data NewPerson is Json { name: Text, password: Text, role: Role = :student }

fn enroll(caller: Staff<Text>, request: Request, new: NewPerson) -> Response {
  access.permit_enrolling(caller, new.role)
  hash = members.hash_password(new.password, database)
  database.write(request, caller, (_, tx) => {
    member = members.add_account(edit tx, new.name, hash, database)
    members.set_role(edit tx, member.id, new.role.rank, members.as_staff(caller), database)
    http.json_of(201, Person { id: member.id, name: member.name, role: new.role, is_enabled: true })
  })
}

data NewPassword is Json { password: Text }

// Here and below, `as_staff` only covers people whose role is lower than the caller's.
fn reset_password(caller: Staff<Text>, request: Request, id: Str, new: NewPassword) -> Response {
  hash = members.hash_password(new.password, database)
  database.write(request, caller, (_, tx) => {
    members.set_password(edit tx, id, hash, members.as_staff(caller), database)
    http.empty(204)
  })
}

data Access is Json { is_enabled: Bool }

fn set_access(caller: Staff<Text>, request: Request, id: Str, wanted: Access) -> Response {
  database.write(request, caller, (_, tx) => {
    if wanted.is_enabled {
      members.enable(edit tx, id, members.as_staff(caller), database)
    } else {
      members.disable(edit tx, id, members.as_staff(caller), database)
    }

    http.empty(204)
  })
}
