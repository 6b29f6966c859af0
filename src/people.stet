// The routes by which a coordinator approves, promotes and suspends people.
import error
import json { Json }
import server/http { Request, Response }
import server/members { Member }
import server/verbs { Verbs }
import ./access { Coordinator, Role }
import ./paging { Page, Wanted }
import ./state { database }

pub fn add_routes(edit router: http.Router<Text>) {
  router.read("GET /members", list)
  router.write("PUT /members/:id/role", set_role)
  router.write("PUT /members/:id/suspension", suspend)
  router.write("DELETE /members/:id/suspension", reinstate)
}

data Person is Json { id: Text, name: Text, role: Role, is_suspended: Bool }

fn person(member: Member) -> Person {
  role = access.role_of(member.role)
  Person { id: member.id, name: member.name, role, is_suspended: member.disabled }
}

fn list(_: Coordinator, wanted: Wanted) -> Page<Person> {
  page = database.members().list(wanted.from, wanted.limit)
  Page { items: page.items.map(person), next: page.next }
}

data NewRole is Json { role: Role }

fn set_role(caller: Coordinator, request: Request, id: Str, new: NewRole) -> Response {
  database.write(request, caller, (_, tx) => {
    member = error.found(tx.members.get(id))
    if not access.may_change_role(access.role_of(member.role), new.role) {
      fail error.conflict("a role can't be lowered, so suspend them", code: "role_lowered")
    }

    members.set_role(edit tx, id, new.role.rank, members.as_staff(caller), database)
    http.empty(204)
  })
}

fn suspend(caller: Coordinator, request: Request, id: Str) -> Response {
  database.write(request, caller, (_, tx) => {
    members.disable(edit tx, id, members.as_staff(caller), database)
    http.empty(204)
  })
}

fn reinstate(caller: Coordinator, request: Request, id: Str) -> Response {
  database.write(request, caller, (_, tx) => {
    members.enable(edit tx, id, members.as_staff(caller), database)
    http.empty(204)
  })
}
