// The routes by which a coordinator approves, promotes and suspends people.
import error
import json { Json }
import server/http { Request, Response }
import server/members { Member }
import server/saved_state { Tx }
import server/verbs { Verbs }
import ./access { Coordinator, Role }
import ./paging { Page, Wanted }
import ./state { database }

pub fn add_routes(edit router: http.Router<Text>) {
  router.read("GET /members", list)
  router.write("PUT /members/:id/role", set_role)
  router.write("PUT /members/:id/suspension", suspend)
  router.write("DELETE /members/:id/suspension", reinstate)
}

data Person is Json { id: Text, name: Text, role: Role, is_suspended: Bool }

fn person(member: Member) -> Person {
  role = access.role_of(member.role)
  Person { id: member.id, name: member.name, role, is_suspended: member.disabled }
}

fn list(_: Coordinator, wanted: Wanted) -> Page<Person> {
  page = database.members().list(wanted.from, wanted.limit)
  Page { items: page.items.map(person), next: page.next }
}

data NewRole is Json { role: Role }

fn set_role(caller: Coordinator, request: Request, id: Str, new: NewRole) -> Response {
  database.write(request, caller, (_, tx) => {
    raise_role(edit tx, id, new.role, members.as_staff(caller))
    http.empty(204)
  })
}

// The only way to change a role. An expert can read volunteers' answers, so making them a volunteer
// again would let them label pictures whose answers they've seen.
pub fn raise_role(edit tx: Tx, id: Str, role: Role, permission: members.Permission) {
  claim members.set_role.calls.size <= 1
  claim before members.set_role(_, member_id, rank, _, _) {
    (old tx).members.get(member_id) is some(member) and rank >= member.role
  }

  if role.rank < error.found(tx.members.get(id)).role {
    fail error.conflict("a role can't be lowered, so suspend them", code: "role_lowered")
  }

  members.set_role(edit tx, id, role.rank, permission, database)
}

fn suspend(caller: Coordinator, request: Request, id: Str) -> Response {
  database.write(request, caller, (_, tx) => {
    members.disable(edit tx, id, members.as_staff(caller), database)
    http.empty(204)
  })
}

fn reinstate(caller: Coordinator, request: Request, id: Str) -> Response {
  database.write(request, caller, (_, tx) => {
    members.enable(edit tx, id, members.as_staff(caller), database)
    http.empty(204)
  })
}
