// The routes by which the operator admits libraries and suppliers.
import error
import json { Json }
import server/http { Created, Reply, Request, Response }
import server/verbs { Verbs }
import ./access { Operator }
import ./names { Id, Title }
import ./state { database, Member, MemberKind }

pub fn add_routes(edit router: http.Router<Text>) { router.write("POST /members", admit) }

data NewMember is Json { id: Id, name: Title, kind: MemberKind }

fn admit(operator: Operator, request: Request, new: NewMember) -> Response {
  database.write(request, operator, (state, _) => {
    if state.members.has(new.id) { fail error.conflict("that id is in use", code: "taken") }
    state.members.insert(new.id, Member { name: new.name, kind: new.kind })
    Created(new).respond()
  })
}
