// The routes by which the operator admits libraries and suppliers, and gives them keys.
import codec
import error
import json { Json }
import server/auth
import server/http { Created, Reply, Request, Response, SignedIn }
import server/verbs { Verbs }
import ./access { Operator }
import ./names { Id, Title }
import ./paging { Page, Paging }
import ./refusals { id_taken }
import ./state { ApiKey, database, Member, MemberKind, TrackRecord }

pub fn add_routes(edit router: http.Router<Text>) {
  router.write("POST /members", add_member)
  router.read("GET /members", list_members)
  router.write("POST /members/:member/keys", add_key)
  router.read("GET /members/:member/keys", list_keys)
  router.write("DELETE /members/:member/keys/:key_id", revoke_key)
}

data NewMember is Json { id: Id, name: Title, kind: MemberKind }

fn add_member(operator: Operator, request: Request, new: NewMember) -> Response {
  database.write(request, operator, (state, tx) => {
    access.permit_operator(tx)
    if state.members.has(new.id) { fail id_taken() }
    state.members.insert(new.id, Member { name: new.name, kind: new.kind })
    Created(new).respond()
  })
}

data MemberView is Json { id: Text, name: Text, kind: MemberKind, covers: Int, placeholders: Int }

fn list_members(_: SignedIn<Text>, request: Request, paging: Paging) -> Page<MemberView> {
  database.read(request, state => {
    Page.of(state.members.all().page(paging.from, paging.limit, (id, member) => {
      TrackRecord { covers, placeholders } = state.track_record(id)
      MemberView { id, name: member.name, kind: member.kind, covers, placeholders }
    }))
  })
}

data NewKey is Json { holder: Title }
data KeyView is Json { id: Text, holder: Text }

// Only the key's hash is saved, so this reply is the one place where it's shown.
fn add_key(operator: Operator, request: Request, member: Id, new: NewKey) -> Response {
  database.write(request, operator, (state, tx) => {
    access.permit_operator(tx)
    if not state.members.has(member) { fail error.not_found() }
    (id, token) = (tx.new_id(), auth.new_token())
    state.keys.insert((member, id), ApiKey { holder: new.holder, hash: codec.hex(token.hash) })
    tx.log_after_commit("issued key {id} to {member}")
    http.json_of(201, KeyView { id, holder: new.holder }).with_token("key", token)
  })
}

fn list_keys(_: Operator, request: Request, member: Id, paging: Paging) -> Page<KeyView> {
  database.read(request, state => {
    if not state.members.has(member) { fail error.not_found() }
    Page.of(state.keys.all()
      .under(member)
      .page(paging.from, paging.limit, ((_, id), key) => { KeyView { id, holder: key.holder } }))
  })
}

fn revoke_key(operator: Operator, request: Request, member: Id, key_id: Str) -> Response {
  database.write(request, operator, (state, tx) => {
    access.permit_operator(tx)
    if not state.keys.has((member, key_id)) { fail error.not_found() }
    state.keys.remove((member, key_id))
    tx.log_after_commit("revoked key {key_id} of {member}")
    http.empty(204)
  })
}
