// Who is calling, and what they may do.
import codec
import error
import keys { Key, Keys }
import settings
import server/auth
import server/http { SignedIn }
import server/saved_state { Tx }
import server/verbs
import ./state { database, librarian_role, operator_role }

// The only staff is whoever runs the service.
pub type Operator = http.Staff<Text>

// A librarian or the operator, who may add records to the catalog.
pub type Cataloger = verbs.HasRole<Text, librarian_role>

// A library or a supplier. The operator isn't a source of covers.
pub check Uploader { pub by: SignedIn<Text> }

pub Uploader is verbs.Caller<Text> {
  checks = ["member"]
  fn admit(take by: SignedIn<Text>, _given: (), edit _tx: verbs.NoDatabase) -> Uploader {
    if by.role == operator_role { fail error.forbidden("only a member can upload a cover") }
    Uploader { by }
  }
}

// Someone with a library's key. Their id is the library's.
pub check Librarian { pub by: SignedIn<Text> }

pub Librarian is verbs.Caller<Text> {
  checks = ["librarian"]
  fn admit(take by: SignedIn<Text>, _given: (), edit _tx: verbs.NoDatabase) -> Librarian {
    if by.role != librarian_role { fail error.forbidden("only a library can do that") }
    Librarian { by }
  }
}

// The route has already checked this, but a proof of `State.rules` sees only the change.
pub fn permit_operator(tx: Tx) {
  if tx.role != operator_role { fail error.forbidden("only the operator can do that") }
}

pub fn permit_withdrawal(tx: Tx, source: Str) {
  if tx.user_id != source and tx.role != operator_role {
    fail error.forbidden("only its uploader or the operator can withdraw a cover")
  }
}

pub fn operator_key() -> Key {
  key = Keys.get("OPERATOR_TOKEN") else fail settings.invalid("OPERATOR_TOKEN", "is required")
  if not keys.has_min_size(key, 16) {
    fail settings.invalid("OPERATOR_TOKEN", "must be at least 16 bytes long")
  }

  key
}

// A key signs in as its member. The operator's id is the setting's name, which has capitals, so it
// can't be a member's.
pub fn sign_in(request: http.SignInRequest, operator: Key) -> auth.SignIn<Text> {
  proof = auth.verify_key("OPERATOR_TOKEN", request.bearer(), operator) catch e {
    return auth.key_unavailable(e)
  }

  if proof is not none { return auth.by_proof(proof, operator_role) }

  auth.by_hash(request.bearer(), hash => {
    state = database.state()
    ((id, _), _) = state.keys.find(it => it.hash, codec.hex(hash)) else return :unknown
    member = state.members.get(id) else panic("a member is never removed")
    :found(id, member.kind.role)
  })
}
