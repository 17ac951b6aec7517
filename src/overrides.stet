// The routes by which a librarian changes what their own library shows. No path names the library,
// since it's always the caller's.
import error
import server/http { Patch, Request, Response }
import server/verbs { Verbs }
import ./access { Librarian }
import ./policies { Policy }
import ./state { database, State }

pub fn add_routes(edit router: http.Router<Text>) {
  router.read("GET /library/policy", show_policy)
  router.write("PATCH /library/policy", change_policy)
}

// ## The policy

fn show_policy(librarian: Librarian) -> Policy { database.state().policy(librarian.by.id) }

// allow(mass-assignment): a librarian may set every field.
fn change_policy(librarian: Librarian, request: Request, patch: Patch<Policy>) -> Response {
  database.write(request, librarian.by, (state, tx) => {
    policy = patch.applied_to(state.policy(tx.user_id))
    check_sources(state, "preferred_sources", policy.preferred_sources)
    check_sources(state, "blocked_sources", policy.blocked_sources)
    state.policies.put(tx.user_id, policy)
    http.json_of(200, policy)
  })
}

// A misspelled source would otherwise be saved, and silently have no effect.
fn check_sources(state: State, field: Str, sources: [Text]) {
  if not sources.all(source => state.members.has(source)) {
    fail error.with_field(error.bad_request("must list only members", code: "unknown"), field)
  }
}
