// The routes by which a librarian changes what their own library shows. No path names the library,
// since it's always the caller's.
import error
import format { Flat }
import json { Json }
import server/http { Patch, Request, Response }
import server/verbs { Verbs }
import ./access { Librarian }
import ./choice
import ./names { FileHash, Id }
import ./paging { Page, Paging }
import ./policies { Policy, Ruling }
import ./refusals
import ./state { database, State }

pub fn add_routes(edit router: http.Router<Text>) {
  router.read("GET /library/policy", show_policy)
  router.write("PATCH /library/policy", change_policy)
  router.read("GET /library/rulings", list_rulings)

  // allow(mass-assignment): a librarian may set every field.
  router.write("PUT /library/rulings/:file", set_ruling)
  router.write("DELETE /library/rulings/:file", remove_ruling)
  router.read("GET /library/pins", list_pins)
  router.write("PUT /library/pins/:edition", set_pin)
  router.write("DELETE /library/pins/:edition", remove_pin)
}

// ## The policy

fn show_policy(librarian: Librarian) -> Policy { database.state().policy(librarian.by.id) }

// allow(mass-assignment): a librarian may set every field.
fn change_policy(librarian: Librarian, request: Request, patch: Patch<Policy>) -> Response {
  database.write(request, librarian.by, (state, tx) => {
    policy = patch.applied_to(state.policy(tx.user_id))
    check_sources(state, "preferred_sources", policy.preferred_sources)
    check_sources(state, "blocked_sources", policy.blocked_sources)
    state.policies.put(tx.user_id, policy)
    http.json_of(200, policy)
  })
}

// A misspelled source would otherwise be saved, and silently have no effect.
fn check_sources(state: State, field: Str, sources: [Text]) {
  if not sources.all(source => state.members.has(source)) {
    fail refusals.unknown(field, "must list only members")
  }
}

// ## Rulings on files

data RulingView is Json { file: Text, ruling: Flat<Ruling> }

fn list_rulings(librarian: Librarian, request: Request, paging: Paging) -> Page<RulingView> {
  database.read(request, state => {
    rulings = state.rulings.all().under(librarian.by.id)
    Page.of(rulings.page(paging.from, paging.limit, ((_, file), ruling) => {
      RulingView { file, ruling: Flat(ruling) }
    }))
  })
}

// Any file can be blocked, even before it's uploaded. But a file can't be cleared in advance, since
// the librarian wouldn't know of the books on which it's later seen.
fn set_ruling(librarian: Librarian, request: Request, file: FileHash, ruling: Ruling) -> Response {
  database.write(request, librarian.by, (state, tx) => {
    if ruling.works is some(works) and not works.all(work => state.works.has(work)) {
      fail refusals.unknown("works", "must list only works")
    }

    if ruling.verdict is :cleared and not state.placeholders.has(file) {
      fail error.conflict("that file hasn't been judged a placeholder", code: "not_a_placeholder")
    }

    state.rulings.put((tx.user_id, file), ruling)
    http.json_of(200, RulingView { file, ruling: Flat(ruling) })
  })
}

fn remove_ruling(librarian: Librarian, request: Request, file: FileHash) -> Response {
  database.write(request, librarian.by, (state, tx) => {
    if not state.rulings.has((tx.user_id, file)) { fail error.not_found() }
    state.rulings.remove((tx.user_id, file))
    http.empty(204)
  })
}

// ## Pins

data NewPin is Json { file: FileHash }
data PinView is Json { edition: Text, file: Text }

fn list_pins(librarian: Librarian, request: Request, paging: Paging) -> Page<PinView> {
  database.read(request, state => {
    pins = state.pins.all().under(librarian.by.id)
    Page.of(pins.page(paging.from, paging.limit, ((_, edition), file) => PinView { edition, file }))
  })
}

// A pin only chooses among eligible covers. One that would have no effect is refused, which undoes
// it.
fn set_pin(librarian: Librarian, request: Request, edition: Id, pin: NewPin) -> Response {
  database.write(request, librarian.by, (state, tx) => {
    if not state.editions.has(edition) { fail error.not_found() }
    state.pins.put((tx.user_id, edition), pin.file)
    if choice.serve(state, tx.user_id, edition)?.file != pin.file {
      fail error.conflict(
        "that file isn't an eligible cover, or is borrowed while the edition has its own",
        code: "cannot_pin",
      )
    }

    http.json_of(200, PinView { edition, file: pin.file })
  })
}

fn remove_pin(librarian: Librarian, request: Request, edition: Id) -> Response {
  database.write(request, librarian.by, (state, tx) => {
    if not state.pins.has((tx.user_id, edition)) { fail error.not_found() }
    state.pins.remove((tx.user_id, edition))
    http.empty(204)
  })
}
