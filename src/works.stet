// The routes that add, show and correct a work.
import error
import server/http { Created, Patch, Reply, Request, Response, SignedIn }
import server/verbs { Verbs }
import ./access { Cataloger, Operator }
import ./catalog { count_new_record, long_change }
import ./holders { check_is_unmerged, check_names_no_holder, Mergeable, with_holder }
import ./names { Id }
import ./placeholders
import ./records { Work }
import ./refusals { id_taken, not_in_catalog }
import ./state { database, State }

// allow(mass-assignment): a record has only the fields that its cataloger gives it.
pub fn add_routes(edit router: http.Router<Text>) {
  router.read("GET /works/:id", show_work)
  router.write("POST /works", add_work)
  router.with(long_change, group => group.write("PATCH /works/:id", correct_work))
}

fn put_work(edit state: State, id: Id, work: Work) {
  if work.series is some(series) {
    if not state.series.has(series) { fail not_in_catalog("series") }
    check_is_unmerged(state.series_holders, series)
  }

  state.works.put(id, work)
}

fn add_work(by: Cataloger, request: Request, new: Mergeable<Work>) -> Response {
  check_names_no_holder(new)
  database.write(request, by.caller, (state, tx) => {
    if state.works.has(new.id) { fail id_taken() }
    put_work(edit state, new.id, new.record.value)
    count_new_record(edit state, tx)
    Created(new).respond()
  })
}

fn show_work(_: SignedIn<Text>, id: Id) -> Mergeable<Work> {
  state = database.state()
  with_holder(state.work_holders, id, error.found(state.works.get(id)))
}

// allow(mass-assignment): the operator may set every field.
fn correct_work(operator: Operator, request: Request, id: Id, patch: Patch<Work>) -> Response {
  database.write(request, operator, (state, tx) => {
    access.permit_operator(tx)
    work = patch.applied_to(error.found(state.works.get(id)))
    put_work(edit state, id, work)
    placeholders.review_work(edit state, id, tx.now)
    http.json_of(200, with_holder(state.work_holders, id, work))
  })
}
