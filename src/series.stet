// The routes that add, show and correct a series.
import error
import server/http { Created, Patch, Reply, Request, Response, SignedIn }
import server/verbs { Verbs }
import ./access { Cataloger, Operator }
import ./catalog { count_new_record }
import ./holders { check_names_no_holder, Mergeable, with_holder }
import ./names { Id }
import ./records { Series }
import ./refusals { id_taken }
import ./state { database }

// allow(mass-assignment): a record has only the fields that its cataloger gives it.
pub fn add_routes(edit router: http.Router<Text>) {
  router.read("GET /series/:id", show_series)
  router.write("POST /series", add_series)
  router.write("PATCH /series/:id", correct_series)
}

fn add_series(by: Cataloger, request: Request, new: Mergeable<Series>) -> Response {
  check_names_no_holder(new)
  database.write(request, by.caller, (state, tx) => {
    if state.series.has(new.id) { fail id_taken() }
    state.series.insert(new.id, new.record.value)
    count_new_record(edit state, tx)
    Created(new).respond()
  })
}

fn show_series(_: SignedIn<Text>, id: Id) -> Mergeable<Series> {
  state = database.state()
  with_holder(state.series_holders, id, error.found(state.series.get(id)))
}

// allow(mass-assignment): the operator may set every field.
fn correct_series(operator: Operator, request: Request, id: Id, patch: Patch<Series>) -> Response {
  database.write(request, operator, (state, tx) => {
    access.permit_operator(tx)
    series = patch.applied_to(error.found(state.series.get(id)))
    state.series.put(id, series)
    http.json_of(200, with_holder(state.series_holders, id, series))
  })
}
