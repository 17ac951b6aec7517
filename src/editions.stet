// The routes that add, show, list and correct editions.
import error
import format { Flat }
import json { Json }
import server/http { Created, Patch, Reply, Request, Response, SignedIn }
import server/verbs { Verbs }
import ./access { Cataloger, Operator }
import ./catalog { count_new_record, long_change }
import ./covers
import ./edition_isbns { check_isbns_are_free, check_no_cover_is_stranded }
import ./holders { check_is_unmerged }
import ./integrity { has_no_stray_covers, has_sound_keys, has_true_cover_counts, has_unique_isbns }
import ./isbns
import ./lookup { edition_named }
import ./names { Id, Title }
import ./paging { Page, Paging }
import ./placeholders
import ./records { Edition, Format, Language }
import ./refusals { id_taken, not_in_catalog }
import ./state { database, State }

// allow(mass-assignment): a record has only the fields that its cataloger gives it.
pub fn add_routes(edit router: http.Router<Text>) {
  router.read("GET /works/:id/editions", list_editions)
  router.read("GET /editions/:id", show_edition)
  router.read("GET /isbns/:isbn", show_by_isbn)
  router.write("POST /editions", add_edition)
  router.with(long_change, group => group.write("PATCH /editions/:id", correct_edition))
}

// A record as it's sent, with its id among its fields.
data WithId<Record> { id: Id, record: Flat<Record> }
WithId<Record: Json> is Json

fn with_id<Record>(id: Id, take record: Record) -> WithId<Record> {
  WithId { id, record: Flat(record) }
}

// An edition as a request has it, with its ISBNs in any spelling.
data SentEdition is Json {
  work: Id,
  language: Language,
  format: Format,
  version: Title? = none,
  isbns: List<Text> = [],
}

fn SentEdition.of(edition: Edition) -> SentEdition {
  Edition { work, language, format, version, isbns: list } = edition
  SentEdition { work, language, format, version, isbns: list.map(isbn => Text(isbn)) }
}

fn SentEdition.parse(self) -> Edition {
  list = isbns.parse_list(@isbns) catch e { fail error.with_field(e, "isbns") }
  Edition { work: @work, language: @language, format: @format, version: @version, isbns: list }
}

pub fn put_edition(edit state: State, id: Id, edition: Edition) {
  claim if has_sound_keys(old state) and has_true_cover_counts(old state) {
    has_true_cover_counts(state)
  }

  claim identical(state, State {
    ..old state,
    editions: state.editions,
    cover_counts: state.cover_counts,
  })

  claim if has_unique_isbns(old state) { has_unique_isbns(state) }
  claim if has_no_stray_covers(old state) { has_no_stray_covers(state) }
  claim state.editions.differs_only_at(old state.editions, id)
  claim if succeeds { state.editions.row(id) == edition }
  claim if succeeds { state.work_holders.row(edition.work) is none }

  if not state.works.has(edition.work) { fail not_in_catalog("work") }
  check_is_unmerged(state.work_holders, edition.work)
  check_isbns_are_free(state, id, edition)
  check_no_cover_is_stranded(state, id, edition)

  // An edition takes its covers with it to another work.
  if state.editions.get(id) is some(previous) {
    cover_count = covers.count_for_edition(state, id)
    state.adjust_cover_count(previous.work, -cover_count)
    state.adjust_cover_count(edition.work, cover_count)
  }

  state.editions.put(id, edition)
}

fn add_edition(by: Cataloger, request: Request, new: WithId<SentEdition>) -> Response {
  edition = new.record.value.parse()
  database.write(request, by.caller, (state, tx) => {
    if state.editions.has(new.id) { fail id_taken() }
    put_edition(edit state, new.id, edition)
    count_new_record(edit state, tx)
    Created(with_id(new.id, edition)).respond()
  })
}

fn show_edition(_: SignedIn<Text>, id: Id) -> WithId<Edition> {
  with_id(id, error.found(database.state().editions.get(id)))
}

fn show_by_isbn(_: SignedIn<Text>, isbn: Str) -> WithId<Edition> {
  state = database.state()
  id = edition_named(state, :isbn(isbn))
  with_id(id, state.edition(id))
}

fn list_editions(
  _: SignedIn<Text>,
  request: Request,
  id: Id,
  paging: Paging,
) -> Page<WithId<Edition>> {
  database.read(request, state => {
    if not state.works.has(id) { fail error.not_found() }
    editions = state.editions.all_with_key(it => it.work, id)
    Page.of(editions.page(paging.from, paging.limit, (key, edition) => with_id(key, edition)))
  })
}

// allow(mass-assignment): the operator may set every field.
fn correct_edition(
  operator: Operator,
  request: Request,
  id: Id,
  patch: Patch<SentEdition>,
) -> Response {
  database.write(request, operator, (state, tx) => {
    access.permit_operator(tx)
    edition = patch.applied_to(SentEdition.of(error.found(state.editions.get(id)))).parse()
    put_edition(edit state, id, edition)
    placeholders.review_work(edit state, edition.work, tx.now)
    http.json_of(200, with_id(id, edition))
  })
}
