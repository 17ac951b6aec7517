// The routes for the shared catalog. Libraries add records. Only the operator corrects them,
// since that changes every library's results.
import error
import format { Flat }
import json { Json }
import server/http { Created, Patch, Reply, Request, Response, SignedIn }
import server/saved_state { Tx }
import server/verbs { Verbs }
import ./access { Cataloger, Operator }
import ./covers
import ./holders { check_is_unmerged, check_names_no_holder, Mergeable, with_holder }
import ./integrity {
  has_isbn, has_no_stray_covers, has_sound_keys, has_true_cover_counts, has_unique_isbns,
}
import ./isbns { Isbn }
import ./lookup { edition_named }
import ./names { Id, Title }
import ./paging { Page, Paging }
import ./placeholders
import ./records { Edition, Format, Language, Series, Work }
import ./refusals { id_taken, not_in_catalog }
import ./state { CoverKey, database, State }

pub fn add_routes(edit router: http.Router<Text>) {
  router.read("GET /series/:id", show_series)
  router.read("GET /works/:id", show_work)
  router.read("GET /works/:id/editions", list_editions)
  router.read("GET /editions/:id", show_edition)
  router.read("GET /isbns/:isbn", show_by_isbn)
  add_writes(edit router)
}

// A merge or a correction is one change that can't be split, and it may move millions of works or
// judge a file that millions of covers have. These leave room for the most that a change can write.
pub const long_change = http.Options { time_limit: 10m, cpu: 60s, memory: 4 << 30 }

// allow(mass-assignment): a record has only the fields that its cataloger gives it.
fn add_writes(edit router: http.Router<Text>) {
  router.write("POST /series", add_series)
  router.write("PATCH /series/:id", correct_series)
  router.write("POST /works", add_work)
  router.write("POST /editions", add_edition)
  router.with(long_change, group => {
    group.write("PATCH /works/:id", correct_work)
    group.write("PATCH /editions/:id", correct_edition)
  })
}

// A record as it's sent, with its id among its fields.
data WithId<Record> { id: Id, record: Flat<Record> }
WithId<Record: Json> is Json

fn with_id<Record>(id: Id, take record: Record) -> WithId<Record> {
  WithId { id, record: Flat(record) }
}

fn count_new_record(edit state: State, tx: Tx) {
  state.records_added.put(tx.user_id, (state.records_added.get(tx.user_id) else 0) + 1)
}

// ## Series

fn add_series(by: Cataloger, request: Request, new: Mergeable<Series>) -> Response {
  check_names_no_holder(new)
  database.write(request, by.caller, (state, tx) => {
    if state.series.has(new.id) { fail id_taken() }
    state.series.insert(new.id, new.record.value)
    count_new_record(edit state, tx)
    Created(new).respond()
  })
}

fn show_series(_: SignedIn<Text>, id: Id) -> Mergeable<Series> {
  state = database.state()
  with_holder(state.series_holders, id, error.found(state.series.get(id)))
}

// allow(mass-assignment): the operator may set every field.
fn correct_series(operator: Operator, request: Request, id: Id, patch: Patch<Series>) -> Response {
  database.write(request, operator, (state, tx) => {
    access.permit_operator(tx)
    series = patch.applied_to(error.found(state.series.get(id)))
    state.series.put(id, series)
    http.json_of(200, with_holder(state.series_holders, id, series))
  })
}

// ## Works

fn put_work(edit state: State, id: Id, work: Work) {
  if work.series is some(series) {
    if not state.series.has(series) { fail not_in_catalog("series") }
    check_is_unmerged(state.series_holders, series)
  }

  state.works.put(id, work)
}

fn add_work(by: Cataloger, request: Request, new: Mergeable<Work>) -> Response {
  check_names_no_holder(new)
  database.write(request, by.caller, (state, tx) => {
    if state.works.has(new.id) { fail id_taken() }
    put_work(edit state, new.id, new.record.value)
    count_new_record(edit state, tx)
    Created(new).respond()
  })
}

fn show_work(_: SignedIn<Text>, id: Id) -> Mergeable<Work> {
  state = database.state()
  with_holder(state.work_holders, id, error.found(state.works.get(id)))
}

// allow(mass-assignment): the operator may set every field.
fn correct_work(operator: Operator, request: Request, id: Id, patch: Patch<Work>) -> Response {
  database.write(request, operator, (state, tx) => {
    access.permit_operator(tx)
    work = patch.applied_to(error.found(state.works.get(id)))
    put_work(edit state, id, work)
    placeholders.review_work(edit state, id, tx.now)
    http.json_of(200, with_holder(state.work_holders, id, work))
  })
}

// ## Editions

// An edition as a request has it, with its ISBNs in any spelling.
data SentEdition is Json {
  work: Id,
  language: Language,
  format: Format,
  version: Title? = none,
  isbns: List<Text> = [],
}

fn SentEdition.of(edition: Edition) -> SentEdition {
  Edition { work, language, format, version, isbns: list } = edition
  SentEdition { work, language, format, version, isbns: list.map(isbn => Text(isbn)) }
}

fn SentEdition.parse(self) -> Edition {
  list = isbns.parse_list(@isbns) catch e { fail error.with_field(e, "isbns") }
  Edition { work: @work, language: @language, format: @format, version: @version, isbns: list }
}

// The index would refuse a taken ISBN too, but couldn't say whose it is.
fn check_isbns_are_free(state: State, id: Id, edition: Edition) {
  claim succeeds == every isbn in edition.isbns {
    every holder: Text {
      if has_isbn(state, holder, isbn) { holder == id }
    }
  }

  for isbn in edition.isbns {
    if state.edition_with(isbn) is some(holder) and holder != id {
      // These are safe to log, since one is all digits and the other is a stored id.
      fail error.conflict(error.any_text("edition {holder} has ISBN {isbn}"), code: "isbn_taken")
    }
  }
}

// A cover that stayed behind would become a placeholder when it was sent by its ISBN again.
fn check_no_cover_is_stranded(state: State, id: Id, edition: Edition) {
  claim succeeds == every key: CoverKey {
    if key.0 == id and state.covers.row(key)?.isbn is some(isbn) { edition.isbns.has(isbn) }
  }

  in_use = state.covers_of(id).filter_map(key => state.covers.get(key)?.isbn)
  lowest = in_use.filter(isbn => not edition.isbns.has(isbn)).min() else return
  fail error.conflict(
    error.any_text("edition {id} has covers that came by ISBN {lowest}"),  // both are safe to log
    code: "isbn_has_covers",
  )
}

pub fn put_edition(edit state: State, id: Id, edition: Edition) {
  claim if has_sound_keys(old state) and has_true_cover_counts(old state) {
    has_true_cover_counts(state)
  }

  claim identical(state, State {
    ..old state,
    editions: state.editions,
    cover_counts: state.cover_counts,
  })

  claim if has_unique_isbns(old state) { has_unique_isbns(state) }
  claim if has_no_stray_covers(old state) { has_no_stray_covers(state) }
  claim state.editions.differs_only_at(old state.editions, id)
  claim if succeeds { state.editions.row(id) == edition }
  claim if succeeds { state.work_holders.row(edition.work) is none }

  if not state.works.has(edition.work) { fail not_in_catalog("work") }
  check_is_unmerged(state.work_holders, edition.work)
  check_isbns_are_free(state, id, edition)
  check_no_cover_is_stranded(state, id, edition)

  // An edition takes its covers with it to another work.
  if state.editions.get(id) is some(previous) {
    cover_count = covers.count_for_edition(state, id)
    state.adjust_cover_count(previous.work, -cover_count)
    state.adjust_cover_count(edition.work, cover_count)
  }

  state.editions.put(id, edition)
}

fn add_edition(by: Cataloger, request: Request, new: WithId<SentEdition>) -> Response {
  edition = new.record.value.parse()
  database.write(request, by.caller, (state, tx) => {
    if state.editions.has(new.id) { fail id_taken() }
    put_edition(edit state, new.id, edition)
    count_new_record(edit state, tx)
    Created(with_id(new.id, edition)).respond()
  })
}

fn show_edition(_: SignedIn<Text>, id: Id) -> WithId<Edition> {
  with_id(id, error.found(database.state().editions.get(id)))
}

fn show_by_isbn(_: SignedIn<Text>, isbn: Str) -> WithId<Edition> {
  state = database.state()
  id = edition_named(state, :isbn(isbn))
  with_id(id, state.edition(id))
}

fn list_editions(
  _: SignedIn<Text>,
  request: Request,
  id: Id,
  paging: Paging,
) -> Page<WithId<Edition>> {
  database.read(request, state => {
    if not state.works.has(id) { fail error.not_found() }
    editions = state.editions.all_with_key(it => it.work, id)
    Page.of(editions.page(paging.from, paging.limit, (key, edition) => with_id(key, edition)))
  })
}

// allow(mass-assignment): the operator may set every field.
fn correct_edition(
  operator: Operator,
  request: Request,
  id: Id,
  patch: Patch<SentEdition>,
) -> Response {
  database.write(request, operator, (state, tx) => {
    access.permit_operator(tx)
    edition = patch.applied_to(SentEdition.of(error.found(state.editions.get(id)))).parse()
    put_edition(edit state, id, edition)
    placeholders.review_work(edit state, edition.work, tx.now)
    http.json_of(200, with_id(id, edition))
  })
}
