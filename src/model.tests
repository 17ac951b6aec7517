// Compares the running server with a slow, plain model of the spec, after each of many random
// steps. The model shares no code with the server.
import json
import random { Rng }
import server/scenarios { Reply, TestClient, anonymous, wait }
import ./picture_builders { art }
import ./scenes {
  failure_of, get_cover, hash_of, judged_files, lose, merge, new_edition, new_library, new_series,
  new_supplier, new_work, numbered_isbn, operator, pin, rule_on, send_by_isbn, send_cover,
  set_isbns, with_server,
}

// Members, works, editions, files and ISBNs are numbers. The first two members are libraries.
const library_count = 2
const member_count = 4
const work_count = 3  // at first, since a new record takes the place of each one that's merged
const edition_count = 7
const file_count = 12
const isbn_count = 6

// The first two shapes have as many pixels as each other, and the tallest has the fewest.
fn width_of(file: Int) -> Int { [400, 600, 200, 600][file % 4] }
fn height_of(file: Int) -> Int { [600, 400, 700, 500][file % 4] }
fn pixels_of(file: Int) -> Int { width_of(file) * height_of(file) }
fn bytes_of(file: Int) -> List<u8> { art("{file}", u16(width_of(file)), u16(height_of(file))) }

const hashes: List<Text> = List.filled_by(file_count, file => hash_of(bytes_of(file)))

data Book { work: Int, language: Text = "eng", format: Text = "print", version: Text? = none }
data Upload { edition: Int, source: Int, file: Int }
data Decision { is_cleared: Bool, works: List<Int>? }

fn Upload.path(self) -> Text { "/library/covers/e{@edition}/m{@source}/{hashes[@file]}" }

data Library {
  borrows: Bool = true,
  any_language: Bool = false,
  any_format: Bool = false,
  min_width: Int = 50,
  min_height: Int = 50,
  favorites: List<Int> = [],
  banned: List<Int> = [],
  decisions: Map<Int, Decision> = Map(),  // by file
  pins: Map<Int, Int> = Map(),            // by edition
}

data Model {
  series: List<Text?> = ["a", "a", none],  // by work
  series_ids: List<Text> = ["a", "b"],
  merges: Map<Text, Text> = Map(),  // the id that each series or work was first merged into
  editions: List<Book> =
    List.filled_by(edition_count, edition => Book { work: edition % work_count }),
  isbn_editions: List<Int?> = List.filled(isbn_count, none),  // by ISBN
  uploads: List<Upload> = [],  // oldest first
  came_by: Map<Upload, Int> = Map(),  // the ISBN by which an upload was first sent
  judged: Set<Int> = Set(),
  lost: Set<Int> = Set(),  // the files that have gone from the disk since they were last sent
  libraries: List<Library> = List.filled(library_count, Library {}),
}

// Returns the id of the record that has this one's books, which may be itself.
fn Model.holder(self, id: Str) -> Text {
  if @merges.get(id) is some(into) { @holder(into) } else { id }
}

fn Model.merged_into(self, id: Str) -> Text? {
  if @merges.has(id) { @holder(id) } else { none }
}

fn Model.judge(edit self) {
  for a in copy @uploads {
    for b in copy @uploads {
      (one, other) = (@editions[a.edition].work, @editions[b.edition].work)
      in_one_series = @series[one] is some(series) and @series[other] == series
      if a.file == b.file and one != other and not in_one_series { @judged.add(a.file) }
    }
  }
}

fn Model.applies(self, decision: Decision, work: Int) -> Bool {
  named = decision.works else return true
  named.has(work) or (not decision.is_cleared and named.any(it => @holder("w{it}") == "w{work}"))
}

// Returns every reason for which the library may not show this upload for this edition.
fn Model.objections(self, library_number: Int, edition: Int, upload: Upload) -> List<Text> {
  (library, own, its) = (@libraries[library_number], @editions[edition], @editions[upload.edition])
  is_cleared = match library.decisions.get(upload.file) {
    some(decision) if @applies(decision, own.work) => some(decision.is_cleared)
    else => none
  }

  var found = List<Text>()
  if @judged.has(upload.file) and is_cleared != true { found.push("placeholder") }
  if is_cleared == false { found.push("blocked_file") }
  if library.banned.has(upload.source) { found.push("blocked_source") }
  if width_of(upload.file) < library.min_width or height_of(upload.file) < library.min_height {
    found.push("too_small")
  }

  if upload.edition == edition { return found }
  same_language = own.language == its.language and own.language != "und"
  if not library.borrows { found.push("no_borrowing") }
  if own.work != its.work { found.push("other_work") }
  if own.version != its.version { found.push("other_version") }
  if not (library.any_language or same_language) { found.push("other_language") }
  if not (library.any_format or own.format == its.format) { found.push("other_format") }
  found
}

fn Model.eligible(self, library: Int, edition: Int) -> List<Upload> {
  @uploads.filter(upload => @objections(library, edition, upload).is_empty())
}

fn Model.placeholder_share(self, source: Int) -> F64 {
  sent = @uploads.filter(upload => upload.source == source)
  F64(sent.count(upload => @judged.has(upload.file))) / F64(sent.size)
}

// The uploads that are still in the running, and the round in which each of the others went out.
data Contest { left: List<Upload>, lost_on: Map<Upload, Text> = Map() }

fn Contest.prefer(edit self, round: Str, is_better: fn(Upload) -> Bool) {
  if not @left.any(is_better) { return }
  for loser in @left.filter(it => not is_better(it)) { @lost_on[loser] = round }
  @left.retain(is_better)
}

// Leaves only the best of `uploads`, which are oldest first.
fn Model.contest(self, library_number: Int, edition: Int, uploads: [Upload]) -> Contest {
  (library, language) = (@libraries[library_number], @editions[edition].language)
  var contest = Contest { left: copy uploads }
  contest.prefer("edition", it => it.edition == edition)
  contest.prefer("pin", it => library.pins.get(edition) == it.file)
  contest.prefer("language", it => language != "und" and @editions[it.edition].language == language)
  most_pixels = contest.left.map(it => pixels_of(it.file)).max()
  contest.prefer("size", it => most_pixels == pixels_of(it.file))
  for source in library.favorites {
    contest.prefer("preferred_source", it => it.source == source)
  }

  least_share = contest.left.map(it => @placeholder_share(it.source)).min_by(share => share)
  contest.prefer("source_record", it => least_share == @placeholder_share(it.source))
  oldest = contest.left.first()
  contest.prefer("age", it => oldest == it)
  contest
}

fn Model.best(self, library: Int, edition: Int) -> Upload? {
  @contest(library, edition, @eligible(library, edition)).left.first()
}

// ## Steps, each of which is taken by both the model and the server

fn pick<T: Copy + Owned>(edit rng: Rng, choices: [T]) -> T { choices[rng.below(choices.size)] }

fn maybe(edit rng: Rng, count: Int) -> Int? {
  if rng.below(3) == 0 { rng.below(count) } else { none }
}

// Returns `size` different numbers below `count`, in any order.
fn some_of(edit rng: Rng, count: Int, size: Int) -> List<Int> {
  var numbers = List.filled_by(count, number => number)
  rng.shuffle(edit numbers)
  numbers.truncate(size)
  numbers
}

fn listed(prefix: Str, numbers: [Int]) -> List<Text> { numbers.map(number => "{prefix}{number}") }

fn Model.all_works(self) -> List<Int> { List.filled_by(@series.size, work => work) }

// These two mostly pick a record that hasn't been merged.
fn Model.pick_work(self, edit rng: Rng) -> Int {
  works = @all_works()
  pick(edit rng, works + works.filter(work => not @merges.has("w{work}")))
}

fn Model.pick_series(self, edit rng: Rng) -> Text {
  pick(edit rng, @series_ids + @series_ids.filter(id => not @merges.has(id)))
}

// Returns whether the reply should be a refusal because this record was merged, and expects that.
fn Model.is_refused_for(self, id: Str, reply: Reply) -> Bool {
  holder = @merged_into(id) else return false
  expect failure_of(reply) == (409, "merged") and reply.text_at("message").ends_with(" {holder}")
  true
}

// Gives the server the model's catalog, and returns the members.
fn Model.set_up(self) -> List<TestClient> {
  for series in @series_ids { new_series(series) }
  for work, series in @series { new_work("w{work}", series) }
  for edition, book in @editions { new_edition("e{edition}", "w{book.work}") }
  [new_library("m0"), new_library("m1"), new_supplier("m2"), new_supplier("m3")]
}

fn Model.upload(edit self, edit rng: Rng, members: [TestClient]) {
  // Most files go to their usual work, or they would all soon be placeholders.
  edition = rng.below(edition_count)
  usual = @editions[edition].work % work_count * 4 + rng.below(4)
  file = if rng.below(8) == 0 { rng.below(file_count) } else { usual }
  @send(Upload { edition, source: rng.below(member_count), file }, members)
}

fn Model.send(edit self, upload: Upload, members: [TestClient]) {
  // Half of the members use an ISBN where they can.
  (source, bytes) = (members[upload.source], bytes_of(upload.file))
  used = if upload.source % 2 == 0 { @isbn_editions.find(upload.edition) } else { none }
  reply = match used {
    some(isbn) => send_by_isbn(source, numbered_isbn(isbn).1, bytes)
    none => send_cover(source, "e{upload.edition}", bytes)
  }

  expect reply.status() == if @uploads.has(upload) { 200 } else { 201 }
  if used is some(isbn) and not @uploads.has(upload) { @came_by[upload] = isbn }
  expect reply.json_at("isbn") == json.encode(@came_by.get(upload).map(it => numbered_isbn(it).0))
  @uploads.push_unique(upload)
  @lost.retain(file => file != upload.file)
}

fn Model.lose_file(edit self, edit rng: Rng) {
  file = rng.choice(@uploads)?.file else return
  lose(bytes_of(file))
  @lost.add(file)
}

fn Model.withdraw(edit self, edit rng: Rng, members: [TestClient]) {
  if @uploads.is_empty() { return }
  Upload { edition, source, file } = @uploads.remove(rng.below(@uploads.size))
  @came_by.retain((upload, _) => @uploads.has(upload))
  path = "/editions/e{edition}/covers/m{source}/{hashes[file]}"
  expect members[source].delete(path).status() == 204
}

fn Model.correct_work(edit self, edit rng: Rng) {
  work = @pick_work(edit rng)
  series = if rng.below(4) > 0 { some(@pick_series(edit rng)) } else { none }
  reply = operator().patch("/works/w{work}", `{"series":` + json.encode(series) + "}")
  if series is some(id) and @is_refused_for(id, reply) { return }
  expect reply.status() == 200
  @series[work] = series
}

fn Model.correct_edition(edit self, edit rng: Rng) {
  edition = rng.below(edition_count)
  book = Book {
    work: if rng.below(2) == 0 { @pick_work(edit rng) } else { @editions[edition].work },
    language: pick<Text>(edit rng, ["eng", "eng", "fre", "und"]),
    format: pick<Text>(edit rng, ["print", "print", "audio"]),
    version: pick<Text?>(edit rng, [none, none, none, "abridged"]),
  }

  fields = json.object()
    .put("work", "w{book.work}")
    .put("language", book.language)
    .put("format", book.format)
    .put("version", book.version)
  reply = operator().patch("/editions/e{edition}", fields.finish())
  if @is_refused_for("w{book.work}", reply) { return }
  expect reply.status() == 200
  @editions[edition] = book
}

fn any_spelling(edit rng: Rng, isbn: Int) -> Text {
  (long, short) = numbered_isbn(isbn)
  pick<Text>(edit rng, [long, short, "{long[..3]}-{long[3..]}", "{short[..9]} {short[9..]}"])
}

fn Model.replace_isbns(edit self, edit rng: Rng) {
  edition = rng.below(edition_count)
  wanted = List.filled_by(rng.below(4), _ => rng.below(isbn_count))
  reply = set_isbns("e{edition}", wanted.map(isbn => any_spelling(edit rng, isbn)))
  others = wanted.filter_map(isbn => @isbn_editions[isbn]).filter(other => other != edition)
  if not others.is_empty() {
    expect failure_of(reply) == (409, "isbn_taken")
    expect others.any(other => reply.text_at("message").contains("e{other}"))
    return
  }

  taken_off =
    @came_by.values().filter(isbn => @isbn_editions[isbn] == edition and not wanted.has(isbn))
  if taken_off.min() is some(lowest) {
    expect failure_of(reply) == (409, "isbn_has_covers")
    expect reply.text_at("message").contains(numbered_isbn(lowest).0)
    return
  }

  expect reply.status() == 200
  for edit given_to in @isbn_editions {
    if given_to == edition { given_to = none }
  }

  for isbn in wanted { @isbn_editions[isbn] = edition }
}

// Returns whether `from` has just become a merged record. It has `size` books.
fn Model.try_merge(edit self, kind: Str, from: Str, into: Str, size: Int) -> Bool {
  reply = merge(kind, from, into)
  if from == into {
    expect reply.status() == 400
    return false
  }

  if @is_refused_for(into, reply) { return false }
  if @holder(from) != into and @is_refused_for(from, reply) { return false }
  expect reply.int_at("moved") == size
  if @merges.has(from) { return false }
  @merges[from] = into
  true
}

// A merge is one step, so nothing is judged until all of it is done.
fn Model.merge_series(edit self, from: Str, into: Str) {
  if not @try_merge("series", from, into, @series.count(series => series == from)) { return }
  for edit series in @series {
    if series == from { series = into }
  }

  id = "s{@series_ids.size}"
  new_series(id)
  @series_ids.push(id)
}

fn Model.merge_works(edit self, from: Int, into: Int) {
  size = @editions.count(book => book.work == from)
  if not @try_merge("works", "w{from}", "w{into}", size) { return }
  for edit book in @editions {
    if book.work == from { book.work = into }
  }

  new_work("w{@series.size}", @series[from])
  @series.push(@series[from])
}

fn Model.merge_any(edit self, edit rng: Rng) {
  if rng.below(2) == 0 {
    (from, into) = (@pick_series(edit rng), @pick_series(edit rng))
    @merge_series(from, into)
  } else {
    (from, into) = (@pick_work(edit rng), @pick_work(edit rng))
    @merge_works(from, into)
  }
}

fn Library.change_policy(edit self, edit rng: Rng, librarian: TestClient) {
  @borrows = rng.below(5) > 0
  @any_language = rng.below(2) == 0
  @any_format = rng.below(2) == 0
  @min_width = pick(edit rng, [50, 50, 400, 401])
  @min_height = pick(edit rng, [50, 50, 500, 501])
  (favorite_count, banned_count) = (rng.below(member_count + 1), pick(edit rng, [0, 0, 1, 2]))
  @favorites = some_of(edit rng, member_count, favorite_count)
  @banned = some_of(edit rng, member_count, banned_count)
  policy = json.object()
    .put("borrows", @borrows)
    .put("borrows_other_languages", @any_language)
    .put("borrows_other_formats", @any_format)
    .put("min_width", @min_width)
    .put("min_height", @min_height)
    .put("preferred_sources", listed("m", @favorites))
    .put("blocked_sources", listed("m", @banned))
  expect librarian.patch("/library/policy", policy.finish()).status() == 200
}

fn Model.decide(edit self, edit rng: Rng, library: Int, librarian: TestClient) {
  file = rng.below(file_count)
  works = maybe(edit rng, 2).map(extra => some_of(edit rng, @series.size, 1 + extra))
  decision = Decision { is_cleared: rng.below(4) > 0, works }
  ruling = json.object()
    .put("verdict", if decision.is_cleared { "cleared" } else { "blocked" })
    .put("works", works.map(it => listed("w", it)))
  is_allowed = @judged.has(file) or not decision.is_cleared
  expect rule_on(librarian, bytes_of(file), ruling.finish()).status()
    == if is_allowed { 200 } else { 409 }
  if is_allowed { @libraries[library].decisions[file] = decision }
}

fn Model.try_pin(edit self, edit rng: Rng, library: Int, librarian: TestClient) {
  if @uploads.is_empty() { return }
  (edition, file) = (rng.below(edition_count), pick(edit rng, @uploads).file)
  var pinned = copy self
  pinned.libraries[library].pins[edition] = file
  has_effect = pinned.best(library, edition)?.file == file
  expect pin(librarian, "e{edition}", bytes_of(file)).status() == if has_effect { 200 } else { 409 }
  if has_effect { self = pinned }
}

// Either library may try to remove a ruling or a pin that only the other has.
fn Model.remove_ruling(edit self, edit rng: Rng, library: Int, librarian: TestClient) {
  file = rng.choice(@libraries.flat_map(it => it.decisions.keys())) else return
  had_one = @libraries[library].decisions.swap_remove(file) is not none
  expect librarian.delete("/library/rulings/{hashes[file]}").status()
    == if had_one { 204 } else { 404 }
}

fn Model.remove_pin(edit self, edit rng: Rng, library: Int, librarian: TestClient) {
  edition = rng.choice(@libraries.flat_map(it => it.pins.keys())) else return
  had_one = @libraries[library].pins.swap_remove(edition) is not none
  expect librarian.delete("/library/pins/e{edition}").status() == if had_one { 204 } else { 404 }
}

// ## Comparing the two

fn Model.expect_label(self, label: json.Node, edition: Int, upload: Upload) {
  is_exact = upload.edition == edition
  expect label.at("match").text() == if is_exact { "exact" } else { "borrowed" }
  expect (label.at("caption").opt_text() is none) == is_exact
  expect label.at("edition").text() == "e{upload.edition}"
  expect label.at("language").text() == @editions[upload.edition].language
  expect label.at("source").text() == "m{upload.source}"
  expect label.at("file").text() == hashes[upload.file]
  expect label.at("width").int() == width_of(upload.file)
  expect label.at("height").int() == height_of(upload.file)
}

fn Model.expect_same_cover(self, library: Int, edition: Int) {
  reply = get_cover("m{library}", "e{edition}")
  label = anonymous().get("/libraries/m{library}/editions/e{edition}/label")
  best = @best(library, edition) else {
    expect reply.text_at("error") == "no_cover" and label.text_at("error") == "no_cover"
    return
  }

  @expect_label(json.parse(label.body).root(), edition, best)
  if @lost.has(best.file) {
    expect reply.status() == 503
    return
  }

  expect reply.bytes() == bytes_of(best.file)
  expect reply.header("cover-source") == "m{best.source}"
  expect reply.header("cover-edition") == "e{best.edition}"
  expect reply.header("cover-match") == if best.edition == edition { "exact" } else { "borrowed" }
  expect anonymous().get(label.text_at("image")).bytes() == bytes_of(best.file)
}

// Each edition's own routes are compared with the model, and these with those.
fn Model.expect_same_by_isbn(self, library: Int) {
  path = "/libraries/m{library}"
  entries = List.filled_by(isbn_count, isbn => numbered_isbn(isbn).1)
  page = anonymous().get("{path}/labels?isbns={entries.join(",")}")
  for isbn, entry in entries {
    label = anonymous().get("{path}/isbns/{entry}/label")
    cover = anonymous().get("{path}/isbns/{entry}/cover")
    edition = @isbn_editions[isbn] else {
      for reply in [label, cover] { expect failure_of(reply) == (404, "unknown_isbn") }
      expect page.text_at("items.{isbn}.error") == "unknown_isbn"
      continue
    }

    expect label.body == anonymous().get("{path}/editions/e{edition}/label").body
    expect cover.bytes() == get_cover("m{library}", "e{edition}").bytes()
    expect page.text_at("items.{isbn}.edition") == "e{edition}"
    expect (page.json_at("items.{isbn}.label"), page.json_at("items.{isbn}.error"))
      == if label.status() == 200 { (label.body, "null") } else { ("null", `"no_cover"`) }
  }
}

fn Model.expect_same_explanation(self, library: Int, edition: Int, librarian: TestClient) {
  reply = json.parse(librarian.get("/library/explanations/e{edition}").body)
  var unlisted = @uploads.filter(it => @editions[it.edition].work == @editions[edition].work)
  expect reply.at("total").int() == unlisted.size
  match @best(library, edition) {
    some(best) => @expect_label(reply.at("chosen"), edition, best)
    none => expect reply.at("chosen").json() == "null"
  }

  var eligible = @eligible(library, edition)
  lost_on = @contest(library, edition, eligible).lost_on
  for entry in reply.at("covers").items() {
    upload = unlisted.remove(unlisted.find_where(it => is_about(entry, it)) else panic("unknown"))
    @expect_label(entry, edition, upload)
    expect entry.at("image").text() == upload.path()
    (outcome, reason) = (entry.at("outcome").text(), entry.at("reason").text())
    if eligible.is_empty() {
      expect outcome == "refused" and @objections(library, edition, upload).has(reason)
      continue
    }

    // The eligible covers come first, and each is the best of those that are left.
    expect @contest(library, edition, eligible).left == [upload]
    eligible.retain(it => it != upload)
    expect (outcome, reason) == match lost_on.get(upload) {
      some(round) => ("outranked", round)
      none => ("chosen", if upload.edition == edition { "best_exact" } else { "best_borrowed" })
    }
  }

  expect unlisted.is_empty()
}

fn is_about(entry: json.Node, upload: Upload) -> Bool {
  entry.at("edition").text() == "e{upload.edition}"
    and entry.at("source").text() == "m{upload.source}"
    and entry.at("file").text() == hashes[upload.file]
}

fn Model.expect_same_preview(self, library: Int, upload: Upload, librarian: TestClient) {
  reply = librarian.get(upload.path())
  if not @uploads.has(upload) {
    expect failure_of(reply) == (404, "not_found")
  } else if @objections(library, upload.edition, upload).has("placeholder") {
    expect failure_of(reply) == (404, "placeholder")
  } else if @lost.has(upload.file) {
    expect reply.status() == 503
  } else {
    expect reply.status() == 200 and reply.bytes() == bytes_of(upload.file)
  }
}

// Looks at every cover, and at the paths that differ from the newest one's in one part.
fn Model.expect_same_previews(self, library: Int, librarian: TestClient) {
  newest = @uploads.last() else return
  neighbors = [
    Upload { ..newest, edition: (newest.edition + work_count) % edition_count },
    Upload { ..newest, source: (newest.source + 1) % member_count },
    Upload { ..newest, file: (newest.file + 1) % file_count },
  ]

  for upload in @uploads + neighbors { @expect_same_preview(library, upload, librarian) }
}

fn Model.expect_same_judgments(self) {
  expect judged_files() == @judged.map(file => hashes[file]).sorted()

  members = operator().get("/members")
  for source in 0..member_count {
    sent = @uploads.filter(upload => upload.source == source)
    expect members.int_at("items.{source}.covers") == sent.size
    expect members.int_at("items.{source}.placeholders") == sent.count(it => @judged.has(it.file))
  }
}

fn Model.expect_same_catalog(self) {
  for work, series in @series {
    stored = operator().get("/works/w{work}")
    expect stored.json_at("series") == json.encode(series)
    expect stored.json_at("merged_into") == json.encode(@merged_into("w{work}"))
  }

  for id in @series_ids {
    expect operator().get("/series/{id}").json_at("merged_into") == json.encode(@merged_into(id))
  }

  for edition, book in @editions {
    stored = operator().get("/editions/e{edition}")
    expect stored.text_at("work") == "w{book.work}" and stored.text_at("language") == book.language
    expect stored.text_at("format") == book.format
    expect stored.json_at("version") == json.encode(book.version)
    held = List.filled_by(isbn_count, isbn => isbn).filter(isbn => @isbn_editions[isbn] == edition)
    expect stored.json_at("isbns") == json.encode(held.map(isbn => numbered_isbn(isbn).0))
  }
}

fn Model.expect_same(self, members: [TestClient]) {
  // These come first, so that the rest would notice if looking changed anything.
  for asker in 0..library_count { @expect_same_previews(asker, members[asker]) }
  @expect_same_catalog()
  @expect_same_judgments()
  for asker in 0..library_count {
    @expect_same_by_isbn(asker)
    for edition in 0..edition_count {
      @expect_same_cover(asker, edition)
      @expect_same_explanation(asker, edition, members[asker])
    }
  }
}

test "every library is served and told what the model says, after every step" with scenarios {
  set_time_limit(120s)
  var rng = random.new(u64(each(0..8))), model = Model {}
  with_server(() => {
    members = model.set_up()
    for _ in 0..170 {
      wait(10ms)  // so that no two uploads have the same time
      library = rng.below(library_count)
      match rng.below(33) {
        0..=9 => model.upload(edit rng, members)
        10 | 11 => model.withdraw(edit rng, members)
        12 => model.correct_work(edit rng)
        13 | 14 => model.correct_edition(edit rng)
        15 | 16 => model.libraries[library].change_policy(edit rng, members[library])
        17..=19 => model.decide(edit rng, library, members[library])
        20 => model.remove_ruling(edit rng, library, members[library])
        21..=24 => model.try_pin(edit rng, library, members[library])
        25..=27 => model.merge_any(edit rng)
        28 => model.lose_file(edit rng)
        29..=31 => model.replace_isbns(edit rng)
        else => model.remove_pin(edit rng, library, members[library])
      }

      model.judge()
      model.expect_same(members)
    }
  })
}

test "however the works are grouped, a merge judges just what it leaves on unrelated books"
    with scenarios {
  set_time_limit(120s)
  var model = Model { series: List.filled_by(work_count, _ => each<Text?>("a", "b", none)) }
  with_server(() => {
    // There's a file for each set of works, and it's on all of their editions.
    members = model.set_up()
    for file in 1..(1 << work_count) {
      for edition in 0..edition_count {
        if ((file >> model.editions[edition].work) & 1) == 0 { continue }
        wait(10ms)
        model.send(Upload { edition, source: edition % member_count, file }, members)
      }
    }

    model.judge()
    if each(true, false) { model.merge_series("a", "b") } else { model.merge_works(0, 1) }
    model.judge()
    model.expect_same(members)
  })
}

test "however works are merged, a block follows the one that it names, and a clearance doesn't"
    with scenarios {
  set_time_limit(120s)
  (verdict, series) = each<(Text, Text?)>(("blocked", "a"), ("cleared", none))
  var model = Model { series: List.filled(work_count, series) }
  with_server(() => {
    // Each file is on every work, and the first library rules on it for one of them.
    members = model.set_up()
    for work in 0..work_count {
      for edition in 0..work_count {
        wait(10ms)
        model.send(Upload { edition, source: 2, file: work }, members)
      }

      ruling = json.object().put("verdict", verdict).put("works", listed("w", [work]))
      expect rule_on(members[0], bytes_of(work), ruling.finish()).status() == 200
      model.libraries[0].decisions[work] = Decision {
        is_cleared: verdict == "cleared",
        works: [work],
      }
    }

    model.judge()
    model.merge_works(0, 1)
    model.merge_works(each(0..work_count), each(0..work_count))
    model.expect_same(members)
  })
}
