// Compares the running server with a slow, plain model of the spec, after each of many random
// steps. The model shares no code with the server.
import json
import random { Rng }
import server/scenarios { TestClient, wait }
import ./scenes {
  art, get_cover, hash_of, new_edition, new_library, new_series, new_supplier, new_work, operator,
  pin, rule_on, send_cover, with_server,
}

// Members, works, editions and files are numbers. The first two members are libraries.
const library_count = 2
const member_count = 3
const work_count = 3
const edition_count = 7
const file_count = 12

fn height_of(file: Int) -> Int { [600, 600, 300, 900][file % 4] }
fn bytes_of(file: Int) -> List<u8> { art("{file}", height: u16(height_of(file))) }

data Book { work: Int, language: Text = "eng", format: Text = "print", version: Text? = none }
data Upload { edition: Int, source: Int, file: Int }
data Decision { is_cleared: Bool, work: Int? }

data Library {
  borrows: Bool = true,
  any_language: Bool = false,
  any_format: Bool = false,
  min_height: Int = 50,
  favorite: Int? = none,
  banned: Int? = none,
  decisions: Map<Int, Decision> = Map(),  // by file
  pins: Map<Int, Int> = Map(),            // by edition
}

data Model {
  series: List<Text?> = ["a", "a", none],  // by work
  editions: List<Book> =
    List.filled_by(edition_count, edition => Book { work: edition % work_count }),
  uploads: List<Upload> = [],  // oldest first
  judged: Set<Int> = Set(),
  libraries: List<Library> = List.filled(library_count, Library {}),
}

fn Model.judge(edit self) {
  for a in copy @uploads {
    for b in copy @uploads {
      (one, other) = (@editions[a.edition].work, @editions[b.edition].work)
      in_one_series = @series[one] is some(series) and @series[other] == series
      if a.file == b.file and one != other and not in_one_series { @judged.add(a.file) }
    }
  }
}

fn Model.is_eligible(self, library: Library, edition: Int, upload: Upload) -> Bool {
  (own, its) = (@editions[edition], @editions[upload.edition])
  is_cleared = match library.decisions.get(upload.file) {
    some(decision) if decision.work is none or decision.work == own.work =>
      some(decision.is_cleared)
    else => none
  }

  is_safe = library.borrows
    and own.work == its.work
    and own.version == its.version
    and (library.any_language or (own.language == its.language and own.language != "und"))
    and (library.any_format or own.format == its.format)
  (is_cleared else (not @judged.has(upload.file)))
    and library.banned != upload.source
    and height_of(upload.file) >= library.min_height
    and (upload.edition == edition or is_safe)
}

fn Model.placeholder_share(self, source: Int) -> F64 {
  sent = @uploads.filter(upload => upload.source == source)
  F64(sent.count(upload => @judged.has(upload.file))) / F64(sent.size)
}

fn prefer(edit uploads: List<Upload>, is_better: fn(Upload) -> Bool) {
  if uploads.any(is_better) { uploads.retain(is_better) }
}

fn Model.best(self, library_number: Int, edition: Int) -> Upload? {
  (library, language) = (@libraries[library_number], @editions[edition].language)
  var left = @uploads.filter(upload => @is_eligible(library, edition, upload))
  prefer(edit left, it => it.edition == edition)
  prefer(edit left, it => library.pins.get(edition) == it.file)
  prefer(edit left, it => language != "und" and @editions[it.edition].language == language)
  tallest = try left.map(it => height_of(it.file)).max()
  prefer(edit left, it => height_of(it.file) == tallest)
  prefer(edit left, it => library.favorite == it.source)
  left.min_by(it => @placeholder_share(it.source))
}

// ## Steps, each of which is taken by both the model and the server

fn pick<T: Copy + Owned>(edit rng: Rng, choices: [T]) -> T { choices[rng.below(choices.size)] }

fn maybe(edit rng: Rng, count: Int) -> Int? {
  if rng.below(3) == 0 { rng.below(count) } else { none }
}

fn listed(prefix: Str, number: Int?) -> List<Text> {
  if number is some(n) { ["{prefix}{n}"] } else { [] }
}

fn Model.upload(edit self, edit rng: Rng, members: [TestClient]) {
  // Most files go to their usual work, or they would all soon be placeholders.
  edition = rng.below(edition_count)
  usual = @editions[edition].work * 4 + rng.below(4)
  file = if rng.below(8) == 0 { rng.below(file_count) } else { usual }
  upload = Upload { edition, source: rng.below(member_count), file }
  status = send_cover(members[upload.source], "e{edition}", bytes_of(file)).status()
  expect status == if @uploads.has(upload) { 200 } else { 201 }
  @uploads.push_unique(upload)
}

fn Model.withdraw(edit self, edit rng: Rng, members: [TestClient]) {
  if @uploads.is_empty() { return }
  Upload { edition, source, file } = @uploads.remove(rng.below(@uploads.size))
  path = "/editions/e{edition}/covers/m{source}/{hash_of(bytes_of(file))}"
  expect members[source].delete(path).status() == 204
}

fn Model.correct_work(edit self, edit rng: Rng) {
  (work, series) = (rng.below(work_count), pick<Text?>(edit rng, ["a", "a", "b", none]))
  expect operator().patch("/works/w{work}", `{"series":` + json.encode(series) + "}").status()
    == 200
  @series[work] = series
}

fn Model.correct_edition(edit self, edit rng: Rng) {
  edition = rng.below(edition_count)
  book = Book {
    work: maybe(edit rng, work_count) else @editions[edition].work,
    language: pick<Text>(edit rng, ["eng", "eng", "fre", "und"]),
    format: pick<Text>(edit rng, ["print", "print", "audio"]),
    version: pick<Text?>(edit rng, [none, none, none, "abridged"]),
  }

  fields = json.object()
    .put("work", "w{book.work}")
    .put("language", book.language)
    .put("format", book.format)
    .put("version", book.version)
  expect operator().patch("/editions/e{edition}", fields.finish()).status() == 200
  @editions[edition] = book
}

fn Library.change_policy(edit self, edit rng: Rng, librarian: TestClient) {
  @borrows = rng.below(5) > 0
  @any_language = rng.below(2) == 0
  @any_format = rng.below(2) == 0
  @min_height = pick(edit rng, [50, 50, 600])
  @favorite = maybe(edit rng, member_count)
  @banned = maybe(edit rng, member_count)
  policy = json.object()
    .put("borrows", @borrows)
    .put("borrows_other_languages", @any_language)
    .put("borrows_other_formats", @any_format)
    .put("min_height", @min_height)
    .put("preferred_sources", listed("m", @favorite))
    .put("blocked_sources", listed("m", @banned))
  expect librarian.patch("/library/policy", policy.finish()).status() == 200
}

fn Model.decide(edit self, edit rng: Rng, library: Int, librarian: TestClient) {
  file = rng.below(file_count)
  decision = Decision { is_cleared: rng.below(4) > 0, work: maybe(edit rng, work_count) }
  works = decision.work.map(work => listed("w", work))
  ruling = json.object()
    .put("verdict", if decision.is_cleared { "cleared" } else { "blocked" })
    .put("works", works)
  is_allowed = @judged.has(file) or not decision.is_cleared
  expect rule_on(librarian, bytes_of(file), ruling.finish()).status()
    == if is_allowed { 200 } else { 409 }
  if is_allowed { @libraries[library].decisions[file] = decision }
}

fn Model.try_pin(edit self, edit rng: Rng, library: Int, librarian: TestClient) {
  if @uploads.is_empty() { return }
  (edition, file) = (rng.below(edition_count), pick(edit rng, @uploads).file)
  var pinned = copy self
  pinned.libraries[library].pins[edition] = file
  has_effect = pinned.best(library, edition)?.file == file
  expect pin(librarian, "e{edition}", bytes_of(file)).status() == if has_effect { 200 } else { 409 }
  if has_effect { self = pinned }
}

fn Model.expect_same_covers(self) {
  for library in 0..library_count {
    for edition in 0..edition_count {
      reply = get_cover("m{library}", "e{edition}")
      best = @best(library, edition) else {
        expect reply.text_at("error") == "no_cover"
        continue
      }

      expect reply.bytes() == bytes_of(best.file)
      expect reply.header("cover-source") == "m{best.source}"
      expect reply.header("cover-edition") == "e{best.edition}"
      expect reply.header("cover-match")
        == if best.edition == edition { "exact" } else { "borrowed" }
    }
  }
}

test "every library is served what the model says, after every step" with scenarios {
  set_time_limit(120s)
  var rng = random.new(u64(each(0..8))), model = Model {}
  with_server(() => {
    members = [new_library("m0"), new_library("m1"), new_supplier("m2")]
    for series in ["a", "b"] { new_series(series) }
    for work, series in model.series { new_work("w{work}", series) }
    for edition, book in model.editions { new_edition("e{edition}", "w{book.work}") }

    for _ in 0..120 {
      wait(10ms)  // so that no two uploads have the same time
      library = rng.below(library_count)
      match rng.below(20) {
        0..=7 => model.upload(edit rng, members)
        8 | 9 => model.withdraw(edit rng, members)
        10 => model.correct_work(edit rng)
        11 | 12 => model.correct_edition(edit rng)
        13 | 14 => model.libraries[library].change_policy(edit rng, members[library])
        15..=17 => model.decide(edit rng, library, members[library])
        else => model.try_pin(edit rng, library, members[library])
      }

      model.judge()
      model.expect_same_covers()
    }
  })
}
