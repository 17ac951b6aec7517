// The stored data, and the rules that every change to it has to follow.
import error
import json { Json }
import server/attachments { File }
import server/saved_state { Tx }
import server/store
import ./integrity {
  has_isbn, has_no_stray_covers, has_sound_merges, has_unique_isbns, is_sound, judges_fairly,
  keeps_blocks,
}
import ./isbns { Isbn }
import ./names { FileHash, Id, Title }
import ./pictures { Picture }
import ./policies { Policy, Ruling }
import ./records { Edition, Series, Work }

const max_records_per_member = 2_000_000
const max_rulings_per_library = 100_000
const max_editions_per_work = 5_000
const max_covers_per_work = 20_000  // One request may have to weigh them all.
const max_covers_per_edition_and_source = 10

pub const supplier_role = 0
pub const librarian_role = 1
pub const operator_role = 2

pub table MemberKind | role: Int {
  supplier           | supplier_role
  library            | librarian_role
}

pub MemberKind is Json

pub data Member { name: Title, kind: MemberKind }

// A key acts for its member. `holder` says which person or system was given it.
pub data ApiKey { holder: Title, hash: Text }

pub data ApiKeyIndexes { hash: store.Index<Text> }

pub ApiKeyIndexes is store.Indexes<(Text, Text), ApiKey> {
  fn add_keys(edit self, _id: (Text, Text), key: ApiKey) { @hash.add_unique(key.hash) }
}

pub data WorkIndexes { series: store.Index<Text> }

pub WorkIndexes is store.Indexes<Text, Work> {
  fn add_keys(edit self, _id: Text, work: Work) {
    if work.series is some(series) { @series.add(series) }
  }
}

pub data EditionIndexes { work: store.Index<Text>, isbn: store.Index<Isbn> }

pub EditionIndexes is store.Indexes<Text, Edition> {
  fn add_keys(edit self, _id: Text, edition: Edition) {
    claim every work: Text {
      @work.has(work) == ((old @work).has(work) or work == edition.work)
    }

    claim every isbn: Isbn {
      @isbn.has(isbn) == ((old @isbn).has(isbn) or edition.isbns.has(isbn))
    }

    @work.add(edition.work)
    for isbn in edition.isbns { @isbn.add_unique(isbn) }
  }
}

pub data HolderIndexes { holder: store.Index<Text> }

pub HolderIndexes is store.Indexes<Text, Id> {
  fn add_keys(edit self, _merged: Text, holder: Id) { @holder.add(holder) }
}

// For each record that has been merged, its holder, which is the one that has its books now.
pub type Holders = store.Table<Text, Id, store.InMemory, HolderIndexes>

// A cover's edition, the member that uploaded it, and its file's hash.
pub type CoverKey = (Text, Text, Text)

// `isbn` is the one by which it was first uploaded, if any. `unmoved_file` is none once the server
// has started, which moves it to `State.files`.
pub data Cover {
  picture: Picture,
  uploaded_at: Moment,
  isbn: Isbn? = none,
  unmoved_file: File? = none,
}

pub Cover is store.Row {
  version = 2
  fn upgrade(take old: CoverV1) -> Cover {
    Cover { picture: old.picture, uploaded_at: old.uploaded_at, unmoved_file: old.file }
  }
}

data CoverV1 { file: File, picture: Picture, uploaded_at: Moment }
pub CoverV1 is store.Row

pub data CoverIndexes { file: store.Index<Text> }

pub CoverIndexes is store.Indexes<CoverKey, Cover> {
  fn add_keys(edit self, key: CoverKey, _cover: Cover) { @file.add(key.2) }
}

// The one copy on disk that all of a file's covers share, and the member that it counts against.
pub data StoredFile { file: File, owner: Text }

// Why a file is a placeholder: the two unrelated editions on which it was first seen.
pub data Judgment { judged_at: Moment, editions: (Text, Text) }

// How many covers a source has now, and how many of those are placeholders.
pub data TrackRecord { covers: Int = 0, placeholders: Int = 0 } where 0 <= placeholders <= covers

pub type State {
  pub members: store.Table<Text, Member> = store.Table(),
  // by member and id
  pub keys: store.Table<(Text, Text), ApiKey, store.InMemory, ApiKeyIndexes> = store.Table(),

  pub series: store.Table<Text, Series> = store.Table(),
  pub works: store.Table<Text, Work, store.InMemory, WorkIndexes> = store.Table(),
  pub editions: store.Table<Text, Edition, store.InMemory, EditionIndexes> = store.Table(),
  pub records_added: store.Table<Text, Size> = store.Table(),  // by member
  pub series_holders: Holders = store.Table(),
  pub work_holders: Holders = store.Table(),

  pub covers: store.Table<CoverKey, Cover, store.InMemory, CoverIndexes> = store.Table(),
  pub files: store.Table<Text, StoredFile> = store.Table(),           // by hash
  pub cover_counts: store.Table<Text, Size> = store.Table(),          // by work
  pub placeholders: store.Table<Text, Judgment> = store.Table(),      // by file
  pub track_records: store.Table<Text, TrackRecord> = store.Table(),  // by source

  // Each of these rows belongs to the library that its key begins with.
  pub policies: store.Table<Text, Policy> = store.Table(),
  pub rulings: store.Table<(Text, Text), Ruling> = store.Table(),  // by library and file
  pub pins: store.Table<(Text, Text), FileHash> = store.Table(),   // by library and edition
}

pub State is store.Tables

pub const database = saved_state.Database<State>.new()

// These two are for an id that another row holds.
pub fn State.edition(self, id: Str) -> Edition {
  @editions.get(id) else panic("an edition is never removed")
}

pub fn State.work(self, id: Str) -> Work { @works.get(id) else panic("a work is never removed") }

// This is for the hash in a cover's key.
pub fn State.file(self, hash: Str) -> File {
  claim result.sha256 == hash

  stored = @files.get(hash) else panic("a file is kept while a cover has it")
  if stored.file.sha256 != hash { panic("a file is kept under its own hash") }
  stored.file
}

pub fn State.editions_of(self, work: Str) -> List<Text> {
  claim every id in result { @editions.row(id)?.work == work }
  claim every id: Text {
    if @editions.row(id)?.work == work { result.has(id) }
  }

  @editions.all_with_key(it => it.work, work).keys()
}

pub fn State.edition_with(self, isbn: Isbn) -> Text? {
  claim every id: Text { has_isbn(self, id, isbn) == (result == id) }

  (id, _) = try @editions.find(it => it.isbn, isbn)
  id
}

pub fn State.covers_of(self, edition: Str) -> List<CoverKey> {
  claim every key in result { @covers.has(key) and key.0 == edition }
  claim every key: CoverKey {
    if @covers.has(key) and key.0 == edition { result.has(key) }
  }

  claim result.all_distinct(key => key)

  @covers.all().under(edition).keys()
}

pub fn State.adjust_cover_count(edit self, work: Str, by: Int) {
  @cover_counts.put(work, (@cover_counts.get(work) else 0) + by)
}

pub fn State.policy(self, library: Str) -> Policy { @policies.get(library) else Policy {} }

pub fn State.track_record(self, source: Str) -> TrackRecord {
  @track_records.get(source) else TrackRecord {}
}

pub fn State.adjust_track_record(edit self, source: Str, covers: Int = 0, placeholders: Int = 0) {
  so_far = @track_record(source)
  @track_records.put(source, TrackRecord {
    covers: so_far.covers + covers,
    placeholders: so_far.placeholders + placeholders,
  })
}

pub State is saved_state.Stored {
  keeps_files = true

  // A key may be revoked while a request that used it is still arriving.
  fn check_caller(self, user: saved_state.AppUser, _now: Moment) {
    hash = user.key_hash else return
    if @keys.find(it => it.hash, hash) is none { fail error.new(401, code: "key_revoked") }
  }

  // Each rule with a `proved require` is proved for every route, as well as checked at every
  // change.
  fn rules(before: State, after: State, edit tx: Tx) {
    // A new table won't compile until it's listed here.
    State {
      members,
      keys,
      series,
      works,
      editions,
      records_added,
      series_holders,
      work_holders,
      covers,
      files,
      cover_counts,
      placeholders,
      track_records,
      policies,
      rulings,
      pins,
    } = after

    is_operator = tx.role == operator_role

    same_members = is_unchanged(members, before.members) and is_unchanged(keys, before.keys)
    kept_members =
      tx.keeps_rule("only the operator admits members and issues keys", is_operator or same_members)
    proved require kept_members

    only_new_records = series.all_old_rows(before.series, _ => false)
      and works.all_old_rows(before.works, _ => false)
      and editions.all_old_rows(before.editions, _ => false)
    kept_records =
      tx.keeps_rule("only the operator corrects a record", is_operator or only_new_records)
    proved require kept_records

    same_holders = is_unchanged(series_holders, before.series_holders)
      and is_unchanged(work_holders, before.work_holders)
    kept_holders = tx.keeps_rule("only the operator merges records", is_operator or same_holders)
    proved require kept_holders

    // No request can make a change that has no caller. package.stet and a claim in main.stet see to
    // that.
    is_upgrade = tx.caller_id == ""
    only_own_covers = covers.all_changes(before.covers, ((_, source, _), was, cover) => {
      source == tx.user_id
        or (is_operator and cover is none)
        or (is_upgrade and was is some(it) and cover == Cover { ..it, unmoved_file: none })
    })

    kept_covers =
      tx.keeps_rule("a cover is its uploader's, though the operator may remove it", only_own_covers)
    proved require kept_covers

    only_true_files = files.all_changes(before.files, (hash, _, stored) => match stored {
      some(it) => it.file.sha256 == hash
      none => covers.count_by(it => it.file, hash) == 0
    })

    kept_files =
      tx.keeps_rule("a file is kept under its own hash, while a cover has it", only_true_files)
    proved require kept_files

    only_new_judgments = placeholders.all_old_rows(before.placeholders, _ => false)
    kept_judgments = tx.keeps_rule("a judgment is never changed or removed", only_new_judgments)
    proved require kept_judgments

    only_own_overrides = policies.all_changes(before.policies, (id, _, _) => id == tx.user_id)
      and rulings.all_changes(before.rulings, ((id, _), _, _) => id == tx.user_id)
      and pins.all_changes(before.pins, ((id, _), _, _) => id == tx.user_id)
    kept_overrides =
      tx.keeps_rule("only a library changes its policy and overrides", only_own_overrides)
    proved require kept_overrides

    same_shared = same_members
      and same_holders
      and is_unchanged(series, before.series)
      and is_unchanged(works, before.works)
      and is_unchanged(editions, before.editions)
      and is_unchanged(records_added, before.records_added)
      and is_unchanged(covers, before.covers)
      and is_unchanged(files, before.files)
      and is_unchanged(cover_counts, before.cover_counts)
      and is_unchanged(placeholders, before.placeholders)
      and is_unchanged(track_records, before.track_records)
    same_overrides = is_unchanged(policies, before.policies)
      and is_unchanged(rulings, before.rulings)
      and is_unchanged(pins, before.pins)
    kept_shared =
      tx.keeps_rule("an override changes nothing that's shared", same_overrides or same_shared)
    proved require kept_shared

    // These are about rows that a change doesn't read, so they're only proved. The `if` leaves out
    // the tests that break a rule on purpose, since package.stet lets no route skip a proof.
    if not tx.skips_proof {
      proved require if is_sound(before) { is_sound(after) }
      proved require if is_sound(before) { judges_fairly(before, after) }
      proved require if has_unique_isbns(before) { has_unique_isbns(after) }
      proved require if has_no_stray_covers(before) { has_no_stray_covers(after) }
      proved require if has_sound_merges(before) { has_sound_merges(after) }
      proved require if has_sound_merges(before) { keeps_blocks(before, after) }
    }

    // A request may break the rules below. They have messages, so it then gets 409.
    tx.guard_rule(
      "a member's records are within the quota",
      records_added.all_new_values(
        before.records_added,
        count => count,
        count => count <= max_records_per_member,
      ),
      message: "You have added too many records.",
    )

    tx.guard_rule(
      "a library's rulings are within the quota",
      rulings.count_under(tx.user_id) <= max_rulings_per_library,
      message: "You have too many rulings.",
    )

    tx.guard_rule(
      "a work's editions are within the limit",
      editions.all_new_values(
        before.editions,
        edition => edition.work,
        work => editions.count_by(it => it.work, work) <= max_editions_per_work,
      ),
      message: "That work has too many editions.",
    )

    tx.guard_rule(
      "a source's covers for an edition are within the limit",
      covers.all_changes(before.covers, ((edition, source, _), _, _) => {
        covers.count_under((edition, source)) <= max_covers_per_edition_and_source
      }),
      message: "You have too many covers for that edition.",
    )

    tx.guard_rule(
      "a work's covers are within the limit",
      cover_counts.all_new_values(
        before.cover_counts,
        count => count,
        count => count <= max_covers_per_work,
      ),
      message: "That work has too many covers.",
    )
  }
}

fn is_unchanged<K: store.SavedKey, V: Copy + Owned + Equal, By: store.Indexes<K, V>>(
  after: store.Table<K, V, store.InMemory, By>,
  before: store.Table<K, V, store.InMemory, By>,
) -> Bool {
  after.all_changes(before, (_, _, _) => false)
}
