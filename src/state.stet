// The stored data, and the rules that every change to it has to follow.
import error
import json { Json }
import server/attachments { File }
import server/saved_state { Tx }
import server/store
import ./integrity { has_isbn, keeps_invariants }
import ./isbns { Isbn }
import ./limits
import ./names { FileHash, Id, Title }
import ./permissions
import ./pictures { Picture }
import ./policies { Policy, Ruling }
import ./records { Edition, Series, Work }

pub const supplier_role = 0
pub const librarian_role = 1
pub const operator_role = 2

pub table MemberKind | role: Int {
  supplier           | supplier_role
  library            | librarian_role
}

pub MemberKind is Json

pub data Member { name: Title, kind: MemberKind }

// A key acts for its member. `holder` says which person or system was given it.
pub data ApiKey { holder: Title, hash: Text }

pub data ApiKeyIndexes { hash: store.Index<Text> }

pub ApiKeyIndexes is store.Indexes<(Text, Text), ApiKey> {
  fn add_keys(edit self, _id: (Text, Text), key: ApiKey) { @hash.add_unique(key.hash) }
}

pub data WorkIndexes { series: store.Index<Text> }

pub WorkIndexes is store.Indexes<Text, Work> {
  fn add_keys(edit self, _id: Text, work: Work) {
    if work.series is some(series) { @series.add(series) }
  }
}

pub data EditionIndexes { work: store.Index<Text>, isbn: store.Index<Isbn> }

pub EditionIndexes is store.Indexes<Text, Edition> {
  fn add_keys(edit self, _id: Text, edition: Edition) {
    claim every work: Text {
      @work.has(work) == ((old @work).has(work) or work == edition.work)
    }

    claim every isbn: Isbn {
      @isbn.has(isbn) == ((old @isbn).has(isbn) or edition.isbns.has(isbn))
    }

    @work.add(edition.work)
    for isbn in edition.isbns { @isbn.add_unique(isbn) }
  }
}

pub data HolderIndexes { holder: store.Index<Text> }

pub HolderIndexes is store.Indexes<Text, Id> {
  fn add_keys(edit self, _merged: Text, holder: Id) { @holder.add(holder) }
}

// For each record that has been merged, its holder, which is the one that has its books now.
pub type Holders = store.Table<Text, Id, store.InMemory, HolderIndexes>

// A cover's edition, the member that uploaded it, and its file's hash.
pub type CoverKey = (Text, Text, Text)

// `isbn` is the one by which it was first uploaded, if any. `unmoved_file` is none once the server
// has started, which moves it to `State.files`.
pub data Cover {
  picture: Picture,
  uploaded_at: Moment,
  isbn: Isbn? = none,
  unmoved_file: File? = none,
}

pub Cover is store.Row {
  version = 2
  fn upgrade(take old: CoverV1) -> Cover {
    Cover { picture: old.picture, uploaded_at: old.uploaded_at, unmoved_file: old.file }
  }
}

data CoverV1 { file: File, picture: Picture, uploaded_at: Moment }
pub CoverV1 is store.Row

pub data CoverIndexes { file: store.Index<Text> }

pub CoverIndexes is store.Indexes<CoverKey, Cover> {
  fn add_keys(edit self, key: CoverKey, _cover: Cover) { @file.add(key.2) }
}

// The one copy on disk that all of a file's covers share, and the member that it counts against.
pub data StoredFile { file: File, owner: Text }

// Why a file is a placeholder: the two unrelated editions on which it was first seen.
pub data Judgment { judged_at: Moment, editions: (Text, Text) }

// How many covers a source has now, and how many of those are placeholders.
pub data TrackRecord { covers: Int = 0, placeholders: Int = 0 } where 0 <= placeholders <= covers

pub type State {
  pub members: store.Table<Text, Member> = store.Table(),
  // by member and id
  pub keys: store.Table<(Text, Text), ApiKey, store.InMemory, ApiKeyIndexes> = store.Table(),

  pub series: store.Table<Text, Series> = store.Table(),
  pub works: store.Table<Text, Work, store.InMemory, WorkIndexes> = store.Table(),
  pub editions: store.Table<Text, Edition, store.InMemory, EditionIndexes> = store.Table(),
  pub records_added: store.Table<Text, Size> = store.Table(),  // by member
  pub series_holders: Holders = store.Table(),
  pub work_holders: Holders = store.Table(),

  pub covers: store.Table<CoverKey, Cover, store.InMemory, CoverIndexes> = store.Table(),
  pub files: store.Table<Text, StoredFile> = store.Table(),           // by hash
  pub cover_counts: store.Table<Text, Size> = store.Table(),          // by work
  pub placeholders: store.Table<Text, Judgment> = store.Table(),      // by file
  pub track_records: store.Table<Text, TrackRecord> = store.Table(),  // by source

  // Each of these rows belongs to the library that its key begins with.
  pub policies: store.Table<Text, Policy> = store.Table(),
  pub rulings: store.Table<(Text, Text), Ruling> = store.Table(),  // by library and file
  pub pins: store.Table<(Text, Text), FileHash> = store.Table(),   // by library and edition
}

pub State is store.Tables

pub const database = saved_state.Database<State>.new()

// These two are for an id that another row holds.
pub fn State.edition(self, id: Str) -> Edition {
  @editions.get(id) else panic("an edition is never removed")
}

pub fn State.work(self, id: Str) -> Work { @works.get(id) else panic("a work is never removed") }

// This is for the hash in a cover's key.
pub fn State.file(self, hash: Str) -> File {
  claim result.sha256 == hash

  stored = @files.get(hash) else panic("a file is kept while a cover has it")
  if stored.file.sha256 != hash { panic("a file is kept under its own hash") }
  stored.file
}

pub fn State.editions_of(self, work: Str) -> List<Text> {
  claim every id in result { @editions.row(id)?.work == work }
  claim every id: Text {
    if @editions.row(id)?.work == work { result.has(id) }
  }

  @editions.all_with_key(it => it.work, work).keys()
}

pub fn State.edition_with(self, isbn: Isbn) -> Text? {
  claim every id: Text { has_isbn(self, id, isbn) == (result == id) }

  (id, _) = try @editions.find(it => it.isbn, isbn)
  id
}

pub fn State.covers_of(self, edition: Str) -> List<CoverKey> {
  claim every key in result { @covers.has(key) and key.0 == edition }
  claim every key: CoverKey {
    if @covers.has(key) and key.0 == edition { result.has(key) }
  }

  claim result.all_distinct(key => key)

  @covers.all().under(edition).keys()
}

pub fn State.adjust_cover_count(edit self, work: Str, by: Int) {
  @cover_counts.put(work, (@cover_counts.get(work) else 0) + by)
}

pub fn State.policy(self, library: Str) -> Policy { @policies.get(library) else Policy {} }

pub fn State.track_record(self, source: Str) -> TrackRecord {
  @track_records.get(source) else TrackRecord {}
}

pub fn State.adjust_track_record(edit self, source: Str, covers: Int = 0, placeholders: Int = 0) {
  so_far = @track_record(source)
  @track_records.put(source, TrackRecord {
    covers: so_far.covers + covers,
    placeholders: so_far.placeholders + placeholders,
  })
}

pub State is saved_state.Stored {
  keeps_files = true

  // A key may be revoked while a request that used it is still arriving.
  fn check_caller(self, user: saved_state.AppUser, _now: Moment) {
    hash = user.key_hash else return
    if @keys.find(it => it.hash, hash) is none { fail error.new(401, code: "key_revoked") }
  }

  fn rules(before: State, after: State, edit tx: Tx) {
    // Who may change what is proved of every route, and is checked at every change too.
    permissions.enforce(before, after, edit tx)

    // The invariants are only proved. The `if` leaves out the tests that break a rule on purpose,
    // since package.stet lets no route skip a proof.
    if not tx.skips_proof {
      proved require keeps_invariants(before, after)
    }

    // The limits are only checked.
    limits.enforce(before, after, edit tx)
  }
}
