// The stored covers: how one is added and taken away, along with its file.
import ./integrity {
  count_listed, has_sound_keys, has_true_cover_counts, has_true_track_records, is_kept_to_relatives,
  has_sound_covers, is_unmixed, judges_fairly,
}
import ./isbns { Isbn }
import ./pictures { Picture }
import ./placeholders
import ./state { Cover, CoverKey, State, StoredFile }

// Identical uploads share one copy on disk. It's the newest, since an upload can't tell whether the
// older one has been lost or damaged. The store deletes the one that it replaces, and the etag
// changes with the copy. But a copy that has another owner was saved while this one was arriving,
// so it's as good, and its sender came first.
pub fn keep_file(edit state: State, fresh: StoredFile) {
  claim identical(state, State { ..old state, files: state.files })

  hash = fresh.file.sha256
  if state.files.get(hash) is some(stored) and stored.owner != fresh.owner { return }
  state.files.put(hash, fresh)
}

// Returns false, and changes nothing, if this source has already given the edition this file.
pub fn add(
  edit state: State,
  edition: Str,
  source: Str,
  file: Str,
  picture: Picture,
  isbn: Isbn?,
  now: Moment,
) -> Bool {
  // If a file's covers were all related, an upload makes it a placeholder exactly when one of them
  // isn't related to this edition.
  claim if result and not (old state).placeholders.has(file) and is_unmixed(old state, file) {
    state.placeholders.has(file) == not is_kept_to_relatives(old state, file, edition)
  }

  claim if has_sound_covers(old state) { has_sound_covers(state) }
  claim if has_sound_covers(old state) { judges_fairly(old state, state) }
  claim state.placeholders.differs_only_at(old state.placeholders, file)

  key: CoverKey = (edition, source, file)
  if state.covers.has(key) { return false }

  earlier = state.covers.all_with_key(it => it.file, file).limit(1).to_list()
  state.covers.insert(key, Cover { picture, uploaded_at: now, isbn })
  adjust_counts(edit state, key, 1)
  prove if has_sound_keys(old state) { has_sound_keys(state) }
  prove if has_true_cover_counts(old state) { has_true_cover_counts(state) }
  prove if has_true_track_records(old state) { has_true_track_records(state) }
  if earlier.first() is some(((other, _, _), _)) {
    placeholders.review_pair(edit state, file, other, edition, now)
  }

  true
}

// Returns false if there's no such cover. The store deletes a file along with its last cover.
pub fn withdraw(edit state: State, key: CoverKey) -> Bool {
  if not state.covers.has(key) { return false }
  state.covers.remove(key)
  adjust_counts(edit state, key, -1)
  if state.covers.count_by(it => it.file, key.2) == 0 { state.files.remove(key.2) }
  true
}

// This lists the keys, since a proof can't relate `count_under` to the rows.
pub fn count_for_edition(state: State, edition: Str) -> Int {
  claim result == state.covers.entries().count(row => row.0.0 == edition)

  keys = state.covers_of(edition)
  proof count_listed(state, keys, _ => true)
  keys.size
}

fn adjust_counts(edit state: State, key: CoverKey, by: Int) {
  (edition, source, file) = key
  state.adjust_cover_count(state.edition(edition).work, by)
  state.adjust_track_record(
    source,
    covers: by,
    placeholders: if state.placeholders.has(file) { by } else { 0 },
  )
}
