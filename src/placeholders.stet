// Spots placeholders, which are identical files on unrelated books. A judgment is the same for
// every library, and is kept for good. Otherwise a supplier that replaced all but one of its
// "no cover" pictures would have the last one served.
import ./records { are_related }
import ./state { CoverKey, Judgment, State }

// Judges a file by two of the editions that have it. Until a file is judged, all of its editions
// are related to each other, so `established` stands for all but the one that's new or was
// regrouped.
pub fn review_pair(edit state: State, file: Str, established: Str, changed: Str, now: Moment) {
  claim state.placeholders.has(file)
    == ((old state).placeholders.has(file) or not may_share(state, established, changed))
  claim state.placeholders.differs_only_at(old state.placeholders, file)
  claim identical(state, State {
    ..old state,
    placeholders: state.placeholders,
    track_records: state.track_records,
  })

  if state.placeholders.has(file) { return }
  (one, other) = (state.edition(established).work, state.edition(changed).work)
  if are_related(one, state.work(one), other, state.work(other)) { return }

  state.placeholders.insert(file, Judgment { judged_at: now, editions: (established, changed) })
  for (_, source, _) in state.covers.all_with_key(it => it.file, file).keys() {
    state.adjust_track_record(source, placeholders: 1)
  }
}

// Judges all of a work's files, after it has changed series or been given an edition.
pub fn review_work(edit state: State, work: Str, now: Moment) {
  var reviewed = Set<Text>()
  for edition in state.editions_of(work) {
    for (_, _, file) in state.covers.all().under(edition).keys() {
      if reviewed.has(file) { continue }
      reviewed.add(file)
      established = edition_outside(state, file, work) else continue
      review_pair(edit state, file, established, edition, now)
    }
  }
}

// Returns an edition of another work that has this file.
fn edition_outside(state: State, file: Str, work: Str) -> Text? {
  for row in state.covers.all_with_key(it => it.file, file) {
    (edition, _, _) = row.key()
    if state.edition(edition).work != work { return edition }
  }

  none
}

// ## Terms for the claims

// Whether two editions are of one work, or of two works in one series.
pub spec fn may_share(state: State, a: Str, b: Str) -> Bool {
  one = state.editions.row(a)?.work else return false
  other = state.editions.row(b)?.work else return false
  one == other
    or (state.works.row(one)?.series is some(series) and state.works.row(other)?.series == series)
}

pub spec fn has_file(state: State, key: CoverKey, file: Str) -> Bool {
  state.covers.row(key) is some(cover) and cover.file.sha256 == file
}

// Whether every edition that has this file may share it with `edition`.
pub spec fn is_kept_to_relatives(state: State, file: Str, edition: Str) -> Bool {
  every key: CoverKey {
    if has_file(state, key, file) { may_share(state, key.0, edition) }
  }
}

// Whether the editions that have this file may all share it with each other.
pub spec fn is_unmixed(state: State, file: Str) -> Bool {
  every key: CoverKey {
    if has_file(state, key, file) { is_kept_to_relatives(state, file, key.0) }
  }
}
