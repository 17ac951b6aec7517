// Spots placeholders, which are identical files on unrelated books. A judgment is the same for
// every library, and is kept for good. Otherwise a supplier that replaced all but one of its
// "no cover" pictures would have the last one served.
import ./integrity {
  count_listed, has_file, has_judgment, has_sound_keys, has_true_track_records, is_fully_judged,
  is_unmixed, judges_fairly, may_share, placeholders_from,
}
import ./records { are_related }
import ./state { CoverKey, Judgment, State }

// Judges a file by two of the editions that have it. Until a file is judged, all of its editions
// are related to each other, so `established` stands for all but the one that's new or was
// regrouped.
pub fn review_pair(edit state: State, file: Str, established: Str, changed: Str, now: Moment) {
  claim state.placeholders.has(file)
    == ((old state).placeholders.has(file) or not may_share(state, established, changed))
  claim state.placeholders.differs_only_at(old state.placeholders, file)
  claim only_judges(old state, state)
  claim if has_true_track_records(old state) { has_true_track_records(state) }

  spec start = state
  if state.placeholders.has(file) { return }
  (one, other) = (state.edition(established).work, state.edition(changed).work)
  if are_related(one, state.work(one), other, state.work(other)) { return }

  state.placeholders.insert(file, Judgment { judged_at: now, editions: (established, changed) })
  keys = state.covers.all_with_key(it => it.file, file).keys()
  count_against_sources(edit state, keys)
  prove every source: Text {
    placeholders_from(state, source)
      == placeholders_from(start, source) + keys.count(key => key.1 == source)
  } by {
    count_listed(state, keys, key => key.1 == source)
  }
}

// Counts each of these covers as a placeholder in its source's record.
fn count_against_sources(edit state: State, keys: [CoverKey]) {
  claim identical(state, State { ..old state, track_records: state.track_records })
  claim has_counted(old state, state, keys)

  for (_, source, _) in keys { state.adjust_track_record(source, placeholders: 1) }
}

// Judges all of a work's files, after it has changed series or been given an edition.
pub fn review_work(edit state: State, work: Str, now: Moment) {
  claim only_judges(old state, state)
  claim if has_true_track_records(old state) { has_true_track_records(state) }
  claim if is_ready_for_review(old state, work) {
    is_fully_judged(state) and judges_fairly(old state, state)
  }

  spec start = state
  var reviewed = Set<Text>()
  keys = covers_in(state, work)
  for done, key in keys {
    invariant only_judges(start, state)
    invariant if has_true_track_records(start) { has_true_track_records(state) }
    invariant if is_ready_for_review(start, work) { has_reviewed(start, state, reviewed) }
    invariant every earlier in keys[..done] { reviewed.has(earlier.2) }

    if reviewed.has(key.2) { continue }
    reviewed.add(key.2)
    prove if is_ready_for_review(start, work) { is_ready_for_review(state, work) }
    prove is_unmixed(state, key.2) == is_unmixed(start, key.2)
    review_cover(edit state, key, work, now)
  }
}

fn covers_in(state: State, work: Str) -> List<CoverKey> {
  claim every key in result { state.covers.has(key) and work_of(state, key) == work }
  claim every key: CoverKey {
    if state.covers.has(key) and work_of(state, key) == work { result.has(key) }
  }

  state.editions_of(work).flat_map(edition => state.covers_of(edition))
}

// Judges the file of one of a regrouped work's covers.
fn review_cover(edit state: State, key: CoverKey, work: Str, now: Moment) {
  claim only_judges(old state, state)
  claim if has_true_track_records(old state) { has_true_track_records(state) }
  claim every file: Text {
    file == key.2 or has_judgment(state, file) == has_judgment(old state, file)
  }

  claim if is_ready_for_review(old state, work)
      and (old state).covers.has(key)
      and work_of(old state, key) == work {
    has_judgment(state, key.2)
      == (has_judgment(old state, key.2) or not is_unmixed(old state, key.2))
  }

  (edition, _, file) = key
  established = edition_outside(state, file, work) else return
  review_pair(edit state, file, established, edition, now)
}

// Returns an edition of another work that has this file.
fn edition_outside(state: State, file: Str, work: Str) -> Text? {
  claim match result {
    some(edition) => any key: CoverKey {
      has_file(state, key, file) and key.0 == edition and work_of(state, key) != work
    }
    none => every key: CoverKey {
      if has_file(state, key, file) { work_of(state, key) == work }
    }
  }

  for row in state.covers.all_with_key(it => it.file, file) {
    (edition, _, _) = row.key()
    if state.edition(edition).work != work { return edition }
  }

  none
}

// ## Terms for the claims

spec fn work_of(state: State, key: CoverKey) -> Text? { state.editions.row(key.0)?.work }

// Whether each unjudged file is kept to related books, apart from its covers in this work.
spec fn is_ready_for_review(state: State, work: Str) -> Bool {
  has_sound_keys(state) and every a: CoverKey {
    every b: CoverKey {
      if state.covers.has(a)
          and state.covers.has(b)
          and a.2 == b.2
          and not has_judgment(state, a.2)
          and work_of(state, a) != work
          and work_of(state, b) != work {
        may_share(state, a.0, b.0)
      }
    }
  }
}

// Whether the new judgments are of just those reviewed files that are on unrelated books.
spec fn has_reviewed(before: State, after: State, reviewed: Set<Text>) -> Bool {
  every file: Text {
    has_judgment(after, file)
      == (has_judgment(before, file) or (reviewed.has(file) and not is_unmixed(before, file)))
  }
}

// Whether nothing has changed but that judgments were added, and track records were edited.
spec fn only_judges(before: State, after: State) -> Bool {
  identical(after, State {
    ..before,
    placeholders: after.placeholders,
    track_records: after.track_records,
  })
    and after.placeholders.has_same_origin(before.placeholders)
    and every file: Text {
      if has_judgment(before, file) {
        after.placeholders.row(file) == before.placeholders.row(file)
      }
    }
}

// Whether each source's record has gained one placeholder for each of its covers among `keys`.
spec fn has_counted(before: State, after: State, keys: [CoverKey]) -> Bool {
  every source: Text {
    (after.track_records.row(source)?.covers else 0)
        == (before.track_records.row(source)?.covers else 0)
      and (after.track_records.row(source)?.placeholders else 0)
        == (before.track_records.row(source)?.placeholders else 0)
          + keys.count(key => key.1 == source)
  }
}
