// Spots placeholders, which are identical files on unrelated books. A judgment is the same for
// every library, and is kept for good. Otherwise a supplier that replaced all but one of its
// "no cover" pictures would have the last one served.
import ./records { are_related }
import ./state { Judgment, State }

// Judges a file by two of the editions that have it. Until a file is judged, all of its editions
// are related to each other, so `established` stands for all but the one that's new or was
// regrouped.
pub fn review_pair(edit state: State, file: Str, established: Str, changed: Str, now: Moment) {
  if state.placeholders.has(file) { return }
  (one, other) = (state.edition(established).work, state.edition(changed).work)
  if are_related(one, state.work(one), other, state.work(other)) { return }

  state.placeholders.insert(file, Judgment { judged_at: now, editions: (established, changed) })
  for (_, source, _) in state.covers.all_with_key(it => it.file, file).keys() {
    state.adjust_track_record(source, placeholders: 1)
  }
}

// Judges all of a work's files, after it has changed series or been given an edition.
pub fn review_work(edit state: State, work: Str, now: Moment) {
  var reviewed = Set<Text>()
  for edition in state.editions_of(work) {
    for (_, _, file) in state.covers.all().under(edition).keys() {
      if reviewed.has(file) { continue }
      reviewed.add(file)
      established = edition_outside(state, file, work) else continue
      review_pair(edit state, file, established, edition, now)
    }
  }
}

// Returns an edition of another work that has this file.
fn edition_outside(state: State, file: Str, work: Str) -> Text? {
  for row in state.covers.all_with_key(it => it.file, file) {
    (edition, _, _) = row.key()
    if state.edition(edition).work != work { return edition }
  }

  none
}
