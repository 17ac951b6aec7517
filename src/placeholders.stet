// Spots placeholders, which are identical files on unrelated books. A judgment is the same for
// every library, and is kept for good. Otherwise a supplier that replaced all but one of its
// "no cover" pictures would have the last one served.
import ./records { are_related }
import ./state { Judgment, State }

// Judges a file that's on `edition`, which has just been given it or been regrouped.
pub fn review_file(edit state: State, file: Str, edition: Str, now: Moment) {
  if state.placeholders.has(file) { return }

  // The file's covers on other works are all related to each other, or it would have been judged
  // already. So any one of them stands for the rest.
  work = state.edition(edition).work
  other = edition_outside(state, file, work) else return
  other_work = state.edition(other).work
  if are_related(work, state.work(work), other_work, state.work(other_work)) { return }

  state.placeholders.insert(file, Judgment { judged_at: now, editions: (other, edition) })
  for (_, source, _) in state.covers.all_with_key(it => it.file, file).keys() {
    state.adjust_track_record(source, placeholders: 1)
  }
}

// Judges all of a work's files, after it has changed series or been given an edition.
pub fn review_work(edit state: State, work: Str, now: Moment) {
  var reviewed = Set<Text>()
  for edition in state.editions_of(work) {
    for (_, _, file) in state.covers.all().under(edition).keys() {
      if reviewed.has(file) { continue }
      review_file(edit state, file, edition, now)
      reviewed.add(file)
    }
  }
}

// Returns an edition of another work that has this file.
fn edition_outside(state: State, file: Str, work: Str) -> Text? {
  for row in state.covers.all_with_key(it => it.file, file) {
    (edition, _, _) = row.key()
    if state.edition(edition).work != work { return edition }
  }

  none
}
