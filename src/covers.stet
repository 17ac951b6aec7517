// The stored covers: how one is added and taken away.
import server/attachments { File }
import ./pictures { Picture }
import ./placeholders
import ./state { Cover, CoverKey, State }

// Returns false, and changes nothing, if this source has already given the edition this file.
pub fn add(
  edit state: State,
  edition: Str,
  source: Str,
  file: File,
  picture: Picture,
  now: Moment,
) -> Bool {
  key: CoverKey = (edition, source, file.sha256)
  if state.covers.has(key) { return false }

  // Identical uploads share the first one's copy on disk.
  earlier = state.covers.all_with_key(it => it.file, file.sha256).limit(1).values()
  state.covers.insert(key, Cover {
    file: earlier.first()?.file else file,
    picture,
    uploaded_at: now,
  })

  was_placeholder = state.placeholders.has(file.sha256)
  state.adjust_track_record(source, covers: 1, placeholders: if was_placeholder { 1 } else { 0 })
  placeholders.review_file(edit state, file.sha256, edition, now)
  true
}

// Returns false if there's no such cover. The store deletes a file along with its last cover.
pub fn withdraw(edit state: State, key: CoverKey) -> Bool {
  if not state.covers.has(key) { return false }
  state.covers.remove(key)

  (_, source, file) = key
  was_placeholder = state.placeholders.has(file)
  state.adjust_track_record(source, covers: -1, placeholders: if was_placeholder { -1 } else { 0 })
  true
}
