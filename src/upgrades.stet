// Brings an earlier version's data up to date, before the server takes any request.
import server/rules
import ./state { Cover, CoverKey, database, State, StoredFile }

const batch_size = 10_000

// Each cover used to hold its file. If this is cut short, the next start carries on.
pub fn move_files() {
  for batch in unmoved_covers(database.state()).chunks(batch_size) {
    database.change(rules.no_caller(), (state, tx) => {
      // A proof of `State.rules` sees only the change, and not who it's made for.
      if tx.caller_id != "" { panic("the upgrade has no caller") }
      tx.allow_when_full()
      for key in batch { move_file(edit state, key) }
    })
  }
}

// The oldest come first, so that a file's owner is its first sender that still has a cover with it.
fn unmoved_covers(state: State) -> List<CoverKey> {
  var found = List<(Moment, CoverKey)>()
  for row in state.covers.all() {
    cover = row.value()
    if cover.unmoved_file is not none { found.push((cover.uploaded_at, row.key())) }
  }

  found.sort()
  found.map(((_, key)) => key)
}

fn move_file(edit state: State, key: CoverKey) {
  cover = state.covers.get(key) else panic("nothing else has run since it was listed")
  file = cover.unmoved_file else panic("it's listed once")
  if not state.files.has(file.sha256) {
    state.files.insert(file.sha256, StoredFile { file, owner: key.1 })
  }

  state.covers.put(key, Cover { ..cover, unmoved_file: none })
}
