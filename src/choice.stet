// Chooses a library's cover for an edition. Nothing is cached, so a new judgment, policy or
// override applies to the very next request.
import ./ranking { Candidate, Wanted }
import ./state { State }

// Returns none unless both the library and the edition exist.
pub fn wanted_by(state: State, library: Str, edition_id: Str) -> Wanted? {
  if state.members.get(library)?.kind != :library { return none }
  Wanted {
    library,
    edition_id,
    edition: try state.editions.get(edition_id),
    policy: state.policy(library),
    pinned_file: state.pins.get((library, edition_id)),
  }
}

// Returns the covers of every edition of the wanted work.
pub fn candidates(state: State, wanted: Wanted) -> List<Candidate> {
  var found = List<Candidate>()
  for edition_id in state.editions_of(wanted.edition.work) {
    edition = state.edition(edition_id)
    for ((_, source, _), cover) in state.covers.all().under(edition_id).to_list() {
      found.push(Candidate {
        edition_id,
        edition,
        source,
        cover,
        track_record: state.track_record(source),
        is_placeholder: state.placeholders.has(cover.file.sha256),
        verdict: state.rulings.get((wanted.library, cover.file.sha256))
          ?.verdict_for(wanted.edition.work),
      })
    }
  }

  found
}

pub fn choose(state: State, wanted: Wanted) -> Candidate? {
  ranking.best(wanted, candidates(state, wanted))
}
