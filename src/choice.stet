// Chooses a library's cover for an edition. Nothing is cached, so a new judgment, policy or
// override applies to the very next request.
import ./labels { Label, label_for }
import ./ranking { Candidate, Wanted }
import ./rulings { verdict_in }
import ./state { CoverKey, State, TrackRecord }

pub fn is_library(state: State, id: Str) -> Bool { state.members.get(id)?.kind == :library }

// Returns none unless both the library and the edition exist.
pub fn wanted_by(state: State, library: Str, edition_id: Str) -> Wanted? {
  if not is_library(state, library) { return none }
  Wanted {
    library,
    edition_id,
    edition: try state.editions.get(edition_id),
    policy: state.policy(library),
    pinned_file: state.pins.get((library, edition_id)),
  }
}

// Returns the covers of every edition of the wanted work, with the library's rulings on them.
pub fn candidates(state: State, wanted: Wanted) -> List<Candidate> {
  claim every it in result {
    is_as_stored(state, it) and has_own_verdict(state, wanted, it)
  }

  claim every key: CoverKey {
    if state.covers.has(key) and state.editions.row(key.0)?.work == wanted.edition.work {
      any it in result { it.key == key }
    }
  }

  work = wanted.edition.work
  covers = covers_of_work(state, work)
  own_rulings = rulings.for_work(state, wanted.library, work, file_count: covers.size)
  covers.map(it => Candidate { ..it, verdict: own_rulings.verdict_on(it.file()) })
}

// This part is the same for every library.
pub fn covers_of_work(state: State, work: Str) -> List<Candidate> {
  claim every it in result { is_as_stored(state, it) }
  claim every key: CoverKey {
    if state.covers.has(key) and state.editions.row(key.0)?.work == work {
      any it in result { it.key == key }
    }
  }

  state.editions_of(work).flat_map(id => covers_of_edition(state, id))
}

fn covers_of_edition(state: State, id: Str) -> List<Candidate> {
  claim every it in result { is_as_stored(state, it) }
  claim every key: CoverKey {
    if state.covers.has(key) and key.0 == id {
      any it in result { it.key == key }
    }
  }

  edition = Frozen.of(state.edition(id))
  state.covers.all().under(id).to_list().map(((key, cover)) => {
    Candidate {
      key,
      edition,
      cover,
      track_record: state.track_record(key.1),
      is_placeholder: state.placeholders.has(key.2),
    }
  })
}

pub spec fn is_as_stored(state: State, it: Candidate) -> Bool {
  identical(state.covers.row(it.key), some(it.cover))
    and state.editions.row(it.key.0) == it.edition
    and it.track_record == (state.track_records.row(it.key.1) else TrackRecord {})
    and it.is_placeholder == (state.placeholders.row(it.key.2) is not none)
}

pub spec fn has_own_verdict(state: State, wanted: Wanted, it: Candidate) -> Bool {
  it.verdict == verdict_in(state, wanted.library, it.key.2, wanted.edition.work)
}

// Returns the label of the cover that a library shows for an edition. guarantees.stet has what's
// proved of it.
pub fn serve(state: State, library: Str, edition_id: Str) -> Label? {
  wanted = try wanted_by(state, library, edition_id)
  chosen = try ranking.best(wanted, candidates(state, wanted))
  label_for(wanted, chosen)
}
