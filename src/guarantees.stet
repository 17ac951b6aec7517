// What's proved of the covers that a library shows and that its librarians look at, for any stored
// rows unless a `require` says otherwise. The terms here are written from the spec and read the
// tables directly, so they share no helper with the code.
import ./choice { candidates, has_own_verdict, is_as_stored, serve, wanted_by }
import ./explanations { explain, Part }
import ./integrity { has_blocked, has_file, has_sound_covers, may_share }
import ./labels { Label, label_for }
import ./policies { Policy }
import ./previews { picture_for }
import ./ranking { best, Candidate, rank, refusal, Wanted }
import ./records { Edition }
import ./state { Cover, CoverKey, State, TrackRecord }

// Unlike a block, a clearance doesn't follow a merge.
spec fn is_cleared_for(state: State, library: Str, file: Str, work: Str) -> Bool {
  state.rulings.row((library, file)) is some(ruling)
    and ruling.verdict is :cleared
    and if ruling.works is some(works) {
      any id in works { id == work }
    }
}

// Whether the library has cleared a cover's file for the work that its edition is in.
pub spec fn has_cleared(state: State, library: Str, key: CoverKey) -> Bool {
  state.editions.row(key.0) is some(edition) and is_cleared_for(state, library, key.2, edition.work)
}

spec fn is_safe_match(policy: Policy, borrower: Edition, lender: Edition) -> Bool {
  policy.borrows
    and lender.work == borrower.work
    and lender.version == borrower.version
    and (policy.borrows_other_formats or lender.format == borrower.format)
    and (policy.borrows_other_languages
      or (lender.language == borrower.language
        and lender.language != "und"
        and lender.language != "mul"
        and lender.language != "mis"))
}

// Whether the library may show the cover that has this key for this edition.
spec fn is_eligible(state: State, library: Str, edition_id: Str, key: CoverKey) -> Bool {
  cover = state.covers.row(key) else return false
  edition = state.editions.row(edition_id) else return false
  lender = state.editions.row(key.0) else return false
  (file, policy) = (key.2, state.policies.row(library) else Policy {})
  state.members.row(library)?.kind == :library
    and (state.placeholders.row(file) is none or is_cleared_for(state, library, file, edition.work))
    and not has_blocked(state, library, file, edition.work)
    and (every id in policy.blocked_sources { id != key.1 })
    and cover.picture.width >= policy.min_width
    and cover.picture.height >= policy.min_height
    and (key.0 == edition_id or is_safe_match(policy, edition, lender))
}

// Whether the label's facts are those of the cover that has this key.
spec fn describes(state: State, label: Label, key: CoverKey) -> Bool {
  cover = state.covers.row(key) else return false
  label.edition == key.0
    and state.editions.row(key.0)?.language == label.language
    and label.source == key.1
    and label.file == key.2
    and label.media_type == cover.picture.kind.media_type
    and (label.width, label.height) == (cover.picture.width, cover.picture.height)
}

// What counts in a cover's favor before its source does, most important first: being for the exact
// edition, being pinned, being known to be in the edition's language, and its number of pixels.
spec fn merit(
  state: State,
  library: Str,
  edition_id: Str,
  key: CoverKey,
) -> (Bool, Bool, Bool, Int) {
  cover = state.covers.row(key) else return (false, false, false, 0)
  language = state.editions.row(key.0)?.language
  (
    key.0 == edition_id,
    state.pins.row((library, edition_id)) == key.2,
    language == state.editions.row(edition_id)?.language
      and language != "und"
      and language != "mul"
      and language != "mis",
    cover.picture.width * cover.picture.height,
  )
}

spec fn is_preferred(state: State, library: Str, source: Str) -> Bool {
  any id in (state.policies.row(library) else Policy {}).preferred_sources { id == source }
}

// Whether this source's share of placeholders is above the other's by a millionth or more.
spec fn has_worse_record(state: State, source: Str, other: Str) -> Bool {
  own = state.track_records.row(source) else return false
  theirs = state.track_records.row(other) else TrackRecord {}
  own.placeholders > 0
    and (theirs.placeholders == 0
      or 1_000_000 * (own.placeholders * theirs.covers - theirs.placeholders * own.covers)
        >= own.covers * theirs.covers)
}

// This leaves out the order among a library's preferred sources, and how a tie is broken.
spec fn is_better(state: State, library: Str, edition_id: Str, a: CoverKey, b: CoverKey) -> Bool {
  (one, other) = (merit(state, library, edition_id, a), merit(state, library, edition_id, b))
  one > other
    or (one == other
      and not is_preferred(state, library, b.1)
      and (is_preferred(state, library, a.1) or has_worse_record(state, b.1, a.1)))
}

pub proof fn no_placeholder_is_served_unless_cleared(state: State, library: Str, edition_id: Str) {
  claim if serve(state, library, edition_id) is some(served)
      and state.placeholders.has(served.file) {
    state.editions.row(edition_id) is some(edition)
      and is_cleared_for(state, library, served.file, edition.work)
  }
}

// This is the harm itself, and doesn't mention judgments. Every change keeps the covers sound.
pub proof fn no_file_on_unrelated_books_is_served_unless_cleared(
  state: State,
  library: Str,
  edition_id: Str,
  other: CoverKey,
) {
  require has_sound_covers(state)
  claim if serve(state, library, edition_id) is some(served)
      and has_file(state, other, served.file)
      and not may_share(state, edition_id, other.0) {
    state.editions.row(edition_id) is some(edition)
      and is_cleared_for(state, library, served.file, edition.work)
  }

  no_placeholder_is_served_unless_cleared(state, library, edition_id)
}

pub proof fn what_is_served_is_eligible_and_labeled(state: State, library: Str, edition_id: Str) {
  claim if serve(state, library, edition_id) is some(served) {
    any key: CoverKey {
      is_eligible(state, library, edition_id, key) and describes(state, served, key)
    }
  }

  claim if serve(state, library, edition_id) is some(served) {
    if served.edition == edition_id {
      served.match is :exact and served.caption is none
    } else {
      served.match is :borrowed and served.caption is not none
    }
  }

  wanted = wanted_by(state, library, edition_id) else return
  chosen = best(wanted, candidates(state, wanted)) else return
  refusal_follows_the_spec(state, library, edition_id, wanted, chosen)
}

pub proof fn an_exact_cover_beats_a_borrowed_one(
  state: State,
  library: Str,
  edition_id: Str,
  key: CoverKey,
) {
  require is_eligible(state, library, edition_id, key)
  claim serve(state, library, edition_id) is some(served)
    and if key.0 == edition_id { served.edition == edition_id }

  wanted = wanted_by(state, library, edition_id) else return
  it = candidates(state, wanted).first_where(it => it.key == key) else return
  refusal_follows_the_spec(state, library, edition_id, wanted, it)
}

pub proof fn no_better_cover_is_passed_over(
  state: State,
  library: Str,
  edition_id: Str,
  rival: CoverKey,
) {
  require is_eligible(state, library, edition_id, rival)
  claim serve(state, library, edition_id) is some(served) and any key: CoverKey {
    describes(state, served, key) and not is_better(state, library, edition_id, rival, key)
  }

  wanted = wanted_by(state, library, edition_id) else return
  it = candidates(state, wanted).first_where(it => it.key == rival) else return
  refusal_follows_the_spec(state, library, edition_id, wanted, it)
  chosen = best(wanted, candidates(state, wanted)) else return
  rank_follows_the_spec(state, library, edition_id, wanted, it, chosen)
  prove describes(state, label_for(wanted, chosen), chosen.key)
}

pub proof fn other_libraries_make_no_difference(a: State, b: State, library: Str, edition_id: Str) {
  require identical(b, State { ..a, policies: b.policies, rulings: b.rulings, pins: b.pins })
  require a.policies.row(library) == b.policies.row(library)
  require every file: Text {
    a.rulings.row((library, file)) == b.rulings.row((library, file))
  }

  require a.pins.row((library, edition_id)) == b.pins.row((library, edition_id))
  claim identical(serve(a, library, edition_id), serve(b, library, edition_id))

  wanted = wanted_by(a, library, edition_id) else return
  prove identical(candidates(a, wanted), candidates(b, wanted))
}

pub proof fn restoring_a_file_changes_no_choice(a: State, b: State, library: Str, edition_id: Str) {
  require identical(b, State { ..a, files: b.files })
  claim identical(serve(a, library, edition_id), serve(b, library, edition_id))
}

pub proof fn an_explanation_agrees_with_what_is_served(
  state: State,
  library: Str,
  edition_id: Str,
  part: Part,
) {
  claim explain(state, library, edition_id, part)?.chosen == serve(state, library, edition_id)

  claim if explain(state, library, edition_id, part) is some(explanation) {
    every entry in explanation.covers {
      if entry.outcome is :chosen { explanation.chosen == entry.label.value }
    }
  }

  // Each entry is about a stored cover, and says "refused" exactly if that isn't eligible.
  claim if explain(state, library, edition_id, part) is some(explanation) {
    every entry in explanation.covers {
      any key: CoverKey {
        describes(state, entry.label.value, key)
          and (entry.outcome is :refused) == not is_eligible(state, library, edition_id, key)
      }
    }
  }

  wanted = wanted_by(state, library, edition_id) else return
  prove every it in candidates(state, wanted) {
    (refusal(wanted, it) is none) == is_eligible(state, library, edition_id, it.key)
  } by {
    refusal_follows_the_spec(state, library, edition_id, wanted, it)
  }
}

// This too is the harm itself, and doesn't mention judgments.
pub proof fn no_file_on_unrelated_books_is_looked_at_unless_cleared(
  state: State,
  library: Str,
  key: CoverKey,
  other: CoverKey,
) {
  require has_sound_covers(state)
  require has_file(state, other, key.2) and not may_share(state, key.0, other.0)

  claim if picture_for(state, library, key) returns _ { has_cleared(state, library, key) }
}

// The code refuses a cover exactly when the spec does.
proof fn refusal_follows_the_spec(
  state: State,
  library: Str,
  edition_id: Str,
  wanted: Wanted,
  it: Candidate,
) {
  require wanted_by(state, library, edition_id) == wanted
  require is_as_stored(state, it), has_own_verdict(state, wanted, it)
  claim (refusal(wanted, it) is none) == is_eligible(state, library, edition_id, it.key)
}

// The code ranks a cover ahead of another whenever the spec does.
proof fn rank_follows_the_spec(
  state: State,
  library: Str,
  edition_id: Str,
  wanted: Wanted,
  a: Candidate,
  b: Candidate,
) {
  require wanted_by(state, library, edition_id) == wanted
  require is_as_stored(state, a), is_as_stored(state, b)
  claim if is_better(state, library, edition_id, a.key, b.key) { rank(wanted, a) < rank(wanted, b) }

  if has_worse_record(state, b.key.1, a.key.1) and a.track_record.placeholders > 0 {
    rounding_keeps_the_order(a.track_record, b.track_record)
  }
}

// Shares that are a millionth apart still differ once each is rounded up to a millionth.
proof fn rounding_keeps_the_order(a: TrackRecord, b: TrackRecord) {
  require a.covers > 0, b.covers > 0
  require 1_000_000 * (b.placeholders * a.covers - a.placeholders * b.covers) >= b.covers * a.covers
  claim (a.placeholders * 1_000_000).ceil_div(a.covers)
    < (b.placeholders * 1_000_000).ceil_div(b.covers)

  low = (a.placeholders * 1_000_000).ceil_div(a.covers)
  prove low * a.covers * b.covers < (a.placeholders * 1_000_000 + a.covers) * b.covers
}
