// What's proved of the cover that a library shows, for any stored rows unless a `require` says
// otherwise. The terms here are written from the spec and read the tables directly, so they share
// no helper with the code.
import ./choice { candidates, has_own_verdict, is_as_stored, serve, wanted_by }
import ./explanations { explain, Part }
import ./integrity { has_file, is_sound, may_share }
import ./labels { Label }
import ./policies { Policy, Verdict }
import ./ranking { best, Candidate, refusal, Wanted }
import ./records { Edition }
import ./state { Cover, CoverKey, State }

spec fn has_ruled(state: State, library: Str, file: Str, work: Str, verdict: Verdict) -> Bool {
  state.rulings.row((library, file)) is some(ruling)
    and ruling.verdict == verdict
    and if ruling.works is some(works) {
      any id in works { id == work }
    }
}

spec fn is_safe_match(policy: Policy, borrower: Edition, lender: Edition) -> Bool {
  policy.borrows
    and lender.work == borrower.work
    and lender.version == borrower.version
    and (policy.borrows_other_formats or lender.format == borrower.format)
    and (policy.borrows_other_languages
      or (lender.language == borrower.language
        and lender.language != "und"
        and lender.language != "mul"
        and lender.language != "mis"))
}

// Whether the library may show the cover that has this key for this edition.
spec fn is_eligible(state: State, library: Str, edition_id: Str, key: CoverKey) -> Bool {
  cover = state.covers.row(key) else return false
  edition = state.editions.row(edition_id) else return false
  lender = state.editions.row(key.0) else return false
  (file, policy) = (cover.file.sha256, state.policies.row(library) else Policy {})
  state.members.row(library)?.kind == :library
    and (state.placeholders.row(file) is none
      or has_ruled(state, library, file, edition.work, :cleared))
    and not has_ruled(state, library, file, edition.work, :blocked)
    and (every id in policy.blocked_sources { id != key.1 })
    and cover.picture.width >= policy.min_width
    and cover.picture.height >= policy.min_height
    and (key.0 == edition_id or is_safe_match(policy, edition, lender))
}

// Whether the label's facts are those of the cover that has this key.
spec fn describes(state: State, label: Label, key: CoverKey) -> Bool {
  cover = state.covers.row(key) else return false
  label.edition == key.0
    and state.editions.row(key.0)?.language == label.language
    and label.source == key.1
    and label.file == cover.file.sha256
    and label.media_type == cover.picture.kind.media_type
    and (label.width, label.height) == (cover.picture.width, cover.picture.height)
}

pub proof fn no_placeholder_is_served_unless_cleared(state: State, library: Str, edition_id: Str) {
  claim if serve(state, library, edition_id) is some(served)
      and state.placeholders.has(served.file.sha256) {
    state.editions.row(edition_id) is some(edition)
      and has_ruled(state, library, served.file.sha256, edition.work, :cleared)
  }
}

// This is the harm itself, and doesn't mention judgments. Every change keeps the store sound.
pub proof fn no_file_on_unrelated_books_is_served_unless_cleared(
  state: State,
  library: Str,
  edition_id: Str,
  other: CoverKey,
) {
  require is_sound(state)
  claim if serve(state, library, edition_id) is some(served)
      and has_file(state, other, served.file.sha256)
      and not may_share(state, edition_id, other.0) {
    state.editions.row(edition_id) is some(edition)
      and has_ruled(state, library, served.file.sha256, edition.work, :cleared)
  }

  no_placeholder_is_served_unless_cleared(state, library, edition_id)
  what_is_served_is_eligible_and_labeled(state, library, edition_id)
}

pub proof fn what_is_served_is_eligible_and_labeled(state: State, library: Str, edition_id: Str) {
  claim if serve(state, library, edition_id) is some(served) {
    any key: CoverKey {
      is_eligible(state, library, edition_id, key)
        and state.covers.row(key) is some(cover)
        and identical(cover.file, served.file)
        and describes(state, served.label, key)
    }
  }

  claim if serve(state, library, edition_id) is some(served) {
    if served.label.edition == edition_id {
      served.label.match is :exact and served.label.caption is none
    } else {
      served.label.match is :borrowed and served.label.caption is not none
    }
  }

  wanted = wanted_by(state, library, edition_id) else return
  chosen = best(wanted, candidates(state, wanted)) else return
  refusal_follows_the_spec(state, library, edition_id, wanted, chosen)
}

pub proof fn an_exact_cover_beats_a_borrowed_one(
  state: State,
  library: Str,
  edition_id: Str,
  key: CoverKey,
) {
  require is_eligible(state, library, edition_id, key)
  claim serve(state, library, edition_id) is some(served)
    and if key.0 == edition_id { served.label.edition == edition_id }

  wanted = wanted_by(state, library, edition_id) else return
  it = candidates(state, wanted).first_where(it => it.key == key) else return
  refusal_follows_the_spec(state, library, edition_id, wanted, it)
}

pub proof fn other_libraries_make_no_difference(a: State, b: State, library: Str, edition_id: Str) {
  require identical(b, State { ..a, policies: b.policies, rulings: b.rulings, pins: b.pins })
  require a.policies.row(library) == b.policies.row(library)
  require every file: Text {
    a.rulings.row((library, file)) == b.rulings.row((library, file))
  }

  require a.pins.row((library, edition_id)) == b.pins.row((library, edition_id))
  claim identical(serve(a, library, edition_id), serve(b, library, edition_id))

  wanted = wanted_by(a, library, edition_id) else return
  prove identical(candidates(a, wanted), candidates(b, wanted))
}

pub proof fn an_explanation_agrees_with_what_is_served(
  state: State,
  library: Str,
  edition_id: Str,
  part: Part,
) {
  claim explain(state, library, edition_id, part)?.chosen
    == serve(state, library, edition_id)?.label

  claim if explain(state, library, edition_id, part) is some(explanation) {
    every entry in explanation.covers {
      if entry.outcome is :chosen { explanation.chosen == entry.label.value }
    }
  }

  // Each entry is about a stored cover, and says "refused" exactly if that isn't eligible.
  claim if explain(state, library, edition_id, part) is some(explanation) {
    every entry in explanation.covers {
      any key: CoverKey {
        describes(state, entry.label.value, key)
          and (entry.outcome is :refused) == not is_eligible(state, library, edition_id, key)
      }
    }
  }

  wanted = wanted_by(state, library, edition_id) else return
  prove every it in candidates(state, wanted) {
    (refusal(wanted, it) is none) == is_eligible(state, library, edition_id, it.key)
  } by {
    refusal_follows_the_spec(state, library, edition_id, wanted, it)
  }
}

// The code refuses a cover exactly when the spec does.
proof fn refusal_follows_the_spec(
  state: State,
  library: Str,
  edition_id: Str,
  wanted: Wanted,
  it: Candidate,
) {
  require wanted_by(state, library, edition_id) == wanted
  require is_as_stored(state, it), has_own_verdict(state, wanted, it)
  claim (refusal(wanted, it) is none) == is_eligible(state, library, edition_id, it.key)
}
