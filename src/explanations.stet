// Tells a librarian why an edition has the cover that it has, and why each of the others lost.
import error
import format { Flat }
import json { Json }
import server/http { Request }
import server/verbs { Verbs }
import ./access { Librarian }
import ./choice
import ./labels { Label, label_for }
import ./names { Id }
import ./paging { PageSize }
import ./previews
import ./ranking { Candidate, Rank, rank, refusal, Wanted }
import ./state { database, State }

pub fn add_routes(edit router: http.Router<Text>) {
  router.read("GET /library/explanations/:edition", show_explanation)
}

// The first thing in which the chosen cover differs from one that it outranks.
table Criterion    | sentence: Str {
  edition          | "The chosen cover is for the exact edition."
  pin              | "The library has pinned the chosen cover."
  language         | "The chosen cover is in the edition's language."
  size             | "The chosen cover is larger."
  preferred_source | "The library prefers the chosen cover's source."
  source_record    | "The chosen cover's source has a smaller share of placeholders."
  age              | "The chosen cover was uploaded earlier."
  tie              | "The two are equal in every way, and the chosen cover's ids sort first."
}

fn deciding_criterion(chosen: Rank, other: Rank) -> Criterion {
  if chosen.is_borrowed != other.is_borrowed { return :edition }
  if chosen.is_unpinned != other.is_unpinned { return :pin }
  if chosen.is_other_language != other.is_other_language { return :language }
  if chosen.negated_pixels != other.negated_pixels { return :size }
  if chosen.source_preference != other.source_preference { return :preferred_source }
  if chosen.placeholders_per_million != other.placeholders_per_million { return :source_record }
  if chosen.uploaded_at != other.uploaded_at { return :age }
  :tie
}

pub type Outcome = chosen | outranked | refused

// `reason` is a code for programs, and `because` is the same for people. `image` is where a
// librarian can look at the cover.
pub data Entry { label: Flat<Label>, image: Text, outcome: Outcome, reason: Text, because: Text }

// `covers` has the eligible covers from best to worst, and then the refused ones.
pub data Explanation { chosen: Label?, total: Int, covers: List<Entry> }
Explanation is Json { writes_null = true }

fn entry_for(wanted: Wanted, candidate: Candidate, chosen: Candidate?) -> Entry {
  (label, image) = (Flat(label_for(wanted, candidate)), previews.path_of(candidate.key))
  if refusal(wanted, candidate) is some(why) {
    return Entry { label, image, outcome: :refused, reason: why.name, because: why.sentence }
  }

  winner = chosen else panic("a cover is chosen if any is eligible")
  (winning_rank, own_rank) = (rank(wanted, winner), rank(wanted, candidate))
  if own_rank != winning_rank {
    criterion = deciding_criterion(winning_rank, own_rank)
    return Entry {
      label,
      image,
      outcome: :outranked,
      reason: criterion.name,
      because: criterion.sentence,
    }
  }

  (reason, because) = if candidate.is_borrowed(wanted) {
    (
      "best_borrowed",
      "The edition has no eligible cover of its own, and this is the best safe match.",
    )
  } else {
    ("best_exact", "It's the best eligible cover for the exact edition.")
  }

  cleared = if candidate.is_placeholder {
    " It was judged a placeholder, but the library has cleared it."
  } else {
    ""
  }

  Entry { label, image, outcome: :chosen, reason, because: because + cleared }
}

pub data Part { skip: Size = 0, limit: PageSize = 100 }
pub Part is http.Query

// Returns none unless both the library and the edition exist. guarantees.stet proves that this
// agrees with what's served.
pub fn explain(state: State, library: Str, edition_id: Str, part: Part) -> Explanation? {
  wanted = try choice.wanted_by(state, library, edition_id)
  var candidates = choice.candidates(state, wanted)
  chosen = ranking.best(wanted, candidates)
  candidates.sort_by(it => (refusal(wanted, it) is not none, rank(wanted, it)))
  listed = candidates[min(part.skip, candidates.size)..].first_items(part.limit)
  Explanation {
    chosen: chosen.map(it => label_for(wanted, it)),
    total: candidates.size,
    covers: listed.map(it => entry_for(wanted, it, chosen)),
  }
}

fn show_explanation(
  librarian: Librarian,
  request: Request,
  edition: Id,
  part: Part,
) -> Explanation {
  // A librarian is sent the explanation for their own library.
  claim if succeeds {
    any explain(_, library, edition_id, _) returned some(explanation) {
      library == librarian.by.id and edition_id == edition and identical(explanation, result)
    }
  }

  database.read(request, state => error.found(explain(state, librarian.by.id, edition, part)))
}
