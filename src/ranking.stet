// Decides which covers a library may show for an edition, and which of those is best.
import json { Json }
import ./policies { Policy, Verdict }
import ./records { Edition, same_language }
import ./state { Cover, CoverKey, TrackRecord }

// The edition that needs a cover, and the library that will show it.
pub data Wanted {
  library: Text,
  edition_id: Text,
  edition: Edition,
  policy: Policy,
  pinned_file: Text? = none,
}

// A cover, with all that's needed to judge it. The edition is the one that it was uploaded for.
pub data Candidate {
  key: CoverKey,
  edition: Frozen<Edition>,  // shared by its covers, since its version may be long
  cover: Cover,
  track_record: TrackRecord = TrackRecord {},
  is_placeholder: Bool = false,
  verdict: Verdict? = none,  // the library's ruling on this file, if it has one for this work
}

pub fn Candidate.edition_id(self) -> Str { @key.0 }
pub fn Candidate.source(self) -> Str { @key.1 }
pub fn Candidate.file(self) -> Str { @key.2 }
pub fn Candidate.is_borrowed(self, wanted: Wanted) -> Bool { @edition_id() != wanted.edition_id }

// ## Which covers are eligible

pub table Refusal | sentence: Str {
  placeholder     | "The same file has been seen on unrelated books, and the library hasn't cleared it."
  blocked_file    | "The library has blocked this file."
  blocked_source  | "The library's policy blocks its source."
  too_small       | "It's smaller than the library's policy allows."
  no_borrowing    | "The library's policy doesn't allow borrowed covers."
  other_work      | "It belongs to another work."
  other_version   | "It belongs to another version of the work."
  other_language  | "Its edition isn't known to be in the same language."
  other_format    | "Its edition is in another format."
}

pub Refusal is Json

// Returns none if the cover is eligible.
pub fn refusal(wanted: Wanted, candidate: Candidate) -> Refusal? {
  (policy, picture) = (wanted.policy, candidate.cover.picture)
  if candidate.is_placeholder and candidate.verdict != :cleared { return :placeholder }
  if candidate.verdict == :blocked { return :blocked_file }
  if policy.blocked_sources.any(id => id == candidate.source()) { return :blocked_source }
  if picture.width < policy.min_width or picture.height < policy.min_height { return :too_small }
  if not candidate.is_borrowed(wanted) { return none }
  refusal_to_borrow(policy, wanted.edition, candidate.edition)
}

// No policy can waive the work or the version, since such a cover would show a different book.
fn refusal_to_borrow(policy: Policy, borrower: Edition, lender: Edition) -> Refusal? {
  if not policy.borrows { return :no_borrowing }
  if lender.work != borrower.work { return :other_work }
  if lender.version != borrower.version { return :other_version }
  if not policy.borrows_other_languages and not same_language(lender, borrower) {
    return :other_language
  }

  if not policy.borrows_other_formats and lender.format != borrower.format { return :other_format }
  none
}

// ## Which is best

// Ranks are compared field by field, and the lower one is better.
pub data Rank {
  is_borrowed: Bool,
  is_unpinned: Bool,  // This comes second, so that not even a pin puts a borrowed cover first.
  is_other_language: Bool,
  negated_pixels: Int,
  source_preference: Int,
  placeholders_per_million: Int,
  uploaded_at: Moment,
  key: CoverKey,  // so that no two covers tie
}

pub Rank is Ordered

pub fn rank(wanted: Wanted, candidate: Candidate) -> Rank {
  (cover, preferred) = (candidate.cover, wanted.policy.preferred_sources)
  Rank {
    is_borrowed: candidate.is_borrowed(wanted),
    is_unpinned: wanted.pinned_file != candidate.file(),
    is_other_language: not same_language(candidate.edition, wanted.edition),
    negated_pixels: -cover.picture.width * cover.picture.height,
    source_preference: preferred.find_where(id => id == candidate.source()) else preferred.size,
    placeholders_per_million: placeholders_per_million(candidate.track_record),
    uploaded_at: cover.uploaded_at,
    key: candidate.key,
  }
}

// This rounds up, so that only a source with no placeholders has a perfect record.
fn placeholders_per_million(record: TrackRecord) -> Int {
  if record.placeholders == 0 {
    0
  } else {
    (record.placeholders * 1_000_000).ceil_div(record.covers)
  }
}

pub fn best(wanted: Wanted, candidates: [Candidate]) -> Candidate? {
  claim (result is none) == every it in candidates { refusal(wanted, it) is not none }
  claim if result is some(chosen) {
    refusal(wanted, chosen) is none and any it in candidates { identical(it, chosen) }
  }

  claim if result is some(chosen) {
    every it in candidates {
      if refusal(wanted, it) is none { rank(wanted, chosen) <= rank(wanted, it) }
    }
  }

  claim if result is some(chosen) and chosen.edition_id() != wanted.edition_id {
    every it in candidates {
      if it.edition_id() == wanted.edition_id { refusal(wanted, it) is not none }
    }
  }

  eligible = candidates.filter(candidate => refusal(wanted, candidate) is none)
  eligible.min_by(candidate => rank(wanted, candidate))
}
