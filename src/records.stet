// The catalog's records. Editions are grouped into works, and works into series.
import json { Json }
import ./isbns { Isbns }
import ./names { Id, Title }

pub data Series { title: Title }
pub Series is Json

pub data Work { title: Title, series: Id? = none }
pub Work is Json { writes_null = true }

// Related works may share artwork. Two works that are in no series have nothing in common.
pub fn are_related(id: Str, work: Work, other_id: Str, other: Work) -> Bool {
  id == other_id or (work.series is not none and work.series == other.series)
}

// A code from ISO 639-2, as in a MARC record. "und" is a language that isn't known.
pub type Language = Text
  where it.size == 3 and it.bytes.all(byte => byte is 'a'..='z'),
    "must be a code of three lower-case letters, such as eng"

pub type Format = print | ebook | audio

// `version` sets apart an edition whose contents differ, such as "abridged" or "3rd edition".
pub data Edition {
  work: Id,
  language: Language,
  format: Format,
  version: Title? = none,
  isbns: Isbns = [],
}

pub Edition is Json { writes_null = true }

// The codes for an undetermined, a mixed and an uncoded language don't say which one a book is in,
// so two editions that share one of those may still differ.
pub fn same_language(a: Edition, b: Edition) -> Bool {
  a.language == b.language and a.language is not "und" | "mul" | "mis"
}
