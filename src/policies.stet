// A library's policy, which says which covers it accepts, and its rulings on single files.
import json { Json }
import ./names { Id, Title }
import ./pictures { Side }

pub type Sources = List<Id> where it.size <= 200, "must have at most 200 members"

// By default, a cover is borrowed only from the safest match, and a picture that's too small to be
// a cover, such as a single pixel, is refused.
pub data Policy {
  borrows: Bool = true,
  borrows_other_languages: Bool = false,
  borrows_other_formats: Bool = false,
  min_width: Side = 50,
  min_height: Side = 50,
  preferred_sources: Sources = [],  // best first
  blocked_sources: Sources = [],
}

pub Policy is Json

// A librarian clears a file that was wrongly judged a placeholder, and blocks one that's unwanted,
// such as a placeholder that's on only one book so far.
pub type Verdict = cleared | blocked

pub type Works = List<Id> where 1 <= it.size <= 200, "must have 1 to 200 works"

// With `works`, the ruling is only for those works' editions. That suits a real cover which was
// also uploaded for the wrong book. rulings.stet decides whether one applies to a work.
pub data Ruling { verdict: Verdict, works: Works? = none, note: Title? = none }
pub Ruling is Json { writes_null = true }
