// A library's policy: which covers it accepts, and whose it prefers.
import json { Json }
import ./names { Id }
import ./pictures { Side }

pub type Sources = List<Id> where it.size <= 200, "must have at most 200 members"

// By default, a cover is borrowed only from the safest match, and a picture that's too small to be
// a cover, such as a single pixel, is refused.
pub data Policy {
  borrows: Bool = true,
  borrows_other_languages: Bool = false,
  borrows_other_formats: Bool = false,
  min_width: Side = 50,
  min_height: Side = 50,
  preferred_sources: Sources = [],  // best first
  blocked_sources: Sources = [],
}

pub Policy is Json
