// What a client is told about a cover, including whether it's borrowed.
import json { Json }
import ./ranking { Candidate, Wanted }

pub type Match = exact | borrowed
pub Match is Json

// `edition` is the one that the cover was uploaded for. `caption` is for a catalog to show beside a
// borrowed cover.
pub data Label {
  match: Match,
  caption: Text?,
  edition: Text,
  language: Text,
  source: Text,
  file: Text,
  media_type: Text,
  width: Int,
  height: Int,
}

pub Label is Json { writes_null = true }

pub fn label_for(wanted: Wanted, candidate: Candidate) -> Label {
  (is_borrowed, picture) = (candidate.is_borrowed(wanted), candidate.cover.picture)
  Label {
    match: if is_borrowed { :borrowed } else { :exact },
    caption: if is_borrowed { "Cover from another edition" } else { none },
    edition: candidate.edition_id(),
    language: candidate.edition.language,
    source: candidate.source(),
    file: candidate.file(),
    media_type: picture.kind.media_type,
    width: picture.width,
    height: picture.height,
  }
}
