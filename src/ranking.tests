import ./pictures { Picture, Side }

const english = Edition { work: "emma", language: "eng", format: :print }
const french = Edition { ..english, language: "fre" }
const lenient = Policy { borrows_other_languages: true, borrows_other_formats: true }

fn wanting(policy: Policy = Policy {}, edition: Edition = english) -> Wanted {
  Wanted { library: "york", edition_id: "own", edition, policy }
}

fn offer(
  edition_id: Str,
  edition: Edition = english,
  source: Str = "acme",
  width: Side = 400,
  height: Side = 600,
) -> Candidate {
  picture = Picture { kind: :png, width, height }
  cover = Cover { picture, uploaded_at: Moment.epoch() }
  Candidate { key: (edition_id, source, "hash"), edition: Frozen.of(edition), cover }
}

test "a placeholder, a blocked source and a small picture are refused, even for the exact edition" {
  expect refusal(wanting(), offer("own", width: 50, height: 50)) is none
  expect refusal(wanting(), offer("own", width: 49)) == :too_small
  expect refusal(wanting(), offer("own", height: 49)) == :too_small
  expect refusal(wanting(), Candidate { ..offer("own"), is_placeholder: true }) == :placeholder
  expect refusal(wanting(Policy { blocked_sources: ["acme"] }), offer("own")) == :blocked_source
  expect refusal(wanting(Policy { borrows: false }), offer("own")) is none
}

test "a policy can waive the language and the format of a match, but not its work or version" {
  audio = Edition { ..english, format: :audio }
  expect refusal(wanting(), offer("other")) is none
  expect refusal(wanting(Policy { ..lenient, borrows: false }), offer("other")) == :no_borrowing
  expect refusal(wanting(), offer("other", french)) == :other_language
  expect refusal(wanting(), offer("other", audio)) == :other_format
  for edition in [french, audio] {
    expect refusal(wanting(lenient), offer("other", edition)) is none
  }

  expect refusal(wanting(lenient), offer("other", Edition { ..english, work: "mort" }))
    == :other_work
  abridged = Edition { ..english, version: "abridged" }
  expect refusal(wanting(lenient), offer("other", abridged)) == :other_version
  expect refusal(wanting(lenient, abridged), offer("other")) == :other_version
}

test "two unknown languages aren't a match" {
  unknown = Edition { ..english, language: each("und", "mul", "mis") }
  expect refusal(wanting(edition: unknown), offer("other", unknown)) == :other_language
  expect refusal(wanting(edition: unknown), offer("own", unknown)) is none
}

test "covers rank by edition, language, size, preferred source, track record and then age" {
  wanted = wanting(Policy { ..lenient, preferred_sources: ["york", "hull"] })
  careless = TrackRecord { covers: 4, placeholders: 2 }
  careful = TrackRecord { covers: 2_000_000, placeholders: 1 }
  var late = offer("a")
  late.cover.uploaded_at += 1s
  in_order = [
    offer("own", width: 50, height: 50),
    Candidate { ..offer("z", width: 401), track_record: careless },
    Candidate { ..offer("y", source: "york"), track_record: careless },
    offer("x", source: "hull"),
    offer("v"),
    offer("w"),
    late,
    Candidate { ..offer("c"), track_record: careful },
    Candidate { ..offer("b"), track_record: careless },
    offer("d", french, width: 4000),
  ]

  for first in 0..in_order.size {
    expect best(wanted, in_order[first..])?.edition_id() == in_order[first].edition_id()
    expect best(wanted, in_order[first..].reversed())?.edition_id() == in_order[first].edition_id()
  }
}

test "a cover is borrowed when the edition's own isn't eligible" {
  blank = Candidate { ..offer("own"), is_placeholder: true }
  expect best(wanting(), [blank, offer("other")])?.edition_id() == "other"
  expect best(wanting(), [blank]) is none and best(wanting(), []) is none
}
