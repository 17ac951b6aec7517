// These tests break each rule in `State.rules` on purpose. The routes never do, so nothing else
// would notice if a rule were weakened or removed.

const emma = Work { title: "Emma" }
const cleared = Ruling { verdict: :cleared }
const printing = Edition { work: "emma", language: "eng", format: :print }

const cover = Cover {
  picture: Picture { kind: :png, width: 1, height: 1 },
  uploaded_at: Moment.epoch(),
}

fn stored(number: Int) -> StoredFile {
  StoredFile { file: attachments.fake_file("{number}"), owner: "york" }
}

fn key_of(edition: Str, source: Str, number: Int) -> CoverKey {
  (edition, source, stored(number).file.sha256)
}

fn sample() -> State {
  var state = State {}
  state.members.put("york", Member { name: "York", kind: :library })
  state.series.put("austen", Series { title: "Austen" })
  state.works.put("emma", emma)
  state.editions.put("emma-1", printing)
  state.covers.put(key_of("emma-1", "york", 0), cover)
  state.files.put(stored(0).file.sha256, stored(0))
  state.placeholders.put("blank", Judgment { judged_at: Moment.epoch(), editions: ("a", "b") })
  state
}

// Returns whether the rules let the member `user_id` make this edit to the sample.
fn is_allowed(user_id: Str, make_edit: fn(edit State)) -> Bool {
  is_allowed_after(sample(), user_id, make_edit)
}

fn is_allowed_after(before: State, user_id: Str, make_edit: fn(edit State)) -> Bool {
  var after = copy before, tx = saved_state.fake_tx(user_id, Moment.epoch())
  make_edit(edit after)
  saved_state.run_rules(before, after, edit tx)
  tx.broken_rule is none
}

test "a member can't change the members or their keys" {
  key = ApiKey { holder: "Ann", hash: "00" }
  expect not is_allowed("york", state => state.members.remove("york"))
  expect not is_allowed("york", state => state.keys.put(("york", "1"), key))
}

test "a member can add a record, but can't change one" {
  expect is_allowed("york", state => state.works.put("persuasion", emma))
  expect not is_allowed("york", state => state.series.remove("austen"))
  expect not is_allowed("york", state => state.works.put("emma", Work { ..emma, series: "austen" }))
  expect not is_allowed("york", state => state.editions.remove("emma-1"))
}

test "a member can't merge records" {
  expect not is_allowed("york", state => state.series_holders.put("austen", "bronte"))
  expect not is_allowed("york", state => state.work_holders.put("emma-dup", "emma"))
}

test "a member adds at most 2,000,000 records, and a work has at most 5,000 editions" {
  expect is_allowed("york", state => state.records_added.put("york", 2_000_000))
  expect not is_allowed("york", state => state.records_added.put("york", 2_000_001))

  var full = sample()
  for i in 2..5_000 { full.editions.put("{i}", printing) }
  expect is_allowed_after(full, "york", state => state.editions.put("5000", printing))
  full.editions.put("5000", printing)
  expect not is_allowed_after(full, "york", state => state.editions.put("5001", printing))
}

test "a member can't add or remove another's cover" {
  expect is_allowed("york", state => state.covers.remove(key_of("emma-1", "york", 0)))
  expect not is_allowed("hull", state => state.covers.remove(key_of("emma-1", "york", 0)))
  expect not is_allowed("hull", state => state.covers.put(key_of("emma-1", "york", 1), cover))
}

test "a member can't change another's cover" {
  later = Cover { ..cover, uploaded_at: Moment.epoch() + 1s }
  expect not is_allowed("hull", state => state.covers.put(key_of("emma-1", "york", 0), later))
}

test "only the upgrade may clear the old file of a cover that isn't its own, and it may do no more" {
  key = key_of("emma-1", "york", 0)
  var unmoved = sample()
  unmoved.covers.put(key, Cover { ..cover, unmoved_file: stored(0).file })
  upgrade = ""
  expect is_allowed_after(unmoved, upgrade, state => state.covers.put(key, cover))
  expect not is_allowed_after(unmoved, "hull", state => state.covers.put(key, cover))

  var after = copy unmoved
  var tx = saved_state.fake_tx("OPERATOR_TOKEN", Moment.epoch(), role: operator_role)
  after.covers.put(key, cover)
  saved_state.run_rules(unmoved, after, edit tx)
  expect tx.broken_rule is not none

  later = Cover { ..cover, uploaded_at: Moment.epoch() + 1s }
  expect not is_allowed_after(unmoved, upgrade, state => state.covers.put(key, later))
  expect not is_allowed_after(unmoved, upgrade, state => state.covers.remove(key))
}

test "a file is kept only under its own hash, and stays until its last cover goes" {
  hash = stored(0).file.sha256
  expect not is_allowed("york", state => state.files.put(hash, stored(1)))
  expect not is_allowed("york", state => state.files.remove(hash))
  expect is_allowed("york", state => {
    state.covers.remove(key_of("emma-1", "york", 0))
    state.files.remove(hash)
  })
}

test "a work has at most 20,000 covers" {
  expect is_allowed("york", state => state.adjust_cover_count("emma", 20_000))
  expect not is_allowed("york", state => state.adjust_cover_count("emma", 20_001))
}

test "a judgment can't be removed" {
  expect not is_allowed("york", state => state.placeholders.remove("blank"))
}

test "a library can't change another's policy or overrides" {
  (user, is_own) = each(("york", true), ("hull", false))
  expect is_allowed(user, state => state.policies.put("york", Policy {})) == is_own
  expect is_allowed(user, state => state.rulings.put(("york", "blank"), cleared)) == is_own
  expect is_allowed(user, state => state.pins.put(("york", "emma-1"), "0".repeat(64))) == is_own
}

test "a library has at most 100,000 rulings" {
  var full = sample()
  for i in 1..100_000 { full.rulings.put(("york", "{i}"), cleared) }
  expect is_allowed_after(full, "york", state => state.rulings.put(("york", "a"), cleared))
  full.rulings.put(("york", "a"), cleared)
  expect not is_allowed_after(full, "york", state => state.rulings.put(("york", "b"), cleared))
}

test "an override can't change what other libraries see" {
  expect is_allowed("york", state => state.adjust_track_record("hull", covers: 1))
  expect not is_allowed("york", state => {
    state.rulings.put(("york", "blank"), cleared)
    state.adjust_track_record("hull", covers: 1)
  })
}
