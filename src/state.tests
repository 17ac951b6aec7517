// These tests break each rule in `State.rules` on purpose. The routes never do, so nothing else
// would notice if a rule were weakened or removed.

const emma = Work { title: "Emma" }
const printing = Edition { work: "emma", language: "eng", format: :print }

fn sample() -> State {
  var state = State {}
  state.members.put("york", Member { name: "York", kind: :library })
  state.series.put("austen", Series { title: "Austen" })
  state.works.put("emma", emma)
  state.editions.put("emma-1", printing)
  state
}

// Returns whether the rules let the member `user_id` make this edit to the sample.
fn is_allowed(user_id: Str, make_edit: fn(edit State)) -> Bool {
  before = sample()
  var after = copy before, tx = saved_state.fake_tx(user_id, Moment.epoch())
  make_edit(edit after)
  saved_state.run_rules(before, after, edit tx)
  tx.broken_rule is none
}

test "a member can't change the members or their keys" {
  key = ApiKey { holder: "Ann", hash: "00" }
  expect not is_allowed("york", state => state.members.remove("york"))
  expect not is_allowed("york", state => state.keys.put(("york", "1"), key))
}

test "a member can add a record, but can't change one" {
  expect is_allowed("york", state => state.works.put("persuasion", emma))
  expect not is_allowed("york", state => state.series.remove("austen"))
  expect not is_allowed("york", state => state.works.put("emma", Work { ..emma, series: "austen" }))
  expect not is_allowed("york", state => state.editions.remove("emma-1"))
}

test "a member adds at most 2,000,000 records, and a work has at most 5,000 editions" {
  expect is_allowed("york", state => state.records_added.put("york", 2_000_000))
  expect not is_allowed("york", state => state.records_added.put("york", 2_000_001))
  expect is_allowed("york", state => for i in 1..5_000 { state.editions.put("{i}", printing) })
  expect not is_allowed("york", state => for i in 1..5_001 { state.editions.put("{i}", printing) })
}
