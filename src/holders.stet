// What's known of a series or a work once it has been merged. Its holder is the record that has its
// books now.
import error
import format { Flat }
import json { Json }
import ./names { Id }
import ./state { Holders }

// A series or a work as it's sent. One that's added may have a null `merged_into`, so that a record
// which was read can be sent back.
pub data Mergeable<Record> { id: Id, record: Flat<Record>, merged_into: Id? = none }
pub Mergeable<Record: Json> is Json { writes_null = true }

pub fn with_holder<Record>(holders: Holders, id: Id, take record: Record) -> Mergeable<Record> {
  Mergeable { id, record: Flat(record), merged_into: holders.get(id) }
}

pub fn check_names_no_holder<Record>(new: Mergeable<Record>) {
  if new.merged_into is not none {
    fail error.with_field(error.bad_request("is set only by a merge"), "merged_into")
  }
}

pub fn check_is_unmerged(holders: Holders, id: Str) {
  if holders.get(id) is some(holder) {
    // These are safe to log, since both are stored ids.
    fail error.conflict(error.any_text("{id} has been merged into {holder}"), code: "merged")
  }
}

// The records that were merged into `from` go with it, so that finding a holder takes one lookup.
pub fn record_merge(edit holders: Holders, from: Id, into: Id) {
  claim holders.has_same_origin(old holders)
  claim every id: Text {
    holders.row(id)
      == if id == from or (old holders).row(id) == from {
        some(into)
      } else {
        (old holders).row(id)
      }
  }

  ids = holders.all_with_key(it => it.holder, from).keys()
  for done, id in ids {
    invariant every other: Text {
      holders.row(other)
        == if ids[..done].has(other) { some(into) } else { (old holders).row(other) }
    }

    holders.put(id, into)
  }

  holders.put(from, into)
}
