// The invariants, which are what's true of the stored rows after every change. They're about rows
// that a change doesn't read, so they're only proved, and none of them runs. They read the tables
// directly, and share no helper with the code.
import ./isbns { Isbn }
import ./state { CoverKey, Holders, State }

// This is the whole set, which `State.rules` has every route prove. Each of the four invariants is
// kept without assuming the others, so it's still kept where an earlier release's data breaks
// another. The last two lines are about the change itself, and each rests on one invariant.
pub spec fn keeps_invariants(before: State, after: State) -> Bool {
  (if has_sound_covers(before) { has_sound_covers(after) })
    and (if has_unique_isbns(before) { has_unique_isbns(after) })
    and (if has_no_stray_covers(before) { has_no_stray_covers(after) })
    and (if has_sound_merges(before) { has_sound_merges(after) })
    and (if has_sound_covers(before) { judges_fairly(before, after) })
    and (if has_sound_merges(before) { keeps_blocks(before, after) })
}

pub proof fn a_new_store_has_every_invariant() {
  claim has_sound_covers(State {})
  claim has_unique_isbns(State {})
  claim has_no_stray_covers(State {})
  claim has_sound_merges(State {})
}

// ## Covers

// The judgments and the counts agree with the covers that are stored.
pub spec fn has_sound_covers(state: State) -> Bool {
  has_sound_keys(state)
    and is_fully_judged(state)
    and has_true_cover_counts(state)
    and has_true_track_records(state)
}

// A cover's key names an edition in the catalog.
pub spec fn has_sound_keys(state: State) -> Bool {
  every key: CoverKey {
    if state.covers.row(key) is not none { state.editions.row(key.0) is not none }
  }
}

// ## ISBNs

pub spec fn has_isbn(state: State, edition: Str, isbn: Isbn) -> Bool {
  state.editions.row(edition) is some(record) and record.isbns.has(isbn)
}

// No two editions have the same ISBN.
pub spec fn has_unique_isbns(state: State) -> Bool {
  every isbn: Isbn {
    every a: Text {
      every b: Text {
        if has_isbn(state, a, isbn) and has_isbn(state, b, isbn) { a == b }
      }
    }
  }
}

// A cover that came by an ISBN is on the edition that has that ISBN.
pub spec fn has_no_stray_covers(state: State) -> Bool {
  every key: CoverKey {
    if state.covers.row(key)?.isbn is some(isbn) { has_isbn(state, key.0, isbn) }
  }
}

// ## Merges

// No edition is in a merged work, and no work is in a merged series. Nor is either a holder.
pub spec fn has_sound_merges(state: State) -> Bool {
  has_final_holders(state.series_holders)
    and has_final_holders(state.work_holders)
    and every id: Text {
      (if state.editions.row(id) is some(edition) { state.work_holders.row(edition.work) is none })
        and if state.works.row(id)?.series is some(series) {
          state.series_holders.row(series) is none
        }
    }
}

spec fn has_final_holders(holders: Holders) -> Bool {
  every id: Text {
    if holders.row(id) is some(holder) { holders.row(holder) is none }
  }
}

// Whether the library's ruling on this file is a block that applies to this work's editions.
pub spec fn has_blocked(state: State, library: Str, file: Str, work: Str) -> Bool {
  state.rulings.row((library, file)) is some(ruling)
    and ruling.verdict is :blocked
    and if ruling.works is some(works) {
      any id in works { id == work or state.work_holders.row(id) == work }
    }
}

// A file stays blocked for an edition, unless the library changes its ruling, or the edition is
// taken out of a work that hasn't been merged.
pub spec fn keeps_blocks(before: State, after: State) -> Bool {
  every edition: Text {
    every key: (Text, Text) {
      if before.editions.row(edition)?.work is some(was)
          and after.editions.row(edition)?.work is some(work)
          and (work == was or after.work_holders.row(was) is not none)
          and after.rulings.row(key) == before.rulings.row(key)
          and has_blocked(before, key.0, key.1, was) {
        has_blocked(after, key.0, key.1, work)
      }
    }
  }
}

// ## Placeholders

// Every file that's on two unrelated books has been judged.
pub spec fn is_fully_judged(state: State) -> Bool {
  every file: Text { has_judgment(state, file) or is_unmixed(state, file) }
}

// A change judges a file only if it leaves that file on two unrelated books.
pub spec fn judges_fairly(before: State, after: State) -> Bool {
  every file: Text {
    if has_judgment(after, file) and not has_judgment(before, file) { not is_unmixed(after, file) }
  }
}

pub spec fn has_judgment(state: State, file: Str) -> Bool {
  state.placeholders.row(file) is not none
}

// Whether two editions are of one work, or of two works in one series.
pub spec fn may_share(state: State, a: Str, b: Str) -> Bool {
  one = state.editions.row(a)?.work else return false
  other = state.editions.row(b)?.work else return false
  one == other
    or (state.works.row(one)?.series is some(series) and state.works.row(other)?.series == series)
}

pub spec fn has_file(state: State, key: CoverKey, file: Str) -> Bool {
  state.covers.row(key) is not none and key.2 == file
}

// Whether every edition that has this file may share it with `edition`.
pub spec fn is_kept_to_relatives(state: State, file: Str, edition: Str) -> Bool {
  every key: CoverKey {
    if has_file(state, key, file) { may_share(state, key.0, edition) }
  }
}

// Whether the editions that have this file may all share it with each other.
pub spec fn is_unmixed(state: State, file: Str) -> Bool {
  every key: CoverKey {
    if has_file(state, key, file) { is_kept_to_relatives(state, file, key.0) }
  }
}

// ## Counts

// Each work's count is the number of covers that its editions have.
pub spec fn has_true_cover_counts(state: State) -> Bool {
  every work: Text {
    (state.cover_counts.row(work) else 0) == covers_in_work(state, work)
  }
}

pub spec fn covers_in_work(state: State, work: Str) -> Int {
  state.covers.entries().count(row => state.editions.row(row.0.0)?.work == work)
}

// Each source's record is the number of its covers, and of those whose file has been judged.
pub spec fn has_true_track_records(state: State) -> Bool {
  every source: Text {
    (state.track_records.row(source)?.covers else 0) == covers_from(state, source)
      and (state.track_records.row(source)?.placeholders else 0) == placeholders_from(state, source)
  }
}

pub spec fn covers_from(state: State, source: Str) -> Int {
  state.covers.entries().count(row => row.0.1 == source)
}

pub spec fn placeholders_from(state: State, source: Str) -> Int {
  state.covers.entries().count(row => row.0.1 == source and has_judgment(state, row.0.2))
}

// Counting a list of some covers' keys is the same as counting those covers in the table.
pub proof fn count_listed(state: State, keys: [CoverKey], is_counted: fn(CoverKey) -> Bool) {
  require keys.all_distinct(key => key), every key in keys { state.covers.has(key) }
  claim keys.count(is_counted)
    == state.covers.entries().count(row => keys.has(row.0) and is_counted(row.0))

  last = keys.last() else return
  (rows, rest) = (state.covers.entries(), keys[..keys.size - 1])
  count_listed(state, rest, is_counted)
  at = rows.find_where(row => row.0 == last) else return
  count_differs_at(
    rows,
    at,
    row => keys.has(row.0) and is_counted(row.0),
    row => rest.has(row.0) and is_counted(row.0),
  )
}
