// Decides which of a library's rulings apply to a work. One that lists no works applies to all of
// them. A block also applies to the holder of a merged work that it lists, but a clearance doesn't.
import ./policies { Ruling, Verdict }
import ./state { State }

// One library's rulings, as they apply to one work's editions.
pub type Rulings {
  state: read State,
  library: Str,
  work: Str,
  merged_works: Set<Text>?,  // a faster copy of the work's rows in `work_holders`, if it has one
}
  claim if @merged_works is some(merged) {
    every id: Text { merged.has(id) == (@state.work_holders.row(id) == @work) }
  }

// `file_count` is how many files will be asked about, and affects only the speed. Each one's ruling
// may list 200 works, and a set is much faster to ask than the table. But a work may hold far more
// merged ones than it has files, and then the set would cost more to make than it saves.
pub fn for_work(state: State, library: Str, work: Str, file_count: Int = 1) -> Rulings {
  claim identical(result.state, state) and result.library == library and result.work == work

  merged_works = if state.work_holders.count_by(it => it.holder, work) <= file_count {
    some(Set.of(state.work_holders.all_with_key(it => it.holder, work).keys()))
  } else {
    none
  }

  Rulings { state, library, work, merged_works }
}

// Returns none if the library has no ruling on this file that applies to the work.
pub fn Rulings.verdict_on(self, file: Str) -> Verdict? {
  claim result == verdict_in(@state, @library, file, @work)

  try @state.rulings.read((@library, file), ruling => {
    if @applies(ruling) { some(ruling.verdict) } else { none }
  })
}

fn Rulings.applies(self, ruling: Ruling) -> Bool {
  works = ruling.works else return true
  match ruling.verdict {
    :cleared => works.any(id => id == @work)
    :blocked => works.any(id => id == @work or @holds(id))
  }
}

// Whether that work has been merged into this one.
fn Rulings.holds(self, id: Str) -> Bool {
  @merged_works?.has(id) else (@state.work_holders.get(id) == @work)
}

pub spec fn verdict_in(state: State, library: Str, file: Str, work: Str) -> Verdict? {
  match state.rulings.row((library, file)) {
    some(ruling)
      if (if ruling.works is some(works) {
        any id in works {
          id == work or (ruling.verdict is :blocked and state.work_holders.row(id) == work)
        }
      }) => some(ruling.verdict)
    else => none
  }
}
