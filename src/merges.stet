// The routes by which the operator merges a duplicate series or work into another.
import error
import json { Json }
import server/http { Request, Response }
import server/verbs { Verbs }
import ./access { Operator }
import ./catalog { long_change }
import ./editions { put_edition }
import ./holders { check_is_unmerged, record_merge }
import ./integrity { has_sound_keys, has_true_cover_counts }
import ./names { Id }
import ./placeholders
import ./records { Edition, Work }
import ./refusals { not_in_catalog }
import ./state { database, Holders, State }

pub fn add_routes(edit router: http.Router<Text>) {
  router.with(long_change, group => {
    group.write("POST /series/:id/merge", merge_series)
    group.write("POST /works/:id/merge", merge_works)
  })
}

data Merge is Json { into: Id }
data Merged is Json { moved: Int }

fn check_merge(holders: Holders, id: Str, into: Str, exists: fn(Str) -> Bool) {
  if not exists(id) { fail error.not_found() }
  if not exists(into) { fail not_in_catalog("into") }
  if into == id {
    fail error.with_field(error.bad_request("must be another record"), "into")
  }

  check_is_unmerged(holders, into)
  if holders.get(id) != into { check_is_unmerged(holders, id) }
}

// Works that were related still are, so there's no file to judge.
fn merge_series(operator: Operator, request: Request, id: Id, merge: Merge) -> Response {
  database.write(request, operator, (state, tx) => {
    access.permit_operator(tx)
    check_merge(state.series_holders, id, merge.into, series => state.series.has(series))
    record_merge(edit state.series_holders, id, merge.into)
    http.json_of(200, Merged { moved: move_works(edit state, id, merge.into) })
  })
}

// Returns how many works it moved.
fn move_works(edit state: State, from: Id, into: Id) -> Int {
  claim identical(state, State { ..old state, works: state.works })
  claim state.works.has_same_origin(old state.works)
  claim every id: Text {
    state.works.row(id) == match (old state).works.row(id) {
      some(work) if work.series == from => some(Work { ..work, series: into })
      unmoved => unmoved
    }
  }

  ids = state.works.all_with_key(it => it.series, from).keys()
  for done, id in ids {
    invariant every other: Text {
      state.works.row(other) == match (old state).works.row(other) {
        some(work) if ids[..done].has(other) => some(Work { ..work, series: into })
        unmoved => unmoved
      }
    }

    state.works.put(id, Work { ..state.work(id), series: into })
  }

  ids.size
}

// Files are judged only after the last edition has moved, since those that share artwork are apart
// until then.
fn merge_works(operator: Operator, request: Request, id: Id, merge: Merge) -> Response {
  database.write(request, operator, (state, tx) => {
    access.permit_operator(tx)
    check_merge(state.work_holders, id, merge.into, work => state.works.has(work))
    moved = move_editions(edit state, id, merge.into)
    record_merge(edit state.work_holders, id, merge.into)
    placeholders.review_work(edit state, merge.into, tx.now)
    http.json_of(200, Merged { moved })
  })
}

// Returns how many editions it moved.
fn move_editions(edit state: State, from: Id, into: Id) -> Int {
  claim if has_sound_keys(old state) and has_true_cover_counts(old state) {
    has_true_cover_counts(state)
  }

  claim identical(state, State {
    ..old state,
    editions: state.editions,
    cover_counts: state.cover_counts,
  })

  claim if succeeds {
    every id: Text {
      state.editions.row(id) == match (old state).editions.row(id) {
        some(edition) if edition.work == from => some(Edition { ..edition, work: into })
        unmoved => unmoved
      }
    }
  }

  ids = state.editions_of(from)
  for done, id in ids {
    invariant every other: Text {
      state.editions.row(other) == match (old state).editions.row(other) {
        some(edition) if ids[..done].has(other) => some(Edition { ..edition, work: into })
        unmoved => unmoved
      }
    }

    put_edition(edit state, id, Edition { ..state.edition(id), work: into })
  }

  ids.size
}
