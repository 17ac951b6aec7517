// What the routes for the shared catalog have in common. They're in series.stet, works.stet,
// editions.stet and merges.stet. Libraries add records. Only the operator corrects or merges them,
// since that changes every library's results.
import server/http
import server/saved_state { Tx }
import ./state { State }

// A merge or a correction is one change that can't be split, and it may move millions of works or
// judge a file that millions of covers have. These leave room for the most that a change can write.
pub const long_change = http.Options { time_limit: 10m, cpu: 60s, memory: 4 << 30 }

pub fn count_new_record(edit state: State, tx: Tx) {
  state.records_added.put(tx.user_id, (state.records_added.get(tx.user_id) else 0) + 1)
}
