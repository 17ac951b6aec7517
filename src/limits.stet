// How much a member or a work may hold. These are checked at every change, and aren't proved, since
// an honest request can break one. It then gets 409, with the rule's message.
import server/saved_state { Tx }
import ./state { State }

const max_records_per_member = 2_000_000
const max_rulings_per_library = 100_000
const max_editions_per_work = 5_000
const max_covers_per_work = 20_000  // One request may have to weigh them all.
const max_covers_per_edition_and_source = 10

pub fn enforce(before: State, after: State, edit tx: Tx) {
  tx.guard_rule(
    "a member's records are within the quota",
    after.records_added.all_new_values(
      before.records_added,
      count => count,
      count => count <= max_records_per_member,
    ),
    message: "You have added too many records.",
  )

  tx.guard_rule(
    "a library's rulings are within the quota",
    after.rulings.count_under(tx.user_id) <= max_rulings_per_library,
    message: "You have too many rulings.",
  )

  tx.guard_rule(
    "a work's editions are within the limit",
    after.editions.all_new_values(
      before.editions,
      edition => edition.work,
      work => after.editions.count_by(it => it.work, work) <= max_editions_per_work,
    ),
    message: "That work has too many editions.",
  )

  tx.guard_rule(
    "a source's covers for an edition are within the limit",
    after.covers.all_changes(before.covers, ((edition, source, _), _, _) => {
      after.covers.count_under((edition, source)) <= max_covers_per_edition_and_source
    }),
    message: "You have too many covers for that edition.",
  )

  tx.guard_rule(
    "a work's covers are within the limit",
    after.cover_counts.all_new_values(
      before.cover_counts,
      count => count,
      count => count <= max_covers_per_work,
    ),
    message: "That work has too many covers.",
  )
}
