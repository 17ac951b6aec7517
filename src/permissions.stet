// Who may change which of the stored rows. Each of these rules is proved of every route, and is
// also checked at every change.
import server/saved_state { Tx }
import server/store
import ./state { Cover, operator_role, State }

pub fn enforce(before: State, after: State, edit tx: Tx) {
  is_operator = tx.role == operator_role

  kept_members = tx.keeps_rule(
    "only the operator admits members and issues keys",
    is_operator or has_same_members(before, after),
  )
  proved require kept_members

  kept_records = tx.keeps_rule(
    "only the operator corrects a record",
    is_operator or only_adds_records(before, after),
  )
  proved require kept_records

  kept_holders = tx.keeps_rule(
    "only the operator merges records",
    is_operator or has_same_holders(before, after),
  )
  proved require kept_holders

  kept_covers = tx.keeps_rule(
    "a cover is its uploader's, though the operator may remove it",
    only_changes_own_covers(before, after, tx),
  )
  proved require kept_covers

  kept_files = tx.keeps_rule(
    "a file is kept under its own hash, while a cover has it",
    keeps_files_true(before, after),
  )
  proved require kept_files

  kept_judgments = tx.keeps_rule(
    "a judgment is never changed or removed",
    after.placeholders.all_old_rows(before.placeholders, _ => false),
  )
  proved require kept_judgments

  kept_overrides = tx.keeps_rule(
    "only a library changes its policy and overrides",
    only_changes_own_overrides(before, after, tx),
  )
  proved require kept_overrides

  kept_shared =
    tx.keeps_rule("an override changes nothing that's shared", keeps_overrides_apart(before, after))
  proved require kept_shared
}

fn has_same_members(before: State, after: State) -> Bool {
  is_unchanged(after.members, before.members) and is_unchanged(after.keys, before.keys)
}

fn only_adds_records(before: State, after: State) -> Bool {
  after.series.all_old_rows(before.series, _ => false)
    and after.works.all_old_rows(before.works, _ => false)
    and after.editions.all_old_rows(before.editions, _ => false)
}

fn has_same_holders(before: State, after: State) -> Bool {
  is_unchanged(after.series_holders, before.series_holders)
    and is_unchanged(after.work_holders, before.work_holders)
}

fn only_changes_own_covers(before: State, after: State, tx: Tx) -> Bool {
  // No request can make a change that has no caller. package.stet and a claim in main.stet see to
  // that.
  is_upgrade = tx.caller_id == ""
  after.covers.all_changes(before.covers, ((_, source, _), was, cover) => {
    source == tx.user_id
      or (tx.role == operator_role and cover is none)
      or (is_upgrade and was is some(it) and cover == Cover { ..it, unmoved_file: none })
  })
}

// This is inline because the proof for the upgrade has to see its body.
inline fn keeps_files_true(before: State, after: State) -> Bool {
  after.files.all_changes(before.files, (hash, _, stored) => match stored {
    some(it) => it.file.sha256 == hash
    none => after.covers.count_by(it => it.file, hash) == 0
  })
}

fn only_changes_own_overrides(before: State, after: State, tx: Tx) -> Bool {
  after.policies.all_changes(before.policies, (id, _, _) => id == tx.user_id)
    and after.rulings.all_changes(before.rulings, ((id, _), _, _) => id == tx.user_id)
    and after.pins.all_changes(before.pins, ((id, _), _, _) => id == tx.user_id)
}

// Whether a change leaves alone either every library's overrides, or all that's shared.
fn keeps_overrides_apart(before: State, after: State) -> Bool {
  // A new table won't compile until it's listed here. Give it a rule above too, if it needs one.
  State {
    members,
    keys,
    series,
    works,
    editions,
    records_added,
    series_holders,
    work_holders,
    covers,
    files,
    cover_counts,
    placeholders,
    track_records,
    policies,
    rulings,
    pins,
  } = after

  same_overrides = is_unchanged(policies, before.policies)
    and is_unchanged(rulings, before.rulings)
    and is_unchanged(pins, before.pins)
  same_overrides
    or (is_unchanged(members, before.members)
      and is_unchanged(keys, before.keys)
      and is_unchanged(series, before.series)
      and is_unchanged(works, before.works)
      and is_unchanged(editions, before.editions)
      and is_unchanged(records_added, before.records_added)
      and is_unchanged(series_holders, before.series_holders)
      and is_unchanged(work_holders, before.work_holders)
      and is_unchanged(covers, before.covers)
      and is_unchanged(files, before.files)
      and is_unchanged(cover_counts, before.cover_counts)
      and is_unchanged(placeholders, before.placeholders)
      and is_unchanged(track_records, before.track_records))
}

fn is_unchanged<K: store.SavedKey, V: Copy + Owned + Equal, By: store.Indexes<K, V>>(
  after: store.Table<K, V, store.InMemory, By>,
  before: store.Table<K, V, store.InMemory, By>,
) -> Bool {
  after.all_changes(before, (_, _, _) => false)
}
