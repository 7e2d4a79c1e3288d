// The four limits on what one key's edits can add. Styles are kept in memory, and the record and
// the history are never pruned, so without these one holder could fill the server.
import error
import ./catalog { Style }
import ./state { State }

// A key is used up once it has added this much, so the edit that reaches a limit is still saved.
table Limit       | amount: Int | message: error.Sentence {
  catalog_bytes   | 32 << 20    | "this key has stored too much, so ask for a new one"
  record_bytes    | 128 << 20   | "this key has written too much, so ask for a new one"
  history_bytes   | 128 << 20   | "this key has moved too many items, so ask for a new one"
  history_changes | 100_000     | "this key has moved too many items, so ask for a new one"
}

fn Limit.is_reached(self, state: State, key_id: Str) -> Bool {
  added = match self {
    :catalog_bytes => state.catalog_bytes_added_by(key_id)
    :record_bytes => state.record.bytes_added_by(key_id)
    :history_bytes => state.history.bytes_added_by(key_id)
    :history_changes => state.history.changes_added_by(key_id)
  }

  added >= @amount
}

// The limits as claims state them, with numbers of their own so that a slip in the table shows.
// They leave out `history_changes`, which an index on disk counts, since a proof can't read that.
pub spec fn has_bytes_left(state: State, key_id: Str) -> Bool {
  state.catalog_bytes_added_by(key_id) < 32 << 20
    and state.record.bytes_added_by(key_id) < 128 << 20
    and state.history.bytes_added_by(key_id) < 128 << 20
}

// Fails with 409 if the key is used up. If it has reached several limits, the first one is named.
pub fn check(state: State, key_id: Str) {
  claim if not has_bytes_left(state, key_id) { fails }

  for limit in Limit.all {
    if limit.is_reached(state, key_id) { fail error.conflict(limit.message, code: "key_used_up") }
  }
}

// `State.rules` asks the next two of every change by a holder. Together they keep a key within its
// limits on bytes, but for the edit that reaches one.

// Whether the key had bytes left, or else changed no style and added nothing to the history.
pub fn are_respected(before: State, after: State, key_id: Str) -> Bool {
  is_within_byte_limits(before, key_id)
    or (after.styles.all_changes(before.styles, (_, _, _) => false)
      and after.history.has_same_shifts(before.history))
}

// Whether the key is charged just what the styles grew by. The record and the history keep their
// own counts as they're added to.
pub fn is_growth_counted(before: State, after: State, key_id: Str) -> Bool {
  growth = after.styles.total_change(before.styles, Style.weight)
  i128(after.catalog_bytes_added_by(key_id)) - before.catalog_bytes_added_by(key_id)
    == max(growth, 0)
}

fn is_within_byte_limits(state: State, key_id: Str) -> Bool {
  claim result == has_bytes_left(state, key_id)

  [Limit.catalog_bytes, :record_bytes, :history_bytes].all(limit => {
    not limit.is_reached(state, key_id)
  })
}
