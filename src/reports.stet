// Every route that changes items saves them here, so that managers learn what that did to the keys.
import error
import json { Json }
import server/http
import server/saved_state { Tx }
import ./catalog { Style }
import ./effects
import ./history { Author, KeyShift }
import ./ids { Code, ItemId }
import ./state { State, manager_role }

// A preview is answered as the change would be, and saves nothing.
pub data Mode { preview: Bool = false }
pub Mode is http.Query { null_is_none = false }

// A holder isn't sent `keys`, since other people's keys are none of their business.
pub type Report { saved: Bool, changed: List<ItemId>, keys: List<KeyShift>? }
pub Report is Json

pub fn save(edit state: State, edit tx: Tx, mode: Mode, code: Code, take after: Style) -> Report {
  live = state.live_keys(tx.now)
  found = effects.compare(state.style(code), after, live.map(((_, key)) => key.scope))
  var keys = List<KeyShift>()
  for at, shift in found.shifts {
    if shift.gained.is_empty() and shift.lost.is_empty() { continue }
    (id, key) = live[at]
    keys.push(KeyShift { key: id, holder: key.holder, gained: shift.gained, lost: shift.lost })
  }

  by: Author = if tx.role == manager_role { :manager(tx.user_id) } else { :key(tx.user_id) }
  state.history.record(tx.new_id(), tx.now, by, keys)
  state.put_style(code, after)
  if mode.preview { tx.dry_run() }
  Report {
    saved: not mode.preview,
    changed: found.changed,
    keys: if tx.role == manager_role { keys } else { none },
  }
}

// Everything else that a holder writes replaces what was there, so only the history needs a quota.
pub fn check_quota(state: State, key_id: Str, limit: Int = 100_000) {
  if state.history.changes_made_with(key_id) >= limit {
    fail error.conflict(
      "this key has moved too many items, so ask for a new one",
      code: "key_used_up",
    )
  }
}
