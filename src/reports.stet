// Every route that changes items saves them here, so that managers learn what that did to the keys.
import json { Json }
import server/http
import server/saved_state { Tx }
import ./catalog { Style, Styles }
import ./effects { Effects, Shift, is_changed }
import ./history { Author, History, KeyShift }
import ./ids { Code, ItemId, in_order, is_in_order }
import ./scope { Scope, enters }
import ./state { State, manager_role }

// A preview is answered as the change would be, and saves nothing.
pub data Mode { preview: Bool = false }
pub Mode is http.Query { null_is_none = false }

// A holder isn't sent `keys`, since other people's keys are none of their business.
pub type Report {
  pub readonly saved: Bool,
  pub readonly changed: List<ItemId>,
  pub readonly keys: List<KeyShift>?,
}

pub Report is Json

// Whether saving these styles would change an item.
pub spec fn changes_item(state: State, styles: Styles, id: ItemId) -> Bool {
  any code, after in styles { is_changed(state.stored(code), after, id) }
}

spec fn gains(scope: Scope, state: State, styles: Styles, id: ItemId) -> Bool {
  any code, after in styles { enters(scope, state.stored(code), after, id) }
}

spec fn loses(scope: Scope, state: State, styles: Styles, id: ItemId) -> Bool {
  any code, after in styles { enters(scope, after, state.stored(code), id) }
}

spec fn is_whole_shift(shift: Shift, scope: Scope, state: State, styles: Styles) -> Bool {
  every id: ItemId {
    shift.gained.has(id) == gains(scope, state, styles, id)
      and shift.lost.has(id) == loses(scope, state, styles, id)
  }
}

// Whether these are exactly the live keys that gain or lose items, each once and with its own.
pub spec fn are_the_shifts(shifts: [KeyShift], state: State, now: Moment, styles: Styles) -> Bool {
  opaque
  (every shift in shifts {
    state.live_row(shift.key, now) is some(key)
      and shift.holder == key.holder
      and is_whole_shift(Shift { gained: shift.gained, lost: shift.lost }, key.scope, state, styles)
      and not (shift.gained.is_empty() and shift.lost.is_empty())
  })
    and (every id: Text {
      if state.live_row(id, now) is some(key) and moves_an_item(key.scope, state, styles) {
        any shift in shifts { shift.key == id }
      }
    })
    and shifts.all_distinct(shift => shift.key)
}

spec fn moves_an_item(scope: Scope, state: State, styles: Styles) -> Bool {
  any id: ItemId {
    gains(scope, state, styles, id) or loses(scope, state, styles, id)
  }
}

// Saves one style, and charges a holder's key for it.
pub fn save(edit state: State, edit tx: Tx, mode: Mode, code: Code, take after: Style) -> Report {
  spec was = (old state).style(code)

  claim every id: ItemId { result.changed.has(id) == is_changed(was, old after, id) }
  claim (result.keys is not none) == (tx.role == manager_role)

  // It's one change, and this is its report.
  claim save_all.calls.size == 1
  claim last save_all returned report and identical(report, result)

  // What's reported is all that's done to the catalog.
  claim state.styles.differs_only_at((old state).styles, code)
  claim identical(
    state.styles.row(code),
    if (old after).items.is_empty() { none } else { some(old after) },
  )

  // A holder's key pays for what the style grows by, and gets nothing back if it shrinks.
  claim state.spent.differs_only_at((old state).spent, tx.user_id)
  claim state.catalog_bytes_added_by(tx.user_id) - (old state).catalog_bytes_added_by(tx.user_id)
    == if tx.role == manager_role { 0 } else { max((old after).weight() - was.weight(), 0) }

  claim tx.saves_nothing() == (mode.preview or (old tx).saves_nothing())
  claim result.saved == not mode.preview

  if tx.role != manager_role {
    state.count_catalog_bytes(tx.user_id, after.weight() - state.style(code).weight())
  }

  var styles: Styles = Map()
  styles[code] = after
  save_all(edit state, edit tx, mode, styles)
}

// Saves any number of styles as one change.
pub fn save_all(edit state: State, edit tx: Tx, mode: Mode, take styles: Styles) -> Report {
  // The report is exact, and only a manager's has the keys.
  claim every id: ItemId {
    result.changed.has(id) == changes_item(old state, old styles, id)
  }

  claim is_in_order(result.changed)
  claim if tx.role == manager_role {
    result.keys is some(keys) and are_the_shifts(keys, old state, tx.now, old styles)
  } else {
    result.keys is none
  }

  // What's reported is all that's done to the catalog.
  claim every code: Code {
    identical(
      state.styles.row(code),
      if (old styles).get(code) is some(after) {
        if after.items.is_empty() { none } else { some(after) }
      } else {
        (old state).styles.row(code)
      },
    )
  }

  // A preview tells the store to discard its edits, any other change is kept, and the reply says
  // which.
  claim tx.saves_nothing() == (mode.preview or (old tx).saves_nothing())
  claim result.saved == not mode.preview

  // The history is given the same shifts, whoever made the change.
  claim History.add.calls.size == 1
  claim before History.add(_, _, at, by, shifts) {
    are_the_shifts(shifts, old state, at, old styles)
      and at == (old tx).now
      and by
        == if (old tx).role == manager_role {
          Author.manager((old tx).user_id)
        } else {
          Author.key((old tx).user_id)
        }
  }

  // A manager's change counts toward no key's limit on history.
  claim if (old tx).role == manager_role {
    every id: Text {
      state.history.bytes_added_by(id) == (old state).history.bytes_added_by(id)
    }
  }

  (changed, keys) = effects_on_keys(state, tx.now, styles)
  state.history.add(tx.new_id(), tx.now, author(tx), keys)
  codes = styles.keys()
  for done, code in codes {
    invariant every later in codes[done..] { identical(styles.get(later), (old styles).get(later)) }
    invariant every other: Code {
      identical(
        state.styles.row(other),
        if codes[..done].has(other) and (old styles).get(other) is some(after) {
          if after.items.is_empty() { none } else { some(after) }
        } else {
          (old state).styles.row(other)
        },
      )
    }

    state.put_style(code, styles.swap_remove(code) else panic("each code comes once"))
  }

  if mode.preview { tx.dry_run() }
  Report {
    saved: not mode.preview,
    changed,
    keys: if tx.role == manager_role { keys } else { none },
  }
}

pub fn author(tx: Tx) -> Author {
  if tx.role == manager_role { :manager(tx.user_id) } else { :key(tx.user_id) }
}

// Styles are compared one at a time, since their inherited fields take much more memory than they
// do.
fn effects_on_scopes(state: State, styles: Styles, scopes: [Scope]) -> Effects {
  claim every id: ItemId { result.changed.has(id) == changes_item(state, styles, id) }
  claim result.shifts.size == scopes.size
  claim every at in 0..scopes.size { is_whole_shift(result.shifts[at], scopes[at], state, styles) }

  var all = Effects {
    changed: [],
    shifts: List.filled(scopes.size, Shift { gained: [], lost: [] }),
  }

  codes = styles.keys().sorted()
  for done, code in codes {
    invariant all.shifts.size == scopes.size
    invariant every id: ItemId {
      all.changed.has(id)
        == any other in codes[..done] { is_changed(state.stored(other), styles[other], id) }
    }

    invariant every at in 0..scopes.size {
      every id: ItemId {
        all.shifts[at].gained.has(id) == any other in codes[..done] {
          enters(scopes[at], state.stored(other), styles[other], id)
        }
      }
    }

    invariant every at in 0..scopes.size {
      every id: ItemId {
        all.shifts[at].lost.has(id) == any other in codes[..done] {
          enters(scopes[at], styles[other], state.stored(other), id)
        }
      }
    }

    all.add(effects.compare(state.style(code), styles[code], scopes))
  }

  all
}

// Returns the items that change, and the keys that gain or lose any.
fn effects_on_keys(state: State, now: Moment, styles: Styles) -> (List<ItemId>, List<KeyShift>) {
  claim every id: ItemId { result.0.has(id) == changes_item(state, styles, id) }
  claim is_in_order(result.0)
  claim are_the_shifts(result.1, state, now, styles)

  live = state.live_keys(now)
  ids = live.keys()
  Effects { changed, shifts } = effects_on_scopes(state, styles, ids.map(id => live[id].scope))
  var keys = List<KeyShift>()
  for at, shift in take shifts {
    invariant every done in keys {
      ids[..at].has(done.key)
        and done.holder == live[done.key].holder
        and is_whole_shift(
          Shift { gained: done.gained, lost: done.lost },
          live[done.key].scope,
          state,
          styles,
        )
        and not (done.gained.is_empty() and done.lost.is_empty())
    }

    invariant every id in ids[..at] {
      if moves_an_item(live[id].scope, state, styles) {
        any done in keys { done.key == id }
      }
    }

    invariant keys.all_distinct(done => done.key)

    if shift.gained.is_empty() and shift.lost.is_empty() { continue }
    Shift { gained, lost } = take shift
    keys.push(KeyShift { key: ids[at], holder: live[ids[at]].holder, gained, lost })
  }

  (in_order(Set.of(changed)), keys)
}
