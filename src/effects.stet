// What a change to a style does to its items and to the keys, once inheritance is followed.
import ./catalog { Sheet, Sheets, Style }
import ./ids { Code, ItemId, in_order, is_in_order }
import ./scope { Scope, covers, enters, is_in_scope }

// The items that enter and leave one scope.
pub data Shift { gained: List<ItemId>, lost: List<ItemId> }

// `shifts` has one for each scope, in order.
pub data Effects { changed: List<ItemId>, shifts: List<Shift> }

pub spec fn is_exact(shift: Shift, scope: Scope, before: Style, after: Style) -> Bool {
  every id: ItemId {
    shift.gained.has(id) == enters(scope, before, after, id)
      and shift.lost.has(id) == enters(scope, after, before, id)
  }
}

// Whether an item was added or removed, or has a field whose value or source is different.
pub spec fn is_changed(before: Style, after: Style, id: ItemId) -> Bool {
  before.items.has(id) != after.items.has(id)
    or (before.items.has(id)
      and any field: Code { before.setting(id, field) != after.setting(id, field) })
}

pub fn compare(before: Style, after: Style, scopes: [Scope]) -> Effects {
  claim every id: ItemId { result.changed.has(id) == is_changed(before, after, id) }
  claim is_in_order(result.changed)
  claim result.shifts.size == scopes.size
  claim every at in 0..scopes.size { is_exact(result.shifts[at], scopes[at], before, after) }

  was = before.sheets()
  now = after.sheets()
  changed = differences(was, now)
  prove every scope: Scope {
    every id: ItemId { is_covered(scope, was, id) == is_in_scope(scope, before, id) }
  }

  prove every scope: Scope {
    every id: ItemId { is_covered(scope, now, id) == is_in_scope(scope, after, id) }
  }

  shifts = shifts_of(scopes, was, now, changed, touched_fields(was, now, changed))

  Effects { changed, shifts }
}

// Adds the effects of a change to another style, on the same scopes.
pub fn Effects.add(edit self, take other: Effects) {
  require other.shifts.size == @shifts.size
  claim @changed == old @changed + old other.changed
  claim @shifts.size == (old @shifts).size
  claim every at, shift in @shifts {
    shift.gained == (old @shifts)[at].gained + (old other).shifts[at].gained
      and shift.lost == (old @shifts)[at].lost + (old other).shifts[at].lost
  }

  Effects { changed, shifts } = take other
  @changed.append(changed)
  for at, shift in take shifts {
    Shift { gained, lost } = take shift
    @shifts[at].gained.append(gained)
    @shifts[at].lost.append(lost)
  }
}

fn differences(was: Sheets, now: Sheets) -> List<ItemId> {
  claim every id: ItemId { result.has(id) == (was.get(id) != now.get(id)) }
  claim is_in_order(result)

  ids = was.keys() + now.keys().filter(id => not was.has(id))
  in_order(Set.of(ids.filter(id => was.get(id) != now.get(id))))
}

spec fn is_same(was: Sheets, now: Sheets, id: ItemId, field: Code) -> Bool {
  was.get(id)?.get(field) == now.get(id)?.get(field)
}

fn touched_fields(was: Sheets, now: Sheets, changed: [ItemId]) -> Set<Code> {
  claim every id in changed {
    every field: Code { result.has(field) or is_same(was, now, id, field) }
  }

  var touched = Set<Code>()
  for at, id in changed {
    invariant every done in changed[..at] {
      every field: Code { touched.has(field) or is_same(was, now, done, field) }
    }

    touched.add_all(differing_fields(was.get(id) else Map(), now.get(id) else Map()))
  }

  touched
}

fn differing_fields(one: Sheet, other: Sheet) -> Set<Code> {
  claim every field: Code { result.has(field) == (one.get(field) != other.get(field)) }

  Set.of((one.keys() + other.keys()).filter(field => one.get(field) != other.get(field)))
}

// Only an item that changed can cross a scope's edge, and only if the scope tests a field that did.
// Most edits are to fields that no key tests, so they cost little however many keys there are.
fn shifts_of(
  scopes: [Scope],
  was: Sheets,
  now: Sheets,
  changed: [ItemId],
  touched: Set<Code>,
) -> List<Shift> {
  proved require every id: ItemId { changed.has(id) or was.get(id) == now.get(id) }
  proved require every id in changed {
    every field: Code { touched.has(field) or is_same(was, now, id, field) }
  }

  claim result.size == scopes.size
  claim every at in 0..scopes.size {
    every id: ItemId {
      result[at].gained.has(id) == crosses_into(scopes[at], was, now, id)
        and result[at].lost.has(id) == crosses_into(scopes[at], now, was, id)
    }
  }

  is_affected = scopes.map(scope => scope.any(condition => touched.has(condition.field)))
  var shifts = List.filled(scopes.size, Shift { gained: [], lost: [] })

  // An item is tested against all of the scopes at once, while it's in the processor's cache. With
  // the loops the other way around, the largest edit takes much longer.
  for done, id in changed {
    invariant shifts.size == scopes.size and every at in 0..scopes.size {
      is_shift_among(changed[..done], shifts[at], scopes[at], was, now)
    }

    for at, scope in scopes {
      invariant shifts.size == scopes.size and every other in 0..scopes.size {
        tested = if other < at { changed[..done + 1] } else { changed[..done] }
        is_shift_among(tested, shifts[other], scopes[other], was, now)
      }

      if not is_affected[at] { continue }
      (was_in, is_in) = (is_covered(scope, was, id), is_covered(scope, now, id))
      if is_in and not was_in { shifts[at].gained.push(id) }
      if was_in and not is_in { shifts[at].lost.push(id) }
    }
  }

  shifts
}

spec fn crosses_into(scope: Scope, was: Sheets, now: Sheets, id: ItemId) -> Bool {
  is_covered(scope, now, id) and not is_covered(scope, was, id)
}

spec fn is_shift_among(
  ids: [ItemId],
  shift: Shift,
  scope: Scope,
  was: Sheets,
  now: Sheets,
) -> Bool {
  every id: ItemId {
    shift.gained.has(id) == (ids.has(id) and crosses_into(scope, was, now, id))
      and shift.lost.has(id) == (ids.has(id) and crosses_into(scope, now, was, id))
  }
}

fn is_covered(scope: Scope, sheets: Sheets, id: ItemId) -> Bool {
  sheets.get(id) is some(sheet) and covers(scope, sheet)
}
