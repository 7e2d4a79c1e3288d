// What a change to a style does to its items and to the keys, once inheritance is followed.
import ./catalog { Sheets, Style }
import ./ids { ItemId }
import ./scope { Scope, covers, enters, is_in_scope }

// The items that enter and leave one scope.
pub data Shift { gained: List<ItemId>, lost: List<ItemId> }

// `changed` has the items that were added or removed, or have a field whose value or source is
// different. `shifts` has one for each scope, in order.
pub data Effects { changed: List<ItemId>, shifts: List<Shift> }

pub spec fn is_exact(shift: Shift, scope: Scope, before: Style, after: Style) -> Bool {
  every id: ItemId {
    shift.gained.has(id) == enters(scope, before, after, id)
      and shift.lost.has(id) == enters(scope, after, before, id)
  }
}

pub fn compare(before: Style, after: Style, scopes: [Scope]) -> Effects {
  claim result.shifts.size == scopes.size
  claim every at in 0..scopes.size { is_exact(result.shifts[at], scopes[at], before, after) }

  was = before.sheets()
  now = after.sheets()
  changed = differences(was, now)
  prove every scope: Scope {
    every id: ItemId { is_covered(scope, was, id) == is_in_scope(scope, before, id) }
  }

  prove every scope: Scope {
    every id: ItemId { is_covered(scope, now, id) == is_in_scope(scope, after, id) }
  }

  shifts = scopes.map(scope => Shift {
    gained: entering(scope, was, now, changed),
    lost: entering(scope, now, was, changed),
  })

  Effects { changed, shifts }
}

fn differences(was: Sheets, now: Sheets) -> List<ItemId> {
  claim every id: ItemId { result.has(id) == (was.get(id) != now.get(id)) }

  ids = was.keys() + now.keys().filter(id => not was.has(id))
  ids.filter(id => was.get(id) != now.get(id)).sorted_by(id => id.sort_key())
}

// Only an item that changed can enter a scope, so the others aren't tested against each key.
fn entering(scope: Scope, was: Sheets, now: Sheets, changed: [ItemId]) -> List<ItemId> {
  proved require every id: ItemId { changed.has(id) or was.get(id) == now.get(id) }
  claim every id: ItemId {
    result.has(id) == (is_covered(scope, now, id) and not is_covered(scope, was, id))
  }

  changed.filter(id => is_covered(scope, now, id) and not is_covered(scope, was, id))
}

fn is_covered(scope: Scope, sheets: Sheets, id: ItemId) -> Bool {
  sheets.get(id) is some(sheet) and covers(scope, sheet)
}
