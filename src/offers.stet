// The narrower edit that a refused holder is offered. Nothing here is given the style itself, only
// the items that the key covers, so an offer can't give away any others.
//
// An offer names only sizes. Nothing inherits from a size, so what's seen is enough to tell that
// editing one is safe. Offering a color would say that it has no hidden sizes.
import ./access { Access }
import ./catalog { Fields, Setting, Sheet, Sheets, fits }
import ./edits { Change, Edit }
import ./ids { Code, ItemId, Level }

// It's empty if no part of the edit can be kept.
pub fn narrow(access: Access, proposed: Edit, seen: Sheets) -> Edit {
  claim every field, change in result {
    access.fields.has(field)
      and proposed.get(field) is some(asked)
      and change.value == asked.value
      and every id in change.items { seen.has(id) and id is :size(_, _, _) }
  }

  sizes = seen.keys().filter(id => id is :size(_, _, _) and is_safe(access, proposed, seen, id))
  var offer: Edit = Map()
  for field, change in proposed {
    if not access.fields.has(field) { continue }
    items = sizes.filter(id => offered_setting(access, field, change, seen, id) is not none)
    if not items.is_empty() {
      offer[field] = Change { value: change.value, items: Set.of(items) }
    }
  }

  offer
}

// Changes that are each allowed may together overfill a size, or bring it under another key.
fn is_safe(access: Access, proposed: Edit, seen: Sheets, size: ItemId) -> Bool {
  var sheet = copy seen[size]
  for field, change in proposed {
    if offered_setting(access, field, change, seen, size) is some(setting) {
      put(edit sheet, field, setting)
    }
  }

  has_room(size, sheet) and not access.is_widened(seen[size], sheet)
}

// What the offer would make of a size's field, or none if it leaves that alone.
fn offered_setting(
  access: Access,
  field: Code,
  change: Change,
  seen: Sheets,
  size: ItemId,
) -> Setting?? {
  if not access.fields.has(field) { return none }
  setting = try forecast(field, change, seen, size)
  if not access.scope.all(condition => condition.field != field or condition.holds(setting)) {
    return none
  }

  if change.value is some(value) {
    if seen[size].get(field)?.value == value { return none }
    return some(some(Setting { value, from: :size }))
  }

  // Clearing just the size leaves it with its color's setting, which the edit may have cleared too.
  color = try seen.get(try size.parent())
  if color.get(field) == setting { some(setting) } else { none }
}

// What a change would make of a seen item's field, where `some(none)` is no value at all. It's none
// if the change doesn't reach the item, or would have it inherit from one that isn't seen.
pub fn forecast(field: Code, change: Change, seen: Sheets, id: ItemId) -> Setting?? {
  source = seen[id].get(field)?.from
  if change.value is some(value) {
    return some(some(Setting { value, from: try nearest_named(change, id, source) }))
  }

  if not change.items.has(id.up_to(try source)) { return none }
  after_clearing(field, change.items, seen, id)
}

// Looks for an item that the change names, from this one up to where its value is set now.
fn nearest_named(change: Change, id: ItemId, source: Level?) -> Level? {
  var at = id
  while not change.items.has(at) {
    if source == at.level() { return none }
    at = try at.parent()
  }

  at.level()
}

// Follows a field up from an item, past each one that it's cleared on.
fn after_clearing(field: Code, cleared: Set<ItemId>, seen: Sheets, id: ItemId) -> Setting?? {
  claim terminates
  decreases Int(id.level())

  setting = (try seen.get(id)).get(field) else return some(none)
  setter = id.up_to(setting.from)
  if not cleared.has(setter) { return some(some(setting)) }
  parent = setter.parent() else return some(none)
  after_clearing(field, cleared, seen, parent)
}

pub fn put(edit sheet: Sheet, field: Code, setting: Setting?) {
  if setting is some(new) { sheet[field] = new } else { sheet.swap_remove(field) }
}

pub fn has_room(id: ItemId, sheet: Sheet) -> Bool {
  var own: Fields = Map()
  for field, setting in sheet {
    if setting.from == id.level() { own[field] = setting.value }
  }

  fits(own)
}
