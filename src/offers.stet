// The narrower edit that a refused holder is offered. Nothing here is given the style itself, only
// the items that the key covers, so an offer can't give away any others.
//
// An offer names only sizes. Nothing inherits from a size, so what's seen is enough to tell that
// editing one is safe. Offering a color would say that it has no hidden sizes.
part proofs/offers

import ./access { Access, is_in_sight, stays_within_key }
import ./catalog { Fields, Setting, Sheet, Sheets, Style, fits, fitting_ignores_order }
import ./edits {
  Change, Edit, applying_gives_what_was_asked, are_edited, asked_setting, is_applied,
}
import ./ids { Code, ItemId, Level }
import ./scope { enters, is_in_scope }

// Whether these are some of a style's items, each with its true settings.
pub spec fn is_view_of(seen: Sheets, style: Style) -> Bool {
  every id, sheet in seen {
    style.items.has(id) and every field: Code { sheet.get(field) == style.setting(id, field) }
  }
}

spec fn names(offer: Edit, field: Code, id: ItemId) -> Bool {
  offer.get(field) is some(change) and change.items.has(id)
}

// It's empty if no part of the edit can be kept.
pub fn narrow(access: Access, proposed: Edit, seen: Sheets) -> Edit {
  claim every field, change in result {
    access.fields.has(field)
      and proposed.get(field) is some(asked)
      and change.value == asked.value
      and every id in change.items { seen.has(id) and id is :size(_, _, _) }
  }

  claim every field, asked in proposed {
    every id, _ in seen {
      names(result, field, id)
        == (id is :size(_, _, _)
          and is_safe(access, proposed, seen, id)
          and offered_setting(access, field, asked, seen, id) is not none)
    }
  }

  sizes = seen.keys().filter(id => id is :size(_, _, _) and is_safe(access, proposed, seen, id))
  prove every id, _ in seen {
    sizes.has(id) == (id is :size(_, _, _) and is_safe(access, proposed, seen, id))
  }

  var offer: Edit = Map()
  for field, change in proposed {
    invariant every done, asked in proposed {
      every id, _ in seen {
        names(offer, done, id)
          == (not _rest.has(done)
            and sizes.has(id)
            and offered_setting(access, done, asked, seen, id) is not none)
      }
    }

    if not access.fields.has(field) { continue }
    items = sizes.filter(id => offered_setting(access, field, change, seen, id) is not none)
    prove every id in sizes {
      items.has(id) == (offered_setting(access, field, change, seen, id) is not none)
    }

    if not items.is_empty() {
      offer[field] = Change { value: change.value, items: Set.of(items) }
    }
  }

  offer
}

// Changes that are each allowed may together overfill a size, or bring it under another key.
fn is_safe(access: Access, proposed: Edit, seen: Sheets, size: ItemId) -> Bool {
  sheet = offered_sheet(access, proposed, seen, size)
  has_room(size, sheet) and not access.is_widened(seen[size], sheet)
}

fn offered_sheet(access: Access, proposed: Edit, seen: Sheets, size: ItemId) -> Sheet {
  claim every field: Code {
    result.get(field)
      == if proposed.get(field) is some(change)
          and offered_setting(access, field, change, seen, size) is some(setting) {
            setting
          } else {
            seen[size].get(field)
          }
  }

  var sheet = copy seen[size]
  for field, change in proposed {
    if offered_setting(access, field, change, seen, size) is some(setting) {
      put(edit sheet, field, setting)
    }
  }

  sheet
}

// What the offer would make of a size's field, or none if it leaves that alone.
fn offered_setting(
  access: Access,
  field: Code,
  change: Change,
  seen: Sheets,
  size: ItemId,
) -> Setting?? {
  if not access.fields.has(field) { return none }
  setting = try forecast(field, change, seen, size)
  if not access.scope.all(condition => condition.field != field or condition.holds(setting)) {
    return none
  }

  if change.value is some(value) {
    if seen[size].get(field)?.value == value { return none }
    return some(some(Setting { value, from: :size }))
  }

  // Clearing just the size leaves it with its color's setting, which the edit may have cleared too.
  color = try seen.get(try size.parent())
  if color.get(field) == setting { some(setting) } else { none }
}

// What the whole edit would make of a seen item. It's exact if each change is in sight.
pub fn forecast_sheet(proposed: Edit, seen: Sheets, id: ItemId) -> Sheet {
  claim every field: Code {
    result.get(field)
      == if proposed.get(field) is some(change)
          and forecast(field, change, seen, id) is some(setting) {
            setting
          } else {
            seen[id].get(field)
          }
  }

  var sheet = copy seen[id]
  for field, change in proposed {
    if forecast(field, change, seen, id) is some(setting) { put(edit sheet, field, setting) }
  }

  sheet
}

// What a change would make of a seen item's field, where `some(none)` is no value at all. It's none
// if the change doesn't reach the item, or would have it inherit from one that isn't seen.
fn forecast(field: Code, change: Change, seen: Sheets, id: ItemId) -> Setting?? {
  claim every style: Style {
    if is_view_of(seen, style) and result is some(setting) {
      setting == asked_setting(style, field, change, id)
    }
  }

  claim every style: Style {
    if is_view_of(seen, style)
        and result is none
        and (change.value is not none or is_in_sight(change, seen)) {
      style.setting(id, field) == asked_setting(style, field, change, id)
    }
  }

  source = seen[id].get(field)?.from
  if change.value is some(value) {
    return some(some(Setting { value, from: try nearest_named(change, id, source) }))
  }

  if not change.items.has(id.up_to(try source)) { return none }
  after_clearing(field, change, seen, id)
}

// Looks for an item that the change names, from this one up to where its value is set now.
fn nearest_named(change: Change, id: ItemId, source: Level?) -> Level? {
  for at in [id, id.up_to(:color), id.up_to(:style)] {
    if change.items.has(at) { return at.level() }
    if source == at.level() { return none }
  }

  none
}

// Follows a field up from an item, past each one that it's cleared on.
fn after_clearing(field: Code, change: Change, seen: Sheets, id: ItemId) -> Setting?? {
  proved require change.value is none
  claim every style: Style {
    if is_view_of(seen, style) and result is some(setting) {
      setting == asked_setting(style, field, change, id)
    }
  }

  claim if seen.has(id) and is_in_sight(change, seen) { result is not none }
  claim terminates
  decreases Int(id.level())

  setting = (try seen.get(id)).get(field) else return some(none)
  setter = id.up_to(setting.from)
  if not change.items.has(setter) { return some(some(setting)) }
  parent = setter.parent() else return some(none)
  after_clearing(field, change, seen, parent)
}

fn put(edit sheet: Sheet, field: Code, setting: Setting?) {
  if setting is some(new) { sheet[field] = new } else { sheet.swap_remove(field) }
}

pub fn has_room(id: ItemId, sheet: Sheet) -> Bool { fits(own_fields(id, sheet)) }

fn own_fields(id: ItemId, sheet: Sheet) -> Fields {
  claim every field: Code {
    result.get(field)
      == if sheet.get(field)?.from == id.level() { sheet.get(field)?.value } else { none }
  }

  var own: Fields = Map()
  for field, setting in sheet {
    if setting.from == id.level() { own[field] = setting.value }
  }

  own
}
