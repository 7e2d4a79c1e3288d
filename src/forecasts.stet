// What an edit would do to the items that a holder can see, worked out from those items alone. A
// refusal's reason and its offer are based on this, so that neither gives a hidden value away.
import ./access { is_in_sight }
import ./catalog {
  Setting, Sheet, Sheets, Style, fits, fitting_ignores_order, has_room, own_fields, put_setting,
}
import ./edits { Change, Edit, applying_gives_what_was_asked, asked_setting, is_applied }
import ./ids { Code, ItemId, Level }

// What a change would make of one item's field.
pub type Forecast =
  | not_reached
  | becomes(Setting?)  // This holds none if the item would be left without the field.
  | out_of_sight       // The item would inherit it from one that isn't seen.

// Whether these are some of a style's items, each with its true settings.
pub spec fn is_view_of(seen: Sheets, style: Style) -> Bool {
  every id, sheet in seen {
    style.items.has(id) and every field: Code { sheet.get(field) == style.setting(id, field) }
  }
}

// What the whole edit would make of a seen item. It's exact if each change is in sight.
pub fn forecast_sheet(proposed: Edit, seen: Sheets, id: ItemId) -> Sheet {
  claim every field: Code {
    result.get(field)
      == if proposed.get(field) is some(change)
          and forecast(field, change, seen, id) is :becomes(setting) {
            setting
          } else {
            seen[id].get(field)
          }
  }

  var sheet = copy seen[id]
  for field, change in proposed {
    if forecast(field, change, seen, id) is :becomes(setting) {
      put_setting(edit sheet, field, setting)
    }
  }

  sheet
}

pub fn forecast(field: Code, change: Change, seen: Sheets, id: ItemId) -> Forecast {
  claim every style: Style {
    if is_view_of(seen, style) and result is :becomes(setting) {
      setting == asked_setting(style, field, change, id)
    }
  }

  claim every style: Style {
    if is_view_of(seen, style) and result is :not_reached {
      style.setting(id, field) == asked_setting(style, field, change, id)
    }
  }

  claim if change.value is not none or is_in_sight(change, seen) { result is not :out_of_sight }

  source = seen[id].get(field)?.from
  if change.value is some(value) {
    from = nearest_named(change, id, source) else return :not_reached
    return :becomes(Setting { value, from })
  }

  if source is some(level) and change.items.has(id.up_to(level)) {
    after_clearing(field, change, seen, id)
  } else {
    :not_reached
  }
}

// Looks for an item that the change names, from this one up to where its value is set now.
fn nearest_named(change: Change, id: ItemId, source: Level?) -> Level? {
  for at in [id, id.up_to(:color), id.up_to(:style)] {
    if change.items.has(at) { return at.level() }
    if source == at.level() { return none }
  }

  none
}

// Follows a field up from an item, past each one that it's cleared on.
fn after_clearing(field: Code, change: Change, seen: Sheets, id: ItemId) -> Forecast {
  proved require change.value is none
  claim every style: Style {
    if is_view_of(seen, style) and result is :becomes(setting) {
      setting == asked_setting(style, field, change, id)
    }
  }

  claim result is not :not_reached
  claim if seen.has(id) and is_in_sight(change, seen) { result is :becomes(_) }
  claim terminates
  decreases Int(id.level())

  sheet = seen.get(id) else return :out_of_sight
  setting = sheet.get(field) else return :becomes(none)
  setter = id.up_to(setting.from)
  if not change.items.has(setter) { return :becomes(setting) }
  parent = setter.parent() else return :becomes(none)
  after_clearing(field, change, seen, parent)
}

// If each change is in sight, an item's forecast is just what the edit makes of it.
pub proof fn forecast_is_exact(
  proposed: Edit,
  code: Code,
  style: Style,
  seen: Sheets,
  whole: Style,
  id: ItemId,
) {
  require style.is_well_formed(code), is_view_of(seen, style), seen.has(id)
  require is_applied(proposed, style, whole),
    every _, change in proposed { is_in_sight(change, seen) }

  claim if forecast_sheet(proposed, seen, id) returns sheet {
    (every field: Code { sheet.get(field) == whole.setting(id, field) })
      and has_room(id, sheet) == fits(whole.items[id])
  }

  if forecast_sheet(proposed, seen, id) returns sheet {
    prove every field: Code { sheet.get(field) == whole.setting(id, field) } by {
      applying_gives_what_was_asked(proposed, code, style, whole, id, field)
    }

    own = own_fields(id, sheet)
    prove every field: Code { whole.items[id].get(field) == own.get(field) }
    fitting_ignores_order(whole.items[id], own)
  }
}
