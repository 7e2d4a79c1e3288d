// The lemmas behind rule 6, which verdicts.stet states.
part of offers

// If each change is in sight, an item's forecast is just what the edit makes of it.
pub proof fn forecast_is_exact(
  proposed: Edit,
  code: Code,
  style: Style,
  seen: Sheets,
  whole: Style,
  id: ItemId,
) {
  require style.is_well_formed(code), is_view_of(seen, style), seen.has(id)
  require is_applied(proposed, style, whole),
    every _, change in proposed { is_in_sight(change, seen) }

  claim if forecast_sheet(proposed, seen, id) returns sheet {
    (every field: Code { sheet.get(field) == whole.setting(id, field) })
      and has_room(id, sheet) == fits(whole.items[id])
  }

  if forecast_sheet(proposed, seen, id) returns sheet {
    prove every field: Code { sheet.get(field) == whole.setting(id, field) } by {
      applying_gives_what_was_asked(proposed, code, style, whole, id, field)
    }

    own = own_fields(id, sheet)
    prove every field: Code { whole.items[id].get(field) == own.get(field) }
    fitting_ignores_order(whole.items[id], own)
  }
}
