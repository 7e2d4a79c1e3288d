// The lemmas behind rule 6, which verdicts.stet states.
part of offers

// What an offer makes of one field of one item.
proof fn setting_after_offer(
  access: Access,
  proposed: Edit,
  code: Code,
  style: Style,
  seen: Sheets,
  offer: Edit,
  after: Style,
  id: ItemId,
  field: Code,
) {
  require style.is_well_formed(code), style.items.has(id), is_view_of(seen, style)
  require identical(offer, narrow(access, proposed, seen)), is_applied(offer, style, after)

  claim if names(offer, field, id) {
    offered_setting(access, field, proposed[field], seen, id) == some(after.setting(id, field))
  } else {
    after.setting(id, field) == style.setting(id, field)
  }

  applying_gives_what_was_asked(offer, code, style, after, id, field)
}

// Whatever an offer changes, the whole edit would have changed too, and to the same value.
pub proof fn does_only_what_was_asked(
  access: Access,
  proposed: Edit,
  code: Code,
  style: Style,
  seen: Sheets,
  whole: Style,
  narrowed: Style,
  id: ItemId,
  field: Code,
) {
  require style.is_well_formed(code), style.items.has(id), is_view_of(seen, style)
  require is_applied(proposed, style, whole),
    is_applied(narrow(access, proposed, seen), style, narrowed)

  claim if narrowed.setting(id, field) != style.setting(id, field) {
    whole.setting(id, field) != style.setting(id, field)
      and narrowed.setting(id, field)?.value == whole.setting(id, field)?.value
  }

  setting_after_offer(
    access,
    proposed,
    code,
    style,
    seen,
    narrow(access, proposed, seen),
    narrowed,
    id,
    field,
  )
  applying_gives_what_was_asked(proposed, code, style, whole, id, field)
}

proof fn offered_item_fits(
  access: Access,
  proposed: Edit,
  code: Code,
  style: Style,
  seen: Sheets,
  offer: Edit,
  id: ItemId,
  edited: Fields,
) {
  require style.is_well_formed(code), style.items.has(id), is_view_of(seen, style)
  require identical(offer, narrow(access, proposed, seen))
  require are_edited(edited, style.items[id], id, offer)

  claim fits(edited)

  if any field, _ in offer { names(offer, field, id) } {
    prove seen.has(id) and is_safe(access, proposed, seen, id)
    own = own_fields(id, offered_sheet(access, proposed, seen, id))
    prove every field: Code { edited.get(field) == own.get(field) }
    fitting_ignores_order(edited, own)
  } else {
    fitting_ignores_order(edited, style.items[id])
  }
}

proof fn offered_item_is_allowed(
  access: Access,
  proposed: Edit,
  code: Code,
  style: Style,
  seen: Sheets,
  offer: Edit,
  after: Style,
  id: ItemId,
) {
  require style.is_well_formed(code), style.items.has(id), is_view_of(seen, style)
  require every shown, _ in seen { is_in_scope(access.scope, style, shown) }
  require identical(offer, narrow(access, proposed, seen)), is_applied(offer, style, after)

  claim stays_within_key(access, style, after, id)
  claim every scope in access.held { not enters(scope, style, after, id) }

  if any field, _ in offer { names(offer, field, id) } {
    prove seen.has(id) and is_safe(access, proposed, seen, id)
    sheet = offered_sheet(access, proposed, seen, id)
    prove every field: Code { after.setting(id, field) == sheet.get(field) } by {
      setting_after_offer(access, proposed, code, style, seen, offer, after, id, field)
    }

    prove is_in_scope(access.scope, after, id)
  } else {
    prove every field: Code { after.setting(id, field) == style.setting(id, field) } by {
      setting_after_offer(access, proposed, code, style, seen, offer, after, id, field)
    }
  }
}

pub proof fn is_accepted(
  access: Access,
  proposed: Edit,
  code: Code,
  style: Style,
  seen: Sheets,
  offer: Edit,
) {
  require style.is_well_formed(code), is_view_of(seen, style)
  require every id: ItemId { seen.has(id) == is_in_scope(access.scope, style, id) }
  require identical(offer, narrow(access, proposed, seen))

  claim if access.try_edit(offer, style) returns edited { edited is not none }

  prove access.may_ask(offer, style)
  prove every id, fields in style.items {
    every edited: Fields {
      if are_edited(edited, fields, id, offer) { fits(edited) }
    }
  } by {
    offered_item_fits(access, proposed, code, style, seen, offer, id, edited)
  }

  prove if edits.apply(offer, style) returns applied { applied is not none }

  if edits.apply(offer, style) is some(after) {
    prove every id, _ in style.items {
      stays_within_key(access, style, after, id)
        and every scope in access.held { not enters(scope, style, after, id) }
    } by {
      offered_item_is_allowed(access, proposed, code, style, seen, offer, after, id)
    }
  }
}

// If each change is in sight, an item's forecast is just what the edit makes of it.
pub proof fn forecast_is_exact(
  proposed: Edit,
  code: Code,
  style: Style,
  seen: Sheets,
  whole: Style,
  id: ItemId,
) {
  require style.is_well_formed(code), is_view_of(seen, style), seen.has(id)
  require is_applied(proposed, style, whole),
    every _, change in proposed { is_in_sight(change, seen) }

  claim if forecast_sheet(proposed, seen, id) returns sheet {
    (every field: Code { sheet.get(field) == whole.setting(id, field) })
      and has_room(id, sheet) == fits(whole.items[id])
  }

  if forecast_sheet(proposed, seen, id) returns sheet {
    prove every field: Code { sheet.get(field) == whole.setting(id, field) } by {
      applying_gives_what_was_asked(proposed, code, style, whole, id, field)
    }

    own = own_fields(id, sheet)
    prove every field: Code { whole.items[id].get(field) == own.get(field) }
    fitting_ignores_order(whole.items[id], own)
  }
}
