// The lemmas behind what verdicts.stet states.
part of verdicts

// The first three are for rule 5, and are about one edit of two styles that look alike to a holder.
proof fn seen_items_end_alike(
  access: Access,
  proposed: Edit,
  code: Code,
  one: Style,
  other: Style,
  first: Style,
  second: Style,
  id: ItemId,
  field: Code,
) {
  require one.is_well_formed(code), other.is_well_formed(code), look_alike(access.scope, one, other)
  require access.may_ask(proposed, one),
    is_applied(proposed, one, first),
    is_applied(proposed, other, second)
  require is_in_scope(access.scope, one, id)

  claim first.setting(id, field) == second.setting(id, field)

  applying_gives_what_was_asked(proposed, code, one, first, id, field)
  applying_gives_what_was_asked(proposed, code, other, second, id, field)
  prove one.setting(id, field) == other.setting(id, field)
  prove if is_in_scope(access.scope, one, id.up_to(:color)) {
    one.setting(id.up_to(:color), field) == other.setting(id.up_to(:color), field)
  }

  prove if is_in_scope(access.scope, one, id.up_to(:style)) {
    one.setting(id.up_to(:style), field) == other.setting(id.up_to(:style), field)
  }
}

proof fn fits_in_both(
  access: Access,
  proposed: Edit,
  code: Code,
  one: Style,
  other: Style,
  first: Style,
  id: ItemId,
  edited: Fields,
) {
  require other.is_well_formed(code), look_alike(access.scope, one, other)
  require access.may_ask(proposed, one), is_applied(proposed, one, first)
  require every _, fields in first.items { fits(fields) }
  require other.items.has(id), are_edited(edited, other.items[id], id, proposed)

  claim fits(edited)

  if is_in_scope(access.scope, one, id) {
    prove every field: Code { one.items[id].get(field) == other.items[id].get(field) }

    fitting_ignores_order(edited, first.items[id])
  } else {
    fitting_ignores_order(edited, other.items[id])
  }
}

proof fn is_allowed_in_both(
  access: Access,
  proposed: Edit,
  code: Code,
  one: Style,
  other: Style,
  first: Style,
  second: Style,
  id: ItemId,
) {
  require one.is_well_formed(code), other.is_well_formed(code), look_alike(access.scope, one, other)
  require access.may_ask(proposed, one),
    is_applied(proposed, one, first),
    is_applied(proposed, other, second)
  require access.allows(one, first),
    not reaches_hidden_item(access, proposed, other),
    other.items.has(id)

  claim stays_within_key(access, other, second, id)
  claim every scope in access.held { not enters(scope, other, second, id) }

  if is_in_scope(access.scope, one, id) {
    prove every field: Code { first.setting(id, field) == second.setting(id, field) } by {
      seen_items_end_alike(access, proposed, code, one, other, first, second, id, field)
    }

    prove every scope: Scope { is_in_scope(scope, one, id) == is_in_scope(scope, other, id) }
    prove every scope: Scope {
      is_in_scope(scope, first, id) == is_in_scope(scope, second, id)
    }
  } else {
    prove every field: Code { second.setting(id, field) == other.setting(id, field) } by {
      applying_gives_what_was_asked(proposed, code, other, second, id, field)
    }
  }
}

// This is for `offers_hide_the_rest`.
proof fn verdicts_carry_over(known: offers.Known, code: Code, one: Style, other: Style) {
  require one.is_well_formed(code),
    other.is_well_formed(code),
    known.is_true_to(one),
    known.is_true_to(other)
  require every tried: Edit { not tells_apart(known.access, tried, one, other) }

  claim known.carries_over(one, other)

  prove every tried: Edit {
    if known.is_fair(one, tried) { known.spares_the_hidden(other, tried) }
  } by {
    offers.fair_edits_are_accepted(known, code, one, tried)
    if known.access.try_edit(tried, other) returns some(after) {
      prove every id, _ in other.items {
        every field: Code {
          after.setting(id, field) == offers.setting_after(other, tried, id, field)
        }
      } by {
        applying_gives_what_was_asked(tried, code, other, after, id, field)
      }
    }
  }
}

// The rest are for `reasons_are_true`.
proof fn faults_are_foreseen(
  access: Access,
  proposed: Edit,
  code: Code,
  style: Style,
  seen: Sheets,
  whole: Style,
  id: ItemId,
) {
  require style.is_well_formed(code), is_view_of(seen, style), seen.has(id)
  require is_applied(proposed, style, whole),
    every _, change in proposed { is_in_sight(change, seen) }

  claim if forecast_sheet(proposed, seen, id) returns sheet {
    has_room(id, sheet) == fits(whole.items[id])
      and access.is_widened(seen[id], sheet)
        == any scope in access.held { enters(scope, style, whole, id) }
  }

  forecast_is_exact(proposed, code, style, seen, whole, id)
  if forecast_sheet(proposed, seen, id) returns sheet {
    prove every scope: Scope { covers(scope, sheet) == is_in_scope(scope, whole, id) }
    prove every scope: Scope { covers(scope, seen[id]) == is_in_scope(scope, style, id) }
  }
}

// If the items in scope have no other fault, a refused edit goes outside the key.
proof fn is_refused_for_its_reach(
  access: Access,
  proposed: Edit,
  code: Code,
  style: Style,
  whole: Style,
) {
  require style.is_well_formed(code), is_applied(proposed, style, whole)
  require access.may_ask(proposed, style), access.try_edit(proposed, style) is none
  require every id, _ in style.items {
    if is_in_scope(access.scope, style, id) {
      fits(whole.items[id]) and every scope in access.held { not enters(scope, style, whole, id) }
    }
  }

  claim any id, _ in style.items { not stays_within_key(access, style, whole, id) }

  prove every id, fields in style.items {
    every edited: Fields {
      if are_edited(edited, fields, id, proposed) { fits(edited) }
    }
  } by {
    fits_if_those_in_scope_do(access, proposed, code, style, whole, id, edited)
  }

  if edits.apply(proposed, style) is some(after) {
    prove every id, _ in style.items {
      every field: Code { after.setting(id, field) == whole.setting(id, field) }
    } by {
      applying_gives_what_was_asked(proposed, code, style, after, id, field)
      applying_gives_what_was_asked(proposed, code, style, whole, id, field)
    }

    prove every id, _ in style.items {
      every scope: Scope {
        is_in_scope(scope, after, id) == is_in_scope(scope, whole, id)
      }
    }
  }
}

proof fn fits_if_those_in_scope_do(
  access: Access,
  proposed: Edit,
  code: Code,
  style: Style,
  whole: Style,
  id: ItemId,
  edited: Fields,
) {
  require style.is_well_formed(code),
    is_applied(proposed, style, whole),
    access.may_ask(proposed, style)
  require style.items.has(id), are_edited(edited, style.items[id], id, proposed)
  require if is_in_scope(access.scope, style, id) { fits(whole.items[id]) }

  claim fits(edited)

  if is_in_scope(access.scope, style, id) {
    fitting_ignores_order(edited, whole.items[id])
  } else {
    fitting_ignores_order(edited, style.items[id])
  }
}
