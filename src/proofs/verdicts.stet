// The lemmas behind rule 5. Each is about one edit of two styles that look alike through a key.
part of verdicts

proof fn seen_items_end_alike(
  access: Access,
  proposed: Edit,
  code: Code,
  one: Style,
  other: Style,
  first: Style,
  second: Style,
  id: ItemId,
  field: Code,
) {
  require one.is_well_formed(code), other.is_well_formed(code), look_alike(access.scope, one, other)
  require access.may_ask(proposed, one),
    is_applied(proposed, one, first),
    is_applied(proposed, other, second)
  require is_in_scope(access.scope, one, id)

  claim first.setting(id, field) == second.setting(id, field)

  applying_gives_what_was_asked(proposed, code, one, first, id, field)
  applying_gives_what_was_asked(proposed, code, other, second, id, field)
  prove one.setting(id, field) == other.setting(id, field)
  prove if is_in_scope(access.scope, one, id.up_to(:color)) {
    one.setting(id.up_to(:color), field) == other.setting(id.up_to(:color), field)
  }

  prove if is_in_scope(access.scope, one, id.up_to(:style)) {
    one.setting(id.up_to(:style), field) == other.setting(id.up_to(:style), field)
  }
}

proof fn fits_in_both(
  access: Access,
  proposed: Edit,
  code: Code,
  one: Style,
  other: Style,
  first: Style,
  id: ItemId,
  edited: Fields,
) {
  require other.is_well_formed(code), look_alike(access.scope, one, other)
  require access.may_ask(proposed, one), is_applied(proposed, one, first)
  require every _, fields in first.items { fits(fields) }
  require other.items.has(id), are_edited(edited, other.items[id], id, proposed)

  claim fits(edited)

  if is_in_scope(access.scope, one, id) {
    prove every field: Code { one.items[id].get(field) == other.items[id].get(field) } by {
      prove one.setting(id, field) == other.setting(id, field)
    }

    fitting_ignores_order(edited, first.items[id])
  } else {
    fitting_ignores_order(edited, other.items[id])
  }
}

proof fn is_allowed_in_both(
  access: Access,
  proposed: Edit,
  code: Code,
  one: Style,
  other: Style,
  first: Style,
  second: Style,
  id: ItemId,
) {
  require one.is_well_formed(code), other.is_well_formed(code), look_alike(access.scope, one, other)
  require access.may_ask(proposed, one),
    is_applied(proposed, one, first),
    is_applied(proposed, other, second)
  require access.allows(one, first),
    not reaches_hidden_item(access, proposed, other),
    other.items.has(id)

  claim stays_within_key(access, other, second, id)
  claim every scope in access.held { not enters(scope, other, second, id) }

  if is_in_scope(access.scope, one, id) {
    prove every field: Code { first.setting(id, field) == second.setting(id, field) } by {
      seen_items_end_alike(access, proposed, code, one, other, first, second, id, field)
    }

    prove every scope: Scope { is_in_scope(scope, one, id) == is_in_scope(scope, other, id) }
    prove every scope: Scope {
      is_in_scope(scope, first, id) == is_in_scope(scope, second, id)
    }
  } else {
    prove every field: Code { second.setting(id, field) == other.setting(id, field) } by {
      applying_gives_what_was_asked(proposed, code, other, second, id, field)
    }
  }
}
