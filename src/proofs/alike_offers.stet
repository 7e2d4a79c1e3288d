// The lemmas behind rule 5 for offers, which verdicts.stet states. They're about two styles that
// look alike to a holder.
part of offers

// Whether no edit that's fair in one style reaches a hidden item of the other.
pub spec fn Known.carries_over(self, one: Style, other: Style) -> Bool {
  opaque
  every tried: Edit {
    if @is_fair(one, tried) { @spares_the_hidden(other, tried) }
  }
}

pub spec fn Known.spares_the_hidden(self, style: Style, tried: Edit) -> Bool {
  every id, _ in style.items {
    every field: Code {
      @seen.has(id) or setting_after(style, tried, id, field) == style.setting(id, field)
    }
  }
}

spec fn Known.are_twins(self, one: Style, other: Style) -> Bool {
  @is_true_to(one)
    and @is_true_to(other)
    and @carries_over(one, other)
    and @carries_over(other, one)
}

spec fn Known.can_be_probed(self, id: ItemId, field: Code) -> Bool {
  any value: Value? { @is_probe(id, field, value) }
}

// Whether setting just this field of an item to this value would change it, and has no fault that
// the holder can see.
spec fn Known.is_probe(self, id: ItemId, field: Code, value: Value?) -> Bool {
  opaque
  setting = @setting_alone(id, field, value)
  @seen.has(id)
    and (value is not none or @may_clear(id))
    and setting != @seen[id].get(field)
    and admits(@access.scope, field, setting)
    and (every scope in @access.held {
      every member, sheet in @seen {
        if member.is_within(id)
            and not is_set_below(sheet, field, id)
            and covers_but_for(scope, sheet, field)
            and admits(scope, field, setting) {
          admits(scope, field, @seen[id].get(field))
        }
      }
    })
    and any sheet: Sheet {
      is_with(sheet, @seen[id], field, setting) and has_room(id, sheet)
    }
}

spec fn is_with(sheet: Sheet, was: Sheet, field: Code, setting: Setting?) -> Bool {
  every other: Code {
    sheet.get(other) == if other == field { setting } else { was.get(other) }
  }
}

spec fn is_only(tried: Edit, id: ItemId, field: Code, value: Value?) -> Bool {
  (every other: Code { tried.has(other) == (other == field) })
    and tried[field].value == value
    and every other: ItemId { tried[field].items.has(other) == (other == id) }
}

// The edit that a holder would preview to use a probe. Only proofs call this, but it's ordinary
// code, since a spec function can't show that building a Map returns.
fn edit_of_only(id: ItemId, field: Code, value: Value?) -> Edit {
  claim is_only(result, id, field, value)
  claim never panics
  claim terminates

  var items = Set<ItemId>(), tried: Edit = Map()
  items.add(id)
  tried[field] = Change { value, items }
  tried
}

// If an edit changes an item's field and names nothing lower, it reaches that item's heirs.
proof fn heirs_are_reached(known: Known, style: Style, tried: Edit, id: ItemId, field: Code) {
  require known.is_true_to(style), known.seen.has(id), is_above(tried, Int(id.level()) + 1)
  require setting_after(style, tried, id, field) != style.setting(id, field)
  require known.spares_the_hidden(style, tried)

  claim not known.has_hidden_heir(style, id, field)

  prove every heir, _ in style.items {
    if heir.is_within(id) and heir != id and style.inherits(heir, field, id) {
      style.setting(heir, field) == style.setting(id, field)
        and setting_after(style, tried, heir, field) == setting_after(style, tried, id, field)
    }
  }
}

proof fn setting_after_probe(
  known: Known,
  style: Style,
  tried: Edit,
  id: ItemId,
  field: Code,
  value: Value?,
  member: ItemId,
) {
  require known.is_true_to(style),
    known.seen.has(id),
    style.items.has(member),
    is_only(tried, id, field, value)
  require value is not none or known.may_clear(id)

  claim if member == id or (member.is_within(id) and style.inherits(member, field, id)) {
    known.setting_alone(id, field, value) == setting_after(style, tried, member, field)
      and style.setting(member, field) == style.setting(id, field)
  } else {
    setting_after(style, tried, member, field) == style.setting(member, field)
  }
}

proof fn probe_is_fair(
  known: Known,
  style: Style,
  tried: Edit,
  id: ItemId,
  field: Code,
  value: Value?,
) {
  require known.is_true_to(style), known.access.fields.has(field), known.is_probe(id, field, value)
  require is_only(tried, id, field, value), not known.has_hidden_heir(style, id, field)

  claim known.is_fair(style, tried)

  prove known.may_ask(tried)
  prove every member, _ in style.items { known.stays_in_scope(style, tried, member, field) } by {
    setting_after_probe(known, style, tried, id, field, value, member)
  }

  prove every member, _ in known.seen { known.is_harmless(style, tried, member) } by {
    setting_after_probe(known, style, tried, id, field, value, member)
    if member != id {
      unnamed_item_fits(style, tried, member)
    } else {
      prove every sheet: Sheet {
        if is_with(sheet, known.seen[id], field, setting_after(style, tried, id, field))
            and has_room(id, sheet) {
          still_fits(style, tried, id)
        }
      } by {
        sheet_shows_room(known, style, tried, id, sheet)
      }
    }

    prove still_fits(style, tried, member)
    prove if member.is_within(id) {
      is_set_below(known.seen[member], field, id)
        == not (member == id or style.inherits(member, field, id))
    }
  }
}

// A hidden heir that a probe would find in one style is in the other too.
proof fn probed_heirs_are_alike(known: Known, one: Style, other: Style, id: ItemId, field: Code) {
  require known.are_twins(one, other),
    known.access.fields.has(field),
    known.can_be_probed(id, field)
  require known.has_hidden_heir(one, id, field)

  claim known.has_hidden_heir(other, id, field)

  prove every value: Value? {
    if known.is_probe(id, field, value) and not known.has_hidden_heir(other, id, field) {
      not known.has_hidden_heir(one, id, field)
    }
  } by {
    tried = edit_of_only(id, field, value)
    probe_is_fair(known, other, tried, id, field, value)
    setting_after_probe(known, one, tried, id, field, value, id)
    heirs_are_reached(known, one, tried, id, field)
  }
}

// No field that a step offers in one style has a hidden heir in the other.
proof fn offered_fields_carry_over(
  known: Known,
  one: Style,
  other: Style,
  above: Edit,
  level: Level,
  parts: Parts,
  offer: Edit,
  id: ItemId,
  field: Code,
) {
  require known.are_twins(one, other), known.is_step(one, above, level, parts, offer)
  require parts.has(id), parts[id].has(field)

  claim not known.has_hidden_heir(other, id, field)

  step_is_sound(known, one, above, level, parts, offer)
  prove id.level() == level and names(offer, field, id)
  wanted_is_asked(known, other, above, id, field)
  heirs_are_reached(known, other, offer, id, field)
}

proof fn offered_fields_are_alike(
  known: Known,
  one: Style,
  other: Style,
  above: Edit,
  id: ItemId,
  first: List<Code>,
  second: List<Code>,
) {
  require known.are_twins(one, other), known.seen.has(id)
  require known.offered_fields(one, above, id) returns _,
    first == known.offered_fields(one, above, id)
  require known.offered_fields(other, above, id) returns _,
    second == known.offered_fields(other, above, id)
  require every field in first { not known.has_hidden_heir(other, id, field) }
  require every field in second { not known.has_hidden_heir(one, id, field) }

  claim first == second

  // If either offers anything, the same fields have hidden heirs in both.
  if known.wanted_fields(above, id) returns wanted
      and not (first.is_empty() and second.is_empty()) {
    prove every field in wanted {
      known.has_hidden_heir(one, id, field) == known.has_hidden_heir(other, id, field)
    } by {
      if known.can_be_probed(id, field) and known.has_hidden_heir(one, id, field) {
        probed_heirs_are_alike(known, one, other, id, field)
      } else if known.can_be_probed(id, field) and known.has_hidden_heir(other, id, field) {
        probed_heirs_are_alike(known, other, one, id, field)
      }
    }

    filter_same(
      wanted,
      field => known.has_hidden_heir(one, id, field),
      field => known.has_hidden_heir(other, id, field),
    )
  }
}

proof fn steps_are_alike(known: Known, one: Style, other: Style, above: Edit, level: Level) {
  require known.are_twins(one, other),
    known.is_sound(one, above, Int(level)),
    known.is_sound(other, above, Int(level))

  claim identical(known.extend(one, above, level), known.extend(other, above, level))

  maps_go_by_entries()
  if known.parts(one, above, level) returns first
      and known.parts(other, above, level) returns second
      and known.joined(above, first) returns to_one
      and known.joined(above, second) returns to_other {
    prove every id, fields in first { fields == second[id] } by {
      if id.level() == level {
        prove every field in fields { not known.has_hidden_heir(other, id, field) } by {
          offered_fields_carry_over(known, one, other, above, level, first, to_one, id, field)
        }

        prove every field in second[id] { not known.has_hidden_heir(one, id, field) } by {
          offered_fields_carry_over(known, other, one, above, level, second, to_other, id, field)
        }

        offered_fields_are_alike(known, one, other, above, id, fields, second[id])
      }
    }
  }
}

pub proof fn offers_are_alike(known: Known, one: Style, other: Style) {
  require known.is_true_to(one),
    known.is_true_to(other),
    known.carries_over(one, other),
    known.carries_over(other, one)

  claim identical(known.offer(one), known.offer(other))

  // The offers begin alike, with nothing.
  nothing_is_sound(known, one, Map())

  // Each level then adds the same to both, starting with the style.
  steps_are_alike(known, one, other, Map(), :style)

  // Then come the colors, and last the sizes.
  if known.extend(one, Map(), :style) returns to_style {
    steps_are_alike(known, one, other, to_style, :color)
    if known.extend(one, to_style, :color) returns to_colors {
      steps_are_alike(known, one, other, to_colors, :size)
    }
  }
}
