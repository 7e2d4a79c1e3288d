// The lemmas behind rule 6, which verdicts.stet states.
part of offers

// Whether `seen` is just the items in scope, of a style that's well formed.
pub spec fn Known.is_true_to(self, style: Style) -> Bool {
  (every id, fields in style.items { style.has_parent_of(id) and fits(fields) })
    and is_view_of(@seen, style)
    and every id: ItemId { @seen.has(id) == is_in_scope(@access.scope, style, id) }
}

pub spec fn setting_after(style: Style, offer: Edit, id: ItemId, field: Code) -> Setting? {
  if offer.get(field) is some(change) {
    asked_setting(style, field, change, id)
  } else {
    style.setting(id, field)
  }
}

// What it takes for an edit to be accepted, an item and a field at a time.
pub spec fn Known.is_fair(self, style: Style, offer: Edit) -> Bool {
  @may_ask(offer)
    and (every id, _ in style.items {
      every field: Code { @stays_in_scope(style, offer, id, field) }
    })
    and every id, _ in @seen { @is_harmless(style, offer, id) }
}

spec fn Known.may_ask(self, offer: Edit) -> Bool {
  every field, change in offer {
    @access.fields.has(field) and every id in change.items {
      @seen.has(id)
        and if change.value is none and id.parent() is some(parent) { @seen.has(parent) }
    }
  }
}

spec fn Known.stays_in_scope(self, style: Style, offer: Edit, id: ItemId, field: Code) -> Bool {
  setting = setting_after(style, offer, id, field)
  setting == style.setting(id, field) or (@seen.has(id) and admits(@access.scope, field, setting))
}

spec fn Known.is_harmless(self, style: Style, offer: Edit, id: ItemId) -> Bool {
  opaque
  still_fits(style, offer, id) and every scope in @access.held {
    is_in_scope(scope, style, id) or any condition in scope {
      not condition.holds(setting_after(style, offer, id, condition.field))
    }
  }
}

spec fn still_fits(style: Style, offer: Edit, id: ItemId) -> Bool {
  style.items.has(id) and every edited: Fields {
    if are_edited(edited, style.items[id], id, offer) { fits(edited) }
  }
}

pub spec fn Known.keeps_to_the_edit(self, style: Style, offer: Edit) -> Bool {
  (every field, change in offer {
    @proposed.has(field) and change.value == @proposed[field].value
  })
    and every id, _ in style.items {
      every field: Code { @was_asked_for(style, offer, id, field) }
    }
}

spec fn Known.was_asked_for(self, style: Style, offer: Edit, id: ItemId, field: Code) -> Bool {
  (offered, asked) =
    (setting_after(style, offer, id, field), setting_after(style, @proposed, id, field))
  offered == style.setting(id, field)
    or (asked != style.setting(id, field) and offered?.value == asked?.value)
}

// What holds of the offer for the first so many levels.
spec fn Known.is_sound(self, style: Style, offer: Edit, levels: Int) -> Bool {
  @is_fair(style, offer) and @keeps_to_the_edit(style, offer) and is_above(offer, levels)
}

spec fn is_above(offer: Edit, levels: Int) -> Bool {
  every _, change in offer {
    every id in change.items { Int(id.level()) < levels }
  }
}

spec fn Known.has_hidden_heir(self, style: Style, id: ItemId, field: Code) -> Bool {
  any heir, _ in style.items {
    heir.is_within(id) and not @seen.has(heir) and style.inherits(heir, field, id)
  }
}

// Whether this is what one of an item's family comes to, if these fields are offered on that item.
spec fn Known.is_planned(
  self,
  sheet: Sheet,
  above: Edit,
  id: ItemId,
  fields: [Code],
  member: ItemId,
) -> Bool {
  @seen.has(id) and @seen.has(member) and every field: Code {
    sheet.get(field)
      == if fields.has(field) and not is_set_below(@seen[member], field, id) {
        @offered_setting(id, field)
      } else {
        @setting_with(above, member, field)
      }
  }
}

spec fn Known.stays_safe(self, above: Edit, id: ItemId, fields: [Code], member: ItemId) -> Bool {
  opaque
  any sheet: Sheet {
    @is_planned(sheet, above, id, fields, member)
      and has_room(member, sheet)
      and not @access.is_widened(@seen[member], sheet)
  }
}

spec fn Known.is_sound_part(self, style: Style, above: Edit, id: ItemId, fields: [Code]) -> Bool {
  (every field in fields {
    @is_wanted(above, id, field) and not @has_hidden_heir(style, id, field)
  })
    and every member, _ in @seen {
      if member.is_within(id) and not fields.is_empty() { @stays_safe(above, id, fields, member) }
    }
}

spec fn Known.are_sound_parts(self, style: Style, above: Edit, level: Level, parts: Parts) -> Bool {
  (every id: ItemId { parts.has(id) == @seen.has(id) }) and every id, fields in parts {
    if id.level() == level { @is_sound_part(style, above, id, fields) } else { fields.is_empty() }
  }
}

spec fn Known.is_joined(self, offer: Edit, above: Edit, parts: Parts) -> Bool {
  (every field, change in offer {
    @proposed.has(field) and change.value == @proposed[field].value and not change.items.is_empty()
  })
    and every field: Code {
      every id: ItemId {
        names(offer, field, id)
          == (@proposed.has(field)
            and parts.has(id)
            and (names(above, field, id) or parts[id].has(field)))
      }
    }
}

// Whether `offer` is a sound one for the levels above, with sound parts added for this level.
spec fn Known.is_step(
  self,
  style: Style,
  above: Edit,
  level: Level,
  parts: Parts,
  offer: Edit,
) -> Bool {
  @is_true_to(style)
    and @is_sound(style, above, Int(level))
    and @are_sound_parts(style, above, level, parts)
    and @is_joined(offer, above, parts)
}

proof fn nothing_is_sound(known: Known, style: Style, offer: Edit) {
  require offer.is_empty()
  claim if known.is_true_to(style) { known.is_sound(style, offer, 0) }

  if known.is_true_to(style) {
    prove every id, _ in known.seen { known.is_harmless(style, offer, id) } by {
      unnamed_item_fits(style, offer, id)
    }
  }
}

proof fn unnamed_item_fits(style: Style, offer: Edit, id: ItemId) {
  require style.items.has(id),
    fits(style.items[id]),
    every field: Code { not names(offer, field, id) }
  claim still_fits(style, offer, id)

  prove every edited: Fields {
    if are_edited(edited, style.items[id], id, offer) { fits(edited) }
  } by {
    fitting_ignores_order(edited, style.items[id])
  }
}

proof fn setting_with_is_true(known: Known, style: Style, above: Edit, id: ItemId, field: Code) {
  require is_view_of(known.seen, style), known.may_ask(above), known.seen.has(id)
  claim known.setting_with(above, id, field) == setting_after(style, above, id, field)
}

// What's known of a field that's wanted on an item, in terms of the style itself.
proof fn wanted_is_asked(known: Known, style: Style, above: Edit, id: ItemId, field: Code) {
  require known.is_true_to(style), known.seen.has(id), known.may_ask(above)
  require every made, change in above {
    known.proposed.has(made) and change.value == known.proposed[made].value
  }

  require known.is_wanted(above, id, field)

  spec wanted = known.offered_setting(id, field)

  claim known.proposed.has(field)
    and known.access.fields.has(field)
    and admits(known.access.scope, field, wanted)
  claim wanted?.value == asked_setting(style, field, known.proposed[field], id)?.value
  claim if known.proposed[field].value is some(value) {
    wanted == some(Setting { value, from: id.level() }) and style.setting(id, field)?.value != value
  } else {
    style.own_setting(id, field) is not none
      and known.proposed[field].items.has(id)
      and wanted == asked_setting(style, field, known.proposed[field], id)
      and if id.parent() is some(parent) {
        known.seen.has(parent) and wanted == setting_after(style, above, parent, field)
      } else {
        wanted is none
      }
  }

  setting_with_is_true(known, style, above, id, field)
  if id.parent() is some(parent) and known.seen.has(parent) {
    setting_with_is_true(known, style, above, parent, field)
  }
}

// What a step makes of one field of one item, whether that's seen or hidden.
proof fn setting_after_step(
  known: Known,
  style: Style,
  above: Edit,
  level: Level,
  parts: Parts,
  offer: Edit,
  member: ItemId,
  field: Code,
) {
  require known.is_step(style, above, level, parts, offer), style.items.has(member)

  spec id = member.up_to(level)

  claim if parts.get(id)?.has(field) == true
      and (member == id or style.inherits(member, field, id)) {
    known.is_wanted(above, id, field)
      and known.offered_setting(id, field) == setting_after(style, offer, member, field)
  } else {
    setting_after(style, offer, member, field) == setting_after(style, above, member, field)
  }

  prove every at: ItemId {
    names(offer, field, at) == (names(above, field, at) or parts.get(at)?.has(field) == true)
  }

  prove every at: ItemId {
    if names(above, field, at) { Int(at.level()) < Int(level) }
  }

  prove every at: ItemId {
    if parts.get(at)?.has(field) == true { at.level() == level }
  }

  if parts.get(id)?.has(field) == true { wanted_is_asked(known, style, above, id, field) }
}

proof fn field_stays_sound(
  known: Known,
  style: Style,
  above: Edit,
  level: Level,
  parts: Parts,
  offer: Edit,
  member: ItemId,
  field: Code,
) {
  require known.is_step(style, above, level, parts, offer), style.items.has(member)

  claim known.stays_in_scope(style, offer, member, field)
  claim known.was_asked_for(style, offer, member, field)

  id = member.up_to(level)
  setting_after_step(known, style, above, level, parts, offer, member, field)
  prove known.stays_in_scope(style, above, member, field)
    and known.was_asked_for(style, above, member, field)
  if parts.get(id)?.has(field) == true and (member == id or style.inherits(member, field, id)) {
    wanted_is_asked(known, style, above, id, field)
    prove not known.has_hidden_heir(style, id, field)
    prove known.seen.has(member)
    prove style.setting(member, field) == style.setting(id, field)
  }
}

// An item's sheet after an edit shows whether it has room, and which scopes it's in.
proof fn sheet_shows_room(known: Known, style: Style, offer: Edit, id: ItemId, sheet: Sheet) {
  require style.items.has(id), has_room(id, sheet)
  require every field: Code { sheet.get(field) == setting_after(style, offer, id, field) }
  claim still_fits(style, offer, id)

  own = own_fields(id, sheet)
  prove every edited: Fields {
    if are_edited(edited, style.items[id], id, offer) { fits(edited) }
  } by {
    prove every field: Code { edited.get(field) == own.get(field) }
    fitting_ignores_order(edited, own)
  }
}

proof fn item_stays_harmless(
  known: Known,
  style: Style,
  above: Edit,
  level: Level,
  parts: Parts,
  offer: Edit,
  member: ItemId,
) {
  require known.is_step(style, above, level, parts, offer), known.seen.has(member)
  claim known.is_harmless(style, offer, member)

  id = member.up_to(level)
  if parts.get(id) is some(fields) and not fields.is_empty() {
    prove known.stays_safe(above, id, fields, member)
    prove every sheet: Sheet {
      if known.is_planned(sheet, above, id, fields, member)
          and has_room(member, sheet)
          and not known.access.is_widened(known.seen[member], sheet) {
        known.is_harmless(style, offer, member)
      }
    } by {
      prove every field: Code {
        sheet.get(field) == setting_after(style, offer, member, field)
      } by {
        setting_after_step(known, style, above, level, parts, offer, member, field)
        setting_with_is_true(known, style, above, member, field)
        prove is_set_below(known.seen[member], field, id)
          == not (member == id or style.inherits(member, field, id))
      }

      sheet_shows_room(known, style, offer, member, sheet)
    }
  } else {
    prove every field: Code {
      setting_after(style, offer, member, field) == setting_after(style, above, member, field)
    } by {
      setting_after_step(known, style, above, level, parts, offer, member, field)
    }

    prove known.is_harmless(style, above, member)
    prove every field: Code {
      own_value_after(style.items[member], member, offer, field)
        == own_value_after(style.items[member], member, above, field)
    }
  }
}

proof fn step_is_sound(
  known: Known,
  style: Style,
  above: Edit,
  level: Level,
  parts: Parts,
  offer: Edit,
) {
  require known.is_step(style, above, level, parts, offer)
  claim known.is_sound(style, offer, Int(level) + 1)

  prove every field, change in offer {
    every id in change.items { names(offer, field, id) }
  }

  prove known.may_ask(offer)
  prove is_above(offer, Int(level) + 1)
  prove every id, _ in style.items {
    every field: Code {
      known.stays_in_scope(style, offer, id, field) and known.was_asked_for(style, offer, id, field)
    }
  } by {
    field_stays_sound(known, style, above, level, parts, offer, id, field)
  }

  prove every id, _ in known.seen { known.is_harmless(style, offer, id) } by {
    item_stays_harmless(known, style, above, level, parts, offer, id)
  }
}

pub proof fn fair_edits_are_accepted(known: Known, code: Code, style: Style, offer: Edit) {
  require style.is_well_formed(code), known.is_true_to(style), known.is_fair(style, offer)
  claim if known.access.try_edit(offer, style) returns edited { edited is not none }

  prove every id, _ in style.items { still_fits(style, offer, id) } by {
    if known.seen.has(id) {
      // A fair edit leaves each seen item with room, and it names no other.
      prove known.is_harmless(style, offer, id)
    } else {
      unnamed_item_fits(style, offer, id)
    }
  }

  if edits.apply(offer, style) is some(after) {
    prove every id, _ in style.items {
      stays_within_key(known.access, style, after, id)
        and every scope in known.access.held { not enters(scope, style, after, id) }
    } by {
      fair_item_is_allowed(known, code, style, offer, after, id)
    }
  }
}

proof fn fair_item_is_allowed(
  known: Known,
  code: Code,
  style: Style,
  offer: Edit,
  after: Style,
  id: ItemId,
) {
  require style.is_well_formed(code), known.is_true_to(style), known.is_fair(style, offer)
  require is_applied(offer, style, after), style.items.has(id)

  claim stays_within_key(known.access, style, after, id)
  claim every scope in known.access.held { not enters(scope, style, after, id) }

  prove every field: Code {
    after.setting(id, field) == setting_after(style, offer, id, field)
  } by {
    applying_gives_what_was_asked(offer, code, style, after, id, field)
  }

  prove every field: Code { known.stays_in_scope(style, offer, id, field) }

  if known.seen.has(id) {
    prove known.is_harmless(style, offer, id)
    prove is_in_scope(known.access.scope, after, id)
  }
}
