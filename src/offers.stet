// The narrower edit that a refused holder is offered. It's worked out from the items that the key
// covers. All that it asks of the others is whether any of them inherits a field from one of those.
part offers/probes
part proofs/offers
part proofs/alike_offers

import ./access { Access, stays_within_key }
import ./catalog {
  Fields, Setting, Sheet, Sheets, Style, fits, fitting_ignores_order, has_room, own_fields,
  put_setting,
}
import ./edits {
  Change, Edit, Value, applying_gives_what_was_asked, are_edited, asked_setting, is_applied,
  own_value_after,
}
import ./forecasts { forecast, forecast_sheet, is_view_of }
import ./ids { Code, ItemId, Level, family }
import ./listings { Listing }
import ./scope { Scope, admits, covers_but_for, enters, is_in_scope }

// What the holder knows already: their keys, their edit, and the items in scope, in order.
// `listings` has one for each field of the edit that any of those keys tests.
pub data Known { access: Access, proposed: Edit, seen: Sheets, listings: Map<Code, Listing> }

pub fn Known.new(access: Access, proposed: Edit, take seen: Sheets) -> Known {
  claim identical((result.access, result.proposed, result.seen), (access, proposed, old seen))

  tested = proposed.keys()
    .filter(field => access.held.any(scope => scope.any(condition => condition.field == field)))
  listings = Map.of(tested, field => (field, Listing(access, field)))
  Known { access, proposed, seen, listings }
}

type Parts = Map<ItemId, List<Code>>

// It's empty if no part of the edit can be kept. Items of one level don't inherit from each other,
// so each is judged with just what's offered above it.
pub fn Known.offer(self, style: Style) -> Edit {
  claim every _, change in result {
    every id in change.items { @seen.has(id) }
  }

  claim if @is_true_to(style) {
    @is_fair(style, result) and @keeps_to_the_edit(style, result)
  }

  proof nothing_is_sound(self, style, Map())
  to_style = @extend(style, Map(), :style)
  to_colors = @extend(style, to_style, :color)
  @extend(style, to_colors, :size)
}

fn Known.extend(self, style: Style, above: Edit, level: Level) -> Edit {
  claim every _, change in result {
    every id in change.items { @seen.has(id) }
  }

  claim if @is_true_to(style) and @is_sound(style, above, Int(level)) {
    @is_sound(style, result, Int(level) + 1)
  }

  claim @parts(style, above, level) returns _
    and @joined(above, @parts(style, above, level)) returns _
    and identical(result, @joined(above, @parts(style, above, level)))

  parts = @parts(style, above, level)
  offer = @joined(above, parts)
  prove if @is_step(style, above, level, parts, offer) {
    @is_sound(style, offer, Int(level) + 1)
  } by {
    step_is_sound(self, style, above, level, parts, offer)
  }

  offer
}

// The fields that are offered on each item of a level.
fn Known.parts(self, style: Style, above: Edit, level: Level) -> Parts {
  claim result.keys() == @seen.keys()
  claim every id, fields in result {
    if id.level() == level {
      @offered_fields(style, above, id) returns _ and fields == @offered_fields(style, above, id)
    } else {
      fields.is_empty()
    }
  }

  claim if @is_true_to(style) { @are_sound_parts(style, above, level, result) }

  ids = @seen.keys()
  var parts: Parts = Map()
  for at, id in ids {
    invariant parts.keys() == ids[..at]

    parts[id] = if id.level() == level { @offered_fields(style, above, id) } else { [] }
  }

  parts
}

fn Known.joined(self, above: Edit, parts: Parts) -> Edit {
  claim @is_joined(result, above, parts)

  var offer: Edit = Map()
  for field, change in @proposed {
    invariant every done, made in offer {
      @proposed.has(done) and made.value == @proposed[done].value and not made.items.is_empty()
    }

    invariant every done: Code {
      every id: ItemId {
        names(offer, done, id)
          == (@proposed.has(done)
            and not _rest.has(done)
            and parts.has(id)
            and (names(above, done, id) or parts[id].has(done)))
      }
    }

    items = parts.keys().filter(id => names(above, field, id) or parts[id].has(field))
    prove every id: ItemId {
      items.has(id) == (parts.has(id) and (names(above, field, id) or parts[id].has(field)))
    }

    if not items.is_empty() {
      offer[field] = Change { value: change.value, items: Set.of(items) }
    }
  }

  offer
}

fn names(offer: Edit, field: Code, id: ItemId) -> Bool {
  offer.get(field) is some(change) and change.items.has(id)
}

fn Known.offered_fields(self, style: Style, above: Edit, id: ItemId) -> List<Code> {
  proved require @seen.has(id)
  claim if @is_true_to(style) { @is_sound_part(style, above, id, result) }

  wanted = @wanted_fields(above, id)
  if wanted.is_empty() { return [] }
  @kept_fields(above, id, wanted, @with_hidden_heirs(style, id, wanted))
}

fn Known.wanted_fields(self, above: Edit, id: ItemId) -> List<Code> {
  claim every field in result { @is_wanted(above, id, field) }

  @proposed.keys().filter(field => @is_wanted(above, id, field))
}

// Those of an item's fields that a hidden item inherits from it.
fn Known.with_hidden_heirs(self, style: Style, id: ItemId, fields: [Code]) -> List<Code> {
  claim if style.items.has(id) {
    result == fields.filter(field => @has_hidden_heir(style, id, field))
  }

  hidden = family(style.items, id).filter(member => not @seen.has(member))
  prove if style.items.has(id) {
    fields.filter(field => hidden.any(heir => style.inherits(heir, field, id)))
      == fields.filter(field => @has_hidden_heir(style, id, field))
  } by {
    filter_same(
      fields,
      field => hidden.any(heir => style.inherits(heir, field, id)),
      field => @has_hidden_heir(style, id, field),
    )
  }

  fields.filter(field => hidden.any(heir => style.inherits(heir, field, id)))
}

// Returns the rest of the wanted fields, or none of them if the item has to be left out.
fn Known.kept_fields(self, above: Edit, id: ItemId, wanted: [Code], dropped: [Code]) -> List<Code> {
  proved require @seen.has(id)
  claim every field in result { wanted.has(field) and not dropped.has(field) }
  claim if not result.is_empty() {
    (every field in wanted { result.has(field) or dropped.has(field) })
      and (every field in dropped { @can_be_probed(id, field) })
      and every member, _ in @seen {
        if member.is_within(id) { @stays_safe(above, id, result, member) }
      }
  }

  // Dropping a field shows that it has a hidden heir, so it's done only if a preview would too.
  shown = family(@seen, id)
  for field in dropped {
    if not @has_probe(id, shown, field) { return [] }
  }

  kept = wanted.filter(field => not dropped.has(field))
  if @is_safe(above, id, shown, kept) { kept } else { [] }
}

// Whether the offer has a change to make to an item's field, and the key allows that one.
fn Known.is_wanted(self, above: Edit, id: ItemId, field: Code) -> Bool {
  change = @proposed.get(field) else return false
  :becomes(asked) = forecast(field, change, @seen, id) else return false
  if not (@access.fields.has(field) and admits(@access.scope, field, asked)) { return false }
  if change.value is some(value) { return @setting_with(above, id, field)?.value != value }

  // A clear leaves the item with its parent's setting, which the edit may have cleared too.
  if @seen[id].get(field)?.from != id.level() { return false }
  parent = id.parent() else return true
  @seen.has(parent) and @setting_with(above, parent, field) == asked
}

// What a wanted field becomes once it's offered on an item.
fn Known.offered_setting(self, id: ItemId, field: Code) -> Setting? {
  if @proposed.get(field)?.value is some(value) { return Setting { value, from: id.level() } }
  @setting_with(@proposed, id, field)
}

// An item's field after an edit, as far as that can be foreseen.
fn Known.setting_with(self, above: Edit, id: ItemId, field: Code) -> Setting? {
  if above.get(field) is some(change) and forecast(field, change, @seen, id) is :becomes(setting) {
    setting
  } else {
    @seen[id].get(field)
  }
}

// Changes that are each allowed may together overfill an item, or bring it or an heir under another
// key.
fn Known.is_safe(self, above: Edit, id: ItemId, shown: [ItemId], fields: [Code]) -> Bool {
  proved require @seen.has(id), every member in shown { @seen.has(member) }
  claim if result {
    every member in shown { @stays_safe(above, id, fields, member) }
  }

  settings = Map.of(fields, field => (field, @offered_setting(id, field)))
  prove every field: Code { settings.has(field) == fields.has(field) }
  prove every field, setting in settings { setting == @offered_setting(id, field) }

  for member in shown {
    sheet = @sheet_with(above, id, settings, member)
    if not has_room(member, sheet) or @access.is_widened(@seen[member], sheet) { return false }
  }

  true
}

// One of an item's family, with what's offered above and these new settings of that item's.
fn Known.sheet_with(
  self,
  above: Edit,
  id: ItemId,
  settings: Map<Code, Setting?>,
  member: ItemId,
) -> Sheet {
  claim every field: Code {
    result.get(field)
      == if settings.get(field) is some(setting) and not is_set_below(@seen[member], field, id) {
        setting
      } else {
        @setting_with(above, member, field)
      }
  }

  var sheet = forecast_sheet(above, @seen, member)
  for field, setting in settings {
    if not is_set_below(@seen[member], field, id) { put_setting(edit sheet, field, setting) }
  }

  sheet
}

// Whether one of an item's family has a field from lower down, so that the item's doesn't reach it.
fn is_set_below(sheet: Sheet, field: Code, id: ItemId) -> Bool {
  sheet.get(field) is some(setting) and Int(setting.from) > Int(id.level())
}
