// What an edit asks for, and what it does to a style, whoever sent it.
import json { Json }
import ./catalog { Fields, Setting, Style, fits, max_own_bytes }
import ./ids { Code, ItemId }

// Judging an edit copies its values for each item that it reaches, while other writers wait. So
// none may be much longer than an item can hold. There's room for one character too many.
pub type Value = Text where it.size <= max_own_bytes + 4

// A text is shortened only to one that's still too long for any item. So it's refused just as the
// whole would be, and the rest of its edit can still be offered.
pub fn to_value(text: Str) -> Value {
  claim result == text or max_own_bytes < result.size < text.size

  text.first_bytes(max_own_bytes + 4)
}

// Gives these items a value of their own. If `value` is none, it takes their own value away, so
// that they inherit again.
pub data Change { value: Value?, items: Set<ItemId> }
pub Change is Json { writes_null = true }

// A change for each of some fields. It's applied as a whole or not at all.
pub type Edit = Map<Code, Change>

// The items that an edit names. It reaches those that inherit from them too.
pub fn targets(proposed: Edit) -> Set<ItemId> {
  claim every id: ItemId {
    result.has(id) == any _, change in proposed { change.items.has(id) }
  }

  var all = Set<ItemId>()
  for _, change in proposed { all.add_all(change.items) }
  all
}

pub spec fn own_value_after(fields: Fields, id: ItemId, proposed: Edit, field: Code) -> Text? {
  if proposed.get(field) is some(change) and change.items.has(id) {
    change.value
  } else {
    fields.get(field)
  }
}

pub spec fn are_edited(edited: Fields, fields: Fields, id: ItemId, proposed: Edit) -> Bool {
  every field: Code {
    edited.get(field) == own_value_after(fields, id, proposed, field)
  }
}

// Whether `after` has the changes that were asked for, and no others.
pub spec fn is_applied(proposed: Edit, before: Style, after: Style) -> Bool {
  (every id: ItemId { after.items.has(id) == before.items.has(id) })
    and every id, fields in after.items {
      every field: Code {
        fields.get(field) == own_value_after(before.items[id], id, proposed, field)
      }
    }
}

// The setting that a change asks for an item to end up with, whether or not it's allowed or fits.
pub spec fn asked_setting(style: Style, field: Code, change: Change, id: ItemId) -> Setting? {
  asked_own_setting(style, field, change, id)
    else asked_own_setting(style, field, change, id.up_to(:color))
    else asked_own_setting(style, field, change, id.up_to(:style))
}

spec fn asked_own_setting(style: Style, field: Code, change: Change, id: ItemId) -> Setting? {
  if not change.items.has(id) { return style.own_setting(id, field) }
  Setting { value: try change.value, from: id.level() }
}

pub proof fn applying_gives_what_was_asked(
  proposed: Edit,
  code: Code,
  before: Style,
  after: Style,
  id: ItemId,
  field: Code,
) {
  require before.is_well_formed(code), is_applied(proposed, before, after), before.items.has(id)

  claim after.setting(id, field)
    == if proposed.get(field) is some(change) {
      asked_setting(before, field, change, id)
    } else {
      before.setting(id, field)
    }
}

// Returns none if an item would be too large.
pub fn apply(proposed: Edit, style: Style) -> Style? {
  claim if result is some(after) { is_applied(proposed, style, after) }
  claim if result is some(after) {
    every _, fields in after.items { fits(fields) }
  }

  claim (result is not none)
    == every id, fields in style.items { fits(edited_fields(fields, id, proposed)) }
  claim if result is none {
    any id, fields in style.items {
      any edited: Fields {
        are_edited(edited, fields, id, proposed) and not fits(edited)
      }
    }
  }

  var after = Style {}
  for id, fields in style.items {
    invariant every done, own in after.items {
      style.items.has(done) and every field: Code {
        own.get(field) == own_value_after(style.items[done], done, proposed, field)
      }
    }

    edited = edited_fields(fields, id, proposed)
    if not fits(edited) { return none }
    after.items[id] = edited
  }

  after
}

fn edited_fields(fields: Fields, id: ItemId, proposed: Edit) -> Fields {
  claim every field: Code {
    result.get(field) == own_value_after(fields, id, proposed, field)
  }

  var edited = copy fields
  for field, change in proposed {
    if not change.items.has(id) { continue }
    if change.value is some(value) { edited[field] = value } else { edited.swap_remove(field) }
  }

  edited
}
