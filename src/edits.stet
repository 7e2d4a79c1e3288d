// What an edit asks for, and what it does to a style, whoever sent it.
import json { Json }
import ./catalog { Fields, Style, fits }
import ./ids { Code, ItemId }

// Gives these items a value of their own. If `value` is none, it takes their own value away, so
// that they inherit again.
pub data Change { value: Text?, items: Set<ItemId> }
pub Change is Json { writes_null = true }

// A change for each of some fields. It's applied as a whole or not at all.
pub type Edit = Map<Code, Change>

// The items that an edit names. It reaches those that inherit from them too.
pub fn targets(proposed: Edit) -> Set<ItemId> {
  var all = Set<ItemId>()
  for _, change in proposed { all.add_all(change.items) }
  all
}

pub spec fn own_value_after(fields: Fields, id: ItemId, proposed: Edit, field: Code) -> Text? {
  if proposed.get(field) is some(change) and change.items.has(id) {
    change.value
  } else {
    fields.get(field)
  }
}

// Whether `after` has the changes that were asked for, and no others.
pub spec fn is_applied(proposed: Edit, before: Style, after: Style) -> Bool {
  (every id: ItemId { after.items.has(id) == before.items.has(id) })
    and every id, fields in after.items {
      every field: Code {
        fields.get(field) == own_value_after(before.items[id], id, proposed, field)
      }
    }
}

// Returns none if an item would be too large.
pub fn apply(proposed: Edit, style: Style) -> Style? {
  claim if result is some(after) { is_applied(proposed, style, after) }
  claim (result is not none)
    == every id, fields in style.items { fits(edited_fields(fields, id, proposed)) }

  var after = Style {}
  for id, fields in style.items {
    invariant every done, own in after.items {
      style.items.has(done) and every field: Code {
        own.get(field) == own_value_after(style.items[done], done, proposed, field)
      }
    }

    edited = edited_fields(fields, id, proposed)
    if not fits(edited) { return none }
    after.items[id] = edited
  }

  after
}

fn edited_fields(fields: Fields, id: ItemId, proposed: Edit) -> Fields {
  claim every field: Code {
    result.get(field) == own_value_after(fields, id, proposed, field)
  }

  var edited = copy fields
  for field, change in proposed {
    if not change.items.has(id) { continue }
    if change.value is some(value) { edited[field] = value } else { edited.swap_remove(field) }
  }

  edited
}
