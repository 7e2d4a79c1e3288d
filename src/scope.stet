// Which items a key covers. A scope is conditions on an item's fields, and not a list of items, so
// an item enters or leaves it as its fields change.
import json { Json }
import ./catalog { Setting, Sheet, Sheets, Style, has_sorted_fields, with_sorted_fields }
import ./ids { Code, ItemId, in_order, is_in_order }

pub type Operator = one_of | none_of

pub type Choice = Text where it.size <= 100
pub type Choices = Set<Choice> where 1 <= it.size <= 50

pub data Condition is Json { field: Code, op: Operator, values: Choices }

// An item has to meet all of the conditions.
pub type Scope = List<Condition> where 1 <= it.size <= 10

// An item that lacks the field meets neither kind of condition. Otherwise a key for "any brand but
// ours" would cover each new item until someone gave it a brand.
pub spec fn is_in_scope(scope: Scope, style: Style, id: ItemId) -> Bool {
  style.items.has(id) and every condition in scope {
    style.setting(id, condition.field) is some(setting)
      and any_choice(condition, setting.value) == (condition.op is :one_of)
  }
}

pub spec fn enters(scope: Scope, before: Style, after: Style, id: ItemId) -> Bool {
  is_in_scope(scope, after, id) and not is_in_scope(scope, before, id)
}

spec fn any_choice(condition: Condition, value: Text) -> Bool {
  value.size <= 100 and condition.values.has(value)
}

pub fn Condition.holds(self, setting: Setting?) -> Bool {
  value = setting?.value else return false
  is_listed = value.size <= 100 and @values.has(value)
  match @op {
    :one_of => is_listed
    :none_of => not is_listed
  }
}

pub fn covers(scope: Scope, sheet: Sheet) -> Bool {
  scope.all(condition => condition.holds(sheet.get(condition.field)))
}

pub fn covers_item(scope: Scope, style: Style, id: ItemId) -> Bool {
  claim result == is_in_scope(scope, style, id)

  style.items.has(id)
    and scope.all(condition => condition.holds(style.look_up(id, condition.field)))
}

// Whether a setting meets all of the scope's conditions on its field.
pub fn admits(scope: Scope, field: Code, setting: Setting?) -> Bool {
  scope.all(condition => condition.field != field or condition.holds(setting))
}

// Whether an item meets all of the scope's conditions on its other fields.
pub fn covers_but_for(scope: Scope, sheet: Sheet, field: Code) -> Bool {
  scope.all(condition => condition.field == field or condition.holds(sheet.get(condition.field)))
}

// The values that the scope's conditions on a field name.
pub fn listed(scope: Scope, field: Code) -> List<Choice> {
  scope.flat_map(condition => if condition.field == field { condition.values.keys() } else { [] })
}

// The items of a style that are in scope. This is all that a holder is ever shown of it.
pub fn visible(scope: Scope, style: Style) -> Sheets {
  claim every id: ItemId { result.has(id) == is_in_scope(scope, style, id) }
  claim every id, sheet in result {
    every field: Code { sheet.get(field) == style.setting(id, field) }
  }

  style.sheets().filter((_, sheet) => covers(scope, sheet))
}

// Whether a holder is shown the same items of two styles, with the same settings.
pub spec fn look_alike(scope: Scope, one: Style, other: Style) -> Bool {
  every id: ItemId {
    is_in_scope(scope, one, id) == is_in_scope(scope, other, id)
      and if is_in_scope(scope, one, id) {
        every field: Code { one.setting(id, field) == other.setting(id, field) }
      }
  }
}

// Like `visible`, but in the order of a list, which leaves no trace of how the style is stored.
pub fn visible_in_order(scope: Scope, style: Style) -> Sheets {
  claim every id: ItemId { result.has(id) == is_in_scope(scope, style, id) }
  claim is_in_order(result.keys())
  claim every id, sheet in result {
    has_sorted_fields(sheet) and every field: Code { sheet.get(field) == style.setting(id, field) }
  }

  seen = visible(scope, style)
  ids = in_order(Set.of(seen.keys()))
  var sorted: Sheets = Map()
  for at, id in ids {
    invariant sorted.keys() == ids[..at]

    sorted[id] = with_sorted_fields(seen[id])
  }

  sorted
}

proof fn sorted_sheets_are_identical(one: Sheet, other: Sheet) {
  require has_sorted_fields(one), has_sorted_fields(other), one == other
  claim identical(one, other)

  maps_go_by_entries()
  same_members_sorted(one.keys(), other.keys(), (a, b) => a < b)
}

pub proof fn alike_styles_are_seen_identically(scope: Scope, one: Style, other: Style) {
  require look_alike(scope, one, other)
  claim identical(visible_in_order(scope, one), visible_in_order(scope, other))

  maps_go_by_entries()
  if visible_in_order(scope, one) returns first and visible_in_order(scope, other) returns second {
    same_members_sorted(first.keys(), second.keys(), (a, b) => a.sort_key() < b.sort_key())
    prove every id, sheet in first { identical(sheet, second[id]) } by {
      sorted_sheets_are_identical(sheet, second[id])
    }
  }
}
