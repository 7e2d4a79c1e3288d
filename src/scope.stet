// Which items a key covers. A scope is conditions on an item's fields, and not a list of items, so
// an item enters or leaves it as its fields change.
import json { Json }
import ./catalog { Setting, Sheet, Sheets, Style }
import ./ids { Code, ItemId }

pub type Operator = one_of | none_of

pub type Choice = Text where it.size <= 100
pub type Choices = Set<Choice> where 1 <= it.size <= 50

pub data Condition is Json { field: Code, op: Operator, values: Choices }

// An item has to meet all of the conditions.
pub type Scope = List<Condition> where 1 <= it.size <= 10

// An item that lacks the field meets neither kind of condition. Otherwise a key for "any brand but
// ours" would cover each new item until someone gave it a brand.
pub spec fn is_in_scope(scope: Scope, style: Style, id: ItemId) -> Bool {
  style.items.has(id) and every condition in scope {
    style.setting(id, condition.field) is some(setting)
      and any_choice(condition, setting.value) == (condition.op is :one_of)
  }
}

pub spec fn enters(scope: Scope, before: Style, after: Style, id: ItemId) -> Bool {
  is_in_scope(scope, after, id) and not is_in_scope(scope, before, id)
}

spec fn any_choice(condition: Condition, value: Text) -> Bool {
  value.size <= 100 and condition.values.has(value)
}

pub fn Condition.holds(self, setting: Setting?) -> Bool {
  value = setting?.value else return false
  is_listed = value.size <= 100 and @values.has(value)
  match @op {
    :one_of => is_listed
    :none_of => not is_listed
  }
}

pub fn covers(scope: Scope, sheet: Sheet) -> Bool {
  scope.all(condition => condition.holds(sheet.get(condition.field)))
}

// The items of a style that are in scope. This is all that a holder is ever shown of it.
pub fn visible(scope: Scope, style: Style) -> Sheets {
  claim every id: ItemId { result.has(id) == is_in_scope(scope, style, id) }
  claim every id, sheet in result {
    every field: Code { sheet.get(field) == style.setting(id, field) }
  }

  style.sheets().filter((_, sheet) => covers(scope, sheet))
}
