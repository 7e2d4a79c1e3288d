// What lists and reads show. Each is claimed exactly, down to its order and its cursor, in terms of
// just the items that the caller may see. So it can't depend on any others.
import error
import json { Json }
import server/http { SignedIn }
import ./api { PageSize }
import ./catalog { Sheet, Sheets, Style, has_sorted_fields, with_sorted_fields }
import ./ids { Code, ItemId, in_order }
import ./scope { Scope, covers_item, is_in_scope, visible }
import ./state { State, manager_role }

// The scope that limits what a caller is shown, or none for all of the catalog. It's private, so a
// route can only get the lens that its caller is entitled to.
pub type Lens { scope: Scope? }

// A manager may ask to look through any key.
pub fn Lens.new(state: State, caller: SignedIn<Text>, key_id: Text?, now: Moment) -> Lens {
  // A holder only ever looks through their own key, and only while it's live.
  claim if caller.role != manager_role {
    if key_id is none and state.live_row(caller.id, now) is some(key) {
      succeeds and identical(result.scope, some(key.scope))
    } else {
      fails
    }
  }

  check_may_name_key(caller, key_id)
  if caller.role == manager_role {
    id = key_id else return Lens { scope: none }
    return Lens { scope: state.issued_key(id).scope }
  }

  Lens { scope: state.live_key(caller.id, now).scope }
}

// A list calls this first, since a holder's 403 comes before any 400 for the rest of the query.
pub fn check_may_name_key(caller: SignedIn<Text>, key_id: Text?) {
  if caller.role != manager_role and key_id is not none {
    fail error.forbidden("only a manager may look through another key")
  }
}

pub data Item is Json { id: ItemId, fields: Sheet }

pub data Page { items: List<Item>, next: ItemId? }
pub Page is Json { writes_null = true }

spec fn shows(lens: Lens, style: Style, id: ItemId) -> Bool {
  if lens.scope is some(scope) { is_in_scope(scope, style, id) } else { style.items.has(id) }
}

spec fn Item.is_true_to(self, style: Style) -> Bool {
  has_sorted_fields(@fields)
    and every field: Code { @fields.get(field) == style.setting(@id, field) }
}

fn shown(lens: Lens, style: Style) -> Sheets {
  claim every id: ItemId { result.has(id) == shows(lens, style, id) }
  claim every id, sheet in result {
    every field: Code { sheet.get(field) == style.setting(id, field) }
  }

  if lens.scope is some(scope) { visible(scope, style) } else { style.sheets() }
}

// It's none for an item outside the lens, just as for one that doesn't exist.
pub fn item(state: State, lens: Lens, id: ItemId) -> Item? {
  spec style = state.style(id.style_code())
  claim (result is not none) == shows(lens, style, id)
  claim if result is some(found) { found.id == id and found.is_true_to(style) }

  sheets = shown(lens, state.style(id.style_code()))
  Item { id, fields: with_sorted_fields(try sheets.get(id)) }
}

pub fn Lens.has_item(self, state: State, id: ItemId) -> Bool {
  claim result == shows(self, state.stored(id.style_code()), id)

  state.styles.read(id.style_code(), style => @has_item_of(style, id)) == true
}

pub fn Lens.has_style(self, state: State, code: Code) -> Bool {
  claim result == any id: ItemId { shows(self, state.stored(code), id) }

  state.styles.read(code, style => style.items.any((id, _) => @has_item_of(style, id))) == true
}

fn Lens.has_item_of(self, style: Style, id: ItemId) -> Bool {
  if @scope is some(scope) { covers_item(scope, style, id) } else { style.items.has(id) }
}

pub spec fn is_listed(state: State, lens: Lens, after: ItemId?, id: ItemId) -> Bool {
  state.styles.row(id.style_code()) is some(style) and shows(lens, style, id) and follows(id, after)
}

fn follows(id: ItemId, after: ItemId?) -> Bool {
  if after is some(last) { last.sort_key() < id.sort_key() } else { true }
}

spec fn has(items: [Item], id: ItemId) -> Bool {
  any item in items { item.id == id }
}

spec fn are_before(items: [Item], id: ItemId) -> Bool {
  every item in items { item.id.sort_key() < id.sort_key() }
}

spec fn are_in_order(items: [Item]) -> Bool {
  every later in 0..items.size {
    every earlier in 0..later { items[earlier].id.sort_key() < items[later].id.sort_key() }
  }
}

// Whether these are the first `count` items after `after` that the lens shows, or all if there are
// fewer.
spec fn are_first(items: [Item], state: State, lens: Lens, after: ItemId?, count: Int) -> Bool {
  items.size <= count
    and are_in_order(items)
    and (every item in items {
      is_listed(state, lens, after, item.id)
        and state.styles.row(item.id.style_code()) is some(style)
        and item.is_true_to(style)
    })
    and every id: ItemId {
      if is_listed(state, lens, after, id) {
        has(items, id) or (items.size == count and are_before(items, id))
      }
    }
}

// The cursor is the last item that was shown. The store's own would name a style that was skipped,
// and a short page would show how many were.
pub fn page(state: State, lens: Lens, after: ItemId?, limit: PageSize) -> Page {
  claim if state.is_well_formed() { are_first(result.items, state, lens, after, limit) }
  claim if result.next is some(next) { next == result.items.last()?.id }
  claim if state.is_well_formed() {
    (result.next is none) == every id: ItemId {
      if is_listed(state, lens, after, id) { has(result.items, id) }
    }
  }

  var items = first_items(state, lens, after, limit + 1)
  if items.size <= limit { return Page { items, next: none } }
  items.truncate(limit)
  Page { next: items.last()?.id, items }
}

fn first_items(state: State, lens: Lens, after: ItemId?, count: Size) -> List<Item> {
  claim if state.is_well_formed() { are_first(result, state, lens, after, count) }

  var items = List<Item>()
  styles = state.styles.all()
  for row in if after is some(last) { styles.from(last.style_code()) } else { styles } {
    invariant items.size <= count
    invariant if state.is_well_formed() { are_in_order(items) }
    invariant if state.is_well_formed() {
      every item in items {
        is_listed(state, lens, after, item.id)
          and state.styles.row(item.id.style_code()) is some(style)
          and item.is_true_to(style)
      }
    }

    invariant if state.is_well_formed() {
      every item in items {
        every code: Code {
          if _rest.rows_left().get(code) is not none { item.id.style_code() < code }
        }
      }
    }

    invariant if state.is_well_formed() {
      every id: ItemId {
        if is_listed(state, lens, after, id) {
          has(items, id) or _rest.rows_left().get(id.style_code()) is not none
        }
      }
    }

    items.append(first_in_style(row.value(), lens, after, count - items.size))
    if items.size == count { break }
  }

  items
}

fn first_in_style(style: Style, lens: Lens, after: ItemId?, count: Size) -> List<Item> {
  claim result.size <= count and are_in_order(result)
  claim every item in result {
    shows(lens, style, item.id) and follows(item.id, after) and item.is_true_to(style)
  }

  claim every id: ItemId {
    if shows(lens, style, id) and follows(id, after) {
      has(result, id) or (result.size == count and are_before(result, id))
    }
  }

  sheets = shown(lens, style)
  ids = in_order(Set.of(sheets.keys().filter(id => follows(id, after))))
  ids.first_items(count).map(id => Item { id, fields: with_sorted_fields(sheets[id]) })
}
