// Whether a key allows an edit. It's judged by comparing the style before and after, so it doesn't
// matter how the edit is worded, or by which path of inheritance it reaches an item.
import ./catalog { Sheet, Sheets, Style }
import ./edits { Change, Edit, is_applied }
import ./ids { Code, ItemId }
import ./scope { Scope, covers, enters, is_in_scope, visible }

// The terms of the key that's in use. `held` has the scopes of all of its holder's live keys.
pub data Access { fields: Set<Code>, scope: Scope, held: List<Scope> }

// Each field of this item that changes is one of the key's, and then the item is in its scope both
// before and after.
pub spec fn stays_within_key(access: Access, before: Style, after: Style, id: ItemId) -> Bool {
  every field: Code {
    if before.setting(id, field) != after.setting(id, field) {
      access.fields.has(field)
        and is_in_scope(access.scope, before, id)
        and is_in_scope(access.scope, after, id)
    }
  }
}

pub fn Access.allows(self, before: Style, after: Style) -> Bool {
  claim result
    == ((every id: ItemId { before.items.has(id) == after.items.has(id) })
      and every id, _ in before.items {
        stays_within_key(self, before, after, id)
          and every scope in @held { not enters(scope, before, after, id) }
      })

  after.items.all((id, _) => before.items.has(id))
    and before.items.all((id, _) => after.items.has(id) and @allows_item(before, after, id))
}

fn Access.allows_item(self, before: Style, after: Style, id: ItemId) -> Bool {
  proved require before.items.has(id) and after.items.has(id)
  claim result
    == (stays_within_key(self, before, after, id)
      and every scope in @held { not enters(scope, before, after, id) })

  was = before.sheet(id)
  now = after.sheet(id)
  if was == now { return true }
  covers(@scope, was)
    and covers(@scope, now)
    and was.all((field, setting) => @fields.has(field) or now.get(field) == setting)
    and now.all((field, _) => @fields.has(field) or was.has(field))
    and not @is_widened(was, now)
}

pub fn Access.is_widened(self, was: Sheet, now: Sheet) -> Bool {
  @held.any(scope => covers(scope, now) and not covers(scope, was))
}

// Whether the edit names only what the holder can see and may edit, even where it would change
// nothing. Otherwise they could test a guess at a hidden value by setting it. Clearing a field
// copies its value from the parent, so they have to be able to see that too.
pub fn Access.may_ask(self, proposed: Edit, style: Style) -> Bool {
  claim result == every field, change in proposed {
    @fields.has(field) and every id in change.items {
      is_in_scope(@scope, style, id)
        and if change.value is none and id.parent() is some(parent) {
          is_in_scope(@scope, style, parent)
        }
    }
  }

  seen = visible(@scope, style)
  proposed.all((field, change) => @fields.has(field) and is_in_sight(change, seen))
}

// Whether the items that a change names are all seen, and for a clear their parents too.
pub fn is_in_sight(change: Change, seen: Sheets) -> Bool {
  claim result == every id in change.items {
    seen.has(id) and if change.value is none and id.parent() is some(parent) { seen.has(parent) }
  }

  change.items.all(id => {
    if change.value is none and id.parent() is some(parent) and not seen.has(parent) {
      return false
    }

    seen.has(id)
  })
}

// Returns the edited style, or none if the key doesn't allow the edit.
pub fn Access.try_edit(self, proposed: Edit, style: Style) -> Style? {
  claim if result is some(after) { is_applied(proposed, style, after) and @allows(style, after) }
  claim (result is not none)
    == (@may_ask(proposed, style)
      and edits.apply(proposed, style) is some(after)
      and @allows(style, after))

  if not @may_ask(proposed, style) { return none }
  after = try edits.apply(proposed, style)
  if @allows(style, after) { after } else { none }
}

// The harm that the rules are for: after any edit that's accepted, no key of the holder's covers an
// item that it didn't, and the items outside the key are exactly as they were.
pub proof fn accepted_edits_do_no_harm(
  access: Access,
  proposed: Edit,
  before: Style,
  id: ItemId,
  field: Code,
) {
  claim if access.try_edit(proposed, before) is some(after) {
    not enters(access.scope, before, after, id)
      and every scope in access.held { not enters(scope, before, after, id) }
  }

  claim if access.try_edit(proposed, before) is some(after)
      and before.items.has(id)
      and not is_in_scope(access.scope, before, id) {
    after.items.has(id) and after.setting(id, field) == before.setting(id, field)
  }
}
