// The answer to a holder's edit.
import ./access { Access }
import ./catalog { Sheets, Style }
import ./edits { Edit }
import ./offers
import ./scope { is_in_scope, visible }

pub table Reason    | message: Str {
  field_not_allowed | "This key can't edit one of those fields."
  widens_scope      | "That would bring an item under another of your keys."
  item_too_large    | "An item has at most 50 fields and 16 KiB of its own."
  out_of_scope      | "That involves an item that's outside this key, or would be afterward."
}

pub data Refusal { reason: Reason, offer: Edit }
pub type Verdict = accepted(Style) | refused(Refusal)

pub fn judge(access: Access, proposed: Edit, style: Style) -> Verdict {
  claim match result {
    :accepted(after) =>
      access.try_edit(proposed, style) is some(allowed) and identical(after, allowed)
    :refused(_) => access.try_edit(proposed, style) is none
  }

  claim if result is :refused(refusal) {
    every _, change in refusal.offer {
      every id in change.items { is_in_scope(access.scope, style, id) }
    }
  }

  if access.try_edit(proposed, style) is some(after) { return :accepted(after) }
  seen = visible(access.scope, style)
  :refused(Refusal {
    reason: reason_for(access, proposed, seen),
    offer: offers.narrow(access, proposed, seen),
  })
}

// The reason is worked out afresh from what the holder can see, since the check that really failed
// may have been on a hidden item.
fn reason_for(access: Access, proposed: Edit, seen: Sheets) -> Reason {
  if proposed.any((field, _) => not access.fields.has(field)) { return :field_not_allowed }
  for id, was in seen {
    var sheet = copy was
    for field, change in proposed {
      if offers.forecast(field, change, seen, id) is some(setting) {
        offers.put(edit sheet, field, setting)
      }
    }

    if not offers.has_room(id, sheet) { return :item_too_large }
    if access.is_widened(was, sheet) { return :widens_scope }
  }

  :out_of_scope
}

// Two styles that look the same through a key give the same refusal, whatever else is in them.
pub proof fn refusals_hide_the_rest(access: Access, proposed: Edit, one: Style, other: Style) {
  require identical(visible(access.scope, one), visible(access.scope, other))

  claim if judge(access, proposed, one) is :refused(first)
      and judge(access, proposed, other) is :refused(second) {
    identical(first, second)
  }
}
