// The answer to a holder's edit.
part proofs/verdicts

import ./access { Access, is_in_sight, stays_within_key }
import ./catalog { Fields, Sheets, Style, fits, fitting_ignores_order, has_room }
import ./edits { Edit, applying_gives_what_was_asked, are_edited, asked_setting, is_applied }
import ./effects { is_changed }
import ./forecasts { forecast_is_exact, forecast_sheet, is_view_of }
import ./ids { Code, ItemId }
import ./offers
import ./scope {
  Scope, alike_styles_are_seen_identically, covers, enters, is_in_scope, look_alike,
  visible_in_order,
}

pub table Reason    | message: Str {
  field_not_allowed | "This key can't edit one of those fields."
  widens_scope      | "That would bring an item under another of your keys."
  item_too_large    | "An item has at most 50 fields and 16 KiB of its own."
  out_of_scope      | "That involves an item that's outside this key, or would be afterward."
}

pub data Refusal { reason: Reason, offer: Edit }
pub type Verdict = accepted(Style) | refused(Refusal)

pub fn judge(access: Access, proposed: Edit, style: Style) -> Verdict {
  claim match result {
    :accepted(after) =>
      access.try_edit(proposed, style) is some(allowed) and identical(after, allowed)
    :refused(_) => access.try_edit(proposed, style) is none
  }

  claim if result is :refused(refusal) {
    every _, change in refusal.offer {
      every id in change.items { is_in_scope(access.scope, style, id) }
    }
  }

  if access.try_edit(proposed, style) is some(after) { return :accepted(after) }
  known = offers.Known(access, proposed, visible_in_order(access.scope, style))
  :refused(Refusal { reason: reason_for(access, proposed, known.seen), offer: known.offer(style) })
}

// The reason is worked out afresh from what the holder can see, since the check that really failed
// may have been on a hidden item.
fn reason_for(access: Access, proposed: Edit, seen: Sheets) -> Reason {
  if proposed.any((field, _) => not access.fields.has(field)) { return :field_not_allowed }

  // This comes before the other reasons, since what such an edit would do can't be foreseen.
  if not proposed.all((_, change) => is_in_sight(change, seen)) { return :out_of_scope }
  for id, was in seen {
    sheet = forecast_sheet(proposed, seen, id)
    if not has_room(id, sheet) { return :item_too_large }
    if access.is_widened(was, sheet) { return :widens_scope }
  }

  :out_of_scope
}

// Whether an edit, which would turn one style into the other, really has this fault.
spec fn has_fault(
  reason: Reason,
  access: Access,
  proposed: Edit,
  before: Style,
  after: Style,
) -> Bool {
  match reason {
    :field_not_allowed => any field, _ in proposed { not access.fields.has(field) }
    :item_too_large => any _, fields in after.items { not fits(fields) }
    :widens_scope => any id, _ in before.items {
      any scope in access.held { enters(scope, before, after, id) }
    }
    :out_of_scope => (every field, _ in proposed { access.fields.has(field) })
      and (not access.may_ask(proposed, before)
        or any id, _ in before.items { not stays_within_key(access, before, after, id) })
  }
}

// A holder is never told to mend something that isn't wrong.
pub proof fn reasons_are_true(
  access: Access,
  proposed: Edit,
  code: Code,
  style: Style,
  whole: Style,
) {
  require style.is_well_formed(code), is_applied(proposed, style, whole)

  claim if judge(access, proposed, style) is :refused(refusal) {
    has_fault(refusal.reason, access, proposed, style, whole)
  }

  if judge(access, proposed, style) is :refused(refusal) {
    seen = visible_in_order(access.scope, style)
    prove access.may_ask(proposed, style)
      == every field, change in proposed { access.fields.has(field) and is_in_sight(change, seen) }
    if access.may_ask(proposed, style) {
      prove every id, _ in seen {
        if forecast_sheet(proposed, seen, id) returns sheet {
          has_room(id, sheet) == fits(whole.items[id])
            and access.is_widened(seen[id], sheet)
              == any scope in access.held { enters(scope, style, whole, id) }
        }
      } by {
        faults_are_foreseen(access, proposed, code, style, seen, whole, id)
      }

      prove if refusal.reason is :item_too_large {
        any id, _ in seen { not fits(whole.items[id]) }
      }

      prove if refusal.reason is :widens_scope {
        any id, _ in seen {
          any scope in access.held { enters(scope, style, whole, id) }
        }
      }

      if refusal.reason is :out_of_scope {
        prove every id, _ in seen {
          fits(whole.items[id])
            and every scope in access.held { not enters(scope, style, whole, id) }
        }

        is_refused_for_its_reach(access, proposed, code, style, whole)
      }
    }
  }
}

// Two styles that look the same through a key give the same reason, whatever else is in them.
pub proof fn reasons_hide_the_rest(access: Access, proposed: Edit, one: Style, other: Style) {
  require look_alike(access.scope, one, other)

  claim if judge(access, proposed, one) is :refused(first)
      and judge(access, proposed, other) is :refused(second) {
    first.reason == second.reason
  }

  alike_styles_are_seen_identically(access.scope, one, other)
}

// They give the same offer too, unless some edit would be accepted in one and refused in the other.
pub proof fn offers_hide_the_rest(
  access: Access,
  proposed: Edit,
  code: Code,
  one: Style,
  other: Style,
) {
  require one.is_well_formed(code), other.is_well_formed(code), look_alike(access.scope, one, other)
  require every tried: Edit {
    not tells_apart(access, tried, one, other) and not tells_apart(access, tried, other, one)
  }

  claim if judge(access, proposed, one) is :refused(first)
      and judge(access, proposed, other) is :refused(second) {
    identical(first, second)
  }

  alike_styles_are_seen_identically(access.scope, one, other)
  if visible_in_order(access.scope, one) returns seen
      and visible_in_order(access.scope, other) returns _ {
    known = offers.Known(access, proposed, seen)
    verdicts_carry_over(known, code, one, other)

    // It's needed in both directions, since either style may have the hidden heir.
    verdicts_carry_over(known, code, other, one)
    offers.offers_are_alike(known, one, other)
  }
}

spec fn tells_apart(access: Access, tried: Edit, one: Style, other: Style) -> Bool {
  (if access.try_edit(tried, one) returns edited { edited is not none })
    and if access.try_edit(tried, other) returns edited { edited is none }
}

// If both of them accept an edit, it changes the same items, and they still look the same.
pub proof fn accepted_edits_hide_the_rest(
  access: Access,
  proposed: Edit,
  code: Code,
  one: Style,
  other: Style,
) {
  require one.is_well_formed(code), other.is_well_formed(code), look_alike(access.scope, one, other)

  claim if judge(access, proposed, one) is :accepted(first)
      and judge(access, proposed, other) is :accepted(second) {
    look_alike(access.scope, first, second)
      and every id: ItemId { is_changed(one, first, id) == is_changed(other, second, id) }
  }

  if judge(access, proposed, one) is :accepted(first)
      and judge(access, proposed, other) is :accepted(second) {
    prove every id: ItemId {
      every field: Code {
        if is_in_scope(access.scope, one, id) {
          first.setting(id, field) == second.setting(id, field)
        }
      }
    } by {
      seen_items_end_alike(access, proposed, code, one, other, first, second, id, field)
    }

    prove every id: ItemId {
      is_in_scope(access.scope, first, id) == is_in_scope(access.scope, one, id)
    }

    prove every id: ItemId {
      is_in_scope(access.scope, second, id) == is_in_scope(access.scope, other, id)
    }
  }
}

// If only one of them accepts it, then it reaches a hidden item of the other. That's all that a
// holder can learn from being refused.
pub proof fn refusals_show_only_that_an_item_is_reached(
  access: Access,
  proposed: Edit,
  code: Code,
  one: Style,
  other: Style,
) {
  require one.is_well_formed(code), other.is_well_formed(code), look_alike(access.scope, one, other)

  claim if judge(access, proposed, one) is :accepted(_)
      and judge(access, proposed, other) is :refused(_) {
    reaches_hidden_item(access, proposed, other)
  }

  if judge(access, proposed, one) is :accepted(first)
      and not reaches_hidden_item(access, proposed, other) {
    prove every id, fields in other.items {
      every edited: Fields {
        if are_edited(edited, fields, id, proposed) { fits(edited) }
      }
    } by {
      fits_in_both(access, proposed, code, one, other, first, id, edited)
    }

    if edits.apply(proposed, other) is some(second) {
      prove every id, _ in other.items {
        stays_within_key(access, other, second, id)
          and every scope in access.held { not enters(scope, other, second, id) }
      } by {
        is_allowed_in_both(access, proposed, code, one, other, first, second, id)
      }
    }
  }
}

spec fn reaches_hidden_item(access: Access, proposed: Edit, style: Style) -> Bool {
  any id, _ in style.items {
    not is_in_scope(access.scope, style, id) and any field, change in proposed {
      asked_setting(style, field, change, id) != style.setting(id, field)
    }
  }
}

// Rule 6: whatever an offer changes, the whole edit would have changed too, and to the same value.
pub proof fn offers_do_only_what_was_asked(
  access: Access,
  proposed: Edit,
  code: Code,
  style: Style,
  whole: Style,
  narrowed: Style,
  id: ItemId,
  field: Code,
) {
  require style.is_well_formed(code), style.items.has(id), is_applied(proposed, style, whole)

  claim if judge(access, proposed, style) is :refused(refusal)
      and is_applied(refusal.offer, style, narrowed)
      and narrowed.setting(id, field) != style.setting(id, field) {
    whole.setting(id, field) != style.setting(id, field)
      and narrowed.setting(id, field)?.value == whole.setting(id, field)?.value
  }

  if judge(access, proposed, style) is :refused(refusal)
      and is_applied(refusal.offer, style, narrowed) {
    applying_gives_what_was_asked(proposed, code, style, whole, id, field)
    applying_gives_what_was_asked(refusal.offer, code, style, narrowed, id, field)
  }
}

// Rule 6: an offer has only fields that were sent, with the values that were sent.
pub proof fn offers_have_the_values_sent(access: Access, proposed: Edit, code: Code, style: Style) {
  require style.is_well_formed(code)

  claim if judge(access, proposed, style) is :refused(refusal) {
    every field, change in refusal.offer {
      access.fields.has(field)
        and proposed.get(field) is some(asked)
        and change.value == asked.value
    }
  }
}

// Rule 6: an offer is accepted if it's sent back while the style and the holder's keys are the
// same.
pub proof fn offers_are_accepted(access: Access, proposed: Edit, code: Code, style: Style) {
  require style.is_well_formed(code)

  claim if judge(access, proposed, style) is :refused(refusal) {
    judge(access, refusal.offer, style) is :accepted(_)
  }

  if judge(access, proposed, style) is :refused(refusal) {
    known = offers.Known(access, proposed, visible_in_order(access.scope, style))
    offers.fair_edits_are_accepted(known, code, style, refusal.offer)
  }
}
