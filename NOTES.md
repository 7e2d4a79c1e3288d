# Notes

## Open questions
- Should a blank `?key=` on `GET /history` get 404, as it does on the other lists? It's a name that
  the route takes, so it isn't `unknown_name`, and it still counts as no filter. But a manager whose
  script loses a key's id is then shown the whole history, which is the harm that rule 16 is for.

## Decided by the owner
- Previews, offers and reply times may show that something hidden exists, but never its values.
- A holder may pin a field that their key lets them edit, even one that its scope tests.
- "Own scope" is all of a holder's live keys. Two holders who collude are out of reach.
- "Only what I asked for" is about results.
- Managers get both the report and the history.
- A holder isn't shown their writes on items that have left their scope. A manager looks those up.
- An offer doesn't drop a field for a hidden item that no preview could find. Say that a color of a
  hidden style has no room for a new field, and an edit sets that and one that it has. The color is
  left out. If a hidden size inherits the new field, dropping it would let the other be offered, and
  so give that size away, though every preview gets the same answer with it or without. So a field
  is dropped for a hidden item only if the holder could preview some change of just that field on
  that item, and have it refused for no other reason. Otherwise the item is left out, even if a
  preview of several fields could have found the hidden one. The changes that are tried are the one
  that was sent, the present value, a clear, an empty value, and those that the holder's keys list
  for the field.

## Rules that must always hold
1. My edit succeeds only if every item that it changes, directly or by inheritance, is within my
   key's scope both before and after.
2. I can't widen my own scope by editing, for this key or any other that I hold.
3. I can change only the fields that my key names, and nothing once it's expired or revoked.
4. A refused edit changes nothing.
5. Nothing that I'm sent, whether a refusal, an offer or a list, shows an item outside my key. An
   offer tells me nothing that my own reads and previews couldn't.
6. If I'm offered a narrower edit, it does only what I asked for, and is accepted if I send it back
   while nothing has changed, unless my key is used up.
7. As a manager, I'm shown exactly which keys gain or lose which items through a change.
8. One key can add no more to the catalog than its allowance, and the edit that reaches it.
   Refusals, previews and idempotent repeats use none of my allowance.
9. After any undos, in any order, each item's own values are just what they would be if the undone
   writes had never been made and all others had.
10. An undo happens whole or not at all, even across a crash, and as a manager I'm shown exactly
    which keys gain or lose which items through it.
11. Every saved edit is in the record, and only an undo's mark ever alters a write.
12. I'm never shown a write that was made by a manager or with another key, even another of my own.
13. If I follow `next` to the end of my writes while nothing changes, I get the same writes in the
    same order, whatever `limit` I use.
14. Within the limits, my edit never runs out of time. If it's refused, it gets its reason and any
    offer.
15. One key can add no more to the history than its limit, and the edit that reaches it.
16. A list never ignores a name in my query.

## Other rules
- A holder can read every field of an item in scope, including values that it inherits from a style
  or color that they can't see. The key's `fields` limit only what they can write.
- An item counts as changed if a field's value changes, or the place that it comes from. So giving a
  color its own copy of the style's value changes its sizes too.
- An item that lacks a field meets no condition on it, not even `none_of`.
- Values are text, and are compared exactly, so "Spring" isn't "spring".
- A holder's edit may name only items in scope, even if it would change nothing. An item that
  doesn't exist is refused just as a hidden one is.
- A holder can clear a field only if the item's parent, whose value it would take, is in scope too.
- If an edit has several faults, the refusal names one. A field that the key lacks comes first, and
  then naming an item outside the key, or clearing a field whose parent is.
- A holder may move items into or out of other holders' scopes, and isn't told when they do.
- An offer takes the items in scope, parents first, and names them in the order of a list. For each,
  with what's already offered above it:
  - It takes each value that was sent, that the whole edit would leave the item with, and that the
    item doesn't yet have.
  - It takes a clear only if the edit named the item, the item sets that field, its parent (if any)
    is in scope, and it would then inherit just what the whole edit would give it, from the same
    place.
  - It drops a field that the key lacks, or that would from here change an item that's outside the
    key before or after. The owner's last decision, above, is the one exception.
  - It leaves the item out if what remains would still be refused. Its colors and sizes are still
    considered.
- A key's terms never change. To extend or narrow one, issue another and revoke the first.
- A key can't be issued with an expiry after the year 9999 in UTC. One that's stored with such an
  expiry still works, and shows it with a longer year, as in `+010000-01-01T00:59:59.000Z`.
- For a day, a write that repeats an `idempotency-key` gets its first reply again, even if the items
  in that have since left the key's scope. A repeat of `POST /keys` gets 409, and no token. If the
  first reply was over 64 MiB, as only a vast undo's can be, a repeat gets 409 `already_done`.
- A list's 400 `unknown_name` comes after any 401 or 403, and before any 404. Other reads ignore
  unknown names in a query.
- The id of a key that was never issued gets 404 wherever it's used, and an expired or revoked key
  is still found. A blank `?key=` on the history is no filter at all.
- History has the changes to items that moved one for a key that was live then. It's never pruned.
- Codes of styles, colors and sizes, and names of fields and holders, are 1 to 32 of `a-z`, `0-9`,
  `_`, `-` and `.`, and begin with a letter or a digit.
- A style has at most 1,000 items, and an item at most 50 fields and 16 KiB of values of its own. An
  edit has at most 50 fields, and a body that changes items at most 20 MiB.
- A key has 1 to 100 fields and 1 to 10 conditions, each with 1 to 50 values of up to 100 bytes.
- At most 500 keys are live at once, and 50 for one holder.
- Each key has an allowance of 32 MiB, and managers have none. A saved edit uses the amount by which
  it grows the style's own values in total, counting each as its bytes plus 100. An edit that
  shrinks them is free, and gives nothing back. What a key stored before allowances isn't counted.
- Once a key has used its allowance, recorded 128 MiB of writes, or added 128 MiB or 100,000 changes
  to the history, all of its edits get 409 `key_used_up`, even previews and those that would shrink
  a style. It can still read. A write counts as the bytes of its `was` and `now` plus 100, undone or
  not.
- Each entry that a key's saved edits add to the history counts as 100 bytes, plus 10 for each item
  in `gained` and in `lost`. Refusals, previews, repeats and managers' changes count for nothing,
  and nor do entries from before that limit.
- A saved edit records a write for each field and item that it names, even if the value stays the
  same. Adding or removing items records none, and nor does an undo, a refusal, a preview or a
  repeat. The record is never pruned, and has no edits from before it was introduced.
- An undo marks each of a key's writes that isn't marked yet. Each of those fields then gets the
  `now` of its newest write that isn't undone, or else the `was` of its oldest write.
- Writes from before an item was last removed are listed and marked, but count for nothing.
- An undo leaves its key live, expired or revoked, gives no allowance back, and can't be undone.
- An undo is one change, so its reply and the history have one entry for each key that it affects.
- An undo gets 422 `undo_too_large` if the styles where it has writes to mark now have over 25,000
  items in all. Otherwise it gets 422 `item_too_large` if it would leave an item too large, and the
  message names the first such item in the order of a list.
- A manager gets 404 from `GET /edits` and `POST /undo` for a style that neither exists nor has
  anyone's writes, even among others that do. Anyone gets 400 for one that isn't a code at all.
- A blank filter never stands for everything on those two routes. A blank key gets 404, and a blank
  style or `"styles":null` gets 400. A style that's named twice is undone once.
- A holder's `GET /edits` lists the writes of the key in use, undone or not, on the items that are
  in its scope now. An item that was removed is left out just as a hidden one is. Its writes are
  listed again if it comes back into scope, even as a new item with the same id.
- A holder gets 403 there for any `?key=`, even a blank one. They get 404 for a style that has
  neither an item in their scope nor a write of their key's, whether or not it exists.
- A holder's `next` there counts only their key's edits, so that it says nothing of anyone else's.
  It isn't interchangeable with a manager's, or with another key's.
