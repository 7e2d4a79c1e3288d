# Notes

## Rules that must always hold
1. My edit succeeds only if every item that it changes, directly or by inheritance, is within my
   key's scope both before and after.
2. I can't widen my own scope by editing, for this key or any other live key that I hold. I may pin
   a field that my key lets me edit, even one that its scope tests, and this rule doesn't cover two
   holders who collude.
3. I can change only the fields that my key names, and nothing once it's expired or revoked.
4. A refused edit changes nothing.
5. Nothing that I'm sent, whether a refusal, an offer or a list, shows an item outside my key, even
   one that I once edited. Previews, offers and reply times may show that something hidden exists,
   but never its values. An offer tells me nothing that my own reads and previews couldn't.
6. If I'm offered a narrower edit, it has only results that I asked for, though it may name other
   items. It's accepted if I send it back while nothing has changed, unless my key is used up.
7. As a manager, I'm shown exactly which keys gain or lose which items through a change or an undo,
   both in its report and in the history.
8. One key can add no more to the catalog, the record or the history than its limits, and the edit
   that reaches one. Refusals, previews and idempotent repeats count toward none of them.
9. After any undos, in any order, each item's own values are just what they would be if the undone
   writes had never been made and all others had.
10. An undo happens whole or not at all, even across a crash.
11. Every saved edit is in the record, and only an undo's mark ever alters a write.
12. I'm never shown a write that was made by a manager or with another key, even another of my own.
13. If I follow `next` to the end of my writes while nothing changes, I get the same writes in the
    same order, whatever `limit` I use.
14. Within the limits on sizes, my edit never runs out of time. If it's refused, it gets its reason
    and any offer.
15. A list refuses any name in my query that it doesn't take.

## Other rules

### Scopes and edits
- An item that lacks a field meets no condition on it, not even `none_of`.
- An item counts as changed if a field's value changes, or the place that it comes from. So giving a
  color its own copy of the style's value changes its sizes too.
- A holder's edit may name only items in scope, even if it would change nothing. An item that
  doesn't exist is refused just as a hidden one is.
- A holder can clear a field only if the item's parent, whose value it would take, is in scope too.
- If an edit has several faults, the refusal names one. A field that the key lacks comes first, and
  then naming an item outside the key, or clearing a field whose parent is.
- A holder may move items into or out of other holders' scopes, and isn't told when they do.

### Offers
- An offer takes the items in scope, parents first, and names them in the order of a list. For each,
  with what's already offered above it:
  - It takes each value that was sent, that the whole edit would leave the item with, and that the
    item doesn't yet have.
  - It takes a clear only if the edit named the item, the item sets that field, its parent (if any)
    is in scope, and it would then inherit just what the whole edit would give it, from the same
    place.
  - It drops a field that the key lacks, or that would from here take an item out of the key.
  - It drops a field that would from here change a hidden item, but only if there's a probe, since
    dropping it gives that item away. With no probe, the item in scope is left out.
  - It leaves the item out if what remains would still be refused. The colors and sizes of an item
    that's left out are still considered.
- A probe is a change of just that field on that item, whose preview would be refused for the hidden
  item and for no other reason. The changes that are tried are the one that was sent, the present
  value, a clear, an empty value, and those that the holder's keys list for the field. A preview of
  several fields doesn't count. So a color of a hidden style has no probe for a new field that it
  has no room for.

### Keys
- A key's terms never change. To extend or narrow one, issue another and revoke the first.
- A key can't be issued with an expiry after the year 9999 in UTC. One that's stored with such an
  expiry still works, and shows it with a longer year, as in `+010000-01-01T00:59:59.000Z`.
- Once a key reaches one of its four limits, even its previews and the edits that would shrink a
  style are refused, but it can still read. Managers have no such limits. Nothing is given back,
  even by an undo, and nothing counts from before its limit was introduced. A saved edit counts:
  - toward the catalog's bytes, the amount by which it grows the style's own values in total, taking
    each as its bytes plus 100;
  - toward the record's bytes, each write's `was` and `now` plus 100;
  - toward the history's bytes, 100 for each entry, plus 10 for each item in `gained` and in `lost`;
  - as one of the history's changes, if it adds any entries.

### The history, the record and undoing
- The history has the changes to items that moved one for a key that was live then. It's never
  pruned.
- A saved edit records a write for each field and item that it names, even if the value stays the
  same. Adding items records none, and nor does an undo, a refusal, a preview or a repeat. The
  record is never pruned, and has no edits from before it was introduced.
- An undo marks each of a key's writes that isn't marked yet. Each of those fields then gets the
  `now` of its newest write that isn't undone, or else the `was` of its oldest write.
- An undo marks the writes from before an item was last removed too, but they count for nothing.
- A holder is shown their writes on an item again if it comes back into their key's scope.
- An undo is one change, so its reply and the history have one entry for each key that it affects.
  It undoes a style that's named twice once, and can't itself be undone.
- `undo_too_large` counts the items that are now in the styles where there are writes to mark. It
  comes before `item_too_large`, whose message names the first such item in the order of a list.
- A holder's `next` on `GET /edits` counts only their key's edits, so that it says nothing of anyone
  else's. It isn't interchangeable with a manager's, or with another key's.

### Requests
- A key or a style that's named in a request has to be found, so a blank one never stands for all:
  - A key's id gets 404 if it's blank or was never issued. An expired or revoked key is still found.
    The exception is a blank `?key=` on `GET /history`, which is the same as none, since each entry
    there names its key. A holder gets 403 for any `?key=`, even a blank one.
  - On `GET /edits` and `POST /undo`, a style gets 400 if it's blank or isn't a code, and so does
    `"styles":null`. A manager gets 404 for one that neither exists nor has anyone's writes, even
    among others that do. A holder gets 404 for one that has neither an item in their scope nor a
    write of their key's, whether or not it exists.
- A list's 400 `unknown_name` comes after any 401 or 403, and before any 404.
- For a day, a write that repeats an `idempotency-key` gets its first reply again, even if the items
  in that have since left the key's scope. A repeat of `POST /keys` gets 409, and no token. If the
  first reply was over 64 MiB, as only a vast undo's can be, a repeat gets 409 `already_done`.

### Limits on sizes
- Codes of styles, colors and sizes, and names of fields and holders, are 1 to 32 of `a-z`, `0-9`,
  `_`, `-` and `.`, and begin with a letter or a digit.
- A style has at most 1,000 items, and an item at most 50 fields and 16 KiB of values of its own. An
  edit has at most 50 fields, and a body that changes items at most 20 MiB.
- A key has 1 to 100 fields and 1 to 10 conditions, each with 1 to 50 values of up to 100 bytes.
- At most 500 keys are live at once, and 50 for one holder.
