# Notes

## Open questions
- **Can a refusal reveal nothing at all?** If a holder edits a style that they can see and is
  refused, they can infer that something they can't see inherits that field. By previewing each
  color and field in turn, they can tell which ones. We take "reveals no item" to mean that the
  refusal never says which items, how many, or what they hold. To give away nothing, holders would
  have to be limited to editing sizes.
- **Does the time that a reply takes count as revealing an item?** We take it not to. A holder who
  guesses the code of a hidden style is refused more slowly than for one that doesn't exist, by
  under 0.1 ms for 46 items and by 20 to 40 ms at the size limits. That shows that it exists, and
  roughly its size. Hiding that would mean delaying holders' replies to a fixed time.
- **Should an offer name colors and styles?** It names only sizes, since offering one color and not
  another would say where the hidden items are. So a product with no sizes, such as a bag, never
  gets an offer, even if dropping one field would do. And an offer that's sent back leaves the style
  as it was, and gives each size its own value, which later edits of the style don't reach. The
  alternative is to offer whole colors, which reveals what previews already can.
- **May a holder keep an item that a manager would have moved out of their scope?** They may. With
  a key for spring that can edit `season`, they can give a color its own "spring". It then stays
  theirs when a manager moves the style to autumn, and the history doesn't say why. The alternative
  is to refuse to issue a key that can edit a field which its scope tests.
- **How much may one holder store?** There's no quota in bytes. A holder can fill every item in
  scope to its 16 KiB, and items are kept in memory. With 512 MB, about 500 edits did that until
  every holder's edit got 507. Managers could still revoke the key and clear the fields. The
  alternative is a quota for each key, or keeping styles on disk.
- **Is a holder's "own scope" one key, or all of theirs?** We take it to be all of them, or a key
  for seasons could feed the same holder's key for prices. Holders are told apart by the name on
  the key, so two holders who work together can still move items to each other.
- **Is part of a clear "only what I asked for"?** We take that to be about results. If an edit
  clears a field on a color and on its size, clearing just the size would leave it with the color's
  value, which the holder meant to be rid of. So that isn't offered.
- **Whose are "their own changes"?** It could be the managers' or the keys'. Managers are shown
  both: what their own change does as they make or preview it, and a history of everyone's.

## Rules that must always hold
1. My edit succeeds only if every item that it changes, directly or by inheritance, is within my
   key's scope both before and after.
2. I can't widen my own scope by editing, for this key or any other that I hold.
3. I can change only the fields that my key names, and nothing once it's expired or revoked.
4. A refused edit changes nothing.
5. Nothing that I'm sent, whether a refusal, an offer or a list, shows an item outside my key.
6. If I'm offered a narrower edit, it does only what I asked for, and is accepted if I send it back.
7. As a manager, I'm shown exactly which keys gain or lose which items through a change.

## Other rules
- A holder can read every field of an item in scope, including values that it inherits from a style
  or color that they can't see. The key's `fields` limit only what they can write.
- An item counts as changed if a field's value changes, or the place that it comes from. So giving a
  color its own copy of the style's value changes its sizes too.
- An item that lacks a field meets no condition on it, not even `none_of`.
- Values are text, and are compared exactly, so "Spring" isn't "spring".
- A holder's edit may name only items in scope, even if it would change nothing. An item that
  doesn't exist is refused just as a hidden one is.
- A holder can clear a field only if the item's parent, whose value it would take, is in scope too.
- If an edit has several faults, the refusal names one. A field that the key lacks comes first, and
  then naming an item outside the key, or clearing a field whose parent is.
- A holder may move items into or out of other holders' scopes, and isn't told when they do.
- An offer has the sizes in scope whose value the edit would have changed, less any field that the
  key lacks or that would take the size out of scope. It leaves out a size that would still be too
  large or enter another of the holder's keys. Its sizes are in the order of a list.
- An offer keeps a clear only on sizes that the edit named and that set the field themselves. Their
  color has to be in scope, and the value that they'd inherit mustn't be one that the edit clears.
- A key's terms never change. To extend or narrow one, issue another and revoke the first.
- For a day, a write that repeats an `idempotency-key` gets its first reply again, even if the items
  in that have since left the key's scope. A repeat of `POST /keys` gets 409, and no token.
- Reads ignore unknown names in a query. The history of a key that doesn't exist is empty.
- History has the changes to items that moved one for a key that was live then. It's never pruned.
- Codes of styles, colors and sizes, and names of fields and holders, are 1 to 32 of `a-z`, `0-9`,
  `_`, `-` and `.`, and begin with a letter or a digit.
- A style has at most 1,000 items, and an item at most 50 fields and 16 KiB of values of its own. An
  edit has at most 50 fields, and a body that changes items at most 20 MiB.
- A key has 1 to 100 fields and 1 to 10 conditions, each with 1 to 50 values of up to 100 bytes.
- At most 500 keys are live at once, and 50 for one holder.
- Once a key has added 100,000 changes to the history, its edits get 409 `key_used_up`.
