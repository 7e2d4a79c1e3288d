# Notes

## Open questions
- **Can a refusal reveal nothing at all?** Not quite. If a holder edits a style that they can see
  and is refused, they can infer that something they can't see inherits that field. Any service
  that follows the first rule below gives that much away. We take "reveals no item" to mean that
  the refusal never says which items, how many, or what they hold. That's why an offer names sizes
  and never whole colors: offering one color and not another would say where the hidden items are.
- **Is a holder's "own scope" one key, or all of theirs?** We take it to be all of them, or a key
  for seasons could feed the same holder's key for prices. Holders are told apart by the name on
  the key, so two holders who work together can still move items to each other.
- **Whose are "their own changes"?** It could be the managers' or the keys'. Managers are shown
  both: what their own change does as they make or preview it, and a history of everyone's.

## Rules that must always hold
1. My edit succeeds only if every item that it changes, directly or by inheritance, is within my
   key's scope both before and after.
2. I can't widen my own scope by editing, for this key or any other that I hold.
3. I can change only the fields that my key names, and nothing once it's expired or revoked.
4. A refused edit changes nothing.
5. Nothing that I'm sent, whether a refusal, an offer or a list, shows an item outside my key.
6. If I'm offered a narrower edit, it does only what I asked for, and is accepted if I send it back.
7. As a manager, I'm shown exactly which keys gain or lose which items through a change.
