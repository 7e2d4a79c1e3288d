# Keys to the Catalog

An HTTP service for a product catalog, which agencies and suppliers edit with temporary keys.

A **style** has **colors**, and a color has **sizes**. All three are items, named like `runner`,
`runner/red` and `runner/red/38`, and each inherits the fields that it doesn't set. A **key** names
the fields that it may edit, and its **scope** is conditions on an item's fields. A holder's edit is
judged by everything that it would change. It's accepted whole, or refused with a narrower offer.
Managers are shown which keys gain or lose items through each change.

## Run it

    stet build
    export MANAGER=$(openssl rand -hex 16)
    MANAGER_TOKENS=mia:$MANAGER tmp/main &

`MANAGER_TOKENS` is `name:token` pairs, separated by commas. The server listens on `HOST` and `PORT`
(127.0.0.1:8080), and keeps its data in the folder `DATA` (data/).

## Try it

Add a spring shoe, one of whose colors is held back for the autumn, and issue a key for the
descriptions of spring shoes. Its token is shown only this once.

    call() { curl -s -w '\n' -H "authorization: Bearer $1" "127.0.0.1:8080$2" ${3:+--json} ${3:+"$3"}; }

    call $MANAGER /items '{"items": [
      {"id": "runner", "fields": {"category": "shoes", "season": "spring", "description": "Light"}},
      {"id": "runner/red"}, {"id": "runner/red/38"},
      {"id": "runner/moss", "fields": {"season": "autumn"}}, {"id": "runner/moss/38"}]}'

    KEY=$(call $MANAGER /keys '{"holder": "agency", "fields": ["description"],
      "expires_at": "2030-01-01T00:00:00Z",
      "scope": [{"field": "category", "op": "one_of", "values": ["shoes"]},
                {"field": "season", "op": "one_of", "values": ["spring"]}]}' |
      sed 's/.*"token":"\([^"]*\)".*/\1/')

Editing the style would reach the autumn color, so that gets 403 and an offer, which can be sent
back as it is:

    call $KEY /edits '{"changes": {"description": {"value": "Soft", "items": ["runner"]}}}'
    # {"error":"out_of_scope","message":"…",
    #  "offer":{"changes":{"description":{"value":"Soft","items":["runner/red/38"]}}}}

    call $KEY /edits '{"changes": {"description": {"value": "Soft", "items": ["runner/red/38"]}}}'
    # {"saved":true,"changed":["runner/red/38"]}

The manager asks what would happen if that color went back to its style's season:

    call $MANAGER '/edits?preview=true' '{"changes": {"season": {"value": null, "items": ["runner/moss"]}}}'
    # {"saved":false,"changed":["runner/moss","runner/moss/38"],
    #  "keys":[{"key":"…","holder":"agency","gained":["runner/moss","runner/moss/38"],"lost":[]}]}

## Routes

| Route | Who | What it does |
|-|-|-|
| `GET /items` | both | Lists items, for a holder just those in scope. A manager may add `?key=ID` |
| `GET /items/ID` | both | Shows each field's `value`, and whether it's `from` the style, color or size |
| `POST /edits` | both | Sets fields on items of one style. A `null` value makes an item inherit again |
| `POST /items` | manager | Adds items of one style, parents first |
| `DELETE /items/ID` | manager | Removes an item, and those within it |
| `POST /keys` | manager | Issues a key. An item has to meet every condition, each `one_of` or `none_of` |
| `GET /keys`, `GET /keys/ID` | manager | Shows keys' terms and status |
| `DELETE /keys/ID` | manager | Revokes a key |
| `GET /history` | manager | Lists what keys gained and lost and who did it, newest first. Takes `?key=ID` |
| `GET /my-key` | holder | Shows the key's own terms |
| `GET /healthz` | anyone | Says whether the server is ready |

- The three routes that change items take `?preview=true`, which saves nothing. They reply with the
  items that `changed`, and tell a manager which `keys` gained or lost any.
- A list takes `limit` (up to 100) and `after`, which is the previous page's `next`. It ends when
  `next` is null.
- A refused edit's `error` is `out_of_scope`, `field_not_allowed`, `widens_scope` or
  `item_too_large`. Its `offer` is null if no part of it can be offered.
- A write that repeats an `idempotency-key` header isn't done twice.

NOTES.md has the finer rules, the limits and the open questions.

## What's proved

- An item's fields are its own, or else its color's, or else its style's.
- An accepted edit does just what was asked. Each field that it changes, directly or by inheritance,
  is one of the key's, on an item that's in scope both before and after.
- An accepted edit brings no item into the key's scope, or into those of the holder's other keys.
  Finding those other keys is only tested.
- An edit that meets those rules, and names only fields and items that the holder may, is accepted
  unless an item would be too large. That size check is only tested.
- No route saves a holder's change to the catalog that breaks those rules about scopes and fields,
  or whose key has expired or been revoked. The store also checks this on every write.
- A refusal's reason and offer depend only on the items that the key covers: two styles that look
  the same through it get the same refusal. That a refusal happens at all can still show that
  something is hidden (NOTES.md).
- An offer names only sizes in scope, and only fields of the key's, with the values that were sent.
- The items that a scope is found to gain and lose are exactly right. Finding the live keys, and
  putting the answer in the reply and the history, are only tested.

## What's tested or checked at run time

The store checks on every write that only a manager changes keys, that a key is never altered or
restored, and that history is only added to.

These are only tested: that a refused edit or a preview saves nothing, that an offer is accepted and
reaches nothing that the edit wouldn't have, that lists and reads show a holder only their scope,
sign-in, races, and crashes during a write. The server is compared with a plain model over 4,500
random edits, and test/largest.py runs it at its size limits. There, with 500 keys of ten conditions
each, an edit that moves 1,000 items for all of them keeps other writers waiting for about 3 seconds.
