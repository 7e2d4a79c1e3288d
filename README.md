# Keys to the Catalog

This is an HTTP service for a fashion site's product catalog. It lets a manager give an agency or a
supplier a temporary key, such as one for the descriptions of next spring's shoes, and be sure that
the key can change nothing else.

That takes care, because products inherit from each other. A **style** has **colors**, and a color
has **sizes**. All three are **items**, named like `runner`, `runner/red` and `runner/red/38`, and
each inherits the fields that it doesn't set. So one edit can reach many items.

A **key** names the fields that its **holder** may edit, and its **scope** is a list of conditions
that an item has to meet. The service judges a holder's edit by everything that it would change. It
accepts the edit whole, or refuses it and may **offer** a narrower one.

The service also keeps two logs. The **history** shows managers which keys gained or lost items
through each change. The **record** has what every edit wrote, so that a holder can look up their
key's work, and a manager can undo it without losing anyone else's.

## Run it

Run these commands in Bash, from the top of the project. They build the server, start it with a
manager named mia, and wait until it's ready.

    stet build
    MANAGER=$(openssl rand -hex 16)
    MANAGER_TOKENS=mia:$MANAGER tmp/main > server.log 2>&1 &
    curl -s -o /dev/null --retry 5 --retry-connrefused 127.0.0.1:8080/healthz

`MANAGER_TOKENS` lists the managers as `name:token` pairs, separated by commas. The server listens
on `HOST` and `PORT`, which are 127.0.0.1 and 8080 by default. It keeps its data in the folder that
`DATA` names, or else in data/.

## Try it

This example goes on in the same shell, and expects a server with no data yet. Each comment shows a
reply, with "…" for the parts that are left out. First, define a helper that calls the server, and
one that picks a value out of a reply.

    call() { curl -s -w '\n' -H "authorization: Bearer $1" "127.0.0.1:8080$2" ${3:+--json} ${3:+"$3"}; }
    pick() { sed 's/.*"'"$1"'":"\([^"]*\)".*/\1/'; }

The manager adds a spring shoe, one of whose colors is held back for the autumn.

    call $MANAGER /items '{"items": [
      {"id": "runner", "fields": {"category": "shoes", "season": "spring", "description": "Light"}},
      {"id": "runner/red"}, {"id": "runner/red/38"},
      {"id": "runner/moss", "fields": {"season": "autumn"}}, {"id": "runner/moss/38"}]}'
    # {"saved":true,"changed":["runner","runner/moss","runner/moss/38","runner/red","runner/red/38"],
    #  "keys":[]}

They issue a key for the descriptions of spring shoes. The agency signs in with its token, which is
shown only this once, and managers refer to it by its id.

    ISSUED=$(call $MANAGER /keys '{"holder": "agency", "fields": ["description"],
      "expires_at": "2099-01-01T00:00:00Z",
      "scope": [{"field": "category", "op": "one_of", "values": ["shoes"]},
                {"field": "season", "op": "one_of", "values": ["spring"]}]}')
    AGENCY=$(echo "$ISSUED" | pick token)
    KEY_ID=$(echo "$ISSUED" | pick id)

The agency edits the style's description. That would reach the autumn color, so it gets 403 and an
offer.

    call $AGENCY /edits '{"changes": {"description": {"value": "Soft", "items": ["runner"]}}}'
    # {"error":"out_of_scope","message":"…",
    #  "offer":{"changes":{"description":{"value":"Soft","items":["runner/red"]}}}}

The agency reads the offer, and sends it back as it is.

    call $AGENCY /edits '{"changes": {"description": {"value": "Soft", "items": ["runner/red"]}}}'
    # {"saved":true,"changed":["runner/red","runner/red/38"]}

The manager asks what would happen if the autumn color went back to its style's season.

    call $MANAGER '/edits?preview=true' '{"changes": {"season": {"value": null, "items": ["runner/moss"]}}}'
    # {"saved":false,"changed":["runner/moss","runner/moss/38"],
    #  "keys":[{"key":"…","holder":"agency","gained":["runner/moss","runner/moss/38"],"lost":[]}]}

The manager sees what the agency wrote, and takes it back.

    call $MANAGER '/edits?style=runner'
    # {"writes":[{"at":"…","by":{"key":"…"},"item":"runner/red","field":"description",
    #             "was":null,"now":"Soft","undone":null}],"next":null}

    call $MANAGER /undo '{"key": "'$KEY_ID'"}'
    # {"saved":true,"changed":["runner/red","runner/red/38"],"keys":[],"undone":1}

The agency looks up what its key wrote, what was there before, and what was taken back.

    call $AGENCY /edits
    # {"writes":[{"at":"…","by":{"key":"…"},"item":"runner/red","field":"description",
    #             "was":null,"now":"Soft","undone":{"at":"…","by":{"manager":"mia"}}}],"next":null}

When you've finished, stop the server.

    kill $!

## Routes

| Route | Who | What it does |
|-|-|-|
| `GET /items` | both | Lists items, for a holder just those in scope. A manager may add `?key=ID` |
| `GET /items/ID` | both | Shows each field's `value`, and whether it's `from` the style, color or size |
| `POST /edits` | both | Sets fields on items of one style. A `null` value makes an item inherit again |
| `GET /edits` | both | Lists each field that an edit wrote, newest edit first. Takes `?style=CODE`, and a manager may add `?key=ID` |
| `POST /undo` | manager | Undoes the writes of a `key`, in all styles or in up to 1,000 `styles` |
| `POST /items` | manager | Adds items of one style, parents first |
| `DELETE /items/ID` | manager | Removes an item, and those within it |
| `POST /keys` | manager | Issues a key. An item has to meet every condition, each `one_of` or `none_of` |
| `GET /keys`, `GET /keys/ID` | manager | Shows keys' terms and status |
| `DELETE /keys/ID` | manager | Revokes a key |
| `GET /history` | manager | Lists what keys gained and lost and who did it, newest first. Takes `?key=ID` |
| `GET /my-key` | holder | Shows the key's own terms |
| `GET /healthz` | anyone | Says whether the server is ready |

- The four routes that change items take `?preview=true`, which saves nothing. They reply with the
  items that `changed`, and tell a manager which `keys` gained or lost any.
- A write or a list gets 400 `unknown_name` if its query has a name that the route doesn't take,
  such as a misspelled `preview` or filter, or `preview` on a key's route. A `DELETE` that has a
  body gets 400 too. Other reads ignore the query.
- A list takes `limit` (up to 100) and `after`, which is the previous page's `next`. It ends when
  `next` is null.
- A refused edit's `error` is `out_of_scope`, `field_not_allowed`, `widens_scope` or
  `item_too_large`. Its `offer` is a narrower edit, or null.
- A key has four limits. Its edits may add 32 MiB to the catalog, 128 MiB to the record, 128 MiB to
  the history, and 100,000 changes to the history. After the edit that reaches any of those, the key
  is used up. Its edits then get 409 `key_used_up`, and a manager has to issue a new key.
- A holder's `GET /edits` has just the writes of the key that they're using, even once it's used up.
  It leaves out those on items that have since left the key's scope or been removed, which a manager
  can still look up.
- An undo leaves each field as if the key's writes had never been made, so a manager keeps one of
  its texts by setting that again first. It gets 422 `undo_too_large` if its styles have over 25,000
  items, and 422 `item_too_large` if it would overfill an item. Then nothing is undone. An undo
  doesn't revoke the key.
- A write that repeats an `idempotency-key` header isn't done twice.

NOTES.md has the finer rules and the limits on sizes.

## What to watch out for

**When you issue a key**
- Values are compared exactly, so a key for any brand but "nike" covers "Nike".
- A holder reads every field of an item in scope, such as a cost, even one that it inherits from a
  hidden style. The key's `fields` limit only what they can write.
- A holder can pin a field. With a key for spring that can edit `season`, they can give a color its
  own "spring". It then stays theirs when a manager moves the style to autumn. To rule that out,
  don't let a key edit a field that its scope tests.
- Holders are told apart by the name on the key, so two who work together can move items to each
  other.
- A holder can learn that something hidden exists, though not its values. Previews and offers show
  which colors have something hidden that inherits a field. A guess at a hidden style's code is
  refused more slowly than one that doesn't exist, by under 0.1 ms for 46 items and by tens of
  milliseconds at the size limits.
- Expiry goes by the server's clock, so an expired key works again if that's set back. Only revoking
  is final.

**When your edit is refused**
- Read an offer before you send it back. It may keep some fields and drop others, and the service
  can't know which belong together. If you send a price of 16000 and the currency "JPY" for a style
  that costs 100 EUR, you may be offered just the price, which would make it 16000 EUR.
- A null offer doesn't always mean that no part of the edit would be accepted. An offer is withheld
  if it might give a hidden item away, so it can be worth previewing each field by itself.

**When you undo or remove**
- An undo is of one key. A holder's second key can keep a text through it, by setting that text
  again, or block it, by filling the room that an old value needs. So undo each of their keys.
- A removal isn't in the record, and can't be undone. If a new item is given the same id, the
  removed item's writes are listed under it.

## What's proved

The numbers are those of the rules in NOTES.md. An item's fields are proved to be its own, or else
its color's, or else its style's, and the rest is stated in those terms.

**A holder's edits (1 to 3)**
- An accepted edit does just what was asked. Each field that it changes, directly or by inheritance,
  is one of the key's, on an item that's in scope both before and after.
- It brings no item into the scope of any live key that has the same holder.
- No route saves a holder's change to the catalog that breaks those rules about scopes and fields,
  or whose key has expired or been revoked. The store also checks this on every write.
- An edit that meets those rules is accepted, unless:
  - it names a field that the key lacks, or an item outside its scope;
  - it clears a field on an item whose parent is outside the scope;
  - an item would be too large, or the key is used up. When those limits are reached is only tested.

**Refusals and previews (4 and 15)**
- An edit that's refused leaves the items, the keys, the history and the record untouched.
- A holder's 403 gives as its `error` a fault that the edit really has. It may have others too.
- Any route that changes items tells the store to discard the change if its request is a preview,
  and the reply's `saved` says so. That the store does discard it is only tested. So is a refusal to
  add or remove items.
- No route writes, and none of the four lists is read, before the request has been checked for names
  that the route doesn't take. What that check refuses is only tested, and so is that a list's 401
  or 403 comes first.

**What a holder is shown (5)**
- A page has exactly the next items in their live key's scope, in order and with their true fields.
  Its cursor is its last item, and is null just when no more are in scope. A read finds an item just
  if it's in scope, and otherwise treats it as one that doesn't exist.
- The reply to an accepted or previewed edit names only items in scope, and no key. A repeat under
  an `idempotency-key` gets that reply again, whatever is in scope by then.
- A verdict or an offer can give away only that an edit would reach a hidden item. How long a reply
  takes isn't covered. Take two styles that look the same through a key, and send both one edit:
  - If both accept it, it changes the same items, and they still look the same.
  - If only one refuses it, then it reaches a hidden item there.
  - If both refuse it, they give the same reason. They give the same offer too, unless some other
    edit would be accepted in one and refused in the other.

**Offers (6)**
- An offer names only items in scope, and only fields of the key's, with the values that were sent.
- Whatever it changes, directly or by inheritance, the whole edit would have changed too, and to the
  same value.
- It's accepted if it's sent back while the style and the holder's keys are as they were, unless the
  key has been used up.
- It's only tested that an offer is made when it should be, names all the items that it should, in
  order, and fits in a request.

**Reports and history (7)**
- A report's `changed` is exactly the items that were added, removed or changed.
- A manager's report has each live key that gains or loses an item, once, with its holder and
  exactly those items. It has no other key.
- The same is recorded in the history, with its author and time, whoever made the change. An entry
  reads back as it was recorded. Paging and filtering the history are only tested.

**Allowances (8)**
- No route saves a change to the catalog or an entry in the history by a key that has used its
  32 MiB, recorded 128 MiB of writes or added 128 MiB of history. Adding up the writes is only
  tested.
- Each entry in the history counts as 100 bytes, plus 10 for each item gained or lost, against just
  the key that made the change. A manager's change counts against no key.
- A holder's accepted edit uses just what it grows the style by, and none if it shrinks it. It uses
  no other key's allowance, and a manager's change uses none. How a style is weighed is only tested.
- A refused edit uses none. That previews and repeats use none, and that the count outlasts a
  restart, are only tested.

**The record and undoing (9 to 11)**
- A saved edit adds one entry to the record, with its author and time. That has a write for just the
  fields and items that it names, each with the item's own value before and the value that was sent.
  It alters no earlier write or mark, and a preview adds nothing. A manager's list of the record,
  with its order, filters and pages, is only tested.
- Undoing a key in a style marks all that the key has written there so far, and nothing else.
- An undo never puts a field back past anyone's write that isn't undone. A field that it restores
  gets the `now` of its newest write that isn't undone, or else the `was` of its oldest. Only writes
  since the item was last removed count.
- That it restores just the fields that the key wrote, in all of the styles asked for, is only
  tested. So are the number `undone` and the limits that refuse an undo.
- An undo adds and removes no item, alters no key and gives no allowance back.
- An undo is saved as one change, whose report is the reply and is exact as above, across all of its
  styles. That the store saves a change whole or not at all, and discards a refused undo's marks, is
  only tested. So is rule 9 as a whole, over any series of edits, removals and undos.

**A holder's list of writes (5, 12 and 13)**
- Each write in it is on an item that's in their live key's scope now. It has the time, author,
  `was` and `now` that were recorded, and is marked just if it has been undone.
- It's refused if they name a key, or theirs has expired or been revoked.
- The server checks on every call that each write was made with the key in use.
- That no write is missing is only tested. So are the order, the pages, `?style=`, a mark's time and
  name, and that a cursor or a 404 gives nothing away.

**Where the proofs stop.** Reading a request, signing in, and the few lines of each handler that
pass its inputs on and write the answer as JSON, are only tested. So is the new style that a
manager's route hands over to be saved. The proofs take the library's word for how the store's
tables and indexes work. Those of pages, offers, refusals' reasons and two styles that look the same
rely on each style's being well formed, which is checked at run time.

Nothing is proved about time or memory, so rule 14 is only tested. An edit that needed over 10 s of
CPU would get 422 `over_cpu` and save nothing, but the slowest that's known takes under 3 s.

## What's checked at run time

The store checks on every write that only a manager changes keys, that a key is never altered or
restored, and that history is only added to. It also checks that a style is well formed: it has only
its own items, each with its parent and none too large. And it checks that a holder's change uses
just as much of their own key's allowance as it adds to the catalog, and that nothing else uses any.

It checks too that no write or mark in the record is altered or removed, and that only a manager
adds marks. An item's own value may change only to the one that the record gives, and an item may be
removed only if the record notes that.

## What's tested

- A plain model says what each of 4,500 random edits should get, including the exact offer, and of
  1,000 more whose offers turn on the values that keys list. Another 3,000 steps, which also add and
  remove items and revoke keys, compare reports and the history.
- A holder reads and previews edits in over 100 random pairs of catalogs that look the same to them,
  and calls every route with and without a hidden item. The replies are compared byte for byte.
  Where a verdict or an offer differs, the model has to find what allows that.
- Another 4,800 steps mix edits, removals, additions and undos. After each, every item has to be
  what the model gets by replaying all but the undone edits. One holder's list of writes, in pages
  of 1 to 7, has to be the model's too.
- Other tests cover sign-in, races, the edges of allowances, and crashes during an edit or an undo.
- test/largest.py runs the server at its size limits, and test/slowest_edits.py times the holders'
  edits that keep other writers waiting longest. The slowest refusal that's known takes about half a
  second, with its exact offer. With 500 keys of ten conditions each, an edit that moves 1,000 full
  items for all of them takes 1 to 3 s, and its preview nearly as long.
- A holder's list has to pass over their writes on hidden items. Measured by hand, the most that a
  key can have takes 0.1 s as 27 large edits, and 3 to 6 s as 1,340,000 small ones. Other requests
  go on meanwhile.
- test/largest_undo.py undoes writes on 25,000 items, and kills the server partway.
  slow/undo_at_every_limit.sh, which the gate doesn't run, does that with full items, 1,225,000
  writes and 499 keys that gain every item. That undo takes about 5 GB, and keeps other writers
  waiting for up to a minute. A server that's short of memory refuses it whole, and `styles` can
  then split it.
