# Keys to the Catalog

This is an HTTP service for a fashion site's product catalog. It lets a manager give an agency or a
supplier a temporary key, such as one for the descriptions of next spring's shoes, and be sure that
the key can change nothing else.

That takes care, because products inherit from each other. A **style** has **colors**, and a color
has **sizes**. All three are **items**, named like `runner`, `runner/red` and `runner/red/38`, and
each inherits the fields that it doesn't set. So one edit can reach many items.

A **key** names the fields that its **holder** may edit, and its **scope** is a list of conditions
that an item has to meet. The service judges a holder's edit by everything that it would change. It
accepts the edit whole, or refuses it and may **offer** a narrower one.

The service also keeps two logs. The **history** shows managers which keys gained or lost items
through each change. The **record** has what every edit wrote, so that a holder can look up their
key's work, and a manager can undo it without losing anyone else's.

## Run it

Run these commands in Bash, from the top of the project. They build the server, start it with a
manager named mia, and wait until it's ready.

    stet build
    MANAGER=$(openssl rand -hex 16)
    MANAGER_TOKENS=mia:$MANAGER tmp/main > server.log 2>&1 &
    curl -s -o /dev/null --retry 5 --retry-connrefused 127.0.0.1:8080/healthz

`MANAGER_TOKENS` lists the managers as `name:token` pairs, separated by commas. The server listens
on `HOST` and `PORT`, which are 127.0.0.1 and 8080 by default. It keeps its data in the folder that
`DATA` names, or else in data/.

## Try it

This example goes on in the same shell, and expects a server with no data yet. Each comment shows a
reply, with "…" for the parts that are left out. First, define a helper that calls the server, and
one that picks a value out of a reply.

    call() { curl -s -w '\n' -H "authorization: Bearer $1" "127.0.0.1:8080$2" ${3:+--json} ${3:+"$3"}; }
    pick() { sed 's/.*"'"$1"'":"\([^"]*\)".*/\1/'; }

The manager adds a spring shoe, one of whose colors is held back for the autumn.

    call $MANAGER /items '{"items": [
      {"id": "runner", "fields": {"category": "shoes", "season": "spring", "description": "Light"}},
      {"id": "runner/red"}, {"id": "runner/red/38"},
      {"id": "runner/moss", "fields": {"season": "autumn"}}, {"id": "runner/moss/38"}]}'
    # {"saved":true,"changed":["runner","runner/moss","runner/moss/38","runner/red","runner/red/38"],
    #  "keys":[]}

They issue a key for the descriptions of spring shoes. The agency signs in with its token, which is
shown only this once, and managers refer to it by its id.

    ISSUED=$(call $MANAGER /keys '{"holder": "agency", "fields": ["description"],
      "expires_at": "2099-01-01T00:00:00Z",
      "scope": [{"field": "category", "op": "one_of", "values": ["shoes"]},
                {"field": "season", "op": "one_of", "values": ["spring"]}]}')
    AGENCY=$(echo "$ISSUED" | pick token)
    KEY_ID=$(echo "$ISSUED" | pick id)

The agency edits the style's description. That would reach the autumn color, so it gets 403 and an
offer.

    call $AGENCY /edits '{"changes": {"description": {"value": "Soft", "items": ["runner"]}}}'
    # {"error":"out_of_scope","message":"…",
    #  "offer":{"changes":{"description":{"value":"Soft","items":["runner/red"]}}}}

The agency reads the offer, and sends it back as it is.

    call $AGENCY /edits '{"changes": {"description": {"value": "Soft", "items": ["runner/red"]}}}'
    # {"saved":true,"changed":["runner/red","runner/red/38"]}

The manager asks what would happen if the autumn color went back to its style's season.

    call $MANAGER '/edits?preview=true' '{"changes": {"season": {"value": null, "items": ["runner/moss"]}}}'
    # {"saved":false,"changed":["runner/moss","runner/moss/38"],
    #  "keys":[{"key":"…","holder":"agency","gained":["runner/moss","runner/moss/38"],"lost":[]}]}

The manager sees what the agency wrote, and takes it back.

    call $MANAGER '/edits?style=runner'
    # {"writes":[{"at":"…","by":{"key":"…"},"item":"runner/red","field":"description",
    #             "was":null,"now":"Soft","undone":null}],"next":null}

    call $MANAGER /undo '{"key": "'$KEY_ID'"}'
    # {"saved":true,"changed":["runner/red","runner/red/38"],"keys":[],"undone":1}

The agency looks up what its key wrote, what was there before, and what was taken back.

    call $AGENCY /edits
    # {"writes":[{"at":"…","by":{"key":"…"},"item":"runner/red","field":"description",
    #             "was":null,"now":"Soft","undone":{"at":"…","by":{"manager":"mia"}}}],"next":null}

When you've finished, stop the server.

    kill $!

## Routes

| Route | Who | What it does |
|-|-|-|
| `GET /items` | both | Lists items, for a holder just those in scope. A manager may add `?key=ID` |
| `GET /items/ID` | both | Shows each field's `value`, and whether it's `from` the style, color or size |
| `POST /edits` | both | Sets fields on items of one style. A `null` value makes an item inherit again |
| `GET /edits` | both | Lists each field that an edit wrote, newest edit first. Takes `?style=CODE`, and a manager may add `?key=ID` |
| `POST /undo` | manager | Undoes the writes of a `key`, in all styles or in up to 1,000 `styles` |
| `POST /items` | manager | Adds items of one style, parents first |
| `DELETE /items/ID` | manager | Removes an item, and those within it |
| `POST /keys` | manager | Issues a key. An item has to meet every condition, each `one_of` or `none_of` |
| `GET /keys`, `GET /keys/ID` | manager | Shows keys' terms and status |
| `DELETE /keys/ID` | manager | Revokes a key |
| `GET /history` | manager | Lists what keys gained and lost and who did it, newest first. Takes `?key=ID` |
| `GET /my-key` | holder | Shows the key's own terms |
| `GET /healthz` | anyone | Says whether the server is ready |

- The four routes that change items take `?preview=true`, which saves nothing. They reply with the
  items that `changed`, and tell a manager which `keys` gained or lost any.
- A write or a list gets 400 `unknown_name` if its query has a name that the route doesn't take,
  such as a misspelled `preview` or filter, or `preview` on a key's route. A `DELETE` that has a
  body gets 400 too. Other reads ignore the query.
- A list takes `limit` (up to 100) and `after`, which is the previous page's `next`. It ends when
  `next` is null.
- A refused edit's `error` is `out_of_scope`, `field_not_allowed`, `widens_scope` or
  `item_too_large`. Its `offer` is a narrower edit, or null.
- A key has four limits. Its edits may add 32 MiB to the catalog, 128 MiB to the record, 128 MiB to
  the history, and 100,000 changes to the history. After the edit that reaches any of those, the key
  is used up. Its edits then get 409 `key_used_up`, and a manager has to issue a new key.
- A holder's `GET /edits` has just the writes of the key that they're using, even once it's used up.
  It leaves out those on items that have since left the key's scope or been removed, which a manager
  can still look up.
- An undo leaves each field as if the key's writes had never been made, so a manager keeps one of
  its texts by setting that again first. It gets 422 `undo_too_large` if its styles have over 25,000
  items, and 422 `item_too_large` if it would overfill an item. Then nothing is undone. An undo
  doesn't revoke the key.
- A write that repeats an `idempotency-key` header isn't done twice.

NOTES.md has the finer rules and the limits on sizes.

## What to watch out for

**When you issue a key**
- Values are compared exactly, so a key for any brand but "nike" covers "Nike".
- A holder reads every field of an item in scope, such as a cost, even one that it inherits from a
  hidden style. The key's `fields` limit only what they can write.
- A holder can pin a field. With a key for spring that can edit `season`, they can give a color its
  own "spring". It then stays theirs when a manager moves the style to autumn. To rule that out,
  don't let a key edit a field that its scope tests.
- Holders are told apart by the name on the key, so two who work together can move items to each
  other.
- A holder can learn that something hidden exists, though not its values. Previews and offers show
  which colors have something hidden that inherits a field. A guess at a hidden style's code is
  refused more slowly than one that doesn't exist, by under 0.1 ms for 46 items and by tens of
  milliseconds at the size limits.
- Expiry goes by the server's clock, so an expired key works again if that's set back. Only revoking
  is final.

**When your edit is refused**
- Read an offer before you send it back. It may keep some fields and drop others, and the service
  can't know which belong together. If you send a price of 16000 and the currency "JPY" for a style
  that costs 100 EUR, you may be offered just the price, which would make it 16000 EUR.
- A null offer doesn't always mean that no part of the edit would be accepted. An offer is withheld
  if it might give a hidden item away, so it can be worth previewing each field by itself.

**When you undo or remove**
- An undo is of one key. A holder's second key can keep a text through it, by setting that text
  again, or block it, by filling the room that an old value needs. So undo each of their keys.
- A removal isn't listed in the record, and can't be undone. If a new item is given the same id,
  the removed item's writes are listed under it.

## What's proved

Stet's compiler proves these for every catalog, key and edit, and not just for examples. The numbers
are those of the rules in NOTES.md.

- **A holder stays within their key (1 and 3).** Their edit is saved only while the key is live, and
  does just what was asked. Every field that it changes, directly or by inheritance, is one of the
  key's, on an item that's in scope both before and after.
- **A holder can't widen their own scope (2).** Their edit brings no item under any of their live
  keys.
- **A refused edit changes nothing (4),** and the reason in a holder's 403 is a real fault of it.
- **A holder is shown only items in scope (5),** whether they read one, list items, list their
  writes, have an edit accepted or get an offer. A refusal can give away only that an edit would
  reach something hidden.
- **An offer is safe to send back (6).** Whatever it changes, the whole edit would have changed too,
  and to the same value. It's accepted if the style and the holder's keys are as they were, unless
  the key is used up.
- **A manager's report is exact (7).** It has just the items that changed, and just the live keys
  that gain or lose items, each with those items. The same gains and losses go into the history,
  whoever made the change.
- **A key stops at its three limits on bytes (8).** Once it's counted as having reached one, no
  route saves its changes to the catalog or the history.
- **Every saved edit is in the record (11),** once, with its author, its time and each old and new
  value.
- **An undo loses nobody else's work (9).** It never puts a field back past a write that isn't
  undone, and it adds and removes no item.

## What's only tested

- Reading requests, signing in and writing replies are only tested. So are the refusal of a name
  that a route doesn't take (15), and the checks on a manager's new or removed items.
- That the store saves a change whole or not at all, even across a crash (10), is only tested. So is
  that it discards a preview or a refused undo, and doesn't carry out a repeat twice.
- That an offer is made when it should be, has all that it should, in order, and fits in a request
  is only tested.
- The limit of 100,000 changes is only tested. So are how many bytes a style or a write counts as,
  that counts outlast a restart, and that neither a key nor an item is refused short of its limits.
- That an undo restores all and only the fields that the key wrote is only tested. So are its count,
  the limits that refuse it, and rule 9 over a whole series of edits, removals and undos.
- The order, filters and pages of the history and the record are only tested (13). So is that a
  holder's list has all of their writes, and that its cursors and 404s give nothing away.
- Nothing is proved about time or memory (14).

## What's checked as it runs

The store checks these on every write, and saves nothing if one fails:
- Only a manager changes keys or undoes writes, and a key is never altered or restored.
- The history and the record are only added to. An item's own value changes only to the one that the
  record gives, and an item is removed only if the record notes that, for the sake of later undos.
- A style is well formed. It has only its own items, each with its parent and none too large.
- A holder's change stays within their key, which hasn't yet reached a limit on bytes. The key is
  charged just what the change adds to the catalog, and nothing for anyone else's.

A holder's list also checks, on every call, that each write was made with the key in use (12).

## For programmers

`stet prove --thorough` runs the proofs, and `stet test --thorough --scripts` runs the tests.
AGENTS.md says where things are.

### More about the proofs

`stet prove --list-claims` prints the exact claims. They also say the following.
- An item's field is its own, or else its color's, or else its style's.
- An edit that keeps rules 1 to 3 is accepted, unless it names a field that the key lacks or an item
  outside it, clears a field whose parent is outside it, overfills an item or finds the key used up.
- A page of items has exactly the next ones in scope, in order and with their true fields. Its
  cursor is its last item, and is null just when no more are in scope.
- If two styles look the same through a key and both accept an edit, it changes the same items, and
  they still look the same. If both refuse it, they give the same reason. They give the same offer
  too, unless some other edit would be accepted in one and refused in the other.
- A preview tells the store to discard its change, and adds nothing to the record. No route writes,
  and none of the four lists is read, before the check for unknown names has passed.
- A holder's edit counts what it grows the style by, and each of its entries in the history, against
  just their own key. A manager's change counts toward neither of those limits.
- An undo marks all that the key has written in a style, and nothing else. A field that it restores
  gets the `now` of its newest write that isn't undone, or else the `was` of its oldest. It's saved
  as one change, with an exact report.
- An entry of the history, or a write in a holder's list, is shown as it was stored. Such a write is
  marked just if it has been undone.

The proofs take the library's word for how the store's tables and indexes work. Those of pages,
offers and refusals rely on each style's being well formed, which is checked as it runs. They don't
cover how long a reply takes, or a repeat under an `idempotency-key`, which gets its first reply
whatever is in scope by then. Nor do they cover the few lines of each handler that pass its inputs
on, or the new style that a manager's route hands over to be saved.

### More about the tests

- A plain model says what each of 4,500 random edits should get, including the exact offer, and of
  1,000 more whose offers turn on the values that keys list. Another 3,000 steps, which also add and
  remove items and revoke keys, compare reports and the history.
- A holder reads and previews edits in over 100 random pairs of catalogs that look the same to them,
  and calls every route with and without a hidden item. The replies are compared byte for byte.
  Where a verdict or an offer differs, the model has to find what allows that.
- Another 4,800 steps mix edits, removals, additions and undos. After each, every item has to be
  what the model gets by replaying all but the undone edits. One holder's list of writes, in pages
  of 1 to 7, has to be the model's too.
- Other tests cover sign-in, races, the edges of a key's limits, and crashes during an edit or an
  undo. test/readme.py runs the example above.
- test/largest.py runs the server at its size limits, and test/slowest_edits.py times the holders'
  edits that keep other writers waiting longest. The slowest refusal that's known takes about half a
  second, with its exact offer. With 500 keys of ten conditions each, an edit that moves 1,000 full
  items for all of them takes 1 to 3 s, and its preview nearly as long. One that needed over 10 s of
  CPU would get 422 `over_cpu`, and save nothing.
- A holder's list has to pass over their writes on hidden items. Measured by hand, the most that a
  key can have takes 0.1 s as 27 large edits, and 3 to 6 s as 1,340,000 small ones. Other requests
  go on meanwhile.
- test/largest_undo.py undoes writes on 25,000 items, and kills the server partway.
  slow/undo_at_every_limit.sh, which the gate doesn't run, does that with full items, 1,225,000
  writes and 499 keys that gain every item. That undo takes about 5 GB, and keeps other writers
  waiting for up to a minute. A server that's short of memory refuses it whole, and `styles` can
  then split it.
