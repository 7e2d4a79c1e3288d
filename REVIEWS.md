# Reviews

## 2027-01-09, of commit f812e77
One bug was found, which needs unusually large keys. No data was lost, no hidden value was shown,
and no edit was wrongly accepted.

### Bug: a refusal runs out of time, and other writers wait for it
**Input.** All of this is within the limits in NOTES.md.
1. Add the style `t`, with season "spring" and brand "b0". Give it the colors `t/c0` to `t/c498`,
   which set nothing. Give each color a size `38`, with season "autumn" and description "Own".
2. Issue key A, which edits `brand` and `description` where `season` is one of "spring".
3. Issue 49 more keys to the same holder, which edit `description`. Each excludes the brands "b0" to
   "b249", by five `none_of` conditions of 50 values.
4. With A, send this to `POST /edits`, with or without `?preview=true`:

       {"changes": {"brand": {"value": "b1", "items": ["t"]},
                    "description": {"value": "New", "items": ["t"]}}}

**Right answer.** 403 `out_of_scope`, since the hidden sizes inherit `brand`, with an offer of
description "New" on `t`. SPEC.md says that the service accepts an edit or offers a narrower one.
That's the reply without the 49 keys, in 0.01 s. With them, a preview of that offer gets 200.

**What it did.** After 10 s, it gave 422 `over_cpu`, "ask for less at once", and no offer. A
manager's edit of another style waited 9.5 s behind it, and so did revoking A. A preview uses no
allowance, so the holder can repeat it until they're revoked.

Smaller keys get the right answer, but slowly:

| The holder's other keys | Brands that each excludes | Time |
|-|-|-|
| 49 | 50 | 0.7 s |
| 49 | 100 | 2.2 s |
| 10 | 500 | 1.3 s |
| 25 | 500 | 9.1 s |

### For the owner to decide
Each of these follows from README.md or NOTES.md, and each was seen.
- **A holder's list leaves writes out, and doesn't say so.** A overwrote the description of
  `runner`, and a manager moved that to autumn. A's `GET /edits` was then empty, so A couldn't find
  the old text. This is the open question in NOTES.md.
- **Writes on a removed item look current once its id is used again.** A cleared the description of
  `tote`, which a manager removed and added again with "Fresh". A's list showed the clear, with
  `undone` null, and nothing to say that it was of an earlier item.
- **A second key can keep a bad text through an undo.** A set "New", and A2, of the same holder, set
  "New" again. Undoing A gave 200 with `undone` 1, and the text stayed. The only sign was an empty
  `changed`. A manager has to undo each of the holder's keys.
- **A second key can block an undo.** A cleared a description of 10,000 bytes, and A2 set `care` to
  10,000 bytes there. Undoing A got 422 `item_too_large`, so none of its styles was restored.
- **A misspelled filter lists everything.** A manager's `GET /edits?keys=ID` gave all 8 writes,
  where `?key=ID` gave 2. `?styles=` is ignored too, though that's its name in `POST /undo`.
- **A repeat names items that are now hidden.** After `runner` left A's scope, repeating an edit
  under its `idempotency-key` listed `runner` and `runner/red` again. A had been sent both before.

### What was tried, and held
- 15,000 random steps through the built server, against a new model: edits, previews, offers sent
  back, additions, removals, revocations, undos and kills, with codes that begin alike. Verdicts,
  reports, items, the history and both kinds of `GET /edits` matched, at several page sizes.
- Forged cursors, blank and repeated query names, misspelled and repeated JSON names, odd paths and
  text, values at the size limit, strangers, ended keys, and callers who share an `idempotency-key`.
- Six holders and an undoing manager at once, through eight kills, with retries. Each of 10,977
  edits was recorded once. A second server on the same data, and a journal cut in half, were refused
  at startup. Data from before the record could be edited, removed and undone.
- Large inputs. A holder's page of a catalog of 1,110,000 items took 0.8 s. Undoing 25,000 styles
  took 1.4 s, 1,315,861 small edits 4.8 s, and the undo at every limit 26 s. Undoing one key again
  and again on 1,000 items slows down, from 0.01 s to 1.6 s by the 300th time.

## 2027-01-09, a second review, of commit 22d6806
One small bug was found: an offer that NOTES.md calls for isn't made. No data was lost, nothing
hidden was shown, and no edit was wrongly accepted. The code hasn't changed since the review above,
so its bug is still open.

### Bug: no offer is made, for a key that excludes the empty value
**Input.**
1. Add the style `t`, with season "spring" and brand "acme". Add the color `t/moss`, with season
   "autumn" and description "Own".
2. Issue key A, which edits `brand` and `description` where `season` is one of "spring" and `brand`
   is none of "", that is, spring items that have a brand.
3. Issue two more keys to the same holder, which edit `description`. One is for where `brand` is one
   of "nike". The other is for where `brand` is one of "puma" and `season` is one of "winter".
4. With A, send this to `POST /edits`:

       {"changes": {"brand": {"value": "nike", "items": ["t"]},
                    "description": {"value": "New", "items": ["t"]}}}

**Right answer.** 403 `widens_scope`, with an offer of description "New" on `t`. The hidden color
inherits `brand`. By the owner's last decision in NOTES.md, that field is dropped and the rest is
offered if a preview could find the color, trying the values "that the holder's keys list for the
field". "puma" is one. Its preview on `t` gets 403, and gets 200 once `t/moss` is removed.

**What it did.** It gave 403 `widens_scope` with `"offer":null`, which says that no part can be
offered, though a preview of the description alone gets 200. If A excludes the brand "none" in place
of "", the offer is made.

### For the owner to decide
Each of these was seen. All but the last follow from README.md or NOTES.md.
- **An offer can split fields that belong together.** A style cost 100 EUR, and its hidden color had
  its own `price` but inherited `currency`. A holder sent 16000 and "JPY", and was offered just the
  price. Sending that back as it was left the style at 16000 EUR.
- **`none_of` lets other spellings through.** A key for any brand but "nike" edited styles whose
  brands were "Nike" and "nike ", with a space. So a slip in the catalog opens an item to the key.
- **A key reads every field, even from a hidden style.** A key for spring descriptions got 404 for
  an autumn style, but read that style's `cost` on its spring color. Only NOTES.md says so, and not
  README.md's "What a key doesn't prevent".
- **A removal can't be looked up or taken back.** A manager removed a style that no key covered and
  nobody had edited. Neither the record nor the history had its texts, or who removed it.
- **A key's limits count changes to the history, and not their size.** With 499 other keys that test
  `badge`, each edit of that on a style of 1,000 items stored about 1 MB. One holder stored 288 MB
  in a minute, by 273 edits. The key may make 100,000, which at that rate is about 100 GB.
- **An expired key works again if the clock is set back.** In a simulation, a key got 401, and then
  saved an edit after a restart with the clock a day earlier. Only revoking a key is stored.

### What was tried, and held
- 245,000 random previews through the built server, against a new model of verdicts and exact offers
  that was written from NOTES.md. They had empty values, full items and up to five keys to a holder.
  Of 94,000 offers, one differed, which is the bug above.
- Keys that end while a request's body is arriving, or expire while its edit waits for another. Odd
  expiry dates, 25 spellings of `?preview`, and an `idempotency-key` that's used for a preview and
  then an edit, for another request, or 16 times at once. Of 80 keys asked for in a race, 50 were
  issued.
- Previews of edits, removals and undos, racing with 45,000 reads, none of which saw one.
- One holder who sends previews on up to 400 connections, with memory limits down to 512 MB. Many of
  theirs got 500 or 503, but others' edits and revoking the key took 0.3 s at most.
- Each data file removed, emptied, halved or with a bit flipped. The server refused to start, said
  `damaged`, or lost nothing. Data reached through a link worked, and replacing it while in use made
  writes get 503. Revoking worked at a limit on file size, and undoing too with memory nearly full.
- SIGTERM during an undo of 1,225,000 writes, which saved none of it, and then all of it on a retry.
  The history kept its order when the clock was set back.
- A holder's page of 1,150,000 items with about 35 fields each, none in scope, took 2.6 s. With 16
  such lists at once, one took 17 s, and other reads went on.
