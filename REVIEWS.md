# Reviews

## 2027-01-09, of commit f812e77
One bug was found, which needs unusually large keys. No data was lost, no hidden value was shown,
and no edit was wrongly accepted.

### Bug: a refusal runs out of time, and other writers wait for it
**Input.** All of this is within the limits in NOTES.md.
1. Add the style `t`, with season "spring" and brand "b0". Give it the colors `t/c0` to `t/c498`,
   which set nothing. Give each color a size `38`, with season "autumn" and description "Own".
2. Issue key A, which edits `brand` and `description` where `season` is one of "spring".
3. Issue 49 more keys to the same holder, which edit `description`. Each excludes the brands "b0" to
   "b249", by five `none_of` conditions of 50 values.
4. With A, send this to `POST /edits`, with or without `?preview=true`:

       {"changes": {"brand": {"value": "b1", "items": ["t"]},
                    "description": {"value": "New", "items": ["t"]}}}

**Right answer.** 403 `out_of_scope`, since the hidden sizes inherit `brand`, with an offer of
description "New" on `t`. SPEC.md says that the service accepts an edit or offers a narrower one.
That's the reply without the 49 keys, in 0.01 s. With them, a preview of that offer gets 200.

**What it did.** After 10 s, it gave 422 `over_cpu`, "ask for less at once", and no offer. A
manager's edit of another style waited 9.5 s behind it, and so did revoking A. A preview uses no
allowance, so the holder can repeat it until they're revoked.

Smaller keys get the right answer, but slowly:

| The holder's other keys | Brands that each excludes | Time |
|-|-|-|
| 49 | 50 | 0.7 s |
| 49 | 100 | 2.2 s |
| 10 | 500 | 1.3 s |
| 25 | 500 | 9.1 s |

### For the owner to decide
Each of these follows from README.md or NOTES.md, and each was seen.
- **A holder's list leaves writes out, and doesn't say so.** A overwrote the description of
  `runner`, and a manager moved that to autumn. A's `GET /edits` was then empty, so A couldn't find
  the old text. This is the open question in NOTES.md.
- **Writes on a removed item look current once its id is used again.** A cleared the description of
  `tote`, which a manager removed and added again with "Fresh". A's list showed the clear, with
  `undone` null, and nothing to say that it was of an earlier item.
- **A second key can keep a bad text through an undo.** A set "New", and A2, of the same holder, set
  "New" again. Undoing A gave 200 with `undone` 1, and the text stayed. The only sign was an empty
  `changed`. A manager has to undo each of the holder's keys.
- **A second key can block an undo.** A cleared a description of 10,000 bytes, and A2 set `care` to
  10,000 bytes there. Undoing A got 422 `item_too_large`, so none of its styles was restored.
- **A misspelled filter lists everything.** A manager's `GET /edits?keys=ID` gave all 8 writes,
  where `?key=ID` gave 2. `?styles=` is ignored too, though that's its name in `POST /undo`.
- **A repeat names items that are now hidden.** After `runner` left A's scope, repeating an edit
  under its `idempotency-key` listed `runner` and `runner/red` again. A had been sent both before.

### What was tried, and held
- 15,000 random steps through the built server, against a new model: edits, previews, offers sent
  back, additions, removals, revocations, undos and kills, with codes that begin alike. Verdicts,
  reports, items, the history and both kinds of `GET /edits` matched, at several page sizes.
- Forged cursors, blank and repeated query names, misspelled and repeated JSON names, odd paths and
  text, values at the size limit, strangers, ended keys, and callers who share an `idempotency-key`.
- Six holders and an undoing manager at once, through eight kills, with retries. Each of 10,977
  edits was recorded once. A second server on the same data, and a journal cut in half, were refused
  at startup. Data from before the record could be edited, removed and undone.
- Large inputs. A holder's page of a catalog of 1,110,000 items took 0.8 s. Undoing 25,000 styles
  took 1.4 s, 1,315,861 small edits 4.8 s, and the undo at every limit 26 s. Undoing one key again
  and again on 1,000 items slows down, from 0.01 s to 1.6 s by the 300th time.
