#!/usr/bin/env python3
"""Undoes a key's work on 25,000 items in the built server, and kills that while it saves.

The change is larger than the store's usual limit. With --every-limit, the items are full, the key
is nearly used up and 499 others gain every item, which takes minutes and about 10 GB in all.
"""
import http.client
import sys
import threading

from harness import call, change, condition, edit, issue, new_server, timed

AT_EVERY_LIMIT = "--every-limit" in sys.argv
CARE_BYTES, FIELD_COUNT, OTHER_KEYS = (16_335, 49, 499) if AT_EVERY_LIMIT else (3_000, 2, 3)
STYLES = [f"{n:032}" for n in range(25)]
FIELDS = [f"text{n:028}" for n in range(FIELD_COUNT)]
UNDO_SECONDS = 600


def items_of(style):
    color = f"{style}/{'c' * 32}"
    return [style, color] + [f"{color}/{n:032}" for n in range(998)]


def overwrite_every_item():
    key = issue("agency", FIELDS, [condition(FIELDS[0], "one_of", ["x", "y"])])
    fields = {field: "x" for field in FIELDS} | {"care": "c" * CARE_BYTES}
    for style in STYLES:
        call(201, "POST", "/items", {"items": [{"id": item, "fields": fields} for item in items_of(style)]})
        call(200, "POST", "/edits", edit(change(FIELDS, "y", items_of(style))), key["token"])
    return {"key": key["id"]}


def is_undone(other_key):
    """Fails unless every style's items and marks, and the history, agree."""
    signs = [len(call(200, "GET", f"/history?key={other_key}")["history"]) == 1]
    for style in STYLES:
        signs.append(call(200, "GET", f"/items/{items_of(style)[-1]}")["fields"][FIELDS[-1]]["value"] == "x")
        signs.append(call(200, "GET", f"/edits?style={style}&limit=1")["writes"][0]["undone"] is not None)
    assert len(set(signs)) == 1, signs
    return signs[0]


def undo(path, body):
    report, seconds = timed(path, 200, "POST", path, body, once=path, timeout=UNDO_SECONDS)
    every_item = [item for style in STYLES for item in items_of(style)]
    assert report["undone"] == 25_000 * FIELD_COUNT and report["changed"] == every_item
    assert [key["gained"] for key in report["keys"]] == [every_item] * OTHER_KEYS
    return seconds


with new_server() as server:
    body = overwrite_every_item()
    scope = [condition(FIELDS[0], "one_of", ["x"])]
    other_keys = [issue(f"holder{n // 50}", FIELDS, scope)["id"] for n in range(OTHER_KEYS)]
    killer = threading.Timer(0.8 * undo("/undo?preview=true", body), server.kill)
    killer.start()
    try:
        call(200, "POST", "/undo", body, once="/undo", timeout=UNDO_SECONDS)
    except (OSError, http.client.HTTPException):
        pass  # The kill came before the end of the reply.
    killer.join()
    server.kill_and_restart()
    if not is_undone(other_keys[0]):
        undo("/undo", body)
        server.kill_and_restart()
    assert is_undone(other_keys[-1])
    assert call(200, "POST", "/undo", body)["undone"] == 0
    if not AT_EVERY_LIMIT:
        undo("/undo", body)  # This is a repeat, and its reply of 10 MB was kept.
