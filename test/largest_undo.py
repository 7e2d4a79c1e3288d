#!/usr/bin/env python3
"""Undoes a key's work on 25,000 items in the built server, and kills that while it saves.

The change is larger than the store's usual limit. With --every-limit, the items are full, the key
is nearly used up and 499 others gain every item, which takes minutes and about 10 GB in all.
"""
import http.client
import json
import os
import subprocess
import sys
import threading
import time
import urllib.error
import urllib.request
from datetime import datetime, timedelta, timezone

AT_EVERY_LIMIT = "--every-limit" in sys.argv
CARE_BYTES, FIELD_COUNT, OTHER_KEYS = (16_335, 49, 499) if AT_EVERY_LIMIT else (3_000, 2, 3)
MANAGER = "a-long-token-for-this-script"
STYLES = [f"{n:032}" for n in range(25)]
FIELDS = [f"text{n:028}" for n in range(FIELD_COUNT)]
EXPIRY = (datetime.now(timezone.utc) + timedelta(days=1)).isoformat()


def start():
    env = dict(os.environ, MANAGER_TOKENS=f"mia:{MANAGER}")
    server = subprocess.Popen([os.environ["PROGRAM"]], env=env, stdout=subprocess.PIPE, stderr=log)
    assert server.stdout.readline(), "the server didn't start"
    return server


def call(method, path, body=None, token=MANAGER, once=None):
    headers = {"authorization": f"Bearer {token}", "content-type": "application/json"}
    if once:
        headers["idempotency-key"] = once
    data = None if body is None else json.dumps(body).encode()
    request = urllib.request.Request(os.environ["URL"] + path, data, headers, method=method)
    return json.load(urllib.request.urlopen(request, timeout=600))


def items_of(style):
    color = f"{style}/{'c' * 32}"
    return [style, color] + [f"{color}/{n:032}" for n in range(998)]


def issue(holder, values):
    scope = [{"field": FIELDS[0], "op": "one_of", "values": values}]
    return call("POST", "/keys", {"holder": holder, "fields": FIELDS, "scope": scope, "expires_at": EXPIRY})


def overwrite_every_item():
    key = issue("agency", ["x", "y"])
    fields = {field: "x" for field in FIELDS} | {"care": "c" * CARE_BYTES}
    for style in STYLES:
        call("POST", "/items", {"items": [{"id": item, "fields": fields} for item in items_of(style)]})
        changes = {field: {"value": "y", "items": items_of(style)} for field in FIELDS}
        call("POST", "/edits", {"changes": changes}, key["token"])
    return {"key": key["id"]}


def is_undone(other_key):
    """Fails unless every style's items and marks, and the history, agree."""
    signs = [len(call("GET", f"/history?key={other_key}")["history"]) == 1]
    for style in STYLES:
        signs.append(call("GET", f"/items/{items_of(style)[-1]}")["fields"][FIELDS[-1]]["value"] == "x")
        signs.append(call("GET", f"/edits?style={style}&limit=1")["writes"][0]["undone"] is not None)
    assert len(set(signs)) == 1, signs
    return signs[0]


def undo(path, body):
    began = time.monotonic()
    report = call("POST", path, body, once=path)
    seconds = time.monotonic() - began
    print(f"{path}: {seconds:.1f} s, {report['undone']:,} writes", flush=True)
    every_item = [item for style in STYLES for item in items_of(style)]
    assert report["undone"] == 25_000 * FIELD_COUNT and report["changed"] == every_item
    assert [key["gained"] for key in report["keys"]] == [every_item] * OTHER_KEYS
    return seconds


def restart(server):
    server.kill()
    server.wait()
    return start()


log = open("server.log", "w")
server = start()
try:
    body = overwrite_every_item()
    other_keys = [issue(f"holder{n // 50}", ["x"])["id"] for n in range(OTHER_KEYS)]
    killer = threading.Timer(0.8 * undo("/undo?preview=true", body), server.kill)
    killer.start()
    try:
        call("POST", "/undo", body, once="/undo")
    except urllib.error.HTTPError:
        raise
    except (OSError, http.client.HTTPException):
        pass  # The kill came before the end of the reply.
    killer.join()
    server = restart(server)
    if not is_undone(other_keys[0]):
        undo("/undo", body)
        server = restart(server)
    assert is_undone(other_keys[-1])
    assert call("POST", "/undo", body)["undone"] == 0
    if not AT_EVERY_LIMIT:
        undo("/undo", body)  # This is a repeat, and its reply of 10 MB was kept.
finally:
    server.kill()
