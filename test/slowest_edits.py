#!/usr/bin/env python3
"""Sends the built server the holders' edits that take it longest. Other writers wait for each."""
import json
import os
import subprocess
import time
import urllib.error
import urllib.request
from contextlib import contextmanager
from datetime import datetime, timedelta, timezone
from tempfile import TemporaryDirectory

MANAGER = "a-long-token-for-this-script"
EXPIRY = (datetime.now(timezone.utc) + timedelta(days=1)).isoformat()


@contextmanager
def new_server():
    with TemporaryDirectory(dir=".") as folder, open("server.log", "a") as log:
        env = dict(os.environ, MANAGER_TOKENS=f"mia:{MANAGER}", DATA=os.path.abspath(folder))
        server = subprocess.Popen([os.environ["PROGRAM"]], env=env, stdout=subprocess.PIPE, stderr=log)
        try:
            assert server.stdout.readline(), "the server didn't start"
            yield
        finally:
            server.kill()
            server.wait()


def post(status, path, body, token=MANAGER):
    headers = {"authorization": f"Bearer {token}", "content-type": "application/json"}
    request = urllib.request.Request(os.environ["URL"] + path, json.dumps(body).encode(), headers)
    try:
        reply = urllib.request.urlopen(request, timeout=60)
    except urllib.error.HTTPError as refusal:
        reply = refusal
    text = reply.read()
    assert reply.status == status, (path, reply.status, text[:300])
    return json.loads(text)


def timed(label, status, path, body, token):
    began = time.monotonic()
    reply = post(status, path, body, token)
    seconds = time.monotonic() - began
    print(f"{label}: {seconds:.2f} s", flush=True)
    return reply, seconds


def add(items):
    rows = [{"id": item, "fields": fields} for item, fields in items.items()]
    for start in range(0, len(rows), 500):
        post(201, "/items", {"items": rows[start : start + 500]})


def condition(field, op, values):
    return {"field": field, "op": op, "values": values}


def excluding(field, values):
    return [condition(field, "none_of", values[at : at + 50]) for at in range(0, len(values), 50)]


def issue(holder, fields, scope):
    return post(201, "/keys", {"holder": holder, "fields": fields, "scope": scope, "expires_at": EXPIRY})


def edit(**changes):
    return {"changes": {field: {"value": value, "items": items} for field, (value, items) in changes.items()}}


@new_server()
def refuse_with_large_keys(brands_excluded_by):
    items = {"t": {"season": "spring", "brand": "b0"}}
    for color in range(499):
        items |= {f"t/c{color}": {}, f"t/c{color}/38": {"season": "autumn", "description": "Own"}}
    add(items)
    token = issue("agency", ["brand", "description"], [condition("season", "one_of", ["spring"])])["token"]
    for key in range(49):
        issue("agency", ["description"], excluding("brand", brands_excluded_by(key)))

    asked = edit(brand=("b1", ["t"]), description=("New", ["t"]))
    for path in "/edits?preview=true", "/edits":
        refusal, seconds = timed("refuse with 50 large keys", 403, path, asked, token)
        assert refusal["error"] == "out_of_scope" and refusal["offer"] == edit(description=("New", ["t"]))
        assert seconds < 1
    post(200, "/edits", refusal["offer"], token)


refuse_with_large_keys(lambda key: [f"b{n}" for n in range(250)])
refuse_with_large_keys(lambda key: [f"b{n}" for n in range(50)] + [f"k{key}-{n}" for n in range(450)])
