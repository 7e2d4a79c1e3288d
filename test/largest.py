#!/usr/bin/env python3
"""Runs the built server at all of its limits at once, and checks that its data outlasts a kill."""
import json
import os
import subprocess
import time
import urllib.error
import urllib.request
from datetime import datetime, timedelta, timezone

MANAGER = "a-long-token-for-this-script"
STYLE = "s" * 32
COLOR = f"{STYLE}/{'c' * 32}"
SIZES = [f"{COLOR}/{n:032}" for n in range(998)]
HIDDEN, SEEN = SIZES[0], SIZES[1:]
TAGS = [f"tag{n:029}" for n in range(10)]
TEXTS = [f"text{n:028}" for n in range(50)]
CHOICES = [f"{n:0100}" for n in range(50)]
EXPIRY = (datetime.now(timezone.utc) + timedelta(days=1)).isoformat()


def start():
    env = dict(os.environ, MANAGER_TOKENS=f"mia:{MANAGER}")
    server = subprocess.Popen([os.environ["PROGRAM"]], env=env, stdout=subprocess.PIPE, stderr=log)
    assert server.stdout.readline(), "the server didn't start"
    return server


def call(status, method, path, body=None, token=MANAGER, label=None):
    headers = {"authorization": f"Bearer {token}", "content-type": "application/json"}
    data = None if body is None else json.dumps(body).encode()
    request = urllib.request.Request(os.environ["URL"] + path, data, headers, method=method)
    began = time.monotonic()
    try:
        reply = urllib.request.urlopen(request, timeout=60)
    except urllib.error.HTTPError as refusal:
        reply = refusal
    text = reply.read()
    assert reply.status == status, (label or path, reply.status, text[:300])
    if label:
        print(f"{label}: {time.monotonic() - began:.2f} s, {len(text):,} bytes", flush=True)
    return json.loads(text)


def every(name):
    """Follows a list's cursors, since a page of large rows ends before its limit."""
    cursor = ""
    while cursor is not None:
        page = call(200, "GET", f"/{name}?limit=100&after={cursor}")
        yield from page[name]
        cursor = page["next"]


def issue(status, holder):
    scope = [{"field": tag, "op": "one_of", "values": CHOICES} for tag in TAGS]
    terms = {"holder": holder, "fields": TAGS + TEXTS, "scope": scope, "expires_at": EXPIRY}
    return call(status, "POST", "/keys", terms)


def edit(fields, value, items):
    return {"changes": {field: {"value": value, "items": items} for field in fields}}


def fill():
    """Makes a style of 1,000 nearly full items, one of them hidden, and 50 keys for 10 holders."""
    full = {text: "x" * 327 for text in TEXTS}
    style = {"id": STYLE, "fields": {tag: CHOICES[0] for tag in TAGS}}
    hidden = {"id": HIDDEN, "fields": {TAGS[-1]: "other"}}
    call(201, "POST", "/items", {"items": [style, {"id": COLOR, "fields": full}, hidden]})
    for sizes in SEEN[:-1], SEEN[-1:]:
        items = [{"id": size, "fields": full} for size in sizes]
        call(201, "POST", "/items", {"items": items}, label="add sizes")
    assert call(422, "POST", "/items", {"items": [{"id": f"{STYLE}/x"}]})["error"] == "style_too_large"
    for holder in range(10):
        tokens = [issue(201, f"holder{holder}")["token"] for _ in range(50)]
        assert issue(409, f"holder{holder}")["error"] == "too_many_keys"
    assert issue(409, "latecomer")["error"] == "too_many_keys"
    return tokens[0]


def edit_as_holder(token):
    asked = edit(TEXTS, "y" * 327, [STYLE, COLOR] + SIZES)
    refusal = call(403, "POST", "/edits", asked, token, "refuse the largest edit")
    assert refusal["offer"] == edit(TEXTS, "y" * 327, SEEN)
    assert call(200, "POST", "/edits", refusal["offer"], token, "accept its offer")["changed"] == SEEN
    assert len(call(200, "GET", "/items?limit=100", None, token, "list items")["items"]) == 100


def list_own_writes(token):
    """The largest edit's writes are listed, and then passed over while their items are hidden."""
    cursor, listed = "", []
    for _ in range(3):
        page = call(200, "GET", f"/edits?limit=100&after={cursor}", None, token, "list own writes")
        listed += [(write["item"], write["field"]) for write in page["writes"]]
        cursor = page["next"]
    assert listed == [(size, text) for size in SEEN[:6] for text in TEXTS]
    call(200, "POST", "/edits", edit(TAGS[-1:], "other", [STYLE]))
    page = call(200, "GET", f"/edits?style={STYLE}", None, token, "skip them all")
    assert page == {"writes": [], "next": None}
    call(200, "POST", "/edits", edit(TAGS[-1:], CHOICES[1], [STYLE]))


def offer_many_colors(token):
    """Each full color has a hidden size, which inherits half of the fields that are edited."""
    style = "t" * 32
    colors = [f"{style}/{n:032}" for n in range(499)]
    own = {text: "x" for text in TEXTS[:25]} | {TAGS[-1]: "other"}
    items = [{"id": style, "fields": {tag: CHOICES[0] for tag in TAGS}}]
    items += [{"id": color, "fields": {text: "x" * 327 for text in TEXTS}} for color in colors]
    items += [{"id": f"{color}/{'h' * 32}", "fields": own} for color in colors]
    call(201, "POST", "/items", {"items": items})
    refusal = call(403, "POST", "/edits", edit(TEXTS, "y" * 327, colors), token, "offer 499 colors")
    assert refusal["offer"] == edit(TEXTS[:25], "y" * 327, colors)
    assert call(200, "POST", "/edits", refusal["offer"], token, "accept them")["changed"] == colors


def send_huge_value(token):
    """Other writers wait for an edit, so its cost mustn't be its size times the items it reaches."""

    def seconds_to_refuse(size, style):
        asked = edit(TAGS[:1] + TEXTS[:1], "y" * size, [style])
        times = []
        for _ in range(3):
            began = time.monotonic()
            call(403, "POST", "/edits", asked, token)
            times.append(time.monotonic() - began)
        return min(times)

    apart = seconds_to_refuse(9_000_000, "no-such-style") + seconds_to_refuse(20_000, STYLE)
    together = seconds_to_refuse(9_000_000, STYLE)
    print(f"a huge value and a large style: {apart:.2f} s apart, {together:.2f} s together", flush=True)
    assert together < 3 * apart


def move_every_key():
    report = call(200, "POST", "/edits", edit(TAGS[-1:], "other", [STYLE]), label="move every key")
    assert [key["lost"] for key in report["keys"]] == [[STYLE, COLOR] + SEEN] * 500
    call(200, "POST", "/edits", edit(TAGS[-1:], CHOICES[1], [STYLE]), label="move them back")


log = open("server.log", "w")
server = start()
try:
    token = fill()
    edit_as_holder(token)
    send_huge_value(token)
    move_every_key()
    server.kill()
    server.wait()
    server = start()
    item = call(200, "GET", f"/items/{SEEN[-1]}", None, token, "read an item after a kill")
    assert item["fields"][TEXTS[0]] == {"value": "y" * 327, "from": "size"}
    moves = [(len(entry["gained"]), len(entry["lost"])) for entry in every("history")]
    assert moves == [(999, 0)] * 500 + [(0, 999)] * 500
    assert len({key["id"] for key in every("keys")}) == 500
    list_own_writes(token)
    assert len(call(200, "DELETE", f"/items/{STYLE}", label="remove the style")["keys"]) == 500
    offer_many_colors(token)
    server.terminate()
    assert server.wait(timeout=30) == 0
finally:
    server.kill()
