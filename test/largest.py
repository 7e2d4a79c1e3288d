#!/usr/bin/env python3
"""Runs the built server at all of its limits at once, and checks that its data outlasts a kill."""
from harness import call, change, condition, edit, issue, new_server, timed

STYLE = "s" * 32
COLOR = f"{STYLE}/{'c' * 32}"
SIZES = [f"{COLOR}/{n:032}" for n in range(998)]
HIDDEN, SEEN = SIZES[0], SIZES[1:]
TAGS = [f"tag{n:029}" for n in range(10)]
TEXTS = [f"text{n:028}" for n in range(50)]
CHOICES = [f"{n:0100}" for n in range(50)]
SCOPE = [condition(tag, "one_of", CHOICES) for tag in TAGS]


def every(name):
    """Follows a list's cursors, since a page of large rows ends before its limit."""
    cursor = ""
    while cursor is not None:
        page = call(200, "GET", f"/{name}?limit=100&after={cursor}")
        yield from page[name]
        cursor = page["next"]


def fill():
    """Makes a style of 1,000 nearly full items, one of them hidden, and 50 keys for 10 holders."""
    full = {text: "x" * 327 for text in TEXTS}
    style = {"id": STYLE, "fields": {tag: CHOICES[0] for tag in TAGS}}
    hidden = {"id": HIDDEN, "fields": {TAGS[-1]: "other"}}
    call(201, "POST", "/items", {"items": [style, {"id": COLOR, "fields": full}, hidden]})
    for sizes in SEEN[:-1], SEEN[-1:]:
        items = [{"id": size, "fields": full} for size in sizes]
        timed("add sizes", 201, "POST", "/items", {"items": items})
    assert call(422, "POST", "/items", {"items": [{"id": f"{STYLE}/x"}]})["error"] == "style_too_large"
    for holder in range(10):
        tokens = [issue(f"holder{holder}", TAGS + TEXTS, SCOPE)["token"] for _ in range(50)]
        assert issue(f"holder{holder}", TAGS + TEXTS, SCOPE, status=409)["error"] == "too_many_keys"
    assert issue("latecomer", TAGS + TEXTS, SCOPE, status=409)["error"] == "too_many_keys"
    return tokens[0]


def edit_as_holder(token):
    asked = edit(change(TEXTS, "y" * 327, [STYLE, COLOR] + SIZES))
    refusal, _ = timed("refuse the largest edit", 403, "POST", "/edits", asked, token)
    assert refusal["offer"] == edit(change(TEXTS, "y" * 327, SEEN))
    report, _ = timed("accept its offer", 200, "POST", "/edits", refusal["offer"], token)
    assert report["changed"] == SEEN
    page, _ = timed("list items", 200, "GET", "/items?limit=100", token=token)
    assert len(page["items"]) == 100


def list_own_writes(token):
    """The largest edit's writes are listed, and then passed over while their items are hidden."""
    cursor, listed = "", []
    for _ in range(3):
        page, _ = timed("list own writes", 200, "GET", f"/edits?limit=100&after={cursor}", token=token)
        listed += [(write["item"], write["field"]) for write in page["writes"]]
        cursor = page["next"]
    assert listed == [(size, text) for size in SEEN[:6] for text in TEXTS]
    call(200, "POST", "/edits", edit(change(TAGS[-1:], "other", [STYLE])))
    page, _ = timed("skip them all", 200, "GET", f"/edits?style={STYLE}", token=token)
    assert page == {"writes": [], "next": None}
    call(200, "POST", "/edits", edit(change(TAGS[-1:], CHOICES[1], [STYLE])))


def offer_many_colors(token):
    """Each full color has a hidden size, which inherits half of the fields that are edited."""
    style = "t" * 32
    colors = [f"{style}/{n:032}" for n in range(499)]
    own = {text: "x" for text in TEXTS[:25]} | {TAGS[-1]: "other"}
    items = [{"id": style, "fields": {tag: CHOICES[0] for tag in TAGS}}]
    items += [{"id": color, "fields": {text: "x" * 327 for text in TEXTS}} for color in colors]
    items += [{"id": f"{color}/{'h' * 32}", "fields": own} for color in colors]
    call(201, "POST", "/items", {"items": items})
    asked = edit(change(TEXTS, "y" * 327, colors))
    refusal, _ = timed("offer 499 colors", 403, "POST", "/edits", asked, token)
    assert refusal["offer"] == edit(change(TEXTS[:25], "y" * 327, colors))
    report, _ = timed("accept them", 200, "POST", "/edits", refusal["offer"], token)
    assert report["changed"] == colors


def send_huge_value(token):
    """Other writers wait for an edit, so its cost mustn't be its size times the items it reaches."""

    def seconds_to_refuse(size, style):
        asked = edit(change(TAGS[:1] + TEXTS[:1], "y" * size, [style]))
        label = f"refuse {size:,} bytes for {style}"
        return min(timed(label, 403, "POST", "/edits", asked, token)[1] for _ in range(3))

    apart = seconds_to_refuse(9_000_000, "no-such-style") + seconds_to_refuse(20_000, STYLE)
    together = seconds_to_refuse(9_000_000, STYLE)
    print(f"a huge value and a large style: {apart:.2f} s apart, {together:.2f} s together", flush=True)
    assert together < 3 * apart


def move_every_key():
    report, _ = timed("move every key", 200, "POST", "/edits", edit(change(TAGS[-1:], "other", [STYLE])))
    assert [key["lost"] for key in report["keys"]] == [[STYLE, COLOR] + SEEN] * 500
    timed("move them back", 200, "POST", "/edits", edit(change(TAGS[-1:], CHOICES[1], [STYLE])))


with new_server() as server:
    token = fill()
    edit_as_holder(token)
    send_huge_value(token)
    move_every_key()
    server.kill_and_restart()
    item, _ = timed("read an item after a kill", 200, "GET", f"/items/{SEEN[-1]}", token=token)
    assert item["fields"][TEXTS[0]] == {"value": "y" * 327, "from": "size"}
    moves = [(len(entry["gained"]), len(entry["lost"])) for entry in every("history")]
    assert moves == [(999, 0)] * 500 + [(0, 999)] * 500
    assert len({key["id"] for key in every("keys")}) == 500
    list_own_writes(token)
    report, _ = timed("remove the style", 200, "DELETE", f"/items/{STYLE}")
    assert len(report["keys"]) == 500
    offer_many_colors(token)
    assert server.stop() == 0
