#!/usr/bin/env python3
"""Sends the built server the holders' edits that take it longest. Other writers wait for each."""
import random

from harness import call, change, condition, edit, issue, new_server, timed

# Codes and listed values are as long as they may be, and differ only at their ends.
STYLE = "s" * 32
COLORS = [f"{STYLE}/{n:032}" for n in range(499)]
SIZES = [f"{COLORS[0]}/{n:032}" for n in range(998)]
STYLE_FIELDS, COLOR_FIELDS, SIZE_FIELDS = ([f"{level}{n:031}" for n in range(50)] for level in "abc")
CHOICES = [f"{n:0100}" for n in range(25_000)]
rng = random.Random(0)


def add(items):
    rows = [{"id": item, "fields": fields} for item, fields in items.items()]
    for start in range(0, len(rows), 500):
        call(201, "POST", "/items", {"items": rows[start : start + 500]})


def excluding(field, values):
    return [condition(field, "none_of", values[at : at + 50]) for at in range(0, len(values), 50)]


@new_server()
def refuse_with_large_keys(brands_excluded_by):
    items = {"t": {"season": "spring", "brand": "b0"}}
    for color in range(499):
        items |= {f"t/c{color}": {}, f"t/c{color}/38": {"season": "autumn", "description": "Own"}}
    add(items)
    token = issue("agency", ["brand", "description"], [condition("season", "one_of", ["spring"])])["token"]
    for key in range(49):
        issue("agency", ["description"], excluding("brand", brands_excluded_by(key)))

    asked = edit(change(["brand"], "b1", ["t"]), change(["description"], "New", ["t"]))
    for path in "/edits?preview=true", "/edits":
        refusal, seconds = timed("refuse with 50 large keys", 403, "POST", path, asked, token)
        assert refusal["error"] == "out_of_scope"
        assert refusal["offer"] == edit(change(["description"], "New", ["t"]))
        assert seconds < 1
    call(200, "POST", "/edits", refusal["offer"], token)


@new_server()
def search_for_each_color():
    """Each color has its own brand, which other keys exclude, and a hidden size that inherits it.

    A color's description is offered if those keys all exclude some other brand too, since that one
    could be previewed. No two colors have the same keys to satisfy, and many have no such brand.
    """
    brands, unused = CHOICES[:499], iter(CHOICES[499:])
    items = {STYLE: {}}
    for color, brand in zip(COLORS, brands):
        items[color] = {"season": "spring", "brand": brand}
        items[f"{color}/38"] = {"season": "autumn", "description": "Own"}
    add(items)
    token = issue("agency", ["brand", "description"], [condition("season", "one_of", ["spring"])])["token"]
    lists = []
    for _ in range(49):
        excluded = [brand for brand in brands if rng.random() < 0.85]
        excluded += [next(unused) for _ in range(500 - len(excluded))]
        issue("agency", ["description"], excluding("brand", excluded))
        lists.append(set(excluded))

    def can_preview(brand):
        return set.intersection(*(excluded for excluded in lists if brand in excluded)) != {brand}

    asked = edit(change(["brand"], "unlisted", COLORS), change(["description"], "New", COLORS))
    refusal, seconds = timed("search for each of 499 colors", 403, "POST", "/edits", asked, token)
    offered = [color for color, brand in zip(COLORS, brands) if can_preview(brand)]
    assert refusal["offer"] == edit(change(["description"], "New", offered)) and 100 < len(offered) < 400
    assert seconds < 1


def full_item(fields):
    return {field: rng.choice(CHOICES[2:50]) for field in fields[:-1]} | {fields[-1]: "x" * 11_000}


@new_server()
def edit_at_every_limit():
    """The items are full at each level, and 500 keys each test ten of their 150 fields.

    Every condition is met but the last, on the tag, so none can be skipped. The edit rewrites each
    size, and changes the tag, which moves all 1,000 items for every other key.
    """
    tag, texts = STYLE_FIELDS[0], SIZE_FIELDS[:-1]
    items = {STYLE: full_item(STYLE_FIELDS) | {tag: CHOICES[0]}, COLORS[0]: full_item(COLOR_FIELDS)}
    add(items | {size: full_item(SIZE_FIELDS) for size in SIZES})
    tested = STYLE_FIELDS[1:-1] + COLOR_FIELDS[:-1] + texts
    scope = [condition(field, "one_of", CHOICES[:50]) for field in STYLE_FIELDS[:10]]
    token = issue("holder0", STYLE_FIELDS + SIZE_FIELDS, scope)["token"]
    for key in range(1, 500):
        scope = [condition(field, "one_of", CHOICES[:50]) for field in rng.sample(tested, 9)]
        scope.append(condition(tag, "one_of", CHOICES[:1] + CHOICES[51:100]))
        issue(f"holder{key // 50}", texts, scope)

    asked = edit(change(SIZE_FIELDS, "y" * 16_384, SIZES))
    refusal, _ = timed("refuse the longest values", 403, "POST", "/edits", asked, token)
    assert refusal["error"] == "item_too_large" and refusal["offer"] is None

    # A machine's speed varies, so the yardstick is a refusal, which looks at no other holder's keys.
    rewritten = change(texts, CHOICES[1], SIZES)
    refused = edit(rewritten, change([tag], "unlisted", SIZES[-1:]))
    accepted = edit(rewritten, change([tag], CHOICES[1], [STYLE]))
    refusing, previewing = [], []
    for _ in range(3):
        refusal, seconds = timed("refuse an edit at every limit", 403, "POST", "/edits", refused, token)
        assert refusal["offer"] == edit(rewritten)
        refusing.append(seconds)
        previewing.append(timed("preview one", 200, "POST", "/edits?preview=true", accepted, token)[1])
    assert min(previewing) < 8 * min(refusing)
    assert len(timed("save it", 200, "POST", "/edits", accepted, token)[0]["changed"]) == 1_000


@new_server()
def edit_after_many_undos():
    """Nothing limits how often a key is undone, so that mustn't add to the cost of each write."""
    add({STYLE: {"season": "spring"}})
    scope = [condition("season", "one_of", ["spring"])]
    fresh, undone = (issue("agency", SIZE_FIELDS, scope) for _ in range(2))
    for count in range(2_000):
        bad = edit(change([SIZE_FIELDS[count % 50]], "Bad", [STYLE]))
        call(200, "POST", "/edits", bad, undone["token"])
        call(200, "POST", "/undo", {"key": undone["id"]})
    add({item: {} for item in COLORS[:1] + SIZES})

    after_none, after_many = [], []
    for value in "abc":
        for key, times, label in (fresh, after_none, "no"), (undone, after_many, "2,000"):
            asked = edit(change(SIZE_FIELDS, value + label, SIZES))
            times.append(timed(f"edit after {label} undos", 200, "POST", "/edits", asked, key["token"])[1])
    assert min(after_many) < 3 * min(after_none)


refuse_with_large_keys(lambda key: [f"b{n}" for n in range(250)])
refuse_with_large_keys(lambda key: [f"b{n}" for n in range(50)] + [f"k{key}-{n}" for n in range(450)])
search_for_each_color()
edit_at_every_limit()
edit_after_many_undos()
