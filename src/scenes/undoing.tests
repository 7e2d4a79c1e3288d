// Undoing a key's work.
import json
import random
import tasks
import server/scenarios { kill, start, wait }
import ../main { with_server }
import ../model
import ./helpers {
  Issued, add_items, add_runner_and_tote, add_thousand_items, change, condition, edit_of, ids_in,
  issue, issue_then_add_tote, listed, make_three_edits, manager, recorded, save_change, send_change,
  setting, shifts_in, spring_things, stored, undo, undo_of,
}
import ./model_helpers { model_edit, model_shifts, with_model }

with scenarios

fn description(id: Str) -> Text {
  manager().get("/items/{id}").text_at("fields.description.value")
}

data Shown { value: Text, from: Text }
data ShownItem is json.Json { id: Text, fields: Map<Text, Shown> }

// The catalog that the server has, with each item's own values.
fn served_catalog() -> model.Catalog {
  var catalog = model.Catalog { absent: Set.of(model.paths) }
  for item in json.decode<List<ShownItem>>(manager().get("/items").json_at("items")) {
    catalog.absent.swap_remove(item.id)
    for field, shown in item.fields {
      if shown.from == ["style", "color", "size"][item.id.count("/")] {
        catalog.own[(item.id, field)] = shown.value
      }
    }
  }

  catalog
}

// Adds an item that's missing, or else removes one.
fn remove_or_add(edit rng: random.Rng, catalog: model.Catalog) -> model.Event {
  added = model.paths.first_where(path => catalog.adding(path) is not none) else {
    path = model.pick(edit rng, model.paths)
    expect manager().delete("/items/{path}").status() == 200
    return :removed(path)
  }

  (field, value) = (model.pick(edit rng, model.fields), model.pick(edit rng, model.values))
  item = json.object().put("id", added).object("fields", json.object().put(field, value))
  expect add_items(item.finish()).status() == 201
  :added(added, model.Change { field, value, paths: [added] })
}

fn line_of(write: model.Write, is_undone: Bool) -> Text {
  was = write.was.map(text => json.quote(text)) else "null"
  now = write.now.map(text => json.quote(text)) else "null"
  "{write.item} {write.field}: {was} to {now}{if is_undone { ", undone by mia" } else { "" }}"
}

// The lines for a key's writes on these items, the newest edit's first. Each edit's writes come
// with its position among the events.
fn model_lines(
  events: [model.Event],
  writes: [(Size, List<model.Write>)],
  who: Int,
  items: [Text],
) -> List<Text> {
  writes.reversed().flat_map(((at, named)) => {
    :edited(made) = events[at] else panic("only an edit has writes")
    if made.by != who { return [] }
    named.filter(write => items.has(write.item)).map(write => line_of(write, made.is_undone))
  })
}

// Mixes random edits, removals, additions and undos. Returns how many undos changed an item, and
// how many of the holders' lists had some of their writes but not all.
fn compare_undos_with_model(seed: Int) -> (Int, Int) {
  var rng = random.new(u64(seed)), events = List<model.Event>(), effective = 0, partial = 0
  var writes = List<(Size, List<model.Write>)>()
  first = model.random_catalog(edit rng)
  keys = ["agency", "mill", "shop"].map(holder => model.Key {
    holder,
    fields: model.fields,
    tests: [
      model.Test { field: model.pick(edit rng, model.fields), is_wanted: false, values: ["z"] },
    ],
  })

  with_model(first, keys, issued => {
    for step in 0..80 {
      before = first.replayed(events)
      who = rng.below(keys.size)
      kind = rng.below(12)
      if kind == 0 or (kind < 4 and not before.absent.is_empty()) {
        events.push(remove_or_add(edit rng, before))
      } else if kind == 11 {
        reply = undo(issued[who])
        expect reply.int_at("undone") == model.undo(edit events, who)
        after = first.replayed(events)
        expect reply.json_at("changed") == json.encode(model.changed(before, after))
        expect shifts_in(reply) == model_shifts(keys, before, after)
        if before != after { effective += 1 }
      } else {
        changes = model.random_edit(edit rng)
        client = if kind == 10 { manager() } else { issued[who].client }
        if client.post("/edits", model_edit(changes)).status() == 200 {
          writes.push((events.size, before.writes_of(changes)))
          events.push(:edited(model.Edited { by: if kind == 10 { none } else { who }, changes }))
        }
      }

      catalog = first.replayed(events)
      expect served_catalog() == catalog

      shown = model_lines(events, writes, who, catalog.in_scope(keys[who]))
      query = if step % 2 == 0 and not shown.is_empty() { "style=s" } else { "" }
      expect listed(issued[who].client, query, limit: 1 + step % 7) == shown
      if 0 < shown.size < model_lines(events, writes, who, model.paths).size { partial += 1 }
    }

    for who, key in issued {
      expect recorded("key={key.id}", limit: 7) == model_lines(events, writes, who, model.paths)
    }
  })

  (effective, partial)
}

test "a revoked key's work can be previewed and undone, a style at a time or all at once" {
  with_server(() => {
    (a, _) = add_runner_and_tote()
    make_three_edits(a)
    _ = manager().delete("/keys/{a.id}")
    before = stored()
    expect manager().post("/undo?preview=true", undo_of(a)).body
      == `{"saved":false,"changed":["runner","runner/blue","runner/red","runner/red/38","tote"],"keys":[],"undone":3}`
    expect stored() == before

    expect undo(a, ["tote", "tote"]).body
      == `{"saved":true,"changed":["tote"],"keys":[],"undone":1}`
    expect description("tote") == "Bag" and description("runner") == "New"
    first_mark = manager().get("/edits").json_at("writes.0.undone")
    wait(1h)
    expect undo(a).int_at("undone") == 2
    expect setting("runner/red/38", "description") == "Old from style"
    expect undo(a).body == `{"saved":true,"changed":[],"keys":[],"undone":0}`
    kill()
    start([])
    expect recorded() == [
      `tote description: "Bag" to null, undone by mia`,
      `runner/red description: null to "Red", undone by mia`,
      `runner description: "Old" to "New", undone by mia`,
    ]

    expect manager().get("/edits").json_at("writes.0.undone") == first_mark
    expect manager().get("/edits").text_at("writes.1.undone.at").starts_with("2027-03-01T10:")
    expect manager().get("/keys/{a.id}").text_at("status") == "revoked"
  })
}

test "keys that wrote over each other can be undone in either order" {
  with_server(() => {
    (a, b) = add_runner_and_tote()
    save_change(a.client, "description", "One", "runner")
    save_change(b.client, "description", "Two", "runner")
    save_change(a.client, "description", "Three", "runner")
    if each(true, false) {
      expect undo(a).int_at("undone") == 2 and description("runner") == "Two"
      _ = undo(b)
    } else {
      expect undo(b).body == `{"saved":true,"changed":[],"keys":[],"undone":1}`
      _ = undo(a)
    }

    expect description("runner") == "Old"
  })
}

test "a manager keeps a key's text by setting it again" {
  with_server(() => {
    (a, _) = add_runner_and_tote()
    for style in ["runner", "tote"] { save_change(a.client, "description", "New", style) }
    save_change(manager(), "description", "New", "tote")
    expect recorded()[0] == `tote description: "New" to "New"`
    _ = undo(a)
    expect description("runner") == "Old" and description("tote") == "New"
  })
}

test "a holder's second key keeps a text through an undo of the first" {
  with_server(() => {
    first = issue_then_add_tote()
    second = issue("agency", ["description"], spring_things)
    for key in [first, second] { save_change(key.client, "description", "New", "tote") }
    expect undo(first).body == `{"saved":true,"changed":[],"keys":[],"undone":1}`
    expect description("tote") == "New"
    expect undo(second).body == `{"saved":true,"changed":["tote"],"keys":[],"undone":1}`
    expect description("tote") == "Bag"
  })
}

test "an undo is one change, in its reply and in the history" {
  with_server(() => {
    (a, _) = add_runner_and_tote()
    _ = issue("shop", ["price"], [condition("badge", "one_of", ["new"])])
    for item in ["tote", "runner/red"] { _ = send_change(a.client, "badge", "new", item) }
    earlier = shifts_in(manager().get("/history"), "history")
    lost: List<Text> = [`shop +[] -["runner/red","runner/red/38","tote"]`]
    expect shifts_in(undo(a)) == lost
    history = manager().get("/history")
    expect shifts_in(history, "history") == lost + earlier
    expect history.text_at("history.0.by.manager") == "mia"
  })
}

test "a live key goes on after an undo, and a repeat of that leaves its later work alone" {
  with_server(() => {
    (a, _) = add_runner_and_tote()
    save_change(a.client, "description", "One", "tote")
    once = manager().with_header("idempotency-key", "once")
    first = once.post("/undo", undo_of(a))
    save_change(a.client, "description", "Two", "tote")
    expect once.post("/undo", undo_of(a)).body == first.body
    expect recorded()
      == [`tote description: "Bag" to "Two"`, `tote description: "Bag" to "One", undone by mia`]

    first_mark = manager().get("/edits").json_at("writes.1.undone")
    wait(24h * 31)
    expect undo(a).int_at("undone") == 1 and description("tote") == "Bag"
    expect manager().get("/edits").json_at("writes.1.undone") == first_mark
    expect manager().get("/edits").json_at("writes.0.undone") != first_mark
    expect manager().get("/keys/{a.id}").text_at("status") == "expired"
  })
}

test "an undo needs a key that was issued, and 1 to 1,000 styles that are known if it names any" {
  with_server(() => {
    (a, b) = add_runner_and_tote()
    make_three_edits(a)
    before = stored()
    expect a.client.post("/undo", undo_of(a)).status() == 403
    for id in ["", "0".repeat(32), "mia"] { expect undo(Issued { ..a, id }).status() == 404 }
    expect undo(a, ["tote", "toet"]).status() == 404
    for styles in ["[]", "null", `["tote/tan"]`, json.encode(List.filled(1_001, Text("tote")))] {
      expect manager().post("/undo", "\{\"key\":\"{a.id}\",\"styles\":{styles}}").status() == 400
    }

    expect undo(b, List.filled(1_000, Text("tote"))).int_at("undone") == 0
    expect stored() == before
  })
}

test "an undo that would leave an item too large is refused as a whole" {
  with_server(() => {
    (a, _) = add_runner_and_tote()
    save_change(manager(), "description", "x".repeat(10_000), "tote")
    save_change(a.client, "description", none, "tote")
    save_change(a.client, "description", "New", "runner")
    _ = send_change(manager(), "care", "y".repeat(10_000), "tote")
    before = stored()
    reply = manager().post(each("/undo", "/undo?preview=true"), undo_of(a))
    expect reply.status() == 422 and reply.text_at("error") == "item_too_large"
    expect reply.text_at("message").contains("tote")
    expect stored() == before and description("runner") == "New"

    _ = send_change(manager(), "care", none, "tote")
    expect undo(a).int_at("undone") == 2 and description("tote").size == 10_000
  })
}

test "an undo can't give an item a 51st field, but can swap one for another" {
  with_server(() => {
    (a, b) = add_runner_and_tote()
    others = List.filled_by(48, at => change("field{at}", "", ["tote"]))
    expect manager().post("/edits", edit_of(others)).status() == 200
    save_change(a.client, "description", none, "tote")
    is_swap = each(true, false)
    _ = send_change(if is_swap { a.client } else { b.client }, "badge", "new", "tote")
    expect undo(a).status() == if is_swap { 200 } else { 422 }
  })
}

test "an undo covers styles that now have at most 25,000 items, where it has writes to mark" {
  set_time_limit(120s)
  with_server(() => {
    (a, _) = add_runner_and_tote()
    large = List.filled_by(25, at => "large{at}")
    for style in large {
      add_thousand_items(style)
      save_change(a.client, "description", "New", "{style}/1")
    }

    expect manager().post("/undo?preview=true", undo_of(a)).int_at("undone") == 25

    // This is refused for its size first, though it would also overfill an item.
    _ = add_items(`{"id":"bag","fields":{"season":"spring","description":"Bag"}}`)
    save_change(a.client, "description", none, "bag")
    _ = send_change(manager(), "care", "x".repeat(16_378), "bag")
    before = stored()
    reply = manager().post(each("/undo", "/undo?preview=true"), undo_of(a))
    expect reply.status() == 422 and reply.text_at("error") == "undo_too_large"
    expect stored() == before

    _ = send_change(manager(), "care", none, "bag")
    expect undo(a, ["bag"]).int_at("undone") == 1
    save_change(a.client, "description", "New", "tote")
    _ = manager().delete("/items/tote")
    expect undo(a, large + ["bag", "runner", "tote"]).int_at("undone") == 26
  })
}

test "writes from before an item was removed never reach a new one with its id" {
  with_server(() => {
    (a, b) = add_runner_and_tote()
    save_change(a.client, "description", "Blue", "runner/blue")
    if each(true, false) {
      _ = manager().delete("/items/runner/blue")
    } else {
      _ = manager().delete("/items/runner")
      _ = add_items(`{"id":"runner","fields":{"season":"spring"}}`)
    }

    _ = add_items(`{"id":"runner/blue","fields":{"description":"Fresh"}}`)
    save_change(b.client, "description", "Later", "runner/blue")
    _ = undo(b)
    expect description("runner/blue") == "Fresh"
    expect undo(a).body == `{"saved":true,"changed":[],"keys":[],"undone":1}`
    expect recorded("key={a.id}") == [`runner/blue description: null to "Blue", undone by mia`]
  })
}

test "an undo never brings an item back, and a previewed removal doesn't hinder it" {
  with_server(() => {
    (a, _) = add_runner_and_tote()
    make_three_edits(a)
    for path in ["tote", "runner/red", "runner?preview=true"] {
      _ = manager().delete("/items/{path}")
    }

    expect undo(a, ["tote"]).body == `{"saved":true,"changed":[],"keys":[],"undone":1}`
    expect undo(a).int_at("undone") == 2 and description("runner") == "Old"
    expect ids_in(manager().get("/items")) == ["runner", "runner/blue"]
  })
}

test "whatever fails, an undo of several styles is saved whole or not at all, and once" {
  with_server(() => {
    (a, _) = add_runner_and_tote()
    _ = issue("shop", ["price"], [condition("description", "one_of", ["Old", "Bag"])])
    make_three_edits(a)
    before = stored()
    once = manager().with_header("idempotency-key", "once")
    first = simulate(() => once.post("/undo", undo_of(a)))
    between = stored()
    expect once.post("/undo", undo_of(a)).int_at("undone") == 3
    expect between == stored() or (between == before and first.end is not :status(200))
    expect description("runner/red") == "Old" and description("tote") == "Bag"
    expect recorded().count(line => line.ends_with("undone by mia")) == 3
    expect shifts_in(manager().get("/history"), "history") == [
      `shop +["runner","runner/blue","runner/red","runner/red/38","tote"] -[]`,
      `shop +[] -["tote"]`,
      `shop +[] -["runner","runner/blue","runner/red","runner/red/38"]`,
    ]
  })
}

test "an edit that races with two undos is undone once or left standing" {
  with_server(() => {
    (a, b) = add_runner_and_tote()
    save_change(b.client, "description", "One", "tote")
    save_change(a.client, "description", "Two", "tote")
    counts = simulate(only: [], () => tasks.map_index(4, at => match at {
      0 => {
        save_change(a.client, "description", "Three", "tote")
        0
      }
      1 => undo(b).int_at("undone")
      else => undo(a).int_at("undone")
    }))

    is_left = not recorded()[0].ends_with("undone by mia")
    expect counts.sum() == if is_left { 2 } else { 3 }
    expect description("tote") == if is_left { "Three" } else { "Bag" }
  })
}

test "after any undos, items are as if the undone writes had never been made" {
  set_time_limit(120s)
  with_server(() => {
    counts = List.filled_by(60, seed => compare_undos_with_model(seed))
    expect counts.sum(((effective, _)) => effective) >= 100
    expect counts.sum(((_, partial)) => partial) >= 100
  })
}
