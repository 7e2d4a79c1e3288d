// These tests run the real server on a simulated network, disk and clock.
import json
import random
import tasks
import server/scenarios { Reply, TestClient, anonymous, kill, power_loss, start, wait }
import server/two_worlds
import ./model
import ./scenes/helpers {
  Issued, add_items, add_runner, add_runner_and_tote, add_thousand_items, all_shoes, ask_for_key,
  autumn_things, change, condition, edit_of, ids_in, issue, listed, make_three_edits, manager,
  manager_token, recorded, red_things, refused, save_change, send_change, setting, shifts_in,
  spring_shoes, stored, undo, undo_of,
}
import ./scenes/model_helpers {
  model_edit, model_shifts, with_model, with_model_items, with_model_keys,
}

with scenarios

pub fn with_server(scene: fn()) {
  scenarios.run(main, settings: ["MANAGER_TOKENS=mia:{manager_token}"], scene)
}

test "a holder sees only the items in scope" {
  with_server(() => {
    add_runner()
    key = issue("agency", ["description"], spring_shoes)
    in_scope: List<Text> = ["runner", "runner/red", "runner/red/38", "runner/red/39"]
    expect ids_in(key.client.get("/items")) == in_scope
    expect ids_in(manager().get("/items?key={key.id}")) == in_scope
    expect key.client.get("/items?key={key.id}").status() == 403
    expect key.client.get("/items/runner/red/38").text_at("fields.price.value") == "90"

    hidden = key.client.get("/items/runner/moss")
    expect hidden.status() == 404 and hidden.body == key.client.get("/items/runner/blue").body
  })
}

test "a holder can't test a guess at a hidden value, or inherit one" {
  with_server(() => {
    add_runner()
    _ = send_change(manager(), "description", "Bright", "runner/red")
    key = issue("mill", ["description"], red_things)
    right = refused(key, [change("description", "Light", ["runner"])])
    expect right.body == refused(key, [change("description", "Heavy", ["runner"])]).body
    _ = refused(key, [change("description", none, ["runner/red"])])
    expect send_change(key.client, "description", none, "runner/red/39").status() == 200
  })
}

test "a hidden item is refused just as one that doesn't exist" {
  with_server(() => {
    add_runner()
    key = issue("agency", ["description"], spring_shoes)
    hidden = refused(key, [change("description", "Soft", ["runner/moss"])])
    expect hidden.body
      == refused(key, [change("description", "Soft", [each("runner/blue", "boot")])]).body
  })
}

test "a manager is shown which live keys gain and lose items" {
  with_server(() => {
    add_runner()
    _ = issue("agency", ["description"], spring_shoes)
    _ = issue("mill", ["price"], autumn_things)
    _ = issue("unmoved", ["price"], red_things)
    _ = manager().delete("/keys/{issue("gone", ["price"], spring_shoes).id}")
    expect shifts_in(send_change(manager(), "season", none, "runner/moss")) == [
      `agency +["runner/moss","runner/moss/38"] -[]`,
      `mill +[] -["runner/moss","runner/moss/38"]`,
    ]

    expect shifts_in(add_items(`{"id":"runner/moss/39"}`)) == [`agency +["runner/moss/39"] -[]`]
    expect shifts_in(manager().delete("/items/runner/moss/38"))
      == [`agency +[] -["runner/moss/38"]`]
    wait(24h * 31)
    expect shifts_in(manager().delete("/items/runner")).is_empty()
  })
}

test "each shift is under its own key, though they have one holder and expire in another order" {
  with_server(() => {
    add_runner()
    unmoved = ask_for_key("agency", ["price"], red_things, "2027-03-02T00:00:00Z")
    gains = ask_for_key("agency", ["price"], spring_shoes, "9999-01-01T00:00:00Z")
    loses = ask_for_key("agency", ["price"], autumn_things, "2027-03-03T00:00:00Z")
    report = send_change(manager(), "season", "spring", "runner/moss/38")
    expect shifts_in(report) == [`agency +[] -["runner/moss/38"]`, `agency +["runner/moss/38"] -[]`]
    expect report.text_at("keys.0.key") == loses.text_at("id")
    expect report.text_at("keys.1.key") == gains.text_at("id")
    expect not report.contains(unmoved.text_at("id"))
  })
}

test "a holder isn't told about other keys" {
  with_server(() => {
    add_runner()
    key = issue("agency", ["season"], all_shoes)
    _ = issue("mill", ["price"], autumn_things)
    edited = send_change(key.client, "season", "autumn", "runner/red/38")
    expect edited.body == `{"saved":true,"changed":["runner/red/38"]}`
  })
}

test "the history shows who moved items between keys, newest first" {
  with_server(() => {
    add_runner()
    agency = issue("agency", ["season"], all_shoes)
    mill = issue("mill", ["price"], autumn_things)
    _ = send_change(agency.client, "season", "autumn", "runner/red/38")
    _ = manager().delete("/items/runner?preview=true")
    _ = send_change(manager(), "category", "boots", "runner/red/39")
    power_loss()
    start([])

    newest = manager().get("/history?limit=1")
    expect shifts_in(newest, "history") == [`agency +[] -["runner/red/39"]`]
    expect newest.text_at("history.0.by.manager") == "mia"
    older = manager().get("/history?after={newest.text_at("next")}")
    expect shifts_in(older, "history") == [`mill +["runner/red/38"] -[]`]
    expect older.text_at("history.0.by.key") == agency.id
    expect manager().get("/history?key={mill.id}").body == older.body
    expect mill.client.get("/history").status() == 403
  })
}

// The two styles look the same through a key for red things, and differ in all that's hidden.
test "a holder can't tell two catalogs apart by what's outside their key" {
  with_server(() => {
    red = `{"id":"boot/red","fields":{"color":"red","description":"Tall","season":"spring"}},{"id":"boot/red/1"}`
    one = `{"id":"boot"},` + red + `,{"id":"boot/red/2","fields":{"color":"pink"}}`
    other = `{"id":"boot","fields":{"season":"autumn"}},{"id":"boot/tan"},`
      + red
      + `,{"id":"boot/red/3","fields":{"color":"rose"}}`
    key = issue("mill", ["description", "season"], red_things)
    target = each("boot", "boot/red", "boot/tan", "boot/red/2")
    value: Str? = each(some("Short"), none)
    replies = [one, other].map(items => {
      _ = manager().delete("/items/boot")
      expect add_items(items).status() == 201
      (key.client.get("/items").body, refused(key, [change("description", value, [target])]).body)
    })

    expect replies[0] == replies[1]
  })
}

// The holder calls every route, in one world that has the hidden items and one that doesn't.
test "no route shows a holder that a hidden item exists" {
  (items, hidden) = each(
    (`{"id":"clog","fields":{"season":"spring"}},{"id":"clog/oak"}`, "clog"),
    (`{"id":"runner/blue","fields":{"season":"winter"}},{"id":"runner/blue/38"}`, "runner/blue/38"),
    (`{"id":"runner/red/37","fields":{"season":"winter","description":"Lined"}}`, "runner/red/37"),
  )

  two_worlds.run(with_server, worlds => {
    add_runner()
    key = issue("agency", ["description"], spring_shoes)
    _ = issue("mill", ["price"], all_shoes)
    _ = worlds.secretly(
      owner: manager(),
      outsiders: [key.client, anonymous()],
      () => add_items(items),
    )
    for target in [hidden, "runner", "runner/red"] {
      _ = send_change(key.client, "description", "Soft", target)
      _ = send_change(key.client, "description", none, target)
    }

    worlds.also_get(["/items/{hidden}", "/items?limit=1&after={hidden}", "/items?limit=4"])
    worlds.also_get(["/edits?limit=1", "/edits?style=clog", "/edits?style=runner"])
  })
}

// What a holder is sent when they read each item and page, and when they preview each edit.
fn replies_from(
  catalog: model.Catalog,
  client: TestClient,
  edits: [List<model.Change>],
) -> (List<Text>, List<Reply>) {
  reads = model.paths.flat_map(path => ["/items/{path}", "/items?limit=2&after={path}"])
  with_model_items(catalog, () => {
    bodies = (reads + ["/items?limit=1"]).map(path => client.get(path).body)
    (bodies, edits.map(changes => client.post("/edits?preview=true", model_edit(changes))))
  })
}

// Returns how each edit ended, if the two catalogs differ.
fn compare_twins(seed: Int) -> List<Text> {
  var rng = random.new(u64(seed)), endings = List<Text>()
  catalog = model.random_catalog(edit rng)
  keys = ["agency", "agency"].map(holder => model.random_key(edit rng, holder))
  twin = model.random_twin(edit rng, catalog, keys[0])
  if twin == catalog or catalog.in_scope(keys[0]).is_empty() { return [] }

  edits = List.filled_by(20, _ => model.random_edit(edit rng))
  ((reads, previews), (twin_reads, twin_previews)) = with_model_keys(keys, issued => {
    (replies_from(catalog, issued[0].client, edits), replies_from(twin, issued[0].client, edits))
  })

  expect reads == twin_reads
  for at, changes in edits {
    (one, other) = (previews[at], twin_previews[at])
    if one.status() == 403 and other.status() == 403 and one.body != other.body {
      expect one.text_at("error") == other.text_at("error")
      expect one.text_at("message") == other.text_at("message")
      tries = model.single_changes().map(single => List.filled(1, single))
        + [catalog, twin].map(either => either.offer(keys[0], keys, changes))
      expect tries.any(tried => {
        catalog.accepts(keys[0], keys, tried) != twin.accepts(keys[0], keys, tried)
      })

      endings.push("offers differ")
    } else if one.status() == other.status() {
      expect one.body == other.body
      endings.push(
        if one.status() == 200 {
          "accepted"
        } else if one.json_at("offer") == "null" {
          "refused"
        } else {
          "offer"
        }
      )
    } else {
      // NOTES.md allows this leak.
      expect [one.status(), other.status()].sorted() == [200, 403]
      refuser = if one.status() == 403 { catalog } else { twin }
      expect refuser.reaches_hidden_item(keys[0], changes)
      endings.push("differs")
    }
  }

  endings
}

test "random catalogs that look alike to a holder give them the same replies" {
  set_time_limit(120s)
  with_server(() => {
    var endings = List<Text>()
    for seed in 0..300 { endings.append(compare_twins(seed)) }
    for ending in ["accepted", "refused", "offer", "offers differ", "differs"] {
      expect endings.count(other => other == ending) >= 10
    }
  })
}

data Moved is json.Json { key: Text, gained: List<Text>, lost: List<Text> }

fn moves_in(reply: Reply, list: Str) -> List<Moved> {
  json.decode<List<Moved>>(reply.json_at(list))
}

// Adds, removes or edits an item as a manager. Returns the reply and the new catalog.
fn change_as_manager(edit rng: random.Rng, catalog: model.Catalog) -> (Reply, model.Catalog) {
  path = model.pick(edit rng, model.paths[1..])
  if catalog.adding(path) is some(added) {
    return (add_items(json.object().put("id", path).finish()), added)
  }

  if not catalog.absent.has(path) and rng.below(4) == 0 {
    return (manager().delete("/items/{path}"), catalog.without(path))
  }

  field = model.pick(edit rng, model.fields)
  value = model.pick(edit rng, model.values)
  target = model.pick(edit rng, catalog.present())
  (
    send_change(manager(), field, value, target),
    catalog.edited([model.Change { field, value, paths: [target] }]),
  )
}

// Managers and holders make random changes while keys are revoked. Returns how many shifts the
// holders made.
fn compare_history_with_model(seed: Int) -> Int {
  var rng = random.new(u64(seed)), history = List<Moved>(), by_holders = 0
  first = model.random_catalog(edit rng)
  keys = ["agency", "mill", "agency", "mill"].map(holder => model.random_key(edit rng, holder))
  with_model(first, keys, issued => {
    var catalog = copy first
    var live: List<Size> = [0, 1, 2, 3]
    for step in 1..=30 {
      if step % 12 == 0 {
        _ = manager().delete("/keys/{issued[live.remove(rng.below(live.size))].id}")
      }

      before = copy catalog
      var report: Reply? = none
      if rng.below(3) == 0 {
        (reply, after) = change_as_manager(edit rng, catalog)
        report = reply
        catalog = after
      } else {
        (who, changes) = (live[rng.below(live.size)], model.random_edit(edit rng))
        is_accepted = catalog.accepts(keys[who], live.map(at => keys[at]), changes)
        expect issued[who].client.post("/edits", model_edit(changes)).status()
          == if is_accepted { 200 } else { 403 }
        if is_accepted { catalog = catalog.edited(changes) }
      }

      moves = live
        .map(at => Moved {
          key: issued[at].id,
          gained: model.gained(keys[at], before, catalog),
          lost: model.gained(keys[at], catalog, before),
        })
        .filter(moved => not (moved.gained.is_empty() and moved.lost.is_empty()))
      if report is some(reply) {
        expect moves_in(reply, "keys") == moves
      } else {
        by_holders += moves.size
      }

      history.append(moves)
    }

    for key in issued {
      expect moves_in(manager().get("/history?key={key.id}"), "history")
        == history.filter(moved => moved.key == key.id).reversed()
    }
  })

  by_holders
}

test "reports and the history agree with the model, key by key" {
  set_time_limit(120s)
  with_server(() => {
    var by_holders = 0
    for seed in 0..100 { by_holders += compare_history_with_model(seed) }
    expect by_holders >= 20
  })
}

fn description(id: Str) -> Text {
  manager().get("/items/{id}").text_at("fields.description.value")
}

test "a revoked key's work can be previewed and undone, a style at a time or all at once" {
  with_server(() => {
    (a, _) = add_runner_and_tote()
    make_three_edits(a)
    _ = manager().delete("/keys/{a.id}")
    before = stored()
    expect manager().post("/undo?preview=true", undo_of(a)).body
      == `{"saved":false,"changed":["runner","runner/blue","runner/red","runner/red/38","tote"],"keys":[],"undone":3}`
    expect stored() == before

    expect undo(a, ["tote", "tote"]).body
      == `{"saved":true,"changed":["tote"],"keys":[],"undone":1}`
    expect description("tote") == "Bag" and description("runner") == "New"
    first_mark = manager().get("/edits").json_at("writes.0.undone")
    wait(1h)
    expect undo(a).int_at("undone") == 2
    expect setting("runner/red/38", "description") == "Old from style"
    expect undo(a).body == `{"saved":true,"changed":[],"keys":[],"undone":0}`
    kill()
    start([])
    expect recorded() == [
      `tote description: "Bag" to null, undone by mia`,
      `runner/red description: null to "Red", undone by mia`,
      `runner description: "Old" to "New", undone by mia`,
    ]

    expect manager().get("/edits").json_at("writes.0.undone") == first_mark
    expect manager().get("/edits").text_at("writes.1.undone.at").starts_with("2027-03-01T10:")
    expect manager().get("/keys/{a.id}").text_at("status") == "revoked"
  })
}

test "keys that wrote over each other can be undone in either order" {
  with_server(() => {
    (a, b) = add_runner_and_tote()
    save_change(a.client, "description", "One", "runner")
    save_change(b.client, "description", "Two", "runner")
    save_change(a.client, "description", "Three", "runner")
    if each(true, false) {
      expect undo(a).int_at("undone") == 2 and description("runner") == "Two"
      _ = undo(b)
    } else {
      expect undo(b).body == `{"saved":true,"changed":[],"keys":[],"undone":1}`
      _ = undo(a)
    }

    expect description("runner") == "Old"
  })
}

test "a manager keeps a key's text by setting it again" {
  with_server(() => {
    (a, _) = add_runner_and_tote()
    for style in ["runner", "tote"] { save_change(a.client, "description", "New", style) }
    save_change(manager(), "description", "New", "tote")
    expect recorded()[0] == `tote description: "New" to "New"`
    _ = undo(a)
    expect description("runner") == "Old" and description("tote") == "New"
  })
}

test "an undo is one change, in its reply and in the history" {
  with_server(() => {
    (a, _) = add_runner_and_tote()
    _ = issue("shop", ["price"], [condition("badge", "one_of", ["new"])])
    for item in ["tote", "runner/red"] { _ = send_change(a.client, "badge", "new", item) }
    earlier = shifts_in(manager().get("/history"), "history")
    lost: List<Text> = [`shop +[] -["runner/red","runner/red/38","tote"]`]
    expect shifts_in(undo(a)) == lost
    history = manager().get("/history")
    expect shifts_in(history, "history") == lost + earlier
    expect history.text_at("history.0.by.manager") == "mia"
  })
}

test "an undo that would leave an item too large is refused as a whole" {
  with_server(() => {
    (a, _) = add_runner_and_tote()
    save_change(manager(), "description", "x".repeat(10_000), "tote")
    save_change(a.client, "description", none, "tote")
    save_change(a.client, "description", "New", "runner")
    _ = send_change(manager(), "care", "y".repeat(10_000), "tote")
    before = stored()
    reply = manager().post(each("/undo", "/undo?preview=true"), undo_of(a))
    expect reply.status() == 422 and reply.text_at("error") == "item_too_large"
    expect reply.text_at("message").contains("tote")
    expect stored() == before and description("runner") == "New"

    _ = send_change(manager(), "care", none, "tote")
    expect undo(a).int_at("undone") == 2 and description("tote").size == 10_000
  })
}

test "an undo can't give an item a 51st field, but can swap one for another" {
  with_server(() => {
    (a, b) = add_runner_and_tote()
    others = List.filled_by(48, at => change("field{at}", "", ["tote"]))
    expect manager().post("/edits", edit_of(others)).status() == 200
    save_change(a.client, "description", none, "tote")
    is_swap = each(true, false)
    _ = send_change(if is_swap { a.client } else { b.client }, "badge", "new", "tote")
    expect undo(a).status() == if is_swap { 200 } else { 422 }
  })
}

test "a live key goes on after an undo, and a repeat of that leaves its later work alone" {
  with_server(() => {
    (a, _) = add_runner_and_tote()
    save_change(a.client, "description", "One", "tote")
    once = manager().with_header("idempotency-key", "once")
    first = once.post("/undo", undo_of(a))
    save_change(a.client, "description", "Two", "tote")
    expect once.post("/undo", undo_of(a)).body == first.body
    expect recorded()
      == [`tote description: "Bag" to "Two"`, `tote description: "Bag" to "One", undone by mia`]

    first_mark = manager().get("/edits").json_at("writes.1.undone")
    wait(24h * 31)
    expect undo(a).int_at("undone") == 1 and description("tote") == "Bag"
    expect manager().get("/edits").json_at("writes.1.undone") == first_mark
    expect manager().get("/edits").json_at("writes.0.undone") != first_mark
    expect manager().get("/keys/{a.id}").text_at("status") == "expired"
  })
}

test "an undo needs a key that was issued, and 1 to 1,000 styles that are known if it names any" {
  with_server(() => {
    (a, b) = add_runner_and_tote()
    make_three_edits(a)
    before = stored()
    expect a.client.post("/undo", undo_of(a)).status() == 403
    for id in ["", "0".repeat(32), "mia"] { expect undo(Issued { ..a, id }).status() == 404 }
    expect undo(a, ["tote", "toet"]).status() == 404
    for styles in ["[]", "null", `["tote/tan"]`, json.encode(List.filled(1_001, Text("tote")))] {
      expect manager().post("/undo", "\{\"key\":\"{a.id}\",\"styles\":{styles}}").status() == 400
    }

    expect undo(b, List.filled(1_000, Text("tote"))).int_at("undone") == 0
    expect stored() == before
  })
}

test "writes from before an item was removed never reach a new one with its id" {
  with_server(() => {
    (a, b) = add_runner_and_tote()
    save_change(a.client, "description", "Blue", "runner/blue")
    if each(true, false) {
      _ = manager().delete("/items/runner/blue")
    } else {
      _ = manager().delete("/items/runner")
      _ = add_items(`{"id":"runner","fields":{"season":"spring"}}`)
    }

    _ = add_items(`{"id":"runner/blue","fields":{"description":"Fresh"}}`)
    save_change(b.client, "description", "Later", "runner/blue")
    _ = undo(b)
    expect description("runner/blue") == "Fresh"
    expect undo(a).body == `{"saved":true,"changed":[],"keys":[],"undone":1}`
    expect recorded("key={a.id}") == [`runner/blue description: null to "Blue", undone by mia`]
  })
}

test "an undo never brings an item back, and a previewed removal doesn't hinder it" {
  with_server(() => {
    (a, _) = add_runner_and_tote()
    make_three_edits(a)
    for path in ["tote", "runner/red", "runner?preview=true"] {
      _ = manager().delete("/items/{path}")
    }

    expect undo(a, ["tote"]).body == `{"saved":true,"changed":[],"keys":[],"undone":1}`
    expect undo(a).int_at("undone") == 2 and description("runner") == "Old"
    expect ids_in(manager().get("/items")) == ["runner", "runner/blue"]
  })
}

test "an undo covers styles that now have at most 25,000 items, where it has writes to mark" {
  set_time_limit(120s)
  with_server(() => {
    (a, _) = add_runner_and_tote()
    large = List.filled_by(25, at => "large{at}")
    for style in large {
      add_thousand_items(style)
      save_change(a.client, "description", "New", "{style}/1")
    }

    expect manager().post("/undo?preview=true", undo_of(a)).int_at("undone") == 25

    // This is refused for its size first, though it would also overfill an item.
    _ = add_items(`{"id":"bag","fields":{"season":"spring","description":"Bag"}}`)
    save_change(a.client, "description", none, "bag")
    _ = send_change(manager(), "care", "x".repeat(16_378), "bag")
    before = stored()
    reply = manager().post(each("/undo", "/undo?preview=true"), undo_of(a))
    expect reply.status() == 422 and reply.text_at("error") == "undo_too_large"
    expect stored() == before

    _ = send_change(manager(), "care", none, "bag")
    expect undo(a, ["bag"]).int_at("undone") == 1
    save_change(a.client, "description", "New", "tote")
    _ = manager().delete("/items/tote")
    expect undo(a, large + ["bag", "runner", "tote"]).int_at("undone") == 26
  })
}

test "whatever fails, an undo of several styles is saved whole or not at all, and once" {
  with_server(() => {
    (a, _) = add_runner_and_tote()
    _ = issue("shop", ["price"], [condition("description", "one_of", ["Old", "Bag"])])
    make_three_edits(a)
    before = stored()
    once = manager().with_header("idempotency-key", "once")
    first = simulate(() => once.post("/undo", undo_of(a)))
    between = stored()
    expect once.post("/undo", undo_of(a)).int_at("undone") == 3
    expect between == stored() or (between == before and first.end is not :status(200))
    expect description("runner/red") == "Old" and description("tote") == "Bag"
    expect recorded().count(line => line.ends_with("undone by mia")) == 3
    expect shifts_in(manager().get("/history"), "history") == [
      `shop +["runner","runner/blue","runner/red","runner/red/38","tote"] -[]`,
      `shop +[] -["tote"]`,
      `shop +[] -["runner","runner/blue","runner/red","runner/red/38"]`,
    ]
  })
}

test "an edit that races with two undos is undone once or left standing" {
  with_server(() => {
    (a, b) = add_runner_and_tote()
    save_change(b.client, "description", "One", "tote")
    save_change(a.client, "description", "Two", "tote")
    counts = simulate(only: [], () => tasks.map_index(4, at => match at {
      0 => {
        save_change(a.client, "description", "Three", "tote")
        0
      }
      1 => undo(b).int_at("undone")
      else => undo(a).int_at("undone")
    }))

    is_left = not recorded()[0].ends_with("undone by mia")
    expect counts.sum() == if is_left { 2 } else { 3 }
    expect description("tote") == if is_left { "Three" } else { "Bag" }
  })
}

data Shown { value: Text, from: Text }
data ShownItem is json.Json { id: Text, fields: Map<Text, Shown> }

// The catalog that the server has, with each item's own values.
fn served_catalog() -> model.Catalog {
  var catalog = model.Catalog { absent: Set.of(model.paths) }
  for item in json.decode<List<ShownItem>>(manager().get("/items").json_at("items")) {
    catalog.absent.swap_remove(item.id)
    for field, shown in item.fields {
      if shown.from == ["style", "color", "size"][item.id.count("/")] {
        catalog.own[(item.id, field)] = shown.value
      }
    }
  }

  catalog
}

// Adds an item that's missing, or else removes one.
fn remove_or_add(edit rng: random.Rng, catalog: model.Catalog) -> model.Event {
  added = model.paths.first_where(path => catalog.adding(path) is not none) else {
    path = model.pick(edit rng, model.paths)
    expect manager().delete("/items/{path}").status() == 200
    return :removed(path)
  }

  (field, value) = (model.pick(edit rng, model.fields), model.pick(edit rng, model.values))
  item = json.object().put("id", added).object("fields", json.object().put(field, value))
  expect add_items(item.finish()).status() == 201
  :added(added, model.Change { field, value, paths: [added] })
}

fn line_of(write: model.Write, is_undone: Bool) -> Text {
  was = write.was.map(text => json.quote(text)) else "null"
  now = write.now.map(text => json.quote(text)) else "null"
  "{write.item} {write.field}: {was} to {now}{if is_undone { ", undone by mia" } else { "" }}"
}

// The lines for a key's writes on these items, the newest edit's first. Each edit's writes come
// with its position among the events.
fn model_lines(
  events: [model.Event],
  writes: [(Size, List<model.Write>)],
  who: Int,
  items: [Text],
) -> List<Text> {
  writes.reversed().flat_map(((at, named)) => {
    :edited(made) = events[at] else panic("only an edit has writes")
    if made.by != who { return [] }
    named.filter(write => items.has(write.item)).map(write => line_of(write, made.is_undone))
  })
}

// Mixes random edits, removals, additions and undos. Returns how many undos changed an item, and
// how many of the holders' lists had some of their writes but not all.
fn compare_undos_with_model(seed: Int) -> (Int, Int) {
  var rng = random.new(u64(seed)), events = List<model.Event>(), effective = 0, partial = 0
  var writes = List<(Size, List<model.Write>)>()
  first = model.random_catalog(edit rng)
  keys = ["agency", "mill", "shop"].map(holder => model.Key {
    holder,
    fields: model.fields,
    tests: [
      model.Test { field: model.pick(edit rng, model.fields), is_wanted: false, values: ["z"] },
    ],
  })

  with_model(first, keys, issued => {
    for step in 0..80 {
      before = first.replayed(events)
      who = rng.below(keys.size)
      kind = rng.below(12)
      if kind == 0 or (kind < 4 and not before.absent.is_empty()) {
        events.push(remove_or_add(edit rng, before))
      } else if kind == 11 {
        reply = undo(issued[who])
        expect reply.int_at("undone") == model.undo(edit events, who)
        after = first.replayed(events)
        expect reply.json_at("changed") == json.encode(model.changed(before, after))
        expect shifts_in(reply) == model_shifts(keys, before, after)
        if before != after { effective += 1 }
      } else {
        changes = model.random_edit(edit rng)
        client = if kind == 10 { manager() } else { issued[who].client }
        if client.post("/edits", model_edit(changes)).status() == 200 {
          writes.push((events.size, before.writes_of(changes)))
          events.push(:edited(model.Edited { by: if kind == 10 { none } else { who }, changes }))
        }
      }

      catalog = first.replayed(events)
      expect served_catalog() == catalog

      shown = model_lines(events, writes, who, catalog.in_scope(keys[who]))
      query = if step % 2 == 0 and not shown.is_empty() { "style=s" } else { "" }
      expect listed(issued[who].client, query, limit: 1 + step % 7) == shown
      if 0 < shown.size < model_lines(events, writes, who, model.paths).size { partial += 1 }
    }

    for who, key in issued {
      expect recorded("key={key.id}", limit: 7) == model_lines(events, writes, who, model.paths)
    }
  })

  (effective, partial)
}

test "after any undos, items are as if the undone writes had never been made" {
  set_time_limit(120s)
  with_server(() => {
    counts = List.filled_by(60, seed => compare_undos_with_model(seed))
    expect counts.sum(((effective, _)) => effective) >= 100
    expect counts.sum(((_, partial)) => partial) >= 100
  })
}
