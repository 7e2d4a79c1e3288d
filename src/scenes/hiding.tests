// What a holder is shown, and what they can't learn of the items outside their key.
import random
import server/scenarios { Reply, TestClient, anonymous }
import server/two_worlds
import ../main { with_server }
import ../model
import ./helpers {
  add_items, add_runner, all_shoes, autumn_things, change, ids_in, issue, issue_then_add_tote,
  manager, red_things, refused, send_change, spring_shoes,
}
import ./model_helpers { model_edit, with_model_items, with_model_keys }

with scenarios

// What a holder is sent when they read each item and page, and when they preview each edit.
fn replies_from(
  catalog: model.Catalog,
  client: TestClient,
  edits: [List<model.Change>],
) -> (List<Text>, List<Reply>) {
  reads = model.paths.flat_map(path => ["/items/{path}", "/items?limit=2&after={path}"])
  with_model_items(catalog, () => {
    bodies = (reads + ["/items?limit=1"]).map(path => client.get(path).body)
    (bodies, edits.map(changes => client.post("/edits?preview=true", model_edit(changes))))
  })
}

// Returns how each edit ended, if the two catalogs differ.
fn compare_twins(seed: Int) -> List<Text> {
  var rng = random.new(u64(seed)), endings = List<Text>()
  catalog = model.random_catalog(edit rng)
  keys = ["agency", "agency"].map(holder => model.random_key(edit rng, holder))
  twin = model.random_twin(edit rng, catalog, keys[0])
  if twin == catalog or catalog.in_scope(keys[0]).is_empty() { return [] }

  edits = List.filled_by(20, _ => model.random_edit(edit rng))
  ((reads, previews), (twin_reads, twin_previews)) = with_model_keys(keys, issued => {
    (replies_from(catalog, issued[0].client, edits), replies_from(twin, issued[0].client, edits))
  })

  expect reads == twin_reads
  for at, changes in edits {
    (one, other) = (previews[at], twin_previews[at])
    if one.status() == 403 and other.status() == 403 and one.body != other.body {
      expect one.text_at("error") == other.text_at("error")
      expect one.text_at("message") == other.text_at("message")
      tries = model.single_changes().map(single => List.filled(1, single))
        + [catalog, twin].map(either => either.offer(keys[0], keys, changes))
      expect tries.any(tried => {
        catalog.accepts(keys[0], keys, tried) != twin.accepts(keys[0], keys, tried)
      })

      endings.push("offers differ")
    } else if one.status() == other.status() {
      expect one.body == other.body
      endings.push(
        if one.status() == 200 {
          "accepted"
        } else if one.json_at("offer") == "null" {
          "refused"
        } else {
          "offer"
        }
      )
    } else {
      // NOTES.md allows this leak.
      expect [one.status(), other.status()].sorted() == [200, 403]
      refuser = if one.status() == 403 { catalog } else { twin }
      expect refuser.reaches_hidden_item(keys[0], changes)
      endings.push("differs")
    }
  }

  endings
}

test "a holder sees only the items in scope" {
  with_server(() => {
    add_runner()
    key = issue("agency", ["description"], spring_shoes)
    in_scope: List<Text> = ["runner", "runner/red", "runner/red/38", "runner/red/39"]
    expect ids_in(key.client.get("/items")) == in_scope
    expect ids_in(manager().get("/items?key={key.id}")) == in_scope
    expect key.client.get("/items?key={key.id}").status() == 403
    expect key.client.get("/items/runner/red/38").text_at("fields.price.value") == "90"

    hidden = key.client.get("/items/runner/moss")
    expect hidden.status() == 404 and hidden.body == key.client.get("/items/runner/blue").body
  })
}

test "a holder reads every field of an item in scope, even one from a hidden style" {
  with_server(() => {
    key = issue_then_add_tote()
    added = add_items(`
      {"id":"coat","fields":{"season":"autumn","cost":"12"}},
      {"id":"coat/red","fields":{"season":"spring"}}
      `)
    expect added.status() == 201
    expect key.client.get("/items/coat").status() == 404
    expect key.client.get("/items/coat/red").json_at("fields.cost")
      == `{"value":"12","from":"style"}`
  })
}

test "a holder can't test a guess at a hidden value, or inherit one" {
  with_server(() => {
    add_runner()
    _ = send_change(manager(), "description", "Bright", "runner/red")
    key = issue("mill", ["description"], red_things)
    right = refused(key, [change("description", "Light", ["runner"])])
    expect right.body == refused(key, [change("description", "Heavy", ["runner"])]).body
    _ = refused(key, [change("description", none, ["runner/red"])])
    expect send_change(key.client, "description", none, "runner/red/39").status() == 200
  })
}

test "a hidden item is refused just as one that doesn't exist" {
  with_server(() => {
    add_runner()
    key = issue("agency", ["description"], spring_shoes)
    hidden = refused(key, [change("description", "Soft", ["runner/moss"])])
    expect hidden.body
      == refused(key, [change("description", "Soft", [each("runner/blue", "boot")])]).body
  })
}

test "a holder isn't told about other keys" {
  with_server(() => {
    add_runner()
    key = issue("agency", ["season"], all_shoes)
    _ = issue("mill", ["price"], autumn_things)
    edited = send_change(key.client, "season", "autumn", "runner/red/38")
    expect edited.body == `{"saved":true,"changed":["runner/red/38"]}`
  })
}

// The two styles look the same through a key for red things, and differ in all that's hidden.
test "a holder can't tell two catalogs apart by what's outside their key" {
  with_server(() => {
    red = `{"id":"boot/red","fields":{"color":"red","description":"Tall","season":"spring"}},{"id":"boot/red/1"}`
    one = `{"id":"boot"},` + red + `,{"id":"boot/red/2","fields":{"color":"pink"}}`
    other = `{"id":"boot","fields":{"season":"autumn"}},{"id":"boot/tan"},`
      + red
      + `,{"id":"boot/red/3","fields":{"color":"rose"}}`
    key = issue("mill", ["description", "season"], red_things)
    target = each("boot", "boot/red", "boot/tan", "boot/red/2")
    value: Str? = each(some("Short"), none)
    replies = [one, other].map(items => {
      _ = manager().delete("/items/boot")
      expect add_items(items).status() == 201
      (key.client.get("/items").body, refused(key, [change("description", value, [target])]).body)
    })

    expect replies[0] == replies[1]
  })
}

// The holder calls every route, in one world that has the hidden items and one that doesn't.
test "no route shows a holder that a hidden item exists" {
  (items, hidden) = each(
    (`{"id":"clog","fields":{"season":"spring"}},{"id":"clog/oak"}`, "clog"),
    (`{"id":"runner/blue","fields":{"season":"winter"}},{"id":"runner/blue/38"}`, "runner/blue/38"),
    (`{"id":"runner/red/37","fields":{"season":"winter","description":"Lined"}}`, "runner/red/37"),
  )

  two_worlds.run(with_server, worlds => {
    add_runner()
    key = issue("agency", ["description"], spring_shoes)
    _ = issue("mill", ["price"], all_shoes)
    _ = worlds.secretly(
      owner: manager(),
      outsiders: [key.client, anonymous()],
      () => add_items(items),
    )
    for target in [hidden, "runner", "runner/red"] {
      _ = send_change(key.client, "description", "Soft", target)
      _ = send_change(key.client, "description", none, target)
    }

    worlds.also_get(["/items/{hidden}", "/items?limit=1&after={hidden}", "/items?limit=4"])
    worlds.also_get(["/edits?limit=1", "/edits?style=clog", "/edits?style=runner"])
  })
}

test "random catalogs that look alike to a holder give them the same replies" {
  set_time_limit(120s)
  with_server(() => {
    var endings = List<Text>()
    for seed in 0..300 { endings.append(compare_twins(seed)) }
    for ending in ["accepted", "refused", "offer", "offers differ", "differs"] {
      expect endings.count(other => other == ending) >= 10
    }
  })
}
