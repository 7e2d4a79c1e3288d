// Which edits are accepted, what they change, and the reasons that the others are given.
import json
import random
import tasks
import server/scenarios { TestClient }
import ../main { with_server }
import ../model
import ./helpers {
  add_items, add_runner, all_shoes, autumn_things, change, condition, describe_as_new, edit_of,
  ids_in, issue, issue_then_add_tote, manager, recorded, red_things, refused, save_change,
  send_change, setting, shifts_in, spring_shoes, stored,
}
import ./model_helpers { model_edit, model_shifts, with_model }

with scenarios

data OfferedChange { value: Text?, items: List<Text> }
data Offered is json.Json { changes: Map<Text, OfferedChange> }

// Checks an offer against the model, and that the server would accept it.
fn check_offer(offer: Str, client: TestClient, before: model.Catalog, asked: [model.Change]) {
  changes = json.decode<Offered>(offer).changes
    .map((field, offered) => model.Change { field, value: offered.value, paths: offered.items })
  narrow = before.edited(changes)
  whole = before.edited(asked)
  for offered in changes {
    for path in model.paths {
      field = offered.field
      is_changed = narrow.look_up(path, field) != before.look_up(path, field)
      expect is_changed or not offered.paths.has(path)
      if not is_changed { continue }
      expect whole.look_up(path, field) != before.look_up(path, field)
      expect narrow.look_up(path, field)?.0 == whole.look_up(path, field)?.0
    }
  }

  expect client.post("/edits?preview=true", offer).status() == 200
}

// Makes random edits, as a manager and with three keys, and returns how each one ended.
fn compare_with_model(seed: Int) -> List<Text> {
  var rng = random.new(u64(seed)), endings = List<Text>()
  first = model.random_catalog(edit rng)
  keys = ["agency", "agency", "mill"].map(holder => model.random_key(edit rng, holder))
  with_model(first, keys, issued => {
    var catalog = copy first
    for _ in 0..30 {
      changes = model.random_edit(edit rng)
      after = catalog.edited(changes)
      who = rng.below(keys.size + 1)
      client = issued.get(who)?.client else manager()
      reply = client.post("/edits", model_edit(changes))
      if keys.get(who) is some(key) and not catalog.accepts(key, keys, changes) {
        expect reply.status() == 403
        endings.push(reply.text_at("error"))
        offer = catalog.offer(key, keys, changes)
        expect reply.json_at("offer") == if offer.is_empty() { "null" } else { model_edit(offer) }
        if not offer.is_empty() {
          check_offer(reply.json_at("offer"), client, catalog, changes)
          endings.push("offer")
          endings.append(offer.flat_map(part => part.paths.filter(path => path.size < 5)))
        }
      } else {
        expect reply.json_at("changed") == json.encode(model.changed(catalog, after))
        if who == keys.size {
          expect shifts_in(reply) == model_shifts(keys, catalog, after)
        } else {
          endings.push("accepted")
        }

        catalog = after
      }

      expect ids_in(client.get("/items"))
        == (keys.get(who).map(key => catalog.in_scope(key)) else model.paths)
    }

    for path in model.paths {
      item = manager().get("/items/{path}")
      for field in model.fields {
        if catalog.look_up(path, field) is some((value, _)) {
          expect item.text_at("fields.{field}.value") == value
        } else {
          expect not item.body.contains(field)
        }
      }
    }
  })

  endings
}

test "an edit reaches the items that inherit the field" {
  with_server(() => {
    add_runner()
    edited = send_change(manager(), "description", "Soft", "runner/red")
    expect edited.json_at("changed") == `["runner/red","runner/red/38"]`
    expect setting("runner/red/38", "description") == "Soft from color"
    expect setting("runner/red/39", "description") == "Wide from size"

    cleared = send_change(manager(), "description", none, "runner/red/39")
    expect cleared.json_at("changed") == `["runner/red/39"]`
    expect setting("runner/red/39", "description") == "Soft from color"
  })
}

test "a bad edit is refused as a whole" {
  with_server(() => {
    add_runner()
    before = stored()
    (bad, status) = each(
      (change("description", "Soft", ["runner/blue"]), 404),
      (change("description", "x".repeat(16_384), ["runner"]), 422),
      (change("description", "Soft", ["boot"]), 400),
      (change("description", "Soft", []), 400),
      (change("price", "70", ["runner/red"]), 400),
      (`"description":{"items":["runner"]}`, 400),
    )

    expect manager().post("/edits", edit_of([change("price", "80", ["runner"]), bad])).status()
      == status
    expect stored() == before
  })
}

test "an edit is judged by every item that it would reach" {
  with_server(() => {
    add_runner()
    key = issue("agency", ["description"], spring_shoes)
    _ = refused(key, [change("description", "Soft", ["runner"])])
    expect send_change(key.client, "description", "Soft", "runner/red").status() == 200

    // Once the autumn color has its own description, the style's no longer reaches it.
    _ = send_change(manager(), "description", "Warm", "runner/moss")
    expect send_change(key.client, "description", "Airy", "runner").json_at("changed")
      == `["runner"]`
  })
}

test "cutting a hidden item off from its style counts as changing it" {
  with_server(() => {
    add_runner()
    _ = send_change(manager(), "season", "autumn", "runner/red/38")
    key = issue("agency", ["description"], spring_shoes)
    _ = refused(key, [change("description", "Light", ["runner/red"])])
  })
}

test "a holder can't change another field, or move an item in or out of scope" {
  with_server(() => {
    add_runner()
    key = issue("agency", ["season"], spring_shoes)
    _ = refused(key, [change("price", "1", ["runner/red/38"])])
    _ = refused(key, [change("season", "autumn", ["runner/red/38"])])
    _ = refused(key, [change("season", "spring", ["runner/moss"])])
    _ = refused(key, [change("season", none, ["runner/moss"])])
    _ = refused(key, [change("season", none, ["runner"])])
  })
}

test "a holder can't use one key to widen another of theirs, while that's live" {
  with_server(() => {
    add_runner()
    seasons = issue("agency", ["season"], all_shoes)
    prices = issue("agency", ["price"], spring_shoes)
    _ = issue("mill", ["price"], spring_shoes)
    _ = refused(seasons, [change("season", "spring", ["runner/moss"])])
    _ = manager().delete("/keys/{prices.id}")
    expect send_change(seasons.client, "season", "spring", "runner/moss").status() == 200
  })
}

test "a refusal's reason follows a clear through each item that it names" {
  with_server(() => {
    (style_season, color_season, reason) =
      each(("spring", "summer", "widens_scope"), ("summer", "spring", "out_of_scope"))
    added = add_items(`
      {"id":"s","fields":{"category":"shoes"}},
      {"id":"s/red"},
      {"id":"s/red/38","fields":{"color":"red","season":"autumn"}},
      {"id":"s/red/39","fields":{"category":"boots"}}
      `)
    expect added.status() == 201
    _ = send_change(manager(), "season", style_season, "s")
    _ = send_change(manager(), "season", color_season, "s/red")
    key = issue("agency", ["season"], all_shoes)
    _ = issue("agency", ["price"], spring_shoes + red_things)
    expect refused(key, [change("season", none, ["s/red", "s/red/38"])]).text_at("error") == reason
  })
}

test "a refusal doesn't blame a value that the edit would have cleared" {
  with_server(() => {
    long = "x".repeat(9_000)
    _ = add_items(`{"id":"s"},{"id":"s/red","fields":{"color":"red","season":"spring"}}`)
    _ = send_change(manager(), "care", long, "s/red")
    key = issue("mill", ["care", "category", "description", "season"], red_things)
    _ = issue("mill", ["price"], spring_shoes)

    // Each is refused only because its clear would inherit from the hidden style.
    changes: List<Text> = each(
      [change("care", none, ["s/red"]), change("description", long, ["s/red"])],
      [change("season", none, ["s/red"]), change("category", "shoes", ["s/red"])],
    )

    expect refused(key, changes).text_at("error") == "out_of_scope"
  })
}

test "two edits at once can't add up to one that's forbidden" {
  with_server(() => {
    add_runner()
    key = issue("agency", ["season", "color"], all_shoes)
    summer_things: List<Text> = [condition("season", "one_of", ["summer"])]
    _ = issue("agency", ["price"], summer_things + red_things)
    steps: List<(Text, Text)> = [("season", "summer"), ("color", "red")]
    statuses = simulate(only: [], () => tasks.map_index(2, at => {
      send_change(key.client, steps[at].0, steps[at].1, "runner/moss/38").status()
    }))

    expect statuses.sorted() == [200, 403]
  })
}

test "an edit that races with a revocation lands before it or not at all" {
  with_server(() => {
    add_runner()
    key = issue("agency", ["description"], spring_shoes)
    seen = simulate(only: [], () => tasks.map_index(2, at => {
      if at == 0 {
        return "{send_change(key.client, "description", "Soft", "runner/red").status()}"
      }

      expect manager().delete("/keys/{key.id}").status() == 204
      setting("runner/red", "description")
    }))

    expect seen == ["200", "Soft from color"] or seen == ["401", "Light from style"]
    expect setting("runner/red", "description") == seen[1]
  })
}

test "a repeated edit gets its first reply, even once its item has left the key" {
  with_server(() => {
    key = issue_then_add_tote()
    once = key.client.with_header("idempotency-key", "k1")
    first = send_change(once, "description", "New", "tote")
    expect first.body == `{"saved":true,"changed":["tote"]}`
    save_change(manager(), "season", "autumn", "tote")
    repeat = send_change(once, "description", "New", "tote")
    expect repeat.status() == 200 and repeat.body == first.body
    expect refused(key, [describe_as_new(["tote"])]).text_at("error") == "out_of_scope"
    expect recorded("key={key.id}") == [`tote description: "Bag" to "New"`]
  })
}

// This runs many times, each with a different fault: a crash, a power loss, a full disk or a
// failed sync.
test "whatever fails, a retried edit is saved whole and recorded once" {
  with_server(() => {
    add_runner()
    agency = issue("agency", ["season"], all_shoes).client.with_header("idempotency-key", "once")
    _ = issue("mill", ["price"], autumn_things)
    _ = simulate(() => send_change(agency, "season", "autumn", "runner/red"))
    retry = send_change(agency, "season", "autumn", "runner/red")
    expect retry.int_at("changed.size") == 3
    expect setting("runner/red/39", "season") == "autumn from color"
    expect shifts_in(manager().get("/history"), "history")
      == [`mill +["runner/red","runner/red/38","runner/red/39"] -[]`]
    expect recorded() == [`runner/red season: null to "autumn"`]
  })
}

test "the server agrees with a plain model" {
  set_time_limit(120s)
  with_server(() => {
    var endings = List<Text>()
    for seed in 0..150 { endings.append(compare_with_model(seed)) }

    // The random edits have to reach each kind of ending, or agreeing would show little.
    for ending in ["accepted", "offer", "out_of_scope", "field_not_allowed", "widens_scope"] {
      expect endings.count(other => other == ending) >= 50
    }

    for offered in ["s", "s/a", "s/b"] { expect endings.count(other => other == offered) >= 10 }
  })
}
