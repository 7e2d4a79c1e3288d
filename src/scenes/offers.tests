// The narrower edit that comes with a refusal.
import json
import random
import server/scenarios
import ../main { with_server }
import ../model
import ./helpers {
  Issued, add_items, add_runner, all_shoes, change, condition, describe_as_new, edit_of, issue,
  manager, red_things, refused, send_change, setting, spring_shoes, spring_things,
}
import ./model_helpers { model_edit, with_model }

with scenarios

// Adds a spring style with two spring colors and an autumn one, and returns a key for the spring.
fn add_three_colors() -> Issued {
  added = add_items(`
    {"id":"runner","fields":{"season":"spring","description":"Old"}},
    {"id":"runner/blue"},{"id":"runner/blue/38"},{"id":"runner/blue/39"},
    {"id":"runner/moss","fields":{"season":"autumn"}},{"id":"runner/moss/38"},{"id":"runner/moss/39"},
    {"id":"runner/red"},{"id":"runner/red/38"},{"id":"runner/red/39"}
    `)
  expect added.status() == 201
  issue("agency", ["description"], spring_things)
}

// Returns the offer for an edit of a color, without and then with a hidden size that would inherit
// the season. That size has its own description, which the edit also sets. The style is hidden, so
// no field of the color can be cleared.
fn offers_without_and_with_heir(key: Issued, own: Map<Text, Text>, season: Str) -> List<Text> {
  var fields = json.object().put("category", "shoes")
  for field, value in own { fields = fields.put(field, value) }
  color = json.object().put("id", "s/red").object("fields", fields)
  expect add_items(`{"id":"s"},` + color.finish()).status() == 201
  changes: List<Text> = [describe_as_new(["s/red"]), change("season", season, ["s/red"])]
  without = refused(key, changes).json_at("offer")
  _ = add_items(`{"id":"s/red/38","fields":{"category":"boots","description":"Own"}}`)
  [without, refused(key, changes).json_at("offer")]
}

test "a refused edit is narrowed to the items in scope that it would have reached" {
  with_server(() => {
    add_runner()
    key = issue("agency", ["description"], each(spring_shoes, red_things))
    reply = refused(key, [change("description", "Soft", ["runner"])])
    expect reply.text_at("error") == "out_of_scope" and not reply.contains("moss")
    expect reply.json_at("offer") == edit_of([change("description", "Soft", ["runner/red"])])
    expect key.client.post("/edits", reply.json_at("offer")).json_at("changed")
      == `["runner/red","runner/red/38"]`
  })
}

test "an offer names items in the order of a list, and not that in which they were added" {
  with_server(() => {
    add_runner()
    _ = add_items(`
      {"id":"runner/red/37"},{"id":"runner/red/40","fields":{"season":"autumn"}},
      {"id":"runner/tan"},{"id":"runner/blue"}
      `)
    key = issue("agency", ["description"], spring_shoes)
    offered: List<Text> = ["runner/blue", "runner/red/37", "runner/red/38", "runner/tan"]
    expect refused(key, [change("description", "Soft", ["runner"])]).json_at("offer")
      == edit_of([change("description", "Soft", offered)])
  })
}

test "whole colors are offered, so a size that's added later inherits the edit" {
  with_server(() => {
    key = add_three_colors()
    reply = refused(key, [describe_as_new(["runner"])])
    expect reply.text_at("error") == "out_of_scope"
    expect reply.json_at("offer") == edit_of([describe_as_new(["runner/blue", "runner/red"])])
    saved = key.client.post("/edits", reply.json_at("offer"))
    expect saved.json_at("saved") == "true"
    expect saved.json_at("changed")
      == `["runner/blue","runner/blue/38","runner/blue/39","runner/red","runner/red/38","runner/red/39"]`
    _ = add_items(`{"id":"runner/red/40"}`)
    expect setting("runner/red/40", "description") == "New from color"
  })
}

test "a color is offered by its sizes if a hidden one inherits the field" {
  with_server(() => {
    key = add_three_colors()
    _ = send_change(manager(), "season", "autumn", "runner/blue/39")
    expect refused(key, [describe_as_new(["runner"])]).json_at("offer")
      == edit_of([describe_as_new(["runner/blue/38", "runner/red"])])
    _ = send_change(manager(), "description", "Own", "runner/blue/39")
    expect refused(key, [describe_as_new(["runner"])]).json_at("offer")
      == edit_of([describe_as_new(["runner/blue", "runner/red"])])
  })
}

test "a size with a value of its own is offered only if the edit named it" {
  with_server(() => {
    key = add_three_colors()
    _ = send_change(manager(), "description", "Own", "runner/red/38")
    expect refused(key, [describe_as_new(["runner", "runner/red/38"])]).json_at("offer")
      == edit_of([describe_as_new(["runner/blue", "runner/red", "runner/red/38"])])
    expect refused(key, [describe_as_new(["runner"])]).json_at("offer")
      == edit_of([describe_as_new(["runner/blue", "runner/red"])])
  })
}

test "a style without sizes gets an offer too" {
  with_server(() => {
    _ = add_items(`
      {"id":"tote","fields":{"season":"spring","description":"Old"}},
      {"id":"tote/black"},{"id":"tote/tan","fields":{"description":"Own"}}
      `)
    key = issue("agency", ["description"], spring_things)
    kept = each(describe_as_new(["tote"]), change("description", none, ["tote/tan"]))
    reply = refused(key, [kept, change("cost", "9", ["tote"])])
    expect reply.text_at("error") == "field_not_allowed"
    expect reply.json_at("offer") == edit_of([kept])
  })
}

test "a color is left out if it's full or a size would widen a key, and its sizes still count" {
  with_server(() => {
    key = issue("agency", ["description", "season"], all_shoes)
    _ = issue("agency", ["price"], spring_things + red_things)
    _ = add_items(`
      {"id":"s","fields":{"category":"shoes"}},
      {"id":"s/a"},{"id":"s/a/1"},{"id":"s/a/2","fields":{"color":"red"}},
      {"id":"s/b"},{"id":"s/b/1"},{"id":"s/c"},{"id":"s/c/1"}
      `)
    _ = send_change(manager(), "care", "x".repeat(16_380), "s/b")
    offered: List<Text> = ["s/a/1", "s/b/1", "s/c"]
    expect refused(key, [describe_as_new(["s"]), change("season", "spring", ["s"])])
        .json_at("offer")
      == edit_of([describe_as_new(offered), change("season", "spring", offered)])
  })
}

test "an offer drops the fields that can't be changed, and keeps the rest" {
  with_server(() => {
    add_runner()
    key = issue("agency", ["description", "season"], spring_shoes)
    clear = change("description", none, ["runner/red/39"])
    priced = refused(key, [clear, change("price", "1", ["runner/red"])])
    expect priced.text_at("error") == "field_not_allowed"
      and priced.json_at("offer") == edit_of([clear])
    moved = refused(key, [clear, change("season", "autumn", ["runner/red"])])
    expect moved.text_at("error") == "out_of_scope" and moved.json_at("offer") == edit_of([clear])
    expect key.client.post("/edits", moved.json_at("offer")).status() == 200
  })
}

test "an offer may split fields that belong together, such as a price and its currency" {
  with_server(() => {
    _ = add_items(`
      {"id":"t","fields":{"season":"spring","price":"100","currency":"EUR"}},
      {"id":"t/moss","fields":{"season":"autumn","price":"120"}}
      `)
    key = issue("agency", ["price", "currency"], spring_things)
    priced = change("price", "16000", ["t"])
    expect refused(key, [priced, change("currency", "JPY", ["t"])]).json_at("offer")
      == edit_of([priced])
  })
}

test "a clear isn't offered if it would leave a size with a value that wasn't asked for" {
  with_server(() => {
    added = add_items(`
      {"id":"s","fields":{"category":"shoes","description":"Style"}},
      {"id":"s/red","fields":{"description":"Color"}},
      {"id":"s/red/38","fields":{"description":"Size"}},
      {"id":"s/red/39","fields":{"category":"boots"}},
      {"id":"s/tan"},
      {"id":"s/tan/38","fields":{"description":"Size"}}
      `)
    expect added.status() == 201
    key = issue("agency", ["description"], all_shoes)
    alone = refused(key, [change("description", none, ["s/red", "s/red/38"])])
    expect alone.json_at("offer") == "null"

    // The tan size is left with "Style" either way.
    both = refused(key, [change("description", none, ["s/red", "s/red/38", "s/tan", "s/tan/38"])])
    expect both.json_at("offer") == edit_of([change("description", none, ["s/tan/38"])])

    // It's left with nothing only if the style's clear is offered too.
    all = change("description", none, ["s", "s/red", "s/tan/38"])
    expect refused(key, [all]).json_at("offer")
      == edit_of([change("description", none, ["s", "s/tan/38"])])
    _ = add_items(`{"id":"s/oak","fields":{"category":"boots"}}`)
    expect refused(key, [all]).json_at("offer") == "null"
  })
}

test "nothing is offered that would widen a key or overfill an item" {
  with_server(() => {
    add_runner()
    key = issue("agency", ["season", "description"], all_shoes)
    _ = issue("agency", ["price"], spring_shoes)
    widened = refused(key, [change("season", "spring", ["runner/moss"])])
    expect widened.text_at("error") == "widens_scope" and widened.json_at("offer") == "null"
    full = refused(key, [change("description", "x".repeat(16_385), ["runner"])])
    expect full.text_at("error") == "item_too_large" and full.json_at("offer") == "null"
  })
}

test "a value that's too long is never cut to fit, and the rest of its edit is offered" {
  with_server(() => {
    add_runner()
    key = issue("agency", ["description", "price"], spring_shoes)
    full = "x".repeat(16_384)
    long = full + each("x", "👟", "x👟", "👟".repeat(50_000))
    priced = change("price", "1", ["runner/red/39"])
    reply = refused(key, [change("description", long, ["runner/red/38"]), priced])
    expect reply.text_at("error") == "item_too_large"
      and reply.json_at("offer") == edit_of([priced])
    expect send_change(manager(), "description", long, "runner/red/38").status() == 422
    expect send_change(key.client, "description", full, "runner/red/38").status() == 200
    expect setting("runner/red/38", "description") == "{full} from size"
  })
}

test "an offer doesn't give away a hidden size that a full color keeps from previews" {
  with_server(() => {
    (others, bytes, is_offered) = each((48, 0, true), (48, 16_376, true), (49, 0, false))
    key = issue("agency", ["description", "season"], all_shoes)
    var own = Map<Text, Text>()
    for at in 1..others { own["field{at}"] = "" }
    own["description"] = "Old" + "x".repeat(bytes)
    expect offers_without_and_with_heir(key, own, "x".repeat(16_384))
      == ["null", if is_offered { edit_of([describe_as_new(["s/red"])]) } else { "null" }]
  })
}

test "an offer doesn't give away a hidden size that another key keeps from previews" {
  with_server(() => {
    (left_out, is_offered) = each(("autumn", true), ("winter", false))
    key = issue("agency", ["description", "season"], all_shoes)

    // Any season would bring the color under one of these, unless they both leave it out.
    _ = issue("agency", ["price"], [condition("season", "none_of", ["autumn", "spring"])])
    _ = issue("agency", ["price"], [condition("season", "none_of", [left_out])])
    expect offers_without_and_with_heir(key, Map(), "summer")
      == ["null", if is_offered { edit_of([describe_as_new(["s/red"])]) } else { "null" }]
  })
}

test "an offer drops a field whose hidden heir would be found by a value that another key lists" {
  with_server(() => {
    _ = add_items(`
      {"id":"t","fields":{"season":"spring","brand":"acme"}},
      {"id":"t/moss","fields":{"season":"autumn","description":"Own"}}
      `)
    branded = condition("brand", "none_of", [each("none", "")])
    key = issue("agency", ["brand", "description"], spring_things + [branded])
    _ = issue("agency", ["description"], [condition("brand", "one_of", ["nike"])])
    winter = condition("season", "one_of", ["winter"])
    _ = issue("agency", ["description"], [condition("brand", "one_of", ["puma"]), winter])
    reply = refused(key, [change("brand", "nike", ["t"]), describe_as_new(["t"])])
    expect reply.text_at("error") == "widens_scope"
    expect reply.json_at("offer") == edit_of([describe_as_new(["t"])])
    expect key.client.post("/edits", reply.json_at("offer")).status() == 200
  })
}

test "with no probe for a hidden heir there's no offer, though a part would be accepted" {
  with_server(() => {
    _ = add_items(`
      {"id":"t","fields":{"season":"spring","brand":"acme"}},
      {"id":"t/moss","fields":{"season":"autumn","description":"Own"}}
      `)
    branded = condition("brand", "none_of", [""])
    key = issue("agency", ["brand", "description"], spring_things + [branded])
    _ = issue("agency", ["description"], [condition("brand", "one_of", ["nike"])])
    reply = refused(key, [change("brand", "nike", ["t"]), describe_as_new(["t"])])
    expect reply.text_at("error") == "widens_scope" and reply.json_at("offer") == "null"
    expect send_change(key.client, "description", "New", "t").status() == 200
  })
}

test "offers agree with the model, whichever values a holder's keys list" {
  set_time_limit(120s)
  with_server(() => {
    var rng = random.new(0), offered = List<Bool>()
    for _ in 0..1_000 {
      (catalog, keys, changes) = model.random_probing(edit rng)
      if catalog.accepts(keys[0], keys, changes) { continue }
      with_model(catalog, keys, issued => {
        offer = catalog.offer(keys[0], keys, changes)
        expect issued[0].client.post("/edits", model_edit(changes)).json_at("offer")
          == if offer.is_empty() { "null" } else { model_edit(offer) }
        if catalog.in_scope(keys[0]).has(changes[1].paths[0]) {
          offered.push(offer.any(part => part.paths.has(changes[1].paths[0])))
        }
      })
    }

    // The item that was named has to be both offered and left out, or agreeing would show little.
    for outcome in [true, false] { expect offered.count(other => other == outcome) >= 50 }
  })
}
