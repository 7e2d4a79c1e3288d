// Which keys gain and lose items, in reports and in the history.
import json
import random
import server/scenarios { Reply, power_loss, start, wait }
import ../main { with_server }
import ../model
import ./helpers {
  add_items, add_runner, all_shoes, ask_for_key, autumn_things, issue, manager, red_things,
  send_change, shifts_in, spring_shoes,
}
import ./model_helpers { model_edit, with_model }

with scenarios

data Moved is json.Json { key: Text, gained: List<Text>, lost: List<Text> }

fn moves_in(reply: Reply, list: Str) -> List<Moved> {
  json.decode<List<Moved>>(reply.json_at(list))
}

// Adds, removes or edits an item as a manager. Returns the reply and the new catalog.
fn change_as_manager(edit rng: random.Rng, catalog: model.Catalog) -> (Reply, model.Catalog) {
  path = model.pick(edit rng, model.paths[1..])
  if catalog.adding(path) is some(added) {
    return (add_items(json.object().put("id", path).finish()), added)
  }

  if not catalog.absent.has(path) and rng.below(4) == 0 {
    return (manager().delete("/items/{path}"), catalog.without(path))
  }

  field = model.pick(edit rng, model.fields)
  value = model.pick(edit rng, model.values)
  target = model.pick(edit rng, catalog.present())
  (
    send_change(manager(), field, value, target),
    catalog.edited([model.Change { field, value, paths: [target] }]),
  )
}

// Managers and holders make random changes while keys are revoked. Returns how many shifts the
// holders made.
fn compare_history_with_model(seed: Int) -> Int {
  var rng = random.new(u64(seed)), history = List<Moved>(), by_holders = 0
  first = model.random_catalog(edit rng)
  keys = ["agency", "mill", "agency", "mill"].map(holder => model.random_key(edit rng, holder))
  with_model(first, keys, issued => {
    var catalog = copy first
    var live: List<Size> = [0, 1, 2, 3]
    for step in 1..=30 {
      if step % 12 == 0 {
        _ = manager().delete("/keys/{issued[live.remove(rng.below(live.size))].id}")
      }

      before = copy catalog
      var report: Reply? = none
      if rng.below(3) == 0 {
        (reply, after) = change_as_manager(edit rng, catalog)
        report = reply
        catalog = after
      } else {
        (who, changes) = (live[rng.below(live.size)], model.random_edit(edit rng))
        is_accepted = catalog.accepts(keys[who], live.map(at => keys[at]), changes)
        expect issued[who].client.post("/edits", model_edit(changes)).status()
          == if is_accepted { 200 } else { 403 }
        if is_accepted { catalog = catalog.edited(changes) }
      }

      moves = live
        .map(at => Moved {
          key: issued[at].id,
          gained: model.gained(keys[at], before, catalog),
          lost: model.gained(keys[at], catalog, before),
        })
        .filter(moved => not (moved.gained.is_empty() and moved.lost.is_empty()))
      if report is some(reply) {
        expect moves_in(reply, "keys") == moves
      } else {
        by_holders += moves.size
      }

      history.append(moves)
    }

    for key in issued {
      expect moves_in(manager().get("/history?key={key.id}"), "history")
        == history.filter(moved => moved.key == key.id).reversed()
    }
  })

  by_holders
}

test "a manager is shown which live keys gain and lose items" {
  with_server(() => {
    add_runner()
    _ = issue("agency", ["description"], spring_shoes)
    _ = issue("mill", ["price"], autumn_things)
    _ = issue("unmoved", ["price"], red_things)
    _ = manager().delete("/keys/{issue("gone", ["price"], spring_shoes).id}")
    expect shifts_in(send_change(manager(), "season", none, "runner/moss")) == [
      `agency +["runner/moss","runner/moss/38"] -[]`,
      `mill +[] -["runner/moss","runner/moss/38"]`,
    ]

    expect shifts_in(add_items(`{"id":"runner/moss/39"}`)) == [`agency +["runner/moss/39"] -[]`]
    expect shifts_in(manager().delete("/items/runner/moss/38"))
      == [`agency +[] -["runner/moss/38"]`]
    wait(24h * 31)
    expect shifts_in(manager().delete("/items/runner")).is_empty()
  })
}

test "each shift is under its own key, though they have one holder and expire in another order" {
  with_server(() => {
    add_runner()
    unmoved = ask_for_key("agency", ["price"], red_things, "2027-03-02T00:00:00Z")
    gains = ask_for_key("agency", ["price"], spring_shoes, "9999-01-01T00:00:00Z")
    loses = ask_for_key("agency", ["price"], autumn_things, "2027-03-03T00:00:00Z")
    report = send_change(manager(), "season", "spring", "runner/moss/38")
    expect shifts_in(report) == [`agency +[] -["runner/moss/38"]`, `agency +["runner/moss/38"] -[]`]
    expect report.text_at("keys.0.key") == loses.text_at("id")
    expect report.text_at("keys.1.key") == gains.text_at("id")
    expect not report.contains(unmoved.text_at("id"))
  })
}

test "the history shows who moved items between keys, newest first" {
  with_server(() => {
    add_runner()
    agency = issue("agency", ["season"], all_shoes)
    mill = issue("mill", ["price"], autumn_things)
    _ = send_change(agency.client, "season", "autumn", "runner/red/38")
    _ = manager().delete("/items/runner?preview=true")
    _ = send_change(manager(), "category", "boots", "runner/red/39")
    power_loss()
    start([])

    newest = manager().get("/history?limit=1")
    expect shifts_in(newest, "history") == [`agency +[] -["runner/red/39"]`]
    expect newest.text_at("history.0.by.manager") == "mia"
    older = manager().get("/history?after={newest.text_at("next")}")
    expect shifts_in(older, "history") == [`mill +["runner/red/38"] -[]`]
    expect older.text_at("history.0.by.key") == agency.id
    expect manager().get("/history?key={mill.id}").body == older.body
    expect mill.client.get("/history").status() == 403
  })
}

test "reports and the history agree with the model, key by key" {
  set_time_limit(120s)
  with_server(() => {
    var by_holders = 0
    for seed in 0..100 { by_holders += compare_history_with_model(seed) }
    expect by_holders >= 20
  })
}
