// Adding, reading and removing items, and what they inherit.
import json
import server/scenarios { anonymous, kill, start }
import ../main { with_server }
import ./helpers { add_items, add_runner, bearer, ids_in, manager, setting }

with scenarios

test "only a manager adds items, and they outlast a crash" {
  with_server(() => {
    expect anonymous().post("/items", `{"items":[{"id":"boot"}]}`).status() == 401
    expect bearer("eve", "a-guess").post("/items", `{"items":[{"id":"boot"}]}`).status() == 401
    expect add_items(`{"id":"boot"}`).status() == 201
    kill()
    start([])
    expect add_items(`{"id":"boot"}`).text_at("error") == "item_exists"
  })
}

test "if one new item is refused, none is added" {
  with_server(() => {
    expect add_items(`{"id":"boot"},{"id":"boot/tan/40"}`).text_at("error") == "no_parent"
    expect add_items(`{"id":"boot"},{"id":"clog"}`).text_at("error") == "several_styles"
    expect add_items(`{"id":"boot"},{"id":"boot/Tan"}`).status() == 400
    expect add_items(`{"id":"boot","fields":{"Season":"spring"}}`).status() == 400
    large = json.object()
      .put("id", "boot/tan")
      .object("fields", json.object().put("note", "x".repeat(16_385)))
    expect add_items(`{"id":"boot"},` + large.finish()).text_at("error") == "item_too_large"
    expect add_items("").text_at("error") == "no_items"
    expect add_items(`{"id":"boot"}`).status() == 201
  })
}

test "a size inherits from its color, and then from its style" {
  with_server(() => {
    add_runner()
    expect setting("runner/red/38", "season") == "spring from style"
    expect setting("runner/moss/38", "season") == "autumn from color"
    expect setting("runner/red/39", "description") == "Wide from size"
    expect manager().get("/items/runner/red/40").status() == 404
  })
}

test "removing an item removes those within it" {
  with_server(() => {
    add_runner()
    expect manager().delete("/items/runner/red").status() == 200
    expect ids_in(manager().get("/items")) == ["runner", "runner/moss", "runner/moss/38"]
    expect manager().delete("/items/runner/red").status() == 404
    expect manager().delete("/items/runner").status() == 200
    expect ids_in(manager().get("/items")).is_empty()
  })
}
