// These tests run the real server on a simulated network, disk and clock.
import server/scenarios { Reply, TestClient, anonymous, as_user, kill, start }

with scenarios

const manager_token = "a-long-token-for-the-tests"

fn with_server(scene: fn()) {
  scenarios.run(main, settings: ["MANAGER_TOKENS=mia:{manager_token}"], scene)
}

fn bearer(name: Str, token: Str) -> TestClient {
  as_user(name).with_header("authorization", "Bearer {token}")
}

fn manager() -> TestClient { bearer("mia", manager_token) }

fn add_items(items: Str) -> Reply { manager().post("/items", "\{\"items\":[{items}]}") }

test "only a manager adds items, and they outlast a crash" {
  with_server(() => {
    expect anonymous().post("/items", `{"items":[{"id":"boot"}]}`).status() == 401
    expect bearer("eve", "a-guess").post("/items", `{"items":[{"id":"boot"}]}`).status() == 401
    expect add_items(`{"id":"boot"}`).status() == 201
    kill()
    start([])
    expect add_items(`{"id":"boot"}`).text_at("error") == "item_exists"
  })
}

test "if one new item is refused, none is added" {
  with_server(() => {
    expect add_items(`{"id":"boot"},{"id":"boot/tan/40"}`).text_at("error") == "no_parent"
    expect add_items(`{"id":"boot"},{"id":"clog"}`).text_at("error") == "several_styles"
    expect add_items(`{"id":"boot"},{"id":"boot/Tan"}`).status() == 400
    expect add_items(`{"id":"boot","fields":{"Season":"spring"}}`).status() == 400
    expect add_items("").text_at("error") == "no_items"
    expect add_items(`{"id":"boot"}`).status() == 201
  })
}
