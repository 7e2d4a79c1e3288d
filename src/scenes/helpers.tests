// What the scenes share. A helper that only one subject needs is at the top of that subject's file.
import json
import server/scenarios { Reply, TestClient, as_user }

// --- Clients ---

pub const manager_token = "a-long-token-for-the-tests"

pub fn bearer(name: Str, token: Str) -> TestClient {
  as_user(name).with_header("authorization", "Bearer {token}")
}

pub fn manager() -> TestClient { bearer("mia", manager_token) }

// --- Adding items ---

pub fn add_items(items: Str) -> Reply { manager().post("/items", "\{\"items\":[{items}]}") }

// A style of next spring's shoes, one of whose colors is held back for the autumn.
pub fn add_runner() {
  added = add_items(`
    {"id":"runner","fields":{"category":"shoes","season":"spring","description":"Light","price":"90"}},
    {"id":"runner/red","fields":{"color":"red"}},
    {"id":"runner/red/38"},
    {"id":"runner/red/39","fields":{"description":"Wide"}},
    {"id":"runner/moss","fields":{"color":"moss","season":"autumn"}},
    {"id":"runner/moss/38"}
    `)
  expect added.status() == 201
}

// Adds two spring styles, and returns two holders' keys for their descriptions and badges.
pub fn add_runner_and_tote() -> (Issued, Issued) {
  runner = add_items(`
    {"id":"runner","fields":{"season":"spring","description":"Old"}},
    {"id":"runner/blue"},{"id":"runner/red"},{"id":"runner/red/38"}
    `)
  tote = add_items(`{"id":"tote","fields":{"season":"spring","description":"Bag"}}`)
  expect runner.status() == 201 and tote.status() == 201
  fields: List<Text> = ["description", "badge"]
  (issue("agency", fields, spring_things), issue("mill", fields, spring_things))
}

// Issues a key for spring descriptions, and only then adds a style, which the key gains.
pub fn issue_then_add_tote() -> Issued {
  key = issue("agency", ["description"], spring_things)
  tote = add_items(`{"id":"tote","fields":{"season":"spring","description":"Bag"}}`)
  expect tote.status() == 201
  key
}

pub fn thousand_items(style: Str) -> List<Text> {
  List.filled_by(1_000, at => if at == 0 { Text(style) } else { "{style}/{at}" })
}

pub fn add_thousand_items(style: Str) {
  colors = thousand_items(style)[1..].map(id => json.object().put("id", id).finish())
  top = json.object().put("id", style).object("fields", json.object().put("season", "spring"))
  expect add_items("{top.finish()},{colors.join(",")}").status() == 201
}

// --- Issuing keys ---

pub fn condition(field: Str, op: Str, values: [Text]) -> Text {
  json.object().put("field", field).put("op", op).put("values", values).finish()
}

// Each of these is a scope, and adding two gives one with the conditions of both.
pub const spring_things: List<Text> = [condition("season", "one_of", ["spring"])]
pub const autumn_things: List<Text> = [condition("season", "one_of", ["autumn"])]
pub const red_things: List<Text> = [condition("color", "one_of", ["red"])]
pub const all_shoes: List<Text> = [condition("category", "one_of", ["shoes"])]
pub const spring_shoes: List<Text> = all_shoes + spring_things

// The scenes begin on 1 March 2027.
const next_month = "2027-04-01T00:00:00Z"

pub fn terms_of(holder: Str, fields: [Text], scope: [Text], expires_at: Str = next_month) -> Text {
  terms = json.object().put("holder", holder).put("fields", fields).put("expires_at", expires_at)
  terms.put("scope", json.decode<json.RawJson>("[{scope.join(",")}]")).finish()
}

pub fn ask_for_key(
  holder: Str,
  fields: [Text],
  scope: [Text],
  expires_at: Str = next_month,
) -> Reply {
  manager().post("/keys", terms_of(holder, fields, scope, expires_at))
}

pub data Issued { id: Text, client: TestClient }

pub fn issue(holder: Str, fields: [Text], scope: [Text]) -> Issued {
  reply = ask_for_key(holder, fields, scope)
  Issued { id: reply.text_at("id"), client: bearer(holder, reply.text_at("token")) }
}

// --- Editing and undoing ---

// One member of an edit's "changes". A value of none clears the field.
pub fn change(field: Str, value: Str?, items: [Text]) -> Text {
  value_json = if value is some(text) { json.quote(text) } else { "null" }
  "\"{field}\":\{\"value\":{value_json},\"items\":{json.encode(items)}}"
}

pub fn describe_as_new(items: [Text]) -> Text { change("description", "New", items) }

pub fn edit_of(changes: [Text]) -> Text { "\{\"changes\":\{{changes.join(",")}}}" }

pub fn send_change(client: TestClient, field: Str, value: Str?, item: Str) -> Reply {
  client.post("/edits", edit_of([change(field, value, [item])]))
}

// Sends a change that has to be accepted.
pub fn save_change(client: TestClient, field: Str, value: Str?, item: Str) {
  expect send_change(client, field, value, item).status() == 200
}

// Sends an edit that has to be refused, and to leave everything as it was.
pub fn refused(key: Issued, changes: [Text]) -> Reply {
  before = stored()
  reply = key.client.post("/edits", edit_of(changes))
  expect reply.status() == 403
  expect stored() == before
  reply
}

pub fn make_three_edits(key: Issued) {
  save_change(key.client, "description", "New", "runner")
  save_change(key.client, "description", "Red", "runner/red")
  save_change(key.client, "description", none, "tote")
}

pub fn undo_of(key: Issued, styles: [Text] = []) -> Text {
  body = json.object().put("key", key.id)
  if styles.is_empty() { body.finish() } else { body.put("styles", styles).finish() }
}

pub fn undo(key: Issued, styles: [Text] = []) -> Reply {
  manager().post("/undo", undo_of(key, styles))
}

// --- Reading back ---

// All that the server stores, as a manager is shown it.
pub fn stored() -> List<Text> {
  ["/items", "/keys", "/history", "/edits"].map(path => manager().get(path).body)
}

// Returns a field's value and where it comes from, as in "Light from style".
pub fn setting(id: Str, field: Str) -> Text {
  item = manager().get("/items/{id}")
  value = item.text_at("fields.{field}.value")
  from = item.text_at("fields.{field}.from")
  "{value} from {from}"
}

pub fn ids_in(page: Reply) -> List<Text> {
  List.filled_by(page.int_at("items.size"), at => page.text_at("items.{at}.id"))
}

// Returns a line for each of a reply's shifts, as in `mill +["boot"] -[]`.
pub fn shifts_in(reply: Reply, list: Str = "keys") -> List<Text> {
  List.filled_by(reply.int_at("{list}.size"), at => {
    holder = reply.text_at("{list}.{at}.holder")
    "{holder} +{reply.json_at("{list}.{at}.gained")} -{reply.json_at("{list}.{at}.lost")}"
  })
}

// Returns a line for each of a page's writes, as in `tote badge: null to "new", undone by mia`.
pub fn writes_in(page: Reply) -> List<Text> {
  List.filled_by(page.int_at("writes.size"), at => {
    (item, field) = (page.text_at("writes.{at}.item"), page.text_at("writes.{at}.field"))
    line = "{item} {field}: {page.json_at("writes.{at}.was")} to {page.json_at("writes.{at}.now")}"
    if page.json_at("writes.{at}.undone") == "null" { return line }
    "{line}, undone by {page.text_at("writes.{at}.undone.by.manager")}"
  })
}

pub fn recorded(query: Str = "", limit: Int = 100) -> List<Text> { listed(manager(), query, limit) }

// Follows the record's pages to the end.
pub fn listed(client: TestClient, query: Str = "", limit: Int = 100) -> List<Text> {
  var lines = List<Text>(), cursor = Text("")
  loop {
    page = client.get("/edits?limit={limit}&after={cursor}&{query}")
    lines.append(writes_in(page))
    if page.json_at("next") == "null" {
      expect cursor.is_empty() or page.int_at("writes.size") > 0
      return lines
    }

    expect page.int_at("writes.size") == limit
    cursor = page.text_at("next")
  }
}
