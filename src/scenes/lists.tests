// The pages of items, and the queries of all four lists. record.tests has the pages of writes.
import json
import server/scenarios { Reply, anonymous }
import ../main { with_server }
import ./helpers {
  add_items, add_runner, add_runner_and_tote, autumn_things, ids_in, issue, issue_then_add_tote,
  manager, red_things, send_change, shifts_in, spring_shoes,
}

with scenarios

fn is_unknown_name(reply: Reply) -> Bool {
  reply.status() == 400 and reply.text_at("error") == "unknown_name"
}

test "items are listed in pages, each before those within it" {
  with_server(() => {
    add_runner()
    _ = add_items(`{"id":"runner-2"}`)
    first = manager().get("/items?limit=4")
    expect ids_in(first) == ["runner", "runner/moss", "runner/moss/38", "runner/red"]
    second = manager().get("/items?limit=3&after={first.text_at("next")}")
    expect ids_in(second) == ["runner/red/38", "runner/red/39", "runner-2"]
    expect second.json_at("next") == "null"
  })
}

test "pages of any size cross styles in order, and skip those that are hidden" {
  with_server(() => {
    shown: List<Text> = ["a", "a/x", "a/x/1", "a/x-2", "a-2", "a.b", "a_b", "b"]
    hidden: List<Text> = ["0", "a/w", "a/x/2", "a-1", "a0", "c"]
    for id in (shown + hidden).sorted_by(id => id.size) {
      color = if shown.has(id) { "red" } else { "tan" }
      item = json.object().put("id", id).object("fields", json.object().put("color", color))
      expect add_items(item.finish()).status() == 201
    }

    client = issue("agency", ["description"], red_things).client
    limit = each(1, 3, 8)
    var page = client.get("/items?limit={limit}")
    var listed = ids_in(page)
    while page.json_at("next") != "null" {
      expect ids_in(page).size == limit
      page = client.get("/items?limit={limit}&after={page.text_at("next")}")
      listed.append(ids_in(page))
    }

    expect listed == shown and not ids_in(page).is_empty()

    // A cursor that's a guess at a hidden item works just as one that names nothing.
    expect client.get("/items?after=a/x/2").body == client.get("/items?after=a/x/3").body
  })
}

test "a holder's pages don't show what was skipped" {
  with_server(() => {
    add_runner()
    _ = add_items(`{"id":"secret"}`)
    key = issue("agency", ["description"], spring_shoes)
    expect key.client.get("/items?limit=1").text_at("next") == "runner"
    expect key.client.get("/items?limit=3&after=runner").json_at("next") == "null"
  })
}

test "a list refuses a misspelled filter, unless it refuses the caller" {
  with_server(() => {
    (key, _) = add_runner_and_tote()
    for path in [
      "/edits?keys=ID", "/edits?styles=tote", "/items?keys=ID", "/items?style=tote",
      "/history?keys=ID", "/keys?holder=agency",
    ] {
      expect is_unknown_name(manager().get(path.replace("ID", key.id)))
    }

    for path in ["/edits?styles=tote", "/items?limt=5"] {
      expect is_unknown_name(key.client.get(path))
    }

    for path in ["/edits?key={key.id}", "/history?keys={key.id}"] {
      expect key.client.get(path).status() == 403
    }

    expect anonymous().get("/items?limt=5").status() == 401
    for path in ["/edits?key={key.id}&style=tote&limit=1", "/items/tote?x=1", "/healthz?x=1"] {
      expect manager().get(path).status() == 200
    }
  })
}

test "a list takes just its own names, and other reads and refusals stay as they are" (
  other: Text,
) {
  with_server(() => {
    (key, ended) = add_runner_and_tote()
    _ = manager().delete("/keys/{ended.id}")
    lists: List<(Text, List<Text>)> = [
      ("/items", ["key", "after", "limit"]),
      ("/edits", ["key", "style", "after", "limit"]),
      ("/history", ["key", "after", "limit"]),
      ("/keys", ["after", "limit"]),
    ]

    for name in ["key", "Key", "style", "preview", "", other.first_bytes(100)] {
      param = "{name.percent_encode()}=tote"
      for client in [manager(), key.client, ended.client, anonymous()] {
        for (path, names) in lists {
          // No key has this id, so a holder gets 403 for it, and a manager 404.
          for query in ["limit=1", if names.has("key") { "key=0" } else { "after=" }] {
            status = client.get("{path}?{query}").status()
            reply = client.get("{path}?{query}&{param}")
            if names.has(name) {
              expect not is_unknown_name(reply)
            } else {
              expect if status is 401 | 403 {
                reply.status() == status
              } else {
                is_unknown_name(reply)
              }
            }
          }
        }

        for path in ["/items/tote", "/keys/{key.id}", "/my-key", "/healthz"] {
          expect client.get("{path}?{param}").body == client.get(path).body
        }
      }
    }
  })
}

test "the history of a key that was never issued isn't found" {
  with_server(() => {
    add_runner()
    idle = issue("agency", ["description"], red_things)
    revoked = issue("mill", ["price"], autumn_things)
    _ = send_change(manager(), "season", "autumn", "runner/red/38")
    _ = manager().delete("/keys/{revoked.id}")

    unknown = manager().get("/history?key={"0".repeat(32)}")
    expect unknown.status() == 404 and unknown.text_at("error") == "not_found"
    expect manager().get("/history?key={idle.id}").body == `{"history":[],"next":null}`
    expect shifts_in(manager().get("/history?key={revoked.id}"), "history")
      == [`mill +["runner/red/38"] -[]`]
  })
}

test "a blank or unknown key isn't found, except that a blank one doesn't filter the history" {
  with_server(() => {
    _ = issue_then_add_tote()
    history = manager().get("/history")
    expect history.int_at("history.size") == 1
    expect manager().get("/history?key=").body == history.body

    (path, message) = each(
      ("/items?key=", "it wasn't found"),
      ("/items?key=nope", "it wasn't found"),
      ("/history?key=nope", "it wasn't found"),
      ("/edits?key=", "that key was never issued"),
      ("/edits?key=nope", "that key was never issued"),
    )

    reply = manager().get(path)
    expect reply.status() == 404 and reply.text_at("error") == "not_found"
    expect reply.text_at("message") == message
  })
}
