// A key's limits on what it adds to the catalog, the record and the history.
import tasks
import server/scenarios { Reply, kill, start }
import ../main { with_server }
import ./helpers {
  Issued, add_runner, add_thousand_items, change, condition, describe_as_new, edit_of, issue,
  manager, refused, save_change, send_change, spring_things, thousand_items, undo,
}

with scenarios

fn describe_all(style: Str, value: Str?) -> Text {
  edit_of([change("description", value, thousand_items(style))])
}

fn is_used_up(reply: Reply) -> Bool {
  reply.status() == 409 and reply.text_at("error") == "key_used_up"
}

// Returns a key that has exactly this many bytes left to add to the catalog.
fn nearly_used_up(left: Int) -> Issued {
  add_thousand_items("a")
  key = issue("agency", ["description"], spring_things)
  full = describe_all("a", "x".repeat(16_000))
  for body in [full, describe_all("a", none), full] {
    expect key.client.post("/edits", body).status() == 200
  }

  // Those used 32,200,000 bytes, and these the rest.
  rest = (32 << 20) - 32_200_000 - left
  for value in ["", "x".repeat(rest / 1_000)] {
    expect key.client.post("/edits", describe_all("a", value)).status() == 200
  }

  longer = "x".repeat(rest / 1_000 + rest % 1_000)
  expect send_change(key.client, "description", longer, "a").status() == 200
  key
}

// Adds the style `big`, and 499 keys that each cover its 1,000 items while its badge is "a".
fn add_watched_style() {
  add_thousand_items("big")
  expect send_change(manager(), "badge", "a", "big").status() == 200
  for at in 0..499 {
    _ = issue("mill{at / 50}", ["price"], [condition("badge", "one_of", ["a"])])
  }
}

test "one key can't fill the server" {
  set_time_limit(120s)
  with_server(() => {
    for style in ["a", "b", "c", "d"] { add_thousand_items(style) }
    client = issue("agency", ["description"], spring_things).client
    long = "x".repeat(16_000)
    expect client.post("/edits", describe_all("a", long)).status() == 200
    for _ in 0..5 {
      expect client.post("/edits?preview=true", describe_all("b", long)).status() == 200
    }

    expect client.post("/edits", describe_all("a", "y".repeat(16_000))).status() == 200
    for style in ["b", "c"] {
      expect client.post("/edits", describe_all(style, long)).status() == 200
    }

    last = describe_all("d", long)
    expect is_used_up(client.post("/edits", last))
    kill()
    start([])
    expect is_used_up(client.post("/edits", last))
    for style in ["a", "b", "c"] {
      expect manager().post("/edits", describe_all(style, none)).status() == 200
    }

    expect is_used_up(client.post("/edits", last))
    expect not manager().get("/items?after=d").body.contains("description")
    renewed = issue("agency", ["description"], spring_things).client
    expect renewed.post("/edits", last).int_at("changed.size") == 1_000
  })
}

test "only what a saved edit adds in total counts toward a key's limit on the catalog, to the byte" {
  set_time_limit(120s)
  with_server(() => {
    add_runner()
    key = nearly_used_up(left: 206)
    soft = change("description", "Soft", ["runner/red"])
    _ = refused(key, [soft, change("price", "1", ["runner/red"])])
    expect key.client.post("/edits?preview=true", edit_of([soft])).status() == 200
    once = key.client.with_header("idempotency-key", "once")
    for _ in 0..3 { expect once.post("/edits", edit_of([soft])).status() == 200 }

    // That left 102. This adds 101 bytes to one size and takes 3 from a color and from a size.
    all = change("description", "S", ["runner/red", "runner/red/38", "runner/red/39"])
    expect key.client.post("/edits", edit_of([all])).status() == 200
    expect send_change(key.client, "description", "1234567", "runner/red").status() == 200

    // One byte is left. The edit that takes it is saved, and can be repeated.
    last = key.client.with_header("idempotency-key", "last")
    for _ in 0..2 {
      expect send_change(last, "description", "12345678", "runner/red").status() == 200
    }

    expect is_used_up(send_change(key.client, "description", none, "runner/red"))
    expect is_used_up(key.client.post("/edits?preview=true", edit_of([soft])))
    expect key.client.get("/items/runner/red").text_at("fields.description.value") == "12345678"
  })
}

test "of several edits at once, only one can reach a key's limit on the catalog" {
  set_time_limit(120s)
  with_server(() => {
    add_runner()
    client = nearly_used_up(left: 1).client
    items: List<Text> = ["runner/red", "runner/red/38", "runner/red/39"]
    statuses = tasks.map_index(items.size, at => {
      send_change(client, "description", "Softer", items[at]).status()
    })

    expect statuses.sorted() == [200, 409, 409]
  })
}

test "a key is used up by the writes that it records, even if they're undone" {
  set_time_limit(120s)
  with_server(() => {
    add_thousand_items("a")
    key = issue("agency", ["description"], spring_things)
    for letter in ["a", "b", "c", "d", "e"] {
      expect key.client.post("/edits", describe_all("a", letter.repeat(16_000))).status() == 200
    }

    kill()
    start([])
    expect is_used_up(key.client.post("/edits", describe_all("a", "f".repeat(16_000))))
    expect undo(key).int_at("undone") == 5_000
    for after in ["0", "a/500", "a/950"] {
      expect not manager().get("/items?limit=100&after={after}").contains("description")
    }

    expect manager().post("/edits?preview=true", describe_all("a", none)).json_at("changed") == "[]"
    expect is_used_up(send_change(key.client, "description", "New", "a"))
  })
}

test "only a saved edit's writes count toward a key's limit on the record, to the byte" {
  set_time_limit(120s)
  with_server(() => {
    add_thousand_items("a")
    key = issue("agency", ["description", "badge"], spring_things)
    long = describe_all("a", "x".repeat(16_000))
    expect manager().post("/edits", long).status() == 200
    for _ in 0..4 { expect key.client.post("/edits", long).status() == 200 }
    expect key.client.post("/edits?preview=true", long).status() == 200

    // Those recorded 128,400,000 bytes of 134,217,728, and these all but 101 of the rest.
    shorten = edit_of([change("description", "", thousand_items("a")[..361])])
    once = key.client.with_header("idempotency-key", "once")
    for _ in 0..2 { expect once.post("/edits", shorten).status() == 200 }
    save_change(key.client, "description", "x".repeat(5_427), "a")
    _ = refused(key, [describe_as_new(["a", "a/none"])])

    is_last = each(false, true)
    expect send_change(key.client, "badge", if is_last { "x" } else { "" }, "a").status() == 200
    expect is_used_up(send_change(key.client, "badge", none, "a/1")) == is_last
    expect is_used_up(send_change(key.client, "badge", none, "a/1"))
  })
}

test "a key that's used up can still read all that it wrote" {
  set_time_limit(120s)
  with_server(() => {
    add_thousand_items("a")
    key = issue("agency", ["description"], spring_things)
    for letter in ["a", "b", "c", "d", "e"] {
      expect key.client.post("/edits", describe_all("a", letter.repeat(16_000))).status() == 200
    }

    expect is_used_up(send_change(key.client, "description", "New", "a"))
    var cursor = Text("")
    for number in 0..50 {
      page = key.client.get("/edits?limit=100&after={cursor}")
      expect page.int_at("writes.size") == 100
      expect page.text_at("writes.0.item") == thousand_items("a").sorted()[number % 10 * 100]
      expect page.text_at("writes.0.now") == ["e", "d", "c", "b", "a"][number / 10].repeat(16_000)
      if number < 49 {
        cursor = page.text_at("next")
      } else {
        expect page.json_at("next") == "null"
      }
    }
  })
}

test "a key is used up by the history that it adds, even if its edits are undone" {
  set_time_limit(300s)
  with_server(() => {
    add_watched_style()
    key = issue("agency", ["badge"], spring_things)
    for count in 1..=28 {
      body = edit_of([change("badge", if count % 2 == 1 { "b" } else { "a" }, ["big"])])
      for path in ["/edits?preview=true", "/edits"] {
        reply = key.client.post(path, body)
        expect if count < 28 { reply.status() == 200 } else { is_used_up(reply) }
      }

      if count == 13 {
        kill()
        start([])
      }
    }

    expect key.client.get("/items/big").text_at("fields.badge.value") == "b"
    expect send_change(manager(), "badge", "a", "big").status() == 200
    expect undo(key).status() == 200
    expect is_used_up(send_change(key.client, "badge", "b", "big"))
    expect manager().delete("/keys/{key.id}").status() == 204
    renewed = issue("agency", ["badge"], spring_things)
    expect send_change(renewed.client, "badge", "b", "big").status() == 200
  })
}

test "only saved edits count toward a key's limit on the history, even in a race to reach it" {
  set_time_limit(120s)
  with_server(() => {
    add_watched_style()
    key = issue("agency", ["badge"], spring_things)
    for count in 1..=26 {
      once = key.client.with_header("idempotency-key", "{count}")
      for _ in 0..2 {
        expect send_change(once, "badge", if count % 2 == 1 { "b" } else { "a" }, "big").status()
          == 200
      }
    }

    // Those left 3,180,328 bytes. Moving 600 items for each key takes 3,043,900, and moving one
    // takes 54,890, so there's room for that twice, and the third reaches the limit.
    moved = change("badge", "b", thousand_items("big")[1..=600])
    expect key.client.post("/edits", edit_of([moved, describe_as_new(["big"])])).status() == 403
    expect send_change(manager(), "badge", "b", "big/601").status() == 200
    expect key.client.post("/edits", edit_of([moved])).status() == 200
    statuses =
      tasks.map_index(5, at => send_change(key.client, "badge", "b", "big/70{at}").status())
    expect statuses.sorted() == [200, 200, 200, 409, 409]
  })
}
