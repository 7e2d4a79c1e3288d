// Previews, and requests that may have been meant as one.
import json
import server/scenarios { TestClient, kill, start }
import ../main { with_server }
import ./helpers {
  add_runner, all_shoes, autumn_things, change, edit_of, issue, manager, red_things, save_change,
  spring_shoes, stored, terms_of, undo_of,
}

with scenarios

data Write { client: TestClient, method: Text, path: Text, body: Text = "" }

// A request that would succeed for each route that writes.
fn every_write() -> List<Write> {
  add_runner()
  key = issue("agency", ["description"], spring_shoes)
  soften = edit_of([change("description", "Soft", ["runner/red"])])
  save_change(key.client, "description", "Bright", "runner/red")
  terms = terms_of("mill", ["price"], red_things)
  [
    Write { client: key.client, method: "POST", path: "/edits", body: soften },
    Write { client: manager(), method: "POST", path: "/undo", body: undo_of(key) },
    Write { client: manager(), method: "POST", path: "/items", body: `{"items":[{"id":"boot"}]}` },
    Write { client: manager(), method: "DELETE", path: "/items/runner" },
    Write { client: manager(), method: "POST", path: "/keys", body: terms },
    Write { client: manager(), method: "DELETE", path: "/keys/{key.id}" },
  ]
}

test "a preview gives the same report, and saves nothing" {
  with_server(() => {
    add_runner()
    key = issue("agency", ["description"], spring_shoes)
    (client, method, path, body) = each(
      (manager(), "POST", "/edits", edit_of([change("season", "autumn", ["runner"])])),
      (manager(), "POST", "/items", Text(`{"items":[{"id":"runner/blue"}]}`)),
      (manager(), "DELETE", "/items/runner/red", Text("")),
      (key.client, "POST", "/edits", edit_of([change("description", "Soft", ["runner/red"])])),
    )

    before = stored()
    preview = client.call(method, "{path}?preview=true", body)
    expect preview.status() == 200 and stored() == before
    expect client.call(method, path, body).body
      == preview.body.replace(`"saved":false`, `"saved":true`)
    expect stored()[0] != before[0]
  })
}

test "a refusal or a preview leaves nothing on disk, and doesn't use up an idempotency key" {
  with_server(() => {
    add_runner()
    agency = issue("agency", ["season"], all_shoes).client.with_header("idempotency-key", "once")
    _ = issue("mill", ["price"], autumn_things)
    moves = change("season", "autumn", ["runner/red"])
    (path, body, status) = each(
      ("/edits?preview=true", edit_of([moves]), 200),
      ("/edits?preview=maybe", edit_of([moves]), 400),
      ("/edits?preview=", edit_of([moves]), 400),
      ("/edits", edit_of([moves, change("price", "1", ["runner/red"])]), 403),
    )

    before = stored()
    expect agency.post(path, body).status() == status
    kill()
    start([])
    expect stored() == before
    expect agency.post("/edits", edit_of([moves])).json_at("saved") == "true"
    expect manager().get("/history").int_at("history.size") == 1
  })
}

test "a preview that can't be given is refused, and not carried out" {
  with_server(() => {
    add_runner()
    key = issue("agency", ["description"], spring_shoes)
    before = stored()
    reply = manager().delete(each("/items/runner?preveiw=true", "/keys/{key.id}?preview=true"))
    expect stored() == before
    expect reply.status() == 400 and reply.text_at("error") == "unknown_name"
  })
}

// Whatever the name is, its sender may have meant it to hold the write back.
test "no write is saved if its query or its body has a flag that's set" (other: Text) {
  with_server(() => {
    writes = every_write()
    before = stored()
    for name in ["preview", "Preview", "dry_run", other.first_bytes(100)] {
      flag = "{name.percent_encode()}=true"
      for write in writes {
        for query in [flag, "preview=false&{flag}"] {
          _ = write.client.call(write.method, "{write.path}?{query}", write.body)
        }

        rest = write.body.strip_prefix("\{").map(members => ",{members}") else "}"
        _ = write.client.call(write.method, write.path, "\{{json.quote(name)}:true{rest}")
      }

      expect stored() == before
    }

    for write in writes {
      was = stored()
      expect write.client.call(write.method, write.path, write.body).status() < 300
      expect stored() != was
    }
  })
}
