// Issuing, finding and ending keys.
import time
import server/scenarios { kill, start, wait }
import ../main { with_server }
import ./helpers {
  add_items, add_runner, ask_for_key, ids_in, issue, issue_then_add_tote, manager, red_things,
  shifts_in, spring_shoes, spring_things, terms_of,
}

with scenarios

// The library refuses a path that has one of these as ambiguous, before it reaches any route.
fn is_odd_in_path(segment: Str) -> Bool {
  segment.bytes.any(byte => byte is 0..=31 | 127 | '/')
    or segment.split('\\').any(part => part == "." or part == "..")
}

test "a key works until it expires or is revoked" {
  with_server(() => {
    first = issue("agency", ["description"], spring_shoes)
    second = issue("mill", ["price"], spring_shoes)
    expect first.client.get("/my-key").text_at("fields.0") == "description"
    expect manager().delete("/keys/{first.id}").status() == 204
    kill()
    start([])
    expect first.client.get("/my-key").status() == 401
    expect second.client.get("/my-key").text_at("status") == "live"
    wait(24h * 31)
    expect second.client.get("/my-key").status() == 401
    expect manager().get("/keys").text_at("keys.0.status") == "revoked"
    expect manager().get("/keys/{second.id}").text_at("status") == "expired"
  })
}

test "a key can be revoked twice, and a manager can still look through it" {
  with_server(() => {
    key = issue_then_add_tote()
    for _ in 0..2 { expect manager().delete("/keys/{key.id}").status() == 204 }
    expect add_items(`{"id":"clog","fields":{"season":"spring"}}`).status() == 201
    expect add_items(`{"id":"coat","fields":{"season":"autumn"}}`).status() == 201
    expect ids_in(manager().get("/items?key={key.id}")) == ["clog", "tote"]
    expect shifts_in(manager().get("/history?key={key.id}"), "history") == [`agency +["tote"] -[]`]
    expect manager().get("/my-key").status() == 404
  })
}

test "a repeated request for a key issues no other, and doesn't show the token again" {
  with_server(() => {
    _ = issue_then_add_tote()
    once = manager().with_header("idempotency-key", "k2")
    terms = terms_of("agency", ["description"], spring_things)
    first = once.post("/keys", terms)
    expect first.status() == 201
    repeat = once.post("/keys", terms)
    expect repeat.status() == 409 and not repeat.contains(first.text_at("token"))
    expect manager().get("/keys").int_at("keys.size") == 2
  })
}

test "a key needs a holder, fields, a scope and a future expiry" {
  with_server(() => {
    expect ask_for_key("Agency", ["price"], spring_shoes).status() == 400
    expect ask_for_key("agency", [], spring_shoes).status() == 400
    expect ask_for_key("agency", ["price"], []).status() == 400
    late = ask_for_key("agency", ["price"], spring_shoes, "2027-02-01T00:00:00Z")
    expect late.text_at("error") == "already_expired"
  })
}

test "a key can't expire after the year 9999 in UTC" {
  with_server(() => {
    late = ask_for_key("agency", ["price"], spring_shoes, "9999-12-31T23:59:59-01:00")
    expect late.status() == 400 and late.text_at("error") == "bad_request"
    expect manager().get("/keys").int_at("keys.size") == 0
    expect ask_for_key("agency", ["price"], spring_shoes, "9999-12-31T23:59:59Z").status() == 201
  })
}

test "a key is issued just if its expiry can be shown in RFC 3339" (hours: u8, minutes: u8) {
  with_server(() => {
    offset = "{(Int(hours) % 24).zero_pad(2)}:{(Int(minutes) % 60).zero_pad(2)}"
    for local in ["9999-12-31T00:00:00", "9999-12-31T23:59:00", "9999-12-31T23:59:59.999999"] {
      for sent in ["{local}+{offset}", "{local}-{offset}", "+010000-01-01T{offset}:00Z"] {
        reply = ask_for_key("agency", ["price"], spring_shoes, sent)
        if time.parse(sent) is some(expiry) {
          expect time.parse(reply.text_at("expires_at")) == expiry
        } else {
          expect reply.status() == 400 and reply.text_at("error") == "bad_request"
        }
      }
    }

    listed = manager().get("/keys")
    for at in 0..listed.int_at("keys.size") {
      expect time.parse(listed.text_at("keys.{at}.expires_at")) is not none
    }
  })
}

test "a holder can't use a manager's routes" {
  with_server(() => {
    add_runner()
    key = issue("agency", ["description"], spring_shoes)
    (method, path) = each(
      ("POST", "/items"),
      ("DELETE", "/items/runner/red"),
      ("POST", "/keys"),
      ("GET", "/keys"),
      ("GET", "/keys/{key.id}"),
      ("DELETE", "/keys/{key.id}"),
      ("GET", "/edits?key={key.id}"),
      ("POST", "/undo"),
    )

    expect key.client.call(method, path, "").status() == 403
  })
}

test "every route that takes a key's id finds just those that were issued" (typo: Text, at: u8) {
  with_server(() => {
    expired = ask_for_key("agency", ["price"], red_things, "2027-03-02T00:00:00Z").text_at("id")
    (live, revoked) = (issue("mill", ["price"], red_things), issue("gone", ["price"], red_things))
    _ = manager().delete("/keys/{revoked.id}")
    wait(48h)

    issued: List<Text> = [live.id, expired, revoked.id]
    prefix = live.id.first_bytes(1 + Int(at) % live.id.size)
    for id in issued + [Text(prefix), prefix + typo.first_bytes(100), live.id.upper_ascii()] {
      statuses = ["/keys/", "/items?key=", "/history?key=", "/edits?key="].map(
        path => manager().get(path + id.percent_encode()).status()
      )
      removal = manager().delete("/keys/{id.percent_encode()}").status()
      in_path = if is_odd_in_path(id) { 400 } else { 404 }
      expect (statuses, removal)
        == if issued.has(id) {
          ([200, 200, 200, 200], 204)
        } else {
          ([in_path, 404, 404, 404], in_path)
        }
    }
  })
}
