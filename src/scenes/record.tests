// The record of writes, as managers and holders list it.
import tasks
import server/scenarios { anonymous, kill, start, wait }
import ../main { with_server }
import ./helpers {
  Issued, add_items, add_runner_and_tote, change, describe_as_new, edit_of, issue, listed,
  make_three_edits, manager, recorded, refused, save_change, send_change, spring_things, undo,
  undo_of, writes_in,
}

with scenarios

const no_writes = `{"writes":[],"next":null}`

fn make_two_edits(key: Issued) {
  both = edit_of([
    describe_as_new(["runner/red", "runner/blue"]),
    change("badge", "new", ["runner/red"]),
  ])

  expect key.client.post("/edits", both).status() == 200
  save_change(key.client, "description", none, "tote")
}

test "each saved edit is recorded, and outlasts a restart" {
  with_server(() => {
    (a, b) = add_runner_and_tote()
    make_three_edits(a)
    expect a.client.post("/edits?preview=true", edit_of([describe_as_new(["tote"])])).status()
      == 200
    _ = refused(a, [change("season", "autumn", ["tote"])])
    kill()
    start([])

    all: List<Text> = [
      `tote description: "Bag" to null`,
      `runner/red description: null to "Red"`,
      `runner description: "Old" to "New"`,
    ]

    expect recorded() == all and recorded("key={a.id}") == all
    for at in 0..3 {
      expect manager().get("/edits").text_at("writes.{at}.by.key") == a.id
    }

    expect recorded("style=tote") == all[..1] and recorded("style=runner&key={a.id}") == all[1..]
    expect manager().get("/edits?key={b.id}").body == `{"writes":[],"next":null}`
    expect recorded("style=tote&key={b.id}").is_empty()
    expect manager().get("/edits?style=toet").status() == 404
    expect listed(a.client) == all
  })
}

test "an edit's writes go by item and then by field, in pages of any size" {
  with_server(() => {
    (a, _) = add_runner_and_tote()
    _ = add_items(`{"id":"runner/red-2"}`)
    save_change(a.client, "description", "Bag", "tote")
    several = edit_of([
      describe_as_new(["runner/red-2", "runner/red/38", "runner"]),
      change("badge", none, ["runner/red/38", "runner/blue"]),
    ])

    once = a.client.with_header("idempotency-key", "once")
    for _ in 0..2 { expect once.post("/edits", several).status() == 200 }
    save_change(manager(), "description", "", "runner")
    all: List<Text> = [
      `runner description: "New" to ""`,
      `runner description: "Old" to "New"`,
      `runner/blue badge: null to null`,
      `runner/red/38 badge: null to null`,
      `runner/red/38 description: null to "New"`,
      `runner/red-2 description: null to "New"`,
      `tote description: "Bag" to "Bag"`,
    ]

    for limit in 1..=8 {
      expect recorded("", limit) == all and recorded("key={a.id}", limit) == all[1..]
      expect recorded("style=runner", limit) == all[..6]
    }

    // A later edit doesn't move a cursor.
    next = manager().get("/edits?limit=3").text_at("next")
    save_change(manager(), "description", "Later", "runner")
    expect writes_in(manager().get("/edits?after={next}")) == all[3..]
    expect manager().get("/edits?after=junk").body == manager().get("/edits").body
  })
}

test "a write has the same time and author as its change in the history" {
  with_server(() => {
    _ = add_runner_and_tote()
    wait(1h)
    _ = send_change(manager(), "season", "autumn", "tote")
    (writes, history) = (manager().get("/edits"), manager().get("/history"))
    for part in ["at", "by"] {
      expect writes.json_at("writes.0.{part}") == history.json_at("history.0.{part}")
    }
  })
}

test "the record of a style is found while it exists or has writes" {
  with_server(() => {
    (a, _) = add_runner_and_tote()
    save_change(a.client, "description", "New", "tote")
    expect recorded("style=runner").is_empty()
    for style in ["runner", "tote"] { _ = manager().delete("/items/{style}") }
    expect recorded("style=tote") == [`tote description: "Bag" to "New"`]
    statuses = ["style=runner", "style=tot", "key=", "style=", "style=tote/tan"].map(
      query => manager().get("/edits?{query}").status()
    )
    expect statuses == [404, 404, 404, 400, 400]
  })
}

test "a holder is shown just the writes of the key that they're using" {
  with_server(() => {
    (a, b) = add_runner_and_tote()
    a2 = issue("agency", ["description", "badge"], spring_things)
    save_change(a.client, "description", "New", "runner")
    save_change(b.client, "description", "Other", "tote")
    expect send_change(a2.client, "badge", "new", "tote").status() == 200
    save_change(manager(), "description", "Legal", "runner/red")
    kill()
    start([])

    page = a.client.get("/edits")
    expect writes_in(page) == [`runner description: "Old" to "New"`]
    expect page.text_at("writes.0.by.key") == a.id and page.json_at("next") == "null"
    expect page.body == manager().get("/edits?key={a.id}").body
    expect listed(a2.client) == [`tote badge: null to "new"`]
    expect recorded().size == 4
  })
}

test "a holder's writes come in pages, in the same order as a manager's" {
  with_server(() => {
    (a, _) = add_runner_and_tote()
    make_two_edits(a)
    all: List<Text> = [
      `tote description: "Bag" to null`,
      `runner/blue description: null to "New"`,
      `runner/red badge: null to "new"`,
      `runner/red description: null to "New"`,
    ]

    first = a.client.get("/edits?limit=2")
    expect writes_in(first) == all[..2]
    rest = "/edits?limit=2&after={first.text_at("next")}"
    second = a.client.get(rest)
    expect writes_in(second) == all[2..] and second.json_at("next") == "null"
    for limit in 1..=5 { expect listed(a.client, "", limit) == all }

    // A later edit doesn't move a cursor.
    save_change(a.client, "description", "Later", "runner")
    expect a.client.get(rest).body == second.body
    for odd in ["junk", "4-1", "9223372036854775807-1"] {
      expect a.client.get("/edits?after={odd}").body == a.client.get("/edits").body
    }

    for past_the_end in ["0-0", "1-3"] {
      expect a.client.get("/edits?after={past_the_end}").body == no_writes
    }

    for limit in [0, 101] { expect a.client.get("/edits?limit={limit}").status() == 400 }
  })
}

test "a holder can ask for their writes in one style" {
  with_server(() => {
    (a, b) = add_runner_and_tote()
    make_two_edits(a)
    expect listed(a.client, "style=tote") == listed(a.client)[..1]
    for limit in 1..=4 {
      expect listed(a.client, "style=runner", limit) == listed(a.client)[1..]
    }

    statuses = ["toet", "Tote", ""].map(style => a.client.get("/edits?style={style}").status())
    expect statuses == [404, 400, 400]
    for path in ["/edits", "/edits?style=tote"] { expect b.client.get(path).body == no_writes }
  })
}

test "a holder is shown which of their writes were undone, when and by whom" {
  with_server(() => {
    (a, _) = add_runner_and_tote()
    for item in ["runner", "tote"] { save_change(a.client, "description", "New", item) }
    wait(1h)
    expect undo(a, ["tote"]).status() == 200
    expect listed(a.client)
      == [`tote description: "Bag" to "New", undone by mia`, `runner description: "Old" to "New"`]
    expect a.client.get("/edits").text_at("writes.0.undone.at").starts_with("2027-03-01T10:")
  })
}

test "a holder can't name a key or undo, and can't list writes once their key has ended" {
  with_server(() => {
    (a, b) = add_runner_and_tote()
    save_change(a.client, "description", "New", "runner")
    for id in [a.id, b.id, "never-issued", ""] {
      expect a.client.get("/edits?key={id}").status() == 403
    }

    expect a.client.post("/undo", undo_of(a)).status() == 403
    _ = manager().delete("/keys/{a.id}")
    expect a.client.get("/edits").status() == 401 and b.client.get("/edits").status() == 200
    wait(31 * 24h)
    expect b.client.get("/edits").status() == 401 and anonymous().get("/edits").status() == 401
  })
}

test "a holder isn't shown their writes on an item while it's outside their key, or removed" {
  with_server(() => {
    (a, _) = add_runner_and_tote()
    make_two_edits(a)
    for _ in 0..5 { save_change(a.client, "description", "Again", "runner/blue") }
    all = listed(a.client)
    rest = "/edits?after={a.client.get("/edits?limit=8").text_at("next")}"

    is_removed = each(false, true)
    if is_removed {
      _ = manager().delete("/items/runner/blue")
    } else {
      save_change(manager(), "season", "autumn", "runner/blue")
    }

    shown = all.filter(line => not line.starts_with("runner/blue"))
    for limit in 1..=4 {
      expect listed(a.client, "", limit) == shown
      expect listed(a.client, "style=runner", limit) == shown[1..]
    }

    expect writes_in(a.client.get(rest)) == all[8..]
    expect recorded("key={a.id}") == all

    if is_removed {
      _ = add_items(`{"id":"runner/blue"}`)
    } else {
      save_change(manager(), "season", "spring", "runner/blue")
    }

    expect listed(a.client) == all
  })
}

test "a holder's list of writes doesn't show whether a hidden style exists" {
  with_server(() => {
    (a, b) = add_runner_and_tote()
    save_change(a.client, "description", "New", "tote")
    unknown = b.client.get("/edits?style=toet").body
    if each(false, true) {
      _ = manager().delete("/items/tote")
    } else {
      save_change(manager(), "season", "autumn", "tote")
    }

    expect a.client.get("/edits?style=tote").body == no_writes
    hidden = b.client.get("/edits?style=tote")
    expect hidden.status() == 404 and hidden.body == unknown

    // One size in scope is enough for a style to be found.
    save_change(manager(), "season", "autumn", "runner")
    expect b.client.get("/edits?style=runner").body == unknown
    save_change(manager(), "season", "spring", "runner/red/38")
    expect b.client.get("/edits?style=runner").body == no_writes
  })
}

test "a holder's cursors don't show how many edits others have made" {
  with_server(() => {
    (a, b) = add_runner_and_tote()
    _ = add_items(`{"id":"clog"}`)
    cursors = [(a, 0), (b, 3)].map(((key, others)) => {
      for _ in 0..3 {
        for _ in 0..others { save_change(manager(), "description", "Secret", "clog") }
        save_change(key.client, "description", "New", "tote")
      }

      expect listed(key.client, "", 1) == recorded("key={key.id}")
      [1, 2].map(limit => key.client.get("/edits?limit={limit}").text_at("next"))
    })

    expect cursors[0] == cursors[1]
  })
}

test "a list that races with a move out of scope and with others' edits has all or none of a style" {
  with_server(() => {
    (a, b) = add_runner_and_tote()
    make_two_edits(a)
    all = listed(a.client)
    _ = simulate(only: [], () => tasks.map_index(4, at => match at {
      0 => save_change(manager(), "season", "autumn", "runner")
      1 => save_change(b.client, "description", "Other", "tote")
      else => {
        lines = listed(a.client)
        expect lines == all or lines == all[..1]
      }
    }))

    expect listed(a.client) == all[..1]
  })
}
