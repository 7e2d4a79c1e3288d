// Each test breaks a rule in `State.rules` on purpose, as a route with a bug might.
import ./edits { Change, Edit }
import ./history { KeyShift }
import ./ids { ItemId }
import ./scope { Condition }

fn red_key() -> Key {
  Key {
    holder: "agency",
    fields: Set.of(["description", "color"]),
    scope: [Condition { field: "color", op: :one_of, values: Set.of(["red"]) }],
    expires_at: Moment.epoch() + 1h,
    issued_by: "mia",
    token_hash: "hash",
  }
}

fn boot_with(fields: List<(Code, Text)>) -> Style {
  Style { items: Map.of_pairs([(ItemId.style("boot"), Map.of_pairs(fields))]) }
}

fn shop() -> State {
  var state = State {}
  state.styles.put("boot", boot_with([("color", "red")]))
  state.keys.insert("red-key", red_key())
  state
}

fn is_allowed(before: State, role: Int, change: fn(edit State)) -> Bool {
  var after = copy before, tx = saved_state.fake_tx("red-key", Moment.epoch(), role)
  change(edit after)
  saved_state.run_rules(before, after, edit tx)
  tx.broken_rule is none
}

test "a key can be revoked by a manager, and not otherwise changed" {
  revoked = Key { ..red_key(), is_revoked: true }
  longer = Key { ..red_key(), expires_at: Moment.epoch() + 2h }
  expect is_allowed(shop(), manager_role, state => state.keys.put("red-key", revoked))
  expect not is_allowed(shop(), holder_role, state => state.keys.put("red-key", revoked))
  expect not is_allowed(shop(), manager_role, state => state.keys.put("red-key", longer))
}

test "a holder can't issue a key" {
  expect not is_allowed(State {}, holder_role, state => state.keys.put("new", red_key()))
}

// Saves the boot, and records the edit that makes it so.
fn put_boot(edit state: State, style: Style) {
  (boot, before) = (ItemId.style("boot"), state.style("boot"))
  var proposed: Edit = Map()
  for field in [Code("color"), "description", "price"] {
    value = style.own_value(boot, field).map(text => edits.to_value(text))
    proposed[field] = Change { value, items: Set.of([boot]) }
  }

  state.record.add(Moment.epoch(), :key("red-key"), "boot", proposed, before)
  if style.items.is_empty() { state.record.note_removal(boot) }
  state.put_style("boot", style)
}

fn holder_may_save(before: State, style: Style) -> Bool {
  is_allowed(before, holder_role, state => {
    growth = max(style.weight() - before.style("boot").weight(), 0)
    state.spent.put("red-key", before.catalog_bytes_added_by("red-key") + growth)
    put_boot(edit state, style)
  })
}

test "a holder saves only what their live key allows" {
  described = boot_with([("color", "red"), ("description", "Tall")])
  expect holder_may_save(shop(), described)
  expect not holder_may_save(shop(), boot_with([("color", "red"), ("price", "1")]))
  expect not holder_may_save(shop(), boot_with([("color", "tan")]))
  expect not holder_may_save(shop(), Style {})

  var ended = shop()
  ended.keys.put(
    "red-key",
    each(Key { ..red_key(), is_revoked: true }, Key { ..red_key(), expires_at: Moment.epoch() }),
  )
  expect not holder_may_save(ended, described)
}

test "a holder's change has to be paid for exactly, by a key that isn't used up" {
  (description, was_spent, now_spent, is_valid) = each<(Text?, Int, Int, Bool)>(
    ("Taller", 0, 2, true),
    ("Taller", 0, 1, false),
    ("Taller", 0, 3, false),
    ("Taller", 33_554_431, 33_554_433, true),
    ("Taller", 33_554_432, 33_554_434, false),
    (none, 500, 500, true),
    (none, 500, 396, false),
    (none, 33_554_432, 33_554_432, false),
  )

  var before = shop(), after = boot_with([("color", "red")])
  before.put_style("boot", boot_with([("color", "red"), ("description", "Tall")]))
  before.spent.put("red-key", was_spent)
  if description is some(text) { after = boot_with([("color", "red"), ("description", text)]) }
  expect is_valid == is_allowed(before, holder_role, state => {
    put_boot(edit state, after)
    state.spent.put("red-key", now_spent)
  })
}

test "a key never pays for anyone else's change" {
  (role, key_id) = each((holder_role, "other-key"), (manager_role, "red-key"))
  expect not is_allowed(shop(), role, state => state.spent.put(key_id, 1))
}

test "not even a manager can remove history" {
  var before = State {}
  shift = KeyShift { key: "b", holder: "mill", gained: [:style("boot")], lost: [] }
  before.history.add("1", Moment.epoch(), :key("a"), [shift])
  expect is_allowed(
    before,
    manager_role,
    state => state.history.add("2", Moment.epoch(), :key("a"), [shift]),
  )
  expect not is_allowed(before, manager_role, state => state.history = History())
}

fn describe_boot(value: Text?) -> Edit {
  change = Change {
    value: value.map(text => edits.to_value(text)),
    items: Set.of([:style("boot")]),
  }

  Map.of_pairs([(Code("description"), change)])
}

test "not even a manager can remove or alter a write" {
  var before = shop()
  before.record.add(Moment.epoch(), :key("a"), "boot", describe_boot("Tall"), Style {})
  var other = Record()
  expect not is_allowed(before, manager_role, state => state.record = copy other)
  other.add(Moment.epoch(), :key("a"), "boot", describe_boot("Short"), Style {})
  expect not is_allowed(before, manager_role, state => state.record = copy other)
  expect is_allowed(before, manager_role, state => {
    state.record.add(Moment.epoch(), :key("a"), "boot", describe_boot("Short"), Style {})
  })
}

test "not even a manager can change or remove an item behind the record's back" {
  var before = shop()
  put_boot(edit before, boot_with([("color", "red"), ("price", "1")]))
  style = each(
    boot_with([("color", "tan"), ("price", "1")]),
    boot_with([("color", "red")]),
    boot_with([("color", "red"), ("price", "1"), ("description", "")]),
    Style {},
  )

  expect not is_allowed(before, manager_role, state => state.put_style("boot", style))
  expect is_allowed(before, manager_role, state => put_boot(edit state, style))
}

fn mark_boot(edit state: State, manager: Text) {
  var style = state.style("boot")
  _ = state.record.undo(Moment.epoch(), :manager(manager), "red-key", "boot", edit style)
}

test "only a manager marks writes, and nobody alters a mark" {
  var before = shop()
  put_boot(edit before, before.style("boot"))
  expect is_allowed(before, manager_role, state => mark_boot(edit state, "mia"))
  expect not is_allowed(before, holder_role, state => mark_boot(edit state, "mia"))

  var marked = copy before
  mark_boot(edit marked, "mia")
  expect not is_allowed(marked, manager_role, state => state.record = copy before.record)
  expect not is_allowed(marked, manager_role, state => {
    state.record = copy before.record
    mark_boot(edit state, "max")
  })
}

test "a new write accounts for just its own value, and only while it counts" {
  tall = boot_with([("color", "red"), ("description", "Tall")])
  saved = each(tall, boot_with([("color", "red"), ("description", "Short")]))
  then = each("nothing", "undo", "removal")
  is_valid = is_allowed(shop(), manager_role, state => {
    put_boot(edit state, tall)
    if then == "undo" { mark_boot(edit state, "mia") }
    if then == "removal" { state.record.note_removal(:style("boot")) }
    state.put_style("boot", saved)
  })

  expect is_valid == (saved == tall and then == "nothing")
}

fn key_for(holder: Code, color: Text, lasts: Duration) -> Key {
  Key {
    ..red_key(),
    holder,
    scope: [Condition { field: "color", op: :one_of, values: Set.of([color]) }],
    expires_at: Moment.epoch() + lasts,
    token_hash: "hash of {holder}'s key for {color}",
  }
}

// The proofs take the store's word for what an index finds, so this tries the edges of its range.
test "a holder can't save a change that widens any live key of theirs" {
  red_or_tan = Condition { field: "color", op: :one_of, values: Set.of(["red", "tan"]) }
  (other, is_widened) = each(
    (key_for("agency", "tan", 1us), true),
    (key_for("agency", "tan", 1h), true),
    (key_for("agency", "tan", 24h * 365 * 7_000), true),
    (key_for("agency", "tan", 0s), false),
    (Key { ..key_for("agency", "tan", 1h), is_revoked: true }, false),
    (key_for("agency-2", "tan", 1h), false),
    (key_for("agenc", "tan", 1h), false),
  )

  var state = shop()
  state.keys.put("red-key", Key { ..red_key(), scope: [red_or_tan] })
  state.keys.insert("other-key", other)
  expect holder_may_save(state, boot_with([("color", "tan")])) == not is_widened
}

test "not even a manager can save a style that's malformed" {
  (id, bytes, is_valid) = each(
    (ItemId.color("boot", "tan"), 16_384, true),
    (ItemId.color("boot", "tan"), 16_385, false),
    (ItemId.size("boot", "tan", "40"), 1, false),
    (ItemId.style("clog"), 1, false),
  )

  var style = boot_with([])
  style.items[id] = Map.of_pairs([(Code("note"), "x".repeat(bytes))])
  expect is_allowed(shop(), manager_role, state => put_boot(edit state, style)) == is_valid
}
