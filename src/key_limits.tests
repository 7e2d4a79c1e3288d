import ./history { KeyShift }

test "a key is used up by the 100,000th change that it adds to the history" {
  var state = State()
  shift = KeyShift { key: "other", holder: "mill", gained: [:style("boot")], lost: [] }
  for at in 1..100_000 {
    state.history.add("{at}", Moment.epoch(), :key("busy"), [shift])
  }

  state.history.add("moves nothing", Moment.epoch(), :key("busy"), [])
  check(state, "busy")
  state.history.add("last", Moment.epoch(), :key("busy"), [shift])
  expect check(state, "busy") fails error.Error { status: 409, .. }
  check(state, "other")
}
