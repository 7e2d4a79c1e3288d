test "a key is used up by the changes that it adds to the history" {
  var state = State()
  shift = KeyShift { key: "other", holder: "mill", gained: [:style("boot")], lost: [] }
  state.history.record("1", Moment.epoch(), :key("busy"), [shift])
  state.history.record("2", Moment.epoch(), :key("busy"), [])
  check_quota(state, "busy", limit: 2)
  state.history.record("3", Moment.epoch(), :key("busy"), [shift])
  expect check_quota(state, "busy", limit: 2) fails error.Error { status: 409, .. }
  check_quota(state, "other", limit: 2)
}
