test "a key is used up by the history that it adds" {
  var state = State {}, tx = saved_state.fake_tx("busy", Moment.epoch())
  shift = KeyShift { key: "other", holder: "mill", gained: [:style("boot")], lost: [] }
  record(edit state, edit tx, shift)
  check_quota(state, "busy", limit: 2)
  record(edit state, edit tx, shift)
  expect check_quota(state, "busy", limit: 2) fails error.Error { status: 409, .. }
  check_quota(state, "other", limit: 2)
}
