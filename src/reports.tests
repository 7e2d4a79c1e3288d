import ./scope { Condition }
import ./state { Key }

fn style_for(code: Code, season: Text) -> Style {
  Style { items: Map.of_pairs([(ItemId.style(code), Map.of_pairs([(Code("season"), season)]))]) }
}

test "a change to several styles has one shift for each key, in the order of a list" {
  var state = State(), tx = saved_state.fake_tx("mia", Moment.epoch(), manager_role)
  state.keys.insert("spring", Key {
    holder: "agency",
    fields: Set.of(["description"]),
    scope: [Condition { field: "season", op: :one_of, values: Set.of(["spring"]) }],
    expires_at: Moment.epoch() + 1h,
    issued_by: "mia",
    token_hash: "hash",
  })

  state.put_style("clog", style_for("clog", "spring"))
  seasons: List<(Code, Text)> = [("tote", "spring"), ("clog", "autumn"), ("boot", "spring")]
  styles = Map.of(seasons, ((code, season)) => (code, style_for(code, season)))
  report = save_all(edit state, edit tx, Mode {}, styles)
  (boot, clog, tote) = (ItemId.style("boot"), ItemId.style("clog"), ItemId.style("tote"))
  expect report.changed == [boot, clog, tote]
  expect report.keys
    == some([KeyShift { key: "spring", holder: "agency", gained: [boot, tote], lost: [clog] }])
  expect state.history.page(none, "", 10).history.size == 1 and state.styles.size() == 3
}
