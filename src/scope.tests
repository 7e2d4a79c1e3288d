fn season(op: Operator) -> Condition {
  Condition { field: "season", op, values: Set.of(["spring", "summer"]) }
}

fn sheet_with(field: Code, value: Str) -> Sheet {
  Map.of_pairs([(field, Setting { value, from: :style })])
}

test "a condition asks for one of its values, or for any other" {
  expect covers([season(:one_of)], sheet_with("season", "summer"))
  expect not covers([season(:none_of)], sheet_with("season", "summer"))
  other = each("autumn", "Spring", "", "x".repeat(101))
  expect not covers([season(:one_of)], sheet_with("season", other))
  expect covers([season(:none_of)], sheet_with("season", other))
}

test "an item without the field meets no condition on it" {
  expect not covers([season(each(Operator.all))], sheet_with("brand", "spring"))
}

test "an item has to meet every condition" {
  expect not covers([season(:one_of), season(:none_of)], sheet_with("season", "spring"))
}
