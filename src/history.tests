fn shift_for(key: Str, gained: List<ItemId>, lost: List<ItemId>) -> KeyShift {
  KeyShift { key, holder: "mill", gained, lost }
}

fn every_page(history: History, only_key: Text?, limit: PageSize) -> List<KeyShift> {
  var shifts = List<KeyShift>(), cursor = Text("")
  loop {
    page = history.page(only_key, cursor, limit)
    for entry in page.history { shifts.push(shift_for(entry.key, entry.gained, entry.lost)) }
    cursor = page.next else return shifts
  }
}

test "pages of any size have each shift once, newest first" {
  (boot, tan, clog) = (ItemId.style("boot"), ItemId.color("boot", "tan"), ItemId.style("clog"))
  first = shift_for("a", [boot, tan], [])
  second = shift_for("ab", [tan], [boot])
  third = shift_for("a", [], [clog])
  var history = History()
  history.add("1", Moment.epoch(), :manager("mia"), [first, second])
  history.add("2", Moment.epoch(), :manager("mia"), [])
  history.add("3", Moment.epoch(), :key("ab"), [third])

  limit = each(1..5)
  expect every_page(history, none, limit) == [third, second, first]
  expect every_page(history, "a", limit) == [third, first]
  expect every_page(history, "b", limit).is_empty()
}

test "a key pays for the entries that its own edits add" {
  (boot, tan) = (ItemId.style("boot"), ItemId.color("boot", "tan"))
  shifts = [
    shift_for("a", [boot, tan], []),
    shift_for("b", [tan], [boot]),
    shift_for("c", [], [tan]),
  ]
  var history = History()
  history.add("1", Moment.epoch(), :key("a"), shifts)
  history.add("2", Moment.epoch(), :manager("a"), shifts)
  history.add("3", Moment.epoch(), :key("a"), [])
  history.add("4", Moment.epoch(), :key("a"), shifts[2..])
  expect (history.bytes_added_by("a"), history.bytes_added_by("b")) == (460, 0)
}
