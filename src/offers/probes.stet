// The search for a probe, which is a change of one field of an item that only a hidden heir could
// get refused. With one, a preview would find that heir, so an offer may show that it exists.
part of offers

fn Known.has_probe(self, id: ItemId, shown: [ItemId], field: Code) -> Bool {
  proved require @seen.has(id)
  proved require every member, _ in @seen {
    if member.is_within(id) { shown.has(member) }
  }

  claim if result { @can_be_probed(id, field) }

  was = @seen[id].get(field)
  rivals = @rivals(id, shown, field, was)

  allowed = @values_to_try(id, field, rivals).filter(value => {
    setting = @setting_alone(id, field, value)
    (value is not none or @may_clear(id))
      and setting != was
      and admits(@access.scope, field, setting)
      and not rivals.any(at => admits(@access.held[at], field, setting))
  })

  // If the shortest of these doesn't fit, then none does.
  shortest = allowed.min_by(value => value?.size else -1) else return false
  var sheet = copy @seen[id]
  put_setting(edit sheet, field, @setting_alone(id, field, shortest))
  if not has_room(id, sheet) { return false }
  prove @is_probe(id, field, shortest)
  true
}

// The holder's keys that some new value of a field could bring one of an item's family under.
// They're given by position, since each may have 500 values to copy.
fn Known.rivals(self, id: ItemId, shown: [ItemId], field: Code, was: Setting?) -> List<Int> {
  claim every at in result { 0 <= at < @access.held.size }
  claim every at, scope in @access.held {
    result.has(at) == (not admits(scope, field, was) and @hangs_on(scope, id, shown, field))
  }

  var rivals = List<Int>()
  for at, scope in @access.held {
    if not admits(scope, field, was) and @hangs_on(scope, id, shown, field) { rivals.push(at) }
  }

  rivals
}

// Whether one of an item's family takes a field from it, and meets the scope's other conditions.
fn Known.hangs_on(self, scope: Scope, id: ItemId, shown: [ItemId], field: Code) -> Bool {
  shown.any(member => {
    @seen.get(member) is some(sheet)
      and not is_set_below(sheet, field, id)
      and covers_but_for(scope, sheet, field)
  })
}

// The changes that NOTES.md has a probe try. Of the values that keys list, only the best is needed.
fn Known.values_to_try(self, id: ItemId, field: Code, rivals: [Int]) -> List<Value?> {
  var values: List<Value?> = [none, some(""), @proposed.get(field)?.value]
  present = @seen[id].get(field)?.value
  if present is some(value) { values.push(edits.to_value(value)) }
  if @listings.get(field)?.shortest(rivals, present) is some(value) {
    values.push(edits.to_value(value))
  }

  values
}

// Clearing a field would show its parent's value, so that has to be seen.
fn Known.may_clear(self, id: ItemId) -> Bool {
  if id.parent() is some(parent) { @seen.has(parent) } else { true }
}

// What an item's field would be if just that were set, or cleared where that's allowed.
fn Known.setting_alone(self, id: ItemId, field: Code, value: Value?) -> Setting? {
  if value is some(text) { return Setting { value: text, from: id.level() } }
  @seen.get(try id.parent())?.get(field)
}
