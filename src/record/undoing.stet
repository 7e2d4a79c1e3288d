// What an undo marks, and the values that fields are left with.
part of record

// The styles where a key has ever written, in order.
pub fn Record.styles_of(self, key_id: Str) -> List<Code> {
  var codes = List<Code>()
  loop {
    later =
      @edits.all_by(it => it.key_and_style).under(key_id).after((key_id, codes.last() else ""))
    [next] = later.limit(1).values() else return codes
    codes.push(next.style)
  }
}

// Returns the steps of a key's edits in a style that aren't undone.
pub fn Record.standing_edits(self, key_id: Str, code: Code) -> List<Step> {
  last_undone = @undos_of(key_id, code).last()?.through
  @edits.all_with_key(it => it.key_and_style, (key_id, code)).after(last_undone).keys()
}

// Marks a key's writes in a style as undone, and takes them out of `style`, which may leave an item
// too large. Returns how many it marked.
pub fn Record.undo(
  edit self,
  at: Moment,
  by: Author,
  key_id: Str,
  code: Code,
  edit style: Style,
) -> Int {
  // It marks all that this key has written in this style, and nothing else.
  claim every step: Step {
    every author: Author {
      every other: Code {
        @is_undone(step, author, other)
          == ((old self).is_undone(step, author, other)
            or (author == :key(key_id) and other == code and step <= @last_step))
      }
    }
  }

  claim identical(self, Record { ..old self, undos: @undos })
  claim @can_restore(old style, style)

  var count = 0, written = Map<ItemId, Set<Code>>()
  for step in @standing_edits(key_id, code) {
    for (item, fields) in @edit_at(step).named {
      count += fields.size
      written.get_or_insert(item, Set()).extend(fields)
    }
  }

  undo = Undo { through: @last_step, mark: Mark { at, by } }
  @undos.put((key_id, code), @undos_of(key_id, code) + [undo])
  @restore(written, edit style)
  count
}

// Whether two styles have the same items, and each own value that differs is the one that the
// record gives.
spec fn Record.can_restore(self, before: Style, after: Style) -> Bool {
  every item: ItemId {
    after.items.has(item) == before.items.has(item) and every field: Code {
      after.own_setting(item, field) == before.own_setting(item, field)
        or @gives(item, field, after.own_setting(item, field)?.value)
    }
  }
}

// Gives each of these fields the value that its writes leave it with.
fn Record.restore(self, written: Map<ItemId, Set<Code>>, edit style: Style) {
  claim every item: ItemId { style.items.has(item) == (old style).items.has(item) }
  claim every item, own in style.items {
    if written.get(item) is some(fields) {
      @is_restored(item, fields, (old style).items[item], own)
    } else {
      identical(own, (old style).items[item])
    }
  }

  for item, fields in written {
    invariant every other, own in style.items {
      if written.get(other) is some(named) and not _rest.has(other) {
        @is_restored(other, named, (old style).items[other], own)
      } else {
        identical(own, (old style).items[other])
      }
    }

    if edit style.items.get(item) is some(own) { @restore_item(item, fields, edit own) }
  }
}

spec fn Record.is_restored(
  self,
  item: ItemId,
  fields: Set<Code>,
  was: Fields,
  now: Fields,
) -> Bool {
  every field: Code {
    if fields.has(field) and @has_writes(item, field) {
      @gives(item, field, now.get(field))
    } else {
      now.get(field) == was.get(field)
    }
  }
}

fn Record.restore_item(self, item: ItemId, fields: Set<Code>, edit own: Fields) {
  claim @is_restored(item, fields, old own, own)

  for field in fields {
    invariant every other: Code {
      if fields.has(other) and not _rest.has(other) and @has_writes(item, other) {
        @gives(item, other, own.get(other))
      } else {
        own.get(other) == (old own).get(other)
      }
    }

    value = @standing_value(item, field) else continue
    if value is some(text) { own[field] = text } else { own.swap_remove(field) }
  }
}

// The write of a field at a step, if there's one and the item hasn't been removed since.
spec fn Record.counted_write(self, item: ItemId, field: Code, step: Step) -> WriteRow? {
  if (@removals.row(item.sort_key()) else 0) < step {
    @writes.row(write_id(item, field, step))
  } else {
    none
  }
}

spec fn Record.stands(self, item: ItemId, field: Code, step: Step) -> Bool {
  @counted_write(item, field, step) is some(write)
    and not @is_undone(step, write.by, item.style_code())
}

spec fn Record.has_writes(self, item: ItemId, field: Code) -> Bool {
  opaque
  any step: Step { @counted_write(item, field, step) is not none }
}

// Whether a value is the `now` of a field's newest write that isn't undone, or the `was` of its
// oldest if they all are.
spec fn Record.gives(self, item: ItemId, field: Code, value: Text?) -> Bool {
  opaque
  any step: Step {
    @counted_write(item, field, step) is some(write)
      and (every later: Step { later <= step or not @stands(item, field, later) })
      and if @stands(item, field, step) {
        value == write.now
      } else {
        value == write.was and every earlier: Step {
          step <= earlier or @counted_write(item, field, earlier) is none
        }
      }
  }
}

// The own value that a field's writes leave it with, which may be none. Returns none if it has no
// writes that count.
fn Record.standing_value(self, item: ItemId, field: Code) -> Text?? {
  claim (result is not none) == @has_writes(item, field)
  claim if result is some(value) { @gives(item, field, value) }

  (style, color, size) = item.sort_key()
  removed = @last_removal(item)
  var original: Text?? = none
  spec var oldest: Step? = none
  for row in @writes.all().under((style, color, size, field)).reversed() {
    // The writes that are left are those before the oldest so far, and none from that one on
    // stands.
    invariant every step: Step {
      (_rest.rows_left().get(write_id(item, field, step)) is not none)
        == (@writes.row(write_id(item, field, step)) is not none
          and if oldest is some(seen) { step < seen })
    }

    invariant if oldest is some(seen) {
      @counted_write(item, field, seen) is some(last)
        and original == some(last.was)
        and every step: Step { step < seen or not @stands(item, field, step) }
    } else {
      original is none
    }

    (step, write) = (row.key().4, row.value())
    prove row.key() == write_id(item, field, step)
    prove every other: Step {
      if other > step { write_id(item, field, step) < write_id(item, field, other) }
    }

    if step <= removed { break }
    if @mark_on(step, write.by, item.style_code()) is none { return some(write.now) }
    original = some(write.was)
    spec oldest = step
  }

  original
}

// The harm to avoid: an undo never puts a field back past someone's write that isn't undone.
pub proof fn standing_work_is_never_lost(
  record: Record,
  before: Style,
  after: Style,
  item: ItemId,
  field: Code,
  step: Int,
) {
  require record.can_restore(before, after), record.stands(item, field, step)

  claim after.own_setting(item, field) == before.own_setting(item, field) or any newest: Step {
    newest >= step
      and record.stands(item, field, newest)
      and after.own_setting(item, field)?.value == record.counted_write(item, field, newest)?.now
  }
}
