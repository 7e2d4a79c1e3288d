// The record as managers are shown it.
part of record

data Write {
  at: Moment,
  by: Author,
  item: ItemId,
  field: Code,
  was: Text?,
  now: Text?,
  undone: Mark?,
}

Write is Json { writes_null = true }

pub data Page { writes: List<Write>, next: Text? }
pub Page is Json { writes_null = true }

// A cursor is an edit's step, and how many of its writes were listed. As in the store's own lists,
// any other text gets the first page.
fn read_cursor(cursor: Str) -> (Step, Size)? {
  (step, listed) = cursor.cut('-')
  (try step.to_int(), try Size.of(try (try listed).to_int()))
}

// Lists the writes of one key, of one style, of both or of all, the newest edit's first.
pub fn Record.page(self, key: Text?, style: Code?, cursor: Str, limit: PageSize) -> Page {
  (first_step, listed) = read_cursor(cursor) else (@last_step, 0)
  var writes = List<Write>()

  // The first edit may have no writes left, and one more shows whether there's another page.
  for step in @newest_steps(key, style, first_step, limit + 2) {
    row = @edit_at(step)
    named = row.named.flat_map(((item, fields)) => fields.map(field => (item, field)))
    for at in (if step == first_step { listed } else { 0 })..named.size {
      if writes.size == limit { return Page { writes, next: "{step}-{at}" } }
      writes.push(@write(step, row, named[at].0, named[at].1))
    }
  }

  Page { writes, next: none }
}

fn Record.newest_steps(self, key: Text?, style: Code?, last: Step, count: Int) -> List<Step> {
  found = match (key, style) {
    (none, none) => return @edits.all().through(last).reversed().limit(count).keys()
    (some(id), none) => @edits.all_with_key(it => it.key, id)
    (none, some(code)) => @edits.all_with_key(it => it.style, code)
    (some(id), some(code)) => @edits.all_with_key(it => it.key_and_style, (id, code))
  }

  found.through(last).reversed().limit(count).keys()
}

fn Record.write(self, step: Step, row: EditRow, item: ItemId, field: Code) -> Write {
  write = @writes.get(write_id(item, field, step)) else panic("a write is saved with its edit")
  undone = @mark_on(step, row.by, row.style)
  Write { at: row.at, by: row.by, item, field, was: write.was, now: write.now, undone }
}
