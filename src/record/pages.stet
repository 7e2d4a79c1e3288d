// The record as managers and holders are shown it.
part of record

pub data Write {
  at: Moment,
  by: Author,
  item: ItemId,
  field: Code,
  was: Text?,
  now: Text?,
  undone: Mark?,
}

Write is Json { writes_null = true }

pub data Page { writes: List<Write>, next: Text? }
pub Page is Json { writes_null = true }

// A cursor is an edit's number, and how many of its writes were passed. As in the store's own
// lists, any other text gets the first page.
fn read_cursor(cursor: Str) -> (Int, Size)? {
  (number, passed) = cursor.cut('-')
  (try number.to_int(), try Size.of(try (try passed).to_int()))
}

fn write_cursor(number: Int, passed: Int) -> Text { "{number}-{passed}" }

// Lists the writes of one key, of one style, of both or of all, the newest edit's first.
pub fn Record.page(self, key: Text?, style: Code?, cursor: Str, limit: PageSize) -> Page {
  (first_step, passed) = read_cursor(cursor) else (@last_step, 0)
  var writes = List<Write>()

  // The first edit may have no writes left, and one more shows whether there's another page.
  for step in @newest_steps(key, style, first_step, limit + 2) {
    skipped = if step == first_step { passed } else { 0 }
    if @fill_page(edit writes, limit, step, @edit_at(step), skipped, _ => true) is some(at) {
      return Page { writes, next: write_cursor(step, at) }
    }
  }

  Page { writes, next: none }
}

fn Record.newest_steps(self, key: Text?, style: Code?, last: Step, count: Int) -> List<Step> {
  found = match (key, style) {
    (none, none) => return @edits.all().through(last).reversed().limit(count).keys()
    (some(id), none) => @edits.all_with_key(it => it.key, id)
    (none, some(code)) => @edits.all_with_key(it => it.style, code)
    (some(id), some(code)) => @edits.all_with_key(it => it.key_and_style, (id, code))
  }

  found.through(last).reversed().limit(count).keys()
}

// Lists one key's writes on the items that are shown, in the same order as `page`. Its cursors
// number just that key's edits, since a step would show how many edits others had made.
pub fn Record.own_page(
  self,
  key_id: Str,
  style: Code?,
  cursor: Str,
  limit: PageSize,
  is_shown: pure fn(ItemId) -> Bool,
) -> Page {
  claim every write in result.writes {
    write.by == :key(key_id) and is_shown(write.item) and @has_write(write)
  }

  (first_step, passed) = match read_cursor(cursor) {
    some((number, count)) => (@step_of(key_id, number), count)
    none => (@last_step, 0)
  }

  own_edits = match style {
    none => @edits.all_with_key(it => it.key, key_id)
    some(code) => @edits.all_with_key(it => it.key_and_style, (key_id, code))
  }

  var writes = List<Write>()
  for found in own_edits.through(first_step).reversed() {
    (step, row) = (found.key(), found.value())
    if row.by != :key(key_id) { panic("an index by key has only that key's edits") }
    skipped = if step == first_step { passed } else { 0 }
    if @fill_page(edit writes, limit, step, row, skipped, is_shown) is some(at) {
      return Page { writes, next: write_cursor(@number_of(key_id, step), at) }
    }
  }

  Page { writes, next: none }
}

// Adds an edit's shown writes to a page, from the position `skipped` on. Returns the position of
// the first that doesn't fit, where the next page begins, or none if they all do. Positions count
// all of the edit's writes, so that a cursor keeps its place as items enter or leave the scope.
fn Record.fill_page(
  self,
  edit writes: List<Write>,
  limit: PageSize,
  step: Step,
  row: EditRow,
  skipped: Int,
  is_shown: pure fn(ItemId) -> Bool,
) -> Int? {
  var first = 0
  for (item, fields) in row.named {
    if first + fields.size > skipped and is_shown(item) {
      for at, field in fields {
        if first + at < skipped { continue }
        if writes.size == limit { return first + at }
        writes.push(@write(step, row, item, field))
      }
    }

    first += fields.size
  }

  none
}

// How many edits a key had made by this step.
fn Record.number_of(self, key_id: Str, step: Step) -> Int {
  @edits.all_with_key(it => it.key, key_id).through(step).count()
}

// The first step by which a key had made this many edits, or one past the last if it hasn't yet.
fn Record.step_of(self, key_id: Str, number: Int) -> Step {
  var low = 0, high = @last_step + 1
  while low < high {
    middle = (low + high) / 2
    if @number_of(key_id, middle) < number { low = middle + 1 } else { high = middle }
  }

  low
}

// Whether a write is shown as it was recorded, and is marked just if it has been undone.
pub spec fn Record.has_write(self, shown: Write) -> Bool {
  opaque
  any step: Step {
    @edits.row(step) is some(row)
      and (shown.at, shown.by) == (row.at, row.by)
      and @writes.row(write_id(shown.item, shown.field, step)) is some(write)
      and (shown.was, shown.now) == (write.was, write.now)
      and (shown.undone is not none) == @is_undone(step, row.by, row.style)
  }
}

fn Record.write(self, step: Step, row: EditRow, item: ItemId, field: Code) -> Write {
  claim result.by == row.by and result.item == item
  claim if identical(@edits.row(step), some(row)) { @has_write(result) }

  write = @writes.get(write_id(item, field, step)) else panic("a write is saved with its edit")
  undone = @mark_on(step, row.by, row.style)
  Write { at: row.at, by: row.by, item, field, was: write.was, now: write.now, undone }
}
