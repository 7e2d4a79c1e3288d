// The record of every saved edit, with what each field was before it, and of which were undone.
//
// An undo takes back all that a key has written in a style so far, which may be a million writes.
// So its mark is stored once for the style, and no write's row ever changes.
import json { Json }
import server/store
import ./api { PageSize }
import ./catalog { Fields, Style }
import ./edits { Edit }
import ./history { Author }
import ./ids { Code, ItemId, in_order }

// The record numbers its edits from 1, in the order that they were saved.
type Step = Int

// `named` has the fields that the edit wrote on each item, in the order that they're listed.
data EditRow { at: Moment, by: Author, style: Code, named: List<(ItemId, List<Code>)> }

data EditIndexes {
  key: store.Index<Text>,
  style: store.Index<Text>,
  key_and_style: store.Index<(Text, Text)>,
}

EditIndexes is store.Indexes<Step, EditRow> {
  fn add_keys(edit self, _step: Step, row: EditRow) {
    @style.add(row.style)
    :key(id) = row.by else return
    @key.add(id)
    @key_and_style.add((id, row.style))
  }
}

// It's the item's path, the field and the step, so one field's writes lie together, oldest first.
type WriteId = (Text, Text, Text, Text, Step)

fn write_id(item: ItemId, field: Code, step: Step) -> WriteId {
  (style, color, size) = item.sort_key()
  (style, color, size, field, step)
}

data WriteRow { by: Author, was: Text?, now: Text? }

// How much a write counts toward its key's limit.
fn WriteRow.weight(self) -> Int { (@was?.size else 0) + (@now?.size else 0) + 100 }

data Mark { at: Moment, by: Author }

// It marks a key's writes in a style up to this step, other than those that were marked already.
data Undo { through: Step, mark: Mark }

// The tables are private, so other modules can only add to them.
pub type Record {
  last_step: Step = 0,
  edits: store.Table<Step, EditRow, store.OnDisk, EditIndexes> = store.Table(),
  writes: store.Table<WriteId, WriteRow, store.OnDisk> = store.Table(),
  // These are by the key's id and the style, oldest first.
  undos: store.Table<(Text, Text), List<Undo>, store.OnDisk> = store.Table(),
  // The last step before each item was last removed, by its path.
  removals: store.Table<(Text, Text, Text), Step, store.OnDisk> = store.Table(),
  // The total weight of each key's writes, by its id.
  totals: store.Table<Text, Int> = store.Table(),
}

pub Record is store.Tables

pub fn Record.new() -> Record { Record {} }

// Whether the newest edit is this one, with a true write for each field and item that it names.
pub spec fn Record.ends_with(
  self,
  at: Moment,
  by: Author,
  code: Code,
  proposed: Edit,
  before: Style,
) -> Bool {
  opaque
  @edits.row(@last_step) is some(row)
    and (row.at, row.by, row.style) == (at, by, code)
    and (every item: ItemId {
      every field: Code {
        lists(row.named, item, field) == names(proposed, item, field)
      }
    })
    and every item: ItemId {
      every field: Code {
        if names(proposed, item, field) { @has_true_write(by, proposed, before, item, field) }
      }
    }
}

spec fn names(proposed: Edit, item: ItemId, field: Code) -> Bool {
  proposed.get(field) is some(change) and change.items.has(item)
}

spec fn lists(named: [(ItemId, List<Code>)], item: ItemId, field: Code) -> Bool {
  any (other, fields) in named { other == item and fields.has(field) }
}

spec fn Record.has_true_write(
  self,
  by: Author,
  proposed: Edit,
  before: Style,
  item: ItemId,
  field: Code,
) -> Bool {
  @writes.row(write_id(item, field, @last_step)) is some(write)
    and write.by == by
    and write.was == before.own_setting(item, field)?.value
    and write.now == proposed.get(field)?.value
}

// Records an edit of the style `code`, which is `before` until the edit is applied.
pub fn Record.add(edit self, at: Moment, by: Author, code: Code, proposed: Edit, before: Style) {
  claim @ends_with(at, by, code, proposed, before) and @last_step == old @last_step + 1

  // It alters no earlier write or mark.
  claim identical(@undos, old @undos) and identical(@removals, old @removals)
  claim (old @edits).row(@last_step) is none and @edits.differs_only_at(old @edits, @last_step)
  claim every id: WriteId {
    (old @writes).row(id) is none or identical(@writes.row(id), (old @writes).row(id))
  }

  @last_step += 1
  named = fields_by_item(proposed)
  var weight = 0
  for done, (item, fields) in named {
    invariant every (earlier, written) in named[..done] {
      every field in written { @has_true_write(by, proposed, before, earlier, field) }
    }

    for next, field in fields {
      invariant every (earlier, written) in named[..done] {
        every other in written { @has_true_write(by, proposed, before, earlier, other) }
      }

      invariant every other in fields[..next] { @has_true_write(by, proposed, before, item, other) }

      write = WriteRow { by, was: before.own_value(item, field), now: proposed[field].value }
      weight += write.weight()
      @writes.insert(write_id(item, field, @last_step), write)
    }
  }

  @edits.insert(@last_step, EditRow { at, by, style: code, named })
  if by is :key(id) { @totals.put(id, @written_by(id) + weight) }
}

pub fn Record.written_by(self, key_id: Str) -> Int { @totals.get(key_id) else 0 }

fn fields_by_item(proposed: Edit) -> List<(ItemId, List<Code>)> {
  claim every item: ItemId {
    every field: Code { lists(result, item, field) == names(proposed, item, field) }
  }

  in_order(edits.targets(proposed)).map(item => (item, fields_on(proposed, item)))
}

fn fields_on(proposed: Edit, item: ItemId) -> List<Code> {
  claim every field: Code { result.has(field) == names(proposed, item, field) }

  proposed.keys().filter(field => proposed[field].items.has(item)).sorted()
}

// The item's writes so far are still listed and marked, but no longer count toward its values.
pub fn Record.note_removal(edit self, item: ItemId) { @removals.put(item.sort_key(), @last_step) }

fn Record.last_removal(self, item: ItemId) -> Step {
  claim result == (@removals.row(item.sort_key()) else 0)

  @removals.get(item.sort_key()) else 0
}

pub fn Record.has_style(self, code: Code) -> Bool { @edits.count_by(it => it.style, code) > 0 }

fn Record.undos_of(self, key_id: Str, code: Code) -> List<Undo> {
  @undos.get((key_id, code)) else []
}

spec fn Record.is_undone(self, step: Step, by: Author, code: Code) -> Bool {
  by is :key(id)
    and @undos.row((id, code)) is some(undos)
    and any undo in undos { step <= undo.through }
}

// Returns none unless an edit has been undone.
fn Record.mark_on(self, step: Step, by: Author, code: Code) -> Mark? {
  claim (result is not none) == @is_undone(step, by, code)

  :key(id) = by else return none
  @undos_of(id, code).first_where(undo => step <= undo.through)?.mark
}

// The styles where a key has ever written, in order.
pub fn Record.styles_of(self, key_id: Str) -> List<Code> {
  var codes = List<Code>()
  loop {
    later =
      @edits.all_by(it => it.key_and_style).under(key_id).after((key_id, codes.last() else ""))
    [next] = later.limit(1).values() else return codes
    codes.push(next.style)
  }
}

// Returns the steps of a key's edits in a style that aren't undone.
pub fn Record.standing_edits(self, key_id: Str, code: Code) -> List<Step> {
  last_undone = @undos_of(key_id, code).last()?.through
  @edits.all_with_key(it => it.key_and_style, (key_id, code)).after(last_undone).keys()
}

// Marks a key's writes in a style as undone, and takes them out of `style`, which may leave an item
// too large. Returns how many it marked.
pub fn Record.undo(
  edit self,
  at: Moment,
  by: Author,
  key_id: Str,
  code: Code,
  edit style: Style,
) -> Int {
  // It marks all that this key has written in this style, and nothing else.
  claim every step: Step {
    every author: Author {
      every other: Code {
        @is_undone(step, author, other)
          == ((old self).is_undone(step, author, other)
            or (author == :key(key_id) and other == code and step <= @last_step))
      }
    }
  }

  claim identical(self, Record { ..old self, undos: @undos })
  claim @can_restore(old style, style)

  var count = 0, written = Map<ItemId, Set<Code>>()
  for step in @standing_edits(key_id, code) {
    for (item, fields) in @edit_at(step).named {
      count += fields.size
      written.get_or_insert(item, Set()).extend(fields)
    }
  }

  undo = Undo { through: @last_step, mark: Mark { at, by } }
  @undos.put((key_id, code), @undos_of(key_id, code) + [undo])
  @restore(written, edit style)
  count
}

// Whether two styles have the same items, and each own value that differs is the one that the
// record gives.
spec fn Record.can_restore(self, before: Style, after: Style) -> Bool {
  every item: ItemId {
    after.items.has(item) == before.items.has(item) and every field: Code {
      after.own_setting(item, field) == before.own_setting(item, field)
        or @gives(item, field, after.own_setting(item, field)?.value)
    }
  }
}

// Gives each of these fields the value that its writes leave it with.
fn Record.restore(self, written: Map<ItemId, Set<Code>>, edit style: Style) {
  claim every item: ItemId { style.items.has(item) == (old style).items.has(item) }
  claim every item, own in style.items {
    if written.get(item) is some(fields) {
      @is_restored(item, fields, (old style).items[item], own)
    } else {
      identical(own, (old style).items[item])
    }
  }

  for item, fields in written {
    invariant every other: ItemId { style.items.has(other) == (old style).items.has(other) }
    invariant every other, own in style.items {
      if written.get(other) is some(named) and not _rest.has(other) {
        @is_restored(other, named, (old style).items[other], own)
      } else {
        identical(own, (old style).items[other])
      }
    }

    if edit style.items.get(item) is some(own) { @restore_item(item, fields, edit own) }
  }
}

spec fn Record.is_restored(
  self,
  item: ItemId,
  fields: Set<Code>,
  was: Fields,
  now: Fields,
) -> Bool {
  every field: Code {
    if fields.has(field) and @has_writes(item, field) {
      @gives(item, field, now.get(field))
    } else {
      now.get(field) == was.get(field)
    }
  }
}

fn Record.restore_item(self, item: ItemId, fields: Set<Code>, edit own: Fields) {
  claim @is_restored(item, fields, old own, own)

  for field in fields {
    invariant every other: Code {
      if fields.has(other) and not _rest.has(other) and @has_writes(item, other) {
        @gives(item, other, own.get(other))
      } else {
        own.get(other) == (old own).get(other)
      }
    }

    value = @standing_value(item, field) else continue
    if value is some(text) { own[field] = text } else { own.swap_remove(field) }
  }
}

// The write of a field at a step, if there's one and the item hasn't been removed since.
spec fn Record.counted_write(self, item: ItemId, field: Code, step: Step) -> WriteRow? {
  if (@removals.row(item.sort_key()) else 0) < step {
    @writes.row(write_id(item, field, step))
  } else {
    none
  }
}

spec fn Record.stands(self, item: ItemId, field: Code, step: Step) -> Bool {
  @counted_write(item, field, step) is some(write)
    and not @is_undone(step, write.by, item.style_code())
}

spec fn Record.has_writes(self, item: ItemId, field: Code) -> Bool {
  opaque
  any step: Step { @counted_write(item, field, step) is not none }
}

// Whether a value is the `now` of a field's newest write that isn't undone, or the `was` of its
// oldest if they all are.
spec fn Record.gives(self, item: ItemId, field: Code, value: Text?) -> Bool {
  opaque
  any step: Step {
    @counted_write(item, field, step) is some(write)
      and (every later: Step { later <= step or not @stands(item, field, later) })
      and if @stands(item, field, step) {
        value == write.now
      } else {
        value == write.was and every earlier: Step {
          step <= earlier or @counted_write(item, field, earlier) is none
        }
      }
  }
}

// The own value that a field's writes leave it with, which may be none. Returns none if it has no
// writes that count.
fn Record.standing_value(self, item: ItemId, field: Code) -> Text?? {
  claim (result is not none) == @has_writes(item, field)
  claim if result is some(value) { @gives(item, field, value) }

  (style, color, size) = item.sort_key()
  removed = @last_removal(item)
  var original: Text?? = none
  spec var oldest: Step? = none
  for row in @writes.all().under((style, color, size, field)).reversed() {
    invariant every step: Step {
      (_rest.rows_left().get(write_id(item, field, step)) is not none)
        == (@writes.row(write_id(item, field, step)) is not none
          and if oldest is some(seen) { step < seen })
    }

    invariant if oldest is some(seen) {
      @counted_write(item, field, seen) is some(last)
        and original == some(last.was)
        and every step: Step { step < seen or not @stands(item, field, step) }
    } else {
      original is none
    }

    (step, write) = (row.key().4, row.value())
    prove row.key() == write_id(item, field, step)
    prove every other: Step {
      if other > step { write_id(item, field, step) < write_id(item, field, other) }
    }

    if step <= removed { break }
    prove identical(@counted_write(item, field, step), some(write))
    prove every later: Step { later <= step or not @stands(item, field, later) }
    if @mark_on(step, write.by, item.style_code()) is none { return some(write.now) }
    original = some(write.was)
    spec oldest = step
  }

  original
}

// The harm to avoid: an undo never puts a field back past someone's write that isn't undone.
pub proof fn standing_work_is_never_lost(
  record: Record,
  before: Style,
  after: Style,
  item: ItemId,
  field: Code,
  step: Int,
) {
  require record.can_restore(before, after), record.stands(item, field, step)

  claim after.own_setting(item, field) == before.own_setting(item, field) or any newest: Step {
    newest >= step
      and record.stands(item, field, newest)
      and after.own_setting(item, field)?.value == record.counted_write(item, field, newest)?.now
  }
}

fn Record.edit_at(self, step: Step) -> EditRow { @edits.get(step) else panic("no edit is removed") }

// Whether the record has each removal between two versions of a style, and gives each own value
// that differs. So no route can change an item in a way that an undo wouldn't know of.
pub fn Record.accounts_for(self, before: Style, after: Style) -> Bool {
  before.items.all((item, was) => {
    now = after.items.get(item) else return @last_removal(item) == @last_step
    differing = was.keys().filter(field => was.get(field) != now.get(field))
      + now.keys().filter(field => not was.has(field))
    differing.all(field => @standing_value(item, field) is some(value) and value == now.get(field))
  })
}

pub fn Record.has_same_marks(self, before: Record) -> Bool {
  @undos.all_changes(before.undos, (_, _, _) => false)
}

pub fn Record.only_adds_to(self, before: Record) -> Bool {
  @edits.all_old_rows(before.edits, _ => false)
    and @writes.all_old_rows(before.writes, _ => false)
    and @undos.all_changes(before.undos, (_, old_undos, new_undos) => {
      was = old_undos else return true
      new_undos is some(now) and now.first_items(was.size) == was
    })
}

data Write {
  at: Moment,
  by: Author,
  item: ItemId,
  field: Code,
  was: Text?,
  now: Text?,
  undone: Mark?,
}

Write is Json { writes_null = true }

pub data Page { writes: List<Write>, next: Text? }
pub Page is Json { writes_null = true }

// A cursor is an edit's step, and how many of its writes were listed. As in the store's own lists,
// any other text gets the first page.
fn read_cursor(cursor: Str) -> (Step, Size)? {
  (step, listed) = cursor.cut('-')
  (try step.to_int(), try Size.of(try (try listed).to_int()))
}

// Lists the writes of one key, of one style, of both or of all, the newest edit's first.
pub fn Record.page(self, key: Text?, style: Code?, cursor: Str, limit: PageSize) -> Page {
  (first_step, listed) = read_cursor(cursor) else (@last_step, 0)
  var writes = List<Write>()

  // The first edit may have no writes left, and one more shows whether there's another page.
  for step in @newest_steps(key, style, first_step, limit + 2) {
    row = @edit_at(step)
    named = row.named.flat_map(((item, fields)) => fields.map(field => (item, field)))
    for at in (if step == first_step { listed } else { 0 })..named.size {
      if writes.size == limit { return Page { writes, next: "{step}-{at}" } }
      writes.push(@write(step, row, named[at].0, named[at].1))
    }
  }

  Page { writes, next: none }
}

fn Record.newest_steps(self, key: Text?, style: Code?, last: Step, count: Int) -> List<Step> {
  found = match (key, style) {
    (none, none) => return @edits.all().through(last).reversed().limit(count).keys()
    (some(id), none) => @edits.all_with_key(it => it.key, id)
    (none, some(code)) => @edits.all_with_key(it => it.style, code)
    (some(id), some(code)) => @edits.all_with_key(it => it.key_and_style, (id, code))
  }

  found.through(last).reversed().limit(count).keys()
}

fn Record.write(self, step: Step, row: EditRow, item: ItemId, field: Code) -> Write {
  write = @writes.get(write_id(item, field, step)) else panic("a write is saved with its edit")
  undone = @mark_on(step, row.by, row.style)
  Write { at: row.at, by: row.by, item, field, was: write.was, now: write.now, undone }
}
