// The record of every saved edit, with what each field was before it, and of which were undone.
//
// An undo takes back all that a key has written in a style so far, which may be a million writes.
// So its mark is stored once for the style, and no write's row ever changes.
part record/pages, record/undoing

import json { Json }
import server/store
import ./api { PageSize }
import ./catalog { Fields, Style }
import ./edits { Edit }
import ./history { Author }
import ./ids { Code, ItemId, in_order }

// The record numbers its edits from 1, in the order that they were saved.
type Step = Int

// `named` has the fields that the edit wrote on each item, in the order that they're listed.
data EditRow { at: Moment, by: Author, style: Code, named: List<(ItemId, List<Code>)> }

data EditIndexes {
  key: store.Index<Text>,
  style: store.Index<Text>,
  key_and_style: store.Index<(Text, Text)>,
}

EditIndexes is store.Indexes<Step, EditRow> {
  fn add_keys(edit self, _step: Step, row: EditRow) {
    @style.add(row.style)
    :key(id) = row.by else return
    @key.add(id)
    @key_and_style.add((id, row.style))
  }
}

// It's the item's path, the field and the step, so one field's writes lie together, oldest first.
type WriteId = (Text, Text, Text, Text, Step)

fn write_id(item: ItemId, field: Code, step: Step) -> WriteId {
  (style, color, size) = item.sort_key()
  (style, color, size, field, step)
}

data WriteRow { by: Author, was: Text?, now: Text? }

// How much a write counts toward its key's limit.
fn WriteRow.weight(self) -> Int { (@was?.size else 0) + (@now?.size else 0) + 100 }

data Mark { at: Moment, by: Author }

// It marks a key's writes in a style up to this step, other than those that were marked already.
data Undo { through: Step, mark: Mark }

// The tables are private, so other modules can only add to them.
pub type Record {
  last_step: Step = 0,
  edits: store.Table<Step, EditRow, store.OnDisk, EditIndexes> = store.Table(),
  writes: store.Table<WriteId, WriteRow, store.OnDisk> = store.Table(),
  // These are by the key's id and the style, oldest first.
  undos: store.Table<(Text, Text), List<Undo>, store.OnDisk> = store.Table(),
  // The last step before each item was last removed, by its path.
  removals: store.Table<(Text, Text, Text), Step, store.OnDisk> = store.Table(),
  // The total weight of each key's writes, by its id.
  totals: store.Table<Text, Int> = store.Table(),
}

pub Record is store.Tables

pub fn Record.new() -> Record { Record {} }

// Whether the newest edit is this one, with a true write for each field and item that it names.
pub spec fn Record.ends_with(
  self,
  at: Moment,
  by: Author,
  code: Code,
  proposed: Edit,
  before: Style,
) -> Bool {
  opaque
  @edits.row(@last_step) is some(row)
    and (row.at, row.by, row.style) == (at, by, code)
    and (every item: ItemId {
      every field: Code {
        lists(row.named, item, field) == names(proposed, item, field)
      }
    })
    and every item: ItemId {
      every field: Code {
        if names(proposed, item, field) { @has_true_write(by, proposed, before, item, field) }
      }
    }
}

spec fn names(proposed: Edit, item: ItemId, field: Code) -> Bool {
  proposed.get(field) is some(change) and change.items.has(item)
}

spec fn lists(named: [(ItemId, List<Code>)], item: ItemId, field: Code) -> Bool {
  any (other, fields) in named { other == item and fields.has(field) }
}

spec fn Record.has_true_write(
  self,
  by: Author,
  proposed: Edit,
  before: Style,
  item: ItemId,
  field: Code,
) -> Bool {
  @writes.row(write_id(item, field, @last_step)) is some(write)
    and write.by == by
    and write.was == before.own_setting(item, field)?.value
    and write.now == proposed.get(field)?.value
}

// Records an edit of the style `code`, which is `before` until the edit is applied.
pub fn Record.add(edit self, at: Moment, by: Author, code: Code, proposed: Edit, before: Style) {
  claim @ends_with(at, by, code, proposed, before) and @last_step == old @last_step + 1

  // It alters no earlier write or mark.
  claim identical(@undos, old @undos) and identical(@removals, old @removals)
  claim (old @edits).row(@last_step) is none and @edits.differs_only_at(old @edits, @last_step)
  claim every id: WriteId {
    (old @writes).row(id) is none or identical(@writes.row(id), (old @writes).row(id))
  }

  @last_step += 1
  named = fields_by_item(proposed)
  var weight = 0
  for done, (item, fields) in named {
    invariant every (earlier, written) in named[..done] {
      every field in written { @has_true_write(by, proposed, before, earlier, field) }
    }

    for next, field in fields {
      invariant every (earlier, written) in named[..done] {
        every other in written { @has_true_write(by, proposed, before, earlier, other) }
      }

      invariant every other in fields[..next] { @has_true_write(by, proposed, before, item, other) }

      write = WriteRow { by, was: before.own_value(item, field), now: proposed[field].value }
      weight += write.weight()
      @writes.insert(write_id(item, field, @last_step), write)
    }
  }

  @edits.insert(@last_step, EditRow { at, by, style: code, named })
  if by is :key(id) { @totals.put(id, @bytes_added_by(id) + weight) }
}

pub fn Record.bytes_added_by(self, key_id: Str) -> Int { @totals.get(key_id) else 0 }

fn fields_by_item(proposed: Edit) -> List<(ItemId, List<Code>)> {
  claim every item: ItemId {
    every field: Code { lists(result, item, field) == names(proposed, item, field) }
  }

  in_order(edits.targets(proposed)).map(item => (item, fields_on(proposed, item)))
}

fn fields_on(proposed: Edit, item: ItemId) -> List<Code> {
  claim every field: Code { result.has(field) == names(proposed, item, field) }

  proposed.keys().filter(field => proposed[field].items.has(item)).sorted()
}

// The item's writes so far are still listed and marked, but no longer count toward its values.
pub fn Record.note_removal(edit self, item: ItemId) { @removals.put(item.sort_key(), @last_step) }

fn Record.last_removal(self, item: ItemId) -> Step {
  claim result == (@removals.row(item.sort_key()) else 0)

  @removals.get(item.sort_key()) else 0
}

pub fn Record.has_style(self, code: Code) -> Bool { @edits.count_by(it => it.style, code) > 0 }

pub fn Record.has_written_in(self, key_id: Str, code: Code) -> Bool {
  @edits.count_by(it => it.key_and_style, (key_id, code)) > 0
}

fn Record.undos_of(self, key_id: Str, code: Code) -> List<Undo> {
  @undos.get((key_id, code)) else []
}

spec fn Record.is_undone(self, step: Step, by: Author, code: Code) -> Bool {
  by is :key(id)
    and @undos.row((id, code)) is some(undos)
    and any undo in undos { step <= undo.through }
}

// Returns none unless an edit has been undone.
fn Record.mark_on(self, step: Step, by: Author, code: Code) -> Mark? {
  claim (result is not none) == @is_undone(step, by, code)

  :key(id) = by else return none
  @undos_of(id, code).first_where(undo => step <= undo.through)?.mark
}

fn Record.edit_at(self, step: Step) -> EditRow { @edits.get(step) else panic("no edit is removed") }

// Whether the record has each removal between two versions of a style, and gives each own value
// that differs. So no route can change an item in a way that an undo wouldn't know of.
pub fn Record.accounts_for(self, earlier: Record, before: Style, after: Style) -> Bool {
  // An edit that was added since `earlier` is known to stand. Finding that out for each of its
  // writes would read all of its key's marks each time.
  has_new_edit = @last_step > earlier.last_step and @has_same_marks(earlier)
  before.items.all((item, was) => {
    now = after.items.get(item) else return @last_removal(item) == @last_step
    differing = was.keys().filter(field => was.get(field) != now.get(field))
      + now.keys().filter(field => not was.has(field))
    differing.all(field => {
      if has_new_edit and @newest_write(item, field) is some(write) {
        return write.now == now.get(field)
      }

      @standing_value(item, field) is some(value) and value == now.get(field)
    })
  })
}

// What the record's last edit wrote to a field, unless the item has been removed since.
fn Record.newest_write(self, item: ItemId, field: Code) -> WriteRow? {
  if @last_removal(item) >= @last_step { return none }
  @writes.get(write_id(item, field, @last_step))
}

pub fn Record.has_same_marks(self, before: Record) -> Bool {
  @undos.all_changes(before.undos, (_, _, _) => false)
}

pub fn Record.only_adds_to(self, before: Record) -> Bool {
  @edits.all_old_rows(before.edits, _ => false)
    and @writes.all_old_rows(before.writes, _ => false)
    and @undos.all_changes(before.undos, (_, old_undos, new_undos) => {
      was = old_undos else return true
      new_undos is some(now) and now.first_items(was.size) == was
    })
}
