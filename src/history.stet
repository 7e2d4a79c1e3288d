// The record of how items have moved between keys.
//
// One change can move a thousand items for each of hundreds of keys. So its items are stored once,
// and each key's row refers to them by position.
import json { Json }
import server/store
import ./api { PageSize }
import ./ids { Code, ItemId }

pub type Author = manager(Text) | key(Text)

// What one change did to the items that one key covers.
pub data KeyShift { key: Text, holder: Code, gained: List<ItemId>, lost: List<ItemId> }

data ChangeRow { at: Moment, by: Author, items: List<ItemId> }
data ChangeIndexes { by_key: store.Index<Text> }

ChangeIndexes is store.Indexes<Text, ChangeRow> {
  fn add_keys(edit self, _id: Text, change: ChangeRow) {
    if change.by is :key(id) { @by_key.add(id) }
  }
}

data ShiftRow { holder: Code, gained: List<Size>, lost: List<Size> }
data ShiftIndexes { key: store.Index<Text> }

ShiftIndexes is store.Indexes<(Text, Text), ShiftRow> {
  fn add_keys(edit self, id: (Text, Text), _shift: ShiftRow) { @key.add(id.1) }
}

// The tables are private, so other modules can only add to them.
pub type History {
  changes: store.Table<Text, ChangeRow, store.OnDisk, ChangeIndexes> = store.Table(),
  // These are by the change's id and the key's.
  shifts: store.Table<(Text, Text), ShiftRow, store.OnDisk, ShiftIndexes> = store.Table(),
}

pub History is store.Tables

pub fn History.new() -> History { History {} }

pub fn History.record(edit self, change_id: Str, at: Moment, by: Author, shifts: [KeyShift]) {
  if shifts.is_empty() { return }
  var positions = Map<ItemId, Size>()
  for shift in shifts {
    gained = shift.gained.map(id => position_of(edit positions, id))
    lost = shift.lost.map(id => position_of(edit positions, id))
    @shifts.insert((change_id, shift.key), ShiftRow { holder: shift.holder, gained, lost })
  }

  @changes.insert(change_id, ChangeRow { at, by, items: positions.keys() })
}

fn position_of(edit positions: Map<ItemId, Size>, id: ItemId) -> Size {
  positions.get_or_insert(id, positions.size)
}

pub fn History.changes_made_with(self, key_id: Str) -> Int {
  @changes.count_by(it => it.by_key, key_id)
}

pub fn History.only_adds_to(self, before: History) -> Bool {
  @changes.all_old_rows(before.changes, _ => false)
    and @shifts.all_old_rows(before.shifts, _ => false)
}

data Entry {
  at: Moment,
  by: Author,
  key: Text,
  holder: Code,
  gained: List<ItemId>,
  lost: List<ItemId>,
}

pub data Page { history: List<Entry>, next: Text? }
pub Page is Json { writes_null = true }

// Lists the shifts of one key, or of all, newest first.
pub fn History.page(self, only_key: Text?, cursor: Str, limit: PageSize) -> Page {
  page = if only_key is some(key) {
    @shifts
      .all_with_key(it => it.key, key)
      .reversed()
      .page(cursor, limit, (id, row) => @entry(id, row))
  } else {
    @shifts.all().reversed().page(cursor, limit, (id, row) => @entry(id, row))
  }

  Page { history: page.items, next: page.next }
}

fn History.entry(self, id: (Text, Text), shift: ShiftRow) -> Entry {
  (change_id, key) = id
  change = @changes.get(change_id) else panic("a shift is saved with its change")
  Entry {
    at: change.at,
    by: change.by,
    key,
    holder: shift.holder,
    gained: shift.gained.map(at => change.items[at]),
    lost: shift.lost.map(at => change.items[at]),
  }
}
