// The history of how items have moved between keys. The edits themselves are in record.stet.
//
// One change can move a thousand items for each of hundreds of keys. So its items are stored once,
// and each key's row refers to them by position.
import json { Json }
import server/store
import ./api { PageSize }
import ./ids { Code, ItemId }

pub type Author = manager(Text) | key(Text)

// What one change did to the items that one key covers.
pub data KeyShift { key: Text, holder: Code, gained: List<ItemId>, lost: List<ItemId> }

// How much an entry counts toward the limit of the key whose edit made it.
fn KeyShift.weight(self) -> Int { 100 + 10 * (@gained.size + @lost.size) }

data ChangeRow { at: Moment, by: Author, items: List<ItemId> }
data ChangeIndexes { by_key: store.Index<Text> }

ChangeIndexes is store.Indexes<Text, ChangeRow> {
  fn add_keys(edit self, _id: Text, change: ChangeRow) {
    if change.by is :key(id) { @by_key.add(id) }
  }
}

data ShiftRow { holder: Code, gained: List<Size>, lost: List<Size> }
data ShiftIndexes { key: store.Index<Text> }

ShiftIndexes is store.Indexes<(Text, Text), ShiftRow> {
  fn add_keys(edit self, id: (Text, Text), _shift: ShiftRow) { @key.add(id.1) }
}

// The tables are private, so other modules can only add to them.
pub type History {
  changes: store.Table<Text, ChangeRow, store.OnDisk, ChangeIndexes> = store.Table(),
  // These are by the change's id and the key's.
  shifts: store.Table<(Text, Text), ShiftRow, store.OnDisk, ShiftIndexes> = store.Table(),
  // The total weight of the shifts that each key's edits have made, by its id.
  totals: store.Table<Text, Int> = store.Table(),
}

pub History is store.Tables

pub fn History.new() -> History { History {} }

// Whether the history says that this change made this shift.
pub spec fn History.says(self, change_id: Text, at: Moment, by: Author, shift: KeyShift) -> Bool {
  @changes.row(change_id) is some(change)
    and change.at == at
    and change.by == by
    and @shifts.row((change_id, shift.key)) is some(row)
    and row.stands_for(shift, change.items)
}

spec fn ShiftRow.stands_for(self, shift: KeyShift, items: [ItemId]) -> Bool {
  @holder == shift.holder
    and refer_to(@gained, shift.gained, items)
    and refer_to(@lost, shift.lost, items)
}

spec fn refer_to(positions: [Size], ids: [ItemId], items: [ItemId]) -> Bool {
  positions.size == ids.size and every at in 0..ids.size {
    positions[at] < items.size and items[positions[at]] == ids[at]
  }
}

pub fn History.add(edit self, change_id: Str, at: Moment, by: Author, shifts: [KeyShift]) {
  claim every shift in shifts { @says(change_id, at, by, shift) }

  // It adds no other shift, and alters none.
  claim every id: (Text, Text) {
    identical(@shifts.row(id), (old @shifts).row(id))
      or (id.0 == change_id
        and (old @shifts).row(id) is none
        and any shift in shifts { shift.key == id.1 })
  }

  // A key pays for each entry that it adds, and for nobody else's.
  claim every id: Text {
    @bytes_added_by(id) - (old self).bytes_added_by(id)
      == if by == :key(id) {
        shifts.sum(shift => 100 + 10 * (shift.gained.size + shift.lost.size))
      } else {
        0
      }
  }

  if shifts.is_empty() { return }
  var positions = Map<ItemId, Size>()
  for done, shift in shifts {
    // An item keeps its position, so the rows that are written already stay true.
    invariant is_numbered(positions)
    invariant every earlier in shifts[..done] {
      @shifts.row((change_id, earlier.key)) is some(row)
        and row.stands_for(earlier, positions.keys())
    }

    // Those are the only rows that differ.
    invariant every id: (Text, Text) {
      identical(@shifts.row(id), (old @shifts).row(id))
        or (id.0 == change_id
          and (old @shifts).row(id) is none
          and any earlier in shifts[..done] { earlier.key == id.1 })
    }

    gained = positions_of(edit positions, shift.gained)
    lost = positions_of(edit positions, shift.lost)
    @shifts.insert((change_id, shift.key), ShiftRow { holder: shift.holder, gained, lost })
  }

  @changes.insert(change_id, ChangeRow { at, by, items: positions.keys() })
  if by is :key(id) {
    @totals.put(id, @bytes_added_by(id) + shifts.sum(shift => shift.weight()))
  }
}

pub fn History.bytes_added_by(self, key_id: Str) -> Int { @totals.get(key_id) else 0 }

spec fn is_numbered(positions: Map<ItemId, Size>) -> Bool {
  every id, at in positions { at < positions.size and positions.keys()[at] == id }
}

// Gives the next position to each item that has none yet.
fn positions_of(edit positions: Map<ItemId, Size>, ids: [ItemId]) -> List<Size> {
  proved require is_numbered(positions)
  claim is_numbered(positions) and (old positions).keys().is_prefix_of(positions.keys())
  claim refer_to(result, ids, positions.keys())

  var found = List<Size>()
  for id in ids { found.push(positions.get_or_insert(id, positions.size)) }

  found
}

pub fn History.changes_added_by(self, key_id: Str) -> Int {
  @changes.count_by(it => it.by_key, key_id)
}

pub fn History.only_adds_to(self, before: History) -> Bool {
  @changes.all_old_rows(before.changes, _ => false)
    and @shifts.all_old_rows(before.shifts, _ => false)
}

pub fn History.has_same_shifts(self, before: History) -> Bool {
  @shifts.all_changes(before.shifts, (_, _, _) => false)
}

data Entry {
  at: Moment,
  by: Author,
  key: Text,
  holder: Code,
  gained: List<ItemId>,
  lost: List<ItemId>,
}

pub data Page { history: List<Entry>, next: Text? }
pub Page is Json { writes_null = true }

// Lists the shifts of one key, or of all, newest first.
pub fn History.page(self, only_key: Text?, cursor: Str, limit: PageSize) -> Page {
  page = if only_key is some(key) {
    @shifts
      .all_with_key(it => it.key, key)
      .reversed()
      .page(cursor, limit, (id, row) => @entry(id, row))
  } else {
    @shifts.all().reversed().page(cursor, limit, (id, row) => @entry(id, row))
  }

  Page { history: page.items, next: page.next }
}

fn History.entry(self, id: (Text, Text), shift: ShiftRow) -> Entry {
  claim result.key == id.1
  claim if identical(@shifts.row(id), some(shift)) {
    @says(id.0, result.at, result.by, KeyShift {
      key: result.key,
      holder: result.holder,
      gained: result.gained,
      lost: result.lost,
    })
  }

  (change_id, key) = id
  change = @changes.get(change_id) else panic("a shift is saved with its change")
  Entry {
    at: change.at,
    by: change.by,
    key,
    holder: shift.holder,
    gained: shift.gained.map(at => change.items[at]),
    lost: shift.lost.map(at => change.items[at]),
  }
}
