// A style with its colors and sizes. Inheritance never leaves a style, so that's the unit which is
// stored, edited and judged.
import ./ids { Code, ItemId, Level }

const max_items_per_style = 1_000
const max_own_fields = 50
pub const max_own_bytes = 16_384

// The fields that an item sets itself.
pub type Fields = Map<Code, Text>

pub data Style { items: Map<ItemId, Fields> = Map() }

pub type Styles = Map<Code, Style>

// A field's value, and which of the item, its color and its style sets it.
pub data Setting { value: Text, from: Level }

// All of an item's fields, including those that it inherits.
pub type Sheet = Map<Code, Setting>
pub type Sheets = Map<ItemId, Sheet>

pub type Problem = item_exists | no_parent | item_too_large | style_too_large

// The limit is on each item and not on the style, since room left in a style would tell a holder
// about items that they can't see.
pub fn fits(fields: Fields) -> Bool {
  fields.size <= max_own_fields and fields.values().sum(value => value.size) <= max_own_bytes
}

pub proof fn fitting_ignores_order(one: Fields, other: Fields) {
  require one == other
  claim fits(one) == fits(other)

  permutation_of_equal_maps(one, other)
}

// Whether the items are all of this style, each has its parent, and none is too large. The store
// checks this of every style that's saved, and the proofs of offers and lists rely on it.
pub fn Style.is_well_formed(self, code: Code) -> Bool {
  @items.all((id, fields) => id.style_code() == code and @has_parent_of(id) and fits(fields))
}

// The bytes that the items' own values count as, toward a key's limit. Even an empty one takes
// memory.
pub fn Style.weight(self) -> Int {
  @items.map((_, fields) => fields.map((_, value) => value.size + 100).sum()).sum()
}

pub fn Style.first_too_large(self) -> ItemId? {
  @items
    .filter_map((id, fields) => if fits(fields) { none } else { id })
    .min_by(id => id.sort_key())
}

pub fn Style.has_parent_of(self, id: ItemId) -> Bool {
  if id.parent() is some(parent) { @items.has(parent) } else { true }
}

pub fn Style.add(edit self, id: ItemId, take fields: Fields) {
  if @items.has(id) { fail Problem.item_exists }
  if not @has_parent_of(id) { fail Problem.no_parent }
  if not fits(fields) { fail Problem.item_too_large }
  if @items.size >= max_items_per_style { fail Problem.style_too_large }
  @items[id] = fields
}

// Removes an item, and its colors and sizes.
pub fn Style.remove(edit self, id: ItemId) { @items.retain((other, _) => not other.is_within(id)) }

// Whether one of an item's colors or sizes has a field just as that item does, even if that's not
// at all.
pub fn Style.inherits(self, heir: ItemId, field: Code, id: ItemId) -> Bool {
  color = heir.up_to(:color)
  not @sets(heir, field) and (color == id or not @sets(color, field))
}

fn Style.sets(self, id: ItemId, field: Code) -> Bool { @items.get(id)?.has(field) == true }

pub fn Style.own_value(self, id: ItemId, field: Code) -> Text? { @items.get(id)?.get(field) }

pub spec fn Style.own_setting(self, id: ItemId, field: Code) -> Setting? {
  Setting { value: try (try @items.get(id)).get(field), from: id.level() }
}

// Inheritance, as the spec has it: a size's own value, or else its color's, or else its style's.
pub spec fn Style.setting(self, id: ItemId, field: Code) -> Setting? {
  match id {
    :style(_) => @own_setting(id, field)
    :color(style, _) => @own_setting(id, field) else @own_setting(:style(style), field)
    :size(style, color, _) => @own_setting(id, field)
      else @own_setting(:color(style, color), field)
      else @own_setting(:style(style), field)
  }
}

// One field of an item's sheet, for when the rest isn't needed.
pub fn Style.look_up(self, id: ItemId, field: Code) -> Setting? {
  claim result == @setting(id, field)

  for level in [Level.size, :color, :style] {
    source = id.up_to(level)
    if @own_value(source, field) is some(value) { return Setting { value, from: source.level() } }
  }

  none
}

pub fn Style.sheet(self, id: ItemId) -> Sheet {
  claim every field: Code { result.get(field) == @setting(id, field) }

  var sheet: Sheet = Map()
  if id.parent() is some(parent) {
    if parent.parent() is some(grandparent) { @overlay(grandparent, edit sheet) }
    @overlay(parent, edit sheet)
  }

  @overlay(id, edit sheet)
  sheet
}

fn Style.overlay(self, id: ItemId, edit sheet: Sheet) {
  claim every field: Code {
    sheet.get(field) == (@own_setting(id, field) else (old sheet).get(field))
  }

  own = @items.get(id) else return
  for field, value in own { sheet[field] = Setting { value, from: id.level() } }
}

pub fn Style.sheets(self) -> Sheets {
  claim every id: ItemId { result.has(id) == @items.has(id) }
  claim every id, sheet in result {
    every field: Code { sheet.get(field) == @setting(id, field) }
  }

  var sheets: Sheets = Map()
  for id, _ in @items { sheets[id] = @sheet(id) }
  sheets
}

// Sets a field of a sheet, or removes it if `setting` is none.
pub fn put_setting(edit sheet: Sheet, field: Code, setting: Setting?) {
  if setting is some(new) { sheet[field] = new } else { sheet.swap_remove(field) }
}

// Whether an item with this sheet would be within the limits on its size.
pub fn has_room(id: ItemId, sheet: Sheet) -> Bool { fits(own_fields(id, sheet)) }

pub fn own_fields(id: ItemId, sheet: Sheet) -> Fields {
  claim every field: Code {
    result.get(field)
      == if sheet.get(field)?.from == id.level() { sheet.get(field)?.value } else { none }
  }

  var own: Fields = Map()
  for field, setting in sheet {
    if setting.from == id.level() { own[field] = setting.value }
  }

  own
}

pub spec fn has_sorted_fields(sheet: Sheet) -> Bool {
  every later in 0..sheet.size {
    every earlier in 0..later { sheet.keys()[earlier] < sheet.keys()[later] }
  }
}

// A sheet has its style's fields first, even those that are overridden. It's sorted before it's
// shown, since that order would say which fields a hidden style sets.
pub fn with_sorted_fields(sheet: Sheet) -> Sheet {
  claim has_sorted_fields(result)
  claim every field: Code { result.get(field) == sheet.get(field) }

  fields = sheet.keys().sorted()

  prove every later in 0..fields.size {
    every earlier in 0..later { fields[earlier] != fields[later] }
  }

  var sorted: Sheet = Map()
  for at, field in fields {
    invariant sorted.keys() == fields[..at]
    invariant every done, setting in sorted { sheet.get(done) == setting }

    sorted[field] = sheet[field]
  }

  sorted
}
