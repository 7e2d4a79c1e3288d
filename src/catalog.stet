// A style with its colors and sizes. Inheritance never leaves a style, so that's the unit which is
// stored, edited and judged.
import ./ids { Code, ItemId }

const max_items_per_style = 1_000
const max_own_fields = 50
const max_own_bytes = 16_384

// The fields that an item sets itself.
pub type Fields = Map<Code, Text>

pub data Style { items: Map<ItemId, Fields> = Map() }

pub type Problem = item_exists | no_parent | item_too_large | style_too_large

// The limit is on each item and not on the style, since room left in a style would tell a holder
// about items that they can't see.
pub fn fits(fields: Fields) -> Bool {
  fields.size <= max_own_fields and fields.values().sum(value => value.size) <= max_own_bytes
}

pub fn Style.add(edit self, id: ItemId, take fields: Fields) {
  if @items.has(id) { fail Problem.item_exists }
  if id.parent() is some(parent) and not @items.has(parent) { fail Problem.no_parent }
  if not fits(fields) { fail Problem.item_too_large }
  if @items.size >= max_items_per_style { fail Problem.style_too_large }
  @items[id] = fields
}
