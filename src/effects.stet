// What a change to a style does to its items, once inheritance is followed.
import ./catalog { Style }
import ./ids { ItemId }

// The items that were added or removed, or have a field whose value or source is different.
pub fn changed_items(before: Style, after: Style) -> List<ItemId> {
  was = before.sheets()
  now = after.sheets()
  ids = Set.of(was.keys() + now.keys()).keys()
  ids.filter(id => was.get(id) != now.get(id)).sorted_by(id => id.sort_key())
}
