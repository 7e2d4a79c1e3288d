// The names of items. A style has colors and a color has sizes, and all three are items.

// The name of a style, a color, a size, a field or a holder. There's one way to spell each, so
// "Acme" and "acme" can't be two holders.
pub type Code = Text
  where is_code(it),
    "must be 1 to 32 of a-z, 0-9, '_', '-' and '.', and begin with a letter or a digit"

fn is_code(text: Str) -> Bool {
  text.size <= 32
    and text.bytes.first() is some('a'..='z' | '0'..='9')
    and text.bytes.all(byte => byte is 'a'..='z' | '0'..='9' | '_' | '-' | '.')
}

// It's written as a path: "runner", "runner/red" or "runner/red/38".
pub type ItemId = style(Code) | color(Code, Code) | size(Code, Code, Code)

pub ItemId is Shown {
  fn text(self) -> Text {
    match self {
      :style(style) => style
      :color(style, color) => "{style}/{color}"
      :size(style, color, size) => "{style}/{color}/{size}"
    }
  }
}

pub ItemId is FromText {
  misfit = "must be style, style/color or style/color/size"
  fn read(text: Str) -> ItemId? {
    match text.split('/').list() {
      [style] => :style(try Code.of(style))
      [style, color] => :color(try Code.of(style), try Code.of(color))
      [style, color, size] => :size(try Code.of(style), try Code.of(color), try Code.of(size))
      else => none
    }
  }
}

pub fn ItemId.style_code(self) -> Code {
  match self {
    :style(style) | :color(style, _) | :size(style, _, _) => style
  }
}

pub fn ItemId.parent(self) -> ItemId? {
  match self {
    :style(_) => none
    :color(style, _) => :style(style)
    :size(style, color, _) => :color(style, color)
  }
}

pub type Level = style | color | size

pub fn ItemId.level(self) -> Level {
  match self {
    :style(_) => :style
    :color(_, _) => :color
    :size(_, _, _) => :size
  }
}

// Returns the style or color that this item is within, or the item itself if it's at or above that
// level.
pub fn ItemId.up_to(self, level: Level) -> ItemId {
  match (self, level) {
    (_, :style) => :style(@style_code())
    (:size(style, color, _), :color) => :color(style, color)
    else => self
  }
}

// Whether this is the other item, or one of its colors or sizes.
pub fn ItemId.is_within(self, other: ItemId) -> Bool {
  self == other or @parent() == other or @parent()?.parent() == other
}

// An item of a map, and the colors and sizes that it has there.
pub fn family<V>(items: Map<ItemId, V>, id: ItemId) -> List<ItemId> {
  claim if items.has(id) {
    every other: ItemId {
      result.has(other) == (items.has(other) and other.is_within(id))
    }
  }

  if id is :size(_, _, _) { return [id] }
  items.filter_map((other, _) => if other.is_within(id) { other } else { none })
}

// Sorts each item just before those within it.
pub fn ItemId.sort_key(self) -> (Text, Text, Text) {
  match self {
    :style(style) => (style, "", "")
    :color(style, color) => (style, color, "")
    :size(style, color, size) => (style, color, size)
  }
}

// Whether these are sorted, with none repeated. A list's order then says nothing that its items
// don't.
pub spec fn is_in_order(ids: [ItemId]) -> Bool {
  every later in 0..ids.size {
    every earlier in 0..later { ids[earlier].sort_key() < ids[later].sort_key() }
  }
}

pub fn in_order(ids: Set<ItemId>) -> List<ItemId> {
  claim every id: ItemId { result.has(id) == ids.has(id) }
  claim is_in_order(result)

  sorted = ids.keys().sorted_by(id => id.sort_key())
  prove every later in 0..sorted.size {
    every earlier in 0..later { sorted[earlier].sort_key() <= sorted[later].sort_key() }
  }

  prove every later in 0..sorted.size {
    every earlier in 0..later { sorted[earlier] != sorted[later] }
  }

  sorted
}
