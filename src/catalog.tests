test "an item is added once, and after its parent" {
  var style = Style {}
  expect style.add(:color("a", "red"), Map()) fails :no_parent
  style.add(:style("a"), Map())
  style.add(:color("a", "red"), Map())
  expect style.add(:color("a", "red"), Map()) fails :item_exists
}

test "a style has at most 1,000 items" {
  var style = Style {}
  style.add(:style("a"), Map())
  for n in 1..1_000 { style.add(:color("a", "c{n}"), Map()) }
  expect style.add(:color("a", "last"), Map()) fails :style_too_large
}

fn fields_of(count: Size, bytes_each: Size) -> Fields {
  var fields: Fields = Map()
  for n in 0..count { fields["f{n}"] = "x".repeat(bytes_each) }
  fields
}

test "each of a style's own values weighs its bytes and 100 more" {
  var style = Style {}
  style.add(:style("a"), Map.of_pairs([(Code("empty"), Text("")), (Code("icon"), Text("👟"))]))
  style.add(:color("a", "red"), fields_of(3, 10))
  style.add(:size("a", "red", "38"), Map())
  expect style.weight() == 100 + 104 + 3 * 110
}

test "an item has at most 50 fields and 16 KiB of its own" {
  expect fits(fields_of(50, 1)) and not fits(fields_of(51, 1))
  expect fits(fields_of(2, 8_192)) and not fits(fields_of(2, 8_193))
}
