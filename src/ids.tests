test "an id reads back as it was written" {
  text = each("runner", "runner/red", "runner/sky-blue/38.5")
  expect ItemId.read(text)?.text() == text
}

test "a malformed id is refused" {
  expect ItemId.read(each("", "/", "a/", "a//b", "a/b/c/d", "Runner", "a/..", "é")) is none
  expect ItemId.read("a".repeat(32)) is not none and ItemId.read("a".repeat(33)) is none
}

test "a size's parent is its color, and a color's is its style" {
  expect ItemId.size("a", "b", "c").parent() == :color("a", "b")
  expect ItemId.color("a", "b").parent() == :style("a")
  expect ItemId.style("a").parent() is none
}
