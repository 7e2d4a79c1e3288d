// A slow, plain model of the spec, over one small style. It calls none of the server's code.
import random

pub const paths: List<Text> = ["s", "s/a", "s/a/1", "s/a/2", "s/b", "s/b/1", "s/b/2"]
pub const fields: List<Text> = ["brand", "note", "season"]
pub const values: List<Text> = ["x", "y", "z"]

// Each item's own values, by its path and the field.
pub data Catalog { own: Map<(Text, Text), Text> = Map(), absent: Set<Text> = Set() }

pub data Test { field: Text, is_wanted: Bool, values: List<Text> }
pub data Key { holder: Text, fields: List<Text>, tests: List<Test> }
pub data Change { field: Text, value: Text?, paths: List<Text> }

fn parent_of(path: Str) -> Text? {
  (head, tail) = path.cut_last('/')
  if tail is none { none } else { head }
}

pub fn Catalog.present(self) -> List<Text> { paths.filter(path => not @absent.has(path)) }

pub fn Catalog.without(self, removed: Str) -> Catalog {
  gone = paths.filter(path => path.starts_with(removed))
  Catalog {
    own: @own.filter((place, _) => not gone.has(place.0)),
    absent: @absent.union(Set.of(gone)),
  }
}

// Returns none if the item is there already, or its parent isn't.
pub fn Catalog.adding(self, path: Str) -> Catalog? {
  if not @absent.has(path) or (parent_of(path) is some(parent) and @absent.has(parent)) {
    return none
  }

  Catalog { own: @own, absent: @absent.difference(Set.of([Text(path)])) }
}

// Returns a field's value, and the path of the item that sets it.
pub fn Catalog.look_up(self, path: Str, field: Str) -> (Text, Text)? {
  if @own.get((path, field)) is some(value) { return (value, path) }
  @look_up(try parent_of(path), field)
}

pub fn Catalog.edited(self, changes: [Change]) -> Catalog {
  var own = copy @own
  for change in changes {
    for path in change.paths {
      if change.value is some(value) {
        own[(path, change.field)] = value
      } else {
        own.swap_remove((path, change.field))
      }
    }
  }

  Catalog { own, absent: @absent }
}

pub fn Catalog.in_scope(self, key: Key) -> List<Text> {
  @present().filter(path => key.tests.all(test => {
    @look_up(path, test.field) is some((value, _)) and test.values.has(value) == test.is_wanted
  }))
}

pub fn changed(before: Catalog, after: Catalog) -> List<Text> {
  before.present()
    .filter(path => fields.any(field => before.look_up(path, field) != after.look_up(path, field)))
}

pub fn gained(key: Key, before: Catalog, after: Catalog) -> List<Text> {
  after.in_scope(key).filter(path => not before.in_scope(key).has(path))
}

pub fn Catalog.accepts(self, key: Key, all_keys: [Key], changes: [Change]) -> Bool {
  seen = @in_scope(key)
  for change in changes {
    if not key.fields.has(change.field) { return false }
    for path in change.paths {
      if not seen.has(path) { return false }
      if change.value is none and parent_of(path) is some(parent) and not seen.has(parent) {
        return false
      }
    }
  }

  after = @edited(changes)
  changed(self, after).all(path => seen.has(path) and after.in_scope(key).has(path))
    and all_keys.all(other => other.holder != key.holder or gained(other, self, after).is_empty())
}

// The offer that NOTES.md describes, found by trying each change on each item, parents first.
pub fn Catalog.offer(self, key: Key, all_keys: [Key], changes: [Change]) -> List<Change> {
  whole = @edited(changes)
  var offered = List<Change>()
  for path in @in_scope(key) {
    so_far = @edited(offered)
    kept = changes
      .map(change => Change { ..change, paths: [path] })
      .filter(part => so_far.takes(part, changes, whole, @in_scope(key)))
      .filter(part => key.fields.has(part.field) and not so_far.loses_an_item(key, part))
      .filter(part => {
        not (so_far.reaches_hidden_item(key, [part]) and @can_probe(key, all_keys, part))
      })

    if @accepts(key, all_keys, offered + kept) { offered.append(kept) }
  }

  changes
    .map(change => Change {
      ..change,
      paths: offered.filter(part => part.field == change.field).map(part => part.paths[0]),
    })
    .filter(change => not change.paths.is_empty())
}

// Whether a change to one item takes it to where the whole edit would.
fn Catalog.takes(self, part: Change, changes: [Change], whole: Catalog, seen: [Text]) -> Bool {
  (path, field) = (part.paths[0], part.field)
  asked = whole.look_up(path, field)
  if part.value is some(value) {
    return asked?.0 == value and @look_up(path, field)?.0 != value
  }

  changes.any(change => change.field == field and change.paths.has(path))
    and @own.has((path, field))
    and (parent_of(path).map(parent => seen.has(parent)) else true)
    and @edited([part]).look_up(path, field) == asked
}

fn Catalog.loses_an_item(self, key: Key, part: Change) -> Bool {
  not gained(key, @edited([part]), self).is_empty()
}

// Whether one of the changes that NOTES.md names for this field on this item would be accepted if
// nothing were hidden in it.
fn Catalog.can_probe(self, key: Key, all_keys: [Key], part: Change) -> Bool {
  seen = @in_scope(key)
  hidden = paths.filter(path => path.starts_with(part.paths[0]) and not seen.has(path))
  bare = Catalog { own: @own, absent: @absent.union(Set.of(hidden)) }
  var tries: List<Text?> = [part.value, @look_up(part.paths[0], part.field)?.0, none, some("")]
  for test in all_keys.filter(other => other.holder == key.holder).flat_map(held => held.tests) {
    if test.field == part.field { tries.append(test.values.map(value => some(value))) }
  }

  tries.any(value => {
    single = Change { ..part, value }
    not changed(bare, bare.edited([single])).is_empty() and bare.accepts(key, all_keys, [single])
  })
}

// Each change of one field on one item.
pub fn single_changes() -> List<Change> {
  choices: List<Text?> = [none, some("")] + values.map(value => some(value))
  paths.flat_map(path => {
    fields.flat_map(field => choices.map(value => Change { field, value, paths: [path] }))
  })
}

pub fn pick(edit rng: random.Rng, choices: [Text]) -> Text { choices[rng.below(choices.size)] }

fn pick_two(edit rng: random.Rng, choices: [Text]) -> List<Text> {
  Set.of([pick(edit rng, choices), pick(edit rng, choices)]).keys()
}

// The style sets every field, and the others override a few.
pub fn random_catalog(edit rng: random.Rng) -> Catalog {
  var catalog = Catalog {}
  for path in paths {
    for field in fields {
      if path == "s" or rng.below(4) == 0 { catalog.own[(path, field)] = pick(edit rng, values) }
    }
  }

  catalog
}

// All that a holder may know of a catalog.
fn Catalog.view(self, key: Key) -> List<(Text, List<(Text, Text)?>)> {
  @in_scope(key).map(path => (path, fields.map(field => @look_up(path, field))))
}

// Returns a catalog that looks the same through a key, with its hidden items changed or removed.
pub fn random_twin(edit rng: random.Rng, catalog: Catalog, key: Key) -> Catalog {
  var twin = copy catalog
  for _ in 0..20 {
    path = pick(edit rng, twin.present())
    value = if rng.below(2) == 0 { none } else { some(pick(edit rng, values)) }
    change = Change { field: pick(edit rng, fields), value, paths: [path] }
    tried = if path != "s" and rng.below(8) == 0 {
      twin.without(path)
    } else {
      twin.edited([change])
    }

    if tried.view(key) == catalog.view(key) { twin = tried }
  }

  twin
}

pub fn Catalog.reaches_hidden_item(self, key: Key, changes: [Change]) -> Bool {
  changed(self, @edited(changes)).any(path => not @in_scope(key).has(path))
}

pub fn random_key(edit rng: random.Rng, holder: Str) -> Key {
  var tests = List<Test>()
  for field in pick_two(edit rng, fields) {
    is_wanted = rng.below(2) == 0
    tests.push(Test {
      field,
      is_wanted,
      values: if is_wanted { pick_two(edit rng, values) } else { [pick(edit rng, values)] },
    })
  }

  Key { holder, fields: if rng.below(3) == 0 { pick_two(edit rng, fields) } else { fields }, tests }
}

fn with_parents(named: [Text]) -> List<Text> {
  paths.filter(path => named.any(child => child == path or parent_of(child) == path))
}

pub fn random_edit(edit rng: random.Rng) -> List<Change> {
  var changes = List<Change>()
  for field in pick_two(edit rng, fields).first_items(1 + rng.below(2)) {
    value = if rng.below(5) == 0 { none } else { some(pick(edit rng, values)) }
    named = pick_two(edit rng, paths).first_items(1 + rng.below(2))
    changes.push(Change {
      field,
      value,
      paths: if rng.below(4) == 0 { with_parents(named) } else { named },
    })
  }

  changes
}

const brands: List<Text> = ["", "x", "y", "z", "zz"]

fn random_brand_tests(edit rng: random.Rng, count: Size) -> List<Test> {
  List.filled_by(count, _ => {
    Test { field: "brand", is_wanted: rng.below(2) == 0, values: pick_two(edit rng, brands) }
  })
}

// An edit of a brand and a note, where a hidden item inherits just the brand. So whether the note
// is offered turns on which brands the holder could preview. The first key is the one in use.
pub fn random_probing(edit rng: random.Rng) -> (Catalog, List<Key>, List<Change>) {
  var catalog = Catalog {}
  hidden = pick(edit rng, ["s/a", "s/a/1"])
  catalog.own[("s", "season")] = "x"
  catalog.own[(hidden, "season")] = "y"
  catalog.own[(hidden, "note")] = "x"
  for path in ["s", "s/a", "s/a/2"] {
    if rng.below(2) == 0 { catalog.own[(path, "brand")] = pick(edit rng, brands) }
  }

  keys = List.filled_by(2 + rng.below(4), at => {
    season = if at == 0 or rng.below(2) == 0 { "x" } else { "z" }
    tests = random_brand_tests(edit rng, rng.below(2) + min(at, 1))
    Key {
      holder: if at == 1 and rng.below(2) == 0 { "mill" } else { "agency" },
      fields,
      tests: tests + [Test { field: "season", is_wanted: true, values: [season] }],
    }
  })

  named: List<Text> = [pick(edit rng, ["s", "s/a"])]
  brand = Change { field: "brand", value: pick(edit rng, brands), paths: named }
  (catalog, keys, [brand, Change { field: "note", value: "y", paths: named }])
}

// Something that was done to the catalog. `by` is a key's position, or none for a manager.
pub data Edited { by: Int?, changes: List<Change>, is_undone: Bool = false }
pub type Event = edited(Edited) | removed(Text) | added(Text, Change)

// The catalog as it would be if the undone edits had never been made, and all the rest had.
pub fn Catalog.replayed(self, events: [Event]) -> Catalog {
  var catalog = copy self
  for event in events {
    catalog = match event {
      :edited(made) => if made.is_undone { catalog } else { catalog.edited(made.changes) }
      :removed(path) => catalog.without(path)
      :added(path, own) => (catalog.adding(path) else panic("it was added")).edited([own])
    }
  }

  catalog
}

// Marks a key's edits as undone, and returns how many writes they have.
pub fn undo(edit events: List<Event>, key: Int) -> Int {
  var count = 0
  for edit event in events {
    if edit event is :edited(made) and made.by == key and not made.is_undone {
      made.is_undone = true
      count += made.changes.sum(change => change.paths.size)
    }
  }

  count
}

pub data Write { item: Text, field: Text, was: Text?, now: Text? }

pub fn Catalog.writes_of(self, changes: [Change]) -> List<Write> {
  changes
    .flat_map(change => change.paths.map(item => Write {
      item,
      field: change.field,
      was: @own.get((item, change.field)),
      now: change.value,
    }))
    .sorted_by(write => (write.item[..], write.field[..]))
}
