// What the comparisons with the model share. They translate its values into requests and replies.
import json
import ../model
import ./helpers { Issued, add_items, change, condition, edit_of, issue, manager }

// Plays a scene with the model's items and keys, and leaves the server ready for the next one.
pub fn with_model(catalog: model.Catalog, keys: [model.Key], scene: fn([Issued])) {
  with_model_items(catalog, () => with_model_keys(keys, scene))
}

pub fn with_model_items<R: Owned>(catalog: model.Catalog, scene: fn() -> R) -> R {
  add_model_items(catalog)
  outcome = scene()
  _ = manager().delete("/items/s")
  outcome
}

pub fn with_model_keys<R: Owned>(keys: [model.Key], scene: fn([Issued]) -> R) -> R {
  issued = keys.map(key => issue_model_key(key))
  outcome = scene(issued)
  for key in issued { _ = manager().delete("/keys/{key.id}") }
  outcome
}

fn add_model_items(catalog: model.Catalog) {
  items = catalog.present().map(path => {
    var own = json.object()
    for (owner, field), value in catalog.own {
      if owner == path { own = own.put(field, value) }
    }

    json.object().put("id", path).object("fields", own).finish()
  })

  expect add_items(items.join(",")).status() == 201
}

fn issue_model_key(key: model.Key) -> Issued {
  conditions = key.tests.map(test => {
    condition(test.field, if test.is_wanted { "one_of" } else { "none_of" }, test.values)
  })

  issue(key.holder, key.fields, conditions)
}

pub fn model_edit(changes: [model.Change]) -> Text {
  edit_of(
    changes.map(each_change => change(each_change.field, each_change.value, each_change.paths))
  )
}

pub fn model_shifts(keys: [model.Key], before: model.Catalog, after: model.Catalog) -> List<Text> {
  keys.filter(key => before.in_scope(key) != after.in_scope(key)).map(key => {
    "{key.holder} +{json.encode(model.gained(key, before, after))} -{json.encode(model.gained(key, after, before))}"
  })
}
