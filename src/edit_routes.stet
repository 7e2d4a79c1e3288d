// The route that edits fields.
import error
import json { Json }
import server/http { Request, Response, Staff }
import server/verbs { Verbs }
import ./api
import ./edits { Change, Edit }
import ./effects
import ./ids { Code, ItemId }
import ./state { database }

pub fn add_routes(edit router: http.Router<Text>) { router.write("POST /edits", submit) }

type Targets = Set<ItemId> where 1 <= it.size <= 1_000
data SentChange { value: Text??, items: Targets }
type SentChanges = Map<Code, SentChange> where 1 <= it.size <= 50
data SentEdit is Json { changes: SentChanges }

// Only an explicit null clears a field, so that forgetting `value` can't erase one.
fn SentEdit.to_edit(self) -> Edit {
  var proposed: Edit = Map()
  for field, sent in @changes {
    value = error.check_field("changes.{field}.value", sent.value, "is needed, and may be null")
    proposed[field] = Change { value, items: sent.items }
  }

  proposed
}

data Edited is Json { changed: List<ItemId> }

fn submit(manager: Staff<Text>, request: Request, sent: SentEdit) -> Response {
  proposed = sent.to_edit()
  targets = edits.targets(proposed)
  code = api.only_style(targets.keys())
  database.write(request, manager, (state, _) => {
    before = state.style(code)
    if not targets.all(id => before.items.has(id)) { fail error.not_found("an item wasn't found") }
    after = edits.apply(proposed, before) else fail api.to_error(:item_too_large)
    state.put_style(code, after)
    http.json_of(200, Edited { changed: effects.changed_items(before, after) })
  })
}
