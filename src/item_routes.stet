// The routes for items.
import error
import json { Json }
import server/http { Request, Response, SignedIn, Staff }
import server/verbs { Verbs }
import ./catalog { Fields }
import ./ids { ItemId }
import ./api { PageSize }
import ./reports { Mode }
import ./state { assume_manager, database }
import ./views { Item, Lens, Page }

pub fn add_routes(edit router: http.Router<Text>) {
  router.read("GET /items", list)
  router.read("GET /items/*", show)
  router.with(api.style_limits, group => {
    group.write("POST /items", add)
    group.write("DELETE /items/*", remove)
  })
}

data Wanted { key: Text?, after: ItemId?, limit: PageSize = 50 }
Wanted is http.Query { null_is_none = false }

fn list(caller: SignedIn<Text>, request: Request, wanted: Wanted) -> Page {
  views.check_may_name_key(caller, wanted.key)
  api.refuse_unread(request, wanted)
  now = Clock.now()
  database.read(request, state => {
    views.page(state, Lens(state, caller, wanted.key, now), wanted.after, wanted.limit)
  })
}

fn show(caller: SignedIn<Text>, request: Request, path: http.Rest) -> Item {
  id = error.found(ItemId.read(path.text))
  now = Clock.now()
  database.read(
    request,
    state => error.found(views.item(state, Lens(state, caller, none, now), id)),
  )
}

data NewItem { id: ItemId, fields: Fields = Map() }
data NewItems is Json { items: List<NewItem> }

fn add(manager: Staff<Text>, request: Request, mode: Mode, new: NewItems) -> Response {
  api.refuse_unread(request, mode)
  code = api.only_style(new.items.map(item => item.id))
  database.write(request, manager, (state, tx) => {
    assume_manager(tx)
    var style = state.style(code)
    for item in new.items {
      style.add(item.id, item.fields) catch problem { fail api.to_error(problem) }
    }

    report = reports.save(edit state, edit tx, mode, code, style)
    http.json_of(if mode.preview { 200 } else { 201 }, report)
  })
}

fn remove(manager: Staff<Text>, request: Request, mode: Mode, path: http.Rest) -> Response {
  api.refuse_unread(request, mode)
  id = error.found(ItemId.read(path.text))
  database.write(request, manager, (state, tx) => {
    assume_manager(tx)
    var style = state.style(id.style_code())
    if not style.items.has(id) { fail error.not_found() }
    for item in ids.family(style.items, id) { state.record.note_removal(item) }
    style.remove(id)
    http.json_of(200, reports.save(edit state, edit tx, mode, id.style_code(), style))
  })
}
