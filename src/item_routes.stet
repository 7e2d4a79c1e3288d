// The routes for items.
import error
import json { Json }
import server/http { Request, Response, Staff }
import server/verbs { Verbs }
import ./catalog { Fields, Sheet }
import ./ids { ItemId }
import ./api { PageSize }
import ./state { State, database }

pub fn add_routes(edit router: http.Router<Text>) {
  router.read("GET /items", list)
  router.read("GET /items/*", show)
  router.write("POST /items", add)
  router.write("DELETE /items/*", remove)
}

data Item is Json { id: ItemId, fields: Sheet }

data Wanted is http.Query { after: ItemId?, limit: PageSize = 50 }

data Page { items: List<Item>, next: ItemId? }
Page is Json { writes_null = true }

fn list(_: Staff<Text>, request: Request, wanted: Wanted) -> Page {
  database.read(request, state => page_of(state, wanted))
}

fn page_of(state: State, wanted: Wanted) -> Page {
  var items = List<Item>()
  styles = state.styles.all()
  for row in if wanted.after is some(after) { styles.from(after.style_code()) } else { styles } {
    style = row.value()
    for id in style.items.keys().sorted_by(id => id.sort_key()) {
      if wanted.after is some(after) and id.sort_key() <= after.sort_key() { continue }
      if items.size == wanted.limit { return Page { next: items.last()?.id, items } }
      items.push(Item { id, fields: style.sheet(id) })
    }
  }

  Page { items, next: none }
}

fn show(_: Staff<Text>, request: Request, path: http.Rest) -> Item {
  id = error.found(ItemId.read(path.text))
  database.read(request, state => {
    style = state.style(id.style_code())
    if not style.items.has(id) { fail error.not_found() }
    Item { id, fields: style.sheet(id) }
  })
}

data NewItem { id: ItemId, fields: Fields = Map() }
data NewItems is Json { items: List<NewItem> }

fn add(manager: Staff<Text>, request: Request, new: NewItems) -> Response {
  code = api.only_style(new.items.map(item => item.id))
  database.write(request, manager, (state, _) => {
    var style = state.style(code)
    for item in new.items {
      style.add(item.id, item.fields) catch problem { fail api.to_error(problem) }
    }

    state.put_style(code, style)
    http.empty(201)
  })
}

fn remove(manager: Staff<Text>, request: Request, path: http.Rest) -> Response {
  id = error.found(ItemId.read(path.text))
  database.write(request, manager, (state, _) => {
    var style = state.style(id.style_code())
    if not style.items.has(id) { fail error.not_found() }
    style.remove(id)
    state.put_style(id.style_code(), style)
    http.empty(204)
  })
}
