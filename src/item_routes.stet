// The routes for items.
import error
import json { Json }
import server/http { Request, Response, SignedIn, Staff }
import server/saved_state { Tx }
import server/verbs { Verbs }
import ./catalog { Fields, Sheet, Sheets, Style }
import ./ids { ItemId }
import ./api { PageSize }
import ./reports { Mode }
import ./scope { Scope, visible }
import ./state { State, database, manager_role }

pub fn add_routes(edit router: http.Router<Text>) {
  router.read("GET /items", list)
  router.read("GET /items/*", show)
  router.with(api.style_limits, group => {
    group.write("POST /items", add)
    group.write("DELETE /items/*", remove)
  })
}

data Item is Json { id: ItemId, fields: Sheet }

// A sheet has its style's fields first, even those that are overridden. They're sorted, since that
// order would say which fields a hidden style sets.
fn item_of(id: ItemId, sheet: Sheet) -> Item {
  Item { id, fields: Map.of(sheet.keys().sorted(), field => (field, sheet[field])) }
}

// Returns the scope that limits what a caller is shown, or none for all of the catalog. A manager
// may ask to look through any key.
fn lens(state: State, caller: SignedIn<Text>, key_id: Text?, now: Moment) -> Scope? {
  if caller.role == manager_role { return error.found(state.keys.get(try key_id)).scope }
  if key_id is not none {
    fail error.forbidden("only a manager may look through another key")
  }

  state.live_key(caller.id, now).scope
}

fn shown(lens: Scope?, style: Style) -> Sheets {
  if lens is some(scope) { visible(scope, style) } else { style.sheets() }
}

data Wanted { key: Text?, after: ItemId?, limit: PageSize = 50 }
Wanted is http.Query { null_is_none = false }

data Page { items: List<Item>, next: ItemId? }
Page is Json { writes_null = true }

fn list(caller: SignedIn<Text>, request: Request, wanted: Wanted) -> Page {
  now = Clock.now()
  database.read(request, state => page_of(state, lens(state, caller, wanted.key, now), wanted))
}

// The cursor is the last item that was shown. The store's own would name a style that was skipped,
// and a short page would show how many were.
fn page_of(state: State, lens: Scope?, wanted: Wanted) -> Page {
  var items = List<Item>()
  styles = state.styles.all()
  for row in if wanted.after is some(after) { styles.from(after.style_code()) } else { styles } {
    sheets = shown(lens, row.value())
    for id in sheets.keys().sorted_by(id => id.sort_key()) {
      if wanted.after is some(after) and id.sort_key() <= after.sort_key() { continue }
      if items.size == wanted.limit { return Page { next: items.last()?.id, items } }
      items.push(item_of(id, sheets[id]))
    }
  }

  Page { items, next: none }
}

// An item outside the caller's key gets the same 404 as one that doesn't exist.
fn show(caller: SignedIn<Text>, request: Request, path: http.Rest) -> Item {
  id = error.found(ItemId.read(path.text))
  now = Clock.now()
  database.read(request, state => {
    sheets = shown(lens(state, caller, none, now), state.style(id.style_code()))
    item_of(id, error.found(sheets.get(id)))
  })
}

// The proof of the store's rules can't see a route's `Staff` parameter from inside its change.
fn assume_manager(tx: Tx) {
  if tx.role != manager_role { panic("only a manager reaches this route") }
}

data NewItem { id: ItemId, fields: Fields = Map() }
data NewItems is Json { items: List<NewItem> }

fn add(manager: Staff<Text>, request: Request, mode: Mode, new: NewItems) -> Response {
  code = api.only_style(new.items.map(item => item.id))
  database.write(request, manager, (state, tx) => {
    assume_manager(tx)
    var style = state.style(code)
    for item in new.items {
      style.add(item.id, item.fields) catch problem { fail api.to_error(problem) }
    }

    report = reports.save(edit state, edit tx, mode, code, style)
    http.json_of(if mode.preview { 200 } else { 201 }, report)
  })
}

fn remove(manager: Staff<Text>, request: Request, mode: Mode, path: http.Rest) -> Response {
  id = error.found(ItemId.read(path.text))
  database.write(request, manager, (state, tx) => {
    assume_manager(tx)
    var style = state.style(id.style_code())
    if not style.items.has(id) { fail error.not_found() }
    style.remove(id)
    http.json_of(200, reports.save(edit state, edit tx, mode, id.style_code(), style))
  })
}
