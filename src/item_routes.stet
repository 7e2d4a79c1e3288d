// The routes for items.
import json { Json }
import server/http { Request, Response, Staff }
import server/verbs { Verbs }
import ./catalog { Fields }
import ./ids { ItemId }
import ./problems
import ./state { database }

pub fn add_routes(edit router: http.Router<Text>) { router.write("POST /items", add) }

data NewItem { id: ItemId, fields: Fields = Map() }
data NewItems is Json { items: List<NewItem> }

fn add(manager: Staff<Text>, request: Request, new: NewItems) -> Response {
  code = problems.only_style(new.items.map(item => item.id))
  database.write(request, manager, (state, _) => {
    var style = state.style(code)
    for item in new.items {
      style.add(item.id, item.fields) catch problem { fail problems.to_error(problem) }
    }

    state.styles.put(code, style)
    http.empty(201)
  })
}
