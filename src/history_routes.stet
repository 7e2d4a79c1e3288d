// The route that shows managers how items have moved between keys.
import error
import server/http { Request, Staff }
import server/verbs { Verbs }
import ./api { PageSize }
import ./history { Page }
import ./state { database }

pub fn add_routes(edit router: http.Router<Text>) { router.read("GET /history", list) }

data Wanted is http.Query { key: Text?, after: Text = "", limit: PageSize = 50 }

fn list(_: Staff<Text>, request: Request, wanted: Wanted) -> Page {
  api.refuse_unread(request, wanted)
  database.read(request, state => {
    if wanted.key is some(id) and not state.keys.has(id) { fail error.not_found() }
    state.history.page(wanted.key, wanted.after, wanted.limit)
  })
}
