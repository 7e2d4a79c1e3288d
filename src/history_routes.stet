// The route that shows managers how items have moved between keys.
import server/http { Request, Staff }
import server/verbs { Verbs }
import ./api { PageSize }
import ./history { Page }
import ./state { database }

pub fn add_routes(edit router: http.Router<Text>) { router.read("GET /history", list) }

// A blank `key` is the same as none, unlike on the other lists, since each entry names its key.
data Wanted is http.Query { key: Text?, after: Text = "", limit: PageSize = 50 }

fn list(_: Staff<Text>, request: Request, wanted: Wanted) -> Page {
  api.refuse_unread(request, wanted)
  database.read(request, state => {
    if wanted.key is some(id) { _ = state.issued_key(id) }
    state.history.page(wanted.key, wanted.after, wanted.limit)
  })
}
