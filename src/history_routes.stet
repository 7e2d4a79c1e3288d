// The route that shows managers how items have moved between keys.
import json { Json }
import server/http { Request, Staff }
import server/verbs { Verbs }
import ./api { PageSize }
import ./state { HistoryEntry, database }

pub fn add_routes(edit router: http.Router<Text>) { router.read("GET /history", list) }

data Wanted is http.Query { key: Text?, after: Text = "", limit: PageSize = 50 }

data Page { history: List<HistoryEntry>, next: Text? }
Page is Json { writes_null = true }

fn list(_: Staff<Text>, request: Request, wanted: Wanted) -> Page {
  database.read(request, state => {
    page = if wanted.key is some(key) {
      state.history
        .all_with_key(it => it.key, key)
        .reversed()
        .page(wanted.after, wanted.limit, (_, entry) => some(copy entry))
    } else {
      state.history.all()
        .reversed()
        .page(wanted.after, wanted.limit, (_, entry) => some(copy entry))
    }

    Page { history: page.items, next: page.next }
  })
}
