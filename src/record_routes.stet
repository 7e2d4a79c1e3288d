// The route that shows managers what each edit wrote.
import error
import server/http { Request, Staff }
import server/verbs { Verbs }
import ./api { PageSize }
import ./ids { Code }
import ./record { Page }
import ./state { State, database }

pub fn add_routes(edit router: http.Router<Text>) { router.read("GET /edits", list) }

data Wanted { key: Text?, style: Code?, after: Text = "", limit: PageSize = 50 }
Wanted is http.Query { null_is_none = false }

fn list(_: Staff<Text>, request: Request, wanted: Wanted) -> Page {
  database.read(request, state => {
    if wanted.key is some(id) { check_key(state, id) }
    if wanted.style is some(code) { check_style(state, code) }
    state.record.page(wanted.key, wanted.style, wanted.after, wanted.limit)
  })
}

fn check_key(state: State, id: Str) {
  if not state.keys.has(id) { fail error.not_found("that key was never issued") }
}

fn check_style(state: State, code: Code) {
  if not state.styles.has(code) and not state.record.has_style(code) {
    fail error.not_found("a style wasn't found")
  }
}
