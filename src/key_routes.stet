// The routes that issue, show and revoke keys.
import codec
import error
import json { Json }
import server/auth
import server/http { Request, Response, SignedIn, Staff }
import server/verbs { Verbs }
import ./api { PageSize }
import ./ids { Code }
import ./scope { Scope }
import ./state { EditableFields, Key, database, manager_role }

// Every change is compared with every live key, and several times with its holder's own, so these
// bound how long it keeps other writers waiting.
const max_live_keys = 500
const max_live_keys_per_holder = 50

pub fn add_routes(edit router: http.Router<Text>) {
  router.write("POST /keys", issue)
  router.read("GET /keys", list)
  router.read("GET /keys/:id", show)
  router.write("DELETE /keys/:id", revoke)
  router.read("GET /my-key", show_own)
}

type Status = live | expired | revoked

data KeyView is Json {
  id: Text,
  holder: Code,
  fields: EditableFields,
  scope: Scope,
  expires_at: Moment,
  status: Status,
  issued_by: Text,
}

fn view_of(id: Str, key: Key, now: Moment) -> KeyView {
  KeyView {
    id,
    holder: key.holder,
    fields: key.fields,
    scope: key.scope,
    expires_at: key.expires_at,
    status: if key.is_live(now) { :live } else if key.is_revoked { :revoked } else { :expired },
    issued_by: key.issued_by,
  }
}

// An expiry is shown in UTC, and RFC 3339 has only four digits for a year.
const start_of_year_10000 = Moment.from_seconds(253_402_300_800)
type Expiry = Moment where it < start_of_year_10000, "must be in the year 9999 or before, in UTC"

data NewKey is Json { holder: Code, fields: EditableFields, scope: Scope, expires_at: Expiry }

fn issue(manager: Staff<Text>, request: Request, new: NewKey) -> Response {
  api.refuse_unread(request, api.NoQuery {})
  token = auth.new_token()
  database.write(request, manager, (state, tx) => {
    if new.expires_at <= tx.now {
      fail error.bad_request("expires_at must be in the future", code: "already_expired")
    }

    if state.live_keys(tx.now).size >= max_live_keys {
      fail error.conflict("at most 500 keys are live at once", code: "too_many_keys")
    }

    if state.live_keys_of(new.holder, tx.now).size >= max_live_keys_per_holder {
      fail error.conflict("a holder has at most 50 live keys", code: "too_many_keys")
    }

    id = tx.new_id()
    key = Key {
      holder: new.holder,
      fields: new.fields,
      scope: new.scope,
      expires_at: new.expires_at,
      issued_by: tx.user_id,
      token_hash: codec.hex(token.hash),
    }

    state.keys.insert(id, key)
    http.json_of(201, view_of(id, key, tx.now)).with_token("token", token)
  })
}

data Wanted is http.Query { after: Text = "", limit: PageSize = 50 }

data Page { keys: List<KeyView>, next: Text? }
Page is Json { writes_null = true }

fn list(_: Staff<Text>, request: Request, wanted: Wanted) -> Page {
  api.refuse_unread(request, wanted)
  now = Clock.now()
  database.read(request, state => {
    page = state.keys.all().page(wanted.after, wanted.limit, (id, key) => view_of(id, key, now))
    Page { keys: page.items, next: page.next }
  })
}

fn show(_: Staff<Text>, id: Str) -> KeyView {
  view_of(id, database.state().issued_key(id), Clock.now())
}

fn show_own(caller: SignedIn<Text>) -> KeyView {
  if caller.role == manager_role { fail error.not_found("a manager has no key") }
  now = Clock.now()
  view_of(caller.id, database.state().live_key(caller.id, now), now)
}

fn revoke(manager: Staff<Text>, request: Request, id: Str) -> Response {
  api.refuse_unread(request, api.NoQuery {})
  database.write(request, manager, (state, tx) => {
    tx.allow_when_full()
    if not state.keys.update(id, key => { key.is_revoked = true }) { fail error.not_found() }
    http.empty(204)
  })
}
