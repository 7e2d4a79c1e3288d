// A catalog service whose editing keys are scoped by product attributes. NOTES.md lists the rules
// that must always hold, and README.md says what checks each.

import codec
import cores
import settings
import system
import server/auth
import server/config
import server/http
import server/saved_state
import server/saved_state_disk
import ./api
import ./edit_routes
import ./history { History }
import ./history_routes
import ./item_routes
import ./key_routes
import ./record_routes
import ./reports { Mode }
import ./state { State, database, holder_role, manager_role }

// Items and history change only through `reports.save_all`, so no route skips a report or a
// preview.
claim never uses State.put_style except [reports.save_all]
claim never uses History.add except [reports.save_all]

// Every route saves in the mode that its request asked for.
claim before reports.save_all(_, _, mode, _) inside http.run_route {
  any http.has_read<Mode>(_, _, asked) returned _ { asked == mode }
}

// No route writes until it has checked that it isn't ignoring part of the request.
claim before saved_state.Database.write() inside http.run_route { api.refuse_unread returned _ }

// Nor does any list. The one other route that reads this way shows the item that its path names.
claim before saved_state.Database.read() inside http.run_route {
  api.refuse_unread returned _ or http.has_read<http.Rest> returned _
}

fn add_routes(edit router: http.Router<Text>) {
  item_routes.add_routes(edit router)
  edit_routes.add_routes(edit router)
  key_routes.add_routes(edit router)
  history_routes.add_routes(edit router)
  record_routes.add_routes(edit router)
  router.health("/healthz", () => true)
}

fn sign_in(managers: config.Tokens, request: http.SignInRequest) -> auth.SignIn<Text> {
  if auth.verify_token(request.bearer(), managers) is some(proof) {
    return auth.by_proof(proof, manager_role)
  }

  auth.by_hash(request.bearer(), hash => {
    (id, key) =
      database.state().keys.find(it => it.token_hash, codec.hex(hash)) else return :unknown
    if key.is_live(Clock.now()) { :found(id, holder_role) } else { :unknown }
  })
}

fn main() {
  system.private_file_modes()  // so that this machine's other users can't read what it saves
  host = settings.host("HOST") else "127.0.0.1"
  port = settings.port("PORT") else 8080
  managers = config.tokens_from_env("MANAGER_TOKENS")

  // An undo lists up to 2.5 MB of items for each key, and a repeat should get that reply again.
  http_config = http.Config { staff_role: manager_role, max_kept_response: 64 << 20 }

  // Check the settings first, since opening the data may upgrade it, and that can't be undone.
  http_config.validate(host)

  // An undo is one change, and may write some 500 MB. Each route has its own limits on size.
  options = saved_state.Options { max_change_bytes: system.no_limit }
  with saved_state.Store = saved_state_disk.open(database, options) {
    cores.each(config.core_count(port), _ => {
      http.serve(
        host,
        port,
        http_config,
        request => sign_in(managers, request),
        http.coded_errors,
        add_routes,
        store: database.upkeep(),
      )
    })
  }
}
