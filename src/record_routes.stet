// The routes that show what each edit wrote, and let a manager undo a key's.
import error
import format
import json { Json }
import server/http { Request, Response, SignedIn, Staff }
import server/saved_state { Tx }
import server/verbs { Verbs }
import ./api { PageSize }
import ./catalog { Styles }
import ./ids { Code, ItemId }
import ./record { Page }
import ./reports { Mode, Report }
import ./scope { is_in_scope }
import ./state { State, assume_manager, database, manager_role }
import ./views { Lens }

const never_issued: error.Sentence = "that key was never issued"

const max_items_per_undo = 25_000

// An undo may rewrite 25 of the largest styles, and move all of their items for every key, which
// takes up to a minute and 5 GB.
const undo_limits = http.Options { cpu: 60s, time_limit: 10m, memory: 8 << 30 }

pub fn add_routes(edit router: http.Router<Text>) {
  router.read("GET /edits", list)
  router.with(undo_limits, group => group.write("POST /undo", undo))
}

data Wanted { key: Text?, style: Code?, after: Text = "", limit: PageSize = 50 }
Wanted is http.Query { null_is_none = false }

fn list(caller: SignedIn<Text>, request: Request, wanted: Wanted) -> Page {
  views.check_may_name_key(caller, wanted.key)
  api.refuse_unread(request, wanted)
  now = Clock.now()
  database.read(request, state => {
    if caller.role != manager_role { return own_writes(state, caller, wanted, now) }
    if wanted.key is some(id) { _ = state.issued_key(id, never_issued) }
    if wanted.style is some(code) { check_style(state, code) }
    state.record.page(wanted.key, wanted.style, wanted.after, wanted.limit)
  })
}

// A holder is shown no item that's outside their key now, even one that they once edited. Nor are
// they told whether a style exists, unless they can see it.
fn own_writes(state: State, holder: SignedIn<Text>, wanted: Wanted, now: Moment) -> Page {
  proved require holder.role != manager_role
  claim if wanted.key is not none or state.live_row(holder.id, now) is none { fails }
  claim if succeeds and state.live_row(holder.id, now) is some(key) {
    every write in result.writes {
      write.by == :key(holder.id)
        and is_in_scope(key.scope, state.stored(write.item.style_code()), write.item)
        and state.record.has_write(write)
    }
  }

  lens = Lens(state, holder, wanted.key, now)
  if wanted.style is some(code)
      and not state.record.has_written_in(holder.id, code)
      and not lens.has_style(state, code) {
    fail no_such_style()
  }

  state.record.own_page(
    holder.id,
    wanted.style,
    wanted.after,
    wanted.limit,
    item => lens.has_item(state, item),
  )
}

fn check_style(state: State, code: Code) {
  if not state.styles.has(code) and not state.record.has_style(code) { fail no_such_style() }
}

fn no_such_style() -> error.Error { error.not_found("a style wasn't found") }

type Codes = List<Code> where 1 <= it.size <= 1_000

// A null is refused, so that a list that went missing can't widen an undo to every style.
data SentUndo { key: Text, styles: Codes? }
SentUndo is Json { null_is_none = false }

fn undo(manager: Staff<Text>, request: Request, mode: Mode, sent: SentUndo) -> Response {
  api.refuse_unread(request, mode)
  database.write(request, manager, (state, tx) => {
    assume_manager(tx)
    codes = styles_to_undo(state, sent)
    check_size(state, codes)
    match undo_in(edit state, edit tx, mode, sent.key, codes) {
      :undone(reply) => http.json_of(200, reply)
      :too_large(item) => too_large_reply(item)
    }
  })
}

// Returns the styles where there are writes to mark, in order.
fn styles_to_undo(state: State, sent: SentUndo) -> List<Code> {
  _ = state.issued_key(sent.key, never_issued)
  for code in sent.styles else [] { check_style(state, code) }
  codes = if sent.styles is some(named) {
    Set.of(named).keys().sorted()
  } else {
    state.record.styles_of(sent.key)
  }

  codes.filter(code => not state.record.standing_edits(sent.key, code).is_empty())
}

fn check_size(state: State, codes: [Code]) {
  var items = 0
  for code in codes {
    items += state.style(code).items.size
    if items > max_items_per_undo {
      fail error.new(
        422,
        "an undo covers at most 25,000 items, so name fewer styles",
        code: "undo_too_large",
      )
    }
  }
}

data Undone is Json { report: format.Flat<Report>, undone: Int }
type Answer = undone(Undone) | too_large(ItemId)

// If an item is too large, the reply's status has the store discard the marks.
fn undo_in(edit state: State, edit tx: Tx, mode: Mode, key_id: Str, codes: [Code]) -> Answer {
  // It's one change, whose report is the reply's. If it's refused, no item changes.
  claim if result is :undone(reply) {
    reports.save_all.calls.size == 1
      and last reports.save_all returned report
      and identical(report, reply.report.value)
  } else {
    identical(state.styles, (old state).styles) and identical(state.history, (old state).history)
  }

  // It adds and removes no item, and leaves the keys and what they've used as they were.
  claim every code: Code {
    every id: ItemId {
      state.stored(code).items.has(id) == (old state).stored(code).items.has(id)
    }
  }

  claim identical(state.keys, (old state).keys) and identical(state.spent, (old state).spent)
  claim every id: Text {
    state.record.bytes_added_by(id) == (old state).record.bytes_added_by(id)
  }

  claim if (old tx).role == manager_role {
    every id: Text {
      state.history.bytes_added_by(id) == (old state).history.bytes_added_by(id)
    }
  }

  var styles: Styles = Map(), undone = 0
  for code in codes {
    invariant every done, after in styles {
      every id: ItemId { after.items.has(id) == state.stored(done).items.has(id) }
    }

    var style = state.style(code)
    undone += state.record.undo(tx.now, reports.author(tx), key_id, code, edit style)
    if style.first_too_large() is some(item) { return :too_large(item) }
    styles[code] = style
  }

  :undone(Undone {
    report: format.Flat(reports.save_all(edit state, edit tx, mode, styles)),
    undone,
  })
}

// An `error.Error` can't hold an item's name.
fn too_large_reply(item: ItemId) -> Response {
  message = "that would leave {item} with more than 50 fields or 16 KiB of its own"
  http.json(422, json.object().put("error", "item_too_large").put("message", message).finish())
}
