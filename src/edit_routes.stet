// The route that edits fields.
import error
import json { Json }
import server/http { Request, Response, SignedIn }
import server/saved_state { Tx }
import server/verbs { Verbs }
import ./api
import ./catalog { Style }
import ./edits { Change, Edit, is_applied }
import ./history { Author }
import ./ids { Code, ItemId }
import ./key_limits
import ./record { Record }
import ./reports { Mode, Report }
import ./scope { is_in_scope }
import ./state { State, database, manager_role }
import ./verdicts { Reason, Refusal }

pub fn add_routes(edit router: http.Router<Text>) {
  router.with(api.style_limits, group => group.write("POST /edits", submit))
}

type Targets = Set<ItemId> where 1 <= it.size <= 1_000
data SentChange { value: Text??, items: Targets }
type SentChanges = Map<Code, SentChange> where 1 <= it.size <= 50
data SentEdit is Json { changes: SentChanges }

// Only an explicit null clears a field, so that forgetting `value` can't erase one.
fn SentEdit.to_edit(self) -> Edit {
  var proposed: Edit = Map()
  for field, sent in @changes {
    value = error.check_field("changes.{field}.value", sent.value, "is needed, and may be null")
    proposed[field] = Change { value: value.map(text => edits.to_value(text)), items: sent.items }
  }

  proposed
}

fn submit(caller: SignedIn<Text>, request: Request, mode: Mode, sent: SentEdit) -> Response {
  api.refuse_unread(request, mode)
  proposed = sent.to_edit()
  code = api.only_style(edits.targets(proposed).keys())
  database.write(request, caller, (state, tx) => respond(edit state, edit tx, mode, code, proposed))
}

fn respond(edit state: State, edit tx: Tx, mode: Mode, code: Code, proposed: Edit) -> Response {
  // An edit that's refused, in any way and whoever sent it, changes nothing.
  claim if fails or result.status != 200 { identical(state, old state) }

  // Any other is in the record once, unless it's a preview.
  claim Record.add.calls.size <= 1
  claim if succeeds and result.status == 200 {
    is_recorded(
      state.record,
      (old state).record,
      old tx,
      mode,
      code,
      proposed,
      (old state).stored(code),
    )
  }

  if tx.role == manager_role {
    before = state.style(code)
    after = edited_by_manager(proposed, before)
    record_edit(edit state.record, tx, mode, code, proposed, before)
    return http.json_of(200, reports.save(edit state, edit tx, mode, code, after))
  }

  match edit_as_holder(edit state, edit tx, mode, code, proposed) {
    :accepted(report) => http.json_of(200, report)
    :refused(refusal) => refusal_reply(refusal)
  }
}

type Answer = accepted(Report) | refused(Refusal)

fn edit_as_holder(
  edit state: State,
  edit tx: Tx,
  mode: Mode,
  code: Code,
  proposed: Edit,
) -> Answer {
  claim tx.role == (old tx).role and tx.user_id == (old tx).user_id and tx.now == (old tx).now
  claim if fails or result is :refused(_) { identical(state, old state) }
  claim if succeeds and result is :accepted(_) {
    identical(state.keys, (old state).keys)
      and state.styles.differs_only_at((old state).styles, code)
      and (old state).access(tx.user_id, tx.now) is some(access)
      and (old state).styles.row(code) is some(was)
      and state.styles.row(code) is some(after)
      and access.allows(was, after)
      and is_applied(proposed, was, after)
  }

  claim if succeeds and result is :accepted(_) {
    is_recorded(
      state.record,
      (old state).record,
      old tx,
      mode,
      code,
      proposed,
      (old state).stored(code),
    )
  }

  // It's accepted only if the key has bytes left, and pays for what it adds to the catalog.
  claim if succeeds and result is :accepted(_) and tx.role != manager_role {
    key_limits.has_bytes_left(old state, tx.user_id)
      and state.catalog_bytes_added_by(tx.user_id) - (old state).catalog_bytes_added_by(tx.user_id)
        == max(state.style(code).weight() - (old state).style(code).weight(), 0)
  }

  // Unless the key is used up, the answer is its verdict on the stored style.
  claim if fails { key_limits.check failed _ }
  claim if succeeds and (old state).access(tx.user_id, tx.now) is some(access) {
    match (result, verdicts.judge(access, proposed, (old state).style(code))) {
      (:accepted(_), :accepted(_)) => true
      (:refused(sent), :refused(refusal)) => identical(sent, refusal)
      else => false
    }
  }

  // Whether it's saved or previewed, the holder is told of no other key, and no item outside
  // theirs.
  claim if succeeds and result is :accepted(report) and tx.role != manager_role {
    report.keys is none
      and (old state).live_row(tx.user_id, tx.now) is some(key)
      and every id in report.changed { is_in_scope(key.scope, (old state).style(code), id) }
  }

  key_limits.check(state, tx.user_id)
  access = state.access(tx.user_id, tx.now) else panic("check_caller found the key live")
  before = state.style(code)
  match verdicts.judge(access, proposed, before) {
    :accepted(after) => {
      if after.items.is_empty() { panic("an accepted edit names an item that exists") }
      record_edit(edit state.record, tx, mode, code, proposed, before)
      :accepted(reports.save(edit state, edit tx, mode, code, after))
    }
    :refused(refusal) => :refused(refusal)
  }
}

spec fn is_recorded(
  after: Record,
  before: Record,
  tx: Tx,
  mode: Mode,
  code: Code,
  proposed: Edit,
  style: Style,
) -> Bool {
  opaque
  by = if tx.role == manager_role { Author.manager(tx.user_id) } else { Author.key(tx.user_id) }
  if mode.preview {
    identical(after, before)
  } else {
    after.ends_with(tx.now, by, code, proposed, style)
  }
}

// A preview's writes would only be discarded, and there may be 50,000 of them.
fn record_edit(edit record: Record, tx: Tx, mode: Mode, code: Code, proposed: Edit, before: Style) {
  claim is_recorded(record, old record, tx, mode, code, proposed, before)

  if not mode.preview {
    record.add(tx.now, reports.author(tx), code, proposed, before)
  }
}

fn edited_by_manager(proposed: Edit, style: Style) -> Style {
  if not edits.targets(proposed).all(id => style.items.has(id)) {
    fail error.not_found("an item wasn't found")
  }

  edits.apply(proposed, style) else fail api.to_error(:item_too_large)
}

// An offer is written as an edit is read, so that it can be sent back as it is.
data Offer { changes: Edit }
data Refused { error: Reason, message: Text, offer: Offer? }
Refused is Json { writes_null = true }

fn refusal_reply(refusal: Refusal) -> Response {
  offer = if refusal.offer.is_empty() { none } else { some(Offer { changes: refusal.offer }) }
  http.json(403, json.encode(Refused {
    error: refusal.reason,
    message: refusal.reason.message,
    offer,
  }))
}
