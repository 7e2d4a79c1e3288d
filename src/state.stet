// The stored data, and the rules that every change has to follow, whichever route makes it.
import error
import server/saved_state { Tx }
import server/store
import ./access { Access }
import ./catalog { Style }
import ./history { History }
import ./ids { Code, ItemId }
import ./key_limits
import ./record { Record }
import ./scope { Scope, enters }

// A manager signs in under their name, and a holder under the id of their key.
pub const holder_role = 0
pub const manager_role = 1

// The proof of the store's rules can't see a route's `Staff` parameter from inside its change.
pub fn assume_manager(tx: Tx) {
  if tx.role != manager_role { panic("only a manager reaches this route") }
}

pub type EditableFields = Set<Code> where 1 <= it.size <= 100

pub data Key {
  holder: Code,
  fields: EditableFields,
  scope: Scope,
  expires_at: Moment,
  is_revoked: Bool = false,
  issued_by: Text,
  token_hash: Text,
}

pub fn Key.is_live(self, now: Moment) -> Bool { not @is_revoked and now < @expires_at }

pub data KeyIndexes {
  token_hash: store.Index<Text>,
  expiry: store.Index<Moment>,
  holder_and_expiry: store.Index<(Text, Moment)>,
}

KeyIndexes is store.Indexes<Text, Key> {
  fn add_keys(edit self, _id: Text, key: Key) {
    @token_hash.add_unique(key.token_hash)
    if key.is_revoked { return }
    @expiry.add(key.expires_at)
    @holder_and_expiry.add((key.holder, key.expires_at))
  }
}

pub type State {
  pub readonly styles: store.Table<Code, Style> = store.Table(),
  pub keys: store.Table<Text, Key, store.InMemory, KeyIndexes> = store.Table(),
  pub history: History = History(),
  // The bytes that each key has added to the catalog, by its id. Stored data has this name.
  pub readonly spent: store.Table<Text, Int> = store.Table(),
  pub record: Record = Record(),
}

pub State is store.Tables

pub fn State.new() -> State { State {} }

pub const database = saved_state.Database<State>.new()

// `State.rules` checks this of each style as it's saved.
pub spec fn State.is_well_formed(self) -> Bool {
  every code: Code {
    if @styles.row(code) is some(style) { style.is_well_formed(code) }
  }
}

// A style that doesn't exist is one with no items.
pub spec fn State.stored(self, code: Code) -> Style { @styles.row(code) else Style {} }

pub fn State.style(self, code: Code) -> Style {
  claim identical(result, @stored(code))

  @styles.get(code) else Style {}
}

pub fn State.put_style(edit self, code: Code, take style: Style) {
  if style.items.is_empty() { @styles.remove(code) } else { @styles.put(code, style) }
}

pub fn State.catalog_bytes_added_by(self, key_id: Str) -> Int { @spent.get(key_id) else 0 }

pub fn State.count_catalog_bytes(edit self, key_id: Str, amount: Int) {
  if amount > 0 { @spent.put(key_id, @catalog_bytes_added_by(key_id) + amount) }
}

// The key with this id, if it's live. Claims use this, and not `is_live` or an index.
pub spec fn State.live_row(self, id: Text, now: Moment) -> Key? {
  key = try @keys.row(id)
  if key.is_revoked or key.expires_at <= now { none } else { key }
}

// Fails with 404 unless the key was issued, though it may have ended since.
pub fn State.issued_key(self, id: Str, message: error.Sentence = "it wasn't found") -> Key {
  @keys.get(id) else fail error.not_found(message)
}

// Fails with 401 if the key has ended since its holder signed in.
pub fn State.live_key(self, id: Str, now: Moment) -> Key {
  if @keys.get(id) is some(key) and key.is_live(now) { return key }
  fail error.new(401, "this key has expired or been revoked", code: "key_ended")
}

// Returns them by id, soonest to expire first.
pub fn State.live_keys(self, now: Moment) -> Map<Text, Key> {
  claim every id: Text { identical(result.get(id), @live_row(id, now)) }

  @keys.all_by(it => it.expiry).after(now).to_map()
}

pub fn State.live_keys_of(self, holder: Code, now: Moment) -> List<(Text, Key)> {
  claim every (id, key) in result {
    key.holder == holder and identical(@live_row(id, now), some(key))
  }

  claim every id: Text {
    if @live_row(id, now) is some(key) and key.holder == holder { result.map(row => row.0).has(id) }
  }

  @keys.all_by(it => it.holder_and_expiry).under(holder).after((holder, now)).to_list()
}

// Whether these are the scopes of all of a holder's live keys, and no others.
spec fn State.are_held_by(self, scopes: [Scope], holder: Code, now: Moment) -> Bool {
  opaque
  (every id: Text {
    if @live_row(id, now) is some(key) and key.holder == holder {
      any scope in scopes { identical(scope, key.scope) }
    }
  })
    and every scope in scopes {
      any id: Text {
        @live_row(id, now) is some(key) and key.holder == holder and identical(scope, key.scope)
      }
    }
}

// Returns none unless the key is live.
pub fn State.access(self, key_id: Str, now: Moment) -> Access? {
  claim (result is none) == (@live_row(key_id, now) is none)
  claim if result is some(granted) and @live_row(key_id, now) is some(key) {
    granted.fields == key.fields
      and identical(granted.scope, key.scope)
      and @are_held_by(granted.held, key.holder, now)
  }

  key = try @keys.get(key_id)
  if not key.is_live(now) { return none }
  Access {
    fields: key.fields,
    scope: key.scope,
    held: @live_keys_of(key.holder, now).map(((_, held)) => held.scope),
  }
}

// Rule 2, in terms of the stored keys: a change that one key allows brings no item under any live
// key that has the same holder.
pub proof fn no_key_of_the_holder_widens(
  state: State,
  now: Moment,
  key_id: Text,
  other_id: Text,
  before: Style,
  after: Style,
  item: ItemId,
) {
  claim if state.access(key_id, now) is some(granted)
      and granted.allows(before, after)
      and state.live_row(other_id, now) is some(other)
      and state.keys.row(key_id)?.holder == other.holder {
    not enters(other.scope, before, after, item)
  }
}

pub State is saved_state.Stored {
  fn check_caller(self, user: saved_state.AppUser, now: Moment) {
    if user.role != manager_role { _ = @live_key(user.id, now) }
  }

  fn rules(before: State, after: State, edit tx: Tx) {
    // A new table won't compile until it's listed here.
    State { styles, keys, history, spent, record } = after

    tx.guard_rule("history is only added to", history.only_adds_to(before.history))
    tx.guard_rule("the record is only added to", record.only_adds_to(before.record))

    well_formed = styles.all_changes(before.styles, (code, _, new_style) => {
      style = new_style else return true
      style.is_well_formed(code)
    })

    tx.guard_rule(
      "a style has only its own items, each with its parent and none too large",
      well_formed,
    )

    is_recorded = tx.saves_nothing()
      or styles.all_changes(before.styles, (_, old_style, new_style) => {
        was = old_style else return true
        record.accounts_for(before.record, was, new_style else Style {})
      })

    tx.guard_rule("an item changes only as the record says", is_recorded)

    only_revoked = keys.all_changes(before.keys, (_, old_key, new_key) => {
      was = old_key else return true
      new_key == Key { ..was, is_revoked: true }
    })

    tx.guard_rule("a key is only ever revoked, and never altered or restored", only_revoked)

    only_own = spent.all_changes(before.spent, (id, _, _) => {
      tx.role != manager_role and id == tx.user_id
    })

    tx.guard_rule("a key pays only for its own edits", only_own)
    if tx.role == manager_role { return }

    tx.guard_rule("only a manager changes keys", keys.all_changes(before.keys, (_, _, _) => false))
    tx.guard_rule("only a manager undoes writes", record.has_same_marks(before.record))

    granted = before.access(tx.user_id, tx.now)
    within_key = styles.all_changes(before.styles, (_, old_style, new_style) => {
      granted is some(terms)
        and old_style is some(was)
        and new_style is some(now)
        and terms.allows(was, now)
    })

    kept_within_key = tx.keeps_rule("a holder changes only what their key allows", within_key)

    // No route saves a holder's change unless their live key allows it.
    proved require kept_within_key

    within_limits = key_limits.are_respected(before, after, tx.user_id)
    kept_within_limits = tx.keeps_rule("a key that's used up changes nothing", within_limits)
    proved require kept_within_limits

    is_paid = key_limits.is_growth_counted(before, after, tx.user_id)
    tx.guard_rule("a holder pays for what they add", is_paid)
  }
}
