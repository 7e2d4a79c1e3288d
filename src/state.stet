// The stored data, and the rules that every change has to follow, whichever route makes it.
import server/saved_state { Tx }
import server/store
import ./catalog { Style }
import ./ids { Code }

pub const manager_role = 1

pub type State { pub styles: store.Table<Code, Style> = store.Table() }
pub State is store.Tables

pub const database = saved_state.Database<State>.new()

// A style that doesn't exist is one with no items.
pub fn State.style(self, code: Code) -> Style { @styles.get(code) else Style {} }

pub fn State.put_style(edit self, code: Code, take style: Style) {
  if style.items.is_empty() { @styles.remove(code) } else { @styles.put(code, style) }
}

pub State is saved_state.Stored {
  fn rules(before: State, after: State, edit tx: Tx) {
    State { styles } = after  // A new table won't compile until it's listed here.
    if tx.role == manager_role { return }

    tx.guard_rule(
      "only a manager changes items",
      styles.all_changes(before.styles, (_, _, _) => false),
    )
  }
}
