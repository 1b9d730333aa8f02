// The stored data, and the rules that every change to it has to follow.
import unicode
import server/saved_state { Tx }
import server/store

pub type Name = Text
  where it.size <= 200 and not unicode.trim(it).is_empty(),
    "must have 1 to 200 bytes, and not be blank"

// A company that makes televisions.
pub data Maker { name: Name }

pub type State { pub makers: store.Table<Text, Maker> = store.Table() }
pub State is store.Tables

pub const database = saved_state.Database<State>.new()

// The administrator's role in server/members. Everyone else has 0 there.
pub const administrator_rank = 1

pub State is saved_state.Stored {
  keeps_members = true

  fn rules(before: State, after: State, edit tx: Tx) {
    // A new table won't compile until it's listed here.
    State { makers } = after

    is_administrator = tx.role >= administrator_rank
    by_administrator = makers.all_changes(before.makers, (_, _, _) => is_administrator)
    tx.guard_rule("only the administrator registers makers", by_administrator)
  }
}
